// Finds how much of an owner's ready work could have gone a round sooner, if the review that it
// needs has places for only some of the files.
//
// This is a knapsack whose items depend on each other, which has no fast exact method. If there are
// too many choices, the search forgets what told them apart. It can then only count too much, which
// may name an owner but never spares one.
import ./change { FileId, Person }
import ./plan { Plan, ReviewId, approvers_of }

const max_remembered = 2_000

// The owner's `lines` in one group. `files` has that group and all that must move with it. Unless
// it `needs_host`, it could also go in a review of its own.
pub data Piece { lines: Int, files: List<FileId>, needs_host: Bool }

// The review, once some pieces have joined it. The last two lists say where files have gone, but
// only those that a later piece has too.
data Choice {
  files: Int,
  lines: Int = 0,
  approvers: List<Person> = [],
  joined: List<FileId> = [],
  apart: List<FileId> = [],
}

// The most lines of these pieces that could all go at once, or `enough` if that's less.
pub fn most_lines(plan: Plan, host: ReviewId, pieces: [Piece], enough: Int) -> Int {
  // Pieces that share files are kept close together, so there's less to remember.
  order = pieces.sorted_by(piece => {
    (plan.placements[piece.files[0]].review, piece.files.min() else panic("a piece has files"))
  })

  var last_use = Map<FileId, Int>()
  for at, piece in order {
    for file in piece.files { last_use[file] = at }
  }

  var choices: List<(Choice, Int)> = [(Choice.of(plan, host), 0)]
  var forgotten = Set<FileId>()
  for at, piece in order {
    files = piece.files.filter(file => not forgotten.has(file))
    var next = List<(Choice, Int)>()
    for (choice, lines) in choices {
      next.push((choice, lines))
      if choice.joined_by(plan, files) is some(larger) { next.push((larger, lines + piece.lines)) }
      if not piece.needs_host and not files.any(file => choice.joined.has(file)) {
        next.push((Choice { ..choice, apart: union(choice.apart, files) }, lines + piece.lines))
      }
    }

    if next.any(((_, lines)) => lines >= enough) { return enough }

    choices = merged(next, choice => choice.remembering(file => last_use[file] > at))
    if is_too_much(choices) {
      choices = merged(choices, choice => Choice { ..choice, lines: 0 })
    }

    if is_too_much(choices) {
      // Later pieces then get these files for nothing, since some choices have paid for them.
      for (choice, _) in choices { forgotten.extend(choice.joined) }
      choices = merged(choices, choice => Choice { files: choice.files })
    }
  }

  choices.map(((_, lines)) => lines).max() else panic("one choice is to move nothing")
}

fn Choice.of(plan: Plan, host: ReviewId) -> Choice {
  review = plan.reviews[host]
  Choice {
    files: review.files.size,
    lines: review.files.sum(file => plan.change.files[file].lines),
    approvers: approvers_of(review, plan.placements).sorted(),
  }
}

// Returns none if these files can't all be in the review.
fn Choice.joined_by(self, plan: Plan, files: [FileId]) -> Choice? {
  added = files.filter(file => not @joined.has(file))
  lines = @lines + added.sum(file => plan.change.files[file].lines)
  if lines > plan.limits.max_lines or not plan.limits.allow_files(@files + added.size) {
    return none
  }

  approvers = union(@approvers, added.map(file => plan.placements[file].approver))
  if approvers.size > plan.limits.max_approvers or added.any(file => @apart.has(file)) {
    return none
  }

  Choice {
    files: @files + added.size,
    lines,
    approvers,
    joined: union(@joined, added),
    apart: @apart,
  }
}

fn Choice.remembering(self, is_needed: fn(FileId) -> Bool) -> Choice {
  Choice { ..self, joined: @joined.filter(is_needed), apart: @apart.filter(is_needed) }
}

// Of the choices that look the same, only the one with the most of the owner's lines matters.
fn merged(choices: [(Choice, Int)], look: fn(Choice) -> Choice) -> List<(Choice, Int)> {
  var best = Map<Choice, Int>()
  for (choice, lines) in choices {
    edit most = best.get_or_insert(look(choice), lines)
    most = max(most, lines)
  }

  best.map((choice, lines) => (choice, lines))
}

fn is_too_much(choices: [(Choice, Int)]) -> Bool {
  choices.sum(((choice, _)) => 1 + choice.joined.size + choice.apart.size) > max_remembered
}

fn union(some_ids: [Size], others: [Size]) -> List<Size> {
  var ids = (copy some_ids + others).sorted()
  ids.dedup()
  ids
}
