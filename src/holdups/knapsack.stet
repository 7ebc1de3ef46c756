// Finds the pieces of work with the most lines that could all have gone at once, under every limit
// on a review.
//
// This is a knapsack whose items depend on each other, which has no fast exact method. If there are
// too many choices, the search forgets what told them apart. It can then only count too much.
import ../change { FileId, Limits }
import ./choices { Choice, Piece, in_order, last_uses, max_remembered, union }
import ../plan { Plan }

// The most lines of these pieces that could all go at once, or `upper_bound` if that's less.
pub fn best_total(plan: Plan, limits: Limits, pieces: [Piece], upper_bound: Int) -> Int {
  order = in_order(plan, pieces)
  last_use = last_uses(order)
  var choices: List<(Choice, Int)> = [(Choice.of(plan, order[0].host), 0)]
  var forgotten = Set<FileId>()
  for at, piece in order {
    if at > 0 and piece.host != order[at - 1].host {
      start = Choice.of(plan, piece.host)
      choices = merged(choices, choice => {
        Choice { ..start, apart: choice.apart, elsewhere: union(choice.elsewhere, choice.joined) }
      })
    }

    files = piece.files.filter(file => not forgotten.has(file))
    var next = List<(Choice, Int)>()
    for (choice, lines) in choices {
      next.push((choice, lines))
      if files.any(file => choice.elsewhere.has(file)) { continue }
      if choice.joined_by(plan, limits, files) is some(larger) {
        next.push((larger, lines + piece.lines))
      }

      if piece.may_go_alone and not files.any(file => choice.joined.has(file)) {
        next.push((Choice { ..choice, apart: union(choice.apart, files) }, lines + piece.lines))
      }
    }

    if next.any(((_, lines)) => lines >= upper_bound) { return upper_bound }

    choices = merged(next, choice => choice.remembering(file => last_use[file] > at))
    if is_too_much(choices) {
      // How full the review is goes first. It tells the most choices apart, and it costs least to
      // forget, since `upper_bound` still allows for the limit on lines.
      choices = merged(choices, choice => Choice { ..choice, lines: 0 })
    }

    if is_too_much(choices) {
      // If that's not enough, only the count of files is kept. Later pieces then get the files that
      // have joined for nothing, since some choices have paid for them.
      for (choice, _) in choices { forgotten.extend(choice.joined) }
      choices = merged(choices, choice => Choice { files: choice.files })
    }
  }

  choices.map(((_, lines)) => lines).max() else panic("one choice is to move nothing")
}

// Of the choices that look the same, only the one with the most lines that count matters.
fn merged(choices: [(Choice, Int)], look: fn(Choice) -> Choice) -> List<(Choice, Int)> {
  var best = Map<Choice, Int>()
  for (choice, lines) in choices {
    edit most = best.get_or_insert(look(choice), lines)
    most = max(most, lines)
  }

  best.map((choice, lines) => (choice, lines))
}

fn is_too_much(choices: [(Choice, Int)]) -> Bool {
  choices.sum(((choice, _)) => 1 + choice.joined.size + choice.apart.size + choice.elsewhere.size)
    > max_remembered
}
