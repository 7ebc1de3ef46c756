// What the searches in knapsack.stet and seats.stet have in common. Each goes through pieces of
// work in order, and keeps the different choices of which ones have joined a review so far.
import ../change { FileId, Limits, Person }
import ../plan { Plan, ReviewId, approvers_of }

pub const max_remembered = 2_000  // choices, and the files that tell them apart

// One way for a group to go. `files` has that group and all that must move with it, and `lines` is
// those that count.
pub data Piece { lines: Int, files: List<FileId>, host: ReviewId, may_go_alone: Bool = false }

// A review, once some pieces have joined it. The last three lists say where files have gone, but
// only those that a later piece has too.
pub data Choice {
  files: Int,
  lines: Int = 0,
  approvers: List<Person> = [],
  joined: List<FileId> = [],
  apart: List<FileId> = [],      // in reviews of their own
  elsewhere: List<FileId> = [],  // in reviews that were filled before this one
}

// Pieces that share files are kept close together, so there's less to remember.
pub fn in_order(plan: Plan, pieces: [Piece]) -> List<Piece> {
  pieces.sorted_by(piece => {
    first = piece.files.min() else panic("a piece has files")
    (piece.host, plan.placements[first].review, first)
  })
}

// For each file, the position of the last piece that has it.
pub fn last_uses(pieces: [Piece]) -> Map<FileId, Int> {
  var last_use = Map<FileId, Int>()
  for at, piece in pieces {
    for file in piece.files { last_use[file] = at }
  }

  last_use
}

pub fn Choice.of(plan: Plan, host: ReviewId) -> Choice {
  review = plan.reviews[host]
  Choice {
    files: review.files.size,
    lines: review.files.sum(file => plan.change.files[file].lines),
    approvers: approvers_of(review, plan.placements).sorted(),
  }
}

// Returns none if these files can't all be in the review.
pub fn Choice.joined_by(self, plan: Plan, limits: Limits, files: [FileId]) -> Choice? {
  added = files.filter(file => not @joined.has(file))
  lines = @lines + added.sum(file => plan.change.files[file].lines)
  if lines > limits.max_lines or not limits.allow_files(@files + added.size) { return none }

  approvers = union(@approvers, added.map(file => plan.placements[file].approver))
  if approvers.size > limits.max_approvers or added.any(file => @apart.has(file)) { return none }

  Choice {
    ..self,
    files: if limits.max_files is none { @files } else { @files + added.size },
    lines,
    approvers,
    joined: union(@joined, added),
  }
}

// Choices that differ only in files that no later piece has are then equal.
pub fn Choice.remembering(self, is_needed: fn(FileId) -> Bool) -> Choice {
  Choice {
    ..self,
    joined: @joined.filter(is_needed),
    apart: @apart.filter(is_needed),
    elsewhere: @elsewhere.filter(is_needed),
  }
}

pub fn union(some_ids: [Size], others: [Size]) -> List<Size> {
  var ids = (copy some_ids + others).sorted()
  ids.dedup()
  ids
}
