// What the searches in knapsack.stet and seats.stet have in common. Each goes through pieces of
// work in order, and keeps the different choices of which ones have joined a review so far.
import ../change { FileId, Limits, ReviewSize }
import ./contents { Contents, union }
import ../plan { Plan, ReviewId }

pub const max_remembered = 2_000  // choices, and the files that tell them apart

// One way for a group to go. `files` has that group and all that must move with it, and `lines` is
// those that count.
pub data Piece { lines: Int, files: List<FileId>, host: ReviewId, may_go_alone: Bool = false }

// A review, once some pieces have joined it. The last three lists say where files have gone, but
// only those that a later piece has too.
pub data Choice {
  contents: Contents,
  joined: List<FileId> = [],
  apart: List<FileId> = [],      // in reviews of their own
  elsewhere: List<FileId> = [],  // in reviews that were filled before this one
}

// Pieces that share files are kept close together, so there's less to remember.
pub fn in_order(plan: Plan, pieces: [Piece]) -> List<Piece> {
  pieces.sorted_by(piece => {
    first = piece.files.min() else panic("a piece has files")
    (piece.host, plan.placements[first].review, first)
  })
}

// For each file, the position of the last piece that has it.
pub fn last_uses(pieces: [Piece]) -> Map<FileId, Int> {
  var last_use = Map<FileId, Int>()
  for at, piece in pieces {
    for file in piece.files { last_use[file] = at }
  }

  last_use
}

// Returns none if these files can't all be in the review.
pub fn Choice.joined_by(self, plan: Plan, limits: Limits, files: [FileId]) -> Choice? {
  added = files.filter(file => not @joined.has(file))
  var size = @contents.size.plus(ReviewSize.of(plan.change, added))
  if not limits.allow_size(size) { return none }

  approvers = union(@contents.approvers, added.map(file => plan.placements[file].approver))
  if approvers.size > limits.max_approvers or added.any(file => @apart.has(file)) { return none }

  // If nothing limits the files, their count would only tell choices apart for no reason.
  if limits.max_files is none { size.files = @contents.size.files }
  Choice { ..self, contents: Contents { size, approvers }, joined: union(@joined, added) }
}

// Choices that differ only in files that no later piece has are then equal.
pub fn Choice.remembering(self, is_needed: fn(FileId) -> Bool) -> Choice {
  Choice {
    ..self,
    joined: @joined.filter(is_needed),
    apart: @apart.filter(is_needed),
    elsewhere: @elsewhere.filter(is_needed),
  }
}
