// Settles who gets the files that are too large for anyone. None waits while someone who may take
// it is idle, and of those who are idle in its round, one with the most capacity has it.
import ./board { Board, Slot }
import ./change { Person }
import ./groups { GroupId }
import ./tidy

// Each pass may leave someone idle, and so make work for the others. They never add a round.
pub fn settle(edit board: Board) {
  while advance(edit board) or relieve_stand_ins(edit board) { tidy.advance_reviews(edit board) }
}

// Gives each a review of its own in an earlier round, if its dependencies and owners allow that.
// Returns whether any moved.
fn advance(edit board: Board) -> Bool {
  var has_moved = false
  for review in board.used_reviews() {
    for group in board.reviews[review].groups.keys() {
      if not board.work.tasks[group].is_large_file() { continue }

      first = if board.lower_bound(group) is some(bound) { bound.round + 1 } else { 0 }
      for round in first..board.reviews[review].round {
        slot = board.open_slot(group, round, 1) else continue
        _ = board.take_out(group)
        board.put(group, slot)
        has_moved = true
        break
      }
    }
  }

  has_moved
}

// Returns whether any file went to someone with more capacity.
fn relieve_stand_ins(edit board: Board) -> Bool {
  work = board.work
  var has_relieved = false
  for group, task in work.tasks {
    if not task.is_large_file() { continue }

    slot = board.slots[group] else panic("every group has been placed")
    round = board.reviews[slot.review].round
    idle = task.jobs[0].candidates.filter(person => board.load(round, person) == 0)
    roomiest = idle.max_by(person => work.allowances[person]) else continue
    if work.allowances[roomiest] > work.allowances[slot.picks[0]] {
      hand_over(edit board, group, slot, roomiest)
      has_relieved = true
    }
  }

  has_relieved
}

// Any other files that the stand-in has in the review have no lines. They go too if they all can,
// which saves an approval. If they can't, the board has kept a seat for the successor.
fn hand_over(edit board: Board, large: GroupId, slot: Slot, successor: Person) {
  stand_in = slot.picks[0]
  var moving = board.groups_of(slot.review, stand_in)
  jobs = moving.flat_map(group => board.work.tasks[group].jobs)
  if not jobs.all(job => job.candidates.has(successor)) { moving = [large] }

  for group in moving {
    old_picks = board.take_out(group).picks
    picks = old_picks.map(person => if person == stand_in { successor } else { person })
    board.put(group, Slot { review: slot.review, picks })
  }
}
