// Decides where each group goes. The choices here affect how good a plan is, but not whether it's
// valid, since the board only offers slots that keep the limits, and Plan.of checks the rest.
import ./board { Board, Slot }
import ./change { Change, Limits }
import ./groups { GroupId }
import ./plan { Plan }
import ./tidy
import ./workload { Task, Workload }

// Fails with workload.Unapprovable if there's a file that nobody may approve.
pub fn split(take change: Change, limits: Limits) -> Plan {
  work = Workload.of(change, limits)
  var board = Board.new(work)
  for group in longest_chain_first(work.tasks) {
    slot = earliest_slot(edit board, group)
    board.put(group, slot)
  }

  tidy.improve(edit board)
  Plan.of(change, board.draft()) else panic("the planner keeps the rules of a plan")
}

// Puts first the groups that have the longest chain of others waiting for them, so each comes after
// those that it needs. Next come those with least choice of approver, and then the order of paths.
fn longest_chain_first(tasks: [Task]) -> List<GroupId> {
  var heights = List.filled(tasks.size, 0)
  for id, task in reverse tasks {
    for needed in task.group.needs { heights[needed] = max(heights[needed], heights[id] + 1) }
  }

  List
    .filled_by(tasks.size, id => Size(id))
    .sorted_by(id => (-heights[id], tasks[id].jobs[0].candidates.size, tasks[id].group.files[0]))
}

fn earliest_slot(edit board: Board, group: GroupId) -> Slot {
  seats = board.work.tasks[group].seats
  var round = 0
  if board.lower_bound(group) is some(bound) {
    if bound.only_review is some(review) and board.slot_in(group, review, seats) is some(slot) {
      return slot
    }

    round = bound.round + 1
  }

  loop {
    // Joining a review has to need fewer new approvers than starting one would.
    if board.slot_in_round(group, round, seats - 1) is some(slot) { return slot }
    if board.open_slot(group, round) is some(slot) { return slot }
    round += 1
  }
}
