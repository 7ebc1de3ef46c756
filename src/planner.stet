// Decides where each group goes. The choices here affect how good a plan is, but not whether it's
// valid, since the board only offers slots that keep the limits, and Plan.of checks the rest.
import ./board { Board, Slot }
import ./change { Change, Limits }
import ./clusters
import ./grants
import ./groups { Bundle, GroupId }
import ./large_files
import ./plan { Draft, Plan }
import ./staffing { Staffing, Task }
import ./tidy
import ./wishes
import ./workload { Workload }

// No one order suits every change, so this tries a few and keeps the best plan.
// Fails with staffing.Unapprovable if there's a file that nobody may approve.
pub fn split(take change: Change, limits: Limits, by_folder: Bool = false) -> Plan {
  claim if succeeds { result.change == old change and result.limits == limits }
  claim if succeeds {
    result.decisions.map(decision => decision.wish) == wishes.of(old change, by_folder)
  }

  staffing = Staffing.of(change, limits)
  decisions = grants.decide(staffing, wishes.of(change, by_folder))
  best = best_draft(staffing, grants.granted(decisions))
  Plan.of(change, limits, best, decisions) else panic("the planner keeps the rules of a plan")
}

// The rounds that this plan's change would take, with the same limits and wishes. The wishes are
// decided again, since none is then refused for capacity.
pub fn rounds_with_unlimited_capacity(plan: Plan) -> Int {
  var change = copy plan.change
  for edit reviewer in change.reviewers { reviewer.capacity = Int.max_value() }
  staffing = Staffing.of(change, plan.limits) catch _ {
    panic("every file in a plan has an approver")
  }

  decisions = grants.decide(staffing, plan.decisions.map(decision => decision.wish))
  Set.of(best_draft(staffing, grants.granted(decisions)).rounds).size
}

fn best_draft(staffing: Staffing, granted: [Bundle]) -> Draft {
  work = Workload.of(staffing, granted)
  var drafts = drafts_for(work)
  if drafts.any(draft => runs_out_of_places(draft, work)) {
    // The granted wishes come first, so they're all allowed again.
    bundles = grants.allowed(staffing, granted + clusters.of(work))
    drafts.append(drafts_for(Workload.of(staffing, bundles)))
  }

  drafts.min_by(draft => cost(draft)) else panic("there are several attempts")
}

fn drafts_for(work: Workload) -> List<Draft> {
  match work.with_stand_ins() {
    // Asking stand-ins from the start is usually shorter, but can keep them from their own work.
    some(wider) => attempts(work, wider) + attempts(wider, wider)
    none => attempts(work, work)
  }
}

// Whether the limit on files may have kept a group out of one of the draft's reviews.
fn runs_out_of_places(draft: Draft, work: Workload) -> Bool {
  max_files = work.limits.max_files else return false
  if draft.placements.size <= max_files { return false }

  reviews = draft.placements.group_by(placement => placement.review)
  fullest = reviews.map((_, files) => files.size).max() else panic("there are files")
  work.tasks.any(task => fullest + task.files.size > max_files)
}

// Each places the groups as `work` allows, and then settles the large files as `wider` does.
fn attempts(work: Workload, wider: Workload) -> List<Draft> {
  by_chain = longest_chain_first(work.tasks)
  by_choice = by_chain.sorted_by(group => work.tasks[group].jobs[0].candidates.size)
  orders: List<List<GroupId>> = [
    by_chain,
    dependents_next(work.tasks, by_chain),
    dependents_next(work.tasks, by_choice),
  ]

  var drafts = List<Draft>()
  for order in orders {
    for adds_approvers in [false, true] {
      var board = attempt(work, order, adds_approvers).widened(wider)
      large_files.settle(edit board)
      drafts.push(board.draft())
    }
  }

  drafts
}

// Fewer rounds matter most, and then fewer approvals to ask for. For the same approvals, more
// reviews are better, since each then has fewer approvers.
fn cost(draft: Draft) -> (Int, Int, Int) {
  (Set.of(draft.rounds).size, Set.of(draft.placements).size, -draft.rounds.size)
}

// If `adds_approvers` is set, a group may bring its own approver to the review that it depends on,
// and its files may be shared among more people than it needs, up to the limit. That can save a
// round, but where it doesn't, it only makes a review harder to pass.
fn attempt(work: Workload, order: [GroupId], adds_approvers: Bool) -> Board {
  var board = Board.new(work)
  for group in order {
    slot = earliest_slot(edit board, group, adds_approvers)
    board.put(group, slot)
  }

  tidy.improve(edit board)
  board
}

// Puts first the groups that have the longest chain of others waiting for them, so each comes after
// those that it needs. Next come those with least choice of approver, and then the order of paths.
fn longest_chain_first(tasks: [Task]) -> List<GroupId> {
  var heights = List.filled(tasks.size, 0)
  for id, task in reverse tasks {
    for needed in task.group.needs { heights[needed] = max(heights[needed], heights[id] + 1) }
  }

  List
    .filled_by(tasks.size, id => Size(id))
    .sorted_by(id => (-heights[id], tasks[id].jobs[0].candidates.size, tasks[id].group.files[0]))
}

// Follows the preferences in `order`, but puts each group straight after the last of those that it
// needs, while their review is likely to have space for it.
fn dependents_next(tasks: [Task], order: [GroupId]) -> List<GroupId> {
  var ranks = List.filled(tasks.size, 0), unmet = tasks.map(task => task.group.needs.size)
  for rank, group in order { ranks[group] = rank }

  var ready = order.filter(group => unmet[group] == 0).reversed(), sequence = List<GroupId>()
  while ready.pop() is some(group) {
    sequence.push(group)
    for dependent in tasks[group].group.needed_by.sorted_by(id => -ranks[id]) {
      unmet[dependent] -= 1
      if unmet[dependent] == 0 { ready.push(dependent) }
    }
  }

  sequence
}

fn earliest_slot(edit board: Board, group: GroupId, adds_approvers: Bool) -> Slot {
  seats = board.work.tasks[group].seats
  var round = 0
  if board.lower_bound(group) is some(bound) {
    max_new = if adds_approvers { seats } else { seats - 1 }
    if bound.only_review is some(review) and board.slot_in(group, review, max_new) is some(slot) {
      return slot
    }

    round = bound.round + 1
  }

  most_seats = min(board.work.limits.max_approvers, board.work.tasks[group].jobs.size)
  loop {
    // Joining a review has to need fewer new approvers than starting one would.
    if board.slot_in_round(group, round, seats - 1) is some(slot) { return slot }
    if board.open_slot(group, round, seats) is some(slot) { return slot }
    if adds_approvers and most_seats > seats {
      if board.open_slot(group, round, most_seats) is some(slot) { return slot }
    }

    round += 1
  }
}
