// Placing each group as early as possible leaves people with scraps in several reviews. These
// passes gather the scraps, and never add an approval or a round.
import ./approvers
import ./board { Board, Bound, Slot }
import ./change { Person }
import ./groups { GroupId }
import ./plan { ReviewId, Round }

pub fn improve(edit board: Board) {
  while drop_approvals(edit board) { advance_reviews(edit board) }
}

// Tries to take each person off each review, starting with those who have least to do there.
// Returns whether that worked for any.
fn drop_approvals(edit board: Board) -> Bool {
  var approvals = List<(Int, ReviewId, Person)>(), rounds = 0, has_dropped = false
  for review in board.used_reviews() {
    rounds = board.reviews[review].round + 1
    for person, lines in shares(board, review) { approvals.push((lines, review, person)) }
  }

  for (_, review, person) in approvals.sorted() {
    if rehome(edit board, board.groups_of(review, person), rounds) { has_dropped = true }
  }

  has_dropped
}

// Moves all of these groups to approvers who are on some review anyway, or else moves none.
fn rehome(edit board: Board, groups: [GroupId], rounds: Int) -> Bool {
  var old_slots = List<Slot>()
  for group in groups { old_slots.push(board.take_out(group)) }

  for at, group in groups {
    slot = spare_slot(board, group, rounds) else {
      for moved in groups[..at] { _ = board.take_out(moved) }
      for back, old_slot in take old_slots { board.put(groups[back], old_slot) }
      return false
    }

    board.put(group, slot)
  }

  not groups.is_empty()
}

// The earliest slot between the group's neighbors that needs no new approver.
fn spare_slot(board: Board, group: GroupId, rounds: Int) -> Slot? {
  lower = board.lower_bound(group)
  upper = board.upper_bound(group)
  for round in (lower?.round else 0)..=(upper?.round else rounds - 1) {
    // In a neighbor's round, the only place for it is that neighbor's review.
    hosts = [lower, upper].filter_map(bound => bound).filter(bound => bound.round == round)
    if hosts.is_empty() {
      if board.slot_in_round(group, round, 0) is some(slot) { return slot }
    } else if hosts[0].only_review is some(review) and hosts.all(host => host == hosts[0]) {
      if board.slot_in(group, review, 0) is some(slot) { return slot }
    }
  }

  none
}

// Moves each review to the earliest round that its dependencies and approvers now allow.
pub fn advance_reviews(edit board: Board) {
  for review in board.used_reviews() {
    lines = shares(board, review)
    groups = board.reviews[review].groups.keys()
    var slots = List<Slot>()
    for group in groups { slots.push(board.take_out(group)) }

    var round = groups
        .filter_map(group => board.lower_bound(group))
        .map(bound => bound.round + 1)
        .max()
      else 0
    while round < board.reviews[review].round and not has_room(board, round, lines) { round += 1 }

    board.move(review, round)
    for at, slot in take slots { board.put(groups[at], slot) }
  }
}

// A share that's over someone's allowance can't be helped, and needs a round when they're idle.
fn has_room(board: Board, round: Round, lines: Map<Person, Int>) -> Bool {
  lines.all((person, share) => {
    load = board.load(round, person)
    load == 0 or share == 0 or load + share <= board.work.allowances[person]
  })
}

// The lines that each approver has in this review.
fn shares(board: Board, review: ReviewId) -> Map<Person, Int> {
  var lines = Map<Person, Int>()
  for group in board.reviews[review].groups {
    slot = board.slots[group] else panic("a review's groups have slots")
    for person, share in approvers.shares_of(board.work.tasks[group].jobs, slot.picks) {
      lines.get_or_insert(person, 0) += share
    }
  }

  lines
}
