// Placing each group as early as possible leaves people with scraps in several reviews. These
// passes gather the scraps, and never add an approval or a round.
import ./board { Board, Bound, Slot }
import ./change { Person }
import ./groups { GroupId }
import ./plan { ReviewId, Round }
import ./shares { Shares }

pub fn improve(edit board: Board) {
  while drop_approvals(edit board) { advance_reviews(edit board) }
}

// Tries to take each person off each review, starting with those who have least to do there.
// Returns whether that worked for any.
fn drop_approvals(edit board: Board) -> Bool {
  var approvals = List<(Int, ReviewId, Person)>(), rounds = 0, has_dropped = false
  for review in board.used_reviews() {
    rounds = board.reviews[review].round + 1
    lines = board.shares_in(review)
    for person, _ in board.reviews[review].approvers {
      approvals.push((lines.get(person) else 0, review, person))
    }
  }

  for (_, review, person) in approvals.sorted() {
    if rehome(edit board, board.groups_of(review, person), rounds) { has_dropped = true }
  }

  has_dropped
}

// Moves all of these groups to approvers who are on some review anyway, or else moves none.
fn rehome(edit board: Board, groups: [GroupId], rounds: Int) -> Bool {
  var old_slots = List<Slot>()
  for group in groups { old_slots.push(board.take_out(group)) }

  for at, group in groups {
    slot = spare_slot(board, group, rounds) else {
      for moved in groups[..at] { _ = board.take_out(moved) }
      for back, old_slot in take old_slots { board.put(groups[back], old_slot) }
      return false
    }

    board.put(group, slot)
  }

  not groups.is_empty()
}

// The earliest slot between the group's neighbors that needs no new approver.
fn spare_slot(board: Board, group: GroupId, rounds: Int) -> Slot? {
  lower = board.lower_bound(group)
  upper = board.upper_bound(group)
  for round in (lower?.round else 0)..=(upper?.round else rounds - 1) {
    // In a neighbor's round, the only place for it is that neighbor's review.
    hosts = [lower, upper].filter_map(bound => bound).filter(bound => bound.round == round)
    if hosts.is_empty() {
      if board.slot_in_round(group, round, 0) is some(slot) { return slot }
    } else if hosts[0].only_review is some(review) and hosts.all(host => host == hosts[0]) {
      if board.slot_in(group, review, 0) is some(slot) { return slot }
    }
  }

  none
}

// Moves each review to the earliest round that its dependencies and approvers now allow.
pub fn advance_reviews(edit board: Board) {
  for review in board.used_reviews() {
    lines = board.shares_in(review)
    groups = board.reviews[review].groups.keys()
    var slots = List<Slot>()
    for group in groups { slots.push(board.take_out(group)) }

    var round = groups
        .filter_map(group => board.lower_bound(group))
        .map(bound => bound.round + 1)
        .max()
      else 0
    while round < board.reviews[review].round and not all_have_room(board, round, lines) {
      round += 1
    }

    board.move(review, round)
    for at, slot in take slots { board.put(groups[at], slot) }
  }
}

fn all_have_room(board: Board, round: Round, shares: Shares) -> Bool {
  shares.all((person, lines) => board.room(round, person).holds_share(lines))
}
