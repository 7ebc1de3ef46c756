// Finds the third ground for naming an owner. A group with several approvers needs a round in which
// they all have room, so it may wait for each of them in turn, long before it goes.
import ../change { Person }
import ../groups { GroupId }
import ../loads { Duty }
import ../plan { ReviewId, Round }
import ./routes { Ready, Routes }
import ../shares { Shares }
import ./waits { Wait }

// One approver's part of such a group, which waits in each round in which they have no room for it.
// That counts from the first round in which the group could have been a review by itself, and stops
// short of the round just before its own, which waits.stet covers.
data Stall { wait: Wait, first_round: Round }

// A plan's stalls, which are gone through from its last round to its first.
pub type Stalls {
  routes: read Routes,
  loads: read Map<Duty, Int>,
  groups_by_last_round: Map<Round, List<GroupId>>,
  open: List<Stall> = [],  // those that may wait in a round that hasn't been reached yet
}

pub fn Stalls.of(routes: Routes, loads: Map<Duty, Int>) -> Stalls {
  var groups_by_last_round = Map<Round, List<GroupId>>()
  for id, group in routes.groups {
    if Set.of(group.files.map(file => routes.plan.placements[file].approver)).size < 2 { continue }

    last_round = routes.round_of(id) - 2
    if first_round_for(routes, id) <= last_round {
      groups_by_last_round.get_or_insert(last_round, []).push(id)
    }
  }

  Stalls { routes, loads, groups_by_last_round }
}

// The stalls that wait in this round. Call it for each round in turn, from the last. A stall is
// left out once its owner and review are `listed`, which is usually in the latest rounds.
pub fn Stalls.waits_in(edit self, round: Round, listed: Set<(Person, ReviewId)>) -> List<Wait> {
  @open.retain(stall => {
    stall.first_round <= round and not listed.has((stall.wait.owner, stall.wait.reviews[0]))
  })

  for group in @groups_by_last_round.swap_remove(round) else [] {
    first_round = first_round_for(@routes, group)
    parts = shares.of_files(@routes.plan, @routes.groups[group].files)
    for owner, lines in parts {
      // A Wait lists the whole group's files, so none is made for a part that doesn't need it.
      if listed.has((owner, @routes.review_of(group))) { continue }
      if @always_has_room(owner, lines, first_round, round) { continue }
      @open.push(Stall { wait: wait_for(owner, @routes, group, parts), first_round })
    }
  }

  @open.filter_map(stall => {
    if @has_room(stall.wait.owner, stall.wait.lines, round) { none } else { stall.wait }
  })
}

fn Stalls.has_room(self, owner: Person, lines: Int, round: Round) -> Bool {
  waits.room_in(@routes.plan, @loads, (round, owner)).holds_share(lines)
}

fn Stalls.always_has_room(self, owner: Person, lines: Int, first: Round, last: Round) -> Bool {
  for round in reverse first..=last {
    if not @has_room(owner, lines, round) { return false }
  }

  true
}

// The first round in which this group could have been a review by itself.
fn first_round_for(routes: Routes, group: GroupId) -> Round {
  routes.groups[group].needs.map(needed => routes.round_of(needed) + 1).max() else 0
}

// `parts` has the lines of each of the group's approvers.
fn wait_for(owner: Person, routes: Routes, group: GroupId, take parts: Shares) -> Wait {
  files = routes.groups[group].files
  lines = parts.swap_remove(owner) else panic("they have a part")
  Wait {
    owner,
    lines,
    work: [Ready { group, lines }],
    reviews: [routes.review_of(group)],
    own_files: Set.of(files.filter(file => routes.plan.placements[file].approver == owner)),
    carried_files: files.filter(file => routes.plan.placements[file].approver != owner),
    carried_lines: parts,
  }
}
