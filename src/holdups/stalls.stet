// Finds the third ground for naming an owner. A group with several approvers needs a round in which
// they all have room, so it may wait for each of them in turn, long before it goes.
import ../change { Person }
import ../groups { GroupId }
import ../loads { Duty }
import ../plan { Round }
import ./routes { Ready, Routes }
import ../shares { Shares }
import ./waits { Wait }

// One approver's part of such a group, which waits in each of these rounds in which they have no
// room for it. They're the rounds in which the group could have been a review by itself, except the
// one just before its own, which waits.stet covers.
pub data Stall { wait: Wait, first_round: Round, last_round: Round }

// A part that its approver had room for in all of those rounds is left out.
pub fn find(routes: Routes, all_loads: Map<Duty, Int>) -> List<Stall> {
  plan = routes.plan
  var found = List<Stall>()
  for id, group in routes.groups {
    if Set.of(group.files.map(file => plan.placements[file].approver)).size < 2 { continue }

    first_round = group.needs.map(needed => routes.round_of(needed) + 1).max() else 0
    last_round = routes.round_of(id) - 2
    if first_round > last_round { continue }

    parts = shares.of_files(plan, group.files)
    for owner, lines in parts {
      for round in reverse first_round..=last_round {
        if waits.room_in(plan, all_loads, (round, owner)).holds_share(lines) { continue }

        found.push(Stall { wait: wait_for(owner, routes, id, parts), first_round, last_round })
        break
      }
    }
  }

  found
}

// `parts` has the lines of each of the group's approvers.
fn wait_for(owner: Person, routes: Routes, group: GroupId, take parts: Shares) -> Wait {
  files = routes.groups[group].files
  lines = parts.swap_remove(owner) else panic("they have a part")
  Wait {
    owner,
    lines,
    work: [Ready { group, lines }],
    reviews: [routes.review_of(group)],
    own_files: Set.of(files.filter(file => routes.plan.placements[file].approver == owner)),
    carried_files: files.filter(file => routes.plan.placements[file].approver != owner),
    carried_lines: parts,
  }
}
