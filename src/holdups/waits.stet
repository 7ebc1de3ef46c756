// Finds the work that could have gone a round sooner, if its approvers had had room. That's the
// second ground for naming an owner.
import ../change { FileId, Person }
import ../loads { Duty }
import ../plan { Placement, Plan, ReviewId, Round }
import ./rivals
import ./routes { Ready, Routes }
import ../shares { Room, Shares }

// Work that its owner had no room for in some round. It could only have gone along with all that it
// needs from its own reviews, and some of that may be other people's.
pub data Wait {
  owner: Person,
  lines: Int,  // the owner's, but only the most that could have gone together
  work: List<Ready>,
  reviews: List<ReviewId>,                     // those that have the work now
  own_files: Set<FileId>,                      // those that a colleague would have to take over
  carried_files: List<FileId>,                 // other people's, which would go along
  carried_lines: Shares,                       // the most of each one's that could have gone
  joins: Map<ReviewId, List<FileId>> = Map(),  // the files that would have to join each review
}

// Its owner, with each review that's listed for them if nobody excuses it.
pub fn Wait.delays(self) -> List<(Person, ReviewId)> { @reviews.map(review => (@owner, review)) }

// The waits in each round. Each has all of one owner's work that was ready for that round.
pub fn by_round(routes: Routes, all_loads: Map<Duty, Int>) -> Map<Round, List<Wait>> {
  plan = routes.plan
  var found = Map<Round, List<Wait>>()
  for (round, owner), work in ready_work(routes) {
    room = room_in(plan, all_loads, (round, owner))
    if room.holds_share(work.sum(each => each.lines)) { continue }

    lines = rivals.most_at_once(routes, work)
    if room.holds_share(lines) { continue }

    found.get_or_insert(round, []).push(Wait.of(routes, owner, work, lines))
  }

  for round in found.keys() { adopt_carried_files(plan, edit found[round]) }
  found
}

// For each round and approver, their part of each group of the next round that dependencies and the
// limits on a review would have allowed in it.
fn ready_work(routes: Routes) -> Map<Duty, List<Ready>> {
  var ready = Map<Duty, List<Ready>>()
  for id, group in routes.groups {
    if routes.of_group[id] is :blocked { continue }
    for person, lines in shares.of_files(routes.plan, group.files) {
      ready.get_or_insert((Round(routes.round_of(id) - 1), person), [])
        .push(Ready { group: id, lines })
    }
  }

  ready
}

// `lines` is the most of this work that could have gone together.
fn Wait.of(routes: Routes, owner: Person, work: [Ready], lines: Int) -> Wait {
  plan = routes.plan
  var reviews = List<ReviewId>(), own_files = Set<FileId>(), others_files = Set<FileId>()
  var joins = Map<ReviewId, List<FileId>>()
  for route, ids in work.map(each => each.group).group_by(id => routes.of_group[id]) {
    for id in ids { reviews.push_unique(routes.review_of(id)) }

    files = routes.files_to_move(ids)
    own_files.extend(files.filter(file => plan.placements[file].approver == owner))
    others_files.extend(files.filter(file => plan.placements[file].approver != owner))
    if route is :join(host) { joins[host] = files }
  }

  carried_files = others_files.keys()
  var carried_lines = shares.of_files(plan, carried_files)
  if lines != work.sum(each => each.lines) {
    for person in carried_lines.keys() {
      carried_lines[person] = min(carried_lines[person], most_carried(routes, work, person))
    }
  }

  Wait { owner, lines, work, reviews, own_files, carried_files, carried_lines, joins }
}

// The most of this person's lines that could have gone along with someone else's work. A file that
// several groups need counts for each, which may name an owner but never spares one.
fn most_carried(routes: Routes, work: [Ready], person: Person) -> Int {
  rivals.most_at_once(routes, work.filter_map(each => {
    Ready {
      ..each,
      lines: try shares.of_files(routes.plan, routes.files_to_move([each.group])).get(person),
    }
  }))
}

// A colleague who takes over an owner's work in a review also has to take their files there that
// the round's other waits would carry along.
fn adopt_carried_files(plan: Plan, edit waits: List<Wait>) {
  var files = Set<FileId>()
  for wait in waits { files.extend(wait.carried_files) }

  carried = files.keys().group_by(file => plan.placements[file])
  for edit wait in waits {
    for review in wait.reviews {
      wait.own_files.extend(carried.get(Placement { review, approver: wait.owner }) else continue)
    }
  }
}

// The room that the plan leaves this person in this round.
pub fn room_in(plan: Plan, all_loads: Map<Duty, Int>, duty: Duty) -> Room {
  Room.of(plan.change.reviewers[duty.1].allowance(plan.limits), all_loads.get(duty) else 0)
}
