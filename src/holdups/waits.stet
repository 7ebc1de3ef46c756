// Finds the work in a plan that could have gone sooner, if its approvers had had room.
import ../change { FileId, Person }
import ../groups { GroupId }
import ../loads { Duty }
import ./places { Ready }
import ../plan { Plan, ReviewId, Round }
import ./routes { Routes }

// All of an owner's work that's ready for one round, if they have no room for it all. Or else
// their `Part` of one group, if they had no room for it in some round before that.
pub data Wait {
  owner: Person,
  round: Round,  // the one that had no room
  is_part: Bool = false,
  lines: Int,  // the owner's, but only the most that could have gone together
  work: List<Ready>,
  reviews: List<ReviewId> = [],
  files: List<FileId> = [],  // with all that they need from their own reviews, whoever has that
  carried: Map<Person, Int> = Map(),  // the most lines that could have gone, for each of the others
  joins: Map<ReviewId, List<FileId>> = Map(),  // those of `files` that would have to join a review
}

pub fn find(routes: Routes, all_loads: Map<Duty, Int>) -> List<Wait> {
  plan = routes.plan
  var waits = List<Wait>()
  for (round, owner), work in ready_work(routes) {
    all_lines = work.sum(each => each.lines)
    if has_room(plan, all_loads, (round, owner), all_lines) { continue }

    lines = places.most_lines(routes, work)
    if has_room(plan, all_loads, (round, owner), lines) { continue }

    var wait = Wait { owner, round, lines, work }
    for route, ids in work.map(each => each.group).group_by(id => routes.of_group[id]) {
      files = routes.files_to_move(ids)
      for id in ids { wait.reviews.push_unique(routes.review_of(id)) }
      wait.files.extend(files)
      if route is :join(host) { wait.joins[host] = files }
    }

    for person, share in shares_of(plan, Set.of(wait.files).keys()) {
      if person == owner { continue }
      wait.carried[person] = if lines == all_lines {
        share
      } else {
        min(share, most_carried(routes, work, person))
      }
    }

    waits.push(wait)
  }

  waits
}

// One approver's lines in a group that has several. The group needs a round in which they all have
// room, so it may wait for each in turn. `find` covers the round just before its own, and these are
// the others in which it could have been a review by itself.
pub data Part { group: GroupId, owner: Person, lines: Int, first_round: Round, last_round: Round }

pub fn parts(routes: Routes) -> List<Part> {
  var found = List<Part>()
  for id, group in routes.groups {
    if Set.of(group.files.map(file => routes.plan.placements[file].approver)).size < 2 { continue }

    first_round = group.needs.map(needed => routes.round_of(needed) + 1).max() else 0
    last_round = routes.round_of(id) - 2
    if first_round > last_round { continue }

    for owner, lines in shares_of(routes.plan, group.files) {
      found.push(Part { group: id, owner, lines, first_round, last_round })
    }
  }

  found
}

// Returns none if its owner had room for it in this round.
pub fn Part.wait_in(self, round: Round, routes: Routes, all_loads: Map<Duty, Int>) -> Wait? {
  if has_room(routes.plan, all_loads, (round, @owner), @lines) { return none }

  files = routes.groups[@group].files
  var carried = shares_of(routes.plan, files)
  _ = carried.swap_remove(@owner)
  Wait {
    owner: @owner,
    round,
    is_part: true,
    lines: @lines,
    work: [Ready { group: @group, lines: @lines }],
    reviews: [routes.review_of(@group)],
    files,
    carried,
  }
}

// Someone who's idle can take anything.
fn has_room(plan: Plan, all_loads: Map<Duty, Int>, duty: Duty, lines: Int) -> Bool {
  load = all_loads.get(duty) else 0
  load == 0 or load + lines <= plan.change.reviewers[duty.1].allowance(plan.limits)
}

// For each round and approver, their part of each group of the next round that dependencies and the
// limits on a review would have allowed in it.
fn ready_work(routes: Routes) -> Map<Duty, List<Ready>> {
  var ready = Map<Duty, List<Ready>>()
  for id, group in routes.groups {
    if routes.of_group[id] is :blocked { continue }
    for person, lines in shares_of(routes.plan, group.files) {
      ready.get_or_insert((Round(routes.round_of(id) - 1), person), [])
        .push(Ready { group: id, lines })
    }
  }

  ready
}

// The most of this person's lines that could have gone along with someone else's work. A file that
// several groups need counts for each, which may name an owner but never spares one.
fn most_carried(routes: Routes, work: [Ready], person: Person) -> Int {
  places.most_lines(routes, work.filter_map(each => {
    Ready {
      ..each,
      lines: try shares_of(routes.plan, routes.files_to_move([each.group])).get(person),
    }
  }))
}

// Each approver's lines in these files, if they have any. Someone with none never waits for room.
pub fn shares_of(plan: Plan, files: [FileId]) -> Map<Person, Int> {
  var shares = Map<Person, Int>()
  for file in files {
    lines = plan.change.files[file].lines
    if lines > 0 {
      shares.get_or_insert(plan.placements[file].approver, 0) += lines
    }
  }

  shares
}
