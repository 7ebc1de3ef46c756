// Finds the work in a plan that could have gone a round sooner, if its approvers had had room.
import graph
import ./change { FileId, Person }
import ./groups { GroupId }
import ./loads { Duty }
import ./places { Piece }
import ./plan { Plan, ReviewId, Round }
import ./routes { Route, Routes }

// All of an owner's work that's ready for one round, if they have no room for it all.
pub data Wait {
  owner: Person,
  round: Round,  // the one that had no room, so the work is in the next
  lines: Int,    // the owner's, but only as many as would have fitted in the reviews they'd join
  reviews: List<ReviewId> = [],
  files: List<FileId> = [],  // with all that they need from their own reviews, whoever has that
  joins: Map<ReviewId, List<FileId>> = Map(),  // those of `files` that would have to join a review
}

pub fn find(routes: Routes, all_loads: Map<Duty, Int>) -> List<Wait> {
  plan = routes.plan
  var waits = List<Wait>()
  for (round, owner), by_route in ready_work(routes) {
    var alone: List<ReadyFile> = copy by_route.get(:alone) else []
    var lines = lines_in(plan, alone)
    for route, work in by_route {
      :join(host) = route else continue
      fitting = lines_that_fit(routes, plan.limits.max_lines - routes.reviews[host].lines, work)
      lines += lines_with_places(routes, host, work, fitting, edit alone)
    }

    if has_room(plan, all_loads, (round, owner), lines) { continue }

    var wait = Wait { owner, round, lines }
    for route, work in by_route {
      files = routes.files_to_move(work.map(each => each.group))
      for each in work { wait.reviews.push_unique(plan.placements[each.file].review) }
      wait.files.extend(files)
      if route is :join(host) { wait.joins[host] = files }
    }

    waits.push(wait)
  }

  waits
}

// Someone who's idle can take anything.
fn has_room(plan: Plan, all_loads: Map<Duty, Int>, duty: Duty, lines: Int) -> Bool {
  load = all_loads.get(duty) else 0
  load == 0 or load + lines <= plan.change.reviewers[duty.1].allowance(plan.limits)
}

data ReadyFile { file: FileId, group: GroupId }

// For each round and approver, the files of the next round that dependencies and the limits on a
// review would have allowed in it. One with no lines never waits for room, so it's left out.
fn ready_work(routes: Routes) -> Map<Duty, Map<Route, List<ReadyFile>>> {
  plan = routes.plan
  var ready = Map<Duty, Map<Route, List<ReadyFile>>>()
  for id, group in routes.groups {
    if routes.of_group[id] is :blocked { continue }
    for file in group.files {
      if plan.change.files[file].lines == 0 { continue }

      duty = (Round(plan.round_of(file) - 1), plan.placements[file].approver)
      edit by_route = ready.get_or_insert(duty, Map())
      by_route.get_or_insert(routes.of_group[id], []).push(ReadyFile { file, group: id })
    }
  }

  ready
}

// Only a review with space for this many lines can give more choices. Further groups then count as
// if they could be cut up, which may name an owner but never spares one.
const max_choices = 10_000

// Groups that could each join a review may not all fit there together. Files that are kept together
// take up space as a whole, whoever approves them, or else don't count.
fn lines_that_fit(routes: Routes, space: Int, work: [ReadyFile]) -> Int {
  var loose_lines = 0, choices: List<Choice> = [Choice { size: 0, lines: 0 }]
  for theirs in work.chunks_by(each => each.group) {
    group = routes.groups[theirs[0].group]
    lines = lines_in(routes.plan, theirs)
    if group.is_wished_for and choices.size <= max_choices {
      larger =
        choices.map(each => Choice { size: each.size + group.lines, lines: each.lines + lines })
      choices = best_of(choices + larger.filter(each => each.size <= space))
    } else {
      loose_lines += lines
    }
  }

  choices.map(each => each.lines + min(loose_lines, space - each.size)).max()
    else panic("one choice is to take none")
}

// Some whole groups. `size` is all their lines, and `lines` is the owner's.
data Choice { size: Int, lines: Int }

// Those that have more of the owner's lines than any that's no larger.
fn best_of(choices: [Choice]) -> List<Choice> {
  var best = List<Choice>()
  for choice in choices.sorted_by(each => (each.size, -each.lines)) {
    if best.is_empty() or choice.lines > best[best.size - 1].lines { best.push(choice) }
  }

  best
}

// As many of the `fitting` lines of this work as the limit on files lets join the review. Work that
// could go `alone` can't once something that it needs has joined, so any that's linked to this is
// weighed with it, and then taken off that list.
fn lines_with_places(
  routes: Routes,
  host: ReviewId,
  work: [ReadyFile],
  fitting: Int,
  edit alone: List<ReadyFile>,
) -> Int {
  plan = routes.plan
  if plan.limits.max_files is none { return fitting }

  round = plan.round_of(work[0].file)
  linked = graph.reachable(work.map(each => each.group), id => {
    (routes.groups[id].needs + routes.groups[id].needed_by).filter(
      other => plan.round_of(routes.groups[other].files[0]) == round
    )
  })

  rivals = alone.filter(each => linked.has(each.group))
  files = routes.files_to_move((copy work + rivals).map(each => each.group))
  if plan.limits.allow_files(plan.reviews[host].files.size + files.size) { return fitting }

  alone.retain(each => not linked.has(each.group))
  pieces = pieces_of(routes, work, true) + pieces_of(routes, rivals, false)
  counted = lines_in(plan, rivals)
  places.most_lines(plan, host, pieces, enough: counted + fitting) - counted
}

fn pieces_of(routes: Routes, work: [ReadyFile], needs_host: Bool) -> List<Piece> {
  work.chunks_by(each => each.group).map(theirs => Piece {
    lines: lines_in(routes.plan, theirs),
    files: routes.files_to_move([theirs[0].group]),
    needs_host,
  })
}

fn lines_in(plan: Plan, work: [ReadyFile]) -> Int {
  work.sum(each => plan.change.files[each.file].lines)
}
