// Finds the work in a plan that could have gone a round sooner, if its approvers had had room.
import graph
import ./change { FileId, Limits, Person }
import ./groups { Group, GroupId }
import ./loads { Duty }
import ./places { Piece }
import ./plan { Plan, ReviewId, Round }

// All of an owner's work that's ready for one round, if they have no room for it all.
pub data Wait {
  owner: Person,
  round: Round,  // the one that had no room, so the work is in the next
  lines: Int,    // the owner's, but only as many as would have fitted in the reviews they'd join
  reviews: List<ReviewId> = [],
  files: List<FileId> = [],  // with all that they need from their own reviews, whoever has that
  joins: Map<ReviewId, List<FileId>> = Map(),  // those of `files` that would have to join a review
}

pub fn find(plan: Plan, all_loads: Map<Duty, Int>) -> List<Wait> {
  all_groups = groups.groups_of(plan.change, plan.decisions)
  reviews = plan.reviews.map(review => contents_of(plan, review.files))
  routes = routes_of(plan, all_groups, reviews)

  var waits = List<Wait>()
  for (round, owner), by_route in ready_work(plan, all_groups, routes) {
    var alone: List<ReadyFile> = copy by_route.get(:alone) else []
    var lines = lines_in(plan, alone)
    for route, work in by_route {
      :join(host) = route else continue
      fitting = lines_that_fit(plan, all_groups, plan.limits.max_lines - reviews[host].lines, work)
      lines += lines_with_places(plan, all_groups, host, work, fitting, edit alone)
    }

    if has_room(plan, all_loads, (round, owner), lines) { continue }

    var wait = Wait { owner, round, lines }
    for route, work in by_route {
      files = files_to_move(plan, all_groups, work.map(each => each.group))
      for each in work { wait.reviews.push_unique(plan.placements[each.file].review) }
      wait.files.extend(files)
      if route is :join(host) { wait.joins[host] = files }
    }

    waits.push(wait)
  }

  waits
}

// Someone who's idle can take anything.
fn has_room(plan: Plan, all_loads: Map<Duty, Int>, duty: Duty, lines: Int) -> Bool {
  load = all_loads.get(duty) else 0
  load == 0 or load + lines <= plan.change.reviewers[duty.1].allowance(plan.limits)
}

data ReadyFile { file: FileId, group: GroupId }

// For each round and approver, the files of the next round that dependencies and the limits on a
// review would have allowed in it. One with no lines never waits for room, so it's left out.
fn ready_work(
  plan: Plan,
  all_groups: [Group],
  routes: [Route],
) -> Map<Duty, Map<Route, List<ReadyFile>>> {
  var ready = Map<Duty, Map<Route, List<ReadyFile>>>()
  for id, group in all_groups {
    if routes[id] is :blocked { continue }
    for file in group.files {
      if plan.change.files[file].lines == 0 { continue }

      duty = (Round(plan.round_of(file) - 1), plan.placements[file].approver)
      edit by_route = ready.get_or_insert(duty, Map())
      by_route.get_or_insert(routes[id], []).push(ReadyFile { file, group: id })
    }
  }

  ready
}

// Only a review with space for this many lines can give more choices. Further groups then count as
// if they could be cut up, which may name an owner but never spares one.
const max_choices = 10_000

// Groups that could each join a review may not all fit there together. Files that are kept together
// take up space as a whole, whoever approves them, or else don't count.
fn lines_that_fit(plan: Plan, all_groups: [Group], space: Int, work: [ReadyFile]) -> Int {
  var loose_lines = 0, choices: List<Choice> = [Choice { size: 0, lines: 0 }]
  for theirs in work.chunks_by(each => each.group) {
    group = all_groups[theirs[0].group]
    lines = lines_in(plan, theirs)
    if group.is_wished_for and choices.size <= max_choices {
      larger =
        choices.map(each => Choice { size: each.size + group.lines, lines: each.lines + lines })
      choices = best_of(choices + larger.filter(each => each.size <= space))
    } else {
      loose_lines += lines
    }
  }

  choices.map(each => each.lines + min(loose_lines, space - each.size)).max()
    else panic("one choice is to take none")
}

// Some whole groups. `size` is all their lines, and `lines` is the owner's.
data Choice { size: Int, lines: Int }

// Those that have more of the owner's lines than any that's no larger.
fn best_of(choices: [Choice]) -> List<Choice> {
  var best = List<Choice>()
  for choice in choices.sorted_by(each => (each.size, -each.lines)) {
    if best.is_empty() or choice.lines > best[best.size - 1].lines { best.push(choice) }
  }

  best
}

// As many of the `fitting` lines of this work as the limit on files lets join the review. Work that
// could go `alone` can't once something that it needs has joined, so any that's linked to this is
// weighed with it, and then taken off that list.
fn lines_with_places(
  plan: Plan,
  all_groups: [Group],
  host: ReviewId,
  work: [ReadyFile],
  fitting: Int,
  edit alone: List<ReadyFile>,
) -> Int {
  if plan.limits.max_files is none { return fitting }

  round = plan.round_of(work[0].file)
  linked = graph.reachable(work.map(each => each.group), id => {
    (all_groups[id].needs + all_groups[id].needed_by).filter(
      other => plan.round_of(all_groups[other].files[0]) == round
    )
  })

  rivals = alone.filter(each => linked.has(each.group))
  files = files_to_move(plan, all_groups, (copy work + rivals).map(each => each.group))
  if plan.limits.allow_files(plan.reviews[host].files.size + files.size) { return fitting }

  alone.retain(each => not linked.has(each.group))
  pieces = pieces_of(plan, all_groups, work, true) + pieces_of(plan, all_groups, rivals, false)
  counted = lines_in(plan, rivals)
  places.most_lines(plan, host, pieces, enough: counted + fitting) - counted
}

fn pieces_of(plan: Plan, all_groups: [Group], work: [ReadyFile], needs_host: Bool) -> List<Piece> {
  work.chunks_by(each => each.group).map(theirs => Piece {
    lines: lines_in(plan, theirs),
    files: files_to_move(plan, all_groups, [theirs[0].group]),
    needs_host,
  })
}

fn lines_in(plan: Plan, work: [ReadyFile]) -> Int {
  work.sum(each => plan.change.files[each.file].lines)
}

// How a group could go a round sooner, taking along all that it needs from its own review: in a
// review of its own, or in the only one there that it depends on.
type Route = alone | join(ReviewId) | blocked

fn Route.plus(self, other: Route) -> Route {
  if self is :alone { other } else if other is :alone or other == self { self } else { :blocked }
}

fn routes_of(plan: Plan, all_groups: [Group], reviews: [Contents]) -> List<Route> {
  // These count a group twice if it's needed in two ways. That's quick, and mostly enough to tell.
  var routes = List<Route>(), estimates = List<Contents>()
  for id, group in all_groups {
    round = plan.round_of(group.files[0])
    var route = if round == 0 { Route.blocked } else { :alone }
    var estimate = contents_of(plan, group.files)
    for needed in group.needs {
      file = all_groups[needed].files[0]
      match round - plan.round_of(file) {
        0 => {
          route = route.plus(routes[needed])
          estimate.add(estimates[needed])
        }
        1 => route = route.plus(:join(plan.placements[file].review))
        else => {}
      }
    }

    if route is :join(host) and not reviews[host].fits_with(estimate, plan.limits) {
      estimate = contents_of(plan, files_to_move(plan, all_groups, [id]))
      if not reviews[host].fits_with(estimate, plan.limits) { route = :blocked }
    }

    routes.push(route)
    estimates.push(estimate)
  }

  routes
}

// The files of these groups, which are in one round, and all that they need from their own reviews.
fn files_to_move(plan: Plan, all_groups: [Group], ids: [GroupId]) -> List<FileId> {
  round = plan.round_of(all_groups[ids[0]].files[0])
  graph
    .reachable(
      ids,
      group => all_groups[group].needs.filter(
        needed => plan.round_of(all_groups[needed].files[0]) == round
      ),
    )
    .keys()
    .flat_map(group => all_groups[group].files)
}

// What the limits on a review count.
data Contents { lines: Int, files: Int, approvers: Set<Person> }

fn contents_of(plan: Plan, files: [FileId]) -> Contents {
  Contents {
    lines: files.sum(file => plan.change.files[file].lines),
    files: files.size,
    approvers: Set.of(files.map(file => plan.placements[file].approver)),
  }
}

// Counting twice can overflow, and an estimate that's too high only costs an exact count.
fn Contents.add(edit self, other: Contents) {
  @lines = @lines.saturating_add(other.lines)
  @files = @files.saturating_add(other.files)
  @approvers.add_all(other.approvers)
}

fn Contents.fits_with(self, other: Contents, limits: Limits) -> Bool {
  newcomers = other.approvers.count(person => not @approvers.has(person))
  other.lines <= limits.max_lines - @lines
    and limits.allow_files(@files.saturating_add(other.files))
    and @approvers.size + newcomers <= limits.max_approvers
}
