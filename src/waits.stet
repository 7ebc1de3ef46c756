// Finds the work in a plan that could have gone a round sooner, if its approvers had had room.
import graph
import ./change { FileId, Limits, Person }
import ./groups { Group, GroupId }
import ./loads { Duty }
import ./plan { Plan, ReviewId, Round }

// All of an owner's work that waits for them to have room in one round.
pub data Wait {
  owner: Person,
  round: Round,  // the one that had no room, so the work is in the next
  reviews: List<ReviewId>,
  lines: Int = 0,  // the owner's, but only as many as would have fitted in the reviews they'd join
  files: List<FileId> = [],  // with all that they need from their own reviews, whoever has that
  joins: Map<ReviewId, List<FileId>> = Map(),  // those of `files` that would have to join a review
}

pub fn find(plan: Plan, all_loads: Map<Duty, Int>) -> List<Wait> {
  all_groups = groups.groups_of(plan.change)
  reviews = plan.reviews.map(review => contents_of(plan, review.files))
  routes = routes_of(plan, all_groups, reviews)

  var waits = without_room(plan, all_loads, ready_sooner(plan, all_groups, reviews, routes))
  for (duty, route), work in waiting_work(plan, all_groups, routes, waits) {
    edit wait = waits[duty]
    files = files_to_move(plan, all_groups, work.map(((id, _)) => id))
    lines = work.sum(((_, each)) => each)
    wait.files.extend(files)
    if route is :join(host) {
      wait.lines += min(lines, plan.limits.max_lines - reviews[host].lines)
      wait.joins[host] = files
    } else {
      wait.lines += lines
    }
  }

  waits.values()
}

// The waits, with only their reviews. Someone who's idle can take anything, so has none.
fn without_room(
  plan: Plan,
  all_loads: Map<Duty, Int>,
  ready: Map<(ReviewId, Person), Int>,
) -> Map<Duty, Wait> {
  var waits = Map<Duty, Wait>()
  for (review, owner), lines in ready {
    round = Round(plan.reviews[review].round - 1)
    load = all_loads.get((round, owner)) else 0
    allowance = plan.change.reviewers[owner].allowance(plan.limits)
    if load > 0 and lines > 0 and load + lines > allowance {
      waits.get_or_insert((round, owner), Wait { owner, round, reviews: [] }).reviews.push(review)
    }
  }

  waits
}

// For each wait and route, the group and lines of each file that waits. One with no lines doesn't.
fn waiting_work(
  plan: Plan,
  all_groups: [Group],
  routes: [Route],
  waits: Map<Duty, Wait>,
) -> Map<(Duty, Route), List<(GroupId, Int)>> {
  var waiting = Map<(Duty, Route), List<(GroupId, Int)>>()
  for id, group in all_groups {
    if routes[id] is :blocked { continue }
    for file in group.files {
      placement = plan.placements[file]
      duty = (Round(plan.round_of(file) - 1), placement.approver)
      lines = plan.change.files[file].lines
      if lines > 0 and waits.get(duty) is some(wait) and wait.reviews.has(placement.review) {
        waiting.get_or_insert((duty, routes[id]), []).push((id, lines))
      }
    }
  }

  waiting
}

// For each review and approver, the lines that dependencies and the limits on a review would have
// allowed a round sooner: in a review of their own, or in the only one there that they depend on.
fn ready_sooner(
  plan: Plan,
  all_groups: [Group],
  reviews: [Contents],
  routes: [Route],
) -> Map<(ReviewId, Person), Int> {
  var ready = Map<(ReviewId, Person), Int>(), joining = Map<(ReviewId, Person, ReviewId), Int>()
  for id, group in all_groups {
    for file in group.files {
      placement = plan.placements[file]
      lines = plan.change.files[file].lines
      match routes[id] {
        :alone => ready.get_or_insert((placement.review, placement.approver), 0) += lines
        :join(host) =>
          joining.get_or_insert((placement.review, placement.approver, host), 0) += lines
        :blocked => {}
      }
    }
  }

  // Groups that could each join a review may not all fit there together.
  for (review, person, host), lines in joining {
    ready.get_or_insert((review, person), 0) += min(
      lines,
      plan.limits.max_lines - reviews[host].lines,
    )
  }

  ready
}

// How a group could go a round sooner, taking along all that it needs from its own review.
type Route = alone | join(ReviewId) | blocked

fn Route.plus(self, other: Route) -> Route {
  if self is :alone { other } else if other is :alone or other == self { self } else { :blocked }
}

fn routes_of(plan: Plan, all_groups: [Group], reviews: [Contents]) -> List<Route> {
  // These count a group twice if it's needed in two ways. That's quick, and mostly enough to tell.
  var routes = List<Route>(), estimates = List<Contents>()
  for id, group in all_groups {
    round = plan.round_of(group.files[0])
    var route = if round == 0 { Route.blocked } else { :alone }
    var estimate = contents_of(plan, group.files)
    for needed in group.needs {
      file = all_groups[needed].files[0]
      match round - plan.round_of(file) {
        0 => {
          route = route.plus(routes[needed])
          estimate.add(estimates[needed])
        }
        1 => route = route.plus(:join(plan.placements[file].review))
        else => {}
      }
    }

    if route is :join(host) and not reviews[host].fits_with(estimate, plan.limits) {
      estimate = contents_of(plan, files_to_move(plan, all_groups, [id]))
      if not reviews[host].fits_with(estimate, plan.limits) { route = :blocked }
    }

    routes.push(route)
    estimates.push(estimate)
  }

  routes
}

// The files of these groups, which are in one round, and all that they need from their own reviews.
fn files_to_move(plan: Plan, all_groups: [Group], ids: [GroupId]) -> List<FileId> {
  round = plan.round_of(all_groups[ids[0]].files[0])
  graph
    .reachable(
      ids,
      group => all_groups[group].needs.filter(
        needed => plan.round_of(all_groups[needed].files[0]) == round
      ),
    )
    .keys()
    .flat_map(group => all_groups[group].files)
}

// What the limits on a review count.
data Contents { lines: Int, approvers: Set<Person> }

fn contents_of(plan: Plan, files: [FileId]) -> Contents {
  Contents {
    lines: files.sum(file => plan.change.files[file].lines),
    approvers: Set.of(files.map(file => plan.placements[file].approver)),
  }
}

// Counting twice can overflow, and an estimate that's too high only costs an exact count.
fn Contents.add(edit self, other: Contents) {
  @lines = @lines.saturating_add(other.lines)
  @approvers.add_all(other.approvers)
}

fn Contents.fits_with(self, other: Contents, limits: Limits) -> Bool {
  newcomers = other.approvers.count(person => not @approvers.has(person))
  other.lines <= limits.max_lines - @lines and @approvers.size + newcomers <= limits.max_approvers
}
