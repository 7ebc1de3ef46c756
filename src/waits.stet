// Finds the work in a plan that could have gone a round sooner, if its approvers had had room.
import graph
import ./change { FileId, Limits, Person }
import ./groups { Group, GroupId }
import ./plan { Plan, ReviewId }

// For each review and approver, the lines that dependencies and the limits on a review would have
// allowed a round sooner: in a review of their own, or in the only one there that they depend on.
pub fn ready_sooner(plan: Plan) -> Map<(ReviewId, Person), Int> {
  all_groups = groups.groups_of(plan.change)
  reviews = plan.reviews.map(review => contents_of(plan, review.files))
  routes = routes_of(plan, all_groups, reviews)

  var ready = Map<(ReviewId, Person), Int>(), joining = Map<(ReviewId, Person, ReviewId), Int>()
  for id, group in all_groups {
    for file in group.files {
      placement = plan.placements[file]
      lines = plan.change.files[file].lines
      match routes[id] {
        :alone => ready.get_or_insert((placement.review, placement.approver), 0) += lines
        :join(host) =>
          joining.get_or_insert((placement.review, placement.approver, host), 0) += lines
        :blocked => {}
      }
    }
  }

  // Groups that could each join a review may not all fit there together.
  for (review, person, host), lines in joining {
    ready.get_or_insert((review, person), 0) += min(
      lines,
      plan.limits.max_lines - reviews[host].lines,
    )
  }

  ready
}

// How a group could go a round sooner, taking along all that it needs from its own review.
type Route = alone | join(ReviewId) | blocked

fn Route.plus(self, other: Route) -> Route {
  if self is :alone { other } else if other is :alone or other == self { self } else { :blocked }
}

fn routes_of(plan: Plan, all_groups: [Group], reviews: [Contents]) -> List<Route> {
  // These count a group twice if it's needed in two ways. That's quick, and mostly enough to tell.
  var routes = List<Route>(), estimates = List<Contents>()
  for id, group in all_groups {
    round = plan.round_of(group.files[0])
    var route = if round == 0 { Route.blocked } else { :alone }
    var estimate = contents_of(plan, group.files)
    for needed in group.needs {
      file = all_groups[needed].files[0]
      match round - plan.round_of(file) {
        0 => {
          route = route.plus(routes[needed])
          estimate.add(estimates[needed])
        }
        1 => route = route.plus(:join(plan.placements[file].review))
        else => {}
      }
    }

    if route is :join(host) and not reviews[host].fits_with(estimate, plan.limits) {
      estimate = contents_of(plan, files_to_move(plan, all_groups, id))
      if not reviews[host].fits_with(estimate, plan.limits) { route = :blocked }
    }

    routes.push(route)
    estimates.push(estimate)
  }

  routes
}

// The files of this group, and all that it needs from its own review.
fn files_to_move(plan: Plan, all_groups: [Group], id: GroupId) -> List<FileId> {
  round = plan.round_of(all_groups[id].files[0])
  graph
    .reachable(
      [id],
      group => all_groups[group].needs.filter(
        needed => plan.round_of(all_groups[needed].files[0]) == round
      ),
    )
    .keys()
    .flat_map(group => all_groups[group].files)
}

// What the limits on a review count.
data Contents { lines: Int, approvers: Set<Person> }

fn contents_of(plan: Plan, files: [FileId]) -> Contents {
  Contents {
    lines: files.sum(file => plan.change.files[file].lines),
    approvers: Set.of(files.map(file => plan.placements[file].approver)),
  }
}

// Counting twice can overflow, and an estimate that's too high only costs an exact count.
fn Contents.add(edit self, other: Contents) {
  @lines = @lines.saturating_add(other.lines)
  @approvers.add_all(other.approvers)
}

fn Contents.fits_with(self, other: Contents, limits: Limits) -> Bool {
  newcomers = other.approvers.count(person => not @approvers.has(person))
  other.lines <= limits.max_lines - @lines and @approvers.size + newcomers <= limits.max_approvers
}
