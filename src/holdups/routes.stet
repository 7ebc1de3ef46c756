// How each group in a plan could have gone a round sooner, if capacity were no obstacle.
import graph
import ../change { FileId }
import ./contents { Contents }
import ../grants
import ../groups { Group, GroupId }
import ../plan { Plan, ReviewId, Round }

// A group takes along all that it needs from its own review. It goes in a review of its own, or in
// the only one in that round that it depends on.
pub type Route = alone | join(ReviewId) | blocked

fn Route.plus(self, other: Route) -> Route {
  if self is :alone { other } else if other is :alone or other == self { self } else { :blocked }
}

// A group that could have gone sooner, and the lines that count if it does.
pub data Ready { group: GroupId, lines: Int }

pub type Routes {
  pub readonly plan: read Plan,
  pub readonly groups: List<Group>,
  pub readonly of_group: List<Route> = [],
  pub readonly reviews: List<Contents>,
}

pub fn Routes.of(plan: Plan) -> Routes {
  var routes = Routes {
    plan,
    groups: groups.groups_of(plan.change, grants.granted(plan.decisions)),
    reviews: plan.reviews.map(review => Contents.of(plan, review.files)),
  }

  // These count a group twice if it's needed in two ways. That's quick, and mostly enough to tell.
  var estimates = List<Contents>()
  for id in 0..routes.groups.size {
    round = routes.round_of(id)
    var route = if round == 0 { Route.blocked } else { :alone }
    var estimate = Contents.of(plan, routes.groups[id].files)
    for needed in routes.groups[id].needs {
      match round - routes.round_of(needed) {
        0 => {
          route = route.plus(routes.of_group[needed])
          estimate = estimate.plus(estimates[needed])
        }
        1 => route = route.plus(:join(routes.review_of(needed)))
        else => {}
      }
    }

    if route is :join(host) and not routes.could_join(host, estimate) {
      estimate = Contents.of(plan, routes.files_to_move([id]))
      if not routes.could_join(host, estimate) { route = :blocked }
    }

    routes.of_group.push(route)
    estimates.push(estimate)
  }

  routes
}

pub fn Routes.could_join(self, host: ReviewId, guests: Contents) -> Bool {
  @reviews[host].plus(guests).are_within(@plan.limits)
}

pub fn Routes.review_of(self, id: GroupId) -> ReviewId {
  @plan.placements[@groups[id].files[0]].review
}

pub fn Routes.round_of(self, id: GroupId) -> Round { @plan.round_of(@groups[id].files[0]) }

// These groups, and all that they need from their own reviews.
pub fn Routes.groups_to_move(self, ids: [GroupId]) -> Set<GroupId> {
  graph.reachable(ids, id => @groups[id].needs.filter(needed => @round_of(needed) == @round_of(id)))
}

pub fn Routes.files_to_move(self, ids: [GroupId]) -> List<FileId> {
  @groups_to_move(ids).keys().flat_map(id => @groups[id].files)
}
