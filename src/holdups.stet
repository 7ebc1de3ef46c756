// Finds the owners who will hold a plan up. It looks only at the finished plan, so it doesn't
// depend on how the planner got there.
import ./change { Person }
import ./groups { Group }
import ./plan { Plan, ReviewId, Round }

pub data HoldUp {
  person: Person,
  lines: Int = 0,
  sole_lines: Int = 0,                   // in files that nobody else may approve
  delayed_reviews: List<ReviewId> = [],  // with work that could go a round sooner, if they had room
  overloaded_rounds: List<Round> = [],   // in which they have more lines than their capacity
}

// The owner with the most rounds' worth of work comes first.
pub fn find(plan: Plan) -> List<HoldUp> {
  reviewers = plan.change.reviewers
  var found = List.filled_by(reviewers.size, person => HoldUp { person })
  var loads = Map<(Round, Person), Int>()
  for id, file in plan.change.files {
    person = plan.placements[id].approver
    loads.get_or_insert((plan.round_of(id), person), 0) += file.lines
    found[person].lines += file.lines
    if file.entitled().size == 1 { found[person].sole_lines += file.lines }
  }

  // Even a file with no changed lines has to wait for someone who has no capacity.
  for (round, person), load in loads {
    capacity = reviewers[person].capacity
    if load > capacity or capacity == 0 { found[person].overloaded_rounds.push(round) }
  }

  for (review, person), lines in ready_sooner(plan) {
    load = loads.get((Size(plan.reviews[review].round - 1), person)) else 0
    if load > 0 and lines > 0 and load + lines > reviewers[person].allowance(plan.limits) {
      found[person].delayed_reviews.push(review)
    }
  }

  for edit each in found {
    each.delayed_reviews.sort()
    each.overloaded_rounds.sort()
  }

  found
    .filter(each => not each.delayed_reviews.is_empty() or not each.overloaded_rounds.is_empty())
    .sorted_by(each => -F64(each.lines) / F64(reviewers[each.person].allowance(plan.limits)))
}

// For each review and approver, the lines that dependencies and the limits on a review would have
// allowed a round sooner: in a review of their own, or in one of theirs that those lines depend on.
fn ready_sooner(plan: Plan) -> Map<(ReviewId, Person), Int> {
  sizes = plan.reviews.map(review => review.files.sum(file => plan.change.files[file].lines))
  seats = Set.of(plan.placements.map(placement => (placement.review, placement.approver)))
  all_groups = groups.groups_of(plan.change)
  obstacles = obstacles_of(plan, all_groups)

  var ready = Map<(ReviewId, Person), Int>(), joining = Map<(ReviewId, Person), Int>()
  for id, group in all_groups {
    if plan.round_of(group.files[0]) == 0 { continue }
    for file in group.files {
      placement = plan.placements[file]
      key = (placement.review, placement.approver)
      lines = plan.change.files[file].lines
      match obstacles[id] {
        :nothing => ready.get_or_insert(key, 0) += lines
        :review(host) if seats.has((host, placement.approver)) => {
          joined = (joining.get(key) else 0) + lines
          if sizes[host] + max(joined, group.lines) <= plan.limits.max_lines {
            joining[key] = joined
          }
        }
        :review(_) | :several => {}
      }
    }
  }

  for key, lines in joining { ready.get_or_insert(key, 0) += lines }
  ready
}

// What a group needs from the round just before its own, directly or through its own review.
type Obstacle = nothing | review(ReviewId) | several

fn Obstacle.plus(self, other: Obstacle) -> Obstacle {
  if self is :nothing {
    other
  } else if other is :nothing or other == self {
    self
  } else {
    :several
  }
}

fn obstacles_of(plan: Plan, all_groups: [Group]) -> List<Obstacle> {
  var obstacles = List<Obstacle>()
  for group in all_groups {
    round = plan.round_of(group.files[0])
    var obstacle = Obstacle.nothing
    for needed in group.needs {
      file = all_groups[needed].files[0]
      match round - plan.round_of(file) {
        0 => obstacle = obstacle.plus(obstacles[needed])
        1 => obstacle = obstacle.plus(:review(plan.placements[file].review))
        else => {}
      }
    }

    obstacles.push(obstacle)
  }

  obstacles
}
