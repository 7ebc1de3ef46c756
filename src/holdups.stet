// Finds the owners who will hold a plan up. It looks only at the finished plan, so it doesn't
// depend on how the planner got there.
import ./change { Person }
import ./plan { Plan, ReviewId, Round }
import ./waits

pub data HoldUp {
  person: Person,
  lines: Int = 0,
  sole_lines: Int = 0,                   // in files that nobody else may approve
  delayed_reviews: List<ReviewId> = [],  // with work that could go a round sooner, if they had room
  overloaded_rounds: List<Round> = [],   // in which they have more lines than their capacity
}

// The owner with the most rounds' worth of work comes first.
pub fn find(plan: Plan) -> List<HoldUp> {
  reviewers = plan.change.reviewers
  var found = List.filled_by(reviewers.size, person => HoldUp { person })
  var loads = Map<(Round, Person), Int>()
  for id, file in plan.change.files {
    person = plan.placements[id].approver
    loads.get_or_insert((plan.round_of(id), person), 0) += file.lines
    found[person].lines += file.lines
    if file.entitled().size == 1 { found[person].sole_lines += file.lines }
  }

  // Even a file with no changed lines has to wait for someone who has no capacity.
  for (round, person), load in loads {
    capacity = reviewers[person].capacity
    if load > capacity or capacity == 0 { found[person].overloaded_rounds.push(round) }
  }

  for (review, person), lines in waits.ready_sooner(plan) {
    load = loads.get((Size(plan.reviews[review].round - 1), person)) else 0
    if load > 0 and lines > 0 and load + lines > reviewers[person].allowance(plan.limits) {
      found[person].delayed_reviews.push(review)
    }
  }

  for edit each in found {
    each.delayed_reviews.sort()
    each.overloaded_rounds.sort()
  }

  found
    .filter(each => not each.delayed_reviews.is_empty() or not each.overloaded_rounds.is_empty())
    .sorted_by(each => -F64(each.lines) / F64(reviewers[each.person].allowance(plan.limits)))
}
