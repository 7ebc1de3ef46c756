// Finds the owners who will hold a plan up. It looks at the finished plan, and not at how the
// planner got there. README.md gives four grounds for naming an owner, and each has its own place:
//
// 1. They're over capacity in some round: `overloaded_rounds`, below.
// 2. Work waits a round for them to have room: holdups/waits.stet.
// 3. They had no room for their part of a group in some earlier round: holdups/stalls.stet.
// 4. Their capacity sets the plan's length: holdups/backlogs.stet.
//
// The second and third both make a Wait, which doesn't count if holdups/excuses.stet finds a
// colleague who could have taken it. `unexcused_waits`, below, puts those three together. They rest
// on holdups/routes.stet, which says how each group could have gone sooner, and
// holdups/rivals.stet, which says how much could have gone at once.
//
// In all of them, a person has room for lines. A review has space for lines, places for files and
// seats for approvers.
import ./change { Person }
import ./holdups/backlogs
import ./holdups/excuses { Excuses }
import ./holdups/routes { Routes }
import ./holdups/stalls { Stalls }
import ./holdups/waits
import ./loads { Duty }
import ./plan { Plan, ReviewId, Round }

pub data HoldUp {
  person: Person,
  lines: Int = 0,
  sole_lines: Int = 0,                   // in files that nobody else may approve
  delayed_reviews: List<ReviewId> = [],  // with work that waits for them to have room
  overloaded_rounds: List<Round> = [],   // in which they have more lines than their capacity
}

// Whether they have more lines in this round than their capacity. Even a file with no changed lines
// has to wait for someone who has no capacity.
pub spec fn is_overloaded(plan: Plan, round: Round, person: Person) -> Bool {
  reviewer = plan.change.reviewers.get(person) else return false
  plan.duties.has((round, person))
    and (reviewer.capacity == 0
      or loads.load_of(plan.change.files, plan.duties, (round, person)) > reviewer.capacity)
}

// The owner with the most rounds' worth of work comes first.
pub fn find(plan: Plan) -> List<HoldUp> {
  // Everyone who's overloaded is named, with exactly the rounds in which they are.
  claim every (round, person) in plan.duties {
    if is_overloaded(plan, round, person) {
      any found in result { found.person == person }
    }
  }

  claim every found in result {
    every round: Round {
      found.overloaded_rounds.has(round) == is_overloaded(plan, round, found.person)
    }
  }

  reviewers = plan.change.reviewers
  all_loads = loads.add_up(plan.change.files, plan.duties)
  overloads = overloaded_rounds(plan, all_loads)
  delays = delayed_reviews(plan, all_loads, overloads)
  var lines = List.filled(reviewers.size, 0), sole_lines = List.filled(reviewers.size, 0)
  for id, file in plan.change.files {
    person = plan.placements[id].approver
    lines[person] += file.lines
    if file.entitled().size == 1 { sole_lines[person] += file.lines }
  }

  List
    .filled_by(reviewers.size, person => HoldUp {
      person,
      lines: lines[person],
      sole_lines: sole_lines[person],
      delayed_reviews: delays[person].sorted(),
      overloaded_rounds: overloads[person].sorted(),
    })
    .filter(each => not each.delayed_reviews.is_empty() or not each.overloaded_rounds.is_empty())
    .sorted_by(each => -F64(each.lines) / F64(reviewers[each.person].allowance(plan.limits)))
}

// A list for each person.
fn overloaded_rounds(plan: Plan, all_loads: Map<Duty, Int>) -> List<List<Round>> {
  proved require loads.are_totals(plan.change.files, plan.duties, all_loads)
  claim result.size == plan.change.reviewers.size
  claim every person in 0..result.size {
    every round: Round {
      result[person].has(round) == is_overloaded(plan, round, person)
    }
  }

  var rounds = List.filled(plan.change.reviewers.size, List<Round>())
  for (round, person), load in all_loads {
    invariant every who in 0..rounds.size {
      every when: Round {
        rounds[who].has(when) == (is_overloaded(plan, when, who) and not _rest.has((when, who)))
      }
    }

    capacity = plan.change.reviewers[person].capacity
    if load > capacity or capacity == 0 { rounds[person].push(round) }
  }

  rounds
}

// A list for each person, as `overloads` is.
fn delayed_reviews(
  plan: Plan,
  all_loads: Map<Duty, Int>,
  overloads: [List<Round>],
) -> List<List<ReviewId>> {
  var reviews = List.filled(plan.change.reviewers.size, List<ReviewId>())
  for (person, review) in unexcused_waits(plan, all_loads) { reviews[person].push(review) }

  late = backlogs.delays(
    plan,
    person => not reviews[person].is_empty() or not overloads[person].is_empty(),
  )
  for (person, review) in late { reviews[person].push(review) }
  reviews
}

// Each owner and review with work that waits for them on the second or third ground.
pub fn unexcused_waits(plan: Plan, all_loads: Map<Duty, Int>) -> Set<(Person, ReviewId)> {
  routes = Routes.of(plan)
  var waits_by_round = waits.by_round(routes, all_loads)
  var all_stalls = Stalls.of(routes, all_loads), found = Set<(Person, ReviewId)>()
  for round in reverse 0..(plan.reviews.map(review => review.round).max() else 0) {
    stalled = all_stalls.waits_in(round, listed: found)

    // Work that's in the very next round has first call on the colleagues.
    var excuses = Excuses.new(routes, all_loads, round)
    found.extend(excuses.unexcused(waits_by_round.swap_remove(round) else []))
    found.extend(excuses.unexcused(stalled))
  }

  found
}
