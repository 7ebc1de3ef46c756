// A finished plan. The planner only proposes a Draft, and nothing can be reported until it has
// passed the check here, so the planner is free to be clever.
import ./change { Change, FileId, Limits, Person, ReviewSize }
import ./dependencies { are_inseparable, is_chain }
import ./grants { Decision }
import ./loads { Duty }

pub type ReviewId = Size  // a position in Plan.reviews
pub type Round = Size     // counted from 0

pub data Placement { review: ReviewId, approver: Person }

// A round for each review, and a placement for each file.
pub data Draft { rounds: List<Round>, placements: List<Placement> }

pub data Review { round: Round, files: List<FileId> }

pub type Plan {
  pub readonly change: Change,
  pub readonly limits: Limits,
  pub readonly placements: List<Placement>,
  pub readonly reviews: List<Review>,
  pub readonly duties: List<Duty>,
  pub readonly decisions: List<Decision>,
}
  claim @placements.size == @change.files.size
  claim every placement in @placements {
    placement.review < @reviews.size and placement.approver < @change.reviewers.size
  }
  claim every review in @reviews {
    every file in review.files { file < @change.files.size }
  }
  // Every file is listed once in its own review, and in no other.
  claim every id, review in @reviews {
    every file, placement in @placements {
      review.files.count_of(file) == if placement.review == id { 1 } else { 0 }
    }
  }
  // Every file's approver owns it, and didn't write it.
  claim every id, file in @change.files {
    file.owners.has(@placements[id].approver) and file.author != @placements[id].approver
  }
  // What a file depends on is in the same review, or in an earlier round.
  claim every id, file in @change.files {
    every needed in file.depends_on {
      needed < @placements.size
        and (@placements[needed].review == @placements[id].review
          or @reviews[@placements[needed].review].round < @reviews[@placements[id].review].round)
    }
  }
  // A review only has too many lines, files or approvers if it's a single file or a single cycle.
  claim every review in @reviews {
    if review.files.sum(file => @change.files[file].lines) > @limits.max_lines
        or (@limits.max_files is some(most) and review.files.size > most)
        or approvers_of(review, @placements).size > @limits.max_approvers {
      every a in review.files {
        every b in review.files { are_inseparable(@change.files, a, b) }
      }
    }
  }
  // Nobody has more lines in a round than they have free, except as these two rules allow.
  claim @duties.size == @placements.size
  claim every id, placement in @placements {
    @duties[id] == (@reviews[placement.review].round, placement.approver)
  }
  claim loads.overloads_are_indivisible(@change, @limits, @duties)
  claim loads.overloads_are_a_last_resort(@change, @limits, @duties)
  // The files of a wish are in one review, unless it was refused.
  claim every decision in @decisions {
    every file in decision.wish.files { file < @placements.size }
  }
  claim every decision in @decisions {
    if decision.refusal is none {
      every a in decision.wish.files {
        every b in decision.wish.files { @placements[a].review == @placements[b].review }
      }
    }
  }

// Returns none if the draft breaks one of Plan's rules.
pub fn Plan.of(
  take change: Change,
  limits: Limits,
  draft: Draft,
  decisions: [Decision] = [],
) -> Plan? {
  claim if result is some(plan) {
    plan.change == old change
      and plan.limits == limits
      and plan.placements == draft.placements
      and plan.decisions == decisions
  }

  if draft.placements.size != change.files.size { return none }
  if not draft.placements.all(placement => placement.review < draft.rounds.size) { return none }
  for id, file in change.files {
    placement = draft.placements[id]
    if placement.approver >= change.reviewers.size { return none }
    if not file.entitled().has(placement.approver) { return none }
    if not file.depends_on.all(needed => draft.comes_in_time(needed, placement.review)) {
      return none
    }
  }

  if not decisions.all(decision => draft.honors(decision)) { return none }

  reviews = draft.reviews()
  leaders = dependencies.leaders(change.files)
  for review in reviews {
    is_over_limit = not limits.allow_size(ReviewSize.of(change, review.files))
      or approvers_of(review, draft.placements).size > limits.max_approvers
    if is_over_limit and review.files.any(file => leaders[file] != leaders[review.files[0]]) {
      return none
    }
  }

  duties = draft.placements.map(placement => (draft.rounds[placement.review], placement.approver))
  if not loads.bury_nobody(change, limits, duties, leaders) { return none }

  Plan { change, limits, placements: draft.placements, reviews, duties, decisions }
}

// Each person who approves one of the review's files, once.
pub fn approvers_of(review: Review, placements: [Placement]) -> List<Person> {
  proved require every file in review.files { file < placements.size }
  claim every person: Person {
    result.count_of(person)
      == if review.files.any(file => placements[file].approver == person) { 1 } else { 0 }
  }

  Set.of(review.files.map(file => placements[file].approver)).keys()
}

fn Draft.comes_in_time(self, needed: FileId, review: ReviewId) -> Bool {
  placement = @placements.get(needed) else return false
  placement.review == review or @rounds[placement.review] < @rounds[review]
}

fn Draft.honors(self, decision: Decision) -> Bool {
  files = decision.wish.files
  files.all(file => file < @placements.size)
    and (decision.refusal is not none
      or files.all(file => @placements[file].review == @placements[files[0]].review))
}

fn Draft.reviews(self) -> List<Review> {
  claim result.size == @rounds.size
  claim every id, review in result { review.round == @rounds[id] }
  claim every review in result {
    every file in review.files { file < @placements.size }
  }

  claim every id, review in result {
    every file, placement in @placements {
      review.files.count_of(file) == if placement.review == id { 1 } else { 0 }
    }
  }

  var reviews = @rounds.map(round => Review { round, files: [] })
  for done, next in @placements {
    invariant every id, review in reviews {
      every file, placement in @placements {
        review.files.count_of(file) == if file < done and placement.review == id { 1 } else { 0 }
      }
    }

    reviews[next.review].files.push(done)
  }

  reviews
}

pub fn Plan.round_of(self, file: FileId) -> Round { @reviews[@placements[file].review].round }

// Nobody has to review a file before what it needs, however long the chain that links them.
pub proof fn chains_are_in_order(plan: Plan, chain: [FileId]) {
  require is_chain(plan.change.files, chain)
  claim plan.placements[chain[0]].review == plan.placements[chain[chain.size - 1]].review
    or plan.round_of(chain[chain.size - 1]) < plan.round_of(chain[0])

  if chain.size > 1 { chains_are_in_order(plan, chain[..chain.size - 1]) }
}

// Two files that depend on each other, directly or through others, are in one review.
pub proof fn cycles_stay_together(plan: Plan, there: [FileId], back: [FileId]) {
  require is_chain(plan.change.files, there), is_chain(plan.change.files, back)
  require there[there.size - 1] == back[0], back[back.size - 1] == there[0]
  claim plan.placements[there[0]].review == plan.placements[back[0]].review

  chains_are_in_order(plan, there)
  chains_are_in_order(plan, back)
}
