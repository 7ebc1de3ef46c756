// A plan as its readers see it: with names and paths, and with reviews and rounds counted from 1.
import json { Json }
import ./change { FileId, Limits, Person, ReviewSize }
import ./dependencies
import ./grants { Decision, Reason }
import ./holdups { HoldUp }
import ./plan { Plan, ReviewId, approvers_of }
import ./wishes { Wish }

pub data Report {
  limits: Limits,
  rounds: Int,
  reviews: List<ReviewEntry>,
  hold_ups: List<HoldUpEntry>,
  parted: List<PartedEntry>,
}

Report is Json

pub data ReviewEntry {
  number: Int,
  round: Int,
  lines: Int,
  approvers: List<Text>,
  after: List<Int>,       // the reviews that this one depends on directly
  over_size_limit: Bool,  // in lines or in files
  over_approver_limit: Bool,
  files: List<FileEntry>,
}

pub data FileEntry { path: Text, lines: Int, approver: Text }

// holdups.HoldUp says what these mean.
pub data HoldUpEntry {
  name: Text,
  capacity: Int,
  lines: Int,
  sole_lines: Int,
  delayed_reviews: List<Int>,
  overloaded_rounds: List<Int>,
}

pub type PartedKind = file | folder

// A refused wish whose files are in several reviews. The last three fields are only for the text.
pub data PartedEntry {
  kind: PartedKind,
  path: Text,
  reviews: List<Int>,
  reason: Reason,
  gathered_lines: Int = 0,
  gathered_files: Int = 0,
  goes_with: Text? = none,
}

PartedEntry is Json {
  skip gathered_lines
  skip gathered_files
  skip goes_with
}

spec fn name_of(plan: Plan, person: Person) -> Text? { plan.change.reviewers.get(person)?.name }

// Whether the entry has the review's number and round, and exactly its files and their approvers.
spec fn shows_files(entry: ReviewEntry, plan: Plan, id: ReviewId) -> Bool {
  review = plan.reviews.get(id) else return false
  entry.number == id + 1
    and entry.round == review.round + 1
    and entry.files.size == review.files.size
    and every at, file in review.files {
      entry.files[at].path == plan.change.files[file].path
        and entry.files[at].lines == plan.change.files[file].lines
        and entry.files[at].approver == name_of(plan, plan.placements[file].approver)
    }
}

// Whether its heading agrees with the files that it lists, and it's flagged if it's over a limit.
spec fn sums_up_files(entry: ReviewEntry, limits: Limits) -> Bool {
  entry.lines == entry.files.sum(file => file.lines)
    and (every file in entry.files { entry.approvers.has(file.approver) })
    and (every name in entry.approvers {
      any file in entry.files { file.approver == name }
    })
    and entry.over_size_limit
      == (entry.lines > limits.max_lines
        or (limits.max_files is some(most) and entry.files.size > most))
    and entry.over_approver_limit == (entry.approvers.size > limits.max_approvers)
}

// Whether a file in one review depends directly on a file in another.
spec fn comes_after(plan: Plan, later: Int, earlier: Int) -> Bool {
  review = plan.reviews.get(later) else return false
  later != earlier and any file in review.files {
    any needed in plan.change.files[file].depends_on { plan.placements[needed].review == earlier }
  }
}

proof fn comes_in_a_later_round(plan: Plan, later: Int, earlier: Int) {
  about comes_after(plan, later, earlier)
  claim if comes_after(plan, later, earlier) {
    0 <= earlier < plan.reviews.size and plan.reviews[earlier].round < plan.reviews[later].round
  }
}

// Whether everyone who's overloaded in a round is listed by name, with that round.
spec fn names_the_overloaded(owners: [HoldUpEntry], plan: Plan) -> Bool {
  opaque
  every (round, person) in plan.duties {
    if holdups.is_overloaded(plan, round, person) {
      any owner in owners {
        owner.name == name_of(plan, person) and owner.overloaded_rounds.has(round + 1)
      }
    }
  }
}

spec fn review_of(plan: Plan, file: FileId) -> ReviewId? { plan.placements.get(file)?.review }

spec fn is_parted(plan: Plan, wish: Wish) -> Bool {
  any a in wish.files {
    any b in wish.files { review_of(plan, a) != review_of(plan, b) }
  }
}

// Whether the entry has the wish, the reason that it was refused and exactly its files' reviews.
spec fn shows_refusal(entry: PartedEntry, plan: Plan, decision: Decision) -> Bool {
  refusal = decision.refusal else return false
  (entry.kind is :file) == (decision.wish.kind is :file(_))
    and entry.path == decision.wish.path
    and entry.reason == refusal.reason
    and entry.gathered_lines == refusal.lines
    and entry.gathered_files == refusal.files
    and every review: ReviewId {
      entry.reviews.has(review + 1)
        == any file in decision.wish.files { review_of(plan, file) == review }
    }
}

// Whether every wish whose files are in several reviews is listed, and nothing else is.
spec fn lists_the_parted(entries: [PartedEntry], plan: Plan) -> Bool {
  opaque
  (every decision in plan.decisions {
    if is_parted(plan, decision.wish) {
      any entry in entries { shows_refusal(entry, plan, decision) }
    }
  })
    and every entry in entries {
      any decision in plan.decisions {
        is_parted(plan, decision.wish) and shows_refusal(entry, plan, decision)
      }
    }
}

pub fn Report.of(plan: Plan) -> Report {
  claim result.limits == plan.limits and result.reviews.size == plan.reviews.size
  claim every id, entry in result.reviews { shows_files(entry, plan, id) }
  claim every entry in result.reviews { sums_up_files(entry, plan.limits) }
  claim every id, entry in result.reviews {
    every number: Int { entry.after.has(number) == comes_after(plan, id, number - 1) }
  }

  // The number of rounds is the latest round of any review.
  claim every entry in result.reviews { entry.round <= result.rounds }
  claim result.rounds == 0 or any entry in result.reviews { entry.round == result.rounds }

  // Nobody is told to wait for a review that isn't in an earlier round.
  claim every entry in result.reviews {
    every number in entry.after {
      1 <= number <= result.reviews.size and result.reviews[number - 1].round < entry.round
    }
  }

  // A flag is never for a review that could have been split.
  claim every id, entry in result.reviews {
    if entry.over_size_limit or entry.over_approver_limit {
      every a in plan.reviews[id].files {
        every b in plan.reviews[id].files { dependencies.are_inseparable(plan.change.files, a, b) }
      }
    }
  }

  claim names_the_overloaded(result.hold_ups, plan)
  claim lists_the_parted(result.parted, plan)

  reviews = List.filled_by(plan.reviews.size, id => review_entry(plan, id))
  Report {
    limits: plan.limits,
    rounds: reviews.map(review => review.round).max() else 0,
    reviews,
    hold_ups: hold_up_entries(plan),
    parted: parted_entries(plan),
  }
}

fn parted_entries(plan: Plan) -> List<PartedEntry> {
  claim lists_the_parted(result, plan)

  plan.decisions.filter_map(decision => parted_entry(plan, decision))
}

fn parted_entry(plan: Plan, decision: Decision) -> PartedEntry? {
  claim if plan.decisions.has(decision) { (result is not none) == is_parted(plan, decision.wish) }
  claim if result is some(entry) { shows_refusal(entry, plan, decision) }

  refusal = try decision.refusal
  wish = decision.wish
  reviews = wish.files.map(file => plan.placements[file].review)
  if reviews.all(review => review == reviews[0]) { return none }

  numbers = Set.of(reviews).keys().sorted().map(review => review + 1)
  prove every file in wish.files { numbers.has(plan.placements[file].review + 1) } by {
    prove reviews.has(plan.placements[file].review)
  }

  PartedEntry {
    kind: if wish.kind is :file(_) { :file } else { :folder },
    path: wish.path,
    reviews: numbers,
    reason: refusal.reason,
    gathered_lines: refusal.lines,
    gathered_files: refusal.files,
    goes_with: if wish.kind is :file(partner) { plan.change.files[partner].path } else { none },
  }
}

fn hold_up_entries(plan: Plan) -> List<HoldUpEntry> {
  claim names_the_overloaded(result, plan)

  holdups.find(plan).map(hold_up => hold_up_entry(plan, hold_up))
}

fn hold_up_entry(plan: Plan, hold_up: HoldUp) -> HoldUpEntry {
  claim result.name == name_of(plan, hold_up.person)
  claim every round in hold_up.overloaded_rounds { result.overloaded_rounds.has(round + 1) }

  reviewer = plan.change.reviewers[hold_up.person]
  HoldUpEntry {
    name: reviewer.name,
    capacity: reviewer.capacity,
    lines: hold_up.lines,
    sole_lines: hold_up.sole_lines,
    delayed_reviews: hold_up.delayed_reviews.map(review => review + 1),
    overloaded_rounds: hold_up.overloaded_rounds.map(round => round + 1),
  }
}

fn review_entry(plan: Plan, id: ReviewId) -> ReviewEntry {
  claim shows_files(result, plan, id)
  claim sums_up_files(result, plan.limits)
  claim every number: Int {
    result.after.has(number) == comes_after(plan, id, number - 1)
  }

  claim result.lines == plan.reviews[id].files.sum(file => plan.change.files[file].lines)
  claim result.approvers.size == approvers_of(plan.reviews[id], plan.placements).size

  review = plan.reviews[id]
  files = review.files.map(file => FileEntry {
    path: plan.change.files[file].path,
    lines: plan.change.files[file].lines,
    approver: plan.change.reviewers[plan.placements[file].approver].name,
  })

  lines = files.sum(file => file.lines)
  people = approvers_of(review, plan.placements)
  approvers = people.map(person => plan.change.reviewers[person].name)
  prove every at, file in review.files { approvers.has(files[at].approver) } by {
    prove people.has(plan.placements[file].approver)
  }

  prove every at, person in people {
    any file in files { file.approver == approvers[at] }
  } by {
    prove review.files.any(file => plan.placements[file].approver == person)
  }

  ReviewEntry {
    number: id + 1,
    round: review.round + 1,
    lines,
    approvers,
    after: needed_reviews(plan, id).map(needed => needed + 1),
    over_size_limit: not plan.limits.allow_size(ReviewSize { lines, files: files.size }),
    over_approver_limit: approvers.size > plan.limits.max_approvers,
    files,
  }
}

fn needed_reviews(plan: Plan, id: ReviewId) -> List<ReviewId> {
  claim every other: ReviewId { result.has(other) == comes_after(plan, id, other) }

  needed = plan.reviews[id].files
    .flat_map(file => plan.change.files[file].depends_on)
    .map(file => plan.placements[file].review)
  Set.of(needed).keys().filter(review => review != id).sorted()
}
