// A plan as its readers see it: with names and paths, and with reviews and rounds counted from 1.
import json { Json }
import ./change { Limits }
import ./holdups { HoldUp }
import ./plan { Plan, ReviewId }

pub data Report {
  limits: Limits,
  rounds: Int,
  reviews: List<ReviewEntry>,
  hold_ups: List<HoldUpEntry>,
}

Report is Json

pub data ReviewEntry {
  number: Int,
  round: Int,
  lines: Int,
  approvers: List<Text>,
  after: List<Int>,  // the reviews that this one depends on directly
  over_size_limit: Bool,
  over_approver_limit: Bool,
  files: List<FileEntry>,
}

pub data FileEntry { path: Text, lines: Int, approver: Text }

// holdups.HoldUp says what these mean.
pub data HoldUpEntry {
  name: Text,
  capacity: Int,
  lines: Int,
  sole_lines: Int,
  delayed_reviews: List<Int>,
  overloaded_rounds: List<Int>,
}

pub fn Report.of(plan: Plan) -> Report {
  reviews = List.filled_by(plan.reviews.size, id => review_entry(plan, id))
  hold_ups = holdups.find(plan).map(hold_up => hold_up_entry(plan, hold_up))
  Report {
    limits: plan.limits,
    rounds: reviews.map(review => review.round).max() else 0,
    reviews,
    hold_ups,
  }
}

fn hold_up_entry(plan: Plan, hold_up: HoldUp) -> HoldUpEntry {
  reviewer = plan.change.reviewers[hold_up.person]
  HoldUpEntry {
    name: reviewer.name,
    capacity: reviewer.capacity,
    lines: hold_up.lines,
    sole_lines: hold_up.sole_lines,
    delayed_reviews: hold_up.delayed_reviews.map(review => review + 1),
    overloaded_rounds: hold_up.overloaded_rounds.map(round => round + 1),
  }
}

fn review_entry(plan: Plan, id: ReviewId) -> ReviewEntry {
  claim result.over_size_limit == (result.files.sum(file => file.lines) > plan.limits.max_lines)

  review = plan.reviews[id]
  files = review.files.map(file => FileEntry {
    path: plan.change.files[file].path,
    lines: plan.change.files[file].lines,
    approver: plan.change.reviewers[plan.placements[file].approver].name,
  })

  lines = files.sum(file => file.lines)
  approvers = Set.of(files.map(file => file.approver)).keys()
  ReviewEntry {
    number: id + 1,
    round: review.round + 1,
    lines,
    approvers,
    after: needed_reviews(plan, id).map(needed => needed + 1),
    over_size_limit: lines > plan.limits.max_lines,
    over_approver_limit: approvers.size > plan.limits.max_approvers,
    files,
  }
}

fn needed_reviews(plan: Plan, id: ReviewId) -> List<ReviewId> {
  needed = plan.reviews[id].files
    .flat_map(file => plan.change.files[file].depends_on)
    .map(file => plan.placements[file].review)
  Set.of(needed).keys().filter(review => review != id).sorted()
}
