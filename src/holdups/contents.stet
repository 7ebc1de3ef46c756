// What a review holds, or would hold, as far as its limits are concerned.
import ../change { FileId, Limits, Person, ReviewSize }
import ../plan { Plan }

// `approvers` is in ascending order, so that equal contents compare as equal.
pub data Contents { size: ReviewSize, approvers: List<Person> = [] }

// Each file counts with the approver that it has in the plan.
pub fn Contents.of(plan: Plan, files: [FileId]) -> Contents {
  Contents {
    size: ReviewSize.of(plan.change, files),
    approvers: Set.of(files.map(file => plan.placements[file].approver)).keys().sorted(),
  }
}

// It counts a file twice if both have it. Doing that over and over could overflow, so the sums stop
// at the largest Int, which is still no less than the true count.
pub fn Contents.plus(self, other: Contents) -> Contents {
  Contents {
    size: ReviewSize {
      lines: @size.lines.saturating_add(other.size.lines),
      files: @size.files.saturating_add(other.size.files),
    },
    approvers: union(@approvers, other.approvers),
  }
}

pub fn Contents.are_within(self, limits: Limits) -> Bool {
  limits.allow_size(@size) and @approvers.size <= limits.max_approvers
}

// The people or files that are in either list, once each and in ascending order.
pub fn union(some_ids: [Size], others: [Size]) -> List<Size> {
  var ids = copy some_ids + others
  ids.sort()
  ids.dedup()
  ids
}
