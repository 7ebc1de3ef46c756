import ./change { Lines, Reviewer }
import ./samples { change_of, file, limits }

// Ann (0) wrote both files and owns them with Bo (1). Cy (2) owns nothing, and b depends on a.
fn check(rounds: List<Round>, placed: List<(ReviewId, Person)>) -> Plan? {
  files: List<File> = [
    File { path: "a", lines: 1, author: 0, owners: [0, 1] },
    File { path: "b", lines: 1, author: 0, owners: [0, 1], depends_on: [0] },
  ]

  reviewers = ["ann", "bo", "cy"].map(name => Reviewer { name, capacity: 9 })
  placements = placed.map(((review, approver)) => Placement { review, approver })
  Plan.of(Change { files, reviewers }, limits, Draft { rounds, placements })
}

test "a dependency may be in the same review or an earlier round" {
  expect check([0], [(0, 1), (0, 1)])?.reviews == [Review { round: 0, files: [0, 1] }]
  expect check([0, 1], [(0, 1), (1, 1)])?.reviews
    == [Review { round: 0, files: [0] }, Review { round: 1, files: [1] }]
}

test "a dependency may not be in a later round, or beside its dependent" {
  expect check([1, 0], [(0, 1), (1, 1)]) is none
  expect check([0, 0], [(0, 1), (1, 1)]) is none
}

test "neither the author nor a stranger may approve" {
  expect check([0], [(0, 1), (0, each(0, 2))]) is none
}

test "no file may be left out, or put in a review that doesn't exist" {
  expect check([0], [(0, 1)]) is none
  expect check([0], [(0, 1), (1, 1)]) is none
}

// Whether these files may be one review, in which each is approved by its first owner.
fn may_be_one_review(files: List<File>) -> Bool {
  placements = files.map(each => Placement { review: 0, approver: each.owners[0] })
  Plan.of(change_of(files, [999, 999, 999]), limits, Draft { rounds: [0], placements }) is not none
}

test "only a single file or a single cycle may be over the size limit" {
  expect may_be_one_review([file(60, [0]), file(40, [0])])
  expect may_be_one_review([file(101, [0])])
  expect may_be_one_review([file(60, [0], [1]), file(41, [0], [2]), file(0, [0], [0])])

  expect not may_be_one_review([file(60, [0]), file(41, [0])])
  expect not may_be_one_review([file(60, [0]), file(41, [0], [0])])
  expect not may_be_one_review([file(60, [0], [1]), file(41, [0], [0]), file(0, [0], [0])])
  expect not may_be_one_review([file(60, [0], [0]), file(41, [0], [1])])
}

test "only a single cycle may have too many approvers" {
  expect may_be_one_review([file(1, [0]), file(1, [1]), file(1, [0])])
  expect may_be_one_review([file(1, [0], [1]), file(1, [1], [2]), file(1, [2], [0])])
  expect not may_be_one_review([file(1, [0], [1]), file(1, [1], [2]), file(1, [2], [1])])
}
