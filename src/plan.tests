import ./change { Reviewer }

// Ann (0) wrote both files and owns them with Bo (1). Cy (2) owns nothing, and b depends on a.
fn check(rounds: List<Round>, placed: List<(ReviewId, Person)>) -> Plan? {
  files: List<File> = [
    File { path: "a", lines: 1, author: 0, owners: [0, 1] },
    File { path: "b", lines: 1, author: 0, owners: [0, 1], depends_on: [0] },
  ]

  reviewers = ["ann", "bo", "cy"].map(name => Reviewer { name, capacity: 9 })
  placements = placed.map(((review, approver)) => Placement { review, approver })
  Plan.of(Change { files, reviewers }, Draft { rounds, placements })
}

test "a dependency may be in the same review or an earlier round" {
  expect check([0], [(0, 1), (0, 1)])?.reviews == [Review { round: 0, files: [0, 1] }]
  expect check([0, 1], [(0, 1), (1, 1)])?.reviews
    == [Review { round: 0, files: [0] }, Review { round: 1, files: [1] }]
}

test "a dependency may not be in a later round, or beside its dependent" {
  expect check([1, 0], [(0, 1), (1, 1)]) is none
  expect check([0, 0], [(0, 1), (1, 1)]) is none
}

test "neither the author nor a stranger may approve" {
  expect check([0], [(0, 1), (0, each(0, 2))]) is none
}

test "no file may be left out, or put in a review that doesn't exist" {
  expect check([0], [(0, 1)]) is none
  expect check([0], [(0, 1), (1, 1)]) is none
}
