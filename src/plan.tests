import ./change { File, Limit, Lines, Reviewer }
import ./grants { Refusal }
import ./samples { change_of, file, limits, limits_for, plan_of, spread }
import ./wishes { Wish }

// Ann (0) wrote both files and owns them with Bo (1). Cy (2) owns nothing, and b depends on a.
fn check(rounds: List<Round>, placed: List<(ReviewId, Person)>) -> Plan? {
  files: List<File> = [
    File { path: "a", lines: 1, author: 0, owners: [0, 1] },
    File { path: "b", lines: 1, author: 0, owners: [0, 1], depends_on: [0] },
  ]

  reviewers = ["ann", "bo", "cy"].map(name => Reviewer { name, capacity: 9 })
  placements = placed.map(((review, approver)) => Placement { review, approver })
  Plan.of(Change { files, reviewers }, limits, Draft { rounds, placements })
}

test "a dependency may be in the same review or an earlier round" {
  expect check([0], [(0, 1), (0, 1)])?.reviews == [Review { round: 0, files: [0, 1] }]
  expect check([0, 1], [(0, 1), (1, 1)])?.reviews
    == [Review { round: 0, files: [0] }, Review { round: 1, files: [1] }]
}

test "a dependency may not be in a later round, or beside its dependent" {
  expect check([1, 0], [(0, 1), (1, 1)]) is none
  expect check([0, 0], [(0, 1), (1, 1)]) is none
}

test "neither the author nor a stranger may approve" {
  expect check([0], [(0, 1), (0, each(0, 2))]) is none
}

test "no file may be left out, or put in a review that doesn't exist" {
  expect check([0], [(0, 1)]) is none
  expect check([0], [(0, 1), (1, 1)]) is none
}

// Whether these files may be one review, in which each is approved by its first owner.
fn may_be_one_review(files: List<File>, max_files: Limit? = none) -> Bool {
  plan_of(spread([0], files), [999, 999, 999], limits_for(max_files)) is not none
}

test "only a single file or a single cycle may be over the size limit" {
  expect may_be_one_review([file(60, [0]), file(40, [0])])
  expect may_be_one_review([file(101, [0])])
  expect may_be_one_review([file(60, [0], [1]), file(41, [0], [2]), file(0, [0], [0])])

  expect not may_be_one_review([file(60, [0]), file(41, [0])])
  expect not may_be_one_review([file(60, [0]), file(41, [0], [0])])
  expect not may_be_one_review([file(60, [0], [1]), file(41, [0], [0]), file(0, [0], [0])])
  expect not may_be_one_review([file(60, [0], [0]), file(41, [0], [1])])
}

test "only a single cycle may have too many files, even if they have no lines" {
  cycle: List<File> = [file(0, [0], [1]), file(0, [0], [0])]
  expect may_be_one_review(cycle, max_files: 1)
  expect may_be_one_review(cycle + [file(0, [0], [0])], max_files: 3)
  expect not may_be_one_review(cycle + [file(0, [0], [0])], max_files: 2)
}

test "only a single cycle may have too many approvers" {
  expect may_be_one_review([file(1, [0]), file(1, [1]), file(1, [0])])
  expect may_be_one_review([file(1, [0], [1]), file(1, [1], [2]), file(1, [2], [0])])
  expect not may_be_one_review([file(1, [0], [1]), file(1, [1], [2]), file(1, [2], [1])])
}

// Whether these files may all go to their first owners, in the reviews and rounds that are given.
fn may_be_loaded(files: List<File>, capacities: List<Lines>, rounds: List<Round> = [0]) -> Bool {
  plan_of(spread(rounds, files), capacities) is not none
}

test "capacity is for all of a round's reviews together" {
  files: List<File> = [file(30, [0]), file(20, [0])]
  expect may_be_loaded(files, [50], [0, 0])
  expect may_be_loaded(files, [49], [0, 1])
  expect not may_be_loaded(files, [49], each(List.filled(1, Round(0)), List.filled(2, Round(0))))
}

test "a single file may overload an owner, if nobody has more capacity" {
  expect may_be_loaded([file(30, [0, 1]), file(0, [0, 1])], [20, 20])
  expect may_be_loaded([File { ..file(30, [0, 1]), author: 1 }], [20, 99])
  expect not may_be_loaded([file(30, [0, 1])], [20, 21])
  expect not may_be_loaded([file(30, [0, 1], [0])], [20, 21])
  expect not may_be_loaded([file(30, [0]), file(1, [0])], [20])
}

test "a single file may overload an owner with three quarters of the most, if those with more are busy" {
  files: List<File> = [file(50, [0, 1]), file(1, [1])]
  expect may_be_loaded(files, [30, 40])
  expect not may_be_loaded(files, [30, 41])
  expect not may_be_loaded(files, [30, 40], [0, 1])
  expect not may_be_loaded([file(50, [0, 1]), file(0, [1])], [30, 40])
  expect not may_be_loaded(files, [49, 50])
}

test "a cycle may overload an owner, but not along with anything else" {
  cycle: List<File> = [file(30, [0], [1]), file(1, [1], [2]), file(30, [0], [0])]
  expect may_be_loaded(cycle, [50, 50])
  expect not may_be_loaded(cycle + [file(1, [0], [0])], [50, 50])
}

test "someone with no capacity may have a review's worth of what nobody else can take" {
  expect may_be_loaded([file(60, [0, 1]), file(40, [0])], [0, 0], [0, 0])
  expect not may_be_loaded([file(60, [0, 1]), file(41, [0])], [0, 0], [0, 0])
  expect not may_be_loaded([file(each(0, 1), [0, 1])], [0, 1])
}

test "the files of a wish may be apart only if it was refused" {
  change = change_of(List.filled(3, file(1, [0])), [9])
  wish = Wish { kind: :folder, path: ".", files: [0, 1, 2] }
  granted: List<Decision> = [Decision { wish }]
  refused: List<Decision> = [
    Decision { wish, refusal: Refusal { reason: :size, lines: 3, files: 3 } },
  ]
  var draft = Draft {
    rounds: [0, 0],
    placements: List.filled(3, Placement { review: 0, approver: 0 }),
  }

  expect Plan.of(change, limits, draft, granted) is not none

  draft.placements[each(0..3)].review = 1
  expect Plan.of(change, limits, draft, granted) is none
  expect Plan.of(change, limits, draft, refused) is not none
}
