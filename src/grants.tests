import ./change { File, Limit, Limits, Lines }
import ./samples { change_of, file, limits_for }
import ./workload { Workload }

// What's decided about a wish for each of these lists of files, in turn.
fn refusals(
  files: List<File>,
  capacities: List<Lines>,
  wanted: List<List<FileId>>,
  max_files: Limit? = none,
) -> List<Refusal?> {
  all_wishes = wanted.map(each => Wish { kind: :folder, path: ".", files: each })
  change = change_of(files, capacities)
  decide(Staffing.of(change, limits_for(max_files)), all_wishes).map(each => each.refusal)
}

// The reason to refuse a wish for all of these files.
fn reason_for(files: List<File>, capacities: List<Lines>) -> Reason? {
  refusals(files, capacities, [List.filled_by(files.size, id => FileId(id))])[0]?.reason
}

fn too_large(lines: Int, files: Int) -> Refusal? { Refusal { reason: :size, lines, files } }

test "a wish may fill a review, a round's capacity and every seat, and no more" {
  expect reason_for([file(60, [0]), file(40, [1])], [60, 40]) is none
  expect reason_for([file(61, [0]), file(40, [1])], [61, 40]) == :size
  expect reason_for([file(60, [0]), file(40, [1])], [60, 39]) == :capacity
  expect reason_for([file(60, [0]), file(40, [1]), file(0, [2])], [60, 40, 9]) == :approvers
}

test "a wish is refused for the first reason that applies" {
  expect reason_for([file(61, [0]), file(40, [1]), file(0, [2])], [9, 9, 9]) == :size
  expect reason_for([file(60, [0]), file(40, [1]), file(0, [2])], [9, 9, 9]) == :capacity
}

test "a wish's files may be shared among owners, but never with their author" {
  files = List.filled(3, file(30, [0, 1, 2]))
  expect reason_for(files, [30, 60, 30]) is none
  expect reason_for(files, [30, 59, 30]) == :approvers
  expect reason_for(files.map(each => File { ..each, author: 1 }), [30, 60, 30]) == :capacity
}

test "someone with no capacity takes only what nobody with capacity may approve" {
  expect reason_for([file(60, [0]), file(40, [0])], [0]) is none
  expect reason_for([file(60, [0]), file(40, [0, 1])], [0, 39]) == :capacity
}

test "a wish is granted if its files have to share a review anyway, whatever the limits" {
  cycle: List<File> = [file(90, [0], [1]), file(90, [1], [2]), file(90, [2], [0]), file(0, [0])]
  expect refusals(cycle, [9, 9, 9], [[0, 2], [1, 1], [0, 3]]) == [none, none, too_large(270, 4)]
}

test "a wish gathers what the dependencies put between its files, and nothing to either side" {
  chain = List.filled_by(5, id => file(34, [0], if id > 0 { [id - 1] } else { [] }))
  expect refusals(chain, [999], [[1, 3], [3, 1], [1, 2]])
    == [too_large(102, 3), too_large(102, 3), none]
}

test "a wish gathers what earlier wishes have joined to its files, but not what they were refused" {
  files = List.filled(4, file(40, [0]))
  expect refusals(files, [999], [[0, 1], [1, 2], [2, 3], [3, 0]])
    == [none, too_large(120, 3), none, too_large(160, 4)]
}

test "an earlier wish can put files between two that were unrelated" {
  // 3 needs 2, and 1 needs 0.
  files: List<File> = [file(30, [0]), file(30, [0], [0]), file(30, [0]), file(30, [0], [2])]
  expect refusals(files, [999], [[0, 3]]) == [none]
  expect refusals(files, [999], [[1, 2], [0, 3]]) == [none, too_large(120, 4)]
}

test "a wish is refused for size if it gathers too many files, even ones with no lines" {
  chain: List<File> = [file(0, [0]), file(0, [0], [0]), file(20, [0], [1])]
  expect refusals(chain, [20], [[0, 2]], max_files: 3) == [none]
  expect refusals(chain, [each(20, 19)], [[0, 2]], max_files: 2) == [too_large(20, 3)]
}

test "a wish for too many files is granted if they have to share a review anyway" {
  cycle: List<File> = [file(1, [0], [1]), file(1, [0], [0]), file(0, [0])]
  expect refusals(cycle, [9], [[0, 1], [2, 2], [0, 2]], max_files: 1)
    == [none, none, too_large(2, 3)]
}

test "a wish is only refused like an earlier one if its files have the same lines and approvers" {
  refused = file(31, [0, 1])
  others: List<File> = [file(30, [0, 1]), file(31, [0, 2]), File { ..file(31, [0, 2]), author: 2 }]
  files: List<File> = [file(30, [0]), refused, refused, file(30, [0])]
  wanted: List<List<FileId>> = [[0, 1], [0, 2], [3, 4]]
  reasons = others.map(other => {
    refusals(files + [other], [60, 30, 31], wanted).map(refusal => refusal?.reason)
  })

  expect reasons.all(each => each[0] == :capacity and each[1] == :capacity)
  expect reasons.map(each => each[2]) == [none, none, :capacity]
}

test "a wish that only fits if the schema goes to the second owner is granted, and kept" {
  files = List.filled(1, file(19, [0, 1]))
    + List.filled(190, file(2, [0, 1]))
    + List.filled(100, file(0, [0, 1]))
  wish = Wish { kind: :folder, path: ".", files: List.filled_by(files.size, id => FileId(id)) }
  change = change_of(files, [200, 199])
  staffing = Staffing.of(change, Limits { max_lines: 400, max_approvers: 2 })
  decisions = decide(staffing, [wish])
  expect decisions[0].refusal is none
    and Workload.of(staffing, granted(decisions)).tasks[0].excess == 0
}
