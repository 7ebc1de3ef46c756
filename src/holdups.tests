import ./change { File, Lines }
import ./planner
import ./samples { change_of, file, limits }

fn hold_ups(files: List<File>, capacities: List<Lines>) -> List<HoldUp> {
  find(planner.split(change_of(files, capacities), limits))
}

test "an owner is named when ready work waits for their capacity" {
  expect hold_ups([file(40, [0]), file(40, [0]), file(40, [1])], [50, 50])
    == [HoldUp { person: 0, lines: 80, sole_lines: 80, delayed_reviews: [2] }]
}

test "a chain that would be one review but for their capacity counts too" {
  expect hold_ups([file(40, [0]), file(40, [0], [0])], [50])
    == [HoldUp { person: 0, lines: 80, sole_lines: 80, delayed_reviews: [1] }]
}

test "nobody is blamed for a wait that dependencies or the size limit cause" {
  expect hold_ups([file(60, [0]), file(60, [0], [0])], [60]) == []
  expect hold_ups([file(40, [0]), file(40, [1]), file(40, [0], [0, 1])], [40, 40]) == []
}

test "an owner who's overloaded, or has no capacity, is named even if nothing comes after" {
  expect hold_ups([file(60, [0, 1])], [50, 10])
    == [HoldUp { person: 0, lines: 60, overloaded_rounds: [0] }]
  expect hold_ups([file(0, [0])], [0]) == [HoldUp { person: 0, overloaded_rounds: [0] }]
}

test "the owner who's furthest behind comes first" {
  files = List.filled(2, file(40, [0])) + List.filled(3, file(10, [1]))
  expect hold_ups(files, [40, 10]).map(each => each.person) == [1, 0]
}
