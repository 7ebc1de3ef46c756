import ../change { File, Limits }
import ../holdups { hold_ups }
import ../samples { change_of, file }

test "thirty chains that fill a review in each round wait for their owner" {
  files = List.filled_by(900, id => file(10, [0], if id % 30 == 0 { [] } else { [id - 1] }))
  plan = planner.split(change_of(files, [400]), Limits { max_lines: 400, max_approvers: 2 })
  expect holdups.find(plan).map(each => each.delayed_reviews)
    == [List.filled_by(21, at => Size(at + 2))]
}

// Files of 50 lines, of which the third needs the first. They'd take one round with enough
// capacity.
fn three_files(owners: List<Person>) -> List<File> {
  [file(50, owners), file(50, owners), file(50, owners, [0])]
}

test "a backlog counts only if it's more than its owners can review in the shortest plan" {
  expect hold_ups(three_files([0]), [149]).map(each => each.delayed_reviews) == [[1]]
  expect hold_ups(three_files([0]), [150]) == []
  expect hold_ups(three_files([0, 1]), [Int.max_value(), Int.max_value()]) == []
}

test "neither the author nor an owner with no capacity lightens a backlog" {
  files = three_files([0, 1, 2]).map(each => File { ..each, author: 1 })
  expect hold_ups(files, [100, 999, 0]).map(each => each.person) == [0]
}

test "nobody is named for a backlog if one of its owners is named on other grounds" {
  // Person 1 has no capacity, so any file of their own names them.
  expect hold_ups(three_files([0, 1]) + [file(0, [1])], [100, 0]).map(each => each.person) == [1]
}
