import ../change { File, FileId, Lines }
import ../holdups { split_in }
import ../samples { file }

// Who's named if the last review is these `cycles`, in round 3. Person 0 has 60 lines in round 1,
// and person 1 has 60 in round 2, which couldn't have gone sooner.
fn named_for(cycles: List<File>, capacities: List<Lines>) -> List<Person> {
  start: List<File> = [file(60, [0]), file(60, [1], [0])]
  split_in([0, 1, 2], start + cycles, capacities).map(each => each.person).sorted()
}

// Ten lines for each of people 0 and 1, as files `at` and `at + 1`. `owners` own the first.
fn cycle(at: FileId, owners: List<Person>, needs: List<FileId> = []) -> List<File> {
  [file(10, owners, [at + 1]), file(10, [1], needs + [at])]
}

test "a cycle waits for an owner who had no room for their part in a round before the last" {
  expect named_for(cycle(2, [0]), [69, 69]) == [0, 1]
  expect named_for(cycle(2, [0]), [70, 69]) == [1]
}

test "kept files wait for an owner who had no room for their part in a round before the last" {
  expect named_for([file(10, [0]), File { ..file(10, [1]), goes_with: 2 }], [69, 69]) == [0, 1]
}

test "a cycle doesn't stall in a round that has a review that it needs, or if it has one approver" {
  expect named_for(cycle(2, [0], needs: [0]), [69, 69]) == [1]
  expect named_for([file(5, [0], [3]), file(5, [0], [2])], [69, 69]) == []
}

test "a colleague with room in its round excuses a stall, and needs room for their own part too" {
  expect named_for(cycle(2, [0, 2]), [69, 69, 10]) == [1]
  expect named_for(cycle(2, [0, 2]), [69, 69, 9]) == [0, 1]

  shared: List<File> = [file(40, [0, 1], [3]), file(21, [1], [2])]
  expect named_for(shared, [69, 61]) == [1]
  expect named_for(shared, [69, 60]) == [0, 1]
}

test "the same free lines can't excuse two cycles, but each may have its own colleague" {
  expect named_for(cycle(2, [0, 2]) + cycle(4, [0, 2]), [69, 69, 20]) == [1]
  expect named_for(cycle(2, [0, 2]) + cycle(4, [0, 2]), [69, 69, 19]) == [0, 1]
  expect named_for(cycle(2, [0, 2]) + cycle(4, [0, 3]), [69, 69, 10, 10]) == [1]
}
