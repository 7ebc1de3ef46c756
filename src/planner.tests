import ./change { File, FileId, Limit, Lines, Person }
import ./samples { change_of, file, limits, limits_for }

// Each review's round and files.
fn layout(
  files: List<File>,
  capacities: List<Lines>,
  max_files: Limit? = none,
) -> List<(Size, List<FileId>)> {
  plan = split(change_of(files, capacities), limits_for(max_files))
  plan.reviews.map(review => (review.round, review.files))
}

fn approvers_of(files: List<File>, capacities: List<Lines>) -> List<Person> {
  split(change_of(files, capacities), limits).placements.map(placement => placement.approver)
}

expect layout([], []) == []

test "files with different owners go side by side in separate reviews" {
  expect layout([file(10, [0]), file(10, [1]), file(10, [0])], [99, 99]) == [(0, [0, 2]), (0, [1])]
}

test "a review is filled to the size limit and no further" {
  expect layout([file(60, [0]), file(40, [0]), file(1, [0])], [999]) == [(0, [0, 1]), (0, [2])]
}

test "work beyond someone's capacity goes to another owner, or else waits a round" {
  expect approvers_of([file(30, [0, 1]), file(30, [0, 1])], [50, 50]) == [0, 1]
  expect layout([file(30, [0]), file(20, [0]), file(1, [0])], [50]) == [(0, [0, 1]), (1, [2])]
}

test "a file joins the review that it depends on, if there's space and a seat" {
  chain: List<File> = [file(10, [0]), file(10, [1], [0]), file(10, [2], [1])]
  expect layout(chain[..2], [99, 99]) == [(0, [0, 1])]
  expect layout(chain, [99, 99, 99]) == [(0, [0, 1]), (1, [2])]
  expect layout([file(95, [0]), file(10, [0], [0])], [999]) == [(0, [0]), (1, [1])]
}

test "a file that depends on two reviews comes after both" {
  expect layout([file(10, [0]), file(10, [1]), file(10, [2], [0, 1])], [99, 99, 99])
    == [(0, [0]), (0, [1]), (1, [2])]
}

test "a review takes no second approver unless that saves a round" {
  files: List<File> = [file(10, [0]), file(10, [1], [0]), file(95, [2], [0])]
  expect layout(files, [99, 99, 99]) == [(0, [0]), (1, [1]), (1, [2])]
}

test "independent chains each get a review, and go in one round" {
  files: List<File> = [file(50, [0]), file(50, [0]), file(50, [0], [0]), file(50, [0], [1])]
  expect layout(files, [999]) == [(0, [0, 2]), (0, [1, 3])]
}

test "an owner's capacity goes first to what only they may approve" {
  files: List<File> =
    [file(50, [0, 1]), file(10, [0, 1], [0]), file(50, [0])] + List.filled(2, file(100, [1, 2]))
  expect layout(files, [50, 60, 200]).all(((round, _)) => round == 0)
}

test "a small review is folded into a later one for the same approver" {
  files: List<File> = [file(10, [0]), file(95, [1]), file(10, [0], [1])]
  expect layout(files, [99, 99]) == [(0, [1]), (1, [0, 2])]
}

test "a small review isn't folded into a later one if it would pass a file that needs it" {
  files: List<File> = [file(10, [0]), file(95, [1], [0]), file(10, [0], [1])]
  expect layout(files, [99, 99]) == [(0, [0]), (1, [1]), (2, [2])]
}

test "a review moves up into the room that folding leaves" {
  files: List<File> = [file(10, [0]), file(95, [1]), file(10, [0], [1]), file(25, [0])]
  expect layout(files, [30, 99]) == [(0, [1]), (0, [3]), (1, [0, 2])]
}

test "a cycle over the size limit stays together, and nothing joins it" {
  expect layout([file(60, [0], [1]), file(60, [0], [0]), file(0, [0])], [999])
    == [(0, [0, 1]), (0, [2])]
}

test "someone who's overloaded gets no more lines in that round" {
  expect layout([file(30, [0]), file(30, [0]), file(1, [0])], [20])
    == [(0, [0]), (1, [1]), (2, [2])]
  expect layout([file(30, [0]), file(30, [0]), file(0, [0])], [20]) == [(0, [0, 2]), (1, [1])]
}

test "a file that's too large for anyone may overload those with three quarters of the most" {
  files = List.filled(3, file(50, [0, 1, 2]))
  expect approvers_of(files, [40, 29, 40]) == [0, 2, 0]
  expect approvers_of(files, [40, 30, 40]) == [0, 2, 1]
  expect approvers_of(files, [41, 30, 41]) == [0, 2, 0]
}

test "a large file overloads nobody if one owner has the capacity for it" {
  expect approvers_of(List.filled(3, file(50, [0, 1])), [50, 49]) == [0, 0, 0]
}

test "a cycle with a file that's too large for anyone goes as few lines over as it can" {
  files = List.filled_by(4, id => file(if id % 2 == 0 { 50 } else { 0 }, [0, 1], [id ^ 1]))
  expect approvers_of(files, [41, 40]) == [0, 0, 0, 0]
}

test "a large file goes to the owner with the most capacity of those who are idle in its round" {
  expect approvers_of([file(50, [0, 1, 2])], [30, 40, 35]) == [1]
  expect approvers_of([file(50, [0, 1, 2]), file(5, [1])], [30, 40, 35]) == [2, 1]

  // Person 0's small file is folded into their later review, which leaves them idle.
  files: List<File> = [file(5, [0]), file(95, [2]), file(10, [0], [1]), file(50, [0, 1])]
  expect approvers_of(files, [40, 30, 99]) == [0, 2, 0, 0]
  expect layout(files, [40, 30, 99]).has((0, [3]))
}

test "a large file leaves the owner with the most capacity free for one that needs them" {
  files: List<File> = [file(50, [0, 1]), file(50, [0, 2]), file(50, [2])]
  expect approvers_of(files, [40, 30, 41]) == [1, 0, 2]

  // Person 0 has too little capacity to count as a choice for the last file.
  chain: List<File> = [file(50, [0, 2]), file(50, [1, 2]), file(50, [0, 1])]
  expect approvers_of(chain, [20, 31, 25]) == [0, 2, 1]
}

test "large files don't queue for an owner who has a line more than the others" {
  files = List.filled(6, file(350, [0, 1, 2]))
  expect layout(files, [each(300, 301), 300, 300]).map(((round, _)) => round) == [0, 0, 0, 1, 1, 1]
}

test "an only owner with no capacity gets one review's worth in each round" {
  expect layout([file(50, [0]), file(50, [0]), file(50, [0])], [0]) == [(0, [0, 1]), (1, [2])]
}

test "a cycle overloads whichever of two equal owners leaves it with fewer approvers" {
  cycle: List<File> = [file(45, [0, 1], [1]), file(10, [0, 2], [2]), file(10, [0, 3], [0])]
  expect approvers_of(cycle + [file(40, [1])], [40, 40, 40, 40]) == [1, 0, 0, 1]
}

test "cycles that are too large for anyone are spread over equal owners" {
  owners: List<Person> = [0, 1, 2]
  files = List.filled_by(6, id => file(if id % 2 == 0 { 95 } else { 10 }, owners, [id ^ 1]))
  expect layout(files, [50, 50, 50]).map(((round, _)) => round) == [0, 0, 1]

  // The small files have an owner of their own, who has room for them all.
  apart = files.map(each => if each.lines == 10 { File { ..each, owners: [3] } } else { each })
  expect layout(apart, [50, 50, 50, 50]).map(((round, _)) => round) == [0, 0, 0]
}

test "a cycle is shared by two sooner than wait for the one who could take it alone" {
  files = List.filled_by(6, id => file(40, [0, 1, 2, 3, 4], [id ^ 1]))
  expect layout(files, [80, 70, 70, 70, 70]).map(((round, _)) => round) == [0, 0, 0]
}

test "a file stays with the one that it goes with, even if that costs a round or an approval" {
  expect layout([file(10, [0]), File { ..file(10, [1]), goes_with: 0 }], [99, 99]) == [(0, [0, 1])]

  chain: List<File> = [file(60, [0]), file(30, [0], [0]), file(30, [0], [1]), file(60, [0], [2])]
  expect layout(chain, [999]) == [(0, [0, 1]), (1, [2, 3])]
  expect layout([chain[0], File { ..chain[1], goes_with: 2 }] + chain[2..], [999])
    == [(0, [0]), (1, [1, 2]), (2, [3])]
}

test "other files may join the review of files that are kept together" {
  files: List<File> = [file(10, [0]), File { ..file(10, [0]), goes_with: 0 }, file(10, [0])]
  expect layout(files, [99]) == [(0, [0, 1, 2])]
}

test "nine hundred moves make eighteen reviews of fifty files, in one round" {
  reviews = layout(List.filled(900, file(0, [0])), [100], max_files: 50)
  expect reviews.map(((round, files)) => (round, files.size)) == List.filled(18, (Size(0), 50))
}

test "files with no lines fill up the reviews that have no space for more lines" {
  files = List.filled(8, file(0, [0])) + List.filled(4, file(100, [0]))
  expect layout(files, [999], max_files: 3).map(((_, ids)) => ids.size) == [3, 3, 3, 3]
}

test "a cycle with too many files stays together, and nothing joins it" {
  files: List<File> = [file(0, [0], [1]), file(0, [0], [2]), file(0, [0], [0]), file(0, [0], [0])]
  expect layout(files, [99], max_files: each(2, 3)) == [(0, [0, 1, 2]), (1, [3])]
  expect layout(files, [99], max_files: 4) == [(0, [0, 1, 2, 3])]
}

test "a review's last place isn't filled if that would cost a round" {
  pairs = List.filled_by(900, id => file(0, [0], if id < 450 { [] } else { [id - 450] }))
  reviews = layout(pairs, [100], max_files: 25)
  expect reviews.size == 38 and reviews.all(((round, _)) => round == 0)

  // The last two files each need two others.
  forks = List.filled(4, file(1, [0])) + [file(1, [0], [0, 2]), file(1, [0], [1, 3])]
  expect layout(forks, [100], max_files: each(3..6)) == [(0, [0, 2, 4]), (0, [1, 3, 5])]
}

test "a later review's last place isn't filled at the cost of a round, when all need two files" {
  sources = List.filled(30, file(1, [0], [0, 1]))
  tests = List.filled_by(30, id => file(1, [0], [id + 2]))
  reviews = layout(List.filled(2, file(1, [0])) + sources + tests, [100], max_files: each(3, 5, 7))
  expect reviews.all(((round, _)) => round <= 1)
}

test "a review's last place is filled if that saves an approval, and the round is needed anyway" {
  files = List.filled_by(10, id => file(0, [0], if id % 2 == 0 { [] } else { [id - 1] }))
  reviews = layout(files + List.filled(2, file(9, [1])), [9, 9], max_files: 5)
  expect reviews.map(((round, _)) => round) == [0, 0, 1, 1]
}
