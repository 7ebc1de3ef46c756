import ./change { File, Limit, Lines }
import ./planner
import ./samples { change_of, file, limits, limits_for, plan_of, spread }

pub fn hold_ups(files: List<File>, capacities: List<Lines>) -> List<HoldUp> {
  find(planner.split(change_of(files, capacities), limits))
}

// The hold-ups if these files are spread over reviews in these rounds.
pub fn split_in(
  rounds: List<Round>,
  files: List<File>,
  capacities: List<Lines>,
  max_files: Limit? = none,
) -> List<HoldUp> {
  find(plan_of(spread(rounds, files), capacities, limits_for(max_files)) else panic("it's valid"))
}

test "an owner is named when ready work waits for their capacity" {
  expect hold_ups([file(40, [0]), file(40, [0]), file(40, [1])], [50, 50])
    == [HoldUp { person: 0, lines: 80, sole_lines: 80, delayed_reviews: [2] }]
}

test "an owner is named for a chain that would be one review but for their capacity" {
  expect hold_ups([file(40, [0]), file(40, [0], [0])], [50])
    == [HoldUp { person: 0, lines: 80, sole_lines: 80, delayed_reviews: [1] }]
}

test "an owner is named for work that could have brought them onto a colleague's review" {
  files: List<File> = [file(50, [0]), file(10, [1]), file(40, [0], [1])]
  expect split_in([0, 0, 1], files, [50, 50]).map(each => each.delayed_reviews) == [[2]]
  expect planner.split(change_of(files, [90, 50]), limits).reviews.all(review => review.round == 0)
}

test "nobody is blamed for a wait that dependencies or the size limit cause" {
  expect hold_ups([file(60, [0]), file(60, [0], [0])], [60]) == []
  expect hold_ups([file(40, [0]), file(40, [1]), file(40, [0], [0, 1])], [40, 40]) == []
}

test "nobody is blamed for work that couldn't move without more than the limits allow" {
  // Owner 0 is full in the first round. Their last file needs the one before, which needs review 1.
  start: List<File> = [file(50, [0]), file(60, [1])]
  last = file(10, [0], [2])
  capacities: List<Lines> = [50, 999, 999]
  expect split_in([0, 0, 1], start + [file(30, [1], [1]), last], capacities).size == 1
  expect split_in([0, 0, 1], start + [file(31, [1], [1]), last], capacities) == []
  expect split_in([0, 0, 1], start + [file(30, [2], [1]), last], capacities) == []
}

test "a file that's needed in two ways only has to fit once" {
  diamond: List<File> = [
    file(10, [0], [0]),
    file(5, [0], [1]),
    file(5, [0], [1]),
    file(10, [0], [2, 3]),
  ]
  expect split_in([0, 1], [file(70, [0])] + diamond, [99]).size == 1
  expect split_in([0, 1], [file(71, [0])] + diamond, [99]) == []
  expect split_in([0, 1], [file(70, [0])] + diamond, [99], max_files: 5).size == 1
  expect split_in([0, 1], [file(70, [0])] + diamond, [99], max_files: 4) == []
}

test "an owner isn't blamed if they have room for as much as would fit" {
  files: List<File> = [file(70, [0]), file(20, [0], [0]), file(20, [0], [0])]
  expect split_in([0, 1], files, [100]) == []
  expect split_in([0, 1], files, [89]).size == 1
}

test "an owner is named if they had room for either of two reviews, but not for both" {
  files: List<File> = [file(10, [0]), file(25, [0]), file(25, [0])]
  expect split_in([0, 1, 1], files, [60]) == []
  expect split_in([0, 1, 1], files, [59]).map(each => each.delayed_reviews) == [[1, 2]]
}

test "nobody is named for two reviews' work if the review that it would join has no space for both" {
  files: List<File> = [file(70, [0]), file(20, [0], [0]), file(20, [0], [0])]
  expect split_in([0, 1, 1], files, [100]) == []
}

test "nobody is named for a file that could only go sooner by leaving those that it's kept with" {
  // The last file has no space in the review that it needs.
  start: List<File> = [file(50, [0]), file(100, [1]), file(10, [0])]
  last = file(10, [0], [1])
  expect hold_ups(start + [last], [50, 100]).size == 1
  expect hold_ups(start + [File { ..last, goes_with: 2 }], [50, 100]) == []
}

test "nobody is named for just the part of some kept files that would have fitted in a review" {
  // Review 1 has space for 50 lines, and its owner has room for 35. Each pair has 30.
  apart: List<File> = [file(50, [0])] + List.filled(4, file(15, [0], [0]))
  var paired = copy apart
  paired[2].goes_with = 1
  paired[4].goes_with = 3
  expect split_in([0, 1], apart, [85]).size == 1
  expect split_in([0, 1], paired, [85]) == []
  expect split_in([0, 1], paired, [79]).size == 1
}

test "a colleague's part of kept files takes up space in the review that they would join" {
  pair: List<File> = [file(10, [0], [0]), File { ..file(20, [1]), goes_with: 1 }]
  rest: List<File> = [file(10, [0], [0]), File { ..file(20, [1]), goes_with: 3 }]
  expect split_in([0, 1], [file(41, [0])] + pair + rest, [55, 99]) == []
  expect split_in([0, 1], [file(40, [0])] + pair + rest, [55, 99]).size == 1
}

test "an owner is named if they had no room for kept files that could all have gone sooner" {
  files: List<File> = [file(40, [0]), file(10, [0]), File { ..file(10, [0]), goes_with: 1 }]
  expect hold_ups(files, [50]).map(each => each.delayed_reviews) == [[1]]
}

test "an owner who's overloaded, or has no capacity, is named even if nothing comes after" {
  expect hold_ups([file(60, [0, 1])], [50, 10])
    == [HoldUp { person: 0, lines: 60, overloaded_rounds: [0] }]
  expect hold_ups([file(0, [0])], [0]) == [HoldUp { person: 0, overloaded_rounds: [0] }]
}

test "the owner who's furthest behind comes first" {
  files = List.filled(2, file(40, [0])) + List.filled(3, file(10, [1]))
  expect hold_ups(files, [40, 10]).map(each => each.person) == [1, 0]
}

test "nobody is named for work that has too many files for the review that it needs" {
  // The last file has to bring a colleague's rename along.
  files: List<File> = [file(50, [0]), file(0, [1]), file(10, [0], [0, 1])]
  expect split_in([0, 1], files, [50, 50], max_files: 3).size == 1
  expect split_in([0, 1], files, [50, 50], max_files: 2) == []
}

test "the limit on files is no excuse if the work could have had its own review" {
  files = List.filled(2, file(50, [0]))
  expect split_in([0, 1], files, [50], max_files: 1).map(each => each.delayed_reviews) == [[1]]
}

test "only as many files count as there are places for in the review that they need" {
  files: List<File> = [file(50, [0]), file(10, [0], [0]), file(20, [0], [0]), file(15, [0], [0])]
  expect split_in([0, 1], files, [85], max_files: 4).size == 1
  expect split_in([0, 1], files, [85], max_files: 3) == []
  expect split_in([0, 1], files, [84], max_files: 3).size == 1
}

test "the files that count toward a wait have to fit a review's lines as well as its places" {
  // There's space for 50 lines, but any two files that fit have 35.
  files: List<File> = [file(50, [0]), file(30, [0], [0]), file(30, [0], [0]), file(5, [0], [0])]
  expect split_in([0, 1], files, [85], max_files: 3) == []
  expect split_in([0, 1], files, [84], max_files: 3).size == 1
}

test "work can't go alone if what it needs has joined a review with no place for it" {
  // The last two files both need the second, and the last needs review 1 as well.
  files: List<File> = [file(50, [0]), file(10, [0]), file(10, [0], [1]), file(10, [0], [0, 1])]
  expect split_in([0, 1], files, [70], max_files: 4).size == 1
  expect split_in([0, 1], files, [70], max_files: 3) == []
}
