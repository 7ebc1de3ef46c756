import random
import ../change { File, Limit, Limits, Lines }
import ../holdups
import ../samples { Sketch, file, limits_for, plan_of }

// Who's named for a wait if each file goes to its first owner. The files in `first` are a review
// each in round 1, and each list in `second` is a review in round 2.
fn blamed(
  first: List<File>,
  second: List<List<File>>,
  capacities: List<Lines>,
  max_files: Limit? = none,
) -> List<Person> {
  reviews = first.map(each => Sketch { round: 0, files: [each] })
    + second.map(files => Sketch { round: 1, files })
  holdups.find(plan_of(reviews, capacities, limits_for(max_files)) else panic("it's valid"))
    .filter(found => not found.delayed_reviews.is_empty())
    .map(found => found.person)
    .sorted()
}

// Each fills its owner's first round, if they have capacity for 50.
fn full(person: Person) -> File { file(50, [person]) }

test "a colleague has to be allowed to approve all of the work, and have room for it" {
  work: List<File> = [file(20, [0, 1]), file(20, [0, 1])]
  expect blamed([full(0)], [work], [50, 40]) == []
  expect blamed([full(0)], [work], [50, each(39, 0)]) == [0]
  expect blamed([full(0), file(1, [1])], [work], [50, 40]) == [0]
  expect blamed([full(0)], [work + [file(1, [0])]], [50, 99]) == [0]
  expect blamed([full(0)], [[File { ..work[0], author: 1 }]], [50, 99]) == [0]
}

test "a file with no lines only counts if the waiting work needs it" {
  expect blamed([full(0)], [[file(0, [0]), file(20, [0, 1])]], [50, 50]) == []
  expect blamed([full(0)], [[file(0, [0]), file(20, [0, 1], [1])]], [50, 50]) == [0]
}

test "the same free lines can't excuse two waits" {
  two_owners: List<List<File>> = [[file(30, [0, 2])], [file(20, [1, 2])]]
  expect blamed([full(0), full(1)], two_owners, [50, 50, 50]) == []
  expect blamed([full(0), full(1)], two_owners, [50, 50, 49]) == [0]

  two_reviews: List<List<File>> = [[file(30, [0, 1])], [file(20, [0, 1])]]
  expect blamed([full(0)], two_reviews, [50, 50]) == []
  expect blamed([full(0)], two_reviews, [50, 49]) == [0]
}

test "work in two reviews, of which its owner had room for one, is excused like any wait" {
  work: List<List<File>> = [[file(20, [0, 1])], [file(20, [0, 1])]]
  expect blamed([file(20, [0])], work, [50, 40]) == []
  expect blamed([file(20, [0])], work, [50, 39]) == [0]
}

test "a wait with work in two reviews uses up the free lines that could excuse another" {
  work: List<List<File>> = [[file(20, [0, 2])], [file(20, [0, 2])], [file(45, [1, 2])]]
  expect blamed([file(20, [0]), full(1)], work, [50, 50, 85]) == []
  expect blamed([file(20, [0]), full(1)], work, [50, 50, 84]) == [1]
}

test "a wait gives up its colleague to one that has no other" {
  first: List<File> = [full(0), full(1), full(2)]
  second: List<List<File>> = [[file(30, [0, 3, 5])], [file(30, [1, 3, 4])], [file(30, [2, 3, 4])]]
  expect blamed(first, second, [50, 50, 50, 30, 30, 30]) == []
  expect blamed(first, second, [50, 50, 50, 30, 30, 29]).size == 1
}

test "a colleague needs room for their own files that the work depends on" {
  work: List<File> = [file(20, [1]), file(20, [0, 1], [1])]
  expect blamed([full(0)], [work], [50, 40]) == []
  expect blamed([full(0)], [work], [50, 39]) == [0]
}

test "each owner in a cycle can have a colleague of their own" {
  cycle: List<File> = [file(20, [0, 2], [3]), file(20, [1, 3], [2])]
  expect blamed([full(0), full(1)], [cycle], [50, 50, 20, 20]) == []
  expect blamed([full(0), full(1)], [cycle], [50, 50, 20, 19]) == [1]
}

test "a colleague needs a seat on the review that the work would join" {
  // The work brings a file of person 1's to person 0's review, which fills it.
  expect blamed([full(0)], [[file(5, [1], [0]), file(5, [0, 1], [1])]], [50, 50, 50]) == []
  expect blamed([full(0)], [[file(5, [1], [0]), file(5, [0, 2], [1])]], [50, 50, 50]) == [0]
}

test "nobody is named for the space or seat that only one of two waits could have had" {
  first: List<File> = [file(60, [4]), full(0), full(1)]
  capacities: List<Lines> = [50, 50, 50, 50, 60]
  expect blamed(first, [[file(20, [0, 2], [0])], [file(20, [1, 2], [0])]], capacities) == []
  expect blamed(first, [[file(20, [0, 2], [0])], [file(20, [1, 3], [0])]], capacities) == []
  expect blamed(first, [[file(20, [0, 2], [0])], [file(21, [1, 2], [0])]], capacities) == []
}

test "the same seat can't excuse two waits that could both have gone with their owners" {
  // Person 0 is on the review already.
  second: List<List<File>> = [[file(20, [0, 2], [0])], [file(20, [1, 3], [0])]]
  expect blamed([full(0), full(1)], second, [50, 50, 50, 50]) == [1]
  expect blamed([full(0), full(1)], second, [50, 50, 50, 50], max_files: 2) == []
}

test "a file can't be handed over alone when other work needs it in a review with no seat left" {
  // The second file has to join person 1's review, and bring the first.
  work: List<File> = [file(5, [1, 3]), file(5, [0, 2], [1, 2])]
  expect blamed([full(0), full(1)], [work], [50, 50, 50, 50]).size == 1
}

test "a colleague only needs room for as much as would fit in the review" {
  work: List<File> = [file(20, [0, 1], [0]), file(20, [0, 1], [0])]
  expect blamed([file(80, [0])], [work], [80, 20]) == []
  expect blamed([file(80, [0])], [work], [80, 19]) == [0]
}

test "a colleague only needs room for those of their own files that would have gone along" {
  // There's space for one of the two pairs.
  pairs: List<List<File>> = [
    [file(10, [1]), file(20, [0, 1], [0, 1])],
    [file(10, [1]), file(20, [0, 1], [0, 3])],
  ]
  expect blamed([full(0)], pairs, [50, 30]) == []
  expect blamed([full(0)], pairs, [50, 29]) == [0]
}

test "a colleague only needs room for as many files as the review has places for" {
  work: List<File> = [file(10, [0, 1], [0]), file(20, [0, 1], [0])]
  expect blamed([full(0)], [work], [50, 20], max_files: 3) == [0]
  expect blamed([full(0)], [work], [50, 20], max_files: 2) == []
  expect blamed([full(0)], [work], [50, 19], max_files: 2) == [0]
}

test "if two waits that colleagues had room for want the last place, one waits for the limit" {
  first: List<File> = [file(60, [3]), full(0), full(1)]
  second: List<List<File>> = [[file(20, [0, 2], [0])], [file(20, [1, 2], [0])]]
  expect blamed(first, second, [50, 50, each(20, 40), 60], max_files: 2) == []
  expect blamed(first, second, [50, 50, 19, 60], max_files: 2) == [0, 1]
}

// Owners 0 to 2 are full in round 1, and each has two files that need a review there or none. Each
// has one colleague, 3 or 4, who's idle.
test "nobody is named just when colleagues could have taken whatever their owners could have" {
  limits = limits_for(each(none, 2, 3))
  for seed in 0..2_000 {
    var rng = random.new(u64(seed))
    capacities =
      List.filled_by(6, id => Lines(rng.between(40, 95) - if id is 3..=4 { 35 } else { 0 }))
    first = [Person(0), 1, 2, 5].map(person => file(capacities[person], [person]))
    colleagues = List.filled_by(3, _ => Person(rng.between(3, 4)))
    hosts: List<List<FileId>> = [[], [0], [0], [3], [3], [3]]
    work = List.filled_by(6, id => {
      file(5 * rng.between(1, 4), [id / 2, colleagues[id / 2]], hosts[rng.below(hosts.size)])
    })

    var sets: List<List<File>> = [[]]
    for each in work { sets += sets.map(set => set + [each]) }
    are_all_excused = sets.filter(set => could_join(first, set, 0, limits)).all(set => {
      could_join(first, set, 1, limits) and colleagues.all(person => {
        set.filter(each => each.owners[1] == person).sum(each => each.lines) <= capacities[person]
      })
    })

    second = work.map(each => List.filled(1, each))
    expect blamed(first, second, capacities, limits.max_files).is_empty() == are_all_excused
  }
}

// Whether these files could all join those that they need, if each goes to its owner at `choice`.
fn could_join(first: [File], files: [File], choice: Int, limits: Limits) -> Bool {
  files.group_by(each => each.depends_on.first()).all((needed, guests) => {
    host = first[needed else return true]
    people = Set.of(guests.map(each => each.owners[choice]) + [host.owners[0]])
    host.lines + guests.sum(each => each.lines) <= limits.max_lines
      and 1 + guests.size <= (limits.max_files else Int.max_value())
      and people.size <= limits.max_approvers
  })
}
