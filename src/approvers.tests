fn job(lines: Lines, candidates: List<Person>) -> Job { Job { lines, candidates } }

test "one person who can take everything is better than two favorites" {
  expect share_among_fewest([job(5, [0, 2]), job(5, [1, 2])], _ => 10) == [2, 2]
}

test "a greedy choice that leaves a later file stranded is undone" {
  expect fit_within([job(5, [0, 1]), job(5, [0])], [], 2, 0, _ => Room { lines: 5 }) == [1, 0]
}

test "someone who's already on the review needs no seat" {
  expect fit_within([job(5, [0, 1])], [1], each(0, 1), 0, _ => Room { lines: 5 }) == [1]
  expect fit_within([job(5, [0, 1])], [2], 0, 0, _ => Room { lines: 5 }) is none
}

test "work that can't fit goes where it does least harm" {
  jobs = [job(50, [0, 1]), job(5, [1, 0])]
  expect fit_within(jobs, [], 2, 0, person => Room { lines: 10 + person }) is none
  expect share_among_fewest(jobs, person => 10 + person) == [1, 0]
}

test "only someone who's idle is overloaded, and the excess is counted in all" {
  expect fit_within([job(9, [0, 1])], [0], 1, 4, person => Room { lines: 5, is_idle: person == 1 })
    == [1]

  jobs = [job(7, [0]), job(7, [1])]
  expect fit_within(jobs, [], 2, 4, _ => Room { lines: 5 }) == [0, 1]
  expect fit_within(jobs, [], 2, 3, _ => Room { lines: 5 }) is none
}

test "a hopeless search gives up" {
  jobs = List.filled(41, job(1, [0, 1, 2, 3]))
  expect fit_within(jobs, [], 4, 0, _ => Room { lines: 10 }) is none
  expect shares.of_jobs(jobs, share_among_fewest(jobs, _ => 10)).values().sorted()
    == [10, 10, 10, 11]
}

type Few = Int where 0 <= it <= 9

// Tries all 256 ways to give four jobs to four people.
test "a small search finds the fewest people possible" (
  drawn: [(Few, [Bool; 4]); 4],
  rooms: [Few; 4],
) {
  people: List<Person> = [0, 1, 2, 3]
  jobs = drawn.map(((lines, may)) => job(lines, people.filter(person => may[person])))
  ways = List.filled_by(256, way => people.map(at => Size((way >> (2 * at)) & 3)))
  valid = ways.filter(picks => people.all(n => {
    given = people.sum(at => if picks[at] == n { jobs[at].lines } else { 0 })
    jobs[n].candidates.has(picks[n]) and given <= 2 * rooms[n]
  }))

  expect (fit_within(jobs, [], 4, 0, person => Room { lines: 2 * rooms[person] }) is none)
    == valid.is_empty()
  if valid.is_empty() { return }

  found = share_among_fewest(jobs, person => 2 * rooms[person])
  expect valid.has(found) and Set.of(found).size == valid.map(picks => Set.of(picks).size).min()
}
