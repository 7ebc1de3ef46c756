test "only those who could take the work that's stuck can help" {
  pools = [Pool { candidates: [0, 1], lines: 30 }, Pool { candidates: [1, 2], lines: 5 }]
  expect shortfall(pools, _ => 10) == Shortfall { lines: 10, helpers: [0, 1] }
  expect shortfall(pools, _ => 15) == Shortfall {}
}

test "huge lines and rooms don't overflow the shortfall" {
  expect shortfall([Pool { candidates: [0], lines: 5 }], _ => Int.max_value()) == Shortfall {}
  expect shortfall([Pool { candidates: [0], lines: Int.max_value() }], _ => 1) == Shortfall {}
}

test "the shortfall is that of the set of people who are worst off" (
  drawn: List<(u8, [Bool; 4])>,
  rooms: [u8; 4],
) {
  people: List<Person> = [0, 1, 2, 3]
  jobs = drawn.map(((lines, may)) => Job { lines, candidates: people.filter(who => may[who]) })
  shortfalls = List.filled_by(16, bits => {
    set = people.filter(person => ((bits >> person) & 1) == 1)
    theirs = jobs.filter(job => job.candidates.all(person => set.has(person)))
    theirs.sum(job => job.lines) - set.sum(person => Int(rooms[person]))
  })

  expect shortfall(pools_of(jobs), person => rooms[person]).lines == shortfalls.max()
}
