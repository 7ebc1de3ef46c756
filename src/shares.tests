test "each person's lines are added up, and someone with none isn't listed" {
  jobs = [5, 0, 7].map(lines => Job { lines, candidates: [0, 1] })
  expect of_jobs(jobs, [0, 1, 0]) == Map.of_pairs([(Person(0), 12)])
}

test "someone who's idle has room for any share, and anyone else for what's left" {
  expect Room.of(allowance: 50, load: 0).holds_share(999)
  expect Room.of(allowance: 50, load: 10).holds_share(40)
  expect not Room.of(allowance: 50, load: 10).holds_share(41)
  expect not Room.of(allowance: 50, load: 60).holds_share(1)
}
