test "a team may overload any of its members, but only by so much in all" {
  jobs = [
    Job { lines: 30, candidates: [0, 1] },
    Job { lines: 30, candidates: [0, 1] },
    Job { lines: 30, candidates: [0, 2] },
  ]

  expect smallest(jobs, 2, 50, _ => 40) == [0, 0, 0]
  expect smallest(jobs, 2, 20, _ => 40).map(picks => Set.of(picks).size) == 2
  expect smallest(jobs, 2, 19, _ => 40) is none
}
