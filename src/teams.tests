test "a team may overload any of its members, but only by so much in all" {
  jobs = [
    Job { lines: 30, candidates: [0, 1] },
    Job { lines: 30, candidates: [0, 1] },
    Job { lines: 30, candidates: [0, 2] },
  ]

  expect smallest(jobs, 2, 50, _ => 40) == [0, 0, 0]
  expect smallest(jobs, 2, 20, _ => 40).map(picks => Set.of(picks).size) == 2
  expect smallest(jobs, 2, 19, _ => 40) is none
}

test "a team needs room for whole files, and none for those with no lines" {
  jobs =
    List.filled(15, Job { lines: 20, candidates: [0, 1, 2] }) + [Job { lines: 0, candidates: [0] }]
  expect smallest(jobs, 2, 0, _ => 159) is none
  expect smallest(jobs, 2, 0, person => if person == 2 { 160 } else { 140 }) is not none
  expect smallest(jobs, 2, 1, _ => 159) is not none
}
