import ./samples { file }

test "a whole cycle has one leader, and two cycles that are linked one way have two" {
  needed: List<List<FileId>> = [[1], [2], [0, 3], [4], [3], [5], [0]]
  found = leaders(needed.map(depends_on => file(1, [], depends_on)))
  expect found.map(leader => found.find(leader) else panic("it's there")) == [0, 0, 0, 3, 3, 5, 6]
}

expect leaders([]) == []
