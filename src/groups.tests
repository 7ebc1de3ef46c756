import ./change { File }
import ./grants { Decision, Refusal }
import ./wishes { Wish }

// A change whose nth file has n + 1 lines, and depends on the files in the nth list.
fn change_with(dependencies: List<List<FileId>>) -> Change {
  files = List.filled_by(dependencies.size, id => File {
    path: "f{id}",
    lines: id + 1,
    author: 0,
    depends_on: dependencies[id],
  })

  Change { files, reviewers: [] }
}

test "a cycle is one group, between what it needs and what needs it" {
  expect groups_of(change_with([[1], [2], [3, 4], [1, 4], []]), []) == [
    Group { files: [4], lines: 5, needed_by: [1] },
    Group { files: [1, 2, 3], lines: 9, needs: [0], needed_by: [2] },
    Group { files: [0], lines: 1, needs: [1] },
  ]
}

test "a file that depends on itself doesn't wait for itself" {
  expect groups_of(change_with([[0]]), []) == [Group { files: [0], lines: 1 }]
}

expect groups_of(change_with([]), []) == []

test "a granted wish makes one group of its files and those between, and a refused one doesn't" {
  change = change_with([[], [0], [1], [2]])
  wish = Wish { kind: :file(2), path: "f0", files: [0, 2] }
  expect groups_of(change, grants.granted([Decision { wish }])) == [
    Group { files: [0, 1, 2], lines: 6, needed_by: [1], is_bundled: true },
    Group { files: [3], lines: 4, needs: [0] },
  ]

  refused = Decision { wish, refusal: Refusal { reason: :size, lines: 6, files: 3 } }
  expect groups_of(change, grants.granted([refused])) == groups_of(change, [])
}
