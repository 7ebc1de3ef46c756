import ./change { File, Lines }

fn file_at(path: Str, lines: Lines, goes_with: FileId? = none) -> File {
  File { path, lines, author: 0, goes_with }
}

fn wishes_for(files: List<File>, by_folder: Bool) -> List<Wish> {
  of(Change { files, reviewers: [] }, by_folder)
}

test "each goes_with comes first, and folders are only wished for on request" {
  files: List<File> = [file_at("a/x", 9, 2), file_at("a/y", 9), file_at("b/x", 1, 1)]
  pairs: List<Wish> = [
    Wish { kind: :file(2), path: "a/x", files: [0, 2] },
    Wish { kind: :file(1), path: "b/x", files: [2, 1] },
  ]

  folders: List<Wish> = [
    Wish { kind: :folder, path: "b", files: [2] },
    Wish { kind: :folder, path: "a", files: [0, 1] },
  ]

  expect wishes_for(files, by_folder: false) == pairs
  expect wishes_for(files, by_folder: true) == pairs + folders
}

test "a folder has only the files directly in it, and the top is called ." {
  files: List<File> = [file_at("a/a", 1), file_at("a/b/c", 5), file_at("a/d", 1), file_at("e", 3)]
  expect wishes_for(files, by_folder: true) == [
    Wish { kind: :folder, path: "a", files: [0, 2] },
    Wish { kind: :folder, path: ".", files: [3] },
    Wish { kind: :folder, path: "a/b", files: [1] },
  ]
}

test "folders with the same lines go by their own paths, and not by their files'" {
  files = ["-/x", "a-b/x", "a/x", "z"].map(path => file_at(path, 1))
  expect wishes_for(files, by_folder: true).map(wish => wish.path) == ["-", ".", "a", "a-b"]
}
