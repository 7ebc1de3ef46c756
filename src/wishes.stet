// What the author would like to have in one review, and the order in which that's decided.
import ./change { Change, FileId }

pub type Kind = file | folder

// `path` is the folder, or the file that has the `goes_with`. That file is then the first of
// `files`, and the one that it names is the second.
pub data Wish { kind: Kind, path: Text, files: List<FileId> }

// The wishes, in the order in which they're decided. A change's files are in the order of paths.
pub fn of(change: Change, by_folder: Bool) -> List<Wish> {
  if by_folder { for_files(change) + for_folders(change) } else { for_files(change) }
}

fn for_files(change: Change) -> List<Wish> {
  var found = List<Wish>()
  for id, file in change.files {
    if file.goes_with is some(other) {
      found.push(Wish { kind: :file, path: file.path, files: [id, other] })
    }
  }

  found
}

fn for_folders(change: Change) -> List<Wish> {
  var folders = Map<Text, List<FileId>>()
  for id, file in change.files { folders.get_or_insert(folder_of(file.path), []).push(id) }

  folders
    .map((path, files) => Wish { kind: :folder, path, files })
    .sorted_by(wish => (wish.files.sum(file => change.files[file].lines), wish.path[..]))
}

fn folder_of(path: Str) -> Str {
  if path.find_last('/') is some(slash) { path[..slash] } else { "." }
}
