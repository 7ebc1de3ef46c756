// What the author would like to have in one review, and the order in which that's decided.
import ./change { Change, File, FileId }

// A file's wish is for itself and the partner that it goes with.
pub type Kind = file(partner: FileId) | folder

// `path` is the folder, or the file that has the `goes_with`. `files` is all that it asks for.
pub data Wish { kind: Kind, path: Text, files: List<FileId> }

// Whether there's a wish for each file that goes with another, for just those two.
spec fn has_every_pair(files: [File], found: [Wish]) -> Bool {
  every id, file in files {
    if file.goes_with is some(other) {
      any wish in found {
        wish.kind == :file(other) and wish.path == file.path and wish.files == [id, other]
      }
    }
  }
}

// Whether there's a wish for each file's folder, for just the files that are directly in it.
spec fn has_every_folder(files: [File], found: [Wish]) -> Bool {
  every file in files {
    any wish in found {
      wish.kind == :folder
        and wish.path == folder_of(file.path)
        and every id, other in files { wish.files.has(id) == (folder_of(other.path) == wish.path) }
    }
  }
}

// The wishes, in the order in which they're decided. A change's files are in the order of paths.
pub fn of(change: Change, by_folder: Bool) -> List<Wish> {
  claim has_every_pair(change.files, result)
  claim if by_folder { has_every_folder(change.files, result) }

  if by_folder { for_files(change) + for_folders(change) } else { for_files(change) }
}

fn for_files(change: Change) -> List<Wish> {
  claim has_every_pair(change.files, result)

  var found = List<Wish>()
  for id, file in change.files {
    if file.goes_with is some(other) {
      found.push(Wish { kind: :file(other), path: file.path, files: [id, other] })
    }
  }

  found
}

fn for_folders(change: Change) -> List<Wish> {
  claim has_every_folder(change.files, result)

  files = change.files
  var folders = Map<Text, List<FileId>>()
  for done, file in files {
    invariant every id in 0..done { folders.has(folder_of(files[id].path)) }
    invariant every path, ids in folders {
      every id, other in files { ids.has(id) == (id < done and folder_of(other.path) == path) }
    }

    folders.get_or_insert(folder_of(file.path), []).push(done)
  }

  found = folders.map((path, ids) => Wish { kind: :folder, path, files: ids })
  prove has_every_folder(files, found)
  found.sorted_by(wish => (wish.files.sum(id => files[id].lines), wish.path[..]))
}

// It's all that comes before the last slash.
fn folder_of(path: Str) -> Str {
  claim if path.bytes.has('/') {
    result.bytes.is_prefix_of(path.bytes)
      and result.size < path.size
      and path[result.size] == '/'
      and not path.bytes[result.size + 1..].has('/')
  } else {
    result == "."
  }

  if path.find_last('/') is some(slash) { path[..slash] } else { "." }
}
