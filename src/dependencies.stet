// What it means for files to depend on each other, and a proved way to find those that do.
import graph
import ./change { File, FileId }

// Whether each of these files depends on the next.
pub spec fn is_chain(files: [File], chain: [FileId]) -> Bool {
  chain.size > 0
    and (every file in chain { file < files.size })
    and every i in 1..chain.size { files[chain[i - 1]].depends_on.has(chain[i]) }
}

pub spec data Chain { files: List<FileId> }

pub spec fn links(files: [File], chain: Chain, from: FileId, to: FileId) -> Bool {
  is_chain(files, chain.files)
    and chain.files[0] == from
    and chain.files[chain.files.size - 1] == to
}

// Whether `from` is `to`, or depends on it, directly or through others.
pub spec fn needs(files: [File], from: FileId, to: FileId) -> Bool {
  opaque
  any chain: Chain { links(files, chain, from, to) }
}

// Whether these are the same file, or depend on each other.
pub spec fn are_inseparable(files: [File], a: FileId, b: FileId) -> Bool {
  needs(files, a, b) and needs(files, b, a)
}

// Whether there's a leader for each file, and only inseparable files have the same one.
pub spec fn are_leaders(files: [File], leaders: [FileId]) -> Bool {
  leaders.size == files.size and every a in 0..files.size {
    every b in 0..files.size {
      if leaders[a] == leaders[b] { are_inseparable(files, a, b) }
    }
  }
}

fn graph_of(files: [File]) -> graph.Graph {
  graph.Graph.of(files, (edges, file) => {
    for needed in file.depends_on { edges.add(needed) }
  })
}

// For each file, one that stands for its whole cycle. A file that's in no cycle stands for itself.
// The library's search for cycles isn't proved, so this follows the dependencies to confirm it.
pub fn leaders(files: [File]) -> List<FileId> {
  claim are_leaders(files, result)

  all_edges = graph_of(files)
  components = all_edges.strongly_connected_components()
  found = List.filled_by(files.size, file => FileId(components.root_of(file)))
  inner_edges = all_edges.filter_edges((from, edge) => found[from] == found[edge.target])
  starts = List.filled_by(files.size, file => file).filter(file => found[file] == file)

  // allow(slow-guard): it's one more pass over the starts
  confirm_needed(files, found, inner_edges.reachable(starts))
  confirm_needing(files, found, inner_edges.reversed().reachable(starts))
  found
}

// Panics unless each file is needed by its leader. `order` has a file before those that it leads
// to.
fn confirm_needed(files: [File], leaders: [FileId], order: [u32]) {
  require leaders.size == files.size
  claim every file in 0..files.size { needs(files, leaders[file], file) }

  var is_confirmed = List.filled_by(files.size, file => leaders[file] == file)
  for next in order {
    invariant every file in 0..files.size {
      if is_confirmed[file] { needs(files, leaders[file], file) }
    }

    if not is_confirmed[next] { continue }
    for needed in files[next].depends_on {
      if leaders[needed] == leaders[next] {
        proof needs_directly(files, next, needed)
        is_confirmed[needed] = true
      }
    }
  }

  if is_confirmed.has(false) { panic("a cycle's leader depends on all of it") }
}

// Panics unless each file needs its leader. `order` has a file after one that it depends on.
fn confirm_needing(files: [File], leaders: [FileId], order: [u32]) {
  require leaders.size == files.size
  claim every file in 0..files.size { needs(files, file, leaders[file]) }

  var is_confirmed = List.filled_by(files.size, file => leaders[file] == file)
  for next in order {
    invariant every file in 0..files.size {
      if is_confirmed[file] { needs(files, file, leaders[file]) }
    }

    for needed in files[next].depends_on {
      if leaders[needed] == leaders[next] and is_confirmed[needed] {
        proof needs_directly(files, next, needed)
        is_confirmed[next] = true
      }
    }
  }

  if is_confirmed.has(false) { panic("all of a cycle depends on its leader") }
}

proof fn needs_itself(files: [File], file: FileId) {
  about needs(files, file, file)
  claim if file < files.size { needs(files, file, file) }

  if file < files.size { prove links(files, Chain { files: [file] }, file, file) }
}

proof fn needs_directly(files: [File], from: FileId, to: FileId) {
  require from < files.size, to < files.size, files[from].depends_on.has(to)
  claim needs(files, from, to)

  prove links(files, Chain { files: [from, to] }, from, to)
}

proof fn needs_in_turn(files: [File], a: FileId, b: FileId, c: FileId) {
  about needs(files, a, b), needs(files, b, c)
  claim if needs(files, a, b) and needs(files, b, c) { needs(files, a, c) }

  prove every first: Chain {
    every second: Chain {
      if links(files, first, a, b) and links(files, second, b, c) { needs(files, a, c) }
    }
  } by {
    if links(files, first, a, b) and links(files, second, b, c) {
      prove links(files, Chain { files: first.files + second.files[1..] }, a, c)
    }
  }
}
