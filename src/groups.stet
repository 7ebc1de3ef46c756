// Files that depend on each other, or that are kept together, can't be reviewed apart.
// So the planner moves them as a group.
import graph
import ./change { Change, FileId, Lines, ReviewSize }

pub type GroupId = Size  // a position in the list that `groups_of` returns

// Files that are to be kept together, for a granted wish or for one of the planner's own clusters.
pub type Bundle = List<FileId>

// One file, all the files of a dependency cycle, or all that some bundles have gathered.
pub data Group {
  files: List<FileId>,
  lines: Lines,
  needs: List<GroupId> = [],
  needed_by: List<GroupId> = [],
  is_bundled: Bool = false,  // whether some bundle has two or more of its files
}

pub fn Group.size(self) -> ReviewSize { ReviewSize { lines: @lines, files: @files.size } }

// Each group comes after the groups that it needs, and lists its files in ascending order.
pub fn groups_of(change: Change, bundles: [Bundle]) -> List<Group> {
  components = links_of(change, bundles).strongly_connected_components()
  var groups = List<Group>()
  for id in 0..components.count {
    files = components.members(id).map(file => Size(file)).sorted()
    var needs = files
      .flat_map(file => change.files[file].depends_on)
      .map(needed => Size(components.labels[needed]))
      .filter(needed => needed != id)
    needs.sort()
    needs.dedup()

    for needed in needs { groups[needed].needed_by.push(id) }
    groups.push(Group { files, lines: files.sum(file => change.files[file].lines), needs })
  }

  for bundle in bundles {
    if bundle.any(file => file != bundle[0]) {
      groups[components.labels[bundle[0]]].is_bundled = true
    }
  }

  groups
}

// The dependencies, and a ring through the files of each bundle. That makes a cycle of them and of
// all that lies between them.
fn links_of(change: Change, bundles: [Bundle]) -> graph.Graph {
  var links = change.files.map(file => file.depends_on)
  for ring in bundles {
    for at, file in ring { links[file].push(ring[(at + 1) % ring.size]) }
  }

  graph.Graph.of(links, (edges, targets) => {
    for target in targets { edges.add(target) }
  })
}
