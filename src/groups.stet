// Files that depend on each other can't be reviewed apart, so the planner moves them as a group.
import ./change { Change, FileId, Lines }
import ./dependencies

pub type GroupId = Size  // a position in the list that `groups_of` returns

// One file, or all the files of a dependency cycle.
pub data Group {
  files: List<FileId>,
  lines: Lines,
  needs: List<GroupId> = [],
  needed_by: List<GroupId> = [],
}

// Each group comes after the groups that it needs, and lists its files in ascending order.
pub fn groups_of(change: Change) -> List<Group> {
  components = dependencies.graph_of(change.files).strongly_connected_components()
  var groups = List<Group>()
  for id in 0..components.count {
    files = components.members(id).map(file => Size(file)).sorted()
    var needs = files
      .flat_map(file => change.files[file].depends_on)
      .map(needed => Size(components.labels[needed]))
      .filter(needed => needed != id)
    needs.sort()
    needs.dedup()

    for needed in needs { groups[needed].needed_by.push(id) }
    groups.push(Group { files, lines: files.sum(file => change.files[file].lines), needs })
  }

  groups
}
