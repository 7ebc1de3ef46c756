// A review's last places may go to files whose dependents then have to wait a round. So under a
// limit on files, the planner also tries keeping each file with all that depend on it.
import graph
import ./change { ReviewSize }
import ./groups { Bundle, GroupId }
import ./workload { Workload }

// The files of each cluster. Starting from the groups that nothing needs, each is joined to the
// clusters of all its dependents if they'd fit in a review, or else to none.
pub fn of(work: Workload) -> List<Bundle> {
  var clusters = graph.UnionFind.new()
  var sizes = work.tasks.map(task => task.group.size())
  for id, task in reverse work.tasks {
    var parts = Set.of([Size(id)])
    for dependent in task.group.needed_by { parts.add(clusters.find(dependent)) }

    var size = ReviewSize {}
    for part in parts { size = size.plus(sizes[part]) }
    if not work.limits.allow_size(size) { continue }

    for part in parts { _ = clusters.union(id, part) }
    sizes[clusters.find(id)] = size
  }

  var members = Map<GroupId, Bundle>()
  for id, task in work.tasks {
    members.get_or_insert(clusters.find(id), []).extend(task.files)
  }

  members.values()
}
