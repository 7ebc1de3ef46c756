// A review's last places may go to files whose dependents then have to wait a round. So under a
// limit on files, the planner also tries keeping each file with all that depend on it.
import graph
import ./change { FileId, ReviewSize }
import ./groups { GroupId }
import ./wishes { Wish }
import ./workload { Workload }

// A wish for each cluster, which is never reported. Starting from the groups that nothing needs,
// each is joined to the clusters of all its dependents if they'd fit in a review, or else to none.
pub fn wishes_for(work: Workload) -> List<Wish> {
  var clusters = graph.UnionFind.new()
  var sizes = work.tasks.map(task => task.group.size())
  for id, task in reverse work.tasks {
    var parts = Set.of([Size(id)])
    for dependent in task.group.needed_by { parts.add(clusters.find(dependent)) }

    var size = ReviewSize {}
    for part in parts { size = size.plus(sizes[part]) }
    if not work.limits.allow_size(size) { continue }

    for part in parts { _ = clusters.union(id, part) }
    sizes[clusters.find(id)] = size
  }

  var members = Map<GroupId, List<FileId>>()
  for id, task in work.tasks {
    members.get_or_insert(clusters.find(id), []).extend(task.files)
  }

  members.map((_, files) => Wish { kind: :folder, path: "", files })
}
