// Finds how much ready work could have gone a round sooner, if the reviews that it needs have
// space, places or seats for only some of it. It sorts the work into sets of rivals, which want the
// same reviews. For each set, space.stet gives a quick upper bound, and knapsack.stet the answer.
import graph
import ../change { Limits }
import ./choices { Piece }
import ./contents { Contents }
import ../groups { GroupId }
import ./knapsack
import ../plan { ReviewId }
import ./routes { Ready, Routes }
import ./space

const max_listed = 1_000_000  // files in all the pieces, which grow as the square of a chain

// The reviews that each group could end up in, or keep other work out of. A group that isn't listed
// has no rivals.
type Hosts = Map<GroupId, List<ReviewId>>

// The most lines of this work, which is all in one round, that could have gone at once. If it has
// to give up, it counts too much, which may name an owner but never spares one.
pub fn most_at_once(routes: Routes, work: [Ready]) -> Int {
  // Work that could go alone can't once something that it needs has joined a review. So it's
  // weighed with any that's linked to it, and reviews that such work links are weighed together.
  linked = linked_groups(routes, work)
  var hosts_of: Hosts = Map()
  for host, ids in linked {
    for id in ids { hosts_of.get_or_insert(id, []).push(host) }
  }

  var first_host = Map<ReviewId, ReviewId>()
  for host in linked.keys() {
    if first_host.has(host) { continue }
    others = graph.reachable([host], each => linked[each].keys().flat_map(id => hosts_of[id]))
    for other in others { first_host[other] = host }
  }

  unrivaled_lines = work.filter(each => not hosts_of.has(each.group)).sum(each => each.lines)
  rivalries = work
    .filter(each => hosts_of.has(each.group))
    .group_by(each => first_host[hosts_of[each.group][0]])
  unrivaled_lines + rivalries.values().sum(rivals => most_among_rivals(routes, rivals, hosts_of))
}

// For each review that some of this work would join, that work and all that's linked to it by
// dependencies among the groups that would move.
fn linked_groups(routes: Routes, work: [Ready]) -> Map<ReviewId, Set<GroupId>> {
  moving = routes.groups_to_move(work.map(each => each.group))
  var linked = Map<ReviewId, Set<GroupId>>()
  for route, guests in work.group_by(each => routes.of_group[each.group]) {
    :join(host) = route else continue
    linked[host] = graph.reachable(guests.map(each => each.group), id => {
      (routes.groups[id].needs + routes.groups[id].needed_by).filter(other => moving.has(other))
    })
  }

  linked
}

// As `most_at_once`, for one set of rivals.
fn most_among_rivals(routes: Routes, rivals: [Ready], hosts_of: Hosts) -> Int {
  plan = routes.plan
  hosts = Set.of(rivals.flat_map(each => hosts_of[each.group])).keys()
  all = Contents.of(plan, routes.files_to_move(rivals.map(each => each.group)))
  if hosts.size == 1 and routes.could_join(hosts[0], all) { return rivals.sum(each => each.lines) }

  upper_bound = space.upper_bound(routes, rivals)
  pieces = pieces_of(routes, rivals, hosts_of) else return upper_bound

  // There are far fewer choices if files needn't be counted.
  has_places =
    hosts.all(host => plan.limits.allow_files(routes.reviews[host].size.files + all.size.files))
  limits = if has_places { Limits { ..plan.limits, max_files: none } } else { plan.limits }
  knapsack.best_total(routes, limits, pieces, upper_bound)
}

// Each way that each of these groups could go. Returns none if that's too much to list.
fn pieces_of(routes: Routes, rivals: [Ready], hosts_of: Hosts) -> List<Piece>? {
  var pieces = List<Piece>(), listed = 0
  for each in rivals {
    files = routes.files_to_move([each.group])
    listed += files.size * hosts_of[each.group].size
    if listed > max_listed { return none }

    match routes.of_group[each.group] {
      :join(host) => pieces.push(Piece { lines: each.lines, files, host })
      else => for at, host in hosts_of[each.group] {
        pieces.push(Piece { lines: each.lines, files, host, may_go_alone: at == 0 })
      }
    }
  }

  pieces
}
