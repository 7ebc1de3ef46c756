// Finds how much ready work could have gone a round sooner, if the reviews that it needs have
// space, places or seats for only some of it.
//
// This is a knapsack whose items depend on each other, which has no fast exact method. If there are
// too many choices, the search forgets what told them apart. It can then only count too much, which
// may name an owner but never spares one.
import graph
import ../change { FileId, Limits, Person }
import ../groups { GroupId }
import ../plan { Plan, ReviewId, approvers_of }
import ./routes { Routes, contents_of }

const max_sums = 10_000       // different sizes that a set of whole groups may have
const max_remembered = 2_000  // choices, and the files that tell them apart
const max_listed = 1_000_000  // files in all the pieces, which grow as the square of a chain

// A group that could have gone sooner, and the lines that count if it does.
pub data Ready { group: GroupId, lines: Int }

// The most lines of this work, which is all in one round, that could have gone at once.
pub fn most_lines(routes: Routes, work: [Ready]) -> Int {
  // Work that could go alone can't once something that it needs has joined a review. So it's
  // weighed with any that's linked to it, and reviews that such work links are weighed together.
  moving = routes.groups_to_move(work.map(each => each.group))
  var linked = Map<ReviewId, Set<GroupId>>(), hosts_of = Map<GroupId, List<ReviewId>>()
  for route, guests in work.group_by(each => routes.of_group[each.group]) {
    :join(host) = route else continue
    linked[host] = graph.reachable(guests.map(each => each.group), id => {
      (routes.groups[id].needs + routes.groups[id].needed_by).filter(other => moving.has(other))
    })

    for id in linked[host] { hosts_of.get_or_insert(id, []).push(host) }
  }

  var first_host = Map<ReviewId, ReviewId>()
  for host in linked.keys() {
    if first_host.has(host) { continue }
    others = graph.reachable([host], each => linked[each].keys().flat_map(id => hosts_of[id]))
    for other in others { first_host[other] = host }
  }

  free_lines = work.filter(each => not hosts_of.has(each.group)).sum(each => each.lines)
  rivalries = work
    .filter(each => hosts_of.has(each.group))
    .group_by(each => first_host[hosts_of[each.group][0]])
  free_lines + rivalries.values().sum(rivals => most_of(routes, rivals, hosts_of))
}

// `hosts_of` has the reviews that each group is linked to.
fn most_of(routes: Routes, work: [Ready], hosts_of: Map<GroupId, List<ReviewId>>) -> Int {
  plan = routes.plan
  hosts = Set.of(work.flat_map(each => hosts_of[each.group])).keys()
  all = contents_of(plan, routes.files_to_move(work.map(each => each.group)))
  if hosts.size == 1 and routes.reviews[hosts[0]].fits_with(all, plan.limits) {
    return work.sum(each => each.lines)
  }

  var enough = 0
  for route, guests in work.group_by(each => routes.of_group[each.group]) {
    enough += match route {
      :join(host) =>
        lines_that_fit(routes, guests, plan.limits.max_lines - routes.reviews[host].lines)
      else => guests.sum(each => each.lines)
    }
  }

  var pieces = List<Piece>(), listed = 0
  for each in work {
    files = routes.files_to_move([each.group])
    listed += files.size * hosts_of[each.group].size
    if listed > max_listed { return enough }

    match routes.of_group[each.group] {
      :join(host) => pieces.push(Piece { lines: each.lines, files, host })
      else => for at, host in hosts_of[each.group] {
        pieces.push(Piece { lines: each.lines, files, host, may_go_alone: at == 0 })
      }
    }
  }

  // There are far fewer choices if files needn't be counted.
  has_places = hosts.all(host => plan.limits.allow_files(routes.reviews[host].files + all.files))
  limits = if has_places { Limits { ..plan.limits, max_files: none } } else { plan.limits }
  search(plan, limits, pieces, enough)
}

// The most lines of whole groups that fit in this space, if they needed nothing else. That's quick
// to find, and often the answer. If there are too many sums, further groups count as if cut up.
fn lines_that_fit(routes: Routes, work: [Ready], space: Int) -> Int {
  var loose_lines = 0, sums: List<Sum> = [Sum { size: 0, lines: 0 }]
  for each in work {
    if sums[sums.size - 1].lines >= space { return space }
    if sums.size > max_sums {
      loose_lines += each.lines
      continue
    }

    size = routes.groups[each.group].lines
    larger = sums.map(sum => Sum { size: sum.size + size, lines: sum.lines + each.lines })
    sums = best_of(sums + larger.filter(sum => sum.size <= space))
  }

  sums.map(sum => sum.lines + min(loose_lines, space - sum.size)).max()
    else panic("one sum is of none")
}

// Some whole groups. `size` is all their lines, and `lines` is those that count.
data Sum { size: Int, lines: Int }

// Those that have more lines that count than any that's no larger.
fn best_of(sums: [Sum]) -> List<Sum> {
  var best = List<Sum>()
  for sum in sums.sorted_by(each => (each.size, -each.lines)) {
    if best.is_empty() or sum.lines > best[best.size - 1].lines { best.push(sum) }
  }

  best
}

// One way for a group to go. `files` has that group and all that must move with it.
data Piece { lines: Int, files: List<FileId>, host: ReviewId, may_go_alone: Bool = false }

// A review, once some pieces have joined it. The last three lists say where files have gone, but
// only those that a later piece has too.
data Choice {
  files: Int,
  lines: Int = 0,
  approvers: List<Person> = [],
  joined: List<FileId> = [],
  apart: List<FileId> = [],      // in reviews of their own
  elsewhere: List<FileId> = [],  // in reviews that were filled before this one
}

// The most lines of these pieces that could all go at once, or `enough` if that's less.
fn search(plan: Plan, limits: Limits, pieces: [Piece], enough: Int) -> Int {
  order = in_order(plan, pieces)
  last_use = last_uses(order)
  var choices: List<(Choice, Int)> = [(Choice.of(plan, order[0].host), 0)]
  var forgotten = Set<FileId>()
  for at, piece in order {
    if at > 0 and piece.host != order[at - 1].host {
      start = Choice.of(plan, piece.host)
      choices = merged(choices, choice => {
        Choice { ..start, apart: choice.apart, elsewhere: union(choice.elsewhere, choice.joined) }
      })
    }

    files = piece.files.filter(file => not forgotten.has(file))
    var next = List<(Choice, Int)>()
    for (choice, lines) in choices {
      next.push((choice, lines))
      if files.any(file => choice.elsewhere.has(file)) { continue }
      if choice.joined_by(plan, limits, files) is some(larger) {
        next.push((larger, lines + piece.lines))
      }

      if piece.may_go_alone and not files.any(file => choice.joined.has(file)) {
        next.push((Choice { ..choice, apart: union(choice.apart, files) }, lines + piece.lines))
      }
    }

    if next.any(((_, lines)) => lines >= enough) { return enough }

    choices = merged(next, choice => choice.remembering(file => last_use[file] > at))
    if is_too_much(choices) {
      choices = merged(choices, choice => Choice { ..choice, lines: 0 })
    }

    if is_too_much(choices) {
      // Later pieces then get these files for nothing, since some choices have paid for them.
      for (choice, _) in choices { forgotten.extend(choice.joined) }
      choices = merged(choices, choice => Choice { files: choice.files })
    }
  }

  choices.map(((_, lines)) => lines).max() else panic("one choice is to move nothing")
}

// Whether some of these groups could have joined the review with their own approvers, but would be
// short of a seat with those that `approver_of` gives their files. If it gives up, it says yes.
pub fn may_lack_seats(
  routes: Routes,
  host: ReviewId,
  guests: [GroupId],
  approver_of: fn(FileId) -> Person,
) -> Bool {
  plan = routes.plan
  order =
    in_order(plan, guests.map(id => Piece { lines: 0, files: routes.files_to_move([id]), host }))
  last_use = last_uses(order)
  start = Choice.of(plan, host)
  var choices = Set.of([(start, start.approvers)])
  for at, piece in order {
    for (choice, people) in choices.keys() {
      // A piece that seats nobody new would only take up space.
      seated = union(people, piece.files.map(file => approver_of(file)))
      if seated == people { continue }

      larger = choice.joined_by(plan, plan.limits, piece.files) else continue
      if seated.size > plan.limits.max_approvers or choices.size > max_remembered { return true }
      choices.add((larger.remembering(file => last_use[file] > at), seated))
    }
  }

  false
}

// Pieces that share files are kept close together, so there's less to remember.
fn in_order(plan: Plan, pieces: [Piece]) -> List<Piece> {
  pieces.sorted_by(piece => {
    first = piece.files.min() else panic("a piece has files")
    (piece.host, plan.placements[first].review, first)
  })
}

// For each file, the position of the last piece that has it.
fn last_uses(pieces: [Piece]) -> Map<FileId, Int> {
  var last_use = Map<FileId, Int>()
  for at, piece in pieces {
    for file in piece.files { last_use[file] = at }
  }

  last_use
}

fn Choice.of(plan: Plan, host: ReviewId) -> Choice {
  review = plan.reviews[host]
  Choice {
    files: review.files.size,
    lines: review.files.sum(file => plan.change.files[file].lines),
    approvers: approvers_of(review, plan.placements).sorted(),
  }
}

// Returns none if these files can't all be in the review.
fn Choice.joined_by(self, plan: Plan, limits: Limits, files: [FileId]) -> Choice? {
  added = files.filter(file => not @joined.has(file))
  lines = @lines + added.sum(file => plan.change.files[file].lines)
  if lines > limits.max_lines or not limits.allow_files(@files + added.size) { return none }

  approvers = union(@approvers, added.map(file => plan.placements[file].approver))
  if approvers.size > limits.max_approvers or added.any(file => @apart.has(file)) { return none }

  Choice {
    ..self,
    files: if limits.max_files is none { @files } else { @files + added.size },
    lines,
    approvers,
    joined: union(@joined, added),
  }
}

fn Choice.remembering(self, is_needed: fn(FileId) -> Bool) -> Choice {
  Choice {
    ..self,
    joined: @joined.filter(is_needed),
    apart: @apart.filter(is_needed),
    elsewhere: @elsewhere.filter(is_needed),
  }
}

// Of the choices that look the same, only the one with the most lines that count matters.
fn merged(choices: [(Choice, Int)], look: fn(Choice) -> Choice) -> List<(Choice, Int)> {
  var best = Map<Choice, Int>()
  for (choice, lines) in choices {
    edit most = best.get_or_insert(look(choice), lines)
    most = max(most, lines)
  }

  best.map((choice, lines) => (choice, lines))
}

fn is_too_much(choices: [(Choice, Int)]) -> Bool {
  choices.sum(((choice, _)) => 1 + choice.joined.size + choice.apart.size + choice.elsewhere.size)
    > max_remembered
}

fn union(some_ids: [Size], others: [Size]) -> List<Size> {
  var ids = (copy some_ids + others).sorted()
  ids.dedup()
  ids
}
