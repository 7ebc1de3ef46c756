// Checks the rules in NOTES.md on random changes, from the JSON that goes in to the report that
// comes out. The model here is written from the rules' words, and shares no code with the planner.
import json { Json }
import random
import ./change { Limits }
import ./holdups
import ./grants { Reason }
import ./input
import ./loads
import ./plan { Draft, Plan }
import ./planner
import ./report { FileEntry, PartedEntry, PartedKind, Report, ReviewEntry }

data World is Json { files: List<Edit>, rules: List<Rule>, reviewers: List<Member> }
data Edit { path: Text, lines: Int, author: Text, depends_on: List<Text>, goes_with: Text? = none }
data Rule { folder: Text, owners: List<Text>, inherit: Bool }
data Member { name: Text, capacity: Int }

const folders: List<Text> = ["", "a/", "ab/", "b/", "a/x/", "a/y/", "b/x/", "a/x/z/"]

// Most dependencies point to earlier files, and the few that don't may make cycles.
fn random_world(seed: u64, file_count: Size) -> World {
  var rng = random.new(seed)
  reviewers = List.filled_by(3 + rng.below(5), id => Member {
    name: "p{id}",
    capacity: if rng.chance(0.15) { 0 } else { 10 * rng.between(1, 15) },
  })

  names = reviewers.map(member => member.name)
  var rules = List<Rule>()
  for folder in folders {
    if folder != "" and rng.chance(0.3) { continue }
    rules.push(Rule {
      folder,
      owners: rng.sample(names, rng.between(1, 2)),
      inherit: rng.chance(0.3),
    })
  }

  paths = List.filled_by(file_count, id => "{folders[rng.below(folders.size)]}f{id}")
  density = rng.below(3)
  var world = World {
    files: [],
    rules,
    reviewers: reviewers + [Member { name: "outsider", capacity: 0 }],
  }

  for id, path in paths {
    depends_on = List.filled_by(rng.between(0, density), _ => {
      paths[rng.below(if rng.chance(0.2) { file_count } else { id + 1 })]
    })

    may_be_insider = world.owners(path).size > 1 or rng.chance(0.1 / F64(file_count))
    author = if may_be_insider { names[rng.below(names.size)] } else { "outsider" }
    lines = if rng.chance(0.05) { rng.below(200) } else { 5 * rng.below(9) }
    world.files.push(Edit { path, lines, author, depends_on })
  }

  world
}

// Small cycles that don't depend on each other, and that often can't fit. Many owners have the same
// capacity, so there are often several ways to overload them equally.
fn crowded_world(seed: u64) -> World {
  var rng = random.new(seed)
  names = List.filled_by(rng.between(3, 6), id => "p{id}")
  var world = World {
    files: [],
    rules: [],
    reviewers: names.map(name => Member { name, capacity: if rng.chance(0.8) { 40 } else { 30 } })
      + [Member { name: "outsider", capacity: 0 }],
  }

  for cycle in 0..8 {
    size = rng.between(2, 4)
    for id in 0..size {
      folder = "c{cycle}/d{id}/"
      world.rules.push(Rule {
        folder,
        owners: rng.sample(names, rng.between(1, 3)),
        inherit: false,
      })

      world.files.push(Edit {
        path: "{folder}f",
        lines: 10 * rng.between(1, 5),
        author: "outsider",
        depends_on: ["c{cycle}/d{(id + 1) % size}/f"],
      })
    }
  }

  world
}

// Many files are too large for anyone, or have no lines, and the capacities are close together.
fn heavy_world(seed: u64, file_count: Size) -> World {
  var world = random_world(seed, file_count), rng = random.new(seed)
  names = world.reviewers.map(member => member.name).filter(name => name != "outsider")
  for edit rule in world.rules { rule.owners = rng.sample(names, rng.between(1, 3)) }
  for edit member in world.reviewers {
    if member.capacity > 0 { member.capacity = [29, 30, 31, 39, 40, 41][rng.below(6)] }
  }

  for edit file in world.files {
    file.author = "outsider"
    file.lines = [0, 0, 5, 20, 40, 45, 45][rng.below(7)]
  }

  world
}

// Has about a third of the files go with some file, which may be the same one.
fn with_wishes(seed: u64, take world: World) -> World {
  var rng = random.new(~seed)
  paths = world.files.map(file => file.path)
  for edit file in world.files {
    if rng.chance(0.3) { file.goes_with = paths[rng.below(paths.size)] }
  }

  world
}

fn World.owners(self, path: Str) -> Set<Text> {
  var owners = Set<Text>()
  for rule in @rules.sorted_by(rule => rule.folder.size) {
    if not path.starts_with(rule.folder) { continue }
    if not rule.inherit { owners = Set() }
    owners.extend(rule.owners)
  }

  owners
}

fn World.entitled(self, file: Edit) -> List<Text> {
  @owners(file.path).keys().filter(name => name != file.author)
}

fn World.is_possible(self) -> Bool { @files.all(file => not @entitled(file).is_empty()) }

fn World.file(self, path: Str) -> read Edit {
  @files.first_where(file => file.path == path) else panic("no such file")
}

fn World.capacity(self, name: Str) -> Int {
  @reviewers.first_where(member => member.name == name)?.capacity else panic("no such reviewer")
}

// This file, and all that it depends on, directly or not.
fn World.reach(self, path: Str) -> Set<Text> {
  var found = Set<Text>(), waiting: List<Text> = [path]
  while waiting.pop() is some(next) {
    if found.add(next) { waiting.extend(@file(next).depends_on) }
  }

  found
}

fn World.is_inseparable(self, paths: [Text]) -> Bool {
  paths.all(path => @reach(path).has_all(Set.of(paths)))
}

// The files that this one depends on and that depend on it, and the file itself.
fn World.cycle_of(self, path: Str) -> List<Text> {
  @reach(path).keys().filter(other => @reach(other).has(path))
}

// Those with no capacity are only asked if nobody else can be.
fn World.candidates(self, file: Edit) -> List<Text> {
  available = @entitled(file).filter(name => @capacity(name) > 0)
  if available.is_empty() { @entitled(file) } else { available }
}

fn World.allowances(self, limits: Limits) -> Map<Text, Int> {
  Map.of(@reviewers, member => {
    (member.name, if member.capacity == 0 { limits.max_lines } else { member.capacity })
  })
}

fn shares_in(files: [FileEntry]) -> Map<Text, Int> {
  var shares = Map<Text, Int>()
  for file in files { shares.get_or_insert(file.approver, 0) += file.lines }
  shares
}

fn excess_of(shares: Map<Text, Int>, rooms: Map<Text, Int>) -> Int {
  shares.map((name, share) => max(share - rooms[name], 0)).sum()
}

// Tries every way to add these files to `shares`, for one that's good enough. More files never make
// a bad way good, so it leaves one as soon as it's bad.
fn World.has_way(self, files: [FileEntry], is_good_enough: fn(Map<Text, Int>) -> Bool) -> Bool {
  var ways: List<(Size, Map<Text, Int>)> = [(0, Map())]
  while ways.pop() is some((done, shares)) {
    if not is_good_enough(shares) { continue }
    file = files.get(done) else return true
    for name in @candidates(@file(file.path)) {
      var next = copy shares
      next.get_or_insert(name, 0) += file.lines
      ways.push((done + 1, next))
    }
  }

  false
}

fn World.plan(self, limits: Limits, by_folder: Bool = false) -> Plan {
  planner.split(input.read(json.encode(self)), limits, by_folder)
}

fn World.report(self, limits: Limits, by_folder: Bool = false) -> Report {
  Report.of(@plan(limits, by_folder))
}

fn expect_rules(world: World, limits: Limits, by_folder: Bool = false) {
  plan = world.plan(limits, by_folder) catch _ {
    expect not world.is_possible()
    return
  }

  report = Report.of(plan)
  listed = report.reviews.flat_map(review => review.files.map(file => (file.path, file.lines)))
  expect listed.sorted() == world.files.map(file => (file.path, file.lines)).sorted()
  expect Set.of(report.reviews.map(review => review.round)).keys()
    == List.filled_by(report.rounds, round => round + 1)

  var numbers = Map<Text, Int>()
  for at, review in report.reviews {
    expect review.number == at + 1 and not review.files.is_empty()
    for file in review.files { numbers[file.path] = review.number }
  }

  for review in report.reviews {
    expect_approvers(world, review)
    expect_limits(world, review, limits)

    needed =
      review.files.flat_map(file => world.file(file.path).depends_on).map(path => numbers[path])
    expect Set.of(review.after) == Set.of(needed.filter(number => number != review.number))
    expect review.after.all(number => report.reviews[number - 1].round < review.round)
  }

  for member in world.reviewers { expect_not_buried(world, report, member) }
  expect_figures(world, report)
  expect_waits(
    expect_wishes(world, report, by_folder, numbers),
    expect_backlogs(world, plan, by_folder),
  )
}

data Wish { kind: PartedKind, path: Text, paths: List<Text> }

fn World.wishes(self, by_folder: Bool) -> List<Wish> {
  pairs = @files.sorted_by(file => file.path[..]).filter_map(file => {
    Wish { kind: :file, path: file.path, paths: [file.path, try file.goes_with] }
  })

  if not by_folder { return pairs }

  pairs
    + @files
      .group_by(file => "./{file.path}".cut_last('/').0.replace("./", ""))
      .map((path, files) => Wish { kind: :folder, path, paths: files.map(file => file.path) })
      .sorted_by(wish => (wish.paths.sum(path => @file(path).lines), wish.path[..]))
}

// Files have to share a review just as they would if they depended on each other.
fn World.tied(self, paths: [Text]) -> World {
  var world = copy self
  for edit file in world.files {
    if paths.has(file.path) { file.depends_on.extend(paths) }
  }

  world
}

fn has_too_many_files(files: [FileEntry], limits: Limits) -> Bool {
  limits.max_files is some(most) and files.size > most
}

fn is_too_large(files: [FileEntry], limits: Limits) -> Bool {
  files.sum(file => file.lines) > limits.max_lines or has_too_many_files(files, limits)
}

fn World.reason_to_refuse(self, files: [FileEntry], limits: Limits) -> Reason? {
  rooms = @allowances(limits)
  if is_too_large(files, limits) { return :size }
  if not @has_way(files, shares => excess_of(shares, rooms) == 0) { return :capacity }

  has_team = @has_way(files, shares => {
    excess_of(shares, rooms) == 0 and shares.size <= limits.max_approvers
  })

  if has_team { none } else { :approvers }
}

// Returns the world with the files of each granted wish tied together. `numbers` has each file's
// review.
fn expect_wishes(
  take world: World,
  report: Report,
  by_folder: Bool,
  numbers: Map<Text, Int>,
) -> World {
  listed = report.reviews.flat_map(review => review.files)
  var parted = List<PartedEntry>()
  for wish in world.wishes(by_folder) {
    reviews = Set.of(wish.paths.map(path => numbers[path])).keys().sorted()
    tied = world.tied(wish.paths)
    gathered = tied.cycle_of(wish.paths[0])
    files = listed.filter(file => gathered.has(file.path))
    is_settled = world.is_inseparable(wish.paths)
    reason = (if is_settled { none } else { world.reason_to_refuse(files, report.limits) }) else {
      expect reviews.size == 1
      world = tied
      continue
    }

    if reviews.size == 1 { continue }
    parted.push(PartedEntry {
      kind: wish.kind,
      path: wish.path,
      reviews,
      reason,
      gathered_lines: files.sum(file => file.lines),
      gathered_files: files.size,
      goes_with: if wish.kind is :file { wish.paths[1] } else { none },
    })
  }

  expect report.parted == parted
  world
}

fn lines_for(name: Str, reviews: [ReviewEntry]) -> Int {
  reviews
    .flat_map(review => review.files)
    .filter(file => file.approver == name)
    .sum(file => file.lines)
}

fn expect_figures(world: World, report: Report) {
  rounds = report.reviews.group_by(review => review.round)
  for member in world.reviewers {
    named = report.hold_ups.first_where(owner => owner.name == member.name)
    overloaded = rounds.keys().filter(round => {
      has_work = rounds[round].any(review => review.approvers.has(member.name))
      has_work and (member.capacity == 0 or lines_for(member.name, rounds[round]) > member.capacity)
    })

    expect (named?.overloaded_rounds else []) == overloaded
    owner = named else continue
    expect owner.capacity == member.capacity
    expect owner.lines == lines_for(member.name, report.reviews)
    expect owner.sole_lines
      == world.files.filter(file => world.entitled(file) == [member.name]).sum(file => file.lines)
    expect not owner.delayed_reviews.is_empty() or not overloaded.is_empty()
    expect owner.delayed_reviews == Set.of(owner.delayed_reviews).keys().sorted()
  }

  // Those with the most rounds' worth of work come first, and ties go by name.
  rooms = world.allowances(report.limits)
  for at in 1..report.hold_ups.size {
    first = report.hold_ups[at - 1]
    second = report.hold_ups[at]
    expect (-first.lines * rooms[second.name], first.name)
      < (-second.lines * rooms[first.name], second.name)
  }
}

// Checks who's named only for having more lines than fit in the rounds that the change would take
// with no limit on capacity. Returns the report without them, so that the rest can be checked too.
fn expect_backlogs(world: World, plan: Plan, by_folder: Bool) -> Report {
  report = Report.of(plan)
  waited_for = holdups.unexcused_waits(plan, loads.add_up(plan.change.files, plan.duties))
    .map(((person, _)) => plan.change.reviewers[person].name)
  others = report.hold_ups.filter(owner => {
    waited_for.has(owner.name) or not owner.overloaded_rounds.is_empty()
  })

  var unlimited = copy world, expected = Set<(Text, Int)>()
  for edit member in unlimited.reviewers { member.capacity = 1 << 40 }
  rounds = Set.of(unlimited.plan(plan.limits, by_folder).reviews.map(review => review.round)).size
  for people, files in world.files.group_by(file => world.entitled(file).sorted()) {
    capacity = people.sum(name => world.capacity(name))
    if files.sum(file => file.lines) <= rounds * capacity { continue }
    if others.any(owner => people.has(owner.name)) { continue }

    paths = Set.of(files.filter(file => file.lines > 0).map(file => file.path))
    for review in report.reviews.filter(each => each.round > rounds) {
      for file in review.files {
        if paths.has(file.path) { expected.add((file.approver, review.number)) }
      }
    }
  }

  listed = report.hold_ups
    .filter(owner => not others.has(owner))
    .flat_map(owner => owner.delayed_reviews.map(number => (owner.name, number)))
  expect Set.of(listed) == expected
  Report { ..report, hold_ups: others }
}

fn expect_waits(world: World, report: Report) {
  rounds = report.reviews.group_by(review => review.round)
  stalls = stalls_in(world, report)
  expect_stalls_named(world, report, stalls)

  // A review that's listed for a stall tells nothing about the round just before it.
  stalled = Set.of(stalls.map(stall => (stall.name, stall.review)))
  for round, reviews in rounds {
    before = rounds.get(round - 1) else continue
    expect_waits_named(world, report, reviews, before, stalled)

    waits = waits_in(world, report, reviews, before, stalled)
    expect_no_wrong_blame(world, report.limits, waits, before)
    excused = waits.filter(wait => wait.is_excused)
    expect_excusable(world, report.limits, excused, before)
    for wait in excused { expect_excusable(world, report.limits, [wait], before) }
  }

  // A review that no dependency keeps out of the round before is waiting for somebody, unless a
  // colleague had room for some of it.
  for review in report.reviews {
    if review.round == 1 { continue }
    if review.after.any(number => report.reviews[number - 1].round == review.round - 1) { continue }
    expect report.hold_ups.any(owner => owner.delayed_reviews.has(review.number))
      or review.files.any(file => world.has_free_colleague([file], rounds[review.round - 1]))
  }

  // Nobody is blamed for reviews that they had the capacity to take, all together, a round sooner.
  for owner in report.hold_ups {
    delayed = owner.delayed_reviews.map(number => report.reviews[number - 1])
    for round, reviews in delayed.group_by(review => review.round) {
      expect reviews.all(review => review.approvers.has(owner.name))
      expect lines_for(owner.name, rounds[round - 1] + reviews) > owner.capacity
        or reviews.all(review => stalled.has((owner.name, review.number)))
    }
  }
}

// Someone's `part` of `files` that must share a review and have several approvers. They had no room
// for it in a `round` before the last, in which those files could have been a review by themselves.
data Stall { name: Text, review: Int, round: Int, part: List<FileEntry>, files: List<FileEntry> }

fn stalls_in(world: World, report: Report) -> List<Stall> {
  rounds = report.reviews.group_by(review => review.round)
  var stalls = List<Stall>()
  for review in report.reviews.filter(each => each.approvers.size > 1) {
    for _, files in review.files.group_by(
      file => world.piece_for(file, review).map(each => each.path)
    ) {
      parts = files.group_by(file => file.approver)
      if parts.size < 2 { continue }

      needed = Set.of(files.flat_map(file => world.file(file.path).depends_on))
        .difference(Set.of(files.map(file => file.path)))
      latest = report.reviews.last_where(other => other.files.any(file => needed.has(file.path)))
      for round in (latest?.round else 0) + 1..review.round - 1 {
        for name, part in parts {
          if part.sum(file => file.lines) > world.own_room(name, report.limits, rounds[round]) {
            stalls.push(Stall { name, review: review.number, round, part, files })
          }
        }
      }
    }
  }

  stalls
}

// A stall is listed unless a colleague had room in its round. And it isn't a review's only ground
// if one had room for it and for all else that could want the same lines.
fn expect_stalls_named(world: World, report: Report, stalls: [Stall]) {
  rounds = report.reviews.group_by(review => review.round)
  by_round = stalls.group_by(stall => stall.round)
  for (name, number), theirs in stalls.group_by(stall => (stall.name, stall.review)) {
    review = report.reviews[number - 1]
    if blamed_on(report, name, [review]).is_empty() {
      expect theirs.all(stall => world.has_free_colleague(stall.part, rounds[stall.round]))
      continue
    }

    before = rounds[review.round - 1]
    pieces = ready_pieces(world, report.limits, name, rounds[review.round], before)
    if share_in(pieces, name) > world.own_room(name, report.limits, before) { continue }

    expect theirs.any(stall => world.colleagues_for(stall.part).all(colleague => {
      rivals = by_round[stall.round].flat_map(each => each.files)
        + rounds[stall.round + 1].flat_map(each => each.files)
      wanted = rivals.filter(file => world.entitled(world.file(file.path)).has(colleague))
      wanted.sum(file => file.lines) > world.free_lines(colleague, rounds[stall.round])
    }))
  }
}

// Whether dependencies and the limits would let these files go in the round `before` their own.
// They'd be a review by themselves, or else join the only one there that they depend on.
fn could_go_in(world: World, limits: Limits, files: [FileEntry], before: [ReviewEntry]) -> Bool {
  needed = files.flat_map(file => world.file(file.path).depends_on)
  hosts = before.filter(review => review.files.any(file => needed.has(file.path)))
  [host] = hosts else return hosts.is_empty()
  joined = host.files + files
  may_be_one_review(joined, limits)
}

fn may_be_one_review(files: [FileEntry], limits: Limits) -> Bool {
  not is_too_large(files, limits) and shares_in(files).size <= limits.max_approvers
}

// A file can only move along with whatever it needs from its own review.
fn World.piece_for(self, file: FileEntry, review: ReviewEntry) -> List<FileEntry> {
  needed = @reach(file.path)
  review.files.filter(other => needed.has(other.path))
}

// Someone who's idle could take any piece of their own, if need be by being overloaded.
fn World.own_room(self, name: Str, limits: Limits, before: [ReviewEntry]) -> Int {
  load = lines_for(name, before)
  if load == 0 { Int.max_value() } else { max(@allowances(limits)[name] - load, 0) }
}

fn World.free_lines(self, name: Str, before: [ReviewEntry]) -> Int {
  @capacity(name) - lines_for(name, before)
}

// Those who may approve all of these files, and have none of them.
fn World.colleagues_for(self, files: [FileEntry]) -> List<Text> {
  @reviewers.map(member => member.name).filter(name => {
    files.all(file => file.approver != name and @entitled(@file(file.path)).has(name))
  })
}

fn World.has_free_colleague(self, files: [FileEntry], before: [ReviewEntry]) -> Bool {
  @colleagues_for(files).any(name => 0 < files.sum(file => file.lines) <= @free_lines(name, before))
}

// The numbers of those of these reviews that the report says wait for this person.
fn blamed_on(report: Report, name: Str, reviews: [ReviewEntry]) -> List<Int> {
  reviews.map(review => review.number).filter(number => {
    report.hold_ups.any(owner => owner.name == name and owner.delayed_reviews.has(number))
  })
}

fn expect_waits_named(
  world: World,
  report: Report,
  reviews: [ReviewEntry],
  before: [ReviewEntry],
  stalled: Set<(Text, Int)>,
) {
  var moves = List<List<FileEntry>>()
  for review in reviews {
    pieces = review.files
      .map(file => world.piece_for(file, review))
      .filter(piece => could_go_in(world, report.limits, piece, before))

    ready = review.files.filter(file => pieces.any(piece => piece.has(file)))
    if could_go_in(world, report.limits, ready, before) { moves.push(ready) }
    moves.append(pieces)
  }

  for member in world.reviewers {
    blamed = blamed_on(report, member.name, reviews)
    room = world.own_room(member.name, report.limits, before)
    pieces = ready_pieces(world, report.limits, member.name, reviews, before)
    all_at_once = if keep_limits(pieces, report.limits) { files_in(pieces) } else { [] }
    too_much = more_than(room, member.name, pieces, report.limits)
    for files in moves + [all_at_once, too_much] {
      theirs = files.filter(file => file.approver == member.name and file.lines > 0)
      if theirs.sum(file => file.lines) > room {
        expect not blamed.is_empty() or world.has_free_colleague(theirs, before)
      }
    }

    // Nobody is named for work that a review's limits would have kept waiting anyway.
    for_waiting = blamed.filter(number => not stalled.has((member.name, number)))
    if not for_waiting.is_empty() {
      expect not too_much.is_empty()
      ready = Set.of(pieces.map(piece => piece.review))
      expect ready.has_all(Set.of(for_waiting)) and Set.of(blamed).has_all(ready)
    }
  }
}

// Tries every set of these pieces, for one that could go together and has more than `room` of this
// person's lines. Returns its files, or no files if there's no such set.
fn more_than(room: Int, name: Str, pieces: [Piece], limits: Limits) -> List<FileEntry> {
  var sets: List<(Size, List<Piece>)> = [(0, [])]
  while sets.pop() is some((done, chosen)) {
    if share_in(chosen + pieces[done..], name) <= room or not keep_limits(chosen, limits) {
      continue
    }

    if share_in(chosen, name) > room { return files_in(chosen) }
    sets.append([(done + 1, chosen), (done + 1, chosen + [pieces[done]])])
  }

  []
}

// The most of this person's lines in any set of these pieces that could go together.
fn most_for(name: Str, pieces: [Piece], limits: Limits) -> Int {
  var most = 0
  loop {
    files = more_than(most, name, pieces, limits)
    most = shares_in(files).get(name) else return most
  }
}

// `host` is the review in the round before that these files would have to join.
data Piece { review: Int, host: ReviewEntry?, files: List<FileEntry> }

// All of someone's work in a round that's ready a round sooner, if it's more than they have room
// for. It may be neither named nor excused, if a stall accounts for each review that's listed.
data Wait { name: Text, is_named: Bool, is_excused: Bool, pieces: List<Piece> }

fn files_in(pieces: [Piece]) -> List<FileEntry> {
  Map.of(pieces.flat_map(piece => piece.files), file => (file.path, file)).values()
}

fn share_in(pieces: [Piece], name: Str) -> Int { shares_in(files_in(pieces)).get(name) else 0 }

// A piece for each of this person's files that has lines, and could go in the round before.
fn ready_pieces(
  world: World,
  limits: Limits,
  name: Str,
  reviews: [ReviewEntry],
  before: [ReviewEntry],
) -> List<Piece> {
  var pieces = List<Piece>()
  for review in reviews {
    for file in review.files.filter(each => each.approver == name and each.lines > 0) {
      files = world.piece_for(file, review)
      if not could_go_in(world, limits, files, before) { continue }
      needed = files.flat_map(each => world.file(each.path).depends_on)
      hosts = before.filter(other => other.files.any(each => needed.has(each.path)))
      pieces.push(Piece { review: review.number, host: hosts.first(), files })
    }
  }

  pieces
}

fn waits_in(
  world: World,
  report: Report,
  reviews: [ReviewEntry],
  before: [ReviewEntry],
  stalled: Set<(Text, Int)>,
) -> List<Wait> {
  var waits = List<Wait>()
  for name in world.reviewers.map(member => member.name) {
    pieces = ready_pieces(world, report.limits, name, reviews, before)
    if share_in(pieces, name) > world.own_room(name, report.limits, before) {
      blamed = blamed_on(report, name, reviews)
      waits.push(Wait {
        name,
        is_named: blamed.any(number => not stalled.has((name, number))),
        is_excused: not pieces.all(piece => blamed.has(piece.review)),
        pieces,
      })
    }
  }

  waits
}

fn reassigned(pieces: [Piece], files: [FileEntry], approver: Str) -> List<Piece> {
  pieces.map(piece => Piece {
    ..piece,
    files: piece.files.map(file => if files.has(file) {
      FileEntry { ..file, approver }
    } else {
      file
    }),
  })
}

// The files of each review that these pieces would join, with them in it.
fn joined_reviews(pieces: [Piece]) -> List<List<FileEntry>> {
  pieces.filter_map(piece => piece.host).map(host => {
    host.files + files_in(pieces.filter(piece => piece.host?.number == host.number))
  })
}

fn keep_limits(pieces: [Piece], limits: Limits) -> Bool {
  // A piece that shares a file with one that joins a review takes space there too.
  pieces.filter_map(piece => piece.host).all(host => {
    var guests = pieces.filter(piece => piece.host?.number == host.number)
    for _ in pieces {
      paths = files_in(guests).map(file => file.path)
      guests = pieces.filter(piece => piece.files.any(file => paths.has(file.path)))
    }

    guests.all(piece => (piece.host?.number else host.number) == host.number)
      and may_be_one_review(host.files + files_in(guests), limits)
  })
}

// Nobody is named while a colleague has room for all of their work that could have gone, and for
// anyone else's that could want the same lines. Waits that share a review are left to
// excuses.tests.
fn expect_no_wrong_blame(world: World, limits: Limits, waits: [Wait], before: [ReviewEntry]) {
  for named in waits.filter(wait => wait.is_named) {
    (name, pieces) = (named.name, named.pieces)
    rivals = waits.filter(wait => wait.name != name).flat_map(wait => wait.pieces)
    shares_review = rivals.any(rival => pieces.any(piece => {
      piece.review == rival.review or (piece.host is not none and piece.host == rival.host)
    }))

    if shares_review { continue }

    own_files = files_in(pieces).filter(file => file.approver == name)
    for colleague in world.colleagues_for(own_files) {
      moved = reassigned(pieces, own_files, colleague)
      wanted = files_in(rivals).filter(file => world.entitled(world.file(file.path)).has(colleague))
      room = world.free_lines(colleague, before)
        - wanted.sum(file => file.lines)
        - most_for(colleague, pieces, limits)
      expect most_for(name, pieces, limits) > room
        or joined_reviews(moved).any(files => shares_in(files).size > limits.max_approvers)
    }
  }
}

// Whatever could have gone sooner if these owners had had room can go with colleagues, all at once.
fn expect_excusable(world: World, limits: Limits, waits: [Wait], before: [ReviewEntry]) {
  var pieces = List<Piece>(), stuck = Set<(Int, Text)>()
  for wait in waits {
    var theirs = List<Piece>()
    for piece in wait.pieces.sorted_by(each => -share_in([each], wait.name)) {
      if keep_limits(pieces + theirs + [piece], limits) { theirs.push(piece) }
    }

    if share_in(theirs, wait.name) > world.own_room(wait.name, limits, before) {
      stuck.extend(theirs.map(piece => (piece.review, wait.name)))
      pieces.append(theirs)
    }
  }

  // Each way is the pieces with new approvers, and the colleagues who've been asked.
  var ways: List<(List<Piece>, List<Text>)> = [(pieces, [])]
  for review, in_review in pieces.group_by(piece => piece.review) {
    for name, files in files_in(in_review).group_by(file => file.approver) {
      colleagues = world.colleagues_for(files)
      asking = ways.flat_map(((way, asked)) => colleagues.map(colleague => {
        (reassigned(way, files, colleague), asked + [colleague])
      }))

      ways = if stuck.has((review, name)) { asking } else { ways + asking }
    }
  }

  expect ways.any(((way, asked)) => {
    keep_limits(way, limits)
      and asked.all(name => share_in(way, name) <= world.free_lines(name, before))
  })
}

fn expect_approvers(world: World, review: ReviewEntry) {
  expect review.approvers.sorted()
    == Set.of(review.files.map(file => file.approver)).keys().sorted()
  for file in review.files {
    entitled = world.entitled(world.file(file.path))
    expect entitled.has(file.approver)
    expect world.capacity(file.approver) > 0 or entitled.all(name => world.capacity(name) == 0)
  }
}

fn expect_limits(world: World, review: ReviewEntry, limits: Limits) {
  expect review.lines == review.files.sum(file => file.lines)
  expect review.over_size_limit == is_too_large(review.files, limits)
  expect review.over_approver_limit == (review.approvers.size > limits.max_approvers)
  if review.over_size_limit or review.over_approver_limit {
    expect world.is_inseparable(review.files.map(file => file.path))
  }

  // It couldn't do with fewer approvers, except by going more lines over capacity.
  if review.over_approver_limit {
    rooms = world.allowances(limits)
    excess = excess_of(shares_in(review.files), rooms)
    expect not world.has_way(review.files, shares => {
      shares.size < review.approvers.size and excess_of(shares, rooms) <= excess
    })
  }
}

fn expect_not_buried(world: World, report: Report, member: Member) {
  allowed = if member.capacity == 0 { report.limits.max_lines } else { member.capacity }
  for reviews in report.reviews.chunks_by(review => review.round) {
    given = reviews
      .flat_map(review => review.files)
      .filter(file => file.approver == member.name and file.lines > 0)
    if given.sum(file => file.lines) <= allowed { continue }

    // It's one piece of work. If it's no part of a cycle, it's too large for everyone, nobody has
    // over a third more capacity, and those who have any more are busy.
    expect world.is_inseparable(given.map(file => file.path))
    path = given[0].path
    cycle = world.cycle_of(path)
    if cycle.size == 1 {
      for name in world.entitled(world.file(path)) {
        expect world.capacity(name) < given[0].lines
        expect 4 * member.capacity >= 3 * world.capacity(name)
        expect world.capacity(name) <= member.capacity or lines_for(name, reviews) > 0
      }

      continue
    }

    // No other way to share it goes fewer lines over capacity.
    files = reviews.flat_map(review => review.files).filter(file => cycle.has(file.path))
    rooms = world.allowances(report.limits)
    excess = excess_of(shares_in(files), rooms)
    expect not world.has_way(files, shares => excess_of(shares, rooms) < excess)
  }
}

type FileCount = Int where 0 <= it <= 30
type MaxLines = Int where 1 <= it <= 150
type MaxApprovers = Int where 1 <= it <= 3

test "plans for small changes keep every rule" (
  seed: u64,
  file_count: FileCount,
  max_lines: MaxLines,
  max_approvers: MaxApprovers,
) {
  expect_rules(random_world(seed, file_count), Limits { max_lines, max_approvers })
}

type MaxFiles = Int where 1 <= it <= 8

test "and so do those with a limit on files" (
  seed: u64,
  file_count: FileCount,
  max_lines: MaxLines,
  max_approvers: MaxApprovers,
  max_files: MaxFiles,
  by_folder: Bool,
) {
  limits = Limits { max_lines, max_approvers, max_files }
  expect_rules(random_world(seed, file_count), limits)
  expect_rules(with_wishes(seed, random_world(seed, file_count)), limits, by_folder)
  expect_rules(with_wishes(seed, heavy_world(seed, file_count)), limits, by_folder)
  expect_rules(crowded_world(seed), limits)
}

test "a limit on files that no review could reach changes nothing" (
  seed: u64,
  file_count: FileCount,
  max_lines: MaxLines,
  by_folder: Bool,
) {
  limits = Limits { max_lines, max_approvers: 2 }
  world = with_wishes(seed, random_world(seed, file_count))
  without = world.report(limits, by_folder) catch _ { return }
  limited = world.report(Limits { ..limits, max_files: max(file_count, 1) }, by_folder)
  expect Report { ..limited, limits } == without
}

type CycleSize = Int where 2 <= it <= 12

test "plans for a single cycle keep every rule" (
  seed: u64,
  file_count: CycleSize,
  max_approvers: MaxApprovers,
) {
  var world = random_world(seed, file_count)
  for id in 0..file_count {
    world.files[id].depends_on = [world.files[(id + 1) % file_count].path]
  }

  expect_rules(world, Limits { max_lines: 100, max_approvers })
}

test "plans for cycles that often can't fit keep every rule" (
  seed: u64,
  max_lines: MaxLines,
  max_approvers: MaxApprovers,
) {
  expect_rules(crowded_world(seed), Limits { max_lines, max_approvers })
}

test "plans for files that are often too large keep every rule" (
  seed: u64,
  file_count: FileCount,
  max_lines: MaxLines,
  max_approvers: MaxApprovers,
) {
  expect_rules(heavy_world(seed, file_count), Limits { max_lines, max_approvers })
}

test "plans with wishes keep every rule" (
  seed: u64,
  file_count: FileCount,
  max_lines: MaxLines,
  max_approvers: MaxApprovers,
  by_folder: Bool,
) {
  limits = Limits { max_lines, max_approvers }
  expect_rules(with_wishes(seed, random_world(seed, file_count)), limits, by_folder)
  expect_rules(with_wishes(seed, heavy_world(seed, file_count)), limits, by_folder)
}

test "and so do those whose wishes gather cycles that often can't fit" (
  seed: u64,
  max_approvers: MaxApprovers,
) {
  expect_rules(with_wishes(seed, crowded_world(seed)), Limits { max_lines: 150, max_approvers })
}

test "even when a stand-in's review has no seat for whoever takes over" {
  expect_rules(heavy_world(558, 8), Limits { max_lines: 45, max_approvers: 1 })
}

fn expect_no_queue(seed: u64, file_count: Size, are_all_large: Bool) {
  var world = heavy_world(seed, file_count)
  if are_all_large {
    for edit file in world.files { file = Edit { ..file, lines: 45, depends_on: [] } }
  }

  limits = Limits { max_lines: 45, max_approvers: 2 }
  reviews = world.report(limits).reviews
  rooms = world.allowances(limits)
  for review in reviews {
    for file in review.files {
      owners = world.candidates(world.file(file.path))
      if owners.any(name => rooms[name] >= file.lines) { continue }
      if world.cycle_of(file.path).size > 1 { continue }

      able = owners.filter(name => owners.all(other => 4 * rooms[name] >= 3 * rooms[other]))
      needed = world.file(file.path).depends_on.filter(path => path != file.path)
      blocking = reviews.filter(other => other.files.any(each => needed.has(each.path)))
      for round in (blocking.last()?.round else 0) + 1..review.round {
        earlier = reviews.filter(other => other.round == round)
        expect able.all(name => lines_for(name, earlier) > 0)
      }
    }
  }
}

test "no large file waits while an owner who may take it has nothing to do" (
  seed: u64,
  file_count: FileCount,
  are_all_large: Bool,
) {
  expect_no_queue(seed, file_count, are_all_large)
}

test "nor while one has just handed their own large file over" {
  expect_no_queue(279189125069, 12, are_all_large: true)
}

fn world_with_sole_owners(seed: u64) -> World {
  var world = random_world(seed, 24), rng = random.new(seed)
  for edit member in world.reviewers { member.capacity = 10 * rng.between(4, 9) }
  for edit rule in world.rules { rule.owners.truncate(1) }
  for edit file in world.files {
    file.author = "outsider"
    file.lines = min(file.lines, 40)
  }

  world
}

// The planner seldom passes over a colleague who has room. So this plans for one owner of each
// folder, and then reports on that plan as if the folder had more.
fn expect_fair_blame(take world: World, seed: u64, limits: Limits) {
  var rng = random.new(~seed)
  plan = world.plan(limits)
  names = world.reviewers.map(member => member.name)
  for edit rule in world.rules { rule.owners.append(rng.sample(names, 2)) }

  draft = Draft { rounds: plan.reviews.map(review => review.round), placements: plan.placements }
  same = Plan.of(input.read(json.encode(world)), limits, draft) else panic("its approvers own it")
  expect_figures(world, Report.of(same))
  expect_waits(world, expect_backlogs(world, same, by_folder: false))
}

test "owners are named for just the waits that colleagues couldn't have spared them" (
  seed: u64,
  max_lines: MaxLines,
  max_approvers: MaxApprovers,
  max_files: MaxFiles,
) {
  expect_fair_blame(world_with_sole_owners(seed), seed, Limits { max_lines, max_approvers })
  expect_fair_blame(world_with_sole_owners(seed), seed, Limits {
    max_lines,
    max_approvers,
    max_files,
  })
}

// Long chains keep each owner full in some rounds and free in others, so small cycles wait for
// several of them in turn.
fn stalling_world(seed: u64) -> World {
  var rng = random.new(seed)
  names = List.filled_by(4, id => "p{id}")
  var world = World {
    files: [],
    rules: names.map(name => Rule { folder: "{name}/", owners: [name], inherit: false }),
    reviewers: (names + ["outsider"]).map(name => Member { name, capacity: 50 }),
  }

  for id in 0..18 {
    path = "{names[rng.below(names.size)]}/f{id}"
    depends_on: List<Text> = if id % 6 == 0 { [] } else { [world.files[id - 1].path] }
    world.files.push(Edit { path, lines: 5 * rng.between(8, 10), author: "outsider", depends_on })
  }

  for cycle in 0..3 {
    paths = rng.sample(names, 2).map(name => "{name}/c{cycle}")
    for at, path in paths {
      var depends_on: List<Text> = [paths[1 - at]]
      if rng.chance(0.2) { depends_on.push(world.files[rng.below(18)].path) }
      world.files.push(Edit { path, lines: 5 * rng.below(5), author: "outsider", depends_on })
    }
  }

  world
}

test "and so are those whom a cycle waits for in any earlier round" (seed: u64) {
  limits = Limits { max_lines: 50, max_approvers: 2 }
  expect_rules(stalling_world(seed), limits)
  expect_fair_blame(stalling_world(seed), seed, limits)
}

// Separate chains of equal files, for owners whose capacity is a whole review or none. So reviews
// are full, and work seldom has one that it could have joined.
fn backlogged_world(seed: u64) -> World {
  var world = random_world(seed, 0), rng = random.new(~seed)
  for edit member in world.reviewers { member.capacity = min(member.capacity, 1) * 40 }
  for chain in 0..rng.between(1, 8) {
    folder = folders[rng.below(3)]
    for at in 0..rng.between(2, 5) {
      world.files.push(Edit {
        path: "{folder}c{chain}f{at}",
        lines: if rng.chance(0.1) { 0 } else { 20 },
        author: "outsider",
        depends_on: if at == 0 { [] } else { ["{folder}c{chain}f{at - 1}"] },
      })
    }
  }

  world
}

test "and those whose capacity sets the plan's length" (seed: u64, by_folder: Bool) {
  limits = Limits { max_lines: 40, max_approvers: 2, max_files: each(none, 2) }
  expect_rules(backlogged_world(seed), limits, by_folder)
}

// Every review is over the size limit here, so none can be moved later to join another.
test "no cycle waits while others could take it, with no more approvers or overload" (seed: u64) {
  limits = Limits { max_lines: 1, max_approvers: 2 }
  world = crowded_world(seed)
  reviews = world.report(limits).reviews
  rooms = world.allowances(limits)
  for review in reviews {
    excess = excess_of(shares_in(review.files), rooms)
    for round in 1..review.round {
      earlier = reviews.filter(other => other.round == round)
      loads = shares_in(earlier.flat_map(other => other.files))
      expect not world.has_way(review.files, shares => {
        shares.size <= review.approvers.size
          and excess_of(shares, rooms) <= excess
          and shares.all((name, share) => not loads.has(name) or loads[name] + share <= rooms[name])
      })
    }
  }
}

test "plans for nine hundred files keep every rule" {
  world = random_world(u64(each(1..7)), 900)
  expect world.is_possible()
  expect_rules(world, Limits { max_lines: 100, max_approvers: 2 })
}

test "and so do those with wishes" {
  seed = u64(each(1..4))
  world = with_wishes(seed, random_world(seed, 900))
  expect_rules(world, Limits { max_lines: 100, max_approvers: 2 }, by_folder: true)
}

test "and those with a limit on files" {
  seed = u64(each(1..4))
  world = with_wishes(seed, random_world(seed, 900))
  expect_rules(world, Limits { max_lines: 100, max_approvers: 2, max_files: 5 }, by_folder: true)
}

test "the order of the input doesn't affect the plan" (
  seed: u64,
  file_count: FileCount,
  has_wishes: Bool,
) {
  limits = Limits { max_lines: 100, max_approvers: 2, max_files: each(none, 3) }
  var world = random_world(seed, file_count), rng = random.new(seed)
  if has_wishes { world = with_wishes(seed, world) }
  before = world.report(limits, by_folder: has_wishes) catch _ { return }

  rng.shuffle(edit world.files)
  rng.shuffle(edit world.rules)
  rng.shuffle(edit world.reviewers)
  for edit file in world.files { rng.shuffle(edit file.depends_on) }
  for edit rule in world.rules { rng.shuffle(edit rule.owners) }
  expect world.report(limits, by_folder: has_wishes) == before
}
