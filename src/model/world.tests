// A change as the input describes it, and what the rules' words say about its owners, its cycles
// and its wishes. It's slow and plain, and calls nothing in the program.
import json { Json }
import ../change { Limits }
import ../grants { Reason }
import ../report { FileEntry, PartedKind, ReviewEntry }

pub data World is Json { files: List<Edit>, rules: List<Rule>, reviewers: List<Member> }

pub data Edit {
  path: Text,
  lines: Int,
  author: Text,
  depends_on: List<Text>,
  goes_with: Text? = none,
}

pub data Rule { folder: Text, owners: List<Text>, inherit: Bool }
pub data Member { name: Text, capacity: Int }

pub fn World.file(self, path: Str) -> read Edit {
  @files.first_where(file => file.path == path) else panic("no such file")
}

pub fn World.capacity(self, name: Str) -> Int {
  @reviewers.first_where(member => member.name == name)?.capacity else panic("no such reviewer")
}

pub fn World.owners(self, path: Str) -> Set<Text> {
  var owners = Set<Text>()
  for rule in @rules.sorted_by(rule => rule.folder.size) {
    if not path.starts_with(rule.folder) { continue }
    if not rule.inherit { owners = Set() }
    owners.extend(rule.owners)
  }

  owners
}

pub fn World.entitled(self, file: Edit) -> List<Text> {
  @owners(file.path).keys().filter(name => name != file.author)
}

pub fn World.is_possible(self) -> Bool { @files.all(file => not @entitled(file).is_empty()) }

// Those with no capacity are only asked if nobody else can be.
pub fn World.candidates(self, file: Edit) -> List<Text> {
  available = @entitled(file).filter(name => @capacity(name) > 0)
  if available.is_empty() { @entitled(file) } else { available }
}

pub fn World.allowances(self, limits: Limits) -> Map<Text, Int> {
  Map.of(@reviewers, member => {
    (member.name, if member.capacity == 0 { limits.max_lines } else { member.capacity })
  })
}

// This file, and all that it depends on, directly or not.
fn World.reach(self, path: Str) -> Set<Text> {
  var found = Set<Text>(), waiting: List<Text> = [path]
  while waiting.pop() is some(next) {
    if found.add(next) { waiting.extend(@file(next).depends_on) }
  }

  found
}

pub fn World.is_inseparable(self, paths: [Text]) -> Bool {
  paths.all(path => @reach(path).has_all(Set.of(paths)))
}

// The files that this one depends on and that depend on it, and the file itself.
pub fn World.cycle_of(self, path: Str) -> List<Text> {
  @reach(path).keys().filter(other => @reach(other).has(path))
}

pub fn lines_for(name: Str, reviews: [ReviewEntry]) -> Int {
  reviews
    .flat_map(review => review.files)
    .filter(file => file.approver == name)
    .sum(file => file.lines)
}

pub fn shares_in(files: [FileEntry]) -> Map<Text, Int> {
  var shares = Map<Text, Int>()
  for file in files { shares.get_or_insert(file.approver, 0) += file.lines }
  shares
}

pub fn excess_of(shares: Map<Text, Int>, rooms: Map<Text, Int>) -> Int {
  shares.map((name, share) => max(share - rooms[name], 0)).sum()
}

// Tries every way to add these files to `shares`, for one that's good enough. More files never make
// a bad way good, so it leaves one as soon as it's bad.
pub fn World.has_way(self, files: [FileEntry], is_good_enough: fn(Map<Text, Int>) -> Bool) -> Bool {
  var ways: List<(Size, Map<Text, Int>)> = [(0, Map())]
  while ways.pop() is some((done, shares)) {
    if not is_good_enough(shares) { continue }
    file = files.get(done) else return true
    for name in @candidates(@file(file.path)) {
      var next = copy shares
      next.get_or_insert(name, 0) += file.lines
      ways.push((done + 1, next))
    }
  }

  false
}

fn has_too_many_files(files: [FileEntry], limits: Limits) -> Bool {
  limits.max_files is some(most) and files.size > most
}

pub fn is_too_large(files: [FileEntry], limits: Limits) -> Bool {
  files.sum(file => file.lines) > limits.max_lines or has_too_many_files(files, limits)
}

pub fn may_be_one_review(files: [FileEntry], limits: Limits) -> Bool {
  not is_too_large(files, limits) and shares_in(files).size <= limits.max_approvers
}

pub data Wish { kind: PartedKind, path: Text, paths: List<Text> }

pub fn World.wishes(self, by_folder: Bool) -> List<Wish> {
  pairs = @files.sorted_by(file => file.path[..]).filter_map(file => {
    Wish { kind: :file, path: file.path, paths: [file.path, try file.goes_with] }
  })

  if not by_folder { return pairs }

  pairs
    + @files
      .group_by(file => "./{file.path}".cut_last('/').0.replace("./", ""))
      .map((path, files) => Wish { kind: :folder, path, paths: files.map(file => file.path) })
      .sorted_by(wish => (wish.paths.sum(path => @file(path).lines), wish.path[..]))
}

// Files have to share a review just as they would if they depended on each other.
pub fn World.tied(self, paths: [Text]) -> World {
  var world = copy self
  for edit file in world.files {
    if paths.has(file.path) { file.depends_on.extend(paths) }
  }

  world
}

pub fn World.reason_to_refuse(self, files: [FileEntry], limits: Limits) -> Reason? {
  rooms = @allowances(limits)
  if is_too_large(files, limits) { return :size }
  if not @has_way(files, shares => excess_of(shares, rooms) == 0) { return :capacity }

  has_team = @has_way(files, shares => {
    excess_of(shares, rooms) == 0 and shares.size <= limits.max_approvers
  })

  if has_team { none } else { :approvers }
}

// A file can only move along with whatever it needs from its own review.
pub fn World.piece_for(self, file: FileEntry, review: ReviewEntry) -> List<FileEntry> {
  needed = @reach(file.path)
  review.files.filter(other => needed.has(other.path))
}

// Someone who's idle could take any piece of their own, if need be by being overloaded.
pub fn World.own_room(self, name: Str, limits: Limits, before: [ReviewEntry]) -> Int {
  load = lines_for(name, before)
  if load == 0 { Int.max_value() } else { max(@allowances(limits)[name] - load, 0) }
}

pub fn World.free_lines(self, name: Str, before: [ReviewEntry]) -> Int {
  @capacity(name) - lines_for(name, before)
}

// Those who may approve all of these files, and have none of them.
pub fn World.colleagues_for(self, files: [FileEntry]) -> List<Text> {
  @reviewers.map(member => member.name).filter(name => {
    files.all(file => file.approver != name and @entitled(@file(file.path)).has(name))
  })
}

pub fn World.has_free_colleague(self, files: [FileEntry], before: [ReviewEntry]) -> Bool {
  @colleagues_for(files).any(name => 0 < files.sum(file => file.lines) <= @free_lines(name, before))
}
