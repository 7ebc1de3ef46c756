// Decides which wishes are granted. It does so before anything is placed, so the planner can move
// the files that are kept together as one group, just as it does a cycle.
import graph
import ./change { Change, FileId, Person }
import ./groups { Bundle, Group }
import ./staffing { Staffing }
import ./wishes { Wish }

pub type Reason = size | capacity | approvers

// `lines` and `files` count all that the wish gathered.
pub data Refusal { reason: Reason, lines: Int, files: Int }

pub data Decision { wish: Wish, refusal: Refusal? = none }

pub fn decide(staffing: Staffing, all_wishes: [Wish]) -> List<Decision> {
  claim result.map(decision => decision.wish) == all_wishes

  if all_wishes.is_empty() { return [] }

  var judge = Judge.of(staffing), decisions = List<Decision>()
  for wish in all_wishes {
    decisions.push(Decision { wish, refusal: judge.rule_on(wish.files) })
  }

  decisions
}

// The files of each wish that was granted.
pub fn granted(decisions: [Decision]) -> List<Bundle> {
  decisions.filter(decision => decision.refusal is none).map(decision => decision.wish.files)
}

// Those of these bundles that can be kept together, if they're decided in turn as wishes are.
pub fn allowed(staffing: Staffing, bundles: [Bundle]) -> List<Bundle> {
  var judge = Judge.of(staffing), kept = List<Bundle>()
  for bundle in bundles {
    if judge.rule_on(bundle) is none { kept.push(bundle) }
  }

  kept
}

const max_remembered = 1_000

// Rules on one bundle after another. A sweep may have hundreds of wishes that are refused alike,
// each after a long search. So files with the same lines and possible approvers are of one kind,
// and a refusal is remembered by its kinds.
type Judge {
  staffing: read Staffing,
  ties: Ties,
  kinds: List<Int>,
  refused: Map<List<Int>, Reason> = Map(),
}

fn Judge.of(staffing: Staffing) -> Judge {
  var known = Map<(Int, List<Person>), Int>(), kinds = List<Int>()
  for id, file in staffing.change.files {
    kinds.push(known.get_or_insert((file.lines, file.entitled()), id))
  }

  Judge { staffing, ties: Ties.of(staffing.change), kinds }
}

// Returns none if these files may be kept together, and they then are for every later ruling.
fn Judge.rule_on(edit self, bundle: Bundle) -> Refusal? {
  if @ties.are_together(bundle) { return none }

  files = @ties.gather(bundle)
  group = Group { files, lines: files.sum(file => @staffing.change.files[file].lines) }
  if @reason_to_refuse(group) is some(reason) {
    return Refusal { reason, lines: group.lines, files: files.size }
  }

  @ties.join(files)
  none
}

fn Judge.reason_to_refuse(edit self, group: Group) -> Reason? {
  if not @staffing.limits.allow_size(group.size()) { return :size }

  kinds = group.files.map(file => @kinds[file])
  if @refused.get(kinds) is some(reason) { return reason }

  // The planner can repeat this search, so whatever is granted has a way to be shared.
  task = @staffing.task_for(group, :quick)
  if task.keeps(@staffing.limits) { return none }

  reason: Reason = if task.excess > 0 { :capacity } else { :approvers }
  if @refused.size == max_remembered { @refused.clear() }
  @refused[kinds] = reason
  reason
}

// Which files have to share a review so far. Each such set is known by one of its files, its
// leader. The other lists are indexed by leader, and `needs` and `needed_by` hold any of a set's
// files.
type Ties {
  leaders: List<FileId>,
  members: List<List<FileId>>,
  needs: List<List<FileId>>,
  needed_by: List<List<FileId>>,
}

fn Ties.of(change: Change) -> Ties {
  none_yet = List.filled(change.files.size, List<FileId>())
  var ties = Ties {
    leaders: List.filled(change.files.size, 0),
    members: none_yet,
    needs: none_yet,
    needed_by: none_yet,
  }

  cycles = groups.groups_of(change, [])
  for group in cycles {
    leader = group.files[0]
    for file in group.files { ties.leaders[file] = leader }
    ties.members[leader] = group.files
    ties.needs[leader] = group.needs.map(id => cycles[id].files[0])
    ties.needed_by[leader] = group.needed_by.map(id => cycles[id].files[0])
  }

  ties
}

fn Ties.are_together(self, files: [FileId]) -> Bool {
  files.all(file => @leaders[file] == @leaders[files[0]])
}

// All that would have to share a review with these files, in ascending order. That's whatever both
// needs one of them and is needed by one.
fn Ties.gather(self, files: [FileId]) -> List<FileId> {
  starts = files.map(file => @leaders[file])
  needed = graph.reachable(starts, leader => @needs[leader].map(file => @leaders[file]))
  graph
    .reachable(starts, leader => {
      @needed_by[leader].map(file => @leaders[file]).filter(other => needed.has(other))
    })
    .keys()
    .flat_map(leader => @members[leader])
    .sorted()
}

// Makes one set of the files that were gathered.
fn Ties.join(edit self, files: [FileId]) {
  leader = files[0]
  former = files.filter(file => @leaders[file] == file)
  for file in files { @leaders[file] = leader }
  @members[leader] = files
  @needs[leader] = former.flat_map(each => @needs[each])
  @needed_by[leader] = former.flat_map(each => @needed_by[each])
}
