// How many lines each person has in each round, and when that may be more than they have free.
import ./change { Change, File, FileId, Limits, Person }
import ./dependencies { are_inseparable }
import ./plan { Round }

// Who reviews a file, and when. A list of these is indexed by FileId.
pub type Duty = (Round, Person)

// The lines of all the files that this person has in this round.
pub spec fn load_of(files: [File], duties: [Duty], duty: Duty) -> Int {
  range_list(0, files.size).sum(id => if duties.get(id) == duty { files[id].lines } else { 0 })
}

// Whether `loads` has an entry for each person in each round in which they have a file, and it's
// right.
pub spec fn are_totals(files: [File], duties: [Duty], loads: Map<Duty, Int>) -> Bool {
  every duty: Duty {
    loads.has(duty) == duties.has(duty) and (loads.get(duty) else 0) == load_of(files, duties, duty)
  }
}

pub fn add_up(files: [File], duties: [Duty]) -> Map<Duty, Int> {
  require duties.size == files.size
  claim are_totals(files, duties, result)

  var loads = Map<Duty, Int>()
  for done, file in files {
    invariant every duty: Duty { loads.has(duty) == duties[..done].has(duty) }
    invariant every duty: Duty {
      (loads.get(duty) else 0)
        == range_list(0, done).sum(id => if duties.get(id) == duty { files[id].lines } else { 0 })
    }

    loads.get_or_insert(duties[done], 0) += file.lines
  }

  loads
}

spec fn capacity_of(change: Change, person: Person) -> Int {
  change.reviewers.get(person)?.capacity else 0
}

// Whether this file has lines, and its approver has more lines in its round than their capacity.
// Someone with no capacity may have one review's worth.
spec fn is_in_overload(change: Change, limits: Limits, duties: [Duty], id: FileId) -> Bool {
  duty = duties.get(id) else return false
  capacity = capacity_of(change, duty.1)
  (change.files.get(id)?.lines else 0) > 0
    and load_of(change.files, duties, duty) > if capacity > 0 { capacity } else { limits.max_lines }
}

spec fn is_in_cycle(files: [File], id: FileId) -> Bool {
  any other in 0..files.size { other != id and are_inseparable(files, id, other) }
}

// Nobody who may approve this file has any capacity.
spec fn has_no_free_owner(change: Change, file: File) -> Bool {
  every owner in file.owners { owner == file.author or capacity_of(change, owner) == 0 }
}

// This file is too large for everyone who may approve it. Its approver has at least three quarters
// of the capacity of each, and those who have more have other lines in its round.
spec fn may_overload(change: Change, duties: [Duty], file: File, duty: Duty) -> Bool {
  every owner in file.owners {
    if owner != file.author {
      capacity_of(change, owner) < file.lines
        and 4 * capacity_of(change, duty.1) >= 3 * capacity_of(change, owner)
        and (capacity_of(change, owner) <= capacity_of(change, duty.1)
          or load_of(change.files, duties, (duty.0, owner)) > 0)
    }
  }
}

// A file only goes to someone with no capacity if nobody who may approve it has any. If it's in no
// cycle, it only overloads someone as `may_overload` allows.
spec fn is_well_placed(change: Change, limits: Limits, duties: [Duty], id: FileId) -> Bool {
  file = change.files.get(id) else return false
  duty = duties.get(id) else return false
  (capacity_of(change, duty.1) > 0 or has_no_free_owner(change, file))
    and (not is_in_overload(change, limits, duties, id)
      or is_in_cycle(change.files, id)
      or may_overload(change, duties, file, duty))
}

// Whoever is overloaded in a round has lines in only one file, or in only one cycle.
pub spec fn overloads_are_indivisible(change: Change, limits: Limits, duties: [Duty]) -> Bool {
  every a, duty in duties {
    every b, other_duty in duties {
      if duty == other_duty
          and is_in_overload(change, limits, duties, a)
          and is_in_overload(change, limits, duties, b) {
        are_inseparable(change.files, a, b)
      }
    }
  }
}

// Whether a cycle could have been shared better is only tested.
pub spec fn overloads_are_a_last_resort(change: Change, limits: Limits, duties: [Duty]) -> Bool {
  duties.size == change.files.size
    and every id in 0..duties.size { is_well_placed(change, limits, duties, id) }
}

// `leaders` is from dependencies.leaders.
pub fn bury_nobody(change: Change, limits: Limits, duties: [Duty], leaders: [FileId]) -> Bool {
  require duties.size == change.files.size
  proved require dependencies.are_leaders(change.files, leaders)
  claim if result { overloads_are_indivisible(change, limits, duties) }
  claim if result { overloads_are_a_last_resort(change, limits, duties) }

  loads = add_up(change.files, duties)
  var pieces = Map<Duty, FileId>()  // the leader of the one piece of work that overloads them
  for done, file in change.files {
    invariant every id in 0..done {
      if is_in_overload(change, limits, duties, id) { pieces.get(duties[id]) == leaders[id] }
    }

    invariant every id in 0..done { is_well_placed(change, limits, duties, id) }

    duty = duties[done]
    reviewer = change.reviewers[duty.1]
    overloads = file.lines > 0 and loads[duty] > reviewer.allowance(limits)
    if overloads and pieces.get_or_insert(duty, leaders[done]) != leaders[done] { return false }

    if reviewer.capacity == 0 and has_free_owner(change, file) { return false }
    is_alone = overloads and not shares_leader(change.files, leaders, done)
    if is_alone and has_better_owner(change, duties, loads, done) { return false }
  }

  true
}

fn shares_leader(files: [File], leaders: [FileId], id: FileId) -> Bool {
  proved require dependencies.are_leaders(files, leaders)
  claim if result { is_in_cycle(files, id) }

  files[id].depends_on.any(needed => needed != id and leaders[needed] == leaders[id])
}

fn has_free_owner(change: Change, file: File) -> Bool {
  claim result != has_no_free_owner(change, file)

  file.entitled().any(owner => change.reviewers[owner].capacity > 0)
}

fn has_better_owner(change: Change, duties: [Duty], loads: Map<Duty, Int>, id: FileId) -> Bool {
  proved require are_totals(change.files, duties, loads)
  claim result != may_overload(change, duties, change.files[id], duties[id])

  file = change.files[id]
  (round, approver) = duties[id]
  capacity = change.reviewers[approver].capacity
  file.entitled().any(owner => {
    theirs = change.reviewers[owner].capacity
    is_idle = (loads.get((round, owner)) else 0) == 0
    theirs >= file.lines or capacity < theirs - theirs / 4 or (theirs > capacity and is_idle)
  })
}
