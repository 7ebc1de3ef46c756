// How many lines each person has in each round, and when that may be more than they have free.
import ./change { Change, File, FileId, Limits, Person }
import ./dependencies { are_inseparable }
import ./plan { Round }

// Who reviews a file, and when. A list of these is indexed by FileId.
pub type Duty = (Round, Person)

// The lines of all the files that this person has in this round.
pub spec fn load_of(files: [File], duties: [Duty], duty: Duty) -> Int {
  range_list(0, files.size).sum(id => if duties.get(id) == duty { files[id].lines } else { 0 })
}

// Whether `loads` has an entry for each person in each round in which they have a file, and it's
// right.
pub spec fn are_totals(files: [File], duties: [Duty], loads: Map<Duty, Int>) -> Bool {
  every duty: Duty {
    loads.has(duty) == duties.has(duty) and (loads.get(duty) else 0) == load_of(files, duties, duty)
  }
}

pub fn add_up(files: [File], duties: [Duty]) -> Map<Duty, Int> {
  require duties.size == files.size
  claim are_totals(files, duties, result)

  var loads = Map<Duty, Int>()
  for done, file in files {
    invariant every duty: Duty { loads.has(duty) == duties[..done].has(duty) }
    invariant every duty: Duty {
      (loads.get(duty) else 0)
        == range_list(0, done).sum(id => if duties.get(id) == duty { files[id].lines } else { 0 })
    }

    loads.get_or_insert(duties[done], 0) += file.lines
  }

  loads
}

spec fn capacity_of(change: Change, person: Person) -> Int {
  change.reviewers.get(person)?.capacity else 0
}

// Whether this file has lines, and its approver has more lines in its round than their capacity.
// Someone with no capacity may have one review's worth.
spec fn is_in_overload(change: Change, limits: Limits, duties: [Duty], id: FileId) -> Bool {
  duty = duties.get(id) else return false
  capacity = capacity_of(change, duty.1)
  (change.files.get(id)?.lines else 0) > 0
    and load_of(change.files, duties, duty) > if capacity > 0 { capacity } else { limits.max_lines }
}

spec fn is_in_cycle(files: [File], id: FileId) -> Bool {
  any other in 0..files.size { other != id and are_inseparable(files, id, other) }
}

// Nobody who may approve this file has more capacity than its approver.
spec fn has_roomiest_approver(change: Change, file: File, approver: Person) -> Bool {
  every owner in file.owners {
    owner == file.author or capacity_of(change, owner) <= capacity_of(change, approver)
  }
}

// Whoever is overloaded in a round has lines in only one file, or in only one cycle.
pub spec fn overloads_are_indivisible(change: Change, limits: Limits, duties: [Duty]) -> Bool {
  every a, duty in duties {
    every b, other_duty in duties {
      if duty == other_duty
          and is_in_overload(change, limits, duties, a)
          and is_in_overload(change, limits, duties, b) {
        are_inseparable(change.files, a, b)
      }
    }
  }
}

// A file only goes to someone with no capacity, or overloads someone by itself, if nobody else who
// may approve it has more capacity. Whether a cycle could have been shared better is only tested.
pub spec fn overloads_are_a_last_resort(change: Change, limits: Limits, duties: [Duty]) -> Bool {
  duties.size == change.files.size and every id, file in change.files {
    if capacity_of(change, duties[id].1) == 0
        or (is_in_overload(change, limits, duties, id) and not is_in_cycle(change.files, id)) {
      has_roomiest_approver(change, file, duties[id].1)
    }
  }
}

// `leaders` is from dependencies.leaders.
pub fn bury_nobody(change: Change, limits: Limits, duties: [Duty], leaders: [FileId]) -> Bool {
  require duties.size == change.files.size
  proved require dependencies.are_leaders(change.files, leaders)
  claim if result { overloads_are_indivisible(change, limits, duties) }
  claim if result { overloads_are_a_last_resort(change, limits, duties) }

  loads = add_up(change.files, duties)
  var pieces = Map<Duty, FileId>()  // the leader of the one piece of work that overloads them
  for done, file in change.files {
    invariant every id in 0..done {
      if is_in_overload(change, limits, duties, id) { pieces.get(duties[id]) == leaders[id] }
    }

    invariant every id in 0..done {
      if capacity_of(change, duties[id].1) == 0
          or (is_in_overload(change, limits, duties, id) and not is_in_cycle(change.files, id)) {
        has_roomiest_approver(change, change.files[id], duties[id].1)
      }
    }

    duty = duties[done]
    reviewer = change.reviewers[duty.1]
    overloads = file.lines > 0 and loads[duty] > reviewer.allowance(limits)
    if overloads and pieces.get_or_insert(duty, leaders[done]) != leaders[done] { return false }

    is_last_resort =
      reviewer.capacity == 0 or (overloads and not shares_leader(change.files, leaders, done))
    if is_last_resort and has_roomier_owner(change, file, duty.1) { return false }
  }

  true
}

fn shares_leader(files: [File], leaders: [FileId], id: FileId) -> Bool {
  proved require dependencies.are_leaders(files, leaders)
  claim if result { is_in_cycle(files, id) }

  files[id].depends_on.any(needed => needed != id and leaders[needed] == leaders[id])
}

fn has_roomier_owner(change: Change, file: File, approver: Person) -> Bool {
  claim result != has_roomiest_approver(change, file, approver)

  capacity = change.reviewers[approver].capacity
  file.entitled().any(owner => change.reviewers[owner].capacity > capacity)
}
