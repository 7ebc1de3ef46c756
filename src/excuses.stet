// An owner isn't to blame for a wait if one colleague could have taken all of that work a round
// sooner. The excuses have to hold all at once, so this hands the work out as if it were moving it.
import ./change { FileId, Person }
import ./loads { Duty }
import ./plan { Plan, ReviewId, approvers_of }
import ./waits { Wait }

type WaitId = Size  // a position in the list of waits

// The waits for which no colleague was found.
pub fn unexcused(plan: Plan, all_loads: Map<Duty, Int>, all_waits: [Wait]) -> List<Wait> {
  var search = Search.new(plan, all_loads, all_waits), left = List<Wait>()
  order = List.filled_by(all_waits.size, id => WaitId(id)).sorted_by(id => {
    (search.candidates[id].size, all_waits[id].lines, all_waits[id].owner)
  })

  for id in order {
    var asked = Set<Person>()
    if not search.excuse(id, edit asked) { left.push(all_waits[id]) }
  }

  left
}

type Search {
  plan: read Plan,
  waits: [Wait],
  loads: Map<Duty, Int>,
  candidates: List<List<Person>>,  // indexed by WaitId, as are the next two
  colleagues: List<Person?>,
  hosts: List<Set<ReviewId>>,  // the reviews that its files would join, or be brought along to
  wait_of: Map<FileId, WaitId>,
  guests: Map<ReviewId, List<WaitId>>,  // the waits whose work would have to join each review
  taken: Map<Duty, Set<WaitId>> = Map(),
}

fn Search.new(plan: Plan, take loads: Map<Duty, Int>, waits: [Wait]) -> Search {
  var by_review = Map<(ReviewId, Person), WaitId>()
  for id, wait in waits {
    for review in wait.reviews { by_review[(review, wait.owner)] = id }
  }

  var wait_of = Map<FileId, WaitId>()
  for wait in waits {
    for file in wait.files {
      placement = plan.placements[file]
      if by_review.get((placement.review, placement.approver)) is some(id) { wait_of[file] = id }
    }
  }

  for duty, lines in carried_lines(plan, waits) { loads.get_or_insert(duty, 0) += lines }

  var hosts = List.filled(waits.size, Set<ReviewId>()), guests = Map<ReviewId, List<WaitId>>()
  for id, wait in waits {
    for host, files in wait.joins {
      guests.get_or_insert(host, []).push(id)
      for file in files { hosts[wait_of.get(file) else continue].add(host) }
    }
  }

  files_by_wait = wait_of.keys().group_by(file => wait_of[file])
  candidates = List.filled_by(waits.size, id => {
    files = files_by_wait[id]
    plan.change.files[files[0]].entitled().filter(person => {
      person != waits[id].owner
        and has_room(plan, loads, waits[id], person)
        and files.all(file => plan.change.files[file].entitled().has(person))
    })
  })

  colleagues = List<Person?>.filled(waits.size, none)
  Search { plan, waits, loads, candidates, colleagues, hosts, wait_of, guests }
}

// If waiting work needs someone else's file, that takes up their room before any excuse can. It
// does so once, however many waits need it.
fn carried_lines(plan: Plan, waits: [Wait]) -> Map<Duty, Int> {
  var lines = Map<Duty, Int>(), files = Map<Duty, Set<FileId>>()
  for wait in waits {
    for person, most in wait.carried { lines.get_or_insert((wait.round, person), 0) += most }
    for file in wait.files {
      approver = plan.placements[file].approver
      if approver != wait.owner { files.get_or_insert((wait.round, approver), Set()).add(file) }
    }
  }

  Map.of_pairs(lines.map((duty, most) => {
    (duty, min(most, files[duty].keys().sum(file => plan.change.files[file].lines)))
  }))
}

// It goes by capacity and not by allowance, since someone with no capacity has no room.
fn has_room(plan: Plan, loads: Map<Duty, Int>, wait: Wait, person: Person) -> Bool {
  wait.lines <= plan.change.reviewers[person].capacity - (loads.get((wait.round, person)) else 0)
}

// Finds a colleague for this wait, if need be by passing one of theirs on to someone else. Each is
// `asked` to do that only once. If it finds none, nothing has changed.
fn Search.excuse(edit self, id: WaitId, edit asked: Set<Person>) -> Bool {
  candidates = copy @candidates[id]
  for person in candidates {
    if @try_to_give(id, person) { return true }
  }

  for person in candidates {
    if not asked.add(person) { continue }
    for other in @taken.get((@waits[id].round, person))?.keys() else continue {
      @take_back(other)
      if @try_to_give(id, person) {
        if @excuse(other, edit asked) { return true }
        @take_back(id)
      }

      @give(other, person)
    }
  }

  false
}

fn Search.try_to_give(edit self, id: WaitId, person: Person) -> Bool {
  if not has_room(@plan, @loads, @waits[id], person) { return false }

  @give(id, person)
  fits = @hosts[id].all(host => @keeps_limits(host))
  if not fits { @take_back(id) }
  fits
}

fn Search.give(edit self, id: WaitId, person: Person) {
  duty = (@waits[id].round, person)
  @colleagues[id] = person
  @loads.get_or_insert(duty, 0) += @waits[id].lines
  @taken.get_or_insert(duty, Set()).add(id)
}

fn Search.take_back(edit self, id: WaitId) {
  duty = (@waits[id].round, @colleagues[id].take() else panic("the wait has a colleague"))
  @loads[duty] -= @waits[id].lines
  _ = @taken[duty].swap_remove(id)
}

// Whether the review is within the limits once the work that has colleagues has joined it. If one
// wait's work is more than would fit, the rest is waiting for the size limit and not for its owner.
// So is whatever the limit on files keeps out, however many waits want the same places.
fn Search.keeps_limits(self, host: ReviewId) -> Bool {
  guests = @guests[host].filter(id => @colleagues[id] is not none)
  joining = Set.of(guests.flat_map(id => @waits[id].joins[host])).keys()
  review = @plan.reviews[host]
  lines = (review.files + joining).sum(file => @plan.change.files[file].lines)

  var people = Set.of(approvers_of(review, @plan.placements))
  for file in joining {
    people.add(@colleague_for(file) else @plan.placements[file].approver)
  }

  people.size <= @plan.limits.max_approvers
    and (guests.size == 1 or lines <= @plan.limits.max_lines)
}

fn Search.colleague_for(self, file: FileId) -> Person? { @colleagues[try @wait_of.get(file)] }
