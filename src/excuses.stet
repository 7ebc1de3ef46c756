// An owner isn't to blame for a wait if one colleague could have taken all of that work a round
// sooner. The excuses have to hold all at once, so this hands the work out as if it were moving it.
import ./change { FileId, Person }
import ./groups { GroupId }
import ./loads { Duty }
import ./places { Ready }
import ./plan { Plan, ReviewId }
import ./routes { Routes }
import ./waits { Wait }

type WaitId = Size  // a position in the list of waits

// The waits for which no colleague was found.
pub fn unexcused(routes: Routes, all_loads: Map<Duty, Int>, all_waits: [Wait]) -> List<Wait> {
  var search = Search.new(routes, all_loads, all_waits), left = List<Wait>()
  order = List.filled_by(all_waits.size, id => WaitId(id)).sorted_by(id => {
    (search.candidates[id].size, all_waits[id].lines, all_waits[id].owner)
  })

  for id in order {
    var asked = Set<Person>()
    if not search.excuse(id, edit asked) { left.push(all_waits[id]) }
  }

  left
}

type Search {
  routes: read Routes,
  waits: [Wait],
  loads: Map<Duty, Int>,
  candidates: List<List<Person>>,  // indexed by WaitId, as are the next two
  colleagues: List<Person?>,
  hosts: List<Set<ReviewId>>,  // the reviews that its files would join, or be brought along to
  wait_of: Map<FileId, WaitId>,
  guests: Map<ReviewId, List<WaitId>>,  // the waits whose work would have to join each review
  taken: Map<Duty, Set<WaitId>> = Map(),
}

fn Search.new(routes: Routes, take loads: Map<Duty, Int>, waits: [Wait]) -> Search {
  plan = routes.plan
  var by_review = Map<(ReviewId, Person), WaitId>()
  for id, wait in waits {
    for review in wait.reviews { by_review[(review, wait.owner)] = id }
  }

  var wait_of = Map<FileId, WaitId>()
  for wait in waits {
    for file in wait.files {
      placement = plan.placements[file]
      if by_review.get((placement.review, placement.approver)) is some(id) { wait_of[file] = id }
    }
  }

  for duty, lines in carried_lines(plan, waits) { loads.get_or_insert(duty, 0) += lines }

  var hosts = List.filled(waits.size, Set<ReviewId>()), guests = Map<ReviewId, List<WaitId>>()
  for id, wait in waits {
    for host, files in wait.joins {
      guests.get_or_insert(host, []).push(id)
      for file in files { hosts[wait_of.get(file) else continue].add(host) }
    }
  }

  files_by_wait = wait_of.keys().group_by(file => wait_of[file])
  candidates = List.filled_by(waits.size, id => {
    files = files_by_wait[id]
    plan.change.files[files[0]].entitled().filter(person => {
      person != waits[id].owner
        and waits[id].lines <= free_lines(plan, loads, (waits[id].round, person))
        and files.all(file => plan.change.files[file].entitled().has(person))
    })
  })

  colleagues = List<Person?>.filled(waits.size, none)
  Search { routes, waits, loads, candidates, colleagues, hosts, wait_of, guests }
}

// If waiting work needs someone else's file, that takes up their room before any excuse can. It
// does so once, however many waits need it.
fn carried_lines(plan: Plan, waits: [Wait]) -> Map<Duty, Int> {
  var lines = Map<Duty, Int>(), files = Map<Duty, Set<FileId>>()
  for wait in waits {
    for person, most in wait.carried { lines.get_or_insert((wait.round, person), 0) += most }
    for file in wait.files {
      approver = plan.placements[file].approver
      if approver != wait.owner { files.get_or_insert((wait.round, approver), Set()).add(file) }
    }
  }

  Map.of_pairs(lines.map((duty, most) => {
    (duty, min(most, files[duty].keys().sum(file => plan.change.files[file].lines)))
  }))
}

// It goes by capacity and not by allowance, since someone with no capacity has no room.
fn free_lines(plan: Plan, loads: Map<Duty, Int>, duty: Duty) -> Int {
  plan.change.reviewers[duty.1].capacity - (loads.get(duty) else 0)
}

// Finds a colleague for this wait, if need be by passing one of theirs on to someone else. Each is
// `asked` to do that only once. If it finds none, nothing has changed.
fn Search.excuse(edit self, id: WaitId, edit asked: Set<Person>) -> Bool {
  candidates = copy @candidates[id]
  for person in candidates {
    if @try_to_give(id, person) { return true }
  }

  for person in candidates {
    if not asked.add(person) { continue }
    for other in @taken.get((@waits[id].round, person))?.keys() else continue {
      @take_back(other)
      if @try_to_give(id, person) {
        if @excuse(other, edit asked) { return true }
        @take_back(id)
      }

      @give(other, person)
    }
  }

  false
}

fn Search.try_to_give(edit self, id: WaitId, person: Person) -> Bool {
  @give(id, person)
  fits = @has_room((@waits[id].round, person)) and @hosts[id].all(host => @has_seats(host))
  if not fits { @take_back(id) }
  fits
}

fn Search.give(edit self, id: WaitId, person: Person) {
  duty = (@waits[id].round, person)
  @colleagues[id] = person
  @loads.get_or_insert(duty, 0) += @waits[id].lines
  @taken.get_or_insert(duty, Set()).add(id)
}

fn Search.take_back(edit self, id: WaitId) {
  duty = (@waits[id].round, @colleagues[id].take() else panic("the wait has a colleague"))
  @loads[duty] -= @waits[id].lines
  _ = @taken[duty].swap_remove(id)
}

// Whether a colleague has room for the waits that they've been given. If those want the same
// review, they need room for only as much as could have gone together.
fn Search.has_room(self, duty: Duty) -> Bool {
  free = free_lines(@routes.plan, @loads, duty)
  if free >= 0 { return true }

  guests = @taken[duty].keys().filter(id => not @waits[id].joins.is_empty())
  if guests.size < 2 { return false }

  var shares = Map<GroupId, Int>()
  for each in guests.flat_map(id => @waits[id].work) {
    shares.get_or_insert(each.group, 0) += each.lines
  }

  together = places.most_lines(@routes, shares.map((group, lines) => Ready { group, lines }))
  together <= free + guests.sum(id => @waits[id].lines)
}

// Whether the colleagues have seats for whatever their owners could have brought to this review.
// Work that it has no space, place or seat for anyway is waiting for that limit, and not for them.
fn Search.has_seats(self, host: ReviewId) -> Bool {
  plan = @routes.plan
  guests = @guests[host].filter(id => @colleagues[id] is not none)
  var people = copy @routes.reviews[host].approvers
  people.extend(guests.flat_map(id => @waits[id].joins[host]).map(file => @approver_of(file)))
  if people.size <= plan.limits.max_approvers { return true }

  joining = guests
    .flat_map(id => @waits[id].work.map(each => each.group))
    .filter(group => @routes.of_group[group] == :join(host))
  not places.may_lack_seats(@routes, host, joining, file => @approver_of(file))
}

fn Search.approver_of(self, file: FileId) -> Person {
  @colleague_for(file) else @routes.plan.placements[file].approver
}

fn Search.colleague_for(self, file: FileId) -> Person? { @colleagues[try @wait_of.get(file)] }
