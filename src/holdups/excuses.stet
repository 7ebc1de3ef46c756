// An owner isn't to blame for a wait if one colleague could have taken all of that work in the
// round that had no room. The excuses for a round have to hold all at once, so this hands the work
// out as if it were moving it.
import ../change { FileId, Person }
import ../groups { GroupId }
import ../loads { Duty }
import ./places { Ready }
import ../plan { Plan, ReviewId, Round }
import ./routes { Routes }
import ./waits { Part, Wait }

type WaitId = Size  // a position in one round's list of waits

// Each owner and review that has work that waits for them, with no colleague to excuse it.
pub fn delays(plan: Plan, all_loads: Map<Duty, Int>) -> Set<(Person, ReviewId)> {
  routes = Routes.of(plan)
  by_round = waits.find(routes, all_loads).group_by(wait => wait.round)
  by_last_round = waits.parts(routes).group_by(part => part.last_round)

  // A part needs no more excuses once its review is listed. That's usually in the latest rounds.
  var found = Set<(Person, ReviewId)>(), parts = List<Part>()
  for round in reverse 0..(plan.reviews.map(review => review.round).max() else 0) {
    parts.extend(by_last_round.get(round) else [])
    parts.retain(part => {
      part.first_round <= round and not found.has((part.owner, routes.review_of(part.group)))
    })

    var all_waits: List<Wait> = copy by_round.get(round) else []
    all_waits.append(parts.filter_map(part => part.wait_in(round, routes, all_loads)))

    // Work that's in the very next round has first call on the colleagues.
    var search = Search.new(routes, all_loads, round, all_waits)
    for are_parts in [false, true] {
      ids = List
        .filled_by(all_waits.size, id => WaitId(id))
        .filter(id => all_waits[id].is_part == are_parts)
      for id in search.unexcused(ids) {
        found.extend(all_waits[id].reviews.map(review => (all_waits[id].owner, review)))
      }
    }
  }

  found
}

type Search {
  routes: read Routes,
  loads: read Map<Duty, Int>,
  round: Round,
  waits: [Wait],
  candidates: List<List<Person>>,  // indexed by WaitId, as are the next three
  colleagues: List<Person?>,
  files: List<List<FileId>>,   // those that a colleague would take over
  hosts: List<Set<ReviewId>>,  // the reviews that its files would join, or be brought along to
  wait_of: Map<FileId, WaitId>,
  guests: Map<ReviewId, List<WaitId>>,  // the waits whose work would have to join each review
  taken: Map<Person, Set<WaitId>> = Map(),
  extra_lines: Map<Person, Int> = Map(),
}

fn Search.new(routes: Routes, loads: Map<Duty, Int>, round: Round, waits: [Wait]) -> Search {
  var by_review = Map<(ReviewId, Person), WaitId>()
  for id, wait in waits {
    if wait.is_part { continue }
    for review in wait.reviews { by_review[(review, wait.owner)] = id }
  }

  var wait_of = Map<FileId, WaitId>(), files = List.filled(waits.size, List<FileId>())
  for id, wait in waits {
    for file in wait.files {
      placement = routes.plan.placements[file]
      own: WaitId? = if placement.approver == wait.owner { id } else { none }
      wait_of[file] = own else by_review.get((placement.review, placement.approver)) else continue
    }
  }

  for file, id in wait_of { files[id].push(file) }

  var hosts = List.filled(waits.size, Set<ReviewId>()), guests = Map<ReviewId, List<WaitId>>()
  for id, wait in waits {
    for host, joining in wait.joins {
      guests.get_or_insert(host, []).push(id)
      for file in joining { hosts[wait_of.get(file) else continue].add(host) }
    }
  }

  candidates = List.filled(waits.size, List<Person>())
  colleagues = List<Person?>.filled(waits.size, none)
  Search { routes, loads, round, waits, candidates, colleagues, files, hosts, wait_of, guests }
}

// Looks for colleagues for these waits, and returns those for which it found none.
fn Search.unexcused(edit self, ids: [WaitId]) -> List<WaitId> {
  @carry(ids)
  for id in ids { @candidates[id] = @candidates_for(id) }

  var left = List<WaitId>()
  order = ids.sorted_by(id => (@candidates[id].size, @waits[id].lines, @waits[id].owner))
  for id in order {
    var asked = Set<Person>()
    if not @excuse(id, edit asked) { left.push(id) }
  }

  left
}

// If waiting work needs someone else's file, that takes up their room before any excuse can. It
// does so once, however many waits need it.
fn Search.carry(edit self, ids: [WaitId]) {
  plan = @routes.plan
  var most = Map<Person, Int>(), files = Set<FileId>()
  for id in ids {
    wait = @waits[id]
    for person, lines in wait.carried { most.get_or_insert(person, 0) += lines }
    files.extend(wait.files.filter(file => plan.placements[file].approver != wait.owner))
  }

  for person, lines in waits.shares_of(plan, files.keys()) {
    @extra_lines.get_or_insert(person, 0) += min(lines, most[person])
  }
}

fn Search.candidates_for(self, id: WaitId) -> List<Person> {
  all_files = @routes.plan.change.files
  all_files[@files[id][0]].entitled().filter(person => {
    person != @waits[id].owner
      and @waits[id].lines <= @free_lines(person) + @lines_taken_by(person)
      and @files[id].all(file => all_files[file].entitled().has(person))
  })
}

// Another colleague may be found for these, so they don't rule anyone out.
fn Search.lines_taken_by(self, person: Person) -> Int {
  (@taken.get(person) else return 0).keys().sum(id => @waits[id].lines)
}

// It goes by capacity and not by allowance, since someone with no capacity has no room.
fn Search.free_lines(self, person: Person) -> Int {
  load = (@loads.get((@round, person)) else 0) + (@extra_lines.get(person) else 0)
  @routes.plan.change.reviewers[person].capacity - load
}

// Finds a colleague for this wait, if need be by passing one of theirs on to someone else. Each is
// `asked` to do that only once. If it finds none, nothing has changed.
fn Search.excuse(edit self, id: WaitId, edit asked: Set<Person>) -> Bool {
  candidates = copy @candidates[id]
  for person in candidates {
    if @try_to_give(id, person) { return true }
  }

  for person in candidates {
    if not asked.add(person) { continue }
    for other in @taken.get(person)?.keys() else continue {
      @take_back(other)
      if @try_to_give(id, person) {
        if @excuse(other, edit asked) { return true }
        @take_back(id)
      }

      @give(other, person)
    }
  }

  false
}

fn Search.try_to_give(edit self, id: WaitId, person: Person) -> Bool {
  @give(id, person)
  fits = @has_room(person) and @hosts[id].all(host => @has_seats(host))
  if not fits { @take_back(id) }
  fits
}

fn Search.give(edit self, id: WaitId, person: Person) {
  @colleagues[id] = person
  @extra_lines.get_or_insert(person, 0) += @waits[id].lines
  @taken.get_or_insert(person, Set()).add(id)
}

fn Search.take_back(edit self, id: WaitId) {
  person = @colleagues[id].take() else panic("the wait has a colleague")
  @extra_lines[person] -= @waits[id].lines
  _ = @taken[person].swap_remove(id)
}

// Whether a colleague has room for the waits that they've been given. If those want the same
// review, they need room for only as much as could have gone together.
fn Search.has_room(self, person: Person) -> Bool {
  free = @free_lines(person)
  if free >= 0 { return true }

  guests = @taken[person].keys().filter(id => not @waits[id].joins.is_empty())
  if guests.size < 2 { return false }

  var shares = Map<GroupId, Int>()
  for each in guests.flat_map(id => @waits[id].work) {
    shares.get_or_insert(each.group, 0) += each.lines
  }

  together = places.most_lines(@routes, shares.map((group, lines) => Ready { group, lines }))
  together <= free + guests.sum(id => @waits[id].lines)
}

// Whether the colleagues have seats for whatever their owners could have brought to this review.
// Work that it has no space, place or seat for anyway is waiting for that limit, and not for them.
fn Search.has_seats(self, host: ReviewId) -> Bool {
  plan = @routes.plan
  guests = @guests[host].filter(id => @colleagues[id] is not none)
  var people = copy @routes.reviews[host].approvers
  people.extend(guests.flat_map(id => @waits[id].joins[host]).map(file => @approver_of(file)))
  if people.size <= plan.limits.max_approvers { return true }

  joining = guests
    .flat_map(id => @waits[id].work.map(each => each.group))
    .filter(group => @routes.of_group[group] == :join(host))
  not places.may_lack_seats(@routes, host, joining, file => @approver_of(file))
}

fn Search.approver_of(self, file: FileId) -> Person {
  @colleague_for(file) else @routes.plan.placements[file].approver
}

fn Search.colleague_for(self, file: FileId) -> Person? { @colleagues[try @wait_of.get(file)] }
