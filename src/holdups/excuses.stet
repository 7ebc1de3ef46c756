// An owner isn't to blame for a wait if one colleague could have taken all of that work in the
// round that had no room. The excuses for a round have to hold all at once, so this hands the work
// out as if it were moving it.
import ../change { FileId, Person }
import ../groups { GroupId }
import ../loads { Duty }
import ../plan { ReviewId, Round }
import ./rivals
import ./routes { Ready, Routes }
import ./seats
import ../shares
import ./waits { Wait }

type CaseId = Size  // a position in Excuses.cases

// A wait, and the search for a colleague to excuse it.
data Case {
  wait: Wait,
  candidates: List<Person> = [],
  colleague: Person? = none,

  // Handing its files over changes who needs a seat on these reviews. That's those that the files
  // would join, even if it's another wait that would bring them.
  hosts: Set<ReviewId> = Set(),
}

// The excuses that have been found for one round.
pub type Excuses {
  routes: read Routes,
  loads: read Map<Duty, Int>,
  round: Round,
  cases: List<Case> = [],

  // To count a review's seats, it needs the waits that would join it, and who'd have each file.
  guests: Map<ReviewId, List<CaseId>> = Map(),
  case_of: Map<FileId, CaseId> = Map(),

  // To tell a colleague's room, it needs the waits that they've been given, and their lines beyond
  // the plan's. Those are the lines of these waits, and of their own files that would go along.
  taken: Map<Person, Set<CaseId>> = Map(),
  extra_lines: Map<Person, Int> = Map(),
}

pub fn Excuses.new(routes: Routes, loads: Map<Duty, Int>, round: Round) -> Excuses {
  Excuses { routes, loads, round }
}

// Looks for colleagues for these waits, and returns the owners and reviews of those for which it
// found none. A wait that an earlier call excused may get another colleague, but stays excused.
pub fn Excuses.unexcused(edit self, take new_waits: List<Wait>) -> List<(Person, ReviewId)> {
  @carry(new_waits)
  ids = @open_cases(new_waits)
  for id in ids { @cases[id].candidates = @candidates_for(@cases[id].wait) }

  var left = List<(Person, ReviewId)>()
  order = ids.sorted_by(id => {
    (@cases[id].candidates.size, @cases[id].wait.lines, @cases[id].wait.owner)
  })

  for id in order {
    var asked = Set<Person>()
    if not @excuse(id, edit asked) { left.append(@cases[id].wait.delays()) }
  }

  left
}

// If waiting work needs someone else's file, that takes up their room before any excuse can. It
// does so once, however many waits need it.
fn Excuses.carry(edit self, new_waits: [Wait]) {
  var most = Map<Person, Int>(), files = Set<FileId>()
  for wait in new_waits {
    for person, lines in wait.carried_lines { most.get_or_insert(person, 0) += lines }
    files.extend(wait.carried_files)
  }

  for person, lines in shares.of_files(@routes.plan, files.keys()) {
    @extra_lines.get_or_insert(person, 0) += min(lines, most[person])
  }
}

fn Excuses.open_cases(edit self, take new_waits: List<Wait>) -> List<CaseId> {
  ids = List.filled_by(new_waits.size, at => CaseId(@cases.size + at))
  for wait in take new_waits {
    for file in wait.own_files { @case_of[file] = @cases.size }
    @cases.push(Case { wait })
  }

  for id in ids {
    for host, joining in copy @cases[id].wait.joins {
      @guests.get_or_insert(host, []).push(id)
      for file in joining { @cases[@case_of.get(file) else continue].hosts.add(host) }
    }
  }

  ids
}

fn Excuses.candidates_for(self, wait: Wait) -> List<Person> {
  files = @routes.plan.change.files
  files[wait.own_files.key_at(0)].entitled().filter(person => {
    person != wait.owner
      and wait.lines <= @free_lines(person) + @lines_taken_by(person)
      and wait.own_files.all(file => files[file].entitled().has(person))
  })
}

// Another colleague may be found for these, so they don't rule anyone out.
fn Excuses.lines_taken_by(self, person: Person) -> Int {
  (@taken.get(person) else return 0).keys().sum(id => @cases[id].wait.lines)
}

// It goes by capacity and not by allowance, since someone with no capacity has no room.
fn Excuses.free_lines(self, person: Person) -> Int {
  load = (@loads.get((@round, person)) else 0) + (@extra_lines.get(person) else 0)
  @routes.plan.change.reviewers[person].capacity - load
}

// Finds a colleague for this wait, if need be by passing one of theirs on to someone else. Each is
// `asked` to do that only once. If it finds none, nothing has changed.
fn Excuses.excuse(edit self, id: CaseId, edit asked: Set<Person>) -> Bool {
  candidates = copy @cases[id].candidates
  for person in candidates {
    if @try_to_give(id, person) { return true }
  }

  for person in candidates {
    if not asked.add(person) { continue }
    for other in @taken.get(person)?.keys() else continue {
      @take_back(other)
      if @try_to_give(id, person) {
        if @excuse(other, edit asked) { return true }
        @take_back(id)
      }

      @give(other, person)
    }
  }

  false
}

fn Excuses.try_to_give(edit self, id: CaseId, person: Person) -> Bool {
  @give(id, person)
  fits = @has_room(person) and @cases[id].hosts.all(host => @has_seats(host))
  if not fits { @take_back(id) }
  fits
}

fn Excuses.give(edit self, id: CaseId, person: Person) {
  @cases[id].colleague = person
  @extra_lines.get_or_insert(person, 0) += @cases[id].wait.lines
  @taken.get_or_insert(person, Set()).add(id)
}

fn Excuses.take_back(edit self, id: CaseId) {
  person = @cases[id].colleague.take() else panic("the wait has a colleague")
  @extra_lines[person] -= @cases[id].wait.lines
  _ = @taken[person].swap_remove(id)
}

// Whether a colleague has room for the waits that they've been given. If those want the same
// review, they need room for only as much as could have gone together.
fn Excuses.has_room(self, person: Person) -> Bool {
  free = @free_lines(person)
  if free >= 0 { return true }

  guests = @taken[person].keys().filter(id => not @cases[id].wait.joins.is_empty())
  if guests.size < 2 { return false }

  var by_group = Map<GroupId, Int>()
  for each in guests.flat_map(id => @cases[id].wait.work) {
    by_group.get_or_insert(each.group, 0) += each.lines
  }

  together = rivals.most_at_once(@routes, by_group.map((group, lines) => Ready { group, lines }))
  together <= free + guests.sum(id => @cases[id].wait.lines)
}

// Whether the colleagues have seats for whatever their owners could have brought to this review.
// Work that it has no space, place or seat for anyway is waiting for that limit, and not for them.
fn Excuses.has_seats(self, host: ReviewId) -> Bool {
  plan = @routes.plan
  guests = @guests[host].filter(id => @cases[id].colleague is not none)
  var people = Set.of(@routes.reviews[host].approvers)
  people.extend(guests.flat_map(id => @cases[id].wait.joins[host]).map(file => @approver_of(file)))
  if people.size <= plan.limits.max_approvers { return true }

  joining = guests
    .flat_map(id => @cases[id].wait.work.map(each => each.group))
    .filter(group => @routes.of_group[group] == :join(host))
  not seats.may_run_out(@routes, host, joining, file => @approver_of(file))
}

fn Excuses.approver_of(self, file: FileId) -> Person {
  @colleague_for(file) else @routes.plan.placements[file].approver
}

fn Excuses.colleague_for(self, file: FileId) -> Person? { @cases[try @case_of.get(file)].colleague }
