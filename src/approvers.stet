// Picks a few approvers for files that have to stay together.
//
// This is set cover with capacities, which has no fast exact method. The search tries the greedy
// choice first, and backtracks for a bounded number of steps. That settles a few files, and where
// it gives up on a larger cycle, balance.stet and teams.stet take over.
import ./balance
import ./change { Lines, Person }
import ./teams

const max_backtracks = 500

// One file to be approved. Its candidates are in order of preference.
pub data Job { lines: Lines, candidates: List<Person> }

// The lines that each person gets when job n goes to `picks[n]`.
pub fn shares_of(jobs: [Job], picks: [Person]) -> Map<Person, Int> {
  var shares = Map<Person, Int>()
  for at, person in picks { shares.get_or_insert(person, 0) += jobs[at].lines }
  shares
}

// Finds an approver for each job, giving nobody more lines than their `room`, and using at most
// `max_new` people besides those who are `seated` on the review already.
pub fn assign(
  jobs: [Job],
  seated: [Person],
  max_new: Int,
  room: fn(Person) -> Int,
) -> List<Person>? {
  backtrack(jobs, seated, max_new, room) catch _ { none }
}

type GaveUp {}

// Returns none only if there's no way.
fn backtrack(
  jobs: [Job],
  seated: [Person],
  max_new: Int,
  room: fn(Person) -> Int,
) -> List<Person>? {
  require not jobs.is_empty()

  var search = Search.new(jobs, seated, max_new), backtracks = 0
  var untried: List<List<Person>> = [search.choices(room)]
  while search.picks.size < jobs.size {
    if untried[search.picks.size].pop() is some(person) {
      search.pick(person)
      if search.picks.size < jobs.size { untried.push(search.choices(room)) }
    } else {
      if search.picks.is_empty() { return none }
      if backtracks == max_backtracks { fail GaveUp {} }
      backtracks += 1
      _ = untried.pop()
      search.undo()
    }
  }

  search.picks
}

// Picks approvers for a review of these jobs alone. It goes as few lines over people's room as it
// can, and then asks as few people as it can.
pub fn assign_fewest(jobs: [Job], room: fn(Person) -> Int) -> List<Person> {
  picks = assign_least_over(jobs, room)
  if jobs.size == 1 { return picks }

  shares = shares_of(jobs, picks)
  with_fewer_people(jobs, picks, person => max(room(person), shares.get(person) else 0))
}

fn with_fewer_people(
  jobs: [Job],
  take picks: List<Person>,
  room: fn(Person) -> Int,
) -> List<Person> {
  loop {
    fewer = Set.of(picks).size - 1
    better = backtrack(jobs, [], fewer, room) catch _ {
      return teams.smallest(jobs, fewer, room) else picks
    }

    picks = better else return picks
  }
}

// Picks that go as few lines over people's room as it can, however many people that takes.
pub fn assign_least_over(jobs: [Job], room: fn(Person) -> Int) -> List<Person> {
  assign(jobs, [], jobs.size, room) else assign_overloaded(jobs, room)
}

// For jobs that the search couldn't fit: gives each to whoever it puts least far over their room,
// and then lets them trade.
fn assign_overloaded(jobs: [Job], room: fn(Person) -> Int) -> List<Person> {
  var picks = List<Person>(), shares = Map<Person, Int>()
  for job in jobs {
    person = job.candidates.min_by(candidate => {
      excess = (shares.get(candidate) else 0) + job.lines - room(candidate)
      (max(excess, 0), not shares.has(candidate))
    }) else panic("every job has a candidate")

    shares.get_or_insert(person, 0) += job.lines
    picks.push(person)
  }

  if jobs.size == 1 { picks } else { balance.rebalance(jobs, picks, room) }
}

// `reach` is the lines of all the jobs that this person could take.
data Tally { is_seated: Bool, reach: Int = 0, jobs: Int = 0, lines: Int = 0 }

fn Tally.is_on_review(self) -> Bool { @is_seated or @jobs > 0 }

type Search { jobs: [Job], tallies: Map<Person, Tally>, free_seats: Int, picks: List<Person> = [] }

fn Search.new(jobs: [Job], seated: [Person], free_seats: Int) -> Search {
  var tallies = Map<Person, Tally>()
  for job in jobs {
    for person in job.candidates {
      tallies.get_or_insert(person, Tally { is_seated: seated.has(person) }).reach += job.lines
    }
  }

  Search { jobs, tallies, free_seats }
}

// Who could take the next job, best last: someone already on the review, or else whoever could take
// the most lines.
fn Search.choices(self, room: fn(Person) -> Int) -> List<Person> {
  job = @jobs[@picks.size]
  able = job.candidates.filter(person => {
    tally = @tallies[person]
    (tally.is_on_review() or @free_seats > 0) and tally.lines + job.lines <= room(person)
  })

  able
    .sorted_by(person => {
      tally = @tallies[person]
      (not tally.is_on_review(), -min(tally.reach, room(person)))
    })
    .reversed()
}

fn Search.pick(edit self, person: Person) {
  edit tally = @tallies[person]
  if not tally.is_on_review() { @free_seats -= 1 }
  tally.jobs += 1
  tally.lines += @jobs[@picks.size].lines
  @picks.push(person)
}

fn Search.undo(edit self) {
  person = @picks.pop() else panic("there's a pick to undo")
  edit tally = @tallies[person]
  tally.jobs -= 1
  tally.lines -= @jobs[@picks.size].lines
  if not tally.is_on_review() { @free_seats += 1 }
}
