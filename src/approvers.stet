// Picks a few approvers for a group of files that have to stay together, such as a cycle or the
// files of a wish. There are two questions that it answers:
// - `fit_within` says whether the group fits in given room and seats, and may find no way.
// - `share_among_fewest` always finds a way, for a review of the group alone. It starts from
//   `share_with_least_excess`, which falls back on `share_by_trading` if `fit_within` finds none.
//
// This is set cover with capacities, which has no fast exact method. The search tries the greedy
// choice first, and backtracks for a bounded number of steps. That settles a few files, and where
// it gives up on a larger group, balance.stet and teams.stet take over.
import ./balance
import ./change { Lines, Person }
import ./packing
import ./shares { Room }
import ./teams

const max_backtracks = 500

// One file to be approved. Its candidates are in order of preference.
pub data Job { lines: Lines, candidates: List<Person> }

// How many lines these picks go over people's room, in all.
pub fn excess_of(jobs: [Job], picks: [Person], room: fn(Person) -> Int) -> Int {
  shares.of_jobs(jobs, picks).map((person, share) => max(share - room(person), 0)).sum()
}

// Finds an approver for each job, going at most `max_excess` lines over people's `room` in all, and
// using at most `max_new` people besides those who are `seated` on the review already.
pub fn fit_within(
  jobs: [Job],
  seated: [Person],
  max_new: Int,
  max_excess: Int,
  room: fn(Person) -> Room,
) -> List<Person>? {
  backtrack(jobs, seated, max_new, max_excess, room) catch _ { none }
}

type GaveUp {}

// Returns none only if there's no way.
fn backtrack(
  jobs: [Job],
  seated: [Person],
  max_new: Int,
  max_excess: Int,
  room: fn(Person) -> Room,
) -> List<Person>? {
  require not jobs.is_empty()

  var search = Search.new(jobs, seated, max_new, max_excess, room), backtracks = 0
  var untried: List<List<Person>> = [search.choices()]
  while search.picks.size < jobs.size {
    if untried[search.picks.size].pop() is some(person) {
      search.pick(person)
      if search.picks.size < jobs.size { untried.push(search.choices()) }
    } else {
      if search.picks.is_empty() { return none }
      if backtracks == max_backtracks { fail GaveUp {} }
      backtracks += 1
      _ = untried.pop()
      search.undo()
    }
  }

  search.picks
}

// Where a best way to share tight work can be worked out, a quick search takes it. A patient one
// trades files until it's done as well, which keeps more of its preferences but can take long.
pub type Pace = quick | patient

// Picks approvers for a review of these jobs alone. It goes as few lines over people's room as it
// can, and then asks as few people as it can.
pub fn share_among_fewest(
  jobs: [Job],
  room: fn(Person) -> Int,
  pace: Pace = :patient,
) -> List<Person> {
  // Whoever takes a file that's too large for anyone, the part that nobody has room for is over.
  // Leaving it out changes no choice, and lets the searches rule out bad ways much sooner.
  trimmed = jobs.map(job => {
    most_room = job.candidates.map(person => room(person)).max() else panic("it has a candidate")
    Job { ..job, lines: min(job.lines, most_room) }
  })

  picks = share_with_least_excess(trimmed, room, pace)
  if jobs.size == 1 { picks } else { with_fewer_people(trimmed, picks, room, pace) }
}

// It may change who's overloaded, but never goes more lines over in all.
fn with_fewer_people(
  jobs: [Job],
  take picks: List<Person>,
  room: fn(Person) -> Int,
  pace: Pace,
) -> List<Person> {
  loop {
    fewer = Set.of(picks).size - 1
    excess = excess_of(jobs, picks, room)
    better = backtrack(jobs, [], fewer, excess, person => Room { lines: room(person) }) catch _ {
      return teams.smallest(jobs, fewer, excess, room, pace) else picks
    }

    picks = better else return picks
  }
}

// Picks that go as few lines over people's room as it can, however many people that takes.
pub fn share_with_least_excess(jobs: [Job], room: fn(Person) -> Int, pace: Pace) -> List<Person> {
  fit_within(jobs, [], jobs.size, 0, person => Room { lines: room(person) })
    else share_by_trading(jobs, room, pace)
}

// For jobs that the search couldn't fit: gives each to whoever it puts least far over their room,
// and then lets them trade.
fn share_by_trading(jobs: [Job], room: fn(Person) -> Int, pace: Pace) -> List<Person> {
  packed = packing.of(jobs, room)
  if pace is :quick and packed.best_picks is some(best) { return best }

  var picks = List<Person>(), given = Map<Person, Int>()
  for job in jobs {
    person = job.candidates.min_by(candidate => {
      excess = (given.get(candidate) else 0) + job.lines - room(candidate)
      (max(excess, 0), not given.has(candidate))
    }) else panic("every job has a candidate")

    given.get_or_insert(person, 0) += job.lines
    picks.push(person)
  }

  balance.rebalance(jobs, picks, packed.least_excess, room)
}

// `reach` is the lines of all the jobs that this person could take.
data Tally { room: Room, is_seated: Bool, reach: Int = 0, jobs: Int = 0, lines: Int = 0 }

fn Tally.is_on_review(self) -> Bool { @is_seated or @jobs > 0 }

fn Tally.room_left(self) -> Room { Room { ..@room, lines: max(@room.lines - @lines, 0) } }

// How many of this job's lines would be over their room, if they took it too.
fn Tally.excess_from(self, job: Job) -> Int { max(job.lines - @room_left().lines, 0) }

type Search {
  jobs: [Job],
  tallies: Map<Person, Tally>,
  free_seats: Int,
  free_excess: Int,
  picks: List<Person> = [],
}

fn Search.new(
  jobs: [Job],
  seated: [Person],
  free_seats: Int,
  free_excess: Int,
  room: fn(Person) -> Room,
) -> Search {
  var tallies = Map<Person, Tally>()
  for job in jobs {
    for person in job.candidates {
      edit tally = tallies.get_or_insert_by(person, () => {
        Tally { room: room(person), is_seated: seated.has(person) }
      })

      tally.reach += job.lines
    }
  }

  Search { jobs, tallies, free_seats, free_excess }
}

// Who could take the next job, best last. Of those whom it overloads least, that's someone already
// on the review, or else whoever could take the most lines.
fn Search.choices(self) -> List<Person> {
  job = @jobs[@picks.size]
  able = job.candidates.filter(person => {
    tally = @tallies[person]
    (tally.is_on_review() or @free_seats > 0) and tally.room_left().holds(job.lines, @free_excess)
  })

  able
    .sorted_by(person => {
      tally = @tallies[person]
      (tally.excess_from(job), not tally.is_on_review(), -min(tally.reach, tally.room.lines))
    })
    .reversed()
}

fn Search.pick(edit self, person: Person) {
  job = @jobs[@picks.size]
  edit tally = @tallies[person]
  if not tally.is_on_review() { @free_seats -= 1 }
  @free_excess -= tally.excess_from(job)
  tally.jobs += 1
  tally.lines += job.lines
  @picks.push(person)
}

fn Search.undo(edit self) {
  person = @picks.pop() else panic("there's a pick to undo")
  job = @jobs[@picks.size]
  edit tally = @tallies[person]
  tally.jobs -= 1
  tally.lines -= job.lines
  @free_excess += tally.excess_from(job)
  if not tally.is_on_review() { @free_seats += 1 }
}
