// Works out how well whole files can fit, where that's quick: if they're nearly all one size, as a
// sweep's often are, or if only two people share them.
//
// It places the files of the rarer kinds in every way, and settles the commonest kind by division.
// If there are too many ways, it treats the files that are left as cut into equal blocks, which can
// only make them easier to fit.
import ./approvers { Job }
import ./change { Person }

// It stays well below the cost of the search that it may save.
fn effort_for(jobs: [Job]) -> Int { min(200 * jobs.size, 100_000) }

// However the jobs are shared, at least `least_excess` lines go over people's room. `best_picks`
// is a way that goes no further over, if one was found.
pub data Packing { least_excess: Int, best_picks: List<Person>? }

// The room that each person has left, which is negative if they're over. People are known by their
// position among all the candidates.
type Rooms = List<Int>

pub fn of(jobs: [Job], room: fn(Person) -> Int) -> Packing {
  kinds = List
    .filled_by(jobs.size, at => at)
    .filter(at => jobs[at].lines > 0)
    .group_by(at => copy jobs[at])
    .values()
    .sorted_by(same => (jobs[same[0]].candidates.size > 1, same.size))
  order = kinds.flat_map(same => same)
  people = Set.of(jobs.flat_map(job => job.candidates))

  // Each way has the picks for the first jobs in `order`.
  var ways = Map<Rooms, List<Person>>(), placed = 0, effort = 0
  ways[people.map(person => room(person))] = []
  for at in order[..order.size - (kinds.last()?.size else 0)] {
    effort += ways.size * jobs[at].candidates.size * people.size
    if effort > effort_for(jobs) { break }
    ways = ways_with(jobs[at], ways, people)
    placed += 1
  }

  blocks = Blocks.of(order[placed..].map(at => jobs[at]), people)
  rooms = ways.keys().min_by(each => blocks.least_excess(each)) else panic("there's a way")
  least_excess = blocks.least_excess(rooms)

  var pinned = copy jobs
  for step, person in ways[rooms] { pinned[order[step]].candidates = [person] }
  picks = filled(pinned, room)
  is_best = approvers.excess_of(jobs, picks, room) == least_excess
  Packing { least_excess, best_picks: if is_best { picks } else { none } }
}

fn ways_with(
  job: Job,
  ways: Map<Rooms, List<Person>>,
  people: Set<Person>,
) -> Map<Rooms, List<Person>> {
  var found = Map<Rooms, List<Person>>()
  for person in job.candidates {
    at = people.position(person) else panic("they were listed")
    for rooms, picks in ways {
      var left = copy rooms
      left[at] -= job.lines
      _ = found.get_or_insert_by(left, () => picks + [person])
    }
  }

  found
}

// Equal pieces of work. `takers` is those who could take some of it.
data Blocks { count: Int, lines: Int, takers: List<Int> }

fn Blocks.of(jobs: [Job], people: Set<Person>) -> Blocks {
  var lines = 0, candidates = Set<Person>()
  for job in jobs {
    lines = lines.gcd(job.lines)
    candidates.extend(job.candidates)
  }

  Blocks {
    count: jobs.sum(job => job.lines / lines),
    lines,
    takers: candidates.map(person => people.position(person) else panic("they were listed")),
  }
}

// The blocks that fit nowhere do least harm where the most room is left over.
fn Blocks.least_excess(self, rooms: Rooms) -> Int {
  free = @takers.map(at => max(rooms[at], 0))
  unplaced = max(@count - free.sum(lines => min(lines / @lines, @count)), 0)
  left_over = free.map(lines => lines % @lines).sorted()
  rooms.sum(lines => max(-lines, 0)) + unplaced * @lines - left_over.last_items(unplaced).sum()
}

// Once the jobs that have one candidate are placed, gives each of the others to whoever has room
// for most of it.
fn filled(jobs: [Job], room: fn(Person) -> Int) -> List<Person> {
  var shares = Map<Person, Int>(), picks = List<Person>()
  for job in jobs {
    if job.candidates.size == 1 { shares.get_or_insert(job.candidates[0], 0) += job.lines }
  }

  for job in jobs {
    person = job.candidates.max_by(candidate => {
      (room(candidate) - (shares.get(candidate) else 0)).clamp(0, job.lines)
    }) else panic("every job has a candidate")

    if job.candidates.size > 1 { shares.get_or_insert(person, 0) += job.lines }
    picks.push(person)
  }

  picks
}
