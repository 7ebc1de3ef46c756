// Shares out a group that's too large for the search in approvers.stet to try every way. That may
// be a cycle, or files that are kept together.
//
// It starts from picks that overload somebody, and has them hand over or swap files at random.
// Whoever stays overloaded grows more urgent, until it pays to pass their excess to a colleague who
// is full too. So an excess travels along a chain of owners until it reaches one with room.
import random
import ./approvers { Job }
import ./change { Person }
import ./demand

const tries_per_urgency = 30

// How many trades to try. It's enough for a group that only just fits, and bounds a hopeless one.
fn effort_for(jobs: [Job]) -> Int {
  min(jobs.size * min(200 * jobs.size, 4_000), 1_000_000 + 10 * jobs.size)
}

// Improves on `picks`, to go as few lines over people's room as it can. Every way goes at least
// `least_excess` over.
pub fn rebalance(
  jobs: [Job],
  take picks: List<Person>,
  least_excess: Int,
  room: fn(Person) -> Int,
) -> List<Person> {
  unavoidable = max(least_excess, demand.shortfall(demand.pools_of(jobs), room).lines)
  var office = Office.new(jobs, picks, room), least = office.excess
  var rng = random.new(0)  // The seed is fixed, so that a change always gets the same plan.
  var moves = List<(Size, Person)>()  // those since the best picks so far
  for _ in 0..effort_for(jobs) {
    if least == unavoidable { break }
    office.try_trade(edit rng, edit moves)
    if office.excess < least {
      least = office.excess
      for (job, person) in moves { picks[job] = person }
      moves.clear()
    }
  }

  picks
}

// `movable` is the jobs that this person has, and that someone else could take.
data Desk { room: Int, lines: Int = 0, urgency: Int = 1, movable: List<Size> = [] }

// How far over their room they'd be with this many more lines.
fn Desk.excess(self, more: Int = 0) -> Int { max(@lines + more - @room, 0) }

fn Desk.cost_of(self, more: Int) -> i128 { i128(@excess(more) - @excess()) * i128(@urgency) }

// `crowded` is the people who are overloaded, and `excess` is by how much in all.
type Office { jobs: [Job], desks: Map<Person, Desk>, crowded: Set<Person> = Set(), excess: Int = 0 }

fn Office.new(jobs: [Job], picks: [Person], room: fn(Person) -> Int) -> Office {
  var office = Office { jobs, desks: Map() }
  for at, job in jobs {
    for person in job.candidates {
      _ = office.desks.get_or_insert_by(person, () => Desk { room: room(person) })
    }

    office.add_lines(picks[at], job.lines)
    if job.candidates.size > 1 and job.lines > 0 { office.desks[picks[at]].movable.push(at) }
  }

  office
}

// Has someone who's overloaded offer a job to a colleague, perhaps in exchange for a smaller one.
fn Office.try_trade(edit self, edit rng: random.Rng, edit moves: List<(Size, Person)>) {
  giver = copy @crowded.key_at(rng.below(@crowded.size))
  if rng.below(tries_per_urgency) == 0 { @desks[giver].urgency += 1 }

  giving = @desks[giver]
  if giving.movable.is_empty() { return }
  offer = rng.below(giving.movable.size)
  job = @jobs[giving.movable[offer]]
  taker = job.candidates[rng.below(job.candidates.size)]
  if taker == giver { return }

  taking = @desks[taker]
  exchange = rng.below(taking.movable.size + 1)
  is_swap = taking.movable.get(exchange) is some(other) and @jobs[other].candidates.has(giver)
  lines = job.lines - if is_swap { @jobs[taking.movable[exchange]].lines } else { 0 }

  // A rare bad trade gets it out of a dead end. In a larger group, one takes longer to make up for.
  is_bad = giving.cost_of(-lines) + taking.cost_of(lines) > 0
  if is_bad and rng.below(@jobs.size * @jobs.size / 4 + 1) > 0 { return }

  moves.push((@hand_over(giver, offer, taker), taker))
  if is_swap { moves.push((@hand_over(taker, exchange, giver), giver)) }
}

// Returns the job, which was at this position on the giver's desk.
fn Office.hand_over(edit self, giver: Person, position: Int, taker: Person) -> Size {
  job = @desks[giver].movable.swap_remove(position)
  @desks[taker].movable.push(job)
  @add_lines(giver, -@jobs[job].lines)
  @add_lines(taker, @jobs[job].lines)
  job
}

fn Office.add_lines(edit self, person: Person, lines: Int) {
  edit desk = @desks[person]
  @excess += desk.excess(lines) - desk.excess()
  desk.lines += lines
  if desk.excess() > 0 { @crowded.add(person) } else { @crowded.swap_remove(person) }
}
