// Looks for the fewest people who can share a cycle, or files that are kept together, if the group
// is too large for the search in approvers.stet to try every way. It chooses the people first, and
// the files for them afterward.
import ./approvers { Job, Pace }
import ./change { Person }
import ./demand { Pool }
import ./packing

// The search is bounded. Sharing the files out costs far more than ruling a team out by its room.
const max_effort = 500
const effort_to_share = 25

// Picks that go at most `max_excess` lines over people's room, among at most `max_size` people. It
// tries the smallest teams first, since those are what decide whether a review is flagged.
pub fn smallest(
  jobs: [Job],
  max_size: Int,
  max_excess: Int,
  room: fn(Person) -> Int,
  pace: Pace = :patient,
) -> List<Person>? {
  able = narrowed(jobs, (job, person) => job.lines - room(person) <= max_excess)
  pools = demand.pools_of(able)
  var teams = Set<List<Person>>(), effort = 0
  teams.add([])
  for _ in 0..=max_size {
    var larger = Set<List<Person>>()
    for team in teams {
      effort += 1
      if effort > max_effort { return none }

      recruits = helpers_needed(pools, team, max_excess, room) else {
        effort += effort_to_share
        theirs = narrowed(able, (_, person) => team.has(person))
        may_fit = (max_excess > 0 or has_room_for_as_many(jobs, team, room))
          and packing.of(theirs, room).least_excess <= max_excess
        if may_fit {
          picks = approvers.share_with_least_excess(theirs, room, pace)
          if approvers.excess_of(jobs, picks, room) <= max_excess { return picks }
        }

        pools.flat_map(pool => pool.candidates)
      }

      for person in recruits {
        if larger.size < max_effort and not team.has(person) {
          larger.add((copy team + [person]).sorted())
        }
      }
    }

    teams = larger
  }

  none
}

// If this team is sure to be too small, the people of whom it needs at least one.
fn helpers_needed(
  pools: [Pool],
  team: [Person],
  max_excess: Int,
  room: fn(Person) -> Int,
) -> List<Person>? {
  for pool in pools {
    if not pool.candidates.any(person => team.has(person)) { return pool.candidates }
  }

  shortfall = demand.shortfall(pools, person => if team.has(person) { room(person) } else { 0 })
  if shortfall.lines > max_excess { shortfall.helpers } else { none }
}

// Whether they'd have room for this many files if each were as small as the smallest. A sweep's
// files are often all one size, and then room for the lines may not be room for the files.
fn has_room_for_as_many(jobs: [Job], team: [Person], room: fn(Person) -> Int) -> Bool {
  sizes = jobs.map(job => job.lines).filter(lines => lines > 0)
  least = sizes.min() else return true
  team.sum(person => min(room(person) / least, sizes.size)) >= sizes.size
}

fn narrowed(jobs: [Job], may_take: fn(Job, Person) -> Bool) -> List<Job> {
  jobs.map(job => Job { ..job, candidates: job.candidates.filter(person => may_take(job, person)) })
}
