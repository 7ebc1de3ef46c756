import random

fn least_excess(jobs: [Job], room: fn(Person) -> Int) -> Int { of(jobs, room).least_excess }

fn jobs_of(count: Size, lines: Size, candidates: List<Person>) -> List<Job> {
  List.filled(count, Job { lines, candidates })
}

test "only one owner can fill their room with the odd file" {
  team: List<Person> = [0, 1, 2, 3]
  expect least_excess(jobs_of(1, 10, team) + jobs_of(261, 3, team), _ => 200) == 0
  expect least_excess(jobs_of(1, 10, team) + jobs_of(262, 3, team), _ => 200) == 1
}

test "even sizes can't fill odd rooms, though there are too many ways to try" {
  team: List<Person> = [0, 1, 2, 3, 4]
  expect least_excess(jobs_of(40, 4, team) + jobs_of(39, 6, team), _ => 79) == 2
}

test "huge lines and rooms don't overflow a packing" {
  expect least_excess(jobs_of(2, 1, [0, 1]), _ => Int.max_value()) == 0
  expect least_excess(jobs_of(1, 1 << 56, [0]), _ => 1) == (1 << 56) - 1
}

type PeopleCount = Int where 1 <= it <= 4

test "no way goes fewer lines over than a packing, and for two people it finds the best" (
  seed: u64,
  count: PeopleCount,
) {
  var rng = random.new(seed)
  people = List.filled_by(count, person => Person(person))
  rooms = people.map(_ => rng.below(60) / count + 4)
  sizes = List.filled_by(rng.between(1, 7), _ => rng.below(13))
  jobs = List.filled_by(7, _ => Job {
    lines: sizes[rng.below(sizes.size)],
    candidates: rng.sample(people, min(rng.between(1, 5), count)),
  })

  var ways: List<List<Person>> = [[]]
  for job in jobs {
    ways = ways.flat_map(picks => job.candidates.map(person => picks + [person]))
  }

  best = ways.map(picks => approvers.excess_of(jobs, picks, person => rooms[person])).min()
    else panic("there's a way")
  packed = of(jobs, person => rooms[person])
  picks = packed.best_picks else {
    expect count > 2 and packed.least_excess <= best
    return
  }

  expect packed.least_excess == best and ways.has(picks)
  expect approvers.excess_of(jobs, picks, person => rooms[person]) == best
}
