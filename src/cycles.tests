// Cycles that are too large to try every way of sharing them. Each is drawn around a way that's
// known to fit, so the planner has no excuse for doing worse.
import random
import ./change { Change, File, FileId, Lines, Person, Reviewer }
import ./planner
import ./samples { change_of, file, limits }

// If `is_chain` is set, folder n is owned by person n and those just after. Otherwise it's by any.
data Shape { files: Size, folders: Size, owners_each: Size, people: Size, is_chain: Bool = false }

const forty_files = Shape { files: 40, folders: 4, owners_each: 2, people: 6 }

// Gives each file to one of its owners, and each owner the capacity for that and a little more.
fn planted(seed: u64, shape: Shape, percent_spare: Int) -> Change {
  var rng = random.new(seed), shares = List.filled(shape.people, Lines(0)), files = List<File>()
  people = List.filled_by(shape.people, person => Person(person))
  folders = List.filled_by(shape.folders, folder => {
    if shape.is_chain {
      copy people[folder..folder + shape.owners_each]
    } else {
      rng.sample(people, shape.owners_each).sorted()
    }
  })

  for id in 0..shape.files {
    owners = folders[rng.below(folders.size)]
    lines = rng.between(5, 40)
    shares[owners[rng.below(owners.size)]] += lines
    files.push(file(lines, owners, [(id + 1) % shape.files]))
  }

  change_of(files, shares.map(share => share + share * percent_spare / 100))
}

fn overloaded(change: Change) -> List<Person> {
  var loads = List.filled(change.reviewers.size, 0)
  for id, placement in planner.split(change, limits).placements {
    loads[placement.approver] += change.files[id].lines
  }

  List
    .filled_by(loads.size, person => Person(person))
    .filter(person => loads[person] > change.reviewers[person].capacity)
}

test "nobody is overloaded by a cycle of forty files that can be shared" {
  percent_spare = each(25, 10, 2)
  for seed in 0..300 {
    expect overloaded(planted(u64(seed), forty_files, percent_spare)) == []
  }
}

test "nobody is overloaded by any cycle that leaves a tenth of the capacity to spare" (seed: u64) {
  expect overloaded(planted(seed, forty_files, 10)) == []
  expect overloaded(planted(seed, Shape { ..forty_files, folders: 8, owners_each: 3 }, 10)) == []
}

test "nobody is overloaded by a cycle of 900 files, even if work must pass along a chain of owners" {
  shape = each(
    Shape { files: 900, folders: 40, owners_each: 2, people: 30 },
    Shape { files: 900, folders: 40, owners_each: 2, people: 41, is_chain: true },
  )

  expect overloaded(planted(u64(each(0..10)), shape, each(2, 1))) == []
}

test "an overload that can't be helped is no excuse for another" (seed: u64) {
  var change = planted(seed, forty_files, 10)
  change.files[0].lines = 5_000
  change.files[0].owners = [forty_files.people]
  change.reviewers.push(Reviewer { name: "only owner", capacity: 100 })
  expect overloaded(change) == [forty_files.people]
}

// Adds colleagues to the owners of some files. They have capacity, but the cycle can do without
// them.
fn with_bystanders(seed: u64, take change: Change) -> Change {
  var rng = random.new(seed)
  for _ in 0..5 {
    for edit each in change.files {
      if rng.chance(0.7) { each.owners.push(change.reviewers.size) }
    }

    change.reviewers.push(Reviewer {
      name: "p{change.reviewers.size}",
      capacity: rng.between(1, 600),
    })
  }

  change
}

type TeamSize = Int where 2 <= it <= 4

test "a cycle gets no more approvers than a team that's known to have room" (
  seed: u64,
  people: TeamSize,
) {
  change = with_bystanders(seed, planted(seed, Shape { ..forty_files, people }, 10))
  approvers = planner.split(change, limits).placements.map(placement => placement.approver)
  expect Set.of(approvers).size <= people
  expect overloaded(change) == []
}

// Each cycle has a file that anyone may approve and nobody has room for. Its other files are in two
// folders that only person 0 owns both of, so two approvers are enough.
test "large cycles that can't fit are spread over equal owners" {
  size = each(10, 40, 100)
  files = List.filled_by(5 * size, id => {
    next: FileId = id / size * size + (id + 1) % size
    match id % size {
      0 => file(1_100, [0, 1, 2, 3, 4, 5], [next])
      else => file(1, if id % 2 == 0 { [0, 1, 2] } else { [0, 3, 4] }, [next])
    }
  })

  plan = planner.split(change_of(files, List.filled(6, 1_000)), limits)
  expect plan.reviews.all(review => review.round == 0)
}

type OwnerCount = Int where 2 <= it <= 9

// Everyone owns every file and has room for half of any cycle, and a few have room for a whole one.
test "cycles take no more rounds than if their owners had paired up" (
  seed: u64,
  people: OwnerCount,
) {
  var rng = random.new(seed), files = List<File>()
  owners = List.filled_by(people, person => Person(person))
  cycles = rng.between(1, 12)
  for _ in 0..cycles {
    first = files.size
    size = rng.between(2, 4)
    for at in 0..size {
      files.push(file(rng.between(15, 25), owners, [first + (at + 1) % size]))
    }
  }

  capacities = owners.map(_ => Lines(if rng.chance(0.2) { 100 } else { 50 }))
  plan = planner.split(change_of(files, capacities), limits)
  expect plan.reviews.all(review => review.round < cycles.ceil_div(people / 2))
}
