// Checks the reviews, rounds and wishes in a report against the model.
import ../change { Limits }
import ./program { report_for }
import ../report { PartedEntry, Report, ReviewEntry }
import ./world { Member, World, excess_of, is_too_large, lines_for, shares_in }

// Checks the files, approvers, order and limits of the reviews, and everyone's load in each round.
pub fn expect_reviews(world: World, report: Report, limits: Limits) {
  listed = report.reviews.flat_map(review => review.files.map(file => (file.path, file.lines)))
  expect listed.sorted() == world.files.map(file => (file.path, file.lines)).sorted()
  expect Set.of(report.reviews.map(review => review.round)).keys()
    == List.filled_by(report.rounds, round => round + 1)

  for at, review in report.reviews {
    expect review.number == at + 1 and not review.files.is_empty()
  }

  numbers = review_numbers(report)
  for review in report.reviews {
    expect_approvers(world, review)
    expect_limits(world, review, limits)

    needed =
      review.files.flat_map(file => world.file(file.path).depends_on).map(path => numbers[path])
    expect Set.of(review.after) == Set.of(needed.filter(number => number != review.number))
    expect review.after.all(number => report.reviews[number - 1].round < review.round)
  }

  for member in world.reviewers { expect_not_buried(world, report, member) }
}

// The number of each file's review.
fn review_numbers(report: Report) -> Map<Text, Int> {
  var numbers = Map<Text, Int>()
  for review in report.reviews {
    for file in review.files { numbers[file.path] = review.number }
  }

  numbers
}

fn expect_approvers(world: World, review: ReviewEntry) {
  expect review.approvers.sorted()
    == Set.of(review.files.map(file => file.approver)).keys().sorted()
  for file in review.files {
    entitled = world.entitled(world.file(file.path))
    expect entitled.has(file.approver)
    expect world.capacity(file.approver) > 0 or entitled.all(name => world.capacity(name) == 0)
  }
}

fn expect_limits(world: World, review: ReviewEntry, limits: Limits) {
  expect review.lines == review.files.sum(file => file.lines)
  expect review.over_size_limit == is_too_large(review.files, limits)
  expect review.over_approver_limit == (review.approvers.size > limits.max_approvers)
  if review.over_size_limit or review.over_approver_limit {
    expect world.is_inseparable(review.files.map(file => file.path))
  }

  // It couldn't do with fewer approvers, except by going more lines over capacity.
  if review.over_approver_limit {
    rooms = world.allowances(limits)
    excess = excess_of(shares_in(review.files), rooms)
    expect not world.has_way(review.files, shares => {
      shares.size < review.approvers.size and excess_of(shares, rooms) <= excess
    })
  }
}

fn expect_not_buried(world: World, report: Report, member: Member) {
  allowed = if member.capacity == 0 { report.limits.max_lines } else { member.capacity }
  for reviews in report.reviews.chunks_by(review => review.round) {
    given = reviews
      .flat_map(review => review.files)
      .filter(file => file.approver == member.name and file.lines > 0)
    if given.sum(file => file.lines) <= allowed { continue }

    // It's one piece of work. If it's no part of a cycle, it's too large for everyone, nobody has
    // over a third more capacity, and those who have any more are busy.
    expect world.is_inseparable(given.map(file => file.path))
    path = given[0].path
    cycle = world.cycle_of(path)
    if cycle.size == 1 {
      for name in world.entitled(world.file(path)) {
        expect world.capacity(name) < given[0].lines
        expect 4 * member.capacity >= 3 * world.capacity(name)
        expect world.capacity(name) <= member.capacity or lines_for(name, reviews) > 0
      }

      continue
    }

    // No other way to share it goes fewer lines over capacity.
    files = reviews.flat_map(review => review.files).filter(file => cycle.has(file.path))
    rooms = world.allowances(report.limits)
    excess = excess_of(shares_in(files), rooms)
    expect not world.has_way(files, shares => excess_of(shares, rooms) < excess)
  }
}

// Checks which wishes are kept and which are listed. Returns the world with the files of each
// granted wish tied together.
pub fn expect_wishes(take world: World, report: Report, by_folder: Bool) -> World {
  numbers = review_numbers(report)
  listed = report.reviews.flat_map(review => review.files)
  var parted = List<PartedEntry>()
  for wish in world.wishes(by_folder) {
    reviews = Set.of(wish.paths.map(path => numbers[path])).keys().sorted()
    tied = world.tied(wish.paths)
    gathered = tied.cycle_of(wish.paths[0])
    files = listed.filter(file => gathered.has(file.path))
    is_settled = world.is_inseparable(wish.paths)
    reason = (if is_settled { none } else { world.reason_to_refuse(files, report.limits) }) else {
      expect reviews.size == 1
      world = tied
      continue
    }

    if reviews.size == 1 { continue }
    parted.push(PartedEntry {
      kind: wish.kind,
      path: wish.path,
      reviews,
      reason,
      gathered_lines: files.sum(file => file.lines),
      gathered_files: files.size,
      goes_with: if wish.kind is :file { wish.paths[1] } else { none },
    })
  }

  expect report.parted == parted
  world
}

// No file that's too large for anyone waits while an owner who may take it is idle.
pub fn expect_no_large_file_queues(world: World) {
  limits = Limits { max_lines: 45, max_approvers: 2 }
  reviews = report_for(world, limits).reviews
  rooms = world.allowances(limits)
  for review in reviews {
    for file in review.files {
      owners = world.candidates(world.file(file.path))
      if owners.any(name => rooms[name] >= file.lines) { continue }
      if world.cycle_of(file.path).size > 1 { continue }

      able = owners.filter(name => owners.all(other => 4 * rooms[name] >= 3 * rooms[other]))
      needed = world.file(file.path).depends_on.filter(path => path != file.path)
      blocking = reviews.filter(other => other.files.any(each => needed.has(each.path)))
      for round in (blocking.last()?.round else 0) + 1..review.round {
        earlier = reviews.filter(other => other.round == round)
        expect able.all(name => lines_for(name, earlier) > 0)
      }
    }
  }
}

// No cycle waits while others could take it, with no more approvers or overload. Every review is
// over the size limit here, so none can be moved later to join another.
pub fn expect_no_cycle_queues(world: World) {
  limits = Limits { max_lines: 1, max_approvers: 2 }
  reviews = report_for(world, limits).reviews
  rooms = world.allowances(limits)
  for review in reviews {
    excess = excess_of(shares_in(review.files), rooms)
    for round in 1..review.round {
      earlier = reviews.filter(other => other.round == round)
      loads = shares_in(earlier.flat_map(other => other.files))
      expect not world.has_way(review.files, shares => {
        shares.size <= review.approvers.size
          and excess_of(shares, rooms) <= excess
          and shares.all((name, share) => not loads.has(name) or loads[name] + share <= rooms[name])
      })
    }
  }
}
