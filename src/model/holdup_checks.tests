// Checks the owners that a report names against the model, on each of README.md's four grounds.
import ../change { Limits }
import ../plan { Plan }
import ./program { named_for_waits, rounds_if_unlimited }
import ../report { FileEntry, Report, ReviewEntry }
import ./sooner {
  Piece, Stall, Wait, blamed_on, could_go_in, files_in, joined_reviews, keep_limits, more_than,
  most_for, ready_pieces, reassigned, share_in, stalls_in, waits_in,
}
import ./world { World, lines_for, shares_in }

// Checks the first ground, the figures for each owner who's named, and their order.
pub fn expect_figures(world: World, report: Report) {
  rounds = report.reviews.group_by(review => review.round)
  for member in world.reviewers {
    named = report.hold_ups.first_where(owner => owner.name == member.name)
    overloaded = rounds.keys().filter(round => {
      has_work = rounds[round].any(review => review.approvers.has(member.name))
      has_work and (member.capacity == 0 or lines_for(member.name, rounds[round]) > member.capacity)
    })

    expect (named?.overloaded_rounds else []) == overloaded
    owner = named else continue
    expect owner.capacity == member.capacity
    expect owner.lines == lines_for(member.name, report.reviews)
    expect owner.sole_lines
      == world.files.filter(file => world.entitled(file) == [member.name]).sum(file => file.lines)
    expect not owner.delayed_reviews.is_empty() or not overloaded.is_empty()
    expect owner.delayed_reviews == Set.of(owner.delayed_reviews).keys().sorted()
  }

  // Those with the most rounds' worth of work come first, and ties go by name.
  rooms = world.allowances(report.limits)
  for at in 1..report.hold_ups.size {
    first = report.hold_ups[at - 1]
    second = report.hold_ups[at]
    expect (-first.lines * rooms[second.name], first.name)
      < (-second.lines * rooms[first.name], second.name)
  }
}

// Checks the fourth ground, on which an owner has more lines than fit in the rounds that the change
// would take with no limit on capacity. Returns the report without those owners, so that the rest
// can be checked too.
pub fn expect_backlogs(world: World, plan: Plan, by_folder: Bool) -> Report {
  report = Report.of(plan)
  waited_for = named_for_waits(plan)
  others = report.hold_ups.filter(owner => {
    waited_for.has(owner.name) or not owner.overloaded_rounds.is_empty()
  })

  rounds = rounds_if_unlimited(world, plan.limits, by_folder)
  var expected = Set<(Text, Int)>()
  for people, files in world.files.group_by(file => world.entitled(file).sorted()) {
    capacity = people.sum(name => world.capacity(name))
    if files.sum(file => file.lines) <= rounds * capacity { continue }
    if others.any(owner => people.has(owner.name)) { continue }

    paths = Set.of(files.filter(file => file.lines > 0).map(file => file.path))
    for review in report.reviews.filter(each => each.round > rounds) {
      for file in review.files {
        if paths.has(file.path) { expected.add((file.approver, review.number)) }
      }
    }
  }

  listed = report.hold_ups
    .filter(owner => not others.has(owner))
    .flat_map(owner => owner.delayed_reviews.map(number => (owner.name, number)))
  expect Set.of(listed) == expected
  Report { ..report, hold_ups: others }
}

// Checks the second and third grounds, on a report that names nobody for the fourth.
pub fn expect_waits(world: World, report: Report) {
  rounds = report.reviews.group_by(review => review.round)
  stalls = stalls_in(world, report)
  expect_stalls_named(world, report, stalls)

  // A review that's listed for a stall tells nothing about the round just before it.
  stalled = Set.of(stalls.map(stall => (stall.name, stall.review)))
  for round, reviews in rounds {
    before = rounds.get(round - 1) else continue
    expect_waits_named(world, report, reviews, before, stalled)

    waits = waits_in(world, report, reviews, before, stalled)
    expect_no_wrong_blame(world, report.limits, waits, before)
    excused = waits.filter(wait => wait.is_excused)
    expect_excusable(world, report.limits, excused, before)
    for wait in excused { expect_excusable(world, report.limits, [wait], before) }
  }

  // A review that no dependency keeps out of the round before is waiting for somebody, unless a
  // colleague had room for some of it.
  for review in report.reviews {
    if review.round == 1 { continue }
    if review.after.any(number => report.reviews[number - 1].round == review.round - 1) { continue }
    expect report.hold_ups.any(owner => owner.delayed_reviews.has(review.number))
      or review.files.any(file => world.has_free_colleague([file], rounds[review.round - 1]))
  }

  // Nobody is blamed for reviews that they had the capacity to take, all together, a round sooner.
  for owner in report.hold_ups {
    delayed = owner.delayed_reviews.map(number => report.reviews[number - 1])
    for round, reviews in delayed.group_by(review => review.round) {
      expect reviews.all(review => review.approvers.has(owner.name))
      expect lines_for(owner.name, rounds[round - 1] + reviews) > owner.capacity
        or reviews.all(review => stalled.has((owner.name, review.number)))
    }
  }
}

fn expect_waits_named(
  world: World,
  report: Report,
  reviews: [ReviewEntry],
  before: [ReviewEntry],
  stalled: Set<(Text, Int)>,
) {
  var moves = List<List<FileEntry>>()
  for review in reviews {
    pieces = review.files
      .map(file => world.piece_for(file, review))
      .filter(piece => could_go_in(world, report.limits, piece, before))

    ready = review.files.filter(file => pieces.any(piece => piece.has(file)))
    if could_go_in(world, report.limits, ready, before) { moves.push(ready) }
    moves.append(pieces)
  }

  for member in world.reviewers {
    blamed = blamed_on(report, member.name, reviews)
    room = world.own_room(member.name, report.limits, before)
    pieces = ready_pieces(world, report.limits, member.name, reviews, before)
    all_at_once = if keep_limits(pieces, report.limits) { files_in(pieces) } else { [] }
    too_much = more_than(room, member.name, pieces, report.limits)
    for files in moves + [all_at_once, too_much] {
      theirs = files.filter(file => file.approver == member.name and file.lines > 0)
      if theirs.sum(file => file.lines) > room {
        expect not blamed.is_empty() or world.has_free_colleague(theirs, before)
      }
    }

    // Nobody is named for work that a review's limits would have kept waiting anyway.
    for_waiting = blamed.filter(number => not stalled.has((member.name, number)))
    if not for_waiting.is_empty() {
      expect not too_much.is_empty()
      ready = Set.of(pieces.map(piece => piece.review))
      expect ready.has_all(Set.of(for_waiting)) and Set.of(blamed).has_all(ready)
    }
  }
}

// A stall is listed unless a colleague had room in its round. And it isn't a review's only ground
// if one had room for it and for all else that could want the same lines.
fn expect_stalls_named(world: World, report: Report, stalls: [Stall]) {
  rounds = report.reviews.group_by(review => review.round)
  by_round = stalls.group_by(stall => stall.round)
  for (name, number), theirs in stalls.group_by(stall => (stall.name, stall.review)) {
    review = report.reviews[number - 1]
    if blamed_on(report, name, [review]).is_empty() {
      expect theirs.all(stall => world.has_free_colleague(stall.part, rounds[stall.round]))
      continue
    }

    before = rounds[review.round - 1]
    pieces = ready_pieces(world, report.limits, name, rounds[review.round], before)
    if share_in(pieces, name) > world.own_room(name, report.limits, before) { continue }

    expect theirs.any(stall => world.colleagues_for(stall.part).all(colleague => {
      rivals = by_round[stall.round].flat_map(each => each.files)
        + rounds[stall.round + 1].flat_map(each => each.files)
      wanted = rivals.filter(file => world.entitled(world.file(file.path)).has(colleague))
      wanted.sum(file => file.lines) > world.free_lines(colleague, rounds[stall.round])
    }))
  }
}

// Nobody is named while a colleague has room for all of their work that could have gone, and for
// anyone else's that could want the same lines. Waits that share a review are left to
// excuses.tests.
fn expect_no_wrong_blame(world: World, limits: Limits, waits: [Wait], before: [ReviewEntry]) {
  for named in waits.filter(wait => wait.is_named) {
    (name, pieces) = (named.name, named.pieces)
    rivals = waits.filter(wait => wait.name != name).flat_map(wait => wait.pieces)
    shares_review = rivals.any(rival => pieces.any(piece => {
      piece.review == rival.review or (piece.host is not none and piece.host == rival.host)
    }))

    if shares_review { continue }

    own_files = files_in(pieces).filter(file => file.approver == name)
    for colleague in world.colleagues_for(own_files) {
      moved = reassigned(pieces, own_files, colleague)
      wanted = files_in(rivals).filter(file => world.entitled(world.file(file.path)).has(colleague))
      room = world.free_lines(colleague, before)
        - wanted.sum(file => file.lines)
        - most_for(colleague, pieces, limits)
      expect most_for(name, pieces, limits) > room
        or joined_reviews(moved).any(files => shares_in(files).size > limits.max_approvers)
    }
  }
}

// Whatever could have gone sooner if these owners had had room can go with colleagues, all at once.
fn expect_excusable(world: World, limits: Limits, waits: [Wait], before: [ReviewEntry]) {
  var pieces = List<Piece>(), stuck = Set<(Int, Text)>()
  for wait in waits {
    var theirs = List<Piece>()
    for piece in wait.pieces.sorted_by(each => -share_in([each], wait.name)) {
      if keep_limits(pieces + theirs + [piece], limits) { theirs.push(piece) }
    }

    if share_in(theirs, wait.name) > world.own_room(wait.name, limits, before) {
      stuck.extend(theirs.map(piece => (piece.review, wait.name)))
      pieces.append(theirs)
    }
  }

  // Each way is the pieces with new approvers, and the colleagues who've been asked.
  var ways: List<(List<Piece>, List<Text>)> = [(pieces, [])]
  for review, in_review in pieces.group_by(piece => piece.review) {
    for name, files in files_in(in_review).group_by(file => file.approver) {
      colleagues = world.colleagues_for(files)
      asking = ways.flat_map(((way, asked)) => colleagues.map(colleague => {
        (reassigned(way, files, colleague), asked + [colleague])
      }))

      ways = if stuck.has((review, name)) { asking } else { ways + asking }
    }
  }

  expect ways.any(((way, asked)) => {
    keep_limits(way, limits)
      and asked.all(name => share_in(way, name) <= world.free_lines(name, before))
  })
}
