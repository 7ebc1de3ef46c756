// Checks the rules in NOTES.md and README.md on random changes, from the JSON that goes in to the
// report that comes out. The model, in model/, is written from the rules' words. It shares the
// report's types with the program, and takes two of the program's answers on trust:
// - whether an owner is named for a wait, as opposed to only for setting the plan's length
// - how many rounds a change would take with no limit on capacity
//
// model/program.tests says why.
import random
import ./change { Limits }
import ./model/generators {
  all_large_world, backlogged_world, crowded_world, heavy_world, random_world, stalling_world,
  with_wishes, world_with_sole_owners,
}
import ./model/holdup_checks { expect_backlogs, expect_figures, expect_waits }
import ./model/plan_checks {
  expect_no_cycle_queues, expect_no_large_file_queues, expect_reviews, expect_wishes,
}
import ./model/program { plan_for, report_for, same_plan_in }
import ./model/world { World }
import ./report { Report }

fn expect_rules(world: World, limits: Limits, by_folder: Bool = false) {
  plan = plan_for(world, limits, by_folder) catch _ {
    expect not world.is_possible()
    return
  }

  report = Report.of(plan)
  expect_reviews(world, report, limits)
  expect_figures(world, report)
  tied = expect_wishes(world, report, by_folder)
  expect_waits(tied, expect_backlogs(world, plan, by_folder))
}

// The planner seldom passes over a colleague who has room. So this plans for one owner of each
// folder, and then reports on that plan as if the folder had more.
fn expect_fair_blame(take world: World, seed: u64, limits: Limits) {
  var rng = random.new(~seed)
  plan = plan_for(world, limits)
  names = world.reviewers.map(member => member.name)
  for edit rule in world.rules { rule.owners.append(rng.sample(names, 2)) }

  same = same_plan_in(world, plan)
  expect_figures(world, Report.of(same))
  expect_waits(world, expect_backlogs(world, same, by_folder: false))
}

type FileCount = Int where 0 <= it <= 30
type MaxLines = Int where 1 <= it <= 150
type MaxApprovers = Int where 1 <= it <= 3
type MaxFiles = Int where 1 <= it <= 8
type CycleSize = Int where 2 <= it <= 12

test "plans for small changes keep every rule" (
  seed: u64,
  file_count: FileCount,
  max_lines: MaxLines,
  max_approvers: MaxApprovers,
) {
  expect_rules(random_world(seed, file_count), Limits { max_lines, max_approvers })
}

test "plans with a limit on files keep every rule" (
  seed: u64,
  file_count: FileCount,
  max_lines: MaxLines,
  max_approvers: MaxApprovers,
  max_files: MaxFiles,
  by_folder: Bool,
) {
  limits = Limits { max_lines, max_approvers, max_files }
  expect_rules(random_world(seed, file_count), limits)
  expect_rules(with_wishes(seed, random_world(seed, file_count)), limits, by_folder)
  expect_rules(with_wishes(seed, heavy_world(seed, file_count)), limits, by_folder)
  expect_rules(crowded_world(seed), limits)
}

test "a limit on files that no review could reach changes nothing" (
  seed: u64,
  file_count: FileCount,
  max_lines: MaxLines,
  by_folder: Bool,
) {
  limits = Limits { max_lines, max_approvers: 2 }
  world = with_wishes(seed, random_world(seed, file_count))
  without = report_for(world, limits, by_folder) catch _ { return }
  limited = report_for(world, Limits { ..limits, max_files: max(file_count, 1) }, by_folder)
  expect Report { ..limited, limits } == without
}

test "plans for a single cycle keep every rule" (
  seed: u64,
  file_count: CycleSize,
  max_approvers: MaxApprovers,
) {
  var world = random_world(seed, file_count)
  for id in 0..file_count {
    world.files[id].depends_on = [world.files[(id + 1) % file_count].path]
  }

  expect_rules(world, Limits { max_lines: 100, max_approvers })
}

test "plans for cycles that often can't fit keep every rule" (
  seed: u64,
  max_lines: MaxLines,
  max_approvers: MaxApprovers,
) {
  expect_rules(crowded_world(seed), Limits { max_lines, max_approvers })
}

test "plans for files that are often too large keep every rule" (
  seed: u64,
  file_count: FileCount,
  max_lines: MaxLines,
  max_approvers: MaxApprovers,
) {
  expect_rules(heavy_world(seed, file_count), Limits { max_lines, max_approvers })
}

test "plans with wishes keep every rule" (
  seed: u64,
  file_count: FileCount,
  max_lines: MaxLines,
  max_approvers: MaxApprovers,
  by_folder: Bool,
) {
  limits = Limits { max_lines, max_approvers }
  expect_rules(with_wishes(seed, random_world(seed, file_count)), limits, by_folder)
  expect_rules(with_wishes(seed, heavy_world(seed, file_count)), limits, by_folder)
}

test "plans whose wishes gather cycles that often can't fit keep every rule" (
  seed: u64,
  max_approvers: MaxApprovers,
) {
  expect_rules(with_wishes(seed, crowded_world(seed)), Limits { max_lines: 150, max_approvers })
}

test "a plan keeps every rule when a stand-in's review has no seat for whoever takes over" {
  expect_rules(heavy_world(558, 8), Limits { max_lines: 45, max_approvers: 1 })
}

test "no large file waits while an owner who may take it has nothing to do" (
  seed: u64,
  file_count: FileCount,
  are_all_large: Bool,
) {
  world = if are_all_large {
    all_large_world(seed, file_count)
  } else {
    heavy_world(seed, file_count)
  }

  expect_no_large_file_queues(world)
}

test "no large file waits while an owner has just handed their own large file over" {
  expect_no_large_file_queues(all_large_world(279189125069, 12))
}

test "owners are named for just the waits that colleagues couldn't have spared them" (
  seed: u64,
  max_lines: MaxLines,
  max_approvers: MaxApprovers,
  max_files: MaxFiles,
) {
  expect_fair_blame(world_with_sole_owners(seed), seed, Limits { max_lines, max_approvers })
  expect_fair_blame(world_with_sole_owners(seed), seed, Limits {
    max_lines,
    max_approvers,
    max_files,
  })
}

test "owners whom a cycle waits for in any earlier round are named" (seed: u64) {
  limits = Limits { max_lines: 50, max_approvers: 2 }
  expect_rules(stalling_world(seed), limits)
  expect_fair_blame(stalling_world(seed), seed, limits)
}

test "owners whose capacity sets the plan's length are named" (seed: u64, by_folder: Bool) {
  limits = Limits { max_lines: 40, max_approvers: 2, max_files: each(none, 2) }
  expect_rules(backlogged_world(seed), limits, by_folder)
}

test "no cycle waits while others could take it, with no more approvers or overload" (seed: u64) {
  expect_no_cycle_queues(crowded_world(seed))
}

test "plans for nine hundred files keep every rule" {
  world = random_world(u64(each(1..7)), 900)
  expect world.is_possible()
  expect_rules(world, Limits { max_lines: 100, max_approvers: 2 })
}

test "plans for nine hundred files with wishes keep every rule" {
  seed = u64(each(1..4))
  world = with_wishes(seed, random_world(seed, 900))
  expect_rules(world, Limits { max_lines: 100, max_approvers: 2 }, by_folder: true)
}

test "plans for nine hundred files with a limit on files keep every rule" {
  seed = u64(each(1..4))
  world = with_wishes(seed, random_world(seed, 900))
  expect_rules(world, Limits { max_lines: 100, max_approvers: 2, max_files: 5 }, by_folder: true)
}

test "the order of the input doesn't affect the plan" (
  seed: u64,
  file_count: FileCount,
  has_wishes: Bool,
) {
  limits = Limits { max_lines: 100, max_approvers: 2, max_files: each(none, 3) }
  var world = random_world(seed, file_count), rng = random.new(seed)
  if has_wishes { world = with_wishes(seed, world) }
  before = report_for(world, limits, by_folder: has_wishes) catch _ { return }

  rng.shuffle(edit world.files)
  rng.shuffle(edit world.rules)
  rng.shuffle(edit world.reviewers)
  for edit file in world.files { rng.shuffle(edit file.depends_on) }
  for edit rule in world.rules { rng.shuffle(edit rule.owners) }
  expect report_for(world, limits, by_folder: has_wishes) == before
}
