// Compares the lines of a wait with the best of every set of files that could have gone sooner.
import random
import ./change { File, Limit, Limits, Lines }
import ./loads
import ./plan { Draft, Placement }
import ./samples { change_of, file }
import ./waits

// The lines of person 0's wait, if `work` is a review in round 2 and they're full in round 1. The
// review that it needs has the files in `host`, which come first in the change.
fn wait_for(host: List<File>, work: List<File>, limits: Limits) -> Int {
  files = host + work + [file(9_999, [0])]
  placements = List.filled_by(files.size, id => Placement {
    review: if id < host.size { 0 } else if id < files.size - 1 { 2 } else { 1 },
    approver: files[id].owners[0],
  })

  draft = Draft { rounds: [0, 0, 1], placements }
  plan = Plan.of(change_of(files, List.filled(4, 9_999)), limits, draft) else panic("it's valid")
  waits.find(plan, loads.add_up(files, plan.duties)).sum(wait => wait.lines)
}

// Whether these files could be in round 1. Those that are linked to the host have to be in it.
fn could_go(files: [File], host: [FileId], moved: [FileId], limits: Limits) -> Bool {
  var review = Set.of(host)
  for _ in moved {
    for id in moved {
      for needed in files[id].depends_on {
        if not moved.has(needed) and not host.has(needed) { return false }
        if review.has(id) or review.has(needed) { review.extend([id, needed]) }
      }
    }
  }

  review.size <= (limits.max_files else files.size)
    and review.keys().sum(id => files[id].lines) <= limits.max_lines
    and Set.of(review.map(id => files[id].owners[0])).size <= limits.max_approvers
}

fn best_of_all(host: List<File>, work: List<File>, limits: Limits) -> Int {
  files = host + work
  var sets: List<List<FileId>> = [[]]
  for id in host.size..files.size { sets += sets.map(set => set + [id]) }
  sets
      .filter(set => could_go(files, List.filled_by(host.size, id => FileId(id)), set, limits))
      .map(set => set.filter(id => files[id].owners[0] == 0).sum(id => files[id].lines))
      .max()
    else panic("nothing has to go")
}

test "a wait is the most that could have gone, wherever the limit on files makes a difference" {
  limits = Limits { max_lines: 100, max_approvers: 3, max_files: 8 }
  for seed in 0..1_000 {
    var rng = random.new(u64(seed))
    host =
      List.filled_by(rng.between(1, 8), id => file(if id == 0 { rng.below(90) } else { 0 }, [3]))
    work = List.filled_by(8, id => {
      var needs = List.filled_by(rng.below(min(id, 2) + 1), _ => FileId(host.size + rng.below(id)))
      if rng.chance(0.4) { needs.push(0) }
      file(4 * rng.below(4), [if rng.chance(0.7) { 0 } else { Person(rng.between(1, 2)) }], needs)
    })

    unlimited = Limits { ..limits, max_files: none }
    best = best_of_all(host, work, limits)
    lines = wait_for(host, work, limits)
    expect best <= lines <= wait_for(host, work, unlimited)
    expect lines == best or best == best_of_all(host, work, unlimited)
  }
}

// A review with places for `places` more files, under a limit of 900.
fn host_with(places: Int) -> List<File> { List.filled(900 - places, file(0, [3])) }

const roomy = Limits { max_lines: 9_999, max_approvers: 2, max_files: 900 }

test "of hundreds of files that each bring a rename, the largest count" {
  host = host_with(61)
  work = List.filled_by(400, id => {
    if id < 200 { file(0, [0]) } else { file(id % 40 + 1, [0], [0, host.size + id - 200]) }
  })

  expect wait_for(host, work, roomy) == 5 * (40 + 39 + 38 + 37 + 36 + 35)
}

test "a search that has too much to remember never counts too little" {
  // Each file shares renames with others. Thirteen that need only the first seven would fit.
  host = host_with(20)
  work = List.filled_by(400, id => {
    if id < 100 {
      file(0, [0])
    } else {
      file(5, [0], [0, host.size + id % 100, host.size + id % 7])
    }
  })

  expect 13 * 5 <= wait_for(host, work, roomy) <= 20 * 5
}
