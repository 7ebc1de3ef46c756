// Compares the lines of a wait with the best of every set of files that could have gone sooner.
import random
import ../change { File, FileId, Limit, Limits, Lines, Person }
import ../loads
import ./routes { Routes }
import ../samples { Sketch, file, plan_of }
import ./waits

// The lines of person 0's wait, if `work` is a review in round 2 and they're full in round 1. The
// reviews that it may need have the files in `hosts`, which come first in the change.
fn wait_for(hosts: List<List<File>>, work: List<File>, limits: Limits) -> Int {
  capacity: Lines = max(limits.max_lines, 9_999)
  reviews = hosts.map(files => Sketch { round: 0, files })
    + [Sketch { round: 1, files: work }, Sketch { round: 0, files: [file(capacity, [0])] }]
  plan = plan_of(reviews, List.filled(4, capacity), limits) else panic("it's valid")
  found = waits.by_round(Routes.of(plan), loads.add_up(plan.change.files, plan.duties))
  found.values().join([]).sum(wait => wait.lines)
}

// Whether these files could be in round 1. Those that are linked to a host have to be in it.
fn could_go(files: [File], hosts: [List<FileId>], moved: [FileId], limits: Limits) -> Bool {
  settled = hosts.join([])
  if moved.any(id => files[id].depends_on.any(on => not moved.has(on) and not settled.has(on))) {
    return false
  }

  hosts.all(host => {
    var review = Set.of(host)
    for _ in moved {
      for id in moved {
        for needed in files[id].depends_on {
          if review.has(id) or review.has(needed) { review.extend([id, needed]) }
        }
      }
    }

    review.count(id => settled.has(id)) == host.size
      and review.size <= (limits.max_files else files.size)
      and review.keys().sum(id => files[id].lines) <= limits.max_lines
      and Set.of(review.map(id => files[id].owners[0])).size <= limits.max_approvers
  })
}

fn best_of_all(hosts: List<List<File>>, work: List<File>, limits: Limits) -> Int {
  var files = List<File>(), host_ids = List<List<FileId>>(), sets: List<List<FileId>> = [[]]
  for host in hosts {
    host_ids.push(List.filled_by(host.size, at => FileId(files.size + at)))
    files.extend(host)
  }

  for at in 0..work.size { sets += sets.map(set => set + [files.size + at]) }
  files.extend(work)
  sets
      .filter(set => could_go(files, host_ids, set, limits))
      .map(set => set.filter(id => files[id].owners[0] == 0).sum(id => files[id].lines))
      .max()
    else panic("nothing has to go")
}

// Eight files that follow the first `settled`. They need those, and each other, and make some
// cycles.
fn random_work(edit rng: random.Rng, settled: Size) -> List<File> {
  density = rng.between(1, 2)
  List.filled_by(8, id => {
    var needs = List.filled_by(rng.below(min(id, density) + 1), _ => {
      FileId(settled + rng.below(if rng.chance(0.1) { 8 } else { id }))
    })

    if rng.chance(0.4) { needs.push(rng.below(settled)) }
    file(4 * rng.below(4), [if rng.chance(0.7) { 0 } else { Person(rng.between(1, 2)) }], needs)
  })
}

test "a wait is the most lines of whole files that could have gone together" {
  limits = Limits { max_lines: 100, max_approvers: 3, max_files: each(none, 8) }
  host_count = each(1, 2, 3)
  for seed in 0..1_000 {
    var rng = random.new(u64(seed))
    hosts = List.filled_by(host_count, _ => {
      List.filled_by(rng.between(1, 8), id => file(if id == 0 { rng.below(90) } else { 0 }, [3]))
    })

    work = random_work(edit rng, hosts.sum(host => host.size))
    expect wait_for(hosts, work, limits) == best_of_all(hosts, work, limits)
  }
}

// A review with places for `places` more files, under a limit of 900.
fn host_with(places: Int) -> List<File> { List.filled(900 - places, file(0, [3])) }

const roomy = Limits { max_lines: 9_999, max_approvers: 2, max_files: 900 }

test "of hundreds of files that each bring a rename, the largest count" {
  host = host_with(61)
  work = List.filled_by(400, id => {
    if id < 200 { file(0, [0]) } else { file(id % 40 + 1, [0], [0, host.size + id - 200]) }
  })

  expect wait_for([host], work, roomy) == 5 * (40 + 39 + 38 + 37 + 36 + 35)
}

test "a search that has too much to remember never counts too little" {
  // Each file shares renames with others. Thirteen that need only the first seven would fit.
  host = host_with(20)
  work = List.filled_by(400, id => {
    if id < 100 {
      file(0, [0])
    } else {
      file(5, [0], [0, host.size + id % 100, host.size + id % 7])
    }
  })

  expect 13 * 5 <= wait_for([host], work, roomy) <= 20 * 5
}

const lines_only = Limits { max_lines: 9_999, max_approvers: 2 }

test "of hundreds of files of one size, only whole ones count" {
  work = List.filled(899, file(7, [0], [0]))
  expect wait_for([[file(5_000, [3])]], work, lines_only) == 4_998
}

test "of hundreds of files of one size in long chains, only whole ones count" {
  work = List.filled_by(899, id => file(7, [0], [if id % 100 == 0 { 0 } else { FileId(id) }]))
  expect wait_for([[file(5_000, [3])]], work, lines_only) == 4_998
}

test "two chains that are too long to search count all that would fit" {
  work = List.filled_by(3_000, id => file(2, [0], [FileId(max(id - 1, 0))]))
  expect wait_for([[file(5_000, [3])]], work, lines_only) == 4_998
}

test "files with too many different sums never count too little" {
  // Any even number of lines can be made of them.
  work = List.filled_by(16, id => file(2 << (id % 14), [0], [0]))
  limits = Limits { max_lines: 60_000, max_approvers: 2 }
  expect 29_998 <= wait_for([[file(30_001, [3])]], work, limits) <= 29_999
}
