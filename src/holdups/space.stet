// Bounds how much ready work could have gone, by the limit on lines alone. That's a plain knapsack,
// since it takes no notice of what each group needs. It's quick, and often the answer.
import ./routes { Ready, Routes }

const max_sums = 10_000  // different sizes that a set of whole groups may have

// No more lines of this work than this could have gone at once.
pub fn upper_bound(routes: Routes, work: [Ready]) -> Int {
  max_lines = routes.plan.limits.max_lines
  var lines = 0
  for route, guests in work.group_by(each => routes.of_group[each.group]) {
    lines += match route {
      :join(host) => lines_that_fit(routes, guests, max_lines - routes.reviews[host].size.lines)
      else => guests.sum(each => each.lines)
    }
  }

  lines
}

// The most lines of whole groups that fit in this space. If there are too many sums, further groups
// count as if they were cut up.
fn lines_that_fit(routes: Routes, work: [Ready], space: Int) -> Int {
  var loose_lines = 0, sums: List<Sum> = [Sum { size: 0, lines: 0 }]
  for each in work {
    if sums[sums.size - 1].lines >= space { return space }
    if sums.size > max_sums {
      loose_lines += each.lines
      continue
    }

    size = routes.groups[each.group].lines
    larger = sums.map(sum => Sum { size: sum.size + size, lines: sum.lines + each.lines })
    sums = best_of(sums + larger.filter(sum => sum.size <= space))
  }

  sums.map(sum => sum.lines + min(loose_lines, space - sum.size)).max()
    else panic("one sum is of none")
}

// Some whole groups. `size` is all their lines, and `lines` is those that count.
data Sum { size: Int, lines: Int }

// Those that have more lines that count than any that's no larger.
fn best_of(sums: [Sum]) -> List<Sum> {
  var best = List<Sum>()
  for sum in sums.sorted_by(each => (each.size, -each.lines)) {
    if best.is_empty() or sum.lines > best[best.size - 1].lines { best.push(sum) }
  }

  best
}
