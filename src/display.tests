// Reads printed plans back, as a person would, and compares that with what the report holds.
import json
import random
import ./change { Limit, Lines }
import ./grants { Reason }
import ./planner
import ./report { FileEntry }
import ./samples { change_of, file, limits, limits_for }

// It's crowded enough to have waits, overloads and flags of both kinds.
fn random_report(seed: u64, max_files: Limit? = none) -> Report {
  var rng = random.new(seed)
  count = rng.between(1, 15)
  files = List.filled_by(count, _ => {
    depends_on = List.filled_by(rng.below(3), _ => Size(rng.below(count)))
    file(rng.below(70), rng.sample([Size(0), 1, 2, 3], rng.between(1, 2)), depends_on)
  })

  capacities = List.filled_by(4, _ => Lines(30 * rng.below(5)))
  Report.of(planner.split(change_of(files, capacities), limits_for(max_files)))
}

fn numbers_in(text: Str) -> List<Int> {
  text.words().filter_map(word => word.trim_chars(ascii_set(",.:()")).to_int())
}

// The numbers after this phrase, on the first of these lines that has it.
fn numbers_after(phrase: Str, lines: [Str]) -> List<Int> {
  lines.filter_map(line => line.cut_text(phrase).1).first().map(rest => numbers_in(rest)) else []
}

// The line that begins this way, and those that are indented below it.
fn block(text: Str, start: Str) -> List<Str> {
  lines = text.lines()
  first = lines.find_where(line => line.starts_with(start)) else return []
  indent = "{" ".repeat(start.size - start.trim_start().size)}  "
  var last = first
  while lines.get(last + 1) is some(line) and line.starts_with(indent) { last += 1 }
  copy lines[first..=last]
}

test "each review is printed under its round, with its files, approvers and flags" (seed: u64) {
  max_files: Limit? = each(none, 2)
  report = random_report(seed, max_files)
  text = as_text(report)
  expect text.count("\n  Review ")
    == report.reviews.size + block(text, "Flagged:").count(line => line != "Flagged:")
  for review in report.reviews {
    start = "  Review {review.number} for "
    headings = text.cut_text(start).0.lines().filter(line => line.starts_with("Round "))
    expect headings.last() == "Round {review.round}"

    lines = block(text, start)
    (names, some(counts)) = lines[0].trim_prefix(start).cut(':') else panic("it has a colon")
    expect names.replace(" and", ",").split_text(", ").map(name => Text(name)) == review.approvers
    expect numbers_in(counts) == [review.files.size, review.lines] + review.after
    expect counts.ends_with("(flagged)") == (review.over_size_limit or review.over_approver_limit)

    rows = lines[1..].map(row => row.words().list())
    expect review.files == rows.map(row => FileEntry {
      path: row[1],
      lines: row[0].to_int() else panic("it's a number"),
      approver: row.get(2) else names,
    })

    flag = block(text, "  Review {review.number} has ").join("")
    has_too_many_files = max_files == 2 and review.files.size > 2
    expect review.over_size_limit == (review.lines > 100 or has_too_many_files)
    expect flag.contains("{review.lines} lines (limit 100)") == (review.lines > 100)
    expect flag.contains("{review.files.size} files (limit 2)") == has_too_many_files
    expect flag.contains("{review.approvers.size} approvers (limit 2)")
      == review.over_approver_limit
  }
}

test "each owner who holds things up is printed in order, with the reasons" (seed: u64) {
  report = random_report(seed)
  text = as_text(report)
  expect text.contains("No owner holds things up.") == report.hold_ups.is_empty()

  printed = block(text, "Owners who").filter(line => line.contains(" to review, "))
  expect printed.map(line => Text(line.trim().cut(' ').0))
    == report.hold_ups.map(owner => owner.name)
  for owner in report.hold_ups {
    lines = block(text, "  {owner.name} has ")
    expect numbers_in(lines[0])[0] == owner.lines
    expect numbers_after("capacity for", lines).sum() == owner.capacity
    expect numbers_after("Nobody else may approve", lines).sum() == owner.sole_lines
    expect numbers_after("Work in review", lines) == owner.delayed_reviews
    expect numbers_after("over capacity in round", lines) == owner.overloaded_rounds
  }
}

test "the JSON reads back as the same report" (seed: u64) {
  report = random_report(seed, max_files: each(none, 2))
  expect json.decode_strict<Report>(json.pretty(json.encode(report))) == report
}

test "either kind of wish may be parted for any reason" {
  reasons: List<(Reason, Text)> = [
    (:size, "have 1,530 lines (limit 100)"),
    (:capacity, "put someone over capacity"),
    (:approvers, "need too many approvers (limit 2)"),
  ]

  (reason, words) = reasons[each(0..3)]
  folder = PartedEntry {
    kind: :folder,
    path: "web",
    reviews: [3, 4, 6],
    reason,
    gathered_lines: 1_530,
  }

  pair = PartedEntry { ..folder, kind: :file, path: "a", reviews: [1, 2], goes_with: "b" }
  text = as_text(Report { limits, rounds: 0, reviews: [], hold_ups: [], parted: [pair, folder] })
  expect block(text, "Not kept together:")[1..].map(line => Text(line)) == [
    "  a is apart from b, because one review would {words}.",
    "  Folder web is in reviews 3, 4 and 6, because one review would {words}.",
  ]
}

test "a wish that's too large is parted for just the limits that it's over" {
  cases: List<(Int, Int, Text)> = [
    (100, 1_200, "1,200 files (limit 50)"),
    (101, 50, "101 lines (limit 100)"),
    (101, 51, "101 lines (limit 100) and 51 files (limit 50)"),
  ]

  (gathered_lines, gathered_files, words) = cases[each(0..3)]
  wish = PartedEntry {
    kind: :folder,
    path: "web",
    reviews: [1, 2],
    reason: :size,
    gathered_lines,
    gathered_files,
  }

  expect why_parted(wish, limits_for(50))
    == "Folder web is in reviews 1 and 2, because one review would have {words}."
}
