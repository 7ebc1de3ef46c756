// Lays a report out for a terminal. The summary comes last, since a long plan scrolls past.
import printf
import unicode
import ./change { File, Limits }
import ./report { HoldUpEntry, PartedEntry, Report, ReviewEntry }

pub fn as_text(report: Report) -> Text {
  var lines = List<Text>(), round = 0
  for review in report.reviews {
    if review.round != round { lines.push("Round {review.round}") }
    round = review.round
    lines.append(review_lines(review))
    lines.push("")
  }

  lines.push(summary(report))
  lines.append(section("Flagged", report.reviews.flat_map(review => flags(review, report.limits))))
  lines.append(
    section("Not kept together", report.parted.map(wish => why_parted(wish, report.limits)))
  )
  lines.append(section("Owners who will hold things up", report.hold_ups.flat_map(hold_up_lines)))
  if report.hold_ups.is_empty() { lines.append(["", "No owner holds things up."]) }

  // Names and paths are other people's text, and mustn't be able to forge a line of the plan.
  lines.map(line => "{printf.replace_control_chars(line)}\n").join("")
}

fn review_lines(review: ReviewEntry) -> List<Text> {
  var title = "  Review {review.number} for {listed(review.approvers)}: "
  title += "{counted(review.files.size, "file")}, {counted(review.lines, "line")}"
  if not review.after.is_empty() { title += ", after {numbered("review", review.after)}" }
  if review.over_size_limit or review.over_approver_limit { title += " (flagged)" }

  rows: List<List<Text>> = review.files.map(file => {
    var row: List<Text> = [file.lines.with_commas(), file.path]
    if review.approvers.size > 1 { row.push(file.approver) }
    row
  })

  [title] + unicode.format_table(rows, [:right]).lines().map(row => "    {row}")
}

fn summary(report: Report) -> Text {
  files = counted(report.reviews.sum(review => review.files.size), "file")
  lines = counted(report.reviews.sum(review => review.lines), "changed line")
  reviews = counted(report.reviews.size, "review")
  "{files} and {lines}, in {reviews} over {counted(report.rounds, "round")}."
}

fn flags(review: ReviewEntry, limits: Limits) -> List<Text> {
  reason = match review.files.size {
    1 => "it's a single file"
    else => "its {review.files.size.with_commas()} files depend on each other"
  }

  var excesses = size_excesses(review.lines, review.files.size, limits)
  if review.over_approver_limit {
    excesses.push("{review.approvers.size} approvers (limit {limits.max_approvers})")
  }

  if excesses.is_empty() { return [] }
  ["Review {review.number} has {listed(excesses)}, because {reason}."]
}

fn size_excesses(lines: Int, files: Int, limits: Limits) -> List<Text> {
  var excesses = List<Text>()
  if lines > limits.max_lines { excesses.push(over_limit(lines, "line", limits.max_lines)) }
  if limits.max_files is some(most) and files > most {
    excesses.push(over_limit(files, "file", most))
  }

  excesses
}

fn over_limit(count: Int, noun: Str, limit: Int) -> Text {
  "{counted(count, noun)} (limit {limit.with_commas()})"
}

fn why_parted(wish: PartedEntry, limits: Limits) -> Text {
  outcome = match wish.goes_with {
    some(other) => "{wish.path} is apart from {other}"
    none => "Folder {wish.path} is in {numbered("review", wish.reviews)}"
  }

  harm = match wish.reason {
    :size => "have {listed(size_excesses(wish.gathered_lines, wish.gathered_files, limits))}"
    :capacity => "put someone over capacity"
    :approvers => "need too many approvers (limit {limits.max_approvers})"
  }

  "{outcome}, because one review would {harm}."
}

fn hold_up_lines(owner: HoldUpEntry) -> List<Text> {
  capacity = match owner.capacity {
    0 => "no free capacity"
    else => "capacity for {owner.capacity.with_commas()} a round"
  }

  var lines: List<Text> = [
    "{owner.name} has {counted(owner.lines, "line")} to review, and {capacity}.",
  ]
  if owner.sole_lines > 0 {
    lines.push("  Nobody else may approve {owner.sole_lines.with_commas()} of those lines.")
  }

  if not owner.delayed_reviews.is_empty() {
    lines.push("  Work in {numbered("review", owner.delayed_reviews)} waits for them to have room.")
  }

  if not owner.overloaded_rounds.is_empty() {
    lines.push("  They're over capacity in {numbered("round", owner.overloaded_rounds)}.")
  }

  lines
}

fn section(title: Str, items: [Text]) -> List<Text> {
  if items.is_empty() { return [] }
  heading: List<Text> = ["", "{title}:"]
  heading + items.map(item => "  {item}")
}

fn counted(count: Int, noun: Str) -> Text { count.with_noun(noun, "{noun}s") }

// As in "review 1" or "reviews 1, 2 and 5".
fn numbered(noun: Str, numbers: [Int]) -> Text {
  "{noun}{if numbers.size == 1 { "" } else { "s" }} {listed(numbers.map(number => "{number}"))}"
}

fn listed(items: [Text]) -> Text {
  if items.size < 2 { return items.join("") }
  "{items[..items.size - 1].join(", ")} and {items[items.size - 1]}"
}

// Says why each of these files has no approver.
pub fn why_unapprovable(files: [File]) -> Text {
  files
    .map(file => {
      reason = if file.owners.is_empty() {
        "nobody owns it"
      } else {
        "its only owner is its author"
      }

      "  {printf.replace_control_chars(file.path)}: {reason}"
    })
    .join("\n")
}
