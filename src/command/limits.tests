// What the command prints when the work is more than a review's limits, or an owner's capacity.
import server/scenarios { CommandResult, run_command }
import ./inputs { bo_has, file, input_of }
import ../main { example, expect_plan, with_tool }

with scenarios

test "the limits can be set, and what can't meet them is flagged" {
  with_tool(() => {
    expect not run_command("in --max-lines 450").stdout.contains("lagged")

    tight = run_command("--max-lines 210 --max-approvers 1", input: example.replace("500", "300"))
    expect tight.stdout.contains("has 220 lines (limit 210), because it's a single file.")
    expect tight.stdout.contains("has 450 lines (limit 210) and 2 approvers (limit 1), because its")
    expect not tight.stdout.contains("has 210 lines")
  })
}

test "--max-files cuts a chain into rounds" {
  stdout = """
    Round 1
      Review 1 for bo: 3 files, 3 lines
        1  api/a.go
        1  api/b.go
        1  api/c.go

    Round 2
      Review 2 for bo: 3 files, 3 lines, after review 1
        1  api/d.go
        1  api/e.go
        1  api/f.go

    6 files and 6 changed lines, in 2 reviews over 2 rounds.

    No owner holds things up.

    """
  expect_plan("--max-files 3", bo_has([1, 1, 1, 1, 1, 1], 400, is_chain: true), stdout)
}

test "files with no lines count toward --max-files" {
  stdout = """
    Round 1
      Review 1 for bo: 2 files, 0 lines
        0  api/a.go
        0  api/b.go

    Round 2
      Review 2 for bo: 2 files, 0 lines, after review 1
        0  api/c.go
        0  api/d.go

    4 files and 0 changed lines, in 2 reviews over 2 rounds.

    No owner holds things up.

    """
  expect_plan("--max-files 2", bo_has([0, 0, 0, 0], 400, is_chain: true), stdout)
}

test "a review may have exactly as many files as --max-files" {
  stdout = """
    Round 1
      Review 1 for bo: 3 files, 12 lines
        5  api/a.go
        0  api/b.go
        7  api/c.go

    3 files and 12 changed lines, in 1 review over 1 round.

    No owner holds things up.

    """
  expect_plan("--max-files 3", bo_has([5, 0, 7], 400, is_chain: false), stdout)
}

test "one owner may have many reviews in a round" {
  stdout = """
    Round 1
      Review 1 for bo: 1 file, 5 lines
        5  api/a.go

      Review 2 for bo: 1 file, 5 lines
        5  api/b.go

      Review 3 for bo: 1 file, 5 lines
        5  api/c.go

    3 files and 15 changed lines, in 3 reviews over 1 round.

    No owner holds things up.

    """
  expect_plan("--max-files 1", bo_has([5, 5, 5], 400, is_chain: false), stdout)
}

test "the limit on lines still applies with --max-files" {
  stdout = """
    Round 1
      Review 1 for bo: 1 file, 300 lines
        300  api/a.go

    Round 2
      Review 2 for bo: 2 files, 301 lines, after review 1
        300  api/b.go
          1  api/c.go

    Round 3
      Review 3 for bo: 2 files, 2 lines, after review 2
        1  api/d.go
        1  api/e.go

    5 files and 603 changed lines, in 3 reviews over 3 rounds.

    No owner holds things up.

    """
  expect_plan("--max-files 2", bo_has([300, 300, 1, 1, 1], 1000, is_chain: true), stdout)
}

test "a cycle with too many files is flagged, and a folder with too many is parted" {
  input = input_of(
    files: [
      file("web/a.ts", 1, ["web/c.ts"]),
      file("web/b.ts", 0, ["web/a.ts"]),
      file("web/c.ts", 0, ["web/b.ts"]),
      file("web/d.ts", 2),
    ],
    rules: [("web", ["dee"])],
    capacities: [("dee", 250)],
  )

  stdout = """
    Round 1
      Review 1 for dee: 3 files, 1 line (flagged)
        1  web/a.ts
        0  web/b.ts
        0  web/c.ts

      Review 2 for dee: 1 file, 2 lines
        2  web/d.ts

    4 files and 3 changed lines, in 2 reviews over 1 round.

    Flagged:
      Review 1 has 3 files (limit 2), because its 3 files depend on each other.

    Not kept together:
      Folder web is in reviews 1 and 2, because one review would have 4 files (limit 2).

    No owner holds things up.

    """
  expect_plan("--max-files 2 --by-folder", input, stdout)
}

test "a cycle that's over all three limits is flagged for each" {
  input = input_of(
    files: [file("a/x", 150, ["b/x"]), file("b/x", 150, ["c/x"]), file("c/x", 150, ["a/x"])],
    rules: [("a", ["ann"]), ("b", ["bo"]), ("c", ["cy"])],
    capacities: [("ann", 150), ("bo", 150), ("cy", 150)],
  )

  stdout = """
    Round 1
      Review 1 for ann, bo and cy: 3 files, 450 lines (flagged)
        150  a/x  ann
        150  b/x  bo
        150  c/x  cy

    3 files and 450 changed lines, in 1 review over 1 round.

    Flagged:
      Review 1 has 450 lines (limit 400), 3 files (limit 2) and 3 approvers (limit 2), because its 3 files depend on each other.

    No owner holds things up.

    """
  expect_plan("--max-files 2", input, stdout)
}

test "an only owner with no capacity gets a review's worth in each round, and is named" {
  input = input_of(
    files: [file("a", 200), file("b", 200, ["a"]), file("c", 200, ["b"])],
    rules: [(".", ["dee"])],
    capacities: [("dee", 0)],
  )

  stdout = """
    Round 1
      Review 1 for dee: 2 files, 400 lines
        200  a
        200  b

    Round 2
      Review 2 for dee: 1 file, 200 lines, after review 1
        200  c

    3 files and 600 changed lines, in 2 reviews over 2 rounds.

    Owners who will hold things up:
      dee has 600 lines to review, and no free capacity.
        Nobody else may approve 600 of those lines.
        They're over capacity in rounds 1 and 2.

    """
  expect_plan("", input, stdout)
}

// Both files are too large for anyone, and Bo may approve only the second.
fn two_large_files(bo_capacity: Int) -> Text {
  input_of(
    files: [file("api/gen.go", 350), file("web/gen.go", 350)],
    rules: [("api", ["ann"]), ("web", ["ann", "bo"])],
    capacities: [("ann", 320), ("bo", bo_capacity)],
  )
}

test "a large file may go to an owner with three quarters of the most capacity" {
  side_by_side = """
    Round 1
      Review 1 for ann: 1 file, 350 lines
        350  api/gen.go

      Review 2 for bo: 1 file, 350 lines
        350  web/gen.go

    2 files and 700 changed lines, in 2 reviews over 1 round.

    Owners who will hold things up:
      bo has 350 lines to review, and capacity for 240 a round.
        They're over capacity in round 1.
      ann has 350 lines to review, and capacity for 320 a round.
        Nobody else may approve 350 of those lines.
        They're over capacity in round 1.

    """
  queued = """
    Round 1
      Review 1 for ann: 1 file, 350 lines
        350  api/gen.go

    Round 2
      Review 2 for ann: 1 file, 350 lines
        350  web/gen.go

    2 files and 700 changed lines, in 2 reviews over 2 rounds.

    Owners who will hold things up:
      ann has 700 lines to review, and capacity for 320 a round.
        Nobody else may approve 350 of those lines.
        Work in review 2 waits for them to have room.
        They're over capacity in rounds 1 and 2.

    """
  expect_plan("", two_large_files(bo_capacity: 239), queued)
  expect_plan("", two_large_files(bo_capacity: 240), side_by_side)
}
