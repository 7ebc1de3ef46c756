// What the command prints for `goes_with` and --by-folder.
import server/scenarios { CommandResult, run_command }
import ./inputs { file, input_of }
import ../main { as_printed, expect_plan, with_tool }

with scenarios

test "--by-folder keeps each folder in one review" {
  input = input_of(
    files: [
      file("api/a.go", 200),
      file("api/b.go", 100),
      file("web/a.ts", 150, ["api/a.go"]),
      file("web/b.ts", 100, ["api/a.go"]),
    ],
    rules: [(".", ["ann"])],
    capacities: [("ann", 350)],
  )

  stdout = """
    Round 1
      Review 1 for ann: 2 files, 300 lines
        200  api/a.go
        100  api/b.go

    Round 2
      Review 2 for ann: 2 files, 250 lines, after review 1
        150  web/a.ts
        100  web/b.ts

    4 files and 550 changed lines, in 2 reviews over 2 rounds.

    No owner holds things up.

    """
  expect_plan("--by-folder", input, stdout)
}

test "a test stays with its source, which waits for it without holding anyone up" {
  input = input_of(
    files: [
      file("core/money.go", 100),
      file("web/cart.ts", 250),
      file("web/cart_test.ts", 150, ["core/money.go", "web/cart.ts"], goes_with: "web/cart.ts"),
    ],
    rules: [("core", ["ann"]), ("web", ["bo"])],
    capacities: [("ann", 400), ("bo", 400)],
  )

  stdout = """
    Round 1
      Review 1 for ann: 1 file, 100 lines
        100  core/money.go

    Round 2
      Review 2 for bo: 2 files, 400 lines, after review 1
        250  web/cart.ts
        150  web/cart_test.ts

    3 files and 500 changed lines, in 2 reviews over 2 rounds.

    No owner holds things up.

    """
  expect_plan("", input, stdout)
}

test "pairs stay together in a folder that's too large, which is listed after the flags" {
  input = input_of(
    files: [
      file("a.go", 200),
      file("a_test.go", 100, ["a.go"], goes_with: "a.go"),
      file("b.go", 90, ["a.go"]),
      file("b_test.go", 60, ["b.go"], goes_with: "b.go"),
      file("z.go", 410, ["b.go"]),
    ],
    rules: [(".", ["ann"])],
    capacities: [("ann", 1000)],
  )

  stdout = """
    Round 1
      Review 1 for ann: 2 files, 300 lines
        200  a.go
        100  a_test.go

    Round 2
      Review 2 for ann: 2 files, 150 lines, after review 1
        90  b.go
        60  b_test.go

    Round 3
      Review 3 for ann: 1 file, 410 lines, after review 2 (flagged)
        410  z.go

    5 files and 860 changed lines, in 3 reviews over 3 rounds.

    Flagged:
      Review 3 has 410 lines (limit 400), because it's a single file.

    Not kept together:
      Folder . is in reviews 1, 2 and 3, because one review would have 860 lines (limit 400).

    No owner holds things up.

    """
  expect_plan("--by-folder", input, stdout)
}

test "a folder is refused for all the lines that it would gather" {
  input = input_of(
    files: [
      file("api/a.go", 50),
      file("api/b.go", 60, ["db/x.go"]),
      file("db/x.go", 40, ["api/a.go"]),
      file("db/y.go", 380, ["api/b.go"]),
    ],
    rules: [("api", ["ann"]), ("db", ["bo"])],
    capacities: [("ann", 400), ("bo", 400)],
  )

  stdout = """
    Round 1
      Review 1 for ann and bo: 3 files, 150 lines
        50  api/a.go  ann
        60  api/b.go  ann
        40  db/x.go   bo

    Round 2
      Review 2 for bo: 1 file, 380 lines, after review 1
        380  db/y.go

    4 files and 530 changed lines, in 2 reviews over 2 rounds.

    Not kept together:
      Folder db is in reviews 1 and 2, because one review would have 530 lines (limit 400).

    No owner holds things up.

    """
  expect_plan("--by-folder", input, stdout)
}

test "a folder of files with no lines is parted if it has too many" {
  input = input_of(
    files: [file("web/a", 0), file("web/b", 0, ["web/a"]), file("web/c", 0, ["web/b"])],
    rules: [("web", ["dee"])],
    capacities: [("dee", 100)],
  )

  stdout = """
    Round 1
      Review 1 for dee: 2 files, 0 lines
        0  web/a
        0  web/b

    Round 2
      Review 2 for dee: 1 file, 0 lines, after review 1
        0  web/c

    3 files and 0 changed lines, in 2 reviews over 2 rounds.

    Not kept together:
      Folder web is in reviews 1 and 2, because one review would have 3 files (limit 2).

    No owner holds things up.

    """
  expect_plan("--by-folder --max-files 2", input, stdout)
}

test "a folder is parted if it would put its owner over capacity" {
  input = input_of(
    files: [file("web/a.ts", 150), file("web/b.ts", 101, ["web/a.ts"])],
    rules: [("web", ["dee"])],
    capacities: [("dee", 250)],
  )

  stdout = """
    Round 1
      Review 1 for dee: 1 file, 150 lines
        150  web/a.ts

    Round 2
      Review 2 for dee: 1 file, 101 lines, after review 1
        101  web/b.ts

    2 files and 251 changed lines, in 2 reviews over 2 rounds.

    Not kept together:
      Folder web is in reviews 1 and 2, because one review would put someone over capacity.

    Owners who will hold things up:
      dee has 251 lines to review, and capacity for 250 a round.
        Nobody else may approve 251 of those lines.
        Work in review 2 waits for them to have room.

    """
  expect_plan("--by-folder", input, stdout)
}

test "a file is parted from one that it goes with if they'd need too many approvers" {
  input = input_of(
    files: [
      file("api/a.proto", 30),
      file("gen/a.go", 50, ["api/a.proto"], goes_with: "api/a.proto"),
    ],
    rules: [("api", ["ann"]), ("gen", ["bo"])],
    capacities: [("ann", 400), ("bo", 400)],
  )

  stdout = """
    Round 1
      Review 1 for ann: 1 file, 30 lines
        30  api/a.proto

    Round 2
      Review 2 for bo: 1 file, 50 lines, after review 1
        50  gen/a.go

    2 files and 80 changed lines, in 2 reviews over 2 rounds.

    Not kept together:
      gen/a.go is apart from api/a.proto, because one review would need too many approvers (limit 1).

    No owner holds things up.

    """
  expect_plan("--max-approvers 1", input, stdout)
}

// A copy of the pattern for each number from `first` up to `end`, with that number in place of #.
fn numbered(first: Int, end: Int, pattern: Str) -> Text {
  List.filled_by(end - first, at => pattern.replace("#", (first + at).zero_pad(3))).join("")
}

test "files of one size that go with one schema are refused without a long search" {
  team: List<Text> = ["ann", "bo", "cy", "dee", "ed", "flo"]
  generated = List.filled_by(299, id => file("gen/f{id.zero_pad(3)}", 3, goes_with: "api.proto"))
  input = input_of(
    files: [file("api.proto", 10)] + generated,
    rules: [(".", team)],
    capacities: team.map(name => (name, 200)),
  )

  why = "because one review would need too many approvers (limit 2)"
  parts: List<Text> = [
    "Round 1\n  Review 1 for ann and bo: 130 files, 397 lines\n    10  api.proto  ann\n",
    numbered(0, 63, "     3  gen/f#   ann\n"),
    numbered(63, 129, "     3  gen/f#   bo\n"),
    "\n  Review 2 for cy: 66 files, 198 lines\n",
    numbered(129, 195, "    3  gen/f#\n"),
    "\n  Review 3 for dee: 66 files, 198 lines\n",
    numbered(195, 261, "    3  gen/f#\n"),
    "\n  Review 4 for ed: 38 files, 114 lines\n",
    numbered(261, 299, "    3  gen/f#\n"),
    "\n300 files and 907 changed lines, in 4 reviews over 1 round.\n\nNot kept together:\n",
    numbered(129, 299, "  gen/f# is apart from api.proto, {why}.\n"),
    "\nNo owner holds things up.\n",
  ]
  expect_plan("", input, parts.join(""))
}

test "--json ends with the wishes that weren't kept" {
  input = input_of(
    files: [
      file("a/x.go", 200),
      file("a/y.go", 50, ["a/x.go"]),
      file("b/x.go", 160),
      file("b/y.go", 30, goes_with: "a/y.go"),
    ],
    rules: [(".", ["ann"])],
    capacities: [("ann", 1000)],
  )

  expected = `
    {"limits": {"max_lines": 400, "max_approvers": 2},
     "rounds": 2,
     "reviews": [
       {"number": 1, "round": 1, "lines": 200, "approvers": ["ann"], "after": [],
        "over_size_limit": false, "over_approver_limit": false,
        "files": [{"path": "a/x.go", "lines": 200, "approver": "ann"}]},
       {"number": 2, "round": 2, "lines": 240, "approvers": ["ann"], "after": [1],
        "over_size_limit": false, "over_approver_limit": false,
        "files": [{"path": "a/y.go", "lines": 50, "approver": "ann"},
                  {"path": "b/x.go", "lines": 160, "approver": "ann"},
                  {"path": "b/y.go", "lines": 30, "approver": "ann"}]}],
     "hold_ups": [],
     "parted": [{"kind": "folder", "path": "a", "reviews": [1, 2], "reason": "size"}]}
    `
  with_tool(() => {
    expect run_command("--by-folder --json", input: input)
      == CommandResult { stdout: as_printed(expected) }
    expect run_command("--json", input: input).stdout.ends_with("\"parted\": []\n}\n")
  })
}
