// These tests run the real main on a simulated machine.
import json
import server/scenarios { CommandResult, run_command, start_command }
import ./command/inputs { file, input_of }

const example: Str = embed "../examples/rename.json"
const example_plan: Str = embed "../examples/rename.txt"

fn with_tool(scene: fn()) {
  scenarios.run(main, autostart: false, files: [("in", example)], scene)
}

// Expects the command to succeed, and to print just this.
fn expect_plan(arguments: Str, input: Str, stdout: Str) {
  with_tool(() => {
    expect run_command(arguments, input: input) == CommandResult { stdout }
  })
}

test "the example's plan, from a file or standard input" with scenarios {
  with_tool(() => {
    expect run_command("in") == CommandResult { stdout: example_plan }
    expect run_command("", input: example) == CommandResult { stdout: example_plan }
    expect run_command("-", input: example) == CommandResult { stdout: example_plan }
  })
}

const readme: Str = embed "../README.md"
const first_example: Str = embed "../examples/small.json"

test "README.md shows its first example and that example's whole plan" with scenarios {
  with_tool(() => {
    expect readme.contains("```json\n{first_example}```")
    expect readme.contains("```text\n{run_command("", input: first_example).stdout}```")
  })
}

test "--json gives the same plan to other programs" with scenarios {
  with_tool(() => {
    printed = run_command("in --json").stdout
    expect display.as_text(json.decode_strict<Report>(printed)) == example_plan

    review = json.parse(printed).at("reviews").item(0).json()
    expect review.replace(" ", "").replace("\n", "")
      == `{"number":1,"round":1,"lines":210,"approvers":["bo"],"after":[],`
        + `"over_size_limit":false,"over_approver_limit":false,"files":[`
        + `{"path":"core/money.go","lines":120,"approver":"bo"},`
        + `{"path":"core/money_test.go","lines":90,"approver":"bo"}]}`
  })
}

test "a change with no files has an empty plan" with scenarios {
  with_tool(() => {
    expect run_command("", input: `{"files": [], "rules": [], "reviewers": []}`) == CommandResult {
      stdout: "0 files and 0 changed lines, in 0 reviews over 0 rounds.\n\nNo owner holds things up.\n",
    }
  })
}

test "the limits can be set, and what can't meet them is flagged" with scenarios {
  with_tool(() => {
    expect not run_command("in --max-lines 450").stdout.contains("lagged")

    tight = run_command("--max-lines 210 --max-approvers 1", input: example.replace("500", "300"))
    expect tight.stdout.contains("has 220 lines (limit 210), because it's a single file.")
    expect tight.stdout.contains("has 450 lines (limit 210) and 2 approvers (limit 1), because its")
    expect not tight.stdout.contains("has 210 lines")
  })
}

test "files that nobody may approve are all listed, and there's no plan" with scenarios {
  input = example.replace(`["ann", "bo"]`, `["bo"]`).replace(`["dee"]`, "[]")
  stderr = """
    split-review: there's no plan, because nobody may approve:
      README.md: its only owner is its author
      web/cart.ts: nobody owns it
      web/checkout.ts: nobody owns it
      web/receipt.ts: nobody owns it

    """
  with_tool(() => {
    expect run_command("", input: input) == CommandResult { exit_code: 1, stderr }
  })
}

test "bad input and bad options exit with 2" with scenarios {
  with_tool(() => {
    expect run_command("x")
      == CommandResult { exit_code: 2, stderr: "split-review: \"x\": no such file or folder\n" }
    expect run_command("", input: example.replace("tax.go\", \"lines", "invoice.go\", \"lines"))
      == CommandResult {
        exit_code: 2,
        stderr: "split-review: file \"billing/invoice.go\" is listed twice\n",
      }

    expect run_command("", input: "[").exit_code == 2
    expect run_command("in --max-lines 0").exit_code == 2
    expect run_command("in --max-approvers 0").exit_code == 2
  })
}

test "a path or a name can't forge a line or control the terminal" with scenarios {
  input = example.replace("README.md", `x\nRound 9`).replace("dee", `d\u001b[2J`)
  with_tool(() => {
    result = run_command("", input: input)
    expect result.exit_code == 0
    expect not result.stdout.contains("\nRound 9") and not result.stdout.bytes.has(0x1b)
  })
}

test "a reader that goes away ends the tool with 141" with scenarios {
  with_tool(() => {
    process = start_command("in")
    process.close_output()
    expect process.wait_for_exit(1m) == 141
  })
}

test "a misspelled path exits with 2, and is named" with scenarios {
  // Each has a file's path, a rule's folder, and which of those is misspelled.
  cases: List<(Text, Text, Text)> = [
    (`{old => sec}/key.go`, "sec", `"{old => sec}/key.go"`),
    (`sec\key.go`, "sec", `"sec\\key.go"`),
    ("sec/key.go", "Sec ", `"Sec "`),
  ]

  with_tool(() => {
    for (path, folder, wrong) in cases {
      input = input_of(
        files: [file(path, 5)],
        rules: [(".", ["top"]), (folder, ["guard"])],
        capacities: [("top", 100), ("guard", 100)],
      )

      result = run_command("", input: input)
      expect result.exit_code == 2 and result.stdout == ""
      expect result.stderr.contains(wrong) and result.stderr.contains("key.go")
    }
  })
}

test "Docs and docs go to their own owners" with scenarios {
  input = input_of(
    files: [file("Docs/a.md", 5), file("docs/a.md", 7)],
    rules: [("Docs", ["ann"]), ("docs", ["bo"]), ("Sec", ["guard"])],
    capacities: [("ann", 100), ("bo", 100), ("guard", 100)],
  )

  stdout = """
    Round 1
      Review 1 for ann: 1 file, 5 lines
        5  Docs/a.md

      Review 2 for bo: 1 file, 7 lines
        7  docs/a.md

    2 files and 12 changed lines, in 2 reviews over 1 round.

    No owner holds things up.

    """
  expect_plan("", input, stdout)
}

// Ann is full in round 1. Her 40 lines in web are in round 2, and Bo may approve them too.
fn web_change(bo_capacity: Int) -> Text {
  input_of(
    files: [
      file("api/base.go", 100),
      file("api/use.go", 30, ["api/base.go", "db/schema.go"]),
      file("db/schema.go", 400),
      file("web/a.go", 20, ["api/base.go"]),
      file("web/b.go", 20, ["api/base.go"]),
    ],
    rules: [("api", ["ann"]), ("db", ["cy"]), ("web", ["ann", "bo"])],
    capacities: [("ann", 100), ("bo", bo_capacity), ("cy", 400)],
  )
}

test "an owner is named for a wait only if no colleague had room for the work" with scenarios {
  reviews = """
    Round 1
      Review 1 for ann: 1 file, 100 lines
        100  api/base.go

      Review 2 for cy: 1 file, 400 lines
        400  db/schema.go

    Round 2
      Review 3 for ann: 3 files, 70 lines, after reviews 1 and 2
        30  api/use.go
        20  web/a.go
        20  web/b.go

    5 files and 570 changed lines, in 3 reviews over 2 rounds.

    """
  blame = """
    Owners who will hold things up:
      ann has 170 lines to review, and capacity for 100 a round.
        Nobody else may approve 130 of those lines.
        Work in review 3 waits for them to have room.

    """
  expect_plan("", web_change(bo_capacity: 39), "{reviews}\n{blame}")
  expect_plan("", web_change(bo_capacity: 40), "{reviews}\nNo owner holds things up.\n")
}

// Both files are too large for anyone, and Bo may approve only the second.
fn two_large_files(bo_capacity: Int) -> Text {
  input_of(
    files: [file("api/gen.go", 350), file("web/gen.go", 350)],
    rules: [("api", ["ann"]), ("web", ["ann", "bo"])],
    capacities: [("ann", 320), ("bo", bo_capacity)],
  )
}

test "a large file may go to an owner with three quarters of the most capacity" with scenarios {
  side_by_side = """
    Round 1
      Review 1 for ann: 1 file, 350 lines
        350  api/gen.go

      Review 2 for bo: 1 file, 350 lines
        350  web/gen.go

    2 files and 700 changed lines, in 2 reviews over 1 round.

    Owners who will hold things up:
      bo has 350 lines to review, and capacity for 240 a round.
        They're over capacity in round 1.
      ann has 350 lines to review, and capacity for 320 a round.
        Nobody else may approve 350 of those lines.
        They're over capacity in round 1.

    """
  queued = """
    Round 1
      Review 1 for ann: 1 file, 350 lines
        350  api/gen.go

    Round 2
      Review 2 for ann: 1 file, 350 lines
        350  web/gen.go

    2 files and 700 changed lines, in 2 reviews over 2 rounds.

    Owners who will hold things up:
      ann has 700 lines to review, and capacity for 320 a round.
        Nobody else may approve 350 of those lines.
        Work in review 2 waits for them to have room.
        They're over capacity in rounds 1 and 2.

    """
  expect_plan("", two_large_files(bo_capacity: 239), queued)
  expect_plan("", two_large_files(bo_capacity: 240), side_by_side)
}

test "--by-folder keeps each folder in one review" with scenarios {
  input = input_of(
    files: [
      file("api/a.go", 200),
      file("api/b.go", 100),
      file("web/a.ts", 150, ["api/a.go"]),
      file("web/b.ts", 100, ["api/a.go"]),
    ],
    rules: [(".", ["ann"])],
    capacities: [("ann", 350)],
  )

  stdout = """
    Round 1
      Review 1 for ann: 2 files, 300 lines
        200  api/a.go
        100  api/b.go

    Round 2
      Review 2 for ann: 2 files, 250 lines, after review 1
        150  web/a.ts
        100  web/b.ts

    4 files and 550 changed lines, in 2 reviews over 2 rounds.

    No owner holds things up.

    """
  expect_plan("--by-folder", input, stdout)
}

test "a test stays with its source, which waits for it without holding anyone up" with scenarios {
  input = input_of(
    files: [
      file("core/money.go", 100),
      file("web/cart.ts", 250),
      file("web/cart_test.ts", 150, ["core/money.go", "web/cart.ts"], goes_with: "web/cart.ts"),
    ],
    rules: [("core", ["ann"]), ("web", ["bo"])],
    capacities: [("ann", 400), ("bo", 400)],
  )

  stdout = """
    Round 1
      Review 1 for ann: 1 file, 100 lines
        100  core/money.go

    Round 2
      Review 2 for bo: 2 files, 400 lines, after review 1
        250  web/cart.ts
        150  web/cart_test.ts

    3 files and 500 changed lines, in 2 reviews over 2 rounds.

    No owner holds things up.

    """
  expect_plan("", input, stdout)
}

test "a folder is refused for all the lines that it would gather" with scenarios {
  input = input_of(
    files: [
      file("api/a.go", 50),
      file("api/b.go", 60, ["db/x.go"]),
      file("db/x.go", 40, ["api/a.go"]),
      file("db/y.go", 380, ["api/b.go"]),
    ],
    rules: [("api", ["ann"]), ("db", ["bo"])],
    capacities: [("ann", 400), ("bo", 400)],
  )

  stdout = """
    Round 1
      Review 1 for ann and bo: 3 files, 150 lines
        50  api/a.go  ann
        60  api/b.go  ann
        40  db/x.go   bo

    Round 2
      Review 2 for bo: 1 file, 380 lines, after review 1
        380  db/y.go

    4 files and 530 changed lines, in 2 reviews over 2 rounds.

    Not kept together:
      Folder db is in reviews 1 and 2, because one review would have 530 lines (limit 400).

    No owner holds things up.

    """
  expect_plan("--by-folder", input, stdout)
}

test "files stay with those they go with when their folder is too large, which is said after the flags"
    with scenarios {
  input = input_of(
    files: [
      file("a.go", 200),
      file("a_test.go", 100, ["a.go"], goes_with: "a.go"),
      file("b.go", 90, ["a.go"]),
      file("b_test.go", 60, ["b.go"], goes_with: "b.go"),
      file("z.go", 410, ["b.go"]),
    ],
    rules: [(".", ["ann"])],
    capacities: [("ann", 1000)],
  )

  stdout = """
    Round 1
      Review 1 for ann: 2 files, 300 lines
        200  a.go
        100  a_test.go

    Round 2
      Review 2 for ann: 2 files, 150 lines, after review 1
        90  b.go
        60  b_test.go

    Round 3
      Review 3 for ann: 1 file, 410 lines, after review 2 (flagged)
        410  z.go

    5 files and 860 changed lines, in 3 reviews over 3 rounds.

    Flagged:
      Review 3 has 410 lines (limit 400), because it's a single file.

    Not kept together:
      Folder . is in reviews 1, 2 and 3, because one review would have 860 lines (limit 400).

    No owner holds things up.

    """
  expect_plan("--by-folder", input, stdout)
}

test "a file is parted from one that it goes with if they'd need too many approvers"
    with scenarios {
  input = input_of(
    files: [
      file("api/a.proto", 30),
      file("gen/a.go", 50, ["api/a.proto"], goes_with: "api/a.proto"),
    ],
    rules: [("api", ["ann"]), ("gen", ["bo"])],
    capacities: [("ann", 400), ("bo", 400)],
  )

  stdout = """
    Round 1
      Review 1 for ann: 1 file, 30 lines
        30  api/a.proto

    Round 2
      Review 2 for bo: 1 file, 50 lines, after review 1
        50  gen/a.go

    2 files and 80 changed lines, in 2 reviews over 2 rounds.

    Not kept together:
      gen/a.go is apart from api/a.proto, because one review would need too many approvers (limit 1).

    No owner holds things up.

    """
  expect_plan("--max-approvers 1", input, stdout)
}

test "a folder is parted if it would put its owner over capacity" with scenarios {
  input = input_of(
    files: [file("web/a.ts", 150), file("web/b.ts", 101, ["web/a.ts"])],
    rules: [("web", ["dee"])],
    capacities: [("dee", 250)],
  )

  stdout = """
    Round 1
      Review 1 for dee: 1 file, 150 lines
        150  web/a.ts

    Round 2
      Review 2 for dee: 1 file, 101 lines, after review 1
        101  web/b.ts

    2 files and 251 changed lines, in 2 reviews over 2 rounds.

    Not kept together:
      Folder web is in reviews 1 and 2, because one review would put someone over capacity.

    Owners who will hold things up:
      dee has 251 lines to review, and capacity for 250 a round.
        Nobody else may approve 251 of those lines.
        Work in review 2 waits for them to have room.

    """
  expect_plan("--by-folder", input, stdout)
}

test "--json ends with the wishes that weren't kept" with scenarios {
  input = input_of(
    files: [
      file("a/x.go", 200),
      file("a/y.go", 50, ["a/x.go"]),
      file("b/x.go", 160),
      file("b/y.go", 30, goes_with: "a/y.go"),
    ],
    rules: [(".", ["ann"])],
    capacities: [("ann", 1000)],
  )

  expected = `
    {"limits": {"max_lines": 400, "max_approvers": 2},
     "rounds": 2,
     "reviews": [
       {"number": 1, "round": 1, "lines": 200, "approvers": ["ann"], "after": [],
        "over_size_limit": false, "over_approver_limit": false,
        "files": [{"path": "a/x.go", "lines": 200, "approver": "ann"}]},
       {"number": 2, "round": 2, "lines": 240, "approvers": ["ann"], "after": [1],
        "over_size_limit": false, "over_approver_limit": false,
        "files": [{"path": "a/y.go", "lines": 50, "approver": "ann"},
                  {"path": "b/x.go", "lines": 160, "approver": "ann"},
                  {"path": "b/y.go", "lines": 30, "approver": "ann"}]}],
     "hold_ups": [],
     "parted": [{"kind": "folder", "path": "a", "reviews": [1, 2], "reason": "size"}]}
    `
  with_tool(() => {
    expect run_command("--by-folder --json", input: input)
      == CommandResult { stdout: "{json.pretty(expected.words().list().join(""))}\n" }
    expect run_command("--json", input: input).stdout.ends_with("\"parted\": []\n}\n")
  })
}

test "a file that goes with one that isn't listed is bad input" with scenarios {
  input = input_of(
    files: [file("web/cart_test.ts", 20, goes_with: "web/basket.ts"), file("web/cart.ts", 30)],
    rules: [("web", ["dee"])],
    capacities: [("dee", 250)],
  )

  stderr = `split-review: file "web/cart_test.ts" goes with "web/basket.ts", which isn't listed`
  with_tool(() => {
    expect run_command("", input: input) == CommandResult { exit_code: 2, stderr: "{stderr}\n" }
  })
}

// Files api/a.go, api/b.go and so on, with these lines. In a chain, each needs the one before.
fn bo_has(lines: List<Int>, capacity: Int, is_chain: Bool) -> Text {
  paths = "abcdef".chars.map(letter => "api/{letter}.go")
  files = List.filled_by(lines.size, at => {
    file(paths[at], lines[at], if is_chain and at > 0 { [paths[at - 1]] } else { [] })
  })

  input_of(files, rules: [("api", ["bo"])], capacities: [("bo", capacity)])
}

test "--max-files cuts a chain into rounds" with scenarios {
  stdout = """
    Round 1
      Review 1 for bo: 3 files, 3 lines
        1  api/a.go
        1  api/b.go
        1  api/c.go

    Round 2
      Review 2 for bo: 3 files, 3 lines, after review 1
        1  api/d.go
        1  api/e.go
        1  api/f.go

    6 files and 6 changed lines, in 2 reviews over 2 rounds.

    No owner holds things up.

    """
  expect_plan("--max-files 3", bo_has([1, 1, 1, 1, 1, 1], 400, is_chain: true), stdout)
}

test "files with no lines count toward it" with scenarios {
  stdout = """
    Round 1
      Review 1 for bo: 2 files, 0 lines
        0  api/a.go
        0  api/b.go

    Round 2
      Review 2 for bo: 2 files, 0 lines, after review 1
        0  api/c.go
        0  api/d.go

    4 files and 0 changed lines, in 2 reviews over 2 rounds.

    No owner holds things up.

    """
  expect_plan("--max-files 2", bo_has([0, 0, 0, 0], 400, is_chain: true), stdout)
}

test "a review may have just that many files" with scenarios {
  stdout = """
    Round 1
      Review 1 for bo: 3 files, 12 lines
        5  api/a.go
        0  api/b.go
        7  api/c.go

    3 files and 12 changed lines, in 1 review over 1 round.

    No owner holds things up.

    """
  expect_plan("--max-files 3", bo_has([5, 0, 7], 400, is_chain: false), stdout)
}

test "one owner may have many reviews in a round" with scenarios {
  stdout = """
    Round 1
      Review 1 for bo: 1 file, 5 lines
        5  api/a.go

      Review 2 for bo: 1 file, 5 lines
        5  api/b.go

      Review 3 for bo: 1 file, 5 lines
        5  api/c.go

    3 files and 15 changed lines, in 3 reviews over 1 round.

    No owner holds things up.

    """
  expect_plan("--max-files 1", bo_has([5, 5, 5], 400, is_chain: false), stdout)
}

test "the limit on lines still applies" with scenarios {
  stdout = """
    Round 1
      Review 1 for bo: 1 file, 300 lines
        300  api/a.go

    Round 2
      Review 2 for bo: 2 files, 301 lines, after review 1
        300  api/b.go
          1  api/c.go

    Round 3
      Review 3 for bo: 2 files, 2 lines, after review 2
        1  api/d.go
        1  api/e.go

    5 files and 603 changed lines, in 3 reviews over 3 rounds.

    No owner holds things up.

    """
  expect_plan("--max-files 2", bo_has([300, 300, 1, 1, 1], 1000, is_chain: true), stdout)
}

test "nobody is named for work that needs a review with no place left" with scenarios {
  stdout = """
    Round 1
      Review 1 for bo: 2 files, 20 lines
        10  api/a.go
        10  api/b.go

    Round 2
      Review 2 for bo: 2 files, 55 lines, after review 1
        45  api/c.go
        10  api/d.go

    4 files and 75 changed lines, in 2 reviews over 2 rounds.

    No owner holds things up.

    """
  expect_plan("--max-files 2", bo_has([10, 10, 45, 10], 60, is_chain: true), stdout)
}

test "but they are if it has one" with scenarios {
  stdout = """
    Round 1
      Review 1 for bo: 2 files, 20 lines
        10  api/a.go
        10  api/b.go

    Round 2
      Review 2 for bo: 2 files, 55 lines, after review 1
        45  api/c.go
        10  api/d.go

    4 files and 75 changed lines, in 2 reviews over 2 rounds.

    Owners who will hold things up:
      bo has 75 lines to review, and capacity for 60 a round.
        Nobody else may approve 75 of those lines.
        Work in review 2 waits for them to have room.

    """
  expect_plan("--max-files 3", bo_has([10, 10, 45, 10], 60, is_chain: true), stdout)
}

test "a bad --max-files is refused just as a bad --max-lines is" with scenarios {
  with_tool(() => {
    expect run_command("in --max-files 0").stderr.contains("at least 1")
    for value in ["0", "-1", "1.5", "x", "99999999999999999999", ""] {
      stderr = run_command("in --max-lines {value}").stderr.replace("lines", "files")
      expect run_command("in --max-files {value}") == CommandResult { exit_code: 2, stderr }
    }
  })
}

test "--max-files is in the help, and in --json only if it's given" with scenarios {
  with_tool(() => {
    expect run_command("--help").stdout.contains("--max-files N")

    without = run_command("in --json").stdout
    most = Int.max_value()
    expect not without.contains("max_files")
    expect run_command("in --json --max-files {most}").stdout
      == without.replace(`"max_approvers": 2`, "\"max_approvers\": 2,\n    \"max_files\": {most}")
  })
}

test "a cycle with too many files is flagged, and a folder with too many is parted" with scenarios {
  input = input_of(
    files: [
      file("web/a.ts", 1, ["web/c.ts"]),
      file("web/b.ts", 0, ["web/a.ts"]),
      file("web/c.ts", 0, ["web/b.ts"]),
      file("web/d.ts", 2),
    ],
    rules: [("web", ["dee"])],
    capacities: [("dee", 250)],
  )

  stdout = """
    Round 1
      Review 1 for dee: 3 files, 1 line (flagged)
        1  web/a.ts
        0  web/b.ts
        0  web/c.ts

      Review 2 for dee: 1 file, 2 lines
        2  web/d.ts

    4 files and 3 changed lines, in 2 reviews over 1 round.

    Flagged:
      Review 1 has 3 files (limit 2), because its 3 files depend on each other.

    Not kept together:
      Folder web is in reviews 1 and 2, because one review would have 4 files (limit 2).

    No owner holds things up.

    """
  expect_plan("--max-files 2 --by-folder", input, stdout)
}

// A copy of the pattern for each number from `first` up to `end`, with that number in place of #.
fn numbered(first: Int, end: Int, pattern: Str) -> Text {
  List.filled_by(end - first, at => pattern.replace("#", (first + at).zero_pad(3))).join("")
}

test "files of one size that go with one schema are refused without a long search" with scenarios {
  team: List<Text> = ["ann", "bo", "cy", "dee", "ed", "flo"]
  generated = List.filled_by(299, id => file("gen/f{id.zero_pad(3)}", 3, goes_with: "api.proto"))
  input = input_of(
    files: [file("api.proto", 10)] + generated,
    rules: [(".", team)],
    capacities: team.map(name => (name, 200)),
  )

  why = "because one review would need too many approvers (limit 2)"
  parts: List<Text> = [
    "Round 1\n  Review 1 for ann and bo: 130 files, 397 lines\n    10  api.proto  ann\n",
    numbered(0, 63, "     3  gen/f#   ann\n"),
    numbered(63, 129, "     3  gen/f#   bo\n"),
    "\n  Review 2 for cy: 66 files, 198 lines\n",
    numbered(129, 195, "    3  gen/f#\n"),
    "\n  Review 3 for dee: 66 files, 198 lines\n",
    numbered(195, 261, "    3  gen/f#\n"),
    "\n  Review 4 for ed: 38 files, 114 lines\n",
    numbered(261, 299, "    3  gen/f#\n"),
    "\n300 files and 907 changed lines, in 4 reviews over 1 round.\n\nNot kept together:\n",
    numbered(129, 299, "  gen/f# is apart from api.proto, {why}.\n"),
    "\nNo owner holds things up.\n",
  ]
  expect_plan("", input, parts.join(""))
}

test "nobody is named if they had room for the one whole file that could have gone sooner"
    with scenarios {
  input = input_of(
    files: [
      file("core/x", 300),
      file("bo/big", 220),
      file("bo/f1", 60, ["core/x"]),
      file("bo/f2", 60, ["core/x"]),
    ],
    rules: [("core", ["ann"]), ("bo", ["bo"])],
    capacities: [("ann", 400), ("bo", 300)],
  )

  stdout = """
    Round 1
      Review 1 for ann: 1 file, 300 lines
        300  core/x

      Review 2 for bo: 1 file, 220 lines
        220  bo/big

    Round 2
      Review 3 for bo: 2 files, 120 lines, after review 1
        60  bo/f1
        60  bo/f2

    4 files and 640 changed lines, in 3 reviews over 2 rounds.

    No owner holds things up.

    """
  expect_plan("", input, stdout)
}

// Bo is full in round 1. One of his files in ui could have joined Ann's review, and Cy may approve
// it.
fn ui_change(cy_capacity: Int) -> Text {
  input_of(
    files: [
      file("core/x", 300),
      file("bo/big", 300),
      file("bo/z", 0, ["bo/big"]),
      file("ui/f1", 60, ["core/x"]),
      file("ui/f2", 60, ["core/x"]),
    ],
    rules: [("core", ["ann"]), ("bo", ["bo"]), ("ui", ["bo", "cy"])],
    capacities: [("ann", 400), ("bo", 300), ("cy", cy_capacity)],
  )
}

test "or if a colleague had room for it" with scenarios {
  reviews = """
    Round 1
      Review 1 for bo: 2 files, 300 lines
        300  bo/big
          0  bo/z

      Review 2 for ann: 1 file, 300 lines
        300  core/x

    Round 2
      Review 3 for bo: 2 files, 120 lines, after review 2
        60  ui/f1
        60  ui/f2

    5 files and 720 changed lines, in 3 reviews over 2 rounds.

    """
  blame = """
    Owners who will hold things up:
      bo has 420 lines to review, and capacity for 300 a round.
        Nobody else may approve 300 of those lines.
        Work in review 3 waits for them to have room.

    """
  expect_plan("", ui_change(cy_capacity: 59), "{reviews}\n{blame}")
  expect_plan("", ui_change(cy_capacity: 60), "{reviews}\nNo owner holds things up.\n")
}

test "nobody is named for files that want the one place in a review, if a colleague had room"
    with scenarios {
  rivals =
    List.filled_by(20, id => file("{if id < 10 { "b" } else { "d" }}/f{id % 10}", 20, ["core/x"]))
  input = input_of(
    files: [
      file("core/x", 10),
      file("bo/big", 300),
      file("bo/z", 0, ["bo/big"]),
      file("dee/big", 300),
      file("dee/z", 0, ["dee/big"]),
    ] + rivals,
    rules: [
      ("core", ["ann"]),
      ("bo", ["bo"]),
      ("dee", ["dee"]),
      ("b", ["bo", "cy"]),
      ("d", ["dee", "cy"]),
    ],
    capacities: [("ann", 400), ("bo", 300), ("dee", 300), ("cy", 100)],
  )

  first_round = """
    Round 1
      Review 1 for bo: 2 files, 300 lines
        300  bo/big
          0  bo/z

      Review 2 for ann: 1 file, 10 lines
        10  core/x

      Review 3 for dee: 2 files, 300 lines
        300  dee/big
          0  dee/z

    """
  pairs = List.filled_by(10, at => {
    (owner, folder) = if at < 5 { ("bo", "b") } else { ("dee", "d") }
    "  Review {at + 4} for {owner}: 2 files, 40 lines, after review 2\n"
      + "    20  {folder}/f{at % 5 * 2}\n    20  {folder}/f{at % 5 * 2 + 1}\n\n"
  })

  summary = "25 files and 1,010 changed lines, in 13 reviews over 2 rounds."
  stdout = "{first_round}\nRound 2\n{pairs.join("")}{summary}\n\nNo owner holds things up.\n"
  expect_plan("--max-files 2", input, stdout)
}

test "a cycle waits for each owner who had no room for it in some earlier round" with scenarios {
  input = input_of(
    files: [
      file("a/0", 400),
      file("a/1", 400, ["a/0"]),
      file("a/2", 400, ["a/1"]),
      file("a/3", 400, ["a/2"]),
      file("a/4", 400, ["a/3"]),
      file("b/last", 400, ["a/4"]),
      file("b/z", 0, ["b/last"]),
      file("a/x", 10, ["b/x"]),
      file("b/x", 10, ["a/x"]),
    ],
    rules: [("a", ["ann"]), ("b", ["bo"])],
    capacities: [("ann", 400), ("bo", 400)],
  )

  chain = List.filled_by(5, at => {
    after = if at == 0 { "" } else { ", after review {at}" }
    "Round {at + 1}\n  Review {at + 1} for ann: 1 file, 400 lines{after}\n    400  a/{at}\n\n"
  })

  rest = """
    Round 6
      Review 6 for bo: 2 files, 400 lines, after review 5
        400  b/last
          0  b/z

    Round 7
      Review 7 for ann and bo: 2 files, 20 lines
        10  a/x  ann
        10  b/x  bo

    9 files and 2,420 changed lines, in 7 reviews over 7 rounds.

    Owners who will hold things up:
      ann has 2,010 lines to review, and capacity for 400 a round.
        Nobody else may approve 2,010 of those lines.
        Work in review 7 waits for them to have room.
      bo has 410 lines to review, and capacity for 400 a round.
        Nobody else may approve 410 of those lines.
        Work in review 7 waits for them to have room.

    """
  expect_plan("", input, chain.join("") + rest)
}

test "an owner whose capacity sets the plan's length is named" with scenarios {
  input = input_of(
    files: [file("a", 200), file("b", 200), file("c", 200, ["a"])],
    rules: [(".", ["bo"])],
    capacities: [("bo", 400)],
  )

  stdout = """
    Round 1
      Review 1 for bo: 2 files, 400 lines
        200  a
        200  b

    Round 2
      Review 2 for bo: 1 file, 200 lines, after review 1
        200  c

    3 files and 600 changed lines, in 2 reviews over 2 rounds.

    Owners who will hold things up:
      bo has 600 lines to review, and capacity for 400 a round.
        Nobody else may approve 600 of those lines.
        Work in review 2 waits for them to have room.

    """
  expect_plan("", input, stdout)
}

test "and so are owners whose capacity does so together" with scenarios {
  pairs = ["a", "b", "c", "d"].flat_map(folder => {
    [file("{folder}/x", 200), file("{folder}/y", 200, ["{folder}/x"])]
  })

  input = input_of(pairs, rules: [(".", ["bo", "cy"])], capacities: [("bo", 400), ("cy", 400)])
  stdout = """
    Round 1
      Review 1 for bo: 2 files, 400 lines
        200  a/x
        200  b/x

      Review 2 for cy: 2 files, 400 lines
        200  c/x
        200  d/x

    Round 2
      Review 3 for bo: 2 files, 400 lines, after review 1
        200  a/y
        200  b/y

      Review 4 for cy: 2 files, 400 lines, after review 2
        200  c/y
        200  d/y

    8 files and 1,600 changed lines, in 4 reviews over 2 rounds.

    Owners who will hold things up:
      bo has 800 lines to review, and capacity for 400 a round.
        Work in review 3 waits for them to have room.
      cy has 800 lines to review, and capacity for 400 a round.
        Work in review 4 waits for them to have room.

    """
  expect_plan("", input, stdout)
}
