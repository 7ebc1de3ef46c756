// These tests run the real main on a simulated machine. They cover what it reads, its options and
// its exit codes, and those in command/ cover the plans that it prints.
import json
import server/scenarios { CommandResult, run_command, start_command }
import ./command/inputs { file, input_of }

with scenarios

pub const example: Str = embed "../examples/rename.json"
const example_plan: Str = embed "../examples/rename.txt"
const readme: Str = embed "../README.md"
const first_example: Str = embed "../examples/small.json"

// The machine has the example in a file called "in".
pub fn with_tool(scene: fn()) {
  scenarios.run(main, autostart: false, files: [("in", example)], scene)
}

// Expects the command to succeed, and to print just this.
pub fn expect_plan(arguments: Str, input: Str, stdout: Str) {
  with_tool(() => {
    expect run_command(arguments, input: input) == CommandResult { stdout }
  })
}

// This JSON, which has no spaces in its strings, as --json lays it out.
pub fn as_printed(source: Str) -> Text { "{json.pretty(source.words().list().join(""))}\n" }

test "the example's plan, from a file or standard input" {
  with_tool(() => {
    expect run_command("in") == CommandResult { stdout: example_plan }
    expect run_command("", input: example) == CommandResult { stdout: example_plan }
    expect run_command("-", input: example) == CommandResult { stdout: example_plan }
  })
}

test "README.md shows its first example and that example's whole plan" {
  with_tool(() => {
    expect readme.contains("```json\n{first_example}```")
    expect readme.contains("```text\n{run_command("", input: first_example).stdout}```")
  })
}

test "a change with no files has an empty plan" {
  with_tool(() => {
    expect run_command("", input: `{"files": [], "rules": [], "reviewers": []}`) == CommandResult {
      stdout: "0 files and 0 changed lines, in 0 reviews over 0 rounds.\n\nNo owner holds things up.\n",
    }
  })
}

// This input is written out, since the test is of how it may be written.
test "a file may have its own author, a rule may inherit, and names may be spelled several ways" {
  input = `
    {"author": "@Ann",
     "files": [{"path": "api/a.go", "lines": 12},
               {"path": "api/b.go", "lines": 30, "depends_on": ["api/a.go"], "author": "BO"}],
     "rules": [{"folder": ".", "owners": ["ann"]},
               {"folder": "api/", "owners": ["bo"], "inherit": true}],
     "reviewers": [{"name": "ann", "capacity": 300}, {"name": "bo", "capacity": 500}]}
    `
  stdout = """
    Round 1
      Review 1 for bo and ann: 2 files, 42 lines
        12  api/a.go  bo
        30  api/b.go  ann

    2 files and 42 changed lines, in 1 review over 1 round.

    No owner holds things up.

    """
  with_tool(() => {
    scenarios.write_file("change.json", input)
    expect run_command("change.json") == CommandResult { stdout }
  })
}

test "Docs and docs go to their own owners" {
  input = input_of(
    files: [file("Docs/a.md", 5), file("docs/a.md", 7)],
    rules: [("Docs", ["ann"]), ("docs", ["bo"]), ("Sec", ["guard"])],
    capacities: [("ann", 100), ("bo", 100), ("guard", 100)],
  )

  stdout = """
    Round 1
      Review 1 for ann: 1 file, 5 lines
        5  Docs/a.md

      Review 2 for bo: 1 file, 7 lines
        7  docs/a.md

    2 files and 12 changed lines, in 2 reviews over 1 round.

    No owner holds things up.

    """
  expect_plan("", input, stdout)
}

test "--json gives the same plan to other programs" {
  with_tool(() => {
    printed = run_command("in --json").stdout
    expect display.as_text(json.decode_strict<Report>(printed)) == example_plan

    review = json.parse(printed).at("reviews").item(0).json()
    expect review.replace(" ", "").replace("\n", "")
      == `{"number":1,"round":1,"lines":210,"approvers":["bo"],"after":[],`
        + `"over_size_limit":false,"over_approver_limit":false,"files":[`
        + `{"path":"core/money.go","lines":120,"approver":"bo"},`
        + `{"path":"core/money_test.go","lines":90,"approver":"bo"}]}`
  })
}

test "--max-files is in the help, and in --json only if it's given" {
  with_tool(() => {
    expect run_command("--help").stdout.contains("--max-files N")

    without = run_command("in --json").stdout
    most = Int.max_value()
    expect not without.contains("max_files")
    expect run_command("in --json --max-files {most}").stdout
      == without.replace(`"max_approvers": 2`, "\"max_approvers\": 2,\n    \"max_files\": {most}")
  })
}

test "a path or a name can't forge a line or control the terminal" {
  input = example.replace("README.md", `x\nRound 9`).replace("dee", `d\u001b[2J`)
  with_tool(() => {
    result = run_command("", input: input)
    expect result.exit_code == 0
    expect not result.stdout.contains("\nRound 9") and not result.stdout.bytes.has(0x1b)
  })
}

test "files that nobody may approve are all listed, and there's no plan" {
  input = example.replace(`["ann", "bo"]`, `["bo"]`).replace(`["dee"]`, "[]")
  stderr = """
    split-review: there's no plan, because nobody may approve:
      README.md: its only owner is its author
      web/cart.ts: nobody owns it
      web/checkout.ts: nobody owns it
      web/receipt.ts: nobody owns it

    """
  with_tool(() => {
    expect run_command("", input: input) == CommandResult { exit_code: 1, stderr }
  })
}

test "a folder's only owner may not approve their own file, even if the top folder has others" {
  input = input_of(
    files: [file("api/a.go", 12), file("web/a.ts", 30)],
    rules: [(".", ["bo"]), ("web", ["me"])],
    capacities: [("bo", 400)],
  )

  stderr = """
    split-review: there's no plan, because nobody may approve:
      web/a.ts: its only owner is its author

    """
  with_tool(() => {
    expect run_command("", input: input) == CommandResult { exit_code: 1, stderr }
  })
}

test "bad input and bad options exit with 2" {
  with_tool(() => {
    expect run_command("x")
      == CommandResult { exit_code: 2, stderr: "split-review: \"x\": no such file or folder\n" }
    expect run_command("", input: example.replace("tax.go\", \"lines", "invoice.go\", \"lines"))
      == CommandResult {
        exit_code: 2,
        stderr: "split-review: file \"billing/invoice.go\" is listed twice\n",
      }

    expect run_command("", input: "[").exit_code == 2
    expect run_command("in --max-lines 0").exit_code == 2
    expect run_command("in --max-approvers 0").exit_code == 2
  })
}

test "a bad --max-files is refused just as a bad --max-lines is" {
  with_tool(() => {
    expect run_command("in --max-files 0").stderr.contains("at least 1")
    for value in ["0", "-1", "1.5", "x", "99999999999999999999", ""] {
      stderr = run_command("in --max-lines {value}").stderr.replace("lines", "files")
      expect run_command("in --max-files {value}") == CommandResult { exit_code: 2, stderr }
    }
  })
}

test "a misspelled path exits with 2, and is named" {
  // Each has a file's path, a rule's folder, and which of those is misspelled.
  cases: List<(Text, Text, Text)> = [
    (`{old => sec}/key.go`, "sec", `"{old => sec}/key.go"`),
    (`sec\key.go`, "sec", `"sec\\key.go"`),
    ("sec/key.go", "Sec ", `"Sec "`),
  ]

  with_tool(() => {
    for (path, folder, wrong) in cases {
      input = input_of(
        files: [file(path, 5)],
        rules: [(".", ["top"]), (folder, ["guard"])],
        capacities: [("top", 100), ("guard", 100)],
      )

      result = run_command("", input: input)
      expect result.exit_code == 2 and result.stdout == ""
      expect result.stderr.contains(wrong) and result.stderr.contains("key.go")
    }
  })
}

test "a file that goes with one that isn't listed is bad input" {
  input = input_of(
    files: [file("web/cart_test.ts", 20, goes_with: "web/basket.ts"), file("web/cart.ts", 30)],
    rules: [("web", ["dee"])],
    capacities: [("dee", 250)],
  )

  stderr = `split-review: file "web/cart_test.ts" goes with "web/basket.ts", which isn't listed`
  with_tool(() => {
    expect run_command("", input: input) == CommandResult { exit_code: 2, stderr: "{stderr}\n" }
  })
}

test "a reader that goes away ends the tool with 141" {
  with_tool(() => {
    process = start_command("in")
    process.close_output()
    expect process.wait_for_exit(1m) == 141
  })
}
