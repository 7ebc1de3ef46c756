// These tests run the real main on a simulated machine.
import json
import server/scenarios { CommandResult, run_command, start_command }

const example: Str = embed "../examples/rename.json"
const example_plan: Str = embed "../examples/rename.txt"

fn with_tool(scene: fn()) {
  scenarios.run(main, autostart: false, files: [("in", example)], scene)
}

test "the example's plan, from a file or standard input" with scenarios {
  with_tool(() => {
    expect run_command("in") == CommandResult { stdout: example_plan }
    expect run_command("", input: example) == CommandResult { stdout: example_plan }
    expect run_command("-", input: example) == CommandResult { stdout: example_plan }
  })
}

test "--json gives the same plan to other programs" with scenarios {
  with_tool(() => {
    printed = run_command("in --json").stdout
    expect display.as_text(json.decode_strict<Report>(printed)) == example_plan

    review = json.parse(printed).at("reviews").item(0).json()
    expect review.replace(" ", "").replace("\n", "")
      == `{"number":1,"round":1,"lines":210,"approvers":["bo"],"after":[],`
        + `"over_size_limit":false,"over_approver_limit":false,"files":[`
        + `{"path":"core/money.go","lines":120,"approver":"bo"},`
        + `{"path":"core/money_test.go","lines":90,"approver":"bo"}]}`
  })
}

test "a change with no files has an empty plan" with scenarios {
  with_tool(() => {
    expect run_command("", input: `{"files": [], "rules": [], "reviewers": []}`) == CommandResult {
      stdout: "0 files and 0 changed lines, in 0 reviews over 0 rounds.\n\nNo owner holds things up.\n",
    }
  })
}

test "the limits can be set, and what can't meet them is flagged" with scenarios {
  with_tool(() => {
    expect not run_command("in --max-lines 450").stdout.contains("lagged")

    tight = run_command("--max-lines 210 --max-approvers 1", input: example.replace("500", "300"))
    expect tight.stdout.contains("has 220 lines (limit 210), because it's a single file.")
    expect tight.stdout.contains("has 450 lines (limit 210) and 2 approvers (limit 1), because its")
    expect not tight.stdout.contains("has 210 lines")
  })
}

test "files that nobody may approve are all listed, and there's no plan" with scenarios {
  input = example.replace(`["ann", "bo"]`, `["bo"]`).replace(`["dee"]`, "[]")
  stderr = """
    split-review: there's no plan, because nobody may approve:
      README.md: its only owner is its author
      web/cart.ts: nobody owns it
      web/checkout.ts: nobody owns it
      web/receipt.ts: nobody owns it

    """
  with_tool(() => {
    expect run_command("", input: input) == CommandResult { exit_code: 1, stderr }
  })
}

test "bad input and bad options exit with 2" with scenarios {
  with_tool(() => {
    expect run_command("x")
      == CommandResult { exit_code: 2, stderr: "split-review: \"x\": no such file or folder\n" }
    expect run_command("", input: example.replace("tax.go\", \"lines", "invoice.go\", \"lines"))
      == CommandResult {
        exit_code: 2,
        stderr: "split-review: file \"billing/invoice.go\" is listed twice\n",
      }

    expect run_command("", input: "[").exit_code == 2
    expect run_command("in --max-lines 0").exit_code == 2
    expect run_command("in --max-approvers 0").exit_code == 2
  })
}

test "a path or a name can't forge a line or control the terminal" with scenarios {
  input = example.replace("README.md", `x\nRound 9`).replace("dee", `d\u001b[2J`)
  with_tool(() => {
    result = run_command("", input: input)
    expect result.exit_code == 0
    expect not result.stdout.contains("\nRound 9") and not result.stdout.bytes.has(0x1b)
  })
}

test "a reader that goes away ends the tool with 141" with scenarios {
  with_tool(() => {
    process = start_command("in")
    process.close_output()
    expect process.wait_for_exit(1m) == 141
  })
}

test "a misspelled path exits with 2, and is named" with scenarios {
  input = `
    {"author": "me", "files": [{"path": "sec/key.go", "lines": 5}],
     "rules": [{"folder": ".", "owners": ["top"]}, {"folder": "sec", "owners": ["guard"]}],
     "reviewers": [{"name": "me", "capacity": 0}, {"name": "top", "capacity": 100},
                   {"name": "guard", "capacity": 100}]}
    `
  cases: List<(Text, Text)> = [
    (`"sec/key.go"`, `"{old => sec}/key.go"`),
    (`"sec/key.go"`, `"sec\\key.go"`),
    (`"sec"`, `"Sec "`),
  ]

  with_tool(() => {
    for (right, wrong) in cases {
      result = run_command("", input: input.replace(right, wrong))
      expect result.exit_code == 2 and result.stdout == ""
      expect result.stderr.contains(wrong) and result.stderr.contains("key.go")
    }
  })
}

test "Docs and docs go to their own owners" with scenarios {
  input = `
    {"author": "me",
     "files": [{"path": "Docs/a.md", "lines": 5}, {"path": "docs/a.md", "lines": 7}],
     "rules": [{"folder": "Docs", "owners": ["ann"]}, {"folder": "docs", "owners": ["bo"]},
               {"folder": "Sec", "owners": ["guard"]}],
     "reviewers": [{"name": "me", "capacity": 0}, {"name": "ann", "capacity": 100},
                   {"name": "bo", "capacity": 100}, {"name": "guard", "capacity": 100}]}
    `
  stdout = """
    Round 1
      Review 1 for ann: 1 file, 5 lines
        5  Docs/a.md

      Review 2 for bo: 1 file, 7 lines
        7  docs/a.md

    2 files and 12 changed lines, in 2 reviews over 1 round.

    No owner holds things up.

    """
  with_tool(() => {
    expect run_command("", input: input) == CommandResult { stdout }
  })
}

// Ann is full in round 1. Her 40 lines in web are in round 2, and Bo may approve them too.
const web_change = `
  {"author": "me",
   "files": [
     {"path": "api/base.go", "lines": 100},
     {"path": "api/use.go", "lines": 30, "depends_on": ["api/base.go", "db/schema.go"]},
     {"path": "db/schema.go", "lines": 400},
     {"path": "web/a.go", "lines": 20, "depends_on": ["api/base.go"]},
     {"path": "web/b.go", "lines": 20, "depends_on": ["api/base.go"]}],
   "rules": [{"folder": "api", "owners": ["ann"]}, {"folder": "db", "owners": ["cy"]},
             {"folder": "web", "owners": ["ann", "bo"]}],
   "reviewers": [{"name": "me", "capacity": 0}, {"name": "ann", "capacity": 100},
                 {"name": "bo", "capacity": 40}, {"name": "cy", "capacity": 400}]}
  `

test "an owner is named for a wait only if no colleague had room for the work" with scenarios {
  reviews = """
    Round 1
      Review 1 for ann: 1 file, 100 lines
        100  api/base.go

      Review 2 for cy: 1 file, 400 lines
        400  db/schema.go

    Round 2
      Review 3 for ann: 3 files, 70 lines, after reviews 1 and 2
        30  api/use.go
        20  web/a.go
        20  web/b.go

    5 files and 570 changed lines, in 3 reviews over 2 rounds.

    """
  blame = """
    Owners who will hold things up:
      ann has 170 lines to review, and capacity for 100 a round.
        Nobody else may approve 130 of those lines.
        Work in review 3 waits for them to have room.

    """
  with_tool(() => {
    expect run_command("", input: web_change.replace(`: 40}`, `: 39}`))
      == CommandResult { stdout: "{reviews}\n{blame}" }
    expect run_command("", input: web_change)
      == CommandResult { stdout: "{reviews}\nNo owner holds things up.\n" }
  })
}

test "a large file may go to an owner with three quarters of the most capacity" with scenarios {
  input = `
    {"author": "me",
     "files": [{"path": "api/gen.go", "lines": 350}, {"path": "web/gen.go", "lines": 350}],
     "rules": [{"folder": "api", "owners": ["ann"]}, {"folder": "web", "owners": ["ann", "bo"]}],
     "reviewers": [{"name": "me", "capacity": 0}, {"name": "ann", "capacity": 320},
                   {"name": "bo", "capacity": 240}]}
    `
  side_by_side = """
    Round 1
      Review 1 for ann: 1 file, 350 lines
        350  api/gen.go

      Review 2 for bo: 1 file, 350 lines
        350  web/gen.go

    2 files and 700 changed lines, in 2 reviews over 1 round.

    Owners who will hold things up:
      bo has 350 lines to review, and capacity for 240 a round.
        They're over capacity in round 1.
      ann has 350 lines to review, and capacity for 320 a round.
        Nobody else may approve 350 of those lines.
        They're over capacity in round 1.

    """
  queued = """
    Round 1
      Review 1 for ann: 1 file, 350 lines
        350  api/gen.go

    Round 2
      Review 2 for ann: 1 file, 350 lines
        350  web/gen.go

    2 files and 700 changed lines, in 2 reviews over 2 rounds.

    Owners who will hold things up:
      ann has 700 lines to review, and capacity for 320 a round.
        Nobody else may approve 350 of those lines.
        Work in review 2 waits for them to have room.
        They're over capacity in rounds 1 and 2.

    """
  with_tool(() => {
    expect run_command("", input: input.replace("240", "239")) == CommandResult { stdout: queued }
    expect run_command("", input: input) == CommandResult { stdout: side_by_side }
  })
}
