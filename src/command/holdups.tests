// Whom the command names for holding things up, in the order of README.md's grounds.
import server/scenarios
import ./inputs { bo_has, file, input_of }
import ../main { as_printed, expect_plan }

with scenarios

test "--json gives an owner's figures, waiting reviews and overloaded rounds" {
  input = input_of(files: [file("a", 350), file("b", 350)], rules: [(".", ["bo"])], capacities: [
    ("bo", 300),
  ])

  expected = `
    {"limits": {"max_lines": 400, "max_approvers": 2, "max_files": 5},
     "rounds": 2,
     "reviews": [
       {"number": 1, "round": 1, "lines": 350, "approvers": ["bo"], "after": [],
        "over_size_limit": false, "over_approver_limit": false,
        "files": [{"path": "a", "lines": 350, "approver": "bo"}]},
       {"number": 2, "round": 2, "lines": 350, "approvers": ["bo"], "after": [],
        "over_size_limit": false, "over_approver_limit": false,
        "files": [{"path": "b", "lines": 350, "approver": "bo"}]}],
     "hold_ups": [{"name": "bo", "capacity": 300, "lines": 700, "sole_lines": 700,
                   "delayed_reviews": [2], "overloaded_rounds": [1, 2]}],
     "parted": []}
    `
  expect_plan("--json --max-files 5", input, as_printed(expected))
}

test "nobody is named for work that needs a review with no place left" {
  stdout = """
    Round 1
      Review 1 for bo: 2 files, 20 lines
        10  api/a.go
        10  api/b.go

    Round 2
      Review 2 for bo: 2 files, 55 lines, after review 1
        45  api/c.go
        10  api/d.go

    4 files and 75 changed lines, in 2 reviews over 2 rounds.

    No owner holds things up.

    """
  expect_plan("--max-files 2", bo_has([10, 10, 45, 10], 60, is_chain: true), stdout)
}

test "an owner is named for work that needs a review with a place left" {
  stdout = """
    Round 1
      Review 1 for bo: 2 files, 20 lines
        10  api/a.go
        10  api/b.go

    Round 2
      Review 2 for bo: 2 files, 55 lines, after review 1
        45  api/c.go
        10  api/d.go

    4 files and 75 changed lines, in 2 reviews over 2 rounds.

    Owners who will hold things up:
      bo has 75 lines to review, and capacity for 60 a round.
        Nobody else may approve 75 of those lines.
        Work in review 2 waits for them to have room.

    """
  expect_plan("--max-files 3", bo_has([10, 10, 45, 10], 60, is_chain: true), stdout)
}

test "nobody is named if they had room for the one whole file that could have gone sooner" {
  input = input_of(
    files: [
      file("core/x", 300),
      file("bo/big", 220),
      file("bo/f1", 60, ["core/x"]),
      file("bo/f2", 60, ["core/x"]),
    ],
    rules: [("core", ["ann"]), ("bo", ["bo"])],
    capacities: [("ann", 400), ("bo", 300)],
  )

  stdout = """
    Round 1
      Review 1 for ann: 1 file, 300 lines
        300  core/x

      Review 2 for bo: 1 file, 220 lines
        220  bo/big

    Round 2
      Review 3 for bo: 2 files, 120 lines, after review 1
        60  bo/f1
        60  bo/f2

    4 files and 640 changed lines, in 3 reviews over 2 rounds.

    No owner holds things up.

    """
  expect_plan("", input, stdout)
}

// Ann is full in round 1. Her 40 lines in web are in round 2, and Bo may approve them too.
fn web_change(bo_capacity: Int) -> Text {
  input_of(
    files: [
      file("api/base.go", 100),
      file("api/use.go", 30, ["api/base.go", "db/schema.go"]),
      file("db/schema.go", 400),
      file("web/a.go", 20, ["api/base.go"]),
      file("web/b.go", 20, ["api/base.go"]),
    ],
    rules: [("api", ["ann"]), ("db", ["cy"]), ("web", ["ann", "bo"])],
    capacities: [("ann", 100), ("bo", bo_capacity), ("cy", 400)],
  )
}

test "an owner is named for a wait only if no colleague had room for the work" {
  reviews = """
    Round 1
      Review 1 for ann: 1 file, 100 lines
        100  api/base.go

      Review 2 for cy: 1 file, 400 lines
        400  db/schema.go

    Round 2
      Review 3 for ann: 3 files, 70 lines, after reviews 1 and 2
        30  api/use.go
        20  web/a.go
        20  web/b.go

    5 files and 570 changed lines, in 3 reviews over 2 rounds.

    """
  blame = """
    Owners who will hold things up:
      ann has 170 lines to review, and capacity for 100 a round.
        Nobody else may approve 130 of those lines.
        Work in review 3 waits for them to have room.

    """
  expect_plan("", web_change(bo_capacity: 39), "{reviews}\n{blame}")
  expect_plan("", web_change(bo_capacity: 40), "{reviews}\nNo owner holds things up.\n")
}

// Bo is full in round 1. One of his files in ui could have joined Ann's review, and Cy may approve
// it.
fn ui_change(cy_capacity: Int) -> Text {
  input_of(
    files: [
      file("core/x", 300),
      file("bo/big", 300),
      file("bo/z", 0, ["bo/big"]),
      file("ui/f1", 60, ["core/x"]),
      file("ui/f2", 60, ["core/x"]),
    ],
    rules: [("core", ["ann"]), ("bo", ["bo"]), ("ui", ["bo", "cy"])],
    capacities: [("ann", 400), ("bo", 300), ("cy", cy_capacity)],
  )
}

test "nobody is named if a colleague had room for the one whole file that could have gone sooner" {
  reviews = """
    Round 1
      Review 1 for bo: 2 files, 300 lines
        300  bo/big
          0  bo/z

      Review 2 for ann: 1 file, 300 lines
        300  core/x

    Round 2
      Review 3 for bo: 2 files, 120 lines, after review 2
        60  ui/f1
        60  ui/f2

    5 files and 720 changed lines, in 3 reviews over 2 rounds.

    """
  blame = """
    Owners who will hold things up:
      bo has 420 lines to review, and capacity for 300 a round.
        Nobody else may approve 300 of those lines.
        Work in review 3 waits for them to have room.

    """
  expect_plan("", ui_change(cy_capacity: 59), "{reviews}\n{blame}")
  expect_plan("", ui_change(cy_capacity: 60), "{reviews}\nNo owner holds things up.\n")
}

test "nobody is named for files that want the one place in a review, if a colleague had room" {
  rivals =
    List.filled_by(20, id => file("{if id < 10 { "b" } else { "d" }}/f{id % 10}", 20, ["core/x"]))
  input = input_of(
    files: [
      file("core/x", 10),
      file("bo/big", 300),
      file("bo/z", 0, ["bo/big"]),
      file("dee/big", 300),
      file("dee/z", 0, ["dee/big"]),
    ] + rivals,
    rules: [
      ("core", ["ann"]),
      ("bo", ["bo"]),
      ("dee", ["dee"]),
      ("b", ["bo", "cy"]),
      ("d", ["dee", "cy"]),
    ],
    capacities: [("ann", 400), ("bo", 300), ("dee", 300), ("cy", 100)],
  )

  first_round = """
    Round 1
      Review 1 for bo: 2 files, 300 lines
        300  bo/big
          0  bo/z

      Review 2 for ann: 1 file, 10 lines
        10  core/x

      Review 3 for dee: 2 files, 300 lines
        300  dee/big
          0  dee/z

    """
  pairs = List.filled_by(10, at => {
    (owner, folder) = if at < 5 { ("bo", "b") } else { ("dee", "d") }
    "  Review {at + 4} for {owner}: 2 files, 40 lines, after review 2\n"
      + "    20  {folder}/f{at % 5 * 2}\n    20  {folder}/f{at % 5 * 2 + 1}\n\n"
  })

  summary = "25 files and 1,010 changed lines, in 13 reviews over 2 rounds."
  stdout = "{first_round}\nRound 2\n{pairs.join("")}{summary}\n\nNo owner holds things up.\n"
  expect_plan("--max-files 2", input, stdout)
}

test "a colleague with room for one of two waits excuses both, if a review could take only one" {
  input = input_of(
    files: [
      file("core/x", 300),
      file("bo/big", 300),
      file("bo/z", 0, ["bo/big"]),
      file("dee/big", 300),
      file("dee/z", 0, ["dee/big"]),
      file("b/f", 60, ["core/x"]),
      file("d/f", 60, ["core/x"]),
      file("bo/late", 150, ["core/x"]),
      file("dee/late", 150, ["core/x"]),
    ],
    rules: [
      ("core", ["ann"]),
      ("bo", ["bo"]),
      ("dee", ["dee"]),
      ("b", ["bo", "cy"]),
      ("d", ["dee", "cy"]),
    ],
    capacities: [("ann", 400), ("bo", 300), ("dee", 300), ("cy", 60)],
  )

  stdout = """
    Round 1
      Review 1 for bo: 2 files, 300 lines
        300  bo/big
          0  bo/z

      Review 2 for ann: 1 file, 300 lines
        300  core/x

      Review 3 for dee: 2 files, 300 lines
        300  dee/big
          0  dee/z

    Round 2
      Review 4 for bo: 2 files, 210 lines, after review 2
         60  b/f
        150  bo/late

      Review 5 for dee: 2 files, 210 lines, after review 2
         60  d/f
        150  dee/late

    9 files and 1,320 changed lines, in 5 reviews over 2 rounds.

    No owner holds things up.

    """
  expect_plan("", input, stdout)
}

test "a cycle waits for each owner who had no room for it in some earlier round" {
  input = input_of(
    files: [
      file("a/0", 400),
      file("a/1", 400, ["a/0"]),
      file("a/2", 400, ["a/1"]),
      file("a/3", 400, ["a/2"]),
      file("a/4", 400, ["a/3"]),
      file("b/last", 400, ["a/4"]),
      file("b/z", 0, ["b/last"]),
      file("a/x", 10, ["b/x"]),
      file("b/x", 10, ["a/x"]),
    ],
    rules: [("a", ["ann"]), ("b", ["bo"])],
    capacities: [("ann", 400), ("bo", 400)],
  )

  chain = List.filled_by(5, at => {
    after = if at == 0 { "" } else { ", after review {at}" }
    "Round {at + 1}\n  Review {at + 1} for ann: 1 file, 400 lines{after}\n    400  a/{at}\n\n"
  })

  rest = """
    Round 6
      Review 6 for bo: 2 files, 400 lines, after review 5
        400  b/last
          0  b/z

    Round 7
      Review 7 for ann and bo: 2 files, 20 lines
        10  a/x  ann
        10  b/x  bo

    9 files and 2,420 changed lines, in 7 reviews over 7 rounds.

    Owners who will hold things up:
      ann has 2,010 lines to review, and capacity for 400 a round.
        Nobody else may approve 2,010 of those lines.
        Work in review 7 waits for them to have room.
      bo has 410 lines to review, and capacity for 400 a round.
        Nobody else may approve 410 of those lines.
        Work in review 7 waits for them to have room.

    """
  expect_plan("", input, chain.join("") + rest)
}

test "an owner whose capacity sets the plan's length is named" {
  input = input_of(
    files: [file("a", 200), file("b", 200), file("c", 200, ["a"])],
    rules: [(".", ["bo"])],
    capacities: [("bo", 400)],
  )

  stdout = """
    Round 1
      Review 1 for bo: 2 files, 400 lines
        200  a
        200  b

    Round 2
      Review 2 for bo: 1 file, 200 lines, after review 1
        200  c

    3 files and 600 changed lines, in 2 reviews over 2 rounds.

    Owners who will hold things up:
      bo has 600 lines to review, and capacity for 400 a round.
        Nobody else may approve 600 of those lines.
        Work in review 2 waits for them to have room.

    """
  expect_plan("", input, stdout)
}

test "owners whose capacity sets the plan's length together are all named" {
  pairs = ["a", "b", "c", "d"].flat_map(folder => {
    [file("{folder}/x", 200), file("{folder}/y", 200, ["{folder}/x"])]
  })

  input = input_of(pairs, rules: [(".", ["bo", "cy"])], capacities: [("bo", 400), ("cy", 400)])
  stdout = """
    Round 1
      Review 1 for bo: 2 files, 400 lines
        200  a/x
        200  b/x

      Review 2 for cy: 2 files, 400 lines
        200  c/x
        200  d/x

    Round 2
      Review 3 for bo: 2 files, 400 lines, after review 1
        200  a/y
        200  b/y

      Review 4 for cy: 2 files, 400 lines, after review 2
        200  c/y
        200  d/y

    8 files and 1,600 changed lines, in 4 reviews over 2 rounds.

    Owners who will hold things up:
      bo has 800 lines to review, and capacity for 400 a round.
        Work in review 3 waits for them to have room.
      cy has 800 lines to review, and capacity for 400 a round.
        Work in review 4 waits for them to have room.

    """
  expect_plan("", input, stdout)
}
