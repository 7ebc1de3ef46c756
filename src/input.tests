import random

const sample = `
  {
    "author": "@Ann",
    "files": [
      {"path": "web/page.ts", "lines": 30, "author": "bo", "depends_on": ["api/a.go", "api/a.go"]},
      {"path": "api/a.go", "lines": 12}
    ],
    "rules": [
      {"folder": "/", "owners": ["bo"]},
      {"folder": "api/", "owners": ["ANN"], "inherit": true}
    ],
    "reviewers": [{"name": "Bo", "capacity": 200}, {"name": "ann", "capacity": 0}]
  }
  `

test "names and paths are resolved, however a name is spelled" {
  expect read(sample) == Change {
    files: [
      File { path: "api/a.go", lines: 12, author: 0, owners: [0, 1] },
      File { path: "web/page.ts", lines: 30, author: 1, owners: [1], depends_on: [0] },
    ],
    reviewers: [Reviewer { name: "ann", capacity: 0 }, Reviewer { name: "Bo", capacity: 200 }],
  }
}

// The message for the sample with one piece replaced.
fn refusal(piece: Str, replacement: Str) -> Text {
  _ = read(sample.replace(piece, replacement)) catch e { return e.message }
  "accepted"
}

test "mistakes in the files are refused" {
  expect refusal("web/page.ts", "api/a.go") == `file "api/a.go" is listed twice`
  expect refusal("web/page.ts", "web/../x") == `file "web/../x" isn't a plain path, such as a/b.c`
  expect refusal(`"api/a.go"]`, `"b"]`) == `file "web/page.ts" depends on "b", which isn't listed`
  expect refusal(`"author": "@Ann",`, "") == `file "api/a.go" has no author`
  expect refusal("@Ann", each(" ", "ann@example.com")).contains("isn't a listed reviewer")
  expect refusal("12", "{Int.max_value()}") == "the files have too many lines to add up"
  expect refusal("12", "-1").starts_with(`"files[1].lines"`)
  expect refusal("depends_on", "depends").contains("depends")
}

test "a file may go with any that's listed, and doesn't depend on it" {
  expect read(sample.replace("12", `12, "goes_with": "web/page.ts"`)).files[0]
    == File { path: "api/a.go", lines: 12, author: 0, owners: [0, 1], goes_with: 1 }
  expect refusal("12", `12, "goes_with": "api/a.go"`) == "accepted"
  expect refusal("12", `12, "goes_with": "web"`)
    == `file "api/a.go" goes with "web", which isn't listed`
}

test "mistakes in the rules and reviewers are refused" {
  expect refusal(`"api/",`, `".",`) == `folder "." has two rules`
  expect refusal(`"api/",`, `"*.go",`) == `folder "*.go" isn't a plain path, such as a/b`
  expect refusal("ANN", "anne") == `owner "anne" of "api/" isn't a listed reviewer`
  expect refusal("Bo", "@ann") == `reviewer "ann" is listed twice`
  expect refusal("Bo", "@") == "a reviewer has no name"
  expect refusal("200", "-1").starts_with(`"reviewers[0].capacity"`)
}

test "damaged input is read or refused, and never panics" (position: u16, new_byte: u8?) {
  var source = copy sample.bytes
  at = Int(position) % source.size
  if new_byte is some(byte) { source[at] = byte } else { source.truncate(at) }
  _ = read(source) catch e {
    expect not e.message.is_empty()
    return
  }
}

test "a pattern with no star isn't taken for a folder that has no changes" {
  pattern = each("ap?", "api/?.go", "api/[a-c].go", `{api,lib}`)
  expect refusal(`"api/",`, "{json.quote(pattern)},")
    == "folder {json.quote(pattern)} looks like a pattern, and rules take plain paths"
}

// Whether the owner who's named for this folder, and not the one at the top, owns this file.
fn is_applied(folder: Str, path: Str) -> Bool {
  change = resolve(Input {
    author: "top",
    files: [FileEntry { path, lines: 1 }],
    rules: [RuleEntry { folder: ".", owners: ["top"] }, RuleEntry { folder, owners: ["named"] }],
    reviewers: [
      ReviewerEntry { name: "named", capacity: 1 },
      ReviewerEntry { name: "top", capacity: 1 },
    ],
  })

  change.files[0].owners == [0]
}

// Ways to write a pattern for a letter, which goes in place of the #.
table Spelling  | template: Str {
  plain         | "#"
  star          | "*"
  question_mark | "?"
  set           | "[#x]"
  range         | "[a-z]"
  negated_set   | "[!x]"
  class         | "[[:alpha:]]"
  braces        | `{#,x}`
  spaced_braces | `{x, #}`
  brace_range   | `{a..z}`
  escaped       | `\#`
}

test "a rule that's written to match a file is applied to it or refused, and never ignored" (
  spellings: [Spelling; 6],
) {
  letters = each("ab", "abcd", "abcdef")
  var folder = ""
  for at, letter in letters.char_list() {
    if at > 0 and at % 2 == 0 { folder += "/" }
    folder += spellings[at].template.replace("#", "{letter}")
  }

  expect is_applied(folder, "ab/cd/ef") catch _ { not "ab/cd/ef".starts_with(folder) }
}

test "a real folder may have a name that looks like a pattern, whether or not it has changes" {
  folder = each("app/[id]", "app/[...slug]", "app/[[lang]]", `{{name}}`, "app/why?")
  expect is_applied(folder, "{folder}/page.ts")
  expect not is_applied(folder, "app/home/page.ts")
}

// The message for a change of these files, with a rule for each of these folders.
fn verdict(folders: List<Text>, paths: List<Text>) -> Text {
  _ = resolve(Input {
    author: "ann",
    files: paths.map(path => FileEntry { path, lines: 5 }),
    rules: folders.map(folder => RuleEntry { folder, owners: ["ann"] }),
    reviewers: [ReviewerEntry { name: "ann", capacity: 100 }],
  }) catch e {
    return e.message
  }

  "accepted"
}

test "a path that git has abbreviated or quoted is refused" {
  path = each(`{old => sec}/key.go`, "old.go => sec/key.go", `"sec/k\303\251y.go"`)
  expect verdict([".", "sec"], [path])
    == "file {json.quote(path)} is a rename or a quoted path from git, and has to be a plain path"
}

test "a rule that only misses a file by case, spaces, backslashes or encoding is refused" {
  cases: List<(Text, Text)> = [
    ("sec", `sec\key.go`),
    ("sec", `.\sec\key.go`),
    ("Sec", "sec/key.go"),
    ("Sec ", "sec/key.go"),
    ("/sec/ ", "sec/key.go"),
    (`sec\`, "sec/key.go"),
    ("sec/key.go", "sec/key.go\r"),
    ("ÉTÉ", "été/key.go"),
    (". ", "key.go"),
    ("caf\u{e9}", "cafe\u{301}/key.go"),
    ("cafe\u{301}", "caf\u{e9}/key.go"),
    ("CAFE\u{301}.go", "caf\u{e9}.go"),
    ("e\u{302}\u{323}", "e\u{323}\u{302}/key.go"),
  ]

  (folder, path) = cases[each(0..cases.size)]
  expect verdict([folder], [path])
    == "folder {json.quote(folder)} would apply to file {json.quote(path)}, "
      + "but for case, spaces or backslashes, or how an accent is encoded"
}

test "folders that differ only in spelling may each have a rule" {
  expect verdict(["Docs", "docs", "Sec"], ["Docs/a.md", "docs/a.md"]) == "accepted"
  expect verdict([`docs\api`, "docs/api"], ["docs/api/a.md"]) == "accepted"
  expect verdict(["caf\u{e9}", "cafe\u{301}"], ["caf\u{e9}/a.md", "cafe\u{301}/a.md"]) == "accepted"
  expect verdict(["Docs", "docs"], ["DOCS/a.md"]) != "accepted"
  expect verdict(["Docs", "docs/api"], ["docs/api/a.md"]) != "accepted"
}

test "a different accent, or none, makes a different folder" {
  expect verdict(["caf\u{e9}"], ["cafe/a.go", "caf\u{e8}/a.go", "cafe\u{300}/a.go"]) == "accepted"
}

test "an odd path that misleads no rule is taken as it's written" {
  path: Text = each(`a\b.go`, "a=>b.go", `sec/"a".go`, "sec/ a.go", "Secret/a.go", "se c/a.go")
  expect verdict([".", "sec"], [path]) == "accepted"
}

// A path as it was meant, and as it was written. Each row of `variants` is one name.
data Spelled { names: List<Size>, parts: List<Text>, text: Text }

const variants: List<List<Text>> = [
  ["sec", "Sec", "SEC", " sec", "sec ", "\tSec\u{a0}"],
  ["secé", "SECÉ", "secé ", "sece\u{301}", "SECE\u{301}"],
  ["s ec", " S ec"],
]

fn spelled(edit rng: random.Rng, depth: Size) -> Spelled {
  names = List.filled_by(depth, _ => Size(rng.below(variants.size)))
  var text = ""
  for at, name in names {
    if at > 0 {
      text += if rng.chance(0.2) { `\` } else { "/" }
    }

    text += variants[name][if rng.chance(0.3) { rng.below(variants[name].size) } else { 0 }]
  }

  Spelled { names, parts: text.split('/').map(part => "{part}"), text }
}

fn Spelled.is_meant_for(self, file: Spelled) -> Bool {
  file.names.first_items(@names.size) == @names
}

test "every rule that's meant for a file is applied, or else the input is refused" (seed: u64) {
  var rng = random.new(seed)
  for _ in 0..20 {
    files = List.filled_by(2, _ => spelled(edit rng, rng.between(1, 3)))
    rules = List.filled_by(rng.between(1, 5), _ => spelled(edit rng, rng.between(1, 2)))

    var mistakes = List<Text>()
    for file in files {
      meant = rules.filter(rule => rule.is_meant_for(file))
      applied = meant.filter(rule => file.parts.first_items(rule.parts.size) == rule.parts)
      for rule in meant {
        if applied.any(other => other.names == rule.names) { continue }
        mistakes.push("folder {json.quote(rule.text)} would apply to file {json.quote(file.text)},")
      }
    }

    // A backslash before a letter makes a pattern that can't be read, unless it's for some file.
    for rule in rules {
      if rule.text.lower_ascii().contains(`\s`) and not files.any(file => rule.is_meant_for(file)) {
        mistakes.push("folder {json.quote(rule.text)} looks like a pattern")
      }
    }

    found = verdict(
      Set.of(rules.map(rule => rule.text)).keys() + ["."],
      Set.of(files.map(file => file.text)).keys(),
    )

    expect (found == "accepted") == mistakes.is_empty()
    expect found == "accepted" or mistakes.any(mistake => found.starts_with(mistake))
  }
}

test "a file is never left to the wrong owners, however git prints its path" {
  path = "top/sec/key.go"
  printed: Text = each(
    path,
    json.quote(path),
    "old.go => {path}",
    `"\303\251.go" => ` + path,
    `top/sec/{old.go => key.go}`,
    `top/{old => sec}/key.go`,
    `top/{ => sec}/key.go`,
    `top/sec/{old => }/key.go`,
  )

  expect is_applied(each("top", "top/sec", path), printed) catch _ { printed != path }
}
