fn sample_rules() -> Map<Text, Rule> {
  Map.of_pairs([
    ("", Rule { owners: [0] }),
    ("api", Rule { owners: [1] }),
    ("api/auth", Rule { owners: [2, 1], inherit: true }),
    ("api/schema.sql", Rule { owners: [3] }),
    ("vendor", Rule { owners: [] }),
  ])
}

test "the nearest rule decides" {
  expect owners_of(sample_rules(), "README") == [0]
  expect owners_of(sample_rules(), "api/v1/list.go") == [1]
  expect owners_of(sample_rules(), "api/schema.sql") == [3]
  expect owners_of(sample_rules(), "vendor/zlib.c") == []
  expect owners_of(Map(), "README") == []
}

test "a rule doesn't reach a folder whose name only starts the same way" {
  expect owners_of(sample_rules(), each("apiary/hive.go", "api.go", "web/api/x.go")) == [0]
}

test "inheriting stops at the first rule that doesn't inherit" {
  expect owners_of(sample_rules(), "api/auth/login.go") == [1, 2]
}

test "a folder may be written with slashes around it, but not as a pattern" {
  expect folder_key(each("a/b", "/a/b", "a/b/", "/a/b/")) == "a/b"
  expect folder_key(each("", ".", "/")) == ""
  expect folder_key(each("a/*", "*.sql", "a//b", "./a", "a/../b")) is none
}

expect not is_plain_path(each("", "/a", "a/", "a//b", "./a", "a/../b"))
expect is_plain_path(each("a", ".ci/run", "a b/ü..c"))

type Name = a | ab | b

fn joined(names: [Name]) -> Text { names.map(name => "{name.name}").join("/") }

test "owners match a model that compares whole names" (
  written: List<(List<Name>, Rule)>,
  folders: List<Name>,
  last: Name,
) {
  names = folders + [last]
  by_names = Map.of_pairs(written)
  var rules = Map<Text, Rule>(), expected = Set<Person>()
  for folder, rule in by_names { rules[joined(folder)] = rule }
  for depth in 0..=names.size {
    rule = by_names.get(names[..depth]) else continue
    if not rule.inherit { expected = Set() }
    expected.extend(rule.owners)
  }

  expect owners_of(rules, joined(names)) == expected.keys().sorted()
}
