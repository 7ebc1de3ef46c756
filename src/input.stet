// Reads the JSON description of a change, and refuses anything that would have to be guessed at.
import json { Json }
import unicode
import ./change { Change, File, FileId, Lines, Person, Reviewer }
import ./ownership { Rule }

pub data Invalid { message: Text }

data Input is Json {
  author: Text? = none,
  files: List<FileEntry>,
  rules: List<RuleEntry>,
  reviewers: List<ReviewerEntry>,
}

data FileEntry is Json {
  path: Text,
  lines: Lines,
  author: Text? = none,
  depends_on: List<Text> = [],
  goes_with: Text? = none,
}

data RuleEntry is Json { folder: Text, owners: List<Text>, inherit: Bool = false }
data ReviewerEntry is Json { name: Text, capacity: Lines }

// Whether this is the reviewer who has this name, however it's spelled.
spec fn is_called(reviewers: [Reviewer], person: Person, name: Str) -> Bool {
  reviewers.get(person) is some(reviewer) and name_key(reviewer.name) == name_key(name)
}

// The size of the rule's folder, if the rule applies to this path. A nearer rule has a longer one.
spec fn nearness(rule: RuleEntry, path: Str) -> Int {
  if ownership.folder_key(rule.folder) is some(folder) and ownership.covers(folder, path) {
    folder.size
  } else {
    -1
  }
}

// Someone owns a path if a rule that applies to it names them, and every nearer rule inherits.
spec fn is_owner(rules: [RuleEntry], reviewers: [Reviewer], path: Str, person: Person) -> Bool {
  any rule in rules {
    nearness(rule, path) >= 0
      and (any name in rule.owners { is_called(reviewers, person, name) })
      and every other in rules {
        other.inherit or nearness(other, path) <= nearness(rule, path)
      }
  }
}

// Whether the file has all that its entry says, and its rules' owners.
spec fn is_as_written(file: File, entry: FileEntry, input: Input, reviewers: [Reviewer]) -> Bool {
  opaque
  author = (entry.author else input.author) else return false
  file.path == entry.path
    and file.lines == entry.lines
    and (every person: Person {
      (person == file.author) == is_called(reviewers, person, author)
    })
    and (every person: Person {
      file.owners.has(person) == is_owner(input.rules, reviewers, entry.path, person)
    })
    and every id, other in input.files {
      file.depends_on.has(id) == entry.depends_on.has(other.path)
        and (file.goes_with == id) == (entry.goes_with == other.path)
    }
}

// Whether the change has the input's files and reviewers, in the same order, and no others.
spec fn is_read_from(change: Change, input: Input) -> Bool {
  change.files.size == input.files.size
    and (every id, file in change.files {
      is_as_written(file, input.files[id], input, change.reviewers)
    })
    and change.reviewers.size == input.reviewers.size
    and every person, reviewer in change.reviewers {
      reviewer.name == input.reviewers[person].name
        and reviewer.capacity == input.reviewers[person].capacity
    }
}

pub fn read(source: [u8]) -> Change {
  claim if succeeds {
    json.decode_strict<Input>(source) returns input and is_read_from(result, in_order(input))
  }

  input = json.decode_strict<Input>(source) catch e { fail Invalid { message: "{e}" } }
  resolve(in_order(input))
}

// Files and reviewers are sorted, so the order in which they were listed never affects the plan.
fn in_order(take input: Input) -> Input {
  claim is_permutation(result.files, old input.files)
  claim is_permutation(result.reviewers, old input.reviewers)
  claim result.rules == old input.rules and result.author == old input.author

  input.files.sort_by(file => file.path[..])
  input.reviewers.sort_by(reviewer => name_key(reviewer.name))
  input
}

fn resolve(input: Input) -> Change {
  claim if succeeds { is_read_from(result, input) }

  reviewers = input.reviewers.map(entry => Reviewer { name: entry.name, capacity: entry.capacity })
  people = number_reviewers(reviewers)
  rules = read_rules(input.rules, people)
  ids = number_files(input.files)
  check_total(input.files)
  check_for_near_misses(input)
  check_for_patterns(rules, input.files)

  var files = List<File>()
  for done, entry in input.files {
    invariant files.size == done
    invariant every id, file in files { is_as_written(file, input.files[id], input, reviewers) }

    file = File {
      path: entry.path,
      lines: entry.lines,
      author: author_of(entry, input.author, people),
      owners: ownership.owners_of(rules, entry.path),
      depends_on: read_dependencies(entry, ids),
      goes_with: read_companion(entry, ids),
    }

    prove every person: Person {
      file.owners.has(person) == is_owner(input.rules, reviewers, entry.path, person)
    } by {
      owners_are_as_written(input.rules, reviewers, people, rules, entry.path, person)
    }

    prove every id, other in input.files {
      file.depends_on.has(id) == entry.depends_on.has(other.path)
    }

    prove is_as_written(file, entry, input, reviewers)
    files.push(file)
  }

  Change { files, reviewers }
}

proof fn owners_are_as_written(
  entries: [RuleEntry],
  reviewers: [Reviewer],
  people: Map<Text, Person>,
  rules: Map<Text, Rule>,
  path: Str,
  person: Person,
) {
  require are_numbered(reviewers, people), are_rules_of(entries, rules, people)
  claim ownership.owns(rules, path, person) == is_owner(entries, reviewers, path, person)
}

// "Ann", "ann" and "@ann" are one person, or a respelled author could approve their own file.
fn name_key(name: Str) -> Text { unicode.name_key(unicode.trim(name).trim_prefix("@")) }

// An unknown author may be an owner under another name, such as their e-mail address, and would
// then be asked to approve their own file.
fn author_of(file: FileEntry, change_author: Text?, people: Map<Text, Person>) -> Person {
  name = file.author
    else change_author
    else fail Invalid { message: "file {json.quote(file.path)} has no author" }
  people.get(name_key(name)) else fail Invalid {
    message: "author {json.quote(name)} isn't a listed reviewer (one who doesn't review has capacity 0)",
  }
}

// Whether `people` has each reviewer under the key of their name, and nothing else.
spec fn are_numbered(reviewers: [Reviewer], people: Map<Text, Person>) -> Bool {
  (every person, reviewer in reviewers { people.get(name_key(reviewer.name)) == person })
    and every key, person in people {
      reviewers.get(person) is some(reviewer) and name_key(reviewer.name) == key
    }
}

fn number_reviewers(reviewers: [Reviewer]) -> Map<Text, Person> {
  claim if succeeds { are_numbered(reviewers, result) }

  var people = Map<Text, Person>()
  for person, reviewer in reviewers {
    key = name_key(reviewer.name)
    if key.is_empty() { fail Invalid { message: "a reviewer has no name" } }
    if people.has(key) {
      fail Invalid { message: "reviewer {json.quote(reviewer.name)} is listed twice" }
    }

    people[key] = person
  }

  people
}

spec fn is_rule_of(entry: RuleEntry, rule: Rule, people: Map<Text, Person>) -> Bool {
  rule.inherit == entry.inherit and every person: Person {
    rule.owners.has(person) == any name in entry.owners { people.get(name_key(name)) == person }
  }
}

// Whether `rules` has each entry under the key of its folder, and nothing else.
spec fn are_rules_of(
  entries: [RuleEntry],
  rules: Map<Text, Rule>,
  people: Map<Text, Person>,
) -> Bool {
  (every entry in entries {
    ownership.folder_key(entry.folder) is some(key)
      and rules.get(key) is some(rule)
      and is_rule_of(entry, rule, people)
  })
    and every key, _ in rules {
      any entry in entries { ownership.folder_key(entry.folder) == key }
    }
}

fn read_rules(entries: [RuleEntry], people: Map<Text, Person>) -> Map<Text, Rule> {
  claim if succeeds { are_rules_of(entries, result, people) }

  var rules = Map<Text, Rule>()
  for done, entry in entries {
    invariant are_rules_of(entries[..done], rules, people)

    folder = json.quote(entry.folder)
    key = ownership.folder_key(entry.folder)
      else fail Invalid { message: "folder {folder} isn't a plain path, such as a/b" }
    if rules.has(key) { fail Invalid { message: "folder {folder} has two rules" } }

    owners = entry.owners.map(name => people.get(name_key(name))
      else fail Invalid { message: "owner {json.quote(name)} of {folder} isn't a listed reviewer" })
    rules[key] = Rule { owners, inherit: entry.inherit }
  }

  rules
}

fn check_for_near_misses(input: Input) {
  folders = input.rules.map(rule => rule.folder[..])
  miss = ownership.find_near_miss(folders, input.files.map(file => file.path[..])) else return
  fail Invalid {
    message: "folder {json.quote(miss.folder)} would apply to file {json.quote(miss.path)}, "
      + "but for case, spaces or backslashes, or how an accent is encoded",
  }
}

fn check_for_patterns(rules: Map<Text, Rule>, files: [FileEntry]) {
  paths = files.map(file => file.path[..])
  for folder, _ in rules {
    if ownership.is_pattern(folder, paths) {
      fail Invalid {
        message: "folder {json.quote(folder)} looks like a pattern, and rules take plain paths",
      }
    }
  }
}

fn number_files(files: [FileEntry]) -> Map<Text, FileId> {
  claim if succeeds {
    (every id, file in files { result.get(file.path) == id })
      and every path, id in result { id < files.size and files[id].path == path }
  }

  var ids = Map<Text, FileId>()
  for id, file in files {
    if ownership.is_git_notation(file.path) {
      fail Invalid {
        message: "file {json.quote(file.path)} is a rename or a quoted path from git, "
          + "and has to be a plain path",
      }
    }

    if not ownership.is_plain_path(file.path) {
      fail Invalid { message: "file {json.quote(file.path)} isn't a plain path, such as a/b.c" }
    }

    if ids.has(file.path) {
      fail Invalid { message: "file {json.quote(file.path)} is listed twice" }
    }

    ids[file.path] = id
  }

  ids
}

// Every later sum is of some of these files' lines, so none of them can overflow if this doesn't.
fn check_total(files: [FileEntry]) {
  var total = 0
  for file in files {
    total = total.checked_add(file.lines)
      else fail Invalid { message: "the files have too many lines to add up" }
  }
}

fn read_dependencies(file: FileEntry, ids: Map<Text, FileId>) -> List<FileId> {
  claim if succeeds {
    every id: FileId {
      result.has(id) == any path in file.depends_on { ids.get(path) == id }
    }
  }

  var needed = file.depends_on.map(path => ids.get(path) else fail Invalid {
    message: "file {json.quote(file.path)} depends on {json.quote(path)}, which isn't listed",
  })

  needed.sort()
  needed.dedup()
  needed
}

fn read_companion(file: FileEntry, ids: Map<Text, FileId>) -> FileId? {
  claim if succeeds {
    if file.goes_with is some(path) {
      ids.has(path) and result == ids.get(path)
    } else {
      result is none
    }
  }

  path = try file.goes_with
  ids.get(path) else fail Invalid {
    message: "file {json.quote(file.path)} goes with {json.quote(path)}, which isn't listed",
  }
}
