// Reads the JSON description of a change, and refuses anything that would have to be guessed at.
import json { Json }
import unicode
import ./change { Change, File, FileId, Lines, Person, Reviewer }
import ./ownership { Rule }

pub data Invalid { message: Text }

data Input is Json {
  author: Text? = none,
  files: List<FileEntry>,
  rules: List<RuleEntry>,
  reviewers: List<ReviewerEntry>,
}

data FileEntry is Json {
  path: Text,
  lines: Lines,
  author: Text? = none,
  depends_on: List<Text> = [],
}

data RuleEntry is Json { folder: Text, owners: List<Text>, inherit: Bool = false }
data ReviewerEntry is Json { name: Text, capacity: Lines }

// Files and reviewers are sorted, so the order in which they were listed never affects the plan.
pub fn read(source: [u8]) -> Change {
  var input = json.decode_strict<Input>(source) catch e { fail Invalid { message: "{e}" } }
  input.files.sort_by(file => file.path[..])
  input.reviewers.sort_by(reviewer => name_key(reviewer.name))

  people = number_reviewers(input.reviewers)
  rules = read_rules(input.rules, people)
  ids = number_files(input.files)
  check_total(input.files)

  files = input.files.map(entry => File {
    path: entry.path,
    lines: entry.lines,
    author: author_of(entry, input.author, people),
    owners: ownership.owners_of(rules, entry.path),
    depends_on: read_dependencies(entry, ids),
  })

  reviewers = input.reviewers.map(entry => Reviewer { name: entry.name, capacity: entry.capacity })
  Change { files, reviewers }
}

// "Ann", "ann" and "@ann" are one person, or a respelled author could approve their own file.
fn name_key(name: Str) -> Text { unicode.name_key(unicode.trim(name).trim_prefix("@")) }

// An unknown author may be an owner under another name, such as their e-mail address, and would
// then be asked to approve their own file.
fn author_of(file: FileEntry, change_author: Text?, people: Map<Text, Person>) -> Person {
  name = file.author
    else change_author
    else fail Invalid { message: "file {json.quote(file.path)} has no author" }
  people.get(name_key(name)) else fail Invalid {
    message: "author {json.quote(name)} isn't a listed reviewer (one who doesn't review has capacity 0)",
  }
}

fn number_reviewers(reviewers: [ReviewerEntry]) -> Map<Text, Person> {
  var people = Map<Text, Person>()
  for person, reviewer in reviewers {
    key = name_key(reviewer.name)
    if key.is_empty() { fail Invalid { message: "a reviewer has no name" } }
    if people.has(key) {
      fail Invalid { message: "reviewer {json.quote(reviewer.name)} is listed twice" }
    }

    people[key] = person
  }

  people
}

fn read_rules(entries: [RuleEntry], people: Map<Text, Person>) -> Map<Text, Rule> {
  var rules = Map<Text, Rule>()
  for entry in entries {
    folder = json.quote(entry.folder)
    key = ownership.folder_key(entry.folder)
      else fail Invalid { message: "folder {folder} isn't a plain path, such as a/b" }
    if rules.has(key) { fail Invalid { message: "folder {folder} has two rules" } }

    owners = entry.owners.map(name => people.get(name_key(name))
      else fail Invalid { message: "owner {json.quote(name)} of {folder} isn't a listed reviewer" })
    rules[key] = Rule { owners, inherit: entry.inherit }
  }

  rules
}

fn number_files(files: [FileEntry]) -> Map<Text, FileId> {
  var ids = Map<Text, FileId>()
  for id, file in files {
    if not ownership.is_plain_path(file.path) {
      fail Invalid { message: "file {json.quote(file.path)} isn't a plain path, such as a/b.c" }
    }

    if ids.has(file.path) {
      fail Invalid { message: "file {json.quote(file.path)} is listed twice" }
    }

    ids[file.path] = id
  }

  ids
}

// Every later sum is of some of these files' lines, so none of them can overflow if this doesn't.
fn check_total(files: [FileEntry]) {
  var total = 0
  for file in files {
    total = total.checked_add(file.lines)
      else fail Invalid { message: "the files have too many lines to add up" }
  }
}

fn read_dependencies(file: FileEntry, ids: Map<Text, FileId>) -> List<FileId> {
  var needed = file.depends_on.map(path => ids.get(path) else fail Invalid {
    message: "file {json.quote(file.path)} depends on {json.quote(path)}, which isn't listed",
  })

  needed.sort()
  needed.dedup()
  needed
}
