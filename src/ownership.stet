// Folder ownership rules, and who owns a path under them.
import glob
import unicode
import ./change { Person }

// If `inherit` is set, the owners of the enclosing folder own this one too.
pub data Rule { owners: List<Person>, inherit: Bool = false }

// Whether `path` is spelled in the one way that rules are matched against, as in a/b/c.txt.
pub fn is_plain_path(path: Str) -> Bool {
  path.split('/').all(name => name != "" and name != "." and name != "..")
}

// Whether this is how git prints a rename, as in {old => new}/a.go, or a path with odd characters.
pub fn is_git_notation(path: Str) -> Bool { path.contains(" => ") or path.starts_with(`"`) }

// The key for a rule's folder: a plain path, or "" for the top of the repository. Returns none for
// a pattern with a star, since ignoring it would quietly give its files to the wrong owners.
pub fn folder_key(folder: Str) -> Str? {
  if folder == "." { return "" }
  key = folder.trim_prefix("/").trim_suffix("/")
  if key == "" or (is_plain_path(key) and not key.contains("*")) { key } else { none }
}

const pattern_marks = ascii_set(`?[{!\`)

// Whether this key seems to be meant as a pattern. Its marks alone don't settle that, since real
// folders have names such as app/[id]. So it has to apply to none of the changed paths as it's
// written, and either match one as a pattern, or be a pattern that we can't read.
pub fn is_pattern(key: Str, paths: [Str]) -> Bool {
  if key.find_in(pattern_marks) is none { return false }
  if paths.any(path => is_within(path, folder => folder == key)) { return false }

  pattern = glob.Pattern.read(key, glob.Options {}) catch _ {
    // If it's a changed folder's name with backslashes, `find_near_miss` decides.
    spelling = loose_spelling(key)
    return not paths.any(path => is_within(loose_spelling(path), folder => folder == spelling))
  }

  paths.any(path => is_within(path, folder => pattern.matches(folder)))
}

// A folder, as it's written, whose rule misses this path only by how one of them is spelled.
pub data NearMiss { folder: Text, path: Text }

// Docs and docs may be two real folders, so a rule may miss a path if another with the same loose
// spelling applies to it.
pub fn find_near_miss(folders: [Str], paths: [Str]) -> NearMiss? {
  by_spelling = folders.group_by(folder => loose_spelling(folder))
  for path in paths {
    spelling = loose_spelling(path)
    var above = spelling[..]
    loop {
      if by_spelling.get(above) is some(alike) and not alike.any(folder => applies(folder, path)) {
        return NearMiss { folder: alike[0], path }
      }

      if above == "" { break }
      above = parent_of(above)
    }
  }

  none
}

// Ignores case, how accents are encoded and the white space around each part, and reads a backslash
// as a slash. That can leave a part that names nothing, as in "sec/ " or .\sec, which is dropped.
fn loose_spelling(path: Str) -> Text {
  // This is Unicode's canonical caseless match, which normalizes both before and after folding.
  unicode.nfd(unicode.fold_full(unicode.nfd(path)))
    .replace(`\`, "/")
    .split('/')
    .map(part => unicode.trim(part))
    .filter(part => part != "" and part != ".")
    .join("/")
}

fn applies(folder: Str, path: Str) -> Bool {
  folder_key(folder) is some(key) and (key == "" or is_within(path, above => above == key))
}

// Whether this is true of the path, or of a folder above it.
fn is_within(path: Str, is_wanted: fn(Str) -> Bool) -> Bool {
  var folder = path
  while folder != "" and not is_wanted(folder) { folder = parent_of(folder) }
  folder != ""
}

// Whether a rule for this folder applies to the path: it's the top, the path itself, or above it.
pub spec fn covers(folder: [u8], path: [u8]) -> Bool {
  folder.is_prefix_of(path)
    and (folder.size == 0 or folder.size == path.size or path[folder.size] == '/')
}

// Someone owns a path if a rule that applies to it names them, and every nearer rule inherits.
pub spec fn owns(rules: Map<Text, Rule>, path: Str, person: Person) -> Bool {
  any folder, rule in rules {
    covers(folder, path) and rule.owners.has(person) and inherits_from(rules, path, folder.size)
  }
}

// Whether every rule that applies to the path, and has a longer folder than this, inherits.
pub spec fn inherits_from(rules: Map<Text, Rule>, path: Str, size: Int) -> Bool {
  every folder, rule in rules {
    if covers(folder, path) and folder.size > size { rule.inherit }
  }
}

// The owners of a plain path, in ascending order. `rules` is keyed by `folder_key`.
pub fn owners_of(rules: Map<Text, Rule>, path: Str) -> List<Person> {
  claim every person: Person { result.has(person) == owns(rules, path, person) }
  claim every at in 1..result.size { result[at - 1] < result[at] }

  var owners = List<Person>(), folder = path
  loop {
    invariant covers(folder, path) and inherits_from(rules, path, folder.size)
    invariant every person: Person {
      owners.has(person) == any nearer, rule in rules {
        covers(nearer, path) and nearer.size > folder.size and rule.owners.has(person)
      }
    }

    if rules.get(folder) is some(rule) {
      owners.extend(rule.owners)
      if not rule.inherit { break }
    }

    if folder == "" { break }
    folder = parent_of(folder)
  }

  owners.sort()
  owners.dedup()
  owners
}

fn parent_of(path: Str) -> Str { path[..path.find_last('/') else 0] }
