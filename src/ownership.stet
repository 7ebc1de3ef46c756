// Folder ownership rules, and who owns a path under them.
import ./change { Person }

// If `inherit` is set, the owners of the enclosing folder own this one too.
pub data Rule { owners: List<Person>, inherit: Bool = false }

// Whether `path` is spelled in the one way that rules are matched against, as in a/b/c.txt.
pub fn is_plain_path(path: Str) -> Bool {
  path.split('/').all(name => name != "" and name != "." and name != "..")
}

// The key for a rule's folder: a plain path, or "" for the top of the repository. Returns none for
// a pattern, since ignoring it would quietly give its files to the wrong owners.
pub fn folder_key(folder: Str) -> Str? {
  if folder == "." { return "" }
  key = folder.trim_prefix("/").trim_suffix("/")
  if key == "" or (is_plain_path(key) and not key.contains("*")) { key } else { none }
}

// The owners of a plain path, in ascending order. `rules` is keyed by `folder_key`.
pub fn owners_of(rules: Map<Text, Rule>, path: Str) -> List<Person> {
  var owners = List<Person>(), folder = path
  loop {
    if rules.get(folder) is some(rule) {
      owners.extend(rule.owners)
      if not rule.inherit { break }
    }

    if folder == "" { break }
    folder = parent_of(folder)
  }

  owners.sort()
  owners.dedup()
  owners
}

fn parent_of(path: Str) -> Str { path[..path.find_last('/') else 0] }
