// Builds the JSON that a test gives the command.
import json { Json }

pub data Entry { path: Text, lines: Int, depends_on: List<Text>, goes_with: Text? }

data Rule { folder: Text, owners: List<Text> }
data Reviewer { name: Text, capacity: Int }

data Input is Json {
  author: Text,
  files: List<Entry>,
  rules: List<Rule>,
  reviewers: List<Reviewer>,
}

pub fn file(path: Str, lines: Int, depends_on: List<Text> = [], goes_with: Text? = none) -> Entry {
  Entry { path, lines, depends_on, goes_with }
}

// `rules` has each folder's owners. The author is "me", who has no capacity.
pub fn input_of(
  files: List<Entry>,
  rules: List<(Text, List<Text>)>,
  capacities: List<(Text, Int)>,
) -> Text {
  json.encode(Input {
    author: "me",
    files,
    rules: rules.map(((folder, owners)) => Rule { folder, owners }),
    reviewers: [Reviewer { name: "me", capacity: 0 }]
      + capacities.map(((name, capacity)) => Reviewer { name, capacity }),
  })
}

// Files api/a.go, api/b.go and so on, with these lines. In a chain, each needs the one before.
pub fn bo_has(lines: List<Int>, capacity: Int, is_chain: Bool) -> Text {
  paths = "abcdef".chars.map(letter => "api/{letter}.go")
  files = List.filled_by(lines.size, at => {
    file(paths[at], lines[at], if is_chain and at > 0 { [paths[at - 1]] } else { [] })
  })

  input_of(files, rules: [("api", ["bo"])], capacities: [("bo", capacity)])
}
