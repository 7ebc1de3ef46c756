// Helpers that build changes for tests.
import ./change { Change, File, FileId, Limit, Limits, Lines, Person, Reviewer }

pub const limits = Limits { max_lines: 100, max_approvers: 2 }

pub fn limits_for(max_files: Limit?) -> Limits { Limits { ..limits, max_files } }

const outsider: Person = 99  // an author who owns nothing

pub fn file(lines: Lines, owners: List<Person>, depends_on: List<FileId> = []) -> File {
  File { path: "", lines, author: outsider, owners, depends_on }
}

// The files are named f0, f1 and so on, and the reviewers p0, p1 and so on.
pub fn change_of(files: List<File>, capacities: List<Lines>) -> Change {
  Change {
    files: List.filled_by(files.size, id => File { ..files[id], path: "f{id}" }),
    reviewers: List.filled_by(capacities.size, id => Reviewer {
      name: "p{id}",
      capacity: capacities[id],
    }),
  }
}
