// Helpers that build changes and plans for tests.
import ./change { Change, File, FileId, Limit, Limits, Lines, Person, Reviewer }
import ./grants { Decision }
import ./plan { Draft, Placement, Plan, Round }
import ./wishes

pub const limits = Limits { max_lines: 100, max_approvers: 2 }

pub fn limits_for(max_files: Limit?) -> Limits { Limits { ..limits, max_files } }

const outsider: Person = 99  // an author who owns nothing

pub fn file(lines: Lines, owners: List<Person>, depends_on: List<FileId> = []) -> File {
  File { path: "", lines, author: outsider, owners, depends_on }
}

// The files are named f0, f1 and so on, and the reviewers p0, p1 and so on.
pub fn change_of(files: List<File>, capacities: List<Lines>) -> Change {
  Change {
    files: List.filled_by(files.size, id => File { ..files[id], path: "f{id}" }),
    reviewers: List.filled_by(capacities.size, id => Reviewer {
      name: "p{id}",
      capacity: capacities[id],
    }),
  }
}

// A review in a plan that's made by hand. Its round counts from 0.
pub data Sketch { round: Round, files: List<File> }

// A review in each of these rounds. Each has one of the files, and the last has the rest.
pub fn spread(rounds: List<Round>, files: List<File>) -> List<Sketch> {
  List.filled_by(rounds.size, at => {
    end = if at == rounds.size - 1 { files.size } else { at + 1 }
    Sketch { round: rounds[at], files: files[at..end] }
  })
}

// The plan with just these reviews, or none if it breaks a rule. Files are numbered in the order in
// which they're listed. Each goes to its first owner, and every `goes_with` is granted.
pub fn plan_of(
  reviews: List<Sketch>,
  capacities: List<Lines>,
  review_limits: Limits = limits,
) -> Plan? {
  var placements = List<Placement>()
  for review, sketch in reviews {
    placements.append(sketch.files.map(each => Placement { review, approver: each.owners[0] }))
  }

  change = change_of(reviews.flat_map(sketch => sketch.files), capacities)
  draft = Draft { rounds: reviews.map(sketch => sketch.round), placements }
  decisions = wishes.of(change, by_folder: false).map(wish => Decision { wish })
  Plan.of(change, review_limits, draft, decisions)
}
