// Finds the owners whose capacity sets a plan's length, which is the fourth ground for naming one.
// They may have no wait to show for it, since someone who fills a review in each round leaves it no
// space for the work that depends on it.
import ../change { FileId, Person }
import ../plan { Plan, ReviewId }
import ../planner

// The files that exactly these people may approve. `capacity` is theirs in all, for one round.
data Backlog { people: List<Person>, files: List<FileId>, lines: Int, capacity: i128 }

fn Backlog.outlasts(self, rounds: Int) -> Bool { @lines > rounds * @capacity }

// Each owner and review with lines that come after the rounds that the change would take with no
// limit on capacity, if their backlog outlasts those rounds. One that has anyone who `is_named` on
// other grounds is left out.
pub fn delays(plan: Plan, is_named: fn(Person) -> Bool) -> Set<(Person, ReviewId)> {
  // Planning again takes as long as the plan did, so it's only done if it could matter.
  suspects = backlogs_of(plan).filter(backlog => {
    backlog.outlasts(1) and not backlog.people.any(person => is_named(person))
  })

  var found = Set<(Person, ReviewId)>()
  if suspects.is_empty() { return found }

  rounds = planner.rounds_with_unlimited_capacity(plan)
  for backlog in suspects.filter(each => each.outlasts(rounds)) {
    for file in backlog.files {
      if plan.change.files[file].lines > 0 and plan.round_of(file) >= rounds {
        found.add((plan.placements[file].approver, plan.placements[file].review))
      }
    }
  }

  found
}

fn backlogs_of(plan: Plan) -> List<Backlog> {
  change = plan.change
  List
    .filled_by(change.files.size, id => FileId(id))
    .group_by(file => Set.of(change.files[file].entitled()).keys().sorted())
    .map((people, files) => Backlog {
      people,
      files,
      lines: files.sum(file => change.files[file].lines),
      capacity: people.sum(person => i128(change.reviewers[person].capacity)),
    })
}
