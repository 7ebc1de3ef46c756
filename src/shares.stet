// How many lines each person has in some work, and whether they have room for them.
import ./approvers { Job }
import ./change { FileId, Lines, Person }
import ./plan { Plan }

// Someone whose files have no lines needs no room, and so isn't listed.
pub type Shares = Map<Person, Int>

// `file_at` gives the approver and the lines of each of `count` files.
pub fn add_up(count: Size, file_at: fn(Size) -> (Person, Int)) -> Shares {
  var shares: Shares = Map()
  for at in 0..count {
    (person, lines) = file_at(at)
    if lines > 0 { shares.get_or_insert(person, 0) += lines }
  }

  shares
}

// Job n goes to `picks[n]`.
pub fn of_jobs(jobs: [Job], picks: [Person]) -> Shares {
  add_up(picks.size, at => (picks[at], jobs[at].lines))
}

pub fn of_files(plan: Plan, files: [FileId]) -> Shares {
  add_up(
    files.size,
    at => (plan.placements[files[at]].approver, plan.change.files[files[at]].lines),
  )
}

// The lines that someone can still take in a round. Only someone who's idle may be given more.
pub data Room { lines: Int, is_idle: Bool = true }

// Someone who's overloaded gets no more lines in that round.
pub fn Room.of(allowance: Lines, load: Int) -> Room {
  Room { lines: max(allowance - load, 0), is_idle: load == 0 }
}

// Whether they could take these lines, going at most `max_excess` over if they're idle.
pub fn Room.holds(self, lines: Int, max_excess: Int) -> Bool {
  lines - @lines <= if @is_idle { max_excess } else { 0 }
}

// Whether they could take a share that the plan gives them anyway. One that's over their allowance
// can't be helped, so someone who's idle has room for anything.
pub fn Room.holds_share(self, lines: Int) -> Bool { @is_idle or lines <= @lines }
