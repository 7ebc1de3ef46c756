// Who could approve each file of a change, and how they'd share a group if everyone were idle.
import ./approvers { Job, Pace }
import ./change { Change, File, FileId, Limits, Lines, Person }
import ./groups { Group }

// The files that nobody may approve.
pub data Unapprovable { files: List<FileId> }

pub type Staffing {
  pub readonly change: read Change,
  pub readonly limits: Limits,
  pub readonly allowances: List<Lines>,  // indexed by Person
  jobs: List<Job>,                       // indexed by FileId
}

// Fails with Unapprovable if there's a file that nobody may approve.
pub fn Staffing.of(change: Change, limits: Limits) -> Staffing {
  var jobs = change.files.map(file => job_for(change, file))
  stranded =
    List.filled_by(jobs.size, id => FileId(id)).filter(id => jobs[id].candidates.is_empty())
  if not stranded.is_empty() { fail Unapprovable { files: stranded } }

  allowances = change.reviewers.map(reviewer => reviewer.allowance(limits))
  demand = expected_rounds(jobs, allowances)
  for edit job in jobs { job.candidates.sort_by(person => demand[person]) }
  Staffing { change, limits, allowances, jobs }
}

// Someone with no capacity is only a candidate if nobody who may approve the file has any.
fn job_for(change: Change, file: File) -> Job {
  entitled = file.entitled()
  available = entitled.filter(person => change.reviewers[person].capacity > 0)
  Job { lines: file.lines, candidates: if available.is_empty() { entitled } else { available } }
}

// How many rounds of work each person would have if every file were shared evenly among its
// candidates. Preferring those with least keeps the others free for what only they can approve.
pub fn expected_rounds(jobs: [Job], allowances: [Lines]) -> List<F64> {
  var rounds = List.filled(allowances.size, 0.0)
  for job in jobs {
    for person in job.candidates {
      rounds[person] += F64(job.lines) / F64(job.candidates.size) / F64(allowances[person])
    }
  }

  rounds
}

// A group, with the best way that was found to share it.
pub data Task {
  group: Group,
  files: List<FileId>,  // the group's files, in the order of `jobs`
  jobs: List<Job>,  // Those with the fewest candidates come first, which keeps the search short.
  best_picks: List<Person>,  // who would be asked to approve each job if everyone were idle
  seats: Size,  // how many different people that is
  excess: Int,  // the most lines that its approvers may go over their allowances
}

pub fn Staffing.task_for(self, group: Group, pace: Pace) -> Task {
  files = group.files.sorted_by(file => (@jobs[file].candidates.size, -@jobs[file].lines))
  jobs = files.map(file => @jobs[file])
  best_picks = approvers.share_among_fewest(jobs, person => @allowances[person], pace)
  excess = approvers.excess_of(jobs, best_picks, person => @allowances[person])
  Task { group, files, jobs, best_picks, seats: Set.of(best_picks).size, excess }
}

// Whether it overloads nobody, and has no more approvers than a review may.
pub fn Task.keeps(self, limits: Limits) -> Bool { @excess == 0 and @seats <= limits.max_approvers }

// Whether it's a file that's in no cycle, and is too large for everyone who may approve it.
pub fn Task.is_large_file(self) -> Bool { @excess > 0 and @jobs.size == 1 }
