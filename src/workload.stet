// What the planner knows before it places anything: the groups, and who could take each one.
import ./approvers { Job, Pace }
import ./change { Change, FileId, Limits, Lines, Person }
import ./grants { Decision }
import ./groups { Group }
import ./wishes { Wish }

// The files that nobody may approve.
pub data Unapprovable { files: List<FileId> }

pub data Task {
  group: Group,
  files: List<FileId>,  // the group's files, in the order of `jobs`
  jobs: List<Job>,  // Those with the fewest candidates come first, which keeps the search short.
  best_picks: List<Person>,  // who would be asked to approve each job if everyone were idle
  seats: Size,  // how many different people that is
  excess: Int,  // the most lines that its approvers may go over their allowances
}

// `tasks` is indexed by GroupId, and `allowances` by Person.
pub data Workload {
  tasks: List<Task>,
  allowances: List<Lines>,
  limits: Limits,
  decisions: List<Decision>,
}

pub fn Workload.of(change: Change, limits: Limits, all_wishes: [Wish]) -> Workload {
  claim if succeeds {
    result.decisions.map(decision => decision.wish) == all_wishes
  }

  var jobs = change.files.map(file => {
    entitled = file.entitled()
    available = entitled.filter(person => change.reviewers[person].capacity > 0)
    Job { lines: file.lines, candidates: if available.is_empty() { entitled } else { available } }
  })

  var stranded = List<FileId>()
  for file, job in jobs {
    if job.candidates.is_empty() { stranded.push(file) }
  }

  if not stranded.is_empty() { fail Unapprovable { files: stranded } }

  allowances = change.reviewers.map(reviewer => reviewer.allowance(limits))
  demand = expected_rounds(jobs, allowances)
  for edit job in jobs { job.candidates.sort_by(person => demand[person]) }

  decisions = grants.decide(change, limits, all_wishes, group => {
    task_for(group, jobs, allowances, :quick)
  })

  // The patient search may miss the way for which a wish was granted.
  tasks = groups.groups_of(change, decisions).map(group => {
    task = task_for(group, jobs, allowances, :patient)
    if task.keeps(limits) or not group.is_wished_for { return task }

    other = task_for(group, jobs, allowances, :quick)
    if other.keeps(limits) { other } else { task }
  })

  Workload { tasks, allowances, limits, decisions }
}

// How many rounds of work each person would have if every file were shared evenly among its
// candidates. Preferring those with least keeps the others free for what only they can approve.
fn expected_rounds(jobs: [Job], allowances: [Lines]) -> List<F64> {
  var rounds = List.filled(allowances.size, 0.0)
  for job in jobs {
    for person in job.candidates {
      rounds[person] += F64(job.lines) / F64(job.candidates.size) / F64(allowances[person])
    }
  }

  rounds
}

fn task_for(group: Group, all_jobs: [Job], allowances: [Lines], pace: Pace) -> Task {
  files = group.files.sorted_by(file => (all_jobs[file].candidates.size, -all_jobs[file].lines))
  jobs = files.map(file => all_jobs[file])
  best_picks = approvers.assign_fewest(jobs, person => allowances[person], pace)
  excess = approvers.excess_of(jobs, best_picks, person => allowances[person])
  Task { group, files, jobs, best_picks, seats: Set.of(best_picks).size, excess }
}

// Whether it overloads nobody, and has no more approvers than a review may.
pub fn Task.keeps(self, limits: Limits) -> Bool { @excess == 0 and @seats <= limits.max_approvers }

// Whether it's a file that's in no cycle, and is too large for everyone who may approve it.
pub fn Task.is_large_file(self) -> Bool { @excess > 0 and @jobs.size == 1 }

// A stand-in for a large file has less than the most capacity, but at least three quarters of it.
pub fn Workload.is_stand_in(self, task: Task, person: Person) -> Bool {
  task.is_large_file()
    and task.jobs[0].candidates.any(other => @allowances[other] > @allowances[person])
}

// The same work, with large files open to stand-ins too. Returns none if no file has one.
pub fn Workload.with_stand_ins(self) -> Workload? {
  var tasks = copy @tasks, has_stand_ins = false
  for edit task in tasks {
    if not task.is_large_file() { continue }

    edit job = task.jobs[0]
    most = @allowances[task.best_picks[0]]
    job.candidates.retain(person => @allowances[person] >= most - most / 4)
    least = job.candidates.map(person => @allowances[person]).min() else panic("one has the most")
    task.excess = job.lines - least
    if least < most { has_stand_ins = true }
  }

  if not has_stand_ins { return none }

  // Each is offered first to whoever is least needed elsewhere, even if another has more capacity.
  demand = expected_rounds(tasks.flat_map(task => task.jobs), @allowances)
  for edit task in tasks {
    if not task.is_large_file() { continue }

    task.jobs[0].candidates.sort_by(person => demand[person])
    task.best_picks = [task.jobs[0].candidates[0]]
  }

  Workload { ..self, tasks }
}
