// What the planner knows before it places anything: the groups, and who could take each one.
import ./change { Limits, Lines, Person }
import ./groups { Bundle, Group }
import ./staffing { Staffing, Task, expected_rounds }

// `tasks` is indexed by GroupId, and `allowances` by Person.
pub data Workload { tasks: List<Task>, allowances: List<Lines>, limits: Limits }

pub fn Workload.of(staffing: Staffing, bundles: [Bundle]) -> Workload {
  tasks = groups.groups_of(staffing.change, bundles).map(group => best_task(staffing, group))
  Workload { tasks, allowances: staffing.allowances, limits: staffing.limits }
}

// The patient search usually finds the better way to share a group. But grants.stet goes by the
// quick one, and the patient one may miss the way for which a bundle was allowed.
fn best_task(staffing: Staffing, group: Group) -> Task {
  patient = staffing.task_for(group, :patient)
  if patient.keeps(staffing.limits) or not group.is_bundled { return patient }

  quick = staffing.task_for(group, :quick)
  if quick.keeps(staffing.limits) { quick } else { patient }
}

// A stand-in for a large file has less than the most capacity, but at least three quarters of it.
pub fn Workload.is_stand_in(self, task: Task, person: Person) -> Bool {
  task.is_large_file()
    and task.jobs[0].candidates.any(other => @allowances[other] > @allowances[person])
}

// The same work, with large files open to stand-ins too. Returns none if no file has one.
pub fn Workload.with_stand_ins(self) -> Workload? {
  var tasks = copy @tasks, has_stand_ins = false
  for edit task in tasks {
    if not task.is_large_file() { continue }

    edit job = task.jobs[0]
    most = @allowances[task.best_picks[0]]
    job.candidates.retain(person => @allowances[person] >= most - most / 4)
    least = job.candidates.map(person => @allowances[person]).min() else panic("one has the most")
    task.excess = job.lines - least
    if least < most { has_stand_ins = true }
  }

  if not has_stand_ins { return none }

  // Each is offered first to whoever is least needed elsewhere, even if another has more capacity.
  demand = expected_rounds(tasks.flat_map(task => task.jobs), @allowances)
  for edit task in tasks {
    if not task.is_large_file() { continue }

    task.jobs[0].candidates.sort_by(person => demand[person])
    task.best_picks = [task.jobs[0].candidates[0]]
  }

  Workload { ..self, tasks }
}
