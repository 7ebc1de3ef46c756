import ./samples { change_of, file, limits }
import ./workload { Workload }

fn first_task(files: List<File>, capacities: List<Lines>) -> Task {
  change = change_of(files, capacities)
  Workload.of(Staffing.of(change, limits), []).tasks[0]
}

test "every file that nobody may approve is named" {
  files: List<File> = [file(1, []), file(1, [0]), File { ..file(1, [0]), author: 0 }]
  expect first_task(files, [9]) fails Unapprovable { files: [0, 2] }
}

test "someone with no capacity is a candidate only if nobody else is" {
  expect first_task([file(50, [0, 1])], [0, 1]).jobs[0].candidates == [1]
  expect first_task([File { ..file(50, [0, 1]), author: 1 }], [0, 1]).jobs[0].candidates == [0]
}

test "an owner who's needed elsewhere is asked last" {
  expect first_task([file(10, [0, 1]), file(90, [0])], [100, 50]).best_picks == [1]
}

test "without stand-ins, a large file may only go as far over as the most capacity leaves" {
  expect first_task([file(50, [0, 1, 2])], [40, 30, 40]).excess == 10
}

test "a cycle is shared out sooner than overload one person" {
  task = first_task([file(40, [0, 1], [1]), file(40, [0, 1], [0])], [50, 50])
  expect task.seats == 2 and task.excess == 0
}
