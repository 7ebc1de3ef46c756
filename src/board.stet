// A plan in the making. It says where a group would fit, and leaves the choice to the planner.
import ./approvers { Job }
import ./change { Person, ReviewSize }
import ./groups { GroupId }
import ./plan { Draft, Placement, ReviewId, Round }
import ./shares { Room, Shares }
import ./staffing { Task }
import ./workload { Workload }

// Where a group goes, with an approver for each of its task's jobs.
pub data Slot { review: ReviewId, picks: List<Person> }

// `approvers` counts the files that each person approves. `stand_ins` are those of them who have a
// large file that someone with more capacity may approve.
pub data OpenReview {
  round: Round,
  size: ReviewSize = ReviewSize {},
  approvers: Map<Person, Int> = Map(),
  groups: Set<GroupId> = Set(),
  stand_ins: Set<Person> = Set(),
}

// The round of a group's nearest neighbors. If they're all in one review, the group may share that
// round by joining it.
pub data Bound { round: Round, only_review: ReviewId? }

pub type Board {
  pub readonly work: read Workload,
  pub readonly slots: List<Slot?>,  // indexed by GroupId
  pub readonly reviews: List<OpenReview> = [],
  loads: Map<(Round, Person), Int> = Map(),
  queues: Map<(Round, Person), List<ReviewId>> = Map(),
}

pub fn Board.new(work: Workload) -> Board {
  Board { work, slots: List.filled(work.tasks.size, none) }
}

// The same board, for a workload that has the same groups and allows all that this one does.
pub fn Board.widened(take self, work: Workload) -> Board { Board { ..self, work } }

// The last round that holds something that this group needs.
pub fn Board.lower_bound(self, group: GroupId) -> Bound? {
  @bound(@work.tasks[group].group.needs, (round, other) => round > other)
}

// The first round that holds something that needs this group.
pub fn Board.upper_bound(self, group: GroupId) -> Bound? {
  @bound(@work.tasks[group].group.needed_by, (round, other) => round < other)
}

fn Board.bound(self, neighbors: [GroupId], is_nearer: fn(Round, Round) -> Bool) -> Bound? {
  var nearest: Bound? = none
  for neighbor in neighbors {
    slot = @slots[neighbor] else continue
    round = @reviews[slot.review].round
    if nearest is some(bound) and not is_nearer(round, bound.round) {
      if round == bound.round and bound.only_review != slot.review {
        nearest = Bound { round, only_review: none }
      }
    } else {
      nearest = Bound { round, only_review: slot.review }
    }
  }

  nearest
}

pub fn Board.load(self, round: Round, person: Person) -> Int { @loads.get((round, person)) else 0 }

// The groups in this review of which this person approves some file.
pub fn Board.groups_of(self, review: ReviewId, person: Person) -> List<GroupId> {
  @reviews[review].groups.keys()
    .filter(group => { @slots[group] is some(slot) and slot.picks.has(person) })
    .sorted()
}

pub fn Board.shares_in(self, review: ReviewId) -> Shares {
  var files = List<(Person, Int)>()
  for group in @reviews[review].groups {
    slot = @slots[group] else panic("a review's groups have slots")
    for at, job in @work.tasks[group].jobs { files.push((slot.picks[at], job.lines)) }
  }

  shares.add_up(files.size, at => files[at])
}

pub fn Board.room(self, round: Round, person: Person) -> Room {
  Room.of(@work.allowances[person], @load(round, person))
}

// A quick test of whether this person could be one of the task's approvers in a round.
fn Board.could_start(self, task: Task, round: Round, person: Person) -> Bool {
  @room(round, person).holds(task.jobs[0].lines, task.excess)
}

// A slot in this review, if the group fits there with at most `max_new` more approvers.
pub fn Board.slot_in(self, group: GroupId, id: ReviewId, max_new: Int) -> Slot? {
  task = @work.tasks[group]
  review = @reviews[id]
  free_seats = @work.limits.max_approvers - review.approvers.size
  if free_seats < 0 or not @work.limits.allow_size(review.size.plus(task.group.size())) {
    return none
  }

  picks = try approvers.fit_within(
    task.jobs,
    review.approvers.keys(),
    min(max_new, free_seats),
    task.excess,
    person => @room(review.round, person),
  )

  if @keeps_seats(task, review, picks) { Slot { review: id, picks } } else { none }
}

// A stand-in may have to hand their large file over. If they have other files in the review, they
// may stay on it for those, so a seat is kept for whoever takes over.
fn Board.keeps_seats(self, task: Task, review: OpenReview, picks: [Person]) -> Bool {
  if review.stand_ins.is_empty() and not task.is_large_file() { return true }

  var files = copy review.approvers, stand_ins = copy review.stand_ins
  for person in picks { files.increment(person) }
  if @work.is_stand_in(task, picks[0]) { stand_ins.add(picks[0]) }
  files.size + stand_ins.count(person => files[person] > 1) <= @work.limits.max_approvers
}

// A slot in one of this round's reviews that someone who could take the group is already on.
pub fn Board.slot_in_round(self, group: GroupId, round: Round, max_new: Int) -> Slot? {
  task = @work.tasks[group]
  for person in task.jobs[0].candidates {
    if not @could_start(task, round, person) { continue }
    for review in @queues.get((round, person)) else continue {
      if @slot_in(group, review, max_new) is some(slot) { return slot }
    }
  }

  none
}

// Starts a review for the group, if enough people have room. They always do in an empty round.
// It gets at most `seats` approvers, which mustn't be fewer than its task needs.
pub fn Board.open_slot(edit self, group: GroupId, round: Round, seats: Int) -> Slot? {
  picks = try @picks_for_new_review(@work.tasks[group], round, seats)
  @reviews.push(OpenReview { round })
  Slot { review: @reviews.size - 1, picks }
}

fn Board.picks_for_new_review(self, task: Task, round: Round, seats: Int) -> List<Person>? {
  if not task.jobs[0].candidates.any(person => @could_start(task, round, person)) { return none }

  best = shares.of_jobs(task.jobs, task.best_picks)
  busy = best.keys().filter(person => not @room(round, person).holds(best[person], task.excess))
  if busy.is_empty() { return task.best_picks }

  // A large group has too many ways to try them all, so start by replacing just those who are busy.
  if busy.size < task.seats {
    jobs = List.filled_by(task.jobs.size, at => {
      job = task.jobs[at]
      if busy.has(task.best_picks[at]) {
        job
      } else {
        Job { ..job, candidates: [task.best_picks[at]] }
      }
    })

    if @search(task, jobs, round, seats) is some(picks) { return picks }
  }

  @search(task, task.jobs, round, seats)
}

fn Board.search(self, task: Task, jobs: [Job], round: Round, seats: Int) -> List<Person>? {
  approvers.fit_within(jobs, [], seats, task.excess, person => @room(round, person))
}

pub fn Board.put(edit self, group: GroupId, take slot: Slot) {
  require @slots[group] is none

  edit review = @reviews[slot.review]
  for at, person in slot.picks {
    lines = @work.tasks[group].jobs[at].lines
    if not review.approvers.has(person) {
      @queues.get_or_insert((review.round, person), []).push(slot.review)
    }

    review.approvers.increment(person)
    review.size.lines += lines
    review.size.files += 1
    @loads.get_or_insert((review.round, person), 0) += lines
  }

  if @work.is_stand_in(@work.tasks[group], slot.picks[0]) { review.stand_ins.add(slot.picks[0]) }
  review.groups.add(group)
  @slots[group] = slot
}

// Undoes `put`.
pub fn Board.take_out(edit self, group: GroupId) -> Slot {
  slot = @slots[group].take() else panic("the group has been placed")
  edit review = @reviews[slot.review]
  for at, person in slot.picks {
    lines = @work.tasks[group].jobs[at].lines
    review.approvers[person] -= 1
    review.size.lines -= lines
    review.size.files -= 1
    @loads[(review.round, person)] -= lines
    if review.approvers[person] == 0 {
      _ = review.approvers.swap_remove(person)
      @queues[(review.round, person)].retain(id => id != slot.review)
    }
  }

  if @work.tasks[group].is_large_file() { _ = review.stand_ins.swap_remove(slot.picks[0]) }
  _ = review.groups.swap_remove(group)
  slot
}

// Only an empty review can be moved, since the loads are kept by round.
pub fn Board.move(edit self, review: ReviewId, round: Round) {
  require @reviews[review].groups.is_empty()

  @reviews[review].round = round
}

// The reviews that aren't empty, in the order of their rounds.
pub fn Board.used_reviews(self) -> List<ReviewId> {
  List
    .filled_by(@reviews.size, id => Size(id))
    .filter(id => not @reviews[id].groups.is_empty())
    .sorted_by(id => @reviews[id].round)
}

pub fn Board.draft(self) -> Draft {
  var rounds = List<Round>(), numbers = Map<ReviewId, ReviewId>()
  for id in @used_reviews() {
    numbers[id] = rounds.size
    rounds.push(@reviews[id].round)
  }

  var placed = List<(Size, Placement)>()
  for group, task in @work.tasks {
    slot = @slots[group] else panic("every group has been placed")
    for at, file in task.files {
      placed.push((file, Placement { review: numbers[slot.review], approver: slot.picks[at] }))
    }
  }

  placed.sort_by(((file, _)) => file)
  Draft { rounds, placements: placed.map(((_, placement)) => placement) }
}
