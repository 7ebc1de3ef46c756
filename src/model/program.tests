// The model's calls into the program. The first three make what's to be checked, as Report.of does.
// The model takes the answers of the last two on trust.
import json
import ../change { Limits }
import ../holdups
import ../input
import ../loads
import ../plan { Draft, Plan }
import ../planner
import ../report { Report }
import ./world { World }

pub fn plan_for(world: World, limits: Limits, by_folder: Bool = false) -> Plan {
  planner.split(input.read(json.encode(world)), limits, by_folder)
}

pub fn report_for(world: World, limits: Limits, by_folder: Bool = false) -> Report {
  Report.of(plan_for(world, limits, by_folder))
}

// The same reviews, rounds and approvers, for a world that only differs in having more owners.
pub fn same_plan_in(world: World, plan: Plan) -> Plan {
  draft = Draft { rounds: plan.reviews.map(review => review.round), placements: plan.placements }
  Plan.of(input.read(json.encode(world)), plan.limits, draft) else panic("its approvers own it")
}

// Taken on trust: who's named on the second or third ground. A report doesn't say which ground it
// names an owner on. So this decides which checks judge the reviews that are listed for them: those
// for waits, or the one for the plan's length.
pub fn named_for_waits(plan: Plan) -> List<Text> {
  holdups.unexcused_waits(plan, loads.add_up(plan.change.files, plan.duties))
    .map(((person, _)) => plan.change.reviewers[person].name)
}

// Taken on trust: the rounds that the change would take with no limit on capacity. NOTES.md defines
// those as the planner's own, so the model has no other way to count them.
pub fn rounds_if_unlimited(take world: World, limits: Limits, by_folder: Bool) -> Int {
  for edit member in world.reviewers { member.capacity = 1 << 40 }
  Set.of(plan_for(world, limits, by_folder).reviews.map(review => review.round)).size
}
