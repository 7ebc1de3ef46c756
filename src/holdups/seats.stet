// Tells whether colleagues would have had seats on a review, among its approvers, for all the work
// that could have joined it.
import ../change { FileId, Person }
import ./choices { Choice, Piece, in_order, last_uses, max_remembered }
import ./contents { union }
import ../groups { GroupId }
import ../plan { ReviewId }
import ./routes { Routes }

// Whether some of these groups could have joined the review with their own approvers, but would be
// short of a seat with those that `approver_of` gives their files. If it gives up, it says yes.
pub fn may_run_out(
  routes: Routes,
  host: ReviewId,
  guests: [GroupId],
  approver_of: fn(FileId) -> Person,
) -> Bool {
  plan = routes.plan
  order =
    in_order(plan, guests.map(id => Piece { lines: 0, files: routes.files_to_move([id]), host }))
  last_use = last_uses(order)
  start = Choice { contents: routes.reviews[host] }
  var choices = Set.of([(start, start.contents.approvers)])
  for at, piece in order {
    for (choice, people) in choices.keys() {
      // A piece that seats nobody new would only take up space.
      seated = union(people, piece.files.map(file => approver_of(file)))
      if seated == people { continue }

      larger = choice.joined_by(plan, plan.limits, piece.files) else continue
      if seated.size > plan.limits.max_approvers or choices.size > max_remembered { return true }
      choices.add((larger.remembering(file => last_use[file] > at), seated))
    }
  }

  false
}
