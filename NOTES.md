# Notes

## Open questions about the spec
- **Is capacity per round, or for the whole change?** It's taken as changed lines per round, so a
  busy owner makes the plan longer and never makes it impossible.
- **May a parent folder's owners approve a subfolder that has its own rule?** Only if that rule says
  `"inherit": true`. Review tools differ, and this default gives a plan that's valid in both kinds.
- **Whose author, the file's or the review's?** The file's. In a change with several authors, someone
  may approve a colleague's file in a review that also holds their own, which someone else approves.
  Otherwise two people's files that depend on each other might have no approver at all.
- **May a review share a round with one that it depends on?** No. The reviews of a round proceed
  together, so none of them waits for another.
- **What if the only owners have too little capacity, or none?** They still get the file, and the
  report names them. Only a file that nobody may approve stops the plan.

## Rules that must always hold
1. Every file is in exactly one review.
2. Every file has an approver who owns it and didn't write it.
3. A review comes in a later round than every review that it depends on.
4. Files that depend on each other, directly or through others, are in the same review.
5. A review is over the size limit only if it can't be split, and then it's flagged.
6. Nobody gets more lines in a round than they have free, unless there's no way to share the work
   out, and then the report says so.
7. The owners whom work has to wait for are named.
