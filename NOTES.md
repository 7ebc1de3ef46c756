# Notes

README.md explains the words that are used here, and says where the searches are bounded.

## Rules that must always hold
1. Every file is in exactly one review.
2. Every file has an approver who owns it and didn't write it.
3. A review comes in a later round than every review that it depends on, and never in the same one.
4. Files that depend on each other, directly or through others, are in the same review.
5. A review is over a limit on lines or files only if it can't be split, and then it's flagged.
   Keeping files together never takes a review over any limit.
6. Nobody gets more lines in a round than they have free, unless there's no way to share the work
   out, and then the report says so. So keeping files together never overloads anyone, and nor does a
   file in no cycle if someone who may approve it has the capacity for it. The search for a way to
   share a cycle is bounded, so it may miss one that only just fits, and report an overload.
7. An owner whom work really has to wait for is always named.
8. Nobody is named for work that a review's limits would have kept waiting anyway. The search for what
   could have gone is bounded, and where it gives up, rule 7 comes first.
9. No file falls to the wrong owners just because of case, a stray space, a backslash or how an
   accent is encoded.
10. Files that were asked to be kept together are in one review, or else the plan says so, with a
    true reason. The search for a way to share them is bounded, as it is for cycles.
11. The order of the input never affects the plan, or which wishes are granted.

## Other rules that a user would notice

### The input
- Names are compared without regard to case, surrounding spaces or a leading @. Paths are compared
  exactly, and may have no empty, . or .. part. A rule's folder may begin or end with a slash.
- A folder with a `*` is always refused. One with `?`, `[`, `{`, `!` or `\` is taken as written if a
  changed file is in it. Otherwise it's refused, unless it reads as a pattern that matches no change,
  or only respells a changed folder that has its own rule.
- A rule with no owners leaves its folder unowned, unless it inherits.
- Unknown fields, unlisted people or paths, and anything listed twice as a file, a rule or a
  reviewer are refused. A file may depend on itself or go with itself, which has no effect.

### The plan
- Only a file that nobody may approve stops the plan. If a file's only owners have too little
  capacity, or none, they still get it and are named.
- The author who may not approve is the file's, and not the review's. So someone may approve a
  colleague's file in a review that also holds their own, which someone else approves.
- A file with no changed lines needs an approver but takes no capacity, so it may even go to someone
  who's overloaded in that round.
- Of the plans that it finds, the planner prefers fewer rounds, then fewer approvals to ask for, and
  then fewer approvers on each review. So it may fill one owner's capacity before it asks another,
  and it asks for any number of extra approvals to save a round. For the same reason, it may leave a
  review short of `--max-files`, or give a file that's too large for everyone to an owner who doesn't
  have the most capacity.
- A cycle is shared among more approvers than the limit, and flagged, sooner than overload anyone. If
  it can't fit, it goes as few lines over capacity as it can in all, however many people that puts
  over, and it may go to any owners who achieve that. Someone who already has lines in a round is
  never the one who's put over.

### Wishes
- A folder's lines, which decide its turn, are those of the files directly in it. Paths are ordered by
  their bytes, with the top folder as `.`.
- A wish that gathers a file or a cycle that overloads someone anyway is refused for capacity, unless
  its files already have to share a review.
- A refused wish is listed with the reviews of its own files, and not of all that it gathered. Two
  files that name each other make two wishes, and both are listed.

### Who holds things up
- Those with the most rounds' worth of work are listed first, and ties go by name.
- Work could go a round sooner as a review by itself, or by joining one that it depends on. Files that
  are kept together count only if all of them would fit there.
- Someone who's idle in a round had room for any work of their own, even if it would overload them.
- Each review that has some of an owner's waiting work is listed. So an owner with room for one of two
  reviews is named for both, even if a colleague had room for the other.
- If a review's limits let only some of an owner's ready work join it, their wait is the most lines of
  theirs that could have gone.
- Whatever waiting work depends on in its own review goes along, and so do the other parts of a cycle.
  All of that counts toward a review's limits, whoever approves it, and takes up its own approver's
  room before they can excuse anyone.
- A colleague needs a seat on a review only for work that could have joined it with its own approvers.
- If two waits that could both have gone want the same free lines or seat, only one is excused. Work
  that's in the very next round comes first, then the wait with fewer colleagues to turn to, and then
  the smaller. But if a review could take only one of them, a colleague with room for one excuses both.
- A cycle's wait in an earlier round isn't added to its owner's other work. It counts if they had no
  room for their part by itself, and any colleague with room for that part excuses it. So an owner
  with room for either of two such cycles, but not both, isn't named for them.
- The rounds that a change would take with no limit on capacity are those that the planner finds for
  it. Someone with no capacity then has no limit either, and wishes are decided again.
