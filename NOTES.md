# Notes

## Open questions about the spec
- **If a review could take only one of two waits, may one colleague excuse both?** I've said yes, even
  with room for just one of them, since nobody may be named for work that a review's limits would have
  kept waiting anyway. That outranks the older rule that the same lines or seat excuse only one wait,
  which still holds wherever both could have gone.
- **Does a cycle's wait in an earlier round count together with its owner's other work?** I've said no.
  It counts if they had no room for their part by itself, and any colleague with room for that part
  excuses it. So an owner with room for either of two such cycles, but not both, isn't named for them.

## Rules that must always hold
1. Every file is in exactly one review.
2. Every file has an approver who owns it and didn't write it.
3. A review comes in a later round than every review that it depends on, and never in the same one.
4. Files that depend on each other, directly or through others, are in the same review.
5. A review is over a size limit, on lines or on files, only if it can't be split, and then it's
   flagged.
6. Nobody gets more lines in a round than they have free, unless there's no way to share the work
   out, and then the report says so. The search for a way to share a cycle is bounded, so it may
   miss one that only just fits, and report an overload.
7. An owner whom work really has to wait for is always named.
8. No file falls to the wrong owners just because of case, a stray space, a backslash or how an
   accent is encoded.
9. A file in no cycle never overloads anyone if someone who may approve it has the capacity for it.
10. Keeping files together never takes a review over a limit, or anyone over their capacity.
11. Files that were asked to be kept together are in one review, or else the plan says so, with a
    true reason. The search for a way to share them is bounded, as it is for cycles.
12. The order of the input never affects which wishes are granted.
13. Without `--max-files`, nothing limits the files in a review, and no answer mentions such a limit.
14. Nobody is named for work that a review's limits would have kept waiting anyway. The search for what
    could have gone is bounded, and where it gives up, rule 7 comes first.

## Other rules that a user would notice
- Capacity is for each round, so a busy owner makes the plan longer and never makes it impossible.
  If a file's only owners have too little capacity, or none, they still get it and are named. Only a
  file that nobody may approve stops the plan.
- A parent folder's owners may approve a subfolder that has its own rule only if that rule inherits.
- The author who may not approve is the file's, and not the review's. So someone may approve a
  colleague's file in a review that also holds their own, which someone else approves.
- Of the plans that it finds, the planner prefers fewer rounds, then fewer approvals to ask for, and
  then fewer approvers on each review. So it may fill one owner's capacity before it asks another,
  and it asks for any number of extra approvals to save a round. It may leave a review short of
  `--max-files` for the same reason.
- A file that's in no cycle, and is too large for everyone who may approve it, may go to any of them
  who has at least three quarters of the most capacity among them. Fewer rounds come first, and it
  doesn't wait while one of them is idle. Of those who have no other lines in its round, one with the
  most capacity gets it. They get no other lines in that round, but may get files that have none.
- A cycle is shared among more approvers than the limit, and flagged, sooner than overload anyone. If
  it can't fit, it goes as few lines over capacity as it can in all, however many people that puts
  over. The search for the fewest approvers is bounded too, so a cycle with many owners for each file
  may be flagged though a smaller team could have approved it.
- A cycle may go to any owners whom it puts no more lines over capacity than it has to. Someone who
  already has lines in a round is never the one who's put over.
- Every listed file counts as one toward `--max-files`, even if it has no lines. Capacity is in lines
  alone, so one person may have any number of reviews in a round.
- In `--json`, too many files and too many lines both count as size. Only the text says which it is.
- A single file over the size limit is flagged too. Nothing else joins a flagged review.
- An owner with no capacity gets at most one review's worth of lines in a round, unless a single file
  or cycle is larger.
- An owner holds things up on any of the four grounds in README.md. Work could go a round sooner as a
  review by itself, or by joining one that it depends on. All of an owner's ready work for a round
  counts together, and each review that has some of it is listed. Those with the most rounds' worth of
  work are listed first, and ties go by name.
- Someone who's idle in a round had room for any work of their own, even if it would overload them.
- A colleague excuses a wait only by having room for all of it. So an owner with room for one of two
  reviews is named for both, even if a colleague had room for the other.
- If a review's limits let only some of an owner's ready work join it, their wait is the most lines of
  theirs that could have gone. All that has to go along counts toward those limits, whoever approves it.
- Whatever waiting work depends on in its own review goes along, and takes up its own approver's room
  before they can excuse anyone. So do the other parts of a cycle.
- A colleague needs a seat on a review only for work that could have joined it with its own approvers.
  If two waits that could both have gone want the same free lines or seat, work that's in the very next
  round is excused first, then the wait with fewer colleagues to turn to, and then the smaller.
- The rounds that a change would take with no limit on capacity are those that the planner finds for
  it. Someone with no capacity then has no limit either, and wishes are decided again.
- Wishes to keep files together are decided one at a time, and the plan keeps every one that's
  granted, whatever that costs in rounds or approvals. Files that are kept together wait as one.
  Where they'd have to join a review, they count toward a wait only if all of them would fit there.
- A folder's lines, which decide its turn, are those of the files directly in it. Paths are ordered by
  their bytes, with the top folder as `.`.
- A refused wish is listed with the reviews of its own files, and not of all that it gathered. Two
  files that name each other make two wishes, and both are listed.
- A wish that gathers a file or a cycle that overloads someone anyway is refused for capacity, unless
  its files already have to share a review.
- A file with no changed lines, such as a rename, needs an approver but takes no capacity.
- Names are compared without regard to case, surrounding spaces or a leading @. Paths are compared
  exactly, and may have no empty, . or .. part. A rule's folder may begin or end with a slash.
- A folder with a `*` is always refused. One with `?`, `[`, `{`, `!` or `\` is taken as written if a
  changed file is in it. Otherwise it's refused, unless it reads as a pattern that matches no change,
  or only respells a changed folder that has its own rule.
- A rule with no owners leaves its folder unowned, unless it inherits.
- Unknown fields, unlisted people or paths, and anything listed twice as a file, a rule or a
  reviewer are refused. A file may depend on itself or go with itself, which has no effect.
- The order of the input never affects the plan.
