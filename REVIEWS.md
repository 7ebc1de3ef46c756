# Reviews

## 2027-01-09, at e3e56f9

### Bugs

**1. An only owner whose capacity sets the plan's whole length isn't named.** It needs no options.
This is 30 modules of 30 files, each with 10 lines and depending on the one before it in its module:

```sh
python3 -c 'import json; path = lambda i: "m%02d/f%02d" % divmod(i, 30)
print(json.dumps({"author": "me",
  "files": [{"path": path(i), "lines": 10, "depends_on": [path(i - 1)] if i % 30 else []}
            for i in range(900)],
  "rules": [{"folder": ".", "owners": ["bo"]}],
  "reviewers": [{"name": "me", "capacity": 0}, {"name": "bo", "capacity": 400}]}))' | tmp/main
```

- Right: bo is named. Only bo may approve, and 9,000 lines at 400 a round can't take fewer than 23
  rounds. Each module fits in a review and needs no other, so nothing else makes the work wait.
  SPEC.md asks for "the owners who will hold things up", and rule 7 in NOTES.md says that an owner
  whom work really has to wait for is always named. NOTES.md's narrower line, on work that "could go
  a round sooner", allows this answer, but rule 7 is the owner's own.
- Got: `in 23 reviews over 23 rounds.` and `No owner holds things up.` With a capacity of 390 or 410,
  bo is named. With 9,000, the plan takes 2 rounds.
- `--max-files` gives more of these. Take 9 such modules of 100 files, and a capacity of 100. With
  `--max-files 10`, that's 90 rounds and nobody is named. The limit isn't what holds the work up:
  it's 90 rounds without it too, with bo named, and 10 rounds with it if bo's capacity is 900.
- The smallest: `a`, `b` and `c` have 200 lines each, `c` depends on `a`, and bo's capacity is 400.
  That's 2 rounds with nobody named, and 1 round if the capacity is 600.

**2. An owner is named because of files that `--max-files` would have kept waiting anyway.**

```sh
python3 -c 'import json; file = lambda p, n, *d: {"path": p, "lines": n, "depends_on": d}
print(json.dumps({"author": "me",
  "files": [file("core/x", 10), file("bo/big", 300), file("bo/z", 0, "bo/big"),
            file("dee/big", 300), file("dee/z", 0, "dee/big")]
    + [file("%s/f%d" % (d, i), 20, "core/x") for d in "bd" for i in range(10)],
  "rules": [{"folder": f, "owners": o} for f, o in dict(
    core=["ann"], bo=["bo"], dee=["dee"], b=["bo", "cy"], d=["dee", "cy"]).items()],
  "reviewers": [{"name": n, "capacity": c} for n, c in dict(
    me=0, ann=400, bo=300, dee=300, cy=100).items()]}))' | tmp/main --max-files 2
```

- Right: nobody is named. The review of `core/x` has a place for just one of the twenty files that
  need it, and cy, who's idle, may approve any of them and has room for five. The limit keeps the
  other nineteen waiting. See rule 14 in NOTES.md, and its line on two waits that want one place.
- Got: dee is named, with `Work in reviews 9, 10, 11, 12 and 13 waits for them to have room.`
  Nobody is named with nine files in each folder, or with `--max-lines 410`, though that review
  could never have more than 30 lines. README.md warns that it can miss a way to excuse several
  waits, but the ticket's "must hold" makes no such exception.

### Known gaps, for the owner to decide

- **Should the limit on lines cost rounds that aren't needed?** 300 separate chains of three 3-line
  files, with one owner who has a capacity of 10,000, take 2 rounds where 1 would do. Chains of seven
  10-line files take 2 rounds with `--max-files 50`, but 1 with the tighter `--max-files 40`.
- **Does a cycle with 5% to spare "only just fit" (rule 6)?** I drew 40-file cycles among 15 people,
  with owners drawn for each file, around a way that's known to fit. With 5% to spare and two owners
  a file, 5 of 100 overloaded someone, by up to 4 lines. With 2% and three owners, 52 of 100 did, by
  up to 6. With 10%, none did. The overload is reported.
- **Is a needless flag acceptable where files have dozens of owners?** Of 100 cycles of 20 files that
  two people could approve, 75 were flagged for approvers with about 48 owners a file, 2 with 24, and
  none with 12.

### What else I tried, and found no bug in

- Tens of thousands of drawn changes of 3 to 60 files, with cycles, wishes and all three limits. None
  panicked or had an empty round. Shuffling the input changed nothing. Without `--max-files`, the
  JSON matched the program's at 5686f36, and a limit that no review could reach changed no plan.
- Thousands of drawn 900-file sweeps, in eight shapes, with `--max-files` from 1 to 500. Each took
  under a second. 10,000 moves with `--max-files 1` took 8 seconds, about as README.md says.
- Folders that two of up to 40 owners could only just share. None was refused.
- The two bounded counts of a wait, with one change each. With many files for few places, I found no
  wrong name. With `--max-lines 30002`, kept groups were counted a line too high, which named their
  owner. README.md warns of that, and such a limit is unlikely to hurt anyone.
- Bad values for `--max-files`, JSON that's empty, cut short, doubled or has a field twice, the
  largest numbers, control characters in paths, respelled names and folders, and a full disk.
