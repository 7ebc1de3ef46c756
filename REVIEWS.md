# Reviews

The five bugs below have been fixed, and the owner has accepted the known gaps as they are.

## 2027-01-09, at e3e56f9

### Bugs

**1. An only owner whose capacity sets the plan's whole length isn't named.** It needs no options.
This is 30 modules of 30 files, each with 10 lines and depending on the one before it in its module:

```sh
python3 -c 'import json; path = lambda i: "m%02d/f%02d" % divmod(i, 30)
print(json.dumps({"author": "me",
  "files": [{"path": path(i), "lines": 10, "depends_on": [path(i - 1)] if i % 30 else []}
            for i in range(900)],
  "rules": [{"folder": ".", "owners": ["bo"]}],
  "reviewers": [{"name": "me", "capacity": 0}, {"name": "bo", "capacity": 400}]}))' | tmp/main
```

- Right: bo is named. Only bo may approve, and 9,000 lines at 400 a round can't take fewer than 23
  rounds. Each module fits in a review and needs no other, so nothing else makes the work wait.
  SPEC.md asks for "the owners who will hold things up", and rule 7 in NOTES.md says that an owner
  whom work really has to wait for is always named. NOTES.md's narrower line, on work that "could go
  a round sooner", allows this answer, but rule 7 is the owner's own.
- Got: `in 23 reviews over 23 rounds.` and `No owner holds things up.` With a capacity of 390 or 410,
  bo is named. With 9,000, the plan takes 2 rounds.
- `--max-files` gives more of these. Take 9 such modules of 100 files, and a capacity of 100. With
  `--max-files 10`, that's 90 rounds and nobody is named. The limit isn't what holds the work up:
  it's 90 rounds without it too, with bo named, and 10 rounds with it if bo's capacity is 900.
- The smallest: `a`, `b` and `c` have 200 lines each, `c` depends on `a`, and bo's capacity is 400.
  That's 2 rounds with nobody named, and 1 round if the capacity is 600.

**2. An owner is named because of files that `--max-files` would have kept waiting anyway.**

```sh
python3 -c 'import json; file = lambda p, n, *d: {"path": p, "lines": n, "depends_on": d}
print(json.dumps({"author": "me",
  "files": [file("core/x", 10), file("bo/big", 300), file("bo/z", 0, "bo/big"),
            file("dee/big", 300), file("dee/z", 0, "dee/big")]
    + [file("%s/f%d" % (d, i), 20, "core/x") for d in "bd" for i in range(10)],
  "rules": [{"folder": f, "owners": o} for f, o in dict(
    core=["ann"], bo=["bo"], dee=["dee"], b=["bo", "cy"], d=["dee", "cy"]).items()],
  "reviewers": [{"name": n, "capacity": c} for n, c in dict(
    me=0, ann=400, bo=300, dee=300, cy=100).items()]}))' | tmp/main --max-files 2
```

- Right: nobody is named. The review of `core/x` has a place for just one of the twenty files that
  need it, and cy, who's idle, may approve any of them and has room for five. The limit keeps the
  other nineteen waiting. See rule 14 in NOTES.md, and its line on two waits that want one place.
- Got: dee is named, with `Work in reviews 9, 10, 11, 12 and 13 waits for them to have room.`
  Nobody is named with nine files in each folder, or with `--max-lines 410`, though that review
  could never have more than 30 lines. README.md warns that it can miss a way to excuse several
  waits, but the ticket's "must hold" makes no such exception.

### Known gaps, for the owner to decide

- **Should the limit on lines cost rounds that aren't needed?** 300 separate chains of three 3-line
  files, with one owner who has a capacity of 10,000, take 2 rounds where 1 would do. Chains of seven
  10-line files take 2 rounds with `--max-files 50`, but 1 with the tighter `--max-files 40`.
- **Does a cycle with 5% to spare "only just fit" (rule 6)?** I drew 40-file cycles among 15 people,
  with owners drawn for each file, around a way that's known to fit. With 5% to spare and two owners
  a file, 5 of 100 overloaded someone, by up to 4 lines. With 2% and three owners, 52 of 100 did, by
  up to 6. With 10%, none did. The overload is reported.
- **Is a needless flag acceptable where files have dozens of owners?** Of 100 cycles of 20 files that
  two people could approve, 75 were flagged for approvers with about 48 owners a file, 2 with 24, and
  none with 12.

### What else I tried, and found no bug in

- Tens of thousands of drawn changes of 3 to 60 files, with cycles, wishes and all three limits. None
  panicked or had an empty round. Shuffling the input changed nothing. Without `--max-files`, the
  JSON matched the program's at 5686f36, and a limit that no review could reach changed no plan.
- Thousands of drawn 900-file sweeps, in eight shapes, with `--max-files` from 1 to 500. Each took
  under a second. 10,000 moves with `--max-files 1` took 8 seconds, about as README.md says.
- Folders that two of up to 40 owners could only just share. None was refused.
- The two bounded counts of a wait, with one change each. With many files for few places, I found no
  wrong name. With `--max-lines 30002`, kept groups were counted a line too high, which named their
  owner. README.md warns of that, and such a limit is unlikely to hurt anyone.
- Bad values for `--max-files`, JSON that's empty, cut short, doubled or has a field twice, the
  largest numbers, control characters in paths, respelled names and folders, and a full disk.

## 2027-01-09, at e88aea9

This looked where the review above didn't. The code hasn't changed since, so its bugs are still open.

### Bugs

**1. A 900-file sweep takes three minutes if its files go with one file.** It needs no options. These
are 899 generated files of 3 lines, each of which goes with its schema:

```sh
python3 -c 'import json; team = ["ann", "bo", "cy", "dee", "ed", "flo"]
print(json.dumps({"author": "me",
  "files": [{"path": "api.proto", "lines": 10}]
    + [{"path": "gen/f%03d" % i, "lines": 3, "goes_with": "api.proto"} for i in range(899)],
  "rules": [{"folder": ".", "owners": team}],
  "reviewers": [{"name": n, "capacity": 200} for n in ["me"] + team]}))' | tmp/main
```

- Right: a plan in about a second at most. README.md says that 900 files take up to a quarter of a
  second, and that even 50,000 with wishes take 5 to 15. With capacities of 190 or 210, this input
  takes a tenth of a second, and at 190 it refuses about as many wishes for the same reason.
- Got: a plan after 179 seconds, with no output until then. With a 1-line schema, it took 35 seconds
  for three owners, and 234 for ten. With two owners, and all 900 files of 3 lines, it took 12.
- It was only slow where nearly all the files are one size, as a sweep's often are. With sizes drawn
  from 1 to 6 lines, it took a hundredth of a second.

**2. An owner is named though they had room for all that could have gone sooner.** It needs no options.

```sh
python3 -c 'import json; file = lambda p, n, *d: {"path": p, "lines": n, "depends_on": d}
print(json.dumps({"author": "me",
  "files": [file("core/x", 300), file("bo/big", 220),
            file("bo/f1", 60, "core/x"), file("bo/f2", 60, "core/x")],
  "rules": [{"folder": "core", "owners": ["ann"]}, {"folder": "bo", "owners": ["bo"]}],
  "reviewers": [{"name": n, "capacity": c} for n, c in dict(me=0, ann=400, bo=300).items()]}))' | tmp/main
```

- Right: nobody is named. The review of `core/x` has space for 100 more lines, so just one of the
  60-line files could join it, and bo has 80 lines free in that round. The limit on lines keeps the
  other waiting, whatever bo's capacity. NOTES.md names an owner only for work that "could go a round
  sooner but for their capacity".
- Got: bo is named, with `Work in review 3 waits for them to have room.` With a capacity of 320, the
  plan is exactly the same, and nobody is named.
- A colleague's excuse goes wrong in the same way. Give `bo/big` 300 lines and a dependent with none,
  and move the two files to a folder that bo shares with cy, who's idle. NOTES.md says that cy "needs
  room for only as much of it as would fit", which is 60 lines. But bo is named if cy has 60 or 99,
  and isn't if cy has 100.

**3. An owner whom a cycle waits five rounds for isn't named, if it then waits one for someone else.**

```sh
python3 -c 'import json; file = lambda p, n, *d: {"path": p, "lines": n, "depends_on": d}
print(json.dumps({"author": "me",
  "files": [file("a/0", 400)] + [file("a/%d" % i, 400, "a/%d" % (i - 1)) for i in range(1, 5)]
    + [file("b/last", 400, "a/4"), file("b/z", 0, "b/last"),
       file("a/x", 10, "b/x"), file("b/x", 10, "a/x")],
  "rules": [{"folder": "a", "owners": ["ann"]}, {"folder": "b", "owners": ["bo"]}],
  "reviewers": [{"name": n, "capacity": c} for n, c in dict(me=0, ann=400, bo=400).items()]}))' | tmp/main
```

- Right: ann is named, as well as bo (rule 7). The cycle of `a/x` and `b/x` needs no other review. In
  rounds 1 to 5, bo is idle and only ann lacks room for it. With 420 for ann, the plan takes 6 rounds
  and nobody is named. As with the first bug of the review above, NOTES.md's narrower line on going "a
  round sooner" allows the answer and rule 7 doesn't. But here no full review is in the way.
- Got: 7 rounds, with the cycle in the last, and only bo is named.

### Known gaps, for the owner to decide

- **May a wish be refused for approvers that it doesn't need, where files have only a few owners?**
  README.md warns of "dozens of owners", but a higher `--max-approvers` makes it far fewer. I drew 20
  ten-line files in 20 folders that all go with one of them, around a team that's known to be within
  the limit. Everyone had capacity for twice the whole change. A wish was still refused for
  `approvers`, which is untrue, in 22 of 100 with a limit of 5 and four owners a file among 20 people.
  Among 30 people, that's 85 with a limit of 4 and six owners, and 15 with a limit of 3 and nine. The
  same files as a cycle were needlessly flagged about as often.
- **Should rule 8 cover these rules too?** Each is ignored without a warning, so its file goes to the
  owners of `.`, who shouldn't approve it. README.md's narrower wording allows that.
  - `my  sec`, with two spaces or a no-break space in the middle, for `my sec/k`.
  - `sec` with a zero-width space or a byte order mark beside it, for `sec/k`.
  - `Sec/v[12]`, or `sec/v[12]` with a trailing space, for `sec/v1/k`. Plain `sec/v[12]` is refused.

### What else I tried, and found no bug in

- 200,000 drawn changes of 3 to 40 files, many with files too large for anyone, owners with nearly the
  same capacity or none, and several authors. None panicked, left a large file waiting for an idle
  owner, left a review later than its approvers and dependencies required, or had a wrong figure for
  an owner. For those without cycles or wishes, I tried every set of an owner's files that could have
  gone a round sooner, up to nine files. No such wait was missed where no colleague had any room. Six
  changes had a wrong name, and the smallest of them is bug 2 again.
- 900 drawn sweeps of 900 files, against the fewest rounds that their owners' capacity allows. Most
  met it, and the worst took 6 rounds for 4.
- 1,100 cycles of 40 to 900 files of very uneven sizes, with a tenth or more to spare. None overloaded
  anyone. 900 files with 400,000 dependencies took under a second, and with 500 owners under two.
- Real folders that look like patterns, such as `app/[...slug]` and `{{cookiecutter.name}}`, names that
  look alike, and a change with no files. Input through a link or a pipe, with a byte order mark, in
  UTF-16 or nested 100,000 deep, the program's own JSON as input, and a closed standard output.
