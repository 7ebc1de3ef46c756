#!/bin/sh
# Every 900-file sweep should be planned in about a second at most. These are the ones that tempt a
# search to go on: files that go with one schema, for owners who have room for their lines but often
# not for whole files. The time limit leaves room for a slow machine.
set -eu

# Prints a sweep for $1 owners who have a capacity of about $2. The schema has $3 lines, and the
# other files take their sizes in turn from the list $4. If $5 is 1, the capacities differ a little.
generate() {
  awk -v owners="$1" -v capacity="$2" -v schema="$3" -v list="$4" -v uneven="$5" 'BEGIN {
    count = split(list, sizes, ",")
    printf "{\"author\": \"me\", \"files\": [{\"path\": \"api\", \"lines\": %d}\n", schema
    for (i = 0; i < 899; i++)
      printf ",{\"path\": \"gen/f%03d\", \"lines\": %d, \"goes_with\": \"api\"}\n",
        i, sizes[i % count + 1]
    print "], \"rules\": [{\"folder\": \".\", \"owners\": ["
    for (i = 0; i < owners; i++) printf "%s\"p%d\"", i ? "," : "", i
    print "]}], \"reviewers\": [{\"name\": \"me\", \"capacity\": 0}"
    for (i = 0; i < owners; i++)
      printf ",{\"name\": \"p%d\", \"capacity\": %d}\n", i, capacity - uneven * (i % 3)
    print "]}"
  }'
}

for owners in 2 3 6 10; do
  for sizes in 2 3 7 19 4,6 3,0 6,9,15; do
    for schema in 1 10; do
      for limits in 200:2:0 199:2:0 197:2:1 131:3:0 79:5:1; do
        IFS=: read -r capacity approvers uneven <<END
$limits
END
        sweep="$owners $capacity $schema $sizes $uneven"
        generate $sweep > in
        timeout 5 "$PROGRAM" --max-approvers "$approvers" in > out \
          || { echo "sweep $sweep, with $approvers approvers: no plan within 5 s"; exit 1; }
        grep -q '^900 files and ' out || { echo "sweep $sweep: files are missing"; exit 1; }
      done
    done
  done
done
