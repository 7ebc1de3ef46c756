#!/bin/sh
# Checks that an owner is named for a wait that's too long to search in full.
# Bo is full in round 1, and any of his 900 small files could have joined Ann's review there. The
# search for the most that could have gone has far too many choices to try them all.
set -eu

awk 'BEGIN {
  print "{\"author\": \"me\", \"files\": [{\"path\": \"a/core\", \"lines\": 1},"
  print "{\"path\": \"b/big\", \"lines\": 5000},"
  print "{\"path\": \"b/after\", \"lines\": 0, \"depends_on\": [\"b/big\"]}"
  for (i = 0; i < 900; i++)
    printf ",{\"path\": \"b/f%d\", \"lines\": %d, \"depends_on\": [\"a/core\"]}\n", i, i % 6 + 1
  print "], \"rules\": [{\"folder\": \"a\", \"owners\": [\"ann\"]},"
  print "{\"folder\": \"b\", \"owners\": [\"bo\"]}], \"reviewers\": ["
  print "{\"name\": \"me\", \"capacity\": 0}, {\"name\": \"ann\", \"capacity\": 5000},"
  print "{\"name\": \"bo\", \"capacity\": 5000}]}"
}' > in
"$PROGRAM" --max-files 50 in > out
grep -q '^  bo has ' out || { echo "a long wait isn't named"; exit 1; }
