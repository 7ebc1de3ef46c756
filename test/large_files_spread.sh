#!/bin/sh
# Checks that 900 large files don't queue for one owner.
# Every file is too large for anyone, and the three owners have nearly the same capacity.
set -eu

awk 'BEGIN {
  print "{\"author\": \"me\", \"files\": ["
  for (i = 0; i < 900; i++) printf "%s{\"path\": \"f%d\", \"lines\": 350}\n", i ? "," : "", i
  print "], \"rules\": [{\"folder\": \".\", \"owners\": [\"a\", \"b\", \"c\"]}], \"reviewers\": ["
  print "{\"name\": \"me\", \"capacity\": 0}, {\"name\": \"a\", \"capacity\": 301},"
  print "{\"name\": \"b\", \"capacity\": 300}, {\"name\": \"c\", \"capacity\": 300}]}"
}' > in
"$PROGRAM" in > out
grep -q 'in 900 reviews over 300 rounds' out || { echo "large files queue for one owner"; exit 1; }
