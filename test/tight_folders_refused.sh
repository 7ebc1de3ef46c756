#!/bin/sh
# Checks that folders that only just fail to fit two approvers are all refused.
# Any two of the ten owners have room for a folder's lines, but not for its nineteen whole files.
set -eu

awk 'BEGIN {
  print "{\"author\": \"p0\", \"files\": ["
  for (i = 0; i < 893; i++)
    printf "%s{\"path\": \"d%d/f%d\", \"lines\": 20}\n", i ? "," : "", i / 19, i
  print "], \"rules\": [{\"folder\": \".\", \"owners\": ["
  for (i = 0; i <= 10; i++) printf "%s\"p%d\"", i ? "," : "", i
  print "]}], \"reviewers\": ["
  for (i = 0; i <= 10; i++) printf "%s{\"name\": \"p%d\", \"capacity\": 195}\n", i ? "," : "", i
  print "]}"
}' > in
"$PROGRAM" --by-folder in > out
[ "$(grep -c 'too many approvers' out)" = 47 ] || { echo "tight folders aren't refused"; exit 1; }
