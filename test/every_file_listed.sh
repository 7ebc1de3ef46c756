#!/bin/sh
# Runs the built program on the spec's size and far beyond it, and checks that every file is listed
# once. The shapes are those that would show deep recursion or a search that blows up.
set -eu
. "$(dirname "$0")/forty_folders.sh"

for count in 900 50000; do
  for shape in tree chain cycle tight; do
    generate $shape $count > in
    "$PROGRAM" in > out
    grep -o 'd[0-9]*/f[0-9]*' in | sort -u > expected
    grep -o 'd[0-9]*/f[0-9]*' out | sort > listed
    cmp expected listed || { echo "$shape of $count: the files listed are wrong"; exit 1; }
    if grep -qw p0 out; then echo "$shape of $count: the author approves"; exit 1; fi
    if [ $shape = tight ] && grep -q 'over capacity' out; then
      echo "$shape of $count: somebody is overloaded"
      exit 1
    fi
  done
done
