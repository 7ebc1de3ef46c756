#!/bin/sh
# Checks that large changes keep to --max-files.
# A review has too many files only if it's a cycle, and then it's flagged.
set -eu
. "$(dirname "$0")/forty_folders.sh"

for count in 900 10000; do
  for shape in tree chain cycle; do
    generate $shape $count 1 > in
    "$PROGRAM" --max-files 7 --by-folder in > out
    awk -v count=$count -v shape=$shape '
      /^  Review [0-9]* for / { files = 0; is_flagged = /flagged/ }
      /^    .* d[0-9]*\/f[0-9]*/ {
        listed++
        if (++files > 7 && !(shape == "cycle" && is_flagged)) is_over = 1
      }
      END { exit is_over || listed != count }
      ' out || { echo "$shape of $count: the limit on files wasn't kept"; exit 1; }
  done
done
