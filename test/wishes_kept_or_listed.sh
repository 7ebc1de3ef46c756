#!/bin/sh
# Checks that each wish in a large change is kept or listed.
# Every pair fits in a review, and a folder is listed just when it's in several.
set -eu
. "$(dirname "$0")/forty_folders.sh"

for count in 900 10000; do
  for shape in tree chain cycle; do
    generate $shape $count 1 > in
    "$PROGRAM" --by-folder in > out
    awk -v count=$count '
      /^  Review [0-9]* for / { review = $2 }
      /^    .* d[0-9]*\/f[0-9]*/ { sub(/.*f/, "", $2); review_of[$2] = review }
      /^  Folder / { is_listed[$2] = 1 }
      END {
        for (i = 0; i < count; i++) {
          if (!(i in review_of) || (i % 2 && review_of[i] != review_of[i - 1])) exit 1
          if (review_of[i] != review_of[i % 40]) is_parted["d" i % 40] = 1
        }
        for (i = 0; i < 40; i++) if (is_parted["d" i] != is_listed["d" i]) exit 1
      }' out || { echo "$shape of $count: a wish was neither kept nor listed"; exit 1; }
  done
done
