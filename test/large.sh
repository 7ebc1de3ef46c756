#!/bin/sh
# Runs the built program on the spec's size and far beyond it, and checks that every file is listed
# once. The shapes are those that would show deep recursion or a search that blows up.
set -eu

# Prints a change of $2 files in 40 folders. The file in folder n is owned by pn and the next person.
# A tight change is one cycle, and each capacity is a fiftieth above one way of sharing it out.
# If $3 is 1, every other file goes with the one before.
generate() {
  awk -v shape="$1" -v count="$2" -v paired="${3:-0}" '
    function path(i) { return sprintf("\"d%d/f%d\"", i % 40, i) }
    function needs(i) {
      if (shape == "cycle" || shape == "tight") return path((i + 1) % count)
      if (i == 0) return ""
      if (shape == "chain") return path(i - 1)
      return path(0) "," path(int(i / 3))
    }
    function capacity(i) { return shape == "tight" ? int(shares[i] * 1.02) : i % 7 * 200 }
    BEGIN {
      for (i = 0; i < count; i++) {
        owner = i % 40 + (i % 40 == 0 || (i % 40 < 39 && i % 11 < i % 8))
        shares[owner] += i * 7 % 31
      }
      print "{\"author\": \"p0\", \"files\": ["
      for (i = 0; i < count; i++)
        printf "%s{\"path\": %s, \"lines\": %d, \"depends_on\": [%s]%s}\n",
          i ? "," : "", path(i), i * 7 % 31, needs(i),
          paired && i % 2 ? ", \"goes_with\": " path(i - 1) : ""
      print "], \"rules\": ["
      for (i = 0; i < 40; i++)
        printf "%s{\"folder\": \"d%d\", \"owners\": [\"p%d\", \"p%d\"]}\n",
          i ? "," : "", i, i, (i + 1) % 40
      print "], \"reviewers\": ["
      for (i = 0; i < 40; i++)
        printf "%s{\"name\": \"p%d\", \"capacity\": %d}\n", i ? "," : "", i, capacity(i)
      print "]}"
    }'
}

for count in 900 50000; do
  for shape in tree chain cycle tight; do
    generate $shape $count > in
    "$PROGRAM" in > out
    grep -o 'd[0-9]*/f[0-9]*' in | sort -u > expected
    grep -o 'd[0-9]*/f[0-9]*' out | sort > listed
    cmp expected listed || { echo "$shape of $count: the files listed are wrong"; exit 1; }
    if grep -qw p0 out; then echo "$shape of $count: the author approves"; exit 1; fi
    if [ $shape = tight ] && grep -q 'over capacity' out; then
      echo "$shape of $count: somebody is overloaded"
      exit 1
    fi
  done
done

# Every file is too large for anyone, and the three owners have nearly the same capacity.
awk 'BEGIN {
  print "{\"author\": \"me\", \"files\": ["
  for (i = 0; i < 900; i++) printf "%s{\"path\": \"f%d\", \"lines\": 350}\n", i ? "," : "", i
  print "], \"rules\": [{\"folder\": \".\", \"owners\": [\"a\", \"b\", \"c\"]}], \"reviewers\": ["
  print "{\"name\": \"me\", \"capacity\": 0}, {\"name\": \"a\", \"capacity\": 301},"
  print "{\"name\": \"b\", \"capacity\": 300}, {\"name\": \"c\", \"capacity\": 300}]}"
}' > in
"$PROGRAM" in > out
grep -q 'in 900 reviews over 300 rounds' out || { echo "large files queue for one owner"; exit 1; }

# Every pair fits in a review, and a folder is listed just when it's in several.
for count in 900 10000; do
  for shape in tree chain cycle; do
    generate $shape $count 1 > in
    "$PROGRAM" --by-folder in > out
    awk -v count=$count '
      /^  Review [0-9]* for / { review = $2 }
      /^    .* d[0-9]*\/f[0-9]*/ { sub(/.*f/, "", $2); review_of[$2] = review }
      /^  Folder / { is_listed[$2] = 1 }
      END {
        for (i = 0; i < count; i++) {
          if (!(i in review_of) || (i % 2 && review_of[i] != review_of[i - 1])) exit 1
          if (review_of[i] != review_of[i % 40]) is_parted["d" i % 40] = 1
        }
        for (i = 0; i < 40; i++) if (is_parted["d" i] != is_listed["d" i]) exit 1
      }' out || { echo "$shape of $count: a wish was neither kept nor listed"; exit 1; }
  done
done

# Any two of the ten owners have room for a folder's lines, but not for its nineteen whole files.
awk 'BEGIN {
  print "{\"author\": \"p0\", \"files\": ["
  for (i = 0; i < 893; i++)
    printf "%s{\"path\": \"d%d/f%d\", \"lines\": 20}\n", i ? "," : "", i / 19, i
  print "], \"rules\": [{\"folder\": \".\", \"owners\": ["
  for (i = 0; i <= 10; i++) printf "%s\"p%d\"", i ? "," : "", i
  print "]}], \"reviewers\": ["
  for (i = 0; i <= 10; i++) printf "%s{\"name\": \"p%d\", \"capacity\": 195}\n", i ? "," : "", i
  print "]}"
}' > in
"$PROGRAM" --by-folder in > out
[ "$(grep -c 'too many approvers' out)" = 47 ] || { echo "tight folders aren't refused"; exit 1; }

# A review has too many files only if it's a cycle, and then it's flagged.
for count in 900 10000; do
  for shape in tree chain cycle; do
    generate $shape $count 1 > in
    "$PROGRAM" --max-files 7 --by-folder in > out
    awk -v count=$count -v shape=$shape '
      /^  Review [0-9]* for / { files = 0; is_flagged = /flagged/ }
      /^    .* d[0-9]*\/f[0-9]*/ {
        listed++
        if (++files > 7 && !(shape == "cycle" && is_flagged)) is_over = 1
      }
      END { exit is_over || listed != count }
      ' out || { echo "$shape of $count: the limit on files wasn't kept"; exit 1; }
  done
done

# Bo is full in round 1, and any of his 900 small files could have joined Ann's review there. The
# search for the most that could have gone has far too many choices to try them all.
awk 'BEGIN {
  print "{\"author\": \"me\", \"files\": [{\"path\": \"a/core\", \"lines\": 1},"
  print "{\"path\": \"b/big\", \"lines\": 5000},"
  print "{\"path\": \"b/after\", \"lines\": 0, \"depends_on\": [\"b/big\"]}"
  for (i = 0; i < 900; i++)
    printf ",{\"path\": \"b/f%d\", \"lines\": %d, \"depends_on\": [\"a/core\"]}\n", i, i % 6 + 1
  print "], \"rules\": [{\"folder\": \"a\", \"owners\": [\"ann\"]},"
  print "{\"folder\": \"b\", \"owners\": [\"bo\"]}], \"reviewers\": ["
  print "{\"name\": \"me\", \"capacity\": 0}, {\"name\": \"ann\", \"capacity\": 5000},"
  print "{\"name\": \"bo\", \"capacity\": 5000}]}"
}' > in
"$PROGRAM" --max-files 50 in > out
grep -q '^  bo has ' out || { echo "a long wait isn't named"; exit 1; }
