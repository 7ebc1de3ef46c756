#!/bin/sh
# Tests the output and exit codes of the built program, $PROGRAM. It runs in an empty folder.
set -eu

# Runs a command, saves what it prints in the files out and err, and checks its exit code.
expect_exit() {
  expected_code=$1
  shift
  code=0
  "$@" > out 2> err || code=$?
  if [ "$code" != "$expected_code" ]; then
    echo "$*: expected exit code $expected_code, but got $code: $(cat err)"
    exit 1
  fi
}

expect_text() {
  grep -qF -- "$2" "$1" || { echo "expected '$2' in $1, but got: $(cat "$1")"; exit 1; }
}

cat > in <<'JSON'
{"author": "ann", "files": [{"path": "a", "lines": 12}],
 "rules": [{"folder": ".", "owners": ["bo"]}],
 "reviewers": [{"name": "ann", "capacity": 0}, {"name": "bo", "capacity": 50}]}
JSON
expect_exit 0 "$PROGRAM" in
expect_text out 'Review 1 for bo: 1 file, 12 lines'

sed 1s/ann/bo/ in | expect_exit 1 "$PROGRAM"
expect_text err 'a: its only owner is its author'

expect_exit 2 "$PROGRAM" missing
expect_text err 'no such file or folder'

if [ -w /dev/full ]; then
  expect_exit 3 sh -c '"$PROGRAM" in > /dev/full'
  expect_text err 'the output is incomplete'
fi
