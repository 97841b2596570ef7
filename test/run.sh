#!/bin/sh
# Tests the output and exit codes of the built program, $PROGRAM. It runs in an empty folder.
set -eu

# Runs a command, saves what it prints in the files out and err, and checks its exit code.
expect_exit() {
  expected_code=$1
  shift
  code=0
  "$@" > out 2> err || code=$?
  if [ "$code" != "$expected_code" ]; then
    echo "$*: expected exit code $expected_code, but got $code: $(cat err)"
    exit 1
  fi
}

expect_text() {
  grep -qF -- "$2" "$1" || { echo "expected '$2' in $1, but got: $(cat "$1")"; exit 1; }
}

# Ten million objects, and five million earlier.
expect_exit 0 "$PROGRAM" simulate --out earlier --visits 500000
expect_exit 0 "$PROGRAM" simulate --out later --visits 1000000
expect_exit 0 "$PROGRAM" report later --since earlier --fold
expect_text out '2.  237,543,408  69.8%  5,698,757  4,801,208  Listener[] #6'
expect_text out '+169,310,536  +3,448,596  340,153,952    6,911,630  (all types)'

# Only listeners are in that array, so together they retain all that it does, apart from itself.
expect_exit 0 "$PROGRAM" report later --since earlier --type Listener
expect_text out '232,742,200  68.4%  5,698,756  19,204,768  (600,149 in all)'
expect_text out '+169,310,536  +3,448,596  340,153,952    6,911,630  (all types)'

# The other scripts use named pipes, and these have no names.
for command in report owners; do
  expect_exit 0 "$PROGRAM" "$command" later --since earlier
  mv out from_files
  expect_exit 0 bash -c '"$PROGRAM" "$0" <(cat later) --since <(cat earlier)' "$command"
  cmp out from_files
done

if [ -w /dev/full ]; then
  expect_exit 3 sh -c '"$PROGRAM" report earlier > /dev/full'
  expect_text err 'the report is incomplete'
fi

head -c 1000000 later > cut
expect_exit 1 "$PROGRAM" report cut
expect_text err 'it ends too soon'

echo 'buy milk' > notes
expect_exit 1 "$PROGRAM" report notes
expect_text err "it isn't a heap snapshot"

expect_exit 2 "$PROGRAM" report missing
expect_text err 'no such file or folder'

expect_exit 0 "$PROGRAM" --help
expect_text out usage
