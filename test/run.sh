#!/bin/sh
# Tests the output and exit codes of the built program, $PROGRAM. It runs in an empty folder.
set -eu

# Runs the program, and checks its exit code and the first line that it prints.
expect() {
  expected="$1: $2"
  shift 2
  code=0
  "$PROGRAM" "$@" > out 2>&1 || code=$?
  actual="$code: $(head -n 1 out)"
  [ "$actual" = "$expected" ] || { echo "$*: expected '$expected', but got '$actual'"; exit 1; }
}

cp "$(dirname "$0")/fixtures/small/trap.txt" .
expect 0 'Solved with 2 selves, which is the minimum.' solve trap.txt
expect 0 'The plan wins with 2 selves.' check trap.txt RR .UUU
expect 1 'Paradox: self 2 shuts door B on self 1 at tick 1.' check trap.txt RR UUU
expect 2 'selves: "missing": no such file or folder' check missing R

# A plan that can't be written mustn't look like a success.
if [ -w /dev/full ]; then
  code=0
  "$PROGRAM" solve trap.txt > /dev/full 2> out || code=$?
  [ "$code" = 3 ] || { echo "a full disk gave exit code $code"; exit 1; }
fi
