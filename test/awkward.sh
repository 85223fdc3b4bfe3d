#!/bin/sh
# Has the built program, $PROGRAM, settle levels that are hard on a search by runs, at the default
# effort and within ten seconds each. It runs in an empty folder.
set -eu
levels=$(dirname "$0")/fixtures/awkward

# Takes a level's name, its fewest selves and any options.
expect_minimum() {
  level=$levels/$1.txt selves=$2
  shift 2
  timeout 10 "$PROGRAM" solve "$level" "$@" > out || { echo "$level: exit code $?"; exit 1; }
  grep -qx "Solved with $selves selves, which is the minimum." out || { head -n 1 out; exit 1; }
  "$PROGRAM" check "$level" $(sed -n '/^Moves$/,/^$/s/^  self [0-9]* *//p' out) "$@" > checked
  grep -qx "The plan wins with $selves selves." checked
}

# Takes a level's name, and then each row of its table.
expect_table() {
  level=$levels/$1.txt
  shift
  "$PROGRAM" clock "$level" > out
  printf '%s\n' "$@" | diff - out
}

expect_minimum many_exits 8 --steps 60
expect_table many_exits '1 to 38 steps: no number of selves' '39 to 40 steps: 9 selves' \
  '41 to 63 steps: 8 selves (this level has 51)'

expect_minimum wide_doors 7
expect_table wide_doors '1 to 33 steps: no number of selves' '34 steps: 8 selves' \
  '35 to 63 steps: 7 selves (this level has 60)'

expect_minimum spare_time_two_routes 3
expect_minimum spare_time_door_to_door 2
expect_minimum spare_time_shut_behind 2
expect_minimum no_floor 4
expect_table spare_time_two_routes '1 to 6 steps: no number of selves' \
  '7 to 63 steps: 3 selves (this level has 30)'
expect_table spare_time_door_to_door '1 to 2 steps: no number of selves' \
  '3 to 63 steps: 2 selves (this level has 30)'
expect_table spare_time_shut_behind '1 to 3 steps: no number of selves' \
  '4 to 63 steps: 2 selves (this level has 30)'

expect_minimum doors_in_a_row 3
"$PROGRAM" check "$levels/doors_in_a_row.txt" UUUUULLLLLRRRR..RRRR..LLLLLLLLDD \
  UUUUULLL.....RRRR..RRRR........LLLLLLLLDD RRRRR....RR..R..R..R..R........R........RR > out
grep -qx 'The plan wins with 3 selves.' out
