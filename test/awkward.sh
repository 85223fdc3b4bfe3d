#!/bin/sh
# Has the built program, $PROGRAM, settle levels that are hard on a search by runs, at the default
# effort and within ten seconds each. It runs in an empty folder.
set -eu
. "$(dirname "$0")/helpers.sh"
cp "$fixtures"/awkward/*.txt .

# Takes a level's file, and then each row of its table.
expect_table() {
  "$PROGRAM" clock "$1" > out
  shift
  printf '%s\n' "$@" | diff - out
}

expect_minimum many_exits.txt '8 selves' --steps 60
expect_table many_exits.txt '1 to 38 steps: no number of selves' '39 to 40 steps: 9 selves' \
  '41 to 63 steps: 8 selves (this level has 51)'

expect_minimum wide_doors.txt '7 selves'
expect_table wide_doors.txt '1 to 33 steps: no number of selves' '34 steps: 8 selves' \
  '35 to 63 steps: 7 selves (this level has 60)'

expect_minimum spare_time_two_routes.txt '3 selves'
expect_table spare_time_two_routes.txt '1 to 6 steps: no number of selves' \
  '7 to 63 steps: 3 selves (this level has 30)'

expect_minimum spare_time_door_to_door.txt '2 selves'
expect_table spare_time_door_to_door.txt '1 to 2 steps: no number of selves' \
  '3 to 63 steps: 2 selves (this level has 30)'

expect_minimum spare_time_shut_behind.txt '2 selves'
expect_table spare_time_shut_behind.txt '1 to 3 steps: no number of selves' \
  '4 to 63 steps: 2 selves (this level has 30)'

expect_minimum no_floor.txt '4 selves'

expect_minimum doors_in_a_row.txt '3 selves'
"$PROGRAM" check doors_in_a_row.txt UUUUULLLLLRRRR..RRRR..LLLLLLLLDD \
  UUUUULLL.....RRRR..RRRR........LLLLLLLLDD RRRRR....RR..R..R..R..R........R........RR > out
grep -qx 'The plan wins with 3 selves.' out
