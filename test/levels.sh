#!/bin/sh
# Solves the sample levels and some extreme ones with the built program, $PROGRAM, and replays each
# plan that it prints. It runs in an empty folder.
set -eu
. "$(dirname "$0")/helpers.sh"
levels=$(dirname "$0")/../levels

# The last row of the table, with every row settled. The samples take a few milliseconds.
expect_last_row() {
  timeout 20 "$PROGRAM" clock "$1" > out
  ! grep 'not settled' out || exit 1
  [ "$(tail -n 1 out | sed 's/ (.*//')" = "$2" ] || { echo "$1: $(tail -n 1 out)"; exit 1; }
}

repeat() { printf "%$2s" '' | tr ' ' "$1"; }

expect_minimum "$levels/handover.txt" '2 selves'
expect_minimum "$levels/tripwire.txt" '2 selves'
expect_minimum "$levels/airlock.txt" '4 selves'
expect_minimum "$levels/vault.txt" '5 selves'
expect_minimum "$levels/labyrinth.txt" '7 selves'

expect_last_row "$levels/handover.txt" '7 to 63 steps: 2 selves'
expect_last_row "$levels/tripwire.txt" '6 to 63 steps: 2 selves'
expect_last_row "$levels/airlock.txt" '11 to 63 steps: 4 selves'
expect_last_row "$levels/vault.txt" '21 to 63 steps: 5 selves'
expect_last_row "$levels/labyrinth.txt" '43 to 63 steps: 5 selves'

# Each plan is the first in the search's order, so a rewind that skipped too much would change it.
for level in "$fixtures"/hard/*.txt; do
  "$PROGRAM" solve "$level" > out
  sed '/^Tried /d; /^Timeline$/,$d' out | sed '$d' | diff - "${level%.txt}.answer"
done

expect_minimum "$fixtures/hard/hardest.txt" '8 selves'
expect_last_row "$fixtures/hard/hardest.txt" '41 to 63 steps: 8 selves'

# With too little effort, it still finds a plan, and doesn't call it the minimum.
"$PROGRAM" solve "$fixtures/small/crowded.txt" --effort 1000000 > out
grep -q '^Solved with .* The effort ran out before .* could be ruled out\.$' out

# Its long loops can use any effort, and still leave enough for the short ones.
"$PROGRAM" clock "$fixtures/small/crowded.txt" --effort 1000000 > out
grep -Eqx '11 to (1[7-9]|2.) steps: 6 selves' out
grep -q ' to 63 steps: . to 6 selves, not settled' out

# The longest loop, with every tick but the last spent in a door.
printf 'steps 63\na@%s*\n' "$(repeat A 62)" > corridor.txt
expect_minimum corridor.txt '2 selves'

# Every switch and every door, with each switch behind the door before it.
printf 'steps 63\n@aAbBcCdDeEfFgGhHiIjJkKlLmMnNoOpPqQrRsStTuUvVwWxXyYzZ*\n' > chain.txt
expect_minimum chain.txt '27 selves'
expect_last_row chain.txt '53 to 63 steps: 27 selves'

# With the exit walled off, every number of selves has to be ruled out.
sed 's/Z/Z#/' chain.txt > sealed.txt
code=0
"$PROGRAM" solve sealed.txt > out || code=$?
[ "$code" = 1 ]
grep -qx 'No number of selves can solve this level.' out

# A million cells, nearly all of them out of reach.
{
  printf 'steps 63\n@%s*\n' "$(repeat . 62)"
  yes "$(repeat . 1000)" | head -n 1000
} > plain.txt
expect_minimum plain.txt '1 self'
expect_last_row plain.txt '63 steps: 1 self'
