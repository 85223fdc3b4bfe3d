# What levels.sh and awkward.sh share. It has no #! line, so it isn't run as a test.
fixtures=$(dirname "$0")/fixtures

# Takes a level's file, its fewest selves as in '2 selves', and any options. `solve` has ten seconds
# to find that minimum, and `check` has to accept its plan.
expect_minimum() {
  level=$1 selves=$2
  shift 2
  timeout 10 "$PROGRAM" solve "$level" "$@" > out || { echo "$level: exit code $?"; exit 1; }
  grep -qx "Solved with $selves, which is the minimum." out ||
    { echo "$level: $(head -n 1 out)"; exit 1; }
  "$PROGRAM" check "$level" $(sed -n '/^Moves$/,/^$/s/^  self [0-9]* *//p' out) "$@" > checked
  grep -qx "The plan wins with $selves." checked
}
