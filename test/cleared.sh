#!/bin/sh
# Each of these takes a second or two. It would take minutes if a change still paid for the 200,000
# settings that a device or its group once had.
set -eu

pairs=$(seq 200000 | sed 's/.*/s& 1/' | tr '\n' ' ')
names=$(seq 200000 | sed 's/^/s/' | tr '\n' ' ')

# Plays the first lines, and then the second again and again. The device has to end up with the third.
check() {
  {
    printf 'device a\ngroup g\nassign a g\n%s\n' "$1"
    yes "$2" | head -n 600000
    printf 'sync a\nshow\n'
  } > script
  timeout 30 "$PROGRAM" play script > out || { echo "'$2' failed or was too slow"; exit 1; }
  tail -n 1 out | grep -q "^a .* yes .* \[$3\]\$"
}

cleared() { printf 'set %s %s\nclear %s %s\n' "$1" "$pairs" "$1" "$names"; }

check "$(cleared a)" 'set a x 1' 'x=1'
check "$(cleared g)" 'set g x 1' 'x=1'

# With a setting of its own and one from its group, a device's desired settings are a third copy.
check "$(echo 'set g y 2'; cleared g)" 'set a x 1' 'x=1 y=2'
check "$(echo 'set a x 1'; cleared a)" 'set g y 2' 'x=1 y=2'

# Settings also go by an undo or a move.
check "$(printf 'set a %s\nundo a' "$pairs")" 'set a x 1' 'x=1'
check "$(printf 'set a y 2\nset g %s\nunassign a' "$pairs")" 'set a x 1' 'x=1 y=2'
