#!/bin/sh
# Each of these takes a second or two. It would take minutes if a change still paid for the 200,000
# settings that a device or its group once had.
set -eu
. "$(dirname "$0")/helpers.sh"

# Plays the first lines, and then the second again and again. The device has to end up with the third.
check() {
  {
    printf 'device a\ngroup g\nassign a g\n%s\n' "$1"
    yes "$2" | head -n 600000
    printf 'sync a\nshow\n'
  } > script
  play_script "'$2'"
  tail -n 1 out | grep -q "^a .* yes .* \[$3\]\$"
}

cleared() { set_many "$1"; clear_many "$1"; }

check "$(cleared a)" 'set a x 1' 'x=1'
check "$(cleared g)" 'set g x 1' 'x=1'

# With a setting of its own and one from its group, a device's desired settings are a third copy.
check "$(echo 'set g y 2'; cleared g)" 'set a x 1' 'x=1 y=2'
check "$(echo 'set a x 1'; cleared a)" 'set g y 2' 'x=1 y=2'

# Settings also go by an undo or a move.
check "$(set_many a; echo 'undo a')" 'set a x 1' 'x=1'
check "$(echo 'set a y 2'; set_many g; echo 'unassign a')" 'set a x 1' 'x=1 y=2'
