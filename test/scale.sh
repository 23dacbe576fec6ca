#!/bin/sh
# Each of these takes about a second. It would take many minutes if a step cost more for the
# messages in flight or for devices that it doesn't concern, or if a change of very many settings
# were quadratic.
set -eu
. "$(dirname "$0")/helpers.sh"

# No step may cost more for every message that's still in flight.
for line in 'reset a' 'restart a' 'crash a' 'wake a' 'sleep a' 'deliver a 1' 'sync a' \
    'set a rate 1' 'clear a rate' "$(printf 'set a rate 1\nundo a')" 'restart server' show; do
  {
    echo 'device a'
    yes 'wake a' | head -n 100000
    yes "$line" | head -n 300000
    printf 'restart a\nsync a\nshow\n'
  } > script
  play_script "'$line'"
  tail -n 1 out | grep -q '^a .* yes'
done

within_limit "the run" run --devices 1 --duration 5m --resets 3600000

# Nor may a line cost more for every device that it doesn't concern, or a move for every member.
for line in 'set small low 1' 'clear small low' 'show small' 'assign d1 large' 'set d1 low 1' \
    "$(printf 'set d1 low 1\nundo d1')"; do
  {
    printf 'group small\ngroup large\nset large low 2 high 8\ndevice a\nassign a small\n'
    seq 100000 | sed 's/.*/device d&\nassign d& large/'
    yes "$line" | head -n 300000
    printf 'set large low 3\nsync d1\nshow large\n'
  } > script
  play_script "'$line'"
  grep -qx 'large: has \[high=8 low=3\], confirmed by 1 of 100000' out
done

# One change of 200,000 settings.
{
  printf 'device a\ngroup g\nassign a g\nset a own 1\n'
  set_many g
  clear_many g
} > script
play_script "a long line"
test "$(tail -n 1 out)" = 'a: wants v3 [own=1]'

# An undo that brings back 200,000 settings.
{
  echo 'device a'
  set_many a
  clear_many a
  echo 'undo a'
} > script
play_script "a large undo"
test "$(tail -n 1 out | cut -d : -f 3)" = "$(head -n 1 out | cut -d : -f 3)"
