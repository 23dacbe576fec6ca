#!/bin/sh
# Each of these takes about a second. It would take many minutes if a step cost more for every
# message that's still in flight.
set -eu

for line in 'reset a' 'restart a' 'crash a' 'wake a' 'sleep a' 'deliver a 1' 'sync a' \
    'set a rate 1' 'clear a rate' 'restart server' show; do
  {
    echo 'device a'
    yes 'wake a' | head -n 100000
    yes "$line" | head -n 300000
    printf 'restart a\nsync a\nshow\n'
  } > script
  timeout 30 "$PROGRAM" play script > out || { echo "'$line' failed or was too slow"; exit 1; }
  tail -n 1 out | grep -q '^a .* yes'
done

timeout 30 "$PROGRAM" run --devices 1 --duration 5m --resets 3600000 > out \
  || { echo "the run failed or was too slow"; exit 1; }
