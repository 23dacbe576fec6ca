#!/bin/sh
# Runs the built program, $PROGRAM, in an empty folder. A run exits with 1 if a device is left behind.
set -eu

# Two processes print the same run.
"$PROGRAM" run --seed 5 --trace > first
"$PROGRAM" run --seed 5 --trace > second
cmp first second

# Runs this seed, with any other options, on a network that's much worse than the default.
rough_run() {
  "$PROGRAM" run --duration 2h --loss 40 --repeat 60 --delay 60 --max-delay 1h \
    --changes 30 --crashes 10 --resets 20 --seed "$@" > out || { echo "seed $* failed"; exit 1; }
}

for seed in $(seq 100); do rough_run "$seed"; done

# A large fleet, a year, the highest rates and a delay of thousands of years.
"$PROGRAM" run --devices 10000 --duration 30m > out
test "$(grep -c ' yes' out)" = 10000
"$PROGRAM" run --devices 1 --duration 8760h > out
"$PROGRAM" run --duration 2s --changes 3600000 --crashes 3600000 --resets 3600000 > out
"$PROGRAM" run --duration 1h --max-delay 300000000h > out

# The same with groups, from one that has every device to more than there are devices.
for seed in $(seq 50); do rough_run "$seed" --groups $((seed % 4 + 1)) --moves 30; done

for groups in 1 20000; do
  "$PROGRAM" run --devices 10000 --groups "$groups" --duration 30m > out
  test "$(grep -c ' yes' out)" = 10000
done
"$PROGRAM" run --duration 2s --groups 2 --changes 3600000 --moves 3600000 --resets 3600000 > out

printf 'device a\nset a rate 5\nsync a\nshow\n' | "$PROGRAM" play > out
tail -n 1 out | grep -q '^a .* yes'
