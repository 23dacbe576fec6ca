# Notes

## Open questions
- **May a reset device draw a random number?** The spec wipes "every counter it kept", and leaves
  open how a new life is recognized. A device with no memory, no clock and no randomness can't tell
  a replay of its first life from a real conversation, so we assume that it can draw 64 random bits
  when it boots. One that drew the same bits again could be replayed back to older settings.
- **Does the server's storage survive a crash?** We assume so: a crash loses only what a node hasn't
  saved, and only devices are ever wiped. Restoring the server from an old backup isn't covered: it
  would use version numbers again, and a device that already ran that number would miss the change.
- **Should the tally count the faults that were asked for, or those that show?** It counts a copy as
  delayed only if it took over 500 ms, so `--delay 100 --max-delay 100ms` shows about 11% delayed.
  It could count every copy that was held up.
- **Is `--crashes` a rate by the clock, or by the time that a node is up?** A crash that finds its
  node down is skipped, so 6 an hour gives about 5.7, 60 gives 35, and it levels off near 60.

## Rules that must always hold
1. **My sensor never goes back to older settings.** A reset blanks it, and the next settings that it
   takes are at least as new as any that it ever ran.
2. **Nothing that was sent to a sensor before its reset affects it afterward.**
3. **A stale report never overrides a newer one.** Of the reports that reached the server, it shows
   the one that was sent last, even across resets.
4. **A sensor only runs settings that I asked for,** whole, and never a mix of two versions.
5. **My change isn't lost.** Once the server has accepted it, only my next change replaces it.
6. **A sensor catches up.** Once the network settles and it stays awake, it has the latest settings,
   and the server knows it.
7. **The same command always prints the same run.**

## Other rules
- The server never speaks first. A change waits for the device's next check-in.
- The server learns of a reset from the new life's first report. Until then it shows the old life's.
- A change is refused while the server is down, and isn't tried again.
- Every accepted change makes a new version, even if it sets a value that was already there.
- Epochs can skip numbers, since a repeated or late hello uses one up.
- A device is "in sync" when it has joined, runs the desired version, and the server holds that very
  report. So one that has never checked in isn't, even if nothing was ever set.
- In `run`, a device sleeps for up to 10 minutes, and is then awake for 10 seconds, checking in
  every 2. Its first sleep lasts up to 5 minutes.
- In `run`, a crashed node is down for up to 2 minutes, and misses what arrives meanwhile.
- In `run`, a rate is an average, however short the run.
- In `run`, a message takes 20 to 500 ms unless it's delayed. A gateway holds messages for a sleeping
  device until it wakes. In `play` there's no gateway, and the delivery fails.
- A `--duration` over 320,000,000 hours (some 36,000 years) is refused, as the clock would run out.
- When the network settles, every node comes up, and devices have 10 seconds to catch up. They then
  only listen, until the last delayed message has arrived, and have to be in sync still.
- A device's "past self" is any earlier boot. So after a mere crash, it ignores an old welcome as
  meant for its past self, and the tally counts that even with `--resets 0`.
- In `play`, crashing a device that's down fails, but `crash server` never does. Any node can be
  restarted while it's up.
- A control character in a script's names or values is printed as U+FFFD.
- `play` stops at the first bad line, after printing what the earlier lines did.
