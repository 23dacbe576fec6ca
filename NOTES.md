# Notes

## Open questions
1. **Which characters count as control characters in rule 13?** I took them to be all that are unsafe
   to print. Besides Unicode's controls, those are the marks that change the direction of text, and
   the private code points U+10FE80 to U+10FEFF. Each is printed as U+FFFD, except that the table of
   `show` leaves out U+061C, U+200E and U+200F. Any other character is printed as it is, even if it's
   invisible, like U+200B, or looks like another. The alternative is to refuse them all in a setting.

## Rules that must always hold
1. **My sensor never goes back to an older version,** however it's moved between groups. A reset
   blanks it, and the next version that it takes is at least as new as any that it ever ran.
2. **Nothing that was sent to a sensor before its reset affects it afterward.**
3. **A stale report never overrides a newer one.** Of the reports that reached the server, it shows
   the one that was sent last, even across resets.
4. **A sensor only runs settings that I asked for,** whole, and never a mix of two versions.
5. **My change isn't lost.** Once the server has accepted it, only my next change or my undo replaces
   it. Groups, their members and a sensor's own settings survive every crash and reset.
6. **A sensor catches up.** Once the network settles and it stays awake, it has the latest settings,
   and the server knows it.
7. **The same command always prints the same run.**
8. **A sensor's desired settings are exactly its group's, with its own laid over them.** Its own are
   those set on it by name, and they stay through moves, even when they equal the group's.
9. **A change is accepted for all of a group's members or for none,** however many settings it has.
10. **After an undo, the device's own settings are exactly what they were before the change,** and no
    other device or group is touched.
11. **Once I've undone a change, the server doesn't send it out.**
12. **A bad line changes nothing.**
13. **Two different sets of settings without control characters never print alike.**
14. **An undo names the very change that it took back, and warns me exactly when that change was sent.**

## Other rules
- A device may draw 64 random bits when it boots, even after a reset.
- The server's storage survives a crash. Restoring it from a backup isn't covered.
- The server never speaks first. A change waits for the device's next check-in.
- The server learns of a reset from the new life's first report. Until then it shows the old life's.
- A change or a move is refused whole while the server is down, and isn't tried again.
- A change to a device always makes one new version, even if it sets a value that was already there.
  A group's change or a move makes one only for a device whose desired settings come out different.
- Undoing a change that was sent makes a new version, or stays at the change's if the settings come
  out the same. It warns either way, and even if the sensor slept while a late report drew the update.
- A change to a device or a group costs what its present settings call for, however many it once had.
- An accepted undo always prints "wants", and never "still wants", even if the version stays.
- A `set` or `clear` that altered no value is still the last change, and is the one that's undone.
- A member is "confirmed" when the server holds a report from it with the desired version, whatever
  has happened to it since. So one that has never reported isn't, even at v0.
- Epochs can skip numbers, since a repeated or late hello uses one up.
- A device is "in sync" when it has joined, runs the desired version, and the server holds that very
  report. So one that has never checked in isn't, even if nothing was ever set.
- In `run`, a device sleeps for up to 10 minutes, and is then awake for 10 seconds, checking in
  every 2. Its first sleep lasts up to 5 minutes.
- In `run`, a crashed node is down for up to 2 minutes, and misses what arrives meanwhile.
- In `run`, a rate is an average, however short the run. A crash that finds its node down is
  skipped, so `--crashes 60` gives about 35 an hour.
- In `run`, the tally counts a copy as delayed only if it took over 500 ms.
- In `run`, dealing the sensors among the groups at the start isn't traced or counted as moves.
- In `run`, a move picks evenly among the groups and none, so it may leave a device where it is. It
  still counts as accepted. Without groups there are no moves, and the tally has no rows for either.
- In `run`, a group's change sets or clears one to three settings. Besides the three that devices
  are given, it picks from `low` and `high`, which no device's own settings hide.
- In `run`, a message takes 20 to 500 ms unless it's delayed. A gateway holds messages for a sleeping
  device until it wakes. In `play` there's no gateway, and the delivery fails.
- A `--duration` over 320,000,000 hours (some 36,000 years) is refused, as the clock would run out.
- When the network settles, every node comes up, and devices have 10 seconds to catch up. They then
  only listen, until the last delayed message has arrived, and have to be in sync still.
- A device's "past self" is any earlier boot. So after a mere crash, it ignores an old welcome as
  meant for its past self, and the tally counts that even with `--resets 0`.
- In `play`, crashing a device or a server that's down fails, and the script goes on. Any node can
  be restarted while it's up.
- A control character in a script's names or values is printed as U+FFFD.
- A CR with only spaces, tabs or more CRs after it on its line is harmless, and so is one that ends
  the file.
- `play` stops at the first bad line, after printing what the earlier lines did. A line that's bad
  is so even while the server is down.
