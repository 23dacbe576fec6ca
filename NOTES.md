# Notes

## Rules that must always hold
1. **My sensor never goes back to an older version,** however it's moved between groups. A reset
   blanks it, and the next version that it takes is at least as new as any that it ever ran.
2. **Nothing that was sent to a sensor before its reset affects it afterward.**
3. **A stale report never overrides a newer one.** Of the reports that reached the server, it shows
   the one that was sent last, even across resets.
4. **A sensor only runs settings that I asked for,** whole, and never a mix of two versions.
5. **My change isn't lost.** Once the server has accepted it, only my next change or my undo replaces
   it. Groups, their members and a sensor's own settings survive every crash and reset.
6. **A sensor catches up.** Once the network settles and it stays awake, it has the latest settings,
   and the server knows it.
7. **The same command always prints the same run.**
8. **A sensor's desired settings are exactly its group's, with its own laid over them.** Its own are
   those set on it by name, and they stay through moves, even when they equal the group's.
9. **A change is accepted for all of a group's members or for none,** however many settings it has.
10. **An undo takes back exactly my last change, and tells me so.** The device's own settings are
    what they were before it, no other device or group is touched, and the server doesn't send the
    change out afterward. The undo names that very change, and warns me exactly when it was sent.
11. **A bad line changes nothing.**
12. **Two different sets of settings without control characters never print alike.**

## Other rules
Of the server and its devices:
- The server never speaks first. A change waits for the device's next check-in.
- A device that has never reported is neither "in sync" nor "confirmed", even if nothing was ever set.
- A change or a move that's refused while the server is down isn't tried again.
- Restoring the server's storage from a backup isn't covered.
- Epochs can skip numbers, since a repeated or late hello uses one up.
- A device's "past self" is any earlier boot. So after a mere crash, it ignores an old welcome as
  meant for its past self, and the tally counts that even with `--resets 0`.

Of `play`:
- A `set` or `clear` on a device makes a version even if it alters no value, and is then the change
  that an undo takes back. An accepted undo always prints "wants", never "still wants", and warns of
  a sent change, even if the settings come out the same and the version stays.
- Crashing a device or a server that's down fails, and the script goes on. Any node can be restarted
  while it's up.
- There's no gateway, so a delivery to a sleeping device fails.
- `set a high #limit` is a good line, whose value is `#limit`.
- A CR with only spaces, tabs or more CRs after it on its line is harmless, and so is one that ends
  the file.
- The control characters are Unicode's controls, the marks that change the direction of text, and
  U+10FE80 to U+10FEFF. Each prints as U+FFFD, except that the table of `show` leaves out U+061C,
  U+200E and U+200F. Any other character prints as it is, even if it's invisible.

Of `run`:
- A device sleeps for up to 10 minutes, and is then awake for 10 seconds, checking in every 2. Its
  first sleep lasts up to 5 minutes. A gateway holds its messages until it wakes.
- A message takes 20 to 500 ms unless it's delayed, and the tally counts a copy as delayed only if it
  took longer.
- A crashed node is down for up to 2 minutes, and misses what arrives meanwhile.
- A rate is an average, however short the run. A crash that finds its node down is skipped, so
  `--crashes 60` gives about 35 an hour.
- A move picks evenly among the groups and none, and counts as accepted even if it leaves the device
  where it is. Dealing the sensors among the groups at the start isn't traced or counted as moves.
  Without groups there are no moves, and the tally has no rows for either.
- A group's change sets or clears one to three settings. Besides the three that devices are given,
  it picks from `low` and `high`, which no device's own settings hide.
- When the network settles, devices have 10 seconds to catch up. They then only listen, until the
  last delayed message has arrived, and have to be in sync still.
- A `--duration` over 320,000,000 hours (some 36,000 years) is refused, as the clock would run out.
