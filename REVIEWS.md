# Reviews

## 2027-01-06, at 35a666a (after undo)

**No bug found.**

### What I tried
- 20,000 random scripts of about 150 lines, against a separate model of the rules. They mixed undos
  with groups, moves, crashes, resets, and late or repeated messages. Every printed line matched,
  nonces and spacing aside. So did the 15 given cases.
- 600 runs with extreme options. No device went back a version, each ended with the settings last
  wanted, and nine rows of the tally were checked against the trace. Each printed exactly what the
  build before undo did. I also tried the largest seeds, rates and delays, and durations under 1 ms.
- Odd scripts: a byte-order mark, CR LF, no last newline, bad UTF-8, control characters, wide
  characters, and names such as `undo` and `#a`.
- Odd files: a folder, a link, a full disk, closed input or output, and `play` fed its own output.
- Size: 200,000 devices with an undo each, 200,000 rounds of undo and reset on one device, and a
  50 MB value each took under 2 s. A `run` of 10,000 devices in 10 groups for a day took 39 s.

### For the owner to decide
The ticket, README.md or NOTES.md allows each of these, but they could hurt a user. Worst first.
A `;` separates a script's lines, and each script starts with `device a`.

1. **A sensor can take a mistake after it's undone** (open question 1 in NOTES.md).
   `set a high 8; sync a; set a high 80; wake a; deliver a 6; undo a; deliver a 7` leaves it running
   high=80 until v3 reaches it. The undo prints only "wants v3 [high=8]". Should it warn that the
   mistake has already gone out?
2. **A comment at the end of a line becomes part of the change.** `set a high 8 # limit` also sets
   `#` to `limit`, and `sync a` sends that to the sensor. `clear a low # keep high` clears `high` too.
   Likewise `set a high=8 low=2`, typed as the program prints it, sets one setting named `high=8`.
   Should a name that starts with `#`, or holds `=`, make a bad line?
3. **A sensor that slept through the mistake can still pay for it** (open question 1).
   `set a high 8; sync a; sleep a; set a high 80; deliver a 5; undo a` wants v3, and the sensor is out
   of sync, because a repeat of its old report drew the update. It then spends an update on settings
   that it already has, which is what the ticket set out to avoid. I see no safe way around that
   while the messages stay as they are.
4. **A reset member still counts as confirmed.** `group g; assign a g; set g high 8; sync a; reset a;
   show g` prints "confirmed by 1 of 1" while the sensor is blank. That lasts until its new life
   reports. Plain `show` does say that it's out of sync.
5. **A mistake typed twice can't be undone.** `set a high 8; set a high 80; set a high 80; undo a`
   wants high=80, and a second undo finds nothing. Should a change that alters nothing leave the
   earlier one to undo?
6. **An undo may not bring back the settings that were wanted before** (open question 2).
   `group g; assign a g; set g high 8; sync a; set a high 80; set g high 6; undo a` wants
   "v2 [high=6]", and not v1. I think that's right, though the output has now shown two different v2s.

## 2027-01-06, at 3549293 (a second look at the same code)

**No bug found.**

### What I tried
- The timetable of 2,000 traced runs with mixed options, against NOTES.md: sleep, check-ins,
  downtime, latency, the gateway, the dealing among groups, and the time to sync, to the millisecond.
  Every row of the tally but "copies delayed" matched the trace.
- Each of those traces replayed as a script. `play` printed the same events and the same final
  table, nonces aside.
- "As if I'd never typed the line": 10,000 random scripts, each with and without a mistake and its
  undo. Where the undo was accepted, the sensors ended with the same settings. In the 4,931 where the
  mistake wasn't sent and no move or group's change came between, every later line was the same too.
- Rates, over 20,000 devices and groups. They're within 3%, except that a run is in effect 1 ms
  short of trouble, which shows only in one of a few milliseconds.
- Options that are malformed, repeated or out of range, odd file names, delays that pass the end of
  the clock, and `play` driven a line at a time through a pipe.
- Cost after something large: a group emptied of 200,000 members, a million devices, and a run of
  10,000 hours, whose memory stayed flat. Only case 10 was slow.

### For the owner to decide
These are written, and numbered, as above. No rule forbids them, but they could hurt a user.

7. **An undo meant for a group's mistake can put that mistake on the sensor** (open question 2).
   `group g; assign a g; set a high 8; sync a; set g high 80; undo a` wants high=80. The sensor's own
   high=8 had shielded it, and that's the change that is taken back, however old it is.
8. **An undo after a refused mistake takes back the good change before it,** as the ticket says.
   `set a high 8; sync a; crash server; set a high 80; restart server; undo a` wants "v2 []". Here
   and in case 7, should the undo's line name the change that it took back?
9. **Some slips in a script's text are accepted,** and `play` exits with 0. Should they be bad lines?
   - Quotes don't join words: `set a label "big cold room"` sets `label` to `"big`, and `cold` to `room"`.
   - A no-break space, as pasted from a web page, doesn't part them. With one before each number,
     `set a high 8 low 2` sets one setting, named `high 8`, to `low 2`.
   - A lone CR doesn't end a line. So a file with only those, whose first line is a comment, does nothing.
10. **A device that once had very many settings stays costly after they're cleared.** Set `s1` to
    `s200000` on `a` in one line, and clear them in the next. Then 300,000 lines of `set a x 1` take
    58 s, where they'd take 0.3 s, and 1,000 rounds of `set a x 1; sync a` take 2 GB. A group is
    slowed too. I don't count it as a bug, since no real sensor has that many settings, and with
    1,000 the cost is slight.
