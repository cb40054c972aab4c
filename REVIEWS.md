# Reviews

## 2027-01-06, at bf8d6dd

**No bug found.**

### What I tried
I ran the built program on the loopback address, with a script as its devices:
- Valves that answer late, never or with another order's ID, and one whose port is closed.
- `--quiet-repeats` with a second sensor, a late reply and an alarm. Both kinds of check at once.
- Leaks during a stop, and 150 runs with a signal just after two leaks. A kill and a restart in the
  middle of a closure, a second copy, and `nohup`.
- Odd and garbled datagrams, oddly spelled addresses, and the edges of the options. A file that's cut
  short, doubled, has a key twice or is replaced during the run.
- Both streams on one file, pipe, terminal or socket, and output that's closed, full or partly read.
- 90,000 messages, with no growth in memory. 300 leaks while up to 50,000 valves were being checked,
  with none lost.

I didn't try absent devices on a real network, which README.md says might hold up an order.

### For the owner to decide
I saw each of these. They follow from limits or choices that README.md or NOTES.md gives, but could hurt.

1. **A second wet sensor in a branch may never be named.** With a valve that takes 300 ms to confirm,
   `washer` reported every 500 ms, and later `tub` did too, 100 ms after it. All eight of the tub's
   reports joined the washer's closures, and no line had `tub` in it, with or without
   `--quiet-repeats`. The right valve closed. Should a sensor's first report always print its LEAK line?
2. **A leak that the branch valve doesn't stop never reaches the main,** as when a sensor is listed
   under the wrong branch. Fifty reports, each confirmed by the laundry valve, gave the main no order.
   With `--quiet-repeats 1m` they printed three lines in all, just as if the floor had dried at once.
   Should a sensor that stays wet print a reminder now and then?
3. **Some slips in a report close nothing.** `LEAK washer`, `leak:washer`, `leak washer` after a
   byte-order mark, and `alive tub` and `leak washer` as two lines of one datagram each printed only
   `ignored a message that couldn't be read`, and the exit code was 0. Should that be a trouble?
4. **A long freeze loses messages, as a flood does.** The socket held about 2,500 here, and the system
   dropped the rest, with no line to say so. With the command suspended and 4,000 `alive washer` sent
   first, a timely `alive tub` still gave `sensor tub is silent`, a timely `closed` still led to the
   main, and a single `leak sink` closed nothing. Should rule 10 in NOTES.md give this limit?
5. **A closure's lines can be lost with exit code 0.** With the output unread, 14,000 stray messages
   and then `leak attic` closed the main. The log had only a count of lines left out, and nothing about
   the main. Should that exit 3, or the main's CLOSED line be kept?
6. **A kill forgets a pending closure.** After the restart, nothing was sent or said about it until
   the sensor reported again.
7. **A subnet's broadcast address is accepted.** With the main at 127.255.255.255 and no
   `--check-valves`, the first sign was `couldn't send` and an alarm, during a leak.
8. **Garbled reports fill the memory during a stop.** 2,000 different ones of 60 KB took 124 MB.

### What's called proved
I made these slips in a scratch copy, and every claim was still proved. The committed program has none
of them. README.md now says that these parts aren't proved.

| The slip | Do the tests catch it? |
|-|-|
| A closure's `closing` line is hidden or shown by whether the branch's *previous* closure was a repeat | Yes |
| The main's `CLOSED` line is never added to the output. The same slip in a `LEAK` line proves too | Yes, for `CLOSED` |
| With both kinds of check on, a `ready` turns off the sensors' checks | Yes |
| With both kinds of check on, an `alive` turns off the valves' checks | **No:** `stet test --scripts` passes |
