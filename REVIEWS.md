# Reviews

## 2027-01-06, at bf8d6dd

**No bug found.**

### What I tried
I ran the built program on the loopback address, with a script as its devices:
- Valves that answer late, never or with another order's ID, and one whose port is closed.
- `--quiet-repeats` with a second sensor, a late reply and an alarm. Both kinds of check at once.
- Leaks during a stop, and 150 runs with a signal just after two leaks. A kill and a restart in the
  middle of a closure, a second copy, and `nohup`.
- Odd and garbled datagrams, oddly spelled addresses, and the edges of the options. A file that's cut
  short, doubled, has a key twice or is replaced during the run.
- Both streams on one file, pipe, terminal or socket, and output that's closed, full or partly read.
- 90,000 messages, with no growth in memory. 300 leaks while up to 50,000 valves were being checked,
  with none lost.

I didn't try absent devices on a real network, which README.md says might hold up an order.

### For the owner to decide
I saw each of these. They follow from limits or choices that README.md or NOTES.md gives, but could hurt.

1. **A second wet sensor in a branch may never be named.** With a valve that takes 300 ms to confirm,
   `washer` reported every 500 ms, and later `tub` did too, 100 ms after it. All eight of the tub's
   reports joined the washer's closures, and no line had `tub` in it, with or without
   `--quiet-repeats`. The right valve closed. Should a sensor's first report always print its LEAK line?
2. **A leak that the branch valve doesn't stop never reaches the main,** as when a sensor is listed
   under the wrong branch. Fifty reports, each confirmed by the laundry valve, gave the main no order.
   With `--quiet-repeats 1m` they printed three lines in all, just as if the floor had dried at once.
   Should a sensor that stays wet print a reminder now and then?
3. **Some slips in a report close nothing.** `LEAK washer`, `leak:washer`, `leak washer` after a
   byte-order mark, and `alive tub` and `leak washer` as two lines of one datagram each printed only
   `ignored a message that couldn't be read`, and the exit code was 0. Should that be a trouble?
4. **A long freeze loses messages, as a flood does.** The socket held about 2,500 here, and the system
   dropped the rest, with no line to say so. With the command suspended and 4,000 `alive washer` sent
   first, a timely `alive tub` still gave `sensor tub is silent`, a timely `closed` still led to the
   main, and a single `leak sink` closed nothing. Should rule 10 in NOTES.md give this limit?
5. **A closure's lines can be lost with exit code 0.** With the output unread, 14,000 stray messages
   and then `leak attic` closed the main. The log had only a count of lines left out, and nothing about
   the main. Should that exit 3, or the main's CLOSED line be kept?
6. **A kill forgets a pending closure.** After the restart, nothing was sent or said about it until
   the sensor reported again.
7. **A subnet's broadcast address is accepted.** With the main at 127.255.255.255 and no
   `--check-valves`, the first sign was `couldn't send` and an alarm, during a leak.
8. **Garbled reports fill the memory during a stop.** 2,000 different ones of 60 KB took 124 MB.

### What's called proved
I made these slips in a scratch copy, and every claim was still proved. The committed program has none
of them. README.md now says that these parts aren't proved.

| The slip | Do the tests catch it? |
|-|-|
| A closure's `closing` line is hidden or shown by whether the branch's *previous* closure was a repeat | Yes |
| The main's `CLOSED` line is never added to the output. The same slip in a `LEAK` line proves too | Yes, for `CLOSED` |
| With both kinds of check on, a `ready` turns off the sensors' checks | Yes |
| With both kinds of check on, an `alive` turns off the valves' checks | **No:** `stet test --scripts` passes |

## 2027-01-06, a second look, at 80923a0

**No bug found.**

### What I tried
I ran the built program on the loopback address, where the review above hadn't looked:
- 1,000 random runs in real time, with leaks, late and doubled replies, a stop, both kinds of check and
  `--quiet-repeats` in any mix. Each matched a model of my own in its orders and checks, their times,
  its closures' and troubles' lines and its exit code.
- Long runs. After 15 idle minutes, a leak's order left in 1 ms. Fifteen minutes of a puddle and about
  280,000 checks gave no false trouble and no growth in memory. With both streams stuck for 150 s on
  pipes, terminals or Unix sockets, no alarm or trouble was lost.
- A terminal that's closed or paused during a closure, Ctrl-C with `| tee`, and signals sent without
  pause up to the exit. A log that's rotated, one that fills and then has room, and a reader that restarts.
- Starting with streams closed or no environment. The file through a link or a pipe, with a byte-order
  mark, or with a name that isn't UTF-8. Valves and sensors named `leak`, `closed`, `low` or `Main`.
- One healthy valve among 10,000 stalled closures. Its orders waited 13 ms at most, and all 10,000
  alarms were printed.

I didn't try a real network, listening on 0.0.0.0, or a machine that sleeps or has its clock set.

### For the owner to decide
I saw each of these. Each follows from a stated rule, could be meant, or needs an unusual setup. The
numbers go on from the list above.

9. **A valve that answers checks but never closes is no trouble.** The laundry valve sent `ready` to
   each check and ignored its order, and the main confirmed. There was nothing on standard error, and
   the exit code was 0. Only routine lines show the jammed valve. Should it be a trouble?
10. **The alarm can follow the main's own confirmation.** `washer` and `sink` both reached the main,
    which answered only one of the two orders. `CLOSED the main valve` was followed by `SHUT OFF THE
    WATER BY HAND`, and exit code 1. Should the alarm say that the main confirmed another order?
11. **A terminal can suspend or end it with the water running.** In a background job, once `tostop` was
    set on its terminal, `leak washer` suspended the command before any order left. Ctrl-Z's signal
    holds up a pending closure, and Ctrl-\\'s abandons it. README.md mentions none of these. Should it?
12. **For the 5 s that its last lines wait, it holds the port but hears nothing.** With the terminal
    paused, `leak washer` 0.5 s after SIGTERM closed nothing, and a new copy exited 2 since the port was
    taken. An earlier alarm that's still waiting then is never shown, though the exit code is 1. Should
    it give up the port first?
13. **Standard error can lose lines without a sign.** With `2>/dev/full`, a low battery gave exit code 4,
    or 0 once it had ended, though README.md gives 3 when "some output couldn't be written". On a TCP
    connection with 4 KB buffers, unread for 100 s, it lost an alarm and 180 of 400 troubles' lines,
    though its reader came back before the stop. Standard output had them all. Is 3 meant for standard
    output alone?
