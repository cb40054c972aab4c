# Notes

## Open questions
None.

## Rules that must always hold
1. A listed sensor's well-formed report orders its own branch's valve closed first, and the whole house
   doesn't lose its water until that valve has had all its tries and its time. Only an unlisted
   sensor's leak and a garbled report go straight to the main.
2. No leak is forgotten: its branch valve confirms, or the retries run out and the main is ordered
   closed. If the main stays silent too, there's a clear alarm.
3. One stalled valve never delays another.
4. A reply counts only for the order that it answers.
5. No request to stop delays or abandons a closure, and nor does Ctrl-C, Ctrl-\\ or Ctrl-Z. Once a stop's
   last closure has ended, the command does stop, and its port is free at once, and not before.
6. Every datagram whose first word is `leak` counts as a leak, whatever follows, and no other does.
7. Nothing that a device sends can put a control character or a line break into what's printed.
8. Until a stop, a checked device that goes silent is reported: a sensor within its TIME, and a valve
   within its TIME plus a check's tries. One whose messages arrive in time is never called silent or
   unanswering, even if the command was slow to read them, unless the socket overflowed meanwhile.
9. Only a stop turns off the checks, and no message does. It drops the pending ones without waiting for
   them, and from then on no check is sent, and no trouble begins or ends.
10. Checks and troubles never move a valve, delay an order or change how a closure ends.
11. `--quiet-repeats` only hides lines. The same valves get the same orders at the same times, and a
    closure that isn't a repeat prints all of its own lines. A joining sensor's `LEAK` line isn't one.
12. A listed sensor's first well-formed report in a run always gets a `LEAK` line with its name, unless
    that's left out for a slow reader.
13. Exit code 0 or 4 means that standard output lost no line. Those that `--quiet-repeats` hides don't
    count.

## Other rules
These are the ones that neither SPEC.md nor README.md gives.

### Orders and replies
- A late answer to an earlier try counts, as long as that order is still pending. But a branch's late
  confirmation doesn't call off the main.
- A valve's timeout counts from when its order or its check has left.
- An order that can't be sent within the timeout is reported, and uses up a try. So does a check, but
  without a line. Either way the next try waits for that timeout.
- A `closed` that isn't awaited is logged, even if it has a check's ID.

### Messages and the file
- White space in a message is a space, tab, line feed, carriage return or form feed, and may come
  before the first word too.
- A garbled report's `LEAK` line shows what followed `leak`, trimmed and then cut to 64 bytes, with `?`
  for each byte outside printable ASCII, or just `?` if nothing followed.
- A `closed` or a `ready` whose ID isn't two numbers and a dash is unreadable.
- `alive low` is a plain `alive` from a sensor named `low`.
- The TIME of a check or a repeat counts from when the command read the message, or saw that a check's
  tries had run out.
- When a file is refused for 0.0.0.0, the `listen` address, 255.255.255.255 or a multicast address, the
  error quotes that address and port and says what's wrong, even if the loopback rule would refuse it too.

### Joins and repeats
- A listed sensor that joins is named even during a stop, or after the turn to the main.
- A sensor that has joined a closure without a line isn't named later in that closure. Its previous
  report is any well-formed one, whether that started a closure, joined one or was `still wet`.
- A report that joins a closure counts for nothing toward a repeat, and a repeat's own lines stay
  hidden even if another sensor's report joins it.

### Checks
- `ready` counts only for the pending check with that valve and ID. Any other is ignored without a line,
  with or without `--check-valves`.
- Confirming an order doesn't end a valve's trouble, and failing to doesn't begin one.
- A leak report from an unlisted name begins no trouble.

### During a stop
- A sensor that has already reported during the stop starts no closure, even if that report only joined
  one. Each sensor that newly gets wet can add one closure's time to the stop.
- Two garbled reports are from the same sensor just when their whole datagrams are the same, white space
  included. Neither is ever from the same sensor as a well-formed report.
- A well-formed `alive` or `ready` is ignored without a line.
- A retry that's still on its way out when the last closure ends is reported as not sent.
