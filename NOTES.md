# Notes

## Open questions
None.

## Rules that must always hold
1. A listed sensor's well-formed report orders its own branch's valve closed first, and the whole house
   doesn't lose its water until that valve has had all its tries and its time. Only an unlisted
   sensor's leak and a garbled report go straight to the main.
2. No leak is forgotten: its branch valve confirms, or the retries run out and the main is ordered
   closed. If the main stays silent too, there's a clear alarm.
3. One stalled valve never delays another.
4. A reply counts only for the order that it answers.
5. No request to stop delays or abandons a closure, and nor does Ctrl-C, Ctrl-\\ or Ctrl-Z. Once a stop's
   last closure has ended, the command does stop, and its port is free at once, and not before.
6. Every datagram whose first word is `leak` counts as a leak, whatever follows, and no other does.
7. Nothing that a device sends can put a control character or a line break into what's printed.
8. Until a stop, a checked device that goes silent is reported: a sensor within its TIME, and a valve
   within its TIME plus a check's tries. One whose messages arrive in time is never called silent or
   unanswering, even if the command was slow to read them.
9. Only a stop turns off the checks, and no message does. It drops the pending ones without waiting for
   them, and from then on no check is sent, and no trouble begins or ends.
10. Checks and troubles never move a valve, delay an order or change how a closure ends.
11. `--quiet-repeats` only hides lines. The same valves get the same orders at the same times, and a
    closure that isn't a repeat prints all of its own lines. A joining sensor's `LEAK` line isn't one.
12. A listed sensor's first well-formed report in a run always gets a `LEAK` line with its name, unless
    that's left out for a slow reader.
13. Exit code 0 or 4 means that standard output lost no line. Those that `--quiet-repeats` hides don't
    count.

## Other rules
- Reports from a branch whose closure is pending join it, and leave its orders and timers alone.
- A sensor that has joined a closure without a line isn't named later in that closure. Its previous
  report is any well-formed one, whether that started a closure, joined one or was `still wet`.
- Outside a stop, a report that comes after a closure has ended starts a new one, since someone may
  have reopened the valve. So a wet sensor with dead valves repeats the alarm.
- With `--quiet-repeats TIME`, a closure is a *repeat* if a listed sensor's well-formed report starts
  it less than TIME after the branch valve confirmed the last closure that the same sensor started.
  That one may have been a repeat too. Times count from when the command read each message.
- A repeat prints only the main's `CLOSED` line or its `ALARM`. Lines for joining sensors, ignored
  messages, failed sends, troubles and stopping, including `still wet`, aren't the closure's.
- A report that joins a closure counts for nothing toward a repeat, and a repeat's own lines stay
  hidden even if another sensor's report joins it.
- During a stop, each sensor starts at most one more closure, so each one that newly gets wet can add
  one closure's time to the stop.
- During a stop, two garbled reports are from the same sensor just when their whole datagrams are the
  same, white space included. Neither is ever from the same sensor as a well-formed report.
- White space in a message is a space, tab, line feed, carriage return or form feed, and may come
  before the first word too.
- A late answer to an earlier try counts, as long as that order is still pending.
- A branch's late confirmation doesn't call off the main.
- Two leaks that both reach the main each give it their own order, and each needs its own reply.
- A file is refused if it lists a sensor or a valve twice, names a branch `main`, has an unknown key,
  or listens on a loopback address while a valve is elsewhere.
- A file is refused if a valve is at the `listen` address and port or at 0.0.0.0, or if a valve or
  `listen` is at 255.255.255.255 or a multicast address. The error quotes that address and port and
  says what's wrong, even if the loopback rule would refuse it too.
- A timeout, or a TIME for either kind of check or for `--quiet-repeats`, below 100ms is refused.
- A valve's timeout counts from when its order or its check has left.
- An order that can't be sent within the timeout is reported, and uses up a try. So does a check, but
  without a line. Either way the next try waits for that timeout.
- A retry that's still on its way out when a stop's last closure ends is reported as not sent.
- `ready` counts only for the pending check with that valve and ID, and any other is ignored without a
  line, with or without `--check-valves`. One whose ID isn't two numbers and a dash is unreadable, as
  a `closed` is.
- A `closed` with a check's ID is logged like any other reply that isn't awaited. Confirming an order
  doesn't end a valve's trouble, and failing to doesn't begin one.
- A device's TIME counts from when the command read its message, or saw that its tries had run out.
- `alive low` is a plain `alive` from a sensor named `low`.
- A leak report from an unlisted name begins no trouble.
- During a stop, a well-formed `alive` or `ready` is ignored without a line.
- If the socket fails, that's an alarm, and the command stops as if it had been asked to.
- Output that isn't read never holds up a valve. At the end, the last lines get 5 s to be read.
- It needn't stand up to a hostile network.
- Nothing is saved. After a kill or a power cut, a wet sensor's next report starts the closure again,
  and each trouble has to be found again.
