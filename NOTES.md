# Notes

## Open questions
- **What if a sensor that isn't in the file reports water?** The spec says that every leak is acted
  on, and no branch is known, so the main is ordered closed. A misspelled sensor then costs the
  house its water, and not its floor.
- **May a sensor that stays wet hold off a stop forever?** We say no. A leak that's reported during a
  stop is still seen through, but further reports from that sensor count as the same leak and start
  nothing. Each sensor that newly gets wet can add one closure's time to the stop. The alternative is
  to keep trying for as long as any sensor is wet.
- **Does a branch's confirmation call off an escalation that has begun?** We say no. That reply
  doesn't answer the main's order, and the main may be closing already.
- **Should a leak report with a malformed name close the main?** `leak washing machine` is only logged
  as unreadable, though a well-formed name that isn't in the file does close the main.
- **Should a file be refused if an address can't work?** A valve at the `listen` address, and broadcast
  or multicast addresses, are accepted. Such a valve counts as silent, and such a `listen` may hear
  no sensor at all.
- **Should `--timeout` have a minimum?** It has none, so `1us` reaches the main before a valve could
  answer.
- **Must it stand up to a hostile network?** We say no. Each stray message prints a line, so a flood
  can fill a log's disk. It can also crowd out real messages, and delay each order by about a second.

## Rules that must always hold
1. When a sensor reports water, the valve of its own branch is ordered closed.
2. No leak is forgotten: its branch valve confirms, or the retries run out and the main is ordered
   closed.
3. If the main stays silent too, I get a clear alarm.
4. The whole house doesn't lose its water until the branch valve has had all its tries and its time.
5. One stalled valve never delays another.
6. A reply counts only for the order that it answers.
7. Asking the command to stop abandons no closure, and it does stop once they have ended.

## Other rules
- Reports from a branch whose closure is pending join it, print nothing and leave its timers alone.
- Outside a stop, a report that comes after a closure has ended starts a new one, since someone may
  have reopened the valve. So a wet sensor with dead valves repeats the alarm.
- A late answer to an earlier try counts, as long as that order is still pending.
- Two leaks that both reach the main each give it their own order, and each needs its own reply.
- A file is refused if it lists a sensor or a valve twice, names a branch `main`, has an unknown key,
  or listens on a loopback address while a valve is elsewhere.
- A valve's timeout counts from when its order has left.
- An order that can't be sent within the timeout is reported, and uses up a try.
- If the socket fails, that's an alarm, and the command stops as if it had been asked to.
- Output that isn't read never holds up a valve. Past 10,000 waiting lines, alarms are kept and the
  rest are only counted. At the end, the last lines get 5 s to be read.
- Nothing is saved. After a kill or a power cut, a wet sensor's next report starts the closure again.
