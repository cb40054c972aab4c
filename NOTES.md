# Notes

## Open questions
- **What if a sensor that isn't in the file reports water?** The spec says that every leak is acted
  on, and no branch is known, so the main is ordered closed. A misspelled sensor then costs the
  house its water, and not its floor.
- **May a sensor that stays wet hold off a stop forever?** We say no. A leak that's reported during a
  stop is still seen through, but once a branch's closure has ended during that stop, further reports
  from that branch count as the same leak and start nothing.
- **Does a branch's confirmation call off an escalation that has begun?** We say no. That reply
  doesn't answer the main's order, and the main may be closing already.

## Rules that must always hold
1. When a sensor reports water, the valve of its own branch is ordered closed.
2. No leak is forgotten: its branch valve confirms, or the retries run out and the main is ordered
   closed.
3. If the main stays silent too, I get a clear alarm.
4. The whole house doesn't lose its water until the branch valve has had all its tries and its time.
5. One stalled valve never delays another.
6. A reply counts only for the order that it answers.
7. Asking the command to stop abandons no closure, and it does stop once they have ended.
