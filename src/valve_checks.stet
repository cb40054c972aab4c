// Decides when each valve is checked, and when a check has run out of tries. It uses no ports: the
// caller passes in the time, and sends the checks that come back.

import ./protocol { Check, Valve }
import ./supervisor { Attempts, Policy }

// As with an order, a try has no deadline while it's still on its way out.
pub type Stage =
  | resting(until: MonotonicTime)
  | sending(Check, attempt: Attempts)
  | waiting(Check, attempt: Attempts, until: MonotonicTime)

pub fn Stage.pending(self) -> Check? {
  match self {
    :resting(_) => none
    :sending(check, _) | :waiting(check, _, _) => check
  }
}

pub fn Stage.deadline(self) -> MonotonicTime? {
  match self {
    :resting(until) | :waiting(_, _, until) => until
    :sending(_, _) => none
  }
}

type Step = send(Check) | give_up

pub type ValveChecks {
  pub readonly policy: Policy,
  pub readonly interval: Duration,
  pub readonly run: u64,
  checks_issued: u64 = 0,
  pub readonly stages: Map<Valve, Stage>,
}
  claim every valve, stage in @stages {
    if stage.pending() is some(check) {
      check.valve == valve and check.run == @run and check.number <= @checks_issued
    }
  }
  claim every method {
    @policy == old @policy and @interval == old @interval and @run == old @run
  }
  // No check's number is used again.
  claim every method { @checks_issued >= old @checks_issued }

spec fn ValveChecks.differs_only_at(self, earlier: ValveChecks, valve: Valve) -> Bool {
  every other: Valve {
    other == valve or @stages.get(other) == earlier.stages.get(other)
  }
}

pub spec fn ValveChecks.is_overdue(self, valve: Valve, now: MonotonicTime) -> Bool {
  @stages.get(valve) is some(:resting(until) | :waiting(_, _, until)) and now >= until
}

// The valve has had every try of a check, and the last one's time has run out.
pub spec fn ValveChecks.is_out_of_tries(self, valve: Valve, now: MonotonicTime) -> Bool {
  @stages.get(valve) is some(:waiting(_, attempt, until))
    and attempt >= @policy.attempts
    and now >= until
}

pub fn ValveChecks.new(
  valves: [Valve],
  policy: Policy,
  interval: Duration,
  run: u64,
  start: MonotonicTime,
) -> ValveChecks {
  claim result.policy == policy and result.interval == interval and result.run == run
  claim every valve in valves { result.stages.get(valve) == :resting(start) }

  var stages = Map<Valve, Stage>()
  for valve in valves { stages[valve] = :resting(start) }
  ValveChecks { policy, interval, run, stages }
}

// Gives a try whose sending has ended its timeout. Its check may have been answered meanwhile.
pub fn ValveChecks.start_timer(edit self, check: Check, since: MonotonicTime) {
  claim if (old @stages).get(check.valve) is some(:sending(sent, attempt)) and sent == check {
    @stages.get(check.valve) == :waiting(check, attempt, since + @policy.timeout)
      and @differs_only_at(old self, check.valve)
  } else {
    identical(self, old self)
  }

  if @stages.get(check.valve) is some(:sending(sent, attempt)) and sent == check {
    @stages[check.valve] = :waiting(check, attempt, since + @policy.timeout)
  }
}

// Ends this very check, and returns true, if it's pending.
pub fn ValveChecks.answer(edit self, check: Check, now: MonotonicTime) -> Bool {
  claim result == any _, stage in old @stages {
    stage is :sending(sent, _) | :waiting(sent, _, _) and sent == check
  }

  claim if result {
    @stages.get(check.valve) == :resting(now + @interval)
      and @differs_only_at(old self, check.valve)
  } else {
    identical(self, old self)
  }

  stage = @stages.get(check.valve) else return false
  if stage.pending() != check { return false }
  @stages[check.valve] = :resting(now + @interval)
  true
}

// Returns the checks to send, and the valves that have run out of tries.
pub fn ValveChecks.advance_all(edit self, now: MonotonicTime) -> (List<Check>, List<Valve>) {
  claim every valve: Valve {
    result.1.has(valve) == (old self).is_out_of_tries(valve, now)
  }

  // Any other valve whose time has come is sent a check, and the rest are left alone.
  claim every valve: Valve {
    if (old self).is_overdue(valve, now) {
      result.1.has(valve) or any check in result.0 { check.valve == valve }
    } else {
      @stages.get(valve) == (old @stages).get(valve)
    }
  }

  claim every check in result.0 { check.run == @run }

  var to_send = List<Check>(), given_up = List<Valve>()
  due = @overdue(now)
  for done, valve in due {
    invariant every other: Valve {
      due[..done].has(other) or @stages.get(other) == (old @stages).get(other)
    }

    invariant every other in due[..done] { @stages.get(other) is not some(:waiting(_, _, _)) }
    invariant every other in given_up { (old self).is_out_of_tries(other, now) }
    invariant every other in due[..done] {
      if (old self).is_out_of_tries(other, now) {
        given_up.has(other)
      } else {
        any check in to_send { check.valve == other }
      }
    }

    match @advance(valve, now) {
      some(:send(check)) => to_send.push(check)
      some(:give_up) => given_up.push(valve)
      none => {}
    }
  }

  (to_send, given_up)
}

fn ValveChecks.overdue(self, now: MonotonicTime) -> List<Valve> {
  claim every valve: Valve { result.has(valve) == @is_overdue(valve, now) }

  var valves = List<Valve>()
  for valve, stage in @stages {
    if stage.deadline() is some(deadline) and now >= deadline { valves.push(valve) }
  }

  valves
}

// Moves the valve on, if its rest or its try has run out.
fn ValveChecks.advance(edit self, valve: Valve, now: MonotonicTime) -> Step? {
  claim (result is not none) == (old self).is_overdue(valve, now)
  claim (result is some(:give_up)) == (old self).is_out_of_tries(valve, now)
  claim if result is none { identical(self, old self) }
  claim @differs_only_at(old self, valve)

  claim match result {
    some(:send(check)) => match (old @stages).get(valve) {
      some(:resting(_)) =>
        check.number > old @checks_issued and @stages.get(valve) == :sending(check, 1)
      some(:waiting(was, attempt, _)) => check == was
        and attempt < @policy.attempts
        and @stages.get(valve) == :sending(check, attempt + 1)
      else => false
    }
    // A valve that's given up on is still checked again.
    some(:give_up) => @stages.get(valve) == :resting(now + @interval)
    none => true
  }

  stage = copy (try @stages.get(valve))
  if now < (try stage.deadline()) { return none }

  :waiting(check, attempt, _) = stage else return :send(@issue_check(valve))
  if attempt < @policy.attempts {
    @stages[valve] = :sending(check, attempt + 1)
    return :send(check)
  }

  @stages[valve] = :resting(now + @interval)
  :give_up
}

pub fn ValveChecks.next_deadline(self) -> MonotonicTime {
  claim every _, stage in @stages {
    if stage is :resting(until) | :waiting(_, _, until) { result <= until }
  }

  var earliest = MonotonicTime.distant_future()
  for _, stage in @stages {
    if stage.deadline() is some(deadline) { earliest = min(earliest, deadline) }
  }

  earliest
}

fn ValveChecks.issue_check(edit self, valve: Valve) -> Check {
  @checks_issued += 1
  check = Check { valve, run: @run, number: @checks_issued }
  @stages[valve] = :sending(check, 1)
  check
}
