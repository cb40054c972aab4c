// Decides when each valve is checked, and when a check has run out of tries. It uses no ports: the
// caller passes in the time, and carries out the Step that comes back.

import ./protocol { Check, Valve }
import ./supervisor { Attempts, Policy }

// As with an order, a try has no deadline while it's still on its way out.
pub type Stage =
  | resting(until: MonotonicTime)
  | sending(Check, attempt: Attempts)
  | waiting(Check, attempt: Attempts, until: MonotonicTime)

pub fn Stage.pending(self) -> Check? {
  match self {
    :resting(_) => none
    :sending(check, _) | :waiting(check, _, _) => check
  }
}

pub fn Stage.deadline(self) -> MonotonicTime? {
  match self {
    :resting(until) | :waiting(_, _, until) => until
    :sending(_, _) => none
  }
}

pub type Step = send(Check) | give_up

pub type ValveChecks {
  pub readonly policy: Policy,
  pub readonly interval: Duration,
  pub readonly run: u64,
  checks_issued: u64 = 0,
  pub readonly stages: Map<Valve, Stage>,
}
  claim every valve, stage in @stages {
    if stage.pending() is some(check) {
      check.valve == valve and check.run == @run and check.number <= @checks_issued
    }
  }
  claim every method {
    @policy == old @policy and @interval == old @interval and @run == old @run
  }
  // No check's number is used again.
  claim every method { @checks_issued >= old @checks_issued }

spec fn ValveChecks.differs_only_at(self, earlier: ValveChecks, valve: Valve) -> Bool {
  every other: Valve {
    other == valve or @stages.get(other) == earlier.stages.get(other)
  }
}

pub spec fn ValveChecks.is_overdue(self, valve: Valve, now: MonotonicTime) -> Bool {
  @stages.get(valve) is some(:resting(until) | :waiting(_, _, until)) and now >= until
}

pub fn ValveChecks.new(
  valves: [Valve],
  policy: Policy,
  interval: Duration,
  run: u64,
  start: MonotonicTime,
) -> ValveChecks {
  claim result.policy == policy and result.interval == interval and result.run == run
  claim every valve in valves { result.stages.get(valve) == :resting(start) }

  var stages = Map<Valve, Stage>()
  for valve in valves { stages[valve] = :resting(start) }
  ValveChecks { policy, interval, run, stages }
}

// Gives a try whose sending has ended its timeout. Its check may have been answered meanwhile.
pub fn ValveChecks.start_timer(edit self, check: Check, since: MonotonicTime) {
  claim if (old @stages).get(check.valve) is some(:sending(sent, attempt)) and sent == check {
    @stages.get(check.valve) == :waiting(check, attempt, since + @policy.timeout)
      and @differs_only_at(old self, check.valve)
  } else {
    identical(self, old self)
  }

  if @stages.get(check.valve) is some(:sending(sent, attempt)) and sent == check {
    @stages[check.valve] = :waiting(check, attempt, since + @policy.timeout)
  }
}

// Ends this very check, and returns true, if it's pending.
pub fn ValveChecks.answer(edit self, check: Check, now: MonotonicTime) -> Bool {
  claim result == any _, stage in old @stages {
    stage is :sending(sent, _) | :waiting(sent, _, _) and sent == check
  }

  claim if result {
    @stages.get(check.valve) == :resting(now + @interval)
      and @differs_only_at(old self, check.valve)
  } else {
    identical(self, old self)
  }

  stage = @stages.get(check.valve) else return false
  if stage.pending() != check { return false }
  @stages[check.valve] = :resting(now + @interval)
  true
}

pub fn ValveChecks.overdue(self, now: MonotonicTime) -> List<Valve> {
  claim every valve: Valve { result.has(valve) == @is_overdue(valve, now) }

  var valves = List<Valve>()
  for valve, stage in @stages {
    if stage.deadline() is some(deadline) and now >= deadline { valves.push(valve) }
  }

  valves
}

// Moves the valve on, if its rest or its try has run out.
pub fn ValveChecks.advance(edit self, valve: Valve, now: MonotonicTime) -> Step? {
  claim (result is not none) == (old self).is_overdue(valve, now)
  claim if result is none { identical(self, old self) }
  claim @differs_only_at(old self, valve)

  claim match result {
    some(:send(check)) => match (old @stages).get(valve) {
      some(:resting(_)) =>
        check.number > old @checks_issued and @stages.get(valve) == :sending(check, 1)
      some(:waiting(was, attempt, _)) => check == was
        and attempt < @policy.attempts
        and @stages.get(valve) == :sending(check, attempt + 1)
      else => false
    }
    // A valve is given up on only after its last try, and is checked again even then.
    some(:give_up) => (old @stages).get(valve) is some(:waiting(_, attempt, _))
      and attempt >= @policy.attempts
      and @stages.get(valve) == :resting(now + @interval)
    none => true
  }

  stage = copy (try @stages.get(valve))
  if now < (try stage.deadline()) { return none }

  :waiting(check, attempt, _) = stage else return :send(@issue_check(valve))
  if attempt < @policy.attempts {
    @stages[valve] = :sending(check, attempt + 1)
    return :send(check)
  }

  @stages[valve] = :resting(now + @interval)
  :give_up
}

pub fn ValveChecks.next_deadline(self) -> MonotonicTime {
  claim every _, stage in @stages {
    if stage is :resting(until) | :waiting(_, _, until) { result <= until }
  }

  var earliest = MonotonicTime.distant_future()
  for _, stage in @stages {
    if stage.deadline() is some(deadline) { earliest = min(earliest, deadline) }
  }

  earliest
}

fn ValveChecks.issue_check(edit self, valve: Valve) -> Check {
  @checks_issued += 1
  check = Check { valve, run: @run, number: @checks_issued }
  @stages[valve] = :sending(check, 1)
  check
}
