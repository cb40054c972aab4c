// Finds dead devices while the floor is still dry, and tells the homeowner. It knows nothing of
// closures, and never waits.

import ./house { House }
import ./output { Output }
import ./protocol { Battery, Check, Name, Valve }
import ./report
import ./sensor_checks { SensorChecks }
import ./supervisor { Policy }
import ./valve_checks { ValveChecks }

// The TIME of each kind of check that was asked for.
pub data Schedule { valves: Duration?, sensors: Duration? }

pub type Trouble =
  | unanswering(Valve)
  | silent(sensor: Text)
  | low_battery(sensor: Text)
  | unlisted(sensor: Text)

// A kind of check is none if it wasn't asked for, or has been stopped.
pub type Health {
  pub readonly valves: ValveChecks?,
  pub readonly sensors: SensorChecks?,
  pub readonly troubles: Set<Trouble> = Set(),
}
  // A sensor that's checked is either being timed or has been reported, and never both.
  claim if @sensors is some(sensors) {
    every name, deadline in sensors.deadlines { (deadline is none) == @troubles.has(:silent(name)) }
  }
  // Nothing but a stop turns off any device's checks.
  claim every method except [stop] { @has_same_checks(old self) }
  // After a stop, no trouble begins or ends.
  claim every method {
    if (old self).is_off() { identical(self, old self) }
  }
  // Each trouble that begins or ends is reported.
  claim every method {
    every trouble in @troubles {
      (old @troubles).has(trouble) or report.trouble_began(trouble) called
    }
  }
  claim every method {
    every trouble in old @troubles {
      @troubles.has(trouble) or report.trouble_ended(trouble) called
    }
  }
  // A name that isn't in the file stays a trouble.
  claim every method {
    every name: Text {
      not (old @troubles).has(:unlisted(name)) or @troubles.has(:unlisted(name))
    }
  }

pub spec fn Health.is_off(self) -> Bool { @valves is none and @sensors is none }

spec fn Health.lists(self, name: Text) -> Bool {
  @sensors is some(sensors) and sensors.deadlines.has(name)
}

spec fn Health.checks(self, valve: Valve) -> Bool {
  @valves is some(valves) and valves.stages.has(valve)
}

// The same devices are being checked, each kind with the same TIME.
pub spec fn Health.has_same_checks(self, earlier: Health) -> Bool {
  @valves?.interval == earlier.valves?.interval
    and @sensors?.limit == earlier.sensors?.limit
    and (every valve: Valve { @checks(valve) == earlier.checks(valve) })
    and every name: Text { @lists(name) == earlier.lists(name) }
}

// The sensor's whole time has started again, from a moment in the current call.
spec fn Health.has_just_heard(self, name: Text) -> Bool {
  @sensors is some(sensors)
    and any Clock.monotonic returned now {
      sensors.deadlines.get(name) == some(some(now + sensors.limit))
    }
}

spec fn Health.is_overdue(self, name: Text, now: MonotonicTime) -> Bool {
  @sensors is some(sensors) and sensors.is_overdue(name, now)
}

spec fn Health.is_out_of_tries(self, valve: Valve, now: MonotonicTime) -> Bool {
  @valves is some(valves) and valves.is_out_of_tries(valve, now)
}

// `run` begins each check's id.
pub fn Health.new(house: House, schedule: Schedule, policy: Policy, run: u64) -> Health {
  claim result.troubles.is_empty()
  claim result.valves?.interval == schedule.valves and result.sensors?.limit == schedule.sensors
  claim if result.valves is some(valves) {
    valves.policy == policy
      and valves.run == run
      and every valve, _ in house.addresses { valves.stages.has(valve) }
  }

  claim if schedule.sensors is not none {
    every name in house.sensors() { result.has_just_heard(name) }
  }

  start = Clock.monotonic()
  Health {
    valves: schedule.valves.map(
      rest => ValveChecks(house.addresses.keys(), policy, rest, run, start)
    ),
    sensors: schedule.sensors.map(limit => SensorChecks(house.sensors(), limit, start)),
  }
}

pub fn Health.note_alive(edit self, name: Name, battery: Battery) {
  claim identical(@valves, old @valves)
  claim if (old self).lists(name) { @has_just_heard(name) }
  claim every trouble: Trouble {
    @troubles.has(trouble) == match trouble {
      :silent(sensor) if sensor == name and (old self).lists(name) => false
      :low_battery(sensor) if sensor == name and (old self).lists(name) => battery is :low
      :unlisted(sensor)
        if sensor == name and old @sensors is not none and not (old self).lists(name) => true
      else => (old @troubles).has(trouble)
    }
  }

  edit sensors = @sensors else return
  if not sensors.hear(name, Clock.monotonic()) { return begin(edit @troubles, :unlisted(name)) }

  end(edit @troubles, :silent(name))
  match battery {
    :low => begin(edit @troubles, :low_battery(name))
    :good => end(edit @troubles, :low_battery(name))
  }
}

// A well-formed leak report shows that its sensor works, but says nothing of its battery.
pub fn Health.note_leak(edit self, name: Name) {
  claim identical(@valves, old @valves)
  claim if (old self).lists(name) { @has_just_heard(name) }
  claim every trouble: Trouble {
    @troubles.has(trouble)
      == ((old @troubles).has(trouble)
        and not (trouble == :silent(name) and (old self).lists(name)))
  }

  edit sensors = @sensors else return
  if sensors.hear(name, Clock.monotonic()) { end(edit @troubles, :silent(name)) }
}

pub fn Health.note_ready(edit self, check: Check) {
  claim identical(@sensors, old @sensors)
  claim if old @valves is not none { ValveChecks.answer(check: check) called }
  claim every trouble: Trouble {
    @troubles.has(trouble)
      == ((old @troubles).has(trouble)
        and not (trouble == :unanswering(check.valve) and ValveChecks.answer returned true))
  }

  edit valves = @valves else return
  if valves.answer(check, Clock.monotonic()) { end(edit @troubles, :unanswering(check.valve)) }
}

pub fn Health.start_timer(edit self, check: Check, since: MonotonicTime) {
  claim identical(@troubles, old @troubles) and identical(@sensors, old @sensors)

  if edit @valves is some(valves) { valves.start_timer(check, since) }
}

// Returns the checks to send. The caller has read every message that had arrived by `now`.
pub fn Health.check_deadlines(edit self, now: MonotonicTime) -> List<Check> {
  claim every trouble: Trouble {
    @troubles.has(trouble)
      == ((old @troubles).has(trouble) or match trouble {
        :silent(name) => (old self).is_overdue(name, now)
        :unanswering(valve) => (old self).is_out_of_tries(valve, now)
        :low_battery(_) | :unlisted(_) => false
      })
  }

  claim if old @valves is none { result.is_empty() }
  claim Health.check_valves(now: now) returned result

  @check_sensors(now)
  @check_valves(now)
}

pub fn Health.next_deadline(self) -> MonotonicTime {
  // Nothing falls due before then.
  claim every now: MonotonicTime {
    if now < result {
      (every name: Text { not @is_overdue(name, now) }) and every valve: Valve {
        not (@valves is some(valves) and valves.is_overdue(valve, now))
      }
    }
  }

  min(
    @valves?.next_deadline() else MonotonicTime.distant_future(),
    @sensors?.next_deadline() else MonotonicTime.distant_future(),
  )
}

// The troubles that stand now do so to the end.
pub fn Health.stop(edit self) {
  claim @is_off() and identical(@troubles, old @troubles)

  @valves = none
  @sensors = none
}

fn Health.check_sensors(edit self, now: MonotonicTime) {
  claim identical(@valves, old @valves)
  claim every trouble: Trouble {
    @troubles.has(trouble)
      == ((old @troubles).has(trouble)
        or (trouble is :silent(name) and (old self).is_overdue(name, now)))
  }

  edit sensors = @sensors else return
  names = sensors.take_overdue(now)
  for done, name in names {
    invariant every trouble: Trouble {
      @troubles.has(trouble)
        == ((old @troubles).has(trouble) or (trouble is :silent(own) and names[..done].has(own)))
    }

    begin(edit @troubles, :silent(name))
  }
}

fn Health.check_valves(edit self, now: MonotonicTime) -> List<Check> {
  claim every trouble: Trouble {
    @troubles.has(trouble)
      == ((old @troubles).has(trouble)
        or (trouble is :unanswering(valve) and (old self).is_out_of_tries(valve, now)))
  }

  claim every valve: Valve {
    if old @valves is some(was) and was.is_overdue(valve, now) {
      was.is_out_of_tries(valve, now) or any check in result { check.valve == valve }
    }
  }

  edit valves = @valves else return []
  (to_send, given_up) = valves.advance_all(now)
  for done, valve in given_up {
    invariant every trouble: Trouble {
      @troubles.has(trouble)
        == ((old @troubles).has(trouble)
          or (trouble is :unanswering(own) and given_up[..done].has(own)))
    }

    begin(edit @troubles, :unanswering(valve))
  }

  to_send
}

fn begin(edit troubles: Set<Trouble>, trouble: Trouble) {
  claim (report.trouble_began(trouble) called) == not (old troubles).has(trouble)
  claim (Output.add(kind: :trouble) called) == not (old troubles).has(trouble)

  if troubles.add(trouble) { report.trouble_began(trouble) }
}

fn end(edit troubles: Set<Trouble>, trouble: Trouble) {
  proved require trouble is not :unlisted(_)

  claim (report.trouble_ended(trouble) called) == (old troubles).has(trouble)
  claim (Output.add(kind: :trouble) called) == (old troubles).has(trouble)

  if troubles.swap_remove(trouble) { report.trouble_ended(trouble) }
}
