// Finds dead devices while the floor is still dry, and tells the homeowner. It knows nothing of
// closures, and never waits.

import ./house { House }
import ./protocol { Battery, Check, Name, Valve }
import ./report
import ./sensor_checks { SensorChecks }
import ./supervisor { Policy }
import ./valve_checks { ValveChecks }

// The TIME of each kind of check that was asked for.
pub data Schedule { valves: Duration?, sensors: Duration? }

pub type Trouble =
  | unanswering(Valve)
  | silent(sensor: Text)
  | low_battery(sensor: Text)
  | unlisted(sensor: Text)

// A kind of check is none if it wasn't asked for, or has been stopped.
pub type Health {
  pub readonly valves: ValveChecks?,
  pub readonly sensors: SensorChecks?,
  pub readonly troubles: Set<Trouble> = Set(),
}

// `run` begins each check's id.
pub fn Health.new(house: House, schedule: Schedule, policy: Policy, run: u64) -> Health {
  start = Clock.monotonic()
  Health {
    valves: schedule.valves.map(
      rest => ValveChecks(house.addresses.keys(), policy, rest, run, start)
    ),
    sensors: schedule.sensors.map(limit => SensorChecks(house.sensors(), limit, start)),
  }
}

pub fn Health.note_alive(edit self, name: Name, battery: Battery) {
  edit sensors = @sensors else return
  if not sensors.hear(name, Clock.monotonic()) { return @begin(:unlisted(name)) }

  @end(:silent(name))
  match battery {
    :low => @begin(:low_battery(name))
    :good => @end(:low_battery(name))
  }
}

// A well-formed leak report shows that its sensor works, but says nothing of its battery.
pub fn Health.note_leak(edit self, name: Name) {
  edit sensors = @sensors else return
  if sensors.hear(name, Clock.monotonic()) { @end(:silent(name)) }
}

pub fn Health.note_ready(edit self, check: Check) {
  edit valves = @valves else return
  if valves.answer(check, Clock.monotonic()) { @end(:unanswering(check.valve)) }
}

pub fn Health.start_timer(edit self, check: Check, since: MonotonicTime) {
  if edit @valves is some(valves) { valves.start_timer(check, since) }
}

// Returns the checks to send. The caller has read every message that had arrived by `now`.
pub fn Health.check_deadlines(edit self, now: MonotonicTime) -> List<Check> {
  @check_sensors(now)
  @check_valves(now)
}

pub fn Health.next_deadline(self) -> MonotonicTime {
  min(
    @valves?.next_deadline() else MonotonicTime.distant_future(),
    @sensors?.next_deadline() else MonotonicTime.distant_future(),
  )
}

// The troubles that stand now do so to the end.
pub fn Health.stop(edit self) {
  @valves = none
  @sensors = none
}

fn Health.check_sensors(edit self, now: MonotonicTime) {
  edit sensors = @sensors else return
  for name in sensors.take_overdue(now) { @begin(:silent(name)) }
}

fn Health.check_valves(edit self, now: MonotonicTime) -> List<Check> {
  edit valves = @valves else return []
  var to_send = List<Check>(), given_up = List<Valve>()
  for valve in valves.overdue(now) {
    match valves.advance(valve, now) {
      some(:send(check)) => to_send.push(check)
      some(:give_up) => given_up.push(valve)
      none => {}
    }
  }

  for valve in given_up { @begin(:unanswering(valve)) }
  to_send
}

fn Health.begin(edit self, trouble: Trouble) {
  if @troubles.add(trouble) { report.trouble_began(trouble) }
}

fn Health.end(edit self, trouble: Trouble) {
  if @troubles.swap_remove(trouble) { report.trouble_ended(trouble) }
}
