// Finds dead devices while the floor is still dry, and tells the homeowner. It knows nothing of
// closures, and never waits.

import ./house { House }
import ./protocol { Battery, Name }
import ./report
import ./sensor_checks { SensorChecks }

// The TIME of each kind of check that was asked for.
pub data Schedule { sensors: Duration? }

pub type Trouble = silent(sensor: Text) | low_battery(sensor: Text) | unlisted(sensor: Text)

// A kind of check is none if it wasn't asked for, or has been stopped.
pub type Health { pub readonly sensors: SensorChecks?, pub readonly troubles: Set<Trouble> = Set() }

pub fn Health.new(house: House, schedule: Schedule, start: MonotonicTime) -> Health {
  Health { sensors: schedule.sensors.map(limit => SensorChecks(house.sensors(), limit, start)) }
}

pub fn Health.note_alive(edit self, name: Name, battery: Battery) {
  edit sensors = @sensors else return
  if not sensors.hear(name, Clock.monotonic()) { return @begin(:unlisted(name)) }

  @end(:silent(name))
  match battery {
    :low => @begin(:low_battery(name))
    :good => @end(:low_battery(name))
  }
}

// A well-formed leak report shows that its sensor works, but says nothing of its battery.
pub fn Health.note_leak(edit self, name: Name) {
  edit sensors = @sensors else return
  if sensors.hear(name, Clock.monotonic()) { @end(:silent(name)) }
}

// The caller has read every message that had arrived by `now`.
pub fn Health.check_deadlines(edit self, now: MonotonicTime) {
  edit sensors = @sensors else return
  for name in sensors.take_overdue(now) { @begin(:silent(name)) }
}

pub fn Health.next_deadline(self) -> MonotonicTime {
  @sensors?.next_deadline() else MonotonicTime.distant_future()
}

// The troubles that stand now do so to the end.
pub fn Health.stop(edit self) { @sensors = none }

fn Health.begin(edit self, trouble: Trouble) {
  if @troubles.add(trouble) { report.trouble_began(trouble) }
}

fn Health.end(edit self, trouble: Trouble) {
  if @troubles.swap_remove(trouble) { report.trouble_ended(trouble) }
}
