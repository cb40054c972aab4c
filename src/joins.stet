// Decides which reports get a line when they join a pending closure. The supervisor and the repeats
// know nothing of this, so it can't change an order or a repeat. It uses no ports: the caller
// passes in the time.

import ./protocol { Sensor }
import ./supervisor { Decision, Zone }

pub type Joins {
  pub readonly window: Duration?,  // the TIME of --quiet-repeats, if it was given
  // The sensors that started or joined each branch's latest closure, which may have ended.
  pub readonly members: Map<Zone, Set<Sensor>> = Map(),
  // When each listed sensor's latest well-formed report was read.
  pub readonly last_read: Map<Sensor, MonotonicTime> = Map(),
}
  claim every method { @window == old @window }

pub spec fn Joins.is_member(self, zone: Zone, sensor: Sensor) -> Bool {
  @members.get(zone) is some(sensors) and sensors.has(sensor)
}

pub fn Joins.new(window: Duration?) -> Joins {
  claim result.window == window and result.members.is_empty() and result.last_read.is_empty()

  Joins { window }
}

// The sensor's report, which was read at `now`, has led to `decision`. Returns whether it has
// joined a closure and is to be named.
pub fn Joins.note_report(
  edit self,
  zone: Zone,
  sensor: Sensor,
  decision: Decision,
  now: MonotonicTime,
) -> Bool {
  claim result
    == (decision is :already_closing
      and zone is :branch(_)
      and not (old self).is_member(zone, sensor)
      and not (@window is some(limit)
        and (old @last_read).get(sensor) is some(last)
        and now - last < limit))

  // Every listed sensor's report counts as its latest, whether or not it's named.
  claim every other: Sensor {
    if other == sensor and zone is :branch(_) {
      @last_read.get(other) == now
    } else {
      @last_read.get(other) == (old @last_read).get(other)
    }
  }

  // A closure begins with just its own sensor, and gains each one that joins it.
  claim every place: Zone, other: Sensor {
    @is_member(place, other) == match decision {
      :start(_) if place == zone and zone is :branch(_) => other == sensor
      :already_closing if place == zone and zone is :branch(_) =>
        other == sensor or (old self).is_member(place, other)
      else => (old self).is_member(place, other)
    }
  }

  if zone is :unlisted { return false }

  is_recent = @window is some(limit) and @last_read.get(sensor) is some(last) and now - last < limit
  @last_read[sensor] = now
  if decision is :start(_) { @members[zone] = Set.of([sensor]) }
  if decision is not :already_closing { return false }

  is_new = @members.get_or_insert(zone, Set()).add(sensor)
  is_new and not is_recent
}
