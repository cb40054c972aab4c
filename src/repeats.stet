// Decides which closures are repeats, for --quiet-repeats. The supervisor knows nothing of this, so
// it can't change an order. It uses no ports: the caller passes in the time.

import ./protocol { Sensor, Valve }
import ./supervisor { Zone }

// How a closure began.
pub data Origin { sensor: Sensor, is_repeat: Bool }

pub type Repeats {
  pub readonly window: Duration?,  // the option's TIME, if it was given
  // Each branch's latest closure, which may have ended.
  pub readonly origins: Map<Zone, Origin> = Map(),
  // When the branch valve confirmed the last closure that each sensor started, if it did.
  pub readonly confirmed: Map<Sensor, MonotonicTime> = Map(),
}
  claim every method { @window == old @window }
  // No closure is a repeat without the option, and an unlisted sensor's never is.
  claim every zone, _ in @origins { @window is not none and zone is :branch(_) }

pub fn Repeats.new(window: Duration?) -> Repeats {
  claim result.window == window and result.origins.is_empty() and result.confirmed.is_empty()

  Repeats { window }
}

// Whether the zone's latest closure is a repeat.
pub fn Repeats.is_repeat(self, zone: Zone) -> Bool {
  claim if result { @window is not none and zone is :branch(_) }

  @origins.get(zone) is some(origin) and origin.is_repeat
}

// The sensor's report, which was read at `now`, has started a closure.
pub fn Repeats.note_start(edit self, zone: Zone, sensor: Sensor, now: MonotonicTime) {
  claim if @window is some(limit) and zone is :branch(_) {
    @origins.get(zone)?.sensor == sensor
      and @is_repeat(zone) == ((old @confirmed).get(sensor) is some(last) and now - last < limit)
      and not @confirmed.has(sensor)
  }

  // One puddle never quiets another sensor, or another branch's closure.
  claim every other: Sensor {
    other == sensor or @confirmed.get(other) == (old @confirmed).get(other)
  }

  claim every other: Zone {
    other == zone or @origins.get(other) == (old @origins).get(other)
  }

  window = @window else return
  if zone is :unlisted { return }

  is_repeat = @confirmed.swap_remove(sensor) is some(since) and now - since < window
  @origins[zone] = Origin { sensor, is_repeat }
}

// The valve's reply, which was read at `now`, has ended the zone's closure.
pub fn Repeats.note_confirmation(edit self, zone: Zone, valve: Valve, now: MonotonicTime) {
  // Only a branch valve's reply counts, and only for the sensor that started the closure.
  claim every sensor: Sensor {
    if valve is :branch(_) and @origins.get(zone)?.sensor == sensor {
      @confirmed.get(sensor) == now
    } else {
      @confirmed.get(sensor) == (old @confirmed).get(sensor)
    }
  }

  claim identical(@origins, old @origins)

  if valve is :branch(_) and @origins.get(zone) is some(origin) { @confirmed[origin.sensor] = now }
}
