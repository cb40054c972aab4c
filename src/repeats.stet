// Decides which closures are repeats, for --quiet-repeats. The supervisor knows nothing of this, so
// it can't change an order. It uses no ports: the caller passes in the time.

import ./protocol { Sensor, Valve }
import ./supervisor { Zone }

// How a closure began.
pub data Origin { sensor: Sensor, is_repeat: Bool }

pub type Repeats {
  pub readonly window: Duration?,  // the option's TIME, if it was given
  // Each branch's latest closure, which may have ended.
  pub readonly origins: Map<Zone, Origin> = Map(),
  // When the branch valve confirmed the last closure that each sensor started, if it did.
  pub readonly confirmed: Map<Sensor, MonotonicTime> = Map(),
}

pub fn Repeats.new(window: Duration?) -> Repeats { Repeats { window } }

// Whether the zone's latest closure is a repeat.
pub fn Repeats.is_repeat(self, zone: Zone) -> Bool {
  @origins.get(zone) is some(origin) and origin.is_repeat
}

// The sensor's report, which was read at `now`, has started a closure.
pub fn Repeats.note_start(edit self, zone: Zone, sensor: Sensor, now: MonotonicTime) {
  window = @window else return
  if zone is :unlisted { return }

  is_repeat = @confirmed.swap_remove(sensor) is some(since) and now - since < window
  @origins[zone] = Origin { sensor, is_repeat }
}

// The valve's reply, which was read at `now`, has ended the zone's closure.
pub fn Repeats.note_confirmation(edit self, zone: Zone, valve: Valve, now: MonotonicTime) {
  if valve is :branch(_) and @origins.get(zone) is some(origin) { @confirmed[origin.sensor] = now }
}
