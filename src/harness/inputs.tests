// What the generated tests draw their inputs from.

import ./devices { Manner, zone_of }

// These two are times in tenths of a second. A Lag is shorter than the tests' usual timeout.
pub type Tenths = Int where 0 <= it <= 70
pub type Lag = Int where 0 <= it <= 9

// How a valve behaves, and so how many messages it gets and whether it confirms within its tries.
pub table Quirk | misses: Int | delay: Duration? | echo: Duration? | tries: Int | confirms: Bool {
  prompt        | 0           | 0s               | none            | 1          | true
  twice         | 0           | 100ms            | 4100ms          | 1          | true
  late          | 0           | 1500ms           | none            | 2          | true
  drowsy        | 2           | 900ms            | 900ms           | 3          | true
  too_late      | 0           | 3100ms           | 5100ms          | 3          | false
  silent        | 0           | none             | none            | 3          | false
}

pub fn Quirk.manner(self) -> Manner {
  Manner { misses: @misses, delays: [@delay, @echo].filter_map(delay => delay) }
}

pub fn Quirk.order_times(self, first: Int) -> List<Int> {
  List.filled_by(@tries, earlier => first + 1000 * earlier)
}

// What a sensor may send.
pub table Call | first: Text | last: Text {
  alive        | "alive"     | ""
  low          | "alive"     | " low"
  flat         | "alive"     | " flat"
  leak         | "leak"      | ""
  garbled      | "leak"      | " now"
}

// A leak report. The first two are well-formed reports from the same sensor.
pub table Wet | report: Text      | sensor: Text {
  washer      | "leak washer"     | "washer"
  padded      | " leak washer\n"  | "washer"
  tub         | "leak tub"        | "tub"
  sink        | "leak sink"       | "sink"
  attic       | "leak attic"      | "attic"
  garbled     | "leak washer now" | "washer now"
}

pub fn Wet.is_listed(self) -> Bool { zone_of(@sensor) != "unlisted sensor" }

pub fn Wet.leak_line(self, at: Int) -> Text { "{at} {zone_of(@sensor)}: LEAK at {@sensor}" }

// Each report has its own millisecond in the tenth, since a tie could go either way in each run.
pub fn space_out(script: [(Tenths, Wet)]) -> List<(Int, Wet)> {
  var reports = List<(Int, Wet)>(), now = 0
  for (gap, wet) in script {
    now += 100 * (gap / 2) + 2
    reports.push((now, wet))
  }

  reports
}

// Whether the sensor reported at `from` or later, and before `until`.
pub fn has_reported(reports: [(Int, Wet)], sensor: Str, from: Int, until: Int) -> Bool {
  reports.any(((at, wet)) => wet.sensor == sensor and from <= at < until)
}
