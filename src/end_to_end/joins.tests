// The LEAK lines of sensors whose reports join a pending closure.

import unix
import server/scenarios
import ../harness/devices { Manner, Recording, Valves, silent, with_valves, zone_of }
import ../harness/inputs { Quirk, Tenths, Wet, has_reported, space_out }
import ../harness/story {
  brisk, order_times, play, record_run, reports_from, stop_at_once, time_of, timeline, usual_lines,
}
import ../main { in_house }

with scenarios, Valves = Recording.new()

fn leak_lines(lines: [Text]) -> List<Text> { lines.filter(line => line.contains(": LEAK at ")) }

test "a second wet sensor is named, though its reports only ever join the first one's closures" {
  in_house(
    () => with_valves(laundry: Manner { delays: [300ms] }, options: "--timeout 5s", process => {
      play(
        (reports_from("washer", [1, 500]) + reports_from("tub", [100, 600])).sorted(),
        until: 1000,
      )
      expect order_times(:laundry) == [1, 500]
      expect leak_lines(timeline(process)) == [
        "1 laundry: LEAK at washer",
        "100 laundry: LEAK at tub",
        "500 laundry: LEAK at washer",
        "600 laundry: LEAK at tub",
      ]
    })
  )
}

test "a sensor that joins is named once in a closure, and with --quiet-repeats only after a gap" {
  (option, printed, named_at) = each<(Str, List<Int>, List<Int>)>(
    (" --quiet-repeats 700ms", [1], [600, 2100]),
    ("", [1, 2, 3, 4, 5], [600, 1100, 2100]),
  )
  times = [1, 500, 1000, 1500, 2000]
  var expected = named_at.map(at => "{at} laundry: LEAK at tub") + printed.flat_map(number => {
    at = times[number - 1]
    usual_lines(at, "laundry", "washer", number)[..2]
      + ["{at + 300} laundry: CLOSED the laundry valve (order {number})"]
  })

  expected.sort_by(line => time_of(line))
  options = "--timeout 5s --tries 2{option}"
  in_house(() => with_valves(laundry: Manner { delays: [300ms] }, options: options, process => {
    play(
      (reports_from("washer", times) + reports_from("tub", [600, 700, 1100, 2100])).sorted(),
      until: 2500,
    )
    expect timeline(process) == expected
    expect order_times(:laundry) == times
    expect stop_at_once(process) == 0
  }))
}

test "a listed sensor that joins is named during a stop and after the turn to the main" {
  messages: List<(Int, Text)> = [
    (1, "leak washer"),
    (20, "leak attic"),
    (60, "leak cellar"),
    (150, "leak washer"),
    (250, "leak tub"),
  ]
  run = record_run([silent, silent, silent], brisk, messages, [(170, :quit), (270, :tstp)])
  expect leak_lines(run.lines) == [
    "1 laundry: LEAK at washer",
    "20 unlisted sensor: LEAK at attic",
    "250 laundry: LEAK at tub",
  ]
  expect run.lines.filter_map(
    line => line.strip_suffix(" never answered. SHUT OFF THE WATER BY HAND.")
  )
    == [
      "220 unlisted sensor: ALARM: the main valve (order 2)",
      "401 laundry: ALARM: the main valve (order 3)",
    ]
  expect run.exit_code == 1
}

// When the zone's closure began, if one begins at `now` or is pending then.
fn closure_start(lines: [Text], zone: Str, now: Int) -> Int? {
  start =
    try lines.find_last_where(line => time_of(line) <= now and line.contains("{zone}: closing"))
  has_ended = lines[start..].any(line => {
    time_of(line) < now and (line.contains("{zone}: CLOSED") or line.contains("{zone}: ALARM"))
  })

  if has_ended { none } else { time_of(lines[start]) }
}

test "each closure names the sensor that started it, and once each listed one that joined it" (
  quirks: [Quirk; 3],  // by valve
  script: [(Tenths, Wet); 14],
  stop_after: Tenths,
) {
  reports = space_out(script)
  messages = reports.map(((at, wet)) => (at, wet.report))
  stop = (500 * stop_after + 50, unix.SignalKind.term)
  run = record_run(quirks.map(quirk => quirk.manner()), "--timeout 1s", messages, [stop])
  named = reports.filter(((at, wet)) => {
    start = closure_start(run.lines, zone_of(wet.sensor), at) else return false
    start == at
      or (wet.is_listed() and not has_reported(reports, wet.sensor, from: start, until: at))
  })

  expect leak_lines(run.lines) == named.map(((at, wet)) => wet.leak_line(at))
}

test "a listed sensor's first report is named, whatever is pending and however quiet the run" (
  quirks: [Quirk; 3],  // by valve
  script: [(Tenths, Wet); 8],
  stop_after: Tenths,
  is_quiet: Bool,
) {
  reports = space_out(script)
  messages = reports.map(((at, wet)) => (at, wet.report))
  options = "--timeout 1s" + if is_quiet { " --quiet-repeats 1h" } else { "" }
  stop = (200 * stop_after + 50, unix.SignalKind.term)
  run = record_run(quirks.map(quirk => quirk.manner()), options, messages, [stop])
  stopped_at = time_of(run.lines.last() else panic("it has stopped"))
  for (at, wet) in reports {
    is_first = not has_reported(reports, wet.sensor, from: 0, until: at)
    if wet.is_listed() and is_first and at < stopped_at { expect run.lines.has(wet.leak_line(at)) }
  }
}
