// The closures that --quiet-repeats hides.

import net
import server/scenarios
import ../harness/devices { Manner, Recording, Valves, silent, with_valves }
import ../harness/inputs { Quirk, Tenths, Wet, has_reported, space_out }
import ../harness/story {
  brisk, order_times, play, record_run, reports_from, stop_at_once, time_of, timeline, usual_lines,
}
import ../main { in_house }

with scenarios, Valves = Recording.new()

const quiet = "{brisk} --quiet-repeats 500ms"

test "a puddle stays quiet for as long as it keeps reporting, but only with --quiet-repeats" {
  (options, printed) = each<(Str, List<Int>)>((quiet, [1, 5]), (brisk, [1, 2, 3, 4, 5]))
  times = [1, 300, 600, 900, 1600]
  in_house(() => with_valves(options: options, process => {
    play(reports_from("washer", times), until: 2000)
    expect order_times(:laundry) == times
    expect Set.of(Valves.orders_of(:laundry).map(heard => heard.id)).size == 5
    expect timeline(process)
      == printed.flat_map(number => usual_lines(times[number - 1], "laundry", "washer", number))
    expect stop_at_once(process) == 0
  }))
}

test "each listed sensor has its own repeats, and an unlisted or garbled one has none" {
  times = [1, 100, 200, 300, 400, 500, 600, 700]
  senders = ["washer", "tub", "washer", "tub", "attic", "attic", "washer now", "washer now"]
  in_house(() => with_valves(options: quiet, process => {
    play(List.filled_by(senders.size, at => (times[at], "leak {senders[at]}")), until: 2000)
    expect order_times(:laundry) == [1, 100, 200, 300]
    expect order_times(:main) == [400, 500, 600, 700]
    expect timeline(process)
      == usual_lines(1, "laundry", "washer", 1)
        + usual_lines(100, "laundry", "tub", 2)
        + usual_lines(400, "unlisted sensor", "attic", 5)
        + usual_lines(500, "unlisted sensor", "attic", 6)
        + usual_lines(600, "unlisted sensor", "washer now", 7)
        + usual_lines(700, "unlisted sensor", "washer now", 8)
    expect stop_at_once(process) == 0
  }))
}

test "a repeat retries quietly, a second answer is still logged, and TIME counts from the first" {
  manner = Manner { asleep_from: 250ms, asleep_for: 100ms, retry_delays: [0s, 0s] }
  in_house(() => with_valves(laundry: manner, options: quiet, process => {
    play(reports_from("washer", [1, 300, 850]), until: 2000)
    expect order_times(:laundry) == [1, 300, 400, 850]
    expect timeline(process)
      == usual_lines(1, "laundry", "washer", 1)
        + ["400 ignored a reply that isn't awaited: the laundry valve (order 2)"]
    expect stop_at_once(process) == 0
  }))
}

test "a repeat that the main confirms prints just that, and the next closure isn't a repeat" {
  manner = Manner { asleep_from: 50ms, asleep_for: 200ms }
  in_house(() => with_valves(laundry: manner, options: quiet, process => {
    play(reports_from("washer", [1, 100, 400]), until: 2000)
    expect order_times(:laundry) == [1, 100, 200, 400]
    expect order_times(:main) == [300]
    expect timeline(process)
      == usual_lines(1, "laundry", "washer", 1)
        + ["300 laundry: CLOSED the main valve (order 3)"]
        + usual_lines(400, "laundry", "washer", 4)
    expect stop_at_once(process) == 0
  }))
}

test "a repeat that no valve confirms still raises its alarm" {
  manner = Manner { asleep_from: 50ms, asleep_for: 200ms }
  options = "{brisk} --quiet-repeats 1h"
  in_house(() => with_valves(main: silent, laundry: manner, options: options, process => {
    play(reports_from("washer", [1, 100, 600]), until: 2000)
    expect timeline(process)
      == usual_lines(1, "laundry", "washer", 1)
        + [
          "500 laundry: ALARM: the main valve (order 3) never answered. SHUT OFF THE WATER BY HAND.",
        ]
        + usual_lines(600, "laundry", "washer", 4)
    expect stop_at_once(process) == 1
  }))
}

test "a report that joins a closure counts for nothing toward a repeat" {
  in_house(() => with_valves(laundry: Manner { delays: [50ms] }, options: quiet, process => {
    reports =
      reports_from("washer", [100, 200]) + [(120, "leak tub"), (220, "leak tub"), (300, "leak tub")]
    play((reports + reports_from("washer", [320])).sorted(), until: 2000)
    expect order_times(:laundry) == [100, 200, 300]
    expect timeline(process)[2..] == [
      "120 laundry: LEAK at tub",
      "150 laundry: CLOSED the laundry valve (order 1)",
      "300 laundry: LEAK at tub",
      "300 laundry: closing the laundry valve (order 3)",
      "350 laundry: CLOSED the laundry valve (order 3)",
    ]
  }))
}

test "a sensor that joins a repeat without a line isn't named later in it" {
  manner = Manner { delays: [500ms] }
  in_house(() => with_valves(laundry: manner, options: "--quiet-repeats 300ms", process => {
    reports = reports_from("washer", [0, 550]) + reports_from("tub", [400, 600, 950])
    play(reports.sorted(), until: 1200)
    expect order_times(:laundry) == [0, 550]
    expect timeline(process) == [
      "0 laundry: LEAK at washer",
      "0 laundry: closing the laundry valve (order 1)",
      "400 laundry: LEAK at tub",
      "500 laundry: CLOSED the laundry valve (order 1)",
    ]
    expect stop_at_once(process) == 0
  }))
}

test "a repeat hides no failed send, no trouble and none of a stop's lines" {
  options = "--timeout 1s --check-sensors 1h --quiet-repeats 1h"
  in_house(() => with_valves(kitchen: Manner { delays: [900ms] }, options: options, process => {
    play(reports_from("washer", [100, 200]), until: 200)
    Udp.send.answer_next(:refused)
    play([(300, "alive washer low"), (600, "leak sink")], until: 700)
    process.signal(:term)
    play(reports_from("washer", [1300, 1400]), until: 1400)
    expect process.wait_for_exit(1s) == 4
    expect order_times(:laundry) == [100, 1200, 1300]
    expect timeline(process)[3..].filter(line => not line.contains("kitchen: ")) == [
      "200 couldn't send to the laundry valve (order 2)",
      "300 TROUBLE: sensor washer has a low battery",
      "700 stopping, with 2 closures to see through",
      "1400 laundry: still wet, but already handled during this stop",
      "1500 stopped",
    ]
  }))
}

test "with the longest TIME, a puddle stays quiet" {
  in_house(() => with_valves(options: "--quiet-repeats 300000000h", process => {
    play(reports_from("washer", [100, 100_000_000]), until: 100_001_000)
    expect Valves.orders_of(:laundry).size == 2
    expect timeline(process) == usual_lines(100, "laundry", "washer", 1)
  }))
}

// A model of --quiet-repeats, which works from the timeline of a run without it.
fn without_repeats(lines: [Text], reports: [(Int, Wet)], window: Int) -> List<Text> {
  var kept = List<Text>()
  for at, line in lines {
    now = time_of(line)
    is_hidden = if line.cut_text(": LEAK at ").1 is some(sensor) and not is_start(lines, at) {
      has_reported(reports, sensor, from: now - window + 1, until: now)
    } else {
      ["laundry", "kitchen"].any(branch => {
        line.contains(" {branch}: ")
          and not ["CLOSED the main", "ALARM", "still wet"].any(words => line.contains(words))
          and is_latest_a_repeat(lines, at, branch, window)
      })
    }

    if not is_hidden { kept.push(line) }
  }

  kept
}

// Whether this is the LEAK line of a report that started a closure.
fn is_start(lines: [Text], at: Int) -> Bool {
  lines[at].contains(": LEAK at ") and lines[at + 1].contains(": closing ")
}

fn is_latest_a_repeat(lines: [Text], up_to: Int, branch: Str, window: Int) -> Bool {
  var own = List<(Int, Text)>()
  for at in 0..=up_to {
    event = lines[at].cut_text(" {branch}: ").1 else continue
    if is_start(lines, at) or not event.starts_with("LEAK") {
      own.push((time_of(lines[at]), event))
    }
  }

  start = own.find_last_where(line => line.1.starts_with("LEAK")) else panic("a leak comes first")
  previous = own[..start].find_last_where(line => line.1 == own[start].1) else return false
  ending = own[previous..].first_where(
    line => line.1.starts_with("CLOSED") or line.1.starts_with("ALARM")
  ) else panic("a closure ends before the next starts")
  ending.1.starts_with("CLOSED the {branch} valve") and own[start].0 - ending.0 < window
}

test "--quiet-repeats changes no order and no exit code, and hides just the lines that a model does" (
  quirks: [Quirk; 3],  // by valve
  asleep: (Tenths, Tenths),
  script: [(Tenths, Wet); 14],
  window: Tenths,
  stop_after: Tenths,
) {
  var manners = quirks.map(quirk => quirk.manner())
  manners[1].asleep_from = 200ms * asleep.0
  manners[1].asleep_for = 200ms * asleep.1

  reports = space_out(script)
  messages = reports.map(((at, wet)) => (at, wet.report))
  window_ms = 100 * (window + 1)
  stop_at = 100 * (reports[13].0 / 100 * (70 - stop_after) / 70) + 50
  usual = record_run(manners, "--timeout 1s", messages, [(stop_at, :term)])
  quieted =
    record_run(manners, "--timeout 1s --quiet-repeats {window_ms}ms", messages, [(stop_at, :term)])
  expect quieted.orders == usual.orders
  expect quieted.exit_code == usual.exit_code and usual.exit_code is not none
  expect quieted.lines == without_repeats(usual.lines, reports, window_ms)
}
