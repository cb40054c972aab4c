// These run the real main against played devices. Unless a test passes its own options, each valve
// gets three tries of one second.

import exec
import net
import tasks
import unix
import server/scenarios { run_command, wait, write_file }
import ./harness/devices {
  Manner, Recording, Valves, house_json, silent, tell, with_valves, zone_of,
}
import ./harness/faults { LateReader }
import ./harness/inputs { Quirk, Tenths, Wet, has_reported, space_out }
import ./harness/story {
  brisk, order_times, play, record_run, reports_from, signal_at, stop_at_once, time_of, timeline,
  usual_lines,
}

with scenarios, Valves = Recording.new()

pub fn in_house(scene: fn()) {
  scenarios.run(main, autostart: false, files: [("house.json", house_json)], scene)
}

test "it refuses to start with a bad option, a bad file or a port that's taken" {
  (arguments, complaint) = each(
    ("house.json --tries 0", "must be at least 1"),
    ("house.json --tries 0", "--tries"),
    ("house.json --timeout 0s", "must be at least 100ms"),
    ("house.json --timeout 99ms", "must be at least 100ms"),
    ("house.json --timeout 99999us", "must be at least 100ms"),
    ("house.json --check-valves 99ms", "must be at least 100ms"),
    ("house.json --check-sensors 99ms", "must be at least 100ms"),
    ("house.json --check-valves 60s --check-sensors 0s", "must be at least 100ms"),
    ("house.json --quiet-repeats 99ms", "must be at least 100ms"),
    ("house.json --check-sensors 1h --quiet-repeats 0s", "must be at least 100ms"),
    ("house.json --quiet-repeats soon", "--quiet-repeats"),
    ("missing.json", "missing.json"),
    ("misspelled.json", "Did you mean sensors?"),
    ("spaced.json", "must be 1 to 64 letters"),
    ("two_branches.json", "tub is listed twice"),
    ("one_branch.json --quiet-repeats 700ms", "washer is listed twice"),
    ("house.json", "7400"),
  )
  in_house(() => with_valves(_ => {
    write_file("misspelled.json", house_json.replace("sensors", "sensor"))
    write_file("spaced.json", house_json.replace("washer", "the washer"))
    write_file("two_branches.json", house_json.replace(`"sink"`, `"sink", "tub"`))
    write_file("one_branch.json", house_json.replace(`"tub"`, `"tub", "washer"`))
    outcome = run_command(arguments)
    expect outcome.exit_code == 2 and outcome.stdout == ""
    expect outcome.stderr.contains(complaint)
  }))
}

test "it refuses an address that can't work, and never listens" {
  (good, bad, complaint) = each(
    ("127.0.0.1:7401", "127.0.0.1:7400", "the listen address"),
    ("127.0.0.1:7403", "127.0.0.1:7400", "the listen address"),
    ("127.0.0.1:7403", "239.255.255.255:7403", "a multicast address"),
    ("127.0.0.1:7401", "0.0.0.0:7401", "no device's address"),
    ("127.0.0.1:7400", "255.255.255.255:7400", "the broadcast address"),
  )
  in_house(() => {
    write_file("house.json", house_json.replace(good, bad))
    outcome = run_command(
      each(
        "house.json",
        "house.json --check-valves 100ms --check-sensors 100ms",
        "house.json --quiet-repeats 100ms",
      )
    )
    expect outcome.exit_code == 2 and outcome.stdout == ""
    expect outcome.stderr.contains(bad) and outcome.stderr.contains(complaint)
    expect Udp.listen never called
  })
}

test "valves still close after the output's reader has gone" {
  (main_valve, code) = each((Manner {}, 3), (silent, 1))
  in_house(() => with_valves(main: main_valve, laundry: silent, process => {
    process.close_output()
    tell("leak washer")
    wait(10s)
    expect order_times(:main).first() == 3000
    process.signal(:term)
    expect process.wait_for_exit(1s) == code
  }))
}

test "an alarm is printed even though an earlier line couldn't be" {
  in_house(() => with_valves(main: silent, laundry: silent, process => {
    Stdout.write_unbuffered.answer_next(:failed(:full))
    tell("leak washer")
    wait(10s)
    expect not process.stdout().contains("LEAK")
    expect process.stdout().contains("laundry: ALARM")
  }))
}

test "an alarm is seen even though the output's reader has gone" {
  in_house(() => {
    // A simulated process can't open its standard error as a connection, so this one stands in.
    listener = net.listen("127.0.0.1", 7500)
    :ok(stderr) = Net.connect("127.0.0.1", 7500) else panic("the test is listening")
    :ok(reader) = Net.accept(listener) else panic("the test has connected")
    Exec.standard_stream.answer_next(:ok(stderr.id()))

    with_valves(main: silent, laundry: silent, process => {
      process.close_output()
      tell("leak washer")
      wait(6001ms)
      var written = List<u8>()
      _ = tasks.limit_waits(1ms, () => Net.read(reader, edit written, 1000))
      expect written.utf8_lossy().count("laundry: ALARM") == 1
    })
  })
}

const quiet = "{brisk} --quiet-repeats 500ms"

test "a puddle stays quiet for as long as it keeps reporting, but only with --quiet-repeats" {
  (options, printed) = each<(Str, List<Int>)>((quiet, [1, 5]), (brisk, [1, 2, 3, 4, 5]))
  times = [1, 300, 600, 900, 1600]
  in_house(() => with_valves(options: options, process => {
    play(reports_from("washer", times), until: 2000)
    expect order_times(:laundry) == times
    expect Set.of(Valves.orders_of(:laundry).map(heard => heard.id)).size == 5
    expect timeline(process)
      == printed.flat_map(number => usual_lines(times[number - 1], "laundry", "washer", number))
    expect stop_at_once(process) == 0
  }))
}

test "each listed sensor has its own repeats, and an unlisted or garbled one has none" {
  times = [1, 100, 200, 300, 400, 500, 600, 700]
  senders = ["washer", "tub", "washer", "tub", "attic", "attic", "washer now", "washer now"]
  in_house(() => with_valves(options: quiet, process => {
    play(List.filled_by(senders.size, at => (times[at], "leak {senders[at]}")), until: 2000)
    expect order_times(:laundry) == [1, 100, 200, 300]
    expect order_times(:main) == [400, 500, 600, 700]
    expect timeline(process)
      == usual_lines(1, "laundry", "washer", 1)
        + usual_lines(100, "laundry", "tub", 2)
        + usual_lines(400, "unlisted sensor", "attic", 5)
        + usual_lines(500, "unlisted sensor", "attic", 6)
        + usual_lines(600, "unlisted sensor", "washer now", 7)
        + usual_lines(700, "unlisted sensor", "washer now", 8)
    expect stop_at_once(process) == 0
  }))
}

test "a repeat retries quietly, a second answer is still logged, and TIME counts from the first" {
  manner = Manner { asleep_from: 250ms, asleep_for: 100ms, retry_delays: [0s, 0s] }
  in_house(() => with_valves(laundry: manner, options: quiet, process => {
    play(reports_from("washer", [1, 300, 850]), until: 2000)
    expect order_times(:laundry) == [1, 300, 400, 850]
    expect timeline(process)
      == usual_lines(1, "laundry", "washer", 1)
        + ["400 ignored a reply that isn't awaited: the laundry valve (order 2)"]
    expect stop_at_once(process) == 0
  }))
}

test "a repeat that the main confirms prints just that, and the next closure isn't a repeat" {
  manner = Manner { asleep_from: 50ms, asleep_for: 200ms }
  in_house(() => with_valves(laundry: manner, options: quiet, process => {
    play(reports_from("washer", [1, 100, 400]), until: 2000)
    expect order_times(:laundry) == [1, 100, 200, 400]
    expect order_times(:main) == [300]
    expect timeline(process)
      == usual_lines(1, "laundry", "washer", 1)
        + ["300 laundry: CLOSED the main valve (order 3)"]
        + usual_lines(400, "laundry", "washer", 4)
    expect stop_at_once(process) == 0
  }))
}

test "a repeat that no valve confirms still raises its alarm" {
  manner = Manner { asleep_from: 50ms, asleep_for: 200ms }
  options = "{brisk} --quiet-repeats 1h"
  in_house(() => with_valves(main: silent, laundry: manner, options: options, process => {
    play(reports_from("washer", [1, 100, 600]), until: 2000)
    expect timeline(process)
      == usual_lines(1, "laundry", "washer", 1)
        + [
          "500 laundry: ALARM: the main valve (order 3) never answered. SHUT OFF THE WATER BY HAND.",
        ]
        + usual_lines(600, "laundry", "washer", 4)
    expect stop_at_once(process) == 1
  }))
}

test "a report that joins a closure counts for nothing toward a repeat" {
  in_house(() => with_valves(laundry: Manner { delays: [50ms] }, options: quiet, process => {
    reports =
      reports_from("washer", [100, 200]) + [(120, "leak tub"), (220, "leak tub"), (300, "leak tub")]
    play((reports + reports_from("washer", [320])).sorted(), until: 2000)
    expect order_times(:laundry) == [100, 200, 300]
    expect timeline(process)[2..] == [
      "120 laundry: LEAK at tub",
      "150 laundry: CLOSED the laundry valve (order 1)",
      "300 laundry: LEAK at tub",
      "300 laundry: closing the laundry valve (order 3)",
      "350 laundry: CLOSED the laundry valve (order 3)",
    ]
  }))
}

test "a repeat hides no failed send, no trouble and none of a stop's lines" {
  options = "--timeout 1s --check-sensors 1h --quiet-repeats 1h"
  in_house(() => with_valves(kitchen: Manner { delays: [900ms] }, options: options, process => {
    play(reports_from("washer", [100, 200]), until: 200)
    Udp.send.answer_next(:refused)
    play([(300, "alive washer low"), (600, "leak sink")], until: 700)
    process.signal(:term)
    play(reports_from("washer", [1300, 1400]), until: 1400)
    expect process.wait_for_exit(1s) == 4
    expect order_times(:laundry) == [100, 1200, 1300]
    expect timeline(process)[3..].filter(line => not line.contains("kitchen: ")) == [
      "200 couldn't send to the laundry valve (order 2)",
      "300 TROUBLE: sensor washer has a low battery",
      "700 stopping, with 2 closures to see through",
      "1400 laundry: still wet, but already handled during this stop",
      "1500 stopped",
    ]
  }))
}

test "with the longest TIME, a puddle stays quiet" {
  in_house(() => with_valves(options: "--quiet-repeats 300000000h", process => {
    play(reports_from("washer", [100, 100_000_000]), until: 100_001_000)
    expect Valves.orders_of(:laundry).size == 2
    expect timeline(process) == usual_lines(100, "laundry", "washer", 1)
  }))
}

// A model of --quiet-repeats, which works from the timeline of a run without it.
fn without_repeats(lines: [Text], reports: [(Int, Wet)], window: Int) -> List<Text> {
  var kept = List<Text>()
  for at, line in lines {
    now = time_of(line)
    is_hidden = if line.cut_text(": LEAK at ").1 is some(sensor) and not is_start(lines, at) {
      has_reported(reports, sensor, from: now - window + 1, until: now)
    } else {
      ["laundry", "kitchen"].any(branch => {
        line.contains(" {branch}: ")
          and not ["CLOSED the main", "ALARM", "still wet"].any(words => line.contains(words))
          and is_latest_a_repeat(lines, at, branch, window)
      })
    }

    if not is_hidden { kept.push(line) }
  }

  kept
}

// Whether this is the LEAK line of a report that started a closure.
fn is_start(lines: [Text], at: Int) -> Bool {
  lines[at].contains(": LEAK at ") and lines[at + 1].contains(": closing ")
}

fn is_latest_a_repeat(lines: [Text], up_to: Int, branch: Str, window: Int) -> Bool {
  var own = List<(Int, Text)>()
  for at in 0..=up_to {
    event = lines[at].cut_text(" {branch}: ").1 else continue
    if is_start(lines, at) or not event.starts_with("LEAK") {
      own.push((time_of(lines[at]), event))
    }
  }

  start = own.find_last_where(line => line.1.starts_with("LEAK")) else panic("a leak comes first")
  previous = own[..start].find_last_where(line => line.1 == own[start].1) else return false
  ending = own[previous..].first_where(
    line => line.1.starts_with("CLOSED") or line.1.starts_with("ALARM")
  ) else panic("a closure ends before the next starts")
  ending.1.starts_with("CLOSED the {branch} valve") and own[start].0 - ending.0 < window
}

test "--quiet-repeats changes no order and no exit code, and hides just the lines that a model does" (
  quirks: [Quirk; 3],  // by valve
  asleep: (Tenths, Tenths),
  script: [(Tenths, Wet); 14],
  window: Tenths,
  stop_after: Tenths,
) {
  var manners = quirks.map(quirk => quirk.manner())
  manners[1].asleep_from = 200ms * asleep.0
  manners[1].asleep_for = 200ms * asleep.1

  reports = space_out(script)
  messages = reports.map(((at, wet)) => (at, wet.report))
  window_ms = 100 * (window + 1)
  stop_at = 100 * (reports[13].0 / 100 * (70 - stop_after) / 70) + 50
  usual = record_run(manners, "--timeout 1s", messages, [(stop_at, :term)])
  quieted =
    record_run(manners, "--timeout 1s --quiet-repeats {window_ms}ms", messages, [(stop_at, :term)])
  expect quieted.orders == usual.orders
  expect quieted.exit_code == usual.exit_code and usual.exit_code is not none
  expect quieted.lines == without_repeats(usual.lines, reports, window_ms)
}

fn leak_lines(lines: [Text]) -> List<Text> { lines.filter(line => line.contains(": LEAK at ")) }

test "a second wet sensor is named, though its reports only ever join the first one's closures" {
  in_house(
    () => with_valves(laundry: Manner { delays: [300ms] }, options: "--timeout 5s", process => {
      play(
        (reports_from("washer", [1, 500]) + reports_from("tub", [100, 600])).sorted(),
        until: 1000,
      )
      expect order_times(:laundry) == [1, 500]
      expect leak_lines(timeline(process)) == [
        "1 laundry: LEAK at washer",
        "100 laundry: LEAK at tub",
        "500 laundry: LEAK at washer",
        "600 laundry: LEAK at tub",
      ]
    })
  )
}

test "a sensor that joins is named once in a closure, and with --quiet-repeats only after a gap" {
  (option, printed, named_at) = each<(Str, List<Int>, List<Int>)>(
    (" --quiet-repeats 700ms", [1], [600, 2100]),
    ("", [1, 2, 3, 4, 5], [600, 1100, 2100]),
  )
  times = [1, 500, 1000, 1500, 2000]
  var expected = named_at.map(at => "{at} laundry: LEAK at tub") + printed.flat_map(number => {
    at = times[number - 1]
    usual_lines(at, "laundry", "washer", number)[..2]
      + ["{at + 300} laundry: CLOSED the laundry valve (order {number})"]
  })

  expected.sort_by(line => time_of(line))
  options = "--timeout 5s --tries 2{option}"
  in_house(() => with_valves(laundry: Manner { delays: [300ms] }, options: options, process => {
    play(
      (reports_from("washer", times) + reports_from("tub", [600, 700, 1100, 2100])).sorted(),
      until: 2500,
    )
    expect timeline(process) == expected
    expect order_times(:laundry) == times
    expect stop_at_once(process) == 0
  }))
}

test "a listed sensor that joins is named during a stop and after the turn to the main" {
  messages: List<(Int, Text)> = [
    (1, "leak washer"),
    (20, "leak attic"),
    (60, "leak cellar"),
    (150, "leak washer"),
    (250, "leak tub"),
  ]
  run = record_run([silent, silent, silent], brisk, messages, [(170, :quit), (270, :tstp)])
  expect leak_lines(run.lines) == [
    "1 laundry: LEAK at washer",
    "20 unlisted sensor: LEAK at attic",
    "250 laundry: LEAK at tub",
  ]
  expect run.lines.filter_map(
    line => line.strip_suffix(" never answered. SHUT OFF THE WATER BY HAND.")
  )
    == [
      "220 unlisted sensor: ALARM: the main valve (order 2)",
      "401 laundry: ALARM: the main valve (order 3)",
    ]
  expect run.exit_code == 1
}

// When the zone's closure began, if one begins at `now` or is pending then.
fn closure_start(lines: [Text], zone: Str, now: Int) -> Int? {
  start =
    try lines.find_last_where(line => time_of(line) <= now and line.contains("{zone}: closing"))
  has_ended = lines[start..].any(line => {
    time_of(line) < now and (line.contains("{zone}: CLOSED") or line.contains("{zone}: ALARM"))
  })

  if has_ended { none } else { time_of(lines[start]) }
}

test "each closure names the sensor that started it, and once each listed one that joined it" (
  quirks: [Quirk; 3],  // by valve
  script: [(Tenths, Wet); 14],
  stop_after: Tenths,
) {
  reports = space_out(script)
  messages = reports.map(((at, wet)) => (at, wet.report))
  stop = (500 * stop_after + 50, unix.SignalKind.term)
  run = record_run(quirks.map(quirk => quirk.manner()), "--timeout 1s", messages, [stop])
  named = reports.filter(((at, wet)) => {
    start = closure_start(run.lines, zone_of(wet.sensor), at) else return false
    start == at
      or (wet.is_listed() and not has_reported(reports, wet.sensor, from: start, until: at))
  })

  expect leak_lines(run.lines) == named.map(((at, wet)) => wet.leak_line(at))
}

test "a listed sensor's first report is named, whatever is pending and however quiet the run" (
  quirks: [Quirk; 3],  // by valve
  script: [(Tenths, Wet); 8],
  stop_after: Tenths,
  is_quiet: Bool,
) {
  reports = space_out(script)
  messages = reports.map(((at, wet)) => (at, wet.report))
  options = "--timeout 1s" + if is_quiet { " --quiet-repeats 1h" } else { "" }
  stop = (200 * stop_after + 50, unix.SignalKind.term)
  run = record_run(quirks.map(quirk => quirk.manner()), options, messages, [stop])
  stopped_at = time_of(run.lines.last() else panic("it has stopped"))
  for (at, wet) in reports {
    is_first = not has_reported(reports, wet.sensor, from: 0, until: at)
    if wet.is_listed() and is_first and at < stopped_at { expect run.lines.has(wet.leak_line(at)) }
  }
}

// Sends stray messages, slowly enough that the socket loses none.
fn send_junk(count: Int) {
  socket = net.listen_udp("127.0.0.1", 0) catch _ { panic("a device has no socket") }
  for sent in 0..count {
    expect Udp.send(socket, "127.0.0.1", 7400, "junk") is :sent
    if sent % 100 == 99 { wait(1ms) }
  }
}

test "after a flood that nobody read, the main's CLOSED line is printed, and the exit code is 3" {
  with Stdout = LateReader { away_for: 1s } {
    in_house(() => with_valves(options: brisk, process => {
      send_junk(14_000)
      play([(500, "leak attic")], until: 2000)
      expect process.stdout().contains("more left out")
      code = stop_at_once(process)
      expect (process.stdout().count("unlisted sensor: CLOSED the main valve"), code) == (1, 3)
    }))
  }
}

// Something that happens in a run, and how many lines it prints.
table Incident  | junk: Int | message: Text   | lines: Int {
  trickle       | 20        | ""              | 20
  near_flood    | 9990      | ""              | 9990
  flood         | 10_010    | ""              | 10_010
  branch_leak   | 0         | "leak sink"     | 3
  unlisted_leak | 0         | "leak attic"    | 3
  turn_to_main  | 0         | "leak washer"   | 5
  low_battery   | 0         | "alive tub low" | 0
  full_disk     | 1         | ""              | 1
}

test "the exit code is 3 just when a line is missing, and a slow reader misses none of the main's" (
  incidents: [Incident; 4],
  reader_away: Tenths,
) {
  set_time_limit(120s)
  has_trouble = incidents.has(:low_battery)
  due = 3 + incidents.sum(incident => incident.lines) + if has_trouble { 1 } else { 0 }
  away_for = 150ms * reader_away
  with Stdout = LateReader { away_for } {
    in_house(() => with_valves(laundry: silent, options: "{brisk} --check-sensors 1h", process => {
      for second, incident in incidents {
        play([], until: 1000 * second + 10)
        if incident is :full_disk { Stdout.write_unbuffered.answer_next(:failed(:full)) }
        if not incident.message.is_empty() { tell(incident.message) }
        send_junk(incident.junk)
      }

      signal_at(process, 4000, :term)
      code = process.wait_for_exit(5001ms)
      output = process.stdout()
      printed = output.count("\n") - output.count("more left out")
      expect code == if printed != due { 3 } else if has_trouble { 4 } else { 0 }
      if away_for < 9s and not incidents.has(:full_disk) {
        expect output.count("CLOSED the main valve")
          == incidents.count(incident => incident is :unlisted_leak | :turn_to_main)
      }
    }))
  }
}
