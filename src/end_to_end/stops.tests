// Asking the command to stop.

import net
import tasks
import unix
import server/scenarios { HostProcess, wait }
import ../harness/devices {
  FakeSensor, Manner, Recording, Valves, silent, tell, with_valves, zone_of,
}
import ../harness/faults { LateReader, SlowHost }
import ../harness/inputs { Lag, Quirk, Tenths, Wet }
import ../harness/story {
  brisk, check_times, events, order_times, play, record_run, reports_from, signal_at, stop_at_once,
  timeline, troubles, usual_lines,
}
import ../main { in_house }

with scenarios, Valves = Recording.new()

test "with nothing pending, a signal stops it at once" {
  in_house(() => with_valves(process => {
    process.signal(each(:term, :int, :hup))
    expect process.wait_for_exit(10ms) == 0
    expect events(process) == ["stopping, with 0 closures to see through", "stopped"]
  }))
}

test "a stop sees a closure through to the main, however often it's asked for" {
  delay = each(0ms, 500ms, 3s)
  (main_valve, exit_code, ending) =
    each((Manner { misses: 2 }, 0, "laundry: CLOSED the main valve"), (silent, 1, "laundry: ALARM"))
  in_house(() => with_valves(main: main_valve, laundry: silent, process => {
    tell("leak washer")
    wait(delay)
    process.signal(:term)
    for _ in 0..3 {
      wait(100ms)
      process.signal(:int)
    }

    expect process.wait_for_exit(6s) == exit_code
    expect order_times(:laundry) == [0, 1000, 2000]
    expect order_times(:main) == [3000, 4000, 5000]
    expect process.stdout().contains(ending)
  }))
}

test "in any order of tasks, leaks that come just before a stop are seen through" {
  in_house(() => with_valves(laundry: silent, kitchen: Quirk.twice.manner(), process => {
    simulate(only: [], () => {
      _ = tasks.map(["washer", "tub", "sink"], sensor => tell("leak {sensor}"))
      process.signal(:term)
      expect process.wait_for_exit(1m) == 0
    })

    expect process.stdout().count("laundry: CLOSED the main valve") == 1
    expect process.stdout().count("kitchen: CLOSED the kitchen valve") == 1
  }))
}

fn is_port_free() -> Bool {
  _ = net.listen_udp("127.0.0.1", 7400) catch _ { return false }
  true
}

test "the port is free just when it's stopping and its last closure has ended" (
  laundry: Quirk,
  main_valve: Quirk,
  stop_after: Tenths,
  lag: Lag,
  reader_away: Tenths,
) {
  // A late answer may end the closure while a retry is still on its way out.
  each_try = 100 * lag + 1000
  var ends_at = 10
  for quirk in [laundry, main_valve] {
    answer = quirk.delay.map(delay => each_try * quirk.misses + 100 * lag + delay.ms())
    if answer is some(after) and after < 3 * each_try {
      ends_at += after
      break
    }

    ends_at += 3 * each_try
  }

  stop_at = 100 * stop_after + 50
  with Udp = SlowHost { per_order: 100ms * lag },
      Stdout = LateReader { away_for: 1s * reader_away } {
    in_house(() => with_valves(main_valve.manner(), laundry.manner(), process => {
      play(reports_from("washer", [10]), until: stop_at)
      expect not is_port_free()
      process.signal(:term)
      if stop_at < ends_at {
        play([], until: ends_at - 1)
        expect not is_port_free()
      }

      play([], until: max(stop_at, ends_at) + 1)
      expect is_port_free()
    }))
  }
}

// Leaks during a stop.

test "a leak that begins during a stop is seen through too" {
  in_house(() => with_valves(laundry: Manner { delays: [900ms] }, kitchen: silent, process => {
    tell("leak washer")
    process.signal(:term)
    wait(500ms)
    tell("leak sink")
    expect process.wait_for_exit(4s) == 0
    expect process.stdout().contains("laundry: CLOSED the laundry valve")
    expect process.stdout().contains("kitchen: CLOSED the main valve")
  }))
}

test "another sensor's leak during a stop gets an attempt of its own" {
  (first, second, zone) = each(("washer", "tub", "laundry"), ("attic", "cellar", "unlisted sensor"))
  in_house(() => with_valves(main: silent, laundry: silent, kitchen: silent, process => {
    tell("leak {first}")
    process.signal(:term)
    wait(2s)
    tell("leak sink")
    wait(5s)
    tell("leak {second}")
    expect process.wait_for_exit(1m) == 1
    expect process.stdout().contains("{zone}: LEAK at {second}")
    expect process.stdout().count("{zone}: ALARM") == 2
  }))
}

test "sensors that stay wet can't hold off a stop" {
  in_house(() => with_valves(main: silent, laundry: silent, kitchen: silent, process => {
    tell("leak washer")
    process.signal(:term)
    wait(3s)
    for _ in 0..13 {
      tell("leak washer")
      tell("leak sink")
      wait(500ms)
    }

    expect process.exit_code() == 1
    expect process.stdout().count("ALARM") == 2
    expect process.stdout().contains("laundry: still wet")
  }))
}

test "with every sensor wet, a stop ends within one closure's time, whatever the valves do" (
  main_valve: Quirk,
  laundry: Quirk,
  kitchen: Quirk,
  stop_after: Tenths,
) {
  in_house(() => with_valves(main_valve.manner(), laundry.manner(), kitchen.manner(), process => {
    // The sensors report every 100 ms, so each zone's last closure starts that soon after the stop.
    for tenth in 0..=stop_after + 61 {
      for sensor in ["washer", "sink", "attic"] { tell("leak {sensor}") }
      if tenth == stop_after { process.signal(:term) }
      wait(100ms)
    }

    output = process.stdout()
    expect process.exit_code() == if main_valve.confirms { 0 } else { 1 }
    for zone in ["laundry", "kitchen", "unlisted sensor"] {
      started = output.count("{zone}: LEAK")
      expect started > 0
      expect output.count("{zone}: CLOSED") + output.count("{zone}: ALARM") == started
    }
  }))
}

test "during a stop, a garbled report counts as already heard only if its bytes are the very same" {
  long = "leak {"a".repeat(64)}"
  (first, second, closures) = each<(Text, Text, Int)>(
    ("leak washing machine", "leak washing machine", 1),
    ("leak washing machine", "leak washing machine\n", 2),
    ("leak washing machine", " leak washing machine", 2),
    ("leak küche", "leak köche", 2),
    ("{long}x", "{long}y", 2),
    ("{long}x", long, 2),
    (long, "{long}x", 2),
    (long, "{long}\n", 1),  // These are well formed, and so go by their name.
  )
  in_house(() => with_valves(laundry: Manner { delays: [2900ms] }, process => {
    tell("leak washer")  // This keeps the stop going.
    process.signal(:term)
    for report in [first, second, first, second] {
      wait(100ms)
      tell(report)
    }

    expect process.wait_for_exit(3s) == 0
    expect Valves.orders_of(:main).size == closures
    expect process.stdout().count("unlisted sensor: still wet") == 4 - closures
  }))
}

test "a garbled report that differs every time can't hold off a stop" {
  (main_valve, code) = each((Manner { delays: [250ms] }, 0), (silent, 1))
  in_house(() => with_valves(main: main_valve, process => {
    for count in 0..=30 {
      tell("leak washer {count}")
      if count == 0 { process.signal(:term) }
      wait(101ms)
    }

    expect process.exit_code() == code
    expect process.stdout().count("LEAK") == 1
  }))
}

fn closures_ended(process: HostProcess, zone: Str) -> Int {
  process.stdout().count("{zone}: CLOSED") + process.stdout().count("{zone}: ALARM")
}

test "every sensor that gets wet before the exit is followed by a closed valve or an alarm" (
  main_valve: Quirk,
  laundry: Quirk,
  kitchen: Quirk,
  wet_from: [Tenths; 5],  // by sensor
  stop_after: Tenths,
) {
  in_house(() => with_valves(main_valve.manner(), laundry.manner(), kitchen.manner(), process => {
    var ended_before = Map<FakeSensor, Int>()
    for tenth in 0..=70 {
      if process.exit_code() is not none { break }
      for sensor in FakeSensor.all.filter(sensor => wet_from[Int(sensor)] == tenth) {
        ended_before[sensor] = closures_ended(process, zone_of(sensor.name))
        tell("leak {sensor.name}")
      }

      if tenth == stop_after { process.signal(:term) }
      wait(101ms)  // No leak comes at the very moment of the exit.
    }

    expect process.wait_for_exit(7s) is not none
    for sensor, count in ended_before {
      expect closures_ended(process, zone_of(sensor.name)) > count
    }
  }))
}

// Checks during a stop.

test "a stop drops pending checks, whether or not it has a closure to see through" {
  has_leak = each(false, true)
  options = "{brisk} --check-valves 10s --check-sensors 250ms"
  in_house(() => with_valves(silent, silent, silent, options, process => {
    play(if has_leak { [(20, "leak sink")] } else { [] }, until: 50)
    if has_leak {
      process.signal(:term)
      expect process.wait_for_exit(1s) == 1
      expect order_times(:kitchen) == [20, 120]
      expect order_times(:main) == [220, 320]
      expect timeline(process).any(line => line.starts_with("420 kitchen: ALARM"))
    } else {
      expect stop_at_once(process) == 0
    }

    expect check_times() == [[0], [0], [0]]
    expect troubles(process).is_empty()
  }))
}

test "a check that's still on its way out at a stop is neither waited for nor sent" {
  has_leak = each(false, true)
  with Udp = SlowHost { per_check: 900ms } {
    in_house(
      () => with_valves(laundry: silent, options: "--timeout 1s --check-valves 1s", process => {
        play(if has_leak { [(100, "leak washer")] } else { [] }, until: 500)
        process.signal(:term)
        expect process.wait_for_exit(if has_leak { 2601ms } else { 1ms }) == 0
        wait(1s)
        expect check_times() == [[], [], []]
      })
    )
  }
}

test "during a stop, no sensor's trouble begins or ends" {
  in_house(() => with_valves(laundry: silent, options: "--check-sensors 1s", process => {
    play([(500, "leak washer"), (500, "alive sink")], until: 1200)
    process.signal(:term)
    play(
      [(1300, "alive tub"), (1400, "leak tub"), (1400, "alive sink low"), (1400, "alive attic")],
      until: 1500,
    )
    expect process.wait_for_exit(1m) == 4
    expect timeline(process).filter(line => not line.contains("laundry: ")) == [
      "1000 TROUBLE: sensor tub is silent",
      "1200 stopping, with 1 closure to see through",
      "15500 stopped",
    ]
  }))
}

test "during a stop, an answer doesn't end a valve's trouble" {
  options = "--timeout 1s --tries 1 --check-valves 100ms"
  in_house(() => with_valves(laundry: silent, options: options, process => {
    play([(1200, "leak washer")], until: 1300)
    process.signal(:term)
    play([(1400, "ready laundry {Valves.checks_of(:laundry)[1].id}")], until: 1500)
    expect process.wait_for_exit(1s) == 4
    expect troubles(process) == ["1000 TROUBLE: the laundry valve doesn't answer"]
  }))
}

// Keys, and other signals.

test "the main gets its order on time after Ctrl-\\ or Ctrl-Z" {
  (signal, code) = each<(unix.SignalKind, Int?)>((:quit, 0), (:tstp, none))
  in_house(() => with_valves(laundry: silent, options: brisk, process => {
    play(reports_from("washer", [1]), until: 1)
    signal_at(process, 50, signal)
    wait(1s)
    expect order_times(:main) == [201]
    expect process.exit_code() == code
  }))
}

test "Ctrl-Z prints nothing and leaves it watching, and Ctrl-\\ stops it" {
  in_house(() => with_valves(options: brisk, process => {
    signal_at(process, 50, :tstp)
    play([(300, "leak sink")], until: 300)
    signal_at(process, 500, :quit)
    expect process.wait_for_exit(1ms) == 0
    expect order_times(:kitchen) == [300]
    expect timeline(process)
      == usual_lines(300, "kitchen", "sink", 1)
        + ["500 stopping, with 0 closures to see through", "500 stopped"]
    expect process.stderr() == ""
  }))
}

// What a terminal or a service manager may send, and whether that asks for a stop.
table Interruption | signal: unix.SignalKind | stops: Bool {
  ctrl_c           | :int                    | true
  ctrl_backslash   | :quit                   | true
  ctrl_z           | :tstp                   | false
  hang_up          | :hup                    | true
  resize           | :winch                  | false
  resume           | :cont                   | false
  terminate        | :term                   | true
}

test "whatever keys are pressed, a run is the same as with a SIGTERM for each that asks for a stop" (
  quirks: [Quirk; 3],  // by valve
  leaks: [(Tenths, Wet); 4],
  keys: [(Tenths, Interruption); 4],
) {
  // Each event has its own millisecond in the tenth, since a tie could go either way in each run.
  messages = List.filled_by(4, at => (100 * leaks[at].0 + at + 1, leaks[at].1.report)).sorted()
  presses =
    List.filled_by(4, at => (100 * keys[at].0 + at + 50, keys[at].1)).sorted_by(((at, _)) => at)
  var signals = List<(Int, unix.SignalKind)>(), stops = List<(Int, unix.SignalKind)>()
  for (at, key) in presses {
    signals.push((at, key.signal))
    if key.stops { stops.push((at, :term)) }
  }

  manners = quirks.map(quirk => quirk.manner())
  expect record_run(manners, "--timeout 1s", messages, signals)
    == record_run(manners, "--timeout 1s", messages, stops)
}
