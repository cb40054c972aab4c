// Finding dead devices. What a stop does to the checks is in stops.tests.

import net
import tasks
import server/scenarios { wait }
import ../harness/devices {
  FakeSensor, FakeValve, Manner, Recording, Valves, silent, tell, with_valves,
}
import ../harness/faults { SlowHost, StalledLink }
import ../harness/inputs { Call, Lag, Quirk, Tenths }
import ../harness/story {
  brisk, check_times, events, order_times, play, record_run, stop_at_once, timeline, troubles,
  usual_lines,
}
import ../main { in_house }

with scenarios, Valves = Recording.new()

// --check-sensors

test "a silent sensor is reported once, until its next `alive` or well-formed leak report" {
  in_house(() => with_valves(options: "--check-sensors 1s", process => {
    play(
      [
        (300, "alive washer"),
        (600, "leak sink"),
        (700, "leak tub now"),
        (800, "alive tub flat"),
        (5000, "alive tub"),
        (5100, "leak washer"),
        (5200, "alive sink"),
      ],
      until: 5900,
    )
    expect troubles(process) == [
      "1000 TROUBLE: sensor tub is silent",
      "1300 TROUBLE: sensor washer is silent",
      "1600 TROUBLE: sensor sink is silent",
      "5000 OK: sensor tub is heard again",
      "5100 OK: sensor washer is heard again",
      "5200 OK: sensor sink is heard again",
    ]
    expect process.stdout().contains("CLOSED the laundry valve")
  }))
}

test "a low battery, a misspelled name and a silence each print one line as they begin and end" {
  in_house(() => with_valves(options: "{brisk} --check-sensors 500ms", process => {
    play(
      [
        (200, "alive washer"),
        (300, "alive sink low"),
        (400, "alive wahser"),
        (450, "alive wahser low"),
        (600, "alive washer"),
        (650, "alive tub flat"),
        (700, "alive sink low"),
        (800, "leak tub"),
        (900, "alive sink"),
        (1000, "alive washer"),
      ],
      until: 1100,
    )
    expect timeline(process) == [
      "300 TROUBLE: sensor sink has a low battery",
      "400 TROUBLE: sensor wahser isn't in the file",
      "500 TROUBLE: sensor tub is silent",
      "650 ignored a message that couldn't be read",
      "800 OK: sensor tub is heard again",
      "800 laundry: LEAK at tub",
      "800 laundry: closing the laundry valve (order 1)",
      "800 laundry: CLOSED the laundry valve (order 1)",
      "900 OK: sensor sink has a good battery",
    ]
    expect check_times() == [[], [], []]
    expect stop_at_once(process) == 4
  }))
}

test "sensors that keep in touch are never called silent, however long the program freezes" (
  freeze: Tenths,
) {
  with Udp = SlowHost { per_empty: 100ms * freeze } {
    in_house(() => with_valves(options: "--check-sensors 1s", process => {
      for _ in 0..20 {
        for sensor in ["washer", "tub", "sink"] { tell("alive {sensor}") }
        wait(990ms)
      }

      expect events(process).is_empty()
    }))
  }
}

test "whatever sensors send, the troubles are those of a model that looks at every tenth of a second" (
  script: [List<(FakeSensor, Call)>; 12],
) {
  var messages = List<(Int, Text)>(), expected = List<Text>(), standing = Set<Text>()
  var last_heard = Map.of_pairs([(FakeSensor.washer, 0), (FakeSensor.tub, 0), (FakeSensor.sink, 0)])
  for tenth, calls in script {
    now = 100 * tenth + 50
    for (sensor, call) in calls.first_items(2) {
      messages.push((now, "{call.first} {sensor.name}{call.last}"))
      name = "sensor {sensor.name}"
      if not last_heard.has(sensor) {
        if call is :alive | :low and standing.add(name) {
          expected.push("{now} TROUBLE: {name} isn't in the file")
        }
      } else if call is :alive | :low | :leak {
        last_heard[sensor] = now
        if standing.swap_remove("{name} silent") {
          expected.push("{now} OK: {name} is heard again")
        }

        if call is :low and standing.add("{name} low") {
          expected.push("{now} TROUBLE: {name} has a low battery")
        }

        if call is :alive and standing.swap_remove("{name} low") {
          expected.push("{now} OK: {name} has a good battery")
        }
      }
    }

    for sensor, heard in last_heard {
      if heard + 230 < now + 100 and standing.add("sensor {sensor.name} silent") {
        expected.push("{heard + 230} TROUBLE: sensor {sensor.name} is silent")
      }
    }
  }

  in_house(() => with_valves(options: "--check-sensors 230ms", process => {
    play(messages, until: 1250)
    expect stop_at_once(process) == if standing.is_empty() { 0 } else { 4 }
    expect troubles(process).sorted() == expected.sorted()
  }))
}

// --check-valves

test "a valve that doesn't answer its check is in trouble until it answers a later one" {
  in_house(
    () => with_valves(
      laundry: Manner { asleep_for: 900ms },
      options: "{brisk} --check-valves 300ms",
      process => {
        play([], until: 1100)
        expect check_times() == [[0, 300, 600, 900], [0, 100, 500, 600, 1000], [0, 300, 600, 900]]
        ids = Valves.checks_of(:laundry).map(heard => heard.id)
        expect ids[0] == ids[1] and ids[2] == ids[3]
        expect Set.of(
          FakeValve.all.flat_map(valve => Valves.checks_of(valve)).map(heard => heard.id)
        ).size == 11
        expect timeline(process) == [
          "200 TROUBLE: the laundry valve doesn't answer",
          "1000 OK: the laundry valve answers again",
        ]
        expect FakeValve.all.all(valve => Valves.orders_of(valve).is_empty())
        expect stop_at_once(process) == 0
      },
    )
  )
}

test "`closed` answers no check, and `ready` confirms no order" {
  in_house(
    () => with_valves(
      laundry: Manner { swaps_answers: true },
      options: "{brisk} --check-valves 10s",
      process => {
        play([(300, "leak washer")], until: 600)
        expect order_times(:laundry) == [300, 400]
        expect order_times(:main) == [500]
        expect Valves.orders_of(:laundry)[0].id != Valves.checks_of(:laundry)[0].id
        expect troubles(process) == ["200 TROUBLE: the laundry valve doesn't answer"]
        expect process.stdout().count("ignored") == 2  // These are the two `closed`.
        expect process.stdout().contains("CLOSED the main valve")
        expect stop_at_once(process) == 4
      },
    )
  )
}

test "confirming an order doesn't end a valve's trouble" {
  options = "{brisk} --check-valves 10s"
  in_house(
    () => with_valves(laundry: Manner { ignores_checks: true }, options: options, process => {
      play([(300, "leak washer")], until: 500)
      expect timeline(process)
        == ["200 TROUBLE: the laundry valve doesn't answer"]
          + usual_lines(300, "laundry", "washer", 1)
      expect stop_at_once(process) == 4
    })
  )
}

test "each valve's checks keep their own timetable, whatever the valves do and whatever leaks" (
  quirks: [Quirk; 3],  // by valve
  rest: Tenths,
  leak_after: Tenths,
) {
  interval = 100 * (rest + 1)
  options = "--timeout 1s --check-valves {interval}ms"
  in_house(
    () => with_valves(
      quirks[0].manner(),
      quirks[1].manner(),
      quirks[2].manner(),
      options,
      process => {
        play([(100 * leak_after + 10, "leak washer")], until: 12_050)
        process.signal(:term)
        expect process.wait_for_exit(7s) is not none

        var lines = List<Text>()
        for valve in FakeValve.all {
          quirk = quirks[Int(valve)]
          length = if quirk.confirms and quirk.delay is some(delay) {
            1000 * quirk.misses + delay.ms()
          } else {
            3000
          }

          var times = List<Int>(), began = 0
          while began < 12_050 {
            times += quirk.order_times(began)
            began += length + interval
          }

          expect check_times()[Int(valve)] == times.filter(at => at < 12_050)
          if not quirk.confirms {
            lines.push("3000 TROUBLE: the {valve.name} valve doesn't answer")
          }
        }

        expect troubles(process).sorted() == lines.sorted()
      },
    )
  )
}

test "a check that can't be sent uses up a try, and prints nothing" {
  in_house(() => with_valves(options: "{brisk} --check-valves 1s", process => {
    play([], until: 500)
    failure = each<Udp.send>(:refused, :closed, :malformed)
    for _ in 0..6 { Udp.send.answer_next(failure) }
    play([], until: 2500)
    expect check_times() == [[0, 2200], [0, 2200], [0, 2200]]
    expect timeline(process).map(line => "{line.cut(':').0}")
      == List<Text>.filled(3, "1200 TROUBLE") + List<Text>.filled(3, "2200 OK")
  }))
}

test "a check that hangs as it's sent delays no order and no other check"
    with Udp = StalledLink {} {
  in_house(() => with_valves(options: "--timeout 1s --check-valves 1500ms", process => {
    play([(500, "leak sink")], until: 3100)
    expect order_times(:kitchen) == [500]
    expect check_times() == [[0, 1500, 3000], [], [0, 1500, 3000]]
    expect troubles(process) == ["3000 TROUBLE: the laundry valve doesn't answer"]
  }))
}

test "valves that answer in time are never in trouble, however slow the machine is" (
  lag: Lag,
  freeze: Tenths,
) {
  manner = Manner { delays: [990ms] }
  options = "--timeout 1s --tries 1 --check-valves 100ms"
  with Udp = each(SlowHost { per_check: 100ms * lag }, SlowHost { per_empty: 100ms * freeze }) {
    in_house(() => with_valves(manner, manner, manner, options, process => {
      wait(10s + 500ms * freeze)
      expect events(process).is_empty()
      expect check_times().all(times => times.size >= 2)
    }))
  }
}

// Both kinds at once.

test "the longest TIME never comes round" {
  longest = "300000000h"
  in_house(
    () => with_valves(options: "--check-valves {longest} --check-sensors {longest}", process => {
      play([(100, "alive tub")], until: 60_000)
      expect check_times() == [[0], [0], [0]] and events(process).is_empty()
      expect stop_at_once(process) == 0
    })
  )
}

test "in any order of tasks, a leak is seen through while every device is being checked" {
  options = "--timeout 1s --check-valves 100ms --check-sensors 100ms"
  in_house(() => with_valves(laundry: silent, options: options, process => {
    play([], until: 100)
    simulate(only: [], () => {
      _ = tasks.map(
        ["alive attic", "leak washer", "alive tub low", "leak sink"],
        text => tell(text),
      )
      wait(100ms)
      process.signal(:term)
      expect process.wait_for_exit(1m) == 4
    })

    expect Valves.orders_of(:laundry).size == 3
    expect process.stdout().count("laundry: CLOSED the main valve") == 1
    expect process.stdout().count("kitchen: CLOSED the kitchen valve") == 1
    during_stop = process.stdout().cut_text("stopping").1 else panic("it has stopped")
    expect not during_stop.contains("TROUBLE") and not during_stop.contains("OK")
  }))
}

test "a valve that dies after a sensor's `alive` is still found" {
  options = "{brisk} --check-valves 300ms --check-sensors 1h"
  dying = Manner { asleep_from: 150ms, asleep_for: 1h }
  in_house(() => with_valves(laundry: dying, options: options, process => {
    play([(50, "alive washer")], until: 900)
    expect timeline(process) == ["500 TROUBLE: the laundry valve doesn't answer"]
    expect stop_at_once(process) == 4
  }))
}

// What may arrive from a valve or a stranger, besides the answers that are awaited.
table Stray     | message: Text {
  old_closed    | "closed laundry 7-1"
  old_ready     | "ready laundry 7-1"
  unknown_ready | "ready garage 7-1"
  garbled_ready | "ready main"
  junk          | "junk"
}

test "whatever messages come first, each device that then dies is found on time" (
  calls: [(FakeSensor, Call); 4],
  strays: [Stray; 2],
  dies_after: [Tenths; 3],  // by valve
) {
  // Each valve answers at once until it dies, so its checks begin at multiples of 300 ms.
  deaths = dies_after.map(tenths => 100 * tenths + 150)
  var expected = FakeValve.all.map(valve => {
    "{deaths[Int(valve)].round_up(300) + 200} TROUBLE: the {valve.name} valve doesn't answer"
  })

  var messages = List<(Int, Text)>()
  var last_heard = Map.of_pairs([(FakeSensor.washer, 0), (FakeSensor.tub, 0), (FakeSensor.sink, 0)])
  for index, (sensor, call) in calls {
    at = 10 * index + 10
    messages.push((at, "{call.first} {sensor.name}{call.last}"))
    if last_heard.has(sensor) and call is :alive | :low | :leak { last_heard[sensor] = at }
  }

  for stray in strays { messages.push((50, stray.message)) }
  for sensor, at in last_heard {
    expected.push("{at + 5000} TROUBLE: sensor {sensor.name} is silent")
  }

  manners = deaths.map(at => Manner { asleep_from: 1ms * at, asleep_for: 1h })
  run = record_run(manners, "{brisk} --check-valves 300ms --check-sensors 5s", messages, [
    (8000, :term),
  ])
  found = run.lines.filter(line => line.ends_with("doesn't answer") or line.ends_with("is silent"))
  expect found.sorted() == expected.sorted()
  expect run.exit_code == 4
}

// The exit code.

test "a trouble that stands at the end gives exit code 4, unless 1 or 3 applies" {
  (messages, is_output_lost, code) = each<(List<Text>, Bool, Int)>(
    ([], false, 4),
    (["alive washer", "alive tub", "alive sink"], false, 0),
    ([], true, 3),
    (["leak attic"], false, 1),
    (["leak attic"], true, 1),
  )
  in_house(() => with_valves(main: silent, options: "--check-sensors 1m", process => {
    if is_output_lost { process.close_output() }
    wait(61s)
    for message in messages { tell(message) }
    wait(30s)
    expect stop_at_once(process) == code
  }))
}

test "a stop while a valve is in trouble gives exit code 4" {
  in_house(
    () => with_valves(
      laundry: Manner { asleep_for: 900ms },
      options: "{brisk} --check-valves 300ms",
      process => {
        play([], until: 800)
        expect stop_at_once(process) == 4
      },
    )
  )
}
