// A leak's closure, from its first order to a confirmation or an alarm.

import net
import tasks
import server/scenarios { wait, write_file }
import ../harness/devices {
  FakeValve, Manner, Recording, Valves, silent, start_supervisor, tell, with_valves,
}
import ../harness/inputs { Quirk, Tenths }
import ../harness/story { brisk, events, order_times, play, stop_at_once, timeline }
import ../main { in_house }

with scenarios, Valves = Recording.new()

test "a leak closes its own branch, and nothing else" {
  in_house(() => with_valves(process => {
    tell("leak washer")
    wait(10s)
    expect events(process) == [
      "laundry: LEAK at washer",
      "laundry: closing the laundry valve (order 1)",
      "laundry: CLOSED the laundry valve (order 1)",
    ]
    expect order_times(:laundry) == [0]
    expect Valves.orders_of(:kitchen).is_empty() and Valves.orders_of(:main).is_empty()
  }))
}

test "a valve that answers late, or only its last try, spares the main" {
  manner = each(Manner { misses: 2 }, Manner { delays: [2900ms] })
  in_house(() => with_valves(laundry: manner, process => {
    tell("leak washer")
    wait(10s)
    expect order_times(:laundry) == [0, 1000, 2000]
    expect Valves.orders_of(:main).is_empty()
    expect process.stdout().count("CLOSED the laundry valve") == 1
  }))
}

test "silence leads to the main, and then to an alarm, and the watch goes on" {
  in_house(() => with_valves(main: silent, laundry: silent, process => {
    tell("leak washer")
    wait(10s)
    expect order_times(:main) == [3000, 4000, 5000]
    expect events(process) == [
      "laundry: LEAK at washer",
      "laundry: closing the laundry valve (order 1)",
      "laundry: no answer, try 2 for the laundry valve (order 1)",
      "laundry: no answer, try 3 for the laundry valve (order 1)",
      "laundry: out of tries, closing the main valve (order 2)",
      "laundry: no answer, try 2 for the main valve (order 2)",
      "laundry: no answer, try 3 for the main valve (order 2)",
      "laundry: ALARM: the main valve (order 2) never answered. SHUT OFF THE WATER BY HAND.",
    ]

    tell("leak washer")
    wait(10s)
    expect process.stdout().count("ALARM") == 2
  }))
}

test "the options set each valve's tries and time, which are three tries of 5 s by default" {
  (options, to_branch, to_main, alarm_after) = each<(Str, List<Int>, List<Int>, Duration)>(
    ("", [0, 5000, 10_000], [15_000, 20_000, 25_000], 30s),
    ("--tries 1", [0], [5000], 10s),
    ("--timeout 100ms", [0, 100, 200], [300, 400, 500], 600ms),
    ("--tries 4 --timeout 250ms", [0, 250, 500, 750], [1000, 1250, 1500, 1750], 2s),
    ("--tries 2 --timeout 1m", [0, 60_000], [120_000, 180_000], 4m),
  )
  in_house(() => with_valves(main: silent, laundry: silent, options: options, process => {
    tell("leak washer")
    wait(alarm_after - 1ms)
    expect not process.stdout().contains("ALARM")
    wait(2ms)
    expect process.stdout().count("ALARM") == 1
    expect order_times(:laundry) == to_branch
    expect order_times(:main) == to_main
  }))
}

// Which valve a leak leads to.

test "a sensor that isn't in the file closes the main" {
  in_house(() => with_valves(process => {
    tell("leak attic")
    wait(1s)
    expect events(process).last() == "unlisted sensor: CLOSED the main valve (order 1)"
  }))
}

// Names that are easy to mix up. A sensor and a valve may have the same one.
table Label | word: Text {
  plain     | "tub"
  capital   | "Tub"
  longer    | "tub-2"
  dotted    | "tub.2_b"
  keyword   | "closed"
  near_main | "Main"
}

// Several valves may be behind one of these.
table Hub | host: Host  | port: net.Port {
  first   | "127.0.0.1" | 7401
  second  | "127.0.0.1" | 7402
  third   | "127.0.0.2" | 7401
}

fn Hub.address(self) -> Text { "{@host}:{@port}" }

fn house_text(main_hub: Hub, hubs: Map<Label, Hub>, valves: Map<Label, Label>) -> Text {
  branches = hubs.map((valve, hub) => {
    sensors =
      valves.keys().filter(sensor => valves[sensor] == valve).map(sensor => "\"{sensor.word}\"")
    """
      \{"valve": "{valve.word}", "address": "{hub.address()}", "sensors": [{sensors.join(",")}]}
      """
  })

  """
    \{"listen": "127.0.0.1:7400", "main": "{main_hub.address()}", "branches": [{branches.join(",")}]}
    """
}

// Takes the orders that have arrived at each hub, without their ids.
fn take_orders(sockets: [net.Socket]) -> List<(Hub, Text)> {
  var orders = List<(Hub, Text)>()
  for hub in Hub.all {
    var datagram = List<u8>()
    while Udp.receive_now(sockets[Int(hub)], edit datagram, 1000) is :ok(_, _) {
      orders.push((hub, "{datagram.utf8_lossy().cut_last(' ').0}"))
      datagram.clear()
    }
  }

  orders
}

test "in any house, a leak's order goes to its own valve and nowhere else" (
  main_hub: Hub,
  hubs: Map<Label, Hub>,      // by valve
  valves: Map<Label, Label>,  // by sensor, which is unlisted if the house has no such valve
  wet: Label,
) {
  expected = if valves.get(wet) is some(valve) and hubs.get(valve) is some(hub) {
    (hub, "close {valve.word}")
  } else {
    (main_hub, "close main")
  }

  in_house(() => {
    write_file("house.json", house_text(main_hub, hubs, valves))
    sockets = Hub.all.map(hub => net.listen_udp(hub.host, hub.port) catch _ {
      panic("a hub's port is taken")
    })

    _ = start_supervisor("--tries 1 --timeout 1s")
    tell("leak {wet.word}")
    wait(900ms)
    expect take_orders(sockets) == [expected]

    // A silent branch leads to the main's own address.
    wait(1s)
    expect take_orders(sockets)
      == if expected.1 == "close main" { [] } else { [(main_hub, "close main")] }
  })
}

// Which replies count.

test "a second answer to an old order doesn't confirm the next one" {
  in_house(() => with_valves(laundry: silent, process => {
    tell("leak washer")
    wait(100ms)
    reply = "closed laundry {Valves.orders_of(:laundry)[0].id}"
    for message in [reply, "leak washer", reply] {
      tell(message)
      wait(100ms)
    }

    wait(10s)
    expect process.stdout().count("CLOSED the laundry valve") == 1
    expect process.stdout().count("ignored a reply") == 1
    expect Valves.orders_of(:main).size == 1
  }))
}

test "an answer from before a restart confirms nothing" {
  in_house(() => with_valves(laundry: silent, first => {
    tell("leak washer")
    wait(100ms)
    first.signal(:kill)
    _ = first.wait_for_exit(1s)

    second = start_supervisor()
    tell("leak washer")
    wait(100ms)
    tell("closed laundry {Valves.orders_of(:laundry)[0].id}")
    wait(10s)
    expect second.stdout().contains("ignored a reply")
    expect second.stdout().contains("CLOSED the main valve")
  }))
}

test "no two runs give their orders the same id" {
  in_house(() => with_valves(laundry: silent, first => {
    var process = first
    for _ in 0..20 {
      tell("leak washer")
      wait(100ms)
      process.signal(:kill)
      _ = process.wait_for_exit(1s)
      process = start_supervisor()
    }

    expect Set.of(Valves.orders_of(:laundry).map(heard => heard.id)).size == 20
  }))
}

// Several closures at once.

test "a stalled valve delays no other, and chattering sensors don't delay the main" {
  in_house(() => with_valves(laundry: silent, process => {
    _ = tasks.all(
      () => for _ in 0..20 {
        tell("leak washer")
        wait(130ms)
      },
      () => for _ in 0..20 {
        tell("leak tub")
        tell([0xff])
        wait(70ms)
      },
      () => {
        wait(500ms)
        tell("leak sink")
      },
    )
    wait(10s)
    expect order_times(:kitchen) == [500]
    expect order_times(:laundry) == [0, 1000, 2000]
    expect order_times(:main) == [3000]
    expect process.stdout().contains("laundry: CLOSED the main valve")
  }))
}

test "closures whose time runs out at the same moment all move on at that moment" {
  in_house(() => with_valves(main: silent, laundry: silent, kitchen: silent, process => {
    for sensor in ["washer", "sink", "attic"] { tell("leak {sensor}") }
    wait(6001ms)
    expect order_times(:laundry) == [0, 1000, 2000]
    expect order_times(:kitchen) == [0, 1000, 2000]
    expect order_times(:main) == [0, 1000, 2000, 3000, 3000, 4000, 4000, 5000, 5000]
    expect process.stdout().count("ALARM") == 3
  }))
}

test "an alarm can follow the main's confirmation of another leak's order" {
  main_valve = Manner { delays: [50ms], asleep_from: 205ms, asleep_for: 1h }
  in_house(() => with_valves(main_valve, silent, silent, brisk, process => {
    play([(0, "leak washer"), (10, "leak sink")], until: 700)
    expect timeline(process).filter(line => line.contains("CLOSED") or line.contains("ALARM")) == [
      "250 laundry: CLOSED the main valve (order 3)",
      "410 kitchen: ALARM: the main valve (order 4) never answered. SHUT OFF THE WATER BY HAND.",
    ]
    expect stop_at_once(process) == 1
  }))
}

test "two leaks keep their own timetables, whatever the valves do and whenever the stop comes" (
  main_valve: Quirk,
  laundry: Quirk,
  kitchen: Quirk,
  gap: Tenths,
  stop_after: Tenths,
  has_checks: Bool,
) {
  options = "--timeout 1s"
    + if has_checks { " --check-valves 100ms --check-sensors 100ms" } else { "" }
  in_house(
    () => with_valves(main_valve.manner(), laundry.manner(), kitchen.manner(), options, process => {
      wait(1ms)  // The stop never comes at the very moment that a sensor falls silent.
      tell("leak washer")
      wait(100ms * gap)
      tell("leak sink")
      wait(100ms * stop_after)
      process.signal(:term)
      code = process.wait_for_exit(7s)

      // With checks, `tub` is silent by now unless the stop came within its 100 ms.
      has_trouble = has_checks and gap + stop_after > 0
      var main_times = List<Int>(), expected_code = 0
      leaks = [(FakeValve.laundry, laundry, 1), (FakeValve.kitchen, kitchen, 1 + 100 * gap)]
      for (valve, quirk, leaked_at) in leaks {
        expect order_times(valve) == quirk.order_times(leaked_at)
        if not quirk.confirms { main_times += main_valve.order_times(leaked_at + 3000) }
        if not quirk.confirms and not main_valve.confirms { expected_code = 1 }

        endings = [
          ("CLOSED the {valve.name} valve", quirk.confirms),
          ("CLOSED the main valve", not quirk.confirms and main_valve.confirms),
          ("ALARM", not quirk.confirms and not main_valve.confirms),
        ]
        for (ending, is_due) in endings {
          expect process.stdout().count("{valve.name}: {ending}") == if is_due { 1 } else { 0 }
        }
      }

      expect order_times(:main) == main_times.sorted()
      expect code == if has_trouble and expected_code == 0 { 4 } else { expected_code }
    })
  )
}
