// Closures on a network that fails or hangs, and on a slow machine.

import net
import server/scenarios { wait, write_file }
import ../harness/devices {
  Manner, Recording, Valves, house_json, silent, start_supervisor, tell, with_valves,
}
import ../harness/faults { SlowHost, StalledLink }
import ../harness/inputs { Lag, Tenths }
import ../harness/story { order_times }
import ../main { in_house }

with scenarios, Valves = Recording.new()

test "a socket that fails raises an alarm, and pending closures still reach the main" {
  in_house(() => {
    process = start_supervisor()
    tell("leak washer")
    wait(100ms)
    Udp.receive.answer_next(:closed)
    expect process.wait_for_exit(10s) == 1
    expect process.stdout().contains("ALARM: the socket failed")
    expect process.stdout().contains("try 3 for the main valve")
  })
}

test "a socket that keeps failing is tried again at each deadline, and the stop still ends" {
  in_house(() => {
    process = start_supervisor()
    tell("leak washer")
    wait(100ms)
    for _ in 1..=5 { Udp.receive.answer_next(:closed) }
    for second in 1..=5 {
      wait(1s)
      expect process.stdout().count("ALARM: the socket failed") == second
    }

    expect process.wait_for_exit(1s) == 1
    expect process.stdout().contains("ALARM: the main valve")
  })
}

test "an order that can't be sent is reported, and uses up a try" {
  in_house(() => with_valves(laundry: silent, process => {
    tell("leak washer")
    wait(100ms)
    Udp.send.answer_next(each(:refused, :closed, :malformed))
    wait(10s)
    expect process.stdout().count("couldn't send to the laundry valve") == 1
    expect order_times(:laundry) == [0, 2000]
    expect order_times(:main) == [3000]
  }))
}

test "an order that hangs as it's sent delays no other" with Udp = StalledLink {} {
  in_house(() => with_valves(process => {
    tell("leak washer")
    tell("leak sink")
    wait(10s)
    expect order_times(:kitchen) == [0]
    expect order_times(:main) == [3000]
    expect process.stdout().count("couldn't send to the laundry valve") == 3
  }))
}

test "more hanging orders than the queue holds delay no other" with Udp = StalledLink {} {
  stalled = List.filled_by(200, number => "stalled{number}")
  branches = stalled.map(name => {
    "\{\"valve\": \"{name}\", \"address\": \"127.0.0.1:7402\", \"sensors\": [\"{name}\"]},"
  })

  in_house(() => {
    write_file(
      "house.json",
      house_json.replace(`"branches": [`, `"branches": [` + branches.join("")),
    )
    with_valves(_ => {
      for sensor in stalled {
        tell("leak {sensor}")
        wait(1ms)
      }

      tell("leak sink")
      wait(10ms)
      expect order_times(:kitchen) == [200]
    })
  })
}

test "a valve has its whole timeout, even if its order left late" {
  with Udp = each(SlowHost { per_order: 900ms }, SlowHost { per_noise: 1s }) {
    in_house(
      () => with_valves(
        laundry: Manner { delays: [500ms] },
        options: "--tries 1 --timeout 1s",
        process => {
          tell("leak washer")
          tell("noise")
          wait(10s)
          expect Valves.orders_of(:main).is_empty()
          expect process.stdout().contains("CLOSED the laundry valve")
        },
      )
    )
  }
}

test "however slow the machine is, a timeout passes between each order and the next step" (
  lag: Lag,
  busy: Tenths,
  noise_after: Tenths,
) {
  with Udp = SlowHost { per_order: 100ms * lag, per_noise: 100ms * busy } {
    in_house(() => with_valves(main: silent, laundry: silent, process => {
      tell("leak washer")
      tell("noise")
      wait(50ms * noise_after)
      for _ in 0..2 { tell("noise") }
      process.signal(:term)
      expect process.wait_for_exit(1m) == 1

      orders = Valves.orders_of(:laundry) + Valves.orders_of(:main)

      // A send that takes longer than the timeout is given up, and reported.
      given_up = process.stdout().count("couldn't send")
      expect orders.size + given_up == 6
      if lag + 3 * busy < 10 { expect given_up == 0 }

      steps = orders.map(heard => heard.at) + [Clock.monotonic()]
      for at in 1..steps.size { expect steps[at] - steps[at - 1] >= 1s }
    }))
  }
}

test "a reply that came in time counts, even if the program was frozen until after the deadline" {
  with Udp = SlowHost { per_empty: 2s } {
    in_house(
      () => with_valves(
        laundry: Manner { delays: [500ms] },
        options: "--tries 1 --timeout 1s",
        process => {
          tell("leak washer")
          wait(2100ms)
          tell("leak washer")
          wait(20s)
          expect Valves.orders_of(:main).is_empty()
          expect process.stdout().contains("CLOSED the laundry valve")
        },
      )
    )
  }
}
