// Standard output that has no reader, can't be written or is read too slowly.

import exec
import net
import tasks
import server/scenarios { wait }
import ../harness/devices { Manner, Recording, Valves, silent, tell, with_valves }
import ../harness/faults { LateReader }
import ../harness/inputs { Tenths }
import ../harness/story { brisk, order_times, play, signal_at, stop_at_once }
import ../main { in_house }

with scenarios, Valves = Recording.new()

test "valves still close after the output's reader has gone" {
  (main_valve, code) = each((Manner {}, 3), (silent, 1))
  in_house(() => with_valves(main: main_valve, laundry: silent, process => {
    process.close_output()
    tell("leak washer")
    wait(10s)
    expect order_times(:main).first() == 3000
    process.signal(:term)
    expect process.wait_for_exit(1s) == code
  }))
}

test "an alarm is printed even though an earlier line couldn't be" {
  in_house(() => with_valves(main: silent, laundry: silent, process => {
    Stdout.write_unbuffered.answer_next(:failed(:full))
    tell("leak washer")
    wait(10s)
    expect not process.stdout().contains("LEAK")
    expect process.stdout().contains("laundry: ALARM")
  }))
}

test "an alarm is seen even though the output's reader has gone" {
  in_house(() => {
    // A simulated process can't open its standard error as a connection, so this one stands in.
    listener = net.listen("127.0.0.1", 7500)
    :ok(stderr) = Net.connect("127.0.0.1", 7500) else panic("the test is listening")
    :ok(reader) = Net.accept(listener) else panic("the test has connected")
    Exec.standard_stream.answer_next(:ok(stderr.id()))

    with_valves(main: silent, laundry: silent, process => {
      process.close_output()
      tell("leak washer")
      wait(6001ms)
      var written = List<u8>()
      _ = tasks.limit_waits(1ms, () => Net.read(reader, edit written, 1000))
      expect written.utf8_lossy().count("laundry: ALARM") == 1
    })
  })
}

// Sends stray messages, slowly enough that the socket loses none.
fn send_junk(count: Int) {
  socket = net.listen_udp("127.0.0.1", 0) catch _ { panic("a device has no socket") }
  for sent in 0..count {
    expect Udp.send(socket, "127.0.0.1", 7400, "junk") is :sent
    if sent % 100 == 99 { wait(1ms) }
  }
}

test "after a flood that nobody read, the main's CLOSED line is printed, and the exit code is 3" {
  with Stdout = LateReader { away_for: 1s } {
    in_house(() => with_valves(options: brisk, process => {
      send_junk(14_000)
      play([(500, "leak attic")], until: 2000)
      expect process.stdout().contains("more left out")
      code = stop_at_once(process)
      expect (process.stdout().count("unlisted sensor: CLOSED the main valve"), code) == (1, 3)
    }))
  }
}

// Something that happens in a run, and how many lines it prints.
table Incident  | junk: Int | message: Text   | lines: Int {
  trickle       | 20        | ""              | 20
  near_flood    | 9990      | ""              | 9990
  flood         | 10_010    | ""              | 10_010
  branch_leak   | 0         | "leak sink"     | 3
  unlisted_leak | 0         | "leak attic"    | 3
  turn_to_main  | 0         | "leak washer"   | 5
  low_battery   | 0         | "alive tub low" | 0
  full_disk     | 1         | ""              | 1
}

test "the exit code is 3 just when a line is missing, and a slow reader misses none of the main's" (
  incidents: [Incident; 4],
  reader_away: Tenths,
) {
  set_time_limit(120s)
  has_trouble = incidents.has(:low_battery)
  due = 3 + incidents.sum(incident => incident.lines) + if has_trouble { 1 } else { 0 }
  away_for = 150ms * reader_away
  with Stdout = LateReader { away_for } {
    in_house(() => with_valves(laundry: silent, options: "{brisk} --check-sensors 1h", process => {
      for second, incident in incidents {
        play([], until: 1000 * second + 10)
        if incident is :full_disk { Stdout.write_unbuffered.answer_next(:failed(:full)) }
        if not incident.message.is_empty() { tell(incident.message) }
        send_junk(incident.junk)
      }

      signal_at(process, 4000, :term)
      code = process.wait_for_exit(5001ms)
      output = process.stdout()
      printed = output.count("\n") - output.count("more left out")
      expect code == if printed != due { 3 } else if has_trouble { 4 } else { 0 }
      if away_for < 9s and not incidents.has(:full_disk) {
        expect output.count("CLOSED the main valve")
          == incidents.count(incident => incident is :unlisted_leak | :turn_to_main)
      }
    }))
  }
}
