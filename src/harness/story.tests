// The steps of a story about one run of the command, and ways to read what the run did. An Int that
// stands for a time is in milliseconds from the command's start.

import time
import unix
import server/scenarios { HostProcess, wait }
import ./devices { FakeValve, Manner, Recording, Valves, tell, with_valves }
import ../main { in_house }

pub const brisk = "--timeout 100ms --tries 2"

// Sends each message at its time, and returns at `until`.
pub fn play(messages: [(Int, Text)], until: Int) {
  start = Valves.start()
  for (at, message) in messages {
    wait(start + 1ms * at - Clock.monotonic())
    tell(message)
  }

  wait(start + 1ms * until - Clock.monotonic())
}

pub fn reports_from(sensor: Str, times: [Int]) -> List<(Int, Text)> {
  times.map(at => (at, "leak {sensor}"))
}

pub fn signal_at(process: HostProcess, at: Int, signal: unix.SignalKind) {
  play([], until: at)
  process.signal(signal)
}

pub fn stop_at_once(process: HostProcess) -> Int? {
  process.signal(:term)
  process.wait_for_exit(1ms)
}

pub fn order_times(valve: FakeValve) -> List<Int> {
  Valves.orders_of(valve).map(heard => (heard.at - Valves.start()).ms())
}

// When each valve got its checks.
pub fn check_times() -> List<List<Int>> {
  FakeValve.all.map(valve => Valves.checks_of(valve).map(heard => (heard.at - Valves.start()).ms()))
}

// What was printed after the first line, without the times and the random part of the orders' ids.
pub fn events(process: HostProcess) -> List<Text> {
  process.stdout().lines()[1..].map(line => {
    event = line.cut(' ').1 else panic("a line begins with the time")
    (start, some(id)) = event.cut_text("(order ") else return "{event}"
    "{start}(order {id.cut('-').1 else panic("an id has two parts")}"
  })
}

// The events, each after its time. The simulated clock moves in whole milliseconds, and makes up
// the digits after those.
pub fn timeline(process: HostProcess) -> List<Text> {
  times = process.stdout().lines().map(line => {
    time.parse(line.cut(' ').0) else panic("a line begins with the time")
  })

  lines = events(process)
  List.filled_by(lines.size, at => "{times[at + 1].ms() - times[0].ms()} {lines[at]}")
}

pub fn time_of(line: Str) -> Int {
  line.cut(' ').0.to_int() else panic("a line begins with its time")
}

pub fn troubles(process: HostProcess) -> List<Text> {
  timeline(process).filter(line => line.contains(" TROUBLE: ") or line.contains(" OK: "))
}

// The timeline of a closure whose first valve confirms at once.
pub fn usual_lines(at: Int, zone: Str, sensor: Str, number: Int) -> List<Text> {
  valve = if zone == "unlisted sensor" { "main" } else { zone }
  [
    "{at} {zone}: LEAK at {sensor}",
    "{at} {zone}: closing the {valve} valve (order {number})",
    "{at} {zone}: CLOSED the {valve} valve (order {number})",
  ]
}

// What a run did. Each order is its time, its valve and its number.
pub data Run { orders: List<Text>, lines: List<Text>, exit_code: Int? }

// Plays a whole run, with a manner for each valve. The messages go on after a stop.
pub fn record_run(
  manners: [Manner],
  options: Str,
  messages: [(Int, Text)],
  signals: [(Int, unix.SignalKind)],
) -> Run {
  var run: Run? = none
  with Valves = Recording.new() {
    in_house(() => with_valves(manners[0], manners[1], manners[2], options, process => {
      var now = 0
      for (at, signal) in signals {
        play(messages.filter(message => now <= message.0 < at), until: at)
        process.signal(signal)
        now = at
      }

      play(messages.filter(message => message.0 >= now), until: 60_000)
      orders = FakeValve.all.flat_map(valve => Valves.orders_of(valve)).map(heard => {
        number = heard.id.cut('-').1 else panic("an id has two parts")
        "{(heard.at - Valves.start()).ms()} {heard.valve.name} {number}"
      })

      run = Run { orders, lines: timeline(process), exit_code: process.exit_code() }
    }))
  }

  run else panic("the story was played")
}
