// Plays a house's sensors and valves for the real main, on a simulated network and clock.

import net
import sim
import tasks
import server/scenarios { HostProcess, start_command, wait }

pub const house_json = """
  \{
    "listen": "127.0.0.1:7400",
    "main": "127.0.0.1:7401",
    "branches": [
      \{"valve": "laundry", "address": "127.0.0.1:7402", "sensors": ["washer", "tub"]},
      \{"valve": "kitchen", "address": "127.0.0.1:7403", "sensors": ["sink"]}
    ]
  }
  """

const quick = "--timeout 1s"

pub table FakeValve | port: net.Port {
  main              | 7401
  laundry           | 7402
  kitchen           | 7403
}

// The house doesn't list the last two.
pub type FakeSensor = washer | tub | sink | attic | cellar

// What a closure's lines begin with, by the sensor that its LEAK line shows.
pub table zone_of(sensor: Str) -> Text {
  "washer" or "tub" => "laundry"
  "sink"            => "kitchen"
  else              => "unlisted sensor"
}

// A valve ignores an order's or a check's first `misses` tries, and answers later ones once for
// each delay.
pub data Manner {
  misses: Int = 0,
  delays: List<Duration> = [0s],
  retry_delays: List<Duration>? = none,  // in place of `delays`, after the first try
  asleep_from: Duration = 0s,            // from the command's start
  asleep_for: Duration = 0s,
  swaps_answers: Bool = false,  // `closed` to a check, and `ready` to an order
  ignores_checks: Bool = false,
}

pub const prompt = Manner {}
pub const silent = Manner { delays: [] }

pub data Heard { valve: FakeValve, is_check: Bool, id: Text, at: MonotonicTime }

pub type Recording { messages: List<Heard> = [], started: MonotonicTime? = none }

pub shared port Valves = Recording { note_start, start, record, orders_of, checks_of }

pub fn Recording.new() -> Recording { Recording {} }

pub fn Recording.note_start(edit self, now: MonotonicTime) { @started = now }

pub fn Recording.start(self) -> MonotonicTime { @started else panic("the command hasn't started") }

pub fn Recording.record(edit self, take heard: Heard) { @messages.push(heard) }

pub fn Recording.orders_of(self, valve: FakeValve) -> List<Heard> {
  @messages.filter(heard => heard.valve == valve and not heard.is_check)
}

pub fn Recording.checks_of(self, valve: FakeValve) -> List<Heard> {
  @messages.filter(heard => heard.valve == valve and heard.is_check)
}

// Sends the supervisor a message, as a device would.
pub fn tell(message: [u8]) {
  socket = net.listen_udp("127.0.0.1", 0) catch _ { panic("a device has no socket") }
  expect Udp.send(socket, "127.0.0.1", 7400, message) is :sent
}

// Starts the command, and runs the story while the valves behave as they're told.
pub fn with_valves(
  main: Manner = prompt,
  laundry: Manner = prompt,
  kitchen: Manner = prompt,
  options: Str = quick,
  story: fn(HostProcess),
) {
  sim.set_max_delay(0ms)
  valves = [(FakeValve.main, main), (FakeValve.laundry, laundry), (FakeValve.kitchen, kitchen)]
  tasks.cancel_when(
    () => story(start_supervisor(options)),
    () => {
      tasks.each_index(valves.size, index => play_valve(valves[index].0, valves[index].1))
    },
  )
}

pub fn start_supervisor(options: Str = quick) -> HostProcess {
  earlier = times_listened()
  process = start_command("house.json {options}")
  Valves.note_start(Clock.monotonic())

  // These turns take no time, so under with_valves a story begins at 0 ms, with the command ready.
  for _ in 0..100 { _ = tasks.sleep(0s) }

  // Elsewhere, each of the command's calls takes a little time.
  while times_listened() == earlier {
    expect Clock.monotonic() < Valves.start() + 1s
    wait(1ms)
  }

  process
}

// This doesn't go by the command's first line, since its output may be stuck.
fn times_listened() -> Int { Udp.listen.calls.count(call => call.args.port == 7400) }

fn play_valve(valve: FakeValve, manner: Manner) {
  socket = net.listen_udp("127.0.0.1", valve.port) catch _ { panic("a valve's port is taken") }
  tasks.workers<Heard>(
    () => next_message(valve, socket),
    heard => {
      Valves.record(heard)
      of_its_kind = if heard.is_check { Valves.checks_of(valve) } else { Valves.orders_of(valve) }
      tries = of_its_kind.count(other => other.id == heard.id)
      if tries <= manner.misses or (heard.is_check and manner.ignores_checks) { return }
      if 0s <= heard.at - Valves.start() - manner.asleep_from < manner.asleep_for { return }

      delays = if tries > 1 and manner.retry_delays is some(own) { own } else { manner.delays }
      word = if heard.is_check != manner.swaps_answers { "ready" } else { "closed" }
      tasks.each_index(delays.size, index => {
        if tasks.sleep(delays[index]) is :woke { tell("{word} {valve.name} {heard.id}\n") }
      })
    },
  )
}

fn next_message(valve: FakeValve, socket: net.Socket) -> tasks.Next<Heard> {
  var datagram = List<u8>()
  if Udp.receive(socket, edit datagram, 1000) is not :ok(_, _) { return :done }
  text = datagram.utf8_lossy()
  is_check = text.starts_with("check ")
  id = text.strip_prefix("{if is_check { "check" } else { "close" }} {valve.name} ")
    else panic("a valve got another's message")
  :ok(Heard { valve, is_check, id: id.trim(), at: Clock.monotonic() })
}
