// The event loop. It owns the Supervisor, and waits only for the next event. Anything that could
// stall, such as sending an order, runs in another task.

import net
import queue
import tasks
import ./house { House }
import ./protocol { Order }
import ./report
import ./supervisor { Decision, Policy, Supervisor, Zone }

// No UDP datagram is larger.
const max_datagram_size = 65_535

// This is about what a socket's buffer holds. Without a bound, a flood would hold up the deadlines.
const max_datagrams_per_round = 4096

type Watcher { house: read House, supervisor: Supervisor, unsent: List<Order> = [] }

pub fn run(house: House, socket: net.Socket, policy: Policy) {
  supervisor = Supervisor(policy, run: u64(Random.below(Int.max_value())))
  var watcher = Watcher { house, supervisor }
  queue.Queue<Order>.new(64).feed_workers(
    max_tasks: tasks.unlimited,
    start_sending => loop {
      watcher.run_round(socket)
      for order in replace(edit watcher.unsent, []) {
        if not start_sending(order) { panic("nothing cancels the event loop") }
      }
    },
    order => send(house, socket, order, policy.timeout),
  )
}

// An order that can't be sent uses up a try like one that's lost, so it too leads to the main.
fn send(house: House, socket: net.Socket, order: Order, timeout: Duration) {
  address = house.address_of(order.valve)
  outcome =
    tasks.limit_waits(timeout, () => Udp.send(socket, address.host, address.port, order.message()))
  if outcome is not :sent { report.send_failed(order) }
}

// Waits for something to happen, and handles all that has. Replies come before deadlines, so that a
// valve isn't blamed when it's this program that was slow.
fn Watcher.run_round(edit self, socket: net.Socket) {
  var datagram = List<u8>()
  time_left = @supervisor.next_deadline() - Clock.monotonic()
  received =
    tasks.limit_waits(time_left, () => Udp.receive(socket, edit datagram, max_datagram_size))
  if received is :ok(_, _) { @handle_datagram(datagram) }

  @handle_waiting_datagrams(socket)
  @check_deadlines()
}

fn Watcher.handle_waiting_datagrams(edit self, socket: net.Socket) {
  for _ in 0..max_datagrams_per_round {
    var datagram = List<u8>()
    if Udp.receive_now(socket, edit datagram, max_datagram_size) is not :ok(_, _) { return }
    @handle_datagram(datagram)
  }
}

fn Watcher.handle_datagram(edit self, datagram: [u8]) {
  message = protocol.parse(datagram) else return report.unreadable_message()
  match message {
    :leak(sensor) => {
      zone = @house.zone_of(sensor)
      decision = @supervisor.report_leak(zone, Clock.monotonic())
      if decision is :start(_) { report.leak(zone, sensor) }
      @carry_out(zone, decision)
    }
    :closed(order) => match @supervisor.confirm(order) {
      some(zone) => report.confirmation(zone, order)
      none => report.stale_reply(order)
    }
  }
}

fn Watcher.check_deadlines(edit self) {
  now = Clock.monotonic()
  for zone in @supervisor.pending_zones() {
    if @supervisor.check_deadline(zone, now) is some(decision) { @carry_out(zone, decision) }
  }
}

fn Watcher.carry_out(edit self, zone: Zone, decision: Decision) {
  if decision.order_to_send() is some(order) { @unsent.push(order) }
  report.decision(zone, decision)
}
