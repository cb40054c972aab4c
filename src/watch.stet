// The event loop. It owns the Supervisor, and waits only for the next event. Anything that could
// stall, such as sending an order, runs in another task.

import net
import queue
import sockets { SignalQueue }
import tasks
import ./house { House }
import ./output { Output }
import ./protocol { Order }
import ./report
import ./supervisor { Decision, Policy, Supervisor, Zone }

// No UDP datagram is larger.
const max_datagram_size = 65_535

// This is about what a socket's buffer holds. Without a bound, a flood would hold up the deadlines.
const max_datagrams_per_round = 4096

pub type Outcome = no_alarm | alarm_raised

type Watcher {
  house: read House,
  supervisor: Supervisor,
  unsent: List<Order> = [],
  outcome: Outcome = :no_alarm,
}

// The main has stayed silent, or the socket has failed, during the current call.
spec fn has_raised_alarm() -> Bool {
  Supervisor.check_deadline returned some(:alarm(_)) or Udp.receive returned :closed | :malformed
}

// An alarm reaches both the outcome and the output, and nothing else changes the outcome.
spec fn Watcher.has_noted_alarms(self, earlier: Watcher) -> Bool {
  (@outcome is :alarm_raised) == (earlier.outcome is :alarm_raised or has_raised_alarm())
    and (not has_raised_alarm() or Output.add(urgency: :alarm) called)
}

// Runs until a signal has asked it to stop and every closure has ended. A signal is just another
// event, and cancels nothing.
pub fn run(house: House, socket: net.Socket, signals: SignalQueue, policy: Policy) -> Outcome {
  claim (result is :alarm_raised) == has_raised_alarm()
  claim never uses Udp.send except [send]
  claim never uses Supervisor.report_leak except [Watcher.handle_datagram]
  claim never uses Supervisor.confirm except [Watcher.handle_datagram]
  claim never uses Supervisor.check_deadline except [Watcher.check_deadlines]

  supervisor = Supervisor(policy, run: u64(Random.below(Int.max_value())))
  var watcher = Watcher { house, supervisor }
  report.started(house.listen_host, house.listen_port.number())
  queue.Queue<Order>.new(64).feed_workers(
    max_tasks: tasks.unlimited,
    start_sending => watcher.run_until_stopped(socket, signals, start_sending),
    order => {
      claim send(order: order) called

      send(house, socket, order, policy.timeout)
    },
  ) catch _ {
    panic("a task that sends an order neither panics nor is canceled")
  }

  report.stopped()
  watcher.outcome
}

// An order that can't be sent uses up a try like one that's lost, so it too leads to the main.
fn send(house: House, socket: net.Socket, order: Order, timeout: Duration) {
  claim Udp.send.calls.size == 1
  claim before Udp.send(_, host, port, bytes) {
    house.addresses.get(order.valve) is some(own)
      and host == own.host
      and port == own.port
      and bytes == order.message()
  }

  address = house.address_of(order.valve)
  outcome =
    tasks.limit_waits(timeout, () => Udp.send(socket, address.host, address.port, order.message()))
  if outcome is not :sent { report.send_failed(order) }
}

fn Watcher.run_until_stopped(
  edit self,
  socket: net.Socket,
  signals: SignalQueue,
  start_sending: fn(take Order) -> Bool,
) {
  proved require @unsent.is_empty()

  claim @supervisor.may_exit()
  claim @has_noted_alarms(old self)

  // Nothing begins a stop but a signal, or a socket that has failed.
  claim before Supervisor.request_stop(_) {
    SignalQueue.next returned some(_) or Udp.receive returned :closed | :malformed
  }

  // Once it may exit, it waits for nothing more.
  claim before Watcher.handle_next_event(watcher, _, _) { not watcher.supervisor.may_exit() }

  // Every wait for an event is part of a whole round, and one supervisor sees them all.
  claim never uses Watcher.handle_next_event except [Watcher.run_round]
  claim never uses Supervisor.new

  while not @supervisor.may_exit() { @run_round(socket, signals, start_sending) }
}

// Waits for an event, and then does all that's due.
fn Watcher.run_round(
  edit self,
  socket: net.Socket,
  signals: SignalQueue,
  start_sending: fn(take Order) -> Bool,
) {
  proved require @unsent.is_empty()

  // Every round checks the deadlines against the clock, once it has read the waiting replies.
  claim Watcher.check_deadlines called
  claim before Watcher.check_deadlines(_, now) {
    last Clock.monotonic returned now and Watcher.handle_waiting_datagrams returned _
  }

  // The orders that are handed over to be sent are just those that this round decided on.
  claim every order: Order { not was_decided(order) or hand_over(order) called }
  claim before hand_over(order, _) { was_decided(order) }
  claim @unsent.is_empty()
  claim @has_noted_alarms(old self)

  @handle_next_event(socket, signals)

  // Replies come before deadlines, so that a valve isn't blamed when this program was slow.
  @handle_waiting_datagrams(socket)
  @check_deadlines(Clock.monotonic())
  hand_over_all(replace(edit @unsent, []), start_sending)
}

fn hand_over_all(orders: [Order], start_sending: fn(take Order) -> Bool) {
  claim every order in orders { hand_over(order) called }

  for order in orders { hand_over(order, start_sending) }
}

fn hand_over(order: Order, start_sending: fn(take Order) -> Bool) {
  if not start_sending(order) { panic("nothing cancels the event loop") }
}

// The supervisor has decided on this order, or on another try of it, during the current call.
spec fn was_decided(order: Order) -> Bool {
  Supervisor.report_leak returned :start(order)
    or Supervisor.check_deadline returned some(:retry(order, _))
    or Supervisor.check_deadline returned some(:escalate(order))
}

spec fn Watcher.has_queued_decisions(self, earlier: Watcher) -> Bool {
  every order: Order {
    @unsent.has(order) == (earlier.unsent.has(order) or was_decided(order))
  }
}

// Waits for a datagram or a signal, but not past the next deadline.
fn Watcher.handle_next_event(edit self, socket: net.Socket, signals: SignalQueue) {
  claim @has_queued_decisions(old self)
  claim @has_noted_alarms(old self)
  claim after Udp.receive(_, received, _) returned :ok(_, _) {
    Watcher.handle_datagram(_, received) called
  }

  claim before SignalQueue.next(_, wait) {
    any Clock.monotonic returned now { wait == (old @supervisor).next_deadline() - now }
  }

  claim if SignalQueue.next returned some(_) { @supervisor.is_stopping }

  var datagram = List<u8>()
  time_left = @supervisor.next_deadline() - Clock.monotonic()
  (received, signal) = tasks.race(
    () => Udp.receive(socket, edit datagram, max_datagram_size),
    () => signals.next(wait: time_left),
  )

  match received {
    :ok(_, _) => @handle_datagram(datagram)
    :refused | :timed_out | :canceled => {}
    :closed | :malformed => {
      // A supervisor that can't hear protects nobody, so it makes way for a restart.
      report.socket_failed()
      @outcome = :alarm_raised
      @request_stop()
      if not @supervisor.may_exit() { _ = tasks.sleep(time_left) }
    }
  }

  if signal is not none { @request_stop() }
}

fn Watcher.request_stop(edit self) {
  @supervisor.request_stop()
  report.stopping(@supervisor.pending_zones().size)
}

fn Watcher.handle_waiting_datagrams(edit self, socket: net.Socket) {
  claim @has_queued_decisions(old self)
  claim @has_noted_alarms(old self)
  claim after Udp.receive_now(_, received, _) returned :ok(_, _) {
    Watcher.handle_datagram(_, received) called
  }

  for _ in 0..max_datagrams_per_round {
    var datagram = List<u8>()
    if Udp.receive_now(socket, edit datagram, max_datagram_size) is not :ok(_, _) { return }
    @handle_datagram(datagram)
  }
}

fn Watcher.handle_datagram(edit self, datagram: [u8]) {
  // The supervisor hears of a leak in the sensor's own zone, and at the present time.
  claim if protocol.parse(datagram) is some(:leak(_)) { Supervisor.report_leak called }
  claim before Supervisor.report_leak(_, zone, now) {
    protocol.parse(datagram) is some(:leak(sensor))
      and zone == (old @house).zone_of(sensor)
      and last Clock.monotonic returned now
  }

  // It hears of a reply just as the valve wrote it.
  claim if protocol.parse(datagram) is some(:closed(_)) { Supervisor.confirm called }
  claim before Supervisor.confirm(_, order) { protocol.parse(datagram) == :closed(order) }

  claim @has_queued_decisions(old self)
  claim @has_noted_alarms(old self)

  message = protocol.parse(datagram) else return report.unreadable_message()
  match message {
    :leak(sensor) => {
      zone = @house.zone_of(sensor)
      decision = @supervisor.report_leak(zone, Clock.monotonic())
      if decision is :start(_) { report.leak(zone, sensor) }
      @carry_out(zone, decision)
    }
    :closed(order) => match @supervisor.confirm(order) {
      some(zone) => report.confirmation(zone, order)
      none => report.stale_reply(order)
    }
  }
}

fn Watcher.check_deadlines(edit self, now: MonotonicTime) {
  // Every closure whose time has run out moves on, and no other does.
  claim every zone, was in old @supervisor.pending {
    (@supervisor.pending.get(zone) == was) == (now < was.deadline)
  }

  // The next try's time counts from now, however late this one is noticed.
  claim before Supervisor.check_deadline(_, _, time) { time == now }

  claim @has_queued_decisions(old self)
  claim @has_noted_alarms(old self)

  spec before = @supervisor.pending
  zones = @supervisor.pending_zones()
  for done, zone in zones {
    invariant @has_noted_alarms(old self)
    invariant @has_queued_decisions(old self)
    invariant every at in done..zones.size {
      @supervisor.pending.get(zones[at]) == before.get(zones[at])
    }

    invariant every at in 0..done {
      before.get(zones[at]) is some(was)
        and (@supervisor.pending.get(zones[at]) == was) == (now < was.deadline)
    }

    if @supervisor.check_deadline(zone, now) is some(decision) { @carry_out(zone, decision) }
  }
}

fn Watcher.carry_out(edit self, zone: Zone, decision: Decision) {
  if decision.order_to_send() is some(order) { @unsent.push(order) }
  if decision is :alarm(_) { @outcome = :alarm_raised }
  report.decision(zone, decision)
}
