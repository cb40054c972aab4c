// The event loop. It owns the Supervisor, and waits only for the next event. Anything that could
// stall runs in another task: sending.stet sends the orders and checks, and output.stet prints.

import net
import sockets { SignalQueue }
import tasks
import ./closure_log { ClosureLog }
import ./health { Health, Schedule }
import ./house { House }
import ./joins { Joins }
import ./output { Output }
import ./protocol { Check, Order, Sensor }
import ./repeats { Repeats }
import ./report
import ./sending { Checks, Receipt, Receipts }
import ./supervisor { Decision, Policy, Supervisor, Zone }

// No UDP datagram is larger.
const max_datagram_size = 65_535

// This is more than the socket's buffer holds on Linux, so a round reads all that had arrived.
// Without a bound, a flood would hold up the deadlines.
const max_datagrams_per_round = 4096

pub type Outcome = no_alarm | trouble_stands | alarm_raised

type Watcher {
  house: read House,
  supervisor: Supervisor,
  health: Health,
  log: ClosureLog,
  unsent: List<Order> = [],
  has_raised_alarm: Bool = false,
}
  claim if @supervisor.is_stopping { @health.is_off() }
  // A listed sensor's first report is never taken for one that was already handled.
  claim every sensor in @supervisor.heard_while_stopping {
    @house.zone_of(sensor) is :unlisted or @log.has_heard(sensor)
  }

// The main has stayed silent, or the socket has failed, during the current call.
spec fn had_cause_for_alarm() -> Bool {
  Supervisor.check_deadline returned some(:alarm(_)) or Udp.receive returned :closed | :malformed
}

// An alarm is both printed and remembered for the exit code, and nothing else is remembered as one.
spec fn Watcher.has_noted_alarms(self, earlier: Watcher) -> Bool {
  @has_raised_alarm == (earlier.has_raised_alarm or had_cause_for_alarm())
    and (not had_cause_for_alarm() or Output.add(kind: :alarm) called)
}

spec fn Watcher.keeps_checking(self, earlier: Watcher) -> Bool {
  @supervisor.is_stopping
    or (not earlier.supervisor.is_stopping and @health.has_same_checks(earlier.health))
}

// Runs until a signal has asked it to stop and every closure has ended, and then closes the socket.
// A signal is just another event, and cancels nothing.
pub fn run(
  house: House,
  socket: net.Socket,
  signals: SignalQueue,
  policy: Policy,
  schedule: Schedule,
  quiet_repeats: Duration?,
) -> Outcome {
  claim Watcher.run_until_stopped returned _
  claim (result is :alarm_raised) == had_cause_for_alarm()

  // Each of these happens by one route, whose own claims say when.
  claim never uses Udp.send except [sending.send]
  claim never uses Watcher.handle_leak except [Watcher.handle_datagram]
  claim never uses Watcher.handle_closed except [Watcher.handle_datagram]
  claim never uses Supervisor.report_leak except [Watcher.handle_leak]
  claim never uses Supervisor.confirm except [Watcher.handle_closed]
  claim never uses Supervisor.check_deadline except [Watcher.check_deadlines]
  claim never uses Health.note_leak except [Watcher.handle_leak]
  claim never uses Health.stop except [Watcher.request_stop]
  claim never uses Health.start_timer except [Watcher.start_timers]
  claim never uses Health.check_deadlines except [Watcher.run_round]
  claim never uses ClosureLog.note_report except [Watcher.handle_leak]
  claim never uses ClosureLog.note_confirmation except [Watcher.handle_closed]
  claim never uses Repeats.note_start except [ClosureLog.note_report]
  claim never uses Repeats.note_confirmation except [ClosureLog.note_confirmation]
  claim never uses Joins.note_report except [ClosureLog.note_report]
  claim never uses report.leak except [ClosureLog.print]
  claim never uses report.confirmation except [ClosureLog.print]
  claim never uses report.decision except [ClosureLog.print]
  claim never uses ClosureLog.note_decision except [Watcher.carry_out]

  // It gives up its port, but only once its last closure has ended.
  claim Udp.close called
  claim before Udp.close(_) { Watcher.run_until_stopped returned _ }

  // No check has an order's id.
  claim every Health.new(_, _, _, ours) returned _ {
    every Supervisor.new(_, theirs) returned _ { ours != theirs }
  }

  run_number = u64(Random.below(Int.max_value()))
  report.started(house.listen_host, house.listen_port.number())
  var watcher = Watcher {
    house,
    supervisor: Supervisor(policy, run: run_number),
    // With a number of their own, checks never share an id with an order.
    health: Health(house, schedule, policy, run: run_number + 1),
    log: ClosureLog(quiet_repeats),
  }

  with Receipts = sending.new_queue<Receipt>(), Checks = sending.new_queue<Check>() {
    sending.send_during(house, socket, policy.timeout, start_sending => {
      watcher.run_until_stopped(socket, signals, start_sending)

      // A new copy mustn't wait for the last lines, or for a retry that's still being sent.
      Udp.close(socket)
    })
  }

  report.stopped()
  if watcher.has_raised_alarm { return :alarm_raised }
  if watcher.health.troubles.is_empty() { :no_alarm } else { :trouble_stands }
}

fn Watcher.run_until_stopped(
  edit self,
  socket: net.Socket,
  signals: SignalQueue,
  start_sending: fn(take Order) -> Bool,
) {
  proved require @unsent.is_empty()

  claim @supervisor.may_exit()
  claim @has_noted_alarms(old self)

  // Nothing begins a stop but a signal, or a socket that has failed.
  claim before Supervisor.request_stop(_) {
    SignalQueue.next returned some(_) or Udp.receive returned :closed | :malformed
  }

  // Once it may exit, it waits for nothing more.
  claim before Watcher.handle_next_event(watcher, _, _) { not watcher.supervisor.may_exit() }

  // Until a stop, every round checks the devices that it began with.
  claim before Watcher.run_round(watcher, _, _, _) { watcher.keeps_checking(old self) }

  // Every wait for an event is part of a whole round, and one supervisor sees them all.
  claim never uses Watcher.handle_next_event except [Watcher.run_round]
  claim never uses Supervisor.new
  claim never uses Health.new
  claim never uses Repeats.new
  claim never uses Joins.new

  while not @supervisor.may_exit() { @run_round(socket, signals, start_sending) }
}

// Waits for an event, and then does all that's due.
fn Watcher.run_round(
  edit self,
  socket: net.Socket,
  signals: SignalQueue,
  start_sending: fn(take Order) -> Bool,
) {
  proved require @unsent.is_empty()

  claim Watcher.check_deadlines called and Watcher.start_timers called

  // A device is judged in every round, but only up to a time whose messages have been read.
  claim Health.check_deadlines called
  claim before Health.check_deadlines(_, now) { Watcher.handle_waiting_datagrams returned now }

  // The orders that are handed over to be sent are just those that this round decided on.
  claim every order: Order { not was_decided(order) or sending.hand_over(order) called }
  claim before sending.hand_over(order, _) { was_decided(order) }
  claim @unsent.is_empty()
  claim @has_noted_alarms(old self)
  claim @keeps_checking(old self)

  @handle_next_event(socket, signals)
  read_until = @catch_up(socket)
  sending.hand_over_orders(replace(edit @unsent, []), start_sending)

  // This comes last, so that the round's orders don't wait for it.
  sending.hand_over_checks(@health.check_deadlines(read_until))
}

// Returns the time up to which messages have been read.
fn Watcher.catch_up(edit self, socket: net.Socket) -> MonotonicTime {
  // A valve is judged only up to a time whose replies have been read.
  claim before Watcher.check_deadlines(_, now) { Watcher.handle_waiting_datagrams returned now }
  claim Watcher.handle_waiting_datagrams returned result

  claim @has_queued_decisions(old self)
  claim @has_noted_alarms(old self)
  claim @keeps_checking(old self)

  @start_timers()

  // Replies come before deadlines, so that a valve isn't blamed when this program was slow.
  now = @handle_waiting_datagrams(socket)
  @check_deadlines(now)
  now
}

// The supervisor has decided on this order, or on another try of it, during the current call.
spec fn was_decided(order: Order) -> Bool {
  Supervisor.report_leak returned :start(order)
    or Supervisor.check_deadline returned some(:retry(order, _))
    or Supervisor.check_deadline returned some(:escalate(order))
}

spec fn Watcher.has_queued_decisions(self, earlier: Watcher) -> Bool {
  every order: Order {
    @unsent.has(order) == (earlier.unsent.has(order) or was_decided(order))
  }
}

// Waits for a datagram, a signal or a receipt, but not past the next deadline.
fn Watcher.handle_next_event(edit self, socket: net.Socket, signals: SignalQueue) {
  claim @has_queued_decisions(old self)
  claim @has_noted_alarms(old self)
  claim @keeps_checking(old self)
  claim after Udp.receive(_, received, _) returned :ok(_, _) {
    Watcher.handle_datagram(_, received) called
  }

  claim before SignalQueue.next(_, wait) {
    any Clock.monotonic returned now {
      wait == min((old @supervisor).next_deadline(), (old @health).next_deadline()) - now
    }
  }

  claim if SignalQueue.next returned some(_) { @supervisor.is_stopping }

  var datagram = List<u8>()
  time_left = min(@supervisor.next_deadline(), @health.next_deadline()) - Clock.monotonic()
  (received, signal, _) = tasks.race(
    () => Udp.receive(socket, edit datagram, max_datagram_size),
    () => signals.next(wait: time_left),
    () => sending.wait_for_receipt(),
  )

  match received {
    :ok(_, _) => @handle_datagram(datagram)
    :refused | :timed_out | :canceled => {}
    :closed | :malformed => {
      // A supervisor that can't hear protects nobody, so it makes way for a restart.
      report.socket_failed()
      @has_raised_alarm = true
      @request_stop()
      if not @supervisor.may_exit() { @sleep_until_deadline() }
    }
  }

  if signal is not none { @request_stop() }
}

// Stands in for the round's wait when the socket has failed. Such a socket may fail again at once,
// so the loop would spin, and print an alarm each time round. Receipts still have to be taken,
// since a try has no deadline until then.
fn Watcher.sleep_until_deadline(edit self) {
  loop {
    time_left = @supervisor.next_deadline() - Clock.monotonic()
    if not tasks.limit_waits(time_left, () => sending.wait_for_receipt()) { return }
    @start_timers()
  }
}

fn Watcher.start_timers(edit self) {
  for receipt in sending.take_receipts() {
    match receipt.request {
      :order(order) => @supervisor.start_timer(order, receipt.since)
      :check(check) => @health.start_timer(check, receipt.since)
    }
  }
}

fn Watcher.request_stop(edit self) {
  @supervisor.request_stop()
  @health.stop()
  sending.drop_checks()
  report.stopping(@supervisor.pending_zones().size)
}

// Returns a time from before it began to read. What had arrived by then has been handled.
fn Watcher.handle_waiting_datagrams(edit self, socket: net.Socket) -> MonotonicTime {
  claim Udp.receive_now called
  claim before Udp.receive_now(_, _, _) { Clock.monotonic called }
  claim result == Clock.monotonic.calls[0].result

  claim @has_queued_decisions(old self)
  claim @has_noted_alarms(old self)
  claim @keeps_checking(old self)
  claim after Udp.receive_now(_, received, _) returned :ok(_, _) {
    Watcher.handle_datagram(_, received) called
  }

  began = Clock.monotonic()
  for _ in 0..max_datagrams_per_round {
    var datagram = List<u8>()
    if Udp.receive_now(socket, edit datagram, max_datagram_size) is not :ok(_, _) { break }
    @handle_datagram(datagram)
  }

  began
}

fn Watcher.handle_datagram(edit self, datagram: [u8]) {
  // Every datagram whose first word is `leak` counts as a leak, and no other does.
  claim (Supervisor.report_leak called) == protocol.first_word_is_leak(datagram)

  // A message goes to the handler for its kind. An `alive` or a `ready` leaves the closures alone.
  claim match protocol.parse(datagram) {
    some(:leak(_)) => Watcher.handle_leak.calls.size == 1
    some(:closed(_)) => Watcher.handle_closed called and identical(@health, old @health)
    some(:alive(_, _)) => Health.note_alive called and identical(@supervisor, old @supervisor)
    some(:ready(_)) => Health.note_ready called and identical(@supervisor, old @supervisor)
    none => identical(self, old self)
  }

  // A handler hears only of its own kind, and just as the device wrote it.
  claim before Watcher.handle_leak(_, sensor) { protocol.parse(datagram) == :leak(sensor) }
  claim before Watcher.handle_closed(_, order) { protocol.parse(datagram) == :closed(order) }
  claim before Health.note_ready(_, check) { protocol.parse(datagram) == :ready(check) }
  claim before Health.note_alive(_, name, battery) {
    protocol.parse(datagram) == :alive(name, battery)
  }

  // No sensor counts as heard without a report of its own, which would cost it its first line.
  claim every sensor: Sensor {
    (old @log).has_heard(sensor)
      or not @log.has_heard(sensor)
      or Supervisor.report_leak(sensor: sensor) called
  }

  claim @has_queued_decisions(old self)
  claim @has_noted_alarms(old self)
  claim @keeps_checking(old self)

  message = protocol.parse(datagram) else return report.unreadable_message()
  match message {
    :leak(sensor) => @handle_leak(sensor)
    :closed(order) => @handle_closed(order)
    :alive(name, battery) => @health.note_alive(name, battery)
    :ready(check) => @health.note_ready(check)
  }
}

fn Watcher.handle_leak(edit self, sensor: Sensor) {
  // The supervisor hears of it once, in the sensor's own zone, and its decision is carried out.
  claim Supervisor.report_leak.calls.size == 1
  claim before Supervisor.report_leak(_, zone, heard) {
    heard == sensor and zone == (old @house).zone_of(sensor)
  }

  claim after Supervisor.report_leak(_, zone, _) returned decision {
    Watcher.carry_out(_, zone, decision) called
  }

  // Only a well-formed report shows that a sensor works.
  claim if sensor is :named(_) { Health.note_leak called } else { identical(@health, old @health) }
  claim before Health.note_leak(_, name) { sensor == :named(name) }

  // The log hears of the report once, at the time that it's read.
  claim ClosureLog.note_report.calls.size == 1
  claim before ClosureLog.note_report(_, zone, heard, decision, now) {
    Supervisor.report_leak(_, zone, heard) returned decision and Clock.monotonic returned now
  }

  // A listed sensor's first report is always named.
  claim after Supervisor.report_leak(_, zone, _) returned _ {
    zone is :unlisted or (old @log).has_heard(sensor) or report.leak(zone, sensor) called
  }

  claim @has_queued_decisions(old self)
  claim @has_noted_alarms(old self)
  claim @keeps_checking(old self)

  if sensor is :named(name) { @health.note_leak(name) }
  zone = @house.zone_of(sensor)
  decision = @supervisor.report_leak(zone, sensor)
  @log.note_report(zone, sensor, decision, Clock.monotonic())
  @carry_out(zone, decision)
}

fn Watcher.handle_closed(edit self, order: Order) {
  claim Supervisor.confirm called
  claim before Supervisor.confirm(_, heard) { heard == order }

  // The log hears just of a reply that ends a closure, at the time that it's read.
  claim (ClosureLog.note_confirmation called) == (Supervisor.confirm returned some(_))
  claim before ClosureLog.note_confirmation(_, zone, heard, now) {
    heard == order
      and Clock.monotonic returned now
      and any Supervisor.confirm(_, _) returned ended { ended == zone }
  }

  zone = @supervisor.confirm(order) else return report.stale_reply(order)
  @log.note_confirmation(zone, order, Clock.monotonic())
}

fn Watcher.check_deadlines(edit self, now: MonotonicTime) {
  // Every closure whose time has run out moves on, and no other does.
  claim every zone, was in old @supervisor.pending {
    (@supervisor.pending.get(zone) != was) == was.is_overdue(now)
  }

  // Every zone is judged by the same time.
  claim before Supervisor.check_deadline(_, _, time) { time == now }

  claim after Supervisor.check_deadline(_, zone, _) returned some(decision) {
    Watcher.carry_out(_, zone, decision) called
  }

  claim @has_queued_decisions(old self)
  claim @has_noted_alarms(old self)
  claim @keeps_checking(old self)

  spec before = @supervisor.pending
  zones = @supervisor.pending_zones()
  for done, zone in zones {
    invariant @has_noted_alarms(old self)

    // The zones still to come are untouched.
    invariant every at in done..zones.size {
      @supervisor.pending.get(zones[at]) == before.get(zones[at])
    }

    // Each of the others has moved on just if it was overdue.
    invariant every at in 0..done {
      before.get(zones[at]) is some(was)
        and (@supervisor.pending.get(zones[at]) != was) == was.is_overdue(now)
    }

    if @supervisor.check_deadline(zone, now) is some(decision) { @carry_out(zone, decision) }
  }
}

fn Watcher.carry_out(edit self, zone: Zone, decision: Decision) {
  claim ClosureLog.note_decision.calls.size == 1
  claim ClosureLog.note_decision(_, zone, decision) called

  if decision.order_to_send() is some(order) { @unsent.push(order) }
  if decision is :alarm(_) { @has_raised_alarm = true }
  @log.note_decision(zone, decision)
}
