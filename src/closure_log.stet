// Decides which of a closure's lines are printed. Repeats finds the closures that are repeats,
// Joins finds the joining sensors to name, and the table below says what a repeat still prints.
// The supervisor knows nothing of this, so it can't change an order.

import ./joins { Joins }
import ./output { Output }
import ./protocol { Order, Sensor }
import ./repeats { Repeats }
import ./report
import ./supervisor { Decision, Zone }

type Line =
  | starting_leak(read Sensor)  // The LEAK line of the sensor that started the closure.
  | joining_leak(read Sensor)   // The LEAK line of a sensor that joined it, and is to be named.
  | decision(read Decision)
  | confirmation(read Order)

// A closure that isn't a repeat prints every line. Even a repeat raises a clear alarm, since
// someone may have reopened the valve.
table is_printed_in_repeat(line: Line) -> Bool {
  :starting_leak(_)                              => false
  :joining_leak(_)                               => true
  :decision(:start(_))                           => false  // closing
  :decision(:retry(_, _))                        => false  // no answer
  :decision(:escalate(_))                        => false  // out of tries
  :decision(:alarm(_))                           => true
  :decision(:already_handled)                    => true   // still wet
  :decision(:already_closing)                    => false  // This has no words in any closure.
  :confirmation(Order { valve: :branch(_), .. }) => false
  :confirmation(Order { valve: :main, .. })      => true
}

pub type ClosureLog { pub readonly repeats: Repeats, pub readonly joins: Joins }
  // Until a listed sensor has reported, there's nothing on record that could hide its line.
  claim every _, origin in @repeats.origins { @has_heard(origin.sensor) }
  claim every sensor, _ in @repeats.confirmed { @has_heard(sensor) }
  claim every zone: Zone, sensor: Sensor {
    not @joins.is_member(zone, sensor) or @has_heard(sensor)
  }

pub spec fn ClosureLog.has_heard(self, sensor: Sensor) -> Bool { @joins.last_read.has(sensor) }

// `window` is the TIME of --quiet-repeats, if it was given.
pub fn ClosureLog.new(window: Duration?) -> ClosureLog {
  ClosureLog { repeats: Repeats(window), joins: Joins(window) }
}

// The sensor's report, which was read at `now`, has led to `decision`. This prints its LEAK line,
// if it gets one.
pub fn ClosureLog.note_report(
  edit self,
  zone: Zone,
  sensor: Sensor,
  decision: Decision,
  now: MonotonicTime,
) {
  // Repeats are judged by each start, and joins by each report, once.
  claim Repeats.note_start.calls.size == if decision is :start(_) { 1 } else { 0 }
  claim before Repeats.note_start(_, place, starter, time) {
    place == zone and starter == sensor and time == now
  }

  claim Joins.note_report.calls.size == 1
  claim before Joins.note_report(_, place, reporter, decided, time) {
    place == zone and reporter == sensor and decided == decision and time == now
  }

  // Only a repeat hides its LEAK line. The only other LEAK lines are for sensors that join.
  claim (report.leak(zone, sensor) called)
    == if decision is :start(_) {
      not @repeats.is_repeat(zone)
    } else {
      Joins.note_report returned true
    }

  if decision is :start(_) { @repeats.note_start(zone, sensor, now) }
  is_named_as_joining = @joins.note_report(zone, sensor, decision, now)
  if decision is :start(_) { @print(zone, :starting_leak(sensor)) }
  if is_named_as_joining { @print(zone, :joining_leak(sensor)) }
}

pub fn ClosureLog.note_decision(self, zone: Zone, decision: Decision) {
  claim report.leak never called
  claim (Output.add called) == match decision {
    :start(_) | :retry(_, _) | :escalate(_) => not @repeats.is_repeat(zone)
    :alarm(_) | :already_handled => true
    :already_closing => false
  }

  // Each alarm is added as one, so that it's never left out.
  claim if decision is :alarm(_) { Output.add(kind: :alarm) called }

  @print(zone, :decision(decision))
}

// The reply to `order`, which was read at `now`, has ended the zone's closure.
pub fn ClosureLog.note_confirmation(edit self, zone: Zone, order: Order, now: MonotonicTime) {
  claim Repeats.note_confirmation called
  claim before Repeats.note_confirmation(_, place, valve, time) {
    place == zone and valve == order.valve and time == now
  }

  // Only a repeat hides a CLOSED line, and only its branch valve's.
  claim (report.confirmation(zone, order) called)
    == (order.valve is :main or not @repeats.is_repeat(zone))

  @repeats.note_confirmation(zone, order.valve, now)
  @print(zone, :confirmation(order))
}

fn ClosureLog.print(self, zone: Zone, line: Line) {
  if @repeats.is_repeat(zone) and not is_printed_in_repeat(line) { return }

  match line {
    :starting_leak(sensor) | :joining_leak(sensor) => report.leak(zone, sensor)
    :decision(decision) => report.decision(zone, decision)
    :confirmation(order) => report.confirmation(zone, order)
  }
}
