// Decides what to do about each leak, reply and timeout. It uses no ports: the caller passes in the
// time, and carries out the Decision that comes back.

import ./protocol { Order, Valve }

pub type Attempts = Int where it >= 1, "must be at least 1"

// Each valve is sent its order up to `attempts` times, and has `timeout` to answer each time.
pub data Policy { attempts: Attempts, timeout: Duration }

// Where a leak is. Sensors that the house's file doesn't list have only the main to protect them.
pub type Zone = branch(name: Text) | unlisted

// A closure that's pending. Its order has been sent `attempt` times so far.
pub data Closure { order: Order, attempt: Attempts, deadline: MonotonicTime }

pub type Decision =
  | start(Order)
  | retry(Order, attempt: Int)
  | escalate(Order)  // The branch valve stayed silent, and this is the main's order.
  | alarm(Order)     // The main stayed silent.
  | already_closing
  | already_handled  // The zone's closure has ended since the stop was requested.

// The order that the caller has to send.
pub fn Decision.order_to_send(self) -> Order? {
  match self {
    :start(order) | :retry(order, _) | :escalate(order) => order
    :alarm(_) | :already_closing | :already_handled => none
  }
}

// Zones share no closure. Two that both turn to the main each give it an order of their own, so
// neither inherits the other's used-up tries.
pub type Supervisor {
  policy: Policy,
  run: u64,
  orders_issued: u64 = 0,
  pending: Map<Zone, Closure> = Map(),
  is_stopping: Bool = false,
  // These zones start no more closures, or wet sensors could take turns to hold off a stop forever.
  ended_while_stopping: Set<Zone> = Set(),
}

pub fn Supervisor.new(policy: Policy, run: u64) -> Supervisor { Supervisor { policy, run } }

pub fn Supervisor.report_leak(edit self, zone: Zone, now: MonotonicTime) -> Decision {
  // A wet sensor repeats itself. If that restarted the closure, it would never reach the main.
  if @pending.has(zone) { return :already_closing }
  if @ended_while_stopping.has(zone) { return :already_handled }

  valve: Valve = match zone {
    :branch(name) => :branch(name)
    :unlisted => :main
  }

  :start(@issue_order(zone, valve, now))
}

// Ends the closure that's waiting for this very order, if there is one, and returns its zone.
pub fn Supervisor.confirm(edit self, order: Order) -> Zone? {
  zone = try @zone_waiting_for(order)
  @end_closure(zone)
  zone
}

// Moves the zone's closure on, if it has one whose valve has run out of time.
pub fn Supervisor.check_deadline(edit self, zone: Zone, now: MonotonicTime) -> Decision? {
  Closure { order, attempt, deadline } = copy (try @pending.get(zone))
  if now < deadline { return none }

  if attempt < @policy.attempts {
    // It's the same order again, so a late answer to an earlier try still counts.
    @pending[zone] = Closure { order, attempt: attempt + 1, deadline: now + @policy.timeout }
    return :retry(order, attempt + 1)
  }

  if order.valve is :branch(_) { return :escalate(@issue_order(zone, :main, now)) }

  @end_closure(zone)
  :alarm(order)
}

pub fn Supervisor.request_stop(edit self) { @is_stopping = true }

pub fn Supervisor.may_exit(self) -> Bool { @is_stopping and @pending.is_empty() }

pub fn Supervisor.pending_zones(self) -> List<Zone> { @pending.keys() }

pub fn Supervisor.next_deadline(self) -> MonotonicTime {
  var earliest = MonotonicTime.distant_future()
  for _, closure in @pending { earliest = min(earliest, closure.deadline) }
  earliest
}

fn Supervisor.issue_order(edit self, zone: Zone, valve: Valve, now: MonotonicTime) -> Order {
  @orders_issued += 1
  order = Order { valve, run: @run, number: @orders_issued }
  @pending[zone] = Closure { order, attempt: 1, deadline: now + @policy.timeout }
  order
}

fn Supervisor.end_closure(edit self, zone: Zone) {
  @pending.swap_remove(zone)
  if @is_stopping { @ended_while_stopping.add(zone) }
}

fn Supervisor.zone_waiting_for(self, order: Order) -> Zone? {
  for zone, closure in @pending {
    if closure.order == order { return zone }
  }

  none
}
