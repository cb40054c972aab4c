// Decides what to do about each leak, reply and timeout. It uses no ports: the caller passes in the
// time, and carries out the Decision that comes back.

import ./protocol { Order, Sensor, Valve }

pub type Attempts = Int where it >= 1, "must be at least 1"

// Each valve is sent its order up to `attempts` times, and has `timeout` to answer each time.
pub data Policy { attempts: Attempts, timeout: Duration }

// Where a leak is. Sensors that the house's file doesn't list, and those whose reports are garbled,
// have only the main to protect them.
pub type Zone = branch(name: Text) | unlisted

// A closure that's pending. Its order has been sent `attempt` times so far. It has no deadline
// while the latest try is still on its way out, so that a delay here isn't held against the valve.
pub data Closure { order: Order, attempt: Attempts, deadline: MonotonicTime? = none }

pub spec fn Closure.is_overdue(self, now: MonotonicTime) -> Bool {
  @deadline is some(deadline) and now >= deadline
}

pub type Decision =
  | start(Order)
  | retry(Order, attempt: Int)
  | escalate(Order)  // The branch valve stayed silent, and this is the main's order.
  | alarm(Order)     // The main stayed silent.
  | already_closing
  | already_handled  // An earlier report from this sensor has been seen through during the stop.

// The order that the caller has to send.
pub fn Decision.order_to_send(self) -> Order? {
  match self {
    :start(order) | :retry(order, _) | :escalate(order) => order
    :alarm(_) | :already_closing | :already_handled => none
  }
}

// Zones share no closure. Two that both turn to the main each give it an order of their own, so
// neither inherits the other's used-up tries.
pub type Supervisor {
  pub readonly policy: Policy,
  run: u64,
  orders_issued: u64 = 0,
  pub readonly pending: Map<Zone, Closure> = Map(),
  pub readonly is_stopping: Bool = false,
  // These sensors start no more closures, or they could take turns to hold off a stop forever.
  pub readonly heard_while_stopping: Set<Sensor> = Set(),
}
  // A leak never closes another branch's valve.
  claim every zone, closure in @pending {
    closure.order.valve is :main or serves(closure.order.valve, zone)
  }
  // No two closures wait for the same order.
  claim every _, closure in @pending { closure.order.number <= @orders_issued }
  claim every zone, closure in @pending {
    every other, theirs in @pending { other == zone or theirs.order.number != closure.order.number }
  }
  claim every _, closure in @pending { closure.attempt <= @policy.attempts }
  // A reply from another run can't match a pending order.
  claim every _, closure in @pending { closure.order.run == @run }
  // The tries and the timeout are the ones that it was given, to the end.
  claim every method { @policy == old @policy and @run == old @run }
  // A sensor counts as handled only during a stop, and then to its end.
  claim @is_stopping or @heard_while_stopping.is_empty()
  claim every method {
    every sensor in old @heard_while_stopping { @heard_while_stopping.has(sensor) }
  }
  // No order's number is used again, and a request to stop is never forgotten.
  claim every method {
    @orders_issued >= old @orders_issued and (@is_stopping or not old @is_stopping)
  }

spec fn serves(valve: Valve, zone: Zone) -> Bool {
  if zone is :branch(name) { valve is :branch(own) and own == name } else { valve is :main }
}

spec fn Supervisor.differs_only_at(self, earlier: Supervisor, zone: Zone) -> Bool {
  every other: Zone {
    other == zone or @pending.get(other) == earlier.pending.get(other)
  }
}

// The zone is waiting for this try to be sent, and none of its time has been used.
spec fn Supervisor.is_sending(self, zone: Zone, order: Order, attempt: Int) -> Bool {
  @pending.get(zone) is some(closure)
    and closure.order == order
    and closure.attempt == attempt
    and closure.deadline is none
}

// How many more deadlines can pass before the zone's closure has ended.
spec fn Supervisor.deadlines_left(self, zone: Zone) -> Int {
  closure = @pending.get(zone) else return 0
  valves_left = if closure.order.valve is :main { 1 } else { 2 }
  valves_left * @policy.attempts - closure.attempt + 1
}

spec fn Supervisor.keeps_stop(self, earlier: Supervisor) -> Bool {
  @is_stopping == earlier.is_stopping
    and identical(@heard_while_stopping, earlier.heard_while_stopping)
}

pub fn Supervisor.new(policy: Policy, run: u64) -> Supervisor {
  claim result.policy == policy and result.run == run
  claim result.pending.is_empty() and not result.is_stopping

  Supervisor { policy, run }
}

pub fn Supervisor.report_leak(edit self, zone: Zone, sensor: Sensor) -> Decision {
  claim match result {
    :start(order) => not (old @pending).has(zone)
      and not (old @heard_while_stopping).has(sensor)
      and serves(order.valve, zone)
      and order.number > old @orders_issued
      and @is_sending(zone, order, 1)
    :already_closing => @pending.has(zone) and identical(@pending, old @pending)
    :already_handled => (old @heard_while_stopping).has(sensor)
      and not @pending.has(zone)
      and identical(@pending, old @pending)
    else => false
  }

  claim @differs_only_at(old self, zone)
  claim @is_stopping == old @is_stopping

  // One sensor's report never makes another count as handled.
  claim every other: Sensor {
    @heard_while_stopping.has(other)
      == ((old @heard_while_stopping).has(other) or (@is_stopping and other == sensor))
  }

  was_already_heard = @heard_while_stopping.has(sensor)
  if @is_stopping { @heard_while_stopping.add(sensor) }

  // A wet sensor keeps reporting. If that restarted the closure, it would never reach the main.
  if @pending.has(zone) { return :already_closing }
  if was_already_heard { return :already_handled }

  valve: Valve = match zone {
    :branch(name) => :branch(name)
    :unlisted => :main
  }

  :start(@issue_order(zone, valve))
}

// Gives a try that has been sent its timeout. Its closure may have been confirmed meanwhile.
pub fn Supervisor.start_timer(edit self, order: Order, since: MonotonicTime) {
  claim every zone, was in old @pending {
    @pending.get(zone)
      == if was.order == order and was.deadline is none {
        Closure { ..was, deadline: since + @policy.timeout }
      } else {
        was
      }
  }

  claim every zone, _ in @pending { (old @pending).has(zone) }
  claim @keeps_stop(old self)

  zone = @zone_waiting_for(order) else return
  edit closure = @pending[zone]
  if closure.deadline is none { closure.deadline = since + @policy.timeout }
}

// Ends the closure that's waiting for this very order, if there is one, and returns its zone.
pub fn Supervisor.confirm(edit self, order: Order) -> Zone? {
  claim every zone, closure in old @pending { (result == zone) == (closure.order == order) }
  claim match result {
    some(zone) =>
      (old @pending).has(zone) and not @pending.has(zone) and @differs_only_at(old self, zone)
    none => identical(self, old self)
  }

  claim @keeps_stop(old self)

  zone = try @zone_waiting_for(order)
  @pending.swap_remove(zone)
  zone
}

// Moves the zone's closure on, if it has one whose valve has run out of time.
pub fn Supervisor.check_deadline(edit self, zone: Zone, now: MonotonicTime) -> Decision? {
  // Whether a closure moves on depends on its own deadline, and on no other valve.
  claim (result is not none) == ((old @pending).get(zone) is some(was) and was.is_overdue(now))
  claim if result is none { identical(self, old self) }
  claim @differs_only_at(old self, zone)

  claim if result is some(decision) and (old @pending).get(zone) is some(was) {
    match decision {
      :retry(again, count) =>
        again == was.order and count == was.attempt + 1 and @is_sending(zone, again, count)
      :escalate(next) => was.order.valve is :branch(_)
        and was.attempt == @policy.attempts
        and next.valve is :main
        and next.number > old @orders_issued
        and @is_sending(zone, next, 1)
      :alarm(unanswered) => unanswered == was.order
        and unanswered.valve is :main
        and was.attempt == @policy.attempts
        and not @pending.has(zone)
      else => false
    }
  }

  // A closure that nobody confirms neither vanishes without an alarm nor goes on forever.
  claim if (old @pending).has(zone) { @pending.has(zone) or result is some(:alarm(_)) }
  claim if result is not none { 0 <= @deadlines_left(zone) < (old self).deadlines_left(zone) }
  claim @keeps_stop(old self)

  Closure { order, attempt, deadline } = copy (try @pending.get(zone))
  if now < (try deadline) { return none }

  if attempt < @policy.attempts {
    // It's the same order again, so a late answer to an earlier try still counts.
    @pending[zone] = Closure { order, attempt: attempt + 1 }
    return :retry(order, attempt + 1)
  }

  if order.valve is :branch(_) { return :escalate(@issue_order(zone, :main)) }

  @pending.swap_remove(zone)
  :alarm(order)
}

pub fn Supervisor.request_stop(edit self) {
  claim @is_stopping and identical(@pending, old @pending)
  claim identical(@heard_while_stopping, old @heard_while_stopping)

  @is_stopping = true
}

pub fn Supervisor.may_exit(self) -> Bool {
  claim if result {
    @is_stopping and every zone: Zone { not @pending.has(zone) }
  }

  claim if @is_stopping and @pending.size == 0 { result }

  @is_stopping and @pending.is_empty()
}

pub fn Supervisor.pending_zones(self) -> List<Zone> { @pending.keys() }

pub fn Supervisor.next_deadline(self) -> MonotonicTime {
  claim every _, closure in @pending {
    if closure.deadline is some(deadline) { result <= deadline }
  }

  claim result == MonotonicTime.distant_future()
    or any _, closure in @pending { result == closure.deadline }

  var earliest = MonotonicTime.distant_future()
  for _, closure in @pending {
    if closure.deadline is some(deadline) { earliest = min(earliest, deadline) }
  }

  earliest
}

fn Supervisor.issue_order(edit self, zone: Zone, valve: Valve) -> Order {
  proved require valve is :main or serves(valve, zone)
  proved require if @pending.get(zone) is some(was) {
    was.order.valve is :branch(_) and valve is :main
  }

  @orders_issued += 1
  order = Order { valve, run: @run, number: @orders_issued }
  @pending[zone] = Closure { order, attempt: 1 }
  order
}

fn Supervisor.zone_waiting_for(self, order: Order) -> Zone? {
  for zone, closure in @pending {
    if closure.order == order { return zone }
  }

  none
}
