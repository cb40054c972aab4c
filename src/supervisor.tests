import ./harness/moments { at }

const laundry = Zone.branch("laundry")
const kitchen = Zone.branch("kitchen")
const washer = Sensor.named("washer")

fn new_supervisor() -> Supervisor { Supervisor(Policy { attempts: 2, timeout: 1s }, run: 7) }

fn order_for(valve: Str, number: u64) -> Order {
  Order { valve: Valve.named(valve), run: 7, number }
}

// Sends the zone's try at `since`, and lets its time run out.
fn Supervisor.time_out(edit self, zone: Zone, since: Duration) {
  @start_timer(@pending[zone].order, at(since))
  expect @check_deadline(zone, at(since + 1s)) is not none
}

test "a confirmation ends the closure, and the next leak gets a new order" {
  var supervisor = new_supervisor()
  expect supervisor.report_leak(laundry, washer) == :start(order_for("laundry", 1))
  expect supervisor.confirm(order_for("laundry", 1)) == laundry
  expect supervisor.check_deadline(laundry, at(1h)) is none

  expect supervisor.report_leak(laundry, washer) == :start(order_for("laundry", 2))
  expect supervisor.confirm(order_for("laundry", 1)) is none
  expect supervisor.pending_zones() == [laundry]
}

test "silence leads to a retry, the main and an alarm, however often the sensor reports" {
  var supervisor = new_supervisor()
  _ = supervisor.report_leak(laundry, washer)
  expected: List<Decision> = [
    :retry(order_for("laundry", 1), 2),
    :escalate(order_for("main", 2)),
    :retry(order_for("main", 2), 2),
    :alarm(order_for("main", 2)),
  ]

  for index, decision in expected {
    expect supervisor.check_deadline(laundry, at(1h)) is none  // The try hasn't been sent yet.
    supervisor.start_timer(supervisor.pending[laundry].order, at(1s * index))
    deadline = at(1s * (index + 1))
    expect supervisor.report_leak(laundry, washer) == :already_closing
    expect supervisor.next_deadline() == deadline
    expect supervisor.check_deadline(laundry, deadline - 1us) is none
    expect supervisor.check_deadline(laundry, deadline) == decision
  }

  expect supervisor.pending_zones().is_empty()
}

test "a reply with the wrong valve, run or number counts for nothing" {
  var supervisor = new_supervisor()
  _ = supervisor.report_leak(laundry, washer)
  _ = supervisor.report_leak(kitchen, :named("sink"))
  reply = each(order_for("kitchen", 1), order_for("main", 1), order_for("laundry", 3), Order {
    ..order_for("laundry", 1),
    run: 6,
  })

  expect supervisor.confirm(reply) is none
  expect supervisor.pending_zones() == [laundry, kitchen]
}

test "a branch that answers after the escalation doesn't call off the main" {
  var supervisor = new_supervisor()
  _ = supervisor.report_leak(laundry, washer)
  supervisor.time_out(laundry, 0s)
  supervisor.time_out(laundry, 1s)
  expect supervisor.confirm(order_for("laundry", 1)) is none
  expect supervisor.confirm(order_for("main", 2)) == laundry
}

test "a long pause uses up only one try" {
  var supervisor = new_supervisor()
  _ = supervisor.report_leak(laundry, washer)
  supervisor.start_timer(order_for("laundry", 1), at(0s))
  expect supervisor.check_deadline(laundry, at(1h)) == :retry(order_for("laundry", 1), 2)
  supervisor.start_timer(order_for("laundry", 1), at(1h))
  expect supervisor.next_deadline() == at(1h + 1s)
}

test "a sensor that reports during a stop gets one last closure, however that ends" {
  (deadlines, reply) =
    each<(Int, Order?)>((0, order_for("laundry", 1)), (2, order_for("main", 2)), (4, none))
  var supervisor = new_supervisor()
  _ = supervisor.report_leak(laundry, washer)
  supervisor.request_stop()
  expect supervisor.report_leak(laundry, washer) == :already_closing
  for second in 0..deadlines { supervisor.time_out(laundry, 1s * second) }
  if reply is some(order) { expect supervisor.confirm(order) == laundry }

  expect supervisor.report_leak(laundry, washer) == :already_handled
  expect supervisor.may_exit()
}

test "an unlisted sensor's leak goes straight to the main" {
  var supervisor = new_supervisor()
  expect supervisor.report_leak(:unlisted, :named("attic")) == :start(order_for("main", 1))
}
