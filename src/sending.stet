// Sends orders and checks, each from a task of its own, so that one which hangs holds up neither
// the event loop nor another. The loop hands each try over, and gets a receipt once its sending has
// ended.

import net
import queue
import system
import tasks
import ./house { House }
import ./protocol { Check, Order, Valve }
import ./report

// An order waits in its queue only until its task has a turn. When this many are waiting, the loop
// pauses to give them that turn, so a long burst starts to leave before its end is handed over.
// None is dropped, and any number may be on their way out, so the exact size doesn't matter.
const order_queue_size = 64

// What a valve may be sent. Only an order moves it.
pub type Request = order(Order) | check(Check)

// A try whose sending has ended, and the time from which its timeout counts.
pub data Receipt { request: Request, since: MonotonicTime }

// The sending tasks leave these for the loop, which takes them all in each round.
pub shared port Receipts = queue.Queue<Receipt> { handle }

fn receipts(take request: queue.Request<Receipt>) -> queue.Response<Receipt> {
  Receipts.handle(request)
}

// Checks have a queue and tasks of their own, so that no order waits behind one, and a stop can
// drop them all.
pub shared port Checks = queue.Queue<Check> { handle }

fn checks(take request: queue.Request<Check>) -> queue.Response<Check> { Checks.handle(request) }

// Makes the provider of Receipts or of Checks. With no limit, nobody waits to add to either.
pub fn new_queue<T>() -> queue.Queue<T> { queue.Queue<T>.new(system.no_limit) }

// Sends what's handed over while `work` runs, and gives `work` the function that hand_over_orders
// needs. This returns once `work` has, drop_checks has been called and every order's send has
// ended. It's inline only because the claims of its callers then prove several times as fast.
pub inline fn send_during(
  house: House,
  socket: net.Socket,
  timeout: Duration,
  work: fn(fn(take Order) -> Bool),
) {
  queue.Queue<Order>.new(order_queue_size).feed_workers(
    max_tasks: tasks.unlimited,
    start_sending => {
      _ = tasks.all(() => work(start_sending), () => send_checks(house, socket, timeout))
    },
    order => {
      claim send(request: :order(order)) called

      send(house, socket, :order(order), timeout)
    },
  ) catch _ {
    panic("a task that sends an order neither panics nor is canceled")
  }
}

pub fn hand_over_orders(orders: [Order], start_sending: fn(take Order) -> Bool) {
  claim every order in orders { hand_over(order) called }

  for order in orders { hand_over(order, start_sending) }
}

fn hand_over(order: Order, start_sending: fn(take Order) -> Bool) {
  if not start_sending(order) { panic("nothing cancels the event loop") }
}

pub fn hand_over_checks(due: [Check]) {
  for check in due {
    if not queue.try_put(checks, check) { panic("no check is decided on after a stop") }
  }
}

// Drops the checks that are waiting or on their way out. No more may be handed over.
pub fn drop_checks() {
  _ = queue.drain(checks)
  queue.close(checks)
}

// Returns false if the wait was cut short.
pub fn wait_for_receipt() -> Bool { queue.wait_for_item(receipts) }

pub fn take_receipts() -> List<Receipt> { queue.drain(receipts) }

// Returns once the queue is closed, without waiting for a send that hangs.
fn send_checks(house: House, socket: net.Socket, timeout: Duration) {
  tasks.workers<Check>(
    max_tasks: tasks.unlimited,
    next: () => {
      next = queue.pop(checks)
      if next is :done { tasks.cancel_siblings() }
      next
    },
    work: check => {
      claim send(request: :check(check)) called
      claim before send(_, _, request, _) { request == :check(check) }

      send(house, socket, :check(check), timeout)
    },
  )
}

// A request that can't be sent uses up a try like one that's lost, so an order still leads to the
// main.
fn send(house: House, socket: net.Socket, request: Request, timeout: Duration) {
  claim Udp.send.calls.size == 1
  claim before Udp.send(_, host, port, bytes) {
    match request {
      :order(order) => is_address_of(house, order.valve, host, port) and bytes == order.message()
      :check(check) => is_address_of(house, check.valve, host, port) and bytes == check.message()
    }
  }

  // A check can't be taken for an order.
  claim before Udp.send(_, _, _, bytes) { request is :order(_) or not bytes.starts_with("close") }

  // Without its receipt, a try would never time out.
  claim leave_receipt(request: request) called

  // A valve's time starts only once the request has left.
  claim before leave_receipt(_, since) {
    Udp.send returned _ and after Udp.send returned :sent { Clock.monotonic returned since }
  }

  (address, message) = match request {
    :order(order) => (house.address_of(order.valve), order.message())
    :check(check) => (house.address_of(check.valve), check.message())
  }

  began = Clock.monotonic()
  outcome = tasks.limit_waits(timeout, () => Udp.send(socket, address.host, address.port, message))
  if outcome is :sent { return leave_receipt(request, Clock.monotonic()) }

  // A check that fails prints nothing, since it will be a trouble if its other tries fail too.
  if request is :order(order) { report.send_failed(order) }

  // The time that it hung counts, or a dead link would put off the main.
  leave_receipt(request, began)
}

spec fn is_address_of(house: House, valve: Valve, host: Host, port: net.Port) -> Bool {
  house.addresses.get(valve) is some(own) and host == own.host and port == own.port
}

fn leave_receipt(request: Request, since: MonotonicTime) {
  if not queue.try_put(receipts, Receipt { request, since }) {
    panic("the queue of receipts has no limit, and is never closed")
  }
}
