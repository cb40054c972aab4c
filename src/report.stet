// What the homeowner is told: one line for each event.

import ./health { Trouble }
import ./output { LineKind, Output }
import ./protocol { Order, Sensor }
import ./supervisor { Decision, Zone }

pub fn started(host: Str, port: Int) { say("watching for leaks on {host}:{port}") }

pub fn leak(zone: Zone, sensor: Sensor) {
  claim Output.add called

  say("{label(zone)}: LEAK at {sensor}")
}

pub fn decision(zone: Zone, decided: Decision) {
  match decided {
    :start(order) => say("{label(zone)}: closing {describe(order)}")
    :retry(order, attempt) => say("{label(zone)}: no answer, try {attempt} for {describe(order)}")
    :escalate(order) => say("{label(zone)}: out of tries, closing {describe(order)}")
    :alarm(order) => say(
      "{label(zone)}: ALARM: {describe(order)} never answered. SHUT OFF THE WATER BY HAND.",
      :alarm,
    )
    :already_closing => {}
    :already_handled => say("{label(zone)}: still wet, but already handled during this stop")
  }
}

pub fn confirmation(zone: Zone, order: Order) {
  claim (Output.add(kind: :main_closed) called) == (order.valve is :main)

  say(
    "{label(zone)}: CLOSED {describe(order)}",
    if order.valve is :main { :main_closed } else { :routine },
  )
}

pub fn stale_reply(order: Order) { say("ignored a reply that isn't awaited: {describe(order)}") }

pub fn unreadable_message() { say("ignored a message that couldn't be read") }

pub fn send_failed(order: Order) { say("couldn't send to {describe(order)}") }

pub fn socket_failed() {
  say("ALARM: the socket failed, and no sensor or valve can be heard", :alarm)
}

pub fn trouble_began(trouble: Trouble) {
  what = match trouble {
    :unanswering(valve) => "the {valve} valve doesn't answer"
    :silent(sensor) => "sensor {sensor} is silent"
    :low_battery(sensor) => "sensor {sensor} has a low battery"
    :unlisted(sensor) => "sensor {sensor} isn't in the file"
  }

  say("TROUBLE: {what}", :trouble)
}

pub fn trouble_ended(trouble: Trouble) {
  what = match trouble {
    :unanswering(valve) => "the {valve} valve answers again"
    :silent(sensor) => "sensor {sensor} is heard again"
    :low_battery(sensor) => "sensor {sensor} has a good battery"
    :unlisted(_) => panic("an unlisted name is a trouble for the whole run")
  }

  say("OK: {what}", :trouble)
}

pub fn stopping(pending: Int) {
  say("stopping, with {pending.with_noun("closure", "closures")} to see through")
}

pub fn stopped() { say("stopped") }

fn label(zone: Zone) -> Text {
  match zone {
    :branch(name) => name
    :unlisted => "unlisted sensor"
  }
}

fn describe(order: Order) -> Text { "the {order.valve} valve (order {order.id()})" }

fn say(line: Str, kind: LineKind = :routine) { Output.add("{Clock.now()} {line}", kind) }
