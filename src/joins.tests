import ./harness/moments { at }
import ./protocol { Order }

const laundry = Zone.branch("laundry")
const washer = Sensor.named("washer")
const tub = Sensor.named("tub")
const start = Decision.start(Order { valve: :branch("laundry"), run: 7, number: 1 })

test "a joining sensor is named unless its previous report, of any kind, came less than TIME before" {
  (window, gap, is_named) = each<(Duration?, Duration, Bool)>(
    (500ms, 0s, false),
    (500ms, 500ms - 1us, false),
    (500ms, 500ms, true),
    (none, 0s, true),
  )
  var joins = Joins(window)
  _ = joins.note_report(laundry, tub, each(start, :already_closing, :already_handled), at(1s))
  expect not joins.note_report(laundry, washer, start, at(1s))
  expect joins.note_report(laundry, tub, :already_closing, at(1s + gap)) == is_named

  // Even if it joined without a line, it has joined.
  expect not joins.note_report(laundry, tub, :already_closing, at(1h))
}

test "an unlisted sensor joins without a line, and isn't remembered" {
  var joins = Joins(1h)
  expect not joins.note_report(:unlisted, :named("attic"), start, at(0s))
  expect not joins.note_report(:unlisted, :named("cellar"), :already_closing, at(0s))
  expect joins == Joins(1h)
}
