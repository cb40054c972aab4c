import ./harness/moments { at }

const laundry = Zone.branch("laundry")
const laundry_valve = Valve.branch("laundry")
const washer = Sensor.named("washer")
const tub = Sensor.named("tub")

// Starts a closure of the laundry, and returns whether it's a repeat.
fn Repeats.starts_repeat(edit self, sensor: Sensor, elapsed: Duration) -> Bool {
  @note_start(laundry, sensor, at(elapsed))
  @is_repeat(laundry)
}

// The washer has started a closure at 0 s, and the laundry valve has confirmed it at 1 s.
fn after_first_closure(window: Duration?) -> Repeats {
  var repeats = Repeats(window)
  expect not repeats.starts_repeat(washer, 0s)
  repeats.note_confirmation(laundry, laundry_valve, at(1s))
  repeats
}

test "a closure is a repeat only if it starts less than TIME after the confirmation" {
  (window, gap, is_repeat) = each<(Duration?, Duration, Bool)>(
    (500ms, 0s, true),
    (500ms, 500ms - 1us, true),
    (500ms, 500ms, false),
    (none, 0s, false),
  )
  var repeats = after_first_closure(window)
  expect repeats.starts_repeat(washer, 1s + gap) == is_repeat
}

test "after a closure that ended at the main or in an alarm, the next isn't a repeat" {
  var repeats = after_first_closure(1h)
  expect repeats.starts_repeat(washer, 2s)
  if each(true, false) { repeats.note_confirmation(laundry, :main, at(3s)) }
  expect not repeats.starts_repeat(washer, 4s)
}

test "each sensor counts by itself, however another's closure ends" {
  valve = each(laundry_valve, Valve.main)
  var repeats = after_first_closure(1h)
  expect not repeats.starts_repeat(tub, 2s)
  repeats.note_confirmation(laundry, valve, at(3s))
  expect repeats.starts_repeat(washer, 4s)
}

test "an unlisted sensor starts no repeat, and isn't remembered" {
  var repeats = Repeats(1h)
  for second in 0..2 {
    repeats.note_start(:unlisted, :named("attic"), at(1s * second))
    expect not repeats.is_repeat(:unlisted)
    repeats.note_confirmation(:unlisted, :main, at(1s * second))
  }

  expect repeats == Repeats(1h)
}
