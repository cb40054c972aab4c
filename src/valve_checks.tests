import ./harness/moments { at }

const laundry = Valve.branch("laundry")

fn new_checks() -> ValveChecks {
  ValveChecks([:main, laundry], Policy { attempts: 2, timeout: 1s }, 1m, run: 8, start: at(0s))
}

fn check_of(valve: Valve, number: u64) -> Check { Check { valve, run: 8, number } }

test "a check that runs out of tries ends, and the next one has a new id" {
  var checks = new_checks()
  expect checks.overdue(at(0s)) == [:main, laundry]
  for second in 0..2 {
    expect checks.advance(laundry, at(1s * second)) == :send(check_of(laundry, 1))
    expect checks.advance(laundry, at(1h)) is none  // The try hasn't been sent yet.
    checks.start_timer(check_of(laundry, 1), at(1s * second))
    expect checks.advance(laundry, at(1s * (second + 1) - 1us)) is none
  }

  expect checks.advance(laundry, at(2s)) == :give_up
  expect not checks.answer(check_of(laundry, 1), at(3s))
  expect checks.advance(laundry, at(62s - 1us)) is none
  expect checks.advance(laundry, at(62s)) == :send(check_of(laundry, 2))
}

test "an answer counts once, even before its receipt, and the rest is timed from it" {
  var checks = new_checks()
  _ = checks.advance(:main, at(0s))
  _ = checks.advance(laundry, at(0s))
  expect checks.answer(check_of(:main, 1), at(300ms))
  expect not checks.answer(check_of(:main, 1), at(400ms))
  checks.start_timer(check_of(:main, 1), at(0s))
  expect checks.next_deadline() == at(1m + 300ms)
}

test "an answer with the wrong valve, run or number counts for nothing" {
  var checks = new_checks()
  _ = checks.advance(:main, at(0s))
  _ = checks.advance(laundry, at(0s))
  reply = each(check_of(laundry, 1), check_of(:main, 2), check_of(:branch("attic"), 1), Check {
    ..check_of(:main, 1),
    run: 7,
  })

  expect not checks.answer(reply, at(0s))
  expect checks.overdue(at(1h)).is_empty()
}
