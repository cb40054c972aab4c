// Keeps each listed sensor's time to be heard from. It uses no ports: the caller passes in the
// time.

import ./protocol { Name }

// A sensor has no deadline while it's silent.
pub type SensorChecks {
  pub readonly limit: Duration,
  pub readonly deadlines: Map<Text, MonotonicTime?>,
}
  claim every method { @limit == old @limit }

pub fn SensorChecks.new(names: [Text], limit: Duration, start: MonotonicTime) -> SensorChecks {
  claim result.limit == limit
  claim every name: Text { result.deadlines.has(name) == names.has(name) }
  claim every _, deadline in result.deadlines { deadline == start + limit }

  var deadlines = Map<Text, MonotonicTime?>()
  for name in names { deadlines[name] = start + limit }
  SensorChecks { limit, deadlines }
}

pub spec fn SensorChecks.is_overdue(self, name: Text, now: MonotonicTime) -> Bool {
  @deadlines.get(name) is some(some(deadline)) and now >= deadline
}

// Gives the sensor its whole time again. Returns false if it isn't listed.
pub fn SensorChecks.hear(edit self, name: Name, now: MonotonicTime) -> Bool {
  claim result == (old @deadlines).has(name) and result == @deadlines.has(name)
  claim if result { @deadlines[name] == now + @limit }
  claim every other: Text {
    other == name or @deadlines.get(other) == (old @deadlines).get(other)
  }

  edit deadline = @deadlines.get(name) else return false
  deadline = now + @limit
  true
}

// Returns the sensors that have gone silent since the last call.
pub fn SensorChecks.take_overdue(edit self, now: MonotonicTime) -> List<Text> {
  claim every name: Text { result.has(name) == (old self).is_overdue(name, now) }
  claim every name: Text { @deadlines.has(name) == (old @deadlines).has(name) }
  claim every name, was in old @deadlines {
    if result.has(name) { @deadlines[name] is none } else { @deadlines[name] == was }
  }

  var overdue = List<Text>()
  for name, deadline in @deadlines {
    if deadline is some(time) and now >= time { overdue.push(name) }
  }

  for name in overdue { @deadlines[name] = none }
  overdue
}

pub fn SensorChecks.next_deadline(self) -> MonotonicTime {
  claim every _, deadline in @deadlines {
    if deadline is some(time) { result <= time }
  }

  var earliest = MonotonicTime.distant_future()
  for _, deadline in @deadlines {
    if deadline is some(time) { earliest = min(earliest, time) }
  }

  earliest
}
