// Times for the tests of modules that are told the time, and read no clock.

pub fn at(elapsed: Duration) -> MonotonicTime { MonotonicTime.distant_past() + elapsed }
