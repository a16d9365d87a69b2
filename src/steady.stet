// The clock for subscribers' timers and Observe numbers. It begins at the machine's time, and then
// runs on by itself, so setting the machine's clock can't hurry a retry or turn a number back.
// A plain Moment is always a time on the machine's clock, or on a gauge's.
must not panic

import ./period { year_10000 }

pub type SteadyTime = distinct Moment

// The claims about waits use these as the code does, so each has a claim that says what it means.

pub fn SteadyTime.plus(self, time: Duration) -> SteadyTime {
  claim result.value == @value + time

  SteadyTime(@value + time)
}

pub fn SteadyTime.minus(self, time: Duration) -> SteadyTime {
  claim result.value == @value - time

  SteadyTime(@value - time)
}

pub fn SteadyTime.since(self, earlier: SteadyTime) -> Duration {
  claim result == @value - earlier.value

  @value - earlier.value
}

pub fn SteadyTime.ms(self) -> Int {
  claim result == @value.ms()

  @value.ms()
}

pub const distant_past = SteadyTime(Moment.epoch())

// Arithmetic on a time stops at the end of its range, so claims about a wait stop well before.
pub const end_of_time = SteadyTime(year_10000)

// A MonotonicTime wouldn't do, since Observe numbers have to go on rising after a restart.
pub type SteadyClock { started_at: Moment, started_monotonic: MonotonicTime }

pub fn SteadyClock.start() -> SteadyClock {
  SteadyClock { started_at: Clock.now(), started_monotonic: Clock.monotonic() }
}

pub fn SteadyClock.now(self) -> SteadyTime {
  SteadyTime(@started_at + (Clock.monotonic() - @started_monotonic))
}
