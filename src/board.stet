// The status that was last worked out for each gauge, which shows when one has changed.
// The tasks share it and edit it in place, so a panic here would end the server.
must only panic explicitly

import sorted { SortedMap }
import ./reading { GaugeName }
import ./topic { Snapshot }
import ./watch { Status }

pub shared port Statuses = Board { post, next_stale }

type Posted { status: Frozen<Status>, version: Size, silent_after: Moment }

// The gauges that aren't silent sort first. So the first timer is the next to fall silent, and the
// last is the next to stop being silent if the clock is set back.
type Timer = (Bool, Moment, GaugeName)

fn Posted.timer(self, gauge: GaugeName) -> Timer { (@status.silent, @silent_after, gauge) }

pub type Board {
  posted: Map<GaugeName, Posted> = Map(),
  timers: SortedMap<Timer, ()> = SortedMap.new(),
}
  // Each posted status has one timer, and there are no others.
  claim @timers.is_valid()
  claim every gauge, posted in @posted { @timers.get(posted.timer(gauge)) is not none }
  claim every timer: Timer {
    if @timers.get(timer) is not none {
      @posted.get(timer.2) is some(posted) and posted.timer(timer.2) == timer
    }
  }

pub fn Board.new() -> Board { Board {} }

// Returns the status with its version, which goes up if it differs from the last one posted.
pub fn Board.post(edit self, gauge: GaugeName, status: Status, silent_after: Moment) -> Snapshot {
  claim @posted.get(gauge) is some(after)
    and after.status.value == status
    and after.silent_after == silent_after
    and result == :status(after.status, after.version)

  claim if (old @posted).get(gauge) is some(before) {
    result.version() == before.version + if before.status.value == status { 0 } else { 1 }
  }

  claim every other: GaugeName {
    other == gauge or @posted.get(other) == (old @posted).get(other)
  }

  var posted = Posted { status: Frozen.of(status), version: 0, silent_after }
  if @posted.get(gauge) is some(earlier) {
    posted.version = earlier.version
    if earlier.status != posted.status { posted.version += 1 }
    _ = @timers.remove(earlier.timer(gauge))
  }

  _ = @timers.put(posted.timer(gauge), ())
  @posted[gauge] = posted
  :status(posted.status, posted.version)
}

// Returns a gauge whose posted status is wrong about its silence at that time.
pub fn Board.next_stale(self, now: Moment) -> GaugeName? {
  claim if result is some(gauge) {
    @posted.get(gauge) is some(stale) and stale.status.silent != (now > stale.silent_after)
  }

  // None is overlooked, whichever way the clock has moved.
  claim if result is none {
    every _, posted in @posted { posted.status.silent == (now > posted.silent_after) }
  }

  if @timers.first()?.key is some((false, moment, gauge)) and now > moment { return gauge }
  if @timers.last()?.key is some((true, moment, gauge)) and now <= moment { return gauge }
  none
}
