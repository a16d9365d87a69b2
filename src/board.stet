// The status that was last worked out for each gauge, which shows when one has changed.
// The tasks share it and edit it in place, so a panic here would end the server.
must only panic explicitly

import sorted { SortedMap }
import ./period { Period }
import ./reading { GaugeName }
import ./topic { Snapshot }
import ./watch { Status }

pub shared port Statuses = Board { post, next_stale }

type Posted { status: Frozen<Status>, version: Size, lasts: Period }

// The ends of the statuses' periods sort before their starts. So the first timer is the next that
// the clock will pass, and the last is the next if it's set back.
type Timer = (Bool, Moment, GaugeName)

fn Posted.end_timer(self, gauge: GaugeName) -> Timer { (false, @lasts.until, gauge) }
fn Posted.start_timer(self, gauge: GaugeName) -> Timer { (true, @lasts.from, gauge) }

pub type Board {
  posted: Map<GaugeName, Posted> = Map(),
  timers: SortedMap<Timer, ()> = SortedMap.new(),
}
  // Each posted status has its two timers, and there are no others.
  claim @timers.is_valid()
  claim every gauge, posted in @posted {
    @timers.get(posted.end_timer(gauge)) is not none
      and @timers.get(posted.start_timer(gauge)) is not none
  }
  claim every timer: Timer {
    if @timers.get(timer) is not none {
      @posted.get(timer.2) is some(posted)
        and (timer == posted.end_timer(timer.2) or timer == posted.start_timer(timer.2))
    }
  }

pub fn Board.new() -> Board { Board {} }

// Returns the status with its version, which goes up if it differs from the last one posted.
pub fn Board.post(edit self, gauge: GaugeName, status: Status, lasts: Period) -> Snapshot {
  claim @posted.get(gauge) is some(after)
    and after.status.value == status
    and after.lasts == lasts
    and result == :status(after.status, after.version)

  claim if (old @posted).get(gauge) is some(before) {
    result.version() == before.version + if before.status.value == status { 0 } else { 1 }
  }

  claim every other: GaugeName {
    other == gauge or @posted.get(other) == (old @posted).get(other)
  }

  var posted = Posted { status: Frozen.of(status), version: 0, lasts }
  if @posted.get(gauge) is some(earlier) {
    posted.version = earlier.version
    if earlier.status != posted.status { posted.version += 1 }
    _ = @timers.remove(earlier.end_timer(gauge))
    _ = @timers.remove(earlier.start_timer(gauge))
  }

  _ = @timers.put(posted.end_timer(gauge), ())
  _ = @timers.put(posted.start_timer(gauge), ())
  @posted[gauge] = posted
  :status(posted.status, posted.version)
}

// Returns a gauge whose posted status doesn't last to that time, and so may be wrong.
pub fn Board.next_stale(self, now: Moment) -> GaugeName? {
  claim if result is some(gauge) {
    @posted.get(gauge) is some(stale) and not stale.lasts.has(now)
  }

  // None is overlooked, whichever way the clock has moved.
  claim if result is none {
    every _, posted in @posted { posted.lasts.has(now) }
  }

  if @timers.first()?.key is some((false, moment, gauge)) and now > moment { return gauge }
  if @timers.last()?.key is some((true, moment, gauge)) and now < moment { return gauge }
  none
}
