// The status that was last worked out for each gauge, which shows when one has changed.
// The tasks share it and edit it in place, so a panic here would end the server.
must only panic explicitly

import sorted { SortedMap }
import ./period { Period }
import ./reading { GaugeName }
import ./topic { Snapshot }
import ./watch { Status }

pub shared port Statuses = Board { post, next_stale }

type Posted { status: Frozen<Status>, version: Size, lasts: Period }

data Timer { at: Moment, gauge: GaugeName }
Timer is Ordered

fn Posted.end_timer(self, gauge: GaugeName) -> Timer { Timer { at: @lasts.until, gauge } }
fn Posted.start_timer(self, gauge: GaugeName) -> Timer { Timer { at: @lasts.from, gauge } }

// The first of the ends is the next timer that the clock will pass, and the last of the starts is
// the next if it's set back.
pub type Board {
  posted: Map<GaugeName, Posted> = Map(),
  ends: SortedMap<Timer, ()> = SortedMap.new(),
  starts: SortedMap<Timer, ()> = SortedMap.new(),
}
  // Each posted status has its two timers, and there are no others.
  claim @ends.is_valid() and @starts.is_valid()
  claim every gauge, posted in @posted {
    @ends.get(posted.end_timer(gauge)) is not none
      and @starts.get(posted.start_timer(gauge)) is not none
  }
  claim every timer: Timer {
    if @ends.get(timer) is not none { @posted.get(timer.gauge)?.lasts.until == timer.at }
  }
  claim every timer: Timer {
    if @starts.get(timer) is not none { @posted.get(timer.gauge)?.lasts.from == timer.at }
  }

pub fn Board.new() -> Board { Board {} }

// Returns the status with its version, which goes up if it differs from the last one posted.
pub fn Board.post(edit self, gauge: GaugeName, status: Status, lasts: Period) -> Snapshot {
  claim @posted.get(gauge) is some(after)
    and after.status.value == status
    and after.lasts == lasts
    and result == :status(after.status, after.version)

  claim if (old @posted).get(gauge) is some(before) {
    result.version() == before.version + if before.status.value == status { 0 } else { 1 }
  }

  claim every other: GaugeName {
    other == gauge or @posted.get(other) == (old @posted).get(other)
  }

  var posted = Posted { status: Frozen.of(status), version: 0, lasts }
  if @posted.get(gauge) is some(earlier) {
    posted.version = earlier.version
    if earlier.status != posted.status { posted.version += 1 }
    _ = @ends.remove(earlier.end_timer(gauge))
    _ = @starts.remove(earlier.start_timer(gauge))
  }

  _ = @ends.put(posted.end_timer(gauge), ())
  _ = @starts.put(posted.start_timer(gauge), ())
  @posted[gauge] = posted
  :status(posted.status, posted.version)
}

// Returns a gauge whose posted status doesn't last to that time, and so may be wrong.
pub fn Board.next_stale(self, now: Moment) -> GaugeName? {
  claim if result is some(gauge) {
    @posted.get(gauge) is some(stale) and not stale.lasts.has(now)
  }

  // None is overlooked, whichever way the clock has moved.
  claim if result is none {
    every _, posted in @posted { posted.lasts.has(now) }
  }

  if @ends.first()?.key is some(end) and now > end.at { return end.gauge }
  if @starts.last()?.key is some(start) and now < start.at { return start.gauge }
  none
}
