// The rules for when a watched gauge is flooding or silent.
import ./period { Period }
import ./reading { Reading, is_oldest_first, max_clock_lead }
import ./watch { Flood, Status, Watch }

// A watch, and what it has seen.
pub data Watched { watch: Watch, floods: Size = 0, last_flood: Flood? = none }

pub fn Watched.is_flooding(self) -> Bool { @last_flood is some(flood) and flood.ended_at is none }

// Whether a reading at the flood level is part of the last flood, and a clear one has ended it.
pub fn Watched.agrees_with(self, latest: Reading) -> Bool {
  match @last_flood {
    some(flood) if flood.ended_at is none => @watch.clear_m <= latest.stage_m <= flood.peak_m
    else => latest.stage_m < @watch.flood_m
  }
}

// Whether a flood that has begun since `before` is counted, and none is forgotten or made smaller.
pub fn Watched.keeps_floods_of(self, before: Watched) -> Bool {
  if @floods != before.floods {
    return @floods == before.floods + 1 and @is_flooding() and not before.is_flooding()
  }

  match (before.last_flood, @last_flood) {
    (some(was), some(flood)) if was.ended_at is none =>
      flood.began_at == was.began_at and flood.peak_m >= was.peak_m
    (was, flood) => flood == was
  }
}

// Whether the count has gone up, and the last flood began after the earlier reading, if any. A list
// can end a flood and begin others, and then the count is all that's left of those before the last.
pub fn Watched.has_flooded_since(self, before: Watched, earlier: Reading?) -> Bool {
  @floods > before.floods
    and @last_flood is some(flood)
    and (earlier is not some(other) or flood.began_at > other.measured_at)
}

// Takes account of the gauge's latest reading, which may begin a flood, raise its peak or end it.
pub fn Watched.track(edit self, latest: Reading) {
  spec stage = latest.stage_m
  spec at = latest.measured_at
  claim @watch == old @watch
  claim if old @last_flood is some(was) and was.ended_at is none {
    @floods == old @floods
      and @last_flood
        == if stage < @watch.clear_m {
          Flood { ..was, ended_at: at }
        } else {
          Flood {
            ..was,
            peak_m: max(was.peak_m, stage),
            peak_at: if stage > was.peak_m { at } else { was.peak_at },
          }
        }
  } else if stage >= @watch.flood_m {
    @floods == old @floods + 1 and @last_flood == Flood { began_at: at, peak_m: stage, peak_at: at }
  } else {
    self == old self
  }

  // No flood is lost, and high water is never shown as calm.
  claim @keeps_floods_of(old self) and @agrees_with(latest)
  claim if stage >= @watch.flood_m {
    @last_flood is some(flood) and flood.ended_at is none and flood.peak_m >= stage
  }

  Reading { stage_m, measured_at } = latest
  if edit @last_flood is some(flood) and flood.ended_at is none {
    if stage_m < @watch.clear_m {
      flood.ended_at = measured_at
    } else if stage_m > flood.peak_m {
      flood.peak_m = stage_m
      flood.peak_at = measured_at
    }
  } else if stage_m >= @watch.flood_m {
    @floods += 1
    @last_flood = Flood { began_at: measured_at, peak_m: stage_m, peak_at: measured_at }
  }
}

// Whether a high reading since `before` belongs to a counted flood. That's either the last flood,
// whose peak is no lower, or one that was counted before the last began.
pub spec fn Watched.has_counted(self, high: Reading, before: Watched) -> Bool {
  at = high.measured_at
  count_with_it = before.floods + if before.is_flooding() { 0 } else { 1 }
  @last_flood is some(flood)
    and ((@floods >= count_with_it
        and flood.peak_m >= high.stage_m
        and (flood.ended_at is not some(end) or end > at))
      or (@floods > count_with_it and flood.began_at > at))
}

// Takes account of each new reading in turn, since any of them may begin or end a flood.
pub fn Watched.track_all(edit self, oldest_first: [Reading]) {
  proved require is_oldest_first(oldest_first)
  claim @watch == old @watch
  claim self == tracked_in_turn(old self, oldest_first)
  claim if oldest_first.last() is some(latest) { @agrees_with(latest) }
  claim @keeps_floods_of(old self)
    or (@floods > old @floods
      and @last_flood is some(flood)
      and flood.began_at >= oldest_first[0].measured_at)

  // No flood is lost, wherever it stands among the readings.
  claim every each in oldest_first {
    if each.stage_m >= @watch.flood_m { @has_counted(each, old self) }
  }

  for each in oldest_first { @track(each) }
}

// This is `Watched.track` in a form that a claim can call.
pub fn tracked(take watched: Watched, latest: Reading) -> Watched {
  watched.track(latest)
  watched
}

pub spec fn tracked_in_turn(watched: Watched, readings: [Reading]) -> Watched {
  last = readings.last() else return watched
  tracked(tracked_in_turn(watched, readings[..readings.size - 1]), last)
}

// When the gauge isn't silent. Before that, its reading is far enough ahead to shut out true ones.
fn Watched.time_alive(self, latest: Reading) -> Period {
  Period {
    from: latest.measured_at - max_clock_lead,
    until: latest.measured_at + Duration.from_seconds(@watch.silent_after_s),
  }
}

pub fn Watched.status(self, latest: Reading, now: Moment) -> Status {
  claim result.silent
    == (now > latest.measured_at + 1s * @watch.silent_after_s or latest.measured_at > now + 5m)
  claim result.flooding == (@last_flood is some(flood) and flood.ended_at is none)
  claim result.floods == @floods and result.last_flood == @last_flood

  silent = not @time_alive(latest).has(now)
  Status { flooding: @is_flooding(), silent, floods: @floods, last_flood: @last_flood }
}

// The clock can move anywhere in this period, and leave the status as it is now.
pub fn Watched.status_lasts(self, latest: Reading, now: Moment) -> Period {
  claim result.has(now)
  claim every other: Moment {
    if result.has(other) { @status(latest, other) == @status(latest, now) }
  }

  @time_alive(latest).part_with(now)
}

// Whatever the clock read earlier, a gauge that looks alive isn't shut out for over 5 minutes.
pub proof fn a_gauge_that_looks_alive_is_heard(
  watched: Watched,
  latest: Reading,
  now: Moment,
  next: Reading,
) {
  require next.measured_at - now > 5m
  claim watched.status(latest, now).silent or reading.judge(next, latest, next.measured_at).is_kept
}
