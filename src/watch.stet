// A gauge's watch, and the rules for when it's flooding or silent.
import json { Json }
import ./reading { Reading, Stage }

pub type SilenceSeconds = Int where 1 <= it <= 604_800

pub data Watch is Json { flood_m: Stage, clear_m: Stage, silent_after_s: SilenceSeconds }
  where clear_m <= flood_m, "clear_m can't exceed flood_m"

// Its times are those of its readings.
pub data Flood { began_at: Moment, peak_m: Stage, peak_at: Moment, ended_at: Moment? = none }

// A watch, and what it has seen.
pub data Watched { watch: Watch, floods: Size = 0, last_flood: Flood? = none }

pub data Status { flooding: Bool, silent: Bool, floods: Size, last_flood: Flood? }
pub Status is Json { writes_null = true }
pub Flood is Json { writes_null = true }

pub fn Watched.is_flooding(self) -> Bool { @last_flood is some(flood) and flood.ended_at is none }

// Takes account of the gauge's latest reading.
pub fn Watched.judge(edit self, latest: Reading) {
  Reading { stage_m, measured_at } = latest
  if edit @last_flood is some(flood) and flood.ended_at is none {
    if stage_m < @watch.clear_m {
      flood.ended_at = measured_at
    } else if stage_m > flood.peak_m {
      flood.peak_m = stage_m
      flood.peak_at = measured_at
    }
  } else if stage_m >= @watch.flood_m {
    @floods += 1
    @last_flood = Flood { began_at: measured_at, peak_m: stage_m, peak_at: measured_at }
  }
}

// The gauge is silent at any later time, until it reports again.
pub fn Watched.silent_after(self, latest: Reading) -> Moment {
  latest.measured_at + Duration.from_seconds(@watch.silent_after_s)
}

pub fn Watched.status(self, latest: Reading, now: Moment) -> Status {
  silent = now > @silent_after(latest)
  Status { flooding: @is_flooding(), silent, floods: @floods, last_flood: @last_flood }
}
