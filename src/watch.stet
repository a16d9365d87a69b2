// A gauge's watch and its status, as clients send and receive them.
must not panic

import json { Json }
import ./reading { Stage }

pub type SilenceSeconds = Int where 1 <= it <= 604_800

pub data Watch is Json { flood_m: Stage, clear_m: Stage, silent_after_s: SilenceSeconds }
  where clear_m <= flood_m, "clear_m can't exceed flood_m"

// Its times are those of its readings.
pub data Flood { began_at: Moment, peak_m: Stage, peak_at: Moment, ended_at: Moment? = none }

pub data Status { flooding: Bool, silent: Bool, floods: Size, last_flood: Flood? }
pub Status is Json { writes_null = true }
pub Flood is Json { writes_null = true }
