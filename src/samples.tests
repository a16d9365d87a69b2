// Times and readings for the tests, each given by how long it comes after one fixed moment.
import ./reading { Reading, Stage }
import ./steady { SteadyTime }
import ./topic { Snapshot }

pub fn moment_at(offset: Duration) -> Moment { Moment.from_seconds(1_800_000_000) + offset }

pub fn steady_at(offset: Duration) -> SteadyTime { SteadyTime(moment_at(offset)) }

pub fn sample_at(offset: Duration, stage_m: Stage = 1) -> Reading {
  Reading { stage_m, measured_at: moment_at(offset) }
}

pub fn snapshot_at(offset: Duration) -> Snapshot { :reading(sample_at(offset)) }
