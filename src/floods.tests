import ./reading { Stage }
import ./samples { moment_at, sample_at }

const levels = Watch { flood_m: 3, clear_m: 2.8, silent_after_s: 60 }

// The readings are from minutes 0, 1, 2 and so on.
fn watched_over(stages: [Stage]) -> Watched {
  var watched = Watched { watch: levels }
  for minute, stage_m in stages { watched.track(sample_at(1m * minute, stage_m)) }
  watched
}

test "a flood begins at the flood level, and ends below the clear level" {
  expect watched_over([2.999]) == Watched { watch: levels }
  expect watched_over([2.999, 3, 2.8]).is_flooding()

  over = watched_over([2.999, 3, 2.9, 3.4, 3.4, 2.8, 2.799, 2.9, 1])
  expect over.floods == 1 and not over.is_flooding()
  expect over.last_flood == Flood {
    began_at: moment_at(1m),
    peak_m: 3.4,
    peak_at: moment_at(3m),
    ended_at: moment_at(6m),
  }
}

const stages_near_levels: [Stage; 6] = [-1000, 2.799, 2.8, 2.999, 3, 9000]

type Pick = Int where 0 <= it < 6

// This works from the whole history, which the server doesn't keep.
test "the floods are the stretches between clear readings that reach the flood level" (
  picks: List<Pick>,
) {
  stages = picks.map(pick => stages_near_levels[pick])
  var floods = List<Flood>(), from = 0
  while stages[from..].find_where(stage => stage >= 3) is some(offset) {
    began = from + offset
    ended = stages[began..].find_where(stage => stage < 2.8).map(length => began + length)
    from = ended else stages.size
    peak_m = stages[began..from].max() else panic("a flood has a reading")
    peak = began + (stages[began..].find(peak_m) else panic("the peak is a reading"))
    ended_at = ended.map(minute => moment_at(1m * minute))
    floods.push(Flood {
      began_at: moment_at(1m * began),
      peak_m,
      peak_at: moment_at(1m * peak),
      ended_at,
    })
  }

  expect watched_over(stages)
    == Watched { watch: levels, floods: floods.size, last_flood: floods.last() }
}

test "a gauge is silent only once it's more than the limit past its reading" {
  latest = sample_at(0m, stage_m: 3)
  for now in [moment_at(-5m), moment_at(0m), moment_at(1m)] {
    expect not watched_over([3]).status(latest, now).silent
  }

  expect watched_over([3]).status(latest, moment_at(1m) + 1us)
    is Status { silent: true, flooding: true, .. }
}

test "a gauge is silent only while its reading is more than 5 minutes ahead" {
  latest = sample_at(0m, stage_m: 3)
  expect not watched_over([3]).status(latest, moment_at(-5m)).silent
  expect watched_over([3]).status(latest, moment_at(-5m) - 1us)
    is Status { silent: true, flooding: true, .. }
}
