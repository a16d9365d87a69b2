import ./reading { Stage }

const levels = Watch { flood_m: 3, clear_m: 2.8, silent_after_s: 60 }

fn at(minute: Int) -> Moment { Moment.from_seconds(1_800_000_000 + 60 * minute) }

// The readings are from minutes 0, 1, 2 and so on.
fn watched_over(stages: [Stage]) -> Watched {
  var watched = Watched { watch: levels }
  for minute, stage_m in stages { watched.track(Reading { stage_m, measured_at: at(minute) }) }
  watched
}

test "a flood begins at the flood level, and ends below the clear level" {
  expect watched_over([2.999]) == Watched { watch: levels }
  expect watched_over([2.999, 3, 2.8]).is_flooding()

  over = watched_over([2.999, 3, 2.9, 3.4, 3.4, 2.8, 2.799, 2.9, 1])
  expect over.floods == 1 and not over.is_flooding()
  expect over.last_flood == Flood { began_at: at(1), peak_m: 3.4, peak_at: at(3), ended_at: at(6) }
}

const stages_near_levels: [Stage; 6] = [-1000, 2.799, 2.8, 2.999, 3, 9000]

type Pick = Int where 0 <= it < 6

// This works from the whole history, which the server doesn't keep.
test "the floods are the stretches between clear readings that reach the flood level" (
  picks: List<Pick>,
) {
  stages = picks.map(pick => stages_near_levels[pick])
  var floods = List<Flood>(), from = 0
  while stages[from..].find_where(stage => stage >= 3) is some(offset) {
    began = from + offset
    ended = stages[began..].find_where(stage => stage < 2.8).map(length => began + length)
    from = ended else stages.size
    peak_m = stages[began..from].max() else panic("a flood has a reading")
    peak = began + (stages[began..].find(peak_m) else panic("the peak is a reading"))
    ended_at = ended.map(minute => at(minute))
    floods.push(Flood { began_at: at(began), peak_m, peak_at: at(peak), ended_at })
  }

  expect watched_over(stages)
    == Watched { watch: levels, floods: floods.size, last_flood: floods.last() }
}

test "a gauge is silent only once it's more than the limit past its reading" {
  latest = Reading { stage_m: 3, measured_at: at(0) }
  for now in [at(-5), at(0), at(1)] { expect not watched_over([3]).status(latest, now).silent }
  expect watched_over([3]).status(latest, at(1) + 1us)
    is Status { silent: true, flooding: true, .. }
}

test "a gauge is silent only while its reading is more than 5 minutes ahead" {
  latest = Reading { stage_m: 3, measured_at: at(0) }
  expect not watched_over([3]).status(latest, at(-5)).silent
  expect watched_over([3]).status(latest, at(-5) - 1us)
    is Status { silent: true, flooding: true, .. }
}
