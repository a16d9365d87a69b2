import server/saved_state { fake_tx, run_rules }

fn state_with(stage_m: reading.Stage, seconds: Int) -> State {
  var state = State {}
  state.readings.put("weir", Reading { stage_m, measured_at: Moment.from_seconds(seconds) })
  state
}

fn is_allowed(before: State, after: State) -> Bool {
  var tx = fake_tx("", Moment.from_seconds(100))
  run_rules(before, after, edit tx)
  tx.broken_rule is none
}

test "the store itself refuses to remove a reading, or to replace it with one that isn't later" {
  before = state_with(1, 20)
  expect is_allowed(before, state_with(2, 21))
  for after in [state_with(2, 19), state_with(2, 20), State {}] {
    expect not is_allowed(before, after)
  }
}

test "the store itself refuses a reading that's dated over 5 minutes ahead" {
  for before in [State {}, state_with(1, 20)] {
    expect is_allowed(before, state_with(2, 100 + 300))
    expect not is_allowed(before, state_with(2, 100 + 301))
  }
}

const levels = Watch { flood_m: 3, clear_m: 2, silent_after_s: 60 }

fn watched_at(stage_m: reading.Stage, seconds: Int) -> State {
  var state = state_with(stage_m, seconds)
  _ = state.set_watch("weir", levels) catch _ { panic("the weir has reported") }
  state
}

test "the store itself refuses to lose a watch, a flood or its peak" {
  before = watched_at(5, 20)
  var after = copy before
  _ = after.record(
    "weir",
    Reading { stage_m: 4, measured_at: Moment.from_seconds(21) },
    Moment.from_seconds(21),
  )
  expect is_allowed(before, after)

  match each(0..3) {
    0 => after.watches.remove("weir")
    1 => {
      _ = after.watches.update("weir", watched => watched.floods = 0)
    }
    else => {
      _ = after.watches.update("weir", watched => {
        if edit watched.last_flood is some(flood) { flood.peak_m = 4 }
      })
    }
  }

  expect not is_allowed(before, after)
}

test "the store itself refuses a reading or a watch that the floods don't agree with" {
  changes: List<(reading.Stage, reading.Stage)> = [(1, 3), (3, 4), (3, 1)]
  for (stage_m, next) in changes {
    before = watched_at(stage_m, 20)
    var after = copy before
    after.readings.put("weir", Reading { stage_m: next, measured_at: Moment.from_seconds(21) })
    expect not is_allowed(before, after)
  }

  for before in [State {}, state_with(3, 20)] {
    var after = copy before
    after.watches.put("weir", Watched { watch: levels })
    expect not is_allowed(before, after)
  }
}
