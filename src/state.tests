import server/saved_state { fake_tx, run_rules }

fn state_with(stage_m: reading.Stage, seconds: Int) -> State {
  var state = State {}
  state.readings.put("weir", Reading { stage_m, measured_at: Moment.from_seconds(seconds) })
  state
}

fn is_allowed(before: State, after: State) -> Bool {
  var tx = fake_tx("", Moment.from_seconds(100))
  run_rules(before, after, edit tx)
  tx.broken_rule is none
}

test "the store itself refuses to remove a reading, or to replace it with one that isn't later" {
  before = state_with(1, 20)
  expect is_allowed(before, state_with(2, 21))
  for after in [state_with(2, 19), state_with(2, 20), State {}] {
    expect not is_allowed(before, after)
  }
}

test "the store itself refuses a reading that's dated over 5 minutes ahead" {
  for before in [State {}, state_with(1, 20)] {
    expect is_allowed(before, state_with(2, 100 + 300))
    expect not is_allowed(before, state_with(2, 100 + 301))
  }
}
