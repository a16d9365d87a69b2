import server/saved_state { fake_tx, run_rules }
import ./samples { moment_at, sample_at }

fn state_with(latest: Reading) -> State {
  var state = State {}
  state.readings.put("weir", latest)
  state
}

fn is_allowed(before: State, after: State) -> Bool {
  var tx = fake_tx("", moment_at(100s))
  run_rules(before, after, edit tx)
  tx.broken_rule is none
}

test "the store itself refuses to remove a reading, or to replace it with one that isn't later" {
  before = state_with(sample_at(20s, 1))
  expect is_allowed(before, state_with(sample_at(21s, 2)))
  for after in [state_with(sample_at(19s, 2)), state_with(sample_at(20s, 2)), State {}] {
    expect not is_allowed(before, after)
  }
}

test "the store itself refuses a reading that's dated over 5 minutes ahead" {
  for before in [State {}, state_with(sample_at(20s, 1))] {
    expect is_allowed(before, state_with(sample_at(100s + 300s, 2)))
    expect not is_allowed(before, state_with(sample_at(100s + 301s, 2)))
  }
}

const levels = Watch { flood_m: 3, clear_m: 2, silent_after_s: 60 }

fn watched_with(latest: Reading) -> State {
  var state = state_with(latest)
  _ = state.set_watch("weir", levels) catch _ { panic("the weir has reported") }
  state
}

// Returns none for a list that isn't a valid report.
fn State.send(edit self, listed: [Reading]) -> Verdict? {
  @record("weir", try Report.of(listed), moment_at(100s)) catch _ {
    panic("there's room for the weir")
  }
}

test "the store itself refuses to lose a watch, a flood or its peak" {
  before = watched_with(sample_at(20s, 5))
  var after = copy before
  _ = after.send([sample_at(21s, 4)])
  expect is_allowed(before, after)

  match each(0..3) {
    0 => after.watches.remove("weir")
    1 => {
      _ = after.watches.update("weir", watched => watched.floods = 0)
    }
    else => {
      _ = after.watches.update("weir", watched => {
        if edit watched.last_flood is some(flood) { flood.peak_m = 4 }
      })
    }
  }

  expect not is_allowed(before, after)
}

test "the store itself refuses a reading or a watch that the floods don't agree with" {
  changes: List<(reading.Stage, reading.Stage)> = [(1, 3), (3, 4), (3, 1)]
  for (stage_m, next) in changes {
    before = watched_with(sample_at(20s, stage_m))
    var after = copy before
    after.readings.put("weir", sample_at(21s, next))
    expect not is_allowed(before, after)
  }

  for before in [State {}, state_with(sample_at(20s, 3))] {
    var after = copy before
    after.watches.put("weir", Watched { watch: levels })
    expect not is_allowed(before, after)
  }
}

// ## Lists

test "the store lets one change count several floods, but only if they begin after the old reading" {
  before = watched_with(sample_at(20s, 5))
  var after = copy before
  expect after.send([
    sample_at(21s, 1),
    sample_at(22s, 4),
    sample_at(23s, 1),
    sample_at(24s, 3),
    sample_at(25s, 1),
  ]) == :newer
  expect after.watches.get("weir")?.floods == 3 and is_allowed(before, after)

  match each(0..3) {
    0 => {
      _ = after.watches.update("weir", watched => watched.floods = 1)
    }
    1 => {
      _ = after.watches.update("weir", watched => {
        if edit watched.last_flood is some(flood) { flood.began_at = moment_at(20s) }
      })
    }
    else => {
      after.readings.put("weir", sample_at(20s, 5))
      _ = after.watches.update("weir", watched => watched.track(sample_at(26s, 5)))
    }
  }

  expect not is_allowed(before, after)
}

// The clock says 100s, so the last of these is too far ahead. The levels are 2 m and 3 m.
const times = [18s, 19s, 20s, 21s, 22s, 23s, 24s, 25s, 400s, 401s]
const stages: [reading.Stage; 5] = [1, 2, 3, 4, 5]

type TimePick = Int where 0 <= it < 10
type StagePick = Int where 0 <= it < 5
type Picks = List<(TimePick, StagePick)> where it.size <= 7

fn State.weir(self) -> (Reading?, Watched?) { (@readings.get("weir"), @watches.get("weir")) }

test "a list does what its new readings would do one at a time, in whatever order it has them" (
  first: StagePick?,
  lists: List<Picks>,
) {
  var state = if first is some(pick) {
    watched_with(sample_at(20s, stages[pick]))
  } else {
    State {}
  }

  for picks in lists {
    listed = picks.map(((time, stage)) => sample_at(times[time], stages[stage]))
    before = copy state
    var model = copy state, backward = copy state
    verdict = state.send(listed)
    expect is_allowed(before, state)
    expect backward.send(listed.reversed()) == verdict and backward.weir() == state.weir()

    heights = Set.of(picks).size
    if listed.is_empty() or Set.of(picks.map(pick => pick.0)).size < heights {
      expect verdict is none
    } else {
      oldest_first = listed.sorted_by(each => each.measured_at)
      var alone = copy before
      expect verdict == alone.send(oldest_first.last_items(1))
      if verdict is some(:first | :newer) {
        for each in oldest_first { _ = model.send([each]) }
      }
    }

    expect state.weir() == model.weir()
    _ = state.send(listed)
    expect state.weir() == model.weir()
  }
}
