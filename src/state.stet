// The saved data, which is the latest reading from each gauge.
import server/saved_state
import server/store
import ./reading { GaugeName, Reading, Verdict }

const max_gauges = 100_000

pub type State {
  pub readonly readings: store.Table<GaugeName, Reading> = store.Table(max_rows: max_gauges),
}

pub State is store.Tables

pub const database = saved_state.Database<State>.new()

pub State is saved_state.Stored {
  // This runs after every change, and nothing is saved if the rule is broken.
  fn rules(before: State, after: State, edit tx: saved_state.Tx) {
    only_moves_forward = after.readings.all_changes(
      before.readings,
      (_, earlier, later) => match (earlier, later) {
        (none, _) => true
        (some(_), none) => false
        (some(was), some(now)) => now == was or now.measured_at > was.measured_at
      },
    )
    tx.guard_rule("a reading gives way only to one that was measured later", only_moves_forward)
  }
}

pub fn State.gauge_names(self, after: GaugeName?, limit: Size) -> List<GaugeName> {
  rows = if after is some(name) { @readings.all().after(name) } else { @readings.all() }
  rows.limit(limit).keys()
}

pub data TooManyGauges {}

pub fn State.record(edit self, gauge: GaugeName, report: Reading, now: Moment) -> Verdict {
  verdict = reading.judge(report, @readings.get(gauge), now)
  if verdict is :first and @readings.size() >= max_gauges { fail TooManyGauges {} }
  if verdict.is_kept { @readings.put(gauge, report) }
  verdict
}
