// The saved data, which is the latest reading from each gauge, and its watch and floods.
import server/saved_state
import server/store
import ./floods { Watched, tracked, tracked_in_turn }
import ./reading { GaugeName, Reading, Verdict }
import ./report { Report }
import ./watch { Watch }

const max_gauges = 100_000

pub type State {
  pub readonly readings: store.Table<GaugeName, Reading> = store.Table(max_rows: max_gauges),
  pub readonly watches: store.Table<GaugeName, Watched> = store.Table(max_rows: max_gauges),
}

pub State is store.Tables

pub const database = saved_state.Database<State>.new()

pub State is saved_state.Stored {
  // This runs after every change, and nothing is saved if the rule is broken.
  fn rules(before: State, after: State, edit tx: saved_state.Tx) {
    only_moves_forward = after.readings.all_changes(
      before.readings,
      (_, earlier, later) => match (earlier, later) {
        (none, _) => true
        (some(_), none) => false
        (some(was), some(now)) => now == was or now.measured_at > was.measured_at
      },
    )
    kept_moving_forward =
      tx.keeps_rule("a reading gives way only to one that was measured later", only_moves_forward)
    proved require kept_moving_forward

    is_timely = after.readings.all_new_values(
      before.readings,
      saved => saved.measured_at,
      measured_at => measured_at <= tx.now + 5m,
    )
    kept_timely = tx.keeps_rule("no reading is dated over 5 minutes ahead", is_timely)
    proved require kept_timely

    loses_no_flood = after.watches.all_changes(before.watches, (gauge, earlier, later) => {
      now = later else return false
      was = earlier else Watched { watch: now.watch }
      latest = before.readings.get(gauge)
      now.keeps_floods_of(was)
        or (after.readings.get(gauge) != latest and now.has_flooded_since(was, latest))
    })

    kept_floods = tx.keeps_rule("no watch or flood is lost", loses_no_flood)
    proved require kept_floods

    agrees = after.watches.all_changes(before.watches, (gauge, _, _) => after.agrees_at(gauge))
      and after.readings.all_changes(before.readings, (gauge, _, _) => after.agrees_at(gauge))
    kept_agreeing = tx.keeps_rule("a gauge's floods agree with its reading", agrees)
    proved require kept_agreeing
  }
}

fn State.agrees_at(self, gauge: GaugeName) -> Bool {
  watched = @watches.get(gauge) else return true
  @readings.get(gauge) is some(latest) and watched.agrees_with(latest)
}

pub fn State.gauge_names(self, after: GaugeName?, limit: Size) -> List<GaugeName> {
  rows = if after is some(name) { @readings.all().after(name) } else { @readings.all() }
  rows.limit(limit).keys()
}

// Returns none if the gauge has no watch.
pub fn State.watched(self, gauge: GaugeName) -> (Watched, Reading)? {
  claim result?.0 == @watches.row(gauge)
  claim if result is some((_, latest)) { @readings.row(gauge) == latest }

  watched = try @watches.get(gauge)
  (watched, @readings.get(gauge) else panic("only a gauge that has reported has a watch"))
}

pub data TooManyGauges {}

pub fn State.record(edit self, gauge: GaugeName, report: Report, now: Moment) -> Verdict {
  spec stored = (old @readings).row(gauge)
  spec newest = report.newest()
  spec is_latest = stored is not some(other) or newest.measured_at > other.measured_at
  spec is_worth_keeping = is_latest and newest.measured_at <= now + 5m

  // A reading that's worth keeping is stored, unless it's from a new gauge and there's no room.
  claim fails == (is_worth_keeping and stored is none and (old @readings).size() >= 100_000)
  claim @readings.row(gauge) == if succeeds and is_worth_keeping { newest } else { stored }
  claim every other: GaugeName {
    other == gauge or @readings.row(other) == (old @readings).row(other)
  }

  // The verdict, which decides what the gauge is told, says truly whether its newest reading is
  // stored, unless an older one is dated too far ahead.
  claim if succeeds {
    (result is :first | :newer | :repeated)
      == (@readings.row(gauge) == newest
        and every each in report.readings { each == newest or each.measured_at <= now + 5m })
  }

  // The gauge's watch tracks just the new readings of the reports that are kept.
  claim @watches.row(gauge) == match (old @watches).row(gauge) {
    some(before) if succeeds and is_worth_keeping =>
      tracked_in_turn(before, report.new_since(stored))
    before => before
  }

  claim @watches.differs_only_at(old @watches, gauge)

  // A gauge that's told to discard its new readings loses no flood by that.
  claim if succeeds
      and result is :first | :newer | :repeated
      and (old @watches).row(gauge) is some(before) {
    @watches.row(gauge) is some(after) and every each in report.readings {
      is_new = stored is not some(other) or each.measured_at > other.measured_at
      if is_new and each.stage_m >= before.watch.flood_m { after.has_counted(each, before) }
    }
  }

  latest = @readings.get(gauge)
  verdict = report.judge(latest, now)
  if verdict is :first and @readings.size() >= max_gauges { fail TooManyGauges {} }
  if verdict.is_kept {
    @readings.put(gauge, report.newest())
    _ = @watches.update(gauge, watched => watched.track_all(report.new_since(latest)))
  }

  verdict
}

pub data NeverReported {}

// Returns whether it's the gauge's first watch.
pub fn State.set_watch(edit self, gauge: GaugeName, watch: Watch) -> Bool {
  spec stored = (old @watches).row(gauge)
  claim fails == (@readings.row(gauge) is none)
  claim if succeeds { result == (stored is none) }

  // The new levels apply to the latest reading, starting from the floods that there have been.
  claim if @readings.row(gauge) is some(saved) {
    @watches.row(gauge) == tracked(
      Watched { watch, floods: stored?.floods else 0, last_flood: stored?.last_flood },
      saved,
    )
  }

  claim @watches.differs_only_at(old @watches, gauge) and identical(@readings, old @readings)

  latest = @readings.get(gauge) else fail NeverReported {}
  earlier = @watches.get(gauge)
  var watched = earlier else Watched { watch }
  watched.watch = watch
  watched.track(latest)
  @watches.put(gauge, watched)
  earlier is none
}
