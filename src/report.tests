import tasks
import server/scenarios { kill, move_clock, power_loss, set_disk_fault, start, wait }
import ./clients {
  Client, calm, code_of, flood_status, get, list_of, put, reading_at, reading_from, watch_of,
}
import ./samples { moment_at, sample_at }
import ./scenes { with_reading_follower, with_status_follower }

with scenarios

fn report_of(listed: [Reading]) -> Report { Report.of(listed) else panic("the list is valid") }

test "a report has its readings oldest first, and each once" {
  report =
    report_of([sample_at(2m, stage_m: 5), sample_at(3m), sample_at(1m), sample_at(2m, stage_m: 5)])
  expect report.readings == [sample_at(1m), sample_at(2m, stage_m: 5), sample_at(3m)]
    and report.newest() == sample_at(3m)
}

test "a report needs a reading, and can't have two heights at one time" {
  expect Report.of([]) is none
  expect Report.of([
    sample_at(1m, stage_m: 1),
    sample_at(2m),
    sample_at(1m, stage_m: 1),
    sample_at(1m, stage_m: 2),
  ]) is none
}

test "only the readings that are later than the stored one are new" {
  report = report_of([sample_at(1m), sample_at(2m), sample_at(3m)])
  expect report.new_since(none) == report.readings
  expect report.new_since(sample_at(2m, stage_m: 7)) == [sample_at(3m)]
    and report.new_since(sample_at(3m)) == []
}

test "a report fares as its newest reading would, unless any of them is too far ahead" {
  report = report_of([sample_at(10m), sample_at(20m)])
  now = moment_at(15m)
  expect report.judge(none, now) == :first
    and report.judge(sample_at(10m, stage_m: 7), now) == :newer
  expect report.judge(sample_at(20m), now) == :repeated
    and report.judge(sample_at(20m, stage_m: 7), now) == :outdated
  expect report.judge(none, now - 1us) == :from_the_future

  // The clock has been set back since the report was saved.
  expect report.judge(sample_at(20m), moment_at(5m)) == :repeated
  expect report.judge(sample_at(20m), moment_at(4m)) == :from_the_future
}

// ## Scenes

// Each reading is a height and a minute.
fn backlog(readings: [(Str, Int)]) -> Text {
  list_of(readings.map(((stage, minute)) => reading_at(minute, stage)))
}

fn Client.send_list(edit self, readings: [(Str, Int)]) -> Text {
  @report("weir", backlog(readings))
}

test "only a list's newest reading is kept and sent, and sending the list again changes nothing" {
  with_reading_follower((gauge, warden) => {
    newest = reading_at(3, "1.300")
    expect gauge.send_list([("1.1", 1), ("1.3", 3), ("1.2", 2)]) == "2.04"
    expect gauge.read("weir") == newest and warden.hear_all(5s) == [newest]
    expect gauge.send_list([("1.2", 2), ("1.3", 3), ("1.1", 1)]) == "2.04"
    expect warden.hear_all(5s) == []

    kill()
    start([])
    expect gauge.read("weir") == newest
  })
}

test "a list can be a gauge's first report, unless it's empty" {
  with_reading_follower((gauge, _) => {
    expect gauge.report("ford", "[]") == "4.00" and gauge.read("ford") == "4.04"
    expect gauge.report("ford", backlog([("1.2", 2), ("1.1", 1), ("1.2", 2)])) == "2.01"
    expect gauge.read("ford") == reading_at(2, "1.200")
    expect gauge.ask(get(".well-known/core")).payload
      == "</gauges/ford>;ct=50;obs,</gauges/weir>;ct=50;obs"
  })
}

test "a list gets the answer that its newest reading would" {
  with_reading_follower((gauge, warden) => {
    expect gauge.report("weir", reading_at(5, "1.5")) == "2.04"
    expect warden.hear_all() == [reading_at(5, "1.500")]

    expect gauge.send_list([("1.2", 2), ("1.4", 4)]) == "4.09"
    expect gauge.send_list([("1.4", 4), ("1.6", 5)]) == "4.09"
    expect gauge.send_list([("1.4", 4), ("1.5", 5)]) == "2.04"
    expect warden.hear_all(5s) == []

    expect gauge.send_list([("1.4", 4), ("1.6", 5), ("1.7", 6)]) == "2.04"
    expect warden.hear_all(5s) == [reading_at(6, "1.700")]
  })
}

test "one bad item spoils a list, wherever it stands" {
  with_reading_follower((gauge, warden) => {
    bad_items: List<Text> = [
      reading_at(2, "9000.001"),
      `{"stage_m":1.2}`,
      reading_from(Clock.now() + 6m, "1.2"),
      reading_at(1, "1.2"),
      backlog([("1.2", 2)]),
      `{"stage_m":1.2,"measured_at":"2027-03-01T09:01:00+01:00"}`,  // This is minute 1 too.
      `{"stage_m":1.2,"measured_at":"0000-01-01T00:00:00+01:00"}`,
      "null",
    ]
    for bad in bad_items {
      for position in 0..3 {
        var items: List<Text> = [reading_at(1, "1.1"), reading_at(3, "1.3")]
        items.insert(position, bad)
        expect gauge.report("weir", list_of(items)) == "4.00"
      }
    }

    // Readings that aren't new can't disagree either.
    expect gauge.send_list([("1", 0), ("1.1", 0), ("1.3", 3)]) == "4.00"
    expect gauge.read("weir") == reading_at(0, "1.000") and warden.hear_all(5s) == []
  })
}

test "a list has to fit in 1,024 bytes" {
  with_reading_follower((gauge, warden) => {
    items = List.filled_by(19, i => reading_at(i + 1, "2.315").replace(".000Z", "Z"))
    too_long = list_of(items)
    expect too_long.size == 1046 and gauge.report("weir", too_long) == "4.13"
    expect gauge.read("weir") == reading_at(0, "1.000") and warden.hear_all(5s) == []

    longest = list_of(items[..18])
    expect longest.size == 991 and gauge.report("weir", longest) == "2.04"
    expect warden.hear_all(5s) == [reading_at(18, "2.315")]
  })
}

test "a retry carries a list's newest reading, on the same schedule" {
  with_reading_follower((gauge, warden) => {
    expect gauge.report("weir", reading_at(1, "1.1")) == "2.04"
    first = warden.notification()
    heard_at = Clock.monotonic()
    wait(1s)
    expect gauge.send_list([("1.2", 2), ("1.3", 3)]) == "2.04"

    second = warden.notification(3s)
    expect 2s - 200ms <= Clock.monotonic() - heard_at <= 3s + 200ms
    expect second.payload == reading_at(3, "1.300") and second.id != first.id
  })
}

test "a list ends a gauge's silence only if its newest reading is recent" {
  with_status_follower((gauge, warden) => {
    expect gauge.set_watch("weir", watch_of("3", "2.8", 600)) == "2.04"
    expect warden.hear_all() == [calm.replace(`"silent":false`, `"silent":true`)]

    expect gauge.send_list([("1.1", 1), ("1.2", 2)]) == "2.04" and warden.hear_all(5s) == []
    recent = list_of([reading_from(Clock.now(), "1.4"), reading_at(3, "1.3")])
    expect gauge.report("weir", recent) == "2.04" and warden.hear_all(5s) == [calm]
  })
}

// ## Floods in a list

test "a flood that's over by the end of a list is counted, with its peak" {
  with_status_follower((gauge, warden) => {
    over = flood_status(1, began: 1, peak: ("4.200", 2), ended: 3)
    expect gauge.send_list([("2", 3), ("4.2", 2), ("3", 1), ("1", 4)]) == "2.04"
    expect warden.hear_all(5s) == [over]
    expect gauge.send_list([("3", 1), ("4.2", 2), ("2", 3), ("1", 4)]) == "2.04"
    expect warden.hear_all(5s) == []

    power_loss()
    start([])
    expect gauge.read("weir/status") == over and gauge.read("weir") == reading_at(4, "1.000")
  })
}

test "one list can end a flood and begin two more" {
  with_status_follower((gauge, warden) => {
    expect gauge.report("weir", reading_at(1, "5")) == "2.04" and warden.hear_all().size == 1
    expect gauge.send_list([("2", 2), ("4", 3), ("2", 4), ("3.5", 5), ("2.9", 6)]) == "2.04"
    expect warden.hear_all(5s) == [flood_status(3, began: 5, peak: ("3.500", 5))]
  })
}

test "a watch passes over a refused list, and readings that aren't new" {
  with_status_follower((gauge, warden) => {
    expect gauge.send_list([("5", 1), ("1", 2), ("1.1", 2)]) == "4.00"
    too_early = list_of([reading_at(1, "5"), reading_from(Clock.now() + 6m, "1")])
    expect gauge.report("weir", too_early) == "4.00"

    expect gauge.report("weir", reading_at(5, "1")) == "2.04"
    expect gauge.send_list([("5", 3), ("5", 4)]) == "4.09"
    expect gauge.send_list([("5", 4), ("1", 5)]) == "2.04"
    expect gauge.send_list([("5", 4), ("5", 5), ("1", 6)]) == "2.04"
    expect warden.hear_all(5s) == [] and gauge.read("weir/status") == calm
  })
}

test "whatever fails, a list takes effect whole or not at all, and can be sent again" {
  with_status_follower((gauge, _) => {
    list = backlog([("4.2", 1), ("2", 2), ("3.5", 3), ("1.5", 4)])
    whole = (reading_at(4, "1.500"), flood_status(2, began: 3, peak: ("3.500", 3), ended: 4))
    reply = simulate(() => gauge.send_bytes(put("gauges/weir", list).encode(), 10s))

    var other = Client("other")
    if (other.read("weir"), other.read("weir/status")) != whole {
      expect reply.map(message => code_of(message)) != "2.04"
      expect other.read("weir") == reading_at(0, "1.000")
      expect other.read("weir/status") == calm
    }

    expect other.report("weir", list) == "2.04"
    expect (other.read("weir"), other.read("weir/status")) == whole
  })
}

test "overlapping lists that arrive at once count each flood once" {
  with_status_follower((gauge, _) => {
    river = [("4.2", 1), ("2", 2), ("3.5", 3), ("1.5", 4)]
    simulate(only: [], () => tasks.each_index(3, i => {
      var relay = Client("relay-{i}")
      code = relay.send_list(river[..[4, 2, 4][i]])
      expect code == "2.04" or (i == 1 and code == "4.09")
    }))

    expect gauge.read("weir") == reading_at(4, "1.500")
    expect gauge.read("weir/status") == flood_status(2, began: 3, peak: ("3.500", 3), ended: 4)
  })
}

// ## The clock when a report arrives

test "a report over 5 minutes ahead is refused just after a fast clock is put right" {
  with_status_follower((gauge, _) => {
    move_clock(50s)
    expect gauge.report("ford", reading_from(Clock.now(), "1")) == "2.01"
    move_clock(-50s)

    ahead = reading_from(Clock.now() + 345s, "1")
    expect gauge.report("weir", ahead) == "4.00"
    expect gauge.report("weir", list_of([ahead, reading_from(Clock.now(), "2")])) == "4.00"
    expect gauge.read("weir") == reading_at(0, "1.000")
    expect gauge.report("weir", reading_from(Clock.now(), "9")) == "2.04"
    expect gauge.read("weir/status").contains(`"floods":1`)
  })
}

test "a report over 5 minutes ahead is refused, however long it waits for the disk" {
  with_reading_follower((gauge, _) => {
    set_disk_fault(:slow(20s))
    other = Client("other")
    expect other.send(put("gauges/ford", reading_at(1, "1"))) is none
    report = put("gauges/weir", reading_from(Clock.now() + 305s, "1"))
    expect gauge.send_bytes(report.encode(), 5m).map(reply => code_of(reply)) == "4.00"
    expect gauge.read("weir") == reading_at(0, "1.000")
  })
}

type ClockStep = Int where -120 <= it <= 120
type Margin = Int where 1 <= it <= 120
type Trials = List<(ClockStep, Margin)> where it.size <= 6

test "whatever the clock read earlier, a report is refused exactly when it's over 5 minutes ahead" (
  trials: Trials,
) {
  with_reading_follower((gauge, _) => {
    for number, (step, margin) in trials {
      move_clock(1s * step)
      name = "gauge-{number}"
      expect gauge.report(name, reading_from(Clock.now() + 5m + 1s * margin, "1")) == "4.00"
      expect gauge.read(name) == "4.04"
      expect gauge.report(name, reading_from(Clock.now() + 5m - 1s * margin, "1")) == "2.01"
    }
  })
}
