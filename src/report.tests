fn at(minute: Int, stage_m: reading.Stage = 1) -> Reading {
  Reading { stage_m, measured_at: Moment.from_seconds(60 * minute) }
}

fn report_of(listed: [Reading]) -> Report { Report.of(listed) else panic("the list is valid") }

test "a report has its readings oldest first, and each once" {
  report = report_of([at(2, 5), at(3), at(1), at(2, 5)])
  expect report.readings == [at(1), at(2, 5), at(3)] and report.newest() == at(3)
}

test "a report needs a reading, and can't have two heights at one time" {
  expect Report.of([]) is none
  expect Report.of([at(1, 1), at(2), at(1, 1), at(1, 2)]) is none
}

test "only the readings that are later than the stored one are new" {
  report = report_of([at(1), at(2), at(3)])
  expect report.new_since(none) == report.readings
  expect report.new_since(at(2, 7)) == [at(3)] and report.new_since(at(3)) == []
}

test "a report fares as its newest reading would, unless any of them is too far ahead" {
  report = report_of([at(10), at(20)])
  now = at(15).measured_at
  expect report.judge(none, now) == :first and report.judge(at(10, 7), now) == :newer
  expect report.judge(at(20), now) == :repeated and report.judge(at(20, 7), now) == :outdated
  expect report.judge(none, now - 1us) == :from_the_future

  // The clock has been set back since the report was saved.
  expect report.judge(at(20), at(5).measured_at) == :repeated
  expect report.judge(at(20), at(4).measured_at) == :from_the_future
}
