// The readings that a gauge sends in one request, which may be one alone or a list.
must not panic

import ./reading { Reading, Verdict, is_oldest_first }

// However its readings were listed, a report has them oldest first, and each once.
pub type Report { pub readonly readings: List<Reading> }
  claim @readings.size > 0 and is_oldest_first(@readings)

// Returns none if there are no readings, or two have the same time and different heights.
pub fn Report.of(listed: [Reading]) -> Report? {
  claim (result is none)
    == (listed.is_empty() or any a in listed {
      any b in listed { a.measured_at == b.measured_at and a.stage_m != b.stage_m }
    })

  // No reading is dropped or made up.
  claim if result is some(report) {
    every each: Reading { report.readings.has(each) == listed.has(each) }
  }

  has_clash = listed.any(a => listed.any(b => a.measured_at == b.measured_at and a != b))
  if listed.is_empty() or has_clash { return none }
  var readings = listed.sorted_by(each => each.measured_at)
  readings.dedup()
  Report { readings }
}

// Neither the order of a list nor its repeats matter.
pub proof fn order_never_matters(a: [Reading], b: [Reading]) {
  require every each: Reading { a.has(each) == b.has(each) }
  claim Report.of(a) == Report.of(b)

  if Report.of(a) is some(x) and Report.of(b) is some(y) {
    same_members_sorted(x.readings, y.readings, (p, q) => p.measured_at < q.measured_at)
  }
}

pub fn Report.newest(self) -> Reading {
  claim @readings.has(result)
  claim every each in @readings { each.measured_at <= result.measured_at }

  @readings[@readings.size - 1]
}

// The readings that are new to a gauge with that latest reading, oldest first.
pub fn Report.new_since(self, stored: Reading?) -> List<Reading> {
  claim is_oldest_first(result)
  claim every each: Reading {
    result.has(each)
      == (@readings.has(each)
        and (stored is not some(other) or each.measured_at > other.measured_at))
  }

  @readings.filter(each => stored is not some(other) or each.supersedes(other))
}

// A report fares as its newest reading would alone, unless any of them is dated too far ahead.
pub fn Report.judge(self, stored: Reading?, now: Moment) -> Verdict {
  claim if @readings is [alone] { result == reading.judge(alone, stored, now) }
  claim result
    == if any each in @readings { each.measured_at > now + 5m and stored != each } {
      Verdict.from_the_future
    } else {
      reading.judge(@newest(), stored, now)
    }

  if @readings.any(each => reading.judge(each, stored, now) is :from_the_future) {
    return :from_the_future
  }

  reading.judge(@newest(), stored, now)
}
