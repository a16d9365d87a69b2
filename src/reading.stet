// What a gauge measures, and the rule for which of two readings to keep.
must not panic

import json { Json }

pub const max_clock_lead = 5m  // How far a gauge's clock may be ahead of the server's.

const name_characters = ascii_set_where(c => c is 'a'..='z' | '0'..='9' | '-' | '_')

// A name needs no escapes in a URI, and has only one spelling.
pub type GaugeName = Text
  where 1 <= it.size <= 64 and it.bytes.all(byte => name_characters.has(byte))

// A stage is measured from the gauge's own zero, which may be above the water, or at sea level.
pub type Meters = Decimal(3)
pub type Stage = Meters where -1000 <= it <= 9000

pub data Reading is Json { stage_m: Stage, measured_at: Moment }

pub fn Reading.supersedes(self, other: Reading) -> Bool { @measured_at > other.measured_at }

pub spec fn is_oldest_first(readings: [Reading]) -> Bool {
  every j in 0..readings.size {
    every i in 0..j { readings[i].measured_at < readings[j].measured_at }
  }
}

pub table Verdict | is_kept: Bool {
  first           | true
  newer           | true
  repeated        | false
  outdated        | false
  from_the_future | false
}

// Decides what becomes of a reading, given the one that's stored for its gauge.
pub fn judge(candidate: Reading, stored: Reading?, now: Moment) -> Verdict {
  // It's kept exactly when it's the latest, and isn't dated too far ahead.
  spec is_latest = stored is not some(other) or candidate.measured_at > other.measured_at
  claim result.is_kept == (is_latest and candidate.measured_at <= now + 5m)

  if stored == candidate { return :repeated }
  if candidate.measured_at > now + max_clock_lead { return :from_the_future }
  earlier = stored else return :first
  if candidate.supersedes(earlier) { :newer } else { :outdated }
}

// Whatever date a reading bears, it can't shut out a true one that's measured over 5 minutes later.
pub proof fn a_wrong_date_is_outlived(
  wrong: Reading,
  stored: Reading?,
  arrival: Moment,
  next: Reading,
) {
  require next.measured_at - arrival > 5m
  claim if judge(wrong, stored, arrival).is_kept { judge(next, wrong, next.measured_at).is_kept }
}
