// What a gauge measures, and the rule for which of two readings to keep.
must not panic

import json { Json }

const name_characters = ascii_set_where(c => c is 'a'..='z' | '0'..='9' | '-' | '_')

// A name needs no escapes in a URI, and has only one spelling.
pub type GaugeName = Text
  where 1 <= it.size <= 64 and it.bytes.all(byte => name_characters.has(byte))

// A stage is measured from the gauge's own zero, which may be above the water, or at sea level.
pub type Meters = Decimal(3)
pub type Stage = Meters where -1000 <= it <= 9000

pub data Reading is Json { stage_m: Stage, measured_at: Moment }

pub fn Reading.supersedes(self, other: Reading) -> Bool { @measured_at > other.measured_at }
