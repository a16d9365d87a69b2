// A stretch of time on the machine's clock, which includes both its ends.
must not panic

// The ends of a Moment's range.
const earliest = Moment.epoch() - 1us * (1 << 59)
const latest = Moment.epoch() + 1us * (1 << 59)

// RFC 3339 has only the years 0 to 9999, and a Moment's JSON has more.
pub const year_0 = Moment.from_seconds(-62_167_219_200)
pub const year_10000 = Moment.from_seconds(253_402_300_800)

pub data Period { from: Moment, until: Moment }

pub fn Period.has(self, moment: Moment) -> Bool { @from <= moment <= @until }

// A period divides time in three. Returns the part that has this moment.
pub fn Period.part_with(self, moment: Moment) -> Period {
  if moment < @from { return Period { from: earliest, until: @from - 1us } }
  if moment > @until { return Period { from: @until + 1us, until: latest } }
  self
}
