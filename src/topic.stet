// What a warden can follow, and what a notification carries.
must not panic

import ./reading { GaugeName, Reading }
import ./watch { Status }

pub type Kind = reading | status

pub data Topic { gauge: GaugeName, kind: Kind }

// A topic as it was at one time. A status can change back, so each change has a new version.
// Otherwise a warden who was last sent the one in between would seem to be owed nothing.
pub type Snapshot = reading(Reading) | status(Frozen<Status>, version: Int)

// Of two snapshots of one topic, the newer has the higher version.
pub fn Snapshot.version(self) -> Int {
  match self {
    :reading(measured) => measured.measured_at.micros()
    :status(_, version) => version
  }
}

// The claims about subscriptions go by versions, so this says what those mean.
pub proof fn versions_are_in_order(a: Reading, b: Reading, status: Frozen<Status>, number: Int) {
  claim (Snapshot.reading(a).version() > Snapshot.reading(b).version())
    == (a.measured_at > b.measured_at)
  claim Snapshot.status(status, number).version() == number
}
