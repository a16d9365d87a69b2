// The status that was last worked out for each gauge, which shows when one has changed.
// The tasks share it and edit it in place, so a panic here would end the server.
must only panic explicitly

import ./reading { GaugeName }
import ./topic { Snapshot }
import ./watch { Status }

pub shared port Statuses = Board { post }

type Posted { status: Frozen<Status>, version: Int }

pub type Board { posted: Map<GaugeName, Posted> = Map() }

pub fn Board.new() -> Board { Board {} }

// Returns the status with its version, which goes up if it differs from the last one posted.
pub fn Board.post(edit self, gauge: GaugeName, status: Status) -> Snapshot {
  edit posted =
    @posted.get_or_insert_by(gauge, () => Posted { status: Frozen.of(status), version: 0 })
  if posted.status.value != status {
    posted.status = Frozen.of(status)
    posted.version += 1
  }

  :status(posted.status, posted.version)
}
