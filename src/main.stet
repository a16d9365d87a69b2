// river-stage --listen HOST:PORT [--data DIR]
//
// A CoAP server that saves each river gauge's latest reading, watch and floods. Wardens subscribe
// to a gauge's reading, or to its status, which says whether it's flooding or silent.
import cli
import error
import net
import serving
import system
import tasks
import server/saved_state
import ./board { Statuses }
import ./handlers
import ./quotas { Quotas }
import ./registry { Subscribers }
import ./server
import ./state { database }

// These functions' claims say what they pass on, and there's no other way to do what they do.
claim never uses Subscribers.publish except [handlers.publish_reading, handlers.publish_status]
claim never uses Statuses.post except [handlers.publish_status]
claim never uses Subscribers.subscribe except [handlers.subscribe]
claim never uses state.State.record except [handlers.save_report]
claim never uses Subscribers.step except [server.Server.send_notifications]

data Options is cli.Cli {
  listen: net.Address,  // where gauges and wardens send their datagrams
  data: cli.File?,      // the folder that holds the readings, watches and floods (data by default)
}

fn serve_until_stopped(address: net.Address, quotas: Quotas) {
  socket = net.listen_udp(address.host, address.port)
  Console.line("listening on {address}")
  was_told_to_stop = tasks.cancel_when(
    () => {
      server.serve(socket, quotas)
      tasks.is_canceled()
    },
    () => { _ = Signal.wait_for_term() },
  )
  if not was_told_to_stop { fail error.other("the socket failed") }
}

// The exit code is 2 for a bad option, 3 if the data is in use, 4 if it's damaged, and 1 for any
// other failure.
fn main() { run(Quotas {}) }

pub fn run(quotas: Quotas) {
  system.private_file_modes()
  options = cli.read<Options>("river-stage")
  _serving = serving.begin()
  data: Path = options.data?.path() else "data"
  with saved_state.Store = database.open_in(data) {
    database.upkeep().run(() => serve_until_stopped(options.listen, quotas))
  }
}
