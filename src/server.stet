// Receives datagrams, and answers them.
import net
import tasks
import server/rules
import ./coap { Message }
import ./reading { GaugeName, Reading }
import ./request
import ./response { Response, refusal }
import ./state { TooManyGauges, database }

const max_datagram_size = 65_535

data Datagram { sender: net.Peer, bytes: List<u8> }

// Runs until it's canceled, or the socket fails.
pub fn serve(socket: net.Socket) {
  tasks.workers<Datagram>(
    limits: tasks.request_limits,
    () => next_datagram(socket),
    datagram => handle_datagram(socket, datagram),
  )
}

fn next_datagram(socket: net.Socket) -> tasks.Next<Datagram> {
  var bytes = List<u8>()
  match Udp.receive(socket, edit bytes, max_datagram_size) {
    :ok(_, sender) => :ok(Datagram { sender, bytes })
    :refused | :timed_out => :not_yet
    :closed | :canceled | :malformed => :done
  }
}

// A datagram that can't be sent is as good as lost, which the protocol already allows for.
fn send(socket: net.Socket, peer: net.Peer, message: Message) {
  _ = Udp.reply(socket, peer, message.encode())
}

fn handle_datagram(socket: net.Socket, datagram: Datagram) {
  if reply_to(datagram) is some(reply) { send(socket, datagram.sender, reply) }
}

// A message that can't be used is rejected by a reset if it's confirmable, and otherwise by silence
// (RFC 7252, sections 4.2 and 4.3). An empty one is how a client pings.
fn reply_to(datagram: Datagram) -> Message? {
  message = coap.decode(datagram.bytes) catch e {
    return if e is :malformed(:confirmable, id) { Message.reset(id) } else { none }
  }

  match message.kind {
    :confirmable if not message.is_request() => Message.reset(message.id)
    :non_confirmable if not message.is_request() or message.has_unknown_critical_option() => none
    :confirmable | :non_confirmable => respond(message).in_reply_to(message)
    :acknowledgment | :reset => none
  }
}

fn respond(message: Message) -> Response {
  match (request.parse(message) catch refused { return refused }) {
    :read(gauge) => read_gauge(gauge)
    :report(gauge, reading) => save_report(gauge, reading)
  }
}

fn read_gauge(gauge: GaugeName) -> Response {
  reading = database.state().readings.get(gauge)
    else return refusal(:not_found, "that gauge has never reported")
  response.of_reading(reading)
}

fn save_report(gauge: GaugeName, report: Reading) -> Response {
  verdict = database.change(
    rules.no_caller(),
    (state, tx) => state.record(gauge, report, tx.now),
  ) catch e {
    if e is TooManyGauges(_) {
      return refusal(:service_unavailable, "there's no room for another gauge")
    }

    Log.line("couldn't save a report from {gauge}: {e}")
    return refusal(:service_unavailable, "the reading may not be saved, so send it again")
  }

  match verdict {
    :first => Response { code: :created }
    :newer | :repeated => Response { code: :changed }
    :outdated => refusal(:conflict, "another reading was measured at that time or later")
    :from_the_future => {
      Log.line(
        "refused a report from {gauge} dated {report.measured_at}: one of our clocks is wrong"
      )
      refusal(:bad_request, "measured_at is in the future")
    }
  }
}
