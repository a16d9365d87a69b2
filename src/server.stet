// The server's tasks, which answer datagrams and send notifications.
import net
import semaphore { Semaphore }
import tasks
import server/rules
import ./coap { Message }
import ./duplicates { Answered, Exchange, Responses, respond_once }
import ./quotas { Quotas }
import ./reading { GaugeName, Reading }
import ./registry { Registration, Registry, Subscribers, timer_set }
import ./request
import ./response { Response, refusal }
import ./state { TooManyGauges, database }
import ./transmission { FirstWait, NoticeId, max_first_wait, min_first_wait }

const max_datagram_size = 65_535

// Only some of the workers may wait for the disk. If a slow one held them all, acknowledgments
// would go unread, and subscribers would be dropped as silent.
shared port Saves = Semaphore
const spare_workers = 1000

data Datagram { sender: net.Peer, bytes: List<u8> }

type Server { socket: read net.Socket, started: Moment, started_steady: MonotonicTime }

// Runs until it's canceled, or the socket fails.
pub fn serve(socket: net.Socket, quotas: Quotas) {
  server = Server { socket, started: Clock.now(), started_steady: Clock.monotonic() }
  with Subscribers = Registry.new(quotas),
      Answered = Responses.new(),
      Saves = Semaphore.new(quotas.saves) {
    tasks.cancel_when(
      () => server.answer_datagrams(quotas.saves + spare_workers),
      () => server.send_notifications(),
    )
  }
}

// The time for subscribers' timers and sequence numbers. Setting the machine's clock doesn't move
// it.
fn Server.now(self) -> Moment { @started + (Clock.monotonic() - @started_steady) }

// A datagram that can't be sent is as good as lost, which the protocol already allows for.
fn Server.send(self, peer: net.Peer, message: Message) {
  _ = Udp.reply(@socket, peer, message.encode())
}

// ## Notifications

fn Server.send_notifications(self) {
  // Yielding lets acknowledgments be read during a long run of notifications.
  while tasks.yield_now() {
    due = Subscribers.next_due()
    delay = due.map(moment => moment - @now()) else forever
    if delay > 0s {
      _ = timer_set.wait_until(delay, () => Subscribers.next_due() != due)
    } else if Subscribers.step(random_first_wait(), @now()) is some((peer, notice)) {
      @send(peer, response.notification(notice))
    }
  }
}

fn random_first_wait() -> FirstWait {
  FirstWait(min_first_wait + Random.below((max_first_wait - min_first_wait).ms()) * 1ms)
}

// ## Datagrams

fn Server.answer_datagrams(self, max_tasks: Int) {
  tasks.workers<Datagram>(
    max_tasks,
    limits: tasks.request_limits,
    () => @next_datagram(),
    datagram => {
      if @handle(datagram) is some(reply) { @send(datagram.sender, reply) }
    },
  )
}

fn Server.next_datagram(self) -> tasks.Next<Datagram> {
  var bytes = List<u8>()
  match Udp.receive(@socket, edit bytes, max_datagram_size) {
    :ok(_, sender) => :ok(Datagram { sender, bytes })
    :refused | :timed_out => :not_yet
    :closed | :canceled | :malformed => :done
  }
}

// Returns the reply. A message that can't be used is rejected by a reset if it's confirmable, and
// otherwise by silence (RFC 7252, sections 4.2 and 4.3). An empty one is how a client pings.
fn Server.handle(self, datagram: Datagram) -> Message? {
  message = coap.decode(datagram.bytes) catch e {
    return if e is :malformed(:confirmable, id) { Message.reset(id) } else { none }
  }

  peer = datagram.sender
  match message.kind {
    :confirmable if not message.is_request() => return Message.reset(message.id)
    :non_confirmable if not message.is_request() or message.has_unknown_critical_option() => {}
    :confirmable | :non_confirmable => return @respond(peer, message).in_reply_to(message)
    :acknowledgment | :reset if message.code != coap.Code.empty.number => {}
    :acknowledgment => Subscribers.acknowledge(peer, message.id, @now())
    :reset => Subscribers.reject(peer, message.id)
  }

  none
}

// ## Requests

fn Server.respond(self, peer: net.Peer, message: Message) -> Response {
  Message { id, token, .. } = message
  asked = request.parse(message) catch refused { return refused }
  match asked {
    :list(after) =>
      response.of_gauges(database.state().gauge_names(after, response.links_per_page + 1))
    :read(gauge) => read_gauge(gauge)
    :subscribe(gauge) => {
      registration = Registration { peer, token, gauge }
      respond_once(
        Exchange { id, registration, is_subscribing: true },
        () => @subscribe(registration),
      )
    }
    :unsubscribe(gauge) => {
      registration = Registration { peer, token, gauge }
      respond_once(
        Exchange { id, registration, is_subscribing: false },
        () => unsubscribe(registration),
      )
    }
    :report(gauge, reading) => {
      outcome = semaphore.with_permit(
        Saves,
        timeout: 0s,
        () => save_report(gauge, reading),
      ) catch _ {
        return response.try_later("too many reports are waiting to be saved")
      }

      // Even a save that failed may have gone through.
      if latest_reading(gauge) is some(latest) { Subscribers.publish(gauge, latest) }
      outcome
    }
  }
}

const unknown_gauge = refusal(:not_found, "that gauge has never reported")

fn latest_reading(gauge: GaugeName) -> Reading? { database.state().readings.get(gauge) }

fn read_gauge(gauge: GaugeName) -> Response {
  response.of_reading(latest_reading(gauge) else return unknown_gauge)
}

// This mustn't wait, or it could miss a reading that's saved between the read and the subscription.
fn Server.subscribe(self, registration: Registration) -> Response {
  current = latest_reading(registration.gauge) else return unknown_gauge
  random_id = NoticeId(u16(Random.below(transmission.id_count)))

  // A response without the Observe option tells the client that it isn't subscribed.
  sequence = Subscribers.subscribe(registration, current, random_id, @now())
    else return response.of_reading(current)
  response.of_observed(current, sequence)
}

fn unsubscribe(registration: Registration) -> Response {
  Subscribers.unsubscribe(registration)
  read_gauge(registration.gauge)
}

fn save_report(gauge: GaugeName, report: Reading) -> Response {
  verdict = database.change(
    rules.no_caller(),
    (state, tx) => state.record(gauge, report, tx.now),
  ) catch e {
    if e is TooManyGauges(_) {
      return refusal(:service_unavailable, "there's no room for another gauge")
    }

    Log.line("couldn't save a report from {gauge}: {e}")
    return response.try_later("the reading may not be saved, so send it again")
  }

  match verdict {
    :first => Response { code: :created }
    :newer | :repeated => Response { code: :changed }
    :outdated => refusal(:conflict, "another reading was measured at that time or later")
    :from_the_future => {
      Log.line(
        "refused a report from {gauge} dated {report.measured_at}: one of our clocks is wrong"
      )
      refusal(:bad_request, "measured_at is in the future")
    }
  }
}
