// The server's tasks, which answer datagrams, send notifications and check for silent gauges.
import net
import semaphore { Semaphore }
import tasks
import ./board { Board, Statuses }
import ./coap { Message }
import ./duplicates { Recent, SubscriptionRequests, WatchRequests }
import ./handlers { Saves }
import ./quotas { Quotas }
import ./registry { Registry, Subscribers }
import ./response
import ./response_ids { RecentIds, ResponseIds }
import ./round { FirstWait, max_first_wait, min_first_wait }
import ./schedule { timer_set }
import ./steady { SteadyClock }

const max_datagram_size = 65_535

// These are for datagrams that don't wait for the disk. If a slow one held every worker,
// acknowledgments would go unread, and subscribers would be dropped as silent.
const spare_workers = 1000

// A gauge's silence goes by the machine's clock, which can be set at any time, so a timer wouldn't
// do.
const silence_check_interval = 100ms

data Datagram { sender: net.Peer, bytes: List<u8> }

type Server { socket: read net.Socket, steady_clock: SteadyClock }

// Runs until it's canceled, or the socket fails.
pub fn serve(socket: net.Socket, quotas: Quotas) {
  server = Server { socket, steady_clock: SteadyClock.start() }
  with Subscribers = Registry.new(quotas),
      Statuses = Board.new(),
      SubscriptionRequests = Recent.new(),
      WatchRequests = Recent.new(),
      ResponseIds = RecentIds.new(),
      Saves = Semaphore.new(quotas.saves) {
    tasks.cancel_when(
      () => server.answer_datagrams(quotas.saves + spare_workers),
      () => tasks.cancel_when(() => server.send_notifications(), () => check_for_silent_gauges()),
    )
  }
}

// A datagram that can't be sent is as good as lost, which the protocol already allows for.
fn Server.send(self, peer: net.Peer, message: Message) {
  _ = Udp.reply(@socket, peer, message.encode())
}

// ## Notifications

fn Server.send_notifications(self) {
  // What's sent is the notification that the latest step gave, to the subscriber that it's for.
  claim before Server.send(_, receiver, message) {
    last Subscribers.step(_, _) returned some((peer, notice))
      and receiver == peer
      and message == response.notification(notice)
  }

  // Yielding lets acknowledgments be read during a long run of notifications.
  while tasks.yield_now() {
    due = Subscribers.next_due()
    delay = due.map(time => time.since(@steady_clock.now())) else forever
    if delay > 0s {
      _ = timer_set.wait_until(delay, () => Subscribers.next_due() != due)
    } else if Subscribers.step(random_first_wait(), @steady_clock.now()) is some((peer, notice)) {
      @send(peer, response.notification(notice))
    }
  }
}

fn random_first_wait() -> FirstWait {
  FirstWait(min_first_wait + Random.below((max_first_wait - min_first_wait).ms()) * 1ms)
}

fn check_for_silent_gauges() {
  while tasks.sleep(silence_check_interval) is :woke {
    while Statuses.next_stale(Clock.now()) is some(gauge) {
      _ = handlers.publish_status(gauge) else panic("a watch is never removed")
      if not tasks.yield_now() { return }
    }
  }
}

// ## Datagrams

fn Server.answer_datagrams(self, max_tasks: Int) {
  tasks.workers<Datagram>(
    max_tasks,
    limits: tasks.request_limits,
    () => @next_datagram(),
    datagram => {
      if @handle(datagram) is some(reply) { @send(datagram.sender, reply) }
    },
  )
}

fn Server.next_datagram(self) -> tasks.Next<Datagram> {
  var bytes = List<u8>()
  match Udp.receive(@socket, edit bytes, max_datagram_size) {
    :ok(_, sender) => :ok(Datagram { sender, bytes })
    :refused | :timed_out => :not_yet
    :closed | :canceled | :malformed => :done
  }
}

spec fn is_answer(message: Message, kind: coap.Kind) -> Bool {
  message.kind == kind and message.code == 0
}

// Returns the reply. A message that can't be used is rejected by a reset if it's confirmable, and
// otherwise by silence (RFC 7252, sections 4.2 and 4.3). An empty one is how a client pings.
fn Server.handle(self, datagram: Datagram) -> Message? {
  // Only an empty acknowledgment or reset is taken for one, with its own sender and ID.
  claim before Subscribers.acknowledge(sender, id, _) {
    sender == datagram.sender and any coap.decode(_) returned answer {
      is_answer(answer, :acknowledgment) and answer.id == id
    }
  }

  claim before Subscribers.reject(sender, id) {
    sender == datagram.sender
      and any coap.decode(_) returned answer { is_answer(answer, :reset) and answer.id == id }
  }

  // None is ever ignored.
  claim after coap.decode(_) returned answer {
    (not is_answer(answer, :acknowledgment) or Subscribers.acknowledge called)
      and (not is_answer(answer, :reset) or Subscribers.reject called)
  }

  message = coap.decode(datagram.bytes) catch e {
    return if e is :malformed(:confirmable, id) { Message.reset(id) } else { none }
  }

  peer = datagram.sender
  match message.kind {
    :confirmable if not message.is_request() => return Message.reset(message.id)
    :non_confirmable if not message.is_request() or message.has_unknown_critical_option() => {}
    :confirmable =>
      return (try handlers.respond(peer, message, @steady_clock.now())).acknowledging(message)
    :non_confirmable => {
      outcome = try handlers.respond(peer, message, @steady_clock.now())
      id = ResponseIds.for_request(peer, message.id, Clock.monotonic())
      return outcome.non_confirmable(id, message.token)
    }
    :acknowledgment | :reset if message.code != coap.Code.empty.number => {}
    :acknowledgment => Subscribers.acknowledge(peer, message.id, @steady_clock.now())
    :reset => Subscribers.reject(peer, message.id)
  }

  none
}
