// Carries out requests, on the saved data and the subscribers.
import net
import semaphore { Semaphore }
import server/rules
import server/saved_state
import ./board { Statuses }
import ./coap { Message }
import ./duplicates { Exchange, SubscriptionRequests, WatchRequests }
import ./reading { GaugeName, Reading, Verdict }
import ./registry { Registration, Subscribers }
import ./report { Report }
import ./request
import ./response { Response, refusal }
import ./round { NoticeId }
import ./state { NeverReported, State, TooManyGauges, database }
import ./steady { SteadyTime }
import ./topic { Snapshot, Topic }
import ./watch { Watch }

// Limits how many reports and watches may wait for the disk.
pub shared port Saves = Semaphore

// Returns none for a copy of a request that's still being carried out.
pub fn respond(peer: net.Peer, message: Message, steady_now: SteadyTime) -> Response? {
  claim before carry_out(exchange, _) {
    exchange.peer == peer and exchange.id == message.id and exchange.token == message.token
  }

  asked = request.parse(message) catch refused { return refused }
  carry_out(Exchange { peer, id: message.id, token: message.token, request: asked }, steady_now)
}

fn carry_out(exchange: Exchange, steady_now: SteadyTime) -> Response? {
  spec asked = exchange.request

  // Whatever came before it, a warden's request is answered with the topic as it is now.
  claim if asked is :read(topic) | :subscribe(topic) | :unsubscribe(topic) {
    any current(wanted) returned found {
      wanted == topic and result is some(reply) and shows(reply, found)
    }
  }

  // Only a request to subscribe gets the Observe option, and only if its subscription stands.
  claim if asked is :read(_) | :unsubscribe(_) {
    result is some(reply) and not has_observe_option(reply)
  }

  claim if asked is :subscribe(topic) {
    spec own = Registration { peer: exchange.peer, token: exchange.token, topic }
    result is some(reply)
      and has_observe_option(reply)
        == (Subscribers.subscribe(own, _, _, _) returned some(_)
          or Subscribers.next_observe_number(own, _) returned some(_))
  }

  // A copy neither begins nor ends a subscription.
  claim before Subscribers.subscribe(_, _, _, _) {
    last SubscriptionRequests.note(_, _) returned :first
  }

  claim before Subscribers.unsubscribe(_) { last SubscriptionRequests.note(_, _) returned :first }

  Exchange { peer, token, .. } = exchange
  match exchange.request {
    // A copy of any of these is simply carried out again.
    :list(after) => list_gauges(after)
    :read(topic) => read(topic)
    :read_watch(gauge) => read_watch(gauge)
    :report(gauge, report) => take_report(gauge, report)

    // A copy of these changes nothing, but gets a fresh response, since the first one's would show
    // an old river.
    :subscribe(topic) => {
      is_copy = SubscriptionRequests.note(exchange, Clock.monotonic()) is :duplicate(_)
      subscribe(Registration { peer, token, topic }, is_copy, steady_now)
    }
    :unsubscribe(topic) => {
      is_copy = SubscriptionRequests.note(exchange, Clock.monotonic()) is :duplicate(_)
      if not is_copy { Subscribers.unsubscribe(Registration { peer, token, topic }) }
      read(topic)
    }

    // A copy of this changes nothing, and gets the first one's response, or none while that's still
    // to come. Even a failure isn't tried again, since that could undo a watch that's been set
    // since.
    :set_watch(gauge, watch) => match WatchRequests.note(exchange, Clock.monotonic()) {
      :duplicate(kept) => kept
      :first => {
        outcome = set_watch(gauge, watch)
        WatchRequests.keep_response(exchange, outcome, Clock.monotonic())
        outcome
      }
    }
  }
}

// ## Wardens

const unknown_gauge = refusal(:not_found, "that gauge has never reported")
const no_watch = refusal(:not_found, "that gauge has no watch")

fn not_found(topic: Topic) -> Response {
  match topic.kind {
    :reading => unknown_gauge
    :status => no_watch
  }
}

spec fn shows(reply: Response, found: Snapshot?) -> Bool {
  snapshot = found else return reply.code == :not_found
  reply.code == :content and reply.payload == response.of_snapshot(snapshot).payload
}

spec fn has_observe_option(reply: Response) -> Bool {
  reply.options.any(option => option.number == 6)
}

fn latest_reading(gauge: GaugeName) -> Reading? {
  claim any saved_state.Database<State>.state(_) returned synced {
    result == synced.readings.row(gauge)
  }

  database.state().readings.get(gauge)
}

// Works out a gauge's status from what's saved, and tells its subscribers if it has changed. This
// mustn't wait, or an older status could be posted after a newer one.
pub fn publish_status(gauge: GaugeName) -> Snapshot? {
  claim before Statuses.post(name, posted, lasts) {
    name == gauge
      and last State.watched(_, asked) returned some((row, saved))
      and asked == gauge
      and any Clock.now() returned time {
        posted == row.status(saved, time) and lasts == row.status_lasts(saved, time)
      }
  }

  claim before Subscribers.publish(subject, published) {
    subject == Topic { gauge, kind: :status }
      and last Statuses.post(_, _, _) returned numbered
      and numbered == published
  }

  claim after State.watched(_, _) returned some(_) { Subscribers.publish called }

  (watched, latest) = try database.state().watched(gauge)
  machine_now = Clock.now()
  status = watched.status(latest, machine_now)
  snapshot = Statuses.post(gauge, status, watched.status_lasts(latest, machine_now))
  Subscribers.publish(Topic { gauge, kind: :status }, snapshot)
  snapshot
}

// The clock alone can change a status, so whoever asks for one may be the first to find that out.
fn current(topic: Topic) -> Snapshot? {
  claim if topic.kind is :reading {
    any latest_reading(name) returned saved {
      name == topic.gauge and result == saved.map(found => Snapshot.reading(found))
    }
  } else {
    any publish_status(name) returned posted { name == topic.gauge and result == posted }
  }

  match topic.kind {
    :reading => :reading(try latest_reading(topic.gauge))
    :status => publish_status(topic.gauge)
  }
}

// The extra name shows whether there's another page.
fn list_gauges(after: GaugeName?) -> Response {
  response.of_gauges(database.state().gauge_names(after, limit: response.links_per_page + 1))
}

fn read(topic: Topic) -> Response {
  response.of_snapshot(current(topic) else return not_found(topic))
}

// A copy only finds out whether its subscription stands. This mustn't wait, or it could miss a
// change that's saved between the read and the subscription, or give an older snapshot a newer
// number.
fn subscribe(registration: Registration, is_copy: Bool, steady_now: SteadyTime) -> Response {
  // A subscription starts from the current snapshot, which is also the one in the response.
  claim before Subscribers.subscribe(asked, first, _, at) {
    asked == registration
      and at == steady_now
      and last current(wanted) returned some(found)
      and wanted == asked.topic
      and found == first
  }

  claim after current(_) returned some(_) { is_copy or Subscribers.subscribe called }

  snapshot = current(registration.topic) else return not_found(registration.topic)
  observe_number = if is_copy {
    Subscribers.next_observe_number(registration, steady_now)
  } else {
    random_id = NoticeId(u16(Random.below(round.id_count)))
    Subscribers.subscribe(registration, snapshot, random_id, steady_now)
  }

  // A response without the Observe option tells the client that it isn't subscribed.
  response.of_observed(snapshot, observe_number else return response.of_snapshot(snapshot))
}

// ## Saving

// Does the work, unless too many reports and watches are waiting for the disk already.
fn with_save_permit(waiting: Str, work: fn() -> Response) -> Response {
  semaphore.with_permit(Saves, timeout: 0s, work) catch _ {
    response.try_later("too many {waiting} are waiting to be saved")
  }
}

// A save that failed may still have gone through.
fn save_failed(what: Str, problem: LogLine) -> Response {
  Log.line("couldn't save {problem}")
  response.try_later("the {what} may not be saved, so send it again")
}

// ## Gauges

fn take_report(gauge: GaugeName, report: Report) -> Response {
  // Wardens are told of the reading and the status after every attempt to save, even a failed one.
  claim after save_report(_, _, _) returned _ {
    publish_reading(gauge) called and publish_status(gauge) called
  }

  machine_now = Clock.now()
  with_save_permit("reports", () => {
    outcome = save_report(gauge, report, machine_now)
    publish_reading(gauge)
    _ = publish_status(gauge)
    outcome
  })
}

fn publish_reading(gauge: GaugeName) {
  // Wardens are told only what's read back from the store.
  claim before Subscribers.publish(topic, published) {
    topic == Topic { gauge, kind: :reading }
      and last latest_reading(name) returned some(saved)
      and name == gauge
      and published == :reading(saved)
  }

  claim latest_reading(gauge) called
  claim after latest_reading(_) returned some(_) { Subscribers.publish called }

  latest = latest_reading(gauge) else return
  Subscribers.publish(Topic { gauge, kind: :reading }, :reading(latest))
}

fn save_report(gauge: GaugeName, report: Report, arrived_at: Moment) -> Response {
  // The report is recorded as it came, and is confirmed exactly when the store says it's saved.
  claim before State.record(_, name, recorded, _) { name == gauge and recorded == report }
  claim saved_state.Database.change called
  claim (result.code is :created | :changed)
    == any saved_state.Database<State>.change<Verdict>(_, _) returned verdict {
      verdict is :first | :newer | :repeated
    }

  // It's never judged by a later time than the clock showed when it arrived.
  claim before State.record(_, _, _, judged_at) { judged_at <= arrived_at }

  // The store's time won't do alone, since it stands still when the clock is set back a little. It
  // counts too, because the store's own rule goes by it.
  verdict = database.change(
    rules.no_caller(),
    (state, tx) => state.record(gauge, report, min(arrived_at, tx.now)),
  ) catch e {
    if e is TooManyGauges(_) {
      return refusal(:service_unavailable, "there's no room for another gauge")
    }

    return save_failed("reading", "a report from {gauge}: {e}")
  }

  match verdict {
    :first => Response { code: :created }
    :newer | :repeated => Response { code: :changed }
    :outdated => refusal(:conflict, "another reading was measured at that time or later")
    :from_the_future => {
      measured_at = report.newest().measured_at
      Log.line("refused a report from {gauge} that's dated in the future: {measured_at}")
      refusal(:bad_request, "measured_at is in the future")
    }
  }
}

// ## Watches

fn read_watch(gauge: GaugeName) -> Response {
  watched = database.state().watches.get(gauge) else return no_watch
  response.of_watch(watched.watch)
}

fn set_watch(gauge: GaugeName, watch: Watch) -> Response {
  claim after save_watch(_, _) returned _ { publish_status(gauge) called }

  with_save_permit("changes", () => {
    outcome = save_watch(gauge, watch)
    _ = publish_status(gauge)
    outcome
  })
}

fn save_watch(gauge: GaugeName, watch: Watch) -> Response {
  // The watch is set as it came, and is confirmed exactly when the store says it's saved.
  claim before State.set_watch(_, name, set) { name == gauge and set == watch }
  claim (result.code is :created | :changed) == (saved_state.Database.change returned _)

  is_first = database.change(
    rules.no_caller(),
    (state, _) => state.set_watch(gauge, watch),
  ) catch e {
    if e is NeverReported(_) { return unknown_gauge }
    return save_failed("watch", "a watch for {gauge}: {e}")
  }

  Response { code: if is_first { :created } else { :changed } }
}
