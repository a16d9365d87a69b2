// Carries out requests, on the saved data and the subscribers.
import net
import semaphore { Semaphore }
import server/rules
import server/saved_state
import ./coap { Message }
import ./duplicates { Exchange, WatchExchange, respond_once, respond_to_watch_once }
import ./reading { GaugeName, Reading, Verdict }
import ./registry { Registration, Subscribers }
import ./request
import ./response { Response, refusal }
import ./state { NeverReported, State, TooManyGauges, database }
import ./topic { Topic }
import ./transmission { NoticeId }
import ./watch { Watch }

// Limits how many reports and watches may wait for the disk.
pub shared port Saves = Semaphore

// Returns none for a copy of a request that's still being carried out.
pub fn respond(peer: net.Peer, message: Message, now: Moment) -> Response? {
  Message { id, token, .. } = message
  asked = request.parse(message) catch refused { return refused }
  match asked {
    :list(after) => list_gauges(after)
    :read(gauge) => read_gauge(gauge)
    :subscribe(gauge) => {
      registration = Registration { peer, token, topic: Topic { gauge, kind: :reading } }
      exchange = Exchange { id, registration, is_subscribing: true }
      respond_once(exchange, () => subscribe(registration, now))
    }
    :unsubscribe(gauge) => {
      registration = Registration { peer, token, topic: Topic { gauge, kind: :reading } }
      exchange = Exchange { id, registration, is_subscribing: false }
      respond_once(exchange, () => unsubscribe(registration))
    }
    :report(gauge, reading) => take_report(gauge, reading)
    :read_watch(gauge) => read_watch(gauge)
    :read_status(gauge) => read_status(gauge)
    :set_watch(gauge, watch) => {
      exchange = WatchExchange { id, peer, token, gauge, watch }
      respond_to_watch_once(exchange, () => set_watch(gauge, watch))
    }
  }
}

// ## Wardens

const unknown_gauge = refusal(:not_found, "that gauge has never reported")

fn latest_reading(gauge: GaugeName) -> Reading? {
  claim any saved_state.Database<State>.state(_) returned synced {
    result == synced.readings.row(gauge)
  }

  database.state().readings.get(gauge)
}

// The extra name shows whether there's another page.
fn list_gauges(after: GaugeName?) -> Response {
  response.of_gauges(database.state().gauge_names(after, limit: response.links_per_page + 1))
}

fn read_gauge(gauge: GaugeName) -> Response {
  response.of_reading(latest_reading(gauge) else return unknown_gauge)
}

// This mustn't wait, or it could miss a reading that's saved between the read and the subscription.
fn subscribe(registration: Registration, now: Moment) -> Response {
  // A subscription starts from the saved reading, which is also the one in the response.
  claim before Subscribers.subscribe(asked, first, _, at) {
    asked == registration
      and at == now
      and last latest_reading(name) returned some(saved)
      and name == asked.topic.gauge
      and first == :reading(saved)
  }

  claim after latest_reading(_) returned some(_) { Subscribers.subscribe called }

  current = latest_reading(registration.topic.gauge) else return unknown_gauge
  random_id = NoticeId(u16(Random.below(transmission.id_count)))

  // A response without the Observe option tells the client that it isn't subscribed.
  sequence = Subscribers.subscribe(registration, :reading(current), random_id, now)
    else return response.of_reading(current)
  response.of_observed(:reading(current), sequence)
}

fn unsubscribe(registration: Registration) -> Response {
  Subscribers.unsubscribe(registration)
  read_gauge(registration.topic.gauge)
}

// ## Gauges

fn take_report(gauge: GaugeName, report: Reading) -> Response {
  // Wardens are told only what's read back from the store, and that follows every attempt to save.
  claim before Subscribers.publish(topic, published) {
    topic == Topic { gauge, kind: :reading }
      and last latest_reading(read) returned some(saved)
      and read == gauge
      and published == :reading(saved)
  }

  claim after save(_, _) returned _ { latest_reading(gauge) called }
  claim after latest_reading(_) returned some(_) { Subscribers.publish called }

  outcome = semaphore.with_permit(Saves, timeout: 0s, () => save(gauge, report)) catch _ {
    return response.try_later("too many reports are waiting to be saved")
  }

  // Even a save that failed may have gone through.
  if latest_reading(gauge) is some(latest) {
    Subscribers.publish(Topic { gauge, kind: :reading }, :reading(latest))
  }

  outcome
}

fn save(gauge: GaugeName, report: Reading) -> Response {
  // The report is recorded as it came, and is confirmed exactly when the store says it's saved.
  claim before State.record(_, name, recorded, _) { name == gauge and recorded == report }
  claim saved_state.Database.change called
  claim (result.code is :created | :changed)
    == any saved_state.Database<State>.change<Verdict>(_, _) returned verdict {
      verdict is :first | :newer | :repeated
    }

  verdict = database.change(
    rules.no_caller(),
    (state, tx) => state.record(gauge, report, tx.now),
  ) catch e {
    if e is TooManyGauges(_) {
      return refusal(:service_unavailable, "there's no room for another gauge")
    }

    Log.line("couldn't save a report from {gauge}: {e}")
    return response.try_later("the reading may not be saved, so send it again")
  }

  match verdict {
    :first => Response { code: :created }
    :newer | :repeated => Response { code: :changed }
    :outdated => refusal(:conflict, "another reading was measured at that time or later")
    :from_the_future => {
      Log.line("refused a report from {gauge} that's dated in the future: {report.measured_at}")
      refusal(:bad_request, "measured_at is in the future")
    }
  }
}

// ## Watches

const no_watch = refusal(:not_found, "that gauge has no watch")

fn read_watch(gauge: GaugeName) -> Response {
  watched = database.state().watches.get(gauge) else return no_watch
  response.of_watch(watched.watch)
}

fn read_status(gauge: GaugeName) -> Response {
  (watched, latest) = database.state().watched(gauge) else return no_watch
  response.of_status(watched.status(latest, Clock.now()))
}

fn set_watch(gauge: GaugeName, watch: Watch) -> Response {
  semaphore.with_permit(Saves, timeout: 0s, () => save_watch(gauge, watch)) catch _ {
    response.try_later("too many changes are waiting to be saved")
  }
}

fn save_watch(gauge: GaugeName, watch: Watch) -> Response {
  is_first = database.change(
    rules.no_caller(),
    (state, _) => state.set_watch(gauge, watch),
  ) catch e {
    if e is NeverReported(_) { return unknown_gauge }
    Log.line("couldn't save a watch for {gauge}: {e}")
    return response.try_later("the watch may not be saved, so send it again")
  }

  Response { code: if is_first { :created } else { :changed } }
}
