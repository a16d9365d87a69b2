// Remembers the requests that subscribe, unsubscribe or set a watch, so that a late copy of one
// can't undo a later request (RFC 7252, section 4.5). Reads and reports are safe to repeat.
must only panic explicitly

import lru { Lru }
import net
import ./coap { MessageId, Token }
import ./reading { GaugeName }
import ./registry { Registration }
import ./response { Response }
import ./watch { Watch }

const max_remembered = 200_000

// Each kind has its own room, so that a rush of one can't make the server forget the other.
// These responses aren't kept, since an old one would show an old river.
pub shared port Answered = Responses<Exchange, ()> { find, remember }

// The response is none while the request is being carried out.
pub shared port AnsweredWatches = Responses<WatchExchange, Response?> { find, remember }

// The ID alone would do, but a client that has restarted may use one again for another request.
pub data Exchange { id: MessageId, registration: Registration, is_subscribing: Bool }

pub data WatchExchange {
  id: MessageId,
  peer: net.Peer,
  token: Token,
  gauge: GaugeName,
  watch: Watch,
}

pub type Responses<E: Key + Copy + Owned, R: Copy + Owned> { recent: Lru<E, R> }

pub fn Responses.new<E: Key + Copy + Owned, R: Copy + Owned>() -> Responses<E, R> {
  Responses { recent: Lru.new(max_entries: max_remembered, max_weight: max_remembered) }
}

pub fn Responses.find(edit self, exchange: E, now: MonotonicTime) -> R? {
  @recent.get(exchange, now)
}

pub fn Responses.remember(edit self, exchange: E, take response: R, now: MonotonicTime) {
  @recent.remove_expired(now)
  _ = @recent.put(exchange, response, weight: 1, expires: now + coap.exchange_lifetime)
}

// Returns false for a copy of one that has been noted already.
pub fn note_if_new(exchange: Exchange) -> Bool {
  if Answered.find(exchange, Clock.monotonic()) is not none { return false }
  Answered.remember(exchange, (), Clock.monotonic())
  true
}

// Calls `respond`, unless this exchange has been answered already. A copy that arrives while that
// waits for the disk gets no response, since the first one's is still to come. A failure is
// remembered too, or a copy of that request could undo one that has been saved since.
pub fn respond_to_watch_once(exchange: WatchExchange, respond: fn() -> Response) -> Response? {
  if AnsweredWatches.find(exchange, Clock.monotonic()) is some(earlier) { return earlier }
  AnsweredWatches.remember(exchange, none, Clock.monotonic())
  response = respond()
  AnsweredWatches.remember(exchange, response, Clock.monotonic())
  response
}
