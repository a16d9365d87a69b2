// Remembers the responses to requests that subscribe or unsubscribe, so that a late copy of one
// can't undo a later request (RFC 7252, section 4.5). Reads and reports are safe to repeat.
must only panic explicitly

import lru { Lru }
import ./coap { MessageId }
import ./registry { Registration }
import ./response { Response }

const max_remembered = 200_000

pub shared port Answered = Responses { find, remember }

// The ID alone would do, but a client that has restarted may use one again for another request.
pub data Exchange { id: MessageId, registration: Registration, is_subscribing: Bool }

pub type Responses { recent: Lru<Exchange, Response> }

pub fn Responses.new() -> Responses {
  Responses { recent: Lru.new(max_entries: max_remembered, max_weight: max_remembered) }
}

pub fn Responses.find(edit self, exchange: Exchange, now: MonotonicTime) -> Response? {
  @recent.get(exchange, now)
}

pub fn Responses.remember(
  edit self,
  exchange: Exchange,
  take response: Response,
  now: MonotonicTime,
) {
  @recent.remove_expired(now)
  _ = @recent.put(exchange, response, weight: 1, expires: now + coap.exchange_lifetime)
}

// Calls `respond`, unless this exchange has been answered already. It mustn't wait, or a copy could
// arrive meanwhile.
pub fn respond_once(exchange: Exchange, respond: nonblocking fn() -> Response) -> Response {
  if Answered.find(exchange, Clock.monotonic()) is some(earlier) { return earlier }
  response = respond()
  Answered.remember(exchange, response, Clock.monotonic())
  response
}
