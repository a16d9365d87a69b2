// Recognizes copies of the requests that subscribe, cancel or set a watch, so that a late one can't
// undo a later request (RFC 7252, section 4.5). Reads and reports are safe to repeat.
// `handlers.carry_out` says how each kind of copy is answered.
must only panic explicitly

import lru { Lru }
import net
import ./coap { MessageId, Token }
import ./request { Request }
import ./response { Response }

// Each port has this much room, so that a rush of one kind can't make the server forget the other.
const max_remembered = 200_000

// Requests to subscribe or cancel, whose responses aren't kept.
pub shared port SubscriptionRequests = Recent<()> { note }

// Requests to set a watch, and their responses.
pub shared port WatchRequests = Recent<Response> { note, keep_response }

// A request as it arrived, which is the same for all its copies. The sender and the ID alone would
// do, but a client that has restarted may use an ID again for another request.
pub data Exchange { peer: net.Peer, id: MessageId, token: Token, request: Request }

// A duplicate comes with the first one's response, once that has been kept.
pub type Arrival<R> = first | duplicate(kept: R?)

pub type Recent<R: Copy + Owned> { exchanges: Lru<Exchange, R?> }

pub fn Recent.new<R: Copy + Owned>() -> Recent<R> {
  Recent { exchanges: Lru.new(max_entries: max_remembered, max_weight: max_remembered) }
}

// Says whether this exchange has been noted lately, and notes it if it hasn't.
pub fn Recent.note(edit self, exchange: Exchange, now: MonotonicTime) -> Arrival<R> {
  if @exchanges.get(exchange, now) is some(kept) { return :duplicate(kept) }
  @remember(exchange, none, now)
  :first
}

pub fn Recent.keep_response(edit self, exchange: Exchange, take response: R, now: MonotonicTime) {
  @remember(exchange, response, now)
}

fn Recent.remember(edit self, exchange: Exchange, take response: R?, now: MonotonicTime) {
  @exchanges.remove_expired(now)
  _ = @exchanges.put(exchange, response, weight: 1, expires: now + coap.exchange_lifetime)
}
