// Numbers the non-confirmable responses to each client. A client drops a message as a duplicate if
// it has seen its ID lately (RFC 7252, sections 4.4 and 4.5). So each request needs a new one, but
// a copy of a request gets the same, or its response could be taken for that of a later request.
must only panic explicitly

import lru { Lru }
import net
import ./coap { MessageId, first_response_id }

const max_remembered = 100_000

pub shared port ResponseIds = RecentIds { for_request }

pub type ResponseId = MessageId where it >= first_response_id

pub type RecentIds {
  last_by_client: Lru<net.Peer, ResponseId> = Lru.new(max_remembered, max_remembered),
  by_request: Lru<(net.Peer, MessageId), ResponseId> = Lru.new(max_remembered, max_remembered),
}

pub fn RecentIds.new() -> RecentIds { RecentIds {} }

// A client's IDs count up from its first request's. So if its own count up too, it isn't sent a
// recent one even after the server has restarted, or has forgotten it for lack of room.
pub fn RecentIds.for_request(
  edit self,
  peer: net.Peer,
  request_id: MessageId,
  now: MonotonicTime,
) -> ResponseId {
  if @by_request.get((peer, request_id), now) is some(earlier) { return earlier }

  count = @last_by_client.get(peer, now).map(last => last +% 1) else request_id
  id = ResponseId(count | first_response_id)
  expires = now + coap.exchange_lifetime
  _ = @last_by_client.put(peer, id, weight: 1, expires: expires)
  _ = @by_request.put((peer, request_id), id, weight: 1, expires: expires)
  id
}
