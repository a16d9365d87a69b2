// One client's subscriptions, and what to send it next. It has at most one notification in flight,
// however many gauges it follows (RFC 7641, section 4.5.1). Nothing here waits or sends.
must not panic

import ./coap { MessageId, Token }
import ./reading { GaugeName, Reading }
import ./transmission { FirstWait, Notice, NoticeId, Numbering, Sequence, Transmission }

// A reading that hasn't changed for this long is sent again, to find subscribers that have gone.
const check_interval = 1h

// A message ID mustn't be used again while a copy of its message may be on the way. So the IDs are
// handed out slowly enough, and a subscriber's numbering is kept after its last subscription ends.
const min_notice_gap = 10ms
claim min_notice_gap * transmission.id_count > coap.exchange_lifetime

pub data Subscription {
  gauge: GaugeName,
  newest: Reading,
  delivered: Reading,  // the last one acknowledged, or else the one that it was registered with
  confirmed: Moment,   // when it was last registered or acknowledged
}

// Of the subscriptions that have news, the one confirmed longest ago is first, so they take turns.
fn Subscription.due(self) -> Moment {
  if @newest != @delivered { @confirmed } else { @confirmed + check_interval }
}

pub type Subscriber {
  pub readonly subscriptions: Map<Token, Subscription> = Map(),
  in_flight: Transmission? = none,
  numbering: Numbering,
  last_attempt: Moment = Moment.epoch(),
}
  claim if @in_flight is some(sent) {
    @subscriptions.has(sent.notice.token) and sent.notice.id == @numbering.last_id
  }

pub fn Subscriber.new(last_id: NoticeId) -> Subscriber {
  Subscriber { numbering: Numbering(last_id) }
}

// ## What the client and the gauges do

// Adds or renews a subscription, and returns the sequence number for the response.
pub fn Subscriber.subscribe(
  edit self,
  token: Token,
  gauge: GaugeName,
  current: Reading,
  now: Moment,
) -> Sequence {
  // The response may be lost, so a renewal doesn't count as delivery of what's still owed.
  delivered = match @unsubscribe(token) {
    some(renewed) if renewed.gauge == gauge => renewed.delivered
    else => current
  }

  @subscriptions[token] = Subscription { gauge, newest: current, delivered, confirmed: now }
  @numbering.next_sequence(now)
}

pub fn Subscriber.unsubscribe(edit self, token: Token) -> Subscription? {
  if @in_flight is some(sent) and sent.notice.token == token { @in_flight = none }
  @subscriptions.swap_remove(token)
}

// Saves may finish in any order, so this can be given a reading that's already out of date.
pub fn Subscriber.offer(edit self, token: Token, reading: Reading) {
  edit subscription = @subscriptions.get(token) else return
  if reading.supersedes(subscription.newest) { subscription.newest = reading }
}

pub fn Subscriber.acknowledge(edit self, id: MessageId, now: Moment) {
  notice = copy (@in_flight?.notice else return)
  if id != notice.id { return }

  edit subscription = @subscriptions[notice.token]
  subscription.delivered = notice.reading
  subscription.confirmed = now
  @in_flight = none
}

// Returns the subscription that a reset with this ID ends. A late one counts, since a client that
// has forgotten a token would reject the newer message too.
pub fn Subscriber.token_rejected_by(self, id: MessageId) -> Token? {
  if @in_flight is some(sent) and sent.has_sent(id) { sent.notice.token } else { none }
}

// ## What time does

pub type Step = not_yet | send(Notice) | gave_up(ended: Map<Token, Subscription>) | forget

// When `step` will next have something to do.
pub fn Subscriber.due(self) -> Moment {
  if @in_flight is some(sent) { return sent.deadline }
  token = @next_token() else return @last_attempt + coap.exchange_lifetime
  max(@subscriptions[token].due(), @last_attempt + min_notice_gap)
}

fn Subscriber.next_token(self) -> Token? {
  var next: (Token, Moment)? = none
  for token, subscription in @subscriptions {
    if next is not some((_, due)) or subscription.due() < due { next = (token, subscription.due()) }
  }

  (try next).0
}

// `first_wait` is used if this starts a notification.
pub fn Subscriber.step(edit self, first_wait: FirstWait, now: Moment) -> Step {
  if now < @due() { return :not_yet }

  if edit @in_flight is some(sent) {
    if not sent.can_retry() { return :gave_up(@give_up(copy sent)) }
    sent.retry(@subscriptions[sent.notice.token].newest, edit @numbering, now)
    @last_attempt = now
    return :send(sent.notice)
  }

  token = @next_token() else return :forget
  sent = transmission.start(token, @subscriptions[token].newest, edit @numbering, first_wait, now)
  @in_flight = sent
  @last_attempt = now
  :send(sent.notice)
}

// The client's other subscriptions end too, or each would keep a silent client for another round of
// retries. Those that it registered during this round stay, since it has just been told they stand.
fn Subscriber.give_up(edit self, failed: Transmission) -> Map<Token, Subscription> {
  ended = @subscriptions.filter(
    (token, subscription) => token == failed.notice.token
      or subscription.confirmed <= failed.started
  )
  @in_flight = none
  @subscriptions.retain((token, _) => not ended.has(token))
  ended
}
