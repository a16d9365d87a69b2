// One client's subscriptions, and what to send it next. It has at most one notification in flight,
// however many topics it follows (RFC 7641, section 4.5.1). Nothing here waits or sends.
must not panic

import ./coap { MessageId, Token }
import ./round { FirstWait, Notice, NoticeId, Numbering, ObserveNumber, Round, id_count }
import ./steady { SteadyTime, end_of_time }
import ./topic { Snapshot, Topic }

// A snapshot that hasn't changed for this long is sent again, to find subscribers that have gone.
const check_interval = 1h

// A message ID mustn't be used again while a copy of its message may be on the way. So the IDs are
// handed out slowly enough, and a subscriber's numbering is kept after its last subscription ends.
const min_notice_gap = 10ms
claim min_notice_gap * id_count > coap.exchange_lifetime

pub data Subscription {
  topic: Topic,
  newest: Snapshot,
  delivered: Snapshot,    // the last one acknowledged, or else the one that it was registered with
  confirmed: SteadyTime,  // when it was last registered or acknowledged

  // When a round runs out after a late answer, each subscription's place in line is fixed until it
  // has had a turn. A slow client renews while it waits, which would otherwise cost it that turn.
  held_place: SteadyTime? = none,
}

// Of the subscriptions that have news, the one with the earliest place is first, so they take
// turns.
fn Subscription.place(self) -> SteadyTime { @held_place else @confirmed }

// When a subscription is next to be sent, if the subscriber has nothing else to hear.
pub spec fn Subscription.wanted_at(self) -> SteadyTime {
  if @newest == @delivered { @confirmed.plus(1h) } else { @held_place else @confirmed }
}

fn Subscription.due(self) -> SteadyTime {
  if @newest != @delivered { @place() } else { @confirmed.plus(check_interval) }
}

pub type Subscriber {
  pub readonly subscriptions: Map<Token, Subscription> = Map(),
  pub readonly in_flight: Round? = none,
  numbering: Numbering,
  pub readonly last_attempt: SteadyTime = steady.distant_past,
  last_sent: ProofOnly<SpecMap<NoticeId, SteadyTime>> = proof_only(SpecMap<NoticeId, SteadyTime>()),
}
  claim if @in_flight is some(sent) {
    @subscriptions.has(sent.notice.token) and sent.notice.id == @numbering.last_id
  }

  // Only `step` sends anything, so nothing else may touch the record of what was sent.
  claim every method except [step] { @last_sent == old @last_sent }

  // Attempts are spaced out and IDs count up, so the further back an ID is, the longer it has
  // rested.
  claim if @in_flight is some(sent) { sent.deadline >= @last_attempt.plus(min_notice_gap) }
  claim every id: NoticeId {
    if @last_sent.get(id) is some(sent_at) and @last_attempt < end_of_time {
      @last_attempt.since(sent_at).micros()
        >= min_notice_gap.micros() * (Int(@numbering.last_id) - id).floor_mod(id_count)
    }
  }

pub spec fn Subscriber.is_sending(self, token: Token) -> Bool { @in_flight?.notice.token == token }

// Whether the other subscriptions are as they were, along with any notification that's about them.
pub spec fn Subscriber.differs_only_at(self, before: Subscriber, token: Token) -> Bool {
  (every other: Token {
    other == token or @subscriptions.get(other) == before.subscriptions.get(other)
  }) and (before.is_sending(token) or identical(@in_flight, before.in_flight))
}

// Whether the round in flight is marked as answered late, and all else is as it was.
pub spec fn Subscriber.has_only_noted_late_answer(self, before: Subscriber) -> Bool {
  @in_flight is some(sent)
    and before.in_flight is some(earlier)
    and sent.was_answered_late
    and sent.is_same_attempt(earlier)
    and identical(@subscriptions, before.subscriptions)
    and identical(@numbering, before.numbering)
    and @last_attempt == before.last_attempt
}

// Whether it remembers the same message IDs, and when each was sent.
pub spec fn Subscriber.has_ids_of(self, before: Subscriber) -> Bool {
  @numbering.last_id == before.numbering.last_id
    and @last_attempt == before.last_attempt
    and @last_sent == before.last_sent
}

pub fn Subscriber.new(last_id: NoticeId) -> Subscriber {
  claim result.subscriptions.is_empty()

  Subscriber { numbering: Numbering(last_id) }
}

// ## What the client and the gauges do

// Adds or renews a subscription, and returns the Observe number for the response.
pub fn Subscriber.subscribe(
  edit self,
  token: Token,
  topic: Topic,
  current: Snapshot,
  now: SteadyTime,
) -> ObserveNumber {
  claim @subscriptions.get(token) is some(after)
    and after.topic == topic
    and after.newest == current
    and after.confirmed == now

  // A renewal delivers nothing, even if it cuts a notification short. Only a new subscription, or
  // one that has moved to another topic, starts from the snapshot in the response.
  claim @subscriptions.get(token)?.delivered == match (old @subscriptions).get(token) {
    some(before) if before.topic == topic => before.delivered
    else => current
  }

  // It keeps a place that's held for it, unless its turn has come.
  claim @subscriptions.get(token)?.held_place == match (old @subscriptions).get(token) {
    some(before) if before.topic == topic and not (old self).is_sending(token) => before.held_place
    else => none
  }

  claim @subscriptions.size
    == old @subscriptions.size + if (old @subscriptions).has(token) { 0 } else { 1 }

  // It ends this token's retries, and can't put off those of another.
  claim not @is_sending(token) and @differs_only_at(old self, token)

  has_had_turn = @in_flight is some(sent) and sent.notice.token == token
  var subscription = Subscription { topic, newest: current, delivered: current, confirmed: now }
  if @unsubscribe(token) is some(renewed) and renewed.topic == topic {
    // The response may be lost, so a renewal doesn't count as delivery of what's still owed.
    subscription.delivered = renewed.delivered
    if not has_had_turn { subscription.held_place = renewed.held_place }
  }

  @subscriptions[token] = subscription
  @numbering.next_observe_number(now)
}

pub fn Subscriber.next_observe_number(edit self, now: SteadyTime) -> ObserveNumber {
  claim identical(self, Subscriber { ..old self, numbering: @numbering })

  @numbering.next_observe_number(now)
}

pub fn Subscriber.unsubscribe(edit self, token: Token) -> Subscription? {
  claim result == (old @subscriptions).get(token) and not @subscriptions.has(token)
  claim not @is_sending(token) and @differs_only_at(old self, token)

  if @in_flight is some(sent) and sent.notice.token == token { @in_flight = none }
  @subscriptions.swap_remove(token)
}

// Saves may finish in any order, so this can be given a snapshot that's already out of date.
pub fn Subscriber.offer(edit self, token: Token, snapshot: Snapshot) {
  // A new snapshot doesn't touch the notification in flight, its retry count or its deadline.
  claim identical(self, Subscriber { ..old self, subscriptions: @subscriptions })

  // The later of the two snapshots is kept, and nothing counts as delivered that didn't before.
  claim if (old @subscriptions).get(token) is some(before) {
    @subscriptions.get(token) == Subscription {
      ..before,
      newest: if snapshot.version() > before.newest.version() { snapshot } else { before.newest },
    }
  }

  claim every other: Token {
    other == token or @subscriptions.get(other) == (old @subscriptions).get(other)
  }

  edit subscription = @subscriptions.get(token) else return
  if snapshot.version() > subscription.newest.version() { subscription.newest = snapshot }
}

pub fn Subscriber.acknowledge(edit self, id: MessageId, now: SteadyTime) {
  // A late acknowledgment is noted. It delivers nothing, and leaves the count and the waits alone.
  claim if old @in_flight is some(sent) and sent.is_replaced_id(id) {
    @has_only_noted_late_answer(old self)
  }

  // One that isn't for a message of this round changes nothing.
  claim if old @in_flight is not some(sent)
      or (sent.notice.id != id and not sent.is_replaced_id(id)) {
    identical(self, old self)
  }

  // That of the latest message delivers the snapshot that it carried, so a newer one is still owed.
  claim if old @in_flight is some(sent) and sent.notice.id == id {
    @in_flight is none
      and @subscriptions.get(sent.notice.token) == Subscription {
        ..(old @subscriptions)[sent.notice.token],
        delivered: sent.notice.snapshot,
        confirmed: now,
        held_place: none,
      }
  }

  claim every other: Token {
    other == (old @in_flight)?.notice.token
      or @subscriptions.get(other) == (old @subscriptions).get(other)
  }

  if edit @in_flight is some(sent) { sent.note_if_late(id) }
  notice = copy (@in_flight?.notice else return)
  if id != notice.id { return }

  edit subscription = @subscriptions[notice.token]
  subscription.delivered = notice.snapshot
  subscription.confirmed = now
  subscription.held_place = none
  @in_flight = none
}

// Returns the subscription that a reset with this ID ends. A late one counts, since a client that
// has forgotten a token would reject the newer message too.
pub fn Subscriber.token_rejected_by(self, id: MessageId) -> Token? {
  claim result == match @in_flight {
    some(sent) if sent.notice.id == id or sent.is_replaced_id(id) => sent.notice.token
    else => none
  }

  if @in_flight is some(sent) and sent.has_sent(id) { sent.notice.token } else { none }
}

// ## What time does

pub type Step = not_yet | send(Notice) | kept | gave_up(ended: Map<Token, Subscription>) | forget

// When `step` will next have something to do.
pub fn Subscriber.due(self) -> SteadyTime {
  // A retry is due at its deadline, and no subscription waits unless another is being sent.
  claim if @in_flight is some(sent) { result == sent.deadline }
  claim if @in_flight is none {
    every _, each in @subscriptions { result <= max(each.wanted_at(), @last_attempt.plus(10ms)) }
  }

  if @in_flight is some(sent) { return sent.deadline }
  token = @next_token() else return @numbering_kept_until()
  max(@subscriptions[token].due(), @last_attempt.plus(min_notice_gap))
}

// A burst of responses runs the Observe numbers ahead of the clock, which then has to catch up.
fn Subscriber.numbering_kept_until(self) -> SteadyTime {
  max(@last_attempt.plus(coap.exchange_lifetime), @numbering.last_numbered_at.plus(1ms))
}

fn Subscriber.next_token(self) -> Token? {
  claim (result is none) == @subscriptions.is_empty()
  claim if result is some(first) {
    @subscriptions.has(first)
      and every _, other in @subscriptions { @subscriptions[first].due() <= other.due() }
  }

  var next: (Token, SteadyTime)? = none
  for token, subscription in @subscriptions {
    invariant if next is some((first, due)) {
      @subscriptions.has(first) and @subscriptions[first].due() == due
    }

    // No subscription that has been seen so far is due any sooner.
    invariant every seen, other in @subscriptions {
      _rest.has(seen) or (next is some((_, due)) and due <= other.due())
    }

    if next is not some((_, due)) or subscription.due() < due { next = (token, subscription.due()) }
  }

  (try next).0
}

// What a subscription becomes when a round runs out after a late answer.
spec fn requeued(
  subscription: Subscription?,
  has_had_turn: Bool,
  now: SteadyTime,
) -> Subscription? {
  before = try subscription
  place = before.held_place else before.confirmed
  Subscription { ..before, held_place: if has_had_turn { now } else { min(place, now.minus(1us)) } }
}

// `first_wait` is used if this starts a notification.
pub fn Subscriber.step(edit self, first_wait: FirstWait, now: SteadyTime) -> Step {
  // Whatever is sent is the newest snapshot, and sending it doesn't count as delivery.
  claim if result is :send(notice) {
    identical(@subscriptions, old @subscriptions)
      and @subscriptions.get(notice.token)?.newest == notice.snapshot
      and @in_flight?.notice == notice
  }

  // The first attempt is followed by four more, each with twice the wait, and then the subscription
  // ends, unless this round was answered late. None of this depends on a snapshot.
  claim if old @in_flight is none and @in_flight is some(sent) {
    sent.retries == 0
      and sent.first_wait == first_wait
      and sent.deadline == now.plus(first_wait)
      and sent.replaced_ids.is_empty()
      and not sent.was_answered_late
  }

  claim if old @in_flight is some(before) {
    if now < before.deadline {
      result is :not_yet and identical(self, old self)
    } else if before.retries < 4 {
      result is :send(_)
        and @in_flight is some(after)
        and after.notice.token == before.notice.token
        and after.retries == before.retries + 1
        and after.wait == before.wait * 2
        and after.deadline == now.plus(after.wait)
        and after.was_answered_late == before.was_answered_late
    } else if before.was_answered_late {
      result is :kept
    } else {
      result is :gave_up(_) and not @subscriptions.has(before.notice.token)
    }
  }

  // A retry with another snapshot is a new message, and one with the same snapshot is a copy. The
  // round remembers just the messages that it has replaced.
  claim if old @in_flight is some(before) and result is :send(notice) {
    if notice.snapshot == before.notice.snapshot {
      notice == before.notice and @in_flight?.replaced_ids == before.replaced_ids
    } else {
      notice.id != before.notice.id
        and not before.replaced_ids.has(notice.id)
        and @in_flight?.replaced_ids == before.replaced_ids + [before.notice.id]
    }
  }

  // Nobody is dropped without those attempts, and nobody who's owed a snapshot is left waiting.
  claim if old @in_flight is none { identical(@subscriptions, old @subscriptions) }
  claim if old @in_flight is none and now >= (old @last_attempt).plus(10ms) {
    every _, owed in old @subscriptions {
      if owed.newest != owed.delivered and owed.wanted_at() <= now { result is :send(_) }
    }
  }

  // A notification starts only when it's wanted, and the one that has waited longest goes first.
  claim if old @in_flight is none and result is :send(notice) {
    @subscriptions.get(notice.token) is some(chosen)
      and chosen.wanted_at() <= now
      and every _, other in @subscriptions { chosen.wanted_at() <= other.wanted_at() }
  }

  // When a round goes unanswered, the subscriptions that end are that one and those that the client
  // hasn't been heard from about since its first attempt. The rest are untouched.
  claim if result is :gave_up(ended) {
    old @in_flight is some(failed) and @in_flight is none and every token: Token {
      spec before = (old @subscriptions).get(token)
      if token == failed.notice.token or (before is some(it) and it.confirmed <= failed.started) {
        ended.get(token) == before and not @subscriptions.has(token)
      } else {
        @subscriptions.get(token) == before and not ended.has(token)
      }
    }
  }

  // After one that was answered late, nothing ends and nothing counts as delivered. Its
  // subscription is behind all the others, which keep their order.
  claim if result is :kept {
    old @in_flight is some(round) and @in_flight is none and every token: Token {
      @subscriptions.get(token)
        == requeued((old @subscriptions).get(token), token == round.notice.token, now)
    }
  }

  // No step adds a subscription, or changes what one is owed.
  claim @subscriptions.size <= old @subscriptions.size
  claim every token: Token {
    if @subscriptions.get(token) is some(after) {
      (old @subscriptions).get(token) is some(before)
        and after == Subscription { ..before, held_place: after.held_place }
    }
  }

  // A round is dated from its first attempt.
  claim if result is :send(_) { @in_flight?.started == ((old @in_flight)?.started else now) }

  // A new message never takes an ID that was sent in the last 247 seconds, so a late answer to an
  // earlier notification can't be taken for an answer to this one.
  claim @last_sent == match result {
    :send(notice) => (old @last_sent).with_entry(notice.id, now)
    else => old @last_sent
  }

  claim if result is :send(notice) and notice != (old @in_flight)?.notice and now < end_of_time {
    (old @last_sent).get(notice.id) is not some(earlier) or now.since(earlier) > 247s
  }

  // It acts as soon as it's due, and forgets only a subscriber that has nothing left to hear.
  claim (result is :not_yet) == (now < (old self).due())
  claim if result is :not_yet | :forget { identical(self, old self) }
  claim if result is :forget {
    @subscriptions.is_empty() and now >= @last_attempt.plus(247s)
  }

  // A client that comes back is numbered from the clock, which has to have passed its last number.
  claim if result is :forget and now < end_of_time { now.ms() > @numbering.last_numbered_at.ms() }

  if now < @due() { return :not_yet }

  notice = if edit @in_flight is some(round) {
    if not round.can_retry() { return @end_round(copy round, now) }
    round.retry(@subscriptions[round.notice.token].newest, edit @numbering, now)
    copy round.notice
  } else {
    token = @next_token() else return :forget
    round = Round.start(token, @subscriptions[token].newest, edit @numbering, first_wait, now)
    @in_flight = round
    round.notice
  }

  @last_attempt = now
  @last_sent = proof_only(@last_sent.with_entry(notice.id, now))
  :send(notice)
}

// A client that answered late is slow and not silent. It was delivered nothing, so the newest
// snapshot is still owed, and a later step sends it (RFC 7641, section 4.5.2).
fn Subscriber.end_round(edit self, round: Round, now: SteadyTime) -> Step {
  if not round.was_answered_late { return :gave_up(@give_up(round)) }
  @in_flight = none
  @send_to_back(round.notice.token, now)
  :kept
}

// Even a subscription that was renewed in this very microsecond goes ahead.
fn Subscriber.send_to_back(edit self, last: Token, now: SteadyTime) {
  for token, edit subscription in @subscriptions {
    subscription.held_place = if token == last {
      now
    } else {
      min(subscription.place(), now.minus(1us))
    }
  }
}

// The client's other subscriptions end too, or each would keep a silent client for another round of
// retries. Those that it registered during this round stay, since it has just been told they stand.
fn Subscriber.give_up(edit self, failed: Round) -> Map<Token, Subscription> {
  ended = @subscriptions.filter(
    (token, subscription) => token == failed.notice.token
      or subscription.confirmed <= failed.started
  )
  @in_flight = none
  @subscriptions.retain((token, _) => not ended.has(token))
  ended
}
