// A round is one notification's attempts to reach a subscriber, from the first until it's
// acknowledged or the retries run out (RFC 7252, section 4.2, and RFC 7641, section 4.5.2).
must not panic

import ./coap { MessageId, Token }
import ./steady { SteadyTime }
import ./topic { Snapshot }

// These are RFC 7252's defaults. The first wait is random, so that retries don't come in step.
pub const min_first_wait = 2s
pub const max_first_wait = 3s
const max_retries = 4

pub type FirstWait = Duration where min_first_wait <= it <= max_first_wait
type Retries = Int where 0 <= it <= max_retries

pub const id_count = Int(coap.first_response_id)
pub type NoticeId = MessageId where it < id_count

// The value of the Observe option, by which a client puts notifications in order.
const observe_number_count = 1 << 24
pub type ObserveNumber = u32 where it < observe_number_count

// Numbers what's sent to one subscriber.
pub type Numbering {
  pub readonly last_id: NoticeId,

  // The time that the last Observe number stands for. Each is at least a millisecond after the one
  // before, so in a burst this runs ahead of the clock.
  pub readonly last_numbered_at: SteadyTime,
}

pub fn Numbering.new(last_id: NoticeId) -> Numbering {
  Numbering { last_id, last_numbered_at: steady.distant_past }
}

// An Observe number is a time in milliseconds, cut to 24 bits, so that the numbers still increase
// after a restart (RFC 7641, section 4.4).
pub fn Numbering.next_observe_number(edit self, now: SteadyTime) -> ObserveNumber {
  claim @last_numbered_at == max((old @last_numbered_at).plus(1ms), now)
  claim result == @last_numbered_at.ms().floor_mod(1 << 24)

  @last_numbered_at = max(@last_numbered_at.plus(1ms), now)
  ObserveNumber(u32(@last_numbered_at.ms().floor_mod(observe_number_count)))
}

fn Numbering.next_notice(
  edit self,
  take token: Token,
  snapshot: Snapshot,
  now: SteadyTime,
) -> Notice {
  @last_id = NoticeId(u16((@last_id + 1) % id_count))
  Notice { id: @last_id, token, observe_number: @next_observe_number(now), snapshot }
}

// One message. Every copy of it is the same, so its ID says which snapshot a subscriber has
// received.
pub data Notice { id: NoticeId, token: Token, observe_number: ObserveNumber, snapshot: Snapshot }

pub type Round {
  pub readonly notice: Notice,                     // what the latest attempt carried
  pub readonly replaced_ids: List<NoticeId> = [],  // the messages that carried older snapshots
  pub readonly was_answered_late: Bool = false,    // whether one of those has been acknowledged
  pub readonly started: SteadyTime,
  pub readonly first_wait: FirstWait,
  pub readonly retries: Retries = 0,
  pub readonly wait: Duration,
  pub readonly deadline: SteadyTime,
}
  // The wait depends only on the first one and the number of retries.
  claim @wait == @first_wait * (1 << @retries)

  // IDs count up and wrap around, so the current message never shares one with those it replaced.
  claim every id in @replaced_ids { 1 <= (Int(@notice.id) - id).floor_mod(id_count) <= @retries }

pub fn Round.start(
  token: Token,
  snapshot: Snapshot,
  edit numbering: Numbering,
  wait: FirstWait,
  now: SteadyTime,
) -> Round {
  notice = numbering.next_notice(token, snapshot, now)
  Round { notice, started: now, first_wait: wait, wait, deadline: now.plus(wait) }
}

pub fn Round.can_retry(self) -> Bool { @retries < max_retries }

// Prepares the next attempt.
pub fn Round.retry(edit self, newest: Snapshot, edit numbering: Numbering, now: SteadyTime) {
  proved require @can_retry() and numbering.last_id == @notice.id

  // The attempt carries the newest snapshot, which is a new message exactly if it has changed.
  claim @notice.snapshot == newest and @notice.token == old @notice.token
  claim if newest == old @notice.snapshot {
    @notice == old @notice and @replaced_ids == old @replaced_ids
  } else {
    @replaced_ids == old @replaced_ids + [old @notice.id] and not @replaced_ids.has(@notice.id)
  }

  // The schedule goes on, whatever the snapshot.
  claim @retries == old @retries + 1 and @wait == old @wait * 2 and @deadline == now.plus(@wait)

  if newest != @notice.snapshot {
    @replaced_ids.push(@notice.id)
    @notice = numbering.next_notice(@notice.token, newest, now)
  }

  @retries += 1
  @wait = @wait * 2
  @deadline = now.plus(@wait)
}

// Whether that's one of this round's replaced messages. Claims use this, and the code that they
// check uses `has_replaced`, so that one slip can't change both.
pub spec fn Round.is_replaced_id(self, id: MessageId) -> Bool {
  @replaced_ids.any(older => older == id)
}

fn Round.has_replaced(self, id: MessageId) -> Bool { @replaced_ids.any(replaced => replaced == id) }

pub fn Round.has_sent(self, id: MessageId) -> Bool { id == @notice.id or @has_replaced(id) }

// Whether this is `before` in all but `was_answered_late`.
pub spec fn Round.is_same_attempt(self, before: Round) -> Bool {
  identical(self, Round { ..before, was_answered_late: @was_answered_late })
}

// An acknowledgment of a replaced message delivers nothing, but shows that the subscriber is there.
pub fn Round.note_if_late(edit self, id: MessageId) {
  if @has_replaced(id) { @was_answered_late = true }
}
