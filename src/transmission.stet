// One notification's attempts to reach a subscriber, from the first until it's acknowledged or the
// retries run out (RFC 7252, section 4.2, and RFC 7641, section 4.5.2).
must not panic

import ./coap { MessageId, Token }
import ./steady { SteadyTime }
import ./topic { Snapshot }

// These are RFC 7252's defaults. The first wait is random, so that retries don't come in step.
pub const min_first_wait = 2s
pub const max_first_wait = 3s
const max_retries = 4

pub type FirstWait = Duration where min_first_wait <= it <= max_first_wait
type Retries = Int where 0 <= it <= max_retries

pub const id_count = Int(coap.first_response_id)
pub type NoticeId = MessageId where it < id_count

const sequence_count = 1 << 24
pub type Sequence = u32 where it < sequence_count

// Numbers what's sent to one subscriber.
pub type Numbering { pub readonly last_id: NoticeId, pub readonly last_tick: SteadyTime }

pub fn Numbering.new(last_id: NoticeId) -> Numbering {
  Numbering { last_id, last_tick: steady.distant_past }
}

// Returns the next value of the Observe option, by which a client puts notifications in order. It
// follows the clock, so that it still increases after a restart (RFC 7641, section 4.4).
pub fn Numbering.next_sequence(edit self, now: SteadyTime) -> Sequence {
  claim @last_tick == max((old @last_tick).plus(1ms), now)
  claim result == @last_tick.ms().floor_mod(1 << 24)

  @last_tick = max(@last_tick.plus(1ms), now)
  Sequence(u32(@last_tick.ms().floor_mod(sequence_count)))
}

fn Numbering.next_notice(
  edit self,
  take token: Token,
  snapshot: Snapshot,
  now: SteadyTime,
) -> Notice {
  @last_id = NoticeId(u16((@last_id + 1) % id_count))
  Notice { id: @last_id, token, sequence: @next_sequence(now), snapshot }
}

// One message. Every copy of it is the same, so its ID says which snapshot a subscriber has
// received.
pub data Notice { id: NoticeId, token: Token, sequence: Sequence, snapshot: Snapshot }

pub type Transmission {
  pub readonly notice: Notice,                     // what the latest attempt carried
  pub readonly replaced_ids: List<NoticeId> = [],  // the messages that carried older snapshots
  pub readonly was_answered_late: Bool = false,    // whether one of those has been acknowledged
  pub readonly started: SteadyTime,
  pub readonly first_wait: FirstWait,
  pub readonly retries: Retries = 0,
  pub readonly wait: Duration,
  pub readonly deadline: SteadyTime,
}
  // The wait depends only on the first one and the number of retries.
  claim @wait == @first_wait * (1 << @retries)

  // IDs count up and wrap around, so the current message never shares one with those it replaced.
  claim every id in @replaced_ids { 1 <= (Int(@notice.id) - id).floor_mod(id_count) <= @retries }

pub fn start(
  token: Token,
  snapshot: Snapshot,
  edit numbering: Numbering,
  wait: FirstWait,
  now: SteadyTime,
) -> Transmission {
  notice = numbering.next_notice(token, snapshot, now)
  Transmission { notice, started: now, first_wait: wait, wait, deadline: now.plus(wait) }
}

pub fn Transmission.can_retry(self) -> Bool { @retries < max_retries }

// Prepares the next attempt.
pub fn Transmission.retry(edit self, newest: Snapshot, edit numbering: Numbering, now: SteadyTime) {
  proved require @can_retry() and numbering.last_id == @notice.id

  // The attempt carries the newest snapshot, which is a new message exactly if it has changed.
  claim @notice.snapshot == newest and @notice.token == old @notice.token
  claim if newest == old @notice.snapshot {
    @notice == old @notice and @replaced_ids == old @replaced_ids
  } else {
    @replaced_ids == old @replaced_ids + [old @notice.id] and not @replaced_ids.has(@notice.id)
  }

  // The schedule goes on, whatever the snapshot.
  claim @retries == old @retries + 1 and @wait == old @wait * 2 and @deadline == now.plus(@wait)

  if newest != @notice.snapshot {
    @replaced_ids.push(@notice.id)
    @notice = numbering.next_notice(@notice.token, newest, now)
  }

  @retries += 1
  @wait = @wait * 2
  @deadline = now.plus(@wait)
}

fn Transmission.has_replaced(self, id: MessageId) -> Bool {
  @replaced_ids.any(replaced => replaced == id)
}

pub fn Transmission.has_sent(self, id: MessageId) -> Bool { id == @notice.id or @has_replaced(id) }

// Whether this is `before` in all but `was_answered_late`.
pub spec fn Transmission.is_same_attempt(self, before: Transmission) -> Bool {
  identical(self, Transmission { ..before, was_answered_late: @was_answered_late })
}

// An acknowledgment of a replaced message delivers nothing, but shows that the subscriber is there.
pub fn Transmission.note_if_late(edit self, id: MessageId) {
  if @has_replaced(id) { @was_answered_late = true }
}
