// Proofs about a whole round of retries. The server doesn't run this.
import ./coap { MessageId, Token }
import ./round { FirstWait, Notice }
import ./steady { SteadyTime, end_of_time }
import ./subscriber { Subscriber }
import ./topic { Snapshot }

// Starts a notification, and leaves it unanswered while the gauge reports after every attempt.
// Stray acknowledgments arrive too, with any ID that this round hasn't used. Returns how long the
// subscription lasted, if it ended after exactly five attempts.
pub fn time_to_drop(
  take warden: Subscriber,
  reports: [Snapshot; 5],
  strays: [MessageId; 5],
  first_wait: FirstWait,
  start: SteadyTime,
) -> Duration? {
  require warden.in_flight is none and not warden.subscriptions.is_empty()
  require warden.due() <= start < end_of_time

  // Whatever the river does, a warden gets over a minute to answer, and at most 93 seconds.
  claim result is some(time) and 62s <= time <= 93s

  :send(first) = warden.step(first_wait, start) else return none
  var used = Set<MessageId>()
  used.add(first.id)
  for retries, report in reports {
    invariant warden.in_flight is some(sent)
      and sent.notice.token == first.token
      and sent.first_wait == first_wait
      and sent.retries == retries
      and sent.deadline == start.plus(first_wait * ((2 << retries) - 1))
      and not sent.was_answered_late
      and used.has(sent.notice.id)
      and every id in sent.replaced_ids { used.has(id) }

    warden.offer(first.token, report)
    now = warden.due()
    if not used.has(strays[retries]) { warden.acknowledge(strays[retries], now) }
    if warden.step(first_wait, now) is :send(notice) {
      used.add(notice.id)
      continue
    }

    was_dropped = retries == 4 and not warden.subscriptions.has(first.token)
    return if was_dropped { now.since(start) } else { none }
  }

  none
}

type Attempt = Int where 0 <= it < 5

// Starts a notification, and has the gauge report after every attempt. The warden acknowledges one
// attempt, in the wait after that one or a later one. Returns the subscriber when the round is
// over, and the message that it acknowledged.
pub fn answer_once(
  take warden: Subscriber,
  reports: [Snapshot; 5],
  answered_attempt: Attempt,
  answer_wait: Attempt,
  first_wait: FirstWait,
  start: SteadyTime,
) -> (Subscriber, Notice)? {
  require warden.in_flight is none and not warden.subscriptions.is_empty()
  require warden.due() <= start and answered_attempt <= answer_wait

  // Whatever the river does, the warden loses no subscription, and is taken to have received
  // nothing but what it acknowledged.
  claim result is some((after, answered))
    and after.in_flight is none
    and is_intact(after, old warden, answered)

  spec original = warden
  :send(first) = warden.step(first_wait, start) else return none
  var answered = first
  for retries, report in reports {
    invariant every token: Token {
      warden.subscriptions.get(token)?.delivered == original.subscriptions.get(token)?.delivered
    }

    invariant warden.in_flight is some(sent)
      and sent.retries == retries
      and sent.notice.token == first.token
      and (sent.notice == answered or sent.replaced_ids.has(answered.id))
      and (retries <= answer_wait or sent.was_answered_late)

    warden.offer(first.token, report)
    now = warden.due()
    if retries == answer_wait { warden.acknowledge(answered.id, now) }
    if warden.in_flight is none { return (warden, answered) }
    :send(notice) = warden.step(first_wait, now) else return (warden, answered)
    if retries < answered_attempt { answered = notice }
  }

  none
}

spec fn is_intact(after: Subscriber, before: Subscriber, answered: Notice) -> Bool {
  every token: Token {
    if before.subscriptions.get(token) is some(earlier) {
      after.subscriptions.get(token) is some(kept)
        and (kept.delivered == earlier.delivered
          or (token == answered.token and kept.delivered == answered.snapshot))
    }
  }
}
