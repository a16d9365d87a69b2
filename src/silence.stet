// Proofs about a whole round of retries. The server doesn't run this.
import ./coap { MessageId, Token }
import ./steady { SteadyTime, end_of_time }
import ./subscriber { Subscriber }
import ./topic { Snapshot }
import ./transmission { FirstWait, Notice }

// Starts a notification, and leaves it unanswered while the gauge reports after every attempt.
// Stray acknowledgments arrive too, with any ID that this round hasn't used. Returns how long the
// subscription lasted, if it ended after exactly five attempts.
pub fn time_to_drop(
  take silent: Subscriber,
  reports: [Snapshot; 5],
  strays: [MessageId; 5],
  first_wait: FirstWait,
  start: SteadyTime,
) -> Duration? {
  require silent.in_flight is none and not silent.subscriptions.is_empty()
  require silent.due() <= start < end_of_time

  // Whatever the river does, a warden gets over a minute to answer, and at most 93 seconds.
  claim result is some(time) and 62s <= time <= 93s

  :send(first) = silent.step(first_wait, start) else return none
  var used = Set<MessageId>()
  used.add(first.id)
  for retries, report in reports {
    invariant silent.in_flight is some(sent)
      and sent.notice.token == first.token
      and sent.first_wait == first_wait
      and sent.retries == retries
      and sent.deadline == start.plus(first_wait * ((2 << retries) - 1))
      and not sent.was_answered_late
      and used.has(sent.notice.id)
      and every id in sent.replaced_ids { used.has(id) }

    silent.offer(first.token, report)
    now = silent.due()
    if not used.has(strays[retries]) { silent.acknowledge(strays[retries], now) }
    if silent.step(first_wait, now) is :send(notice) {
      used.add(notice.id)
      continue
    }

    was_dropped = retries == 4 and not silent.subscriptions.has(first.token)
    return if was_dropped { now.since(start) } else { none }
  }

  none
}

type Attempt = Int where 0 <= it < 5

// Starts a notification, and has the gauge report after every attempt. The warden acknowledges one
// attempt, in the wait after that one or a later one. Returns the subscriber when the round is
// over, and the message that it acknowledged.
pub fn answer_once(
  take slow: Subscriber,
  reports: [Snapshot; 5],
  answered_attempt: Attempt,
  answer_wait: Attempt,
  first_wait: FirstWait,
  start: SteadyTime,
) -> (Subscriber, Notice)? {
  require slow.in_flight is none and not slow.subscriptions.is_empty()
  require slow.due() <= start and answered_attempt <= answer_wait

  // Whatever the river does, the warden loses no subscription, and is taken to have received
  // nothing but what it acknowledged.
  claim result is some((after, answered))
    and after.in_flight is none
    and is_intact(after, old slow, answered)

  spec original = slow
  :send(first) = slow.step(first_wait, start) else return none
  var answered = first
  for retries, report in reports {
    invariant every token: Token {
      slow.subscriptions.get(token)?.delivered == original.subscriptions.get(token)?.delivered
    }

    invariant slow.in_flight is some(sent)
      and sent.retries == retries
      and sent.notice.token == first.token
      and (sent.notice == answered or sent.replaced_ids.has(answered.id))
      and (retries <= answer_wait or sent.was_answered_late)

    slow.offer(first.token, report)
    now = slow.due()
    if retries == answer_wait { slow.acknowledge(answered.id, now) }
    if slow.in_flight is none { return (slow, answered) }
    :send(notice) = slow.step(first_wait, now) else return (slow, answered)
    if retries < answered_attempt { answered = notice }
  }

  none
}

spec fn is_intact(after: Subscriber, before: Subscriber, answered: Notice) -> Bool {
  every token: Token {
    if before.subscriptions.get(token) is some(earlier) {
      after.subscriptions.get(token) is some(kept)
        and (kept.delivered == earlier.delivered
          or (token == answered.token and kept.delivered == answered.snapshot))
    }
  }
}
