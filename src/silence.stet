// A proof about a whole round of retries. The server doesn't run this.
import ./reading { Reading }
import ./subscriber { Subscriber, end_of_time }
import ./transmission { FirstWait }

// Starts a notification, and leaves it unanswered while the gauge reports after every attempt.
// Returns how long the subscription lasted, if it ended after exactly five attempts.
pub fn time_to_drop(
  take silent: Subscriber,
  reports: [Reading; 5],
  first_wait: FirstWait,
  start: Moment,
) -> Duration? {
  require silent.in_flight is none and not silent.subscriptions.is_empty()
  require silent.due() <= start < end_of_time

  // Whatever the river does, a warden gets over a minute to answer, and at most 93 seconds.
  claim result is some(time) and 62s <= time <= 93s

  :send(first) = silent.step(first_wait, start) else return none
  for retries, report in reports {
    invariant silent.in_flight is some(sent)
      and sent.notice.token == first.token
      and sent.first_wait == first_wait
      and sent.retries == retries
      and sent.deadline == start + first_wait * ((2 << retries) - 1)

    silent.offer(first.token, report)
    now = silent.due()
    if silent.step(first_wait, now) is :send(_) { continue }
    was_dropped = retries == 4 and not silent.subscriptions.has(first.token)
    return if was_dropped { now - start } else { none }
  }

  none
}
