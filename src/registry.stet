// Every subscriber, indexed by the gauges that it follows and by when it next needs attention.
// The tasks share it and edit it in place, so a panic here would end the server.
must only panic explicitly

import net
import ./coap { MessageId, Token }
import ./followers { Followers }
import ./quotas { Quotas }
import ./reading { GaugeName, Reading }
import ./schedule { Schedule }
import ./subscriber { Subscriber, Subscription }
import ./transmission { FirstWait, Notice, NoticeId, Sequence }

pub shared port Subscribers = Registry {
  subscribe,
  unsubscribe,
  publish,
  acknowledge,
  reject,
  next_due,
  step,
}

pub type Registry {
  schedule: Schedule = Schedule.new(),
  followers: Followers = Followers.new(),
  quotas: Quotas,
}
  // A gauge's followers are exactly the subscriptions to it.
  claim indexes(@followers, @schedule)

spec fn indexes(followers: Followers, schedule: Schedule) -> Bool {
  every gauge: GaugeName {
    every peer: net.Peer {
      every token: Token {
        followers.has(gauge, (peer, token)) == (schedule.subscription(peer, token)?.gauge == gauge)
      }
    }
  }
}

pub fn Registry.new(quotas: Quotas) -> Registry { Registry { quotas } }

pub data Registration { peer: net.Peer, token: Token, gauge: GaugeName }

// Returns the sequence number for the response, or none if there's no room. A new subscriber's
// message IDs follow `random_id`.
pub fn Registry.subscribe(
  edit self,
  registration: Registration,
  current: Reading,
  random_id: NoticeId,
  now: Moment,
) -> Sequence? {
  Registration { peer, token, gauge } = registration
  if not @has_room_for(peer, token) { return none }

  // A token stands for one gauge at a time.
  if @gauge_of(peer, token) is some(previous) { @followers.remove(previous, (peer, token)) }
  @followers.add(gauge, (peer, token))
  if not @schedule.entries.has(peer) { @schedule.add(peer, Subscriber(random_id)) }
  @schedule.update(peer, subscriber => subscriber.subscribe(token, gauge, current, now))
}

// A renewal always fits.
fn Registry.has_room_for(self, peer: net.Peer, token: Token) -> Bool {
  if @gauge_of(peer, token) is not none { return true }
  if @schedule.subscription_count >= @quotas.subscriptions { return false }
  subscriber = @schedule.get(peer) else return @schedule.entries.size < @quotas.subscribers
  subscriber.subscriptions.size < @quotas.subscriptions_each
}

pub fn Registry.unsubscribe(edit self, registration: Registration) {
  Registration { peer, token, gauge } = registration
  if @gauge_of(peer, token) != gauge { return }
  @followers.remove(gauge, (peer, token))
  _ = @schedule.update(peer, subscriber => subscriber.unsubscribe(token))
}

// What a subscription becomes when a gauge's reading is published.
spec fn offered(subscription: Subscription?, gauge: GaugeName, reading: Reading) -> Subscription? {
  before = try subscription
  is_news = before.gauge == gauge and reading.measured_at > before.newest.measured_at
  if is_news { Subscription { ..before, newest: reading } } else { before }
}

pub fn Registry.publish(edit self, gauge: GaugeName, reading: Reading) {
  // It reaches every subscription to that gauge, and no other.
  claim every peer: net.Peer {
    every token: Token {
      @schedule.subscription(peer, token)
        == offered((old @schedule).subscription(peer, token), gauge, reading)
    }
  }

  // It changes nobody's notification in flight, retry count or deadline.
  claim every peer: net.Peer {
    identical(@schedule.in_flight(peer), (old @schedule).in_flight(peer))
  }

  followers = @followers.of(gauge)
  for done, (peer, token) in followers {
    invariant identical(@followers, old @followers)
    invariant every each: net.Peer {
      identical(@schedule.in_flight(each), (old @schedule).in_flight(each))
    }

    invariant every each: net.Peer {
      every its: Token {
        spec before = (old @schedule).subscription(each, its)
        @schedule.subscription(each, its)
          == if followers[..done].has((each, its)) {
            offered(before, gauge, reading)
          } else {
            before
          }
      }
    }

    prove @followers.has(gauge, (peer, token))
    prove @schedule.subscription(peer, token) is not none
    @schedule.update(peer, subscriber => subscriber.offer(token, reading))
  }
}

pub fn Registry.acknowledge(edit self, peer: net.Peer, id: MessageId, now: Moment) {
  if @schedule.entries.has(peer) {
    @schedule.update(peer, subscriber => subscriber.acknowledge(id, now))
  }
}

pub fn Registry.reject(edit self, peer: net.Peer, id: MessageId) {
  token = (@schedule.get(peer) else return).token_rejected_by(id) else return
  gauge = @gauge_of(peer, token) else panic("a notification in flight has a subscription")
  @unsubscribe(Registration { peer, token, gauge })
}

pub fn Registry.next_due(self) -> Moment? { (try @schedule.first()).1 }

// Attends to the subscriber that's due first, and returns what to send it, if anything.
pub fn Registry.step(edit self, first_wait: FirstWait, now: Moment) -> (net.Peer, Notice)? {
  (peer, _) = try @schedule.first()
  match @schedule.update(peer, subscriber => subscriber.step(first_wait, now)) {
    :not_yet => {}
    :send(notice) => return (peer, notice)
    :gave_up(ended) => for token, subscription in ended {
      invariant every gauge: GaugeName {
        every each: net.Peer {
          every its: Token {
            @followers.has(gauge, (each, its))
              == ((old @followers).has(gauge, (each, its))
                and not (each == peer and ended.has(its) and not _rest.has(its)))
          }
        }
      }

      @followers.remove(subscription.gauge, (peer, token))
    }
    :forget => @schedule.remove(peer)
  }

  none
}

fn Registry.gauge_of(self, peer: net.Peer, token: Token) -> GaugeName? {
  (try (try @schedule.get(peer)).subscriptions.get(token)).gauge
}
