// Every subscriber, indexed by the topics that it follows and by when it next needs attention.
// The tasks share it and edit it in place, so a panic here would end the server.
must only panic explicitly

import net
import ./coap { MessageId, Token }
import ./followers { Follower, Followers }
import ./quotas { Quotas }
import ./round { FirstWait, Notice, NoticeId, ObserveNumber }
import ./schedule { Schedule }
import ./steady { SteadyTime }
import ./subscriber { Step, Subscriber, Subscription }
import ./topic { Snapshot, Topic }

pub shared port Subscribers = Registry {
  subscribe,
  unsubscribe,
  next_observe_number,
  publish,
  acknowledge,
  reject,
  next_due,
  step,
}

pub type Registry {
  schedule: Schedule = Schedule.new(),
  followers: Followers = Followers.new(),
  quotas: Quotas,
}
  // A topic's followers are exactly the subscriptions to it.
  claim indexes(@followers, @schedule)

  // A snapshot that's skipped as old news is one that no subscription lacks.
  claim every peer: net.Peer {
    every token: Token {
      if @schedule.subscription(peer, token) is some(subscription) {
        @followers.told_until(subscription.topic) <= subscription.newest.version()
      }
    }
  }

  // However a subscription ends, its subscriber's message IDs are kept. Only `step` forgets them,
  // once they've rested.
  claim every method except [step] { keeps_ids(@schedule, old @schedule) }

  // No quota is ever exceeded.
  claim @schedule.entries.size <= @quotas.subscribers
  claim @schedule.subscription_count <= @quotas.subscriptions
  claim every _, entry in @schedule.entries {
    entry.subscriber.subscriptions.size <= @quotas.subscriptions_each
  }

spec fn indexes(followers: Followers, schedule: Schedule) -> Bool {
  every topic: Topic {
    every peer: net.Peer {
      every token: Token {
        followers.has(topic, (peer, token)) == (schedule.subscription(peer, token)?.topic == topic)
      }
    }
  }
}

spec fn keeps_ids(schedule: Schedule, before: Schedule) -> Bool {
  every peer: net.Peer {
    if before.subscriber(peer) is some(earlier) {
      schedule.subscriber(peer) is some(kept) and kept.has_ids_of(earlier)
    }
  }
}

// Whether every other subscription is as it was, along with any notification that's about it.
spec fn Registry.differs_only_at(self, before: Registry, peer: net.Peer, token: Token) -> Bool {
  @schedule.differs_only_at(before.schedule, peer)
    and (every other: Token {
      other == token
        or @schedule.subscription(peer, other) == before.schedule.subscription(peer, other)
    })
    and (before.schedule.in_flight(peer)?.notice.token == token
      or identical(@schedule.in_flight(peer), before.schedule.in_flight(peer)))
}

pub fn Registry.new(quotas: Quotas) -> Registry { Registry { quotas } }

pub data Registration { peer: net.Peer, token: Token, topic: Topic }

spec fn Registry.is_under_quotas(self, peer: net.Peer) -> Bool {
  @schedule.subscription_count < @quotas.subscriptions
    and (@schedule.subscriber(peer)?.subscriptions.size else 0) < @quotas.subscriptions_each
    and (@schedule.entries.has(peer) or @schedule.entries.size < @quotas.subscribers)
}

// Returns the Observe number for the response, or none if there's no room. A new subscriber's
// message IDs follow `random_id`.
pub fn Registry.subscribe(
  edit self,
  registration: Registration,
  current: Snapshot,
  random_id: NoticeId,
  now: SteadyTime,
) -> ObserveNumber? {
  spec before = (old @schedule).subscription(registration.peer, registration.token)

  // Only a new subscription is ever turned away, and only by a quota.
  claim (result is not none)
    == (before is not none or (old self).is_under_quotas(registration.peer))
  claim if result is none { identical(self, old self) }

  // A renewal delivers nothing. It keeps a place that's held for it, unless its turn has come.
  claim if result is not none {
    @schedule.subscription(registration.peer, registration.token) == Subscription {
      topic: registration.topic,
      newest: current,
      delivered: if before is some(renewed) and renewed.topic == registration.topic {
        renewed.delivered
      } else {
        current
      },
      confirmed: now,
      held_place: if before is some(renewed)
          and renewed.topic == registration.topic
          and (old @schedule).in_flight(registration.peer)?.notice.token != registration.token {
        renewed.held_place
      } else {
        none
      },
    }
  }

  claim @differs_only_at(old self, registration.peer, registration.token)

  Registration { peer, token, topic } = registration
  if not @has_room_for(peer, token) { return none }
  if not @schedule.entries.has(peer) { @schedule.add(peer, Subscriber(random_id)) }

  // The subscriber now exists, and no subscription has changed yet.
  prove @schedule.entries.has(peer)
  prove every each: net.Peer {
    every its: Token {
      @schedule.subscription(each, its) == (old @schedule).subscription(each, its)
    }
  }

  // A token stands for one topic at a time.
  if @topic_of(peer, token) is some(previous) { @followers.remove(previous, (peer, token)) }
  @followers.add(topic, (peer, token), current.version())
  observe_number =
    @schedule.update(peer, subscriber => subscriber.subscribe(token, topic, current, now))
  prove @schedule.subscription(peer, token)?.topic == topic
  prove every each: net.Peer {
    every its: Token {
      (each == peer and its == token)
        or @schedule.subscription(each, its) == (old @schedule).subscription(each, its)
    }
  }

  // The version that the other subscriptions were told of can only have gone back.
  prove every each: net.Peer {
    every its: Token {
      if (old @schedule).subscription(each, its) is some(other) and (each, its) != (peer, token) {
        (old @followers).has(other.topic, (each, its))
          and @followers.told_until(other.topic) <= (old @followers).told_until(other.topic)
      }
    }
  }

  observe_number
}

// A renewal always fits.
fn Registry.has_room_for(self, peer: net.Peer, token: Token) -> Bool {
  claim result == (@schedule.subscription(peer, token) is not none or @is_under_quotas(peer))

  if @topic_of(peer, token) is not none { return true }
  if @schedule.subscription_count >= @quotas.subscriptions { return false }
  subscriber = @schedule.get(peer)
    else return @schedule.entries.size < @quotas.subscribers and @quotas.subscriptions_each > 0
  subscriber.subscriptions.size < @quotas.subscriptions_each
}

pub fn Registry.unsubscribe(edit self, registration: Registration) {
  // It ends that subscription, but only if it's to that topic.
  claim if (old @schedule).subscription(registration.peer, registration.token)?.topic
      == registration.topic {
    @schedule.subscription(registration.peer, registration.token) is none
      and @differs_only_at(old self, registration.peer, registration.token)
  } else {
    identical(self, old self)
  }

  Registration { peer, token, topic } = registration
  if @topic_of(peer, token) != topic { return }
  @followers.remove(topic, (peer, token))
  _ = @schedule.update(peer, subscriber => subscriber.unsubscribe(token))
}

// Returns the Observe number for another response, or none if there's no such subscription.
pub fn Registry.next_observe_number(
  edit self,
  registration: Registration,
  now: SteadyTime,
) -> ObserveNumber? {
  claim (result is not none)
    == (@schedule.subscription(registration.peer, registration.token)?.topic == registration.topic)

  // It delivers nothing, and changes no subscription or round.
  claim every peer: net.Peer {
    identical(@schedule.in_flight(peer), (old @schedule).in_flight(peer)) and every token: Token {
      @schedule.subscription(peer, token) == (old @schedule).subscription(peer, token)
    }
  }

  Registration { peer, token, topic } = registration
  if @topic_of(peer, token) != topic { return none }
  @schedule.update(peer, subscriber => subscriber.next_observe_number(now))
}

// What a subscription becomes when a topic's snapshot is published.
spec fn offered(subscription: Subscription?, topic: Topic, snapshot: Snapshot) -> Subscription? {
  before = try subscription
  is_news = before.topic == topic and snapshot.version() > before.newest.version()
  if is_news { Subscription { ..before, newest: snapshot } } else { before }
}

pub fn Registry.publish(edit self, topic: Topic, snapshot: Snapshot) {
  // It reaches every subscription to that topic, and no other.
  claim every peer: net.Peer {
    every token: Token {
      @schedule.subscription(peer, token)
        == offered((old @schedule).subscription(peer, token), topic, snapshot)
    }
  }

  // It changes nobody's notification in flight, retry count or deadline.
  claim every peer: net.Peer {
    identical(@schedule.in_flight(peer), (old @schedule).in_flight(peer))
  }

  // A snapshot visits nobody if it, or a later one, has been published to them already.
  claim if snapshot.version() <= (old @followers).told_until(topic) { Schedule.update never called }

  claim every follower: Follower {
    if @followers.has(topic, follower) { snapshot.version() <= @followers.told_until(topic) }
  }

  followers = @followers.catch_up(topic, snapshot.version())
  for done, (peer, token) in followers {
    invariant every each: net.Peer {
      identical(@schedule.in_flight(each), (old @schedule).in_flight(each))
    }

    invariant every each: net.Peer {
      every its: Token {
        spec before = (old @schedule).subscription(each, its)
        @schedule.subscription(each, its)
          == if followers[..done].has((each, its)) {
            offered(before, topic, snapshot)
          } else {
            before
          }
      }
    }

    prove @followers.has(topic, (peer, token))
    prove @schedule.subscription(peer, token) is not none
    @schedule.update(peer, subscriber => subscriber.offer(token, snapshot))
  }
}

pub fn Registry.acknowledge(edit self, peer: net.Peer, id: MessageId, now: SteadyTime) {
  // It counts only for the round that's in flight to its sender. The latest message's delivers what
  // that carried, and a replaced one's is only noted.
  claim if (old @schedule).in_flight(peer)?.notice is some(notice) and notice.id == id {
    (old @schedule).subscription(peer, notice.token) is some(before)
      and @schedule.subscription(peer, notice.token)
        == Subscription { ..before, delivered: notice.snapshot, confirmed: now, held_place: none }
      and @schedule.in_flight(peer) is none
      and @differs_only_at(old self, peer, notice.token)
  } else if (old @schedule).in_flight(peer) is some(sent) and sent.is_replaced_id(id) {
    @schedule.subscriber(peer) is some(after)
      and (old @schedule).subscriber(peer) is some(before)
      and after.has_only_noted_late_answer(before)
      and @schedule.differs_only_at(old @schedule, peer)
  } else {
    identical(@schedule.subscriber(peer), (old @schedule).subscriber(peer))
      and @schedule.differs_only_at(old @schedule, peer)
  }

  if @schedule.entries.has(peer) {
    @schedule.update(peer, subscriber => subscriber.acknowledge(id, now))
  }
}

pub fn Registry.reject(edit self, peer: net.Peer, id: MessageId) {
  // It counts only for an attempt at the notification that's in flight to its sender.
  claim if (old @schedule).in_flight(peer) is some(sent)
      and (sent.notice.id == id or sent.is_replaced_id(id)) {
    @schedule.subscription(peer, sent.notice.token) is none
      and @differs_only_at(old self, peer, sent.notice.token)
  } else {
    identical(self, old self)
  }

  subscriber = @schedule.get(peer) else return
  token = subscriber.token_rejected_by(id) else return
  @unsubscribe(Registration { peer, token, topic: subscriber.subscriptions[token].topic })
}

pub fn Registry.next_due(self) -> SteadyTime? {
  // No subscriber is due any sooner.
  claim every _, entry in @schedule.entries {
    result is some(due) and due <= entry.subscriber.due()
  }

  (try @schedule.first()).1
}

// This is `Subscriber.step` in a form that a claim can call.
fn stepped(
  take subscriber: Subscriber,
  first_wait: FirstWait,
  now: SteadyTime,
) -> (Subscriber, Step) {
  outcome = subscriber.step(first_wait, now)
  (subscriber, outcome)
}

// Attends to the subscriber that's due first, and returns what to send it, if anything.
pub fn Registry.step(edit self, first_wait: FirstWait, now: SteadyTime) -> (net.Peer, Notice)? {
  // That subscriber takes its next step, and gets whatever the step sends. Nobody else is touched.
  claim if (old @schedule).first() is some((peer, _)) {
    (old @schedule).subscriber(peer) is some(before)
      and stepped(before, first_wait, now) is (after, outcome)
      and @schedule.differs_only_at(old @schedule, peer)
      and (if outcome is :forget {
        @schedule.subscriber(peer) is none
      } else {
        identical(@schedule.subscriber(peer), some(after))
      })
      and (if outcome is :send(notice) { result == (peer, notice) } else { result is none })
  } else {
    result is none and identical(self, old self)
  }

  (peer, _) = try @schedule.first()
  match @schedule.update(peer, subscriber => subscriber.step(first_wait, now)) {
    :not_yet | :kept => {}
    :send(notice) => return (peer, notice)
    :gave_up(ended) => for token, subscription in ended {
      invariant every topic: Topic {
        every each: net.Peer {
          every its: Token {
            @followers.has(topic, (each, its))
              == ((old @followers).has(topic, (each, its))
                and not (each == peer and ended.has(its) and not _rest.has(its)))
          }
        }
      }

      invariant every topic: Topic {
        every each: Follower {
          if @followers.has(topic, each) {
            @followers.told_until(topic) == (old @followers).told_until(topic)
          }
        }
      }

      @followers.remove(subscription.topic, (peer, token))
    }
    :forget => @schedule.remove(peer)
  }

  // Each subscription that's left has the snapshot that it had, and is still its topic's follower.
  prove every each: net.Peer {
    every its: Token {
      if @schedule.subscription(each, its) is some(after) {
        (old @schedule).subscription(each, its) is some(before)
          and after.topic == before.topic
          and after.newest == before.newest
          and @followers.has(after.topic, (each, its))
      }
    }
  }

  none
}

fn Registry.topic_of(self, peer: net.Peer, token: Token) -> Topic? {
  claim result == @schedule.subscription(peer, token)?.topic

  (try (try @schedule.get(peer)).subscriptions.get(token)).topic
}
