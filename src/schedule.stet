// Every subscriber, indexed by when it next needs attention.
must only panic explicitly

import net
import sorted { SortedMap }
import tasks
import ./coap { Token }
import ./round { Round }
import ./steady { SteadyTime }
import ./subscriber { Subscriber, Subscription }

// Woken whenever a subscriber's timer is set.
pub const timer_set = tasks.Notify.new()

// The second part tells apart timers that are due at the same time.
type Timer = (SteadyTime, Int)

pub data Entry { subscriber: Subscriber, timer: Timer }

pub type Schedule {
  pub readonly entries: Map<net.Peer, Entry> = Map(),
  pub readonly subscription_count: i128 = 0,
  timers: SortedMap<Timer, net.Peer> = SortedMap.new(),
  last_serial: Int = 0,
}
  // Each subscriber has one timer, which is set for when it's due, and there are no others.
  claim @timers.is_valid()
  claim every peer, entry in @entries {
    entry.timer.0 == entry.subscriber.due() and @timers.get(entry.timer) == peer
  }
  claim every timer: Timer {
    if @timers.get(timer) is some(peer) { @entries.get(peer)?.timer == timer }
  }

  // No two share a serial number, so setting one timer can't replace another.
  claim every peer, entry in @entries {
    entry.timer.1 <= @last_serial
      and every other, its in @entries { other == peer or its.timer.1 != entry.timer.1 }
  }

  claim @subscription_count == @entries.values().sum(entry => entry.subscriber.subscriptions.size)

pub spec fn Schedule.subscriber(self, peer: net.Peer) -> Subscriber? {
  (try @entries.get(peer)).subscriber
}

pub spec fn Schedule.subscription(self, peer: net.Peer, token: Token) -> Subscription? {
  (try @entries.get(peer)).subscriber.subscriptions.get(token)
}

pub spec fn Schedule.in_flight(self, peer: net.Peer) -> Round? {
  (try @entries.get(peer)).subscriber.in_flight
}

pub spec fn Schedule.differs_only_at(self, before: Schedule, peer: net.Peer) -> Bool {
  every other: net.Peer {
    other == peer or identical(@entries.get(other), before.entries.get(other))
  }
}

pub fn Schedule.new() -> Schedule {
  claim result.entries.is_empty()

  Schedule {}
}

pub fn Schedule.get(self, peer: net.Peer) -> read Subscriber? {
  (try @entries.get(peer)).subscriber
}

// Returns the subscriber that's due first, and when.
pub fn Schedule.first(self) -> (net.Peer, SteadyTime)? {
  claim (result is none) == @entries.is_empty()
  claim if result is some((peer, due)) {
    @entries.get(peer) is some(first)
      and first.subscriber.due() == due
      and every _, other in @entries { due <= other.subscriber.due() }
  }

  timer = try @timers.first()
  (timer.value, timer.key.0)
}

pub fn Schedule.add(edit self, peer: net.Peer, take subscriber: Subscriber) {
  require not @entries.has(peer)
  claim @entries.has(peer) and identical(@entries[peer].subscriber, old subscriber)
  claim @differs_only_at(old self, peer) and @entries.size == old @entries.size + 1
  claim @subscription_count == old @subscription_count + old subscriber.subscriptions.size

  @last_serial += 1
  timer = (subscriber.due(), @last_serial)
  @subscription_count += subscriber.subscriptions.size
  @entries[peer] = Entry { subscriber, timer }
  _ = @timers.put(timer, peer)
  timer_set.wake_all()
}

pub fn Schedule.remove(edit self, peer: net.Peer) {
  claim not @entries.has(peer) and @differs_only_at(old self, peer)
  claim @entries.size <= old @entries.size and @subscription_count <= old @subscription_count

  entry = @entries.swap_remove(peer) else return
  @subscription_count -= entry.subscriber.subscriptions.size
  _ = @timers.remove(entry.timer)
}

// Every edit to a subscriber goes through here, which keeps its timer and the count right.
pub fn Schedule.update<R: Owned>(edit self, peer: net.Peer, change: fn(edit Subscriber) -> R) -> R {
  proved require @entries.has(peer)
  claim @entries.has(peer)
    and @differs_only_at(old self, peer)
    and @entries.size == old @entries.size
  claim @subscription_count - old @subscription_count
    == @entries[peer].subscriber.subscriptions.size
      - (old @entries)[peer].subscriber.subscriptions.size

  edit entry = @entries[peer]
  @subscription_count -= entry.subscriber.subscriptions.size
  outcome = change(edit entry.subscriber)
  @subscription_count += entry.subscriber.subscriptions.size
  _ = @timers.remove(entry.timer)
  entry.timer.0 = entry.subscriber.due()
  _ = @timers.put(entry.timer, peer)
  timer_set.wake_all()
  outcome
}
