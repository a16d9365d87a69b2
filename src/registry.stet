// Every subscriber, indexed by the gauges that it follows and by when it next needs attention.
// The tasks share it and edit it in place, so a panic here would end the server.
must only panic explicitly

import net
import sorted { SortedMap }
import tasks
import ./coap { MessageId, Token }
import ./quotas { Quotas }
import ./reading { GaugeName, Reading }
import ./subscriber { Subscriber, Subscription }
import ./transmission { FirstWait, Notice, NoticeId, Sequence }

// Woken whenever a subscriber's timer is set.
pub const timer_set = tasks.Notify.new()

pub shared port Subscribers = Registry {
  subscribe,
  unsubscribe,
  publish,
  acknowledge,
  reject,
  next_due,
  step,
}

// The second part tells apart timers that are due at the same time.
type Timer = (Moment, u64)

data Entry { subscriber: Subscriber, timer: Timer }

pub type Registry {
  entries: Map<net.Peer, Entry> = Map(),
  followers: Map<GaugeName, Set<(net.Peer, Token)>> = Map(),
  timers: SortedMap<Timer, net.Peer> = SortedMap.new(),
  last_serial: u64 = 0,
  subscription_count: Int = 0,
  quotas: Quotas,
}

pub fn Registry.new(quotas: Quotas) -> Registry { Registry { quotas } }

pub data Registration { peer: net.Peer, token: Token, gauge: GaugeName }

// Returns the sequence number for the response, or none if there's no room. A new subscriber's
// message IDs follow `random_id`.
pub fn Registry.subscribe(
  edit self,
  registration: Registration,
  current: Reading,
  random_id: NoticeId,
  now: Moment,
) -> Sequence? {
  Registration { peer, token, gauge } = registration
  if not @has_room_for(peer, token) { return none }
  if not @entries.has(peer) {
    @last_serial +%= 1
    @entries[peer] = Entry { subscriber: Subscriber(random_id), timer: (now, @last_serial) }
  }

  // A token stands for one gauge at a time.
  if @gauge_of(peer, token) is some(previous) { @unfollow(peer, token, previous) }
  @follow(peer, token, gauge)
  @update(peer, subscriber => subscriber.subscribe(token, gauge, current, now))
}

// A renewal always fits.
fn Registry.has_room_for(self, peer: net.Peer, token: Token) -> Bool {
  if @gauge_of(peer, token) is not none { return true }
  if @subscription_count >= @quotas.subscriptions { return false }
  entry = @entries.get(peer) else return @entries.size < @quotas.subscribers
  entry.subscriber.subscriptions.size < @quotas.subscriptions_each
}

pub fn Registry.unsubscribe(edit self, registration: Registration) {
  Registration { peer, token, gauge } = registration
  if @gauge_of(peer, token) != gauge { return }
  @unfollow(peer, token, gauge)
  _ = @update(peer, subscriber => subscriber.unsubscribe(token))
}

pub fn Registry.publish(edit self, gauge: GaugeName, reading: Reading) {
  for (peer, token) in (@followers.get(gauge) else return).keys() {
    @update(peer, subscriber => subscriber.offer(token, reading))
  }
}

pub fn Registry.acknowledge(edit self, peer: net.Peer, id: MessageId, now: Moment) {
  if @entries.has(peer) { @update(peer, subscriber => subscriber.acknowledge(id, now)) }
}

pub fn Registry.reject(edit self, peer: net.Peer, id: MessageId) {
  token = (@entries.get(peer) else return).subscriber.token_rejected_by(id) else return
  gauge = @gauge_of(peer, token) else panic("a notification in flight has a subscription")
  @unsubscribe(Registration { peer, token, gauge })
}

pub fn Registry.next_due(self) -> Moment? { (try @timers.first()).key.0 }

// Attends to the subscriber that's due first, and returns what to send it, if anything.
pub fn Registry.step(edit self, first_wait: FirstWait, now: Moment) -> (net.Peer, Notice)? {
  peer = copy (try @timers.first()).value
  match @update(peer, subscriber => subscriber.step(first_wait, now)) {
    :not_yet => {}
    :send(notice) => return (peer, notice)
    :gave_up(ended) => for token, subscription in ended {
      @unfollow(peer, token, subscription.gauge)
    }
    :forget => if @entries.swap_remove(peer) is some(entry) { _ = @timers.remove(entry.timer) }
  }

  none
}

// Every edit to a subscriber goes through here, which keeps its timer right.
fn Registry.update<R: Owned>(edit self, peer: net.Peer, change: fn(edit Subscriber) -> R) -> R {
  edit entry = @entries.get(peer) else panic("the indexes name only known subscribers")
  outcome = change(edit entry.subscriber)
  _ = @timers.remove(entry.timer)
  entry.timer.0 = entry.subscriber.due()
  _ = @timers.put(entry.timer, peer)
  timer_set.wake_all()
  outcome
}

fn Registry.gauge_of(self, peer: net.Peer, token: Token) -> GaugeName? {
  (try (try @entries.get(peer)).subscriber.subscriptions.get(token)).gauge
}

fn Registry.follow(edit self, peer: net.Peer, token: Token, gauge: GaugeName) {
  _ = @followers.get_or_insert(gauge, Set()).add((peer, token))
  @subscription_count += 1
}

fn Registry.unfollow(edit self, peer: net.Peer, token: Token, gauge: GaugeName) {
  edit followers = @followers.get(gauge) else panic("every subscription is indexed")
  followers.swap_remove((peer, token))
  if followers.is_empty() { @followers.swap_remove(gauge) }
  @subscription_count -= 1
}
