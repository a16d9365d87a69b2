// Every subscriber, indexed by the gauges that it follows and by when it next needs attention.
// The tasks share it and edit it in place, so a panic here would end the server.
must only panic explicitly

import net
import ./coap { MessageId, Token }
import ./quotas { Quotas }
import ./reading { GaugeName, Reading }
import ./schedule { Schedule }
import ./subscriber { Subscriber, Subscription }
import ./transmission { FirstWait, Notice, NoticeId, Sequence }

pub shared port Subscribers = Registry {
  subscribe,
  unsubscribe,
  publish,
  acknowledge,
  reject,
  next_due,
  step,
}

pub type Registry {
  schedule: Schedule = Schedule.new(),
  followers: Map<GaugeName, Set<(net.Peer, Token)>> = Map(),
  quotas: Quotas,
}

pub fn Registry.new(quotas: Quotas) -> Registry { Registry { quotas } }

pub data Registration { peer: net.Peer, token: Token, gauge: GaugeName }

// Returns the sequence number for the response, or none if there's no room. A new subscriber's
// message IDs follow `random_id`.
pub fn Registry.subscribe(
  edit self,
  registration: Registration,
  current: Reading,
  random_id: NoticeId,
  now: Moment,
) -> Sequence? {
  Registration { peer, token, gauge } = registration
  if not @has_room_for(peer, token) { return none }
  if not @schedule.entries.has(peer) { @schedule.add(peer, Subscriber(random_id)) }

  // A token stands for one gauge at a time.
  if @gauge_of(peer, token) is some(previous) { @unfollow(peer, token, previous) }
  @follow(peer, token, gauge)
  @schedule.update(peer, subscriber => subscriber.subscribe(token, gauge, current, now))
}

// A renewal always fits.
fn Registry.has_room_for(self, peer: net.Peer, token: Token) -> Bool {
  if @gauge_of(peer, token) is not none { return true }
  if @schedule.subscription_count >= @quotas.subscriptions { return false }
  subscriber = @schedule.get(peer) else return @schedule.entries.size < @quotas.subscribers
  subscriber.subscriptions.size < @quotas.subscriptions_each
}

pub fn Registry.unsubscribe(edit self, registration: Registration) {
  Registration { peer, token, gauge } = registration
  if @gauge_of(peer, token) != gauge { return }
  @unfollow(peer, token, gauge)
  _ = @schedule.update(peer, subscriber => subscriber.unsubscribe(token))
}

pub fn Registry.publish(edit self, gauge: GaugeName, reading: Reading) {
  for (peer, token) in (@followers.get(gauge) else return).keys() {
    if not @schedule.entries.has(peer) { panic("the index names only known subscribers") }
    @schedule.update(peer, subscriber => subscriber.offer(token, reading))
  }
}

pub fn Registry.acknowledge(edit self, peer: net.Peer, id: MessageId, now: Moment) {
  if @schedule.entries.has(peer) {
    @schedule.update(peer, subscriber => subscriber.acknowledge(id, now))
  }
}

pub fn Registry.reject(edit self, peer: net.Peer, id: MessageId) {
  token = (@schedule.get(peer) else return).token_rejected_by(id) else return
  gauge = @gauge_of(peer, token) else panic("a notification in flight has a subscription")
  @unsubscribe(Registration { peer, token, gauge })
}

pub fn Registry.next_due(self) -> Moment? { (try @schedule.first()).1 }

// Attends to the subscriber that's due first, and returns what to send it, if anything.
pub fn Registry.step(edit self, first_wait: FirstWait, now: Moment) -> (net.Peer, Notice)? {
  (peer, _) = try @schedule.first()
  match @schedule.update(peer, subscriber => subscriber.step(first_wait, now)) {
    :not_yet => {}
    :send(notice) => return (peer, notice)
    :gave_up(ended) => for token, subscription in ended {
      @unfollow(peer, token, subscription.gauge)
    }
    :forget => @schedule.remove(peer)
  }

  none
}

fn Registry.gauge_of(self, peer: net.Peer, token: Token) -> GaugeName? {
  (try (try @schedule.get(peer)).subscriptions.get(token)).gauge
}

fn Registry.follow(edit self, peer: net.Peer, token: Token, gauge: GaugeName) {
  _ = @followers.get_or_insert(gauge, Set()).add((peer, token))
}

fn Registry.unfollow(edit self, peer: net.Peer, token: Token, gauge: GaugeName) {
  edit followers = @followers.get(gauge) else panic("every subscription is indexed")
  followers.swap_remove((peer, token))
  if followers.is_empty() { @followers.swap_remove(gauge) }
}
