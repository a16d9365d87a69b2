import ./reading { GaugeName, Reading }
import ./samples { snapshot_at, steady_at }

const weir: Token = [1]
const ford: Token = [2]

fn a_second_after(snapshot: Snapshot) -> Snapshot {
  :reading(earlier) = snapshot else panic("it isn't a reading")
  :reading(Reading { ..earlier, measured_at: earlier.measured_at + 1s })
}

fn readings_of(gauge: GaugeName) -> Topic { Topic { gauge, kind: :reading } }

// A subscriber to two gauges, whose first notification about the weir went out at second 1.
fn notified() -> (Subscriber, Notice) {
  var subscriber = Subscriber(0)
  _ = subscriber.subscribe(weir, readings_of("weir"), snapshot_at(0s), steady_at(0s))
  _ = subscriber.subscribe(ford, readings_of("ford"), snapshot_at(0s), steady_at(0s))
  subscriber.offer(weir, snapshot_at(1s))
  first = subscriber.sends(steady_at(1s))
  (subscriber, first)
}

fn Subscriber.sends(edit self, now: SteadyTime) -> Notice {
  :send(notice) = @step(2s, now) else panic("nothing was sent")
  notice
}

test "an acknowledgment delivers only the reading that its message carried" {
  var (subscriber, first) = notified()
  subscriber.offer(weir, snapshot_at(2s))
  subscriber.acknowledge(first.id, steady_at(2s))
  second = subscriber.sends(steady_at(2s))
  expect second.snapshot == snapshot_at(2s) and subscriber.due() == steady_at(4s)

  subscriber.offer(weir, snapshot_at(3s))
  third = subscriber.sends(steady_at(4s))
  for late in [first, second] { subscriber.acknowledge(late.id, steady_at(5s)) }
  expect subscriber.step(2s, steady_at(7s)) is :not_yet
  expect subscriber.sends(steady_at(8s)) == third

  subscriber.acknowledge(third.id, steady_at(9s))
  expect subscriber.due() == steady_at(3600s)
}

test "a reading that's offered out of order is ignored" {
  var (subscriber, _) = notified()
  for offset in [3s, 2s] { subscriber.offer(weir, snapshot_at(offset)) }
  expect subscriber.sends(steady_at(3s)).snapshot == snapshot_at(3s)
}

test "gauges take turns, one notification at a time" {
  var (subscriber, first) = notified()
  for token in [weir, ford] { subscriber.offer(token, snapshot_at(2s)) }
  expect subscriber.step(2s, steady_at(1s)) is :not_yet

  subscriber.acknowledge(first.id, steady_at(1s))
  expect subscriber.due() == steady_at(1s).plus(10ms)
  expect subscriber.sends(steady_at(2s)).token == ford
}

test "a silent client loses every subscription but those that it registered meanwhile" {
  var (subscriber, _) = notified()
  _ = subscriber.subscribe([3], readings_of("mill"), snapshot_at(0s), steady_at(2s))
  for offset in [3s, 7s, 15s, 31s] { _ = subscriber.sends(steady_at(offset)) }

  expect subscriber.step(2s, steady_at(62s)) is :not_yet
  expect subscriber.step(2s, steady_at(63s)) is :gave_up(ended) and ended.keys() == [weir, ford]
  expect subscriber.subscriptions.keys() == [[3]]
}

// Answers the first attempt late, and plays the rest of its round, up to the last wait.
fn Subscriber.answer_late(edit self, first: Notice) {
  @offer(first.token, a_second_after(first.snapshot))
  for _ in 0..4 { _ = @sends(@due()) }
  @acknowledge(first.id, @due().minus(1s))
}

test "a gauge that's renewed just as another's round runs out still goes first" {
  var (subscriber, first) = notified()
  subscriber.offer(ford, snapshot_at(2s))
  subscriber.answer_late(first)
  _ = subscriber.subscribe(ford, readings_of("ford"), snapshot_at(2s), steady_at(63s))
  expect subscriber.step(2s, steady_at(63s)) is :kept
    and subscriber.sends(steady_at(63s)).token == ford
}

test "a gauge's turn ends however it's answered, so it can't keep a slow warden from the rest" {
  var (subscriber, first) = notified()
  subscriber.offer(ford, snapshot_at(2s))
  subscriber.answer_late(first)
  expect subscriber.step(2s, steady_at(63s)) is :kept

  turn = subscriber.sends(steady_at(63s))
  subscriber.offer(ford, snapshot_at(3s))
  if each(true, false) {
    subscriber.acknowledge(turn.id, steady_at(64s))
  } else {
    _ = subscriber.subscribe(ford, readings_of("ford"), snapshot_at(3s), steady_at(64s))
  }

  expect turn.token == ford and subscriber.sends(steady_at(64s)).token == weir
}

test "a late answer about one gauge doesn't keep a client that ignores the next one's round" {
  var (subscriber, first) = notified()
  subscriber.offer(ford, snapshot_at(2s))
  subscriber.answer_late(first)
  expect subscriber.step(2s, steady_at(63s)) is :kept

  for offset in [63s, 65s, 69s, 77s, 93s] {
    expect subscriber.sends(steady_at(offset)).token == ford
  }

  expect subscriber.step(2s, steady_at(125s)) is :gave_up(ended) and ended.keys() == [weir, ford]
}

test "a renewal starts the retries again, and doesn't count as delivery" {
  var (subscriber, first) = notified()
  observe_number = subscriber.subscribe(weir, readings_of("weir"), snapshot_at(1s), steady_at(2s))
  expect subscriber.token_rejected_by(first.id) is none

  again = subscriber.sends(steady_at(2s))
  expect again.snapshot == snapshot_at(1s) and again.id != first.id
  expect first.observe_number < observe_number < again.observe_number
}

test "a subscriber is forgotten only once its messages can no longer be answered" {
  var (subscriber, _) = notified()
  for token in [weir, ford] { _ = subscriber.unsubscribe(token) }
  expect subscriber.step(2s, steady_at(247s)) is :not_yet
  expect subscriber.step(2s, steady_at(248s)) is :forget
}

test "however fast the river changes, a message ID rests for 247 seconds before it's used again" {
  var (subscriber, notice) = notified()
  var now = steady_at(1s), last_used = Map<NoticeId, SteadyTime>()
  for change in 2..40_000 {
    if last_used.put(notice.id, now) is some(earlier) { expect now.since(earlier) > 247s }
    subscriber.acknowledge(notice.id, now)
    subscriber.offer(weir, snapshot_at(1s * change))
    now = max(now, subscriber.due())
    notice = subscriber.sends(now)
  }

  expect last_used.size == 0x8000
}

// ## A bad link

// Any message that was ever sent can arrive or be acknowledged, late and more than once.
type Event = rise(is_weir: Bool) | pass(tenths: u8) | arrive(age: u8) | answer(age: u8)

type Link {
  subscriber: Subscriber,
  now: SteadyTime,
  river: Map<Token, Snapshot> = Map(),
  sent: List<Notice> = [],
  arrived: List<Notice> = [],
  round: List<Notice> = [],  // the attempts at the notification that's in flight
  was_answered_late: Bool = false,
  has_run_out: Bool = false,
}

fn Link.end_round(edit self) {
  @round.clear()
  @was_answered_late = false
}

fn Link.pass(edit self, duration: Duration) {
  end = @now.plus(duration)
  while @subscriber.due() <= end and not @subscriber.subscriptions.is_empty() {
    @now = max(@now, @subscriber.due())
    step = @subscriber.step(2s, @now)
    @has_run_out = @round.size == 5 and not @was_answered_late
    expect (step is :gave_up(_)) == @has_run_out
    expect (step is :kept) == (@round.size == 5 and @was_answered_late)
    if @round.size == 5 { @end_round() }

    :send(notice) = step else continue
    @round.push(notice)
    expect notice.snapshot == @river[notice.token]
    expect @sent.all(earlier => earlier.id != notice.id or earlier == notice)
    @sent.push(notice)
  }

  @now = end
}

fn pick(notices: [Notice], age: u8) -> Notice? { notices.get(notices.size - 1 - age % 4) }

fn Link.happen(edit self, event: Event) {
  match event {
    :rise(is_weir) => {
      token = if is_weir { weir } else { ford }
      @river[token] = a_second_after(@river[token])
      @subscriber.offer(token, @river[token])
    }
    :pass(tenths) => @pass(100ms * tenths)
    :arrive(age) => if pick(@sent, age) is some(notice) { @arrived.push(notice) }
    :answer(age) => if pick(@arrived, age) is some(notice) {
      @subscriber.acknowledge(notice.id, @now)
      if notice == @round.last() { @end_round() }
      if @round.has(notice) { @was_answered_late = true }
    }
  }
}

test "once a bad link recovers, a warden who's still subscribed has the newest readings" (
  events: List<Event>,
  last_id: NoticeId,
) {
  var link = Link { subscriber: Subscriber(last_id), now: steady_at(0s) }
  for token in [weir, ford] {
    link.river[token] = snapshot_at(0s)
    _ = link.subscriber.subscribe(token, readings_of("gauge"), snapshot_at(0s), steady_at(0s))
  }

  for event in events { link.happen(event) }
  for _ in 0..4 {
    for event in [Event.arrive(0), :answer(0), :pass(1)] { link.happen(event) }
  }

  expect link.subscriber.subscriptions.size == if link.has_run_out { 0 } else { 2 }
  for token, _ in link.subscriber.subscriptions {
    last =
      link.arrived.filter(notice => notice.token == token).max_by(notice => notice.observe_number)
    expect (last?.snapshot else snapshot_at(0s)) == link.river[token]
  }
}
