import ./reading { GaugeName, Reading }

const weir: Token = [1]
const ford: Token = [2]

fn at(seconds: Int) -> SteadyTime { SteadyTime(Moment.from_seconds(1_800_000_000 + seconds)) }

fn reading_at(seconds: Int) -> Snapshot {
  :reading(Reading { stage_m: 1.5, measured_at: at(seconds).value })
}

fn a_second_after(snapshot: Snapshot) -> Snapshot {
  :reading(earlier) = snapshot else panic("it isn't a reading")
  :reading(Reading { ..earlier, measured_at: earlier.measured_at + 1s })
}

fn readings_of(gauge: GaugeName) -> Topic { Topic { gauge, kind: :reading } }

// A subscriber to two gauges, whose first notification about the weir went out at second 1.
fn notified() -> (Subscriber, Notice) {
  var subscriber = Subscriber(0)
  _ = subscriber.subscribe(weir, readings_of("weir"), reading_at(0), at(0))
  _ = subscriber.subscribe(ford, readings_of("ford"), reading_at(0), at(0))
  subscriber.offer(weir, reading_at(1))
  first = subscriber.sends(at(1))
  (subscriber, first)
}

fn Subscriber.sends(edit self, now: SteadyTime) -> Notice {
  :send(notice) = @step(2s, now) else panic("nothing was sent")
  notice
}

test "an acknowledgment delivers only the reading that its message carried" {
  var (subscriber, first) = notified()
  subscriber.offer(weir, reading_at(2))
  subscriber.acknowledge(first.id, at(2))
  second = subscriber.sends(at(2))
  expect second.snapshot == reading_at(2) and subscriber.due() == at(4)

  subscriber.offer(weir, reading_at(3))
  third = subscriber.sends(at(4))
  for late in [first, second] { subscriber.acknowledge(late.id, at(5)) }
  expect subscriber.step(2s, at(7)) is :not_yet
  expect subscriber.sends(at(8)) == third

  subscriber.acknowledge(third.id, at(9))
  expect subscriber.due() == at(3600)
}

test "a reading that's offered out of order is ignored" {
  var (subscriber, _) = notified()
  for seconds in [3, 2] { subscriber.offer(weir, reading_at(seconds)) }
  expect subscriber.sends(at(3)).snapshot == reading_at(3)
}

test "gauges take turns, one notification at a time" {
  var (subscriber, first) = notified()
  for token in [weir, ford] { subscriber.offer(token, reading_at(2)) }
  expect subscriber.step(2s, at(1)) is :not_yet

  subscriber.acknowledge(first.id, at(1))
  expect subscriber.due() == at(1).plus(10ms)
  expect subscriber.sends(at(2)).token == ford
}

test "a silent client loses every subscription but those that it registered meanwhile" {
  var (subscriber, _) = notified()
  _ = subscriber.subscribe([3], readings_of("mill"), reading_at(0), at(2))
  for seconds in [3, 7, 15, 31] { _ = subscriber.sends(at(seconds)) }

  expect subscriber.step(2s, at(62)) is :not_yet
  expect subscriber.step(2s, at(63)) is :gave_up(ended) and ended.keys() == [weir, ford]
  expect subscriber.subscriptions.keys() == [[3]]
}

// Answers the first attempt late, and plays the rest of its round, up to the last wait.
fn Subscriber.answer_late(edit self, first: Notice) {
  @offer(first.token, a_second_after(first.snapshot))
  for _ in 0..4 { _ = @sends(@due()) }
  @acknowledge(first.id, @due().minus(1s))
}

test "a gauge that's renewed just as another's round runs out still goes first" {
  var (subscriber, first) = notified()
  subscriber.offer(ford, reading_at(2))
  subscriber.answer_late(first)
  _ = subscriber.subscribe(ford, readings_of("ford"), reading_at(2), at(63))
  expect subscriber.step(2s, at(63)) is :kept and subscriber.sends(at(63)).token == ford
}

test "a gauge's turn ends however it's answered, so it can't keep a slow warden from the rest" {
  var (subscriber, first) = notified()
  subscriber.offer(ford, reading_at(2))
  subscriber.answer_late(first)
  expect subscriber.step(2s, at(63)) is :kept

  turn = subscriber.sends(at(63))
  subscriber.offer(ford, reading_at(3))
  if each(true, false) {
    subscriber.acknowledge(turn.id, at(64))
  } else {
    _ = subscriber.subscribe(ford, readings_of("ford"), reading_at(3), at(64))
  }

  expect turn.token == ford and subscriber.sends(at(64)).token == weir
}

test "a late answer about one gauge doesn't keep a client that ignores the next one's round" {
  var (subscriber, first) = notified()
  subscriber.offer(ford, reading_at(2))
  subscriber.answer_late(first)
  expect subscriber.step(2s, at(63)) is :kept

  for seconds in [63, 65, 69, 77, 93] { expect subscriber.sends(at(seconds)).token == ford }
  expect subscriber.step(2s, at(125)) is :gave_up(ended) and ended.keys() == [weir, ford]
}

test "a renewal starts the retries again, and doesn't count as delivery" {
  var (subscriber, first) = notified()
  observe_number = subscriber.subscribe(weir, readings_of("weir"), reading_at(1), at(2))
  expect subscriber.token_rejected_by(first.id) is none

  again = subscriber.sends(at(2))
  expect again.snapshot == reading_at(1) and again.id != first.id
  expect first.observe_number < observe_number < again.observe_number
}

test "a subscriber is forgotten only once its messages can no longer be answered" {
  var (subscriber, _) = notified()
  for token in [weir, ford] { _ = subscriber.unsubscribe(token) }
  expect subscriber.step(2s, at(247)) is :not_yet
  expect subscriber.step(2s, at(248)) is :forget
}

test "however fast the river changes, a message ID rests for 247 seconds before it's used again" {
  var (subscriber, notice) = notified()
  var now = at(1), last_used = Map<NoticeId, SteadyTime>()
  for change in 2..40_000 {
    if last_used.put(notice.id, now) is some(earlier) { expect now.since(earlier) > 247s }
    subscriber.acknowledge(notice.id, now)
    subscriber.offer(weir, reading_at(change))
    now = max(now, subscriber.due())
    notice = subscriber.sends(now)
  }

  expect last_used.size == 0x8000
}

// ## A bad link

// Any message that was ever sent can arrive or be acknowledged, late and more than once.
type Event = rise(is_weir: Bool) | pass(tenths: u8) | arrive(age: u8) | answer(age: u8)

type Link {
  subscriber: Subscriber,
  now: SteadyTime,
  river: Map<Token, Snapshot> = Map(),
  sent: List<Notice> = [],
  arrived: List<Notice> = [],
  round: List<Notice> = [],  // the attempts at the notification that's in flight
  was_answered_late: Bool = false,
  has_run_out: Bool = false,
}

fn Link.end_round(edit self) {
  @round.clear()
  @was_answered_late = false
}

fn Link.pass(edit self, duration: Duration) {
  end = @now.plus(duration)
  while @subscriber.due() <= end and not @subscriber.subscriptions.is_empty() {
    @now = max(@now, @subscriber.due())
    step = @subscriber.step(2s, @now)
    @has_run_out = @round.size == 5 and not @was_answered_late
    expect (step is :gave_up(_)) == @has_run_out
    expect (step is :kept) == (@round.size == 5 and @was_answered_late)
    if @round.size == 5 { @end_round() }

    :send(notice) = step else continue
    @round.push(notice)
    expect notice.snapshot == @river[notice.token]
    expect @sent.all(earlier => earlier.id != notice.id or earlier == notice)
    @sent.push(notice)
  }

  @now = end
}

fn pick(notices: [Notice], age: u8) -> Notice? { notices.get(notices.size - 1 - age % 4) }

fn Link.happen(edit self, event: Event) {
  match event {
    :rise(is_weir) => {
      token = if is_weir { weir } else { ford }
      @river[token] = a_second_after(@river[token])
      @subscriber.offer(token, @river[token])
    }
    :pass(tenths) => @pass(100ms * tenths)
    :arrive(age) => if pick(@sent, age) is some(notice) { @arrived.push(notice) }
    :answer(age) => if pick(@arrived, age) is some(notice) {
      @subscriber.acknowledge(notice.id, @now)
      if notice == @round.last() { @end_round() }
      if @round.has(notice) { @was_answered_late = true }
    }
  }
}

test "once a bad link recovers, a warden who's still subscribed has the newest readings" (
  events: List<Event>,
  last_id: NoticeId,
) {
  var link = Link { subscriber: Subscriber(last_id), now: at(0) }
  for token in [weir, ford] {
    link.river[token] = reading_at(0)
    _ = link.subscriber.subscribe(token, readings_of("gauge"), reading_at(0), at(0))
  }

  for event in events { link.happen(event) }
  for _ in 0..4 {
    for event in [Event.arrive(0), :answer(0), :pass(1)] { link.happen(event) }
  }

  expect link.subscriber.subscriptions.size == if link.has_run_out { 0 } else { 2 }
  for token, _ in link.subscriber.subscriptions {
    last =
      link.arrived.filter(notice => notice.token == token).max_by(notice => notice.observe_number)
    expect (last?.snapshot else reading_at(0)) == link.river[token]
  }
}
