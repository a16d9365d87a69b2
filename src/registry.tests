// Scenes about subscribing and being notified.
import net { fake_sender }
import tasks
import server/scenarios { kill, move_clock, start, wait }
import ./clients {
  Client, acknowledgment, code_of, get, is_fresher, is_observed, number_option, observe, put,
  reading_at, reading_from,
}
import ./coap { Message }
import ./samples { snapshot_at, steady_at }
import ./scenes { with_weir }

with scenarios

// The river rises from 1 m, by a meter a minute.
fn rising_at(minute: Int) -> Text { reading_at(minute, "{1 + minute}.000") }

test "a subscriber is notified of each newer reading, and of nothing else" {
  with_weir((gauge, warden) => {
    first = warden.subscribe("weir", token: 7)
    expect first.payload == rising_at(0)

    gauge.measure(rising_at(2))
    second = warden.notification()
    expect second.payload == rising_at(2) and second.token == [7] and is_fresher(second, first)
    expect number_option(second, 12) == 50 and number_option(second, 14) == 60
    expect warden.send(acknowledgment(second)) is none

    gauge.measure(rising_at(2))
    expect gauge.report("weir", rising_at(1)) == "4.09"
    expect gauge.report("ford", rising_at(3)) == "2.01"
    expect warden.receive(2m) is none

    gauge.measure(rising_at(4))
    expect warden.notification().payload == rising_at(4)
  })
}

test "a gauge that has never reported can't be subscribed to" {
  with_weir((gauge, warden) => {
    reply = warden.subscribe("ford")
    expect code_of(reply) == "4.04" and not is_observed(reply)
    expect gauge.report("ford", rising_at(1)) == "2.01"
    expect warden.receive(10s) is none
  })
}

test "unsubscribing or a reset ends a subscription, and its retries" {
  with_weir((gauge, warden) => {
    _ = warden.subscribe("weir")
    gauge.measure(rising_at(1))
    _ = warden.notification()
    reply = warden.ask(observe("weir", 1, [1]))
    expect reply.payload == rising_at(1) and not is_observed(reply)
    gauge.measure(rising_at(2))
    expect warden.receive(10s) is none

    _ = warden.subscribe("weir")
    gauge.measure(rising_at(3))
    expect warden.send(Message.reset(warden.notification().id)) is none
    gauge.measure(rising_at(4))
    expect warden.receive(10s) is none
  })
}

test "a request whose Observe is missing, or isn't 0 or 1, leaves its token's subscription alone" {
  with_weir((gauge, warden) => {
    _ = warden.subscribe("weir")
    plain = Message { ..get("gauges/weir"), token: [1] }
    for request in [plain, observe("weir", 1, [2]), observe("weir", 1, [0, 0, 0, 1])] {
      reply = warden.ask(request)
      expect code_of(reply) == "2.05" and reply.payload == rising_at(0)
      expect not is_observed(reply)
    }

    gauge.measure(rising_at(1))
    expect warden.notification().payload == rising_at(1)
  })
}

test "a reset of a non-confirmable response is ignored, but that of a notification isn't" {
  with_weir((gauge, warden) => {
    request = Message { ..observe("weir", 1, []), kind: :non_confirmable }
    reply = warden.send(request) else panic("the server didn't respond")
    expect reply.kind == :non_confirmable and is_observed(reply)
    expect warden.send(Message.reset(reply.id)) is none

    gauge.measure(rising_at(1))
    notification = warden.notification()
    expect notification.payload == rising_at(1)
    expect warden.send(Message.reset(notification.id)) is none
    gauge.measure(rising_at(2))
    expect warden.receive(10s) is none
  })
}

test "a token stands for one subscription, to the gauge that it was last registered for" {
  with_weir((gauge, warden) => {
    expect gauge.report("ford", rising_at(0)) == "2.01"
    for name in ["ford", "weir", "weir"] { _ = warden.subscribe(name) }
    _ = warden.ask(observe("ford", 1, [1]))
    expect gauge.report("ford", rising_at(5)) == "2.04"

    gauge.measure(rising_at(1))
    notification = warden.notification()
    expect notification.payload == rising_at(1)
    expect warden.send(acknowledgment(notification)) is none and warden.receive(10s) is none
  })
}

// ## Lost and late messages

// Listens without answering, and returns the five attempts at a notification. Each wait has to be
// twice the last. A scene's client notices a datagram a little late, hence the margin.
fn Client.ignore_attempts(self, after_each: fn(Int)) -> List<Message> {
  var attempts = List<Message>(), times = List<MonotonicTime>()
  for attempt in 0..5 {
    attempts.push(@notification(25s))
    times.push(Clock.monotonic())
    after_each(attempt)
  }

  waits = List.filled_by(4, i => (times[i + 1] - times[i]).ms())
  expect 16_000 - 50 <= waits[3] <= 24_000 + 50
  for i in 0..3 { expect (waits[i] - waits[i + 1] / 2).abs() <= 150 }
  attempts
}

test "an unacknowledged notification is repeated four times, and then its subscriber is dropped" {
  with_weir((gauge, warden) => {
    _ = warden.subscribe("weir")
    gauge.measure(rising_at(1))
    attempts = warden.ignore_attempts(_ => {})
    expect attempts.all(attempt => attempt == attempts[0])

    expect warden.receive(49s) is none
    gauge.measure(rising_at(2))
    expect warden.receive(1m) is none
  })
}

test "while the river rises, each attempt is a new message, and the schedule stays the same" {
  with_weir((gauge, warden) => {
    _ = warden.subscribe("weir")
    gauge.measure(rising_at(1))
    attempts = warden.ignore_attempts(attempt => {
      gauge.measure(rising_at(2 * attempt + 2))
      gauge.measure(rising_at(2 * attempt + 3))
    })

    for i, attempt in attempts { expect attempt.payload == rising_at(2 * i + 1) }
    for i in 1..5 { expect is_fresher(attempts[i], attempts[i - 1]) }
    expect Set.of(attempts.map(attempt => attempt.id)).size == 5

    for minute in 20..40 {
      expect warden.receive(5s) is none
      gauge.measure(rising_at(minute))
    }
  })
}

test "a subscriber that acknowledges the last attempt is kept, and starts with a short wait again" {
  with_weir((gauge, warden) => {
    _ = warden.subscribe("weir")
    gauge.measure(rising_at(1))
    attempts = warden.ignore_attempts(_ => {})
    gauge.measure(rising_at(2))
    wait(30s)

    expect warden.send(acknowledgment(attempts[4])) is some(next)
      and next.payload == rising_at(2)
      and warden.notification(3s) == next
  })
}

test "a late acknowledgment, or a stranger's, doesn't deliver the newer message" {
  with_weir((gauge, warden) => {
    _ = warden.subscribe("weir")
    gauge.measure(rising_at(1))
    older = warden.notification()
    gauge.measure(rising_at(2))
    newer = warden.notification(3s)

    expect warden.send(acknowledgment(older)) is none
    expect gauge.send(acknowledgment(newer)) is none and gauge.send(Message.reset(newer.id)) is none
    expect warden.notification(6s) == newer
    expect warden.send(acknowledgment(newer)) is none and warden.receive(2m) is none
  })
}

test "a late reset still ends the subscription" {
  with_weir((gauge, warden) => {
    _ = warden.subscribe("weir")
    gauge.measure(rising_at(1))
    older = warden.notification()
    gauge.measure(rising_at(2))
    _ = warden.notification(3s)
    expect warden.send(Message.reset(older.id)) is none and warden.receive(1m) is none
  })
}

test "a steady river's reading is sent again after an hour" {
  with_weir((_, warden) => {
    _ = warden.subscribe("weir")
    wait(59m)
    expect warden.receive(50s) is none
    expect warden.notification(20s).payload == rising_at(0)
  })
}

test "setting the machine's clock doesn't disturb the retries" {
  with_weir((gauge, warden) => {
    _ = warden.subscribe("weir")
    gauge.measure(rising_at(1))
    _ = warden.ignore_attempts(attempt => move_clock(if attempt % 2 == 0 { 3h } else { -4h }))
  })
}

test "after a restart, a warden who subscribes again is told the saved reading, as fresher" {
  with_weir((gauge, warden) => {
    _ = warden.subscribe("weir")
    gauge.measure(rising_at(1))
    before = warden.notification()

    kill()
    start([])
    after = warden.subscribe("weir")
    expect after.payload == rising_at(1) and is_fresher(after, before)
  })
}

// Subscribes, acknowledges every notification, and returns the freshest reading. A notification may
// overtake the response, as any datagram may overtake another.
fn Client.follow_weir(self) -> List<u8> {
  var received = List<Message>(), outgoing = observe("weir", 1, []).encode()
  while @send_bytes(outgoing, 5s) is some(message) {
    outgoing = if message.kind is :confirmable { acknowledgment(message).encode() } else { [] }
    received.push(message)
  }

  expect received.count(message => message.kind is :acknowledgment) == 1
  freshest = received.first_where(a => received.all(b => a == b or is_fresher(a, b)))
  (freshest else panic("the Observe numbers have no order")).payload
}

test "wardens who subscribe while reports race each other all end up with the newest reading" {
  with_weir((_, _) => {
    (_, readings) = simulate(
      only: [],
      () => tasks.all(
        () => tasks.each_index(3, i => {
          var relay = Client("relay-{i}")
          _ = relay.report("weir", rising_at([2, 3, 1][i]))
        }),
        () => tasks.map_index(2, i => Client("warden-{i}").follow_weir()),
      ),
    )
    expect readings.all(last => last == rising_at(3))
  })
}

test "whatever fails, a subscriber is never told a reading that isn't saved" {
  with_weir((gauge, warden) => {
    _ = warden.subscribe("weir")
    _ = simulate(() => gauge.send_bytes(put("gauges/weir", rising_at(1)).encode(), 1s))
    if warden.receive(200ms) is some(notification) {
      var reader = Client("reader")
      expect notification.payload == rising_at(1) and reader.read("weir") == rising_at(1)
    }
  })
}

// ## Between subscriptions

type Ending = cancel | reset

test "a warden who keeps leaving and coming back isn't sent one ID twice in 247 seconds" {
  set_time_limit(120s)
  with_weir((gauge, warden) => {
    ending = each(Ending.all)
    end = Clock.monotonic() + 247s
    var used = Set<u16>(), last: u16? = none
    while Clock.monotonic() < end {
      _ = warden.subscribe("weir")
      expect gauge.report("weir", reading_from(Clock.now(), "1")) == "2.04"
      id = warden.notification().id
      expect used.add(id)

      // A warden who had been forgotten would start from a random ID, which may happen to be new.
      if last is some(previous) { expect id == (previous + 1) % 0x8000 }
      last = id

      match ending {
        :cancel => {
          expect code_of(warden.ask(observe("weir", 1, [1]))) == "2.05"
        }
        :reset => { expect warden.send(Message.reset(id)) is none }
      }
    }
  })
}

// The rest drive the registry by itself, where no time passes unless they say so.
const only_subscription = Registration {
  peer: fake_sender([10, 0, 0, 1], 5683),
  token: [1],
  topic: Topic { gauge: "weir", kind: :reading },
}

// Every new subscriber draws the same "random" ID.
fn Registry.join_at(edit self, offset: Duration) -> ObserveNumber {
  @subscribe(only_subscription, snapshot_at(offset), 0, steady_at(offset))
    else panic("there's room")
}

// Does all that's due, and returns the last notification.
fn Registry.catch_up(edit self, now: SteadyTime) -> Notice? {
  var sent: Notice? = none
  while @next_due() is some(due) and due <= now { sent = @step(2s, now)?.1 else sent }
  sent
}

test "Observe numbers that have run ahead of the clock don't go back after a cancellation" {
  var registry = Registry.new(Quotas {}), last = registry.join_at(0s)
  for _ in 0..100 {
    last =
      registry.next_observe_number(only_subscription, steady_at(0s)) else panic("it's subscribed")
  }

  registry.unsubscribe(only_subscription)
  offset = 1ms * each(0, 1, 99, 100, 101)
  expect registry.catch_up(steady_at(offset)) is none and registry.join_at(offset) > last
}

test "a warden's IDs outlast its last subscription by 247 seconds, however that ends" {
  var registry = Registry.new(Quotas {}), ids = Set<NoticeId>()
  ending = each(Ending.all)
  for offset in [0s, 247s - 1ms] {
    expect registry.catch_up(steady_at(offset)) is none
    _ = registry.join_at(offset)
    registry.publish(only_subscription.topic, snapshot_at(offset + 1s))
    notice = registry.catch_up(steady_at(offset)) else panic("nothing was sent")
    expect ids.add(notice.id)

    match ending {
      :cancel => registry.unsubscribe(only_subscription)
      :reset => registry.reject(only_subscription.peer, notice.id)
    }

    expect registry.schedule.subscription_count == 0
  }
}
