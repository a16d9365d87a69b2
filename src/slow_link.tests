// Scenes about a warden whose acknowledgments come after the river has changed again. It subscribes
// before the reports begin.
import server/scenarios
import ./clients { Client, acknowledgment, is_fresher, reading_from }
import ./coap { Message }
import ./main
import ./samples { moment_at }

with scenarios

// A scene's client notices a datagram a little late, and later if a gauge is reporting just then.
const tick = 50ms
const margin = 500ms

data Heard { message: Message, at: MonotonicTime }
data Outgoing { message: Message, at: MonotonicTime }

// How the warden answers each message that it hears.
type Habit =
  | acknowledge_after(Duration)
  | acknowledge_unsent_id
  | acknowledge_first_once    // when the second arrives
  | acknowledge_first_always  // whenever another arrives

type Link {
  relay: Client,
  warden: Client,
  gauges: List<Text>,  // A gauge's position here is its token.
  habit: Habit,
  meters: Int = 0,
  report_interval: Duration = forever,
  next_report: MonotonicTime,
  heard: List<Heard> = [],
  outgoing: List<Outgoing> = [],
}

fn with_link(gauges: List<Text>, habit: Habit, scene: fn(edit Link)) {
  scenarios.run(main.main, settings: clients.settings, () => {
    var link = Link {
      relay: Client("relay"),
      warden: Client("warden"),
      gauges,
      habit,
      next_report: Clock.monotonic() + forever,
    }

    for token, gauge in gauges {
      expect link.relay.report(gauge, reading(0)) == "2.01"
      _ = link.warden.subscribe(gauge, u8(token))
    }

    scene(edit link)
  })
}

fn reading(meters: Int) -> Text { reading_from(moment_at(1s * meters), "{meters}.000") }

fn Link.rise(edit self) {
  @meters += 1
  for gauge in @gauges { expect @relay.report(gauge, reading(@meters)) == "2.04" }
}

fn Link.report_every(edit self, interval: Duration) {
  @report_interval = interval
  @next_report = Clock.monotonic()
}

fn Link.hear(edit self, message: Message) {
  now = Clock.monotonic()
  @heard.push(Heard { message, at: now })
  first = acknowledgment(@heard[0].message)
  (answer, delay) = match @habit {
    :acknowledge_after(time) => (acknowledgment(message), time)
    :acknowledge_unsent_id => (Message { ..first, id: message.id ^ 0x4000 }, 0s)
    :acknowledge_first_once if @heard.size == 2 => (first, 0s)
    :acknowledge_first_always if @heard.size >= 2 => (first, 0s)
    :acknowledge_first_once | :acknowledge_first_always => return
  }

  @outgoing.push(Outgoing { message: answer, at: now + delay })
}

fn Link.send(edit self, bytes: [u8]) {
  if @warden.send_bytes(bytes, tick) is some(message) { @hear(message) }
}

fn Link.take_step(edit self) {
  if Clock.monotonic() >= @next_report {
    @next_report += @report_interval
    @rise()
  }

  is_answer_due = @outgoing.first() is some(next) and next.at <= Clock.monotonic()
  @send(if is_answer_due { @outgoing.remove(0).message.encode() } else { [] })
}

fn Link.run_until(edit self, end: MonotonicTime) {
  while Clock.monotonic() < end { @take_step() }
}

fn Link.run_for(edit self, time: Duration) { @run_until(Clock.monotonic() + time) }

fn Link.hear_attempts(edit self, count: Int) {
  limit = Clock.monotonic() + 49s * count
  while @heard.size < count and Clock.monotonic() < limit { @take_step() }
  expect @heard.size == count
}

// Checks that these five attempts are a round, and returns when it runs out.
fn end_of_round(round: [Heard]) -> MonotonicTime {
  expect round.size == 5 and round.all(each => each.message.token == round[0].message.token)
  first_wait = (round[4].at - round[0].at) / 15
  expect 2s - margin / 15 <= first_wait <= 3s + margin / 15
  for i in 0..4 {
    expect is_near(round[i + 1].at, round[i].at + first_wait * (1 << i))
  }

  round[4].at + first_wait * 16
}

fn is_near(a: MonotonicTime, b: MonotonicTime) -> Bool { a - margin <= b <= a + margin }

// Hears that many rounds, of which each begins as the last one runs out. Returns when they end.
fn Link.hear_rounds(edit self, count: Int) -> MonotonicTime {
  @hear_attempts(5 * count)
  var end = @heard[0].at
  for round in @heard.chunks(5) {
    expect is_near(round[0].at, end)
    end = end_of_round(round)
  }

  end
}

fn Link.gauges_of_rounds(self) -> List<Text> {
  @heard.chunks(5).map(round => @gauges[round[0].message.token[0]])
}

// The warden has to hear that many rounds and be dropped as they end, so only an acknowledgment
// that comes before then can bring it more news.
fn Link.expect_drop_after(edit self, rounds: Int) {
  end = @hear_rounds(rounds)
  expect 62s * rounds - margin <= end - @heard[0].at <= 93s * rounds + margin

  is_in_time = each(true, false)
  @run_until(if is_in_time { end - 1s } else { end + 1s })
  expect @heard.size == 5 * rounds
  @send(acknowledgment(@heard[5 * rounds - 1].message).encode())
  @run_for(if is_in_time { 1s } else { 2m })
  expect @heard.size == 5 * rounds + if is_in_time { 1 } else { 0 }
}

test "a warden who answers 50 seconds late hears round after round" {
  with_link(["a"], :acknowledge_after(50s), link => {
    link.report_every(10s)
    _ = link.hear_rounds(4)
    expect link.heard[19].at - link.heard[0].at > 200s
  })
}

test "a slow warden's gauges take turns" {
  with_link(["a", "b"], :acknowledge_after(50s), link => {
    link.report_every(10s)
    _ = link.hear_rounds(3)
    expect link.gauges_of_rounds() == ["a", "b", "a"]
  })
}

test "a slow warden who renews the gauges that are waiting still hears each in turn" {
  with_link(["a", "b", "c"], :acknowledge_after(50s), link => {
    link.report_every(10s)
    for round in 0..6 {
      link.hear_attempts(5 * round + 5)
      for token, gauge in copy link.gauges {
        if token != round % 3 { _ = link.warden.subscribe(gauge, u8(token)) }
      }
    }

    expect link.gauges_of_rounds() == ["a", "b", "c", "a", "b", "c"]
  })
}

test "after a late acknowledgment, the newest reading is still owed, as a new message" {
  with_link(["a"], :acknowledge_first_once, link => {
    link.rise()
    link.run_for(1s)
    link.rise()
    end = link.hear_rounds(1)
    round = link.heard.map(each => each.message)
    expect round[0].payload == reading(1) and round[1].payload == reading(2)
    expect round[1..].all(attempt => attempt == round[1])

    link.hear_attempts(6)
    Heard { message, at } = copy link.heard[5]
    expect is_near(at, end) and message.payload == reading(2)
    expect round.all(earlier => earlier.id != message.id and is_fresher(message, earlier))

    link.send(acknowledgment(message).encode())
    link.run_for(2m)
    expect link.heard.size == 6
  })
}

test "a warden who answers late and then falls silent is dropped after the next round" {
  with_link(["a"], :acknowledge_first_once, link => {
    link.report_every(1s)
    link.expect_drop_after(rounds: 2)
  })
}

test "acknowledging an earlier round's message again and again doesn't keep a warden" {
  with_link(["a"], :acknowledge_first_always, link => {
    link.report_every(1s)
    link.expect_drop_after(rounds: 2)
  })
}

test "acknowledging an ID that was never sent doesn't keep a warden" {
  with_link(["a"], :acknowledge_unsent_id, link => {
    link.report_every(1s)
    link.expect_drop_after(rounds: 1)
  })
}

test "a stranger's late acknowledgment doesn't keep a warden" {
  with_link(["a"], :acknowledge_after(forever), link => {
    expect link.relay.report("b", reading(0)) == "2.01"
    _ = link.relay.subscribe("b")
    link.report_every(1s)
    link.hear_attempts(2)
    expect link.relay.send(acknowledgment(link.heard[0].message)) is none
    link.expect_drop_after(rounds: 1)
  })
}

test "a reset ends the subscription, even after a late acknowledgment" {
  with_link(["a"], :acknowledge_first_once, link => {
    link.report_every(1s)
    link.hear_attempts(3)
    link.send(Message.reset(link.heard[0].message.id).encode())
    link.run_for(2m)
    expect link.heard.size == 3
  })
}
