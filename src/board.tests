// Scenes about following a status.
import json { Json }
import tasks
import server/scenarios { checkpoint, kill, move_clock, start, wait }
import ./clients {
  Client, acknowledgment, calm, code_of, flood_status, is_fresher, is_observed, observe, put,
  reading_at, reading_from, watch_of,
}
import ./coap { Message }
import ./scenes { with_server, with_status_follower }

with scenarios

test "a status's subscriber hears of each change, and of no other reading" {
  with_status_follower((gauge, warden) => {
    var other = Client("other"), heard = List<Text>()
    _ = other.subscribe("weir")
    for i, stage in ["2.999", "3.000", "2.900", "3.400", "3.400", "2.800", "2.799", "2.900"] {
      gauge.measure(reading_at(i + 1, stage))
      heard.append(warden.hear_all())
      expect other.hear_all() == [reading_at(i + 1, stage)]
    }

    expect heard == [
      flood_status(1, began: 2, peak: ("3.000", 2)),
      flood_status(1, began: 2, peak: ("3.400", 4)),
      flood_status(1, began: 2, peak: ("3.400", 4), ended: 7),
    ]

    gauge.measure(reading_at(9, "3.1"))
    expect warden.hear_all() == [flood_status(2, began: 9, peak: ("3.100", 9))]
  })
}

test "a warden who misses the start of a flood still learns of its peak" {
  with_status_follower((gauge, warden) => {
    gauge.measure(reading_at(1, "4.2"))
    first = warden.notification()
    expect first.payload == flood_status(1, began: 1, peak: ("4.200", 1))
    heard_at = Clock.monotonic()
    wait(1s)
    gauge.measure(reading_at(2, "2.1"))

    second = warden.notification(3s)
    expect 2s - 200ms <= Clock.monotonic() - heard_at <= 3s + 200ms
    expect second.id != first.id and is_fresher(second, first)
    expect second.payload == flood_status(1, began: 1, peak: ("4.200", 1), ended: 2)
  })
}

test "a new watch can begin or end a flood, and a copy of an older one does neither" {
  with_status_follower((gauge, warden) => {
    gauge.measure(reading_at(1, "2.9"))
    lowering = Message { ..put("gauges/weir/watch", watch_of("2.9", "2.5")), id: 100 }
    expect gauge.send(lowering).map(reply => code_of(reply)) == "2.04"
    expect warden.hear_all() == [flood_status(1, began: 1, peak: ("2.900", 1))]

    over = flood_status(1, began: 1, peak: ("2.900", 1), ended: 1)
    expect gauge.set_watch("weir", watch_of("4", "3.5")) == "2.04" and warden.hear_all() == [over]

    expect gauge.send(lowering) is not none and warden.hear_all(5s) == []
    expect gauge.read("weir/watch") == watch_of("4.000", "3.500")
    expect gauge.read("weir/status") == over
    expect gauge.set_watch("weir", watch_of("5", "4")) == "2.04" and warden.hear_all(5s) == []
  })
}

// Has the weir rise from 3 m by a millimeter a second. Returns what the warden hears meanwhile.
fn Client.rise_for(edit self, seconds: Int, warden: Client) -> List<Message> {
  began = Clock.monotonic()
  var heard = List<Message>()
  for second in 0..seconds {
    measured_at = Moment.from_seconds(1_803_888_060 + second)  // from minute 1
    expect @report("weir", reading_from(measured_at, "3.{second.zero_pad(3)}")) == "2.04"
    while Clock.monotonic() < began + 1s * (second + 1) {
      if warden.receive(50ms) is some(message) { heard.push(message) }
    }
  }

  heard
}

test "a silent warden who follows both kinds hears one round, and loses both when it runs out" {
  with_status_follower((gauge, warden) => {
    _ = warden.subscribe("weir", token: 2)
    is_in_time = each(true, false)
    attempts = gauge.rise_for(if is_in_time { 61 } else { 94 }, warden)
    expect attempts.size == 5 and attempts.all(attempt => attempt.token == attempts[0].token)

    gauge.measure(reading_at(10, "5"))
    next = warden.send(acknowledgment(attempts[4]))
    if is_in_time {
      expect next is some(other)
        and other.token != attempts[0].token
        and warden.send(acknowledgment(other))?.token == attempts[0].token
    } else {
      expect next is none and warden.receive(1m) is none
    }
  })
}

test "a token moves between a gauge and its status, and is canceled only for the one it follows" {
  with_status_follower((gauge, warden) => {
    _ = warden.subscribe("weir")
    _ = warden.ask(observe("weir/status", 1, [1]))
    gauge.measure(reading_at(1, "3.000"))
    expect warden.hear_all() == [reading_at(1, "3.000")]

    _ = warden.subscribe("weir/status")
    _ = warden.ask(observe("weir", 1, [1]))
    gauge.measure(reading_at(2, "4.000"))
    flooding = flood_status(1, began: 1, peak: ("4.000", 2))
    expect warden.hear_all() == [flooding]

    reply = warden.ask(observe("weir/status", 1, [1]))
    expect reply.payload == flooding and not is_observed(reply)
    gauge.measure(reading_at(3, "5.000"))
    expect warden.hear_all() == []
  })
}

test "a status can't be subscribed to before there's a watch" {
  with_status_follower((gauge, warden) => {
    expect gauge.report("ford", reading_at(0, "5")) == "2.01"
    reply = warden.subscribe("ford/status")
    expect code_of(reply) == "4.04" and not is_observed(reply)

    expect gauge.set_watch("ford", watch_of("3", "2.8")) == "2.01"
    gauge.measure(reading_at(1, "3"))
    expect warden.hear_all() == [flood_status(1, began: 1, peak: ("3.000", 1))]
  })
}

test "a steady status is sent again after an hour" {
  with_status_follower((gauge, warden) => {
    wait(59m)
    gauge.measure(reading_at(1, "2"))
    expect warden.receive(50s) is none and warden.notification(20s).payload == calm
  })
}

test "when reports and a watch race each other, the warden ends up with the current status" {
  with_status_follower((gauge, warden) => {
    simulate(only: [], () => tasks.each_index(3, i => {
      var racer = Client("racer-{i}")
      _ = match i {
        0 => racer.report("weir", reading_at(1, "4.2"))
        1 => racer.report("weir", reading_at(2, "2.9"))
        else => racer.set_watch("weir", watch_of("2.5", "2"))
      }
    }))

    heard = warden.hear_all(7s)
    expect heard.last() == gauge.read("weir/status")
  })
}

// ## Silence

data Flags is Json { flooding: Bool, silent: Bool }

fn flags(status: [u8]) -> Flags {
  json.decode<Flags>(status) catch _ { panic("it isn't a status") }
}

fn server_time() -> Moment { Moment.from_ms(checkpoint().at) }

fn Client.start_watched(edit self, gauge: Str, first_reading: Str, silent_after_s: Int) {
  expect @report(gauge, first_reading) == "2.01"
  expect @set_watch(gauge, watch_of("3", "2.8", silent_after_s)) == "2.01"
}

test "a gauge's going silent is sent within a second, and only a fresh reading ends that" {
  with_server((gauge, warden) => {
    began = server_time()
    gauge.start_watched("weir", reading_from(began, "3.4"), silent_after_s: 5)
    expect flags(warden.subscribe("weir/status").payload) == Flags { flooding: true, silent: false }

    silence = warden.notification(6s)
    expect began + 5s < server_time() <= began + 6s
    expect flags(silence.payload) == Flags { flooding: true, silent: true }
    expect warden.send(acknowledgment(silence)) is none

    wait(began + 10s - server_time())
    expect gauge.report("weir", reading_from(began + 1s, "3.2")) == "2.04"
    expect warden.hear_all(2s) == []
    expect gauge.report("weir", reading_from(server_time(), "3.2")) == "2.04"
    expect flags(warden.notification().payload) == Flags { flooding: true, silent: false }
  })
}

// The weir is 5 seconds from falling silent, and the warden follows its status.
fn with_fading_gauge(scene: fn(edit Client, edit Client)) {
  with_server((gauge, warden) => {
    gauge.start_watched("weir", reading_from(server_time() - 295s, "1"), silent_after_s: 300)
    expect warden.subscribe("weir/status").payload == calm
    scene(edit gauge, edit warden)
  })
}

test "a status that has changed back is still owed after a late answer to the one in between" {
  with_fading_gauge((gauge, warden) => {
    var attempts: List<Message> = [warden.notification(6s)]
    began = server_time()
    expect flags(attempts[0].payload).silent
    wait(1s)
    expect gauge.report("weir", reading_from(server_time(), "1")) == "2.04"

    attempts.push(warden.notification(3s))
    expect warden.send(acknowledgment(attempts[0])) is none
    for _ in 0..3 { attempts.push(warden.notification(25s)) }
    expect attempts[1..].all(attempt => attempt == attempts[1] and attempt.payload == calm)

    sixth = warden.notification(49s)
    expect 62s - 200ms <= server_time() - began <= 93s + 200ms
    expect sixth.payload == calm and attempts.all(attempt => attempt.id != sixth.id)
  })
}

test "a status that has changed back is still owed after a renewal gave the one in between" {
  with_fading_gauge((gauge, warden) => {
    // Another notification is in flight, so the silence isn't sent.
    expect gauge.report("ford", reading_at(0, "1")) == "2.01"
    _ = warden.subscribe("ford", token: 2)
    expect gauge.report("ford", reading_at(1, "2")) == "2.04"
    attempts = List.filled_by(3, _ => warden.notification(7s))

    renewal = warden.subscribe("weir/status")
    expect flags(renewal.payload).silent
    expect gauge.report("weir", reading_from(server_time(), "1")) == "2.04"
    expect warden.send(acknowledgment(attempts[2])) is some(next)
      and next.payload == calm
      and is_fresher(next, renewal)
  })
}

test "a reading or a watch that moves the moment of silence moves its notification" {
  with_fading_gauge((gauge, warden) => {
    began = server_time()
    (due, code) = match each(0..3) {
      0 => (began + 20s, gauge.report("weir", reading_from(began - 280s, "1")))
      1 => (began + 20s, gauge.set_watch("weir", watch_of("3", "2.8", 315)))
      else => (began + 2s, gauge.set_watch("weir", watch_of("3", "2.8", 297)))
    }

    expect code == "2.04" and flags(warden.notification(30s).payload).silent
    expect due - 1s < server_time() <= due + 1s
  })
}

test "silence follows the machine's clock when that's set forward or back" {
  with_server((gauge, warden) => {
    for token, name in ["ford", "weir", "mill"] {
      gauge.start_watched(
        name,
        reading_from(server_time(), "1"),
        silent_after_s: 3600 * (token + 1),
      )
      _ = warden.subscribe("{name}/status", u8(token))
    }

    for (change, count, silent) in [
      (150m, 2, true),
      (-1h, 1, false),
      (-1h, 1, false),
      (3h, 3, true),
    ] {
      move_clock(change)
      heard = warden.hear_all(1s)
      expect heard.size == count and heard.all(status => flags(status).silent == silent)
    }
  })
}

test "after a restart, a warden who subscribes again hears when the gauge falls silent" {
  with_fading_gauge((_, warden) => {
    kill()
    start([])
    expect warden.subscribe("weir/status").payload == calm
    expect flags(warden.notification(6s).payload).silent
  })
}

// ## A reading from the future

const calm_but_silent = calm.replace(`"silent":false`, `"silent":true`)

test "a gauge that a fast clock has shut out is silent, until its reading is only 5 minutes ahead" {
  with_server((gauge, warden) => {
    gauge.start_watched("weir", reading_at(0, "1"), silent_after_s: 7200)
    expect warden.subscribe("weir/status").payload == calm
    move_clock(10m)
    dated = Clock.now()
    expect gauge.report("weir", reading_from(dated, "1")) == "2.04" and warden.hear_all(2s) == []

    move_clock(-10m)
    expect warden.hear_all(1s) == [calm_but_silent]
    expect gauge.report("weir", reading_from(Clock.now(), "9")) == "4.09"

    kill()
    start([])
    expect warden.subscribe("weir/status").payload == calm_but_silent
    expect warden.notification(5m).payload == calm
    expect dated - 5m <= Clock.now() <= dated - 5m + 1s
  })
}

test "setting the clock back can make a gauge silent, and its report can still be repeated" {
  with_server((gauge, _) => {
    gauge.start_watched("weir", reading_at(0, "1"), silent_after_s: 7200)
    report = reading_from(Clock.now() + 295s, "1.000")
    expect gauge.report("weir", report) == "2.04" and gauge.read("weir/status") == calm

    move_clock(-1m)
    expect gauge.read("weir/status") == calm_but_silent
    expect gauge.report("weir", report) == "2.04" and gauge.read("weir") == report
    expect gauge.read("weir/status") == calm_but_silent
  })
}

// Each of these is near a limit, or far past one.
const shifts: [Duration; 8] = [-24h, -10m, -299s, -3s, 3s, 299s, 10m, 24h]

type Shift = Int where 0 <= it < 8
type GaugeNumber = u8 where it < 3
type Limit = Int where it == 1 or it == 300 or it == 7200

type Event = set_clock(Shift) | report(GaugeNumber, Shift) | set_limit(GaugeNumber, Limit) | pause
type Events = List<Event> where it.size <= 20

// A gauge, and the last that the warden heard of it.
data Followed {
  measured_at: Moment,
  limit: Duration,
  looks_silent: Bool,
  has_changed: Bool = false,
}

fn Followed.is_silent(self, now: Moment) -> Bool { not (-5m <= now - @measured_at <= @limit) }

fn Client.catch_up(self, edit gauges: List<Followed>) {
  var outgoing = List<u8>()
  while @send_bytes(outgoing, 1s) is some(message) {
    edit followed = gauges[message.token[0]]
    silent = flags(message.payload).silent
    expect silent != followed.looks_silent or followed.has_changed
    followed.looks_silent = silent
    followed.has_changed = false
    outgoing = acknowledgment(message).encode()
  }
}

fn follow_through(events: [Event]) {
  with_server((relay, warden) => {
    var gauges = List<Followed>()
    for number in 0..3 {
      measured_at = Clock.now()
      relay.start_watched("{number}", reading_from(measured_at, "1"), silent_after_s: 300)
      expect warden.subscribe("{number}/status", u8(number)).payload == calm
      gauges.push(Followed { measured_at, limit: 300s, looks_silent: false })
    }

    for event in events {
      before = copy gauges
      began = Clock.now()
      match event {
        :set_clock(shift) => move_clock(shifts[shift])
        :report(number, shift) => {
          measured_at = Clock.now() + shifts[shift]
          if relay.report("{number}", reading_from(measured_at, "1")) == "2.04" {
            gauges[number].measured_at = measured_at
          }
        }
        :set_limit(number, seconds) => {
          expect relay.set_watch("{number}", watch_of("3", "2.8", seconds)) == "2.04"
          gauges[number].limit = 1s * seconds
        }
        :pause => wait(1s)
      }

      // A status that changes and changes back before it can be sent is still news.
      for number, edit followed in gauges {
        followed.has_changed = [before[number], followed].any(version => {
          [began, Clock.now()].any(at => version.is_silent(at) != followed.looks_silent)
        })
      }

      warden.catch_up(edit gauges)
      for each in gauges {
        expect [Clock.now() - 1s, Clock.now()].any(at => each.looks_silent == each.is_silent(at))
      }
    }
  })
}

test "however the clock is set, a warden hears within a second which gauges are silent" (
  events: Events,
) {
  follow_through(events)
}

test "when a gauge reports just as it falls silent, a warden hears its status within a second" {
  follow_through([
    :pause,
    :set_limit(0, 1),
    :set_limit(0, 1),
    :pause,
    :set_limit(0, 1),
    :set_limit(0, 1),
    :pause,
    :set_limit(1, 1),
    :report(0, 4),
    :report(0, 0),
    :pause,
    :report(0, 4),
  ])
}
