// Scenes about copies of requests to subscribe, cancel or set a watch.
import server/scenarios { set_disk_fault, wait }
import ./clients {
  Client, acknowledgment, code_of, flood_status, is_fresher, is_observed, observe, put, reading_at,
  watch_of,
}
import ./coap { Message }
import ./scenes { usual_watch, with_watched_weir, with_weir }

with scenarios

// ## Subscribing and canceling

fn joining(path: Str) -> Message { Message { ..observe(path, 1, []), id: 100 } }

fn leaving(path: Str) -> Message { Message { ..observe(path, 1, [1]), id: 101 } }

// Sends the request as it is, with its own ID, and returns the response.
fn Client.exchange(self, request: Message) -> Message {
  reply = @send(request) else panic("the server didn't respond")
  expect code_of(reply) == "2.05" and reply.token == request.token
  reply
}

// What the warden is sent once the weir has risen to that many meters at that minute, from 5 on.
fn risen_to(meters: Int, path: Str) -> Text {
  stage = "{meters}.000"
  if path == "weir" { reading_at(meters, stage) } else { flood_status(1, 5, (stage, meters)) }
}

test "a dropped warden's copy shows the river as it is now, and that it isn't subscribed" {
  with_watched_weir((gauge, warden) => {
    path = each("weir", "weir/status")
    request = Message { ..joining(path), kind: each<coap.Kind>(:confirmable, :non_confirmable) }
    expect is_observed(warden.exchange(request))
    gauge.measure(reading_at(5, "5"))
    _ = warden.notification()
    began = Clock.monotonic()
    for _ in 0..4 { _ = warden.notification(25s) }

    wait(began + 100s - Clock.monotonic())
    reply = warden.exchange(request)
    expect reply.payload == risen_to(5, path) and not is_observed(reply)
    gauge.measure(reading_at(6, "6"))
    expect warden.receive(10s) is none

    fresh = warden.subscribe(path)
    expect fresh.payload == risen_to(6, path) and is_observed(fresh)
    gauge.measure(reading_at(7, "7"))
    expect warden.hear_all() == [risen_to(7, path)]
  })
}

test "a subscribed warden's copy shows the river as it is now, and leaves its round alone" {
  with_watched_weir((gauge, warden) => {
    _ = warden.exchange(joining("weir"))
    gauge.measure(reading_at(5, "5"))
    first = warden.notification()
    began = Clock.monotonic()
    wait(1s)
    reply = warden.exchange(joining("weir"))
    expect reply.payload == reading_at(5, "5.000") and is_fresher(reply, first)

    expect warden.notification(3s) == first
    expect 2s - 200ms <= Clock.monotonic() - began <= 3s + 200ms
    for _ in 0..3 { expect warden.notification(25s) == first }

    // The last wait is 16 times the first, so the round is 31/15 of the time to the last attempt.
    end = began + (Clock.monotonic() - began) * 31 / 15
    wait(end - 1s - Clock.monotonic())
    expect is_fresher(warden.exchange(joining("weir")), reply)
    expect warden.receive(2s) is none and not is_observed(warden.exchange(joining("weir")))
    gauge.measure(reading_at(6, "6"))
    expect warden.receive(1m) is none
  })
}

test "a copy neither brings back a canceled subscription, nor cancels a later one" {
  with_watched_weir((gauge, warden) => {
    for request in [joining("weir"), leaving("weir")] { _ = warden.exchange(request) }
    gauge.measure(reading_at(1, "2"))
    rejoining = warden.exchange(joining("weir"))
    expect rejoining.payload == reading_at(1, "2.000") and not is_observed(rejoining)

    expect is_observed(warden.subscribe("weir"))
    releaving = warden.exchange(leaving("weir"))
    expect releaving.payload == reading_at(1, "2.000") and not is_observed(releaving)
    gauge.measure(reading_at(2, "2.5"))
    expect warden.hear_all() == [reading_at(2, "2.500")]
  })
}

test "a late copy of a request to subscribe or unsubscribe doesn't undo a later one" {
  with_weir((gauge, warden) => {
    joined = warden.send(joining("weir"))
    left = warden.send(leaving("weir"))
    expect joined is not none
      and left is some(read)
      and warden.send(joining("weir")) == Message { ..read, id: 100 }
    gauge.measure(reading_at(1, "2.000"))
    expect warden.receive(10s) is none

    _ = warden.subscribe("weir")
    expect warden.send(leaving("weir"))
      == left.map(read => Message { ..read, payload: reading_at(1, "2.000").into_bytes() })
    gauge.measure(reading_at(2, "3.000"))
    expect warden.send(acknowledgment(warden.notification())) is none

    // By now the client may use the ID again.
    wait(247s)
    expect warden.send(leaving("weir"))?.payload == reading_at(2, "3.000").into_bytes()
    gauge.measure(reading_at(3, "4.000"))
    expect warden.receive(10s) is none
  })
}

test "a copy of a refused request subscribes nobody, even once the gauge has reported" {
  with_watched_weir((gauge, warden) => {
    expect warden.send(joining("ford")).map(reply => code_of(reply)) == "4.04"
    expect warden.send(joining("ford")).map(reply => code_of(reply)) == "4.04"
    expect gauge.report("ford", reading_at(1, "2")) == "2.01"
    reply = warden.exchange(joining("ford"))
    expect reply.payload == reading_at(1, "2.000") and not is_observed(reply)
    expect gauge.report("ford", reading_at(2, "3")) == "2.04" and warden.receive(10s) is none
  })
}

// ## Setting a watch

const higher = watch_of("4.000", "3.500")

fn setting(watch: Str, id: u16) -> Message { Message { ..put("gauges/weir/watch", watch), id } }

test "a copy of a request to set a watch doesn't undo a later one, for 247 seconds" {
  with_weir((client, _) => {
    first = Message {
      ..setting(usual_watch, 100),
      kind: each<coap.Kind>(:confirmable, :non_confirmable),
    }

    reply = client.send(first)
    var other = Client("other")
    expect reply.map(message => code_of(message)) == "2.01"
    expect other.set_watch("weir", higher) == "2.04"

    wait(245s)
    expect client.send(first) == reply and client.read("weir/watch") == higher
    wait(2s)
    expect client.send(first) is not none and client.read("weir/watch") == usual_watch
  })
}

test "another request with the same ID, or the same from another sender, isn't a copy" {
  with_weir((client, _) => {
    other = Client("other")
    for (is_other, watch) in [(false, usual_watch), (false, higher), (true, usual_watch)] {
      reply = if is_other {
        other.send(setting(watch, 100))
      } else {
        client.send(setting(watch, 100))
      }

      expect reply is not none and client.read("weir/watch") == watch
    }
  })
}

test "a copy that arrives while the first is waiting for the disk doesn't undo a later one" {
  with_weir((client, _) => {
    set_disk_fault(:slow(5s))
    for message in [setting(usual_watch, 100), setting(higher, 101), setting(usual_watch, 100)] {
      expect client.send(message) is none
    }

    var replies = List<(u16, Text)>()
    while client.receive(1m) is some(reply) { replies.push((reply.id, code_of(reply))) }
    expect replies == [(100, "2.01"), (101, "2.04")] and client.read("weir/watch") == higher
  })
}

test "a copy of a request that failed doesn't undo a later one" {
  with_weir((client, _) => {
    set_disk_fault(:full)
    reply = client.send(setting(usual_watch, 100))
    expect reply.map(message => code_of(message)) == "5.03"

    set_disk_fault(:ok)
    wait(5s)
    expect client.set_watch("weir", higher) == "2.01"
    expect client.send(setting(usual_watch, 100)) == reply and client.read("weir/watch") == higher
  })
}
