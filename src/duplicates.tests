// Scenes about copies of requests to subscribe or cancel.
import server/scenarios { wait }
import ./clients { Client, code_of, flood_status, is_fresher, is_observed, observe, reading_at }
import ./coap { Message }
import ./scenes { with_watched_weir }

with scenarios

fn joining(path: Str) -> Message { Message { ..observe(path, 1, []), id: 100 } }

fn leaving(path: Str) -> Message { Message { ..observe(path, 1, [1]), id: 101 } }

// Sends the request as it is, with its own ID, and returns the response.
fn Client.exchange(self, request: Message) -> Message {
  reply = @send(request) else panic("the server didn't respond")
  expect code_of(reply) == "2.05" and reply.token == request.token
  reply
}

// What the warden is sent once the weir has risen to that many meters at that minute, from 5 on.
fn risen_to(meters: Int, path: Str) -> Text {
  stage = "{meters}.000"
  if path == "weir" { reading_at(meters, stage) } else { flood_status(1, 5, (stage, meters)) }
}

test "a dropped warden's copy shows the river as it is now, and that it isn't subscribed" {
  with_watched_weir((gauge, warden) => {
    path = each("weir", "weir/status")
    request = Message { ..joining(path), kind: each<coap.Kind>(:confirmable, :non_confirmable) }
    expect is_observed(warden.exchange(request))
    gauge.measure(reading_at(5, "5"))
    _ = warden.notification()
    began = Clock.monotonic()
    for _ in 0..4 { _ = warden.notification(25s) }

    wait(began + 100s - Clock.monotonic())
    reply = warden.exchange(request)
    expect reply.payload == risen_to(5, path) and not is_observed(reply)
    gauge.measure(reading_at(6, "6"))
    expect warden.receive(10s) is none

    fresh = warden.subscribe(path)
    expect fresh.payload == risen_to(6, path) and is_observed(fresh)
    gauge.measure(reading_at(7, "7"))
    expect warden.hear_all() == [risen_to(7, path)]
  })
}

test "a subscribed warden's copy shows the river as it is now, and leaves its round alone" {
  with_watched_weir((gauge, warden) => {
    _ = warden.exchange(joining("weir"))
    gauge.measure(reading_at(5, "5"))
    first = warden.notification()
    began = Clock.monotonic()
    wait(1s)
    reply = warden.exchange(joining("weir"))
    expect reply.payload == reading_at(5, "5.000") and is_fresher(reply, first)

    expect warden.notification(3s) == first
    expect 2s - 200ms <= Clock.monotonic() - began <= 3s + 200ms
    for _ in 0..3 { expect warden.notification(25s) == first }

    // The last wait is 16 times the first, so the round is 31/15 of the time to the last attempt.
    end = began + (Clock.monotonic() - began) * 31 / 15
    wait(end - 1s - Clock.monotonic())
    expect is_fresher(warden.exchange(joining("weir")), reply)
    expect warden.receive(2s) is none and not is_observed(warden.exchange(joining("weir")))
    gauge.measure(reading_at(6, "6"))
    expect warden.receive(1m) is none
  })
}

test "a copy neither brings back a canceled subscription, nor cancels a later one" {
  with_watched_weir((gauge, warden) => {
    for request in [joining("weir"), leaving("weir")] { _ = warden.exchange(request) }
    gauge.measure(reading_at(1, "2"))
    rejoining = warden.exchange(joining("weir"))
    expect rejoining.payload == reading_at(1, "2.000") and not is_observed(rejoining)

    expect is_observed(warden.subscribe("weir"))
    releaving = warden.exchange(leaving("weir"))
    expect releaving.payload == reading_at(1, "2.000") and not is_observed(releaving)
    gauge.measure(reading_at(2, "2.5"))
    expect warden.hear_all() == [reading_at(2, "2.500")]
  })
}

test "a copy of a refused request subscribes nobody, even once the gauge has reported" {
  with_watched_weir((gauge, warden) => {
    expect warden.send(joining("ford")).map(reply => code_of(reply)) == "4.04"
    expect warden.send(joining("ford")).map(reply => code_of(reply)) == "4.04"
    expect gauge.report("ford", reading_at(1, "2")) == "2.01"
    reply = warden.exchange(joining("ford"))
    expect reply.payload == reading_at(1, "2.000") and not is_observed(reply)
    expect gauge.report("ford", reading_at(2, "3")) == "2.04" and warden.receive(10s) is none
  })
}
