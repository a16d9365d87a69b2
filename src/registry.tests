// Scenes about subscribing and being notified.
import server/scenarios
import ./clients { Client, acknowledgment, is_fresher, number_option, observe, reading_at, status }
import ./coap { Message }
import ./main

with scenarios

// The weir's reading is from minute 0, and the warden hasn't subscribed yet.
fn with_clients(scene: fn(edit Client, edit Client)) {
  scenarios.run(main.main, settings: clients.settings, () => {
    var gauge = Client("gauge"), warden = Client("warden")
    expect gauge.report("weir", reading(0)) == "2.01"
    scene(edit gauge, edit warden)
  })
}

// The river rises by a meter a minute.
fn reading(minute: Int) -> Text { reading_at(minute, "{minute}.000") }

fn Client.rise(edit self, minute: Int) { expect @report("weir", reading(minute)) == "2.04" }

test "a subscriber is notified of each newer reading, and of nothing else" {
  with_clients((gauge, warden) => {
    first = warden.subscribe("weir", token: 7)
    expect first.payload == reading(0)

    gauge.rise(2)
    second = warden.notification()
    expect second.payload == reading(2) and second.token == [7] and is_fresher(second, first)
    expect number_option(second, 12) == 50 and number_option(second, 14) == 60
    expect warden.send(acknowledgment(second)) is none

    gauge.rise(2)
    expect gauge.report("weir", reading(1)) == "4.09"
    expect gauge.report("ford", reading(3)) == "2.01"
    expect warden.receive(2m) is none

    gauge.rise(4)
    expect warden.notification().payload == reading(4)
  })
}

test "a gauge that has never reported can't be subscribed to" {
  with_clients((gauge, warden) => {
    reply = warden.subscribe("ford")
    expect status(reply) == "4.04" and number_option(reply, 6) is none
    expect gauge.report("ford", reading(1)) == "2.01"
    expect warden.receive(10s) is none
  })
}

test "unsubscribing or a reset ends a subscription, and its retries" {
  with_clients((gauge, warden) => {
    _ = warden.subscribe("weir")
    gauge.rise(1)
    _ = warden.notification()
    reply = warden.ask(observe("weir", 1, [1]))
    expect reply.payload == reading(1) and number_option(reply, 6) is none
    gauge.rise(2)
    expect warden.receive(10s) is none

    _ = warden.subscribe("weir")
    gauge.rise(3)
    expect warden.send(Message.reset(warden.notification().id)) is none
    gauge.rise(4)
    expect warden.receive(10s) is none
  })
}

test "a token stands for one subscription, to the gauge that it was last registered for" {
  with_clients((gauge, warden) => {
    expect gauge.report("ford", reading(0)) == "2.01"
    for name in ["ford", "weir", "weir"] { _ = warden.subscribe(name) }
    _ = warden.ask(observe("ford", 1, [1]))
    expect gauge.report("ford", reading(5)) == "2.04"

    gauge.rise(1)
    notification = warden.notification()
    expect notification.payload == reading(1)
    expect warden.send(acknowledgment(notification)) is none and warden.receive(10s) is none
  })
}
