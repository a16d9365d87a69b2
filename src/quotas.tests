// Scenes about a server that's full, or whose disk is in trouble.
import server/scenarios { set_disk_fault, wait }
import ./clients {
  Client, acknowledgment, code_and_text, code_of, is_observed, number_option, observe, put,
  reading_at, watch_of,
}
import ./main

with scenarios

fn exit_code(quotas: Quotas) -> u8 {
  main.run(quotas) catch _ { return 1 }
  0
}

fn with_gauge(quotas: Quotas, scene: fn(edit Client)) {
  scenarios.run(() => exit_code(quotas), settings: clients.settings, () => {
    var gauge = Client("gauge")
    expect gauge.report("weir", reading_at(0, "0.000")) == "2.01"
    scene(edit gauge)
  })
}

// A warden who's turned away still gets the reading.
fn Client.is_admitted(edit self, token: u8) -> Bool {
  reply = @subscribe("weir", token)
  expect code_of(reply) == "2.05"
  is_observed(reply)
}

test "a subscription over a quota is turned away, but a renewal isn't" {
  with_gauge(Quotas { subscriptions: 3, subscriptions_each: 2 }, _ => {
    var ann = Client("ann"), bo = Client("bo")
    expect ann.is_admitted(1) and ann.is_admitted(2) and not ann.is_admitted(3)
    expect bo.is_admitted(1) and not bo.is_admitted(2)
    expect ann.is_admitted(2)

    _ = ann.ask(observe("weir", 1, [1]))
    expect bo.is_admitted(2)
  })
}

test "a quota of zero admits nobody" {
  quotas =
    each(Quotas { subscribers: 0 }, Quotas { subscriptions: 0 }, Quotas { subscriptions_each: 0 })
  with_gauge(quotas, gauge => { expect not gauge.is_admitted(1) })
}

test "a silent subscriber's room is given back" {
  with_gauge(Quotas { subscribers: 1, subscriptions: 2 }, gauge => {
    var ann = Client("ann"), bo = Client("bo")
    expect ann.is_admitted(1) and not bo.is_admitted(1) and ann.is_admitted(2)

    expect gauge.report("weir", reading_at(1, "1.000")) == "2.04"
    wait(45s + 247s)
    expect bo.is_admitted(1) and bo.is_admitted(2)
  })
}

test "while the disk is slow, extra reports are turned away and wardens are still served" {
  with_gauge(Quotas { saves: 1 }, gauge => {
    var warden = Client("warden"), other = Client("other")
    _ = warden.subscribe("weir")
    expect gauge.report("weir", reading_at(1, "1.000")) == "2.04"
    notification = warden.notification()

    set_disk_fault(:slow(10s))
    expect gauge.send(put("gauges/weir", reading_at(2, "2.000"))) is none
    refused = other.ask(put("gauges/ford", reading_at(2, "2.000")))
    expect code_and_text(refused) == "5.03 too many reports are waiting to be saved"
    expect number_option(refused, 14) == 5
    expect warden.send(acknowledgment(notification)) is none
    expect warden.read("weir") == reading_at(1, "1.000")

    expect gauge.receive(30s).map(reply => code_of(reply)) == "2.04"
    expect warden.notification().payload == reading_at(2, "2.000")
  })
}

test "a report that can't be saved is refused, and can be sent again" {
  with_gauge(Quotas {}, gauge => {
    set_disk_fault(:full)
    refused = gauge.ask(put("gauges/weir", reading_at(1, "1.000")))
    expect code_and_text(refused) == "5.03 the reading may not be saved, so send it again"
    expect number_option(refused, 14) == 5
    expect gauge.read("weir") == reading_at(0, "0.000")

    set_disk_fault(:ok)
    wait(5s)
    expect gauge.report("weir", reading_at(1, "1.000")) == "2.04"
  })
}

test "a reading that's saved after a long stall still reaches the wardens" {
  with_gauge(Quotas {}, gauge => {
    var warden = Client("warden")
    _ = warden.subscribe("weir")
    set_disk_fault(:slow(1m))
    expect gauge.send(put("gauges/weir", reading_at(1, "1.000"))) is none
    expect warden.receive(25s) is none

    // The save takes several syncs, and the gauge doesn't send its report again.
    expect gauge.receive(5m).map(reply => code_of(reply)) == "2.04"
    expect warden.notification().payload == reading_at(1, "1.000")
    expect warden.read("weir") == reading_at(1, "1.000")
  })
}

test "wardens hear nothing of a report that can't be saved, until it's sent again and is saved" {
  with_gauge(Quotas {}, gauge => {
    var warden = Client("warden")
    _ = warden.subscribe("weir")
    set_disk_fault(each<scenarios.DiskFault>(:full, :error))
    expect gauge.report("weir", reading_at(1, "1.000")) == "5.03"

    set_disk_fault(:ok)
    expect warden.receive(1m) is none and warden.read("weir") == reading_at(0, "0.000")
    expect gauge.report("weir", reading_at(1, "1.000")) == "2.04"
    expect warden.notification().payload == reading_at(1, "1.000")
  })
}

test "a watch that can't be saved is refused, and can be sent again" {
  with_gauge(Quotas {}, gauge => {
    set_disk_fault(each<scenarios.DiskFault>(:full, :error))
    refused = gauge.ask(put("gauges/weir/watch", watch_of("3", "2")))
    expect code_and_text(refused) == "5.03 the watch may not be saved, so send it again"
    expect number_option(refused, 14) == 5
    expect gauge.read("weir/watch") == "4.04"

    set_disk_fault(:ok)
    wait(1m)
    expect gauge.set_watch("weir", watch_of("3", "2")) == "2.01"
  })
}

test "while the disk is slow, extra watches are turned away" {
  with_gauge(Quotas { saves: 1 }, gauge => {
    var warden = Client("warden")
    set_disk_fault(:slow(10s))
    expect gauge.send(put("gauges/weir", reading_at(1, "1.000"))) is none
    refused = warden.ask(put("gauges/weir/watch", watch_of("3", "2")))
    expect code_and_text(refused) == "5.03 too many changes are waiting to be saved"
    expect number_option(refused, 14) == 5
  })
}
