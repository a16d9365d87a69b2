// Scenes about setting and reading a watch, and reading a status.
import tasks
import server/scenarios { kill, power_loss, set_disk_fault, start, wait }
import ./clients {
  Client, calm, code_and_text, code_of, flood_status, get, is_observed, number_option, observe, put,
  reading_at, request, watch_of, with_option,
}
import ./coap { Message }
import ./scenes { usual_watch, with_watched_weir, with_weir }

with scenarios

test "a gauge that has reported can be given a watch, which outlasts a power failure" {
  with_weir((client, _) => {
    expect client.set_watch("ford", usual_watch) == "4.04" and client.read("ford/watch") == "4.04"
    expect client.read("weir/watch") == "4.04"
    expect client.set_watch("weir", watch_of("3", "2.8")) == "2.01"
    expect client.set_watch("weir", watch_of("3", "2.8")) == "2.04"

    power_loss()
    start([])
    reply = client.ask(get("gauges/weir/watch"))
    expect reply.payload == usual_watch and number_option(reply, 12) == 50
    expect client.ask(get(".well-known/core")).payload == "</gauges/weir>;ct=50;obs"
  })
}

test "an invalid watch is refused, and leaves the watch as it was" {
  with_weir((client, _) => {
    expect client.set_watch("weir", usual_watch) == "2.01"
    invalid: List<Text> = [
      watch_of("3", "3.001"),
      watch_of("3", "2.8", 0),
      watch_of("3", "2.8", 604_801),
      watch_of("9000.001", "2.8"),
      watch_of("3", "-1000.001"),
      watch_of("3.0001", "2.8"),
      watch_of("null", "2.8"),
      `{"flood_m":3,"clear_m":2.8,"silent_after_s":1.5}`,
      `{"clear_m":2.8,"silent_after_s":86400}`,
      `{"flood_m":3,"silent_after_s":86400}`,
      `{"flood_m":3,"clear_m":2.8}`,
      "",
    ]
    for watch in invalid { expect client.set_watch("weir", watch) == "4.00" }
    expect client.set_watch("Weir", usual_watch) == "4.00"
      and client.read("weir/watch") == usual_watch
    expect client.read("weir/status") == calm

    for watch in [watch_of("9000.000", "-1000.000", 604_800), watch_of("3.000", "3.000", 1)] {
      expect client.set_watch("weir", watch) == "2.04" and client.read("weir/watch") == watch
    }
  })
}

test "a watch is JSON of at most 1,024 bytes, and can't be removed" {
  with_weir((client, _) => {
    path = "gauges/weir/watch"
    expect code_of(client.ask(with_option(put(path, usual_watch), 12, [60]))) == "4.15"
    reply = client.ask(put(path, usual_watch.pad_end(1025)))
    expect code_of(reply) == "4.13" and number_option(reply, 60) == 1024

    expect client.set_watch("weir", usual_watch.pad_end(1024)) == "2.01"
    expect code_of(client.ask(with_option(get(path), 17, [40]))) == "4.06"
    expect code_of(client.ask(request(4, path))) == "4.05"
  })
}

test "asking to observe a watch only reads it, and leaves the token's subscription alone" {
  with_weir((client, warden) => {
    _ = warden.subscribe("weir")
    expect client.set_watch("weir", usual_watch) == "2.01"
    reply = warden.ask(observe("weir/watch", 1, each<coap.OptionValue>([], [1])))
    expect reply.payload == usual_watch and not is_observed(reply)

    expect client.set_watch("weir", watch_of("4", "3")) == "2.04" and warden.receive(5s) is none
    expect client.report("weir", reading_at(1, "2.000")) == "2.04"
    expect warden.notification().payload == reading_at(1, "2.000")
  })
}

test "a 4.04 says what's missing" {
  with_weir((client, _) => {
    for request in [get("gauges/ford"), put("gauges/ford/watch", usual_watch)] {
      expect code_and_text(client.ask(request)) == "4.04 that gauge has never reported"
    }

    for path in ["gauges/ford/status", "gauges/ford/watch", "gauges/weir/status"] {
      expect code_and_text(client.ask(get(path))) == "4.04 that gauge has no watch"
    }

    for path in ["gauges", "gauges/weir/", "gauges/weir/x"] {
      expect code_and_text(client.ask(get(path))) == "4.04 no such resource"
    }
  })
}

test "an unknown field in a reading or a watch is ignored, but a repeated one is refused" {
  with_weir((client, _) => {
    reading = reading_at(1, "2.000")
    expect client.report("weir", reading.replace("}", `,"battery_v":12.4}`)) == "2.04"
    expect client.read("weir") == reading
    expect client.set_watch("weir", usual_watch.replace("}", `,"note":"x"}`)) == "2.01"
    expect client.read("weir/watch") == usual_watch

    reply = client.ask(put("gauges/weir", reading_at(2, "3").replace("}", `,"stage_m":3}`)))
    expect code_and_text(reply) == `4.00 "stage_m": appears twice`
  })
}

// ## The status

test "only a gauge with a watch has a status, which can only be read" {
  with_weir((client, _) => {
    expect client.read("ford/status") == "4.04" and client.read("weir/status") == "4.04"
    expect client.set_watch("weir", usual_watch) == "2.01"

    path = "gauges/weir/status"
    reply = client.ask(get(path))
    expect code_of(reply) == "2.05" and reply.payload == calm
    expect number_option(reply, 12) == 50 and number_option(reply, 14) == 60
    expect code_of(client.ask(put(path, calm))) == "4.05"
    expect code_of(client.ask(with_option(get(path), 17, [40]))) == "4.06"
  })
}

test "a flood outlasts a crash, and only a report that becomes the latest reading counts" {
  with_watched_weir((client, _) => {
    expect client.report("weir", reading_at(1, "3.4")) == "2.04"
    kill()
    start([])
    flooding = flood_status(1, began: 1, peak: ("3.400", 1))
    expect client.read("weir/watch") == usual_watch and client.read("weir/status") == flooding

    reports = [
      (`{"stage_m":5,"measured_at":"2027-03-01T08:00:30Z"}`, "4.09"),
      (`{"stage_m":1,"measured_at":"2027-03-01T08:01:00Z"}`, "4.09"),
      (`{"stage_m":5,"measured_at":"2027-03-01T10:00:00Z"}`, "4.00"),
      (`{"stage_m":3.4,"measured_at":"2027-03-01T08:01:00Z"}`, "2.04"),
      (`{"stage_m":2.9,"measured_at":"2027-03-01T08:02:00Z"}`, "2.04"),
    ]
    for (report, code) in reports {
      expect client.report("weir", report) == code and client.read("weir/status") == flooding
    }

    expect client.report("weir", reading_at(3, "2.7")) == "2.04"
    expect client.read("weir/status") == flood_status(1, began: 1, peak: ("3.400", 1), ended: 3)
  })
}

test "whatever fails, a confirmed flood is kept, and the status agrees with the saved reading" {
  with_watched_weir((gauge, warden) => {
    report = put("gauges/weir", reading_at(1, "4.200"))
    reply = simulate(() => gauge.send_bytes(report.encode(), 10s))

    if warden.read("weir") == reading_at(1, "4.200") {
      expect warden.read("weir/status") == flood_status(1, began: 1, peak: ("4.200", 1))
    } else {
      expect reply.map(message => code_of(message)) != "2.04" and warden.read("weir/status") == calm
    }
  })
}

test "whatever fails, a confirmed watch is kept, and the status agrees with the saved watch" {
  with_watched_weir((client, warden) => {
    lower = watch_of("1.000", "0.500")
    setting = Message { ..put("gauges/weir/watch", lower), id: 100 }
    reply = simulate(() => client.send_bytes(setting.encode(), 10s))

    if warden.read("weir/watch") == lower {
      expect warden.read("weir/status") == flood_status(1, began: 0, peak: ("1.000", 0))
    } else {
      expect reply.map(message => code_of(message)) != "2.04"
      expect warden.read("weir/watch") == usual_watch and warden.read("weir/status") == calm
    }
  })
}

test "a first watch that races a high reading sees it, whichever is saved first" {
  with_weir((client, _) => {
    simulate(only: [], () => tasks.each_index(2, i => {
      var racer = Client("racer-{i}")
      if i == 0 {
        expect racer.set_watch("weir", usual_watch) == "2.01"
      } else {
        expect racer.report("weir", reading_at(1, "4.2")) == "2.04"
      }
    }))

    expect client.read("weir/status") == flood_status(1, began: 1, peak: ("4.200", 1))
  })
}
