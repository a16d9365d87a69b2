// Scenes about reports and reads.
import tasks
import server/scenarios { checkpoint, move_clock, power_loss, send_sigterm, start }
import ./clients { Client, code_of, get, number_option, put, reading_at, request }
import ./scenes { with_server }

with scenarios

test "a warden reads a gauge's latest reading as JSON" {
  with_server((gauge, warden) => {
    expect warden.read("weir") == "4.04"
    expect gauge.report("weir", `{"stage_m":2.3,"measured_at":"2027-03-01T09:10:00+01:00"}`)
      == "2.01"

    reply = warden.ask(get("gauges/weir"))
    expect reply.payload == `{"stage_m":2.300,"measured_at":"2027-03-01T08:10:00.000Z"}`
    expect code_of(reply) == "2.05"
    expect number_option(reply, 12) == 50 and number_option(reply, 14) == 60
  })
}

test "a delayed or repeated report doesn't replace a later reading, even after a power failure" {
  with_server((gauge, _) => {
    expect gauge.report("weir", reading_at(10, "1.000")) == "2.01"
    expect gauge.report("weir", reading_at(30, "3.000")) == "2.04"

    power_loss()
    start([])
    expect gauge.report("weir", reading_at(20, "2.000")) == "4.09"
    expect gauge.report("weir", reading_at(10, "1.000")) == "4.09"
    expect gauge.report("weir", reading_at(30, "3.500")) == "4.09"
    expect gauge.report("weir", reading_at(30, "3.000")) == "2.04"
    expect gauge.report("ford", reading_at(20, "2.000")) == "2.01"
    expect gauge.read("weir") == reading_at(30, "3.000")
  })
}

test "of reports that arrive at once, the one measured last is kept" {
  with_server((_, warden) => {
    simulate(only: [], () => tasks.each_index(3, i => {
      var relay = Client("relay-{i}")
      _ = relay.report("weir", reading_at([20, 30, 10][i], "1.000"))
    }))

    expect warden.read("weir") == reading_at(30, "1.000")
  })
}

test "whatever fails, a confirmed report is kept" {
  with_server((gauge, warden) => {
    expect gauge.report("weir", reading_at(10, "1.000")) == "2.01"
    reply =
      simulate(() => gauge.send_bytes(put("gauges/weir", reading_at(20, "2.000")).encode(), 10s))
    was_confirmed = reply is some(message) and code_of(message) == "2.04"

    kept = warden.read("weir")
    expect kept == reading_at(20, "2.000")
      or (kept == reading_at(10, "1.000") and not was_confirmed)
  })
}

test "a report from the future doesn't shut out true ones" {
  with_server((gauge, _) => {
    expect gauge.report("weir", `{"stage_m":1,"measured_at":"9999-12-31T23:59:59Z"}`) == "4.00"
    expect gauge.report("weir", reading_at(10, "2.000")) == "2.01"
    expect gauge.report("weir", `{"stage_m":1,"measured_at":"2027-03-01T09:06:00Z"}`) == "4.00"
    expect gauge.read("weir") == reading_at(10, "2.000")
    expect gauge.report("weir", `{"stage_m":3,"measured_at":"2027-03-01T09:04:00Z"}`) == "2.04"
  })
}

test "while the server's clock is slow, fresh reports are refused" {
  with_server((gauge, _) => {
    move_clock(-10m)
    expect gauge.report("weir", reading_at(59, "1.000")) == "4.00"
    move_clock(10m)
    expect gauge.read("weir") == "4.04" and gauge.report("weir", reading_at(59, "1.000")) == "2.01"
  })
}

test "a report that a fast clock lets in shuts out true ones until its date" {
  with_server((gauge, _) => {
    move_clock(3h)
    expect gauge.report("weir", `{"stage_m":1,"measured_at":"2027-03-01T12:00:00Z"}`) == "2.01"
    move_clock(-3h)
    expect gauge.report("weir", reading_at(59, "2.000")) == "4.09"
    move_clock(3h + 1m)
    expect gauge.report("weir", `{"stage_m":2,"measured_at":"2027-03-01T12:01:00Z"}`) == "2.04"
  })
}

test "a report that makes no sense is refused" {
  with_server((gauge, _) => {
    for payload in ["", "1.5", `{"stage_m":1.5}`, `{"stage_m":1.5,"measured_at":"noon"}`] {
      expect gauge.report("weir", payload) == "4.00"
    }

    for stage in ["-1000.001", "9000.001", "1.0001", "null"] {
      expect gauge.report("weir", reading_at(0, stage)) == "4.00"
    }

    for name in ["", "Weir", "a b", "a".repeat(65)[..]] {
      expect gauge.report(name, reading_at(0, "1")) == "4.00"
    }

    expect code_of(gauge.ask(put("rivers/weir", reading_at(0, "1")))) == "4.04"
    expect code_of(gauge.ask(request(4, "gauges/weir"))) == "4.05"
    expect gauge.report("weir", reading_at(0, "-1000")) == "2.01"
  })
}

test "a number in place of a date is refused in the words that a badly written date gets" {
  with_server((gauge, _) => {
    expect gauge.report("weir", reading_at(0, "1")) == "2.01"
    reading = each(`{"stage_m":1,"measured_at":1700000000}`, `{"stage_m":1,"measured_at":"noon"}`)
    for (payload, path) in [("{reading}", "measured_at"), ("[{reading}]", "[0].measured_at")] {
      reply = gauge.ask(put("gauges/weir", payload))
      expect code_of(reply) == "4.00"
      expect reply.payload == "\"{path}\": must be a date and time, such as 2026-01-02T03:04:05Z"
    }

    expect gauge.read("weir") == reading_at(0, "1.000")
  })
}

test "a report that's dated before the year 0 in UTC is refused" {
  with_server((gauge, _) => {
    for date in ["0000-01-01T00:00:00+01:00", "-000100-01-01T00:00:00Z"] {
      expect gauge.report("weir", "\{\"stage_m\":1,\"measured_at\":\"{date}\"}") == "4.00"
    }

    expect gauge.report("weir", `{"stage_m":1,"measured_at":"0000-01-01T00:00:00Z"}`) == "2.01"
  })
}

test "a shutdown is prompt" {
  with_server((_, _) => {
    since = checkpoint()
    send_sigterm()
    expect since.exit_codes() == [0] and checkpoint().at - since.at < 1000
  })
}
