// Scenes about reports and reads.
import server/scenarios { checkpoint, power_loss, send_sigterm, start }
import ./clients { Client, put, reading_at, request, status }

with scenarios

fn with_server(scene: fn()) { scenarios.run(main, settings: clients.settings, scene) }

test "a delayed or repeated report doesn't replace a later reading, even after a power failure" {
  with_server(() => {
    var gauge = Client("gauge")
    expect gauge.report("weir", reading_at(10, "1.000")) == "2.01"
    expect gauge.report("weir", reading_at(30, "3.000")) == "2.04"

    power_loss()
    start([])
    expect gauge.report("weir", reading_at(20, "2.000")) == "4.09"
    expect gauge.report("weir", reading_at(10, "1.000")) == "4.09"
    expect gauge.report("weir", reading_at(30, "3.500")) == "4.09"
    expect gauge.report("weir", reading_at(30, "3.000")) == "2.04"
    expect gauge.report("ford", reading_at(20, "2.000")) == "2.01"
  })
}

test "a report that makes no sense is refused" {
  with_server(() => {
    var gauge = Client("gauge")
    for payload in ["", "1.5", `{"stage_m":1.5}`, `{"stage_m":1.5,"measured_at":"noon"}`] {
      expect gauge.report("weir", payload) == "4.00"
    }

    for stage in ["-1000.001", "9000.001", "1.0001", "null"] {
      expect gauge.report("weir", reading_at(0, stage)) == "4.00"
    }

    for name in ["", "Weir", "a b", "a".repeat(65)[..]] {
      expect gauge.report(name, reading_at(0, "1")) == "4.00"
    }

    expect status(gauge.ask(put("rivers/weir", reading_at(0, "1")))) == "4.04"
    expect status(gauge.ask(request(4, "gauges/weir"))) == "4.05"
    expect gauge.report("weir", reading_at(0, "-1000")) == "2.01"
  })
}

test "a shutdown is prompt" {
  with_server(() => {
    since = checkpoint()
    send_sigterm()
    expect since.exit_codes() == [0] and checkpoint().at - since.at < 1000
  })
}
