// The ways that a scene can begin. Each runs the real main on a simulated network, disk and clock,
// and hands the scene a gauge and a warden.
import server/scenarios
import ./clients { Client, calm, is_observed, reading_at, watch_of }
import ./main

// Nothing has reported.
pub fn with_server(scene: fn(edit Client, edit Client)) {
  scenarios.run(main.main, settings: clients.settings, () => {
    var gauge = Client("gauge"), warden = Client("warden")
    scene(edit gauge, edit warden)
  })
}

// The weir has reported 1 m at minute 0, which is an hour ago.
pub fn with_weir(scene: fn(edit Client, edit Client)) {
  with_server((gauge, warden) => {
    expect gauge.report("weir", reading_at(0, "1.000")) == "2.01"
    scene(edit gauge, edit warden)
  })
}

pub const usual_watch = watch_of("3.000", "2.800")

// The weir also has the usual watch.
pub fn with_watched_weir(scene: fn(edit Client, edit Client)) {
  with_weir((gauge, warden) => {
    expect gauge.set_watch("weir", usual_watch) == "2.01"
    scene(edit gauge, edit warden)
  })
}

// The warden also follows the weir's status, with the token 1.
pub fn with_status_follower(scene: fn(edit Client, edit Client)) {
  with_watched_weir((gauge, warden) => {
    reply = warden.subscribe("weir/status")
    expect reply.payload == calm and is_observed(reply)
    scene(edit gauge, edit warden)
  })
}

// The weir has no watch, and the warden follows its reading, with the token 1.
pub fn with_reading_follower(scene: fn(edit Client, edit Client)) {
  with_weir((gauge, warden) => {
    expect is_observed(warden.subscribe("weir"))
    scene(edit gauge, edit warden)
  })
}
