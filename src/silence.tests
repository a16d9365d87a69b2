fn rise(measured_at: Moment) -> Reading { Reading { stage_m: 2, measured_at } }

test "the shortest and the longest round of retries" {
  start = Moment.from_seconds(1_800_000_000)
  at = start + 1s
  rising = [rise(at), rise(at + 2s), rise(at + 6s), rise(at + 14s), rise(at + 30s)]
  var silent = Subscriber(0)
  _ = silent.subscribe([1], "weir", Reading { stage_m: 1, measured_at: start - 1h }, start - 1h)

  expect time_to_drop(silent, rising, 2s, start) == 62s
  expect time_to_drop(silent, rising, 3s, start) == 93s
}
