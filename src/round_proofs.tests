import ./samples { snapshot_at, steady_at }
import ./topic { Topic }

const start = steady_at(0s)

const rising = [
  snapshot_at(1s),
  snapshot_at(3s),
  snapshot_at(7s),
  snapshot_at(15s),
  snapshot_at(31s),
]

const unchanged = snapshot_at(-1h)

// Its hourly check is due at `start`, and will have the ID 1.
fn subscribed() -> Subscriber {
  var warden = Subscriber(0)
  _ = warden.subscribe([1], Topic { gauge: "weir", kind: :reading }, unchanged, start.minus(1h))
  warden
}

test "the shortest and the longest round of retries" {
  strays: [MessageId; 5] = [0, 3, 0x7fff, 0x8001, 0]
  expect time_to_drop(subscribed(), rising, strays, 2s, start) == 62s
  expect time_to_drop(subscribed(), rising, strays, 3s, start) == 93s
}

test "after a late answer to any attempt, in any wait, the last reading is owed as the round ends" {
  attempt = Attempt(each(0..4))
  wait = Attempt(each(attempt + 1..5))
  expect answer_once(subscribed(), rising, attempt, wait, 2s, start) is some((warden, _))
    and warden.subscriptions[[1]].delivered == unchanged
    and warden.subscriptions[[1]].newest == rising[4]
    and warden.due() == start.plus(62s)
}
