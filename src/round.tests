import ./samples { snapshot_at, steady_at }

test "the waits double and the retries run out, whichever attempts have a new reading" (
  rises: [Bool; 4],
  last_id: NoticeId,
) {
  var numbering = Numbering(last_id), newest = snapshot_at(0s)
  var round = Round.start([1], newest, edit numbering, 2s, steady_at(0s))
  var ids: List<NoticeId> = [round.notice.id]

  for attempt, offset in [2s, 6s, 14s, 30s] {
    expect round.can_retry() and round.deadline == steady_at(offset)
    before = round.notice
    if rises[attempt] { newest = snapshot_at(offset) }
    round.retry(newest, edit numbering, steady_at(offset))

    notice = round.notice
    if rises[attempt] {
      expect notice.snapshot == newest and notice.token == [1]
      expect not ids.has(notice.id) and notice.observe_number > before.observe_number
    } else {
      expect notice == before
    }

    ids.push(notice.id)
  }

  expect not round.can_retry() and round.deadline == steady_at(62s)
  expect ids.all(id => round.has_sent(id)) and not round.has_sent(last_id)
}

test "IDs wrap around before they reach those of responses" {
  var numbering = Numbering(0x7ffe)
  ids = List.filled_by(3, _ => numbering.next_notice([], snapshot_at(0s), steady_at(0s)).id)
  expect ids == [0x7fff, 0, 1]
}

test "Observe numbers increase within a millisecond, and wrap around at 24 bits" {
  var numbering = Numbering(0)
  now = SteadyTime(Moment.from_ms(0xff_fffe))
  expect List.filled_by(3, _ => numbering.next_observe_number(now)) == [0xff_fffe, 0xff_ffff, 0]
  expect numbering.next_observe_number(now.plus(1s)) == 998
}
