import ./reading { Reading }

fn at(seconds: Int) -> SteadyTime { SteadyTime(Moment.from_seconds(1_800_000_000 + seconds)) }

fn reading_at(seconds: Int) -> Snapshot {
  :reading(Reading { stage_m: 1.5, measured_at: at(seconds).value })
}

test "the waits double and the retries run out, whichever attempts have a new reading" (
  rises: [Bool; 4],
  last_id: NoticeId,
) {
  var numbering = Numbering(last_id), newest = reading_at(0)
  var round = Round.start([1], newest, edit numbering, 2s, at(0))
  var ids: List<NoticeId> = [round.notice.id]

  for attempt, seconds in [2, 6, 14, 30] {
    expect round.can_retry() and round.deadline == at(seconds)
    before = round.notice
    if rises[attempt] { newest = reading_at(seconds) }
    round.retry(newest, edit numbering, at(seconds))

    notice = round.notice
    if rises[attempt] {
      expect notice.snapshot == newest and notice.token == [1]
      expect not ids.has(notice.id) and notice.observe_number > before.observe_number
    } else {
      expect notice == before
    }

    ids.push(notice.id)
  }

  expect not round.can_retry() and round.deadline == at(62)
  expect ids.all(id => round.has_sent(id)) and not round.has_sent(last_id)
}

test "IDs wrap around before they reach those of responses" {
  var numbering = Numbering(0x7ffe)
  ids = List.filled_by(3, _ => numbering.next_notice([], reading_at(0), at(0)).id)
  expect ids == [0x7fff, 0, 1]
}

test "Observe numbers increase within a millisecond, and wrap around at 24 bits" {
  var numbering = Numbering(0)
  now = SteadyTime(Moment.from_ms(0xff_fffe))
  expect List.filled_by(3, _ => numbering.next_observe_number(now)) == [0xff_fffe, 0xff_ffff, 0]
  expect numbering.next_observe_number(now.plus(1s)) == 998
}
