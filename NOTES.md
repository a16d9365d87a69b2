# Notes

## Open questions
None.

## Rules that must always hold
1. A delayed or repeated report never replaces a reading that was measured later, even across a
   restart.
2. While the server's clock is right, one report with a wrong date can't hide the river from the
   wardens for more than 5 minutes.
3. Every attempt at a notification carries the newest reading, and a different reading is always a
   new message.
4. A warden who falls silent is dropped on schedule, at the end of the first round that it leaves
   wholly unanswered, however often the river changes and whatever old acknowledgments arrive. Neither
   a new reading nor a late acknowledgment changes a round's count or waits.
5. A late acknowledgment of an older message never counts as delivery of a newer one.
6. A warden who stays subscribed ends up with the newest reading.
7. A report that isn't news costs nothing per subscriber, so delayed and repeated ones can't hold up
   the wardens.
8. A warden who acknowledges any message of a round while that round lasts isn't dropped at its end.
9. No flood is lost. Once a watched gauge's new reading at or above the flood level is confirmed, it
   belongs to a counted flood whose peak is no lower than it, even across a crash. That goes for every
   new reading in a list, and not just its newest.
10. A warden who stays subscribed to a status ends up with the current one, and so learns of a flood
    that was over before its link came back.
11. A gauge's watch and floods survive a crash or a restart, and always agree with its saved reading.
12. A list of readings takes effect whole or not at all, even across a crash.
13. The order of a list's readings never matters, and once a list is confirmed, sending it again changes
    nothing.
14. A list of one reading does exactly what that reading does alone.
15. A watched gauge whose latest reading is over 5 minutes ahead of the clock never looks alive.
16. The response to a request to subscribe or cancel, copy or not, shows the current reading or status,
    and has Observe only if that subscription stands.
17. A report that's over 5 minutes ahead of the clock when it arrives is never saved, whatever the clock
    read earlier.
18. A warden's message IDs outlast its subscriptions. No two different notifications to it share an ID
    within 247 seconds, unless the server restarts.

Rules 3 to 8, and the rules about subscriptions below, also hold for a subscription to a status, with
the newest status in place of the newest reading.

## Other rules
- There's no sign-in, since the server is for a closed network. Anyone who can reach the port can
  report for any gauge, or fill the quotas.
- The server's clock is trusted. A report that was in time when it arrived may still be refused, if the
  clock is set back before its turn to be saved.
- Of two reports with the same time and different heights, the first is kept and the second is refused.
- A list is one report, and one change that waits for the disk. A gauge's watch judges its new readings
  oldest first, as if each had come alone, so one list can begin and end several floods. A status's
  subscribers are sent only the status after the whole list.
- A reading in a list is too far ahead exactly when it would be refused for that alone, so a repeat of
  the gauge's latest reading never is.
- A later reading is news even if the height is the same, since it shows that the gauge is alive.
- A gauge exists from its first report, and is never removed.
- Wardens are told only of readings that are saved, so a full disk stops new ones from reaching them.
- A subscriber is an address and a port. It has one notification in flight at a time, whichever
  kinds it follows. Its subscriptions take turns, and notifications to it start at least 10 ms apart.
  A slow one skips to the newest reading.
- A round is the five attempts at one notification, with the wait after the last. When one runs out
  unanswered, the subscriber loses its other subscriptions too, apart from those that it registered or
  renewed during that round.
- An acknowledgment is late if it comes from the subscriber, during a round, for one of that round's
  messages that a newer one has replaced. Several count as one. One for an earlier round's message,
  for an ID that wasn't sent, or from another sender keeps nobody.
- When a round runs out after a late acknowledgment, the subscriber loses nothing. The newest reading
  is still owed, and goes out as a new notification, with a new ID and a full round.
- Before that, each of its other subscriptions that has news gets a turn, even if it's renewed while
  it waits. Otherwise a renewal sends a subscription to the back of the line.
- A reset of any attempt at the notification in flight ends the subscription, even after a late
  acknowledgment.
- Subscribing again with the same token renews the subscription, or moves it to another gauge, or
  between a gauge and a status. A renewal isn't silence, so a reading that's still unacknowledged is
  sent with a new round of retries.
- A refused request to subscribe, such as one for an unknown gauge or for a watch, leaves its token's
  subscription as it was.
- A copy of a request to subscribe or cancel changes no subscription or round, and delivers nothing, if
  it comes within 247 seconds, and before 200,000 other such requests. That holds even if the first was
  refused. A later one is carried out again.
- A subscription with no acknowledgment or renewal for an hour is sent its reading again, so that
  wardens who have gone are dropped even if the river is steady.
- A subscriber counts toward the quota until 247 seconds after its last notification, and until the
  clock has passed its last Observe number. Each number is at least a millisecond after the one before.
- While 1,000 reports and watches are waiting for the disk, more get 5.03. Those that wait
  together may be saved in any order, so a sender should wait for one's response before the next.
- A flood's times are its readings' `measured_at`. Its peak is its highest reading, and the earliest of
  equals. It stays in the status after it ends, until another begins.
- Setting or changing a watch judges the latest reading at once by the new levels, and keeps the count
  and the last flood. So one reading can begin a flood, end it, and begin another.
- Silence doesn't end a flood. It follows the machine's clock, even when that's set forward or back.
- The start and the end of a gauge's silence are each sent within a second, unless the warden has another
  notification in flight.
- A status's subscribers aren't notified of a reading or a watch that leaves it the same. One that has
  changed and changed back is news, and goes out as a new message.
- A copy of a request to set a watch changes nothing if it comes within 247 seconds, and before 200,000
  other requests to set one. It gets the first one's response, even if that was 4.04 or 5.03, and no
  response while the first is waiting for the disk.
- No copy of a request is recognized after a restart, so one can then put back an older watch.
