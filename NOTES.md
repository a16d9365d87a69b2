# Notes

## Open questions
None.

## Rules that must always hold
Wherever this page speaks of a subscription's reading, the same goes for a status.

1. A delayed or repeated report never replaces a reading that was measured later, even across a
   restart.
2. A report that's over 5 minutes ahead of the clock when it arrives is never saved, whatever the clock
   read earlier. So while the clock is right, one wrong date can't hide the river for longer than that.
3. A watched gauge whose latest reading is over 5 minutes ahead of the clock never looks alive.
4. A list of readings takes effect whole or not at all, even across a crash. Its order never matters, a
   list of one does exactly what that reading does alone, and once a list is confirmed, sending it again
   changes nothing.
5. No flood is lost. Once a watched gauge's new reading at or above the flood level is confirmed, alone
   or anywhere in a list, it belongs to a counted flood whose peak is no lower. A gauge's watch and floods
   survive a crash or a restart, and always agree with its saved reading.
6. A warden who stays subscribed ends up with the newest reading or status, and so learns of a flood that
   was over before its link came back.
7. Every attempt at a notification carries the newest reading, and a different reading is always a new
   message.
8. A warden is dropped at the end of the first round that it leaves wholly unanswered, however often the
   river changes, and never at the end of a round that it answered. It answers by acknowledging any of
   that round's messages while the round lasts. An acknowledgment of an earlier round's message, of an ID
   that wasn't sent, or from another sender keeps nobody. Neither a new reading nor a late
   acknowledgment changes a round's count or waits.
9. A late acknowledgment, which is one of a message that a newer one has replaced in its round, never
   counts as delivery, and several count as one. The newest reading is still owed when the round runs
   out, and goes out with a new ID and a full round.
10. A warden's message IDs outlast its subscriptions. No two different notifications to it share an ID
    within 247 seconds, unless the server restarts.
11. The response to a request to subscribe or cancel, copy or not, shows the current reading or status,
    and has Observe only if that subscription stands.
12. A report that isn't news costs nothing per subscriber, so delayed and repeated ones can't hold up
    the wardens.

## Other rules

### Reports
- A later reading is news even if the height is the same, since it shows that the gauge is alive.
- A report that was in time when it arrived may still be refused, if the clock is set back before its
  turn to be saved.
- A reading in a list is too far ahead exactly when it would be refused for that alone, so a repeat of
  the gauge's latest reading never is.
- While 1,000 reports and watches are waiting for the disk, more get 5.03. A list counts as one. Watches
  that wait together may be saved in any order, as reports may.
- A full disk stops new readings from reaching the wardens.

### Floods and silence
- A flood's times are its readings' `measured_at`. Its peak is its highest reading, and the earliest of
  equals. Silence doesn't end it.
- Setting or changing a watch applies the new levels to the latest reading at once, and keeps the count
  and the last flood. So one reading can begin a flood, end it, and begin another.
- The start and the end of a gauge's silence are each sent within a second, unless the warden has another
  notification in flight.
- A status that has changed and changed back is news, and goes out as a new message.

### Subscriptions
- A subscriber is an address and a port. It has one notification in flight at a time, whichever kinds it
  follows, and they start at least 10 ms apart. A slow one skips to the newest reading.
- Its subscriptions take turns, and a renewal sends one to the back of the line. But when a round runs
  out after a late acknowledgment, each of the others keeps its place until its turn, even if it's renewed.
- When a round runs out unanswered, the subscriber loses its other subscriptions too, apart from those
  that it registered or renewed during that round.
- A reset of any attempt at the notification in flight ends the subscription, even after a late
  acknowledgment.
- Subscribing again with the same token renews the subscription, or moves it to another gauge, or
  between a gauge and a status. A reading that's still unacknowledged at a renewal gets a new round.
- A refused request to subscribe, such as one for an unknown gauge or for a watch, leaves its token's
  subscription as it was.
- A subscription with no acknowledgment or renewal for an hour is sent its reading again, so that
  wardens who have gone are dropped even if the river is steady.
- A subscriber counts toward the quota until 247 seconds after its last notification, and until the
  clock has passed its last Observe number. Each number is at least a millisecond after the one before.

### Copies of requests
- A copy of a request to subscribe, cancel or set a watch changes nothing and delivers nothing, even if
  the first was refused. It has to come within 247 seconds, and before 200,000 other requests of its kind,
  or it's carried out again. Subscribing and canceling are one kind, and setting a watch is the other.
- A copy of a request to set a watch gets the first one's response, even if that was 4.04 or 5.03, and no
  response while the first is waiting for the disk.
