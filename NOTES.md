# Notes

## Open questions
- **Should a warden who answers late be kept?** While the river changes between attempts, one whose
  acknowledgments all come after the next attempt is dropped as silent, with its other subscriptions.
  SPEC.md says to keep the retry count, but RFC 7641 (section 4.5.2) advises against dropping such a
  client. The alternative is another round of retries for it, with the newer reading still owed.
- **Who may report a reading?** SPEC.md names no credentials, so anyone who can reach the port can
  report for any gauge, or fill the quotas. Until that's decided, the server belongs on a closed
  network.
- **What if a gauge's clock is fast?** A reading dated next year would shut out every true one until
  then. So a report dated more than 5 minutes after the server's clock is refused.
- **What if the server's clock is wrong?** It's trusted. While it's over 5 minutes slow, fresh reports
  get 4.00 and are lost. While it's fast, a report from the future can be saved, and then shuts out
  true ones until its date, even after the clock is put right. There's no way to remove a reading.
- **What if two reports have the same time and different heights?** Neither was measured later, so
  the first is kept and the second is refused.

## Rules that must always hold
1. A delayed or repeated report never replaces a reading that was measured later, even across a
   restart.
2. While the server's clock is right, one report with a wrong date can't hide the river from the
   wardens for more than 5 minutes.
3. Every attempt at a notification carries the newest reading, and a different reading is always a
   new message.
4. A silent subscriber is dropped on schedule, however often the river changes: a new reading never
   resets the retry count or the wait.
5. A late acknowledgment of an older message never counts as delivery of a newer one.
6. A warden who stays subscribed ends up with the newest reading.
7. A report that isn't news costs nothing per subscriber, so delayed and repeated ones can't hold up
   the wardens.

## Other rules
- A later reading is news even if the height is the same, since it shows that the gauge is alive.
- A gauge exists from its first report, and is never removed.
- Wardens are told only of readings that are saved, so a full disk stops new ones from reaching them.
- A subscriber is an address and a port. It has one notification in flight at a time, its gauges take
  turns, and notifications to it start at least 10 ms apart. A slow one skips to the newest reading.
- When a notification's retries run out, the subscriber loses its other subscriptions too, apart from
  those that it registered or renewed during those retries.
- A late acknowledgment doesn't extend the retries either. A late reset, of any attempt at the
  notification in flight, ends the subscription.
- Subscribing again with the same token renews the subscription, or moves it to another gauge. A
  renewal isn't silence, so a reading that's still unacknowledged is sent with a new round of retries.
- A refused request to subscribe, such as one for an unknown gauge, leaves its token's subscription
  as it was.
- A copy of a request to subscribe or cancel changes nothing if it comes within 247 seconds, and
  before 200,000 other such requests. A later one is carried out again.
- A subscription with no acknowledgment or renewal for an hour is sent its reading again, so that
  wardens who have gone are dropped even if the river is steady.
- A subscriber counts toward the quota until 247 seconds after its last notification.
- While 1,000 reports are waiting for the disk, more get 5.03.
