# Notes

## Open questions
- **Who may report a reading?** SPEC.md names no credentials, so anyone who can reach the port can
  report for any gauge. Until that's decided, the server belongs on a closed network.
- **What if a gauge's clock is fast?** A reading dated next year would shut out every true one until
  then. So a report dated more than 5 minutes after the server's clock is refused.
- **What if two reports have the same time and different heights?** Neither was measured later, so
  the first is kept and the second is refused.

## Rules that must always hold
1. A delayed or repeated report never replaces a reading that was measured later, even across a
   restart.
2. One report with a wrong date can't hide the river from the wardens for more than 5 minutes.
3. Every attempt at a notification carries the newest reading, and a different reading is always a
   new message.
4. A silent subscriber is dropped on schedule, however often the river changes: a new reading never
   resets the retry count or the wait.
5. A late acknowledgment of an older message never counts as delivery of a newer one.
6. A warden who stays subscribed ends up with the newest reading.
