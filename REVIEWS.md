# Reviews

## 2027-01-06, at 4d143b5

**No bug found.**

### What I tried

All of this was on the built server, over real sockets.
- About 90 odd heights, times, lists and watches at the edges of their limits, 65,000-byte datagrams,
  and 200,000 damaged ones.
- 30,000 random lists and watches against a separate model, with ties, repeats and restarts. Every
  answer matched, and a warden ended up with each current reading and status.
- 30 kills while 20 gauges sent lists at once. No confirmed list was lost, and none was half saved.
- Wardens who never answer, or answer 5, 50 or 100 seconds late, while lists arrive every second.
- Data files that were cut short, damaged, removed, replaced while in use or reached through a link, a
  second server on the same data, and writes that fail and then work again.
- Every quota full, with the longest names and lists. That took 431 MB, and 10,000 wardens each heard a
  new reading and status within half a second.

### For the owner to decide

These follow the rules as they're written, but could hurt a warden. The worst is first. The flood level
is 3 m, and "9 at 1" is a reading of 9 m, measured at minute 1.

1. **A list can be confirmed while its flood is ignored.** A gauge comes back, reports 1 at 3, and then
   sends its backlog of 9 at 1 and 1 at 3. It gets 2.04, and `floods` stays 0. Lists that are sent
   without waiting could lose a flood too, but 600 runs of six were all saved in order.
2. **A small flood hides a large one in the same list.** After 9 at 1, 1 at 2, 3.1 at 3, a warden hears
   of two floods and a peak of 3.1 m. Nobody can learn of the 9 m. This is NOTES.md's open question.
3. **Anyone who can reach the port can end a flood.** At 6 m, another sender set both levels to 9,000,
   and `flooding` became false.
4. **After a restart, a copy of an old watch can end a flood.** At 3.5 m, set the levels to 5 and 4, and
   then to 3 and 2.8. Restart, and send the first request again. It gets 2.04, and `flooding` is false.
5. **A dropped warden can be told that it's subscribed.** One subscribed at 1 m, ignored a reading of
   5 m and was dropped. After 100 seconds it subscribed with the same port, ID and token, as a client
   that has restarted might. That counted as a copy, so it got 1 m with Observe and a Max-Age of 60, and
   didn't hear the next reading.
6. **A date that's a little ahead can hide a short flood.** After 1 m dated 290 seconds ahead, a true
   9 m gets 4.09, and `floods` stays 0.
7. **A very slow warden is dropped without being told.** One who answered every message 100 seconds
   late heard five attempts, and then nothing.
8. **A data file that's cut short after a crash loses confirmed readings.** With half of its log gone,
   the server started with the 18th of 50 readings, and logged only that it had removed 24 bytes. After a
   clean stop, it refuses such a file. This is the store library's way of starting.

I didn't set the machine's clock, so what README.md says of a wrong one wasn't tried.
