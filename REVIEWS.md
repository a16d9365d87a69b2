# Reviews

## 2027-01-06, at 4d143b5

**No bug found.**

### What I tried

All of this was on the built server, over real sockets.
- About 90 odd heights, times, lists and watches at the edges of their limits, 65,000-byte datagrams,
  and 200,000 damaged ones.
- 30,000 random lists and watches against a separate model, with ties, repeats and restarts. Every
  answer matched, and a warden ended up with each current reading and status.
- 30 kills while 20 gauges sent lists at once. No confirmed list was lost, and none was half saved.
- Wardens who never answer, or answer 5, 50 or 100 seconds late, while lists arrive every second.
- Data files that were cut short, damaged, removed, replaced while in use or reached through a link, a
  second server on the same data, and writes that fail and then work again.
- Every quota full, with the longest names and lists. That took 431 MB, and 10,000 wardens each heard a
  new reading and status within half a second.

### For the owner to decide

These follow the rules as they're written, but could hurt a warden. The worst is first. The flood level
is 3 m, and "9 at 1" is a reading of 9 m, measured at minute 1.

1. **A list can be confirmed while its flood is ignored.** A gauge comes back, reports 1 at 3, and then
   sends its backlog of 9 at 1 and 1 at 3. It gets 2.04, and `floods` stays 0. Lists that are sent
   without waiting could lose a flood too, but 600 runs of six were all saved in order.
2. **A small flood hides a large one in the same list.** After 9 at 1, 1 at 2, 3.1 at 3, a warden hears
   of two floods and a peak of 3.1 m. Nobody can learn of the 9 m. This is NOTES.md's open question.
3. **Anyone who can reach the port can end a flood.** At 6 m, another sender set both levels to 9,000,
   and `flooding` became false.
4. **After a restart, a copy of an old watch can end a flood.** At 3.5 m, set the levels to 5 and 4, and
   then to 3 and 2.8. Restart, and send the first request again. It gets 2.04, and `flooding` is false.
5. **A dropped warden can be told that it's subscribed.** One subscribed at 1 m, ignored a reading of
   5 m and was dropped. After 100 seconds it subscribed with the same port, ID and token, as a client
   that has restarted might. That counted as a copy, so it got 1 m with Observe and a Max-Age of 60, and
   didn't hear the next reading.
6. **A date that's a little ahead can hide a short flood.** After 1 m dated 290 seconds ahead, a true
   9 m gets 4.09, and `floods` stays 0.
7. **A very slow warden is dropped without being told.** One who answered every message 100 seconds
   late heard five attempts, and then nothing.
8. **A data file that's cut short after a crash loses confirmed readings.** With half of its log gone,
   the server started with the 18th of 50 readings, and logged only that it had removed 24 bytes. After a
   clean stop, it refuses such a file. This is the store library's way of starting.

I didn't set the machine's clock, so what README.md says of a wrong one wasn't tried.

## 2027-01-06, at 05653ed

**One small bug found.** This review looked where the one above didn't.

### The bug

**Just after the clock is put right, a report that's dated over 5 minutes ahead is accepted.**
- Input: gauge `a` reads 1 m, and has a flood level of 3 m. While the server's clock is 50 seconds fast,
  gauge `b` reports. The clock is put right, and `a` at once reports 1 m, dated 345 seconds ahead. Then,
  310 seconds later, `a` reports 9 m with the true time.
- Right answer: 4.00 for the 1 m, and then 2.04 and a flood for the 9 m. NOTES.md says that a report over
  5 minutes ahead of the server's clock is refused. Its rule 2 says that while the clock is right, a wrong
  date can't hide the river for longer than that.
- What it did: the 1 m got 2.04. The 9 m got 4.09, as did another at 340 seconds, and `floods` stayed 0.
  One at 346 seconds got 2.04. With no step in the clock, a report 345 seconds ahead gets 4.00, and after
  a step back of an hour, so does one that's 6 minutes ahead.

### What I tried

All of this was on the built server, over real sockets. To move the clock, I shifted the time that the
server's process reads, and left the machine's alone.
- Steps of the clock both ways, from 50 seconds to decades, during retries and silence, and a start in 1970.
- 400 wardens who order, drop and renew as the RFCs say, for 15 minutes on links that lose up to 70%, repeat
  messages and delay them by up to 45 seconds. None went back to an older reading or count of floods, and all
  1,389 subscriptions were current once the links recovered.
- A real hour for the hourly check, silence after 30 minutes, and the moment when Observe numbers wrap.
- Data from the builds before watches and before lists, and going back to those builds. Nothing was lost.
- Syncs that fail or stall for up to 75 seconds, backlogs sent without waiting on a slow disk, and SIGTERM
  and SIGINT while busy. Nothing was confirmed or sent early, and nothing confirmed was lost.
- Copies of requests after 199,998 others, 2,000 cancellations and resets (no ID came twice), paging the
  list of gauges while it grows, leap seconds, nanoseconds and IPv6.
- A million reports, which left 13 MB of memory and 4 MB of data, and 500 gauges flooding at once for 200
  wardens who follow them all. The last of those 200,000 notifications came after 13 seconds.

### For the owner to decide

These break no written rule, but could hurt a warden. The worst is first.

1. **A report that a fast clock lets in leaves its gauge looking calm and alive.** With the clock a day fast,
   1 m dated tomorrow was saved. With the clock put right, a true 9 m got 4.09, even after a restart.
   README.md warns of that, but not that `silent` stays false meanwhile, even with a `silent_after_s` of 1.
2. **A slow clock loses a flood.** With the clock 10 minutes slow, a true 9 m got 4.00, which tells the gauge
   not to send it again. The status was neither flooding nor silent.
3. **One sender can use up the room for gauges for good.** Made-up names filled it in 4 seconds. After a
   restart, a new gauge still got 5.03. One host also took all 200,000 subscriptions, and shut out another.
4. **After the clock is set back and the server restarts, new readings look old.** With a step of 2 minutes,
   a warden who had heard Observe 14,790,778 subscribed again, and was sent 9 m with 14,670,894. By RFC 7641,
   a client ignores that until 128 seconds after the last one that it took.
5. **One popular gauge delays another's flood.** With 199,000 subscriptions to a gauge, its 96 separate
   reports held up the news of another gauge's flood for 3.6 seconds.

I kept to loopback addresses, so what README.md says of listening on 0.0.0.0 wasn't tried.
