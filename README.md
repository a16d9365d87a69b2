# River stage server

A CoAP server (RFC 7252) on UDP, with Observe (RFC 7641). Gauges report the river's height, and
flood wardens read it or subscribe to it. A gauge can also be given a watch, and then has a status that
says when it floods or goes silent. Each gauge's latest reading, watch and floods are saved on disk.

A notification is tried five times, which with the wait after the last makes a round. The first wait
is 2 to 3 seconds and each one doubles, so a silent subscriber is dropped after 62 to 93 seconds. If a
newer reading has arrived, the next attempt carries it as a new message, and the count and the wait go
on from where they were.

A warden on a slow link may acknowledge a message after a newer one has replaced it. That delivers
nothing, and the round goes on, but the warden isn't dropped when it runs out. Its other gauges that
have news each get a turn, and then the newest reading goes out in a new round. An acknowledgment
counts only during its own message's round, so a warden is dropped at the end of the first round that
it leaves wholly unanswered.

## Running it

    stet build
    tmp/main --listen 127.0.0.1:5683 --data data

On a machine with several addresses, listen on the one that wardens send to, and not on 0.0.0.0. With
over 16,384 clients, a notification could otherwise come from another address, and be ignored.

There's no sign-in or encryption, and a sender's address can be forged, so keep it on a closed
network. Anyone who can reach the port can report for any gauge, or change its watch and so end a flood.

Any CoAP client will do. Without one, this reports a reading and reads it back, in bash:

    exec 3<> /dev/udp/127.0.0.1/5683
    reply() { dd bs=2048 count=1 status=none <&3; }
    reading='{"stage_m":2.315,"measured_at":"2027-01-06T05:00:00Z"}'
    printf '\x40\x03\x00\x01\xb6gauges\x04weir\xff%s' "$reading" >&3; reply | od -An -tx1
    printf '\x40\x01\x00\x02\xb6gauges\x04weir' >&3; reply | tail -c +10

It prints `60 41 00 01`, which is 2.01 Created, and then
`{"stage_m":2.315,"measured_at":"2027-01-06T05:00:00.000Z"}`.

### Floods and silence

This goes on to set a watch on that gauge, and to read its status:

    watch='{"flood_m":2.3,"clear_m":2.1,"silent_after_s":1800}'
    printf '\x40\x03\x00\x03\xb6gauges\x04weir\x05watch\xff%s' "$watch" >&3; reply | od -An -tx1
    printf '\x40\x01\x00\x04\xb6gauges\x04weir\x06status' >&3; reply | tail -c +10

It prints `60 41 00 03`, and then this, on one line:

    {"flooding":true,"silent":true,"floods":1,"last_flood":{"began_at":"2027-01-06T05:00:00.000Z",
    "peak_m":2.315,"peak_at":"2027-01-06T05:00:00.000Z","ended_at":null}}

- A flood begins with a reading at or above `flood_m`, and ends with the first one below `clear_m`.
- `floods` counts those that have begun, and `last_flood` is the latest, or null before the first. So a
  warden whose link was out still learns of a flood that's over.
- A gauge is silent while the server's clock is more than `silent_after_s` past its latest reading,
  or that reading is dated more than 5 minutes ahead of the clock.
- Only a new reading counts, which is one measured later than the gauge's latest before its report came.
  **So a peak that's reported after a later reading is missed.**

A warden who subscribes to a status is notified only when it changes. What this page says of
subscriptions holds for those too, with the newest status in place of the newest reading.

### Sending a backlog

A report can also be a list of readings, in any order. This goes on to send one:

    list='[{"stage_m":2.6,"measured_at":"2027-01-06T05:15:00Z"},{"stage_m":2,"measured_at":"2027-01-06T05:30:00Z"}]'
    printf '\x40\x03\x00\x05\xb6gauges\x04weir\xff%s' "$list" >&3; reply | od -An -tx1

It prints `60 44 00 05`, which is 2.04 Changed. The weir now reads 2 m, and its status shows a flood
that peaked at 2.6 m and is over.

- A list gets 4.00 if it's empty, if any item is invalid, or if two have the same time and different
  heights. Exact repeats count as one. Otherwise it gets the answer that its newest reading would alone.
- A list takes effect whole or not at all. 2.01 or 2.04 confirms all its new readings, so the gauge can
  discard them. Those that aren't new are passed over, and **are never judged for floods,** even if the
  list gets 2.04.
- Only the newest is kept, and sent to wardens. A watch judges all the new ones, oldest first, and
  wardens are sent the status after the last. Of several floods in a list, all are counted and only the
  last is shown.
- About 18 readings fit in a report. Reports that wait for the disk together may be saved in any order,
  so **a gauge should send its oldest readings first, and wait for each response.**

### Keep the clock right

The server trusts the machine's clock to judge a report's date.
- While it's over 5 minutes slow, fresh reports get 4.00 and are lost, so wardens hear nothing new.
- While it's fast, a report from the future can be saved. That shuts out its gauge's true readings
  until its date, even after the clock is put right. There's no way to remove a reading. If the gauge
  has a watch, it's silent until that date is only 5 minutes ahead.
- It also says which gauges are silent, so a fast one makes live gauges look dead. A slow one can hide
  dead ones, or make live ones look dead if it's set back by over 5 minutes.
- Setting it doesn't disturb the retries.
- If it's set back before a restart, Observe numbers can go back. A warden's client may then ignore news
  for up to 128 seconds (RFC 7641, section 3.4).

### Look after the data

A data file that's cut short after a crash can lose confirmed readings. The server can't tell that from
a write that the crash interrupted, and starts with what's left.

## Resources

| Request | Response |
|-|-|
| `PUT /gauges/NAME`, with a reading | 2.01 for a gauge's first reading, and 2.04 for a later one or an exact repeat, once it's saved. 4.09 if another was measured at that time or later, and 4.00 if it's invalid: don't send those again. 5.03 if it may not be saved: send it again after Max-Age |
| The same, with a list of readings | 4.00 if the list is invalid, and otherwise what its newest reading would get |
| `GET /gauges/NAME` | 2.05 with the latest reading, or 4.04 if the gauge has never reported |
| The same, with Observe 0 | It also subscribes. If the response has no Observe option, there was no room |
| The same, with Observe 1 | It also ends the subscription with that token. So does a reset in answer to a notification |
| A copy of either of those two, within 247 seconds | It only reads. The response has Observe, with a new number, if it asks to subscribe and its token is subscribed to that now. To subscribe again, use a new message ID |
| `PUT /gauges/NAME/watch`, with a watch | 2.01 for a gauge's first watch, and 2.04 for a later one, once it's saved. 4.04 if the gauge has never reported, and 4.00 if it's invalid. 5.03 if it may not be saved: send it again after Max-Age, with a new message ID |
| `GET /gauges/NAME/watch` | 2.05 with the watch, or 4.04 if there's none. A watch can't be observed or removed |
| `GET /gauges/NAME/status` | 2.05 with the status, or 4.04 if there's no watch. Observe 0 and 1 work as for a reading |
| `GET /.well-known/core` | Links to ten gauges, and a `rel="next"` link if there are more |

A name is 1 to 64 of `a-z`, `0-9`, `-` and `_`. A reading, or a whole list, is JSON (format 50) of at
most 1,024 bytes. `stage_m` is in meters, from -1,000 to 9,000, with up to three decimals. `measured_at`
is an RFC 3339 time, from the year 0 in UTC to 5 minutes ahead of the server's clock.

A watch is also JSON of at most 1,024 bytes, and needs all three fields. Its heights are like
`stage_m`, and `clear_m` can't exceed `flood_m`. `silent_after_s` is a whole number from 1 to 604,800.
The server writes every height with three decimals, such as `3.400`.

**A warden's client should subscribe again when it has heard nothing for Max-Age, which is 60
seconds.** It isn't told when it's dropped, and subscriptions don't outlast a restart.

There's room for 100,000 gauges, 100,000 subscribers and 200,000 subscriptions, of which one
subscriber may have 1,000. All that takes about 400 MB, with a watch on every gauge. A new reading or
status holds up the server for about 50 ms per 100,000 subscriptions to it, or up to 0.6 seconds if
they belong to a few subscribers. So a long run of new readings from so popular a gauge makes other
notifications late.

Room for gauges is never freed, even by a restart. So mistyped or made-up names can use it up for good,
and then a new gauge gets 5.03.

## What's left out

- DTLS, multicast, proxying (5.05) and block-wise transfer.
- ETags, which are ignored, and If-Match and If-None-Match, which get 4.02.
- Separate responses. A response always travels in the request's acknowledgment.
- Non-confirmable notifications. A reset of the response to a non-confirmable request is ignored, so
  that subscription lasts until its first notification is reset.
- Longer waits for a slow link. A warden whose answers all take longer than a round counts as silent.
- Slowing down a client that makes over 32,768 non-confirmable requests in 247 seconds. Its
  responses' IDs come round again, so it may drop some as duplicates.
- Filters on `/.well-known/core`, and settings for the timeouts.
- Remembering the responses to reads and reports. A duplicate is carried out again, which is harmless
  and which RFC 7252 allows, but its response may differ, such as 2.04 in place of 2.01. A copy of a
  request to subscribe or cancel also gets a fresh response, so that it never shows an old river.
- Remembering any request across a restart. A copy of a request to set a watch that arrives after one
  is carried out again, and can undo a later watch.

## What's proved, and what isn't

`stet prove --list-claims` prints the claims behind these sentences.

### Proved

**Saving a report** (src/reading.stet, src/report.stet, src/state.stet and src/handlers.stet)
- A list needs at least one reading, and only one height for each time. Once its JSON has been read, no
  reading is dropped or made up, and their order and repeats don't matter.
- A report's newest reading is stored exactly when it was measured later than the stored reading, isn't
  dated over 5 minutes ahead, and isn't from a new gauge when there's no room. Otherwise the gauge's
  reading and floods stay as they were, so a confirmed list that's sent again changes neither. Other
  gauges are left alone. So a wrong date can't shut out true readings for longer than 5 minutes, if the
  server's clock is right.
- A report is never judged by a later time than its arrival. That this time is read from the clock is
  only tested.
- No change to the store removes a reading, replaces it with one that isn't later, or saves one that's
  dated over 5 minutes ahead of the store's own time, which can be up to a minute ahead of a clock that
  has been set back. That's also checked on every save.
- A report is accepted exactly when its newest reading ends up as the stored one, and none of its others
  is dated over 5 minutes ahead. Saving a report or a watch gives 2.01 or 2.04 only once the store has
  confirmed a save. That this save really holds that report or watch is only tested.

**Floods and silence** (src/floods.stet, src/state.stet, src/board.stet and src/handlers.stet)
- A flood begins, peaks and ends as described above. A gauge's watch judges exactly the new readings of
  the reports that are kept, oldest first. Setting one judges the saved reading, starting from the
  floods that there have been.
- Every flood in a watched gauge's new readings is counted. If a reading at or above the flood level
  belongs to the last flood, that flood's peak is no lower than it. Earlier floods are only counted, and
  their peaks aren't kept.
- While a watched gauge's saved reading is at or above the flood level, it has a flood that hasn't ended,
  with a peak no lower. Below the clear level, it has none going on. A watch is never removed, and the
  last flood is never replaced or given a lower peak unless the count goes up. These rules are also
  checked on every save.
- A status shows the count and the last flood, and is silent exactly when the reading is older than the
  watch allows, or is dated over 5 minutes ahead. So the reading of a gauge that looks alive can't shut
  out one that's measured over 5 minutes from now.
- A status counts as news exactly when it differs from the one before, even if it has changed back.
- The check for gauges that have fallen silent, or are no longer silent, overlooks no status that has been
  worked out since the server started.

**One subscriber** (src/round.stet, src/subscriber.stet and src/round_proofs.stet)

Here and in the next part, what's said of a gauge's readings also holds for its statuses.
- Every attempt carries the newest reading that the subscription has been given. A retry with the same
  reading is an exact copy. Any other attempt is a new message, with an ID that the subscriber hasn't
  been sent in the last 247 seconds. The server remembers the subscriber for that long (see below).
- A new reading doesn't change the retry count or the deadline. There are four retries, each with twice
  the wait. If each is made on time, silence ends the subscription after 62 to 93 seconds, whatever
  is reported meanwhile, and whatever is acknowledged that isn't one of the round's messages. Nobody is
  dropped as silent without such a round.
- The other subscriptions that end then are exactly those that weren't registered or renewed after the
  round's first attempt.
- A subscriber who acknowledges any message of a round while it lasts loses no subscription at its end.
- An acknowledgment of the latest message delivers only the reading that it carried. A late one
  delivers nothing, and doesn't change the count or the deadline. Any other changes nothing.
- A subscriber who's still owed a reading gets another notification, with a full round. Of those owed,
  the subscription that was last acknowledged or renewed longest ago goes first. But when a round runs
  out after a late acknowledgment, its subscription goes behind all the others, and each of those keeps
  its place, even through a renewal, until it has had a turn.
- The response to a new subscription counts as delivery, but the response to a renewal doesn't. A
  renewal or a cancellation ends its own token's retries, and touches no other subscription or its
  retries.

**All the subscribers** (src/registry.stet, src/schedule.stet and src/followers.stet)
- The lists of followers, the timers and the count always agree with the subscriptions.
- Publishing a reading gives it to every subscription to that gauge that has an older one, and to no
  other. Publishing it again straight away costs nothing per subscriber.
- Subscribing, canceling, an acknowledgment or a reset affects only its sender. A reset ends a
  subscription exactly when it names an attempt at that subscription's notification in flight.
- However its subscriptions end, a subscriber is kept with its message IDs until 247 seconds after its
  last notification, and until the clock has passed its last Observe number.
- Giving a copy's response its Observe number delivers nothing, and changes no subscription or round.
- The subscriber that's due first is attended to first, and nobody else is changed by that.
- The three quotas on subscribers and subscriptions are never exceeded. Only a new subscription is
  turned away for lack of room, and only when one of them is full.

**Between those** (src/handlers.stet, src/server.stet and src/main.stet)
- After every attempt to save a report, the gauge's saved reading is published. Every status that's
  worked out is published too. Nothing else ever is, and a subscription starts from a saved reading or
  such a status.
- A request to read, subscribe or cancel gets the reading or status as it is then, copy or not. Only one to
  subscribe gets Observe, and exactly when its subscription stands. One that's taken for a copy neither
  subscribes nor cancels. Recognizing a copy is only tested.
- Every empty acknowledgment or reset that's decoded is passed on, with its own sender and ID, and
  nothing else is taken for one.
- A notification goes to the subscriber that it's for, and is confirmable, with its ID, its token and
  its reading or status.

No datagram can make the code that parses it panic.

### Where the proofs stop

- They take the store's and the other libraries' word for what those do. They say nothing about a
  crash or a restart, after which a subscriber's IDs start from a random one.
- Apart from the one about parsing, they're about calls that finish without a panic. Those about the
  247 seconds and the whole round hold until the year 10000.
- They're about the time that a function is given, and not about the clock.
- That a warden ends up with the newest reading or status is proved a step at a time. That the steps
  all get their turn is only tested.
- A round that runs out after a late acknowledgment is proved to leave the newest and the delivered
  readings as they were. That they then differ, so that a new round follows, is only tested.

### Only tested

This is mostly on a simulated network, disk and clock.
- The wire format, which handler a request goes to and with what sender and token, and its response,
  including the ID of a non-confirmable one.
- Running the timers on time, noticing silence within a second, and sending every notification that's
  due.
- That a report is made from the readings in its JSON, with their limits, and that a list of one is
  the same request as that reading alone.
- That a watched gauge's status is worked out after each report or watch, from the latest saved data.
- Races between reports, watches and subscriptions, recognizing copies of requests, that a warden's
  Observe numbers always go up, and the limit on changes that wait for the disk.
- The words of a refusal.
- That a confirmed report or watch survives a crash with its floods, that a crash leaves a list whole
  or not at all, and what happens while the clock is wrong.
- That delayed and repeated reports cost little, as do those that leave a status the same, and that a
  list costs about as much as one reading, which test/backlog.py measures.

src/bad_link.tests draws reports, lists, changes of status, renewals, cancellations, copies of requests,
resets, and lost or late answers for two wardens, and holds the whole server to a model of what each
should hear and when it should be dropped. Its events keep clear of the moments when a retry may be due.
src/slow_link.tests times a slow warden's rounds, and the moment when it's dropped. src/board.tests and
src/report.tests draw steps of the clock, and check silence and the 5-minute limit after each.

test/run.py tries the built server with a separate client, slow/full.py fills every quota,
slow/late.py has wardens with 200,000 subscriptions answer late, and slow/silent.py has every gauge
fall silent at once. It hasn't been tried against anyone else's CoAP software.
