# River stage server

This server tells flood wardens how high a river is, over radio links that lose and delay messages.
Gauges report the water's height, which is called its stage. A warden subscribes to a gauge, and the
server notifies it of each new reading, and tries again until the warden acknowledges it. A gauge can
also be given a watch, and then has a status that says when it floods or goes silent.

It speaks CoAP (RFC 7252) over UDP, with the Observe extension (RFC 7641). Each gauge's latest reading,
watch and floods are saved on disk.

## Starting the server

    stet build
    tmp/main --listen 127.0.0.1:5683 --data data

It's ready when it prints `listening on 127.0.0.1:5683`, and Ctrl-C or SIGTERM stops it. A first start
also logs three lines, and none of them is a failure.
- `app: WARNING: the data folder has no store` means that it's starting with no gauges. On later starts,
  set `DATA_THERE=1` in the environment, and it will refuse to start if its data has gone missing.
- `journal: state wasn't in data` means that it has made its empty data files.
- `backup: the server doesn't know of any backup` comes at every start, until you set `BACKUP_SENT`. Set
  that to the folder where your backups leave their receipts, or to `none` if you need no backup.

| Exit code | Meaning |
|-|-|
| 0 | It was told to stop. |
| 1 | Something else failed, such as listening on a port that's taken. |
| 2 | An option is missing or wrong, or `DATA_THERE=1` is set and there's no data. |
| 3 | Another server is using the data folder. |
| 4 | The data is damaged. |

There's no sign-in or encryption, and a sender's address can be forged, so **keep it on a closed
network.** Anyone who can reach the port can report for any gauge, fill the quotas, or change a watch
and so end a flood.

On a machine with several addresses, listen on the one that wardens send to, and not on 0.0.0.0. With
over 16,384 clients, a notification could otherwise come from another address, and be ignored.

## Following a river

Any CoAP client will do, but this example needs only bash. Start the server with no data, and paste all
of this into another terminal at once.

    exec {gauge}<> /dev/udp/127.0.0.1/5683 {warden}<> /dev/udp/127.0.0.1/5683
    send() { dd obs=2048 status=none >&"$1"; }
    receive() { dd bs=2048 count=1 status=none <&"$1"; }
    header() { od -An -tx1 -N4; }
    json() { LC_ALL=C grep -ao '{"[a-z_]*":.*'; }

    # A gauge has to report before anyone can subscribe to it. This is PUT /gauges/weir.
    reading='{"stage_m":1.2,"measured_at":"2027-01-06T04:45:00Z"}'
    printf '\x40\x03\x00\x01\xb6gauges\x04weir\xff%s' "$reading" | send $gauge; receive $gauge | header

    # The warden subscribes, by GET /gauges/weir with Observe 0 and the token "w".
    printf '\x41\x01\x00\x01w\x60\x56gauges\x04weir' | send $warden; receive $warden | json

    # The river rises, and the gauge reports again.
    reading='{"stage_m":2.315,"measured_at":"2027-01-06T05:00:00Z"}'
    printf '\x40\x03\x00\x02\xb6gauges\x04weir\xff%s' "$reading" | send $gauge; receive $gauge | header

    # The warden is notified, and acknowledges with the message ID, which is the third and fourth bytes.
    notification=$(mktemp); receive $warden > $notification; json < $notification
    { printf '\x60\x00'; head -c4 $notification | tail -c2; } | send $warden; rm $notification

It prints this:

     60 41 00 01
    {"stage_m":1.200,"measured_at":"2027-01-06T04:45:00.000Z"}
     60 44 00 02
    {"stage_m":2.315,"measured_at":"2027-01-06T05:00:00.000Z"}

The gauge's reports get 2.01 Created (`41`) and 2.04 Changed (`44`). The warden gets the first reading in
the response to its request, and the second as a notification.

**A warden's client should subscribe again when it has heard nothing for Max-Age, which is 60
seconds.** It isn't told when it's dropped, and subscriptions don't outlast a restart.

### When a warden doesn't answer

A notification is tried five times, and those attempts and the wait after the last make a round. The
first wait is 2 to 3 seconds and each one doubles, so a warden who never answers is dropped after 62 to
93 seconds. If a newer reading has arrived, the next attempt carries it as a new message, and the count
and the wait go on from where they were.

A warden on a slow link may acknowledge a message after a newer one has replaced it. That delivers
nothing, and the round goes on, but the warden isn't dropped when it runs out. Its other gauges that
have news each get a turn, and then the newest reading goes out in a new round. An acknowledgment
counts only during its own message's round, so a warden is dropped at the end of the first round that
it leaves wholly unanswered.

### Floods and silence

The example goes on to set a watch on that gauge, and to read its status.

    watch='{"flood_m":2.3,"clear_m":2.1,"silent_after_s":1800}'
    printf '\x40\x03\x00\x03\xb6gauges\x04weir\x05watch\xff%s' "$watch" | send $gauge
    receive $gauge | header
    printf '\x40\x01\x00\x04\xb6gauges\x04weir\x06status' | send $gauge; receive $gauge | json

It prints `60 41 00 03`, and then this, on one line:

    {"flooding":true,"silent":true,"floods":1,"last_flood":{"began_at":"2027-01-06T05:00:00.000Z",
    "peak_m":2.315,"peak_at":"2027-01-06T05:00:00.000Z","ended_at":null}}

- A flood begins with a reading at or above `flood_m`, and ends with the first one below `clear_m`.
- `floods` counts those that have begun, and `last_flood` is the latest, or null before the first. So a
  warden whose link was out still learns of a flood that's over.
- A gauge is silent while the server's clock is more than `silent_after_s` past its latest reading,
  or that reading is dated more than 5 minutes ahead of the clock.
- Only a new reading counts, which is one measured later than the gauge's latest before its report came.
  **So a peak that's reported after a later reading is missed,** even if that one's date was only a
  few minutes ahead of the truth.

A warden who subscribes to a status is notified only when it changes. What this page says of
subscriptions holds for those too, with the newest status in place of the newest reading.

### Sending a backlog

A report can also be a list of readings, in any order. The example goes on to send one.

    list='[{"stage_m":2.6,"measured_at":"2027-01-06T05:15:00Z"},{"stage_m":2,"measured_at":"2027-01-06T05:30:00Z"}]'
    printf '\x40\x03\x00\x05\xb6gauges\x04weir\xff%s' "$list" | send $gauge; receive $gauge | header

It prints `60 44 00 05`, which is 2.04 Changed. The weir now reads 2 m, and its status shows a flood
that peaked at 2.6 m and is over.

- A list gets 4.00 if it's empty, if any item is invalid, or if two have the same time and different
  heights. Exact repeats count as one. Otherwise it gets the answer that its newest reading would alone.
- A list takes effect whole or not at all. 2.01 or 2.04 confirms all its new readings, so the gauge can
  discard them. Those that aren't new are passed over, and **never count toward a flood,** even if the
  list gets 2.04.
- Only the newest is kept, and sent to wardens. A watch tracks all the new ones, oldest first, and
  wardens are sent the status after the last. Of several floods in a list, all are counted and only the
  last is shown.
- About 18 readings fit in a report. Reports that wait for the disk together may be saved in any order,
  so **a gauge should send its oldest readings first, and wait for each response.**

## Looking after it

### Keep the clock right

The server trusts the machine's clock to judge a report's date.
- While it's over 5 minutes slow, fresh reports get 4.00 and are lost, so wardens hear nothing new.
- While it's fast, a report from the future can be saved. That shuts out its gauge's true readings
  until its date, even after the clock is put right. There's no way to remove a reading. If the gauge
  has a watch, it's silent until that date is only 5 minutes ahead.
- It also says which gauges are silent, so a fast one makes live gauges look dead. A slow one can hide
  dead ones, or make live ones look dead if it's set back by over 5 minutes.
- Setting it doesn't disturb the retries.
- If it's set back before a restart, Observe numbers can go back. A warden's client may then ignore news
  for up to 128 seconds (RFC 7641, section 3.4).

### Look after the data

A data file that's cut short after a crash can lose confirmed readings. The server can't tell that from
a write that the crash interrupted, and starts with what's left.

## Resources

| Request | Response |
|-|-|
| `PUT /gauges/NAME`, with a reading | 2.01 for a gauge's first reading, and 2.04 for a later one or an exact repeat, once it's saved. 4.09 if another was measured at that time or later, and 4.00 if it's invalid: don't send those again. 5.03 if it may not be saved: send it again after Max-Age |
| The same, with a list of readings | 4.00 if the list is invalid, and otherwise what its newest reading would get |
| `GET /gauges/NAME` | 2.05 with the latest reading, or 4.04 if the gauge has never reported |
| The same, with Observe 0 | It also subscribes. If the response has no Observe option, there was no room |
| The same, with Observe 1 | It also ends the subscription with that token. So does a reset in answer to a notification |
| A copy of either of those two, within 247 seconds | It only reads. The response has Observe, with a new number, if it asks to subscribe and its token is subscribed to that now. To subscribe again, use a new message ID |
| `PUT /gauges/NAME/watch`, with a watch | 2.01 for a gauge's first watch, and 2.04 for a later one, once it's saved. 4.04 if the gauge has never reported, and 4.00 if it's invalid. 5.03 if it may not be saved: send it again after Max-Age, with a new message ID |
| `GET /gauges/NAME/watch` | 2.05 with the watch, or 4.04 if there's none. A watch can't be observed or removed |
| `GET /gauges/NAME/status` | 2.05 with the status, or 4.04 if there's no watch. Observe 0 and 1 work as for a reading |
| `GET /.well-known/core` | Links to ten gauges, and a `rel="next"` link if there are more |

A name is 1 to 64 of `a-z`, `0-9`, `-` and `_`. A reading, or a whole list, is JSON (format 50) of at
most 1,024 bytes. `stage_m` is in meters, from -1,000 to 9,000, with up to three decimals. `measured_at`
is an RFC 3339 time, from the year 0 in UTC to 5 minutes ahead of the server's clock.

A watch is also JSON of at most 1,024 bytes, and needs all three fields. Its heights are like
`stage_m`, and `clear_m` can't exceed `flood_m`. `silent_after_s` is a whole number from 1 to 604,800.
The server writes every height with three decimals, such as `3.400`.

There's room for 100,000 gauges, 100,000 subscribers and 200,000 subscriptions, of which one
subscriber may have 1,000. All that takes about 400 MB, with a watch on every gauge. A new reading or
status holds up the server for about 50 ms per 100,000 subscriptions to it, or up to 0.6 seconds if
they belong to a few subscribers. So a long run of new readings from so popular a gauge makes other
notifications late.

Room for gauges is never freed, even by a restart. So mistyped or made-up names can use it up for good,
and then a new gauge gets 5.03.

## What's left out

The server does without these parts of the standards.
- DTLS, multicast, proxying (5.05) and block-wise transfer.
- ETags, which are ignored, and If-Match and If-None-Match, which get 4.02.
- Separate responses. A response always travels in the request's acknowledgment.
- Non-confirmable notifications. A reset of the response to a non-confirmable request is ignored, so
  that subscription lasts until its first notification is reset.
- Longer waits for a slow link. A warden whose answers all take longer than a round counts as silent.
- Slowing down a client that makes over 32,768 non-confirmable requests in 247 seconds. Its
  responses' IDs come round again, so it may drop some as duplicates.
- Filters on `/.well-known/core`, and settings for the timeouts.
- Remembering the responses to reads and reports. A duplicate is carried out again, which is harmless
  and which RFC 7252 allows, but its response may differ, such as 2.04 in place of 2.01. A copy of a
  request to subscribe or cancel also gets a fresh response, so that it never shows an old river.
- Remembering any request across a restart. A copy of a request to set a watch that arrives after one
  is carried out again, and can undo a later watch.

## What's proved, and what's only tested

### What you can rely on

These are proved for all inputs, and `stet prove --list-claims` prints the claims behind them. What's
said of a subscription to a reading also holds for one to a status.

- **An old report never replaces a newer reading.** A report's newest reading is saved exactly when it's
  later than the saved one, isn't dated over 5 minutes ahead, and isn't from a new gauge when there's no
  room. A list's order and repeats don't matter. A report or a watch gets 2.01 or 2.04 only once the
  store has confirmed a save.
- **No flood in a watched gauge's new readings goes uncounted,** and the last flood's peak is no lower
  than any of its readings that reached the flood level. A status is silent exactly when its reading is
  too old or too far ahead.
- **Wardens are told only of saved readings,** and of the statuses that are worked out from saved data.
  A new one is passed to every subscription to it, and every attempt carries the newest that was passed.
- **A warden who doesn't answer is dropped on schedule, and no sooner.** An unanswered round lasts 62 to
  93 seconds whatever the river does, if its retries are made on time. A warden who acknowledges any of
  a round's messages during that round loses no subscription at its end.
- **An acknowledgment delivers only the reading that its message carried,** and a late one delivers
  nothing. No two different notifications to a warden share an ID within 247 seconds.
- **A request to read, subscribe or cancel shows the river as it is then.** It gets Observe exactly when
  it asks to subscribe and its subscription stands. One that's recognized as a copy neither subscribes
  nor cancels.
- **A warden can cancel, acknowledge or reset only its own subscriptions.**
- **The quotas on subscribers and subscriptions are never exceeded.** Only a new subscription is turned
  away for lack of room, and only when a quota is full.
- **No datagram can make the code that parses it panic.**

The store also checks on every save that no reading goes back in time, that no watch or flood is lost,
and that no reading is dated over 5 minutes ahead of the store's own time. That time can be up to a
minute ahead of a clock that has been set back.

### Where the proofs stop

- They take the store's and the other libraries' word for what those do. They say nothing about a
  crash or a restart, after which a subscriber's IDs start from a random one.
- Apart from the one about parsing, they're about calls that finish without a panic. Those about the
  247 seconds and the whole round hold until the year 10000.
- They're about the time that a function is given, and not about the clock.
- That a warden ends up with the newest reading or status is proved a step at a time. That the steps
  all get their turn is only tested, and so is that a new round follows one that was answered late.

### What's only tested

Most of the tests run the whole server on a simulated network, disk and clock. They cover:
- the wire format, reading JSON, which handler a request goes to and with what sender, and the words of
  a refusal.
- that a confirmed save really holds its report or watch, that it survives a crash, and that a crash
  leaves a list whole or not at all.
- running the timers on time, working out a status after each change, noticing silence within a second,
  and what happens while the clock is wrong.
- races, recognizing copies of requests, that a warden's Observe numbers always go up, and the limit on
  changes that wait for the disk.
- that delayed and repeated reports cost little, as do lists, and readings that leave a status the same.

src/bad_link.tests holds the server to a model of what two wardens on a bad link should hear. Its events
keep clear of the moments when a retry may be due. `stet test --scripts` runs all the tests, and the
scripts in test/, which try the built server with a separate client. Those in slow/ try it at its
quotas, and are run by hand. **It hasn't been tried against anyone else's CoAP software.**
