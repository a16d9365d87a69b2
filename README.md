# River stage server

A CoAP server (RFC 7252) on UDP, with Observe (RFC 7641). Gauges report the river's height, and
flood wardens read it or subscribe to it. Each gauge's latest reading is saved on disk.

A notification is tried five times, which with the wait after the last makes a round. The first wait
is 2 to 3 seconds and each one doubles, so a silent subscriber is dropped after 62 to 93 seconds. If a
newer reading has arrived, the next attempt carries it as a new message, and the count and the wait go
on from where they were.

A warden on a slow link may acknowledge a message after a newer one has replaced it. That delivers
nothing, and the round goes on, but the warden isn't dropped when it runs out. Its other gauges that
have news each get a turn, and then the newest reading goes out in a new round. An acknowledgment
counts only during its own message's round, so a warden is dropped at the end of the first round that
it leaves wholly unanswered.

## Running it

    stet build
    tmp/main --listen 127.0.0.1:5683 --data data

On a machine with several addresses, listen on the one that wardens send to, and not on 0.0.0.0. With
over 16,384 clients, a notification could otherwise come from another address, and be ignored.

There's no sign-in or encryption, and a sender's address can be forged, so keep it on a closed
network. Any CoAP client will do. Without one, this reports a reading and reads it back, in bash:

    exec 3<> /dev/udp/127.0.0.1/5683
    reply() { dd bs=2048 count=1 status=none <&3; }
    reading='{"stage_m":2.315,"measured_at":"2027-01-06T05:00:00Z"}'
    printf '\x40\x03\x00\x01\xb6gauges\x04weir\xff%s' "$reading" >&3; reply | od -An -tx1
    printf '\x40\x01\x00\x02\xb6gauges\x04weir' >&3; reply | tail -c +10

It prints `60 41 00 01`, which is 2.01 Created, and then
`{"stage_m":2.315,"measured_at":"2027-01-06T05:00:00.000Z"}`.

### Keep the clock right

The server trusts the machine's clock to judge a report's date.
- While it's over 5 minutes slow, fresh reports get 4.00 and are lost, so wardens hear nothing new.
- While it's fast, a report from the future can be saved. That shuts out its gauge's true readings
  until its date, even after the clock is put right. There's no way to remove a reading.
- Setting it doesn't disturb the retries.

## Resources

| Request | Response |
|-|-|
| `PUT /gauges/NAME`, with a reading | 2.01 for a gauge's first reading, and 2.04 for a later one or an exact repeat, once it's saved. 4.09 if another was measured at that time or later, and 4.00 if it's invalid: don't send those again. 5.03 if it may not be saved: send it again after Max-Age |
| `GET /gauges/NAME` | 2.05 with the latest reading, or 4.04 if the gauge has never reported |
| The same, with Observe 0 | It also subscribes. If the response has no Observe option, there was no room |
| The same, with Observe 1 | It also ends the subscription with that token. So does a reset in answer to a notification |
| `GET /.well-known/core` | Links to ten gauges, and a `rel="next"` link if there are more |

A name is 1 to 64 of `a-z`, `0-9`, `-` and `_`. A reading is JSON (format 50) of at most 1,024 bytes.
`stage_m` is in meters, from -1,000 to 9,000, with up to three decimals. `measured_at` is an RFC 3339
time, from the year 0 in UTC to 5 minutes ahead of the server's clock.

**A warden's client should subscribe again when it has heard nothing for Max-Age, which is 60
seconds.** It isn't told when it's dropped, and subscriptions don't outlast a restart.

There's room for 100,000 gauges, 100,000 subscribers and 200,000 subscriptions, of which one
subscriber may have 1,000. All that takes about 260 MB. A new reading holds up the server for about
50 ms per 100,000 subscriptions to its gauge, or up to 0.6 seconds if they belong to a few
subscribers. So a long run of new readings from so popular a gauge makes other notifications late.

## What's left out

- DTLS, multicast, proxying (5.05) and block-wise transfer.
- ETags, which are ignored, and If-Match and If-None-Match, which get 4.02.
- Separate responses. A response always travels in the request's acknowledgment.
- Non-confirmable notifications. A reset of the response to a non-confirmable request is ignored, so
  that subscription lasts until its first notification is reset.
- Longer waits for a slow link. A warden whose answers all take longer than a round counts as silent.
- Slowing down a client that makes over 32,768 non-confirmable requests in 247 seconds. Its
  responses' IDs come round again, so it may drop some as duplicates.
- Filters on `/.well-known/core`, and settings for the timeouts.
- Remembering the responses to reads and reports. A duplicate is carried out again, which is harmless
  and which RFC 7252 allows, but its response may differ, such as 2.04 in place of 2.01.

## What's proved, and what isn't

`stet prove --list-claims` prints the claims behind these sentences.

### Proved

**Saving a report** (src/reading.stet, src/state.stet and src/handlers.stet)
- A report is stored exactly when it was measured later than the stored reading, isn't dated over 5
  minutes ahead, and isn't from a new gauge when there's no room. Other gauges are left alone. So a
  wrong date can't shut out true readings for longer than 5 minutes, if the server's clock is right.
- No change to the store removes a reading, replaces it with one that isn't later, or saves one that's
  dated over 5 minutes ahead. That's also checked on every save.
- Saving a report gives 2.01 or 2.04 exactly when the store confirms the change, and that reading is
  the one stored.

**One subscriber** (src/transmission.stet, src/subscriber.stet and src/silence.stet)
- Every attempt carries the newest reading that the subscription has been given. A retry with the same
  reading is an exact copy. Any other attempt is a new message, with an ID that the subscriber hasn't
  been sent in the last 247 seconds. A subscriber isn't forgotten until 247 seconds after its last one.
- A new reading doesn't change the retry count or the deadline. There are four retries, each with twice
  the wait. If each is made on time, silence ends the subscription after 62 to 93 seconds, whatever
  is reported meanwhile, and whatever is acknowledged that isn't one of the round's messages. Nobody is
  dropped as silent without such a round.
- The other subscriptions that end then are exactly those that weren't registered or renewed after the
  round's first attempt.
- A subscriber who acknowledges any message of a round while it lasts loses no subscription at its end.
- An acknowledgment of the latest message delivers only the reading that it carried. A late one
  delivers nothing, and doesn't change the count or the deadline. Any other changes nothing.
- A subscriber who's still owed a reading gets another notification, with a full round. Of those owed,
  the subscription that was last acknowledged or renewed longest ago goes first. But when a round runs
  out after a late acknowledgment, its subscription goes behind all the others, and each of those keeps
  its place, even through a renewal, until it has had a turn.
- A renewal doesn't count as delivery. It ends its own token's retries, as a cancellation does, and
  neither touches another subscription or its retries.

**All the subscribers** (src/registry.stet, src/schedule.stet and src/followers.stet)
- The lists of followers, the timers and the count always agree with the subscriptions.
- A published reading is given to every subscription to that gauge that has an older one, and to no
  other. Publishing it again straight away visits no subscriber.
- Subscribing, canceling, an acknowledgment or a reset affects only its sender. A reset ends a
  subscription exactly when it names an attempt at that subscription's notification in flight.
- The subscriber that's due first is attended to first, and nobody else is changed by that.
- The three quotas on subscribers and subscriptions are never exceeded. Only a new subscription is
  turned away for lack of room, and only when one of them is full.

**Between those** (src/handlers.stet, src/server.stet and src/main.stet)
- After every attempt to save a report, the gauge's saved reading is published. Nothing else is ever
  published, and a subscription starts from the saved reading too.
- Every empty acknowledgment or reset that's decoded is passed on, with its own sender and ID, and
  nothing else is taken for one.
- A notification goes to the subscriber that it's for, and is confirmable, with its ID, its token and
  its reading.

No datagram can make the code that parses it panic.

### Where the proofs stop

- They take the store's and the other libraries' word for what those do. They say nothing about a
  crash or a restart, after which a subscriber's IDs start from a random one.
- Apart from the one about parsing, they're about calls that finish without a panic. Those about the
  247 seconds and the whole round hold until the year 10000.
- They're about the time that a function is given, and not about the clock.
- That a warden ends up with the newest reading is proved a step at a time. That the steps all get
  their turn is only tested.
- A round that runs out after a late acknowledgment is proved to leave the newest and the delivered
  readings as they were. That they then differ, so that a new round follows, is only tested.

### Only tested

This is mostly on a simulated network, disk and clock.
- The wire format, which handler a request goes to and with what sender and token, and its response,
  including the ID of a non-confirmable one.
- Running the timers on time, and sending every notification that's due.
- Races between reports and subscriptions, duplicate requests, sequence numbers, and the limit on
  reports that wait for the disk.
- That a confirmed report survives a crash, and what happens while the clock is wrong.
- That delayed and repeated reports cost little, which test/backlog.py measures.

src/bad_link.tests draws reports, renewals, cancellations, resets, and lost or late answers for two
wardens, and holds the whole server to a model of what each should hear and when it should be dropped.
Its events keep clear of the moments when a retry may be due. src/slow_link.tests times a slow warden's
rounds, and the moment when it's dropped.

test/run.py tries the built server with a separate client, slow/full.py fills every quota, and
slow/late.py has wardens with 200,000 subscriptions answer late. It hasn't been tried against anyone
else's CoAP software.
