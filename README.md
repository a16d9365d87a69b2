# River stage server

A CoAP server (RFC 7252) on UDP, with Observe (RFC 7641). Gauges report the river's height, and
flood wardens read it or subscribe to it. Each gauge's latest reading is saved on disk.

A notification is tried five times. The first wait is 2 to 3 seconds and each one doubles, so a
silent subscriber is dropped after 62 to 93 seconds. If a newer reading has arrived, the next attempt
carries it as a new message, and the count and the wait go on from where they were.

## Running it

    stet build
    tmp/main --listen 127.0.0.1:5683 --data data

There's no sign-in or encryption, and a sender's address can be forged, so keep it on a closed
network. Any CoAP client will do. Without one, this reports a reading and reads it back, in bash:

    exec 3<> /dev/udp/127.0.0.1/5683
    reply() { dd bs=2048 count=1 status=none <&3; }
    reading='{"stage_m":2.315,"measured_at":"2027-01-06T05:00:00Z"}'
    printf '\x40\x03\x00\x01\xb6gauges\x04weir\xff%s' "$reading" >&3; reply | od -An -tx1
    printf '\x40\x01\x00\x02\xb6gauges\x04weir' >&3; reply | tail -c +10

It prints `60 41 00 01`, which is 2.01 Created, and then
`{"stage_m":2.315,"measured_at":"2027-01-06T05:00:00.000Z"}`.

## Resources

| Request | Response |
|-|-|
| `PUT /gauges/NAME`, with a reading | 2.01 for a gauge's first reading, and 2.04 for a later one or an exact repeat, once it's saved. 4.09 if another was measured at that time or later, and 4.00 if it's invalid: don't send those again. 5.03 if it may not be saved: send it again after Max-Age |
| `GET /gauges/NAME` | 2.05 with the latest reading, or 4.04 if the gauge has never reported |
| The same, with Observe 0 | It also subscribes. If the response has no Observe option, there was no room |
| The same, with Observe 1 | It also ends the subscription with that token. So does a reset in answer to a notification |
| `GET /.well-known/core` | Links to ten gauges, and a `rel="next"` link if there are more |

A name is 1 to 64 of `a-z`, `0-9`, `-` and `_`. A reading is JSON (format 50) of at most 1,024 bytes.
`stage_m` is in meters, from -1,000 to 9,000, with up to three decimals. `measured_at` is an RFC 3339
time, at most 5 minutes ahead of the server's clock.

**A warden's client should subscribe again when it has heard nothing for Max-Age, which is 60
seconds.** It isn't told when it's dropped, and subscriptions don't outlast a restart.

There's room for 100,000 gauges, 100,000 subscribers and 200,000 subscriptions, of which one
subscriber may have 1,000. All that takes about 230 MB.

## What's left out

- DTLS, multicast, proxying (5.05) and block-wise transfer.
- ETags, which are ignored, and If-Match and If-None-Match, which get 4.02.
- Separate responses. A response always travels in the request's acknowledgment.
- Non-confirmable notifications. A reset of the response to a non-confirmable request is ignored, so
  that subscription lasts until its first notification is reset.
- Filters on `/.well-known/core`, and settings for the timeouts.
- Remembering the responses to reads and reports. A duplicate is carried out again, which is harmless
  and which RFC 7252 allows, but its response may differ, such as 2.04 in place of 2.01.

## What's proved, and what isn't

These are proved of the functions that make the decisions, in src/reading.stet, src/transmission.stet
and src/subscriber.stet:
- A report is judged worth keeping exactly when it was measured later than the stored reading, and
  isn't dated over 5 minutes ahead. So a wrong date can't shut out true readings for longer than that.
- Every attempt carries the newest reading that the subscription has been given. A retry with another
  reading has an ID that no earlier attempt at that notification had, and any other is an exact copy.
- A new reading doesn't change the retry count or the deadline. There are four retries, each with twice
  the wait, and then the subscription ends. Nobody is dropped as silent without such a round.
- An acknowledgment of any ID but the latest message's changes nothing. The right one delivers only the
  reading that its message carried, and a subscriber who's still owed one gets another notification.

It's also proved that no datagram can make the code that parses it panic.

Checked on every save: a stored reading is never removed, and gives way only to one measured later.

The rest is only tested, mostly on a simulated network, disk and clock. That includes the wire format,
passing each saved reading and each acknowledgment to the right subscriber, running the timers on time,
renewals, resets, duplicates, sequence numbers, quotas, that a notification's ID isn't used again within
247 seconds, and that a confirmed report survives a crash.

test/run.py tries the built server with a separate client, and slow/full.py fills every quota. It
hasn't been tried against anyone else's CoAP software.
