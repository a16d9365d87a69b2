#!/usr/bin/env python3
"""Tries the built server on real sockets, a real disk and the real clock."""
import random
import time

from wire import (
    ACK, CON, Client, encode, is_observed, minute, reading, running_server, stage, status,
)


def retry_carries_the_newest_reading(gauge):
    warden = Client()
    assert gauge.report("weir", reading(1, minute(1))) == "2.01" and warden.subscribe("weir")
    began = time.monotonic()
    assert gauge.report("weir", reading(2, minute(2))) == "2.04"
    older = warden.receive()
    assert gauge.report("weir", reading(3, minute(3))) == "2.04"
    newer = warden.receive()
    assert time.monotonic() - began >= 2
    assert (stage(older), stage(newer)) == (2, 3) and newer.kind == CON and newer.id != older.id

    warden.acknowledge(older)
    assert warden.receive() == newer and time.monotonic() - began >= 6
    warden.acknowledge(newer)


def many_wardens_are_notified(gauge):
    wardens = [Client() for _ in range(500)]
    assert gauge.report("ford", reading(1, minute(1))) == "2.01"
    assert all(warden.subscribe("ford") for warden in wardens)
    assert gauge.report("ford", reading(2, minute(2))) == "2.04"
    for warden in wardens:
        notification = warden.receive()
        assert stage(notification) == 2
        warden.acknowledge(notification)


def a_flood_and_a_silence_are_sent(gauge):
    warden = Client()
    assert gauge.report("mill", reading(1, minute(1))) == "2.01"
    assert gauge.set_watch("mill", 3, 3) == "2.01"
    assert warden.subscribe("mill/status")
    began = time.time()
    assert gauge.report("mill", reading(3.4, began)) == "2.04"
    for is_silent in [False, True]:
        notification = warden.receive()
        warden.acknowledge(notification)
        assert status(notification)["flooding"] and status(notification)["silent"] == is_silent
    assert time.time() - began > 3
    return status(notification)


def the_longest_list_loses_no_flood(gauge):
    warden = Client()
    assert gauge.report("lock", reading(1, minute(1))) == "2.01"
    assert gauge.set_watch("lock", 3) == "2.01"
    assert warden.subscribe("lock")
    newest_first = [reading(2 if n % 2 else 4, minute(n)) for n in range(22, 1, -1)]
    assert gauge.report("lock", newest_first) == "4.13"
    assert gauge.report("lock", newest_first[1:]) == "2.04"
    notification = warden.receive()
    warden.acknowledge(notification)
    assert stage(notification) == 2 and warden.receive(0.5) is None


def a_burst_of_copies_shows_the_river_in_order(gauge):
    warden = Client()
    joining = encode(CON, 1, 0, b"t", [(6, b""), (11, b"gauges"), (11, b"pool")])

    def join():
        warden.socket.send(joining)
        return warden.receive()

    assert gauge.report("pool", reading(1, minute(1))) == "2.01"
    numbers = [join().options[6] for _ in range(1000)]
    warden.send_request(1, "pool", b"t", [(6, b"\1")])
    assert warden.receive().code == "2.05"
    assert gauge.report("pool", reading(2, minute(2))) == "2.04"
    late = join()
    assert stage(late) == 2 and not is_observed(late)

    assert warden.subscribe("pool")
    numbers.append(join().options[6])
    assert all(0 < (b - a) % 2**24 < 2**23 for a, b in zip(numbers, numbers[1:]))


def hostile_datagrams_do_no_harm(gauge):
    stranger, reader = Client(), Client()
    assert gauge.report("dock", reading(3, minute(1))) == "2.01"
    largest = 65_507
    many_segments = encode(CON, 1, 1, options=[(11, b"")]).ljust(largest, b"\0")
    long_report = encode(CON, 3, 2, b"", [(11, b"gauges"), (11, b"a")], b"[").ljust(largest, b"[")
    for datagram, code in [(many_segments, "4.04"), (long_report, "4.13")]:
        stranger.socket.send(datagram)
        reply = stranger.receive()
        assert (reply.kind, reply.code) == (ACK, code)

    for start in [b'{"x":', b'[{"x":', b"["]:
        stranger.send_request(3, "a", payload=start.ljust(1024, b"["))
        assert stranger.receive().code == "4.00"

    rng = random.Random(1)
    valid = encode(CON, 1, 3, b"t", [(6, b""), (11, b"gauges"), (11, b"dock"), (17, b"\x32")])
    for _ in range(200):
        for _ in range(50):
            damaged = bytearray(valid)
            for _ in range(rng.randint(1, 3)):
                damaged[rng.randrange(len(damaged))] = rng.randrange(256)
            stranger.socket.send(damaged[: rng.randint(0, 2 * len(damaged))])
        assert stage(reader.read("dock")) == 3


def what_those_saved_outlasts_a_kill(gauge, mill_status):
    """This reads back the weir, the mill and the lock, as the checks above left them."""
    assert gauge.report("weir", reading(2, minute(2))) == "4.09" and stage(gauge.read("weir")) == 3
    assert status(gauge.read("mill/status")) == mill_status
    assert stage(gauge.read("lock")) == 2 and status(gauge.read("lock/status"))["floods"] == 10


with running_server():
    retry_carries_the_newest_reading(Client())
    many_wardens_are_notified(Client())
    flooded = a_flood_and_a_silence_are_sent(Client())
    the_longest_list_loses_no_flood(Client())
    a_burst_of_copies_shows_the_river_in_order(Client())
    hostile_datagrams_do_no_harm(Client())

with running_server() as server:
    what_those_saved_outlasts_a_kill(Client(), flooded)
    server.terminate()
    assert server.wait(20) == 0
