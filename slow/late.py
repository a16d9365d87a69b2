#!/usr/bin/env python3
"""Has wardens with all 200,000 subscriptions answer late, and checks that each is kept for one round.

It takes about four minutes. Run it in an empty folder, with the built server's path in PROGRAM and a
free port in PORT.
"""
import pathlib
import selectors
import sys
import time

sys.path.insert(0, str(pathlib.Path(__file__).resolve().parent.parent / "test"))
from wire import Client, minute, reading, running_server, stage


def listen(gauge, wardens):
    """Each warden acknowledges its first message when the second arrives, and no other."""
    heard = {warden: [] for warden in wardens}
    selector = selectors.DefaultSelector()
    for warden in wardens:
        selector.register(warden.socket, selectors.EVENT_READ, warden)

    # No wait is longer than 48 seconds.
    while ready := selector.select(50):
        for key, _ in ready:
            warden, attempts = key.data, heard[key.data]
            attempts.append((warden.receive(), time.monotonic()))
            assert len(attempts) <= 10
            if len(attempts) == 2:
                warden.acknowledge(attempts[0][0])
            if len(attempts) == 1 and all(heard.values()):
                assert gauge.report("weir", reading(3, minute(3))) == "2.04"
    return heard.values()


with running_server():
    gauge, wardens = Client(), [Client() for _ in range(200)]
    assert gauge.report("weir", reading(1, minute(1))) == "2.01"
    for warden in wardens:
        assert all(warden.subscribe("weir", b"%d" % token) for token in range(1000))

    assert gauge.report("weir", reading(2, minute(2))) == "2.04"
    for attempts in listen(gauge, wardens):
        messages, times = zip(*attempts)
        assert [stage(message) for message in messages] == [2] + [3] * 9
        assert [message.token for message in messages] == [b"0"] * 5 + [b"1"] * 5
        assert 61 <= times[5] - times[0] <= 95 and 1.5 <= times[6] - times[5] <= 3.5

    assert gauge.report("weir", reading(4, minute(4))) == "2.04"
    time.sleep(3)
    assert all(warden.receive(0.01) is None for warden in wardens)
