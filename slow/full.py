#!/usr/bin/env python3
"""Fills every quota, and checks that a silent warden is still dropped on schedule.

It takes about three minutes, on Linux. Run it in an empty folder, with the built server's path in
PROGRAM and a free port in PORT.
"""
import pathlib
import sys
import time

sys.path.insert(0, str(pathlib.Path(__file__).resolve().parent.parent / "test"))
from wire import Client, minute, reading, running_server, stage, status

began = time.monotonic()


def progress(server, what):
    figures = pathlib.Path(f"/proc/{server.pid}/status").read_text()
    peak = int(figures.split("VmHWM:")[1].split()[0]) // 1024
    print(f"{time.monotonic() - began:6.1f} s, at most {peak} MB: {what}", flush=True)


def name(number):
    return str(number).zfill(64)


def loopback(number):
    return f"127.{1 + number // 62_500}.{number // 250 % 250}.{1 + number % 250}"


def fill_gauges(gauge):
    for first in range(0, 100_000, 100):
        for number in range(first, first + 100):
            gauge.send_report(name(number), reading(1, minute(1)))
        assert all(gauge.receive().code == "2.01" for _ in range(100))
    assert gauge.report("extra", reading(1, minute(1))) == "5.03"


def fill_watches(gauge):
    for flood_m, code in [(9, "2.01"), (1, "2.04")]:
        for first in range(0, 100_000, 100):
            for number in range(first, first + 100):
                gauge.send_watch(name(number), flood_m)
            assert all(gauge.receive().code == code for _ in range(100))


# These all follow one gauge or its status, and never answer.
def fill_subscriptions():
    busy = Client()
    assert all(busy.subscribe(name(0), b"%d" % token) for token in range(1000))
    assert not busy.subscribe(name(0))

    room = 200_000 - 1000 - 1
    for number in range(100_000 - 2):
        client = Client(loopback(number))
        for token in [b"a", b"b"][: 2 if room > 100_000 - 2 - number else 1]:
            assert client.subscribe(name(0) + ("/status" if token == b"b" else ""), token)
            room -= 1
    assert room == 0 and not Client().subscribe(name(0))


def ignore_attempts(gauge, warden):
    assert gauge.report(name(0), reading(2, minute(2))) == "2.04"
    times = []
    for attempt in range(5):
        assert stage(warden.receive(30)) == 2 + attempt
        times.append(time.monotonic())
        assert gauge.report(name(0), reading(3 + attempt, minute(3 + attempt))) == "2.04"

    waits = [later - earlier for earlier, later in zip(times, times[1:])]
    print("waits:", *(f"{wait:.2f}" for wait in waits))
    assert all(2 * 2**i - 0.5 <= wait <= 3 * 2**i + 1 for i, wait in enumerate(waits))
    assert warden.receive(52) is None
    assert gauge.report(name(0), reading(10, minute(10))) == "2.04" and warden.receive(3) is None


with running_server() as server:
    gauge, warden = Client(), Client()
    fill_gauges(gauge)
    progress(server, "100,000 gauges")
    fill_watches(gauge)
    progress(server, "100,000 watches, each set twice")
    assert warden.subscribe(name(0))
    fill_subscriptions()
    progress(server, "100,000 subscribers with 200,000 subscriptions")
    ignore_attempts(gauge, warden)
    assert warden.subscribe(name(0))
    progress(server, "dropped")

with running_server() as server:
    assert stage(Client().read(name(0))) == 10
    assert status(Client().read(name(99_999) + "/status"))["floods"] == 1
    progress(server, "restarted")
