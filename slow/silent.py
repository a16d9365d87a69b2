#!/usr/bin/env python3
"""Has all 100,000 gauges fall silent at one moment, and checks that wardens hear within a second.

It takes about a minute. Run it in an empty folder, with the built server's path in PROGRAM and a
free port in PORT.
"""
import pathlib
import sys
import time

sys.path.insert(0, str(pathlib.Path(__file__).resolve().parent.parent / "test"))
from wire import Client, reading, running_server, status

SILENT_AFTER_S = 50

names = [str(number).zfill(64) for number in range(100_000)]

with running_server():
    gauge, began = Client(), time.time()
    for first in range(0, len(names), 100):
        for name in names[first : first + 100]:
            gauge.send_report(name, reading(1, began))
        assert all(gauge.receive().code == "2.01" for _ in range(100))
        for name in names[first : first + 100]:
            gauge.send_watch(name, 3, SILENT_AFTER_S)
        assert all(gauge.receive().code == "2.01" for _ in range(100))

    wardens = [Client() for _ in range(500)]
    for warden, name in zip(wardens, names[199::200]):
        assert warden.subscribe(f"{name}/status")
    assert time.time() < began + SILENT_AFTER_S, "this machine is too slow for the test"

    assert all(status(warden.receive(60))["silent"] for warden in wardens)
    delay = time.time() - began - SILENT_AFTER_S
    print(f"the last warden heard after {delay:.2f} s")
    assert 0 < delay < 1
