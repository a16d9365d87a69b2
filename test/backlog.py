#!/usr/bin/env python3
"""Checks that only new readings cost much, however many subscriptions their gauge has,
and that one which leaves a status the same costs nothing for each subscription to that.

The server does one thing at a time, so while it's busy with a backlog no warden is served. This
measures its CPU time, which a slow disk or a busy machine doesn't add to. It needs Linux.
"""
import json
import os
import pathlib
import random
import signal

from wire import Client, minute, reading, running_server

BACKLOG_SIZE = 200  # few enough to fit in the server's socket


def cpu_seconds(server):
    fields = pathlib.Path(f"/proc/{server.pid}/stat").read_text().rpartition(")")[2].split()
    return (int(fields[11]) + int(fields[12])) / os.sysconf("SC_CLK_TCK")


def deliver(server, gauge, times):
    """Has a report from each time arrive at once. Returns their codes, and the CPU time taken.

    The times are microseconds after minute 0.
    """
    before = cpu_seconds(server)
    server.send_signal(signal.SIGSTOP)
    for time in times:
        gauge.send_report("weir", reading(1, minute(0) + time / 1e6))
    server.send_signal(signal.SIGCONT)
    replies = sorted((gauge.receive(60) for _ in times), key=lambda reply: reply.id)
    codes = [reply.code for reply in replies]
    return codes, cpu_seconds(server) - before


def crowd_of_wardens(path):
    """Makes 100,000 subscriptions. The caller has to keep the wardens, or their ports close."""
    wardens = [Client() for _ in range(500)]
    for warden in wardens:
        assert all(warden.subscribe(path, b"%d" % token) for token in range(200))
    return wardens


def only_new_readings_cost_much(server, gauge, latest, cost_of_one):
    # These are times after the gauge's latest reading.
    rng = random.Random(1)
    backlogs = {
        "delayed": range(-BACKLOG_SIZE, 0),
        "repeated": [0] * BACKLOG_SIZE,
        "one new and its copies": [1] * BACKLOG_SIZE,
        "new, oldest first": range(1, BACKLOG_SIZE + 1),
        "new, newest first": range(BACKLOG_SIZE, 0, -1),
        **{f"drawn {n}": rng.choices(range(-50, 50), k=BACKLOG_SIZE) for n in range(3)},
    }
    too_costly = {}
    for kind, offsets in backlogs.items():
        codes, cost = deliver(server, gauge, [latest + offset for offset in offsets])
        leads = [offset - max([0, *offsets[:at]]) for at, offset in enumerate(offsets)]
        newest = max(0, *offsets)
        for offset, code in zip(offsets, codes):
            # Reports that wait together may be saved in any order, so the newest may get in first.
            allowed = ["4.09"] if offset < 0 else ["2.04"] if offset == newest else ["2.04", "4.09"]
            assert code in allowed, kind
        latest += newest
        saved_at = json.loads(gauge.read("weir").payload)["measured_at"]
        assert saved_at == "2020-01-01T00:00:00.%06dZ" % latest, kind

        new_readings = sum(lead > 0 for lead in leads)
        if cost > (new_readings + 5) * cost_of_one + 0.1:
            too_costly[kind] = round(cost, 2)

    assert not too_costly, f"one report took {cost_of_one:.2f} s, and backlogs took {too_costly}"


def a_list_costs_as_much_as_one_reading(server, gauge, cost_of_one):
    """That's however many new readings it has, and its copies cost nothing."""
    backlog = [reading(1, minute(number)) for number in range(1, 21)]
    before = cpu_seconds(server)
    for _ in range(BACKLOG_SIZE):
        assert gauge.report("weir", backlog) == "2.04"
    cost = cpu_seconds(server) - before
    assert cost <= 6 * cost_of_one + 0.2, f"one report took {cost_of_one:.2f} s, a list {cost:.2f} s"


def readings_that_leave_a_status_alone_cost_little(server, gauge, cost_of_one):
    assert gauge.report("ford", reading(1, minute(0))) == "2.01"
    assert gauge.set_watch("ford", 3) == "2.01"
    _wardens = crowd_of_wardens("ford/status")

    before = cpu_seconds(server)
    for number in range(1, BACKLOG_SIZE + 1):
        assert gauge.report("ford", reading(1, minute(number))) == "2.04"
    cost = cpu_seconds(server) - before
    assert cost <= 20 * cost_of_one + 0.1, f"readings that left the status alone took {cost:.2f} s"


def main():
    with running_server() as server:
        gauge, latest = Client(), BACKLOG_SIZE + 1
        assert deliver(server, gauge, [0])[0] == ["2.01"]
        _wardens = crowd_of_wardens("weir")

        # Each check goes by what one new reading costs here.
        codes, cost_of_one = deliver(server, gauge, [latest])
        assert codes == ["2.04"]
        only_new_readings_cost_much(server, gauge, latest, cost_of_one)
        a_list_costs_as_much_as_one_reading(server, gauge, cost_of_one)

    with running_server() as server:
        readings_that_leave_a_status_alone_cost_little(server, Client(), cost_of_one)


main()
