#!/usr/bin/env python3
"""Checks what the built server refuses: a start that can't work, and a gauge too many."""
import os
import subprocess

from wire import ADDRESS, Client, minute, reading, running_server, stage


def exit_code(*options):
    command = [os.environ["PROGRAM"], *options]
    return subprocess.run(command, capture_output=True, timeout=60).returncode


def a_second_server_leaves_the_first_alone(gauge):
    host, port = ADDRESS
    assert gauge.report("mill", reading(1, minute(1))) == "2.01"
    assert exit_code("--data", "other") == 2
    assert exit_code("--listen", f"{host}:{port}", "--data", "other") == 1
    assert exit_code("--listen", f"{host}:{port + 1}", "--data", "data") == 3
    assert stage(gauge.read("mill")) == 1


def a_full_server_refuses_only_new_gauges(gauge):
    names = ["weir", *(str(number) for number in range(99_999))]
    for first in range(0, len(names), 100):
        for name in names[first : first + 100]:
            gauge.send_report(name, reading(1, minute(1)))
        assert all(gauge.receive().code == "2.01" for _ in range(100))

    gauge.send_report("ford", reading(1, minute(1)))
    refusal = gauge.receive()
    assert (refusal.code, refusal.payload) == ("5.03", b"there's no room for another gauge")
    assert refusal.options == {}
    assert gauge.report("weir", reading(2, minute(2))) == "2.04"
    assert gauge.set_watch("weir", 3) == "2.01"


with running_server():
    a_second_server_leaves_the_first_alone(Client())

with running_server(data="full"):
    a_full_server_refuses_only_new_gauges(Client())
