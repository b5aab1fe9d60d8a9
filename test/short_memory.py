#!/usr/bin/env python3
"""Runs the built server until its memory is full."""
import tempfile
import time

from abandoned import HOLD, abandon_a_transfer, is_gone, replace_all, small_server
from registry import Caller, record_of, running_server, timed

UNSAVED = ["ERR", "unsaved"]


def recover_by_a_restart():
    data = tempfile.mkdtemp(dir=".")
    with small_server(data, []):
        registry = Caller("registry")
        transfer = abandon_a_transfer(registry)
        turn = 0
        while (reply := registry.update(replace_all(turn)))[0] == "OK":
            turn += 1
        assert reply == UNSAVED, reply

    with small_server(data, HOLD):
        registry, deadline = Caller("registry"), time.monotonic() + 10
        while not is_gone(transfer) or (reply := registry.update(replace_all(turn))) == UNSAVED:
            assert time.monotonic() < deadline
            time.sleep(0.2)
        assert reply[0] == "OK", reply


def refuse_and_split():
    with running_server(tempfile.mkdtemp(dir="."), STET_MEMORY="128M"):
        registry = Caller("registry")
        for n in range(60):
            registry.publish(set(), [f"+ name{n} {record_of(2000, i)}" for i in range(255)])
        status = registry.ask("STATUS")
        lines = [f"+ name{n} {record_of(2000, 255)}" for n in range(60)]
        reply = registry.update(lines)
        if reply == UNSAVED:
            assert registry.ask("STATUS") == status
            reply = registry.update(lines[:20])
        assert reply == ["OK", str(int(status[1]) + 1)], reply


with timed("refuse an update that doesn't fit, and take a third of it"):
    refuse_and_split()
with timed("free a full memory with --hold-bytes"):
    recover_by_a_restart()
