#!/usr/bin/env python3
"""Runs the built server until its memory is full."""
import tempfile
import time

from abandoned import HOLD, abandon_a_transfer, is_gone, replace_all, small_server
from registry import Caller, timed

UNSAVED = ["ERR", "unsaved"]


def recover_by_a_restart():
    data = tempfile.mkdtemp(dir=".")
    with small_server(data, []):
        registry = Caller("registry")
        transfer = abandon_a_transfer(registry)
        turn = 0
        while (reply := registry.update(replace_all(turn)))[0] == "OK":
            turn += 1
        assert reply == UNSAVED, reply

    with small_server(data, HOLD):
        registry, deadline = Caller("registry"), time.monotonic() + 10
        while not is_gone(transfer) or (reply := registry.update(replace_all(turn))) == UNSAVED:
            assert time.monotonic() < deadline
            time.sleep(0.2)
        assert reply[0] == "OK", reply


with timed("free a full memory with --hold-bytes"):
    recover_by_a_restart()
