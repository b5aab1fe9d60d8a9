#!/usr/bin/env python3
"""Checks the ways to carry on once the zone or its history has filled the built server's memory."""
import itertools
import tempfile
import time

from abandoned import HOLD, abandon_a_transfer, is_gone, replace_all, small_server
from registry import Caller, record_of, running_server, timed

UNSAVED = ["ERR", "unsaved"]


def recover_by_a_restart():
    data = tempfile.mkdtemp(dir=".")
    with small_server(data, []):
        registry = Caller("registry")
        transfer = abandon_a_transfer(registry)
        turn = 0
        while (reply := registry.update(replace_all(turn)))[0] == "OK":
            turn += 1
        assert reply == UNSAVED, reply

    with small_server(data, HOLD):
        registry, deadline = Caller("registry"), time.monotonic() + 10
        while not is_gone(transfer) or (reply := registry.update(replace_all(turn))) == UNSAVED:
            assert time.monotonic() < deadline
            time.sleep(0.2)
        assert reply[0] == "OK", reply


def refuse_and_split():
    with running_server(tempfile.mkdtemp(dir="."), STET_MEMORY="128M"):
        registry = Caller("registry")
        for n in range(60):
            registry.publish(set(), [f"+ name{n} {record_of(2000, i)}" for i in range(255)])
        status = registry.ask("STATUS")
        lines = [f"+ name{n} {record_of(2000, 255)}" for n in range(60)]
        reply = registry.update(lines)
        if reply == UNSAVED:
            assert registry.ask("STATUS") == status
            reply = registry.update(lines[:20])
        assert reply == ["OK", str(int(status[1]) + 1)], reply


def fill_the_zone(registry):
    count, numbers = 1000, itertools.count()
    while count:
        if registry.update([f"+ last{next(numbers)} {record_of(400, 0)}" for _ in range(count)])[0] != "OK":
            count //= 2


def fall_back_to_a_full_copy():
    """A name is measured whole, so the largest takes more than a full 40M can spare."""
    with running_server(tempfile.mkdtemp(dir="."), first_serial=0, STET_MEMORY="40M"):
        registry, secondary = Caller("registry"), Caller("ns0")
        lines = [f"+ {name} {record_of(2048, i)}" for name in ["big", "kept", "also-kept"] for i in range(256)]
        assert registry.update(lines) == ["OK", "1"]
        lines = [f"{sign} big {record_of(2048, i + first)}" for sign, first in [("-", 0), ("+", 256)] for i in range(256)]
        assert registry.update(lines) == ["OK", "2"]
        assert secondary.ask("OPEN 1")[0] == "DIFF"
        fill_the_zone(registry)
        assert [secondary.ask(f"OPEN {serial}")[0] for serial in (1, 2)] == ["FULL", "DIFF"]


if __name__ == "__main__":
    with timed("send the full copy when a difference can't be measured"):
        fall_back_to_a_full_copy()
    with timed("refuse an update that doesn't fit, and take a third of it"):
        refuse_and_split()
    with timed("free a full memory with --hold-bytes"):
        recover_by_a_restart()
