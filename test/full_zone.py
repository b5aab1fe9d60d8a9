#!/usr/bin/env python3
"""Checks the ways to carry on once the zone has filled the built server's memory."""
import tempfile

from support.client import UNSAVED, Caller
from support.memory import fill_the_zone
from support.records import record_of
from support.server import running_server
from support.timing import timed


def refuse_and_split():
    with running_server(tempfile.mkdtemp(dir="."), STET_MEMORY="128M"):
        registry = Caller("registry")
        for n in range(60):
            registry.publish(set(), [f"+ name{n} {record_of(2000, i)}" for i in range(255)])
        status = registry.ask("STATUS")
        lines = [f"+ name{n} {record_of(2000, 255)}" for n in range(60)]
        reply = registry.update(lines)
        if reply == UNSAVED:
            assert registry.ask("STATUS") == status
            reply = registry.update(lines[:20])
        assert reply == ["OK", str(int(status[1]) + 1)], reply


def fall_back_to_a_full_copy():
    """A name is measured whole, so the largest takes more than a full 40M can spare."""
    with running_server(tempfile.mkdtemp(dir="."), first_serial=0, STET_MEMORY="40M"):
        registry, secondary = Caller("registry"), Caller("ns0")
        lines = [f"+ {name} {record_of(2048, i)}" for name in ["big", "kept", "also-kept"] for i in range(256)]
        assert registry.update(lines) == ["OK", "1"]
        lines = [f"{sign} big {record_of(2048, i + first)}" for sign, first in [("-", 0), ("+", 256)] for i in range(256)]
        assert registry.update(lines) == ["OK", "2"]
        assert secondary.ask("OPEN 1")[0] == "DIFF"
        fill_the_zone(registry)
        assert [secondary.ask(f"OPEN {serial}")[0] for serial in (1, 2)] == ["FULL", "DIFF"]


if __name__ == "__main__":
    with timed("send the full copy when a difference can't be measured"):
        fall_back_to_a_full_copy()
    with timed("refuse an update that doesn't fit, and take a third of it"):
        refuse_and_split()
