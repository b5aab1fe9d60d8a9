#!/usr/bin/env python3
"""Checks that secondaries' connections leave the built server room for the publishers'."""
import concurrent.futures
import contextlib
import tempfile
import time

from registry import SECONDARIES, Busy, Caller, running_server, timed

SHOP = "+ shop.example 3600 NS ns1.host.net"


def crowd_in(names, each):
    """Returns the connections that got OK. The others got ERR busy."""
    callers = []
    for name in names * each:
        with contextlib.suppress(Busy):
            callers.append((name, Caller(name)))
    assert 0 < len(callers) < len(names) * each
    return callers


def eight_publishers():
    with concurrent.futures.ThreadPoolExecutor(8) as pool:
        return list(pool.map(Caller, ["registry"] * 8))


def publish_past_idle_secondaries():
    with running_server(tempfile.mkdtemp(dir="."), first_serial=0, STET_MEMORY="128M"):
        crowd = crowd_in(SECONDARIES[:5], 64)
        time.sleep(3)
        publishers = eight_publishers()
        assert publishers[0].ask("UPDATE 0 1", SHOP) == ["OK", "1"]
        assert all(caller.ask("OPEN 1")[0] == "CURRENT" for _, caller in crowd)

        name, caller = crowd[0]
        caller.stream.close()
        deadline = time.monotonic() + 5
        while True:
            with contextlib.suppress(Busy):
                return Caller(name)
            assert time.monotonic() < deadline
            time.sleep(0.1)


if __name__ == "__main__":
    with timed("publish past idle secondaries"):
        publish_past_idle_secondaries()
