#!/usr/bin/env python3
"""Runs the built server at a registry's size, and has secondaries catch up. Set NAMES for a larger zone."""
import concurrent.futures
import contextlib
import os
import tempfile

from support.client import MAX_EDITS, Busy, Caller, Transfer, checksum
from support.records import longest_name, longest_record, record_of
from support.server import SECONDARIES, running_server
from support.timing import timed

NAMES = int(os.environ.get("NAMES", 100_000))


def delegations(sign, numbers):
    return [f"{sign} name{n}.example 86400 NS ns{i}.host{n % 977}.net" for n in numbers for i in (1, 2)]


def catch_up_at_size():
    zone = set()
    with running_server():
        registry, ns0 = Caller("registry"), Caller("ns0")
        with timed(f"publish {NAMES} names"):
            registry.publish(zone, delegations("+", range(NAMES)))
        first_zone = set(zone)
        full = Transfer(ns0, 1 << 31, set())
        assert full.kind == "FULL" and full.step(ns0)

        with timed("publish 30,000 changes to names, of which 20,000 cancel out"):
            brief = range(NAMES, NAMES + 10_000)
            registry.publish(zone, delegations("+", brief) + delegations("-", range(10_000)))
            registry.publish(zone, delegations("-", brief))

    # That server was killed, with the full copy still open.
    with running_server() as server:
        registry, ns0 = Caller("registry"), Caller("ns0")
        with timed("resume the full copy"):
            assert full.finish(ns0) == first_zone
        assert full.checksum == checksum(first_zone)

        def catch_up(name):
            caller = Caller(name)
            transfer = Transfer(caller, f"{full.serial} {full.checksum}", first_zone)
            return transfer.kind == "DIFF" and transfer.finish(caller) == zone

        with timed(f"send a difference to {len(SECONDARIES)} secondaries at once"):
            with concurrent.futures.ThreadPoolExecutor(len(SECONDARIES)) as pool:
                assert all(pool.map(catch_up, SECONDARIES))

        serial, earlier_zone = ns0.ask("STATUS")[1], set(zone)
        with timed("publish the largest update, and the largest name"):
            registry.publish(zone, [f"+ {longest_name(n)} {longest_record(0)}" for n in range(MAX_EDITS)])
            registry.publish(zone, [f"+ {longest_name(0)} {longest_record(n)}" for n in range(1, 256)])
        with timed("send those"):
            largest = Transfer(ns0, serial, earlier_zone)  # It's measured in over twenty pages.
            assert largest.kind == "DIFF" and largest.finish(ns0) == zone
            assert largest.checksum == checksum(zone)

        with timed("refuse an update that's too large to save"):
            registry.publish(zone, [f"+ big{n} {longest_record(i)}" for n in range(70) for i in range(255)])
            status = registry.ask("STATUS")
            lines = [f"+ big{n} 1 NS x" for n in range(70)]
            assert registry.ask(f"UPDATE {status[1]} {len(lines)}", *lines) == ["ERR", "large"]
            assert registry.ask("STATUS")[:4] == status[:4]

        with timed("publish as much as fits, and refuse what only the store finds too large"):
            registry.publish(zone, lines[:63])
            # Their records come to just under 64 MiB, but not with their names.
            lines = [f"- big{n} 1 NS x" for n in range(23)]
            lines += [f"+ {longest_name(n)} 2 NS x" for n in range(1, MAX_EDITS - 23)]
            status = registry.ask("STATUS")
            assert registry.ask(f"UPDATE {status[1]} {len(lines)}", *lines) == ["ERR", "large"]

        server.terminate()
        assert server.wait(30) == 0


def jump_at_size():
    """The largest update takes the longest jump, and then the serial goes round a thousand times."""
    with running_server(tempfile.mkdtemp(dir="."), first_serial=0):
        registry, ns0 = Caller("registry"), Caller("ns0")
        zone = {f"{longest_name(n)} {longest_record(0)}" for n in range(MAX_EDITS)}
        first = serial = 2**31 - 1
        assert registry.ask(f"UPDATE 0 {MAX_EDITS} {first}", *(f"+ {record}" for record in zone)) == ["OK", str(first)]
        for turn in range(4000):
            base, serial = serial, (serial + 2**30) % 2**32
            assert registry.ask(f"UPDATE {base} 1 {serial}", f"+ n{turn} 1 NS x") == ["OK", str(serial)]

        assert serial == first and Transfer(ns0, first, zone).kind == "FULL"
        transfer = Transfer(ns0, f"{first} {checksum(zone)}", zone)
        assert transfer.kind == "DIFF" and transfer.finish(ns0) == zone | {f"n{n} 1 NS x" for n in range(4000)}


def connect_until_busy(name):
    callers = []
    with contextlib.suppress(Busy):
        while len(callers) < 900:
            callers.append(Caller(name))
    assert 0 < len(callers) < 900
    return callers


def share_connections(hog, unfinished):
    """Whoever takes all the connections that it can, and whatever it leaves unsent, others are served."""
    # This much memory has room for about 500 connections.
    with running_server(tempfile.mkdtemp(dir="."), STET_MEMORY="256M"):
        hogged = connect_until_busy(hog)
        for caller in hogged:
            caller.stream.write(unfinished)
            caller.stream.flush()
        others = [Caller(name) for name in ["registry", *SECONDARIES] if name != hog]
        assert all(caller.ask("STATUS")[0] == "OK" for caller in others)


def refuse_large_updates(name_count, record_size, memory):
    """However much an update touches, and whatever it does there, there's memory enough to refuse it."""
    def edit(sign, name, record):
        return f"{sign} big{name} {record_of(record_size, record)}"

    # The zone takes under half of this memory, as the store asks.
    with running_server(tempfile.mkdtemp(dir="."), STET_MEMORY=memory):
        registry = Caller("registry")
        registry.publish(set(), [edit("+", n, i) for n in range(name_count) for i in range(255)])
        status = registry.ask("STATUS")
        for steps in [[("+", 255)], [("-", 0)], [("-", 0), ("+", 0)]]:
            lines = [edit(sign, n, i) for n in range(name_count) for sign, i in steps]
            assert registry.ask(f"UPDATE {status[1]} {len(lines)}", *lines) == ["ERR", "large"]
            assert registry.ask(f"UPDATE 1000000 {len(lines)}", *lines) == ["ERR", "stale", status[1]]
            assert registry.ask(f"UPDATE {status[1]} {len(lines)} {status[1]}", *lines) == ["ERR", "behind"]
        assert registry.ask("STATUS")[:4] == status[:4]


if __name__ == "__main__":
    catch_up_at_size()
    with timed("jump with the largest update, and go round and round"):
        jump_at_size()
    with timed("refuse large updates in little memory"):
        refuse_large_updates(300, 2048, "500M")
        refuse_large_updates(2500, 240, "500M")
        refuse_large_updates(4000, 9, "200M")
    with timed("serve the others while one caller hoards connections"):
        for hog, unfinished in [("ns0", ""), ("ns0", "OPEN"), ("registry", ""), ("registry", "UPDATE 0 1\n")]:
            share_connections(hog, unfinished)
