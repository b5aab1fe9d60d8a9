#!/usr/bin/env python3
"""Runs the built server at a registry's size, and has secondaries catch up. Set NAMES for a larger zone."""
import concurrent.futures
import os

from support.client import MAX_EDITS, Caller, Transfer, checksum
from support.records import delegations, longest_name, longest_record
from support.server import SECONDARIES, new_folder, running_server
from support.timing import timed

NAMES = int(os.environ.get("NAMES", 100_000))


def catch_up_at_size():
    data, zone = new_folder(), set()
    with running_server(data):
        registry, ns0 = Caller("registry"), Caller("ns0")
        with timed(f"publish {NAMES} names"):
            registry.publish(zone, delegations("+", range(NAMES)))
        first_zone = set(zone)
        full = Transfer(ns0, 1_000_000)  # This zone has never had that serial.
        assert full.kind == "FULL" and full.step(ns0)

        with timed("publish 30,000 changes to names, of which 20,000 cancel out"):
            brief = range(NAMES, NAMES + 10_000)
            registry.publish(zone, delegations("+", brief) + delegations("-", range(10_000)))
            registry.publish(zone, delegations("-", brief))

    # That server was killed, with the full copy still open.
    with running_server(data) as server:
        registry, ns0 = Caller("registry"), Caller("ns0")
        with timed("resume the full copy"):
            assert full.finish(ns0) == first_zone
        assert full.checksum == checksum(first_zone)

        def catch_up(name):
            caller = Caller(name)
            transfer = Transfer(caller, f"{full.serial} {full.checksum}", first_zone)
            return transfer.kind == "DIFF" and transfer.finish(caller) == zone

        with timed(f"send a difference to {len(SECONDARIES)} secondaries at once"):
            with concurrent.futures.ThreadPoolExecutor(len(SECONDARIES)) as pool:
                assert all(pool.map(catch_up, SECONDARIES))

        serial, earlier_zone = ns0.ask("STATUS")[1], set(zone)
        with timed("publish the largest update, and the largest name"):
            registry.publish(zone, [f"+ {longest_name(n)} {longest_record(0)}" for n in range(MAX_EDITS)])
            registry.publish(zone, [f"+ {longest_name(0)} {longest_record(n)}" for n in range(1, 256)])
        with timed("send those"):
            largest = Transfer(ns0, serial, earlier_zone)  # It's measured in over twenty pages.
            assert largest.kind == "DIFF" and largest.finish(ns0) == zone
            assert largest.checksum == checksum(zone)

        server.terminate()
        assert server.wait(30) == 0


if __name__ == "__main__":
    catch_up_at_size()
