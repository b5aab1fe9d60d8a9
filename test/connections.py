#!/usr/bin/env python3
"""Checks that neither one caller nor all of the secondaries can take the built server's connections."""
import concurrent.futures
import contextlib
import random
import socket
import threading
import time

from support.client import Busy, Caller
from support.memory import fill_a_draft, publish_the_zone
from support.records import SHOP, additions, long_record
from support.server import PORT, SECONDARIES, new_folder, running_server, token
from support.timing import timed, wait_for


def try_sign_in(name):
    """Returns None for ERR busy."""
    with contextlib.suppress(Busy):
        return Caller(name)


def crowd_in(names, each):
    """Returns the name and the connection of each that got OK. Some did, and the others got ERR busy."""
    callers = [(name, caller) for name in names * each if (caller := try_sign_in(name))]
    assert 0 < len(callers) < len(names) * each
    return callers


def eight_publishers():
    with concurrent.futures.ThreadPoolExecutor(8) as pool:
        return list(pool.map(Caller, ["registry"] * 8))


def publish_past_idle_secondaries():
    with running_server(new_folder(), first_serial=0, STET_MEMORY="128M"):
        crowd = crowd_in(SECONDARIES[:5], 64)
        time.sleep(3)
        publishers = eight_publishers()
        assert publishers[0].ask("UPDATE 0 1", f"+ {SHOP}") == ["OK", "1"]
        assert all(caller.ask("OPEN 1")[0] == "CURRENT" for _, caller in crowd)

        name, caller = crowd[0]
        caller.stream.close()
        wait_for(lambda: try_sign_in(name), 5)


def publish_with_few_open_files():
    flags = ["--connections-per-caller", "1000"]
    with running_server(new_folder(), flags, first_serial=0, max_open_files=256):
        crowd = crowd_in(["ns0"], 256)
        publishers = eight_publishers()
        assert publishers[0].ask("UPDATE 0 0") == ["OK", "1"]
        assert len(crowd) + len(publishers) <= 256 * 2 / 3


def sign_in_beside_latecomers():
    """The secondaries that are about to be turned away have connected, but not yet said who they are."""
    with running_server(new_folder(), STET_MEMORY="128M"):
        crowd = crowd_in(SECONDARIES[:5], 64)
        callers = [("secondary", "ns5")] * 80 + [("publisher", "registry")] * 8
        sockets = [socket.create_connection(("127.0.0.1", PORT), timeout=120) for _ in callers]
        for (role, name), connection in reversed(list(zip(callers, sockets))):
            connection.sendall(f"AUTH {role} {token(name)}\n".encode())
            assert connection.recv(99) == (b"OK\n" if role == "publisher" else b"ERR busy\n"), role
        assert all(caller.ask("STATUS")[0] == "OK" for _, caller in crowd)


def keep_knocking(name, is_over):
    """Tries to sign in again and again, and goes on sending whatever the reply is."""
    while not is_over.wait(0.1):
        with contextlib.suppress(OSError), socket.create_connection(("127.0.0.1", PORT)) as knock:
            knock.sendall(f"AUTH secondary {token(name)}\n".encode())
            while not is_over.wait(0.1):
                knock.sendall(b"STATUS\n")


def publish_past_any_crowd(seed, memory):
    """There's room whoever holds the connections and whatever they do, even beside a full draft."""
    rng, is_over = random.Random(seed), threading.Event()
    flags = ["--connections-per-caller", str(rng.choice([20, 64, 1000]))]
    with running_server(new_folder(), flags, first_serial=0, STET_MEMORY=memory):
        registry = Caller("registry")
        publish_the_zone(registry)
        fill_a_draft(registry, long_record)
        registry.stream.close()

        transfers = {name: Caller(name).ask("OPEN")[1] for name in SECONDARIES}
        crowd = crowd_in(SECONDARIES, 20)
        for name, caller in crowd:
            caller.stream.write(rng.choice(["", "OPEN", "OPEN 15\n", f"PAGE {transfers[name]} .\n" * 20]))
            caller.stream.flush()

        with concurrent.futures.ThreadPoolExecutor(len(SECONDARIES)) as pool:
            try:
                for name in SECONDARIES:
                    pool.submit(keep_knocking, name, is_over)
                time.sleep(3)
                for turn, publisher in enumerate(eight_publishers()):
                    assert publisher.update(additions(160_000 + 1000 * turn, 1000)) == ["OK", str(17 + turn)]
            finally:
                is_over.set()


def share_connections(hog, unfinished):
    """Whoever takes all the connections that it can, and whatever it leaves unsent, others are served."""
    # This much memory has room for about 500 connections.
    with running_server(new_folder(), STET_MEMORY="256M"):
        hogged = crowd_in([hog], 900)
        for _, caller in hogged:
            caller.stream.write(unfinished)
            caller.stream.flush()
        others = [Caller(name) for name in ["registry", *SECONDARIES] if name != hog]
        assert all(caller.ask("STATUS")[0] == "OK" for caller in others)


if __name__ == "__main__":
    with timed("publish past idle secondaries"):
        publish_past_idle_secondaries()
    with timed("publish past secondaries when open files are the limit"):
        publish_with_few_open_files()
    with timed("sign in beside secondaries that have yet to"):
        sign_in_beside_latecomers()
    for seed, memory in enumerate(["64M", "128M"]):
        with timed(f"publish past a crowd in {memory}"):
            publish_past_any_crowd(seed, memory)
    with timed("serve the others while one caller hoards connections"):
        for hog, unfinished in [("ns0", ""), ("ns0", "OPEN"), ("registry", ""), ("registry", "UPDATE 0 1\n")]:
            share_connections(hog, unfinished)
