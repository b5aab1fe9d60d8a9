#!/usr/bin/env python3
"""Releases whole zones at a registry's size, and kills the server while it does."""
import concurrent.futures
import contextlib
import shutil
import time

from support.client import Caller, Transfer, checksum, full_copy
from support.records import export, longest_name, longest_record
from support.server import new_folder, running_server
from support.timing import timed

SECOND, THIRD = "4d5283ac7962dfde", "235df12fac098c94"


def server_on(data):
    return running_server(data, ["--keep-bytes", "1048576"], first_serial=0)


def release_two_exports():
    """Returns the second."""
    registry, secondary = Caller("registry"), Caller("ns0")
    records = export("host.net")
    assert registry.ask(f"RELEASE {registry.send_draft(records)} 0 fd7f7cf76613be0a") == ["OK", "1"]
    first = Transfer(secondary, 0)
    assert (first.kind, first.bytes_left) == ("FULL", 7_577_780)
    assert first.finish(secondary) == set(records)

    records[100_007] = "n7.example 3600 NS ns9.host.net"
    assert registry.ask(f"RELEASE {registry.send_draft(records)} 1 {SECOND}") == ["OK", "2"]
    difference = Transfer(secondary, 1, first.zone)
    assert (difference.kind, difference.bytes_left) == ("DIFF", 68)
    assert difference.finish(secondary) == set(records)
    return set(records)


def keep_copying(zones):
    """Checks each copy and each status, until the server is killed."""
    with contextlib.suppress(OSError):
        secondary = Caller("ns1")
        while status := secondary.ask("STATUS"):
            assert status[1:3] in (["2", SECOND], ["3", THIRD]), status
            try:
                transfer = Transfer(secondary)
                copy = transfer.finish(secondary)
            except (AssertionError, ValueError):
                assert not secondary.ask("STATUS")  # Only the kill may cut a copy short.
                return
            assert copy == zones[transfer.serial]


def kill_a_release(data, request, zones, seconds):
    """Returns the release's reply, which is empty if the server was killed first."""
    with concurrent.futures.ThreadPoolExecutor() as pool:
        with server_on(data):
            copying = pool.submit(keep_copying, zones)
            release = pool.submit(Caller("registry").ask, request)
            concurrent.futures.wait([release], timeout=seconds)
        copying.result()
        return [] if release.exception() else release.result()


def release_through_kills():
    ready, third = new_folder(), export("move.net")
    with server_on(ready):
        with timed("release two exports"):
            zones = {"2": release_two_exports(), "3": set(third)}
        draft = Caller("registry").send_draft(third)
    request = f"RELEASE {draft} 2 {THIRD}"

    def copy_of_ready():
        return shutil.copytree(ready, new_folder(), dirs_exist_ok=True)

    with server_on(copy_of_ready()):
        started = time.monotonic()
        assert Caller("registry").ask(request) == ["OK", "3"]
        seconds = time.monotonic() - started

    for share, drops in [(0.2, False), (0.5, True), (0.8, False), (0.9, True), (20, False)]:
        data = copy_of_ready()
        reply = kill_a_release(data, request, zones, share * seconds)
        with server_on(data):
            registry = Caller("registry")
            serial, copy = full_copy()
            assert copy == zones[serial] and reply in ([], ["OK", serial]), reply
            if serial == "2" and drops:
                assert registry.ask(f"DROP {draft}") == ["OK"]
                assert registry.ask("UPDATE 2 0") == ["OK", "3"]
                assert full_copy() == ("3", zones["2"])
            else:
                assert registry.ask(request) == (["OK", "3"] if serial == "2" else ["ERR", "stale", "3"])
                assert full_copy() == ("3", zones["3"])


def release_more_than_a_change_may_write():
    """A part can be too large, as an update can, but a release never is."""
    with server_on(new_folder()):
        registry = Caller("registry")
        records = [f"{longest_name(n)} {longest_record(i)}" for n in range(140) for i in range(255)]
        draft = registry.send_draft(records)
        one_each = [f"{longest_name(n)} 1 NS x" for n in range(140)]
        assert registry.send_part(draft, 0, one_each) == ["ERR", "offset", str(len(records))]
        assert registry.send_part(draft, len(records), one_each) == ["ERR", "large"]
        assert registry.ask(f"RELEASE {draft} 0 {checksum(records)}") == ["OK", "1"]
        assert full_copy() == ("1", set(records))
        assert registry.ask(f"RELEASE {registry.send_draft([])} 1 {checksum([])}") == ["OK", "2"]
        assert full_copy() == ("2", set())


if __name__ == "__main__":
    with timed("release through kills"):
        release_through_kills()
    with timed("release more than a change may write"):
        release_more_than_a_change_may_write()
