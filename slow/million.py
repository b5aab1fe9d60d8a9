#!/usr/bin/env python3
"""Releases a million names with two records each, and then changes them all. README.md has the results.

Run it as: PROGRAM=tmp/main PORT=5353 slow/million.py
"""
import concurrent.futures
import pathlib
import sys
import tempfile
import time

sys.path.insert(0, str(pathlib.Path(__file__).parent.parent / "test"))
from support.client import Caller, Transfer, checksum, full_copy
from support.records import export
from support.server import running_server
from support.timing import timed


def longest_wait(release, serials):
    """Keeps opening transfers and fetching a page, until the release has its reply."""
    secondary, longest = Caller("ns1"), 0
    while concurrent.futures.wait([release], timeout=0.05).not_done:
        started = time.monotonic()
        transfer = Transfer(secondary)
        transfer.step(secondary)
        assert transfer.serial in serials and secondary.ask(f"CLOSE {transfer.id}") == ["OK"]
        longest = max(longest, time.monotonic() - started)
    return longest


def peak_memory(server):
    status = pathlib.Path(f"/proc/{server.pid}/status").read_text()
    return int(status.split("VmHWM:")[1].split()[0]) // 1024


with tempfile.TemporaryDirectory() as data, concurrent.futures.ThreadPoolExecutor() as pool:
    with running_server(data, first_serial=0, STET_MEMORY="512M") as server:
        registry = Caller("registry")
        assert registry.ask("UPDATE 0 0") == ["OK", "1"]
        for serial, (what, host) in enumerate([("new", "host"), ("changed", "move"), ("the same", "move")], 1):
            records = export(f"{host}.net", 1_000_000)
            with timed("send the parts"):
                draft = registry.send_draft(records)
            request = f"RELEASE {draft} {serial} {checksum(records)}"
            with timed(f"release a million names, all {what}"):
                release = pool.submit(registry.ask, request)
                wait = longest_wait(release, [str(serial), str(serial + 1)])
            assert release.result() == ["OK", str(serial + 1)]
            print(f"{wait:6.2f} s  a secondary's longest wait, with memory at most {peak_memory(server)} MB")
        assert full_copy() == ("4", set(records))
