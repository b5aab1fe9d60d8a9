#!/usr/bin/env python3
"""Checks that a draft leaves the built server room for updates and differences."""
import tempfile

from full_drafts import fill_a_draft, long_record, within_ten_seconds
from registry import Caller, Transfer, running_server, timed


def additions(start, count):
    return [f"+ n{n}.example 3600 NS ns1.host.net" for n in range(start, start + count)]


def publish_the_zone(registry):
    for start in range(0, 160_000, 10_000):
        assert registry.update(additions(start, 10_000))[0] == "OK"


def check_the_room(first_new, difference_size):
    """The difference from serial 10 can be fetched, and then 25,000 more names can be published."""
    registry, secondary = Caller("registry"), Caller("ns0")
    transfer = Transfer(secondary, 10, set())
    assert (transfer.kind, transfer.bytes_left) == ("DIFF", difference_size)
    assert transfer.finish(secondary) == {line[2:] for line in additions(100_000, first_new - 100_000)}
    for start in range(first_new, first_new + 25_000, 1000):
        reply = registry.update(additions(start, 1000))
        assert reply[0] == "OK", reply


def publish_past_a_full_draft(memory):
    data = tempfile.mkdtemp(dir=".")
    with running_server(data, first_serial=0, STET_MEMORY=memory):
        registry = Caller("registry")
        publish_the_zone(registry)
        draft, records, _ = fill_a_draft(registry, long_record)
        check_the_room(160_000, 2_340_000)

    with running_server(data, STET_MEMORY=memory):
        check_the_room(185_000, 3_315_000)
        assert Caller("registry").send_part(draft, len(records), []) == ["OK", str(len(records))]


def open_past_an_overfull_draft():
    """An earlier build let a draft fill 256M. With more memory, this one takes as large a draft."""
    data = tempfile.mkdtemp(dir=".")
    with running_server(data, first_serial=0, STET_MEMORY="330M"):
        registry = Caller("registry")
        publish_the_zone(registry)
        draft, _, _ = fill_a_draft(registry, long_record)

    with running_server(data, STET_MEMORY="256M"):
        registry, secondary = Caller("registry"), Caller("ns0")
        for _ in range(5):
            reply = secondary.ask("OPEN 10")
            assert (reply[0], reply[-1]) in [("DIFF", "2340000"), ("FULL", "6128890")], reply
        zone = [line[2:] for line in additions(0, 160_000)]
        assert Transfer(secondary, 10, zone[:100_000]).finish(secondary) == set(zone)
        assert registry.ask(f"DROP {draft}") == ["OK"]
        assert within_ten_seconds(lambda: registry.update(additions(160_000, 1))) == ["OK", "17"]


if __name__ == "__main__":
    for memory in ["256M", "128M"]:
        with timed(f"publish past a draft that's full in {memory}"):
            publish_past_a_full_draft(memory)
    with timed("open transfers past a draft that has filled the memory"):
        open_past_an_overfull_draft()
