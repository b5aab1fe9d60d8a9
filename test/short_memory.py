#!/usr/bin/env python3
"""Checks the built server's answers to updates and to OPEN once the zone has filled its memory."""
import concurrent.futures
import itertools
import random

from support.client import MAX_EDITS, UNCONFIRMED, UNSAVED, Caller, Transfer
from support.records import longest_name, record_of
from support.server import new_folder, running_server
from support.timing import timed


def draw_update(rng, prefix, full_names):
    """Its memory may go on its own lines, on the records that it touches, or on many small rows."""
    count = rng.choice([MAX_EDITS, round(MAX_EDITS ** rng.random())])
    match rng.choice(["long lines", "short lines", "fill names", "touch names"]):
        case "long lines":
            return [f"+ {longest_name(prefix * MAX_EDITS + n)} {record_of(2048, 0)}" for n in range(count)]
        case "short lines":
            return [f"+ n{prefix}-{n} 1 NS x" for n in range(count)]
        case "fill names":
            return [f"+ full{prefix}-{n // 200} {record_of(2000, n)}" for n in range(min(count, 2000))]
        case "touch names":
            return [f"+ {name} {prefix} NS x" for name in sorted(full_names)[:count]]


def publish_at_random(seed, is_alone):
    """Returns the lines of the updates that were confirmed, and of those that may have been saved."""
    rng, registry = random.Random(seed), Caller("registry")
    saved, unsure, full_names, refusals = set(), set(), set(), 0
    for turn in range(50):
        lines = draw_update(rng, seed * 100 + turn, full_names)
        status = registry.ask("STATUS")
        reply = registry.ask(f"UPDATE {status[1]} {len(lines)}", *lines)
        if reply[0] == "OK":
            saved.update(line[2:] for line in lines)
            full_names.update(line.split()[1] for line in lines if line.startswith("+ full"))
        elif reply == UNCONFIRMED:
            unsure.update(line[2:] for line in lines)
        elif is_alone:
            assert reply == UNSAVED, reply
            assert registry.ask("STATUS")[:4] == status[:4]
        else:
            assert reply == UNSAVED or reply[:2] == ["ERR", "stale"], reply
        refusals += reply == UNSAVED
    assert refusals
    return saved, unsure


def fill_the_zone(registry):
    count, numbers = 1000, itertools.count()
    while count:
        if registry.update([f"+ last{next(numbers)} {record_of(400, 0)}" for _ in range(count)])[0] != "OK":
            count //= 2


def open_from_every_serial(first_serial):
    """Whatever has filled the memory, each caller is offered a transfer, as one with no serial is."""
    registry, secondary = Caller("registry"), Caller("ns0")
    fill_the_zone(registry)
    _, newest, checksum, size = registry.ask("STATUS")[:4]
    for age in range(1, (int(newest) - int(first_serial)) % 2**32 + 1):
        reply = secondary.ask(f"OPEN {(int(newest) - age) % 2**32}")
        assert reply[0] in ("DIFF", "FULL") and reply[2:4] == [newest, checksum], reply
        assert reply[4] == size if reply[0] == "FULL" else int(reply[4]) <= int(size)
    assert secondary.ask(f"OPEN {newest}") == ["CURRENT", newest, checksum]


def answer_every_request(memory, publisher_count):
    """Wherever memory runs out, each update and OPEN gets a true answer, and its connection goes on."""
    data = new_folder()
    with running_server(data, STET_MEMORY=memory), concurrent.futures.ThreadPoolExecutor() as pool:
        first_serial = Caller("registry").update([])[1]
        runs = [pool.submit(publish_at_random, seed, publisher_count == 1) for seed in range(publisher_count)]
        secondary = Caller("ns0")
        while concurrent.futures.wait(runs, timeout=0.2).not_done:
            reply = secondary.ask(f"OPEN {first_serial}")
            assert reply[0] in ("CURRENT", "DIFF", "FULL") or reply in (UNSAVED, UNCONFIRMED), reply
        saved, unsure = (set().union(*sets) for sets in zip(*(run.result() for run in runs)))

    with running_server(data):
        secondary = Caller("ns0")
        assert saved and Transfer(secondary).finish(secondary) - unsure == saved

    with running_server(data, STET_MEMORY=memory):
        open_from_every_serial(first_serial)


def refuse_and_split():
    with running_server(new_folder(), STET_MEMORY="128M"):
        registry = Caller("registry")
        for n in range(60):
            registry.publish(set(), [f"+ name{n} {record_of(2000, i)}" for i in range(255)])
        status = registry.ask("STATUS")
        lines = [f"+ name{n} {record_of(2000, 255)}" for n in range(60)]
        reply = registry.update(lines)
        if reply == UNSAVED:
            assert registry.ask("STATUS") == status
            reply = registry.update(lines[:20])
        assert reply == ["OK", str(int(status[1]) + 1)], reply


def fall_back_to_a_full_copy():
    """A name is measured whole, so the largest takes more than a full 40M can spare."""
    with running_server(new_folder(), first_serial=0, STET_MEMORY="40M"):
        registry, secondary = Caller("registry"), Caller("ns0")
        lines = [f"+ {name} {record_of(2048, i)}" for name in ["big", "kept", "also-kept"] for i in range(256)]
        assert registry.update(lines) == ["OK", "1"]
        lines = [f"{sign} big {record_of(2048, i + first)}" for sign, first in [("-", 0), ("+", 256)] for i in range(256)]
        assert registry.update(lines) == ["OK", "2"]
        assert secondary.ask("OPEN 1")[0] == "DIFF"
        fill_the_zone(registry)
        assert [secondary.ask(f"OPEN {serial}")[0] for serial in (1, 2)] == ["FULL", "DIFF"]


if __name__ == "__main__":
    with timed("send the full copy when a difference can't be measured"):
        fall_back_to_a_full_copy()
    with timed("refuse an update that doesn't fit, and take a third of it"):
        refuse_and_split()
    for memory, publisher_count in [("40M", 1), ("64M", 3)]:
        with timed(f"answer {publisher_count} publishing at random in {memory}"):
            answer_every_request(memory, publisher_count)
