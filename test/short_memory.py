#!/usr/bin/env python3
"""Runs the built server until its memory is full."""
import concurrent.futures
import random
import tempfile

from support.client import MAX_EDITS, UNSAVED, Caller, Transfer
from support.memory import fill_the_zone
from support.records import longest_name, record_of
from support.server import running_server
from support.timing import timed


def draw_update(rng, prefix, full_names):
    """Its memory may go on its own lines, on the records that it touches, or on many small rows."""
    count = rng.choice([MAX_EDITS, round(MAX_EDITS ** rng.random())])
    match rng.choice(["long lines", "short lines", "fill names", "touch names"]):
        case "long lines":
            return [f"+ {longest_name(prefix * MAX_EDITS + n)} {record_of(2048, 0)}" for n in range(count)]
        case "short lines":
            return [f"+ n{prefix}-{n} 1 NS x" for n in range(count)]
        case "fill names":
            return [f"+ full{prefix}-{n // 200} {record_of(2000, n)}" for n in range(min(count, 2000))]
        case "touch names":
            return [f"+ {name} {prefix} NS x" for name in sorted(full_names)[:count]]


def publish_at_random(seed, is_alone):
    """Returns the lines of the updates that were confirmed, and of those that may have been saved."""
    rng, registry = random.Random(seed), Caller("registry")
    saved, unsure, full_names, refusals = set(), set(), set(), 0
    for turn in range(50):
        lines = draw_update(rng, seed * 100 + turn, full_names)
        status = registry.ask("STATUS")
        reply = registry.ask(f"UPDATE {status[1]} {len(lines)}", *lines)
        if reply[0] == "OK":
            saved.update(line[2:] for line in lines)
            full_names.update(line.split()[1] for line in lines if line.startswith("+ full"))
        elif reply == ["ERR", "unconfirmed"]:
            unsure.update(line[2:] for line in lines)
        elif is_alone:
            assert reply == UNSAVED, reply
            assert registry.ask("STATUS")[:4] == status[:4]
        else:
            assert reply == UNSAVED or reply[:2] == ["ERR", "stale"], reply
        refusals += reply == UNSAVED
    assert refusals
    return saved, unsure


def open_from_every_serial(first_serial):
    """Whatever has filled the memory, each caller is offered a transfer, as one with no serial is."""
    registry, secondary = Caller("registry"), Caller("ns0")
    fill_the_zone(registry)
    _, newest, checksum, size = registry.ask("STATUS")[:4]
    for age in range(1, (int(newest) - int(first_serial)) % 2**32 + 1):
        reply = secondary.ask(f"OPEN {(int(newest) - age) % 2**32}")
        assert reply[0] in ("DIFF", "FULL") and reply[2:4] == [newest, checksum], reply
        assert reply[4] == size if reply[0] == "FULL" else int(reply[4]) <= int(size)
    assert secondary.ask(f"OPEN {newest}") == ["CURRENT", newest, checksum]


def answer_every_request(memory, publisher_count):
    """Wherever memory runs out, each update and OPEN gets a true answer, and its connection goes on."""
    data = tempfile.mkdtemp(dir=".")
    with running_server(data, STET_MEMORY=memory), concurrent.futures.ThreadPoolExecutor() as pool:
        first_serial = Caller("registry").update([])[1]
        runs = [pool.submit(publish_at_random, seed, publisher_count == 1) for seed in range(publisher_count)]
        secondary = Caller("ns0")
        while concurrent.futures.wait(runs, timeout=0.2).not_done:
            reply = secondary.ask(f"OPEN {first_serial}")
            assert reply[0] in ("CURRENT", "DIFF", "FULL") or reply in (UNSAVED, ["ERR", "unconfirmed"]), reply
        saved, unsure = (set().union(*sets) for sets in zip(*(run.result() for run in runs)))

    with running_server(data):
        secondary = Caller("ns0")
        assert saved and Transfer(secondary, 1 << 31, set()).finish(secondary) - unsure == saved

    with running_server(data, STET_MEMORY=memory):
        open_from_every_serial(first_serial)


for memory, publisher_count in [("40M", 1), ("64M", 3)]:
    with timed(f"answer {publisher_count} publishing at random in {memory}"):
        answer_every_request(memory, publisher_count)
