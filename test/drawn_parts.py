#!/usr/bin/env python3
"""Checks that parts of any shape leave the built server room for updates and differences."""
import itertools
import random
import tempfile

from draft_room import check_the_room, publish_the_zone
from full_drafts import UNSAVED
from registry import MAX_EDITS, Caller, longest_name, record_of, running_server, timed


def draw_records(rng, numbers, count):
    """Their memory may go on names, on records, on many small rows or on a few large ones."""
    name_of = rng.choice([longest_name, lambda n: f"d{n}", lambda n: f"d{n // 256}.full"])
    size = rng.choice([16, 1100, 2048, rng.randint(16, 2048)])
    return [f"{name_of(n)} {record_of(size, n)}" for n in itertools.islice(numbers, count)]


def press_with_parts(rng, draft, numbers):
    """Sends ever smaller parts, until not even one line is taken."""
    registry, count = Caller("registry"), MAX_EDITS
    total = int(registry.ask(f"PART {draft} {2**40} 0")[2])
    while count:
        reply = registry.send_part(draft, total, draw_records(rng, numbers, count))
        if reply == UNSAVED:
            count //= 2
        else:
            total += count
            assert reply == ["OK", str(total)], reply


def stall_with_parts(rng, draft, numbers):
    """Returns connections that have each sent all but the last line of a part."""
    callers = []
    for turn in range(40):
        records = draw_records(rng, numbers, round(MAX_EDITS * 0.9**turn))
        callers.append(Caller("registry"))
        lines = [f"PART {draft} 0 {len(records)}", *(f"+ {record}" for record in records[1:])]
        print(*lines, sep="\n", file=callers[-1].stream, flush=True)
    return callers


def publish_past_any_parts(seed):
    """There's room whatever the parts hold, whether they're saved or still arriving."""
    rng, numbers, data = random.Random(seed), itertools.count(), tempfile.mkdtemp(dir=".")
    with running_server(data, first_serial=0, STET_MEMORY="128M"):
        registry = Caller("registry")
        publish_the_zone(registry)
        draft = registry.ask("BEGIN")[1]
        press_with_parts(rng, draft, numbers)
        stalled = stall_with_parts(rng, draft, numbers)
        check_the_room(160_000, 2_340_000)
        for caller in stalled:
            caller.stream.close()

    with running_server(data, STET_MEMORY="128M"):
        press_with_parts(rng, draft, numbers)
        check_the_room(185_000, 3_315_000)


for seed in range(3):
    with timed(f"publish past parts that are drawn from seed {seed}"):
        publish_past_any_parts(seed)
