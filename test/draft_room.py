#!/usr/bin/env python3
"""Checks that a draft, and parts of any shape, leave the built server room for updates and differences."""
import itertools
import random

from support.client import MAX_EDITS, UNCONFIRMED, UNSAVED, Caller, Transfer
from support.memory import fill_a_draft, once_there_is_room, publish_the_zone
from support.records import additions, long_record, longest_name, record_of
from support.server import new_folder, running_server
from support.timing import timed


def check_the_room(first_new, difference_size):
    """The difference from serial 10 can be fetched, and then 25,000 more names can be published."""
    registry, secondary = Caller("registry"), Caller("ns0")
    transfer = Transfer(secondary, 10)
    assert (transfer.kind, transfer.bytes_left) == ("DIFF", difference_size)
    assert transfer.finish(secondary) == {line[2:] for line in additions(100_000, first_new - 100_000)}
    for start in range(first_new, first_new + 25_000, 1000):
        reply = registry.update(additions(start, 1000))
        assert reply[0] == "OK", reply


def publish_past_a_full_draft(memory):
    data = new_folder()
    with running_server(data, first_serial=0, STET_MEMORY=memory):
        registry = Caller("registry")
        publish_the_zone(registry)
        draft, records, _ = fill_a_draft(registry, long_record)
        check_the_room(160_000, 2_340_000)

    with running_server(data, STET_MEMORY=memory):
        check_the_room(185_000, 3_315_000)
        assert Caller("registry").send_part(draft, len(records), []) == ["OK", str(len(records))]


def open_past_an_overfull_draft():
    """An older build let a draft fill 256M. With more memory, this one takes as large a draft."""
    data = new_folder()
    with running_server(data, first_serial=0, STET_MEMORY="330M"):
        registry = Caller("registry")
        publish_the_zone(registry)
        draft, _, _ = fill_a_draft(registry, long_record)

    with running_server(data, STET_MEMORY="256M"):
        registry, secondary = Caller("registry"), Caller("ns0")
        for _ in range(5):
            reply = secondary.ask("OPEN 10")
            assert (reply[0], reply[-1]) in [("DIFF", "2340000"), ("FULL", "6128890")], reply
        zone = [line[2:] for line in additions(0, 160_000)]
        assert Transfer(secondary, 10, zone[:100_000]).finish(secondary) == set(zone)
        assert registry.ask(f"DROP {draft}") == ["OK"]
        assert once_there_is_room(lambda: registry.update(additions(160_000, 1))) == ["OK", "17"]


def draw_records(rng, numbers, count):
    """Their memory may go on names, on records, on many small rows or on a few large ones."""
    name_of = rng.choice([longest_name, lambda n: f"d{n}", lambda n: f"d{n // 256}.full"])
    size = rng.choice([16, 1100, 2048, rng.randint(16, 2048)])
    return [f"{name_of(n)} {record_of(size, n)}" for n in itertools.islice(numbers, count)]


def total_of(registry, draft):
    reply = registry.send_part(draft, 2**40, [])
    assert reply[:2] == ["ERR", "offset"], reply
    return int(reply[2])


def press_with_parts(rng, draft, numbers):
    """Sends ever smaller parts, until not even one line is taken."""
    registry, count = Caller("registry"), MAX_EDITS
    total = total_of(registry, draft)
    while count:
        records = draw_records(rng, numbers, count)
        reply = registry.send_part(draft, total, records)
        if reply == UNSAVED:
            count //= 2
        elif reply == UNCONFIRMED:
            # The store copies a part several times over, so one of some megabytes can run out of
            # memory while it's being saved. The draft then has all of it or none.
            assert sum(map(len, records)) > 1 << 20
            before, total = total, total_of(registry, draft)
            assert total in (before, before + count), (before, count, total)
            count //= 2
        else:
            total += count
            assert reply == ["OK", str(total)], reply


def stall_with_parts(rng, draft, numbers):
    """Returns connections that have each sent all but the last line of a part."""
    callers = []
    for turn in range(40):
        records = draw_records(rng, numbers, round(MAX_EDITS * 0.9**turn))
        callers.append(Caller("registry"))
        lines = [f"PART {draft} 0 {len(records)}", *(f"+ {record}" for record in records[1:])]
        print(*lines, sep="\n", file=callers[-1].stream, flush=True)
    return callers


def publish_past_any_parts(seed):
    """There's room whatever the parts hold, whether they're saved or still arriving."""
    rng, numbers, data = random.Random(seed), itertools.count(), new_folder()
    with running_server(data, first_serial=0, STET_MEMORY="128M"):
        registry = Caller("registry")
        publish_the_zone(registry)
        draft = registry.ask("BEGIN")[1]
        press_with_parts(rng, draft, numbers)
        stalled = stall_with_parts(rng, draft, numbers)
        check_the_room(160_000, 2_340_000)
        for caller in stalled:
            caller.stream.close()

    with running_server(data, STET_MEMORY="128M"):
        press_with_parts(rng, draft, numbers)
        check_the_room(185_000, 3_315_000)


if __name__ == "__main__":
    for memory in ["256M", "128M"]:
        with timed(f"publish past a draft that's full in {memory}"):
            publish_past_a_full_draft(memory)
    with timed("open transfers past a draft that has filled the memory"):
        open_past_an_overfull_draft()
    for seed in [0, 1, 2, 148]:  # 148 nearly always draws a part that gets ERR unconfirmed.
        with timed(f"publish past parts that are drawn from seed {seed}"):
            publish_past_any_parts(seed)
