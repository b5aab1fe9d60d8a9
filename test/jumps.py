#!/usr/bin/env python3
"""Has the built server's serial jump thousands of times, and come round again."""
from support.client import MAX_EDITS, Caller, Transfer, checksum, offer
from support.records import BANK, CAFE, SHOP, longest_name, longest_record
from support.server import new_folder, running_server
from support.timing import timed, wait_for_trimming

FLAGS = ["--keep-serials", "50"]
CHECKSUM = "c564c69cfccadfe5"


def jump_through(registry, base, serials):
    for serial in serials:
        assert registry.ask(f"UPDATE {base} 0 {serial}") == ["OK", str(serial)]
        base = serial


def check_the_newest_two():
    secondary = Caller("ns0")
    reply = secondary.ask("OPEN 1800636060")
    assert reply == ["CURRENT", "1800636060", CHECKSUM], reply
    assert offer(secondary, 1800636000) == ("DIFF", "36")


def follow_a_clock():
    """Takes serials from a clock for 10,500 updates, sets one too high, and takes it back."""
    data = new_folder()
    with running_server(data, FLAGS, first_serial=0):
        registry = Caller("registry")
        assert registry.ask("UPDATE 0 2 1800000000", f"+ {BANK}", f"+ {SHOP}") == ["OK", "1800000000"]
        jump_through(registry, 1800000000, range(1800000060, 1800630001, 60))
        jump_through(registry, 1800630000, [1900000000, 4047483647, *range(1800630060, 1800636001, 60)])
        assert registry.ask("UPDATE 1800636000 1 1800636060", f"+ {CAFE}") == ["OK", "1800636060"]
        wait_for_trimming(registry, "1800633060")
        check_the_newest_two()

    with running_server(data, FLAGS):
        check_the_newest_two()

        # This serial really has been used before.
        registry, secondary = Caller("registry"), Caller("ns0")
        jump_through(registry, 1800636060, [3948119707, 1800630000])
        assert offer(secondary, 1800630000) == ("FULL", "108")
        assert registry.ask("UPDATE 1800630000 0") == ["OK", "1800630001"]
        assert secondary.ask("OPEN 1800630001") == ["CURRENT", "1800630001", CHECKSUM]


def jump_at_size():
    """The largest update takes the longest jump, and then the serial goes round a thousand times."""
    with running_server(new_folder(), first_serial=0):
        registry, ns0 = Caller("registry"), Caller("ns0")
        zone = {f"{longest_name(n)} {longest_record(0)}" for n in range(MAX_EDITS)}
        first = serial = 2**31 - 1
        assert registry.ask(f"UPDATE 0 {MAX_EDITS} {first}", *(f"+ {record}" for record in zone)) == ["OK", str(first)]
        for turn in range(4000):
            base, serial = serial, (serial + 2**30) % 2**32
            assert registry.ask(f"UPDATE {base} 1 {serial}", f"+ n{turn} 1 NS x") == ["OK", str(serial)]

        assert serial == first and Transfer(ns0, first, zone).kind == "FULL"
        transfer = Transfer(ns0, f"{first} {checksum(zone)}", zone)
        assert transfer.kind == "DIFF" and transfer.finish(ns0) == zone | {f"n{n} 1 NS x" for n in range(4000)}


if __name__ == "__main__":
    with timed("take serials from a clock"):
        follow_a_clock()
    with timed("jump with the largest update, and go round and round"):
        jump_at_size()
