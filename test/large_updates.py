#!/usr/bin/env python3
"""Checks that the built server refuses an update that's too large to save, and takes one that fits."""
from support.client import MAX_EDITS, Caller
from support.records import delegations, longest_name, longest_record, record_of
from support.server import new_folder, running_server
from support.timing import timed


def refuse_at_the_limit():
    zone = set()
    with running_server(new_folder()) as server:
        registry = Caller("registry")
        registry.publish(zone, delegations("+", range(100_000)))
        registry.publish(zone, [f"+ {longest_name(n)} {longest_record(0)}" for n in range(MAX_EDITS)])

        with timed("refuse an update that's too large to save"):
            registry.publish(zone, [f"+ big{n} {longest_record(i)}" for n in range(70) for i in range(255)])
            status = registry.ask("STATUS")
            lines = [f"+ big{n} 1 NS x" for n in range(70)]
            assert registry.ask(f"UPDATE {status[1]} {len(lines)}", *lines) == ["ERR", "large"]
            assert registry.ask("STATUS")[:4] == status[:4]

        with timed("publish as much as fits, and refuse what only the store finds too large"):
            registry.publish(zone, lines[:63])
            # Their records come to just under 64 MiB, but not with their names.
            lines = [f"- big{n} 1 NS x" for n in range(23)]
            lines += [f"+ {longest_name(n)} 2 NS x" for n in range(1, MAX_EDITS - 23)]
            status = registry.ask("STATUS")
            assert registry.ask(f"UPDATE {status[1]} {len(lines)}", *lines) == ["ERR", "large"]

        server.terminate()
        assert server.wait(30) == 0


def refuse_large_updates(name_count, record_size, memory):
    """However much an update touches, and whatever it does there, there's memory enough to refuse it."""
    def edit(sign, name, record):
        return f"{sign} big{name} {record_of(record_size, record)}"

    # The zone takes under half of this memory, as the store asks.
    with running_server(new_folder(), STET_MEMORY=memory):
        registry = Caller("registry")
        registry.publish(set(), [edit("+", n, i) for n in range(name_count) for i in range(255)])
        status = registry.ask("STATUS")
        for steps in [[("+", 255)], [("-", 0)], [("-", 0), ("+", 0)]]:
            lines = [edit(sign, n, i) for n in range(name_count) for sign, i in steps]
            assert registry.ask(f"UPDATE {status[1]} {len(lines)}", *lines) == ["ERR", "large"]
            assert registry.ask(f"UPDATE 1000000 {len(lines)}", *lines) == ["ERR", "stale", status[1]]
            assert registry.ask(f"UPDATE {status[1]} {len(lines)} {status[1]}", *lines) == ["ERR", "behind"]
        assert registry.ask("STATUS")[:4] == status[:4]


if __name__ == "__main__":
    refuse_at_the_limit()
    with timed("refuse large updates in little memory"):
        refuse_large_updates(300, 2048, "500M")
        refuse_large_updates(2500, 240, "500M")
        refuse_large_updates(4000, 9, "200M")
