#!/usr/bin/env python3
"""Fills the built server's memory with drafts and releases."""
import time

from support.client import UNSAVED, Caller, checksum, full_copy
from support.memory import fill_a_draft, once_there_is_room
from support.records import SHOP, long_record, longest_name
from support.server import new_folder, running_server
from support.timing import timed


def end_a_full_draft(memory, record, ending):
    with running_server(new_folder(), first_serial=0, STET_MEMORY=memory):
        registry = Caller("registry")
        assert registry.ask("UPDATE 0 1", f"+ {SHOP}") == ["OK", "1"]
        status = registry.ask("STATUS")
        draft, records, refused = fill_a_draft(registry, record)
        assert registry.ask("STATUS") == status
        assert registry.ask(f"RELEASE {draft} 1 {checksum(records)}") == UNSAVED
        assert registry.ask(ending.format(draft))[0] == "OK"
        assert once_there_is_room(lambda: registry.update([f"+ {line}" for line in refused])) == ["OK", "2"]


def run_out_midway(memory, record):
    """There's room for the zone and the draft, but not for the history between them."""
    data, flags = new_folder(), ["--keep-bytes", "0"]
    with running_server(data, flags, STET_MEMORY=memory):
        registry = Caller("registry")
        draft, records, _ = fill_a_draft(registry, record)
        assert registry.ask(f"DROP {draft}") == ["OK"]
        before = records[: len(records) * 9 // 20]  # A full draft is 60% of memory, so this is 27%.
        for start in range(0, len(before), 1000):
            lines = [f"+ {line}" for line in before[start : start + 1000]]
            assert once_there_is_room(lambda: registry.update(lines))[0] == "OK"

        after = [line.replace(" 1 TXT ", " 2 TXT ") for line in before]
        draft = registry.ask("BEGIN")[1]
        for start in range(0, len(after), 1000):
            assert once_there_is_room(lambda: registry.send_part(draft, start, after[start : start + 1000]))[0] == "OK"
        serial = registry.ask("STATUS")[1]
        request = f"RELEASE {draft} {serial} {checksum(after)}"
        started = time.monotonic()
        assert registry.ask(request) == UNSAVED
        seconds = time.monotonic() - started
        assert full_copy() == (serial, set(before))

        # The second try is killed about when memory is fullest.
        print(request, file=registry.stream, flush=True)
        time.sleep(seconds / 2)

    with running_server(data, flags, STET_MEMORY=memory):
        registry = Caller("registry")
        assert registry.ask("STATUS")[1:3] == [serial, checksum(before)]
        assert registry.ask(request) == UNSAVED
        status, serial = once_there_is_room(lambda: registry.ask(f"UPDATE {serial} 1", f"+ {SHOP}"))
        assert status == "OK" and full_copy() == (serial, {SHOP, *before})

    with running_server(data, flags):
        status, serial = Caller("registry").ask(f"RELEASE {draft} {serial} {checksum(after)}")
        assert status == "OK" and full_copy() == (serial, set(after))


def long_name(n):
    return f"{longest_name(n)} 1 TXT x"


if __name__ == "__main__":
    with timed("end a draft that fills the memory"):
        end_a_full_draft("128M", long_record, "DROP {}")
        end_a_full_draft("40M", long_name, "BEGIN")
    with timed("run out of memory midway through a release"):
        run_out_midway("128M", long_record)
        run_out_midway("40M", long_name)
