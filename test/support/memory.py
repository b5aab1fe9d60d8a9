"""Ways to use up the server's memory."""
import time

from support.client import UNSAVED
from support.records import additions


def publish_the_zone(registry):
    for start in range(0, 160_000, 10_000):
        assert registry.update(additions(start, 10_000))[0] == "OK"


def fill_a_draft(registry, record):
    """Returns the draft's id, its records and those of the part that didn't fit."""
    draft, records = registry.ask("BEGIN")[1], []
    while True:
        part = [record(len(records) + n) for n in range(1000)]
        reply = registry.send_part(draft, len(records), part)
        if reply == UNSAVED:
            return draft, records, part
        records += part
        assert reply == ["OK", str(len(records))], reply


def within_ten_seconds(request):
    """Returns the first reply that isn't ERR unsaved."""
    deadline = time.monotonic() + 10
    while (reply := request()) == UNSAVED:
        assert time.monotonic() < deadline
        time.sleep(0.2)
    return reply
