"""Uses up the server's memory, and waits for it to be freed."""
from support.client import UNSAVED
from support.records import additions
from support.timing import wait_for


def publish_the_zone(registry):
    """Publishes 160,000 names as 16 updates."""
    for start in range(0, 160_000, 10_000):
        assert registry.update(additions(start, 10_000))[0] == "OK"


def fill_a_draft(registry, record):
    """Returns the draft's id, its records and those of the part that didn't fit."""
    draft, records = registry.ask("BEGIN")[1], []
    while True:
        part = [record(len(records) + n) for n in range(1000)]
        reply = registry.send_part(draft, len(records), part)
        if reply == UNSAVED:
            return draft, records, part
        records += part
        assert reply == ["OK", str(len(records))], reply


def once_there_is_room(request, seconds=10):
    """Repeats a request while memory is being freed, and returns its first reply that isn't ERR unsaved."""
    def attempt():
        reply = request()
        assert reply, "the connection has closed"
        return reply != UNSAVED and reply

    return wait_for(attempt, seconds)
