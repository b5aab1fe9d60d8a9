"""A publisher and a whole secondary, written from the protocol in README.md alone."""
import hashlib
import socket

from support.server import PORT, token

MAX_EDITS = 10_000
UNSAVED = ["ERR", "unsaved"]
UNCONFIRMED = ["ERR", "unconfirmed"]


class Busy(Exception):
    pass


class Caller:
    def __init__(self, name):
        self.stream = socket.create_connection(("127.0.0.1", PORT), timeout=120).makefile("rw", newline="\n")
        role = "publisher" if name == "registry" else "secondary"
        reply = self.ask(f"AUTH {role} {token(name)}")
        if reply == ["ERR", "busy"]:
            raise Busy(name)
        assert reply == ["OK"], reply

    def ask(self, *lines):
        self.stream.write("\n".join(lines) + "\n")
        self.stream.flush()
        return self.stream.readline().split()

    def update(self, lines):
        return self.ask(f"UPDATE {self.ask('STATUS')[1]} {len(lines)}", *lines)

    def publish(self, zone, lines):
        serial = self.ask("STATUS")[1]
        for start in range(0, len(lines), MAX_EDITS):
            batch = lines[start : start + MAX_EDITS]
            reply = self.ask(f"UPDATE {serial} {len(batch)}", *batch)
            serial = str((int(serial) + 1) % 2**32)
            assert reply == ["OK", serial], reply
        apply(zone, lines)

    def send_part(self, draft, offset, records):
        return self.ask(f"PART {draft} {offset} {len(records)}", *(f"+ {record}" for record in records))

    def send_draft(self, records, part_size=MAX_EDITS):
        """Returns the draft's id."""
        draft = self.ask("BEGIN")[1]
        for offset in range(0, len(records), part_size):
            part = records[offset : offset + part_size]
            reply = self.send_part(draft, offset, part)
            assert reply == ["OK", str(offset + len(part))], reply
        return draft

    def page(self, transfer, after):
        """Returns the page's lines, and whether it's the last."""
        heading = self.ask(f"PAGE {transfer.id} {after}")
        assert heading[:4] == ["PAGE", transfer.id, transfer.serial, after], heading
        lines = [self.stream.readline() for _ in range(int(heading[4]))]
        digest = hashlib.sha256((" ".join(heading) + "\n" + "".join(lines)).encode())
        assert self.stream.readline() == f"CHECK {digest.hexdigest()}\n"
        return [line[:-1] for line in lines], heading[5] == "last"


class Transfer:
    """Catches up from a serial, which a checksum may follow, and its records. With no serial, it gets them all."""

    def __init__(self, caller, serial=None, zone=()):
        request = "OPEN" if serial is None else f"OPEN {serial}"
        self.kind, self.id, self.serial, self.checksum, size = caller.ask(request)
        self.zone = set(zone) if self.kind == "DIFF" else set()
        self.bytes_left = int(size)
        self.after = "."

    def step(self, caller):
        lines, is_last = caller.page(self, self.after)
        apply(self.zone, lines)
        self.bytes_left -= sum(len(line) + 1 for line in lines)
        if lines:
            self.after = lines[-1].split()[1]
        return not is_last

    def finish(self, caller):
        while self.step(caller):
            pass
        assert self.bytes_left == 0
        assert caller.ask(f"CLOSE {self.id}") == ["OK"]
        return self.zone


def apply(zone, lines):
    for line in lines:
        assert line[0] == ("-" if line[2:] in zone else "+"), line
        zone ^= {line[2:]}


def checksum(zone):
    total = sum(int.from_bytes(hashlib.sha256(record.encode()).digest()[:8], "big") for record in zone)
    return f"{total % 2**64:016x}"


def full_copy():
    secondary = Caller("ns0")
    transfer = Transfer(secondary)
    return transfer.serial, transfer.finish(secondary)


def offer(secondary, serial):
    """Returns the first and last words of the reply to OPEN, and closes any transfer that it opened."""
    reply = secondary.ask(f"OPEN {serial}")
    assert reply[0] == "CURRENT" or secondary.ask(f"CLOSE {reply[1]}") == ["OK"], reply
    return reply[0], reply[-1]
