#!/usr/bin/env python3
"""Runs the built server at a registry's size, against a secondary written from the protocol alone.

PROGRAM is the server and PORT is a free port. Set NAMES for a larger zone.
"""
import concurrent.futures
import contextlib
import hashlib
import os
import socket
import subprocess
import tempfile
import time

PORT = int(os.environ["PORT"])
NAMES = int(os.environ.get("NAMES", 100_000))
MAX_EDITS = 10_000
SECONDARIES = [f"ns{i}" for i in range(20)]


def token(caller):
    return f"{caller}-0123456789abcdef"


@contextlib.contextmanager
def timed(what):
    started = time.monotonic()
    yield
    print(f"{time.monotonic() - started:6.2f} s  {what}", flush=True)


@contextlib.contextmanager
def running_server(data="data", flags=(), first_serial=2**32 - 5, **variables):
    environment = dict(
        os.environ,
        **variables,
        PUBLISHERS=f"registry:{token('registry')}",
        SECONDARIES=",".join(f"{name}:{token(name)}" for name in SECONDARIES),
    )
    flags = ["--listen", f"127.0.0.1:{PORT}", "--data", data, "--first-serial", str(first_serial), *flags]
    server = subprocess.Popen([os.environ["PROGRAM"], *flags], env=environment, stdout=subprocess.PIPE)
    try:
        with timed("start"):
            assert server.stdout.readline().startswith(b"listening")
        yield server
    finally:
        server.kill()
        server.wait()


class Busy(Exception):
    pass


class Caller:
    def __init__(self, name):
        self.stream = socket.create_connection(("127.0.0.1", PORT), timeout=120).makefile("rw", newline="\n")
        role = "publisher" if name == "registry" else "secondary"
        reply = self.ask(f"AUTH {role} {token(name)}")
        if reply == ["ERR", "busy"]:
            raise Busy(name)
        assert reply == ["OK"], reply

    def ask(self, *lines):
        self.stream.write("\n".join(lines) + "\n")
        self.stream.flush()
        return self.stream.readline().split()

    def update(self, lines):
        return self.ask(f"UPDATE {self.ask('STATUS')[1]} {len(lines)}", *lines)

    def publish(self, zone, lines):
        serial = self.ask("STATUS")[1]
        for start in range(0, len(lines), MAX_EDITS):
            batch = lines[start : start + MAX_EDITS]
            reply = self.ask(f"UPDATE {serial} {len(batch)}", *batch)
            serial = str((int(serial) + 1) % 2**32)
            assert reply == ["OK", serial], reply
        apply(zone, lines)

    def send_part(self, draft, offset, records):
        return self.ask(f"PART {draft} {offset} {len(records)}", *(f"+ {record}" for record in records))

    def send_draft(self, records, part_size=MAX_EDITS):
        """Returns the draft's id."""
        draft = self.ask("BEGIN")[1]
        for offset in range(0, len(records), part_size):
            part = records[offset : offset + part_size]
            reply = self.send_part(draft, offset, part)
            assert reply == ["OK", str(offset + len(part))], reply
        return draft

    def page(self, transfer, after):
        """Returns the page's lines, and whether it's the last."""
        heading = self.ask(f"PAGE {transfer.id} {after}")
        assert heading[:4] == ["PAGE", transfer.id, transfer.serial, after], heading
        lines = [self.stream.readline() for _ in range(int(heading[4]))]
        digest = hashlib.sha256((" ".join(heading) + "\n" + "".join(lines)).encode())
        assert self.stream.readline() == f"CHECK {digest.hexdigest()}\n"
        return [line[:-1] for line in lines], heading[5] == "last"


class Transfer:
    def __init__(self, caller, serial, zone):
        self.kind, self.id, self.serial, self.checksum, size = caller.ask(f"OPEN {serial}")
        self.zone = set(zone) if self.kind == "DIFF" else set()
        self.bytes_left = int(size)
        self.after = "."

    def step(self, caller):
        lines, is_last = caller.page(self, self.after)
        apply(self.zone, lines)
        self.bytes_left -= sum(len(line) + 1 for line in lines)
        if lines:
            self.after = lines[-1].split()[1]
        return not is_last

    def finish(self, caller):
        while self.step(caller):
            pass
        assert self.bytes_left == 0
        assert caller.ask(f"CLOSE {self.id}") == ["OK"]
        return self.zone


def apply(zone, lines):
    for line in lines:
        assert line[0] == ("-" if line[2:] in zone else "+"), line
        zone ^= {line[2:]}


def checksum(zone):
    total = sum(int.from_bytes(hashlib.sha256(record.encode()).digest()[:8], "big") for record in zone)
    return f"{total % 2**64:016x}"


def delegations(sign, numbers):
    return [f"{sign} name{n}.example 86400 NS ns{i}.host{n % 977}.net" for n in numbers for i in (1, 2)]


def longest_name(number):
    return ".".join([f"{number:063}", "b" * 63, "c" * 63, "d" * 61])


def record_of(size, number):
    return f"1 TXT {number:0{size - 6}}"


def longest_record(number):
    return record_of(2048, number)


def catch_up_at_size():
    zone = set()
    with running_server():
        registry, ns0 = Caller("registry"), Caller("ns0")
        with timed(f"publish {NAMES} names"):
            registry.publish(zone, delegations("+", range(NAMES)))
        first_zone = set(zone)
        full = Transfer(ns0, 1 << 31, set())
        assert full.kind == "FULL" and full.step(ns0)

        with timed("publish 30,000 changes to names, of which 20,000 cancel out"):
            brief = range(NAMES, NAMES + 10_000)
            registry.publish(zone, delegations("+", brief) + delegations("-", range(10_000)))
            registry.publish(zone, delegations("-", brief))

    # That server was killed, with the full copy still open.
    with running_server() as server:
        registry, ns0 = Caller("registry"), Caller("ns0")
        with timed("resume the full copy"):
            assert full.finish(ns0) == first_zone
        assert full.checksum == checksum(first_zone)

        def catch_up(name):
            caller = Caller(name)
            transfer = Transfer(caller, f"{full.serial} {full.checksum}", first_zone)
            return transfer.kind == "DIFF" and transfer.finish(caller) == zone

        with timed(f"send a difference to {len(SECONDARIES)} secondaries at once"):
            with concurrent.futures.ThreadPoolExecutor(len(SECONDARIES)) as pool:
                assert all(pool.map(catch_up, SECONDARIES))

        serial, earlier_zone = ns0.ask("STATUS")[1], set(zone)
        with timed("publish the largest update, and the largest name"):
            registry.publish(zone, [f"+ {longest_name(n)} {longest_record(0)}" for n in range(MAX_EDITS)])
            registry.publish(zone, [f"+ {longest_name(0)} {longest_record(n)}" for n in range(1, 256)])
        with timed("send those"):
            largest = Transfer(ns0, serial, earlier_zone)  # It's measured in over twenty pages.
            assert largest.kind == "DIFF" and largest.finish(ns0) == zone
            assert largest.checksum == checksum(zone)

        with timed("refuse an update that's too large to save"):
            registry.publish(zone, [f"+ big{n} {longest_record(i)}" for n in range(70) for i in range(255)])
            status = registry.ask("STATUS")
            lines = [f"+ big{n} 1 NS x" for n in range(70)]
            assert registry.ask(f"UPDATE {status[1]} {len(lines)}", *lines) == ["ERR", "large"]
            assert registry.ask("STATUS")[:4] == status[:4]

        with timed("publish as much as fits, and refuse what only the store finds too large"):
            registry.publish(zone, lines[:63])
            # Their records come to just under 64 MiB, but not with their names.
            lines = [f"- big{n} 1 NS x" for n in range(23)]
            lines += [f"+ {longest_name(n)} 2 NS x" for n in range(1, MAX_EDITS - 23)]
            status = registry.ask("STATUS")
            assert registry.ask(f"UPDATE {status[1]} {len(lines)}", *lines) == ["ERR", "large"]

        server.terminate()
        assert server.wait(30) == 0


def jump_at_size():
    """The largest update takes the longest jump, and then the serial goes round a thousand times."""
    with running_server(tempfile.mkdtemp(dir="."), first_serial=0):
        registry, ns0 = Caller("registry"), Caller("ns0")
        zone = {f"{longest_name(n)} {longest_record(0)}" for n in range(MAX_EDITS)}
        first = serial = 2**31 - 1
        assert registry.ask(f"UPDATE 0 {MAX_EDITS} {first}", *(f"+ {record}" for record in zone)) == ["OK", str(first)]
        for turn in range(4000):
            base, serial = serial, (serial + 2**30) % 2**32
            assert registry.ask(f"UPDATE {base} 1 {serial}", f"+ n{turn} 1 NS x") == ["OK", str(serial)]

        assert serial == first and Transfer(ns0, first, zone).kind == "FULL"
        transfer = Transfer(ns0, f"{first} {checksum(zone)}", zone)
        assert transfer.kind == "DIFF" and transfer.finish(ns0) == zone | {f"n{n} 1 NS x" for n in range(4000)}


def connect_until_busy(name):
    callers = []
    with contextlib.suppress(Busy):
        while len(callers) < 900:
            callers.append(Caller(name))
    assert 0 < len(callers) < 900
    return callers


def share_connections(hog, unfinished):
    """Whoever takes all the connections that it can, and whatever it leaves unsent, others are served."""
    # This much memory has room for about 500 connections.
    with running_server(tempfile.mkdtemp(dir="."), STET_MEMORY="256M"):
        hogged = connect_until_busy(hog)
        for caller in hogged:
            caller.stream.write(unfinished)
            caller.stream.flush()
        others = [Caller(name) for name in ["registry", *SECONDARIES] if name != hog]
        assert all(caller.ask("STATUS")[0] == "OK" for caller in others)


def refuse_large_updates(name_count, record_size, memory):
    """However much an update touches, and whatever it does there, there's memory enough to refuse it."""
    def edit(sign, name, record):
        return f"{sign} big{name} {record_of(record_size, record)}"

    # The zone takes under half of this memory, as the store asks.
    with running_server(tempfile.mkdtemp(dir="."), STET_MEMORY=memory):
        registry = Caller("registry")
        registry.publish(set(), [edit("+", n, i) for n in range(name_count) for i in range(255)])
        status = registry.ask("STATUS")
        for steps in [[("+", 255)], [("-", 0)], [("-", 0), ("+", 0)]]:
            lines = [edit(sign, n, i) for n in range(name_count) for sign, i in steps]
            assert registry.ask(f"UPDATE {status[1]} {len(lines)}", *lines) == ["ERR", "large"]
            assert registry.ask(f"UPDATE 1000000 {len(lines)}", *lines) == ["ERR", "stale", status[1]]
            assert registry.ask(f"UPDATE {status[1]} {len(lines)} {status[1]}", *lines) == ["ERR", "behind"]
        assert registry.ask("STATUS")[:4] == status[:4]


if __name__ == "__main__":
    catch_up_at_size()
    with timed("jump with the largest update, and go round and round"):
        jump_at_size()
    with timed("refuse large updates in little memory"):
        refuse_large_updates(300, 2048, "500M")
        refuse_large_updates(2500, 240, "500M")
        refuse_large_updates(4000, 9, "200M")
    with timed("serve the others while one caller hoards connections"):
        for hog, unfinished in [("ns0", ""), ("ns0", "OPEN"), ("registry", ""), ("registry", "UPDATE 0 1\n")]:
            share_connections(hog, unfinished)
