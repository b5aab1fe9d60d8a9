#!/usr/bin/env python3
"""Checks that a transfer which is opened and left can't stop the registry publishing."""
import tempfile
import time

from registry import Caller, Transfer, record_of, running_server, timed

HOLD = ["--hold-bytes", "8388608"]


def small_server(data, flags):
    return running_server(data, ["--keep-bytes", "1048576", *flags], STET_MEMORY="128M")


def abandon_a_transfer(registry):
    registry.publish(set(), [f"+ name{n} {record_of(400, 0)}" for n in range(1000)])
    return Transfer(Caller("ns0"), 1 << 31, set())


def replace_all(turn):
    return [f"{sign} name{n} {record_of(400, turn + i)}" for n in range(1000) for i, sign in enumerate("-+")]


def is_gone(transfer):
    return Caller("ns0").ask(f"PAGE {transfer.id} .") == ["ERR", "gone"]


def keep_publishing():
    with small_server(tempfile.mkdtemp(dir="."), HOLD):
        registry = Caller("registry")
        transfer = abandon_a_transfer(registry)
        for turn in range(400):
            next_turn = time.monotonic() + 0.1
            reply = registry.update(replace_all(turn))
            assert reply[0] == "OK", (turn, reply)
            time.sleep(max(0, next_turn - time.monotonic()))
        assert is_gone(transfer)


if __name__ == "__main__":
    with timed("publish 400 updates past an abandoned transfer"):
        keep_publishing()
