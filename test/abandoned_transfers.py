#!/usr/bin/env python3
"""Checks that a transfer which is opened and left can't stop the registry publishing."""
import time

from support.client import UNSAVED, Caller, Transfer
from support.memory import once_there_is_room
from support.records import record_of
from support.server import new_folder, running_server
from support.timing import timed, wait_for

HOLD = ["--hold-bytes", "8388608"]


def small_server(data, flags):
    return running_server(data, ["--keep-bytes", "1048576", *flags], STET_MEMORY="128M")


def abandon_a_transfer(registry):
    registry.publish(set(), [f"+ name{n} {record_of(400, 0)}" for n in range(1000)])
    return Transfer(Caller("ns0"))


def replace_all(turn):
    return [f"{sign} name{n} {record_of(400, turn + i)}" for n in range(1000) for i, sign in enumerate("-+")]


def is_gone(transfer):
    return Caller("ns0").ask(f"PAGE {transfer.id} .") == ["ERR", "gone"]


def keep_publishing():
    with small_server(new_folder(), HOLD):
        registry = Caller("registry")
        transfer = abandon_a_transfer(registry)
        for turn in range(400):
            next_turn = time.monotonic() + 0.1
            reply = registry.update(replace_all(turn))
            assert reply[0] == "OK", (turn, reply)
            time.sleep(max(0, next_turn - time.monotonic()))
        assert is_gone(transfer)


def recover_by_a_restart():
    data = new_folder()
    with small_server(data, []):
        registry = Caller("registry")
        transfer = abandon_a_transfer(registry)
        turn = 0
        while (reply := registry.update(replace_all(turn)))[0] == "OK":
            turn += 1
        assert reply == UNSAVED, reply

    with small_server(data, HOLD):
        registry = Caller("registry")
        started = time.monotonic()
        wait_for(lambda: is_gone(transfer), 10)
        reply = once_there_is_room(lambda: registry.update(replace_all(turn)), started + 10 - time.monotonic())
        assert reply[0] == "OK", reply


if __name__ == "__main__":
    with timed("publish 400 updates past an abandoned transfer"):
        keep_publishing()
    with timed("free a full memory with --hold-bytes"):
        recover_by_a_restart()
