#!/usr/bin/env python3
"""Takes the serial round in a folder that was trimmed by the last build from before chosen serials.

Serial 1 had bank.example and shop.example, and 2 to 4 have just bank.example. The oldest held is 3.
"""
import pathlib
import shutil
import tempfile
import time

from support.client import Caller
from support.server import running_server

CHECKSUM = "64c7b38472e6ce57"


def offer(secondary, serial):
    reply = secondary.ask(f"OPEN {serial}")
    assert reply[0] == "CURRENT" or secondary.ask(f"CLOSE {reply[1]}") == ["OK"], reply
    return reply[0], reply[-1]


def check_the_second_serial_1():
    secondary = Caller("ns0")
    assert offer(secondary, 1) == ("FULL", "36")
    assert secondary.ask(f"OPEN 1 {CHECKSUM}") == ["CURRENT", "1", CHECKSUM]


def go_round(flags, oldest_at_last):
    folder = tempfile.mkdtemp(dir=".")
    shutil.unpack_archive(pathlib.Path(__file__).parent / "folders/trimmed_before_chosen_serials.tar.gz", folder)
    with running_server(f"{folder}/data", flags, DATA_THERE="1"):
        registry, secondary = Caller("registry"), Caller("ns0")
        assert registry.ask("STATUS") == f"OK 4 {CHECKSUM} 36 3 0".split()
        assert offer(secondary, 4) == ("CURRENT", CHECKSUM)
        assert offer(secondary, 3) == ("DIFF", "0")
        assert registry.ask("UPDATE 4 0 2147483650") == ["OK", "2147483650"]
        assert offer(secondary, 2147483650) == ("CURRENT", CHECKSUM)
        assert registry.ask("UPDATE 2147483650 0 4294967295") == ["OK", "4294967295"]
        assert registry.ask("UPDATE 4294967295 0 1") == ["OK", "1"]
        check_the_second_serial_1()

        deadline = time.monotonic() + 30
        while registry.ask("STATUS")[4] != oldest_at_last:
            assert time.monotonic() < deadline
            time.sleep(0.2)

    with running_server(f"{folder}/data", flags, DATA_THERE="1"):
        check_the_second_serial_1()


go_round([], "3")
go_round(["--keep-serials", "1"], "4294967295")
