#!/usr/bin/env python3
"""Opens the folders in folders/, which were written by the last build from before chosen serials."""
import pathlib
import shutil
import types

from support.client import Caller, Transfer, offer
from support.records import CAFE, SHOP
from support.server import new_folder, running_server
from support.timing import wait_for_trimming

TRANSFER = types.SimpleNamespace(id="066476764248f051243a865d4b951b55", serial="2")
DRAFT = "066476764248f1ce3550450ddcf457bf"
CHECKSUM = "64c7b38472e6ce57"


def unpack(name):
    """Returns the path of a new copy of that folder."""
    parent = new_folder()
    shutil.unpack_archive(pathlib.Path(__file__).parent / f"folders/{name}.tar.gz", parent)
    return f"{parent}/data"


def resume_a_transfer_and_a_draft():
    """The folder has bank.example from serial 1 and shop.example from serial 2, ns0's transfer from 1 to 2,
    and a draft with bank.example and cafe.example. The transfer and the draft were given a century.
    """
    data = unpack("before_chosen_serials")
    with running_server(data, DATA_THERE="1"):
        registry, secondary = Caller("registry"), Caller("ns0")
        assert registry.ask("STATUS") == "OK 2 a839c7bddda099e5 108 0 1".split()
        assert registry.ask("UPDATE 2 0 2027010700") == ["OK", "2027010700"]
        assert secondary.page(TRANSFER, ".") == ([f"+ {SHOP}"], True)
        transfer = Transfer(secondary, 1)
        assert (transfer.kind, transfer.serial, transfer.bytes_left) == ("DIFF", "2027010700", 36)
        assert registry.ask(f"RELEASE {DRAFT} 2027010700 d8d00de8d74caaf5 2027010800") == ["OK", "2027010800"]

    with running_server(data, DATA_THERE="1"):
        secondary = Caller("ns0")
        assert secondary.page(TRANSFER, ".") == ([f"+ {SHOP}"], True)
        transfer = Transfer(secondary, 2, {SHOP})
        assert (transfer.kind, transfer.serial, transfer.finish(secondary)) == ("DIFF", "2027010800", {CAFE})


def check_the_second_serial_1():
    secondary = Caller("ns0")
    assert offer(secondary, 1) == ("FULL", "36")
    assert secondary.ask(f"OPEN 1 {CHECKSUM}") == ["CURRENT", "1", CHECKSUM]


def go_round(flags, oldest_at_last):
    """Serial 1 had bank.example and shop.example, and 2 to 4 have just bank.example. The oldest held is 3."""
    data = unpack("trimmed_before_chosen_serials")
    with running_server(data, flags, DATA_THERE="1"):
        registry, secondary = Caller("registry"), Caller("ns0")
        assert registry.ask("STATUS") == f"OK 4 {CHECKSUM} 36 3 0".split()
        assert offer(secondary, 4) == ("CURRENT", CHECKSUM)
        assert offer(secondary, 3) == ("DIFF", "0")
        assert registry.ask("UPDATE 4 0 2147483650") == ["OK", "2147483650"]
        assert offer(secondary, 2147483650) == ("CURRENT", CHECKSUM)
        assert registry.ask("UPDATE 2147483650 0 4294967295") == ["OK", "4294967295"]
        assert registry.ask("UPDATE 4294967295 0 1") == ["OK", "1"]
        check_the_second_serial_1()
        wait_for_trimming(registry, oldest_at_last)

    with running_server(data, flags, DATA_THERE="1"):
        check_the_second_serial_1()


if __name__ == "__main__":
    resume_a_transfer_and_a_draft()
    go_round([], "3")
    go_round(["--keep-serials", "1"], "4294967295")
