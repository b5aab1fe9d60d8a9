#!/usr/bin/env python3
"""Opens a folder that was written by the last build from before chosen serials.

It has bank.example from serial 1 and shop.example from serial 2, ns0's transfer from 1 to 2, and a
draft with bank.example and cafe.example. The transfer and the draft were given a century.
"""
import pathlib
import shutil
import types

from support.client import Caller, Transfer
from support.server import running_server

TRANSFER = types.SimpleNamespace(id="066476764248f051243a865d4b951b55", serial="2")
DRAFT = "066476764248f1ce3550450ddcf457bf"
SHOP, CAFE = (f"{name}.example 3600 NS ns1.host.net" for name in ("shop", "cafe"))

shutil.unpack_archive(pathlib.Path(__file__).parent / "folders/before_chosen_serials.tar.gz")

with running_server(DATA_THERE="1"):
    registry, secondary = Caller("registry"), Caller("ns0")
    assert registry.ask("STATUS") == "OK 2 a839c7bddda099e5 108 0 1".split()
    assert registry.ask("UPDATE 2 0 2027010700") == ["OK", "2027010700"]
    assert secondary.page(TRANSFER, ".") == ([f"+ {SHOP}"], True)
    offer = Transfer(secondary, 1, set())
    assert (offer.kind, offer.serial, offer.bytes_left) == ("DIFF", "2027010700", 36)
    assert registry.ask(f"RELEASE {DRAFT} 2027010700 d8d00de8d74caaf5 2027010800") == ["OK", "2027010800"]

with running_server(DATA_THERE="1"):
    secondary = Caller("ns0")
    assert secondary.page(TRANSFER, ".") == ([f"+ {SHOP}"], True)
    offer = Transfer(secondary, 2, {SHOP})
    assert (offer.kind, offer.serial, offer.finish(secondary)) == ("DIFF", "2027010800", {CAFE})
