#!/usr/bin/env python3
"""Fills the built program's memory with permits, one at a time, and at once freezes a bank."""
import itertools
import os

from support.registry import Client, Server, bank, first_pass, permit

os.environ["STET_MEMORY"] = "32M"

with Server():
    regulator = Client("reg-0")
    for n in range(1, 101):
        regulator.create("/banks", bank(f"b{n}"))
        regulator.create(f"/banks/{n}/surveys", first_pass(f"v{n}"))

    registrars = itertools.cycle([Client(f"reg-{n}") for n in range(1, 6)])
    replies = (next(registrars).post("/permits", permit(f"{n:064}")) for n in itertools.count())
    refusal = next(reply for reply in replies if reply[0] != 201)
    assert refusal == (507, {"error": "storage_full"}), refusal

    regulator.create("/banks/1/surveys", dict(ref="freeze", result="fail", note="n" * 2000))
    assert regulator.call("GET", "/banks/1")[1]["status"] == "frozen"
