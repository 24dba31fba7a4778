#!/usr/bin/env python3
"""Fills the built program's memory with records, and checks that a bank can still be frozen."""
import os

from support.registry import Client, Server, bank, first_pass

os.environ["STET_MEMORY"] = "64M"
label = "🦆" * 200

with Server():
    regulator = Client("reg-0")
    regulator.create("/banks", bank("first"))
    regulator.create("/banks/1/surveys", first_pass("pass"))

    def add_large_bank(n):
        fields = bank(f"b{n}", milestones=[{"name": label, "percent": 5}] * 20)
        return writers[n % 5].post("/banks", fields)

    writers = [Client(f"reg-{n}") for n in range(1, 6)]
    refusal = next(reply for reply in map(add_large_bank, range(9999)) if reply[0] != 201)
    assert refusal == (507, {"error": "storage_full"}), refusal

    regulator.create("/banks/1/surveys", dict(ref="freeze", result="fail"))
    assert regulator.call("GET", "/banks/1")[1]["status"] == "frozen"
