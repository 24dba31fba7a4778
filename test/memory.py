#!/usr/bin/env python3
"""Fills the built program's memory with records, and checks that a bank can still be frozen."""
import itertools
import os

from support.registry import Client, Server, bank, first_pass

os.environ["STET_MEMORY"] = "64M"
STORAGE_FULL = (507, {"error": "storage_full"})
label = "🦆" * 200

with Server():
    regulator = Client("reg-0")
    regulator.create("/banks", bank("first"))
    regulator.create("/banks/1/surveys", first_pass("pass"))

    def add_large_bank(n):
        fields = bank(f"b{n}", milestones=[{"name": label, "percent": 5}] * 20)
        return writers[n % 5].post("/banks", fields)

    def fail_frozen_bank(n):
        return regulator.post(f"/banks/{2 + n % 50}/surveys", dict(ref=f"v{n}", result="fail"))

    def fill_with(write):
        refusal = next(reply for reply in map(write, itertools.count()) if reply[0] != 201)
        assert refusal == STORAGE_FULL, refusal

    for bank_id in range(2, 52):
        regulator.create("/banks", bank(f"frozen{bank_id}"))
        regulator.create(f"/banks/{bank_id}/surveys", dict(ref=f"fail{bank_id}", result="fail"))

    writers = [Client(f"reg-{n}") for n in range(1, 6)]
    fill_with(add_large_bank)
    fill_with(fail_frozen_bank)

    for bank_id in [1, *range(52, 150)]:
        regulator.create(f"/banks/{bank_id}/surveys", dict(ref=f"freeze{bank_id}", result="fail"))
        assert regulator.call("GET", f"/banks/{bank_id}")[1]["status"] == "frozen"
