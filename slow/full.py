#!/usr/bin/env python3
"""Fills the built program with 100,000 permits and 1,000,000 sales, and restarts it.

It takes some minutes. Run it with the program's path in PROGRAM and a free port in PORT.
"""
import os
import sys
import tempfile
import time

sys.path.insert(0, os.path.join(os.path.dirname(os.path.abspath(__file__)), "..", "test"))
from support.registry import (
    REGULATORS, SPONSORS, Client, Server, bank, create_many, first_pass, permit,
)

LIMIT_REACHED = (409, {"error": "limit_reached"})
started = time.monotonic()


def report(what):
    global started
    print(f"{what}: {time.monotonic() - started:.1f} s", flush=True)
    started = time.monotonic()


def sale(bank_id, n):
    return dict(ref=f"s{n}", bank=bank_id, permit=1 + n % 100_000, units=1)


os.environ["PROGRAM"] = os.path.abspath(os.environ["PROGRAM"])
with tempfile.TemporaryDirectory() as folder:
    os.chdir(folder)
    with Server():
        for name in REGULATORS[:5]:
            create_many(name, "/permits", 20_000, lambda n: permit(f"p{n}"))
            assert Client(name).post("/permits", permit("more")) == LIMIT_REACHED
        regulator = Client(REGULATORS[5])
        assert regulator.post("/permits", permit("more")) == LIMIT_REACHED
        report("100,000 permits")

        for bank_id, sponsor in enumerate(SPONSORS[:11], 1):
            regulator.create("/banks", bank(f"b{bank_id}", sponsor))
            regulator.create(f"/banks/{bank_id}/surveys", first_pass(f"v{bank_id}"))
        for bank_id, sponsor in enumerate(SPONSORS[:10], 1):
            create_many(sponsor, "/sales", 100_000, lambda n: sale(bank_id, n))
            assert Client(sponsor).post("/sales", sale(bank_id, 100_000)) == LIMIT_REACHED
        report("1,000,000 sales")

    with Server():
        report("restart")
        assert Client(SPONSORS[10]).post("/sales", sale(11, 0)) == LIMIT_REACHED
        assert Client(SPONSORS[0]).post("/sales", sale(1, 0))[0] == 200
        assert sum(1 for _ in Client("holder").list_all("/sales")) == 1_000_000
        assert sum(1 for _ in Client(SPONSORS[9]).list_all("/sales")) == 100_000
        assert [p["covered"] for p in Client(SPONSORS[19]).list_all("/permits")] == [10] * 100_000
        report("reading them all")
