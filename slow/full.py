#!/usr/bin/env python3
"""Fills the built program with all the permits, sales and reservations it allows, and restarts it.

It takes some minutes. Run it with the program's path in PROGRAM and a free port in PORT.
"""
import os
import sys
import tempfile
import time

sys.path.insert(0, os.path.join(os.path.dirname(os.path.abspath(__file__)), "..", "test"))
from support.registry import (
    HAS_RESERVATION, LIMIT_REACHED, REGULATORS, SPONSORS, Client, Server, bank, create_many,
    first_pass, permit,
)

started = time.monotonic()


def report(what):
    global started
    print(f"{what}: {time.monotonic() - started:.1f} s", flush=True)
    started = time.monotonic()


def sale(bank_id, n):
    return dict(ref=f"s{n}", bank=bank_id, permit=1 + n % 100_000, units=1)


def reservation(bank_id, n):
    return sale(bank_id, n) | dict(ref=f"r{n}", units=2)


os.environ["PROGRAM"] = os.path.abspath(os.environ["PROGRAM"])
with tempfile.TemporaryDirectory() as folder:
    os.chdir(folder)
    with Server():
        for name in REGULATORS[:5]:
            create_many(name, "/permits", 20_000, lambda n: permit(f"p{n}"))
            assert Client(name).post("/permits", permit("more")) == LIMIT_REACHED
        regulator = Client(REGULATORS[5])
        assert regulator.post("/permits", permit("more")) == LIMIT_REACHED
        report("100,000 permits")

        for bank_id, sponsor in enumerate(SPONSORS[:12], 1):
            regulator.create("/banks", bank(f"b{bank_id}", sponsor))
            regulator.create(f"/banks/{bank_id}/surveys", first_pass(f"v{bank_id}"))
        create_many(SPONSORS[10], "/sales", 100_000, lambda n: sale(11, n))
        assert Client(SPONSORS[10]).post("/sales", sale(11, 100_000)) == LIMIT_REACHED
        assert Client(SPONSORS[10]).post("/reservations", reservation(11, 0)) == LIMIT_REACHED
        report("100,000 sales")

        for bank_id, sponsor in enumerate(SPONSORS[:10], 1):
            create_many(sponsor, "/reservations", 100_000, lambda n: reservation(bank_id, n))
            one_more = reservation(bank_id, 100_000)
            assert Client(sponsor).post("/reservations", one_more) == LIMIT_REACHED
        report("1,000,000 reservations")

    with Server():
        report("restart")
        holder, sponsor = Client("holder"), Client(SPONSORS[0])
        assert Client(SPONSORS[11]).post("/reservations", reservation(12, 0)) == LIMIT_REACHED
        assert sponsor.post("/reservations", reservation(1, 0))[0] == 200
        assert sum(1 for _ in holder.list_all("/reservations")) == 1_000_000
        assert sum(1 for _ in sponsor.list_all("/reservations")) == 100_000
        assert [p["reserved"] for p in holder.list_all("/permits")] == [20] * 100_000
        report("reading them all")

        for bank_id, sponsor in enumerate(SPONSORS[:9], 1):
            create_many(sponsor, "/sales", 100_000, lambda n: sale(bank_id, n))
            assert Client(sponsor).post("/sales", sale(bank_id, 100_000)) == LIMIT_REACHED
        report("900,000 more sales")

    with Server():
        report("restart")
        holder, sponsor, regulator = Client("holder"), Client(SPONSORS[0]), Client(REGULATORS[5])
        assert Client(SPONSORS[11]).post("/sales", sale(12, 0)) == LIMIT_REACHED
        assert sponsor.post("/sales", sale(1, 0))[0] == 200
        assert sum(1 for _ in holder.list_all("/sales")) == 1_000_000
        assert sum(1 for _ in Client(SPONSORS[10]).list_all("/sales")) == 100_000
        assert [p["covered"] for p in Client(SPONSORS[19]).list_all("/permits")] == [10] * 100_000
        report("reading them all")

        for n in range(1, 100_001, 100):
            path = f"/permits/{n}/sellers"
            assert regulator.post(path, dict(ref=f"a{n}", sellers=SPONSORS[:9])) == HAS_RESERVATION
            regulator.create(path, dict(ref=f"a{n}", sellers=SPONSORS[:10]))
        report("1,000 changes of sellers and as many refusals, one at a time")

        first = holder.call("GET", "/reservations/1")[1]
        from_first = dict(ref="more", bank=1, permit=first["permit"], units=1, reservation=1)
        assert sponsor.post("/sales", from_first) == LIMIT_REACHED
        for n in range(1, 1_000_001, 100):
            holder.create(f"/reservations/{n}/cancel", dict(ref=f"c{n}"))
        assert holder.call("GET", "/banks/1")[1]["reserved"] == 2 * 99_000
        report("10,000 cancellations, one at a time")
