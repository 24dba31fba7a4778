#!/usr/bin/env python3
"""Kills the built program while many connections are trading, and checks what survived (P4, P5)."""
import itertools
import time
from concurrent.futures import ThreadPoolExecutor

from support.registry import SPONSORS, Client, Server, bank, first_pass, permit

acknowledged = []  # each sale's fields, and the record that came back
reserved = {}  # each reservation's latest record, by id


def sell_until_killed(prefix):
    try:
        sponsor = Client(SPONSORS[0])
        for n in itertools.count():
            fields = dict(ref=f"{prefix}-{n}", bank=1, permit=1, units=1 + n % 7)
            acknowledged.append((fields, sponsor.create("/sales", fields)))
    except ConnectionError:
        pass


def deal_until_killed(prefix):
    """Reserves 5 units, sells 1 to 5 of them, and sometimes cancels the rest."""
    try:
        sponsor, holder = Client(SPONSORS[0]), Client("holder")
        for n in itertools.count():
            fields = dict(ref=f"{prefix}-r{n}", bank=1, permit=1, units=5)
            record = sponsor.create("/reservations", fields)
            reserved[record["id"]] = record
            fields |= dict(ref=f"{prefix}-s{n}", units=1 + n % 5, reservation=record["id"])
            acknowledged.append((fields, sponsor.create("/sales", fields)))
            if n % 5 < 2:
                path = f"/reservations/{record['id']}/cancel"
                reserved[record["id"]] = holder.create(path, dict(ref=f"{prefix}-c{n}"))
    except ConnectionError:
        pass


def check_reservations(regulator, sales):
    reservations = list(regulator.list_all("/reservations"))
    assert [record["id"] for record in reservations] == list(range(1, len(reservations) + 1))
    held = sum(r["units"] - r["sold"] for r in reservations if r["status"] == "open")
    assert regulator.call("GET", "/banks/1")[1]["reserved"] == held
    assert regulator.call("GET", "/permits/1")[1]["reserved"] == held
    sold = {sale["reservation"]: sale["units"] for sale in sales if "reservation" in sale}
    assert {record["id"]: record["sold"] for record in reservations if record["sold"]} == sold
    for record in reserved.values():
        now = reservations[record["id"] - 1]
        may_have_moved = {"status", "sold"} if record["status"] == "open" else set()
        assert all(now[name] == record[name] for name in record.keys() - may_have_moved)


def check_books():
    regulator, sponsor = Client("reg-0"), Client(SPONSORS[0])
    sales = list(regulator.list_all("/sales"))
    assert [sale["id"] for sale in sales] == list(range(1, len(sales) + 1))
    units = sum(sale["units"] for sale in sales)
    assert regulator.call("GET", "/banks/1")[1]["sold"] == units
    assert regulator.call("GET", "/permits/1")[1]["covered"] == units
    for _, record in acknowledged:
        assert sales[record["id"] - 1] == record
    for fields, record in acknowledged[-100:]:
        assert sponsor.post("/sales", fields) == (200, record)
    check_reservations(regulator, sales)


with Server():
    regulator = Client("reg-0")
    regulator.create("/banks", bank("bank"))
    regulator.create("/permits", permit("permit"))
    regulator.create("/banks/1/surveys", first_pass("survey"))

for run in range(4):
    with ThreadPoolExecutor(12) as pool, Server() as server:
        check_books()
        goal = len(acknowledged) + 300
        sellers = [pool.submit(sell_until_killed, f"run{run}-{n}") for n in range(8)]
        sellers += [pool.submit(deal_until_killed, f"run{run}-{n}") for n in range(4)]
        while len(acknowledged) < goal and not any(seller.done() for seller in sellers):
            time.sleep(0.01)
        server.kill()
        for seller in sellers:
            seller.result()
        assert len(acknowledged) >= goal

with Server():
    check_books()
