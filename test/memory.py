#!/usr/bin/env python3
"""Fills the built program's memory with every kind of write, and then freezes banks."""
import itertools
import os

from support.registry import SPONSORS, Client, Server, bank, create_many, first_pass, permit

os.environ["STET_MEMORY"] = "64M"
STORAGE_FULL = (507, {"error": "storage_full"})
LARGE_SCHEDULE = [{"name": "🦆" * 200, "percent": 5}] * 20

# The ids of banks that are there before memory fills.
FROZEN, ACTIVE = range(1, 1001), range(1001, 2001)
refs = (f"r{n}" for n in itertools.count())


def survey(bank_id, result, note="", **fields):
    fields |= dict(ref=next(refs), result=result, note=note)
    return regulator.post(f"/banks/{bank_id}/surveys", fields)


def fill_with(replies):
    """Makes writes until one is refused, which has to be for lack of room."""
    refusal = next((reply for reply in replies if reply[0] != 201), "none was refused")
    assert refusal == STORAGE_FULL, refusal


with Server():
    regulator, sponsor = Client("reg-0"), Client(SPONSORS[0])
    registrars = itertools.cycle([Client(f"reg-{n}") for n in range(1, 6)])
    create_many("reg-0", "/banks", 2000, lambda n: bank(f"b{n}"))
    regulator.create("/permits", permit("permit"))
    regulator.create(f"/banks/{ACTIVE[0]}/surveys", first_pass("pass"))
    assert all(survey(bank_id, "fail")[0] == 201 for bank_id in FROZEN)

    sale = dict(bank=ACTIVE[0], permit=1, units=1)
    note = "n" * 900
    fill_with(next(registrars).post("/banks", bank(ref, milestones=LARGE_SCHEDULE)) for ref in refs)
    fill_with(next(registrars).post("/banks", bank(ref)) for ref in refs)
    fill_with(next(registrars).post("/permits", permit(ref)) for ref in refs)
    fill_with(sponsor.post("/sales", sale | dict(ref=ref)) for ref in refs)
    fill_with(survey(bank_id, "fail") for bank_id in itertools.cycle(FROZEN))
    fill_with(survey(bank_id, "clear", note) for bank_id in FROZEN)
    fill_with(survey(bank_id, "pass", note, milestone=1) for bank_id in ACTIVE[1:])

    for bank_id in ACTIVE[:100]:
        reply = survey(bank_id, "fail")
        assert reply[0] == 201, reply
        assert regulator.call("GET", f"/banks/{bank_id}")[1]["status"] == "frozen"

    reply = survey(ACTIVE[100], "fail", "n" * 1500)
    assert reply[0] == 201, reply
