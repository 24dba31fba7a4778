#!/usr/bin/env python3
"""Fills the least memory that the program accepts with every kind of write, and then freezes banks."""
import itertools

from support.registry import (
    LARGE_SCHEDULE, LEAST_MEMORY, SPONSORS, Client, Server, bank, create_many, fill_with,
    first_pass, permit,
)

# The ids of banks. The large ones are the first of those that fill the memory.
FROZEN, ACTIVE, LARGE = range(1, 1001), range(1001, 2001), range(2001, 2101)
refs = (f"r{n}" for n in itertools.count())


def survey(bank_id, result, note="", **fields):
    fields |= dict(ref=next(refs), result=result, note=note)
    return regulator.post(f"/banks/{bank_id}/surveys", fields)


def freeze_with_notes_of_all_sizes(bank_ids):
    notes = [char * size for size in [0, 250, 500, 1000, 2000] for char in "n\x01🦆"]
    for bank_id, note in zip(bank_ids, itertools.cycle(notes)):
        status, record = survey(bank_id, "fail", note)
        assert (status, record.get("note")) == (201, note), (status, len(note.encode()))
        assert regulator.call("GET", f"/banks/{bank_id}")[1]["status"] == "frozen"


with Server(LEAST_MEMORY):
    regulator, sponsor = Client("reg-0"), Client(SPONSORS[0])
    registrars = itertools.cycle([Client(f"reg-{n}") for n in range(1, 6)])
    create_many("reg-0", "/banks", 2000, lambda n: bank(f"b{n}"))
    regulator.create("/permits", permit("permit"))
    regulator.create(f"/banks/{ACTIVE[0]}/surveys", first_pass("pass"))
    assert all(survey(bank_id, "fail")[0] == 201 for bank_id in FROZEN)

    sale = dict(bank=ACTIVE[0], permit=1, units=1)
    sponsor.create("/reservations", sale | dict(ref="large", units=10**6))
    create_many(SPONSORS[0], "/reservations", 1000, lambda n: sale | dict(ref=f"small{n}"))
    note = "n" * 900
    fill_with(next(registrars).post("/banks", bank(ref, milestones=LARGE_SCHEDULE)) for ref in refs)
    fill_with(next(registrars).post("/banks", bank(ref)) for ref in refs)
    fill_with(next(registrars).post("/permits", permit(ref)) for ref in refs)
    fill_with(regulator.post("/permits/1/sellers", dict(ref=ref, sellers=SPONSORS)) for ref in refs)
    fill_with(sponsor.post("/sales", sale | dict(ref=ref)) for ref in refs)
    fill_with(sponsor.post("/reservations", sale | dict(ref=ref)) for ref in refs)
    fill_with(sponsor.post("/sales", sale | dict(ref=ref, reservation=1)) for ref in refs)
    fill_with(sponsor.post(f"/reservations/{n}/cancel", dict(ref=next(refs))) for n in range(1, 1002))
    fill_with(survey(bank_id, "fail") for bank_id in itertools.cycle(FROZEN))
    fill_with(survey(bank_id, "clear", note) for bank_id in FROZEN)
    fill_with(survey(bank_id, "pass", note, milestone=1) for bank_id in ACTIVE[1:])

    freeze_with_notes_of_all_sizes([*ACTIVE[:50], *LARGE[:50]])

with Server(LEAST_MEMORY):
    regulator = Client("reg-0")
    freeze_with_notes_of_all_sizes([*ACTIVE[50:75], *LARGE[50:75]])
