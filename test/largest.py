#!/usr/bin/env python3
"""Takes the built program to its limits on banks, surveys and changes of sellers, and reads the
largest pages."""
from support.registry import (
    BAD_JSON, LIMIT_REACHED, REGULATORS, SPONSORS, TOO_LARGE, Client, Server, bank, create_many,
    first_pass, permit,
)

# A control character is the longest in JSON, at six bytes.
label, note = "\x01" * 200, "\x01" * 2000
largest_bank = dict(name=label, milestones=[{"name": label, "percent": 5}] * 20)

with Server():
    first, last = Client(REGULATORS[0]), Client(REGULATORS[5])
    for name in REGULATORS[:5]:
        create_many(name, "/banks", 2000, lambda n: bank(f"b{n}", **largest_bank if n < 250 else {}))
        assert Client(name).post("/banks", bank("more")) == LIMIT_REACHED
    assert last.post("/banks", bank("more")) == LIMIT_REACHED

    surveys = "/banks/1/surveys"
    create_many(REGULATORS[0], surveys, 1999, lambda n: dict(ref=f"v{n}", result="fail", note=note))
    first.create(surveys, dict(ref="clear", result="clear"))
    assert first.post(surveys, first_pass("pass")) == LIMIT_REACHED
    assert first.create(surveys, dict(ref="freeze", result="fail"))["id"] == 2001
    assert first.post(surveys, dict(ref="more", result="fail")) == LIMIT_REACHED

    sellers = "/permits/1/sellers"
    last.create("/permits", permit("permit"))
    create_many(REGULATORS[5], sellers, 99, lambda n: dict(ref=f"a{n}", sellers=SPONSORS[n % 20:]))
    changed = first.create(sellers, dict(ref="reverse", sellers=SPONSORS[::-1]))
    assert changed["sellers"] == SPONSORS[::-1]

with Server():
    reader = Client("holder")
    assert [record["id"] for record in reader.list_all("/banks")] == list(range(1, 10_001))
    assert [record["note"] for record in reader.list_all(surveys)] == [note] * 1999 + ["", ""]
    assert Client(REGULATORS[5]).post("/banks", bank("more")) == LIMIT_REACHED
    assert Client(REGULATORS[5]).post(sellers, dict(ref="more", sellers=SPONSORS)) == LIMIT_REACHED
    assert Client(REGULATORS[5]).post(sellers, dict(ref="a0", sellers=SPONSORS)) == (200, changed)
    assert list(Client(SPONSORS[0]).list_all("/permits")) == [changed]
    regulator = Client(REGULATORS[5])
    for n in range(1, 20):
        regulator.create(sellers, dict(ref=f"strike{n}", sellers=SPONSORS[n:]))
    assert regulator.post(sellers, dict(ref="more", sellers=SPONSORS[:1])) == LIMIT_REACHED
    assert reader.call("POST", "/sales", b" " * 65_536) == BAD_JSON
    assert reader.call("POST", "/sales", b" " * 65_537) == TOO_LARGE
