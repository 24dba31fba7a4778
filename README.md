# Mitigation Credit Release Registry

An HTTP service in which regulators release a wetland bank's credits as its milestones pass, and its sponsor sells them to permit holders in the same watershed. A failed survey freezes the unsold credits. SPEC.md has the API, and NOTES.md has the open questions and what was decided where the spec is silent.

## Running it

    stet build
    PORT=8080 DATA=data TOKENS=reg-ida:[REDACTED],ann:ann-0123456789abcdef tmp/main

It listens on 127.0.0.1. In another terminal, register a bank, pass its first milestone, and look at it:

    ida='authorization: Bearer [REDACTED]'
    curl -H "$ida" 127.0.0.1:8080/banks -d '{"ref":"b1","name":"Heron Marsh","sponsor":"ann","watershed":"0206",
      "total":1001,"milestones":[{"name":"Easement","percent":15},{"name":"Planting","percent":85}]}'
    curl -H "$ida" 127.0.0.1:8080/banks/1/surveys -d '{"ref":"v1","result":"pass","milestone":1}'
    curl -H "$ida" 127.0.0.1:8080/banks/1

Records are kept in memory, and each write is synced to DATA before it's answered. With 100,000 permits and 1,000,000 sales it took about 250 MB and 5 seconds to restart, on four cores. Allow for surveys' notes on top of that, since the limits would let them reach 160 GB.

## What's proved

For every input:
- **Release (P1).** The units released are the total times the passed percents, rounded down. That never exceeds the total, and equals it just when every milestone has passed.
- **Sale (P2).** The sale function gives the first refusal in R7 that applies, and changes nothing. If none applies, it moves exactly the amount.
- **Survey (P3).** The survey function refuses exactly as R3 and R6 say, moves units as R4 to R6 say, and never changes `sold`.
- **Any bank or permit.** A bank's `released` is what its passed milestones allow, and equals `available` + `frozen` + `sold`. A frozen bank has nothing available. A permit's `covered` is at most its `required`.

For every change that any route can save, assuming that the store's library works as it says:
- `sold` and `covered` move by exactly the units of the sales that are saved with them.
- A sale is saved only for the sponsor of an active bank, who is one of the permit's sellers, and only within the bank's watershed.
- Only a regulator adds a bank, a permit or a survey, or changes a bank's status or `passed`.
- Each new record takes a ref that its caller hadn't used. No record or ref is deleted, and only a bank's or a permit's running figures ever change.

The functions that look up and list permits and sales return none that R1 hides from the viewer they're given. That a list leaves nothing out, and that the routes pass them the right viewer, is only tested.

## What's only tested

- Tokens, reading requests, the JSON of replies, the order of failures, R2, telling a repeat from a conflict, ids and paging. src/main.tests has examples, and src/model.tests compares long random runs with a plain model.
- Simultaneous requests, crashes, power cuts and bad disks (P4 to P6), in simulation by src/durability.tests. test/kill.py kills the real program under load.
- The limits. test/largest.py reaches those on banks and on one bank's surveys, and slow/full.py, which is run by hand, those on permits and sales.
