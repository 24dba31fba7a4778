# Mitigation Credit Release Registry

This HTTP service keeps the books for wetland mitigation credits. Regulators release a bank's credits as its restoration passes each milestone, and the bank's sponsor sells them to permit holders in the same watershed. While a deal closes, the sponsor can reserve credits for a permit. Regulators decide who may sell to each permit, and a failed survey stops a bank's sales until it's cleared.

SPEC.md has the API. NOTES.md has the rules that must always hold, and what was decided where the spec is silent.

## From a new bank to a sale

Build the program, and start it with three callers. Ida is a regulator, because her name begins with `reg-`.

```sh
stet build
TOKENS=reg-ida:[REDACTED],ann:ann-0123456789abcdef,bob:bob-0123456789abcdef tmp/main
```

In another terminal, Ida registers Ann's bank and passes its first milestone, which releases 150 units. A unit is a hundredth of a credit. She then registers Bob's permit, with Ann as its seller. Each reply is shown after `#`, and your times will differ.

```sh
call() {
  token=$1-0123456789abcdef url=127.0.0.1:8080$2; shift 2
  curl -s -w '\n' -H "authorization: Bearer $token" "$url" "$@"
}

call ida /banks -d '{"ref":"b1","name":"Heron Marsh","sponsor":"ann","watershed":"0206","total":1000,
  "milestones":[{"name":"Easement","percent":15},{"name":"Planting","percent":85}]}'
# {"id":1,"ref":"b1","by":"reg-ida","at":"2027-01-07T09:00:00Z","name":"Heron Marsh","sponsor":"ann","watershed":"0206","total":1000,"milestones":[{"name":"Easement","percent":15},{"name":"Planting","percent":85}],"status":"active","passed":0,"released":0,"available":0,"reserved":0,"frozen":0,"sold":0}

call ida /banks/1/surveys -d '{"ref":"v1","result":"pass","milestone":1}'
# {"id":1,"ref":"v1","by":"reg-ida","at":"2027-01-07T09:00:00Z","result":"pass","milestone":1,"note":"","bank":1,"units":150}

call ida /permits -d '{"ref":"p1","holder":"bob","watershed":"020600060101","required":400,"sellers":["ann"]}'
# {"id":1,"ref":"p1","by":"reg-ida","at":"2027-01-07T09:00:00Z","holder":"bob","watershed":"020600060101","required":400,"sellers":["ann"],"covered":0,"reserved":0}
```

Ann reserves 100 units for the permit, and sells 60 of them. Bob then sees that his permit has 60 units covered and 40 still reserved.

```sh
call ann /reservations -d '{"ref":"r1","bank":1,"permit":1,"units":100}'
# {"id":1,"ref":"r1","by":"ann","at":"2027-01-07T09:00:00Z","bank":1,"permit":1,"units":100,"holder":"bob","status":"open","sold":0}

call ann /sales -d '{"ref":"s1","bank":1,"permit":1,"units":60,"reservation":1}'
# {"id":1,"ref":"s1","by":"ann","at":"2027-01-07T09:00:00Z","bank":1,"permit":1,"units":60,"holder":"bob","reservation":1}

call bob /permits/1
# {"id":1,"ref":"p1","by":"reg-ida","at":"2027-01-07T09:00:00Z","holder":"bob","watershed":"020600060101","required":400,"sellers":["ann"],"covered":60,"reserved":40}
```

Every write has a `ref` of the caller's choosing, so it's safe to send again.

## Warnings for regulators

- **A bank that's frozen at its limit of 2,000 surveys stays frozen for good.** A `fail` on an active bank is accepted even then, but no `clear` is.
- After 100 changes of a permit's sellers, a change can only remove names. A list can't be empty, so **the last seller then stays for good.**
- To strike off a seller, first cancel their open reservations on that permit.

## Operating it

**Settings.** It listens on 127.0.0.1 at PORT (8080 by default), and keeps its data in the folder DATA (`data` by default). It prints `ready` and the port to standard output, and logs to standard error. It answers to any host name, unless you list its names in HOSTS. The server library also reads optional settings of its own, such as BACKUP_SENT.

**Callers.** TOKENS lists them as `name:token`, and a name ends at its first colon. The program won't start without TOKENS, or if a token appears twice, or if a name is over 255 bytes or has a quote, a control character or a space at either end. A token of under 16 characters works, with a warning in the log.

**Memory.** It needs a limit of at least 128M, which is STET_MEMORY, or else the container's or the machine's. With less, it couldn't keep room for freezes, so it says so and exits with 2, without touching DATA. All records are kept in memory. With 100,000 permits, 1,000,000 sales and 1,000,000 reservations it took about 340 MB, and each open reservation adds about 15 bytes. A change of sellers with 20 short names takes about 300 bytes, and there may be 11,900,000. The limits would let surveys' notes reach 160 GB.

**When it's full.** Once records fill 70% of the memory, a write gets 507 `storage_full`, even a cancellation, a change of sellers or a sale from a reservation. The next 5% is kept for freezes, which are `fail` surveys on active banks, with notes of any length. A full disk stops those too. Repeats are still answered, but a page of about a megabyte or more may get 503.

**Backups. Copy DATA only after a clean stop,** by SIGTERM. A kill loses nothing, since each write is synced before it's answered. But a journal that's cut short after a kill, as by an unfinished copy, opens without its last writes. In one trial it opened with 45 of 100 sales, and with a freeze lifted.

**Restarts.** A restart with 1,000,000 sales and as many reservations has taken up to 12 seconds, and one with 10,000,000 changes of sellers about a minute. Connections are refused meanwhile.

**Upgrades.** An older build's data opens as it is. An older build may then refuse it, so back it up first. Such data may have an open reservation whose maker was already struck off. Until that's cancelled or they're listed again, they can't sell from it, and every change that leaves them out is refused.

## What's proved

`stet prove` proves the following. P1 and the like are the promises in SPEC.md.

**The books add up.** Releasing, freezing, reserving, selling and cancelling move exactly the units that the spec says (P1 to P3, P9). No credit is sold before it's released or from a frozen bank, and no permit is covered or reserved beyond what it requires. Totals move only with their sales, and each `reserved` equals what its open reservations hold (P8).

**No route can save a change that breaks the rules,** even a route that's added later. Only the callers whom the spec names can make each write, and a sponsor trades only with a permit that lists them, in their bank's watershed. A bank's status and milestones move only with a survey on record, and a permit's sellers only with a change on record (P10). Each new write uses up a ref, ids have no gaps, and nothing is deleted or rewritten but running figures, statuses and sellers. These rules are also checked as each change is saved.

**Each write gets the spec's answer,** once its fields have been read. It gets the first refusal that applies, with the limits at exactly the spec's numbers, and is otherwise accepted. A refusal or a repeat changes nothing.

**A reservation can be sold (P7).** Its sponsor can sell all that it holds, given a new ref, a bank that isn't frozen and room under the limits on sales, unless an older build struck them off. The rules accept a sale of a new reservation as the very next write, though later sales may use up those limits first.

**Callers see just what they may.** A lookup of a permit, a sale or a reservation succeeds exactly when the caller may see it, and a page has just the next records that they may see. The answer to a read, a sale, a reservation or a cancellation doesn't depend on hidden records. The other writes refuse everyone but regulators.

The proofs leave these things out:
- They assume that the store's library works as it says, and don't cover a request that panics, or runs out of time or memory. **None says that there's room to save a write.**
- They don't check the records that are in DATA at startup. P7 and P8 are proved for data that began empty, or from before there were reservations, and the privacy of writes for data that was made under these rules. A sale from a reservation or a cancellation checks on every call that enough is reserved, and panics if not, which P8 rules out.
- Privacy is proved up to the answer that's worked out. It's only tested that `routes.show` and `routes.save` send that and nothing else, so a slip in either could show a hidden record. A new kind of write would need its own proof.
- Ids in use, and the balances of a bank or a permit that the caller sees, are visible on purpose. The time that a reply takes isn't covered, and nor is a 507 when hidden records have filled the memory or the disk.

## What's only tested

`stet test --scripts` runs the tests.

- Tokens, reading requests, the order of failures down to `invalid_field`, whether a refused lookup is 403 or 404, and the JSON, times and statuses of replies are only tested. So is that each route passes the right values to the right lookup or write. Besides examples, src/model.tests compares long random runs with a plain model of the spec.
- src/privacy.tests compares whole replies, with their headers, in two worlds that differ in what's hidden.
- src/state/rules.tests checks that each rule refuses a bad change.
- src/durability.tests simulates simultaneous requests, crashes, power cuts and bad disks (P4 to P6), and test/kill.py kills the real program under load.
- The other scripts in test/ check that a bank can be frozen once 128M is full, that the program won't start with less, and that it reaches the limits on banks, on a bank's surveys and on a permit's changes. slow/full.py, which is run by hand, reaches those on permits, sales and reservations. Changes of sellers were tried by hand up to 10,000,000 in all.

That an older build's data still opens is checked against the types in saved/, and was tried by hand.
