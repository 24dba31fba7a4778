# Mitigation Credit Release Registry

An HTTP service in which regulators release a wetland bank's credits as its milestones pass, and its sponsor sells them to permit holders in the same watershed. While a deal closes, the sponsor can reserve credits for a permit. A regulator can change who may sell to a permit. A failed survey freezes the available credits, and stops all sales until it's cleared. SPEC.md has the API, and NOTES.md has the open questions and what was decided where the spec is silent.

## Running it

    stet build
    PORT=8080 DATA=data TOKENS=reg-ida:[REDACTED],ann:ann-0123456789abcdef tmp/main

It listens on 127.0.0.1. In another terminal, register a bank, pass its first milestone, and look at it:

    ida='authorization: Bearer [REDACTED]'
    curl -H "$ida" 127.0.0.1:8080/banks -d '{"ref":"b1","name":"Heron Marsh","sponsor":"ann","watershed":"0206",
      "total":1001,"milestones":[{"name":"Easement","percent":15},{"name":"Planting","percent":85}]}'
    curl -H "$ida" 127.0.0.1:8080/banks/1/surveys -d '{"ref":"v1","result":"pass","milestone":1}'
    curl -H "$ida" 127.0.0.1:8080/banks/1

A bank can have 2,000 surveys. A `fail` on an active bank is accepted even then, as number 2,001, but no `clear` is, so **a bank that's frozen at that limit stays frozen for good.**

A permit's sellers can be changed 100 times. After that, the only changes accepted are those that remove sellers and add none. A list can't be empty, so **a permit's last seller then stays for good.** To strike off a seller who has open reservations on the permit, cancel those first, or the change gets `has_reservation`.

An older build's data opens as it is, with each `reserved` at 0 if it's from before there were reservations. An older build may then refuse it, so back it up first. If it has an open reservation whose maker is already struck off, a sale from that gets `not_seller`, and every change that leaves them out is refused, until it's cancelled or they're listed again.

**It needs a memory limit of at least 128M.** That's STET_MEMORY, or else the container's or the machine's. With less, it couldn't keep room for freezes, so it says so and exits with 2, without touching DATA.

Records are kept in memory, and each write is synced to DATA before it's answered. With 100,000 permits, 1,000,000 sales and 1,000,000 reservations it took about 340 MB and 8 seconds to restart, on four cores. Allow about 15 bytes more for each reservation that's open. Allow for surveys' notes too, since the limits would let them reach 160 GB. A change of sellers with 20 short names takes about 300 bytes, and there may be 11,900,000.

## What's proved

R1, P1 and the like are the rules and promises in SPEC.md.

For the functions that work out balances, whatever their input:
- **Release (P1).** The units released are the total times the passed percents, rounded down. That never exceeds the total, and equals it just when every milestone has passed.
- **Sale (P2).** The sale function gives the first refusal in R7 that applies, and changes nothing. If none applies, it moves exactly the amount.
- **Reserving.** A reservation is refused just as that sale would be. Otherwise it moves exactly the amount from `available` into both `reserved` figures.
- **Selling from a reservation.** It gets the first of R14's numbered refusals that applies. Otherwise it moves exactly the amount from what's held to `sold` and `covered`, and leaves `available` alone.
- **Cancelling (P9).** A cancellation is refused exactly when the reservation isn't open. Otherwise what it held goes to `available`, or to `frozen` in a frozen bank. No credit is lost, no sale is undone, and no freeze is lifted.
- **Survey (P3).** The survey function refuses exactly as R3 and R6 say, moves units as R4 to R6 say, and never changes `sold` or `reserved`.
- **Any bank or permit.** A bank's `released` is what its passed milestones allow, and equals `available` + `reserved` + `frozen` + `sold`. A frozen bank has nothing available. A permit's `covered` + `reserved` is at most its `required`.

Selling from a reservation and cancelling both check, on every call, that the bank and the permit have reserved at least what it holds, and panic if not. P8, below, rules that out for the registry's own data.

The rest assumes that the store's library works as it says. It doesn't cover a request that panics, or runs out of time or memory. **No proof says that there's room to save a write.** With the memory or the disk full, one that the rules accept can still get 507, even a cancellation, a change of sellers or a sale from a reservation.

For every change that any route can save, including a route that's added later:
- `sold` and `covered` move by exactly the units of the sales that are saved with them. So does a reservation's `sold`, for the sales that name it.
- Each `reserved` moves by exactly as much as what its reservations hold.
- A sale or a new reservation is saved only for the sponsor of an active bank, who is one of the permit's present sellers, and only within the bank's watershed. That includes a sale from a reservation.
- Only a reservation's maker sells from it, and only from its bank to its permit.
- Only a reservation's maker, its holder or a regulator cancels it. A completed or cancelled reservation never changes.
- Only a regulator adds a bank, a permit or a survey.
- Only a regulator changes a permit's sellers, and each change is kept on record with its list. A permit's `holder`, `watershed` and `required` never change (P10).
- A bank starts active with nothing passed, and its status and `passed` move only with a survey that's saved in the same change. Each saved survey is one that R3 and R6 allow, has the effect and the `units` that R4 to R6 give it, and is its bank's next.
- Each new record, cancellation or change of sellers takes a ref that its caller hadn't used. That ref goes on naming what they made with it.
- No record or ref is deleted, and only a permit's sellers and the running figures of a bank, a permit or an open reservation ever change.
- Ids count from 1 without gaps.

These are also checked as each change is saved, apart from what a ref names. They aren't checked for the records that are in DATA at startup.

After any run of such changes, from a new registry or from data that had no reservations:
- **Each `reserved` equals what its open reservations hold (P8).**
- **The sponsor can sell all that a reservation holds (P7),** at once or in parts, given a new ref, a bank that isn't frozen, and room under the limits on sales (src/guarantee.stet). No change of sellers stops them, since none leaves an open reservation's maker off its permit. Where an older build had already done that, this holds once the maker is listed again.

For each of the seven writes, once its fields have been read:
- **Its answer.** It gets the first refusal that applies in the spec's table of failures, from the row for a missing record down. If none applies, it's accepted with those fields. A repeat gives the record that its ref made. A refusal or a repeat changes nothing, so it brings back no older list of sellers.
- **Its limits.** It gets `limit_reached` exactly at the spec's numbers, and a caller's limit counts just the records that they made. A new reservation also needs room under both limits on sales. A cancellation never gets `limit_reached`, and nor does a change that only removes sellers.
- **A change of sellers** gets `has_reservation` exactly when it leaves out the maker of an open reservation on that permit, unless an earlier refusal applies. One that's accepted leaves the permit with just the new list, in its order. It changes no sale, reservation, bank or other permit, nor the permit's `covered` or `reserved`.

**What's just been reserved can be sold:** a sale of all of it with a new ref is accepted, if it's the next write (src/guarantee.stet). Later sales may still use up the limits on sales first.

For reads:
- **Lookups.** A permit, a sale or a reservation is given exactly when it exists and R1 lets the viewer see it.
- **Lists.** A page has just the next records that the viewer may see, in rising order, with none left out. `next` is its last id exactly when more of them follow.
- **The viewer** is the caller who signed in. Every read goes through `routes.show`, and every write through `routes.save`.

**What R1 hides stays hidden** (src/privacy.stet). The answer that's worked out for a GET depends only on which ids are in use, and on the records that the caller may see. The answer to a sale, a reservation or a cancellation depends only on those and on the caller's own refs, as long as the data was made by changes like those above. The other writes refuse everyone but regulators, who see everything. The proof doesn't cover:
- Sending the answer. It's only tested that `routes.show` and `routes.save` send it and nothing else, so a slip in either could still show a hidden record.
- What the spec gives away: which ids are in use, and the balances of every bank and of a permit that the caller sees, `reserved` included. Those are visible on purpose.
- How long a reply takes, and a 507 when hidden records have filled the memory or the disk.
- A kind of write that's added later, which would need its own proof.

## What's only tested

- Tokens, reading requests, the JSON and the status of replies, the order of failures down to `invalid_field`, whether a refused lookup is 403 or 404, a reservation's `status` word, `at`, `cancelled_at` and `amended_at`. So is that each route calls the right lookup, list or write, with the id, the paging or the fields that it read, and gives a write the caller's name and the names in TOKENS. src/main.tests has examples. src/model.tests compares long random runs with a plain model, down to each field of each record that comes back.
- That the whole server's replies, with their headers, give nothing hidden away. src/privacy.tests compares them in two worlds.
- That each rule on a change refuses a bad one (src/state.tests).
- Simultaneous requests, crashes, power cuts and bad disks (P4 to P6), in simulation by src/durability.tests. test/kill.py kills the real program under load.
- That a bank can still be frozen once other writes have filled the memory (test/memory.py and test/first_freeze.py, at 128M), and that it won't start with less.
- That the real program can hold as many records as the limits allow. test/largest.py reaches those on banks, on one bank's surveys and on one permit's changes of sellers, and slow/full.py, which is run by hand, those on permits, sales and reservations. It also times changes of sellers with 1,000,000 reservations stored, which took under a millisecond each. Changes of sellers were tried by hand up to 10,000,000 in all.

That an older build's data still opens is checked against the types in saved/, and was tried by hand. src/writes.tests has examples of a reservation whose maker was already struck off.
