# Notes

## Open questions about the spec
None.

## Rules that must always hold
1. No credit is sold before a regulator has released it, and none is sold twice.
2. Credits are released, frozen and unfrozen only by a survey on record, which says how many, except that a cancellation freezes what its reservation held in a frozen bank. A passed milestone is never taken back.
3. Nothing is sold or newly reserved from a frozen bank. Neither a freeze nor a cancellation loses credits or undoes a sale, and no survey changes a reservation.
4. Reserved credits, and the room for them in the permit, go to no other sale or reservation: each `reserved` equals what its open reservations hold, and a permit's `covered` + `reserved` never exceeds its `required`. Unless it's cancelled, the bank is frozen or a limit is reached, the sponsor can sell all that a reservation holds, and no change of sellers stops them. The one other exception is a reservation whose maker an older build struck off, until they're listed again.
5. A permit is covered or reserved for only by its listed sellers, from its own watershed. Its sellers can change, but its `holder`, `watershed` and `required` never do. A change of sellers undoes no sale, sending a write again never brings back an older list, and the limit on changes never blocks one that only removes sellers.
6. Only a regulator registers a bank or a permit, changes a permit's sellers or files a survey, and only a bank's sponsor sells or reserves its credits. Only a reservation's maker, its holder or a regulator cancels it.
7. Nobody sees a permit, a sale or a reservation that they have no part in, apart from regulators. No reply depends on one, beyond what ids and balances give away. Balances are visible on purpose, `reserved` included.
8. A write that was acknowledged is never lost or rewritten, no write is half done, and sending one again never does it twice.

## Where the spec is silent
- A path id of `0` counts as having a leading zero. An id with more digits than any record has is a path whose record doesn't exist.
- `after` and `limit` may have leading zeros. Only lists read them.
- A string that holds half a surrogate pair, such as `"\ud83d"`, is `invalid_field`. A body that begins with a byte-order mark is `bad_json`.
- HEAD works wherever GET does, as RFC 9110 asks.
- A permit whose holder has left TOKENS can buy, be reserved for and have its sellers changed.
- Completed and cancelled reservations still count toward the limits on reservations.
- Failures outside the spec's table keep the server library's status, in the same JSON form: `malformed` for what isn't valid HTTP or has a path over 4,096 bytes, `unavailable` under overload, and so on. After a 5xx, send the write again with the same ref.
