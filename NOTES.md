# Notes

## Open questions about the spec
- **Should a bank that has used up its surveys stay frozen for good?** A `fail` is accepted as survey 2,001, but the `clear` after it gets `limit_reached`, as does one after a `fail` that was number 2,000. The program follows the spec, so those credits can never be sold.
- **Is the amount of a sale meant to be secret?** R1 hides the sale, but everyone sees its bank's `sold`, so anyone who reads the bank before and after learns the amount and the time. A rival seller to the same permit learns the buyer too, from `covered`. Ids show how many permits and sales there are. The program follows the spec.
- **Which address should it listen on?** The spec names only the port. Tokens travel in plain HTTP, so it listens on 127.0.0.1, and other machines reach it through a proxy.
- **Should a good token be enough for a write from another site's page?** By the spec it is. But a write that also has a cookie, and whose `Origin` or `Sec-Fetch-Site` says that it's from another site, gets `unauthorized` unless its Content-Type is one that a form can't send, such as `application/json`. That stops forged writes if a proxy ever adds tokens for signed-in browsers, so it's left on. `http.Config.cross_site_writes` turns it off.

## Rules that must always hold
1. No credit is sold before a regulator has released it, and none is sold twice.
2. Nothing is sold from a frozen bank, and a freeze loses no credits and undoes no sale.
3. A permit is covered only by its listed sellers, from its own watershed, and never past what it requires.
4. Only a regulator registers a bank or a permit or files a survey, and only a bank's sponsor sells its credits.
5. Nobody sees a permit or a sale that they have no part in, apart from regulators. No reply depends on one, beyond what ids, `sold` and `covered` give away.
6. Sending a write again never does it twice.
7. A write that was acknowledged is never lost or rewritten, and no write is half done.
8. Credits are released, frozen and unfrozen only by a survey on record, which says how many. A passed milestone is never taken back.

## Where the spec is silent
- A path id of `0` counts as having a leading zero. An id with more digits than any record has is a path whose record doesn't exist.
- `after` and `limit` may have leading zeros. Only lists read them.
- A string that holds half a surrogate pair, such as `"\ud83d"`, is `invalid_field`. A body that begins with a byte-order mark is `bad_json`.
- HEAD works wherever GET does, as RFC 9110 asks.
- A permit can still buy once its holder has left TOKENS.
- A write gets 507 `storage_full` if the disk is full, or if records fill 70% of the memory (the machine's, or STET_MEMORY). The next 5% is kept for freezes, which are `fail` surveys on active banks, with notes of any length. A full disk stops those too. Repeats are still answered, but a page of about a megabyte or more may get 503.
- Other failures outside the spec's table keep the server library's status, in the same JSON form: `malformed` for what isn't valid HTTP or has a path over 4,096 bytes, `unavailable` under overload, and so on. After a 5xx, send the write again with the same ref.
- PORT defaults to 8080 and DATA to `data`. It won't start without TOKENS, or if a token appears twice, or a name is over 255 bytes or has a quote, a control character or a space at either end. A name ends at its first colon. A token of under 16 characters works, with a warning in the log.
- It answers to any host name, unless the operator lists its names in HOSTS.
- The server library also reads its own optional settings, such as STET_MEMORY and BACKUP_SENT, and prints `ready` and the port to standard output.
