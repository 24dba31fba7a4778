# Notes

## Open questions about the spec
- **Should a bank that has used up its surveys stay frozen for good?** A `fail` is accepted as survey 2,001, but the `clear` after it gets `limit_reached`, as does one after a `fail` that was number 2,000. The program follows the spec, so those credits can never be sold.
- **Which address should it listen on?** The spec names only the port. Tokens travel in plain HTTP, so it listens on 127.0.0.1, and other machines reach it through a proxy.

## Rules that must always hold
1. No credit is sold before a regulator has released it, and none is sold twice.
2. Nothing is sold from a frozen bank, and a freeze loses no credits and undoes no sale.
3. A permit is covered only by its listed sellers, from its own watershed, and never past what it requires.
4. Only a regulator registers a bank or a permit or files a survey, and only a bank's sponsor sells its credits.
5. Nobody sees a permit or a sale that they have no part in, apart from regulators.
6. Sending a write again never does it twice.
7. A write that was acknowledged is never lost or rewritten, and no write is half done.
