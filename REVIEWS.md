# Reviews

## 2027-01-06, of a5ee588

**No bug found.**

### For the owner to decide
Each of these was seen in the built program. None breaks SPEC.md, but each could hurt a user.

1. **A seller who was listed by mistake can still cover the whole permit after being struck off.** Ann reserved all 500 units of a permit, and a regulator changed its sellers to Cy alone. Cy's sale got `over_requirement`. Ann's sale of 500 from her reservation got 201, and the regulator's cancellation then got `not_open`. Nothing undoes a sale, so README.md's advice to cancel works only if the regulator gets there first. R14 and P7 allow this, but the ticket says that the new list decides who may sell. It's the open question in NOTES.md. Should a change cancel such reservations?
2. **A journal that's cut short after a kill opens without its last writes.** After 100 sales and a `fail`, I killed the server and cut DATA's `state.1` to half its records, as an unfinished copy might. It started with 45 sales and the bank active again, and gave id 46 to a new sale. Its log said only that 42 incomplete bytes were removed. The same cut after a clean stop refuses to start. The kill alone loses nothing, so P5 holds. Should there be backups, and a rule to copy DATA only after a clean stop?
3. **One regulator can freeze a bank for good.** After a `pass` and 1,999 `fail`s, another regulator's `clear` got `limit_reached`. The bank's open reservation also kept other sellers out of its permit until it was cancelled. Should a `clear` be accepted at the limit?
4. **After 100 changes, no seller can be struck off.** The same list sent under 100 refs used them all up. Another regulator's change then got `limit_reached`, and the seller whom it left out went on selling. Should a change that only removes names be accepted at the limit, as a freeze is?
5. **A sponsor can reserve what they can never sell.** After her 100,000th sale, Ann reserved a permit's last 500 units, and her sale from that reservation got `limit_reached`. The room stays taken until someone cancels it. Should the reservation be refused?
6. **Full memory stops a regulator from striking off a seller or cancelling.** With STET_MEMORY=128M, about 9,000 surveys with the longest notes filled it. A change of sellers, a cancellation and a sale from a reservation then got 507. Freezes went on until the 737th with the longest note, which got 507 too. Should the first two share the memory that's kept for freezes?
7. **Adding a seller means striking off any who is out of TOKENS,** even for a while. A change that kept such a name got `unknown_party`, as R2 says. Should names that are on the list already be let through?

### Tried, with nothing wrong
- About 71,000 random writes of all seven kinds, against a new model written from SPEC.md, with every caller's lists compared along the way. The runs had repeats, reused refs, kills, clean stops, and a name that left TOKENS and came back. Half began on the build from before reservations, and went through the one from before changes of sellers.
- 24 connections writing at once, through six kills. All 39,484 acknowledged writes were there, and `sold`, `covered` and `reserved` added up. Of 120 changes to one permit, each sent four times at once, exactly 100 were made.
- Odd paths, queries, methods, headers, tokens, names, JSON and Unicode, other sites' writes, and bodies at the size limit, plain and chunked.
- slow/full.py, and 320,000 changes of 20 sellers each, after which every seller's list of permits was right. 200 connections that never read the largest page held up no write.
- A second server on the same DATA, and a journal that was emptied, removed or had a bit changed. Each refused to start. When DATA was moved, deleted, replaced or relinked in use, writes got 503. Those acknowledged in the first 6 ms after a swap were in the old folder alone.

A full disk, and all 10,000,000 changes of sellers that the limits allow, weren't tried.

### Noticed
- A restart with 1,000,000 sales and 1,000,000 reservations took 11.7 s, where README.md says 8.
