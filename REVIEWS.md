# Reviews

## 2027-01-06, of 2124467

This review looked where the one below didn't. The code is the same, so that one's seven questions are still open.

**One small bug found.**

### Bug: with a small memory limit, the first freeze is refused once memory is full
- **Input.** Start on a new DATA with STET_MEMORY=32M. Register 100 banks, and pass each one's milestone. Have five regulators take turns to register permits, one at a time, with refs of 64 characters and 20 sellers, until one gets 507. That took about 31,090. At once, send `POST /banks/1/surveys` with `"result":"fail"` and a note of 2,000 letters. No bank has been frozen before.
- **The right answer** is 201, with the bank frozen. NOTES.md says that the next 5% of memory is kept for freezes, "with notes of any length", and no freeze had used any of it.
- **What it did.** It gave 507 `storage_full`, and the bank stayed active. The same request got 201 a second or two later, and a note of 1,000 letters was accepted at once.

Over several runs like this, it happened after all 7 fills at 32M, and after 3 of 9 at 48M, each of those after a restart. It never happened at 64M, which test/memory.py uses, or at 128M or 256M.

### For the owner to decide
1. **With memory full, pages far smaller than a megabyte get 503.** NOTES.md warns only of "about a megabyte or more". With STET_MEMORY=64M, I filled memory with surveys whose notes had 2,000 letters, restarted, and filled it again. A lone caller's page of 100 surveys (209 KB) got 503, and pages of 150 and 200 still did 30 s later. The default page of 50 worked, as did a page of 200 at 128M and 256M. Should README.md name a least STET_MEMORY, such as 128M? Neither this nor the bug was seen there.
2. **At the limit on changes of sellers, a restart takes a minute.** With 100,000 permits and 10,000,000 changes, it took 61 s after a kill, and connections were refused meanwhile. They took 1.4 GB of memory and 1.9 GB in DATA, and making them wrote 1.2 GB of log. README.md gives no time for this. Is a minute acceptable?

### Tried, with nothing wrong
- **All 10,000,000 changes of sellers,** from 200 connections, with a kill partway and another at the end. Every permit's sellers and every seller's list of permits were right. 5,000 repeats brought back no older list, and a 101st change got `limit_reached`.
- **A full or failing disk,** during sales from eight connections. It was imitated with a limit on file size and with injected ENOSPC and EIO, so no real disk was filled. Every acknowledged sale survived, none that got 507 did, and writes resumed without a restart. Started under that limit, it still served reads.
- **600,000 surveys with the longest notes** (4.9 GB), with five kills while the journal was being rewritten. Every note came back, in order.
- **Upgrades and going back.** 28 kills and disk errors while the build opened and first wrote to data from before reservations lost nothing. Both older builds refused data with records that they didn't know, and left it whole.
- **39 copies of DATA made during writes.** Each opened with all that had been acknowledged. Removing or emptying either journal file in mid-rewrite lost nothing, or else the server refused to start.
- **200,000 generated and corrupted bodies** for the seven writes, against a separate reader written from SPEC.md. They had repeated and escaped keys, deep nesting and bad UTF-8. Every 400 matched, and every accepted field came back as sent.
- **Connections:** 1,800 pipelined requests from several callers on one, requests hidden in refused bodies, a body cut short, HTTP/1.0, `Expect`, and conditional and idempotency headers. Neither 3,000 unfinished requests from strangers nor a log that nobody read stopped a write.
- **Callers:** 5,000 of them, one name with two tokens, odd names and long tokens.
- **Restarts with memory full** of permits, sales or banks, and with too low a limit, which it refused without harming the data.

Setting the clock back wasn't tried.

### Noticed
- A client that closes its sending side right after a GET of a list sometimes gets 503 (31 of 200 times), since the server library cancels a read when its client seems to have gone. All 200 such writes got 201.

## 2027-01-06, of a5ee588

**No bug found.**

### For the owner to decide
Each of these was seen in the built program. None breaks SPEC.md, but each could hurt a user.

1. **A seller who was listed by mistake can still cover the whole permit after being struck off.** Ann reserved all 500 units of a permit, and a regulator changed its sellers to Cy alone. Cy's sale got `over_requirement`. Ann's sale of 500 from her reservation got 201, and the regulator's cancellation then got `not_open`. Nothing undoes a sale, so README.md's advice to cancel works only if the regulator gets there first. R14 and P7 allow this, but the ticket says that the new list decides who may sell. It's the open question in NOTES.md. Should a change cancel such reservations?
2. **A journal that's cut short after a kill opens without its last writes.** After 100 sales and a `fail`, I killed the server and cut DATA's `state.1` to half its records, as an unfinished copy might. It started with 45 sales and the bank active again, and gave id 46 to a new sale. Its log said only that 42 incomplete bytes were removed. The same cut after a clean stop refuses to start. The kill alone loses nothing, so P5 holds. Should there be backups, and a rule to copy DATA only after a clean stop?
3. **One regulator can freeze a bank for good.** After a `pass` and 1,999 `fail`s, another regulator's `clear` got `limit_reached`. The bank's open reservation also kept other sellers out of its permit until it was cancelled. Should a `clear` be accepted at the limit?
4. **After 100 changes, no seller can be struck off.** The same list sent under 100 refs used them all up. Another regulator's change then got `limit_reached`, and the seller whom it left out went on selling. Should a change that only removes names be accepted at the limit, as a freeze is?
5. **A sponsor can reserve what they can never sell.** After her 100,000th sale, Ann reserved a permit's last 500 units, and her sale from that reservation got `limit_reached`. The room stays taken until someone cancels it. Should the reservation be refused?
6. **Full memory stops a regulator from striking off a seller or cancelling.** With STET_MEMORY=128M, about 9,000 surveys with the longest notes filled it. A change of sellers, a cancellation and a sale from a reservation then got 507. Freezes went on until the 737th with the longest note, which got 507 too. Should the first two share the memory that's kept for freezes?
7. **Adding a seller means striking off any who is out of TOKENS,** even for a while. A change that kept such a name got `unknown_party`, as R2 says. Should names that are on the list already be let through?

### Tried, with nothing wrong
- About 71,000 random writes of all seven kinds, against a new model written from SPEC.md, with every caller's lists compared along the way. The runs had repeats, reused refs, kills, clean stops, and a name that left TOKENS and came back. Half began on the build from before reservations, and went through the one from before changes of sellers.
- 24 connections writing at once, through six kills. All 39,484 acknowledged writes were there, and `sold`, `covered` and `reserved` added up. Of 120 changes to one permit, each sent four times at once, exactly 100 were made.
- Odd paths, queries, methods, headers, tokens, names, JSON and Unicode, other sites' writes, and bodies at the size limit, plain and chunked.
- slow/full.py, and 320,000 changes of 20 sellers each, after which every seller's list of permits was right. 200 connections that never read the largest page held up no write.
- A second server on the same DATA, and a journal that was emptied, removed or had a bit changed. Each refused to start. When DATA was moved, deleted, replaced or relinked in use, writes got 503. Those acknowledged in the first 6 ms after a swap were in the old folder alone.

A full disk, and all 10,000,000 changes of sellers that the limits allow, weren't tried.

### Noticed
- A restart with 1,000,000 sales and 1,000,000 reservations took 11.7 s, where README.md says 8.
