# Reviews

## 2027-01-07, of 8053687
**No bug found.** Everything below was tried on the built server.

### What was tried
- 100 random runs of 700 moves, with kills and repeated keys, against a separate model of lots,
  suppliers, closures, withdrawals and acknowledgements. Every refusal, paged list, notice, report
  and progress agreed. Returns went back along paths of up to 19 suppliers.
- The edges of dates and counts, malformed JSON, odd names, bad cursors, strangers, replaced tokens,
  and one `Idempotency-Key` used by two callers or for two closures.
- Three races, 150 times each: withdrawing both of two duplicate closures, a withdrawal against a
  tag, and four copies of one split. No lot was freed, and nothing was done twice.
- A backup and restore, data behind a link, a second server on the same data, and a journal that
  was cut short, altered or missing. The server refused to start wherever a write was missing.
- A full server, which still saved a closure, a later last day and a new token, and an extension
  that lapsed 10,000 acknowledgements.

### For the owner to decide
Each of these follows from README.md or NOTES.md, but could hurt someone. Worst first.

1. **A closure of the wrong area can't be withdrawn once it has caught a harvest.** Dee held 400
   oysters in an area that Olive closed by mistake. The withdrawal got 409 `would_release`, and so
   did an earlier last day, so Dee can never sell them. The ticket names this very mistake, and says
   that any closure may be withdrawn. It clashes with rule 4, and is the open question in NOTES.md.
2. **An official can act as any account.** Olive replaced Dee's token, and used the new one to
   acknowledge a closure and destroy Dee's 400. Progress said `complete`, with Dee's acknowledgement,
   and the trail names only Dee. That gets around rules 3 and 10. Dee's own token stops working, but
   no route shows that it was replaced, or by whom.
3. **A recall can be `complete` though its oysters were eaten.** A sale of 400 that was entered
   after the closure got 409 `recalled`, as the owner has settled. If they're really gone, Dee can
   only clear them by recording them as destroyed. Progress then said `complete` with 0 sold, and
   she had never acknowledged. NOTES.md has a short delivery recorded as destroyed in the same way.
4. **A slip in a closure's year looks like good news.** A closure of 2026-01-04 to 2026-01-07, meant
   for 2027, got an empty report and was `complete` at once. Yesterday's harvest could still be sold.
5. **A return to a supplier who never answers is stuck.** Gil was shut out by replacing his token,
   and Dee's return of 400 to him was accepted. She then couldn't take it back (`not_refused`) or
   destroy it (`not_held`). The recall can't be completed unless someone uses Gil's new token.
6. **Notices slow with an account's past harvests times all closures,** in any area. `GET /notices`
   took 0.01 s with 4,000 harvests and 400 closures, 1.3 s with 50,000 and 2,000, and 5.5 s with
   100,000 and 5,000. Neither number ever falls. The owner's target is met, and the answers came.

These limits, which the owner has already accepted, are still as README.md says. A shipment that's
taken back before the closure leaves its recipient out of the report, with no notice. A harvest
that's tagged with the wrong area can be sold. A full server gave 507 for a receipt and an
acknowledgement, and with 96 MB and about 120,000 harvests, it couldn't make their report.

## 2027-01-07, a second review, of 6c47859
**No bug found.** This one looked where the first didn't, again on the built server.

### What was tried
- Data from the first release (2bbc9dd), in 12 random runs of 900 moves, some killed as today's
  build started. Reports, trails and repeated keys read the same, and every lot that was left went
  back to its grower, along paths of up to 26 suppliers.
- 25 kills and stops while eight growers made 48,000 tags, and retried the one that was cut off.
  None was lost or doubled.
- A full server that was restarted three times, and a journal that couldn't grow. Both still saved
  a closure and reported on it. Data that was replaced under a running server gave 503 for writes.
- A dealer with up to 200,000 lots who sent 500 acknowledgements at once, or left 900 connections
  unread, and 64 requests at once for reports and progress. Closures and tags took under a second.
- A piece that was 266,000 splits deep, which went back through 14 suppliers at README.md's speed.
- Chunked, form and gzipped bodies, repeated fields, `HEAD`, encoded paths, odd keys, control
  characters in a reason, closures from the year 0 to 9999, and odd values of `OFFICIAL_TOKENS`.
  No token was in the log. README.md's example, backup and restore work as they're written.

### For the owner to decide
These are in addition to the six above. Each follows from README.md or NOTES.md. Worst first.

1. **A slip in a destruction hides oysters from a recall.** Dee recorded all 400 as destroyed, as
   she might when she meant 40, and nothing can correct that. A later closure's report named
   nobody, and its progress was `complete` at once, without her acknowledgement. She does get a
   notice. README.md's "What a recall can miss" doesn't have this.
2. **A reopening that's entered late recalls safe oysters for good.** A closure had no last day, and
   should have ended four days ago. Gil tagged a harvest from yesterday, and the true last day then
   got 409 `would_release`, as did replacing the closure with a shorter one. The earliest last day
   left was yesterday, so another grower's later tag from two days ago was recalled too. This is the
   open question in NOTES.md again, but it takes no mistake in the closure.
3. **Acknowledging starts to fail at about 600,000 lots,** where README.md estimates over a million.
   Each lot here had its own harvest, and was on its way to Dee. With 600,000 she got 422 `over_cpu`
   once, and with 750,000 four times out of five, for a closure that covered just one of them. Its
   progress can't be `complete` until a try gets through. Her sold lots count for good, and others
   can add to the number by forwarding lots to her.
4. **A dealer who has been shut out can still be sent oysters.** After its token was replaced, an
   account was still in `GET /dealers`, beside another with the same name and nothing but the id to
   tell them apart. Gil forwarded 400 to it. After a closure he could neither take them back
   (`not_refused`) nor destroy them (`not_held`), as with the stuck return above.
5. **A contact can't be corrected.** No route changes one, so once a dealer has a new telephone
   number, every report gives the old one.
6. **An official's `GET /lots?recalled=true` is always empty** unless it has `account`. It gave 200
   and no items during a recall, which could be read as "nothing is recalled".
