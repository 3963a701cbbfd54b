# Notes

## What must always hold
1. A recall report names everyone who now holds oysters from the closed waters, however often the
   lots were split, and leaves every other harvest out. Each of its lists has a person and a lot
   once, and the people's counts add up to its totals.
2. Every tagged oyster is counted exactly once, as held, in transit, sold or destroyed.
3. Nobody but a lot's holder splits, forwards, sells or destroys it, and nobody becomes a holder
   without confirming that the lot arrived.
4. Recalled oysters are never forwarded or sold, and they stay recalled. They move only back the way
   they came, one supplier at a time. A lot keeps its harvest for good.
5. The past is never rewritten: a tag, a sale, a destruction and the trail stay as they were
   recorded, even through a crash. Each change to a lot is in the trail once, as it happened.
6. Only an official closes waters, lets someone in, or sees other people's stock.
7. A refusal moves no oysters: it changes no lot's holder, count or status.
8. Whoever a recalled lot is on its way to stays in the report for that lot until they've received
   it, or until they or an official have refused it and its sender has taken it back. The trail says
   who refused it.
9. However busy an account has been, it can sign for a recalled lot and destroy all of it.
10. Only the account itself can acknowledge a closure, and a lapsed acknowledgement never counts.
11. A notice shows nobody else's stock. Progress agrees with each notice, and its counts add up to
    the report's totals.
12. Only an official withdraws a closure, and the record of who declared it and who withdrew it is
    never lost or changed.
13. Withdrawing a closure leaves every other closure's report, progress and acknowledgements as they
    were.
14. A recall is never `complete` while anyone who has a notice of it lacks a standing
    acknowledgement.
15. Every token replacement is recorded once, and that record is never lost or changed. Only
    officials see it.

## Other rules
- A closure includes its first day and its last. With no last day, it covers every later harvest.
  Closures may overlap, and a harvest is recalled if any of them covers it. Once a closure is
  declared, it can only have its last day changed, or be withdrawn.
- A closure's last day can't be set so as to leave out a harvest that it covers. Neither that nor a
  withdrawal may free recalled oysters, even if the closure was a mistake: both get 409
  `would_release`.
- Any official may withdraw a closure, if each harvest that it covers is also covered by another
  that stands. That goes even for a harvest that's all sold or destroyed.
- A withdrawn closure covers nothing and never changes, but the same waters can be closed again. Its
  acknowledgements don't pass to any other. A withdrawal isn't a step.
- A withdrawn closure's report, progress, acknowledgement, last day and withdrawal get 409
  `withdrawn`. That comes after the checks on the caller and the request's form, and before any
  other, even `ends_too_early`. A repeat of its declaration under the same `Idempotency-Key` asks
  for its report, and so gets that too.
- A sale that's recorded after the closure is refused, even if it was made before. The report shows
  those oysters as still held.
- A tag in closed waters is accepted, and recalled at once.
- Growers may sell and destroy what they hold, as dealers may.
- A harvest's date and a closure's first day can't be in the future. No time zone is set, so a date
  is accepted once it has begun anywhere on Earth.
- A new tag dated more than 21 days before today's UTC date gets 400 `old_date`. A saved tag never
  grows too old, and a closure may start on any past day.
- A lot is forwarded only to a dealer, and not to its own holder.
- A recalled lot that's in stock can be returned, whole, to its supplier: whoever forwarded those
  oysters to its holder, even a grower. A piece has the supplier that its lot had when it was cut. A
  shipment that was taken back doesn't count, and a return that's received undoes one forwarding.
- The sender holds a lot until it's received. If it arrives short, the recipient either signs for
  what was sent and records the missing oysters as destroyed, or refuses it.
- A lot in transit can only be received, refused or taken back. Once it's recalled, taking it back
  needs a refusal, from before the closure or after.
- An official may refuse a recalled lot that's in transit, with just the effect of its recipient's
  refusal. The step has the official's name. On any other lot they get 403 `not_recipient`, even if
  it's already refused. A second refusal, by either of them, gets 409 `already_refused`.
- A refusal can't be withdrawn, but the recipient can still receive the lot. Its step in the trail
  has no `to`, which only a forwarding or a return has.
- A recalled lot can be split and destroyed, and its pieces are recalled too.
- An official's `GET /lots` gets 400 `account_required` if `account` is missing or empty. A filter
  that can't be read gets its own 400 first.
- Once a lot is received, its sender can no longer see it. Someone else's lot gets 404.
- An account has a notice of a closure while it's the holder or recipient of a lot that the closure
  covers, even one that's sold or destroyed.
- Each closure is acknowledged separately, and only with a notice. Without one, an account gets 409
  `no_notice` even if it had acknowledged. An acknowledgement isn't a step, and is never limited.
- An acknowledgement lapses when its account tags a harvest that the closure covers or is sent a
  return that it covers, or when the closure's last day moves later. Nothing else lapses it, not
  even setting a last day where there was none. Taking the return back doesn't restore it.
- An acknowledgement that's repeated under its `Idempotency-Key` gets the first reply and saves
  nothing, so one that has lapsed has to be given again under a new key.
- A recall is `complete` exactly while nothing is held or in transit, and everyone who sold or
  destroyed some has a standing acknowledgement. So a closure with no harvests is complete, and a
  late tag undoes that.
- Officials hold no oysters, have no notices, can't acknowledge, and can't change a lot except by
  refusing it.
- Accounts, areas and tags can't be removed, and only an account's token and contact can change. To
  shut someone out, replace their token. An official can act for an account that's gone only by
  using a new token for it.
- A contact that's corrected isn't kept, and no route says who corrected it.
- If a closure is saved but its report can't be made, the closure still holds. `GET /closures`
  shows it, and its report can be asked for again.
- A write gets 400 if its body has a field that its route doesn't take, such as a count for
  `take-back`. Unknown fields in a query are ignored.
- A repeat of a request that issued a token gets 409, since a token is shown only once. If the first
  reply was lost, replace the token.
- Only `GET /accounts` has `token_replacements`. The token that an account is added with isn't a
  replacement, and a request that's refused, or repeated under its key, adds none.
- A count is 1 to 1,000,000,000. An area's code is 1 to 40 capital letters, digits or hyphens. A
  name or a contact has up to 200 characters, and a reason up to 2,000.
- An account may record 20,000 steps in a UTC day, and gets 409 after that. Receiving, refusing,
  taking back and destroying a whole lot count toward the limit, but it never stops them, whether
  or not the lot is recalled. It stops a return as it does a forwarding.
- A full server may refuse a recall's steps, acknowledgements and withdrawals with 507, since its
  reserve is kept for declaring closures and replacing tokens.
