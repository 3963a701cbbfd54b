# Notes

## Open questions about the spec
- **Should a recall's own steps work on a full server?** They pass the daily limit, but like other
  steps they get 507 once the disk is full or the memory is 75% full. From 70%, so does one with a
  new `Idempotency-Key` from an account that has 1,000, though it works without the key. They could
  use the store's small reserve, but might then leave none of it for declaring a closure.

## What must always hold
1. A recall report names everyone who now holds oysters from the closed waters, however often the
   lots were split, and leaves every other harvest out. Each of its lists has a person and a lot
   once, and the people's counts add up to its totals.
2. Every tagged oyster is counted exactly once, as held, in transit, sold or destroyed.
3. Nobody but a lot's holder splits, forwards, sells or destroys it, and nobody becomes a holder
   without confirming that the lot arrived.
4. Recalled oysters are never forwarded or sold, and they stay recalled. A lot keeps its harvest for
   good.
5. The past is never rewritten: a tag, a sale, a destruction and the trail stay as they were
   recorded, even through a crash. Each change to a lot is in the trail once, as it happened.
6. Only an official closes waters, lets someone in, or sees other people's stock.
7. A refusal moves no oysters: it changes no lot's holder, count or status.
8. A dealer to whom a recalled lot is on its way stays in the report for that lot until they've
   received it, or until they've refused it and its sender has taken it back.
9. However busy an account has been, it can sign for a recalled lot and destroy all of it.

## Other rules
- A closure includes its first day and its last. With no last day, it covers every later harvest.
  Closures may overlap, and a harvest is recalled if any of them covers it. Once a closure is
  declared, only its last day can change.
- A closure can't be withdrawn, or changed so as to release a harvest, even if it was mistyped.
- A sale that's recorded after the closure is refused, even if it was made before. The report shows
  those oysters as still held.
- A tag in closed waters is accepted, and recalled at once.
- Growers may sell and destroy what they hold, as dealers may.
- A harvest's date and a closure's first day can't be in the future. No time zone is set, so a date
  is accepted once it has begun anywhere on Earth.
- A new tag dated more than 21 days before today's UTC date gets 400 `old_date`. A saved tag never
  grows too old, and a closure may start on any past day.
- A lot goes only to a dealer, and not to its own holder.
- The sender holds a lot until it's received. If it arrives short, the recipient either signs for
  what was sent and records the missing oysters as destroyed, or refuses it.
- A lot in transit can only be received, refused or taken back. Once it's recalled, taking it back
  needs a refusal, from before the closure or after.
- A refusal can't be withdrawn, but the recipient can still receive the lot. Its step in the trail
  has no `to`, which only a forwarding has.
- A recalled lot can be split and destroyed, and its pieces are recalled too.
- Once a lot is received, its sender can no longer see it. Someone else's lot gets 404.
- Officials hold no oysters, and can't act on a lot.
- Accounts, areas and tags can't be edited or removed. To shut someone out, replace their token.
- If a closure is saved but its report can't be made, the closure still holds. `GET /closures`
  shows it, and its report can be asked for again.
- A write gets 400 if its body has a field that its route doesn't take, such as a count for
  `take-back`. Unknown fields in a query are ignored.
- A repeat of a request that issued a token gets 409, since a token is shown only once. If the first
  reply was lost, replace the token.
- A count is 1 to 1,000,000,000. An area's code is 1 to 40 capital letters, digits or hyphens. A
  name or a contact has up to 200 characters, and a reason up to 2,000.
- An account may record 20,000 steps in a UTC day, and gets 409 after that. Receiving, refusing,
  taking back and destroying a whole lot count toward the limit, but it never stops them, whether
  or not the lot is recalled.
