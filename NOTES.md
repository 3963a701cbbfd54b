# Notes

## What must always hold
1. A recall report names everyone who now holds oysters from the closed waters, however often the
   lots were split, and leaves every other harvest out. Each of its lists has a person and a lot
   once, and the people's counts add up to its totals.
2. Every tagged oyster is counted exactly once, as held, in transit, sold or destroyed, and a lot
   keeps its harvest for good.
3. Nobody but a lot's holder splits, forwards, returns, sells or destroys it, and nobody becomes a
   holder without confirming that the lot arrived.
4. Recalled oysters are never forwarded or sold, and move only back the way they came, one supplier
   at a time. They stay recalled, even if the closure was a mistake.
5. The past is never rewritten, even through a crash. A tag, a sale, a destruction and the trail
   stay as they were recorded, and so does who declared or withdrew a closure, or replaced a token.
   Each change to a lot and each token replacement is recorded once, as it happened.
6. Only an official closes waters, withdraws a closure, lets someone in, or sees other people's
   stock or the token replacements.
7. A refusal changes no lot's holder, count or status. Whoever a recalled lot is on its way to stays
   in the report until they've received it, or until they or an official have refused it and its
   sender has taken it back.
8. However busy an account has been, it can sign for a recalled lot and destroy all of it.
9. Only the account itself can acknowledge a closure, and a lapsed acknowledgement never counts. A
   recall is never `complete` while anyone who has a notice of it lacks a standing one.
10. Progress agrees with each notice, and its counts add up to the report's totals.
11. Withdrawing a closure leaves every other closure's report, progress and acknowledgements as they
    were.

## Other rules
These are the rules that neither SPEC.md nor README.md gives.

### Accounts and tags
- Accounts, areas and tags can't be removed, and only an account's token and contact can change. A
  contact that's corrected isn't kept, and no route says who corrected it.
- Officials hold no oysters, have no notices, and can't change a lot except by refusing it.
- A harvest's date and a closure's first day can't be in the future. No time zone is set, so a date
  is accepted once it has begun anywhere on Earth. Only a new tag can be too old: one that's dated
  more than 21 days before today's UTC date gets 400 `old_date`.
- A tag in closed waters is accepted, and recalled at once.

### Lots
- Growers may sell and destroy what they hold, as dealers may. Nobody may forward a lot to a grower
  or to themselves.
- A lot in transit can only be received, refused or taken back. If it arrives short, the recipient
  either signs for what was sent and records the missing oysters as destroyed, or refuses it.
- A refusal counts whether it came before the closure or after. It can't be undone, but the
  recipient can still receive the lot. An official's has the same effect, and gets 403
  `not_recipient` unless the lot is recalled and in transit. After that check, a second refusal
  gets 409 `already_refused`.
- A recalled lot can be split and destroyed, and its pieces are recalled too. A sale that's recorded
  after the closure is rejected even if it was made before, so the report shows it as still held.
- A lot's supplier is whoever forwarded those oysters to its holder, even a grower. A piece has the
  supplier that its lot had when it was cut. A shipment that was taken back doesn't count, and a
  return that's received undoes one forwarding.
- Someone else's lot gets 404, even for its sender once it's received.
- In the trail, only a forwarding or a return has a `to`.
- An account may record 20,000 steps in a UTC day, and gets 409 after that. Receiving, refusing,
  taking back and destroying a whole lot count toward the limit, but it never stops them. Only
  what's done with a lot is a step.

### Closures
- A closure includes its first day and its last. With no last day, it covers every later harvest.
  Closures may overlap, and a harvest is recalled if any of them covers it. Any official may change
  a closure's last day or withdraw it, and nothing else about it can change.
- A last day that would leave out a harvest gets 409 `would_release`, even if another closure covers
  it. So does a withdrawal that would free a harvest, even one that's all sold or destroyed.
- A withdrawn closure never changes, and its acknowledgements don't pass to any other, but the same
  waters can be closed again. Any request about it gets 409 `withdrawn`, even a repeat of its
  declaration. That comes after the checks on the caller and the request's form, and before any
  other.
- If a closure is saved but its report can't be made, the closure still holds. `GET /closures`
  shows it, and its report can be asked for again.
- An account has a notice while it's the holder or the recipient of a lot that the closure covers.
  Each closure is acknowledged separately. With no notice, that gets 409 `no_notice`, even if the
  account had acknowledged.
- Setting a last day where there was none lapses no acknowledgement. Taking a return back doesn't
  restore one, and nor does repeating it under its `Idempotency-Key`, which gets the first reply.

### Requests
- A write gets 400 if its body has a field that its route doesn't take, such as a count for
  `take-back`. Unknown fields in a query are ignored.
- In `GET /lots`, an empty `account` or `status` counts as missing, and an empty `recalled` gets
  400. A filter that can't be read gets its 400 before the account is looked at.
- A repeat of a request that issued a token gets 409, since a token is shown only once. If the first
  reply was lost, replace the token.
- A count is 1 to 1,000,000,000. An area's code is 1 to 40 capital letters, digits or hyphens. A
  name or a contact has up to 200 characters. A reason has up to 2,000, and is empty if left out.
- A full server may reject a recall's steps, acknowledgements and withdrawals with 507, since its
  reserve is kept for declaring closures and replacing tokens.
