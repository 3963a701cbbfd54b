# Notes

## Open questions about the spec
- **Can a closure be withdrawn?** The spec doesn't say, so it can't, and no change to its dates may
  release a harvest that it has recalled. A start date that was typed too early can't be undone.
- **What about a sale that was made before a closure, but not yet recorded?** It's refused like any
  other sale of a recalled lot, so the report shows those oysters as still held.
- **May a harvest be tagged in waters that are already closed?** It may, and it's recalled at once.
  Refusing it would keep oysters that are already out of the water out of the report.
- **May a grower sell or destroy oysters?** The spec names only dealers. Any holder may, since a
  grower's own stock has to be accounted for too.

## What must always hold
1. A recall report names everyone who now holds oysters from the closed waters, however often the
   lots were split, and leaves every other harvest out.
2. Every tagged oyster is counted exactly once, as held, in transit, sold or destroyed.
3. Nobody but a lot's holder splits, forwards, sells or destroys it, and nobody becomes a holder
   without confirming that the lot arrived.
4. Recalled oysters are never forwarded or sold, and they stay recalled.
5. The past is never rewritten: a tag, a sale, a destruction and the trail stay as they were
   recorded, even through a crash.
6. Only an official closes waters, lets someone in, or sees other people's stock.
