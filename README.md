# Harvest tag and recall service

An HTTP service that traces tagged oyster harvests through dealers. When an official closes a growing area, even from a date in the past, it stops those oysters being forwarded or sold, names everyone who holds them, and accounts for every one.

## Running it
    stet build
    OFFICIAL_TOKENS=olive:replace-this-with-a-long-secret tmp/main

`OFFICIAL_TOKENS` is a comma-separated list of `name:token`, one for each official. Officials issue the growers' and dealers' tokens. `HOST`, `PORT` and `DATA` say where it listens and keeps its data, and default to 127.0.0.1, 8080 and data/. Behind a proxy, set `HOSTS` to the server's names.

This tags a harvest, sends part of it to a dealer, and recalls it:

```sh
post() { curl -s "127.0.0.1:${PORT:-8080}$2" -H "Authorization: Bearer $1" --json "$3"; }
field() { python3 -c "import json, sys; print(json.load(sys.stdin)['$1'])"; }
olive=replace-this-with-a-long-secret

post $olive /areas '{"code": "BAY-1", "name": "North Bay"}'
gil=$(post $olive /accounts '{"trade": "grower", "name": "Gil", "contact": "555-0101"}' | field token)
account=$(post $olive /accounts '{"trade": "dealer", "name": "Dee", "contact": "555-0102"}')
dee=$(echo "$account" | field token) dee_id=$(echo "$account" | field id)

lot=$(post $gil /harvests '{"area": "BAY-1", "date": "2026-12-30", "count": 1000}' | field id)
piece=$(post $gil /lots/$lot/split '{"count": 400}' | field id)
post $gil /lots/$piece/forward "{\"to\": \"$dee_id\"}"
post $dee /lots/$piece/receive '{"count": 400}'
post $dee /lots/$piece/sell '{"count": 60}'

post $olive /closures '{"area": "BAY-1", "first_day": "2026-12-28", "reason": "Norovirus"}'
post $dee /lots/$piece/sell '{"count": 12}'   # refused: 409 "recalled"
```

The report's totals are `{"tagged":1000,"held":940,"in_transit":0,"sold":60,"destroyed":0}`, and its holders are Gil with 600 and Dee with 340.

## Routes
| Route | Who | Body | What it does |
|-|-|-|-|
| `POST /areas` | official | `code`, `name` | Adds a growing area |
| `POST /accounts` | official | `trade`, `name`, `contact` | Adds a `grower` or a `dealer`, and shows its token once |
| `POST /accounts/:id/token` | official | | Issues a new token, and revokes the old one |
| `GET /accounts` | official | | Lists the accounts |
| `GET /areas`, `/dealers`, `/closures` | anyone signed in | | Lists them |
| `POST /harvests` | grower | `area`, `date`, `count` | Tags a harvest, and returns its one lot |
| `GET /lots` | anyone signed in | | Lists your lots and those on their way to you. Takes `?status=`, and from an official `?account=` |
| `GET /lots/:id` | holder, recipient, official | | Shows a lot, its tag, and whether it's `recalled` |
| `POST /lots/:id/split` | holder | `count` | Returns a new lot of that many. The rest keeps its id |
| `POST /lots/:id/forward` | holder | `to` | Puts the whole lot in transit to that dealer |
| `POST /lots/:id/receive` | recipient | `count` | Confirms receipt, if the count is what was sent |
| `POST /lots/:id/take-back` | holder | | Ends a shipment that wasn't received |
| `POST /lots/:id/sell`, `/destroy` | holder | `count` | Returns the lot that's gone, which is a new one if it was only a part |
| `POST /closures` | official | `area`, `first_day`, and optionally `last_day` and `reason` | Closes an area, and returns the recall report |
| `GET /closures/:id/report` | official | | The report as it stands now |
| `PUT /closures/:id/last-day` | official | `last_day` | Reopens the area after that day |
| `GET /harvests/:id/report`, `/trail` | official | | The same report for one harvest, or each step that was taken with it |
| `GET /healthz` | anyone | | Says whether the server is ready |

A list is `{"items": […], "next": "…"}`, and takes `?limit=` and `?cursor=` with the last page's `next`. A refusal is `{"error": "recalled", "message": "…"}`. Send an `Idempotency-Key` header with a write, so that it's safe to retry for a day.

A report is never paged. It has the `closure`, its `totals`, the totals of each of its `harvests`, and three lists of people, each with their contact, their lots and a count:
- `holders` have recalled oysters in stock, or have sent some that aren't yet received.
- `recipients` have recalled oysters on their way to them.
- `sellers` sold some before the closure was declared.

The data is kept in memory and synced to disk before each reply. With a million lots, the server took about 430 MB, and a report on all of them took 5 seconds and 350 MB more.

## What's checked
NOTES.md has the rules and the open questions.

**Proved,** on the assumption that the store's library works as it says:
- A report names the holder of every lot in stock or in transit from the closed area and dates, and the recipient of each one in transit. It names nobody as a holder for anything else.
- It has each of those harvests once and no others. Its totals count each of their lots once, under its status, and add up to what was tagged.
- No route makes or loses an oyster, changes a tag, or changes a lot that's sold or destroyed.
- No route lets anyone but its holder change a lot, except for its recipient receiving it. Nobody can make someone else a holder.
- No route forwards or sells a recalled lot, removes a closure, or changes one so that it releases a harvest.
- Only an official changes accounts, areas and closures, and only a grower tags a harvest.
- Each change to a lot adds to its harvest's trail, and no step is changed or removed.

The rules about changes are also checked before each one is saved.

**Only tested:** that a request which should work does, and saves the amounts that it was sent; signing in, and who may read what; what the trail's steps say; a report's `sellers`, its count for each person, that it has no extra `recipients`, and its JSON; the daily limit; and that races, crashes, disk faults and retries lose or repeat nothing. One test compares the server with a model that follows each oyster, and test/recall.py runs the built server.
