# Harvest tag and recall service

An HTTP service that traces tagged oyster harvests through dealers. When an official closes a growing area, even from a date in the past, it stops those oysters being forwarded or sold, names everyone who holds them, and accounts for every one. Each holder then has a notice to acknowledge, and can return the oysters to their supplier, while the official follows the recall's progress.

## Running it
    stet build
    OFFICIAL_TOKENS=olive:replace-this-with-a-long-secret tmp/main

`OFFICIAL_TOKENS` is a comma-separated list of `name:token`, one for each official. If a name is an account's id, the server says which and exits with status 2, since that official could act for that account. Officials issue the growers' and dealers' tokens. `HOST`, `PORT` and `DATA` say where it listens and keeps its data, and default to 127.0.0.1, 8080 and data/. Behind a proxy, set `HOSTS` to the server's names.

This tags a harvest, sends part of it to a dealer, and recalls it:

```sh
post() { curl -s "127.0.0.1:${PORT:-8080}$2" -H "Authorization: Bearer $1" --json "$3"; }
field() { python3 -c "import json, sys; print(json.load(sys.stdin)['$1'])"; }
days_ago() { python3 -c "from datetime import *; print(date.today() - timedelta($1))"; }
olive=replace-this-with-a-long-secret

post $olive /areas '{"code": "BAY-1", "name": "North Bay"}'
gil=$(post $olive /accounts '{"trade": "grower", "name": "Gil", "contact": "555-0101"}' | field token)
account=$(post $olive /accounts '{"trade": "dealer", "name": "Dee", "contact": "555-0102"}')
dee=$(echo "$account" | field token) dee_id=$(echo "$account" | field id)

lot=$(post $gil /harvests '{"area": "BAY-1", "date": "'$(days_ago 1)'", "count": 1000}' | field id)
piece=$(post $gil /lots/$lot/split '{"count": 400}' | field id)
post $gil /lots/$piece/forward "{\"to\": \"$dee_id\"}"
post $dee /lots/$piece/receive '{"count": 400}'
post $dee /lots/$piece/sell '{"count": 60}'

post $olive /closures '{"area": "BAY-1", "first_day": "'$(days_ago 3)'", "reason": "Norovirus"}'
post $dee /lots/$piece/sell '{"count": 12}'   # refused: 409 "recalled"
```

The report's totals are `{"tagged":1000,"held":940,"in_transit":0,"sold":60,"destroyed":0}`, and its holders are Gil with 600 and Dee with 340.

## Backing up and restoring
All that the server saves is in its `DATA` folder. To back it up, stop the server with Ctrl-C or SIGTERM, and wait until it has exited, since a copy of a running server's files may not be whole. Then run this, and start the server again:

```sh
(umask 077 && tar -czf backup.tar.gz -C "${DATA:-data}" .)
```

Move the file to another machine, under a name with the date, and keep it private, since it has everyone's contacts and stock. `OFFICIAL_TOKENS` isn't in it, so keep that too. Take a backup before each upgrade, as an older build may not open what a newer one has saved. The server can't see these backups, so its log still warns that it knows of none.

To restore one, stop the server, unpack the backup into a new folder, and from then on start the server with `DATA=restored`:

```sh
mkdir -m 700 restored && tar -xzf backup.tar.gz -C restored
```

Everything that was saved after the backup is lost. So before you let growers and dealers back in, declare any later closures again, repeat any withdrawal or change to a closure's last day, and replace any token that had been replaced, since the old one works again and the record of its replacement is gone. Later areas, accounts, contacts, steps and acknowledgements have to be entered again too.

## Routes
| Route | Who | Body | What it does |
|-|-|-|-|
| `POST /areas` | official | `code`, `name` | Adds a growing area |
| `POST /accounts` | official | `trade`, `name`, `contact` | Adds a `grower` or a `dealer`, and shows its token once |
| `POST /accounts/:id/token` | official | | Issues a new token, revokes the old one, and records who did that |
| `PUT /accounts/:id/contact` | official | `contact` | Corrects the contact that reports, progress and the list of accounts give, even for an earlier closure |
| `GET /accounts` | official | | Lists the accounts, each with its `token_replacements` |
| `GET /areas`, `/dealers`, `/closures` | anyone signed in | | Lists them |
| `POST /harvests` | grower | `area`, `date`, `count` | Tags a harvest from at most 21 days ago, and returns its one lot |
| `GET /lots` | anyone signed in | | Lists your lots and those on their way to you. Takes `?status=`, `?recalled=true` or `false`, and `?account=`, without which an official gets 400 `account_required` |
| `GET /lots/:id` | holder, recipient, official | | Shows a lot, its tag, whether it's `recalled`, and whether its present shipment is `refused` |
| `POST /lots/:id/split` | holder | `count` | Returns a new lot of that many. The rest keeps its id |
| `POST /lots/:id/forward` | holder | `to` | Puts the whole lot in transit to that dealer |
| `POST /lots/:id/return` | holder | | Puts the whole of a recalled lot in transit to its supplier |
| `POST /lots/:id/receive` | recipient | `count` | Confirms receipt, if the count is what was sent |
| `POST /lots/:id/refuse` | recipient, or an official if it's recalled | | Says that the recipient doesn't have the lot, or has sent it back. It stays in transit, and the trail says who refused it |
| `POST /lots/:id/take-back` | holder | | Ends a shipment that wasn't received. If it's recalled, it has to have been refused |
| `POST /lots/:id/sell`, `/destroy` | holder | `count` | Returns the lot that's gone, which is a new one if it was only a part |
| `POST /closures` | official | `area`, `first_day`, and optionally `last_day` and `reason` | Closes an area, and returns the recall report |
| `GET /closures/:id/report` | official | | The report as it stands now. Takes `?detail=` |
| `GET /closures/:id/progress` | official | | Shows how far the recall has got, and who hasn't acknowledged it |
| `PUT /closures/:id/last-day` | official | `last_day` | Reopens the area after that day. Moving it later lapses the closure's acknowledgements |
| `POST /closures/:id/withdraw` | official | | Withdraws a closure that was declared by mistake, unless that would free a recalled harvest |
| `GET /notices` | grower, dealer | | Lists the closures that cover any of your lots, newest first |
| `POST /closures/:id/acknowledge` | grower, dealer | | Records that you've heard of the closure, and returns your notice |
| `GET /harvests/:id/report`, `/trail` | official | | The same report for one harvest, or each step that was taken with it |
| `GET /healthz` | anyone | | Says whether the server is ready |

A list is `{"items": […], "next": "…"}`, and takes `?limit=` and `?cursor=` with the last page's `next`. An error is `{"error": "recalled", "message": "…"}`. Send an `Idempotency-Key` header with a write, so that it's safe to retry for a day.

An official who replaces a token can act as that account, so `token_replacements` has the `official` and the time, `at`, of each replacement, oldest first. It leaves out those from before the server kept this record.

A report is never paged. It has the `closure`, its `totals`, the totals of each of its `harvests`, and three lists of people, each with their contact, their lots and a count:
- `holders` have recalled oysters in stock, or have sent some that aren't yet received.
- `recipients` have recalled oysters on their way to them.
- `sellers` sold some before they were recalled.

A report's `detail` is `lots` if it lists each lot. If it covers over 20,000, that's `sums`: lots with the same harvest, status, holder and recipient are added up in one line, which has no `id`. The people and the counts are the same either way. To choose, ask for the report with `?detail=lots` or `?detail=sums`.

A notice has the `closure`, and counts your oysters under it as `held` (in stock), `outgoing`, `incoming`, `sold` and `destroyed`. It has `acknowledged_at` while your acknowledgement stands. That lapses if you tag a harvest that the closure covers, if you're sent a return that it covers, or if its last day moves later.

Progress is never paged. It has the `closure`, the report's `totals`, `complete`, and `accounts`, which lists everyone who has a notice, with their `account`, their five counts and any `acknowledged_at`. Those who haven't acknowledged come first, and within each group, those who hold the most, and then by id. It's `complete` exactly while nothing is held or in transit, and everyone who sold or destroyed some has a standing acknowledgement.

A withdrawn closure covers nothing, and gives nobody a notice. It stays in `GET /closures`, with `withdrawn_at` and `withdrawn_by`, and every other request about it gets 409 `withdrawn`. Recalled oysters stay recalled, so a withdrawal gets 409 `would_release` if the closure covers a harvest that no other does. To replace a closure, declare the new one first.

The data is kept in memory and synced to disk before each reply. With a million lots, the server took about 450 MB. A report on all of them took a second and almost no more memory, or with `?detail=lots`, 2 seconds and 640 MB. A report still grows with the harvests that it covers: a server with 256 MB reported on 120,000, and gave 507 for 160,000. A page of lots slows with its areas' closures: 1,000 lots took 0.7 seconds in an area with 1,000 closures. A page of accounts has all of their token replacements, and took 0.03 seconds with 160,000.

With 4,000 harvests, 50,000 lots and 400 closures, notices, an acknowledgement, progress and a filtered page of lots each took about 0.1 seconds or less. Notices and an acknowledgement read all of an account's lots, even those that are sold. With 2,000 closures in its area, a withdrawal took 0.01 seconds. A return reads back through the lots that its own was cut from, and took 0.15 seconds for a piece that was 46,000 splits deep. A write is stopped after about a second, so at those rates an acknowledgement would fail for an account with over a million lots, and a return at about 300,000 splits deep.

## What a recall can miss
- Nothing is sent to anyone. An account only sees its notices when it asks for them.
- A shipment that isn't recalled can be taken back on its sender's word alone. If it had really arrived, and its waters are closed later, the report names the sender and not the dealer who has it. The harvest's trail still shows who it was sent to.
- Once an official has refused a recalled shipment, its sender can take it back without a word from its recipient, who then leaves the report. So find out where the oysters are first.
- A sale or a destruction can't be corrected. Someone who records 400 as destroyed when they meant 40 isn't in the report as holding the rest. They do get a notice, and the recall isn't `complete` until they acknowledge it.
- A tag with a wrong area, or with a wrong date within the 21 days that are allowed, is neither caught nor correctable. That harvest is recalled by what its tag says.

## What's checked
NOTES.md has the rules.

### Proved
These limits apply to every rule below:
- The proofs assume that the store's and the server's libraries work as they say, and don't rule out a panic.
- An account means whoever has its token. An official who issues a token can use it, and what they do is then recorded as that account's. Who replaced a token is recorded, but not who issued an account's first.
- It's only tested that a token signs in the right person, as an official or not, that each route passes on that caller and the values that were sent, and that the reply's JSON is right.
- A request that's said to succeed can still be refused for lack of disk, memory or time, or, if it's a step, by the daily limit.

**A report** (src/report.stet)
- It names the holder of every lot in stock or in transit from the closed area and dates, the recipient of each one in transit, and the seller of each one sold. It names nobody for anything else.
- Each list has a person once, with their saved name and contact, each of their lots once, whether by itself or in a sum, and the total of those lots.
- It has each of those harvests once, with its tag as it was saved, and no others. Its totals count each of their lots once, under its status, and add up to what was tagged.
- The holders' counts add up to held plus in transit, the recipients' to in transit, and the sellers' to sold.

When a report switches from lots to sums is only tested.

**Notices and progress** (src/notices.stet, src/progress.stet and src/holdings.stet)
- A notice is never of a withdrawn closure. It counts all of its account's oysters under its closure, each in its place, and nobody else's. Its `acknowledged_at` is that account's own.
- Acknowledging succeeds exactly when the closure isn't withdrawn, and the caller is a grower or a dealer who has oysters under it and no standing acknowledgement of it.
- Progress lists everyone who has oysters under the closure, once, and nobody else, with their saved contact, and the counts and the acknowledgement that their notice would have. Those counts add up to its totals, which are worked out as a report's are.
- Progress is `complete` exactly while each lot that the closure covers is sold or destroyed, and whoever did that has a standing acknowledgement. So it never is while anyone who has oysters under the closure lacks one.

It's only tested that an account is shown every notice that it should have and no empty ones, and that both lists are in order.

**Withdrawing a closure** (src/closures.stet and src/stock.stet)
- An official's withdrawal succeeds exactly when the closure isn't already withdrawn, and each harvest that it covers is covered by another closure too. It then saves who withdrew it and when, and returns that.
- It makes no difference to which lots are recalled, and a withdrawn closure covers no harvest.

It's only tested that a withdrawn closure keeps its place in `GET /closures`, that asking for its report or progress is refused, and which error each refusal gives.

**Every change, by any route** (src/state.stet)
- No oyster is made or lost, no tag changes, and a lot keeps its harvest for good. A lot that's sold or destroyed never changes.
- Nobody but its holder changes a lot, except by a receipt, which is its recipient's, or a refusal. Nobody can make someone else a holder.
- A lot that isn't recalled goes only to another dealer who has an account. Once a lot is in transit, it can only be received, refused or taken back, whole.
- Only its recipient refuses a lot, or an official if it's recalled and in transit, and that changes nothing else about it. No shipment starts out refused.
- Whoever a recalled lot is on its way to stays its recipient, and so in the report, until they receive it, or until they or an official have refused it and its sender takes it back.
- Once a lot is recalled, it stays so, and can't be sold. It can only be sent whole, from stock, to the supplier that was found for it. Finding that supplier is only tested.
- No closure is removed. It can only have its last day changed, or be withdrawn, so who declared it and when never change.
- A withdrawal has the name of the official who made it and the time, and the closure never changes again. It changes no other closure, and no account, tag, lot or acknowledgement. That other closures' reports and progress then read the same is only tested.
- An acknowledgement is recorded only by its own account, with the time that it was given, and never for a withdrawn closure.
- An acknowledgement lapses when its account tags oysters that the closure covers or is sent a return of some, or when the closure is extended. Nothing else removes or changes one. Which changes to a last day count as extending it is only tested.
- Only an official changes accounts, areas and closures, and only an account's token and contact change. Only a grower tags a harvest. A tag or a closure has a known area.
- Each replacement of a token adds exactly one record under its account, with the official's name and the time. Nothing else adds one, and none is changed or removed. That `GET /accounts` shows them all, in order, and that no other route does, is only tested.
- No new tag is dated in the future or too long ago, and no closure starts in the future. Which dates those are is only tested.
- Each lot that changes is named by exactly one new step in its harvest's trail. That step has the right person, time, action, count, recipient and lot that it was cut from. No step is changed or removed.

These rules are also checked before each change is saved. They see only what a change edits, and so say nothing of data that was altered outside the server.

**A valid request works** (src/custody.stet)
- Tagging, splitting, forwarding, returning, receiving, refusing, taking back, selling and destroying each succeed exactly when they should, leave the lot as was asked, and change no other lot. Tagging and returning rely on the dates and the supplier above, which are only tested.

**Correcting a contact** (src/accounts.stet)
- It succeeds exactly when the account exists, saves the contact that was given, and changes nothing else, so no acknowledgement lapses.

**Who sees what** (src/main.stet, src/lots.stet and src/privacy.stet)
- Every route is for officials alone, but for the health check and those in `trade_routes`, which need a token.
- A lot is shown only to its holder, its recipient and officials, whether alone, in a list or after a change. It's shown as it's saved, with whether it's recalled or refused.
- A list of lots has only those of the account and the status that were asked for, and with `?recalled=`, only those that are recalled or only those that aren't. An official is given one only for a real account that they name.
- Someone else's lot makes no difference to the reply to `GET /lots/:id`, or to whether and how a change to a lot is refused. Nor does it decide whether a list is refused.

It's only tested that a list leaves nothing out, and that nothing is given away by its order or cursor, by a new id or by the other routes. Nothing checks whether a reply's timing gives something away.

### Only checked as it runs
The daily limit, and that a token wasn't replaced while its request was running.

### Only tested
Besides what's named above: that the server won't start with an account's id as an official's name; that a busy account can still receive, refuse, take back and destroy a whole lot, and acknowledge; that returns retrace the oysters' path, one supplier at a time; that a refusal leaves a report the same; that other valid requests about accounts, areas and closures work; the order and the JSON of a trail; and that races, crashes, disk faults and retries lose or repeat nothing.
- src/state.tests breaks each rule on purpose, since a rule that allowed too much would be proved too.
- src/model.tests compares the server with a model that follows each oyster, its suppliers, each acknowledgement and each contact. Every run tries each action by each kind of person on each kind of lot, each way that two closures overlap, and each way that two can replace a third, as well as random requests. It also finishes random recalls whose shipments' recipients never answer.
- src/history.tests limits the time or memory of a report, a page of lots, finding a supplier and a closure's checks, among many harvests and lots.
- src/privacy.tests plays a scene with and without someone's stock, and compares all that outsiders are sent.
- test/recall.py runs the built server, and restores a backup of its data.
- test/full.py replaces tokens on a server whose memory is full. A full disk isn't tried.
- test/follow_up.py follows a recall of 4,000 harvests and 22,000 lots through, and prints how long each request took. slow/long_recall.py does that with 50,000 lots. It can take over a minute, so it's run by hand.
- test/upgrade.py returns a lot that was saved before the server had returns.
- test/upgrade_closures.py withdraws closures that were saved before it had withdrawals.
- test/upgrade_tokens.py finishes a recall that was saved before it recorded token replacements.
- slow/busy.py has one dealer take 120,000 steps in a recall. It takes over a minute, so it's run by hand.
