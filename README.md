# Harvest tag and recall service

When oysters make people sick, health officials need to know where the rest of that harvest went. This HTTP service keeps the trail, and runs the recall.

A grower tags each harvest with its growing area, date and count. The harvest starts as one *lot*, which its holder can split, forward to a dealer, sell or destroy. Each of those is a *step* in the harvest's trail.

An official can *close* an area, even from a date in the past. Every harvest from that area and those dates is then *recalled*, and can't be forwarded or sold. The official gets a report that names everyone who holds those oysters, and accounts for every one.

## Running it
    stet build
    OFFICIAL_TOKENS=olive:replace-this-with-a-long-secret tmp/main

`OFFICIAL_TOKENS` is a comma-separated list of `name:token`, one for each official. Officials issue the growers' and dealers' tokens. If an official's name is an account's id, the server says so and exits with status 2.

`HOST`, `PORT` and `DATA` say where it listens and keeps its data. They default to 127.0.0.1, 8080 and data/. Behind a proxy, set `HOSTS` to the server's names.

## A recall from start to finish
Start a new server as above, and run these blocks in order in another shell. They need curl 7.82 or later, and Python 3. The first defines some helpers, and `field` picks one value out of a reply.

```sh
get() { curl -s "127.0.0.1:${PORT:-8080}$2" -H "Authorization: Bearer $1"; }
post() { curl -s "127.0.0.1:${PORT:-8080}$2" -H "Authorization: Bearer $1" --json "$3"; }
days_ago() { python3 -c "from datetime import *; print(date.today() - timedelta($1))"; }
field() { python3 -c '
import json, sys
value = json.load(sys.stdin)
for key in sys.argv[1].split("."): value = value[int(key) if key.isdigit() else key]
print(value if isinstance(value, str) else json.dumps(value))' "$1"; }
olive=replace-this-with-a-long-secret
```

**1. The oysters are traded.** Olive, the official, adds an area and two accounts. Gil tags 1,000 oysters and forwards 400 to Dee, who receives them and sells 60. Each `# prints` shows what its line prints.

```sh
post $olive /areas '{"code": "BAY-1", "name": "North Bay"}' | field code  # prints BAY-1
gil=$(post $olive /accounts '{"trade": "grower", "name": "Gil", "contact": "555-0101"}' | field token)
dee=$(post $olive /accounts '{"trade": "dealer", "name": "Dee", "contact": "555-0102"}' | field token)
dee_id=$(get $gil /dealers | field items.0.id)

lot=$(post $gil /harvests '{"area": "BAY-1", "date": "'$(days_ago 1)'", "count": 1000}' | field id)
piece=$(post $gil /lots/$lot/split '{"count": 400}' | field id)
post $gil /lots/$piece/forward '{"to": "'$dee_id'"}' | field status  # prints in_transit
post $dee /lots/$piece/receive '{"count": 400}' | field status       # prints held
post $dee /lots/$piece/sell '{"count": 60}' | field status           # prints sold
```

**2. Olive closes the area.** The reply is the report, which tells her whom to call. Dee can't sell any more.

```sh
report=$(post $olive /closures '{"area": "BAY-1", "first_day": "'$(days_ago 3)'", "reason": "Norovirus"}')
closure=/closures/$(echo "$report" | field closure.id)
echo "$report" | field totals.held                         # prints 940
echo "$report" | field sellers.0.account.contact           # prints 555-0102
post $dee /lots/$piece/sell '{"count": 12}' | field error  # prints recalled
```

**3. The holders return or destroy what they have.** Dee sees her notice, and returns her 340 to Gil, who destroys them with his own.

```sh
get $dee /notices | field items.0.held                          # prints 340
post $dee /lots/$piece/return '{}' | field status               # prints in_transit
post $gil /lots/$piece/receive '{"count": 340}' | field status  # prints held
post $gil /lots/$piece/destroy '{"count": 340}' | field status  # prints destroyed
post $gil /lots/$lot/destroy '{"count": 600}' | field status    # prints destroyed
```

**4. Everyone acknowledges the closure.** The recall is `complete` exactly while nothing is held or in transit, and everyone who sold or destroyed some has acknowledged it.

```sh
get $olive $closure/progress | field complete          # prints false
post $dee $closure/acknowledge '{}' | field sold       # prints 60
post $gil $closure/acknowledge '{}' | field destroyed  # prints 940
get $olive $closure/progress | field complete          # prints true
```

### If it doesn't go smoothly
- **A shipment isn't received.** Its sender holds it until it is. The recipient can *refuse* it, to say that they don't have it, and so can an official once it's recalled. A recalled shipment can be taken back only after that.
- **The area is safe again.** Set the closure's last day, which can't be before any harvest that it already covers.
- **The closure was a mistake.** An official can *withdraw* it, if each harvest that it covers is covered by another closure too. So to replace a closure, declare the new one first. A withdrawn closure covers nothing, but stays in `GET /closures` with `withdrawn_at` and `withdrawn_by`.
- **Someone has to be shut out.** Replace their token. Whoever does that could act as the account, so `GET /accounts` shows the `official` and the time, `at`, of each replacement, oldest first. It lacks any from before the server kept this record, and doesn't say who issued the first token.

## Reports, notices and progress
**A report** tells an official where the oysters are. It has the `closure`, its `totals`, the totals of each of its `harvests`, and three lists of people, each with their contact, their lots and a count:
- `holders` have recalled oysters in stock, or have sent some that aren't yet received.
- `recipients` have recalled oysters on their way to them.
- `sellers` sold some before they were recalled.

A report lists each lot, unless it covers over 20,000. It then adds up the lots with the same harvest, status, holder and recipient in one line, which has no `id`. Its `detail` says which it did, and `?detail=lots` or `?detail=sums` chooses.

**A notice** tells a grower or a dealer that a closure covers their oysters, even if those are gone. It has the `closure`, and counts them as `held`, `outgoing`, `incoming`, `sold` and `destroyed`. It has `acknowledged_at` while their acknowledgement stands. That *lapses*, and has to be given again, if they tag or are sent a return of oysters that the closure covers, or if its last day moves later.

**Progress** tells an official who still has to act. It has the `closure`, the report's `totals`, `complete`, and `accounts`, which lists each `account` that has a notice, with its counts and any `acknowledged_at`. Those who haven't acknowledged come first. Each group is in order of who holds the most, and then of id.

## Routes
| Route | Who | Body | What it does |
|-|-|-|-|
| `POST /areas` | official | `code`, `name` | Adds a growing area |
| `POST /accounts` | official | `trade`, `name`, `contact` | Adds a `grower` or a `dealer`, and shows its token once |
| `POST /accounts/:id/token` | official | | Issues a new token, revokes the old one, and records who did that |
| `PUT /accounts/:id/contact` | official | `contact` | Corrects the contact that reports, progress and the list of accounts give, even for an earlier closure |
| `GET /accounts` | official | | Lists the accounts, each with its `token_replacements` |
| `GET /areas`, `/dealers`, `/closures` | anyone signed in | | Lists them |
| `POST /harvests` | grower | `area`, `date`, `count` | Tags a harvest from at most 21 days ago, and returns its one lot |
| `GET /lots` | anyone signed in | | Lists your lots and those on their way to you. Takes `?status=`, `?recalled=true` or `false`, and `?account=`, without which an official gets 400 `account_required` |
| `GET /lots/:id` | holder, recipient, official | | Shows a lot, its tag, whether it's `recalled`, and whether its present shipment is `refused` |
| `POST /lots/:id/split` | holder | `count` | Returns a new lot of that many. The rest keeps its id |
| `POST /lots/:id/forward` | holder | `to` | Puts the whole lot in transit to that dealer |
| `POST /lots/:id/return` | holder | | Puts the whole of a recalled lot in transit to its supplier |
| `POST /lots/:id/receive` | recipient | `count` | Confirms receipt, if the count is what was sent |
| `POST /lots/:id/refuse` | recipient, or an official if it's recalled | | Says that the recipient doesn't have the lot, or has sent it back. It stays in transit, and the trail says who refused it |
| `POST /lots/:id/take-back` | holder | | Ends a shipment that wasn't received. If it's recalled, it has to have been refused |
| `POST /lots/:id/sell`, `/destroy` | holder | `count` | Returns the lot that's gone, which is a new one if it was only a part |
| `POST /closures` | official | `area`, `first_day`, and optionally `last_day` and `reason` | Closes an area, and returns the recall report |
| `GET /closures/:id/report` | official | | The report as it stands now. Takes `?detail=` |
| `GET /closures/:id/progress` | official | | Shows how far the recall has got, and who hasn't acknowledged it |
| `PUT /closures/:id/last-day` | official | `last_day` | Reopens the area after that day. Moving it later lapses the closure's acknowledgements |
| `POST /closures/:id/withdraw` | official | | Withdraws a closure that was declared by mistake, unless that would free a recalled harvest |
| `GET /notices` | grower, dealer | | Lists the closures that cover any of your lots, newest first |
| `POST /closures/:id/acknowledge` | grower, dealer | | Records that you've heard of the closure, and returns your notice |
| `GET /harvests/:id/report`, `/trail` | official | | The same report for one harvest, or each step that was taken with it |
| `GET /healthz` | anyone | | Says whether the server is ready |

A list is `{"items": […], "next": "…"}`. It takes a `?limit=` from 1 to 1,000, which defaults to 100, and a `?cursor=` with the last page's `next`. Reports and progress are never paged. An error is `{"error": "recalled", "message": "…"}`. Send an `Idempotency-Key` header with a write, so that it's safe to retry for a day. NOTES.md has the finer rules.

## Backing up and restoring
All that the server saves is in its `DATA` folder. To back it up, stop the server with Ctrl-C or SIGTERM, and wait until it has exited, since a copy of a running server's files may not be whole. Then run this, and start the server again:

```sh
(umask 077 && tar -czf backup.tar.gz -C "${DATA:-data}" .)
```

Move the file to another machine, under a name with the date, and keep it private, since it has everyone's contacts and stock. `OFFICIAL_TOKENS` isn't in it, so keep that too. Take a backup before each upgrade, as an older build may not open what a newer one has saved. The server can't see these backups, so its log still warns that it knows of none.

To restore one, stop the server, unpack the backup into a new folder, and from then on start the server with `DATA=restored`:

```sh
mkdir -m 700 restored && tar -xzf backup.tar.gz -C restored
```

Everything that was saved after the backup is lost. So before you let growers and dealers back in, declare any later closures again, repeat any withdrawal or change to a closure's last day, and replace any token that had been replaced, since the old one works again and the record of its replacement is gone. Later areas, accounts, contacts, steps and acknowledgements have to be entered again too.

## Limits
### What a recall can miss
- Nothing is sent to anyone. An account sees its notices only when it asks for them.
- A closure with a slip in its year can be empty and `complete` at once. If a report is empty, check its dates.
- A tag with a wrong area, or a wrong date within the 21 days that are allowed, is neither caught nor correctable. The harvest is recalled by what its tag says.
- A sale or a destruction can't be corrected. Someone who records 400 as destroyed when they meant 40 isn't reported as holding the rest, though they do have a notice to acknowledge.
- A shipment that isn't recalled can be taken back on its sender's word alone. If it had really arrived, a later report names the sender and not the dealer who has it. The trail still shows who it was sent to.
- Once an official has refused a recalled shipment, its sender can take it back, and its recipient leaves the report. So find out where the oysters are first.

### What can get stuck
- A closure of the wrong area, or a reopening that's entered late, leaves safe harvests recalled for good.
- A dealer who's shut out stays in `GET /dealers`, and can be sent lots.
- An account that's gone keeps a recall incomplete, until someone uses a new token for it. An official has no other way to act for an account.

### Speed and size
The data is kept in memory, and synced to disk before each reply. With 4,000 harvests, 50,000 lots and 400 closures, notices, an acknowledgement, progress and a filtered page of lots each took about 0.1 seconds or less. Nothing is ever cleared out, so these limits come closer with time:
- A million lots took about 450 MB. A report on them all took a second and almost no more memory, or 2 seconds and 640 MB with `?detail=lots`.
- A report grows with its harvests. A server with 256 MB reported on 120,000, and gave 507 for 160,000.
- Notices slow with an account's harvests times all closures, in any area. They took 5 seconds with 100,000 harvests and 5,000 closures.
- A write is stopped after about a second. An acknowledgement reads all of its account's lots, even those that are sold, and so can fail from about 600,000 lots.
- A return reads back through the lots that its own was cut from. It took 0.15 seconds at 46,000 splits deep, and so would fail at about 300,000.
- A page of 1,000 lots took 0.7 seconds in an area with 1,000 closures. A withdrawal took 0.01 seconds in one with 2,000.
- A page of accounts has all of their token replacements, and took 0.03 seconds with 160,000.

## What's proved, and what's only tested
`stet prove` checks the proofs. They assume that the store's and the server's libraries work as they say. They don't rule out a panic, or a request that fails for lack of disk, memory or time, or over the daily limit on steps. To them, an account is whoever has its token, which may be the official who issued it.

### Proved
- **A report is whole.** It names every holder, recipient and seller of the closure's oysters, with their saved contact, and nobody else. It counts each of their lots once, and its totals add up to what was tagged. See src/report.stet.
- **Notices and progress are true.** A notice counts all of its account's oysters under the closure, and nobody else's. Progress agrees with everyone's notice, adds up to its totals, and is `complete` exactly when step 4 above says. See src/notices.stet and src/progress.stet.
- **A valid request works.** A step with a lot succeeds exactly when it should, does what was asked, and changes no other lot. An acknowledgement, a withdrawal and a correction to a contact also succeed exactly when they should. See src/custody.stet, src/notices.stet, src/closures.stet and src/accounts.stet.
- **Stock is private.** A route is for officials alone unless src/main.stet lists it. A lot is shown only to its holder, its recipient and officials, and a list has only lots that match its filters. Someone else's lot makes no difference to whether a request about lots is rejected. See src/lots.stet and src/privacy.stet.

It's also proved that no route breaks the rules in src/rules.stet. They're checked again before each change is saved, but say nothing of data that was altered outside the server. These are the main ones:
- No oyster is made or lost. A tag, a sale and a destruction never change.
- Only its holder changes a lot, but for a receipt or a refusal, and nobody can make someone else a holder.
- A recalled lot stays recalled, can't be sold, and is sent only to the supplier that was found for it. Its recipient stays in the report until they receive it, or it's refused and taken back.
- Each change to a lot and each token replacement is recorded once, truly and for good.
- Only an official changes accounts, areas and closures. A closure can only have its last day changed, or be withdrawn.
- Only the account itself acknowledges a closure. That lapses for the three causes above, and for no others.

### Only tested
`stet test --scripts` runs the tests. They cover what the proofs rely on, or leave out:
- A token signs in the right person, each route passes on that caller and the values that were sent, and each reply has the right JSON or error.
- A return finds the right supplier, the right dates are allowed, and the right changes to a last day count as moving it later.
- Lists are in order and leave nothing out, no notice is empty, and a report switches to sums at the right size.
- A refusal changes no report, and a withdrawal changes no other closure's report or progress.
- A list's order and cursor, new ids and the other routes give nothing away. Nothing checks whether a reply's timing does.
- Other valid requests about accounts, areas and closures work, and no official can have an account's id as their name.
- Races, crashes, disk faults and retries lose and repeat nothing, and data from older builds still opens. Replacing a token is tried with memory full, but not on a real full disk.
- The daily limit lets a busy account do its part in a recall. That limit is also checked on every change, as is that the caller's token hasn't just been replaced.

Most tests run the whole server on a simulated disk and network. src/model.tests compares it with a separate model that follows each oyster. src/rules.tests breaks each rule on purpose, since one that allowed too much would be proved too. The scripts in test/ run the built server on large recalls, old backups and this page's example. Those in slow/ take over a minute, and are run by hand.
