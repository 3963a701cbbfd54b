// The routes for tagging a harvest, and for its lots.
import json { Json }
import time { Date }
import server/http { Request, Response, SignedIn }
import server/saved_state { Tx }
import server/verbs { Verbs }
import ./access
import ./custody
import ./inputs { NoFields }
import ./paging { Listing, PageSize, Wanted }
import ./state { AreaCode, database, official_role, State }
import ./stock { Closure, Count, Harvest, is_party, Lot, Status }

pub fn add_routes(edit router: http.Router<Text>) {
  router.write("POST /harvests", tag)
  router.read("GET /lots", list)
  router.read("GET /lots/:id", get)
  router.write("POST /lots/:id/split", split)
  router.write("POST /lots/:id/forward", forward)
  router.write("POST /lots/:id/return", return_lot)
  router.write("POST /lots/:id/receive", receive)
  router.write("POST /lots/:id/refuse", refuse)
  router.write("POST /lots/:id/take-back", take_back)
  router.write("POST /lots/:id/sell", sell)
  router.write("POST /lots/:id/destroy", destroy)
}

pub data HarvestJson is Json { id: Text, grower: Text, area: Text, date: Date, count: Int }

pub fn show_harvest(id: Str, harvest: Harvest) -> HarvestJson {
  Harvest { grower, area, date, count } = harvest
  HarvestJson { id, grower, area, date, count }
}

pub data LotJson is Json {
  id: Text,
  count: Int,
  status: Status,
  recalled: Bool,
  refused: Bool,
  holder: Text,
  recipient: Text?,
  harvest: HarvestJson,
}

fn show(state: State, id: Str, lot: Lot) -> LotJson {
  Lot { count, status, holder, recipient, refused, .. } = lot
  harvest = state.harvest_of(lot)
  recalled = state.has_closure_covering(harvest)  // `is_recalled` would read the tag again.
  LotJson {
    id,
    count,
    status,
    recalled,
    refused,
    holder,
    recipient,
    harvest: show_harvest(lot.harvest, harvest),
  }
}

// Each reply about one lot is made here, whether to a read or to a change.
pub fn view(state: State, user: Str, role: Int, id: Str) -> LotJson {
  claim succeeds
    == (state.lots.row(id) is some(lot) and (role >= official_role or is_party(user, lot)))
  claim if succeeds { result.id == id and is_as_saved(state, result) }

  show(state, id, access.visible_lot(state, user, role, id))
}

// It has one saved lot and that lot's tag, and nothing of any other.
spec fn is_as_saved(state: State, shown: LotJson) -> Bool {
  state.lots.row(shown.id) is some(lot)
    and state.harvests.row(lot.harvest) is some(tag)
    and (shown.count, shown.status, shown.refused) == (lot.count, lot.status, lot.refused)
    and (shown.holder, shown.recipient) == (lot.holder, lot.recipient)
    and (shown.harvest.id, shown.harvest.grower) == (lot.harvest, tag.grower)
    and (shown.harvest.area, shown.harvest.date, shown.harvest.count)
      == (tag.area, tag.date, tag.count)
    and shown.recalled == state.is_unsafe(lot)
}

data NewHarvest is Json { area: AreaCode, date: Date, count: Count }

fn tag(caller: SignedIn<Text>, request: Request, new: NewHarvest) -> Response {
  database.write(request, caller, (state, tx) => {
    lot_id = custody.tag(edit state, edit tx, new.area, new.date, new.count)
    changed_lot(state, tx, lot_id, status: 201)
  })
}

fn get(caller: SignedIn<Text>, request: Request, id: Str) -> LotJson {
  database.read(request, state => view(state, caller.id, caller.role, id))
}

// Which lots to list. With no account, they're the caller's own.
pub data Filter { account: Text? = none, status: Status? = none, recalled: Bool? = none }

type TrueOrFalse = Text where it == "true" or it == "false", "must be true or false"

// An empty `account` or `status` filters nothing, which is what their second `?` allows. An empty
// `recalled` gets 400. If several fields are bad, the reply names the first in this order.
data WantedLots {
  account: Text??,
  status: Status??,
  cursor: Text = "",
  limit: PageSize = 100,
  recalled: TrueOrFalse?,
}

WantedLots is http.Query { null_is_none = false }

fn list(caller: SignedIn<Text>, request: Request, wanted: WantedLots) -> Listing<LotJson> {
  filter = Filter {
    account: wanted.account else none,
    status: wanted.status else none,
    recalled: wanted.recalled.map(word => word == "true"),
  }

  page = Wanted { cursor: wanted.cursor, limit: wanted.limit }
  database.read(request, state => page_of_lots(state, caller.id, caller.role, filter, page))
}

// Lists the lots that an account answers for, and those that are on their way to it.
pub fn page_of_lots(
  state: State,
  user: Text,
  role: Int,
  filter: Filter,
  wanted: Wanted,
) -> Listing<LotJson> {
  // A grower or a dealer is given only their own list, and an official only that of a real account
  // that they name. So whether it's refused doesn't depend on anyone's stock.
  claim succeeds == match filter.account {
    none => role < official_role
    some(id) => state.accounts.row(id) is not none and (id == user or role >= official_role)
  }

  // Each lot is that account's, and has the status that was asked for.
  claim if succeeds {
    every item in result.items {
      state.lots.row(item.id) is some(lot)
        and is_party(filter.account else user, lot)
        and lot.status == (filter.status else lot.status)
    }
  }

  claim if succeeds {
    every item in result.items { item.recalled == (filter.recalled else item.recalled) }
  }

  claim if succeeds {
    every item in result.items { is_as_saved(state, item) }
  }

  Filter { status, recalled, .. } = filter
  account = access.account_to_list(state, user, role, filter.account)
  lots = match status {
    none => state.lots.all_with_key(it => it.party, account)
    some(only) => state.lots.all_with_key(it => it.party_and_status, (account, only.name))
  }

  // A filtered page may pass over many lots, so the closures are read just once.
  by_area = if recalled is none { Map<Text, List<Closure>>() } else { closures_by_area(state) }
  page = lots.page<(Text, Lot)>(wanted.cursor, wanted.limit, (id, lot) => {
    is_wanted = recalled is none or recalled == is_covered(state, by_area, lot)
    if is_wanted { (id, lot) } else { none }
  })

  Listing { items: page.items.map(((id, lot)) => show(state, id, lot)), next: page.next }
}

fn closures_by_area(state: State) -> Map<Text, List<Closure>> {
  claim every lot: Lot { is_covered(state, result, lot) == state.is_unsafe(lot) }

  closures = state.closures.all().values()
  by_area = closures.group_by(closure => closure.area)
  prove every _, group in by_area {
    every closure in group { closures.has(closure) }
  }

  prove every closure in closures {
    any id: Text { state.closures.row(id) == closure }
  }

  prove every closure in closures {
    by_area.get(closure.area) is some(group) and group.has(closure)
  }

  by_area
}

// `State.is_recalled`, with the closures already read.
fn is_covered(state: State, by_area: Map<Text, List<Closure>>, lot: Lot) -> Bool {
  state.harvests.get(lot.harvest) is some(harvest)
    and by_area.get(harvest.area) is some(closures)
    and closures.any(closure => closure.covers(harvest))
}

// The response to a change, which shows the lot as that has left it.
fn changed_lot(state: State, tx: Tx, id: Str, status: u16 = 200) -> Response {
  http.json_of(status, view(state, tx.user_id, tx.role, id))
}

data Counted is Json { count: Count }

fn split(caller: SignedIn<Text>, request: Request, id: Str, body: Counted) -> Response {
  database.write(request, caller, (state, tx) => {
    piece_id = custody.split(edit state, edit tx, id, body.count)
    changed_lot(state, tx, piece_id, status: 201)
  })
}

data Shipment is Json { to: Text }

fn forward(caller: SignedIn<Text>, request: Request, id: Str, body: Shipment) -> Response {
  database.write(request, caller, (state, tx) => {
    custody.forward(edit state, edit tx, id, body.to)
    changed_lot(state, tx, id)
  })
}

fn return_lot(
  caller: SignedIn<Text>,
  request: Request,
  id: Str,
  body: http.Body,
  fields: http.Later<NoFields>,
) -> Response {
  inputs.refuse_fields(body, fields)
  database.write(request, caller, (state, tx) => {
    custody.return_lot(edit state, edit tx, id)
    changed_lot(state, tx, id)
  })
}

fn receive(caller: SignedIn<Text>, request: Request, id: Str, body: Counted) -> Response {
  database.write(request, caller, (state, tx) => {
    custody.receive(edit state, edit tx, id, body.count)
    changed_lot(state, tx, id)
  })
}

fn refuse(
  caller: SignedIn<Text>,
  request: Request,
  id: Str,
  body: http.Body,
  fields: http.Later<NoFields>,
) -> Response {
  inputs.refuse_fields(body, fields)
  database.write(request, caller, (state, tx) => {
    custody.refuse(edit state, edit tx, id)
    changed_lot(state, tx, id)
  })
}

fn take_back(
  caller: SignedIn<Text>,
  request: Request,
  id: Str,
  body: http.Body,
  fields: http.Later<NoFields>,
) -> Response {
  inputs.refuse_fields(body, fields)
  database.write(request, caller, (state, tx) => {
    custody.take_back(edit state, edit tx, id)
    changed_lot(state, tx, id)
  })
}

fn sell(caller: SignedIn<Text>, request: Request, id: Str, body: Counted) -> Response {
  database.write(request, caller, (state, tx) => {
    sold_id = custody.sell(edit state, edit tx, id, body.count)
    changed_lot(state, tx, sold_id)
  })
}

fn destroy(caller: SignedIn<Text>, request: Request, id: Str, body: Counted) -> Response {
  database.write(request, caller, (state, tx) => {
    destroyed_id = custody.destroy(edit state, edit tx, id, body.count)
    changed_lot(state, tx, destroyed_id)
  })
}
