// The routes for tagging a harvest, and for its lots.
import error
import json { Json }
import time { Date }
import server/http { Request, Response, SignedIn }
import server/verbs { Verbs }
import ./access
import ./custody
import ./paging { Listing, PageSize }
import ./state { AreaCode, database, State }
import ./stock { Count, Harvest, Lot, Status }

pub fn add_routes(edit router: http.Router<Text>) {
  router.write("POST /harvests", tag)
  router.read("GET /lots", list)
  router.read("GET /lots/:id", get)
  router.write("POST /lots/:id/split", split)
  router.write("POST /lots/:id/forward", forward)
  router.write("POST /lots/:id/receive", receive)
  router.write("POST /lots/:id/take-back", take_back)
  router.write("POST /lots/:id/sell", sell)
  router.write("POST /lots/:id/destroy", destroy)
}

pub data HarvestJson is Json { id: Text, grower: Text, area: Text, date: Date, count: Int }

pub fn show_harvest(id: Str, harvest: Harvest) -> HarvestJson {
  Harvest { grower, area, date, count } = harvest
  HarvestJson { id, grower, area, date, count }
}

data LotJson is Json {
  id: Text,
  count: Int,
  status: Status,
  recalled: Bool,
  holder: Text,
  recipient: Text?,
  harvest: HarvestJson,
}

fn show(state: State, id: Str, lot: Lot) -> LotJson {
  Lot { count, status, holder, recipient, .. } = lot
  harvest = state.harvest_of(lot)
  recalled = state.is_recalled(harvest)
  LotJson {
    id,
    count,
    status,
    recalled,
    holder,
    recipient,
    harvest: show_harvest(lot.harvest, harvest),
  }
}

data NewHarvest is Json { area: AreaCode, date: Date, count: Count }

fn tag(caller: SignedIn<Text>, request: Request, new: NewHarvest) -> Response {
  database.write(request, caller, (state, tx) => {
    lot_id = custody.tag(edit state, edit tx, new.area, new.date, new.count)
    changed_lot(state, lot_id, status: 201)
  })
}

fn get(caller: SignedIn<Text>, request: Request, id: Str) -> LotJson {
  database.read(
    request,
    state => show(state, id, access.visible_lot(state, caller.id, caller.role, id)),
  )
}

data WantedLots is http.Query {
  account: Text?,
  status: Status?,
  cursor: Text = "",
  limit: PageSize = 100,
}

// Lists the lots that an account answers for, and those that are on their way to it.
fn list(caller: SignedIn<Text>, request: Request, wanted: WantedLots) -> Listing<LotJson> {
  account = wanted.account else caller.id
  access.permit_listing_lots(caller, account)
  database.read(request, state => {
    if wanted.account is not none and not state.accounts.has(account) { fail error.not_found() }
    lots = state.lots.all_with_key(it => it.party, account)
    Listing(lots.page(wanted.cursor, wanted.limit, (id, lot) => {
      if wanted.status is some(status) and lot.status != status { return none }
      some(show(state, id, lot))
    }))
  })
}

// The response to a change, which shows the lot as that has left it.
fn changed_lot(state: State, id: Str, status: u16 = 200) -> Response {
  http.json_of(status, show(state, id, state.lots.get(id) else panic("the change saved this lot")))
}

data Counted is Json { count: Count }

fn split(caller: SignedIn<Text>, request: Request, id: Str, body: Counted) -> Response {
  database.write(request, caller, (state, tx) => {
    piece_id = custody.split(edit state, edit tx, id, body.count)
    changed_lot(state, piece_id, status: 201)
  })
}

data Shipment is Json { to: Text }

fn forward(caller: SignedIn<Text>, request: Request, id: Str, body: Shipment) -> Response {
  database.write(request, caller, (state, tx) => {
    custody.forward(edit state, edit tx, id, body.to)
    changed_lot(state, id)
  })
}

fn receive(caller: SignedIn<Text>, request: Request, id: Str, body: Counted) -> Response {
  database.write(request, caller, (state, tx) => {
    custody.receive(edit state, edit tx, id, body.count)
    changed_lot(state, id)
  })
}

fn take_back(caller: SignedIn<Text>, request: Request, id: Str) -> Response {
  database.write(request, caller, (state, tx) => {
    custody.take_back(edit state, edit tx, id)
    changed_lot(state, id)
  })
}

fn sell(caller: SignedIn<Text>, request: Request, id: Str, body: Counted) -> Response {
  database.write(request, caller, (state, tx) => {
    sold_id = custody.sell(edit state, edit tx, id, body.count)
    changed_lot(state, sold_id)
  })
}

fn destroy(caller: SignedIn<Text>, request: Request, id: Str, body: Counted) -> Response {
  database.write(request, caller, (state, tx) => {
    destroyed_id = custody.destroy(edit state, edit tx, id, body.count)
    changed_lot(state, destroyed_id)
  })
}
