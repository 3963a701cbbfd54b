// The routes that tell an account of the closures that cover its oysters, and let it say that it
// has heard.
//
// A notice is worked out from the lots each time and not saved, so it follows them as they move.
import error
import format { Flat }
import json { Json }
import server/http { Request, Response, SignedIn }
import server/saved_state { Tx }
import server/verbs { Verbs }
import ./access
import ./closures { ClosureJson }
import ./holdings { Holding }
import ./inputs { NoFields }
import ./paging { Listing, Wanted }
import ./state { Acknowledgement, database, official_role, State }
import ./stock { Closure }

pub fn add_routes(edit router: http.Router<Text>) {
  router.read("GET /notices", list)
  router.write("POST /closures/:id/acknowledge", acknowledge)
}

pub data Notice is Json { closure: ClosureJson, holding: Flat<Holding>, acknowledged_at: Moment? }

fn show(state: State, account: Str, id: Str, closure: Closure, holding: Holding) -> Notice {
  acknowledged_at = state.acknowledgements.get((id, account))?.at
  Notice { closure: closures.show(id, closure), holding: Flat(holding), acknowledged_at }
}

// It has this account's own oysters under one standing closure, and their own acknowledgement.
spec fn is_notice_of(state: State, account: Text, notice: Notice) -> Bool {
  state.closures.row(notice.closure.id) is some(closure)
    and closure.withdrawal is none
    and holdings.is_holding_of(state, closure, account, notice.holding.value)
    and notice.acknowledged_at == state.acknowledgements.row((notice.closure.id, account))?.at
}

fn list(caller: SignedIn<Text>, request: Request, wanted: Wanted) -> Listing<Notice> {
  access.permit_notices(caller.role)
  database.read(request, state => page_of_notices(state, caller.id, wanted))
}

// Lists an account's notices, newest closure first.
pub fn page_of_notices(state: State, account: Text, wanted: Wanted) -> Listing<Notice> {
  claim every notice in result.items { is_notice_of(state, account, notice) }

  own = holdings.by_tag(state, account)
  newest_first = state.closures.all().reversed()
  page = newest_first.page<(Text, Closure)>(wanted.cursor, wanted.limit, (id, closure) => {
    if own.any((tag, _) => closure.covers(tag)) { (id, closure) } else { none }
  })

  items = page.items.map(((id, closure)) => {
    show(state, account, id, closure, holdings.under(closure, own))
  })

  Listing { items, next: page.next }
}

fn acknowledge(
  caller: SignedIn<Text>,
  request: Request,
  id: Str,
  body: http.Body,
  fields: http.Later<NoFields>,
) -> Response {
  inputs.refuse_fields(body, fields)
  database.write(request, caller, (state, tx) => {
    http.json_of(200, add_acknowledgement(edit state, tx, id))
  })
}

// Acknowledges a closure for `tx.user_id`, and returns their notice of it.
fn add_acknowledgement(edit state: State, tx: Tx, id: Str) -> Notice {
  claim succeeds
    == (tx.role < official_role
      and (old state).closures.row(id) is some(closure)
      and closure.withdrawal is none
      and not holdings.is_holding_of(old state, closure, tx.user_id, holdings.nothing)
      and (old state).acknowledgements.row((id, tx.user_id)) is none)

  claim if succeeds {
    result.closure.id == id
      and result.acknowledged_at == tx.now
      and is_notice_of(state, tx.user_id, result)
  }

  access.permit_notices(tx.role)
  closure = closures.standing(state, id)
  holding = holdings.under(closure, holdings.by_tag(state, tx.user_id))
  if holding == holdings.nothing {
    fail error.conflict("The closure covers none of your lots.", code: "no_notice")
  }

  if state.acknowledgements.has((id, tx.user_id)) {
    fail error.conflict("You've already acknowledged the closure.", code: "already_acknowledged")
  }

  state.acknowledgements.insert((id, tx.user_id), Acknowledgement { at: tx.now })
  show(state, tx.user_id, id, closure, holding)
}
