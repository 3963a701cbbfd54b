// The routes that tell an account of the closures that cover its oysters, and let it say that it
// has heard.
//
// A notice is worked out from the lots each time and not saved, so it follows them as they move.
import error
import format { Flat }
import json { Json }
import server/http { Request, Response, SignedIn }
import server/saved_state { Tx }
import server/verbs { Verbs }
import ./access
import ./closures { ClosureJson }
import ./holdings { Holding }
import ./inputs { NoFields }
import ./paging { Listing, Wanted }
import ./state { Acknowledgement, database, State }
import ./stock { Closure }

pub fn add_routes(edit router: http.Router<Text>) {
  router.read("GET /notices", list)
  router.write("POST /closures/:id/acknowledge", acknowledge)
}

pub data Notice is Json { closure: ClosureJson, holding: Flat<Holding>, acknowledged_at: Moment? }

fn show(state: State, account: Str, id: Str, closure: Closure, holding: Holding) -> Notice {
  acknowledged_at = state.acknowledgements.get((id, account))?.at
  Notice { closure: closures.show(id, closure), holding: Flat(holding), acknowledged_at }
}

fn list(caller: SignedIn<Text>, request: Request, wanted: Wanted) -> Listing<Notice> {
  access.permit_notices(caller.role)
  database.read(request, state => page_of_notices(state, caller.id, wanted))
}

// Lists an account's notices, newest closure first.
pub fn page_of_notices(state: State, account: Text, wanted: Wanted) -> Listing<Notice> {
  own = holdings.by_tag(state, account)
  newest_first = state.closures.all().reversed()
  Listing(newest_first.page<Notice>(wanted.cursor, wanted.limit, (id, closure) => {
    holding = holdings.under(closure, own)
    if holding == holdings.nothing { return none }
    show(state, account, id, closure, holding)
  }))
}

fn acknowledge(
  caller: SignedIn<Text>,
  request: Request,
  id: Str,
  body: http.Body,
  fields: http.Later<NoFields>,
) -> Response {
  inputs.refuse_fields(body, fields)
  database.write(request, caller, (state, tx) => {
    http.json_of(200, add_acknowledgement(edit state, tx, id))
  })
}

// Acknowledges a closure for `tx.user_id`, and returns their notice of it.
fn add_acknowledgement(edit state: State, tx: Tx, id: Str) -> Notice {
  access.permit_notices(tx.role)
  closure = error.found(state.closures.get(id))
  holding = holdings.under(closure, holdings.by_tag(state, tx.user_id))
  if holding == holdings.nothing {
    fail error.conflict("The closure covers none of your lots.", code: "no_notice")
  }

  if state.acknowledgements.has((id, tx.user_id)) {
    fail error.conflict("You've already acknowledged the closure.", code: "already_acknowledged")
  }

  state.acknowledgements.insert((id, tx.user_id), Acknowledgement { at: tx.now })
  show(state, tx.user_id, id, closure, holding)
}
