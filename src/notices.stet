// The routes that tell an account of the closures that cover its oysters.
//
// A notice is worked out from the lots each time and not saved, so it follows them as they move.
import format { Flat }
import json { Json }
import server/http { Request, SignedIn }
import server/verbs { Verbs }
import ./access
import ./closures { ClosureJson }
import ./holdings { Holding }
import ./paging { Listing, Wanted }
import ./state { database, State }

pub fn add_routes(edit router: http.Router<Text>) { router.read("GET /notices", list) }

pub data Notice is Json { closure: ClosureJson, holding: Flat<Holding> }

fn list(caller: SignedIn<Text>, request: Request, wanted: Wanted) -> Listing<Notice> {
  access.permit_notices(caller.role)
  database.read(request, state => page_of_notices(state, caller.id, wanted))
}

// Lists an account's notices, newest closure first.
pub fn page_of_notices(state: State, account: Text, wanted: Wanted) -> Listing<Notice> {
  own = holdings.by_tag(state, account)
  newest_first = state.closures.all().reversed()
  Listing(newest_first.page<Notice>(wanted.cursor, wanted.limit, (id, closure) => {
    holding = holdings.under(closure, own)
    if holding == holdings.nothing { return none }
    Notice { closure: closures.show(id, closure), holding: Flat(holding) }
  }))
}
