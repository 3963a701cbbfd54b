// The route by which an official sees how far a recall has got, and who hasn't answered.
import error
import format { Flat }
import json { Json }
import server/http { Request, Response, Staff }
import server/verbs { Verbs }
import ./accounts { AccountJson }
import ./closures { ClosureJson }
import ./holdings { Holding }
import ./report { Detail, Tally }
import ./state { database, State }
import ./stock { Closure }

pub fn add_routes(edit router: http.Router<Text>) {
  router.with(report.limits, group => group.read("GET /closures/:id/progress", get))
}

data Progress is Json { closure: ClosureJson, totals: Tally, complete: Bool, accounts: List<Entry> }

// Someone who has a notice, and what it says.
data Entry is Json { account: AccountJson, holding: Flat<Holding>, acknowledged_at: Moment? }

fn get(_: Staff<Text>, request: Request, id: Str) -> Response {
  database.read(request, state => {
    http.json_of(200, progress_of(state, id, error.found(state.closures.get(id))))
  })
}

fn progress_of(state: State, closure_id: Text, closure: Closure) -> Progress {
  var entries = holdings.by_account(state, closure).map((id, holding) => {
    account = state.accounts.get(id) else panic("an account is never removed")
    acknowledged_at = state.acknowledgements.get((closure_id, id))?.at
    Entry { account: accounts.show(id, account), holding: Flat(holding), acknowledged_at }
  })

  entries.sort_by(it => (it.acknowledged_at is not none, -it.holding.value.held, it.account.id[..]))
  totals = report.on_closure(state, closure, Detail.sums).totals
  complete = totals.held == 0
    and totals.in_transit == 0
    and entries.all(it => it.holding.value.sold == 0 or it.acknowledged_at is not none)
  Progress { closure: closures.show(closure_id, closure), totals, complete, accounts: entries }
}
