// The route by which an official sees how far a recall has got, and who hasn't answered.
import format { Flat }
import json { Json }
import server/http { Request, Response, Staff }
import server/verbs { Verbs }
import ./accounts { AccountJson }
import ./closures { ClosureJson }
import ./holdings { Holding, Place }
import ./report { Detail, Tally }
import ./state { database, State }
import ./stock { Closure, Lot }

pub fn add_routes(edit router: http.Router<Text>) {
  router.with(report.limits, group => group.read("GET /closures/:id/progress", get))
}

data Progress is Json { closure: ClosureJson, totals: Tally, complete: Bool, accounts: List<Entry> }

// Someone who has a notice, and what it says.
data Entry is Json { account: AccountJson, holding: Flat<Holding>, acknowledged_at: Moment? }

fn get(_: Staff<Text>, request: Request, id: Str) -> Response {
  database.read(request, state => {
    http.json_of(200, progress_of(state, id, closures.standing(state, id)))
  })
}

// It says what this account's notice does.
spec fn is_as_noticed(state: State, closure_id: Text, closure: Closure, entry: Entry) -> Bool {
  holdings.is_holding_of(state, closure, entry.account.id, entry.holding.value)
    and holdings.has_oysters(entry.holding.value)
    and entry.acknowledged_at == state.acknowledgements.row((closure_id, entry.account.id))?.at
}

spec fn has_saved_contact(state: State, entry: Entry) -> Bool {
  state.accounts.row(entry.account.id)?.contact == entry.account.contact
}

// It's gone, and whoever had it last has heard of the closure.
spec fn is_settled(state: State, closure_id: Text, lot: Lot) -> Bool {
  lot.status is :sold | :destroyed
    and state.acknowledgements.row((closure_id, lot.holder)) is not none
}

spec fn total(entries: [Entry], place: Place) -> Int {
  entries.sum(entry => entry.holding.value.at(place))
}

fn progress_of(state: State, closure_id: Text, closure: Closure) -> Progress {
  // It has everyone with a notice, once, and nobody else.
  claim every entry in result.accounts { is_as_noticed(state, closure_id, closure, entry) }
  claim result.accounts.all_distinct(entry => entry.account.id)
  claim every account: Text {
    result.accounts.any(entry => entry.account.id == account)
      or holdings.is_holding_of(state, closure, account, holdings.nothing)
  }

  claim every entry in result.accounts { has_saved_contact(state, entry) }

  // Their counts add up to the report's totals.
  claim total(result.accounts, :held) == result.totals.held
    and total(result.accounts, :outgoing) == result.totals.in_transit
    and total(result.accounts, :incoming) == result.totals.in_transit
    and total(result.accounts, :sold) == result.totals.sold
    and total(result.accounts, :destroyed) == result.totals.destroyed

  claim result.complete == every id: Text {
    if state.lots.row(id) is some(lot) and holdings.is_under(state, closure, lot) {
      is_settled(state, closure_id, lot)
    }
  }

  // Nobody with a notice goes uncalled, whatever they say became of their oysters.
  claim if result.complete {
    every account: Text {
      holdings.is_holding_of(state, closure, account, holdings.nothing)
        or state.acknowledgements.row((closure_id, account)) is not none
    }
  }

  entries = entries_for(state, closure_id, holdings.by_account(state, closure))
  totals = totals_under(state, closure)
  complete = entries.all(entry => entry.is_done())
  prove every id: Text {
    if state.lots.row(id) is some(lot) and holdings.is_under(state, closure, lot) {
      any entry in entries {
        entry.account.id == lot.holder and holdings.includes(entry.holding.value, lot)
      }
    }
  } by {
    holdings.holder_has_lot(state, closure, id)
  }

  prove every entry in entries {
    entry.is_done() or any id: Text {
      state.lots.row(id) is some(lot)
        and holdings.is_under(state, closure, lot)
        and not is_settled(state, closure_id, lot)
    }
  } by {
    prove is_as_noticed(state, closure_id, closure, entry)
    prove entry.holding.value != holdings.nothing
    holdings.counts_are_of_lots(state, closure, entry.account.id, entry.holding.value)
  }

  Progress { closure: closures.show(closure_id, closure), totals, complete, accounts: entries }
}

// Whether they have nothing in stock or in transit, and have acknowledged.
fn Entry.is_done(self) -> Bool {
  Holding { held, outgoing, .. } = @holding.value
  held == 0 and outgoing == 0 and @acknowledged_at is not none
}

fn totals_under(state: State, closure: Closure) -> Tally {
  spec ids = state.recalled_by(closure)
  spec rows = state.lots.entries()
  claim result.held == ids.sum(id => report.oysters(rows, id, :held))
  claim result.in_transit == ids.sum(id => report.oysters(rows, id, :in_transit))
  claim result.sold == ids.sum(id => report.oysters(rows, id, :sold))
  claim result.destroyed == ids.sum(id => report.oysters(rows, id, :destroyed))

  report.on_harvests(state, state.recalled_by(closure), Detail.sums).totals
}

// Lists them in the order that an official would call them.
fn entries_for(state: State, closure_id: Text, found: Map<Text, Holding>) -> List<Entry> {
  claim every entry in result {
    found.get(entry.account.id) == entry.holding.value
      and entry.acknowledged_at == state.acknowledgements.row((closure_id, entry.account.id))?.at
  }

  claim every entry in result { has_saved_contact(state, entry) }
  claim result.all_distinct(entry => entry.account.id)
  claim every account, _ in found { result.any(entry => entry.account.id == account) }
  claim every place: Place { total(result, place) == holdings.all_parts(found, place) }

  var entries = found.map((id, holding) => {
    account = state.accounts.get(id) else panic("an account is never removed")
    acknowledged_at = state.acknowledgements.get((closure_id, id))?.at
    Entry { account: accounts.show(id, account), holding: Flat(holding), acknowledged_at }
  })

  entries.sort_by(it => (it.acknowledged_at is not none, -it.holding.value.held, it.account.id[..]))
  entries
}
