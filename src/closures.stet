// The routes for closing and reopening an area, for withdrawing a closure, and for its report.
import error
import format { Flat }
import json { Json }
import time { Date }
import server/http { Created, Reply, Request, Response, SignedIn, Staff }
import server/saved_state { Tx }
import server/verbs { Verbs }
import ./inputs { NoFields }
import ./paging { Listing, Wanted }
import ./report { Detail, Report, WantedReport }
import ./state { AreaCode, database, State }
import ./stock { Closure, Lot, Reason, Withdrawal }

pub fn add_routes(edit router: http.Router<Text>) {
  router.read("GET /closures", list)
  router.write("PUT /closures/:id/last-day", set_last_day)
  router.write("POST /closures/:id/withdraw", withdraw)
  router.with(report.limits, group => {
    group.write("POST /closures", declare)
    group.read("GET /closures/:id/report", get_report)
  })
}

pub data ClosureJson is Json {
  id: Text,
  area: Text,
  first_day: Date,
  last_day: Date?,
  reason: Text,
  official: Text,
  declared_at: Moment,
  withdrawn_at: Moment?,
  withdrawn_by: Text?,
}

pub fn show(id: Str, closure: Closure) -> ClosureJson {
  Closure { area, first_day, last_day, reason, official, declared_at, withdrawal } = closure
  ClosureJson {
    id,
    area,
    first_day,
    last_day,
    reason,
    official,
    declared_at,
    withdrawn_at: withdrawal?.at,
    withdrawn_by: withdrawal?.official,
  }
}

// Every route under /closures/:id finds its closure here, since a withdrawn one can only be listed.
pub fn standing(state: State, id: Str) -> Closure {
  claim succeeds == (state.closures.row(id) is some(saved) and saved.withdrawal is none)
  claim if succeeds { state.closures.row(id) == result }

  closure = error.found(state.closures.get(id))
  if closure.is_withdrawn() {
    fail error.conflict("The closure has been withdrawn.", code: "withdrawn")
  }

  closure
}

data NewClosure is Json { area: AreaCode, first_day: Date, last_day: Date?, reason: Reason = "" }

// The closure is saved before its report is made. So it takes effect even if the report fails, and
// a long report holds up nobody's writes.
fn declare(official: Staff<Text>, request: Request, new: NewClosure) -> Response {
  saved = save(official, request, new)
  if saved.status != 201 { return saved }

  // A repeated request has only the stored response to say which closure it made.
  body = saved.bytes()?.utf8() else panic("the response is JSON")
  closure =
    json.try_decode<ClosureJson>(body) else panic("the response to a saved closure is that closure")
  recall_report(request, closure.id, detail: none, status: 201)
}

fn save(official: Staff<Text>, request: Request, new: NewClosure) -> Response {
  NewClosure { area, first_day, last_day, reason } = new
  database.write(request, official, (state, tx) => {
    // A slip in the area or the dates would give an empty report, which looks like good news.
    if not state.areas.has(area) {
      fail error.bad_request("No area has that code.", code: "unknown_area")
    }

    if not stock.has_come(first_day, tx.now) {
      fail error.bad_request("A closure can't start in the future.", code: "future_date")
    }

    if last_day is some(day) { check_order(first_day, day) }
    id = tx.new_id()
    closure = Closure {
      area,
      first_day,
      last_day,
      reason,
      official: tx.user_id,
      declared_at: tx.now,
    }

    state.closures.insert(id, closure)
    tx.allow_when_full()
    Created(show(id, closure)).respond()
  })
}

fn check_order(first_day: Date, last_day: Date) {
  if last_day < first_day {
    fail error.bad_request("A closure can't end before it starts.", code: "ends_too_early")
  }
}

data Ending is Json { last_day: Date }

// Reopens the area for harvests after that day. It can also extend a closure that had an end, which
// everyone then has to acknowledge again.
fn set_last_day(official: Staff<Text>, request: Request, id: Str, ending: Ending) -> Response {
  database.write(request, official, (state, _) => {
    closure = standing(state, id)
    check_order(closure.first_day, ending.last_day)
    changed = Closure { ..closure, last_day: ending.last_day }
    if state.would_drop_harvest(closure, changed) {
      fail error.conflict(
        "The closure has recalled a harvest from after that day.",
        code: "would_release",
      )
    }

    state.closures.put(id, changed)
    if stock.is_extension(closure, changed) { _ = state.acknowledgements.remove_range(:under(id)) }
    http.json_of(200, show(id, changed))
  })
}

fn withdraw(
  official: Staff<Text>,
  request: Request,
  id: Str,
  body: http.Body,
  fields: http.Later<NoFields>,
) -> Response {
  inputs.refuse_fields(body, fields)
  database.write(request, official, (state, tx) => {
    http.json_of(200, add_withdrawal(edit state, tx, id))
  })
}

// Withdraws a closure for `tx.user_id`, and returns it as that leaves it.
fn add_withdrawal(edit state: State, tx: Tx, id: Str) -> ClosureJson {
  spec saved = (old state).closures.row(id)
  claim succeeds
    == (saved is some(was) and was.withdrawal is none and every harvest_id: Text {
      if (old state).harvests.row(harvest_id) is some(harvest) and was.covers(harvest) {
        (old state).is_covered_without(id, harvest)
      }
    })

  claim if succeeds {
    saved is some(was)
      and state.closures.row(id)
        == Closure { ..was, withdrawal: Withdrawal { official: tx.user_id, at: tx.now } }
      and (result.id, result.official, result.declared_at) == (id, was.official, was.declared_at)
      and result.withdrawn_by == tx.user_id
      and result.withdrawn_at == tx.now
  }

  // No lot is freed or caught by it.
  claim every lot: Lot { state.is_unsafe(lot) == (old state).is_unsafe(lot) }

  closure = standing(state, id)
  if state.would_free_harvest(id, closure) {
    fail error.conflict(
      "The closure has recalled a harvest that no other closure covers.",
      code: "would_release",
    )
  }

  withdrawn = Closure { ..closure, withdrawal: Withdrawal { official: tx.user_id, at: tx.now } }
  state.closures.put(id, withdrawn)
  show(id, withdrawn)
}

fn get_report(_: Staff<Text>, request: Request, id: Str, wanted: WantedReport) -> Response {
  recall_report(request, id, wanted.detail, status: 200)
}

data RecallReport is Json { closure: ClosureJson, report: Flat<Report> }

// One read sees the data at one moment, so the report adds up even while lots are moving.
fn recall_report(request: Request, id: Str, detail: Detail?, status: u16) -> Response {
  database.read(request, state => {
    closure = standing(state, id)
    found = report.on_closure(state, closure, detail)
    http.json_of(status, RecallReport { closure: show(id, closure), report: Flat(found) })
  })
}

// Closures are notices to the whole trade, so anyone who's signed in may list them, newest first.
fn list(_: SignedIn<Text>, request: Request, wanted: Wanted) -> Listing<ClosureJson> {
  database.read(request, state => {
    closures = state.closures.all().reversed()
    Listing(closures.page(wanted.cursor, wanted.limit, (id, closure) => show(id, closure)))
  })
}
