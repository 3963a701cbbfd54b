// The routes by which an official traces one harvest, without closing anything.
import error
import json { Json }
import server/http { Request, Response, Staff }
import server/verbs { Verbs }
import ./paging { Listing, Wanted }
import ./report { WantedReport }
import ./state { database }
import ./stock { Action, Step }

pub fn add_routes(edit router: http.Router<Text>) {
  router.read("GET /harvests/:id/trail", get_trail)
  router.with(report.limits, group => group.read("GET /harvests/:id/report", get_report))
}

data StepJson is Json {
  at: Moment,
  account: Text,
  action: Action,
  lot: Text,
  count: Int,
  cut_from: Text?,
  to: Text?,
}

fn show(step: Step) -> StepJson {
  Step { at, account, action, lot, count, cut_from, to } = step
  StepJson { at, account, action, lot, count, cut_from, to }
}

fn get_trail(_: Staff<Text>, request: Request, id: Str, wanted: Wanted) -> Listing<StepJson> {
  database.read(request, state => {
    if not state.harvests.has(id) { fail error.not_found() }
    Listing(state.trail.all().under(id).page(wanted.cursor, wanted.limit, (_, step) => show(step)))
  })
}

fn get_report(_: Staff<Text>, request: Request, id: Str, wanted: WantedReport) -> Response {
  database.read(request, state => {
    if not state.harvests.has(id) { fail error.not_found() }
    http.json_of(200, report.on_harvests(state, [id], wanted.detail))
  })
}
