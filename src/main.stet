// Traces tagged oyster harvests through dealers, and accounts for them when waters are closed.
// NOTES.md lists what must always hold, and `State.rules` in rules.stet enforces it.
import codec
import cores
import settings
import system
import server/auth
import server/config
import server/http
import server/saved_state
import ./accounts
import ./areas
import ./closures
import ./lots
import ./notices
import ./privacy
import ./progress
import ./state { database, official_role }
import ./trace

// The routes that growers and dealers may call. None may reveal other people's stock.
const trade_routes: List<Text> = [
  "GET /areas",
  "GET /dealers",
  "GET /closures",
  "POST /harvests",
  "GET /lots",
  "GET /lots/:id",
  "POST /lots/:id/split",
  "POST /lots/:id/forward",
  "POST /lots/:id/return",
  "POST /lots/:id/receive",
  "POST /lots/:id/refuse",
  "POST /lots/:id/take-back",
  "POST /lots/:id/sell",
  "POST /lots/:id/destroy",
  "GET /notices",
  "POST /closures/:id/acknowledge",
]

fn add_routes(edit router: http.Router<Text>) {
  // Every other route is for officials alone, and only the health check needs no token.
  claim before http.Router.adds(_, route, _) {
    route.entry is :staff
      or (route.entry is :credential and trade_routes.has(route.text))
      or route.text == "GET /healthz"
  }

  accounts.add_routes(edit router)
  areas.add_routes(edit router)
  lots.add_routes(edit router)
  closures.add_routes(edit router)
  notices.add_routes(edit router)
  progress.add_routes(edit router)
  trace.add_routes(edit router)
  router.health("/healthz", () => true)
}

fn sign_in(officials: config.Tokens, request: http.SignInRequest) -> auth.SignIn<Text> {
  if auth.verify_token(request.bearer(), officials) is some(proof) {
    return auth.by_proof(proof, official_role)
  }

  auth.by_hash(request.bearer(), hash => {
    (id, _) =
      database.state().accounts.find(it => it.token_hash, codec.hex(hash)) else return :unknown
    :found(id, 0)
  })
}

// The rules know a caller by name, so an official who had an account's id could act for it. A new
// account's id is random, so it's enough to check those that are saved.
fn check_names(officials: config.Tokens) {
  for name in officials.names() {
    if database.state().accounts.has(name) {
      fail settings.invalid("OFFICIAL_TOKENS", "has the name {name}, which is an account's id")
    }
  }
}

// The daily limit already bounds an account's keys. A limit of their own would stop a busy dealer
// from signing for a recalled lot.
const store_options = saved_state.Options { max_idempotency_keys_per_caller: system.no_limit }

fn main() {
  system.private_file_modes()  // so that this machine's other users can't read what it saves
  host = settings.host("HOST") else "127.0.0.1"
  port = settings.port("PORT") else 8080
  officials = config.tokens_from_env("OFFICIAL_TOKENS")
  http_config = http.Config { max_body: 65_536, logged_params: ["id"], staff_role: official_role }

  // Check the settings first, since opening the data may upgrade it, and that can't be undone.
  http_config.validate(host)
  with saved_state.Store = database.open(store_options) {
    check_names(officials)
    cores.each(config.core_count(port), _ => {
      http.serve(
        host,
        port,
        http_config,
        request => sign_in(officials, request),
        http.coded_errors,
        add_routes,
        store: database.upkeep(),
      )
    })
  }
}
