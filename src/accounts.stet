// The routes for growers' and dealers' accounts. Officials have none, since their tokens are a
// setting.
import codec
import error
import format { Flat }
import json { Json }
import server/auth
import server/http { Created, Reply, Request, Response, SignedIn, Staff }
import server/verbs { Verbs }
import ./inputs { NoFields }
import ./paging { Listing, Wanted }
import ./state { Account, database, Name, State, TokenReplacement, Trade }

pub fn add_routes(edit router: http.Router<Text>) {
  router.write("POST /accounts", add)
  router.read("GET /accounts", list)
  router.write("POST /accounts/:id/token", replace_token)
  router.write("PUT /accounts/:id/contact", set_contact)
  router.read("GET /dealers", list_dealers)
}

// What an official sees of an account.
pub data AccountJson is Json { id: Text, trade: Trade, name: Text, contact: Text }

pub fn show(id: Str, account: Account) -> AccountJson {
  AccountJson { id, trade: account.trade, name: account.name, contact: account.contact }
}

data NewAccount is Json { trade: Trade, name: Name, contact: Name }

fn add(official: Staff<Text>, request: Request, new: NewAccount) -> Response {
  token = auth.new_token()
  token_hash = codec.hex(token.hash)
  response = database.write(request, official, (state, tx) => {
    id = tx.new_id()
    account = Account { trade: new.trade, name: new.name, contact: new.contact, token_hash }
    state.accounts.insert(id, account)
    Created(show(id, account)).respond()
  })

  response.with_token("token", token)
}

// The old token stops working. The account keeps its lots, and its place in any report.
fn replace_token(
  official: Staff<Text>,
  request: Request,
  id: Str,
  body: http.Body,
  fields: http.Later<NoFields>,
) -> Response {
  inputs.refuse_fields(body, fields)
  token = auth.new_token()
  token_hash = codec.hex(token.hash)
  response = database.write(request, official, (state, tx) => {
    var account = error.found(state.accounts.get(id))

    // A rule allows the record below only if the token really changes. A random token won't match
    // the old one, but that rule's proof can't know so without this check.
    if account.token_hash == token_hash { panic("a new random token differs from the old one") }
    account.token_hash = token_hash
    state.accounts.put(id, account)
    replacement = TokenReplacement { official: tx.user_id, at: tx.now }
    state.token_replacements.insert((id, tx.new_id()), replacement)
    tx.allow_when_full()
    http.json_of(200, show(id, account))
  })

  response.with_token("token", token)
}

data NewContact is Json { contact: Name }

fn set_contact(official: Staff<Text>, request: Request, id: Str, new: NewContact) -> Response {
  database.write(request, official, (state, _) => {
    http.json_of(200, correct_contact(edit state, id, new.contact))
  })
}

// Returns the account as that leaves it.
fn correct_contact(edit state: State, id: Str, contact: Name) -> AccountJson {
  spec saved = (old state).accounts.row(id)
  claim succeeds == (saved is not none)
  claim if succeeds {
    saved is some(was) and state.accounts.row(id) == Account { ..was, contact }
  }

  claim identical(state, State { ..old state, accounts: state.accounts })
  claim state.accounts.differs_only_at((old state).accounts, id)

  corrected = Account { ..error.found(state.accounts.get(id)), contact }
  state.accounts.put(id, corrected)
  show(id, corrected)
}

data ReplacementJson is Json { official: Text, at: Moment }

// Only the list of accounts has their token replacements.
data ListedAccount is Json { account: Flat<AccountJson>, token_replacements: List<ReplacementJson> }

fn show_listed(state: State, id: Str, account: Account) -> ListedAccount {
  records = state.token_replacements.all().under(id).values()
  ListedAccount {
    account: Flat(show(id, account)),
    token_replacements: records.map(it => ReplacementJson { official: it.official, at: it.at }),
  }
}

fn list(_: Staff<Text>, request: Request, wanted: Wanted) -> Listing<ListedAccount> {
  database.read(request, state => {
    accounts = state.accounts.all()
    Listing(accounts.page(wanted.cursor, wanted.limit, (id, row) => show_listed(state, id, row)))
  })
}

data DealerJson is Json { id: Text, name: Text }

// Anyone who's signed in may see who they can forward a lot to.
fn list_dealers(_: SignedIn<Text>, request: Request, wanted: Wanted) -> Listing<DealerJson> {
  database.read(request, state => {
    dealers = state.accounts.all_with_key(it => it.trade, Trade.dealer.name)
    Listing(dealers.page(wanted.cursor, wanted.limit, (id, row) => DealerJson {
      id,
      name: row.name,
    }))
  })
}
