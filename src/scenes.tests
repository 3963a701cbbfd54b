// Helpers for the tests that run the real server on a simulated network, disk and clock.
import json
import server/scenarios { Reply, TestClient, as_user }
import ./main

pub const olives_token = "an-official-token-for-tests"
const ottos_token = "another-official-token-for-tests"

// A scene begins on 2027-03-01, just after 09:00 UTC.
pub fn with_server(scene: fn()) {
  scenarios.run(
    main.main,
    settings: ["OFFICIAL_TOKENS=olive:{olives_token},otto:{ottos_token}"],
    scene,
  )
}

// A grower, a dealer or an official. An official's id is their name.
pub data Person { id: Text, client: TestClient }

pub fn olive() -> Person { official("olive", olives_token) }
pub fn otto() -> Person { official("otto", ottos_token) }

fn official(name: Str, token: Str) -> Person {
  Person { id: name, client: as_user(name).with_header("authorization", "Bearer {token}") }
}

// The same person, sending this `Idempotency-Key` with each request.
pub fn Person.with_key(self, key: Str = "k") -> Person {
  Person { ..self, client: @client.with_header("idempotency-key", key) }
}

pub fn grower(name: Str) -> Person { add_account("grower", name) }
pub fn dealer(name: Str) -> Person { add_account("dealer", name) }

fn add_account(trade: Str, name: Str) -> Person {
  body = json.object().put("trade", trade).put("name", name).put("contact", "{name}@example.com")
  reply = olive().client.post("/accounts", body.finish())
  Person { id: reply.text_at("id"), client: as_user(name).with_login(reply, token_at: "token") }
}

pub fn replace_token(account: Person, by: Person = olive()) -> Reply {
  by.client.post("/accounts/{account.id}/token", "")
}

pub fn set_contact(account_id: Str, contact: Str, by: Person = olive()) -> Reply {
  by.client.put("/accounts/{account_id}/contact", json.object().put("contact", contact).finish())
}

pub fn add_area(code: Str) -> Reply {
  olive().client.post("/areas", json.object().put("code", code).put("name", "A bay").finish())
}

pub fn Person.tag(self, area: Str, date: Str, count: Int) -> Reply {
  body = json.object().put("area", area).put("date", date).put("count", count)
  @client.post("/harvests", body.finish())
}

// Tags a harvest, in an area that's added if it's new, and returns the id of its lot.
pub fn tagged(by: Person, count: Int, area: Str = "BAY", date: Str = "2027-02-20") -> Text {
  _ = add_area(area)
  by.tag(area, date, count).text_at("id")
}

pub fn Person.split(self, lot: Str, count: Int) -> Reply { @post_count("/lots/{lot}/split", count) }

pub fn Person.forward(self, lot: Str, to: Person) -> Reply {
  @client.post("/lots/{lot}/forward", json.object().put("to", to.id).finish())
}

pub fn Person.receive(self, lot: Str, count: Int) -> Reply {
  @post_count("/lots/{lot}/receive", count)
}

pub fn Person.return_lot(self, lot: Str) -> Reply { @client.post("/lots/{lot}/return", "") }

pub fn Person.refuse(self, lot: Str) -> Reply { @client.post("/lots/{lot}/refuse", "") }

pub fn Person.take_back(self, lot: Str) -> Reply { @client.post("/lots/{lot}/take-back", "") }

pub fn Person.sell(self, lot: Str, count: Int) -> Reply { @post_count("/lots/{lot}/sell", count) }

pub fn Person.destroy(self, lot: Str, count: Int) -> Reply {
  @post_count("/lots/{lot}/destroy", count)
}

pub fn Person.acknowledge(self, closure: Str) -> Reply {
  @client.post("/closures/{closure}/acknowledge", "")
}

pub fn Person.hand_over(self, lot: Str, to: Person) {
  expect to.receive(lot, @forward(lot, to).int_at("count")).status() == 200
}

// Returns a lot, which has to go to `to`, who receives it.
pub fn Person.hand_back(self, lot: Str, to: Person) {
  sent = @return_lot(lot)
  expect sent.text_at("recipient") == to.id
  expect to.receive(lot, sent.int_at("count")).status() == 200
}

fn Person.post_count(self, path: Str, count: Int) -> Reply {
  @client.post(path, json.object().put("count", count).finish())
}

pub fn close(area: Str, first_day: Str, last_day: Str? = none, by: Person = olive()) -> Reply {
  var body = json.object().put("area", area).put("first_day", first_day)
  if last_day is some(day) { body = body.put("last_day", day) }
  by.client.post("/closures", body.finish())
}

pub fn end_closure(id: Str, last_day: Str) -> Reply {
  olive().client.put("/closures/{id}/last-day", json.object().put("last_day", last_day).finish())
}

pub fn withdraw(id: Str, by: Person = olive()) -> Reply {
  by.client.post("/closures/{id}/withdraw", "")
}

// The status and the error's code, as in "409 recalled".
pub fn error_of(reply: Reply) -> Text { "{reply.status()} {reply.text_at("error")}" }

// A list of the report's people and their counts, as in "dee 30, dan 5".
pub fn named(reply: Reply, list: Str) -> Text {
  var people = List<Text>()
  for i in 0..reply.int_at("{list}.size") {
    people.push("{reply.text_at("{list}.{i}.account.name")} {reply.int_at("{list}.{i}.count")}")
  }

  people.sorted().join(", ")
}

// How far the opening scene has got. Each stage follows the one before it.
pub type Stage =
  | shipped    // Gil has forwarded 400 to Dee, in `dees`.
  | received   // Dee has received them.
  | passed_on  // Eve has had 150 of them and sold 50, leaving 250 in `dees` and 100 in `eves`.

// The scene that most tests open with. Gil is a grower, and Dee, Eve and Fay are dealers. He has
// tagged one harvest from BAY-1, dated yesterday.
//
// `gils`, `dees` and `eves` are the ids of their lots, or empty where they have none.
pub data Opening {
  gil: Person,
  dee: Person,
  eve: Person,
  fay: Person,
  harvest: Text,
  gils: Text,
  dees: Text,
  eves: Text = "",
}

// The harvest has Dee's 400 and those that Gil keeps, so it's usually 1,000.
pub fn Opening.new(stage: Stage, gil_keeps: Int = 600) -> Opening {
  (gil, dee, eve, fay) = (grower("gil"), dealer("dee"), dealer("eve"), dealer("fay"))
  var gils: Text = "", dees = tagged(gil, 400 + gil_keeps, "BAY-1", "2027-02-28")
  if gil_keeps > 0 {
    gils = dees
    dees = gil.split(gils, 400).text_at("id")
  }

  harvest = gil.forward(dees, dee).text_at("harvest.id")
  opening = Opening { gil, dee, eve, fay, harvest, gils, dees }
  if stage is :shipped { return opening }

  expect dee.receive(dees, 400).status() == 200
  if stage is :received { return opening }

  eves = dee.split(dees, 150).text_at("id")
  dee.hand_over(eves, eve)
  expect eve.sell(eves, 50).status() == 200
  Opening { ..opening, eves }
}

// Closes BAY-1 from three days ago, and returns the closure's id.
pub fn recall(by: Person = olive()) -> Text {
  close("BAY-1", "2027-02-26", by: by).text_at("closure.id")
}

pub fn report_on(closure: Str) -> Reply { olive().client.get("/closures/{closure}/report") }
pub fn progress_on(closure: Str) -> Reply { olive().client.get("/closures/{closure}/progress") }
pub fn trail_of(harvest: Str) -> Reply { olive().client.get("/harvests/{harvest}/trail") }

// One field of each item in a list, as in "600 70".
pub fn column(reply: Reply, field: Str, list: Str = "items") -> Text {
  List.filled_by(reply.int_at("{list}.size"), i => reply.text_at("{list}.{i}.{field}")).join(" ")
}

// A notice's counts, as in "100/0/0/50/0", or if it's acknowledged, "100/0/0/50/0 acknowledged".
pub fn summary(notice: json.Node) -> Text {
  counts = ["held", "outgoing", "incoming", "sold", "destroyed"].map(it => "{notice.at(it).int()}")
  counts.join("/")
    + if notice.at("acknowledged_at").opt_text() is none { "" } else { " acknowledged" }
}

// The summary of each of their notices, with commas between.
pub fn Person.notices(self) -> Text {
  document = json.parse(@client.get("/notices").body)
  document.at("items").items().map(notice => summary(notice)).join(", ")
}
