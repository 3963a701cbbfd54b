// Runs requests against both the server and a model that follows each oyster by itself. The
// model is written from SPEC.md and NOTES.md, and uses none of the server's code.
import json
import random
import server/scenarios { Reply, kill, move_clock, start }
import ./scenes {
  add_area, close, column, dealer, end_closure, error_of, grower, olive, Person, progress_on,
  report_on, set_contact, summary, with_server, withdraw,
}

with scenarios

// `day` is a day of February, and `holder` and `to` are accounts' ids. `suppliers` are those that
// it came through to reach its holder, from the grower on.
data Oyster {
  harvest: Text,
  area: Text,
  day: Int,
  lot: Text,
  place: Text = "held",
  holder: Text,
  to: Text = "",
  is_refused: Bool = false,
  is_going_back: Bool = false,
  suppliers: List<Text> = [],
}

fn Oyster.in_stock(self) -> Oyster {
  Oyster { ..self, place: "held", to: "", is_refused: false, is_going_back: false }
}

fn Oyster.received(self) -> Oyster {
  var suppliers = copy @suppliers
  if @is_going_back { _ = suppliers.pop() } else { suppliers.push(@holder) }
  Oyster { ..@in_stock(), holder: @to, suppliers }
}

data Closure { id: Text, area: Text, first: Int, last: Int?, is_withdrawn: Bool = false }

fn Closure.has(self, oyster: Oyster) -> Bool {
  not @is_withdrawn and oyster.area == @area and @first <= oyster.day <= (@last else 28)
}

// The first person is the only grower, and the others are dealers.
type Model {
  people: List<Person>,
  oysters: List<Oyster> = [],
  closures: List<Closure> = [],
  trails: Map<Text, List<Text>> = Map(),
  heard: Set<(Text, Text)> = Set(),  // the closure and the account of each standing acknowledgement
  contacts: Map<Text, Text> = Map(),  // by account, for those that have been corrected
}

const areas: List<Text> = ["BAY", "BAY-2"]

fn february(day: Int) -> Text { "2027-02-{day.zero_pad(2)}" }

fn Model.new() -> Model {
  move_clock(24h * -7)  // to February 22, the last day on which a tag can be dated February 1
  for area in areas { _ = add_area(area) }
  Model { people: [grower("gil"), dealer("dee"), dealer("dan"), dealer("dot")] }
}

fn Model.lapse(edit self, account: Text, oyster: Oyster) {
  for closure in @closures.filter(it => it.has(oyster)) {
    _ = @heard.swap_remove((closure.id, account))
  }
}

// Returns the new lot's id.
fn Model.tag(edit self, area: Text, day: Int, count: Int) -> Text {
  reply = @people[0].tag(area, february(day), count)
  (lot, harvest) = (reply.text_at("id"), reply.text_at("harvest.id"))
  @trails[harvest] = ["{@people[0].id} tagged {count} in {lot} from  to "]
  oyster = Oyster { harvest, area, day, lot, holder: @people[0].id }
  @oysters.grow_by(count, oyster)
  @lapse(oyster.holder, oyster)
  lot
}

fn Model.close(edit self, area: Text, first: Int, last: Int?) {
  last_day = last.map(day => february(day))
  id = close(area, february(first), last_day).text_at("closure.id")
  @closures.push(Closure { id, area, first, last })
}

fn Model.end_closure(edit self, at: Int, last: Int) {
  (closure, ended) = (@closures[at], Closure { ..@closures[at], last })
  is_allowed = not closure.is_withdrawn
    and last >= closure.first
    and @oysters.all(oyster => ended.has(oyster) or not closure.has(oyster))
  if not agrees(end_closure(closure.id, february(last)), is_allowed) { return }
  if last > (closure.last else last) { @heard.retain(it => it.0 != closure.id) }
  @closures[at] = ended
}

// Recalled oysters stay recalled, so each of its oysters has to be under another closure too.
fn Model.withdraw(edit self, at: Int) {
  closure = copy @closures[at]
  is_allowed = not closure.is_withdrawn and @oysters.all(oyster => {
    not closure.has(oyster) or @closures.any(other => other.id != closure.id and other.has(oyster))
  })

  if agrees(withdraw(closure.id), is_allowed) { @closures[at].is_withdrawn = true }
}

fn Model.acknowledge(edit self, actor: Person, closure: Closure) {
  is_allowed = @notice(closure, actor.id)?.is_acknowledged == false
  reply = actor.acknowledge(closure.id)
  if not agrees(reply, is_allowed) { return }
  @heard.add((closure.id, actor.id))
  expect @notice(closure, actor.id)?.summary == summary(json.parse(reply.body).root())
}

fn Model.acknowledge_all(edit self) {
  for closure in copy @closures {
    for person in copy @people { @acknowledge(person, closure) }
  }
}

fn Model.correct_at_random(edit self, edit rng: random.Rng) {
  (id, contact) = (copy @people[rng.below(4)].id, "555-{rng.below(10_000)}")
  _ = agrees(set_contact(id, contact), true)
  @contacts[id] = contact
}

// Wherever an official is shown an account, it has the contact that was last given for it.
fn Model.check_contact(self, account: json.Node) {
  first = "{account.at("name").text()}@example.com"
  expect account.at("contact").text() == (@contacts.get(account.at("id").text()) else first)
}

data Notice { account: Text, is_acknowledged: Bool, held: Int, summary: Text }

fn Model.notice(self, closure: Closure, account: Text) -> Notice? {
  own = @oysters.filter(it => closure.has(it) and (it.holder == account or it.to == account))
  if own.is_empty() { return none }
  places = own.map(it => if it.to == account { "incoming" } else { copy it.place })
  counts = ["held", "in_transit", "incoming", "sold", "destroyed"].map(
    place => places.count(it => it == place)
  )
  is_acknowledged = @heard.has((closure.id, account))
  text = counts.map(it => "{it}").join("/") + if is_acknowledged { " acknowledged" } else { "" }
  Notice { account, is_acknowledged, held: counts[0], summary: text }
}

// Expects a success if the model allows the request, and else an error.
fn agrees(reply: Reply, is_allowed: Bool) -> Bool {
  expect if is_allowed {
    reply.status() is 200 | 201
  } else {
    reply.status() is 400 | 403 | 404 | 409
  }

  is_allowed
}

table Verb  | in_trail: Str {
  split     | "split"
  forward   | "forwarded"
  sell      | "sold"
  destroy   | "destroyed"
  take_back | "taken_back"
  receive   | "received"
  refuse    | "refused"
  send_back | "returned"
}

// Has `actor` try something with a lot. `other` is who it's forwarded to.
fn Model.attempt(edit self, actor: Person, verb: Verb, lot: Text, count: Int, other: Person) {
  oyster = copy @oysters.first_where(each => each.lot == lot) else panic("a lot is never empty")
  size = @size_of(lot)
  has_it = oyster.holder == actor.id and oyster.place == "held"
  is_safe = not @closures.any(closure => closure.has(oyster))
  (reply, is_allowed, moved, after) = match verb {
    :split => (actor.split(lot, count), has_it and count < size, count, oyster)
    :forward => (
      actor.forward(lot, other),
      has_it and is_safe and other.id != actor.id and @people[1..].any(it => it.id == other.id),
      size,
      Oyster { ..oyster, place: "in_transit", to: other.id },
    )
    :sell => (
      actor.sell(lot, count),
      has_it and is_safe and count <= size,
      count,
      Oyster { ..oyster, place: "sold" },
    )
    :destroy => (
      actor.destroy(lot, count),
      has_it and count <= size,
      count,
      Oyster { ..oyster, place: "destroyed" },
    )
    :take_back => (
      actor.take_back(lot),
      oyster.holder == actor.id and oyster.place == "in_transit" and (is_safe or oyster.is_refused),
      size,
      oyster.in_stock(),
    )
    :receive =>
      (actor.receive(lot, count), oyster.to == actor.id and count == size, size, oyster.received())
    :refuse => (
      actor.refuse(lot),
      oyster.place == "in_transit"
        and (oyster.to == actor.id or (actor.id == olive().id and not is_safe))
        and not oyster.is_refused,
      size,
      Oyster { ..oyster, is_refused: true },
    )
    :send_back => (
      actor.return_lot(lot),
      has_it and not is_safe and not oyster.suppliers.is_empty(),
      size,
      Oyster {
        ..oyster,
        place: "in_transit",
        to: oyster.suppliers.last() else "",
        is_going_back: true,
      },
    )
  }

  if not agrees(reply, is_allowed) { return }
  if verb is :send_back { @lapse(after.to, after) }
  (now_in, source) = (reply.text_at("id"), if moved < size { copy lot } else { "" })
  to = if verb is :forward | :send_back { copy after.to } else { "" }
  @trails[oyster.harvest].push(
    "{actor.id} {verb.in_trail} {moved} in {now_in} from {source} to {to}"
  )
  for _ in 0..moved {
    at = @oysters.find(oyster) else panic("the lot has that many")
    @oysters.remove(at)
    @oysters.push(Oyster { ..after, lot: now_in })
  }
}

fn Model.size_of(self, lot: Str) -> Int { @oysters.count(each => each.lot == lot) }

fn Model.person(self, id: Str) -> Person {
  copy @people.first_where(person => person.id == id) else panic("everyone is listed")
}

fn Model.hand_over(edit self, lot: Text, from: Person, to: Person) {
  @attempt(from, :forward, lot, @size_of(lot), to)
  @attempt(to, :receive, lot, @size_of(lot), to)
}

// One "account lot harvest place holder to" for each oyster in one of a report's lists of people.
fn listed(report: json.Node, list: Str) -> List<Text> {
  var found = List<Text>()
  for party in report.at(list).items() {
    size_before = found.size
    account = party.at("account").at("id").text()
    for lot in party.at("lots").items() {
      fields = ["id", "harvest", "status", "holder", "recipient"]
      facts = fields.map(field => "{lot.at(field).opt_text() else ""}")
      found.grow_by(lot.at("count").int(), "{account} {facts.join(" ")}")
    }

    expect party.at("count").int() == found.size - size_before and found.size > size_before
  }

  found.sorted()
}

// The same for the model's oysters that are in one of `places`.
fn expected(oysters: [Oyster], places: [Str], account: fn(Oyster) -> Text) -> List<Text> {
  found = oysters.filter(oyster => places.has(oyster.place))
  found.map(it => "{account(it)} {it.lot} {it.harvest} {it.place} {it.holder} {it.to}").sorted()
}

fn Model.check_report(self, closure: Closure, detail: Str) {
  var oysters = @oysters.filter(oyster => closure.has(oyster))
  if detail == "sums" {
    for edit oyster in oysters { oyster.lot = "" }
  }

  document = json.parse(olive().client.get("/closures/{closure.id}/report?detail={detail}").body)
  report = document.root()
  expect report.at("totals").at("tagged").int() == oysters.size
  for place in ["held", "in_transit", "sold", "destroyed"] {
    count = oysters.count(oyster => oyster.place == place)
    expect report.at("totals").at(place).int() == count

    var by_harvest = 0
    for harvest in report.at("harvests").items() {
      by_harvest += harvest.at("totals").at(place).int()
    }

    expect by_harvest == count
  }

  for list in ["holders", "recipients", "sellers"] {
    for party in report.at(list).items() { @check_contact(party.at("account")) }
  }

  expect listed(report, "holders") == expected(oysters, ["held", "in_transit"], it => it.holder)
  expect listed(report, "recipients") == expected(oysters, ["in_transit"], it => it.to)
  expect listed(report, "sellers") == expected(oysters, ["sold"], it => it.holder)
}

// A person's list has all that they answer for or are being sent, and nothing else.
fn Model.check_list(self, person: Person) {
  own = @oysters.filter(oyster => oyster.holder == person.id or oyster.to == person.id)
  wanted = own.map(it => {
    "{it.lot} {it.place} {it.holder} {@closures.any(closure => closure.has(it))} {it.is_refused}"
  })

  reply = person.client.get("/lots?limit=1000")
  expect olive().client.get("/lots?limit=1000&account={person.id}").body == reply.body

  var found = List<Text>()
  document = json.parse(reply.body)
  for lot in document.at("items").items() {
    (id, status, holder) = (lot.at("id").text(), lot.at("status").text(), lot.at("holder").text())
    (recalled, refused) = (lot.at("recalled").bool(), lot.at("refused").bool())
    found.grow_by(lot.at("count").int(), "{id} {status} {holder} {recalled} {refused}")
  }

  expect found.sorted() == wanted.sorted()

  for is_recalled in [false, true] {
    lots =
      own.filter(it => @closures.any(closure => closure.has(it)) == is_recalled).map(it => it.lot)
    expect column(person.client.get("/lots?limit=1000&recalled={is_recalled}"), "id")
      == Set.of(lots).keys().sorted().join(" ")
  }
}

fn Model.check_notices(self, person: Person) {
  wanted = @closures.reversed().filter_map(closure => @notice(closure, person.id))
  expect person.notices() == wanted.map(it => it.summary).join(", ")
}

fn Model.check_progress(self, closure: Closure) {
  notices = @people.filter_map(person => @notice(closure, person.id))
  wanted = notices.sorted_by(it => (Int(it.is_acknowledged), -it.held, it.account))
  document = json.parse(olive().client.get("/closures/{closure.id}/progress").body)
  expect document.at("accounts")
      .items()
      .map(it => "{it.at("account").at("id").text()} {summary(it)}")
    == wanted.map(it => "{it.account} {it.summary}")
  for entry in document.at("accounts").items() { @check_contact(entry.at("account")) }
  expect document.at("complete").bool() == @oysters.filter(it => closure.has(it)).all(it => {
    (it.place == "sold" or it.place == "destroyed") and @heard.has((closure.id, it.holder))
  })
}

fn steps_of(harvest: Str) -> List<Text> {
  var found = List<Text>()
  document = json.parse(olive().client.get("/harvests/{harvest}/trail?limit=1000").body)
  for step in document.at("items").items() {
    deed = "{step.at("account").text()} {step.at("action").text()} {step.at("count").int()}"
    (source, to) = (step.at("cut_from").opt_text() else "", step.at("to").opt_text() else "")
    found.push("{deed} in {step.at("lot").text()} from {source} to {to}")
  }

  found
}

fn Model.check(self) {
  for closure in @closures {
    if closure.is_withdrawn {
      for reply in [report_on(closure.id), progress_on(closure.id)] {
        expect error_of(reply) == "409 withdrawn"
      }

      continue
    }

    for detail in ["lots", "sums"] { @check_report(closure, detail) }
    @check_progress(closure)
  }

  for person in @people {
    @check_list(person)
    @check_notices(person)
  }

  document = json.parse(olive().client.get("/accounts").body)
  for account in document.at("items").items() { @check_contact(account) }
}

// The last check covers every oyster, however few the other closures caught.
fn Model.finish(edit self) {
  @check()
  for harvest, trail in @trails { expect steps_of(harvest) == trail }
  for area in areas { @close(area, 1, none) }
  @check()
}

// A plain run tries few seeds, and those miss the rarer cases. So the next four tests leave
// nothing to chance.
test "the server agrees with the model on all that anyone can try with any kind of lot" {
  set_time_limit(5m)
  (verb, is_recalled) = (each(Verb.all), each(false, true))
  pasts: List<List<Verb>> = [[], [:forward], [:forward, :refuse], [:sell], [:destroy]]
  earlier = each(pasts)
  with_server(() => {
    var model = Model()
    [gil, dee, dan, dot] = copy model.people else panic("there are four")

    // Each attempt gets its own lot of 3, which Dee has had from Gil. If it's in transit, it's to
    // Dan.
    var attempts = List<(Person, Text, Int, Person)>()
    for actor in [gil, dee, dan, dot, olive()] {
      for (count, other) in [(1, dot), (2, dee), (3, gil), (4, olive())] {
        lot = model.tag("BAY", 2, 3)
        model.hand_over(lot, gil, dee)
        for done in earlier {
          model.attempt(if done is :refuse { dan } else { dee }, done, lot, 3, dan)
        }

        attempts.push((actor, lot, count, other))
      }
    }

    if is_recalled { model.close("BAY", 2, 2) }
    model.acknowledge_all()
    for (actor, lot, count, other) in attempts { model.attempt(actor, verb, lot, count, other) }
    model.finish()
  })
}

test "the server agrees with the model on all that anyone can try with a return" {
  set_time_limit(5m)
  pasts: List<List<Verb>> = [[], [:refuse], [:receive]]
  (verb, earlier) = (each(Verb.all), each(pasts))
  with_server(() => {
    var model = Model()
    [gil, dee, dan, dot] = copy model.people else panic("there are four")

    // Each person gets their own lot of 3 to try, which Dan is returning to Dee.
    attempts = [gil, dee, dan, dot, olive()].map(actor => (actor, model.tag("BAY", 2, 3)))
    for (_, lot) in attempts {
      model.hand_over(lot, gil, dee)
      model.hand_over(lot, dee, dan)
    }

    model.close("BAY", 2, 2)
    for (actor, lot) in attempts {
      model.attempt(dan, :send_back, lot, 3, dot)
      for done in earlier { model.attempt(dee, done, lot, 3, dot) }
      model.acknowledge_all()
      model.attempt(actor, verb, lot, 3, dot)
      model.check()
    }

    model.finish()
  })
}

// Each closure that starts on one of three days, and ends on one of them or never.
fn each_period() -> (Int, Int?) {
  (first, last) = each((2, 2), (2, 3), (2, 4), (3, 3), (3, 4), (4, 4), (2, 0), (3, 0), (4, 0))
  (first, if last == 0 { none } else { last })
}

test "the server agrees with the model on every way that two closures can overlap and end" {
  set_time_limit(5m)
  periods = [each_period(), each_period()]
  with_server(() => {
    var model = Model()
    gil = copy model.people[0]
    lots = [model.tag("BAY-2", 3, 9)] + [3, 2, 4].map(day => model.tag("BAY", day, 9))
    for (first, last) in periods { model.close("BAY", first, last) }
    for last in 1..=5 {
      model.acknowledge_all()
      model.end_closure(0, last)
      for lot in lots { model.attempt(gil, :sell, lot, 1, gil) }
      model.check()
    }

    model.finish()
  })
}

test "the server agrees with the model on every way that two closures can replace a third" {
  set_time_limit(5m)
  periods: List<(Int, Int?)> = [(2, none), each_period(), each_period()]
  with_server(() => {
    var model = Model()
    for day in [2, 4] { _ = model.tag("BAY", day, 2) }
    for (first, last) in periods { model.close("BAY", first, last) }
    model.close("BAY-2", 1, none)
    model.acknowledge_all()
    for at in 0..model.closures.size {
      model.withdraw(at)
      model.check()
    }

    for day in 1..=5 { _ = model.tag("BAY", day, 1) }
    model.finish()
  })
}

fn Model.tag_at_random(edit self, edit rng: random.Rng) {
  _ = @tag(areas[rng.below(2)], 1 + rng.below(5), 1 + rng.below(12))
}

// What can be done with a lot in stock, and with one in transit. A verb that's listed twice is
// tried twice as often.
const stock_verbs: List<Verb> = [:split, :split, :forward, :forward, :sell, :destroy, :send_back]
const transit_verbs: List<Verb> = [:take_back, :receive, :receive, :refuse]

// It's usually someone who has a part in the lot that tries something with it. If the lot is in
// transit, they usually try a verb that suits that, so that shipments do get finished.
fn Model.attempt_at_random(edit self, edit rng: random.Rng) {
  oyster = copy @oysters[rng.below(@oysters.size)]
  size = @size_of(oyster.lot)
  count = if rng.below(3) == 0 { size } else { 1 + rng.below(size + 1) }
  (anyone, other) = (@people[rng.below(4)].id, copy @people[rng.below(4)])
  is_in_transit = oyster.to != ""
  likely = if is_in_transit and rng.below(3) > 0 { oyster.to } else { oyster.holder }
  actor = match rng.below(12) {
    0 => olive()
    1 | 2 => @person(anyone)
    else => @person(likely)
  }

  verbs = if is_in_transit and rng.below(3) > 0 {
    transit_verbs
  } else {
    stock_verbs + transit_verbs
  }

  verb = verbs[rng.below(verbs.size)]
  is_exact = verb is :receive and rng.below(4) > 0
  @attempt(actor, verb, oyster.lot, if is_exact { size } else { count }, other)
}

test "the server agrees with a model that follows each oyster" (seed: u64) {
  set_time_limit(5m)
  with_server(() => {
    var rng = random.new(seed), model = Model()
    model.tag_at_random(edit rng)
    for step in 1..=70 {
      match rng.below(50) {
        0..=3 => model.tag_at_random(edit rng)
        4 | 5 => {
          (area, first) = (areas[rng.below(2)], 1 + rng.below(5))
          model.close(area, first, if rng.below(2) == 0 { none } else { first + rng.below(2) })
        }
        6 | 7 => if not model.closures.is_empty() {
          model.end_closure(rng.below(model.closures.size), 1 + rng.below(5))
        }
        8 => {
          kill()
          start([])
        }
        9..=14 => if not model.closures.is_empty() {
          model.acknowledge(
            model.people[rng.below(4)],
            model.closures[rng.below(model.closures.size)],
          )
        }
        15 | 16 => if not model.closures.is_empty() {
          model.withdraw(rng.below(model.closures.size))
        }
        17 | 18 => model.correct_at_random(edit rng)
        else => model.attempt_at_random(edit rng)
      }

      if step % 10 == 0 { model.check() }
    }

    model.finish()
  })
}

// Moves all or part of some lot by one shipment, which is usually received.
fn Model.ship_at_random(edit self, edit rng: random.Rng, verb: Verb) {
  Oyster { lot, holder, suppliers, .. } = copy @oysters[rng.below(@oysters.size)]
  from = @person(holder)
  to = @person(
    if verb is :forward { @people[1 + rng.below(3)].id } else { suppliers.last() else holder }
  )
  if rng.below(3) == 0 {
    @attempt(from, :split, lot, 1 + rng.below(@size_of(lot)), to)
  }

  size = @size_of(lot)
  @attempt(from, verb, lot, size, to)
  if rng.below(3) == 0 { @attempt(to, :refuse, lot, size, to) }
  if rng.below(4) == 0 { @attempt(from, :take_back, lot, size, to) }
  @attempt(to, :receive, lot, size, to)
}

test "the server agrees with the model on the way back from a long journey" (seed: u64) {
  set_time_limit(5m)
  with_server(() => {
    var rng = random.new(seed), model = Model()
    _ = model.tag("BAY", 2, 12)
    for _ in 0..15 { model.ship_at_random(edit rng, :forward) }
    model.close("BAY", 2, none)
    for _ in 0..25 {
      model.acknowledge_all()
      model.correct_at_random(edit rng)
      model.ship_at_random(edit rng, :send_back)
      model.check_progress(model.closures[0])
    }

    model.finish()
  })
}

// Each lot's id and holder.
fn Model.lots(self) -> List<(Text, Person)> {
  Set.of(@oysters.map(it => (it.lot, it.holder))).keys().map(((lot, id)) => (lot, @person(id)))
}

test "any recall can be finished without a word from those that its oysters were sent to" (
  seed: u64,
) {
  set_time_limit(5m)
  with_server(() => {
    var rng = random.new(seed), model = Model()
    for _ in 0..6 { _ = model.tag("BAY", 2, 4) }
    for _ in 0..15 { model.ship_at_random(edit rng, :forward) }

    // Some lots are left on their way to a dealer, and any others that can go back are left so.
    for (lot, holder) in model.lots() {
      if rng.below(2) == 0 {
        model.attempt(holder, :forward, lot, 1, model.people[1 + rng.below(3)])
      }
    }

    model.close("BAY", 2, none)
    for (lot, holder) in model.lots() {
      model.attempt(holder, :send_back, lot, 1, holder)
      model.attempt(olive(), :refuse, lot, 1, holder)
      model.check_report(model.closures[0], "lots")
      model.attempt(holder, :take_back, lot, 1, holder)
      model.attempt(holder, :destroy, lot, model.size_of(lot), holder)
    }

    model.acknowledge_all()
    expect progress_on(model.closures[0].id).json_at("complete") == "true"
    model.finish()
  })
}
