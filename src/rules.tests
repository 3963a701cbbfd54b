// These tests break each rule in `State.rules` on purpose. The routes never do, so nothing else
// would notice if a rule were weakened or removed.
import time { Date }
import ./stock { Action, Status }

const present = Moment.from_seconds(1_803_859_200)  // the start of 2027-03-01 in UTC
const day = Date { year: 2027, month: 2, day: 20 }
const harvest = Harvest { grower: "gil", area: "BAY", date: day, count: 100 }
const held = Lot { harvest: "h", count: 100, holder: "gil" }
const sent = Lot { ..held, status: :in_transit, recipient: "dee" }
const refused = Lot { ..sent, refused: true }

fn account(trade: Trade, token_hash: Str) -> Account {
  Account { trade, name: "A name", contact: "A number", token_hash }
}

// Gil has tagged one harvest, which is all in `lot`. Dee and Dan are dealers.
fn state_with(lot: Lot) -> State {
  var state = State {}
  state.accounts.put("gil", account(:grower, "1"))
  state.accounts.put("dee", account(:dealer, "2"))
  state.accounts.put("dan", account(:dealer, "3"))
  state.areas.put("BAY", Area { name: "A bay" })
  state.harvests.put("h", harvest)
  state.lots.put("l", lot)
  state
}

// A step that leaves the whole of "l" as `lot`. It's by its holder, or if it's a refusal, by Dee.
fn step_to(action: Action, lot: Lot) -> Step {
  Lot { holder, count, recipient, .. } = lot
  step = Step { at: present, account: holder, action, lot: "l", count, cut_from: none, to: none }
  if action is :refused { Step { ..step, account: "dee" } } else { Step { ..step, to: recipient } }
}

// A step by its holder that cuts `piece` from "l".
fn step_cutting(action: Action, piece: Lot) -> Step {
  Step { ..step_to(action, piece), lot: "piece", cut_from: "l" }
}

fn step_by(account: Str) -> Step {
  step_cutting(:split, Lot { ..held, holder: account, count: 1 })
}

// Like `broken_rule`, for an edit that also adds `step` to the trail.
fn broken_with(before: State, step: Step, make_edit: fn(edit State)) -> Text {
  broken_rule(before, step.account, state => {
    make_edit(edit state)
    state.trail.put(("h", "new"), step)
  })
}

// Returns the first rule that `user` breaks by this edit, or "" if none. Olive is an official.
fn broken_rule(before: State, user: Str, make_edit: fn(edit State)) -> Text {
  role = if user == "olive" { official_role } else { 0 }
  var after = copy before, tx = saved_state.fake_tx(user, present, role)
  make_edit(edit after)
  saved_state.run_rules(before, after, edit tx)
  if tx.broken_rule is some(rule) { "{rule.text()}" } else { "" }
}

const replacement = TokenReplacement { official: "olive", at: present }

// Replaces Dee's token, and adds this record of it.
fn replace_token(edit state: State, record: TokenReplacement = replacement) {
  state.accounts.put("dee", account(:dealer, "9"))
  state.token_replacements.put(("dee", "new"), record)
}

test "only an official changes accounts and adds areas" {
  before = state_with(held)
  rule = "only an official changes an account, and none is removed"
  expect broken_rule(before, "olive", it => replace_token(edit it)) == ""
  expect broken_rule(before, "dee", it => it.accounts.put("dee", account(:grower, "2"))) == rule
  expect broken_rule(before, "olive", it => it.accounts.remove("gil")) == rule

  area_rule = "only an official adds an area, and it never changes"
  expect broken_rule(before, "gil", it => it.areas.put("COVE", Area { name: "x" })) == area_rule
  expect broken_rule(before, "olive", it => it.areas.remove("BAY")) == area_rule
}

test "only an account's token and contact change, and only by an official" {
  (before, dee) = (state_with(sent), account(:dealer, "2"))
  for changed in [account(:grower, "2"), Account { ..dee, name: "x" }] {
    expect broken_rule(before, "olive", it => it.accounts.put("dee", changed))
      == "only an account's token and contact change"
  }

  corrected = Account { ..dee, contact: "x" }
  expect broken_rule(before, "olive", it => it.accounts.put("dee", corrected)) == ""
  expect broken_rule(before, "dee", it => it.accounts.put("dee", corrected))
    == "only an official changes an account, and none is removed"
}

test "each token replacement is recorded once" {
  var before = state_with(held)
  before.token_replacements.put(("dee", "old"), replacement)
  expect broken_rule(before, "olive", it => replace_token(edit it)) == ""

  keys = each<List<(Text, Text)>>([], [("dan", "new")], [("dee", "new"), ("dee", "again")])
  expect broken_rule(before, "olive", it => {
    it.accounts.put("dee", account(:dealer, "9"))
    for key in keys { it.token_replacements.put(key, replacement) }
  }) == "each token replacement is recorded once"
}

test "a token replacement's record is true, and never changes" {
  var before = state_with(held)
  rule = "a token replacement's record is true, and never changes"
  by_otto = TokenReplacement { ..replacement, official: "otto" }
  for lie in [by_otto, TokenReplacement { ..replacement, at: present - 1s }] {
    expect broken_rule(before, "olive", it => replace_token(edit it, lie)) == rule
  }

  for id in ["dee", "nobody"] {
    expect broken_rule(before, "olive", it => it.token_replacements.put((id, "new"), replacement))
      == rule
  }

  // Not even a later replacement can take the place of an earlier one.
  before.token_replacements.put(("dee", "old"), by_otto)
  expect broken_rule(before, "olive", it => it.token_replacements.remove(("dee", "old"))) == rule
  expect broken_rule(before, "olive", it => {
    replace_token(edit it)
    it.token_replacements.put(("dee", "old"), replacement)
  }) == rule
}

test "a tag is its grower's, and never changes" {
  before = state_with(held)
  rule = "only a grower tags a harvest, and its tag never changes"
  expect broken_rule(before, "gil", it => it.harvests.put("h", Harvest { ..harvest, area: "X" }))
    == rule
  expect broken_rule(before, "gil", it => it.harvests.remove("h")) == rule
  expect broken_rule(before, "dee", it => it.harvests.put("new", harvest)) == rule
  expect broken_rule(before, "dee", it => it.harvests.put("new", Harvest {
    ..harvest,
    grower: "dee",
  })) == rule
}

test "a tag has a known area, and a date that has come" {
  tomorrow = Date { year: 2027, month: 3, day: 2 }
  for tag in [Harvest { ..harvest, area: "COVE" }, Harvest { ..harvest, date: tomorrow }] {
    expect broken_rule(state_with(held), "gil", it => it.harvests.put("new", tag))
      == "a tag has a known area, and a date that has come"
  }
}

test "a new tag's date is recent" {
  for date in [Date { ..day, day: 7 }, Date { ..day, year: 2026 }, Date { ..day, year: 27 }] {
    tag = Harvest { ..harvest, date }
    expect broken_rule(state_with(held), "gil", it => it.harvests.put("new", tag))
      == "a new tag's date is recent"
  }
}

test "no oyster appears or vanishes" {
  before = state_with(held)
  rule = "a harvest's lots add up to its tag"
  expect broken_rule(before, "gil", it => it.lots.put("l", Lot { ..held, count: 99 })) == rule
  expect broken_rule(before, "gil", it => it.lots.put("copy", held)) == rule
  expect broken_rule(before, "gil", it => it.lots.put("l", Lot { ..held, harvest: "other" }))
    == rule
  expect broken_rule(before, "gil", it => it.lots.remove("l")) == rule
  expect broken_rule(before, "gil", it => it.harvests.put("new", harvest)) == rule
}

fn split(edit state: State, piece: Lot) {
  _ = state.lots.update("l", lot => { lot.count -= piece.count })
  state.lots.put("piece", piece)
}

test "only its holder changes a lot" {
  before = state_with(held)
  rule = "only its holder changes a lot, but for a receipt or a refusal"
  expect broken_with(before, step_by("gil"), it => split(edit it, Lot { ..held, count: 1 })) == ""
  expect broken_rule(before, "dee", it => split(edit it, Lot { ..held, count: 1 })) == rule
  expect broken_rule(before, "olive", it => split(edit it, Lot { ..held, count: 1 })) == rule
  for user in ["gil", "dee"] {
    expect broken_rule(before, user, it => it.lots.put("l", Lot { ..held, holder: "dee" })) == rule
    expect broken_rule(before, user, it => split(edit it, Lot { ..held, count: 1, holder: "dee" }))
      == rule
  }
}

test "only its recipient receives a lot, and does nothing else with it first" {
  before = state_with(sent)
  rule = "only its holder changes a lot, but for a receipt or a refusal"
  received = Lot { ..held, holder: "dee" }
  expect broken_with(before, step_to(:received, received), it => it.lots.put("l", received)) == ""
  expect broken_rule(before, "gil", it => it.lots.put("l", received)) == rule
  expect broken_rule(before, "dan", it => it.lots.put("l", Lot { ..held, holder: "dan" })) == rule
  expect broken_rule(before, "dee", it => it.lots.put("l", Lot { ..sent, recipient: "dan" }))
    == rule
  expect broken_rule(before, "dee", it => split(edit it, Lot { ..received, count: 1 })) == rule
}

const refusal_rule =
  "only its recipient, or in a recall an official, refuses a lot, which moves nothing"

test "only its recipient refuses a lot that isn't recalled, which moves nothing" {
  (before, rule) = (state_with(sent), refusal_rule)
  expect broken_with(before, step_to(:refused, refused), it => it.lots.put("l", refused)) == ""
  for user in ["gil", "dan", "olive"] {
    expect broken_rule(before, user, it => it.lots.put("l", refused)) == rule
  }

  for moved in [Lot { ..refused, holder: "dan" }, Lot { ..refused, recipient: "dan" }] {
    expect broken_rule(before, "dee", it => it.lots.put("l", moved)) == rule
  }

  expect broken_rule(before, "dee", it => split(edit it, Lot { ..refused, count: 1 })) == rule

  // Nor may its sender ship it as already refused, or undo a refusal.
  expect broken_rule(state_with(held), "gil", it => it.lots.put("l", refused)) == rule
  expect broken_rule(state_with(refused), "gil", it => it.lots.put("l", sent))
    == "a lot in transit is only received, refused or taken back"
}

test "a lot that's sold or destroyed never changes" {
  before = state_with(Lot { ..held, status: each(Status.sold, Status.destroyed) })
  rule = "a lot that's sold or destroyed never changes"
  expect broken_rule(before, "gil", it => it.lots.put("l", held)) == rule
  expect broken_rule(before, "gil", it => split(edit it, Lot { ..held, count: 1 })) == rule
}

test "a lot in transit is only received, refused or taken back" {
  before = state_with(sent)
  rule = "a lot in transit is only received, refused or taken back"
  expect broken_with(before, step_to(:taken_back, held), it => it.lots.put("l", held)) == ""

  (sold, destroyed) = (Lot { ..held, status: :sold }, Lot { ..held, status: :destroyed })
  for lot in [sold, destroyed, Lot { ..sent, recipient: "dan" }] {
    expect broken_rule(before, "gil", it => it.lots.put("l", lot)) == rule
  }

  // Nor may its sender take out a part, whether the rest travels on or comes back.
  for rest in [sent, held] {
    expect broken_rule(before, "gil", it => {
      it.lots.put("l", rest)
      split(edit it, Lot { ..each(held, sent, sold), count: 1 })
    }) == rule
  }
}

test "a lot that isn't recalled goes only to another dealer" {
  dees = Lot { ..held, holder: "dee" }
  before = state_with(dees)
  to_dan = Lot { ..dees, status: :in_transit, recipient: "dan" }
  expect broken_with(before, step_to(:forwarded, to_dan), it => it.lots.put("l", to_dan)) == ""

  rule = "a lot that isn't recalled goes only to another dealer"
  for recipient in ["nobody", "", "olive", "gil", "dee"] {
    lot = Lot { ..dees, status: :in_transit, recipient }
    expect broken_rule(before, "dee", it => it.lots.put("l", lot)) == rule
    expect broken_rule(before, "dee", it => split(edit it, Lot { ..lot, count: 1 })) == rule
  }
}

const closure = Closure {
  area: "BAY",
  first_day: day,
  last_day: none,
  reason: "",
  official: "olive",
  declared_at: present,
}

fn closed_state(lot: Lot = held) -> State {
  var state = state_with(lot)
  state.closures.put("c", closure)
  state
}

test "recalled oysters aren't forwarded or sold" {
  rule = "recalled oysters aren't sold, and are sent only to their supplier"
  for (action, lot) in [(Action.forwarded, sent), (Action.sold, Lot { ..held, status: :sold })] {
    expect broken_with(state_with(held), step_to(action, lot), it => it.lots.put("l", lot)) == ""
    expect broken_rule(closed_state(), "gil", it => it.lots.put("l", lot)) == rule
    expect broken_rule(closed_state(), "gil", it => split(edit it, Lot { ..lot, count: 1 })) == rule
  }
}

const with_dee = Lot { ..held, holder: "dee" }
const going_back = Lot { ..with_dee, status: :in_transit, recipient: "gil" }

// Adds the steps by which "l" went from one holder to the next.
fn add_delivery(edit state: State, from: Str, to: Str) {
  forwarded = step_to(:forwarded, Lot { ..sent, holder: from, recipient: to })
  for step in [forwarded, step_to(:received, Lot { ..held, holder: to })] {
    state.trail.put(("h", "delivery {state.trail.size()}"), Step { ..step, at: present - 1s })
  }
}

test "recalled oysters go back only to their supplier, and whole" {
  dans = Lot { ..held, holder: "dan" }
  var before = closed_state(dans)
  before.accounts.put("dot", account(:dealer, "4"))
  add_delivery(edit before, "gil", "dee")
  add_delivery(edit before, "dee", "dan")
  back = Lot { ..dans, status: :in_transit, recipient: "dee" }
  expect broken_with(before, step_to(:returned, back), it => it.lots.put("l", back)) == ""

  rule = "recalled oysters aren't sold, and are sent only to their supplier"
  for recipient in ["gil", "dan", "dot", "olive", "nobody"] {
    expect broken_rule(before, "dan", it => it.lots.put("l", Lot { ..back, recipient })) == rule
  }

  expect broken_rule(before, "dan", it => split(edit it, Lot { ..back, count: 1 })) == rule
}

test "oysters that aren't recalled don't go back to their grower" {
  var before = state_with(with_dee)
  add_delivery(edit before, "gil", "dee")
  expect broken_rule(before, "dee", it => it.lots.put("l", going_back))
    == "a lot that isn't recalled goes only to another dealer"
}

test "a recalled shipment comes back only once it's refused" {
  back = step_to(:taken_back, held)
  expect broken_with(closed_state(sent), back, it => it.lots.put("l", held))
    == "a recalled shipment comes back only once it's refused"
  expect broken_with(closed_state(refused), back, it => it.lots.put("l", held)) == ""

  received = Lot { ..held, holder: "dee" }
  for (action, lot) in [(Action.received, received), (Action.refused, refused)] {
    expect broken_with(closed_state(sent), step_to(action, lot), it => it.lots.put("l", lot)) == ""
  }
}

test "an official may refuse a recalled shipment, in their own name, and do nothing else to it" {
  before = closed_state(sent)
  by_olive = Step { ..step_to(:refused, refused), account: "olive" }
  expect broken_with(before, by_olive, it => it.lots.put("l", refused)) == ""
  for user in ["gil", "dan"] {
    expect broken_rule(before, user, it => it.lots.put("l", refused)) == refusal_rule
  }

  for moved in [Lot { ..refused, holder: "dan" }, Lot { ..refused, recipient: "dan" }] {
    expect broken_rule(before, "olive", it => it.lots.put("l", moved)) == refusal_rule
  }

  expect broken_rule(closed_state(), "olive", it => it.lots.put("l", refused)) == refusal_rule
  expect broken_rule(before, "olive", it => {
    it.lots.put("l", refused)
    it.trail.put(("h", "new"), step_to(:refused, refused))
  }) == "a step names who took it, and never changes"

  for was in [held, sent, refused] {
    for now in [held, sent, with_dee, Lot { ..held, status: :destroyed }].filter(it => it != was) {
      expect broken_rule(closed_state(was), "olive", it => it.lots.put("l", now))
        == "only its holder changes a lot, but for a receipt or a refusal"
    }
  }
}

test "a recalled lot can't swap harvests with a clean one" {
  var before = closed_state()
  before.harvests.put("clean", Harvest { ..harvest, area: "COVE" })
  before.lots.put("other", Lot { ..held, harvest: "clean" })
  relabeled = Lot { ..each(held, sent, Lot { ..held, status: :sold }), harvest: "clean" }
  expect broken_rule(before, "gil", it => {
    it.lots.put("l", relabeled)
    it.lots.put("other", held)
  }) == "a lot keeps its harvest for good"
}

const closure_rule =
  "only an official declares, ends or withdraws a closure, and what's recalled stays so"

test "only an official declares or ends a closure, and what's recalled stays so" {
  (before, rule) = (closed_state(), closure_rule)
  expect broken_rule(before, "olive", it => it.closures.put("new", closure)) == ""
  expect broken_rule(before, "gil", it => it.closures.put("new", closure)) == rule
  expect broken_rule(before, "olive", it => it.closures.remove("c")) == rule

  ended = Closure { ..closure, last_day: day }
  expect broken_rule(before, "olive", it => it.closures.put("c", ended)) == ""
  expect broken_rule(before, "gil", it => it.closures.put("c", ended)) == rule

  too_early = Closure { ..closure, last_day: day.plus_days(-1) }
  expect broken_rule(before, "olive", it => it.closures.put("c", too_early)) == rule
  expect broken_rule(before, "olive", it => it.closures.put("c", Closure { ..closure, area: "X" }))
    == rule
}

test "a closure makes sense, and is only ended or withdrawn" {
  before = closed_state()
  rule = "a closure makes sense, and is only ended or withdrawn"
  (earlier, tomorrow) = (Date { ..day, day: 1 }, Date { year: 2027, month: 3, day: 2 })
  for new in [
    Closure { ..closure, area: "COVE" },
    Closure { ..closure, first_day: tomorrow },
    Closure { ..closure, last_day: earlier },
    Closure { ..closure, official: "oscar" },
    Closure { ..closure, declared_at: present - 1s },
  ] {
    expect broken_rule(before, "olive", it => it.closures.put("new", new)) == rule
  }

  for changed in [
    Closure { ..closure, first_day: earlier },
    Closure { ..closure, reason: "Another" },
    Closure { ..closure, official: "oscar" },
    Closure { ..closure, declared_at: present - 1s },
  ] {
    expect broken_rule(before, "olive", it => it.closures.put("c", changed)) == rule
  }
}

const withdrawal = Withdrawal { official: "olive", at: present }
const withdrawn = Closure { ..closure, withdrawal }

// It has the closure "c", and no harvest for that to recall.
fn idle_state(saved: Closure = closure) -> State {
  var state = State {}
  state.areas.put("BAY", Area { name: "A bay" })
  state.closures.put("c", saved)
  state
}

test "only an official withdraws a closure, and what's recalled stays so" {
  rule = closure_rule
  expect broken_rule(idle_state(), "olive", it => it.closures.put("c", withdrawn)) == ""
  expect broken_rule(closed_state(), "olive", it => it.closures.put("c", withdrawn)) == rule
  expect broken_rule(idle_state(withdrawn), "olive", it => it.closures.remove("c")) == rule

  by_gil = Closure { ..closure, withdrawal: Withdrawal { ..withdrawal, official: "gil" } }
  expect broken_rule(idle_state(), "gil", it => it.closures.put("c", by_gil)) == rule
}

test "another closure allows a withdrawal only if it stands, and covers the same harvests" {
  (other, is_enough) = each(
    (closure, true),
    (Closure { ..closure, last_day: day }, true),
    (Closure { ..closure, first_day: Date { ..day, day: 21 } }, false),
    (Closure { ..closure, area: "COVE" }, false),
    (withdrawn, false),
  )

  var before = closed_state()
  before.closures.put("other", other)
  expect broken_rule(before, "olive", it => it.closures.put("c", withdrawn))
    == if is_enough { "" } else { closure_rule }
}

test "a withdrawal says who made it and when, and is final" {
  rule = "a withdrawal says who made it and when, and is final"
  lies: List<Closure> = [
    Closure { ..closure, withdrawal: Withdrawal { ..withdrawal, official: "otto" } },
    Closure { ..closure, withdrawal: Withdrawal { ..withdrawal, at: present - 1s } },
    Closure { ..withdrawn, last_day: day },
  ]

  for lie in lies {
    expect broken_rule(idle_state(), "olive", it => it.closures.put("c", lie)) == rule
    for changed in [closure, withdrawn] {
      expect broken_rule(idle_state(lie), "olive", it => it.closures.put("c", changed)) == rule
    }
  }

  expect broken_rule(idle_state(), "olive", it => it.closures.put("new", withdrawn)) == rule
}

test "a withdrawal changes nothing but its closure" {
  var before = closed_state()
  before.closures.put("mistake", Closure { ..closure, area: "COVE" })
  before.acknowledgements.put(("c", "gil"), heard)
  extra = each(0..3)
  expect broken_rule(before, "olive", it => {
    it.closures.put("mistake", Closure { ..withdrawn, area: "COVE" })
    match extra {
      0 => it.closures.put("c", Closure { ..closure, last_day: day })
      1 => replace_token(edit it)
      else => it.acknowledgements.remove(("c", "gil"))
    }
  }) == "a withdrawal changes nothing but its closure"
}

test "the trail misses no change, and is never rewritten" {
  var before = state_with(held)
  before.trail.put(("h", "old"), step_by("dee"))
  expect broken_rule(before, "gil", it => it.lots.put("l", sent))
    == "a change to a lot adds to its harvest's trail"

  rule = "a step names who took it, and never changes"
  expect broken_rule(before, "gil", it => it.trail.put(("h", "new"), step_by("dee"))) == rule
  expect broken_rule(before, "gil", it => it.trail.put(("h", "old"), step_by("gil"))) == rule
  expect broken_rule(before, "olive", it => it.trail.remove(("h", "old"))) == rule
}

// Each thing that can be done with a lot: the state before it, the state after it but for the
// trail, and the step that says so.
fn each_deed() -> (State, State, Step) {
  (sold, destroyed) = (Lot { ..held, status: :sold }, Lot { ..held, status: :destroyed })
  (was, action, now) = each(
    (held, Action.tagged, held),
    (held, Action.split, Lot { ..held, count: 40 }),
    (held, Action.forwarded, sent),
    (with_dee, Action.returned, going_back),
    (sent, Action.received, Lot { ..held, holder: "dee" }),
    (sent, Action.taken_back, held),
    (sent, Action.refused, refused),
    (refused, Action.received, Lot { ..held, holder: "dee" }),
    (refused, Action.taken_back, held),
    (held, Action.sold, sold),
    (held, Action.sold, Lot { ..sold, count: 40 }),
    (held, Action.destroyed, destroyed),
    (held, Action.destroyed, Lot { ..destroyed, count: 40 }),
  )

  var before = state_with(was)
  before.harvests.put("h2", harvest)
  before.lots.put("other", Lot { ..held, harvest: "h2" })
  if action is :tagged {
    before.harvests.remove("h")
    before.lots.remove("l")
  }

  if action is :returned {
    before.closures.put("c", closure)
    add_delivery(edit before, "gil", "dee")
  }

  var after = copy before
  after.harvests.put("h", harvest)
  if now.count < was.count {
    split(edit after, now)
    return (before, after, step_cutting(action, now))
  }

  after.lots.put("l", now)
  (before, after, step_to(action, now))
}

// Does a deed again, in a state that has other rows too.
fn copy_stock(edit state: State, done: State) {
  state.harvests.put("h", harvest)
  for (id, lot) in done.lots.all().to_list() { state.lots.put(id, lot) }
}

fn needs_safe_lot(before: State, step: Step) -> Bool {
  step.action is :forwarded | :sold or (step.action is :taken_back and before.lots.get("l") == sent)
}

test "a step says what happened to its lot, and nothing else will do" {
  (before, after, step) = each_deed()
  expect broken_with(before, step, it => it = copy after) == ""

  var lies =
    [Step { ..step, at: step.at - 1s }] + [1, 39, 40, 60, 100].map(count => Step { ..step, count })
  for action in Action.all { lies.push(Step { ..step, action }) }
  for lot in ["l", "piece", "other", "nothing"] {
    lies.append([Step { ..step, lot }, Step { ..step, cut_from: lot }])
  }

  for to in ["dee", "dan"] { lies.push(Step { ..step, to }) }
  lies.append([Step { ..step, cut_from: none }, Step { ..step, to: none }])

  rule = "a step says what happened, and when"
  for lie in lies.filter(lie => lie != step) {
    expect broken_with(before, lie, it => it = copy after) == rule
  }

  // The true step is a lie too, if it's in another harvest's trail or nothing happened.
  expect broken_with(before, step, it => {
    it = copy after
    it.trail.put(("h2", "new"), step)
  }) == rule

  expect broken_with(before, step, _ => {}) == rule
  expect broken_with(after, step, _ => {}) == rule
}

test "the trail has each deed just once" {
  (before, after, step) = each_deed()
  expect broken_with(before, step, it => {
    it = copy after
    it.trail.put(("h", "again"), step)
  }) == "one new step names each lot that changes"
}

test "one lot's step doesn't cover another's change" {
  var before = state_with(Lot { ..held, count: 60 })
  before.lots.put("other", Lot { ..held, count: 40 })
  shipped = Lot { ..sent, count: 60 }
  expect broken_with(before, step_to(:forwarded, shipped), it => {
    it.lots.put("l", shipped)
    it.lots.put("other", Lot { ..held, count: 40, status: :sold })
  }) == "one new step names each lot that changes"

  // Nor does a split cover the sale of what's left.
  expect broken_with(before, step_by("gil"), it => {
    it.lots.put("l", Lot { ..held, count: 60, status: :sold })
    split(edit it, Lot { ..held, count: 1 })
  }) == "a step says what happened, and when"
}

const heard = Acknowledgement { at: present }

test "only the account itself acknowledges, and says when" {
  var before = closed_state()
  before.closures.put("withdrawn", withdrawn)
  rule = "only the account itself acknowledges, and says when"
  expect broken_rule(before, "gil", it => it.acknowledgements.put(("c", "gil"), heard)) == ""
  for (user, id, whose) in [
    ("dee", "c", "gil"),
    ("olive", "c", "gil"),
    ("olive", "c", "olive"),
    ("gil", "nothing", "gil"),
    ("gil", "withdrawn", "gil"),
  ] {
    expect broken_rule(before, user, it => it.acknowledgements.put((id, whose), heard)) == rule
  }

  earlier = Acknowledgement { at: present - 1s }
  expect broken_rule(before, "gil", it => it.acknowledgements.put(("c", "gil"), earlier)) == rule
  before.acknowledgements.put(("c", "gil"), earlier)
  expect broken_rule(before, "gil", it => it.acknowledgements.put(("c", "gil"), heard)) == rule
}

const needless_lapse = "nothing else lapses an acknowledgement"

test "a tag or a return lapses just the acknowledgement that it should, and no other step does" {
  (idle, done, step) = each_deed()
  keys: List<(Text, Text)> = [("c", "gil"), ("c", "dee"), ("elsewhere", "gil")]
  var before = copy idle
  before.closures.put("c", Closure {
    ..closure,
    area: if needs_safe_lot(idle, step) { "COVE" } else { "BAY" },
  })

  before.closures.put("elsewhere", Closure { ..closure, area: "COVE" })
  for key in keys { before.acknowledgements.put(key, heard) }

  is_due = step.action is :tagged | :returned
  expect broken_with(before, step, it => copy_stock(edit it, done))
    == if is_due { "a tag or a return lapses acknowledgements" } else { "" }
  for key in keys {
    expect broken_with(before, step, it => {
      copy_stock(edit it, done)
      if is_due { it.acknowledgements.remove(keys[0]) }
      it.acknowledgements.remove(key)
    }) == if is_due and key == keys[0] { "" } else { needless_lapse }
  }
}

test "a closure's acknowledgements lapse just if its last day moves later" {
  (last_day, is_later) = each<(Date?, Bool)>(
    (none, false),
    (day, true),
    (day.plus_days(1), false),
    (day.plus_days(2), false),
  )
  var before = state_with(held)
  before.closures.put("c", Closure { ..closure, last_day })
  before.acknowledgements.put(("c", "gil"), heard)
  changed = Closure { ..closure, last_day: day.plus_days(1) }
  expect broken_rule(before, "olive", it => it.closures.put("c", changed))
    == if is_later { "a later last day lapses acknowledgements" } else { "" }
  expect broken_rule(before, "olive", it => {
    it.closures.put("c", changed)
    it.acknowledgements.remove(("c", "gil"))
  }) == if is_later { "" } else { needless_lapse }
}

const limit_message = "This account has recorded as much as it may today."

test "an account takes at most 20,000 steps a day" {
  var before = state_with(held)
  before.trail.put(("h", "yesterday"), Step { ..step_by("gil"), at: present - 1s })
  for i in 1..20_000 { before.trail.put(("h", "{i}"), step_by("gil")) }
  expect broken_with(before, step_to(:forwarded, sent), it => it.lots.put("l", sent)) == ""

  before.trail.put(("h", "last"), step_by("gil"))
  expect broken_with(before, step_to(:forwarded, sent), it => it.lots.put("l", sent))
    == limit_message

  before.lots.put("l", sent)
  received = Lot { ..held, holder: "dee" }
  expect broken_with(before, step_to(:received, received), it => it.lots.put("l", received)) == ""

  // Gil's steps don't count against Dee.
  before.lots.put("l", received)
  piece = Lot { ..received, count: 1 }
  expect broken_with(before, step_by("dee"), it => split(edit it, piece)) == ""
}

test "past the daily limit, an account can just answer or end a shipment, or destroy a whole lot" {
  set_time_limit(2m)
  (idle, done, step) = each_deed()
  var before = copy idle
  if not needs_safe_lot(idle, step) and each(false, true) { before.closures.put("c", closure) }

  // The earlier steps are of the same kind, so each kind has to count.
  for i in 0..20_000 { before.trail.put(("h", "{i}"), step) }
  is_allowed = idle.lots.get("l")?.status == :in_transit or done.lots.get("l")?.status == :destroyed
  expect broken_with(before, step, it => copy_stock(edit it, done))
    == if is_allowed { "" } else { limit_message }

  own = Lot { ..held, holder: step.account }
  before.harvests.put("h", harvest)
  before.lots.put("l", own)
  expect broken_with(before, step_by(step.account), it => split(edit it, Lot { ..own, count: 1 }))
    == limit_message
}
