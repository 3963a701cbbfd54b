// Nothing is ever removed, so the tables only grow, and a request whose work grows with them would
// one day be stopped for good. These tests give the server a long history, and limit that work.
import tasks
import time { Date }
import ./lots { Filter }
import ./paging { Wanted }
import ./report { Detail, Party, Tally }
import ./state { Account, Area, State }
import ./stock { Closure, Harvest, Lot, Status, Step }
import ./supply

const history_size = 30_000
const present = Moment.from_seconds(1_803_859_200)  // the start of 2027-03-01 in UTC

fn february(day: Int) -> Date { Date { year: 2027, month: 2, day } }

const harvest = Harvest { grower: "gil", area: "BAY", date: february(15), count: 100 }

const closure = Closure {
  area: "BAY",
  first_day: february(10),
  last_day: february(20),
  reason: "",
  official: "olive",
  declared_at: present,
}

fn add_harvest(edit state: State, id: Str, tag: Harvest) {
  state.harvests.put(id, tag)
  state.lots.put(id, Lot { harvest: id, count: tag.count, holder: tag.grower })
}

// Gil holds the one harvest that the closure recalls.
fn young_state() -> State {
  var state = State {}
  state.accounts.put("gil", Account { trade: :grower, name: "Gil", contact: "1", token_hash: "1" })
  state.areas.put("BAY", Area { name: "A bay" })
  state.closures.put("c", closure)
  add_harvest(edit state, "recalled", harvest)
  state
}

fn with_harvests_like(tag: Harvest) -> State {
  var state = young_state()
  for i in 0..history_size { add_harvest(edit state, "old {i}", tag) }
  state
}

// The limits are over ten times what the job needs, and a fraction of what it takes to read the
// history each time.
fn is_cheaply_true(job: concurrent fn() -> Bool) -> Bool {
  limits = tasks.Limits { cpu: :total(1s), memory: 500_000 }
  tasks.isolated(limits, () => {
    for _ in 0..500 {
      if not job() { return false }
    }

    true
  })
}

// Each way that a harvest can be outside the closure.
fn each_safe_harvest() -> Harvest {
  each(
    Harvest { ..harvest, date: february(9) },
    Harvest { ..harvest, date: february(21) },
    Harvest { ..harvest, area: "BAY-2" },
  )
}

test "a report is cheap, however many harvests it leaves out" {
  state = with_harvests_like(each_safe_harvest())
  expect is_cheaply_true(() => report.on_closure(state, closure).totals.tagged == 100)
  expect is_cheaply_true(() => report.on_harvests(state, ["recalled"]).totals.tagged == 100)
}

// A change holds up every other write, so it mustn't even read all the harvests that are recalled.
test "what a change asks about a closure is cheap, however many harvests there are" {
  state = with_harvests_like(if each(false, true) { harvest } else { each_safe_harvest() })
  lot = state.lots.get("recalled") else panic("every state has it")
  expect is_cheaply_true(() => state.is_recalled(lot))
  for last_day in [14, 15, 28] {
    changed = Closure { ..closure, last_day: february(last_day) }
    expect is_cheaply_true(() => state.would_drop_harvest(closure, changed) == (last_day < 15))
  }
}

test "checking a withdrawal is cheap, however many harvests there are" {
  var state = with_harvests_like(if each(false, true) { harvest } else { each_safe_harvest() })
  for last_day in [14, 15, 28] {
    state.closures.put("other", Closure { ..closure, last_day: february(last_day) })
    expect is_cheaply_true(() => state.would_free_harvest("c", closure) == (last_day < 15))
  }
}

// A lot of Gil's with this status. If it's in transit, it's on its way to Dee.
fn lot_that_is(status: Status) -> Lot {
  recipient: Text? = if status is :in_transit { "dee" } else { none }
  Lot { harvest: "old", count: 1, holder: "gil", status, recipient }
}

test "a page of lots is cheap, however many lots it leaves out" {
  common = each(Status.all)
  var state = State {}
  state.harvests.put("old", Harvest { ..harvest, count: history_size + Status.all.size - 1 })
  for i in 0..history_size { state.lots.put("old {i}", lot_that_is(common)) }
  for status in Status.all.filter(it => it != common) {
    state.lots.put("rare {status}", lot_that_is(status))
  }

  one = Wanted { limit: 1 }
  for user in ["gil", "dee", "dan"] {
    for status in Status.all {
      has_some = user == "gil" or (user == "dee" and status is :in_transit)
      expected: List<Status> = if has_some { [status] } else { [] }
      expect is_cheaply_true(() => {
        lots.page_of_lots(state, user, 0, Filter { status }, one).items.map(it => it.status)
          == expected
      })
    }

    expect is_cheaply_true(() => {
      lots.page_of_lots(state, user, 0, Filter {}, one).items.size == Int(user != "dan")
    })
  }
}

test "finding a supplier is cheap, however much else was done with the harvest" {
  step = Step {
    at: present,
    account: "gil",
    action: :forwarded,
    lot: "l",
    count: 1,
    cut_from: none,
    to: "dee",
  }

  by_dee = Step { ..step, account: "dee", action: :received, to: none }
  var state = young_state()
  state.trail.put(("recalled", "1"), step)
  state.trail.put(("recalled", "2"), by_dee)
  for i in 0..history_size {
    state.trail.put(("recalled", "3 {i}"), Step {
      ..by_dee,
      action: :split,
      lot: "{i}",
      cut_from: "l",
    })
  }

  for lot in ["l", "7"] {
    expect is_cheaply_true(() => supply.supplier_of(state.trail, lot) == "gil")
  }
}

// It's a tenth of what it takes to list every lot in the history.
const little_memory = tasks.Limits { memory: 500_000 }

// Splits, shipments, sales and destructions each leave a lot behind, and so does a mix of them.
fn each_mix() -> List<Status> {
  if each(false, true) { copy Status.all } else { [each(Status.all)] }
}

fn counts(parties: [Party]) -> List<Text> { parties.map(it => "{it.account.id} {it.count}") }

fn only(account: Str, count: Int) -> List<Text> {
  if count == 0 { [] } else { ["{account} {count}"] }
}

test "a report names everyone in little memory, however often the lots were split" {
  (mix, harvests) = (each_mix(), each(1, 25))
  var state = young_state()
  state.accounts.put("dee", Account { trade: :dealer, name: "Dee", contact: "2", token_hash: "2" })
  for i in 0..history_size {
    id = "split {i % harvests}"
    state.harvests.put(id, Harvest { ..harvest, count: history_size / harvests })
    state.lots.put("piece {i}", Lot { ..lot_that_is(mix[i % mix.size]), harvest: id })
  }

  [held, in_transit, sold, destroyed] =
    Status.all.map(it => Int(mix.has(it)) * history_size / mix.size) else panic("there are four")
  found = tasks.isolated(little_memory, () => report.on_closure(state, closure))
  expect found.totals
    == Tally { tagged: history_size + 100, held: held + 100, in_transit, sold, destroyed }
  expect counts(found.holders) == only("gil", held + 100 + in_transit)
  expect counts(found.recipients) == only("dee", in_transit)
  expect counts(found.sellers) == only("gil", sold)

  if harvests == 1 {
    traced = tasks.isolated(little_memory, () => report.on_harvests(state, ["split 0"]))
    expect counts(traced.holders) == only("gil", held + in_transit)
  }
}

test "a report lists up to 20,000 lots, and more only if it's asked to" {
  var state = young_state()
  for i in 1..20_000 { add_harvest(edit state, "old {i}", harvest) }
  expect report.on_closure(state, closure).detail is :lots

  add_harvest(edit state, "one more", harvest)
  expect report.on_closure(state, closure).detail is :sums
  listed = report.on_closure(state, closure, Detail.lots)
  expect listed.holders[0].lots.count(line => line.id is not none) == 20_001
}
