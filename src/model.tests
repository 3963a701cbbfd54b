// Runs random requests against both the server and a model that follows each oyster by itself. The
// model is written from SPEC.md and NOTES.md, and uses none of the server's code.
import json
import random
import server/scenarios { Reply, kill, start }
import ./scenes { add_area, close, dealer, end_closure, grower, official, Person, with_server }

with scenarios

// `day` is a day of February, and `holder` and `to` are accounts' ids.
data Oyster { area: Text, day: Int, lot: Text, place: Text = "held", holder: Text, to: Text = "" }

data Ban { id: Text, area: Text, first: Int, last: Int? }

fn Ban.has(self, oyster: Oyster) -> Bool {
  oyster.area == @area and @first <= oyster.day <= (@last else 28)
}

// The first person is the only grower.
type Model { people: List<Person>, oysters: List<Oyster> = [], bans: List<Ban> = [] }

const areas: List<Text> = ["BAY", "BAY-2"]

fn february(day: Int) -> Text { "2027-02-{day.zero_pad(2)}" }

fn Model.tag(edit self, edit rng: random.Rng) {
  (area, day, count) = (areas[rng.below(2)], 1 + rng.below(5), 1 + rng.below(12))
  lot = @people[0].tag(area, february(day), count).text_at("id")
  for _ in 0..count {
    @oysters.push(Oyster { area, day, lot, holder: @people[0].id })
  }
}

fn Model.close(edit self, edit rng: random.Rng) {
  (area, first) = (areas[rng.below(2)], 1 + rng.below(5))
  last: Int? = if rng.below(2) == 0 { none } else { first + rng.below(2) }
  last_day = last.map(day => february(day))
  id = close(area, february(first), last_day).text_at("closure.id")
  @bans.push(Ban { id, area, first, last })
}

fn Model.end_closure(edit self, edit rng: random.Rng) {
  if @bans.is_empty() { return }
  (at, last) = (rng.below(@bans.size), 1 + rng.below(5))
  (ban, ended) = (@bans[at], Ban { ..@bans[at], last })
  is_allowed =
    last >= ban.first and @oysters.all(oyster => ended.has(oyster) or not ban.has(oyster))
  if agrees(end_closure(ban.id, february(last)), is_allowed) { @bans[at] = ended }
}

// Expects a success if the model allows the request, and else a refusal.
fn agrees(reply: Reply, is_allowed: Bool) -> Bool {
  expect if is_allowed {
    reply.status() is 200 | 201
  } else {
    reply.status() is 400 | 403 | 404 | 409
  }

  is_allowed
}

// Has someone try something with a lot. It's usually someone who has a part in that lot.
fn Model.use_lot(edit self, edit rng: random.Rng) {
  oyster = copy @oysters[rng.below(@oysters.size)]
  lot = oyster.lot
  size = @oysters.count(each => each.lot == lot)
  count = if rng.below(3) == 0 { size } else { 1 + rng.below(size + 1) }
  (anyone, other) = (@people[rng.below(4)].id, copy @people[rng.below(4)])
  likely = if oyster.to != "" and rng.below(3) > 0 { oyster.to } else { oyster.holder }
  id = if rng.below(6) == 0 { anyone } else { likely }
  actor = copy @people.first_where(person => person.id == id) else panic("everyone is listed")

  has_it = oyster.holder == actor.id and oyster.place == "held"
  is_safe = not @bans.any(ban => ban.has(oyster))
  choice = if oyster.to != "" and rng.below(3) > 0 { 6 + rng.below(3) } else { rng.below(9) }
  (reply, is_allowed, moved, after) = match choice {
    0 | 1 => (actor.split(lot, count), has_it and count < size, count, oyster)
    2 | 3 => (
      actor.forward(lot, other),
      has_it and is_safe and other.id != actor.id and other.id != @people[0].id,
      size,
      Oyster { ..oyster, place: "in_transit", to: other.id },
    )
    4 => (
      actor.sell(lot, count),
      has_it and is_safe and count <= size,
      count,
      Oyster { ..oyster, place: "sold" },
    )
    5 => (
      actor.destroy(lot, count),
      has_it and count <= size,
      count,
      Oyster { ..oyster, place: "destroyed" },
    )
    6 => (
      actor.take_back(lot),
      oyster.holder == actor.id and oyster.place == "in_transit",
      size,
      Oyster { ..oyster, place: "held", to: "" },
    )
    else => {
      signed_for = if rng.below(4) == 0 { count } else { size }
      (
        actor.receive(lot, signed_for),
        oyster.to == actor.id and signed_for == size,
        size,
        Oyster { ..oyster, place: "held", holder: actor.id, to: "" },
      )
    }
  }

  if not agrees(reply, is_allowed) { return }
  for _ in 0..moved {
    at = @oysters.find(oyster) else panic("the lot has that many")
    @oysters.remove(at)
    @oysters.push(Oyster { ..after, lot: reply.text_at("id") })
  }
}

// One "account lot place" for each oyster in one of a report's lists of people.
fn listed(report: json.Node, list: Str) -> List<Text> {
  var found = List<Text>()
  for party in report.at(list).items() {
    size_before = found.size
    account = party.at("account").at("id").text()
    for lot in party.at("lots").items() {
      for _ in 0..lot.at("count").int() {
        found.push("{account} {lot.at("id").text()} {lot.at("status").text()}")
      }
    }

    expect party.at("count").int() == found.size - size_before and found.size > size_before
  }

  found.sorted()
}

// The same for the model's oysters that are in one of `places`.
fn expected(oysters: [Oyster], places: [Str], account: fn(Oyster) -> Text) -> List<Text> {
  found = oysters.filter(oyster => places.has(oyster.place))
  found.map(oyster => "{account(oyster)} {oyster.lot} {oyster.place}").sorted()
}

fn Model.check_report(self, ban: Ban) {
  oysters = @oysters.filter(oyster => ban.has(oyster))
  document = json.parse(official().get("/closures/{ban.id}/report").body)
  report = document.root()
  expect report.at("totals").at("tagged").int() == oysters.size
  for place in ["held", "in_transit", "sold", "destroyed"] {
    count = oysters.count(oyster => oyster.place == place)
    expect report.at("totals").at(place).int() == count

    var by_harvest = 0
    for harvest in report.at("harvests").items() {
      by_harvest += harvest.at("totals").at(place).int()
    }

    expect by_harvest == count
  }

  expect listed(report, "holders") == expected(oysters, ["held", "in_transit"], it => it.holder)
  expect listed(report, "recipients") == expected(oysters, ["in_transit"], it => it.to)
  expect listed(report, "sellers") == expected(oysters, ["sold"], it => it.holder)
}

test "the server agrees with a model that follows each oyster" (seed: u64) {
  set_time_limit(5m)
  with_server(() => {
    for area in areas { _ = add_area(area) }
    var rng = random.new(seed)
    var model = Model { people: [grower("gil"), dealer("dee"), dealer("dan"), dealer("dot")] }
    model.tag(edit rng)
    for step in 1..=60 {
      match rng.below(40) {
        0..=3 => model.tag(edit rng)
        4 | 5 => model.close(edit rng)
        6 | 7 => model.end_closure(edit rng)
        8 => {
          kill()
          start([])
        }
        else => model.use_lot(edit rng)
      }

      if step % 10 == 0 {
        for ban in model.bans { model.check_report(ban) }
      }
    }

    // This covers every oyster, however few the other closures caught.
    for area in areas {
      id = close(area, february(1)).text_at("closure.id")
      model.check_report(Ban { id, area, first: 1, last: none })
    }
  })
}
