// Tests of the whole server: races, faults, and requests that the tests make up for every route.
import tasks
import server/access_test { Customer }
import server/request_search
import server/scenarios { Reply }
import ./scenes {
  add_area, close, dealer, end_closure, error_of, grower, olive, set_contact, tagged, with_server,
  withdraw,
}

with scenarios

test "a sale or a shipment that races a closure is either in its report or rejected" {
  with_server(() => {
    (gil, dee) = (grower("gil"), dealer("dee"))
    (to_sell, to_send) = (tagged(gil, 30), tagged(gil, 70))
    replies = simulate(only: [], () => tasks.map_index(3, i => match i {
      0 => close("BAY", "2027-02-01")
      1 => gil.sell(to_sell, 30)
      else => gil.forward(to_send, dee)
    }))

    (report, sale, shipment) = (replies[0], replies[1].status(), replies[2].status())
    expect sale is 200 | 409 and shipment is 200 | 409
    (sold, sent) = (if sale == 200 { 30 } else { 0 }, if shipment == 200 { 70 } else { 0 })
    expect report.int_at("totals.sold") == sold and report.int_at("totals.in_transit") == sent
    expect report.int_at("totals.held") == 100 - sold - sent
  })
}

// `simulate` runs this with a crash, a power loss, a full disk or a failed sync at each write.
test "whatever fails, a sale that was confirmed is kept, and a retry doesn't count it twice" {
  with_server(() => {
    gil = grower("gil")
    lot = tagged(gil, 100)
    replies = simulate(() => tasks.map_index(3, i => gil.with_key("{i}").sell(lot, 10)))
    for reply in replies {
      if reply.end is :status(200) { expect gil.client.get("/lots").contains(reply.text_at("id")) }
    }

    expect tasks.map_index(3, i => gil.with_key("{i}").sell(lot, 10).status()) == [200, 200, 200]
    expect close("BAY", "2027-02-01").json_at("totals")
      == `{"tagged":100,"held":70,"in_transit":0,"sold":30,"destroyed":0}`
  })
}

test "whatever fails, a closure that was confirmed stops sales, and a retry gets its report" {
  with_server(() => {
    gil = grower("gil")
    lot = tagged(gil, 100)
    with_key = olive().with_key()
    reply = simulate(() => close("BAY", "2027-02-01", by: with_key))
    if reply.end is :status(201) { expect gil.sell(lot, 1).status() == 409 }

    expect close("BAY", "2027-02-01", by: with_key).int_at("totals.held") == 100
    expect olive().client.get("/closures").int_at("items.size") == 1
  })
}

// Every route that saves, with the fields of a request that works, in an order that works.
fn writes(dealer_id: Str) -> List<(Text, Text)> {
  [
    ("POST /areas", `"code":"COVE","name":"A cove"`),
    ("POST /accounts", `"trade":"dealer","name":"x","contact":"x"`),
    ("POST /harvests", `"area":"BAY","date":"2027-02-20","count":5`),
    ("POST /lots/:id/split", `"count":10`),
    ("POST /lots/:id/sell", `"count":10`),
    ("POST /lots/:id/destroy", `"count":10`),
    ("POST /lots/:id/forward", `"to":"` + dealer_id + `"`),
    ("POST /lots/:id/refuse", ""),
    ("POST /lots/:id/take-back", ""),
    ("POST /lots/:id/forward", `"to":"` + dealer_id + `"`),
    ("POST /lots/:id/receive", `"count":70`),
    ("POST /closures", `"area":"BAY","first_day":"2027-02-01"`),
    ("POST /lots/:id/return", ""),
    ("PUT /closures/:id/last-day", `"last_day":"2027-02-20"`),
    ("POST /closures/:id/acknowledge", ""),
    ("POST /closures/:id/withdraw", ""),
    ("PUT /accounts/:id/contact", `"contact":"y"`),
    ("POST /accounts/:id/token", ""),
  ]
}

expect trade_routes.all(route => route.starts_with("GET") or writes("").any(it => it.0 == route))

test "no route saves anything for a request that it only partly understands" {
  with_server(() => {
    (gil, dee) = (grower("gil"), dealer("dee"))
    lot = tagged(gil, 100)
    closure = close("BAY", "2027-01-01", "2027-01-10").text_at("closure.id")
    mistake = close("BAY", "2027-01-01", "2027-01-10").text_at("closure.id")
    for (route, fields) in writes(dee.id) {
      [method, pattern] = route.words().list() else panic("a route has two words")
      path = pattern
        .replace("lots/:id", "lots/{lot}")
        .replace(":id/withdraw", "{mistake}/withdraw")
        .replace("closures/:id", "closures/{closure}")
        .replace("accounts/:id", "accounts/{dee.id}")
      person = if ["receive", "refuse", "return"].any(it => route.ends_with(it)) {
        dee
      } else {
        gil
      }

      client = if trade_routes.has(route) { person.client } else { olive().client }
      extra = if fields.is_empty() { `"only":3` } else { fields + `,"only":3` }
      expect error_of(client.call(method, path, "\{{extra}}")) == "400 unknown_name"
      expect client.call(method, path, "\{{fields}}").status() is 200 | 201
    }
  })
}

// The customers share their waters.
fn with_bay(scene: fn()) {
  with_server(() => {
    _ = add_area("BAY")
    scene()
  })
}

// A customer is a grower and a dealer who trade only with each other. This leaves them a lot in
// each state, so that the tests below can find a request that works for every route.
fn set_up_customer(name: Str) -> Customer {
  (farm, shop) = (grower("{name} farm"), dealer("{name} shop"))
  lot = farm.tag("BAY", "2027-02-20", 100).text_at("id")
  pieces = [1, 2, 3, 4].map(_ => farm.split(lot, 10).text_at("id"))
  farm.hand_over(pieces[0], shop)
  _ = (shop.sell(pieces[0], 1), shop.destroy(pieces[0], 1))
  for piece in pieces[1..] { _ = farm.forward(piece, shop) }
  _ = (shop.refuse(pieces[1]), farm.take_back(pieces[1]))
  _ = set_contact(shop.id, "{name} shop's new number")

  _ = end_closure(close("BAY", "2027-01-01", "2027-02-12").text_at("closure.id"), "2027-02-15")
  _ = withdraw(close("BAY", "2027-01-01", "2027-01-10").text_at("closure.id"))

  // Their recalled lots are from waters of their own. Another customer's closure would stop these
  // being forwarded, and its id in a notice would be taken for a leak.
  cove = "COVE-{olive().client.get("/areas").int_at("items.size")}"
  recalled = tagged(farm, 10, cove)
  farm.hand_over(farm.split(recalled, 2).text_at("id"), shop)
  returned = farm.split(recalled, 2).text_at("id")
  farm.hand_over(returned, shop)
  _ = shop.acknowledge(close(cove, "2027-02-01").text_at("closure.id"))
  _ = shop.return_lot(returned)

  Customer {
    people: [farm.client, shop.client],
    staff: [olive().client],
    staff_only: [
      "/accounts/*",
      "POST /areas",
      "POST /closures",
      "/closures/:id/report",
      "/closures/:id/progress",
      "/closures/:id/last-day",
      "/closures/:id/withdraw",
      "/harvests/:id/*",
    ],
    refused: [(shop.client, "POST /harvests")],
    leavers: [(shop.client, olive().client.new_request("POST", "/accounts/{shop.id}/token", ""))],
  }
}

test "each route keeps customers apart" {
  set_time_limit(5m)
  access_test.run(with_bay, set_up_customer, [
    :shared_reply("GET /areas"),
    :shared_reply("GET /closures"),
    :shared_reply("GET /dealers"),
    :shared_input("POST /lots/:id/forward", "to"),  // A lot may be sent to any dealer.
  ])
}

// This fails if a request breaks a rule in rules.stet, causes a panic or gets a 500.
test "no sequence of requests breaks a rule" (seed: request_search.Seed) {
  set_time_limit(5m)
  request_search.run(with_bay, seed, set_up_customer)
}
