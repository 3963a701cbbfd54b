// How a shipment ends, and who a recall names until it has.
import tasks
import server/scenarios { Reply, kill, start }
import ./scenes {
  Chain, close, column, dealer, Delivery, grower, named, olive, otto, Person, progress_on, recall,
  refusal, replace_token, report_on, tagged, trail_of, with_server,
}

with scenarios

// Gil has tagged 1,000 oysters. `piece` has 400 and is on its way to Dee, and `rest` has the
// others.
data Shipment { gil: Person, dee: Person, harvest: Text, piece: Text, rest: Text }

fn ship() -> Shipment {
  (gil, dee) = (grower("gil"), dealer("dee"))
  rest = tagged(gil, 1000, "BAY-1", "2027-02-28")
  piece = gil.split(rest, 400).text_at("id")
  harvest = gil.forward(piece, dee).text_at("harvest.id")
  Shipment { gil, dee, harvest, piece, rest }
}

test "a refusal is in the trail, outlasts a restart and changes no report" {
  with_server(() => {
    Shipment { gil, dee, harvest, piece, .. } = ship()
    closure = recall()
    earlier = report_on(closure)
    reply = dee.refuse(piece)
    expect reply.status() == 200 and reply.text_at("status") == "in_transit"
    expect reply.json_at("refused") == "true"
    expect report_on(closure).body == earlier.body

    kill()
    start([])
    expect refusal(dee.refuse(piece)) == "409 already_refused"
    back = gil.take_back(piece)
    expect back.status() == 200 and back.text_at("status") == "held"
    expect back.json_at("recalled") == "true" and back.json_at("refused") == "false"

    report = report_on(closure)
    expect report.int_at("totals.held") == 1000
    expect named(report, "holders") == "gil 1000" and named(report, "recipients") == ""
    expect column(trail_of(harvest), "action") == "tagged split forwarded refused taken_back"
    trail = trail_of(harvest)
    expect trail.text_at("items.3.account") == dee.id and trail.int_at("items.3.count") == 400
  })
}

test "only its recipient refuses a lot, and one that isn't recalled comes back without that" {
  with_server(() => {
    Shipment { gil, dee, harvest, piece, .. } = ship()
    expect refusal(gil.refuse(piece)) == "403 not_recipient"
    expect refusal(olive().refuse(piece)) == "403 not_recipient"
    expect refusal(dealer("eve").refuse(piece)) == "404 not_found"
    expect dee.client.post("/lots/{piece}/refuse", `{"count": 3}`).status() == 400
    expect column(trail_of(harvest), "action") == "tagged split forwarded"
    expect gil.take_back(piece).status() == 200
  })
}

test "of two refusals at once, just one is recorded" {
  with_server(() => {
    Shipment { dee, harvest, piece, .. } = ship()
    statuses = simulate(only: [], () => tasks.map_index(2, _ => dee.refuse(piece).status()))
    expect statuses.sorted() == [200, 409]
    expect column(trail_of(harvest), "action") == "tagged split forwarded refused"
  })
}

test "when a recipient and two officials refuse at once, the trail names the one who did" {
  with_server(() => {
    Shipment { dee, harvest, piece, .. } = ship()
    _ = recall()
    people = [dee, olive(), otto()]
    statuses = simulate(only: [], () => tasks.map_index(3, i => people[i].refuse(piece).status()))
    expect statuses.sorted() == [200, 409, 409]
    expect column(trail_of(harvest), "action") == "tagged split forwarded refused"
    expect trail_of(harvest).text_at("items.3.account")
      == people[statuses.find(200) else panic("one worked")].id
  })
}

test "a sender can't drop a dealer from a recall by taking the shipment back" {
  with_server(() => {
    Shipment { gil, dee, harvest, piece, .. } = ship()
    closure = recall()
    expect refusal(gil.take_back(piece)) == "409 not_refused"
    expect column(trail_of(harvest), "action") == "tagged split forwarded"

    report = report_on(closure)
    expect report.int_at("totals.held") == 600 and report.int_at("totals.in_transit") == 400
    expect named(report, "holders") == "gil 1000" and named(report, "recipients") == "dee 400"
    seen = dee.client.get("/lots/{piece}")
    expect seen.json_at("recalled") == "true" and seen.json_at("refused") == "false"
  })
}

test "a refusal from before the closure counts" {
  with_server(() => {
    Shipment { gil, dee, piece, .. } = ship()
    _ = (dee.refuse(piece), recall())
    expect gil.take_back(piece).status() == 200
  })
}

test "a refusal ends with its shipment, and doesn't stop a receipt" {
  with_server(() => {
    Shipment { gil, dee, piece, .. } = ship()
    for reply in [dee.refuse(piece), gil.take_back(piece), gil.forward(piece, dee)] {
      expect reply.status() == 200
    }

    closure = recall()
    expect refusal(gil.take_back(piece)) == "409 not_refused"
    expect dee.refuse(piece).status() == 200
    received = dee.receive(piece, 400)
    expect received.text_at("holder") == dee.id and received.json_at("refused") == "false"
    expect named(report_on(closure), "holders") == "dee 400, gil 600"
  })
}

test "an official's refusal frees a return to a supplier who's shut out" {
  with_server(() => {
    Delivery { gil, dee, harvest, lot, .. } = Delivery()
    closure = recall()
    expect replace_token(gil).status() == 200 and dee.return_lot(lot).status() == 200
    expect refusal(dee.take_back(lot)) == "409 not_refused"

    earlier = report_on(closure)
    reply = otto().refuse(lot)
    expect reply.status() == 200 and reply.json_at("refused") == "true"
    expect reply.text_at("holder") == dee.id and reply.text_at("recipient") == gil.id
    expect report_on(closure).body == earlier.body

    step = trail_of(harvest).json_at("items.4")
    expect column(trail_of(harvest), "action") == "tagged forwarded received returned refused"
    expect step.ends_with(`"account":"otto","action":"refused","lot":"` + lot + `","count":400}`)
    expect refusal(olive().refuse(lot)) == "409 already_refused"
    expect refusal(olive().take_back(lot)) == "403 not_holder"

    for done in [dee.take_back(lot), dee.destroy(lot, 400), dee.acknowledge(closure)] {
      expect done.status() == 200
    }

    progress = progress_on(closure)
    expect column(progress, "account.name", list: "accounts") == "dee"
    expect progress.json_at("complete") == "true"
  })
}

test "an official refuses only a recalled shipment, and its recipient can still receive it" {
  with_server(() => {
    Delivery { dee, eve, lot, .. } = Delivery()
    _ = dee.forward(lot, eve)
    expect refusal(olive().refuse(lot)) == "403 not_recipient"

    closure = recall()
    expect olive().refuse(lot).status() == 200
    expect refusal(eve.refuse(lot)) == "409 already_refused"
    expect refusal(olive().receive(lot, 400)) == "403 not_recipient"
    expect eve.receive(lot, 400).status() == 200
    expect named(report_on(closure), "holders") == "eve 400"
    expect refusal(olive().refuse(lot)) == "403 not_recipient"
    expect refusal(olive().refuse("nothing")) == "404 not_found"
  })
}

test "a take-back that races a closure fails just when the report names its recipient" {
  with_server(() => {
    Shipment { gil, piece, .. } = ship()
    replies = simulate(only: [], () => tasks.map_index(2, i => {
      if i == 0 { close("BAY-1", "2027-02-26") } else { gil.take_back(piece) }
    }))

    expect (named(replies[0], "recipients"), replies[1].status()) is ("dee 400", 409) | ("", 200)
  })
}

test "when a recalled lot is refused, received and taken back at once, just one of them has it" {
  with_server(() => {
    Shipment { gil, dee, harvest, piece, .. } = ship()
    closure = recall()
    statuses = simulate(only: [], () => tasks.map_index(3, i => match i {
      0 => dee.refuse(piece).status()
      1 => dee.receive(piece, 400).status()
      else => gil.take_back(piece).status()
    }))

    (trail, holders) = (column(trail_of(harvest), "action"), named(report_on(closure), "holders"))
    if statuses[2] == 200 {
      expect statuses == [200, 404, 200] and trail.ends_with("forwarded refused taken_back")
      expect holders == "gil 1000"
    } else {
      expect statuses is [200 | 403, 200, 404 | 409] and trail.ends_with("received")
      expect holders == "dee 400, gil 600"
    }
  })
}

test "the daily limit doesn't stop a dealer from doing their part in a recall" {
  set_time_limit(5m)
  with_server(() => {
    Shipment { gil, dee, piece, rest, .. } = ship()
    _ = gil.forward(rest, dee)
    other = tagged(gil, 20_000, "COVE")
    gil.hand_over(other, dee)
    for _ in 1..20_000 { expect dee.sell(other, 1).status() == 200 }

    closure = recall()
    expect dee.receive(piece, 400).status() == 200
    expect dee.split(piece, 1).status() == 409 and dee.destroy(piece, 1).status() == 409
    expect dee.destroy(piece, 400).status() == 200 and dee.refuse(rest).status() == 200
    expect report_on(closure).json_at("totals")
      == `{"tagged":1000,"held":0,"in_transit":600,"sold":0,"destroyed":400}`
  })
}

test "the daily limit stops a return, but not its receipt or an acknowledgement" {
  set_time_limit(5m)
  with_server(() => {
    Chain { gil, dee, eve, dees, eves, .. } = Chain()
    other = tagged(gil, 20_000, "COVE")
    gil.hand_over(other, dee)
    for _ in 4..20_000 { expect dee.sell(other, 1).status() == 200 }

    closure = recall()
    expect dee.return_lot(dees).status() == 409 and dee.acknowledge(closure).status() == 200
    eve.hand_back(eves, dee)
    expect dee.destroy(eves, 100).status() == 200 and dee.notices() == "250/0/0/0/100"
  })
}
