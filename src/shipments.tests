// How a shipment ends, and who a recall names until it has.
import tasks
import server/scenarios { Reply, kill, start }
import ./scenes {
  close, column, error_of, named, olive, Opening, otto, progress_on, recall, replace_token,
  report_on, trail_of, with_server,
}

with scenarios

test "a refusal is in the trail, outlasts a restart and changes no report" {
  with_server(() => {
    Opening { gil, dee, harvest, dees, .. } = Opening(:shipped)
    closure = recall()
    earlier = report_on(closure)
    reply = dee.refuse(dees)
    expect reply.status() == 200 and reply.text_at("status") == "in_transit"
    expect reply.json_at("refused") == "true"
    expect report_on(closure).body == earlier.body

    kill()
    start([])
    expect error_of(dee.refuse(dees)) == "409 already_refused"
    back = gil.take_back(dees)
    expect back.status() == 200 and back.text_at("status") == "held"
    expect back.json_at("recalled") == "true" and back.json_at("refused") == "false"

    report = report_on(closure)
    expect report.int_at("totals.held") == 1000
    expect named(report, "holders") == "gil 1000" and named(report, "recipients") == ""
    expect column(trail_of(harvest), "action") == "tagged split forwarded refused taken_back"
    trail = trail_of(harvest)
    expect trail.text_at("items.3.account") == dee.id and trail.int_at("items.3.count") == 400
  })
}

test "only its recipient refuses a lot, and one that isn't recalled comes back without that" {
  with_server(() => {
    Opening { gil, dee, eve, harvest, dees, .. } = Opening(:shipped)
    expect error_of(gil.refuse(dees)) == "403 not_recipient"
    expect error_of(olive().refuse(dees)) == "403 not_recipient"
    expect error_of(eve.refuse(dees)) == "404 not_found"
    expect dee.client.post("/lots/{dees}/refuse", `{"count": 3}`).status() == 400
    expect column(trail_of(harvest), "action") == "tagged split forwarded"
    expect gil.take_back(dees).status() == 200
  })
}

test "of two refusals at once, just one is recorded" {
  with_server(() => {
    Opening { dee, harvest, dees, .. } = Opening(:shipped)
    statuses = simulate(only: [], () => tasks.map_index(2, _ => dee.refuse(dees).status()))
    expect statuses.sorted() == [200, 409]
    expect column(trail_of(harvest), "action") == "tagged split forwarded refused"
  })
}

test "when a recipient and two officials refuse at once, the trail names the one who did" {
  with_server(() => {
    Opening { dee, harvest, dees, .. } = Opening(:shipped)
    _ = recall()
    people = [dee, olive(), otto()]
    statuses = simulate(only: [], () => tasks.map_index(3, i => people[i].refuse(dees).status()))
    expect statuses.sorted() == [200, 409, 409]
    expect column(trail_of(harvest), "action") == "tagged split forwarded refused"
    expect trail_of(harvest).text_at("items.3.account")
      == people[statuses.find(200) else panic("one worked")].id
  })
}

test "a sender can't drop a dealer from a recall by taking the shipment back" {
  with_server(() => {
    Opening { gil, dee, harvest, dees, .. } = Opening(:shipped)
    closure = recall()
    expect error_of(gil.take_back(dees)) == "409 not_refused"
    expect column(trail_of(harvest), "action") == "tagged split forwarded"

    report = report_on(closure)
    expect report.int_at("totals.held") == 600 and report.int_at("totals.in_transit") == 400
    expect named(report, "holders") == "gil 1000" and named(report, "recipients") == "dee 400"
    seen = dee.client.get("/lots/{dees}")
    expect seen.json_at("recalled") == "true" and seen.json_at("refused") == "false"
  })
}

test "a refusal from before the closure counts" {
  with_server(() => {
    Opening { gil, dee, dees, .. } = Opening(:shipped)
    _ = (dee.refuse(dees), recall())
    expect gil.take_back(dees).status() == 200
  })
}

test "a refusal ends with its shipment, and doesn't stop a receipt" {
  with_server(() => {
    Opening { gil, dee, dees, .. } = Opening(:shipped)
    for reply in [dee.refuse(dees), gil.take_back(dees), gil.forward(dees, dee)] {
      expect reply.status() == 200
    }

    closure = recall()
    expect error_of(gil.take_back(dees)) == "409 not_refused"
    expect dee.refuse(dees).status() == 200
    received = dee.receive(dees, 400)
    expect received.text_at("holder") == dee.id and received.json_at("refused") == "false"
    expect named(report_on(closure), "holders") == "dee 400, gil 600"
  })
}

test "an official's refusal frees a return to a supplier who's shut out" {
  with_server(() => {
    Opening { gil, dee, harvest, dees, .. } = Opening(:received, gil_keeps: 0)
    closure = recall()
    expect replace_token(gil).status() == 200 and dee.return_lot(dees).status() == 200
    expect error_of(dee.take_back(dees)) == "409 not_refused"

    earlier = report_on(closure)
    reply = otto().refuse(dees)
    expect reply.status() == 200 and reply.json_at("refused") == "true"
    expect reply.text_at("holder") == dee.id and reply.text_at("recipient") == gil.id
    expect report_on(closure).body == earlier.body

    step = trail_of(harvest).json_at("items.4")
    expect column(trail_of(harvest), "action") == "tagged forwarded received returned refused"
    expect step.ends_with(`"account":"otto","action":"refused","lot":"` + dees + `","count":400}`)
    expect error_of(olive().refuse(dees)) == "409 already_refused"
    expect error_of(olive().take_back(dees)) == "403 not_holder"

    for done in [dee.take_back(dees), dee.destroy(dees, 400), dee.acknowledge(closure)] {
      expect done.status() == 200
    }

    progress = progress_on(closure)
    expect column(progress, "account.name", list: "accounts") == "dee"
    expect progress.json_at("complete") == "true"
  })
}

test "an official refuses only a recalled shipment, and its recipient can still receive it" {
  with_server(() => {
    Opening { dee, eve, dees, .. } = Opening(:received, gil_keeps: 0)
    _ = dee.forward(dees, eve)
    expect error_of(olive().refuse(dees)) == "403 not_recipient"

    closure = recall()
    expect olive().refuse(dees).status() == 200
    expect error_of(eve.refuse(dees)) == "409 already_refused"
    expect error_of(olive().receive(dees, 400)) == "403 not_recipient"
    expect eve.receive(dees, 400).status() == 200
    expect named(report_on(closure), "holders") == "eve 400"
    expect error_of(olive().refuse(dees)) == "403 not_recipient"
    expect error_of(olive().refuse("nothing")) == "404 not_found"
  })
}

test "a take-back that races a closure fails just when the report names its recipient" {
  with_server(() => {
    Opening { gil, dees, .. } = Opening(:shipped)
    replies = simulate(only: [], () => tasks.map_index(2, i => {
      if i == 0 { close("BAY-1", "2027-02-26") } else { gil.take_back(dees) }
    }))

    expect (named(replies[0], "recipients"), replies[1].status()) is ("dee 400", 409) | ("", 200)
  })
}

test "when a recalled lot is refused, received and taken back at once, just one of them has it" {
  with_server(() => {
    Opening { gil, dee, harvest, dees, .. } = Opening(:shipped)
    closure = recall()
    statuses = simulate(only: [], () => tasks.map_index(3, i => match i {
      0 => dee.refuse(dees).status()
      1 => dee.receive(dees, 400).status()
      else => gil.take_back(dees).status()
    }))

    (trail, holders) = (column(trail_of(harvest), "action"), named(report_on(closure), "holders"))
    if statuses[2] == 200 {
      expect statuses == [200, 404, 200] and trail.ends_with("forwarded refused taken_back")
      expect holders == "gil 1000"
    } else {
      expect statuses is [200 | 403, 200, 404 | 409] and trail.ends_with("received")
      expect holders == "dee 400, gil 600"
    }
  })
}
