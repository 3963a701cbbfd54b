import json
import server/scenarios { kill, start }
import ./scenes {
  close, column, end_closure, error_of, Opening, progress_on, recall, report_on, summary, tagged,
  with_server,
}

with scenarios

// As in "dee 250/0/0/0/0, gil 600/0/0/0/0 acknowledged".
fn roll(closure: Str) -> Text {
  document = json.parse(progress_on(closure).body)
  entries = document.at("accounts").items()
  entries.map(it => "{it.at("account").at("name").text()} {summary(it)}").join(", ")
}

fn is_complete(closure: Str) -> Bool { json.decode<Bool>(progress_on(closure).json_at("complete")) }

test "progress has those who haven't acknowledged first, and then goes by what they hold" {
  with_server(() => {
    Opening { gil, dee, gils, .. } = Opening(:passed_on)
    closure = recall()
    given_at = gil.acknowledge(closure).text_at("acknowledged_at")
    kill()
    start([])
    expect roll(closure) == "dee 250/0/0/0/0, eve 100/0/0/50/0, gil 600/0/0/0/0 acknowledged"
    (reply, report) = (progress_on(closure), report_on(closure))
    expect reply.text_at("accounts.2.acknowledged_at") == given_at and not is_complete(closure)
    expect reply.json_at("accounts.2.account") == report.json_at("holders.0.account")
    for field in ["closure", "totals"] { expect reply.json_at(field) == report.json_at(field) }

    _ = (dee.acknowledge(closure), gil.destroy(gils, 351))
    expect column(progress_on(closure), "account.name", list: "accounts") == "eve dee gil"
    expect dee.client.get("/closures/{closure}/progress").status() == 403
    expect error_of(progress_on("nothing")) == "404 not_found"
  })
}

test "a recall is complete once nothing is left and everyone has acknowledged, until a late tag" {
  with_server(() => {
    Opening { gil, dee, eve, gils, dees, eves, .. } = Opening(:passed_on)
    closure = recall()
    _ = (gil.destroy(gils, 600), dee.destroy(dees, 250), eve.destroy(eves, 100))
    expected = "gil 0/0/0/0/600, dee 0/0/0/0/250, eve 0/0/0/50/100"
    expect gil.id < dee.id < eve.id and roll(closure) == expected and not is_complete(closure)

    _ = eve.acknowledge(closure)
    expect roll(closure) == "{expected} acknowledged"
    for person in [gil, dee] {
      expect not is_complete(closure)
      _ = person.acknowledge(closure)
    }

    expect is_complete(closure)

    late = tagged(gil, 10, "BAY-1", "2027-02-28")
    expect roll(closure).starts_with("gil 10/0/0/0/600,") and not is_complete(closure)

    // The tag lapsed his acknowledgement, so destroying it isn't enough.
    _ = gil.destroy(late, 10)
    expect not is_complete(closure)
  })
}

test "a recall isn't complete until whoever destroyed its oysters has heard of it" {
  with_server(() => {
    Opening { dee, dees, .. } = Opening(:received, gil_keeps: 0)
    _ = dee.destroy(dees, 400)
    closure = recall()
    expect progress_on(closure).int_at("totals.destroyed") == 400
    expect roll(closure) == "dee 0/0/0/0/400" and not is_complete(closure)

    _ = dee.acknowledge(closure)
    expect is_complete(closure)
    expect not is_complete(recall()) and is_complete(closure)
  })
}

test "a recall isn't complete while a return is in transit" {
  with_server(() => {
    Opening { gil, dee, eve, gils, dees, eves, .. } = Opening(:passed_on)
    closure = recall()
    _ = (gil.destroy(gils, 600), dee.destroy(dees, 250))
    _ = (eve.acknowledge(closure), eve.return_lot(eves))
    expect roll(closure) == "gil 0/0/0/0/600, dee 0/0/100/0/250, eve 0/100/0/50/0 acknowledged"
    expect not is_complete(closure)

    for person in [gil, dee] { expect person.acknowledge(closure).status() == 200 }
    expect not is_complete(closure)
  })
}

test "a closure that covers nothing is complete" {
  with_server(() => {
    _ = Opening(:passed_on)
    closure = close("BAY-1", "2027-03-01").text_at("closure.id")
    expect roll(closure) == "" and is_complete(closure)
  })
}

test "a later last day makes a recall incomplete again, even if it covers no more oysters" {
  with_server(() => {
    Opening { dee, dees, .. } = Opening(:received, gil_keeps: 0)
    _ = dee.sell(dees, 400)
    closure = recall()
    _ = dee.acknowledge(closure)
    expect end_closure(closure, "2027-02-28").status() == 200 and is_complete(closure)

    totals = report_on(closure).json_at("totals")
    expect end_closure(closure, "2027-03-01").status() == 200
    expect report_on(closure).json_at("totals") == totals and not is_complete(closure)
    expect dee.acknowledge(closure).status() == 200 and is_complete(closure)
  })
}
