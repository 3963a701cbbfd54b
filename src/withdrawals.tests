// Withdrawing a closure that was declared by mistake.
import json
import tasks
import server/scenarios { anonymous, kill, start }
import ./scenes {
  add_area, close, column, end_closure, error_of, named, olive, Opening, otto, Person, progress_on,
  recall, report_on, tagged, with_server, withdraw,
}

with scenarios

const today = "2027-03-01"
const yesterday = "2027-02-28"
const three_days_ago = "2027-02-26"

// Has Otto close COVE, where nothing has been tagged, and returns the closure's id.
fn close_cove() -> Text {
  _ = add_area("COVE")
  close("COVE", yesterday, by: otto()).text_at("closure.id")
}

// The ids of the closures that they have notices of.
fn noticed(person: Person) -> Text { column(person.client.get("/notices"), "closure.id") }

test "withdrawing a duplicate leaves the other closure and the trail as they were" {
  with_server(() => {
    Opening { gil, dee, harvest, .. } = Opening(:received)
    a = recall()
    b = recall(by: otto())
    expect gil.acknowledge(a).status() == 200 and dee.acknowledge(b).status() == 200
    paths = ["/closures/{a}/report", "/closures/{a}/progress", "/harvests/{harvest}/trail"]
    before = paths.map(path => olive().client.get(path).body)

    reply = withdraw(b)
    expect reply.status() == 200 and reply.text_at("withdrawn_at").starts_with(today)
    expect reply.text_at("official") == "otto" and reply.text_at("withdrawn_by") == "olive"
    expect noticed(gil) == a and gil.notices() == "600/0/0/0/0 acknowledged"
    expect noticed(dee) == a and dee.notices() == "400/0/0/0/0"
    expect paths.map(path => olive().client.get(path).body) == before
  })
}

test "a withdrawn closure can't be reported on, acknowledged, ended or withdrawn again" {
  with_server(() => {
    dee = Opening(:received).dee
    _ = recall()
    b = recall(by: otto())
    listed = withdraw(b, otto()).body
    for reply in [
      report_on(b),
      progress_on(b),
      end_closure(b, today),
      withdraw(b),
      dee.acknowledge(b),
    ] {
      expect error_of(reply) == "409 withdrawn"
    }

    expect dee.client.get("/closures/{b}/report").status() == 403
    expect dee.client.get("/closures").json_at("items.0") == listed
  })
}

test "a wider closure takes over a withdrawn one's recall, but not its acknowledgements" {
  with_server(() => {
    Opening { gil, dee, dees, .. } = Opening(:received)
    a = recall()
    expect gil.acknowledge(a).status() == 200 and dee.acknowledge(a).status() == 200
    b = close("BAY-1", "2027-02-19", by: otto()).text_at("closure.id")
    expect withdraw(a, otto()).status() == 200
    expect noticed(gil) == b and gil.notices() == "600/0/0/0/0"
    expect noticed(dee) == b and dee.notices() == "400/0/0/0/0"

    report = report_on(b)
    expect report.int_at("totals.held") == 1000 and named(report, "holders") == "dee 400, gil 600"
    sent = dee.return_lot(dees)
    expect sent.status() == 200 and sent.text_at("recipient") == gil.id
  })
}

test "a withdrawn closure doesn't cover a later tag, and its waters can be closed again" {
  with_server(() => {
    Opening { gil, .. } = Opening(:received)
    a = recall()
    _ = add_area("COVE")
    expect withdraw(close("COVE", three_days_ago).text_at("closure.id")).status() == 200
    lot = gil.tag("COVE", yesterday, 70)
    expect lot.json_at("recalled") == "false" and gil.sell(lot.text_at("id"), 10).status() == 200
    expect noticed(gil) == a

    c = close("COVE", three_days_ago).text_at("closure.id")
    expect report_on(c).json_at("totals")
      == `{"tagged":70,"held":60,"in_transit":0,"sold":10,"destroyed":0}`
    expect noticed(gil) == "{c} {a}"
  })
}

test "a withdrawal needs an official, no fields and a known closure" {
  with_server(() => {
    Opening { gil, dee, .. } = Opening(:received)
    _ = recall()
    b = close_cove()
    expect withdraw(b, gil).status() == 403 and withdraw(b, dee).status() == 403
    expect anonymous().post("/closures/{b}/withdraw", "").status() == 401
    expect error_of(olive().client.post("/closures/{b}/withdraw", `{"reason": "slip"}`))
      == "400 unknown_name"
    expect error_of(withdraw("nothing")) == "404 not_found"
    expect not olive().client.get("/closures").contains("withdrawn")
      and report_on(b).status() == 200
  })
}

test "a withdrawn closure stays in the list, with who declared it and who withdrew it" {
  with_server(() => {
    Opening { dee, .. } = Opening(:received)
    a = recall()
    b = close_cove()
    declared_at = report_on(b).text_at("closure.declared_at")
    scenarios.wait(1h)
    reply = withdraw(b, otto())
    expect reply.text_at("withdrawn_by") == "otto" and reply.text_at("declared_at") == declared_at
    expect reply.text_at("withdrawn_at").starts_with("2027-03-01T10:")

    kill()
    start([])
    listed = dee.client.get("/closures")
    expect column(listed, "id") == "{b} {a}" and listed.json_at("items.0") == reply.body
    expect not listed.json_at("items.1").contains("withdrawn")
  })
}

test "a request about a withdrawn closure is checked for its caller and its form, and no more" {
  with_server(() => {
    dee = Opening(:received).dee
    _ = recall()
    b = close_cove()
    _ = withdraw(b)
    expect error_of(end_closure(b, three_days_ago)) == "409 withdrawn"  // and not ends_too_early
    expect error_of(dee.acknowledge(b)) == "409 withdrawn"              // and not no_notice

    expect error_of(olive().acknowledge(b)) == "403 no_account"
    expect withdraw(b, dee).status() == 403
    for reply in [
      end_closure(b, "soon"),
      olive().client.get("/closures/{b}/report?detail=all"),
      olive().client.post("/closures/{b}/withdraw", `{"reason":"slip"}`),
      dee.client.post("/closures/{b}/acknowledge", `{"reason":"slip"}`),
    ] {
      expect reply.status() == 400
    }
  })
}

test "a closure isn't withdrawn if that would free its oysters, even if none are left" {
  with_server(() => {
    Opening { gil, dee, gils, dees, .. } = Opening(:received)
    a = recall()
    _ = gil.acknowledge(a)
    progress = progress_on(a).body
    expect error_of(withdraw(a)) == "409 would_release" and progress_on(a).body == progress
    expect error_of(dee.sell(dees, 1)) == "409 recalled"

    _ = (gil.destroy(gils, 600), dee.destroy(dees, 400))
    expect error_of(withdraw(a)) == "409 would_release"
  })
}

test "several closures can take over one's harvests, with gaps where nothing was tagged" {
  with_server(() => {
    Opening { gil, .. } = Opening(:received)
    a = recall()
    _ = tagged(gil, 5, "BAY-1", three_days_ago)
    _ = close("BAY-1", yesterday, yesterday)
    expect error_of(withdraw(a)) == "409 would_release"
    _ = close("BAY-1", three_days_ago, three_days_ago)
    expect withdraw(a).status() == 200
    expect gil.tag("BAY-1", "2027-02-27", 5).json_at("recalled") == "false"
  })
}

test "if two officials each withdraw one of two duplicates at once, one of them still stands" {
  with_server(() => {
    Opening { dee, dees, .. } = Opening(:received)
    a = recall()
    b = recall(by: otto())
    replies = simulate(only: [], () => tasks.map_index(2, i => {
      if i == 0 { withdraw(a) } else { withdraw(b, otto()) }
    }))

    (lost, left) = if replies[0].status() == 200 { (1, b) } else { (0, a) }
    expect replies[1 - lost].status() == 200 and error_of(replies[lost]) == "409 would_release"
    expect noticed(dee) == left and error_of(dee.sell(dees, 1)) == "409 recalled"
  })
}

test "a tag that races a withdrawal either stops it or is never recalled" {
  with_server(() => {
    gil = Opening(:received).gil
    _ = recall()
    b = close_cove()
    replies = simulate(only: [], () => tasks.map_index(2, i => {
      if i == 0 { withdraw(b) } else { gil.tag("COVE", today, 70) }
    }))

    is_recalled = json.decode<Bool>(replies[1].json_at("recalled"))
    expect (replies[0].status(), is_recalled) is (200, false) | (409, true)
  })
}

test "whatever fails, a withdrawal that was confirmed is kept, and a retry gets its reply" {
  with_server(() => {
    b = close_cove()
    reply = simulate(() => withdraw(b, olive().with_key()))
    if reply.end is :status(200) {
      expect olive().client.get("/closures").json_at("items.0") == reply.body
    }

    retry = withdraw(b, olive().with_key())
    expect retry.status() == 200
      and olive().client.get("/closures").json_at("items.0") == retry.body
  })
}

test "repeating a withdrawn closure's declaration neither restores it nor gives an empty report" {
  with_server(() => {
    _ = add_area("COVE")
    with_key = olive().with_key()
    _ = withdraw(close("COVE", yesterday, by: with_key).text_at("closure.id"), otto())
    expect error_of(close("COVE", yesterday, by: with_key)) == "409 withdrawn"
    expect column(olive().client.get("/closures"), "withdrawn_by") == "otto"
  })
}

test "a last day can't leave out a harvest that another closure covers, though a withdrawal can" {
  with_server(() => {
    _ = Opening(:received, gil_keeps: 0)
    (closure, _) = (recall(), recall())
    expect error_of(end_closure(closure, "2027-02-27")) == "409 would_release"
    expect withdraw(closure).status() == 200
  })
}
