// Acknowledging a closure, and what lapses that.
import tasks
import server/scenarios { kill, start }
import ./scenes {
  close, column, end_closure, error_of, olive, Opening, recall, tagged, trail_of, with_server,
}

with scenarios

test "an account acknowledges its own notice once, which is no step and outlasts a restart" {
  with_server(() => {
    Opening { gil, dee, harvest, .. } = Opening(:passed_on)
    closure = recall()
    trail = trail_of(harvest).body
    reply = gil.acknowledge(closure)
    expect reply.status() == 200 and reply.text_at("acknowledged_at").starts_with("2027-03-01T09:")

    kill()
    start([])
    expect error_of(gil.acknowledge(closure)) == "409 already_acknowledged"
    expect gil.client.get("/notices").json_at("items.0") == reply.body
    expect gil.notices() == "600/0/0/0/0 acknowledged" and dee.notices() == "250/0/0/0/0"
    expect trail_of(harvest).body == trail
  })
}

test "an acknowledgement needs an account, a known closure and a notice" {
  with_server(() => {
    Opening { gil, dee, fay, dees, .. } = Opening(:passed_on)
    closure = recall()
    for id in [closure, "nothing"] { expect error_of(olive().acknowledge(id)) == "403 no_account" }

    expect error_of(gil.acknowledge("nothing")) == "404 not_found"
    expect error_of(fay.acknowledge(closure)) == "409 no_notice"

    expect dee.acknowledge(closure).status() == 200
    dee.hand_back(dees, gil)
    expect error_of(dee.acknowledge(closure)) == "409 no_notice" and dee.notices() == ""
  })
}

test "of two acknowledgements at once, just one is recorded" {
  with_server(() => {
    (gil, closure) = (Opening(:passed_on).gil, recall())
    statuses = simulate(only: [], () => tasks.map_index(2, _ => gil.acknowledge(closure).status()))
    expect statuses.sorted() == [200, 409]
  })
}

test "a return lapses its recipient's acknowledgement when it's sent, and not when it arrives" {
  with_server(() => {
    Opening { gil, dee, eve, eves, .. } = Opening(:passed_on)
    closure = recall()
    for person in [gil, dee, eve] { _ = person.acknowledge(closure) }
    _ = eve.return_lot(eves)
    expect eve.notices() == "0/100/0/50/0 acknowledged" and dee.notices() == "250/0/100/0/0"
    expect gil.notices() == "600/0/0/0/0 acknowledged"

    _ = (
      dee.acknowledge(closure),
      dee.receive(eves, 100),
      dee.split(eves, 30),
      dee.destroy(eves, 5),
    )
    expect dee.notices() == "345/0/0/0/5 acknowledged"
  })
}

test "taking a return back doesn't restore the acknowledgement that it lapsed, and nor does a retry" {
  with_server(() => {
    Opening { gil, dee, dees, .. } = Opening(:passed_on)
    closure = recall()
    with_key = gil.with_key()
    first = with_key.acknowledge(closure)
    _ = (dee.return_lot(dees), gil.refuse(dees), dee.take_back(dees))
    expect gil.notices() == "600/0/0/0/0"
    expect with_key.acknowledge(closure).body == first.body and gil.notices() == "600/0/0/0/0"
  })
}

test "a tag or a later last day lapses only the acknowledgements of the closure that it adds to" {
  with_server(() => {
    Opening { gil, dee, eve, .. } = Opening(:passed_on)
    a = close("BAY-1", "2027-02-26", "2027-02-28").text_at("closure.id")
    b = close("BAY-1", "2027-02-27").text_at("closure.id")
    expect column(gil.client.get("/notices"), "closure.id") == "{b} {a}"
    for person in [gil, dee, eve] {
      for closure in [a, b] { expect person.acknowledge(closure).status() == 200 }
    }

    _ = (tagged(gil, 10, "BAY-1", "2027-03-01"), tagged(gil, 70, "COVE", "2027-02-28"))
    expect gil.notices() == "610/0/0/0/0, 600/0/0/0/0 acknowledged"
    expect gil.acknowledge(b).status() == 200 and end_closure(b, "2027-03-01").status() == 200
    expect gil.notices() == "610/0/0/0/0 acknowledged, 600/0/0/0/0 acknowledged"
    expect dee.notices() == "250/0/0/0/0 acknowledged, 250/0/0/0/0 acknowledged"

    expect end_closure(a, "2027-03-01").status() == 200
    expect gil.notices() == "610/0/0/0/0 acknowledged, 610/0/0/0/0"
    expect dee.notices() == "250/0/0/0/0 acknowledged, 250/0/0/0/0"
    expect eve.notices() == "100/0/0/50/0 acknowledged, 100/0/0/50/0"
  })
}

test "a last day that stays or moves earlier neither lapses an acknowledgement nor restores one" {
  with_server(() => {
    gil = Opening(:passed_on).gil
    closure = close("BAY-1", "2027-02-26", "2027-03-05").text_at("closure.id")
    _ = gil.acknowledge(closure)
    for (day, stands) in [(5, true), (3, true), (4, false), (3, false)] {
      expect end_closure(closure, "2027-03-0{day}").status() == 200
      expect gil.notices().ends_with("acknowledged") == stands
    }
  })
}

test "an acknowledgement that races a return stands only if its notice showed that return" {
  with_server(() => {
    Opening { dee, eve, eves, .. } = Opening(:passed_on)
    closure = recall()
    replies = simulate(only: [], () => tasks.map_index(2, i => {
      if i == 0 { dee.acknowledge(closure) } else { eve.return_lot(eves) }
    }))

    expect (replies[0].int_at("incoming"), dee.notices()) is (100, "250/0/100/0/0 acknowledged")
      | (0, "250/0/100/0/0")
  })
}

test "whatever fails, a return and the lapse that it causes are saved together" {
  with_server(() => {
    Opening { dee, eve, eves, .. } = Opening(:passed_on)
    _ = dee.acknowledge(recall())
    reply = simulate(() => eve.return_lot(eves))
    expect dee.notices() == "250/0/100/0/0"
      or (dee.notices() == "250/0/0/0/0 acknowledged" and reply.end is not :status(200))
  })
}
