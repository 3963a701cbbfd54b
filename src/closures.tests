import json
import server/scenarios
import ./scenes {
  add_area, close, dealer, end_closure, error_of, grower, olive, Opening, progress_on, report_on,
  tagged, with_server,
}

with scenarios

test "a closure recalls its area's harvests from its first day through its last, and no others" {
  with_server(() => {
    gil = grower("gil")
    days = ["2027-02-09", "2027-02-10", "2027-02-12", "2027-02-13"]
    lots = days.map(day => tagged(gil, 5, "BAY", day)) + [tagged(gil, 5, "BAY-2", "2027-02-10")]
    expect close("BAY", "2027-02-10", "2027-02-12").status() == 201

    recalled = lots.map(lot => gil.client.get("/lots/{lot}").json_at("recalled"))
    expect recalled == ["false", "true", "true", "false", "false"]
    expect lots.map(lot => gil.sell(lot, 1).status()) == [200, 409, 409, 200, 200]
  })
}

test "a recalled lot and its pieces can be split and destroyed, but not forwarded or sold" {
  with_server(() => {
    (gil, dee) = (grower("gil"), dealer("dee"))
    lot = tagged(gil, 100)
    earlier_piece = gil.split(lot, 10).text_at("id")
    _ = close("BAY", "2027-02-20")
    for id in [lot, earlier_piece, gil.split(lot, 10).text_at("id")] {
      expect error_of(gil.forward(id, dee)) == "409 recalled"
      expect error_of(gil.sell(id, 10)) == "409 recalled"
      expect gil.destroy(id, 10).status() == 200
    }
  })
}

test "a lot that's recalled on its way can be received or taken back, and goes no further" {
  with_server(() => {
    (gil, dee) = (grower("gil"), dealer("dee"))
    (arrives, comes_back) = (tagged(gil, 10), tagged(gil, 10))
    for lot in [arrives, comes_back] { _ = gil.forward(lot, dee) }
    _ = close("BAY", "2027-02-01")

    expect dee.receive(arrives, 10).json_at("recalled") == "true"
    expect error_of(dee.sell(arrives, 1)) == "409 recalled"
    expect dee.refuse(comes_back).status() == 200 and gil.take_back(comes_back).status() == 200
    expect error_of(gil.forward(comes_back, dee)) == "409 recalled"
  })
}

test "a harvest that's tagged after its waters were closed is recalled at once" {
  with_server(() => {
    gil = grower("gil")
    _ = add_area("BAY")
    _ = close("BAY", "2027-02-10")
    expect gil.tag("BAY", "2027-03-01", 5).json_at("recalled") == "true"
    expect gil.tag("BAY", "2027-02-09", 5).json_at("recalled") == "false"
  })
}

test "a closure needs an official, a known area and dates that make sense" {
  with_server(() => {
    dee = dealer("dee")
    _ = add_area("BAY")
    expect dee.client.post("/closures", `{"area":"BAY","first_day":"2027-02-10"}`).status() == 403
    expect error_of(close("BAT", "2027-02-10")) == "400 unknown_area"
    expect error_of(close("BAY", "2072-02-10")) == "400 future_date"
    expect error_of(close("BAY", "2027-02-10", "2027-02-09")) == "400 ends_too_early"
    expect olive().client.get("/closures").int_at("items.size") == 0

    expect close("BAY", "2027-02-10", "2027-02-10").status() == 201
    expect dee.client.get("/closures").text_at("items.0.official") == "olive"
  })
}

test "reopening frees later harvests, and never one that was recalled" {
  with_server(() => {
    gil = grower("gil")
    lot = tagged(gil, 5, date: "2027-02-20")
    id = close("BAY", "2027-02-10").text_at("closure.id")
    expect gil.client.put("/closures/{id}/last-day", `{"last_day":"2027-02-25"}`).status() == 403
    expect error_of(end_closure(id, "2027-02-09")) == "400 ends_too_early"
    expect error_of(end_closure(id, "2027-02-19")) == "409 would_release"
    expect end_closure(id, "2027-02-20").text_at("last_day") == "2027-02-20"

    later = tagged(gil, 5, date: "2027-02-21")
    expect error_of(gil.sell(lot, 1)) == "409 recalled" and gil.sell(later, 1).status() == 200

    expect end_closure(id, "2027-02-21").status() == 200
    expect error_of(gil.sell(later, 1)) == "409 recalled"
  })
}

test "ending one closure leaves another of the same area in force" {
  with_server(() => {
    _ = (add_area("BAY"), close("BAY", "2027-02-01"))
    _ = end_closure(close("BAY", "2027-02-10").text_at("closure.id"), "2027-02-11")
    expect grower("gil").tag("BAY", "2027-02-20", 5).json_at("recalled") == "true"
  })
}

test "a closure's reason has up to 2,000 characters, and is shown wherever the closure is" {
  with_server(() => {
    Opening { dee, eve, .. } = Opening(:received, gil_keeps: 0)
    body = json.object().put("area", "BAY-1").put("first_day", "2027-02-26")
    expect olive().client.post("/closures", body.put("reason", "é".repeat(2_001)).finish()).status()
      == 400
    expect olive().client.get("/closures").int_at("items.size") == 0

    reason = "é".repeat(2_000)
    reply = olive().client.post("/closures", body.put("reason", reason).finish())
    expect reply.status() == 201 and reply.text_at("closure.reason") == reason
    id = reply.text_at("closure.id")
    expect report_on(id).text_at("closure.reason") == reason
    expect progress_on(id).text_at("closure.reason") == reason
    expect dee.client.get("/notices").text_at("items.0.closure.reason") == reason
    expect eve.client.get("/closures").text_at("items.0.reason") == reason

    expect close("BAY-1", "2027-02-26").text_at("closure.reason") == ""
  })
}
