import server/scenarios { kill, start }
import ./scenes { add_area, close, dealer, grower, named, olive, tagged, with_server }

with scenarios

test "closing an area reports where all of its oysters are, and leaves other harvests out" {
  with_server(() => {
    (gil, dee, dan, dot) = (grower("gil"), dealer("dee"), dealer("dan"), dealer("dot"))
    lot = tagged(gil, 1000)
    _ = tagged(gil, 7, date: "2027-02-25")
    for safe in [tagged(gil, 11, date: "2027-02-19"), tagged(gil, 13, area: "BAY-2")] {
      gil.hand_over(safe, dealer("sam"))
    }

    gil.hand_over(lot, dee)
    piece = dee.split(lot, 400).text_at("id")
    dee.hand_over(piece, dan)
    shipped = dan.split(piece, 150).text_at("id")
    _ = (dan.forward(shipped, dot), dan.sell(piece, 60), dee.destroy(lot, 25))

    reply = close("BAY", "2027-02-20")
    expect reply.status() == 201
    expect reply.json_at("totals")
      == `{"tagged":1007,"held":772,"in_transit":150,"sold":60,"destroyed":25}`
    expect reply.json_at("harvests.1.totals")
      == `{"tagged":7,"held":7,"in_transit":0,"sold":0,"destroyed":0}`
    expect named(reply, "holders") == "dan 340, dee 575, gil 7"
    expect named(reply, "recipients") == "dot 150" and named(reply, "sellers") == "dan 60"
    expect reply.text_at("recipients.0.lots.0.id") == shipped
    expect reply.text_at("recipients.0.account.contact") == "dot@example.com"
    expect reply.int_at("harvests.size") == 2 and not reply.contains("sam")
  })
}

test "a report follows the recall as lots are destroyed" {
  with_server(() => {
    gil = grower("gil")
    lot = tagged(gil, 100)
    path = "/closures/{close("BAY", "2027-02-20").text_at("closure.id")}/report"
    _ = gil.destroy(lot, 100)
    kill()
    start([])
    expect olive().client.get(path).int_at("totals.destroyed") == 100
    expect named(olive().client.get(path), "holders") == ""
    expect gil.client.get(path).status() == 403
    expect olive().client.get("/closures/nothing/report").status() == 404
  })
}

test "a closure that's sent again under its key is saved once, and gets an up-to-date report" {
  with_server(() => {
    _ = add_area("BAY")
    with_key = olive().with_key()
    first = close("BAY", "2027-02-01", by: with_key)
    expect first.int_at("totals.tagged") == 0

    _ = tagged(grower("gil"), 5)
    second = close("BAY", "2027-02-01", by: with_key)
    expect second.json_at("closure") == first.json_at("closure")
    expect named(second, "holders") == "gil 5"
    expect olive().client.get("/closures").int_at("items.size") == 1
  })
}
