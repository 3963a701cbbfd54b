import server/scenarios
import ./scenes { close, column, error_of, olive, Opening, recall, tagged, with_server }

with scenarios

test "everyone with oysters under a closure has a notice of just their own" {
  with_server(() => {
    Opening { gil, dee, eve, fay, .. } = Opening(:passed_on)
    _ = tagged(gil, 70, "COVE", "2027-02-28")
    expect eve.notices() == ""

    closure = close("BAY-1", "2027-02-26").json_at("closure")
    expect gil.notices() == "600/0/0/0/0" and dee.notices() == "250/0/0/0/0"
    expect eve.client.get("/notices").json_at("items.0")
      == `{"closure":` + closure + `,"held":100,"outgoing":0,"incoming":0,"sold":50,"destroyed":0}`
    expect fay.notices() == ""
    expect error_of(olive().client.get("/notices")) == "403 no_account"
  })
}

test "a notice follows the lots, and lasts while its account has a part in any" {
  with_server(() => {
    Opening { gil, dee, eve, dees, eves, .. } = Opening(:passed_on)
    _ = (recall(), dee.return_lot(dees), eve.destroy(eves, 100))
    expect dee.notices() == "0/250/0/0/0" and gil.notices() == "600/0/250/0/0"
    expect eve.notices() == "0/0/0/50/100"

    _ = gil.receive(dees, 250)
    expect dee.notices() == "" and gil.notices() == "850/0/0/0/0"
  })
}

test "notices come in pages, newest closure first, without the closures that miss the caller" {
  with_server(() => {
    Opening { dee, .. } = Opening(:passed_on)
    ids = [1, 2, 3].map(_ => {
      _ = close("BAY-1", "2027-02-20", "2027-02-27")
      recall()
    })

    first = dee.client.get("/notices?limit=2")
    last = dee.client.get("/notices?limit=2&cursor={first.text_at("next")}")
    expect column(first, "closure.id") == "{ids[2]} {ids[1]}"
    expect column(last, "closure.id") == ids[0] and not last.contains(`"next"`)
  })
}
