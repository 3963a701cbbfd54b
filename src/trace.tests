import server/scenarios
import ./scenes { dealer, grower, olive, Opening, tagged, trail_of, with_server }

with scenarios

test "the trail has each step that was taken, in order, and none that was rejected" {
  with_server(() => {
    (gil, dee) = (grower("gil"), dealer("dee"))
    (lot, other) = (tagged(gil, 100), tagged(gil, 5))
    reply = gil.split(lot, 40)
    (piece, harvest) = (reply.text_at("id"), reply.text_at("harvest.id"))
    _ = (gil.forward(piece, dee), gil.take_back(piece), gil.sell(other, 1), dee.sell(piece, 1))
    gil.hand_over(piece, dee)
    sold = dee.sell(piece, 12).text_at("id")
    _ = dee.destroy(piece, 28)

    trail = trail_of(harvest)
    expected = [
      (gil, "tagged", lot, 100),
      (gil, "split", piece, 40),
      (gil, "forwarded", piece, 40),
      (gil, "taken_back", piece, 40),
      (gil, "forwarded", piece, 40),
      (dee, "received", piece, 40),
      (dee, "sold", sold, 12),
      (dee, "destroyed", piece, 28),
    ]

    expect trail.int_at("items.size") == expected.size
    for i, (person, action, id, count) in expected {
      expect trail.text_at("items.{i}.account") == person.id
      expect trail.text_at("items.{i}.action") == action
      expect trail.text_at("items.{i}.lot") == id and trail.int_at("items.{i}.count") == count
    }

    expect trail.text_at("items.1.cut_from") == lot and trail.text_at("items.6.cut_from") == piece
    expect trail.text_at("items.2.to") == dee.id
  })
}

test "an official sees where the rest of a harvest went, and nobody else does" {
  with_server(() => {
    gil = grower("gil")
    _ = tagged(gil, 5)
    harvest = gil.sell(tagged(gil, 100), 12).text_at("harvest.id")
    expect olive().client.get("/harvests/{harvest}/report").json_at("totals")
      == `{"tagged":100,"held":88,"in_transit":0,"sold":12,"destroyed":0}`

    expect olive().client.get("/harvests/{harvest}/report?detail=sums").text_at("detail") == "sums"
    for page in ["report", "trail"] {
      expect gil.client.get("/harvests/{harvest}/{page}").status() == 403
      expect olive().client.get("/harvests/nothing/{page}").status() == 404
    }
  })
}

test "a trail comes in pages of 100 steps, or of up to 1,000 if that's asked for" {
  with_server(() => {
    Opening { dee, harvest, dees, .. } = Opening(:received, gil_keeps: 0)
    for _ in 0..98 { expect dee.sell(dees, 1).status() == 200 }

    path = "/harvests/{harvest}/trail"
    first = olive().client.get(path)
    last = olive().client.get("{path}?cursor={first.text_at("next")}")
    expect first.int_at("items.size") == 100
    expect last.int_at("items.size") == 1 and not last.contains(`"next"`)

    whole = olive().client.get("{path}?limit=1000")
    expect whole.int_at("items.size") == 101
    for i in 0..100 {
      expect whole.json_at("items.{i}") == first.json_at("items.{i}")
    }

    expect whole.json_at("items.100") == last.json_at("items.0")

    for limit in [0, 1001] {
      expect olive().client.get("{path}?limit={limit}").status() == 400
    }
  })
}
