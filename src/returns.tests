// Sending recalled oysters back the way they came.
import tasks
import server/scenarios { kill, start }
import ./scenes {
  column, error_of, named, olive, Opening, recall, report_on, trail_of, with_server,
}

with scenarios

test "a recalled lot goes back to its supplier, and a piece of it on to the grower" {
  with_server(() => {
    Opening { gil, dee, eve, fay, harvest, eves, .. } = Opening(:passed_on)
    closure = recall()
    sent = eve.return_lot(eves)
    expect sent.status() == 200 and sent.text_at("status") == "in_transit"
    expect sent.text_at("recipient") == dee.id
    expect report_on(closure).json_at("totals")
      == `{"tagged":1000,"held":850,"in_transit":100,"sold":50,"destroyed":0}`

    expect dee.receive(eves, 100).status() == 200
    for reply in [dee.forward(eves, fay), dee.sell(eves, 1)] {
      expect error_of(reply) == "409 recalled"
    }

    piece = dee.split(eves, 30).text_at("id")
    dee.hand_back(piece, gil)
    expect error_of(gil.return_lot(piece)) == "409 no_supplier"

    trail = trail_of(harvest)
    expect column(trail, "action").ends_with("sold returned received split returned received")
    for (at, by, count, to) in [(8, eve, 100, dee), (11, dee, 30, gil)] {
      expect trail.text_at("items.{at}.account") == by.id
      expect trail.int_at("items.{at}.count") == count and trail.text_at("items.{at}.to") == to.id
    }
  })
}

test "a return needs the holder, a lot in stock, a recall and a supplier, in that order" {
  with_server(() => {
    Opening { gil, dee, eve, gils, eves, .. } = Opening(:passed_on)
    sold = eve.sell(eves, 1).text_at("id")
    expect error_of(dee.return_lot(sold)) == "404 not_found"
    expect error_of(olive().return_lot(sold)) == "403 not_holder"
    expect error_of(eve.return_lot(sold)) == "409 not_held"
    for reply in [eve.return_lot(eves), gil.return_lot(gils)] {
      expect error_of(reply) == "409 not_recalled"
    }

    _ = recall()
    expect error_of(gil.return_lot(gils)) == "409 no_supplier"
  })
}

test "a return to a grower is reported, refused and taken back like any recalled shipment" {
  with_server(() => {
    Opening { gil, dee, fay, dees, .. } = Opening(:passed_on)
    closure = recall()
    expect dee.return_lot(dees).status() == 200
    expect named(report_on(closure), "recipients") == "gil 250"
    expect error_of(dee.return_lot(dees)) == "409 not_held"
    expect gil.return_lot(dees).status() == 403 and fay.return_lot(dees).status() == 404

    expect error_of(dee.take_back(dees)) == "409 not_refused"
    expect gil.refuse(dees).status() == 200 and dee.take_back(dees).status() == 200
    dee.hand_back(dees, gil)
    expect named(report_on(closure), "holders") == "eve 100, gil 850"
  })
}

test "returns pass through the same dealer twice, and skip a shipment that was taken back" {
  with_server(() => {
    Opening { gil, dee, eve, fay, eves, .. } = Opening(:passed_on)
    expect eve.forward(eves, fay).status() == 200 and eve.take_back(eves).status() == 200
    eve.hand_over(eves, dee)
    _ = recall()
    for (from, to) in [(dee, eve), (eve, dee), (dee, gil)] {
      kill()
      start([])
      from.hand_back(eves, to)
      expect fay.notices() == ""
    }
  })
}

test "a piece's supplier doesn't depend on where the rest of its lot went afterward" {
  with_server(() => {
    Opening { gil, dee, eve, fay, dees, eves, .. } = Opening(:passed_on)
    kept = dee.split(dees, 10).text_at("id")
    dee.hand_over(dees, fay)
    _ = recall()
    dee.hand_back(kept, gil)

    left_behind = eve.split(eves, 10).text_at("id")
    for lot in [eves, left_behind] {
      eve.hand_back(lot, dee)
      dee.hand_back(lot, gil)
    }
  })
}

test "a shipment that's received after the closure goes back to its sender" {
  with_server(() => {
    Opening { eve, fay, eves, .. } = Opening(:passed_on)
    _ = (eve.forward(eves, fay), recall(), fay.refuse(eves), fay.receive(eves, 100))
    fay.hand_back(eves, eve)
  })
}

test "when a lot is returned twice and destroyed at once, just one of them happens" {
  with_server(() => {
    Opening { eve, eves, .. } = Opening(:passed_on)
    closure = recall()
    statuses = simulate(only: [], () => tasks.map_index(3, i => {
      if i == 0 { eve.destroy(eves, 100).status() } else { eve.return_lot(eves).status() }
    }))

    expect statuses.sorted() == [200, 409, 409]
    expect named(report_on(closure), "recipients")
      == if statuses[0] == 200 { "" } else { "dee 100" }
  })
}

test "a shipment that was refused before the closure is taken back, and returned to the grower" {
  with_server(() => {
    Opening { gil, dee, eve, dees, .. } = Opening(:received, gil_keeps: 0)
    expect dee.forward(dees, eve).status() == 200 and eve.refuse(dees).status() == 200
    expect error_of(olive().refuse(dees)) == "403 not_recipient"
    _ = recall()
    expect error_of(olive().refuse(dees)) == "409 already_refused"

    expect dee.take_back(dees).status() == 200 and eve.notices() == ""
    expect dee.return_lot(dees).text_at("recipient") == gil.id
  })
}
