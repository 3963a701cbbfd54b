import tasks
import server/scenarios
import ./scenes { dealer, error_of, grower, olive, Person, tagged, with_server }

with scenarios

test "a split makes two lots with the same tag, which add up" {
  with_server(() => {
    gil = grower("gil")
    lot = tagged(gil, 100)
    reply = gil.split(lot, 30)
    expect reply.status() == 201 and reply.int_at("count") == 30

    rest = gil.client.get("/lots/{lot}")
    expect rest.int_at("count") == 70 and rest.json_at("harvest") == reply.json_at("harvest")
  })
}

test "a split leaves oysters in both lots" {
  with_server(() => {
    gil = grower("gil")
    lot = tagged(gil, 100)
    expect gil.split(lot, 0).status() == 400
    for count in [100, 101] { expect error_of(gil.split(lot, count)) == "409 too_many" }
    expect gil.split(lot, 99).status() == 201
    expect error_of(gil.split(lot, 1)) == "409 too_many"
  })
}

test "only its holder splits a lot" {
  with_server(() => {
    lot = tagged(grower("gil"), 100)
    expect error_of(dealer("dee").split(lot, 1)) == "404 not_found"
    expect error_of(olive().split(lot, 1)) == "403 not_holder"
  })
}

test "two splits at once can't both take the same oysters" {
  with_server(() => {
    gil = grower("gil")
    lot = tagged(gil, 100)
    statuses = simulate(only: [], () => tasks.map_index(2, _ => gil.split(lot, 60).status()))
    expect statuses.sorted() == [201, 409]
    expect gil.client.get("/lots/{lot}").int_at("count") == 40
  })
}

test "a forwarded lot changes hands when its recipient confirms the count" {
  with_server(() => {
    (gil, dee) = (grower("gil"), dealer("dee"))
    lot = tagged(gil, 100)
    sent = gil.forward(lot, dee)
    expect sent.text_at("status") == "in_transit" and sent.text_at("holder") == gil.id
    expect dee.client.get("/lots?status=in_transit").text_at("items.0.id") == lot
    expect dee.client.get("/lots?status=held").int_at("items.size") == 0

    expect error_of(dee.receive(lot, 99)) == "409 wrong_count"
    received = dee.receive(lot, 100)
    expect received.text_at("status") == "held" and received.text_at("holder") == dee.id
    expect error_of(dee.receive(lot, 100)) == "403 not_recipient"
    expect gil.split(lot, 1).status() == 404 and gil.take_back(lot).status() == 404
    expect gil.client.get("/lots").int_at("items.size") == 0
  })
}

test "a lot goes only to another dealer" {
  with_server(() => {
    (gil, dee) = (grower("gil"), dealer("dee"))
    lot = tagged(gil, 100)
    gil.hand_over(lot, dee)
    for to in [gil, dee, olive(), Person { ..dee, id: "x".repeat(60_000) }] {
      expect error_of(dee.forward(lot, to)) == "400 bad_recipient"
    }
  })
}

test "a lot in transit can only be received, refused or taken back" {
  with_server(() => {
    (gil, dee, dan) = (grower("gil"), dealer("dee"), dealer("dan"))
    lot = tagged(gil, 100)
    expect error_of(gil.take_back(lot)) == "409 not_in_transit"
    _ = gil.forward(lot, dee)
    for reply in [gil.split(lot, 1), gil.forward(lot, dan)] {
      expect error_of(reply) == "409 not_held"
    }

    for reply in [dee.split(lot, 1), dee.forward(lot, dan), dee.take_back(lot)] {
      expect error_of(reply) == "403 not_holder"
    }

    expect error_of(gil.receive(lot, 100)) == "403 not_recipient"
    expect dan.receive(lot, 100).status() == 404
    expect gil.take_back(lot).text_at("status") == "held"
    expect dee.receive(lot, 100).status() == 404
  })
}

test "asking to take back part of a shipment doesn't take back all of it" {
  with_server(() => {
    (gil, dee) = (grower("gil"), dealer("dee"))
    lot = tagged(gil, 100)
    _ = gil.forward(lot, dee)
    expect gil.client.post("/lots/{lot}/take-back", `{"count":3}`).status() == 400
    expect dee.receive(lot, 100).status() == 200
  })
}

test "when a lot is received and taken back at once, just one of them has it" {
  with_server(() => {
    (gil, dee) = (grower("gil"), dealer("dee"))
    lot = tagged(gil, 100)
    _ = gil.forward(lot, dee)
    statuses = simulate(only: [], () => tasks.map_index(2, i => {
      if i == 0 { dee.receive(lot, 100).status() } else { gil.take_back(lot).status() }
    }))

    expect statuses.sorted() == [200, 404]
    holder = if statuses[0] == 200 { dee.id } else { gil.id }
    expect olive().client.get("/lots/{lot}").text_at("holder") == holder
  })
}

test "a dealer sells and destroys parts of a lot, and then the rest" {
  with_server(() => {
    (gil, dee) = (grower("gil"), dealer("dee"))
    lot = tagged(gil, 100)
    gil.hand_over(lot, dee)
    expect gil.sell(lot, 1).status() == 404 and gil.destroy(lot, 1).status() == 404

    sold = dee.sell(lot, 12)
    expect sold.text_at("status") == "sold" and sold.int_at("count") == 12
    destroyed = dee.destroy(lot, 8)
    expect destroyed.text_at("status") == "destroyed" and destroyed.int_at("count") == 8

    for reply in [dee.sell(lot, 81), dee.destroy(lot, 81)] {
      expect error_of(reply) == "409 too_many"
    }

    expect dee.sell(lot, 80).text_at("id") == lot
    expect dee.client.get("/lots?status=held").int_at("items.size") == 0
  })
}

test "oysters that are in transit, sold or destroyed can't be used again" {
  with_server(() => {
    (gil, dee) = (grower("gil"), dealer("dee"))
    lot = tagged(gil, 100)
    for used in [gil.sell(lot, 10), gil.destroy(lot, 10), gil.forward(lot, dee)] {
      id = used.text_at("id")
      for reply in [gil.split(id, 1), gil.forward(id, dee), gil.sell(id, 1), gil.destroy(id, 1)] {
        expect error_of(reply) == "409 not_held"
      }
    }
  })
}
