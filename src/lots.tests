import server/scenarios { move_clock }
import ./scenes {
  add_area, close, column, dealer, error_of, grower, olive, Opening, recall, tagged, with_server,
}

with scenarios

test "a grower tags a harvest, and holds all of it as one lot" {
  with_server(() => {
    gil = grower("gil")
    lot = gil.client.get("/lots/{tagged(gil, 500)}")
    expect lot.int_at("count") == 500 and lot.text_at("status") == "held"
    expect lot.text_at("holder") == gil.id and lot.text_at("harvest.grower") == gil.id
    expect lot.text_at("harvest.area") == "BAY" and lot.text_at("harvest.date") == "2027-02-20"
  })
}

test "a tag needs a grower, a known area, a real date and a count" {
  with_server(() => {
    (gil, dee) = (grower("gil"), dealer("dee"))
    _ = add_area("BAY")
    expect error_of(dee.tag("BAY", "2027-02-20", 5)) == "403 not_a_grower"
    expect error_of(gil.tag("COVE", "2027-02-20", 5)) == "400 unknown_area"
    expect gil.tag("BAY", "2027-02-29", 5).status() == 400
    for count in [-1, 0, 1_000_000_001] {
      expect gil.tag("BAY", "2027-02-20", count).status() == 400
    }

    expect gil.client.get("/lots").int_at("items.size") == 0
  })
}

test "a harvest can be dated tomorrow only once it's tomorrow somewhere" {
  with_server(() => {
    gil = grower("gil")
    _ = add_area("BAY")
    expect error_of(gil.tag("BAY", "2027-03-02", 5)) == "400 future_date"
    move_clock(1h)
    expect gil.tag("BAY", "2027-03-02", 5).status() == 201
    expect error_of(gil.tag("BAY", "9999-12-31", 5)) == "400 future_date"
  })
}

test "only its holder, its recipient and officials see a lot" {
  with_server(() => {
    (gil, dee) = (grower("gil"), dealer("dee"))
    lot = tagged(gil, 500)
    expect gil.client.get("/lots").text_at("items.0.id") == lot
    expect olive().client.get("/lots?account={gil.id}").text_at("items.0.id") == lot
    expect olive().client.get("/lots/{lot}").status() == 200
    expect olive().client.get("/lots?account=nobody").status() == 404

    expect dee.client.get("/lots/{lot}").status() == 404
    expect dee.client.get("/lots").int_at("items.size") == 0
    expect error_of(dee.client.get("/lots?account={gil.id}")) == "403 not_yours"

    _ = gil.forward(lot, dee)
    expect dee.client.get("/lots/{lot}").status() == 200
    expect column(dee.client.get("/lots"), "id") == lot
  })
}

test "lots are listed a page at a time, with none left out or repeated" {
  with_server(() => {
    (gil, gus) = (grower("gil"), grower("gus"))
    var held = List<Text>()
    for _ in 0..3 {
      held.push(tagged(gil, 5))
      _ = (tagged(gus, 5), gil.sell(tagged(gil, 5), 5))
    }

    first = gil.client.get("/lots?status=held&limit=2")
    last = gil.client.get("/lots?status=held&limit=2&cursor={first.text_at("next")}")
    expect [first.text_at("items.0.id"), first.text_at("items.1.id"), last.text_at("items.0.id")]
      == held
    expect last.int_at("items.size") == 1 and not last.contains(`"next"`)

    // Someone else's cursor doesn't lead to their lots.
    expect not gus.client.get("/lots?cursor={first.text_at("next")}").contains(gil.id)
  })
}

test "a slip in a tag's year doesn't keep it out of a recall" {
  with_server(() => {
    gil = grower("gil")
    _ = (add_area("BAY"), close("BAY", "2027-02-26"))
    for date in ["2026-02-28", "0027-02-28"] {
      expect error_of(gil.tag("BAY", date, 5)) == "400 old_date"
    }
  })
}

test "a new tag's date may be 21 days old, from the start of a UTC day to its end" {
  time_of_day = each(0h, 10h, 23h + 59m)
  with_server(() => {
    move_clock(24h * -54 - 9h + time_of_day)  // to 2027-01-06
    gil = grower("gil")
    _ = add_area("BAY")
    for date in ["2026-12-15", "2026-01-05", "0026-12-30", "0000-01-01"] {
      expect error_of(gil.tag("BAY", date, 5)) == "400 old_date"
    }

    expect gil.tag("BAY", "2026-12-16", 5).status() == 201
    expect gil.client.get("/lots").int_at("items.size") == 1
  })
}

test "a saved tag doesn't grow too old to be split or recalled" {
  with_server(() => {
    move_clock(24h * -54)  // to 2027-01-06
    gil = grower("gil")
    lot = tagged(gil, 5, date: "2026-12-16")
    move_clock(24h * 60)
    expect gil.split(lot, 1).status() == 201
    expect close("BAY", "2026-01-01").int_at("totals.held") == 5
    expect gil.client.get("/lots/{lot}").json_at("recalled") == "true"
  })
}

test "a list of lots can have just those that are recalled, or just the others" {
  with_server(() => {
    Opening { gil, eve, .. } = Opening(:passed_on)
    _ = (tagged(gil, 70, "COVE", "2027-02-28"), recall())
    expect column(gil.client.get("/lots?recalled=true"), "count") == "600"
    expect column(gil.client.get("/lots?recalled=false"), "count") == "70"
    expect column(eve.client.get("/lots?recalled=true&status=held"), "count") == "100"
    expect column(olive().client.get("/lots?recalled=true&account={eve.id}"), "count") == "100 50"
    for word in ["maybe", "", "1", "on", "True"] {
      expect eve.client.get("/lots?recalled={word}").status() == 400
    }

    expect column(gil.client.get("/lots?status=&account="), "count") == "600 70"
  })
}

test "an official who names no account is sent to the report, and not told that nothing is recalled" {
  with_server(() => {
    dee = Opening(:received, gil_keeps: 0).dee
    _ = recall()
    for path in ["/lots", "/lots?recalled=true", "/lots?account=&status=held"] {
      reply = olive().client.get(path)
      expect reply.status() == 400 and reply.text_at("error") == "account_required"
      expect reply.text_at("message").contains("/closures/:id/report")
    }

    expect column(olive().client.get("/lots?recalled=true&account={dee.id}"), "count") == "400"
    expect column(dee.client.get("/lots?recalled=true"), "count") == "400"
  })
}

test "a page of recalled lots is filled from beyond those that it leaves out" {
  with_server(() => {
    gil = grower("gil")
    for count in 1..=11 {
      _ = tagged(gil, count, "BAY-1", if count % 3 == 0 { "2027-02-26" } else { "2027-02-25" })
    }

    _ = recall()
    first = gil.client.get("/lots?recalled=true&limit=2")
    last = gil.client.get("/lots?recalled=true&limit=2&cursor={first.text_at("next")}")
    expect column(first, "count") == "3 6" and column(last, "count") == "9"
    expect not last.contains(`"next"`)
  })
}

test "a list's filters are checked before its account, and an empty or unknown one is ignored" {
  with_server(() => {
    dee = Opening(:received, gil_keeps: 0).dee
    expect error_of(olive().client.get("/lots?recalled=maybe")) == "400 bad_request"
    expect error_of(olive().client.get("/lots?account=nobody&recalled=true")) == "404 not_found"
    expect error_of(dee.client.get("/lots?account=nobody&recalled=true")) == "403 not_yours"
    own = dee.client.get("/lots?account={dee.id}&status=&recalled=false&colour=red")
    expect column(own, "count") == "400"
  })
}

test "a list with several bad fields is rejected for the same one, however they're ordered" {
  with_server(() => {
    for (query, field) in [
      ("recalled=maybe&limit=0&status=lost", "status"),
      ("recalled=maybe&limit=0", "limit"),
      ("limit=&recalled=", "limit"),
      ("status=&recalled=", "recalled"),
    ] {
      expect olive().client.get("/lots?{query}").text_at("field") == field
    }
  })
}
