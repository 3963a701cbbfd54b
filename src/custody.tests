import tasks
import server/scenarios
import ./scenes { dealer, grower, official, refusal, tagged, with_server }

with scenarios

test "a split makes two lots with the same tag, which add up" {
  with_server(() => {
    gil = grower("gil")
    lot = tagged(gil, 100)
    reply = gil.split(lot, 30)
    expect reply.status() == 201 and reply.int_at("count") == 30

    rest = gil.client.get("/lots/{lot}")
    expect rest.int_at("count") == 70 and rest.json_at("harvest") == reply.json_at("harvest")
  })
}

test "a split leaves oysters in both lots" {
  with_server(() => {
    gil = grower("gil")
    lot = tagged(gil, 100)
    expect gil.split(lot, 0).status() == 400
    for count in [100, 101] { expect refusal(gil.split(lot, count)) == "409 too_many" }
    expect gil.split(lot, 99).status() == 201
    expect refusal(gil.split(lot, 1)) == "409 too_many"
  })
}

test "only its holder splits a lot" {
  with_server(() => {
    lot = tagged(grower("gil"), 100)
    expect refusal(dealer("dee").split(lot, 1)) == "404 not_found"
    expect refusal(official().post("/lots/{lot}/split", `{"count":1}`)) == "403 not_holder"
  })
}

test "two splits at once can't both take the same oysters" {
  with_server(() => {
    gil = grower("gil")
    lot = tagged(gil, 100)
    statuses = simulate(only: [], () => tasks.map_index(2, _ => gil.split(lot, 60).status()))
    expect statuses.sorted() == [201, 409]
    expect gil.client.get("/lots/{lot}").int_at("count") == 40
  })
}
