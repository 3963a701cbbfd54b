// Plays a scene with and without a secret, and fails if an outsider can tell from any route. That
// covers what the proofs don't, such as a list's order and cursor, a header or a gap in the ids.
import server/scenarios { anonymous }
import server/two_worlds
import ./scenes { close, dealer, grower, Person, tagged, with_server }

with scenarios

const lists: List<Text> = [
  "/lots?limit=1", "/lots?status=held", "/lots?status=sold", "/lots?recalled=true&limit=1",
  "/notices?limit=1",
]

// Tries every change on a lot, with the count that it has or had.
fn pry(outsider: Person, lot: Str, count: Int, to: Person) {
  _ = (outsider.refuse(lot), outsider.return_lot(lot))
  _ = (outsider.take_back(lot), outsider.receive(lot, count), outsider.forward(lot, to))
  _ = (outsider.split(lot, count - 1), outsider.sell(lot, count), outsider.destroy(lot, count))
}

fn acknowledge_recall(outsiders: [Person]) {
  closure = close("BAY", "2027-02-20").text_at("closure.id")
  for outsider in outsiders { _ = outsider.acknowledge(closure) }
}

test "nobody else can tell that a grower has tagged a harvest" {
  set_time_limit(5m)
  two_worlds.run(with_server, worlds => {
    (gil, gus, dee) = (grower("gil"), grower("gus"), dealer("dee"))
    gus.hand_over(tagged(gus, 10), dee)
    _ = (tagged(gus, 20), close("BAY", "2027-02-25"))
    secret = worlds.secretly(
      owner: gil.client,
      outsiders: [gus.client, dee.client, anonymous()],
      () => gil.tag("BAY", "2027-02-20", 100),
    )

    for outsider in [gus, dee] { pry(outsider, secret.text_at("id"), 100, to: dee) }
    _ = tagged(gus, 30)
    acknowledge_recall([gus, dee])
    worlds.also_get(lists + ["/lots?account={gil.id}"])
  })
}

test "others with the same harvest can't tell what a dealer did with its part" {
  set_time_limit(5m)
  two_worlds.run(with_server, worlds => {
    (gil, dee, dan, dot) = (grower("gil"), dealer("dee"), dealer("dan"), dealer("dot"))
    lot = tagged(gil, 100)
    (dees, dans) = (gil.split(lot, 30).text_at("id"), gil.split(lot, 20).text_at("id"))
    gil.hand_over(dees, dee)
    gil.hand_over(dans, dan)
    _ = worlds.secretly_either(
      owner: dee.client,
      outsiders: [gil.client, dan.client],
      () => dee.sell(dees, 12),
      () => dee.forward(dees, dot),
    )

    for outsider in [gil, dan] { pry(outsider, dees, 30, to: dot) }
    _ = gil.split(lot, 5)
    acknowledge_recall([gil, dan])
    worlds.also_get(lists + ["/lots?account={dee.id}"])
  })
}
