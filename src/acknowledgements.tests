// Acknowledging a closure, and what lapses that.
import tasks
import server/scenarios { kill, start }
import ./scenes { Chain, official, recall, refusal, with_server }

with scenarios

test "an account acknowledges its own notice once, which is no step and outlasts a restart" {
  with_server(() => {
    Chain { gil, dee, harvest, .. } = Chain()
    closure = recall()
    trail = official().get("/harvests/{harvest}/trail").body
    reply = gil.acknowledge(closure)
    expect reply.status() == 200 and reply.text_at("acknowledged_at").starts_with("2027-03-01T09:")

    kill()
    start([])
    expect refusal(gil.acknowledge(closure)) == "409 already_acknowledged"
    expect gil.client.get("/notices").json_at("items.0") == reply.body
    expect gil.notices() == "600/0/0/0/0 acknowledged" and dee.notices() == "250/0/0/0/0"
    expect official().get("/harvests/{harvest}/trail").body == trail
  })
}

test "an acknowledgement needs an account, a known closure and a notice" {
  with_server(() => {
    Chain { gil, dee, fay, dees, .. } = Chain()
    closure = recall()
    for id in [closure, "nothing"] {
      expect refusal(official().post("/closures/{id}/acknowledge", "")) == "403 no_account"
    }

    expect refusal(gil.acknowledge("nothing")) == "404 not_found"
    expect refusal(fay.acknowledge(closure)) == "409 no_notice"

    expect dee.acknowledge(closure).status() == 200
    dee.hand_back(dees, gil)
    expect refusal(dee.acknowledge(closure)) == "409 no_notice" and dee.notices() == ""
  })
}

test "of two acknowledgements at once, just one is recorded" {
  with_server(() => {
    (gil, closure) = (Chain().gil, recall())
    statuses = simulate(only: [], () => tasks.map_index(2, _ => gil.acknowledge(closure).status()))
    expect statuses.sorted() == [200, 409]
  })
}
