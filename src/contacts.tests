// Correcting an account's contact.
import tasks
import server/scenarios { anonymous, kill, start }
import ./scenes {
  close, error_of, olive, Opening, otto, recall, replace_token, set_contact, with_server,
}

with scenarios

test "a corrected contact is in every report, progress and list, and nothing else changes" {
  with_server(() => {
    Opening { dee, harvest, .. } = Opening(:received, gil_keeps: 0)
    closure = recall()
    _ = dee.acknowledge(closure)
    paths: List<Text> = [
      "/closures/{closure}/report",
      "/closures/{closure}/progress",
      "/harvests/{harvest}/report",
      "/accounts",
    ]
    earlier = paths.map(path => olive().client.get(path).body)

    reply = set_contact(dee.id, "555-0199", otto())
    expect reply.status() == 200
    expect reply.body
      == `{"id":"` + dee.id + `","trade":"dealer","name":"dee","contact":"555-0199"}`

    kill()
    start([])
    for i, path in paths {
      body = olive().client.get(path).body
      expect body.contains("555-0199") and body == earlier[i].replace("dee@example.com", "555-0199")
    }

    expect dee.notices() == "400/0/0/0/0 acknowledged"
    expect olive().client.get("/accounts").json_at("items.1.token_replacements") == "[]"
  })
}

test "a correction needs an official, a known account, and just a contact within the limits" {
  with_server(() => {
    dee = Opening(:received, gil_keeps: 0).dee
    earlier = olive().client.get("/accounts").body
    expect set_contact(dee.id, "555-0199", dee).status() == 403
    expect error_of(set_contact("nobody", "555-0199")) == "404 not_found"
    for contact in ["", " ", "🦪".repeat(201)] {
      expect set_contact(dee.id, contact).status() == 400
    }

    for body in ["\{}", `{"contact":null}`, `{"contact":"555-0199","name":"Dot"}`] {
      expect olive().client.put("/accounts/{dee.id}/contact", body).status() == 400
    }

    expect olive().client.get("/accounts").body == earlier
    expect set_contact(dee.id, "🦪".repeat(200)).text_at("contact") == "🦪".repeat(200)
  })
}

test "a correction and a token replacement at once both take effect" {
  with_server(() => {
    dee = Opening(:received, gil_keeps: 0).dee
    replies = simulate(only: [], () => tasks.map_index(2, i => {
      if i == 0 { replace_token(dee) } else { set_contact(dee.id, "555-0199", otto()) }
    }))

    expect anonymous().with_login(replies[0], token_at: "token").get("/lots").status() == 200
    listed = olive().client.get("/accounts")
    expect listed.text_at("items.1.contact") == "555-0199"
    expect listed.int_at("items.1.token_replacements.size") == 1
  })
}

test "a correction that's repeated under its key doesn't undo a later one" {
  with_server(() => {
    dee = Opening(:received, gil_keeps: 0).dee
    with_key = olive().with_key()
    first = set_contact(dee.id, "555-0199", with_key)
    expect set_contact(dee.id, "555-0200", otto()).status() == 200

    repeat = set_contact(dee.id, "555-0199", with_key)
    expect repeat.status() == 200 and repeat.body == first.body
    expect close("BAY-1", "2027-02-26").text_at("holders.0.account.contact") == "555-0200"
  })
}
