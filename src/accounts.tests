import server/scenarios { anonymous, kill, start }
import ./scenes { dealer, grower, olive, with_server }

with scenarios

test "growers and dealers sign in by token, and see the dealers but not their contacts" {
  with_server(() => {
    (gil, dee) = (grower("gil"), dealer("dee"))
    kill()
    start([])
    for person in [gil, dee] {
      expect person.client.get("/dealers").body
        == `{"items":[{"id":"` + dee.id + `","name":"dee"}]}`
    }

    expect anonymous().get("/dealers").status() == 401
  })
}

test "only an official manages accounts and areas" {
  with_server(() => {
    dee = dealer("dee")
    body = `{"trade":"dealer","name":"x","contact":"x"}`
    expect dee.client.post("/accounts", body).status() == 403
    expect dee.client.post("/accounts/{dee.id}/token", "").status() == 403
    expect dee.client.get("/accounts").status() == 403
    expect dee.client.post("/areas", `{"code":"BAY","name":"A bay"}`).status() == 403
  })
}

test "an account needs a trade, a name and a contact" {
  with_server(() => {
    for body in [
      `{"trade":"official","name":"x","contact":"x"}`,
      `{"trade":"dealer","name":" ","contact":"x"}`,
      `{"trade":"dealer","name":"x"}`,
    ] {
      expect olive().client.post("/accounts", body).status() == 400
    }
  })
}

test "accounts are listed a page at a time" {
  with_server(() => {
    _ = (grower("gil"), dealer("dee"), dealer("dan"))
    first = olive().client.get("/accounts?limit=2")
    expect first.int_at("items.size") == 2 and first.text_at("items.0.contact") == "gil@example.com"
    last = olive().client.get("/accounts?limit=2&cursor={first.text_at("next")}")
    expect last.text_at("items.0.name") == "dan" and not last.contains(`"next"`)
  })
}
