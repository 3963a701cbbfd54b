import json
import tasks
import server/scenarios { anonymous, kill, send_sigterm, start, start_command, wait }
import ./scenes { dealer, grower, olive, olives_token, Person, refusal, tagged, with_server }

with scenarios

test "growers and dealers sign in by token, and see the dealers but not their contacts" {
  with_server(() => {
    (gil, dee) = (grower("gil"), dealer("dee"))
    kill()
    start([])
    for person in [gil, dee] {
      expect person.client.get("/dealers").body
        == `{"items":[{"id":"` + dee.id + `","name":"dee"}]}`
    }

    expect anonymous().get("/dealers").status() == 401
  })
}

test "only an official manages accounts and areas" {
  with_server(() => {
    dee = dealer("dee")
    body = `{"trade":"dealer","name":"x","contact":"x"}`
    expect dee.client.post("/accounts", body).status() == 403
    expect dee.client.post("/accounts/{dee.id}/token", "").status() == 403
    expect dee.client.get("/accounts").status() == 403
    expect dee.client.post("/areas", `{"code":"BAY","name":"A bay"}`).status() == 403
  })
}

test "an account needs a trade, a name and a contact" {
  with_server(() => {
    for body in [
      `{"trade":"official","name":"x","contact":"x"}`,
      `{"trade":"dealer","name":" ","contact":"x"}`,
      `{"trade":"dealer","name":"x"}`,
    ] {
      expect olive().client.post("/accounts", body).status() == 400
    }
  })
}

test "a new token replaces the old one" {
  with_server(() => {
    dee = dealer("dee")
    reply = olive().client.post("/accounts/{dee.id}/token", "")
    expect dee.client.get("/dealers").status() == 401
    expect anonymous().with_login(reply, token_at: "token").get("/dealers").status() == 200
    expect refusal(olive().client.post("/accounts/nobody/token", "")) == "404 not_found"
  })
}

test "a request that's still arriving when its token is replaced saves nothing" {
  // `check_caller` refuses the first. The server library refuses the second before it gets that
  // far.
  (delay, answer) = each((200ms, "401 token_replaced"), (10s, "503 unavailable"))
  with_server(() => {
    gil = grower("gil")
    lot = tagged(gil, 100)
    slow_gil = Person { ..gil, client: gil.client.with_slow_body(delay) }
    replies = tasks.map_index(2, i => {
      if i == 0 { return slow_gil.sell(lot, 100) }
      wait(delay / 2)
      olive().client.post("/accounts/{gil.id}/token", "")
    })

    expect refusal(replies[0]) == answer and replies[1].status() == 200
    expect olive().client.get("/lots/{lot}").text_at("status") == "held"
  })
}

test "accounts are listed a page at a time" {
  with_server(() => {
    _ = (grower("gil"), dealer("dee"), dealer("dan"))
    first = olive().client.get("/accounts?limit=2")
    expect first.int_at("items.size") == 2 and first.text_at("items.0.contact") == "gil@example.com"
    last = olive().client.get("/accounts?limit=2&cursor={first.text_at("next")}")
    expect last.text_at("items.0.name") == "dan" and not last.contains(`"next"`)
  })
}

const second_token = "a-second-token-for-tests"

// Expects the server not to start with these officials, because of `name`.
fn expect_no_start(officials: Str, name: Str) {
  server = start_command("OFFICIAL_TOKENS='{officials}'")
  expect server.wait_for_exit(10s) == 2
  output = server.stdout() + server.stderr()
  expect output.contains(name)
  expect not output.contains(olives_token) and not output.contains(second_token)
}

test "the server doesn't start with an official who could act as a grower" {
  with_server(() => {
    gil = grower("gil")
    _ = gil.forward(gil.split(tagged(gil, 1000), 400).text_at("id"), dealer("dee"))
    lots = gil.client.get("/lots")
    send_sigterm()
    expect_no_start("olive:{olives_token},{gil.id}:{second_token}", gil.id)

    start([])
    expect gil.client.get("/lots").body == lots.body and lots.int_at("items.size") == 2
  })
}

test "no official shares a name with any account, however the officials are listed" {
  with_server(() => {
    ids = [grower("gil").id, dealer("dee").id, dealer("dan").id]
    send_sigterm()
    for id in ids {
      for officials in [
        "{id}:{second_token}",
        "{id}:{second_token},olive:{olives_token}",
        "olive:{olives_token},{id}:{second_token}",
        json.object().put(olives_token, "olive").put(second_token, id).finish(),
      ] {
        expect_no_start(officials, id)
      }
    }

    // An account's name isn't what it signs in as.
    start(["OFFICIAL_TOKENS=gil:{olives_token}"])
    expect olive().client.get("/accounts").status() == 200
  })
}
