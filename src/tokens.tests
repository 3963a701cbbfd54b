// Replacing an account's token, the record of who did that, and the officials' own tokens.
import json
import tasks
import server/scenarios { anonymous, kill, move_clock, send_sigterm, start, start_command, wait }
import ./scenes {
  column, dealer, error_of, grower, olive, olives_token, Opening, otto, Person, progress_on, recall,
  replace_token, report_on, tagged, trail_of, with_server,
}

with scenarios

test "a new token replaces the old one" {
  with_server(() => {
    dee = dealer("dee")
    reply = replace_token(dee)
    expect dee.client.get("/dealers").status() == 401
    expect anonymous().with_login(reply, token_at: "token").get("/dealers").status() == 200
    expect error_of(olive().client.post("/accounts/nobody/token", "")) == "404 not_found"
  })
}

test "a request that's still arriving when its token is replaced saves nothing" {
  // `check_caller` rejects the first. The server library rejects the second before it gets that
  // far.
  (delay, answer) = each((200ms, "401 token_replaced"), (10s, "503 unavailable"))
  with_server(() => {
    gil = grower("gil")
    lot = tagged(gil, 100)
    slow_gil = Person { ..gil, client: gil.client.with_slow_body(delay) }
    replies = tasks.map_index(2, i => {
      if i == 0 { return slow_gil.sell(lot, 100) }
      wait(delay / 2)
      replace_token(gil)
    })

    expect error_of(replies[0]) == answer and replies[1].status() == 200
    expect olive().client.get("/lots/{lot}").text_at("status") == "held"
  })
}

// One field of each token replacement of the account that's in this place in the list.
fn replacements(place: Int, field: Str = "official") -> Text {
  column(olive().client.get("/accounts"), field, list: "items.{place}.token_replacements")
}

test "officials see who replaced an account's token, and when" {
  with_server(() => {
    Opening { dee, eve, .. } = Opening(:received, gil_keeps: 0)
    with_key = olive().with_key()
    expect replace_token(dee, with_key).status() == 200
    expect replace_token(dee, with_key).status() == 409
    wait(1h)
    expect replace_token(dee, otto()).status() == 200

    kill()
    start([])
    expect replacements(0) == "" and replacements(1) == "olive otto"
    times = replacements(1, "at")
    expect times.starts_with("2027-03-01T09:00") and times.contains(" 2027-03-01T10:00")
    expect eve.client.get("/dealers").json_at("items.0") == `{"id":"` + dee.id + `","name":"dee"}`
  })
}

test "a replacement that's rejected isn't recorded, and one that's made is shown nowhere else" {
  with_server(() => {
    Opening { gil, dee, harvest, .. } = Opening(:received, gil_keeps: 0)
    closure = recall()
    expect replace_token(dee, gil).status() == 403
    expect olive().client.post("/accounts/{dee.id}/token", `{"official":"otto"}`).status() == 400
    expect replacements(1) == ""

    (report, progress) = (report_on(closure), progress_on(closure))
    reply = replace_token(dee, otto())
    expect report_on(closure).body == report.body and progress_on(closure).body == progress.body
    expect not olive().client.get("/harvests/{harvest}/report").contains("otto")

    new_dee = anonymous().with_login(reply, token_at: "token")
    expect new_dee.get("/accounts").status() == 403
    for path in ["/dealers", "/lots", "/notices"] { expect not new_dee.get(path).contains("otto") }
  })
}

test "replacements stay in order when the clock is set back" {
  with_server(() => {
    dee = dealer("dee")
    _ = replace_token(dee, otto())
    kill()
    move_clock(-2h)
    start([])
    _ = replace_token(dee)
    expect replacements(0) == "otto olive"
  })
}

test "whatever fails, two officials who replace a token at once and retry are each recorded once" {
  with_server(() => {
    dee = dealer("dee")
    officials = [olive().with_key(), otto().with_key()]
    replies = simulate(() => tasks.map_index(2, i => replace_token(dee, officials[i])))
    saved = replacements(0)
    expect saved.is_empty() == (dee.client.get("/dealers").status() == 200)
    for i, name in ["olive", "otto"] {
      if replies[i].end is :status(200) { expect saved.contains(name) }
      expect replace_token(dee, officials[i]).status()
        == if saved.contains(name) { 409 } else { 200 }
    }

    expect replacements(0) is "olive otto" | "otto olive"
  })
}

test "an official can finish a recall for an account that's gone only with a new token for it" {
  with_server(() => {
    Opening { dee, eve, harvest, dees, .. } = Opening(:received, gil_keeps: 0)
    closure = recall()
    issued = replace_token(dee)
    expect column(eve.client.get("/dealers"), "id").contains(dee.id)
    expect error_of(olive().destroy(dees, 400)) == "403 not_holder"
    expect error_of(olive().acknowledge(closure)) == "403 no_account"

    as_dee = Person { ..dee, client: anonymous().with_login(issued, token_at: "token") }
    expect as_dee.destroy(dees, 400).status() == 200 and as_dee.acknowledge(closure).status() == 200
    expect progress_on(closure).json_at("complete") == "true"
    expect column(trail_of(harvest), "account").ends_with(dee.id)
    expect replacements(1) == "olive"
  })
}

const second_token = "a-second-token-for-tests"

// Expects the server not to start with these officials, because of `name`.
fn expect_no_start(officials: Str, name: Str) {
  server = start_command("OFFICIAL_TOKENS='{officials}'")
  expect server.wait_for_exit(10s) == 2
  output = server.stdout() + server.stderr()
  expect output.contains(name)
  expect not output.contains(olives_token) and not output.contains(second_token)
}

test "the server doesn't start with an official who could act as a grower" {
  with_server(() => {
    gil = grower("gil")
    _ = gil.forward(gil.split(tagged(gil, 1000), 400).text_at("id"), dealer("dee"))
    lots = gil.client.get("/lots")
    send_sigterm()
    expect_no_start("olive:{olives_token},{gil.id}:{second_token}", gil.id)

    start([])
    expect gil.client.get("/lots").body == lots.body and lots.int_at("items.size") == 2
  })
}

test "no official shares a name with any account, however the officials are listed" {
  with_server(() => {
    ids = [grower("gil").id, dealer("dee").id, dealer("dan").id]
    send_sigterm()
    for id in ids {
      for officials in [
        "{id}:{second_token}",
        "{id}:{second_token},olive:{olives_token}",
        "olive:{olives_token},{id}:{second_token}",
        json.object().put(olives_token, "olive").put(second_token, id).finish(),
      ] {
        expect_no_start(officials, id)
      }
    }

    // An account's name isn't what it signs in as.
    start(["OFFICIAL_TOKENS=gil:{olives_token}"])
    expect olive().client.get("/accounts").status() == 200
  })
}
