// The record of who replaced each account's token.
import server/scenarios { kill, start, wait }
import ./scenes { column, Delivery, official, otto, replace_token, with_server }

with scenarios

// One field of each token replacement of the account that's in this place in the list.
fn replacements(place: Int, field: Str = "official") -> Text {
  column(official().get("/accounts"), field, list: "items.{place}.token_replacements")
}

test "officials see who replaced an account's token, and when" {
  with_server(() => {
    Delivery { dee, eve, .. } = Delivery()
    with_key = official().with_header("idempotency-key", "k")
    expect replace_token(dee, with_key).status() == 200
    expect replace_token(dee, with_key).status() == 409
    wait(1h)
    expect replace_token(dee, otto()).status() == 200

    kill()
    start([])
    expect replacements(0) == "" and replacements(1) == "olive otto"
    times = replacements(1, "at")
    expect times.starts_with("2027-03-01T09:00") and times.contains(" 2027-03-01T10:00")
    expect eve.client.get("/dealers").json_at("items.0") == `{"id":"` + dee.id + `","name":"dee"}`
  })
}
