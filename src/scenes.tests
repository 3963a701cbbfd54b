// Helpers for the tests that run the real server on a simulated network, disk and clock.
import json
import server/scenarios { Reply, TestClient, as_user }
import ./main

const official_token = "an-official-token-for-tests"

// A scene begins on 2027-03-01, just after 09:00 UTC.
pub fn with_server(scene: fn()) {
  scenarios.run(main.main, settings: ["OFFICIAL_TOKENS=olive:{official_token}"], scene)
}

pub fn official() -> TestClient {
  as_user("olive").with_header("authorization", "Bearer {official_token}")
}

pub fn add_area(code: Str) -> Reply {
  official().post("/areas", json.object().put("code", code).put("name", "A bay").finish())
}

// The status and the error's code, as in "409 recalled".
pub fn refusal(reply: Reply) -> Text { "{reply.status()} {reply.text_at("error")}" }
