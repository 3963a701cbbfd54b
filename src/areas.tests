import server/scenarios { anonymous, kill, start }
import ./scenes { add_area, error_of, grower, with_server }

with scenarios

test "an area's code can be used once, even after a crash" {
  with_server(() => {
    expect add_area("BAY-1").status() == 201
    kill()
    start([])
    expect error_of(add_area("BAY-1")) == "409 code_taken"
  })
}

test "a code has only one spelling" {
  with_server(() => {
    for code in ["", "bay-1", "BAY 1", "BAY-1 ", "BÄY"] { expect add_area(code).status() == 400 }
  })
}

test "a stranger can't add an area" {
  with_server(() => {
    forger = anonymous().with_header("authorization", "Bearer [REDACTED]")
    for client in [anonymous(), forger] {
      expect client.post("/areas", `{"code":"BAY","name":"A bay"}`).status() == 401
    }
  })
}

test "a grower can look up the areas" {
  with_server(() => {
    _ = add_area("BAY")
    expect grower("gil").client.get("/areas").body == `{"items":[{"code":"BAY","name":"A bay"}]}`
  })
}
