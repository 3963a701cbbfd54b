// What an account can still do in a recall once it has used up its steps for the day. rules.tests
// tries the limit itself, on each kind of step.
import server/scenarios
import ./scenes { Opening, recall, report_on, tagged, with_server }

with scenarios

test "the daily limit doesn't stop a dealer from doing their part in a recall" {
  set_time_limit(5m)
  with_server(() => {
    Opening { gil, dee, gils, dees, .. } = Opening(:shipped)
    _ = gil.forward(gils, dee)
    other = tagged(gil, 20_000, "COVE")
    gil.hand_over(other, dee)
    for _ in 1..20_000 { expect dee.sell(other, 1).status() == 200 }

    closure = recall()
    expect dee.receive(dees, 400).status() == 200
    expect dee.split(dees, 1).status() == 409 and dee.destroy(dees, 1).status() == 409
    expect dee.destroy(dees, 400).status() == 200 and dee.refuse(gils).status() == 200
    expect report_on(closure).json_at("totals")
      == `{"tagged":1000,"held":0,"in_transit":600,"sold":0,"destroyed":400}`
  })
}

test "the daily limit stops a return, but not its receipt or an acknowledgement" {
  set_time_limit(5m)
  with_server(() => {
    Opening { gil, dee, eve, dees, eves, .. } = Opening(:passed_on)
    other = tagged(gil, 20_000, "COVE")
    gil.hand_over(other, dee)
    for _ in 4..20_000 { expect dee.sell(other, 1).status() == 200 }

    closure = recall()
    expect dee.return_lot(dees).status() == 409 and dee.acknowledge(closure).status() == 200
    eve.hand_back(eves, dee)
    expect dee.destroy(eves, 100).status() == 200 and dee.notices() == "250/0/0/0/100"
  })
}
