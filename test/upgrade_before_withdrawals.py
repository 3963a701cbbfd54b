#!/usr/bin/env python3
"""Withdraws closures that the server saved before it had withdrawals.

before_withdrawals.tar.gz is a backup from that build. Gil tagged 1,000 oysters from BAY-1 and sent
400 to Dee. Olive declared A, which covers them, and Gil acknowledged it. Otto declared B, of COVE.
"""
from harness import OLIVE, OTTO, Client, Server, items

with Server(backup="before_withdrawals.tar.gz") as server:
    olive = Client(OLIVE)
    [dee] = [each["id"] for each in items(olive, "/accounts") if each["name"] == "Dee"]
    dees_token = olive.post(f"/accounts/{dee}/token", 200)["token"]
    [b, a] = items(olive, "/closures")
    assert (b["official"], b["declared_at"]) == ("otto", "2027-01-07T05:58:55.625Z")
    assert not {"withdrawn_at", "withdrawn_by"} & {*a, *b}
    progress = olive.call("GET", f"/closures/{a['id']}/progress", 200)
    assert ["acknowledged_at" in each for each in progress["accounts"]] == [False, True]

    withdrawn = Client(OTTO).post(f"/closures/{b['id']}/withdraw", 200)
    assert withdrawn == {**b, "withdrawn_at": withdrawn["withdrawn_at"], "withdrawn_by": "otto"}

    server.crash_and_restart()
    olive = Client(OLIVE)
    assert items(Client(dees_token), "/closures") == [withdrawn, a]
    assert olive.call("GET", f"/closures/{a['id']}/progress", 200) == progress

    assert olive.post(f"/closures/{a['id']}/withdraw", 409)["error"] == "would_release"
    c = olive.post("/closures", 201, area="BAY-1", first_day=a["first_day"])["closure"]
    assert olive.post(f"/closures/{a['id']}/withdraw", 200)["withdrawn_by"] == "olive"
    assert [each["closure"] for each in items(Client(dees_token), "/notices")] == [c]
