#!/usr/bin/env python3
"""Finishes a recall that the server saved before it recorded token replacements.

before_token_records.tar.gz is a backup from that build. Gil tagged 400 oysters and sent them to Dee.
Olive replaced Eve's token, Dee destroyed the 400, and Olive closed their waters. That build gave
REPORT, and said that the recall was complete.
"""
from harness import OLIVE, OTTO, Client, Server, items

DEE, EVE = "8e82755412a7f255396a1f8c87a5faf5", "3d3d996b7b6437ec2344de91cb365781"
TOTALS = dict(tagged=400, held=0, in_transit=0, sold=0, destroyed=400)
CLOSURE = dict(
    id="066476fa113c407869646651036ca8e1",
    area="BAY-1",
    first_day="2027-01-04",
    reason="",
    official="olive",
    declared_at="2027-01-07T08:53:44.616Z",
)
HARVEST = dict(
    id="066476fa111530ad0ef72d5d7c345766",
    grower="066476fa10fdc0be2013443396e086d3",
    area="BAY-1",
    date="2027-01-06",
    count=400,
)
REPORT = dict(
    closure=CLOSURE,
    detail="lots",
    totals=TOTALS,
    harvests=[dict(harvest=HARVEST, totals=TOTALS)],
    holders=[],
    recipients=[],
    sellers=[],
)

with Server(backup="before_token_records.tar.gz"):
    olive, closure = Client(OLIVE), f"/closures/{CLOSURE['id']}"
    assert items(Client(EVE), "/lots") == []
    accounts = items(olive, "/accounts")
    assert [each["token_replacements"] for each in accounts] == [[], [], []]

    assert olive.call("GET", f"{closure}/report", 200) == REPORT
    assert not olive.call("GET", f"{closure}/progress", 200)["complete"]
    Client(DEE).post(f"{closure}/acknowledge", 200)
    assert olive.call("GET", f"{closure}/progress", 200)["complete"]

    Client(OTTO).post(f"/accounts/{accounts[2]['id']}/token", 200)
    [record] = items(olive, "/accounts")[2]["token_replacements"]
    assert record["official"] == "otto"
