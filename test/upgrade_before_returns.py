#!/usr/bin/env python3
"""Returns a lot that the server saved before it had returns, notices or acknowledgements.

before_returns.tar.gz is a backup from that build. Gil tagged 1,000 oysters and sent 400 to Dee, who
sent 150 to Eve. Eve sold 50, forwarded the 100 to Fay, took them back, and forwarded them to Dee,
who received them. Then their waters were closed.
"""
from harness import OLIVE, Client, Server, items

with Server(backup="before_returns.tar.gz"):
    olive = Client(OLIVE)
    ids = {account["name"]: account["id"] for account in items(olive, "/accounts")}
    people = {
        name: Client(olive.post(f"/accounts/{id}/token", 200)["token"]) for name, id in ids.items()
    }
    [lot] = [each["id"] for each in items(people["Dee"], "/lots") if each["count"] == 100]
    for holder, supplier in ("Dee", "Eve"), ("Eve", "Dee"), ("Dee", "Gil"):
        assert people[holder].post(f"/lots/{lot}/return", 200)["recipient"] == ids[supplier]
        assert items(people["Fay"], "/notices") == []
        people[supplier].post(f"/lots/{lot}/receive", 200, count=100)

    assert people["Gil"].post(f"/lots/{lot}/return", 409)["error"] == "no_supplier"
    [closure] = items(olive, "/closures")
    assert people["Gil"].post(f"/closures/{closure['id']}/acknowledge", 200)["held"] == 700
