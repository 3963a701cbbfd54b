#!/usr/bin/env python3
"""Follows a recall of 4,000 harvests and 22,000 lots through, and times each kind of request.

All but the tags' own lots are one chain of pieces of pieces, which is the longest way back that a
return could have. For a larger run, pass the number of harvests, of dealers and of splits by each.
"""
import sys
import time
from concurrent.futures import ThreadPoolExecutor
from datetime import date, timedelta

from harness import OLIVE, YESTERDAY, Client, Server, add_account

HARVESTS, DEALERS, SPLITS = map(int, sys.argv[1:] or (4_000, 4, 4_500))
COUNT = 1_000_000_000
OLD_CLOSURES = 2_000


def tag(grower):
    return Client(grower["token"]).post("/harvests", 201, area="BAY", date=YESTERDAY, count=COUNT)


def timed(token, method, path):
    began = time.monotonic()
    reply = Client(token).call(method, path, 200)
    took = time.monotonic() - began
    print(f"{method} {path} took {took:.3f} s")
    return reply


with Server():
    Client(OLIVE).post("/areas", 201, code="BAY", name="A bay")
    grower, dealers = add_account("grower"), [add_account("dealer") for _ in range(DEALERS)]
    with ThreadPoolExecutor(16) as pool:
        lot, *_ = pool.map(tag, [grower] * HARVESTS)

    shipments = list(zip([grower] + dealers, dealers))
    for supplier, dealer in shipments:
        Client(supplier["token"]).post(f"/lots/{lot['id']}/forward", 200, to=dealer["id"])
        shop = Client(dealer["token"])
        shop.post(f"/lots/{lot['id']}/receive", 200, count=lot["count"])
        for _ in range(SPLITS):
            lot = shop.post(f"/lots/{lot['id']}/split", 201, count=lot["count"] - 1)

    report = Client(OLIVE).post("/closures", 201, area="BAY", first_day=YESTERDAY)
    closure = f"/closures/{report['closure']['id']}"
    for supplier, dealer in reversed(shipments):
        notice = timed(dealer["token"], "POST", f"{closure}/acknowledge")
        assert notice["held"] == SPLITS + lot["count"]
        assert timed(dealer["token"], "GET", "/notices")["items"] == [notice]
        assert timed(dealer["token"], "GET", "/lots?recalled=false")["items"] == []
        sent = timed(dealer["token"], "POST", f"/lots/{lot['id']}/return")
        assert sent["recipient"] == supplier["id"]
        Client(supplier["token"]).post(f"/lots/{lot['id']}/receive", 200, count=lot["count"])

    progress = timed(OLIVE, "GET", f"{closure}/progress")
    assert progress["totals"] == report["totals"] and not progress["complete"]
    assert [(each["account"]["id"], each["held"]) for each in progress["accounts"]] == [
        (grower["id"], HARVESTS * COUNT - DEALERS * SPLITS),
        *((dealer["id"], SPLITS) for dealer in dealers),
    ]

    # A withdrawal looks through all of its area's closures for those that can take over.
    def close_one_day(days_ago):
        day = str(date.today() - timedelta(days_ago))
        return Client(OLIVE).post("/closures", 201, area="BAY", first_day=day, last_day=day)

    with ThreadPoolExecutor(16) as pool:
        list(pool.map(close_one_day, range(3, 3 + OLD_CLOSURES)))

    assert Client(OLIVE).post(f"{closure}/withdraw", 409)["error"] == "would_release"
    wider = Client(OLIVE).post("/closures", 201, area="BAY", first_day="2000-01-01")
    assert timed(OLIVE, "POST", f"{closure}/withdraw")["withdrawn_by"] == "olive"
    assert Client(OLIVE).call("GET", f"/closures/{wider['closure']['id']}/report", 200) == wider
