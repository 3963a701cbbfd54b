#!/usr/bin/env python3
"""Has one dealer refuse, receive and destroy 40,000 recalled lots, with a key on each request.

That's six times the daily limit, and more idempotency keys than the store allows by default. Run it
in an empty folder, with the built server's path in PROGRAM and a free port in PORT.
"""
import sys
from concurrent.futures import ThreadPoolExecutor
from pathlib import Path

sys.path.insert(0, str(Path(__file__).resolve().parent.parent / "test"))
from harness import OLIVE, YESTERDAY, Client, Server, add_account

GROWERS, LOTS_EACH = 16, 2_500


def ship(grower, dealer):
    farm, lots = Client(grower["token"]), []
    for _ in range(LOTS_EACH):
        lots.append(farm.post("/harvests", 201, area="BAY", date=YESTERDAY, count=1)["id"])
        farm.post(f"/lots/{lots[-1]}/forward", 200, to=dealer["id"])
    return lots


def destroy(dealer, lots):
    shop = Client(dealer["token"])
    for lot in lots:
        for action, body in ("refuse", {}), ("receive", {"count": 1}), ("destroy", {"count": 1}):
            shop.headers["idempotency-key"] = f"{action}-{lot}"
            shop.post(f"/lots/{lot}/{action}", 200, **body)


with Server():
    Client(OLIVE).post("/areas", 201, code="BAY", name="A bay")
    dealer, growers = add_account("dealer"), [add_account("grower") for _ in range(GROWERS)]
    with ThreadPoolExecutor(GROWERS) as pool:
        shipments = list(pool.map(lambda grower: ship(grower, dealer), growers))
        report = Client(OLIVE).post("/closures", 201, area="BAY", first_day=YESTERDAY)
        list(pool.map(lambda lots: destroy(dealer, lots), shipments))

    report = Client(OLIVE).call("GET", f"/closures/{report['closure']['id']}/report", 200)
    assert report["totals"]["destroyed"] == GROWERS * LOTS_EACH
    assert report["holders"] == report["recipients"] == []
