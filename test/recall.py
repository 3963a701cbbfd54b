#!/usr/bin/env python3
"""Runs a large recall on the built server, with real sockets and files, and kills it partway.

Each dealer gets the largest harvest that can be tagged, and splits each new piece again, so the
last is thousands of splits from its tag. For a larger run, pass the number of dealers and the
number of splits by each.
"""
import subprocess
import sys
import time
from concurrent.futures import ThreadPoolExecutor

from harness import OLIVE, YESTERDAY, Client, Server, add_account

DEALERS, SPLITS = map(int, sys.argv[1:] or (8, 2_600))
LARGEST_HARVEST = 1_000_000_000


def trade(grower, dealer):
    """Has the dealer take a harvest and split it over and over, and returns the last piece."""
    farm, shop = Client(grower["token"]), Client(dealer["token"])
    lot = farm.post("/harvests", 201, area="BAY", date=YESTERDAY, count=LARGEST_HARVEST)
    farm.post(f"/lots/{lot['id']}/forward", 200, to=dealer["id"])
    shop.post(f"/lots/{lot['id']}/refuse", 200)
    farm.post(f"/lots/{lot['id']}/take-back", 200)
    farm.post(f"/lots/{lot['id']}/forward", 200, to=dealer["id"])
    shop.post(f"/lots/{lot['id']}/receive", 200, count=LARGEST_HARVEST)
    for _ in range(SPLITS):
        lot = shop.post(f"/lots/{lot['id']}/split", 201, count=lot["count"] - 1)
    shop.post(f"/lots/{lot['id']}/sell", 200, count=12)
    return lot["id"]


with Server() as server:
    Client(OLIVE).post("/areas", 201, code="BAY", name="A bay")
    grower, dealers = add_account("grower"), [add_account("dealer") for _ in range(DEALERS)]
    with ThreadPoolExecutor(32) as pool:
        last_pieces = list(pool.map(lambda dealer: trade(grower, dealer), dealers))

    began = time.monotonic()
    report = Client(OLIVE).post("/closures", 201, area="BAY", first_day=YESTERDAY)
    print(f"a report on {DEALERS * (SPLITS + 2)} lots took {time.monotonic() - began:.2f} s")
    tagged, sold = DEALERS * LARGEST_HARVEST, DEALERS * 12
    assert report["totals"] == dict(
        tagged=tagged, held=tagged - sold, in_transit=0, sold=sold, destroyed=0
    )
    assert report["detail"] == "sums"
    counts = {each["account"]["id"]: each["count"] for each in report["holders"]}
    assert counts == {dealer["id"]: LARGEST_HARVEST - 12 for dealer in dealers}

    path = f"/closures/{report['closure']['id']}/report"
    listed = Client(OLIVE).call("GET", path + "?detail=lots", 200)
    assert listed["totals"] == report["totals"]
    lots_by_holder = {each["account"]["id"]: len(each["lots"]) for each in listed["holders"]}
    assert lots_by_holder == {dealer["id"]: SPLITS + 1 for dealer in dealers}

    server.crash_and_restart()
    assert Client(OLIVE).call("GET", path, 200) == report
    assert Client(OLIVE).call("GET", path + "?detail=lots", 200) == listed
    for dealer, piece in zip(dealers, last_pieces):
        reply = Client(dealer["token"]).post(f"/lots/{piece}/sell", 409, count=1)
        assert reply["error"] == "recalled"

    server.stop()

# These are README.md's commands for a backup and a restore.
for command in (
    '(umask 077 && tar -czf backup.tar.gz -C "${DATA:-data}" .)',
    "mkdir -m 700 restored && tar -xzf backup.tar.gz -C restored",
):
    subprocess.run(command, shell=True, check=True)

with Server(DATA="restored"):
    assert Client(OLIVE).call("GET", path + "?detail=lots", 200) == listed
    Client(dealers[0]["token"]).post(f"/lots/{last_pieces[0]}/destroy", 200, count=1)
