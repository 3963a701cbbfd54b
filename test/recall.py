#!/usr/bin/env python3
"""Runs a large recall on the built server, with real sockets and files, and kills it partway.

Each dealer gets the largest harvest that can be tagged, and splits each new piece again, so the
last is thousands of splits from its tag. For a larger run, pass the number of dealers and the
number of splits by each.
"""
import http.client
import json
import os
import subprocess
import sys
import time
from concurrent.futures import ThreadPoolExecutor
from datetime import date, timedelta

DEALERS, SPLITS = map(int, sys.argv[1:] or (8, 2_600))
LARGEST_HARVEST = 1_000_000_000
OFFICIAL = "an-official-token-for-tests"
YESTERDAY = str(date.today() - timedelta(1))


class Client:
    def __init__(self, token):
        self.headers = {"authorization": f"Bearer {token}", "content-type": "application/json"}
        self.connection = http.client.HTTPConnection("127.0.0.1", int(os.environ["PORT"]))

    def call(self, method, path, status, body=None):
        self.connection.request(method, path, body and json.dumps(body), self.headers)
        reply = self.connection.getresponse()
        text = reply.read()
        assert reply.status == status, (method, path, reply.status, text[:200])
        return json.loads(text)

    def post(self, path, status, **body):
        return self.call("POST", path, status, body)


def start():
    """Starts the server, and waits for the line that says it's ready."""
    env = {**os.environ, "OFFICIAL_TOKENS": f"olive:{OFFICIAL}"}
    with open("server.log", "a") as log:
        server = subprocess.Popen(os.environ["PROGRAM"], env=env, stdout=subprocess.PIPE, stderr=log)
    assert server.stdout.readline(), open("server.log").read()[-2000:]
    return server


def add_account(trade):
    """Adds an account with the longest name and contact that are allowed."""
    return Client(OFFICIAL).post("/accounts", 201, trade=trade, name="🦪" * 200, contact="9" * 200)


def trade(grower, dealer):
    """Has the dealer take a harvest and split it over and over, and returns the last piece."""
    farm, shop = Client(grower["token"]), Client(dealer["token"])
    lot = farm.post("/harvests", 201, area="BAY", date=YESTERDAY, count=LARGEST_HARVEST)
    farm.post(f"/lots/{lot['id']}/forward", 200, to=dealer["id"])
    shop.post(f"/lots/{lot['id']}/receive", 200, count=LARGEST_HARVEST)
    for _ in range(SPLITS):
        lot = shop.post(f"/lots/{lot['id']}/split", 201, count=lot["count"] - 1)
    shop.post(f"/lots/{lot['id']}/sell", 200, count=12)
    return lot["id"]


server = start()
try:
    Client(OFFICIAL).post("/areas", 201, code="BAY", name="A bay")
    grower, dealers = add_account("grower"), [add_account("dealer") for _ in range(DEALERS)]
    with ThreadPoolExecutor(32) as pool:
        last_pieces = list(pool.map(lambda dealer: trade(grower, dealer), dealers))

    began = time.monotonic()
    report = Client(OFFICIAL).post("/closures", 201, area="BAY", first_day=YESTERDAY)
    print(f"a report on {DEALERS * (SPLITS + 2)} lots took {time.monotonic() - began:.2f} s")
    tagged, sold = DEALERS * LARGEST_HARVEST, DEALERS * 12
    assert report["totals"] == dict(
        tagged=tagged, held=tagged - sold, in_transit=0, sold=sold, destroyed=0
    )
    assert report["detail"] == "sums"
    counts = {each["account"]["id"]: each["count"] for each in report["holders"]}
    assert counts == {dealer["id"]: LARGEST_HARVEST - 12 for dealer in dealers}

    path = f"/closures/{report['closure']['id']}/report"
    listed = Client(OFFICIAL).call("GET", path + "?detail=lots", 200)
    assert listed["totals"] == report["totals"]
    lots_by_holder = {each["account"]["id"]: len(each["lots"]) for each in listed["holders"]}
    assert lots_by_holder == {dealer["id"]: SPLITS + 1 for dealer in dealers}

    server.kill()
    server.wait()
    server = start()
    assert Client(OFFICIAL).call("GET", path, 200) == report
    assert Client(OFFICIAL).call("GET", path + "?detail=lots", 200) == listed
    for dealer, piece in zip(dealers, last_pieces):
        refusal = Client(dealer["token"]).post(f"/lots/{piece}/sell", 409, count=1)
        assert refusal["error"] == "recalled"

    server.terminate()
    assert server.wait(30) == 0
finally:
    server.kill()
