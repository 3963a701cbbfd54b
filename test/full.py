#!/usr/bin/env python3
"""Fills the server's memory with tags, and then replaces a token over and over."""
import os
from concurrent.futures import ThreadPoolExecutor

from harness import OFFICIAL, OTTO, YESTERDAY, Client, add_account, items, start

GROWERS, ROUNDS = 16, 100


def tag_until_full(grower):
    farm = Client(grower["token"])
    while True:
        status, _ = farm.send("POST", "/harvests", dict(area="BAY", date=YESTERDAY, count=1))
        if status != 201:
            return status


os.environ["STET_MEMORY"] = "52M"
server = start()
try:
    Client(OFFICIAL).post("/areas", 201, code="BAY", name="A bay")
    dealer, growers = add_account("dealer"), [add_account("grower") for _ in range(GROWERS)]
    with ThreadPoolExecutor(GROWERS) as pool:
        assert set(pool.map(tag_until_full, growers)) == {507}

    olive, otto, path = Client(OFFICIAL), Client(OTTO), f"/accounts/{dealer['id']}/token"
    for key in range(ROUNDS):
        olive.post(path, 200)
        otto.headers["idempotency-key"] = str(key)
        token = otto.post(path, 200)["token"]

    Client(dealer["token"]).call("GET", "/lots", 401)
    assert items(Client(token), "/lots") == []
    records = items(olive, "/accounts")[0]["token_replacements"]
    assert [each["official"] for each in records] == ["olive", "otto"] * ROUNDS
finally:
    server.kill()
