#!/usr/bin/env python3
"""Fills the server's memory with tags, and then replaces a token over and over."""
from concurrent.futures import ThreadPoolExecutor

from harness import OLIVE, OTTO, YESTERDAY, Client, Server, add_account, items

GROWERS, ROUNDS = 16, 100


def tag_until_full(grower):
    farm = Client(grower["token"])
    while True:
        status, _ = farm.send("POST", "/harvests", dict(area="BAY", date=YESTERDAY, count=1))
        if status != 201:
            return status


with Server(STET_MEMORY="52M"):
    Client(OLIVE).post("/areas", 201, code="BAY", name="A bay")
    dealer, growers = add_account("dealer"), [add_account("grower") for _ in range(GROWERS)]
    with ThreadPoolExecutor(GROWERS) as pool:
        assert set(pool.map(tag_until_full, growers)) == {507}

    olive, otto, path = Client(OLIVE), Client(OTTO), f"/accounts/{dealer['id']}/token"
    for key in range(ROUNDS):
        olive.post(path, 200)
        otto.headers["idempotency-key"] = str(key)
        token = otto.post(path, 200)["token"]

    Client(dealer["token"]).call("GET", "/lots", 401)
    assert items(Client(token), "/lots") == []
    records = items(olive, "/accounts")[0]["token_replacements"]
    assert [each["official"] for each in records] == ["olive", "otto"] * ROUNDS
