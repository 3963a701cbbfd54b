"""Starts and calls the built server, for the scripts in test/ and slow/."""
import http.client
import json
import os
import subprocess
from datetime import date, timedelta
from pathlib import Path

OFFICIAL = "an-official-token-for-tests"
OTTO = "another-official-token-for-tests"
YESTERDAY = str(date.today() - timedelta(1))


class Client:
    def __init__(self, token):
        self.headers = {"authorization": f"Bearer {token}", "content-type": "application/json"}
        self.connection = http.client.HTTPConnection("127.0.0.1", int(os.environ["PORT"]))

    def send(self, method, path, body=None):
        self.connection.request(method, path, body and json.dumps(body), self.headers)
        reply = self.connection.getresponse()
        return reply.status, reply.read()

    def call(self, method, path, status, body=None):
        got, text = self.send(method, path, body)
        assert got == status, (method, path, got, text[:200])
        return json.loads(text)

    def post(self, path, status, **body):
        return self.call("POST", path, status, body)


def start():
    """Starts the server, and waits for the line that says it's ready."""
    env = {**os.environ, "OFFICIAL_TOKENS": f"olive:{OFFICIAL},otto:{OTTO}"}
    with open("server.log", "a") as log:
        server = subprocess.Popen(os.environ["PROGRAM"], env=env, stdout=subprocess.PIPE, stderr=log)
    assert server.stdout.readline(), open("server.log").read()[-2000:]
    return server


def restore(name):
    """Unpacks a backup that's kept beside this file, as the server's data."""
    Path("data").mkdir(mode=0o700)
    backup = Path(__file__).resolve().parent / name
    subprocess.run(["tar", "-xzf", backup, "--no-same-owner", "-C", "data"], check=True)


def items(client, path):
    return client.call("GET", path, 200)["items"]


def add_account(trade):
    """Adds an account with the longest name and contact that are allowed."""
    return Client(OFFICIAL).post("/accounts", 201, trade=trade, name="🦪" * 200, contact="9" * 200)
