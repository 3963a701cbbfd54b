"""Starts and calls the built server, for the scripts in test/ and slow/."""
import http.client
import json
import os
import subprocess
from datetime import date, timedelta
from pathlib import Path

OLIVE = "an-official-token-for-tests"
OTTO = "another-official-token-for-tests"
YESTERDAY = str(date.today() - timedelta(1))


class Client:
    def __init__(self, token):
        self.headers = {"authorization": f"Bearer {token}", "content-type": "application/json"}
        self.connection = http.client.HTTPConnection("127.0.0.1", int(os.environ["PORT"]))

    def send(self, method, path, body=None):
        self.connection.request(method, path, body and json.dumps(body), self.headers)
        reply = self.connection.getresponse()
        return reply.status, reply.read()

    def call(self, method, path, status, body=None):
        got, text = self.send(method, path, body)
        assert got == status, (method, path, got, text[:200])
        return json.loads(text)

    def post(self, path, status, **body):
        return self.call("POST", path, status, body)


class Server:
    """Runs the built server for as long as a `with` block lasts.

    `backup` names a backup beside this file, to start from. Any settings go in its environment.
    """

    def __init__(self, backup=None, **settings):
        self.settings = {"OFFICIAL_TOKENS": f"olive:{OLIVE},otto:{OTTO}", **settings}
        if backup:
            Path("data").mkdir(mode=0o700)
            path = Path(__file__).resolve().parent / backup
            subprocess.run(["tar", "-xzf", path, "--no-same-owner", "-C", "data"], check=True)

    def __enter__(self):
        self.start()
        return self

    def __exit__(self, *_):
        self.kill()

    def start(self):
        """Waits for the line that says it's ready."""
        program, env = os.environ["PROGRAM"], {**os.environ, **self.settings}
        with open("server.log", "a") as log:
            self.process = subprocess.Popen(program, env=env, stdout=subprocess.PIPE, stderr=log)
        assert self.process.stdout.readline(), open("server.log").read()[-2000:]

    def kill(self):
        self.process.kill()
        self.process.wait()

    def crash_and_restart(self):
        self.kill()
        self.start()

    def stop(self):
        """Stops it as an operator would, and expects a clean exit."""
        self.process.terminate()
        assert self.process.wait(30) == 0


def items(client, path):
    return client.call("GET", path, 200)["items"]


def add_account(trade):
    """Adds an account with the longest name and contact that are allowed."""
    return Client(OLIVE).post("/accounts", 201, trade=trade, name="🦪" * 200, contact="9" * 200)
