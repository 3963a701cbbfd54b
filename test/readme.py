#!/usr/bin/env python3
"""Runs README.md's recall, and expects it to print just what its `# prints` comments say."""
import re
import subprocess
from pathlib import Path

from harness import Server

page = (Path(__file__).resolve().parent.parent / "README.md").read_text()
officials = re.search(r"OFFICIAL_TOKENS=(\S+) tmp/main", page)[1]
section = page.split("\n## A recall from start to finish\n")[1].split("\n## ")[0]
commands = "".join(re.findall(r"```sh\n(.*?)```", section, re.DOTALL))
expected = re.findall(r"# prints (.*)", commands)
assert expected[-1] == "true", "it should end with a recall that's complete"

with Server(OFFICIAL_TOKENS=officials):
    run = subprocess.run(["sh", "-ec", commands], stdout=subprocess.PIPE, text=True, check=True)
    assert run.stdout.splitlines() == expected, run.stdout
