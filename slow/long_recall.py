#!/usr/bin/env python3
"""Runs test/follow_up.py with 50,000 lots, the last of which is 46,000 splits from its tag.

Run it in an empty folder, with the built server's path in PROGRAM and a free port in PORT.
"""
import subprocess
import sys
from pathlib import Path

script = Path(__file__).resolve().parent.parent / "test" / "follow_up.py"
subprocess.run([sys.executable, script, "4000", "4", "11500"], check=True)
