#!/usr/bin/env python3
"""Runs client.py against the built server, as a new user would."""
import subprocess
import sys

sys.dont_write_bytecode = True
from harness import PORT, ROOT, server


def the_sample_client_asks_for_a_plan():
    with server("sample"):
        wish = '{"revision":1,"values":{"belt_speed":600},"adjust":["infeed_speed"]}'
        printed = subprocess.check_output(
            [sys.executable, ROOT / "client.py", f"127.0.0.1:{PORT}", "plan", wish], timeout=30)
        assert printed == b'2.05 {"revision":1,"changes":[{"belt_speed":600,"infeed_speed":480}]}\n'


the_sample_client_asks_for_a_plan()
