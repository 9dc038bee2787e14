#!/usr/bin/env python3
"""Runs client.py against the built server, as a new user would."""
import shlex
import subprocess
import sys

sys.dont_write_bytecode = True
from harness import PORT, ROOT, server


def the_sample_client_asks_for_a_plan():
    with server("sample"):
        wish = '{"revision":1,"values":{"belt_speed":600},"adjust":["infeed_speed"]}'
        printed = subprocess.check_output(
            [sys.executable, ROOT / "client.py", f"127.0.0.1:{PORT}", "plan", wish], timeout=30)
        assert printed == b'2.05 {"revision":1,"changes":[{"belt_speed":600,"infeed_speed":480}]}\n'


def the_examples_in_the_readme_run_in_order():
    lines = [line.strip() for line in (ROOT / "README.md").read_text().splitlines()]
    examples = [(line, lines[at + 1]) for at, line in enumerate(lines) if line.startswith("$ ")]
    assert examples
    with server("readme"):
        for line, shown in examples:
            _, _, *arguments = shlex.split(line.replace(":5683", f":{PORT}"))
            printed = subprocess.check_output([sys.executable, *arguments], cwd=ROOT, timeout=30)
            assert printed.decode() == shown + "\n", (line, printed)


the_sample_client_asks_for_a_plan()
the_examples_in_the_readme_run_in_order()
