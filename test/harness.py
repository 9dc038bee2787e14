"""Starts the built server and talks to it, for the scripts beside this file."""
import contextlib
import json
import os
import subprocess
import sys
from pathlib import Path

ROOT = Path(__file__).resolve().parent.parent
sys.path.insert(0, str(ROOT))
from client import Client

PORT = int(os.environ["PORT"])


def command(declaration, data):
    return [os.environ["PROGRAM"], "--listen", f"127.0.0.1:{PORT}",
            "--constraints", declaration, "--data", data]


@contextlib.contextmanager
def server(data, declaration=ROOT / "conveyor.json", **options):
    process = subprocess.Popen(command(declaration, data), stdout=subprocess.PIPE, **options)
    try:
        assert process.stdout.readline().startswith(b"listening on")
        yield process
        if process.poll() is None:
            process.terminate()
            assert process.wait(20) == 0
    finally:
        process.kill()


def connect():
    return Client("127.0.0.1", PORT)


def ask(tool, change=None):
    code, body = tool.request("settings", change and json.dumps(change))
    return code, json.loads(body)


def plan(tool, wish):
    code, body = tool.request("plan", json.dumps(wish))
    return code, json.loads(body)
