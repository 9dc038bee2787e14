"""Starts the built server and talks to it, for the scripts beside this file."""
import contextlib
import json
import os
import socket
import subprocess
import sys
from pathlib import Path

ROOT = Path(__file__).resolve().parent.parent
sys.path.insert(0, str(ROOT))
from client import BLOCK2, URI_PATH, Client

PORT = int(os.environ["PORT"])


def command(declaration, data):
    return [os.environ["PROGRAM"], "--listen", f"127.0.0.1:{PORT}",
            "--constraints", declaration, "--data", data]


@contextlib.contextmanager
def server(data, declaration=ROOT / "conveyor.json", **options):
    process = subprocess.Popen(command(declaration, data), stdout=subprocess.PIPE, **options)
    try:
        assert process.stdout.readline().startswith(b"listening on")
        yield process
        if process.poll() is None:
            process.terminate()
            assert process.wait(20) == 0
    finally:
        process.kill()


def connect(source=None):
    """Returns a tool. If `source` is an address and a port, it sends from there."""
    tool = Client("127.0.0.1", PORT)
    if source:
        tool.socket = socket.socket(socket.AF_INET, socket.SOCK_DGRAM)
        tool.socket.bind(source)
        tool.socket.connect(("127.0.0.1", PORT))
    return tool


def datagram(tool, path, body=None, block_size=None, number=0):
    """Builds a request as the tool does, but with no Content-Format, and for blocks of any size."""
    out = tool.datagram(path, None if body is None else "")
    if block_size:
        value = number << 4 | ((block_size // 16).bit_length() - 1)
        out += bytes([(BLOCK2 - URI_PATH) << 4 | 1, value])
    return out + b"\xff" + body.encode() if body else out


def post_for_block(tool, number, body=""):
    """Posts to /settings, and asks for that block of the response, in blocks of 16 bytes."""
    return tool.exchange(datagram(tool, "settings", body, 16, number))


def ask(tool, change=None):
    code, body = tool.request("settings", change and json.dumps(change))
    return code, json.loads(body)


def plan(tool, wish):
    code, body = tool.request("plan", json.dumps(wish))
    return code, json.loads(body)
