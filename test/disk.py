#!/usr/bin/env python3
"""Fails the built server's system calls with strace, since a scene can't fail a truncation."""
import contextlib
import os
import shutil
import subprocess
import sys
import time
from pathlib import Path

sys.dont_write_bytecode = True
from harness import ask, connect, server

START = '{"revision":2,"running":true}'
PLAN = '{"revision":2,"values":{}}'


def skip(reason):
    Path(os.environ["SKIP_FILE"]).write_text(reason)
    sys.exit(0)


@contextlib.contextmanager
def failing(process, calls):
    if not shutil.which("strace"):
        skip("strace isn't installed")

    names = ",".join(calls)
    tracer = subprocess.Popen(
        ["strace", "-f", "-o", os.devnull, "-p", str(process.pid),
         "-e", f"trace={names}", "-e", f"inject={names}:error=EIO"], stderr=subprocess.PIPE)
    try:
        if b"attached" not in tracer.stderr.readline():
            skip("strace may not attach to a process here")
        yield
    finally:
        tracer.terminate()
        tracer.wait()


def a_start_that_got_500_is_not_shown_as_failed_until_that_is_final():
    tool = connect()
    with server("unsure") as process:
        assert ask(tool, {"revision": 1, "values": {"clearance": 300}})[0] == "2.04"
        with failing(process, ["fsync", "fdatasync", "ftruncate"]):
            assert tool.request("settings", START)[0] == "5.00"
            assert tool.request("settings")[0] == "5.03"
            assert tool.request("plan", PLAN)[0] == "5.03"

        time.sleep(5)
        code, seen = ask(tool)
        assert code == "2.05" and (seen["revision"], seen["running"]) in [(2, False), (3, True)]
        process.kill()
        process.wait()

    with server("unsure"):
        assert ask(tool) == ("2.05", seen)


a_start_that_got_500_is_not_shown_as_failed_until_that_is_final()
