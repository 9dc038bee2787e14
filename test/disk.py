#!/usr/bin/env python3
"""Fails the built server's system calls with strace, since a scene can't fail a truncation."""
import contextlib
import itertools
import json
import os
import shutil
import subprocess
import sys
import time
from pathlib import Path

sys.dont_write_bytecode = True
from harness import ask, connect, server

START = '{"revision":2,"running":true}'
PLAN = '{"revision":2,"values":{}}'


def skip(reason):
    Path(os.environ["SKIP_FILE"]).write_text(reason)
    sys.exit(0)


@contextlib.contextmanager
def failing(process, calls):
    if not shutil.which("strace"):
        skip("strace isn't installed")

    names = ",".join(calls)
    tracer = subprocess.Popen(
        ["strace", "-f", "-o", os.devnull, "-p", str(process.pid),
         "-e", f"trace={names}", "-e", f"inject={names}:error=EIO"], stderr=subprocess.PIPE)
    try:
        if b"attached" not in tracer.stderr.readline():
            skip("strace may not attach to a process here")
        yield
    finally:
        tracer.terminate()
        tracer.wait()


def a_start_that_got_500_is_not_shown_as_failed_until_that_is_final():
    tool = connect()
    with server("unsure") as process:
        assert ask(tool, {"revision": 1, "values": {"clearance": 300}})[0] == "2.04"
        with failing(process, ["fsync", "fdatasync", "ftruncate"]):
            assert tool.request("settings", START)[0] == "5.00"
            assert tool.request("settings")[0] == "5.03"
            assert tool.request("plan", PLAN)[0] == "5.03"

        time.sleep(5)
        code, seen = ask(tool)
        assert code == "2.05" and (seen["revision"], seen["running"]) in [(2, False), (3, True)]
        process.kill()
        process.wait()

    with server("unsure"):
        assert ask(tool) == ("2.05", seen)


def revisions_shown(tool):
    """Asks in every way that tells the current revision, and returns the ones that it's told."""
    replies = [tool.request("settings"), tool.request("settings", '{"revision":0}')]
    replies += [tool.request("plan", json.dumps({"revision": each, "values": {}})) for each in (2, 3)]
    return {json.loads(body)["revision"] for code, body in replies if code != "5.03"}


def whatever_the_disk_does_a_restart_finds_what_was_shown(calls, ending):
    tool, data = connect(), "-".join([*calls, ending])
    with server(data) as process:
        assert ask(tool, {"revision": 1, "values": {"clearance": 300}})[0] == "2.04"
        with failing(process, calls):
            code, _ = tool.request("settings", START)
            shown = {"2.04": {3}, "5.03": {2}, "5.00": set()}[code] | revisions_shown(tool)
            if ending != "recovery":
                process.kill() if ending == "kill" else process.terminate()
                process.wait(20)

        if ending == "recovery":
            deadline = time.monotonic() + 5
            while tool.request("settings")[0] == "5.03":
                assert time.monotonic() < deadline
                time.sleep(0.05)
            shown |= revisions_shown(tool)
            process.kill()
            process.wait()

    with server(data):
        assert shown <= {ask(tool)[1]["revision"]}, (calls, ending, shown)


a_start_that_got_500_is_not_shown_as_failed_until_that_is_final()
for count in range(1, 5):
    for calls in itertools.combinations(["pwrite64", "fdatasync", "fsync", "ftruncate"], count):
        for ending in ("kill", "shutdown", "recovery"):
            whatever_the_disk_does_a_restart_finds_what_was_shown(calls, ending)
