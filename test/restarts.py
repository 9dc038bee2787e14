#!/usr/bin/env python3
"""Restarts the built server after a kill, and on data or a declaration that's wrong."""
import json
import os
import subprocess
import sys
from pathlib import Path

sys.dont_write_bytecode = True
from harness import ROOT, ask, command, connect, server


def a_confirmed_change_survives_a_kill():
    tool = connect()
    change = tool.datagram("settings", '{"revision":1,"values":{"clearance":300}}')
    with server("killed") as process:
        first = tool.exchange(change)
        assert first[0] == "2.04"
        second_server = subprocess.run(command(ROOT / "conveyor.json", "killed"), timeout=30)
        assert second_server.returncode == 3
        process.kill()
        process.wait()

    with server("killed"):
        assert tool.exchange(change) == first
        _, stored = ask(tool)
        assert stored["revision"] == 2 and stored["values"]["clearance"] == 300


def only_the_last_10000_stops_are_confirmed_again():
    tool = connect()
    stops = [tool.datagram("settings", '{"revision":1,"running":false}') for _ in range(10_002)]
    with server("stops") as process:
        for made, stop in enumerate(stops[:-1], 2):
            code, _, body = tool.exchange(stop)
            assert (code, json.loads(body)) == ("2.04", {"revision": made})
        assert tool.exchange(stops[-1])[0] == "4.09"
        process.kill()
        process.wait()

    with server("stops"):
        assert tool.exchange(stops[0])[0] == "4.09"
        code, _, body = tool.exchange(stops[1])
        assert (code, body) == ("2.04", b'{"revision":3}')
        assert ask(tool, {"revision": 2, "running": False}) == ("2.04", {"revision": 10_003})


def damaged_data_is_never_served():
    with server("rotten"):
        tool = connect()
        for revision in (1, 2, 3):
            assert ask(tool, {"revision": revision, "values": {"clearance": 300}})[0] == "2.04"

    for file in Path("rotten").rglob("*"):
        if file.is_file():
            file.write_bytes(file.read_bytes().replace(b"clearance", b"clearancf", 1))
    assert subprocess.run(command(ROOT / "conveyor.json", "rotten"), timeout=30).returncode == 4


def missing_data_is_refused_once_it_should_be_there():
    data_there = {**os.environ, "DATA_THERE": "1"}
    Path("unmounted").mkdir()
    for data in ("expected", "unmounted"):
        start = subprocess.run(command(ROOT / "conveyor.json", data), env=data_there, timeout=30)
        assert start.returncode == 2
    assert not Path("expected").exists() and not any(Path("unmounted").iterdir())

    with server("expected"):
        assert ask(connect(), {"revision": 1}) == ("2.04", {"revision": 2})
    with server("expected", env=data_there):
        assert ask(connect())[1]["revision"] == 2


def every_setting_that_stops_a_start_is_named():
    names = [f"{i:064}" for i in range(256)]

    def declare(**fields):
        settings = {name: {"min": 0, "max": 9, "initial": 5, **fields} for name in names}
        Path("many.json").write_text(json.dumps({"settings": settings}))
        return "many.json"

    def refusal(declaration):
        start = subprocess.run(command(declaration, "many"), stderr=subprocess.PIPE, timeout=30)
        assert start.returncode == 2
        return start.stderr.decode()

    with server("many", declare(unit="\u00b5m")):
        pass

    message = refusal(declare(unit="\u03bcm"))  # It looks the same, but is another letter.
    assert all(f'"{name}" from "\u00b5m" to "\u03bcm"' in message for name in names)

    message = refusal(declare(max=4, step=2))
    assert all(f"{name}.range" in message and f"{name}.step" in message for name in names)

    with server("many", declare(unit="\u00b5m")):
        assert ask(connect(), {"revision": 1, "running": True}) == ("2.04", {"revision": 2})

    Path("oven.json").write_text('{"settings":{"heat":{"min":0,"max":9,"initial":0}}}')
    message = refusal("oven.json")
    assert all(name in message for name in names)

    with server("many", declare(unit="\u00b5m")):
        assert ask(connect(), {"revision": 2, "running": False}) == ("2.04", {"revision": 3})

    with open("dropped.log", "w") as log, server("many", "oven.json", stderr=log):
        assert ask(connect())[1] == {"revision": 4, "running": False, "values": {"heat": 0}}
    log = Path("dropped.log").read_text()
    assert all(f'dropping "{name}", whose last value is 5' in log for name in names), log


a_confirmed_change_survives_a_kill()
only_the_last_10000_stops_are_confirmed_again()
damaged_data_is_never_served()
missing_data_is_refused_once_it_should_be_there()
every_setting_that_stops_a_start_is_named()
