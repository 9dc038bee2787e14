#!/usr/bin/env python3
"""Tries the built server on real sockets: a kill, damage, many tools, and the largest sizes."""
import json
import os
import random
import subprocess
import sys
import time
from concurrent.futures import ThreadPoolExecutor
from pathlib import Path

sys.dont_write_bytecode = True
from harness import PORT, ROOT, ask, command, connect, plan, post_for_block, server
from client import BLOCK2, read_response

LOW, HIGH = -2**31, 2**31 - 1


def connect_two_on_one_port():
    """Returns two tools that differ only in their addresses, as if on two machines."""
    first = connect()
    return first, connect(("127.0.0.2", first.socket.getsockname()[1]))


def a_confirmed_change_survives_a_kill():
    tool = connect()
    change = tool.datagram("settings", '{"revision":1,"values":{"clearance":300}}')
    with server("killed") as process:
        first = tool.exchange(change)
        assert first[0] == "2.04"
        second_server = subprocess.run(command(ROOT / "conveyor.json", "killed"), timeout=30)
        assert second_server.returncode == 3
        process.kill()
        process.wait()

    with server("killed"):
        assert tool.exchange(change) == first
        _, stored = ask(tool)
        assert stored["revision"] == 2 and stored["values"]["clearance"] == 300


def only_the_last_10000_stops_are_confirmed_again():
    tool = connect()
    stops = [tool.datagram("settings", '{"revision":1,"running":false}') for _ in range(10_002)]
    with server("stops") as process:
        for made, stop in enumerate(stops[:-1], 2):
            code, _, body = tool.exchange(stop)
            assert (code, json.loads(body)) == ("2.04", {"revision": made})
        assert tool.exchange(stops[-1])[0] == "4.09"
        process.kill()
        process.wait()

    with server("stops"):
        assert tool.exchange(stops[0])[0] == "4.09"
        code, _, body = tool.exchange(stops[1])
        assert (code, body) == ("2.04", b'{"revision":3}')
        assert ask(tool, {"revision": 2, "running": False}) == ("2.04", {"revision": 10_003})


def damaged_data_is_never_served():
    with server("rotten"):
        tool = connect()
        for revision in (1, 2, 3):
            assert ask(tool, {"revision": revision, "values": {"clearance": 300}})[0] == "2.04"

    for file in Path("rotten").rglob("*"):
        if file.is_file():
            file.write_bytes(file.read_bytes().replace(b"clearance", b"clearancf", 1))
    assert subprocess.run(command(ROOT / "conveyor.json", "rotten"), timeout=30).returncode == 4


def missing_data_is_refused_once_it_should_be_there():
    data_there = {**os.environ, "DATA_THERE": "1"}
    Path("unmounted").mkdir()
    for data in ("expected", "unmounted"):
        start = subprocess.run(command(ROOT / "conveyor.json", data), env=data_there, timeout=30)
        assert start.returncode == 2
    assert not Path("expected").exists() and not any(Path("unmounted").iterdir())

    with server("expected"):
        assert ask(connect(), {"revision": 1}) == ("2.04", {"revision": 2})
    with server("expected", env=data_there):
        assert ask(connect())[1]["revision"] == 2


def no_update_is_lost_among_many_tools():
    def add_ten_steps(_):
        tool, added = connect(), 0
        while added < 10:
            _, seen = ask(tool)
            values = {"clearance": seen["values"]["clearance"] + 5}
            change = tool.datagram("settings", json.dumps({**seen, "values": values}))
            tool.socket.send(change)  # Every change arrives twice.
            code, _, _ = tool.exchange(change)
            assert code in ("2.04", "4.09")
            added += code == "2.04"

    with server("crowded"), ThreadPoolExecutor(16) as pool:
        list(pool.map(add_ten_steps, range(16)))
        _, stored = ask(connect())
        assert stored["revision"] == 161 and stored["values"]["clearance"] == 1000


def a_change_is_not_confirmed_by_a_block_of_another():
    with server("blocks"):
        tool = connect()
        for revision in range(1, 999):
            assert ask(tool, {"revision": revision})[0] == "2.04"

        # {"revision":1000} takes two blocks.
        assert post_for_block(tool, 0, '{"revision":999,"running":true}')[0] == "2.04"
        assert post_for_block(tool, 1, '{"revision":999,"running":true}')[0] == "2.04"
        assert post_for_block(tool, 1, '{"revision":1000,"running":false}')[0] == "4.08"
        assert ask(tool)[1]["running"]


def a_change_from_another_machine_is_no_duplicate():
    with server("twins"):
        first, second = connect_two_on_one_port()
        change = first.datagram("settings", '{"revision":1,"values":{"clearance":300}}')
        code, _, body = first.exchange(change)
        assert (code, body) == ("2.04", b'{"revision":2}')
        assert second.exchange(change)[0] == "4.09"


def a_refusal_is_not_mixed_with_that_of_another_machine():
    with server("twin_blocks"):
        first, second = connect_two_on_one_port()
        _, options, whole = post_for_block(first, 0, '{"revision":1,"values":{"belt_speed":600}}')
        assert post_for_block(second, 0, '{"revision":1,"values":{"clearance":203}}')[0] == "4.22"
        while options[BLOCK2] & 8:
            code, options, payload = post_for_block(first, len(whole) // 16)
            assert code == "4.22"
            whole += payload

        assert json.loads(whole)["broken"] == ["infeed_keeps_pace"]
        assert ask(first, {"revision": 1, "values": {"belt_speed": 600}})[1] == json.loads(whole)


def damaged_requests_do_no_harm():
    rng, tool, vandal = random.Random(1), connect(), connect()
    with server("damaged"):
        _, before = ask(tool)
        for _ in range(200):
            for _ in range(25):
                datagram = bytearray(vandal.datagram("settings", '{"revision":-77,"running":true}'))
                for _ in range(rng.randint(1, 2)):
                    datagram[rng.randrange(len(datagram))] = rng.randrange(256)
                vandal.socket.send(datagram[:rng.randint(0, 2 * len(datagram))])
            assert ask(tool) == ("2.05", before)

        assert tool.request("settings", "[" * 65_000)[0] == "4.00"
        code, body = tool.request("settings", json.dumps({"revision": 1, "values": {"x" * 65_000: 1}}))
        assert code == "4.00" and body.startswith("there's no setting named")


def the_largest_declaration_works_at_the_extremes():
    names = [f"{i:064}" for i in range(256)]
    terms = [{"of": name, "times": 1_000_000} for name in names[:32]]
    rules = [{"sum": {"terms": terms, "min": -10**18, "max": 0}}] * 510 + [
        {"ratio": {"of": names[1], "to": names[0], "min": -100_000, "max": 100_000}},
        {"change": {"of": names[1], "max": HIGH - LOW}},
    ]
    settings = {name: {"min": LOW, "max": HIGH, "initial": 0} for name in names}
    settings[names[0]]["min"] = 0
    constraints = [{"name": f"c{i:063}", "rule": rule} for i, rule in enumerate(rules)]
    Path("largest.json").write_text(json.dumps({"settings": settings, "constraints": constraints}))

    tool = connect()
    with server("largest", "largest.json"):
        code, refusal = ask(tool, {"revision": 1, "values": dict.fromkeys(names, HIGH)})
        assert code == "4.22" and len(refusal["broken"]) == 510
        assert refusal["permitted"] == dict.fromkeys(names[:32])

        code, refusal = ask(tool, {"revision": 1, "values": {names[0]: HIGH}})
        assert refusal["permitted"][names[1]] == {"min": LOW, "max": -HIGH, "step": 1}

        lowest = {**dict.fromkeys(names, LOW), names[0]: HIGH}
        assert ask(tool, {"revision": 1, "values": lowest}) == ("2.04", {"revision": 2})

    with server("largest", "largest.json"):
        assert ask(tool) == ("2.05", {"revision": 2, "running": False, "values": lowest})
        assert len(json.loads(tool.request("constraints")[1])["constraints"]) == 512

        assert ask(tool, {"revision": 2, "running": True})[0] == "2.04"
        assert ask(tool, {"revision": 3, "values": {names[-1]: HIGH}})[0] == "2.04"
        assert ask(tool, {"revision": 3, "running": False}) == ("2.04", {"revision": 5})
        assert ask(tool)[1] == {
            "revision": 5, "running": False, "values": {**lowest, names[-1]: HIGH}}


def every_setting_that_stops_a_start_is_named():
    names = [f"{i:064}" for i in range(256)]

    def declare(**fields):
        settings = {name: {"min": 0, "max": 9, "initial": 5, **fields} for name in names}
        Path("many.json").write_text(json.dumps({"settings": settings}))
        return "many.json"

    def refusal(declaration):
        start = subprocess.run(command(declaration, "many"), stderr=subprocess.PIPE, timeout=30)
        assert start.returncode == 2
        return start.stderr.decode()

    with server("many", declare(unit="\u00b5m")):
        pass

    message = refusal(declare(unit="\u03bcm"))  # It looks the same, but is another letter.
    assert all(f'"{name}" from "\u00b5m" to "\u03bcm"' in message for name in names)

    message = refusal(declare(max=4, step=2))
    assert all(f"{name}.range" in message and f"{name}.step" in message for name in names)

    with server("many", declare(unit="\u00b5m")):
        assert ask(connect(), {"revision": 1, "running": True}) == ("2.04", {"revision": 2})

    Path("oven.json").write_text('{"settings":{"heat":{"min":0,"max":9,"initial":0}}}')
    message = refusal("oven.json")
    assert all(name in message for name in names)

    with server("many", declare(unit="\u00b5m")):
        assert ask(connect(), {"revision": 2, "running": False}) == ("2.04", {"revision": 3})

    with open("dropped.log", "w") as log, server("many", "oven.json", stderr=log):
        assert ask(connect())[1] == {"revision": 4, "running": False, "values": {"heat": 0}}
    log = Path("dropped.log").read_text()
    assert all(f'dropping "{name}", whose last value is 5' in log for name in names), log


def a_flood_of_hard_plans_does_not_hold_up_a_stop():
    # b + c is even and b - c is a, so a can't be odd. The search can only see that by trying each b.
    rules = [{"b": 1, "c": 1, "d": -2}, {"b": 1, "c": -1, "a": -1}]
    Path("hard.json").write_text(json.dumps({
        "settings": {name: {"min": 0, "max": HIGH, "initial": 0} for name in "abcd"},
        "constraints": [{"name": f"r{i}", "rule": {"sum": {
            "terms": [{"of": of, "times": times} for of, times in rule.items()], "min": 0, "max": 0,
        }}} for i, rule in enumerate(rules)],
    }))
    hard = {"revision": 2, "values": {"a": 1}, "adjust": ["b", "c", "d"]}
    too_hard = {"revision": 2, "reason": "too_hard"}

    tool, flooders = connect(), [connect() for _ in range(10)]
    with server("flooded", "hard.json"):
        assert ask(tool, {"revision": 1, "running": True})[0] == "2.04"
        began = time.monotonic()
        assert plan(tool, hard) == ("4.22", too_hard)
        search_time = time.monotonic() - began

        for flooder in flooders:
            for _ in range(40):
                flooder.socket.send(flooder.datagram("plan", json.dumps(hard)))
            assert ask(tool)[0] == "2.05"  # The server has read those, so none is dropped.

        began = time.monotonic()
        assert ask(tool, {"revision": 2, "running": False}) == ("2.04", {"revision": 3})
        assert time.monotonic() - began < 2 * search_time

        replies = []
        for flooder in flooders:
            flooder.socket.settimeout(20)
            replies += [read_response(flooder.socket.recv(2048)) for _ in range(40)]
        searched = [(code, json.loads(body)) for code, _, body in replies if code != "5.03"]
        assert searched and all(reply == ("4.22", too_hard) for reply in searched)
        assert len(searched) < 40

        assert plan(tool, {**hard, "revision": 3, "values": {"a": 2}}) == (
            "2.05", {"revision": 3, "changes": [{"a": 2, "b": 2, "d": 1}]})


def the_longest_plan_on_the_largest_declaration_can_be_followed():
    names = [f"{i:064}" for i in range(256)]
    terms = [{"of": name, "times": 1_000_000} for name in names[:32]]
    stride = (HIGH - LOW) // 100 + 1
    rules = [{"sum": {"terms": terms, "min": -10**18, "max": 10**18}}] * 255 + [
        {"ratio": {"of": names[-1], "to": names[0], "min": -100_000, "max": 1}},
    ] + [{"change": {"of": name, "max": stride}} for name in names]
    settings = {name: {"min": LOW, "max": HIGH, "initial": LOW} for name in names}
    settings[names[0]] = {"min": 0, "max": HIGH, "initial": 100_000}
    constraints = [{"name": f"c{i:063}", "rule": rule} for i, rule in enumerate(rules)]
    Path("longest.json").write_text(json.dumps({"settings": settings, "constraints": constraints}))

    tool = connect()
    with server("longest", "longest.json"):
        wanted = dict.fromkeys(names[8:], HIGH)
        code, planned = plan(tool, {"revision": 1, "values": wanted, "adjust": names[:8]})
        assert code == "2.05" and len(planned["changes"]) == 100
        for revision, values in enumerate(planned["changes"], 1):
            assert ask(tool, {"revision": revision, "values": values})[0] == "2.04"
        assert ask(tool)[1]["values"] == {**dict.fromkeys(names, LOW), **wanted, names[0]: HIGH}

        assert plan(tool, {"revision": 101, "values": {names[0]: LOW}, "adjust": names[-8:]}) == (
            "4.22", {"revision": 101, "reason": "impossible", "nearest": {names[0]: 0}})


def the_sample_client_asks_for_a_plan():
    with server("sample"):
        wish = '{"revision":1,"values":{"belt_speed":600},"adjust":["infeed_speed"]}'
        printed = subprocess.check_output(
            [sys.executable, ROOT / "client.py", f"127.0.0.1:{PORT}", "plan", wish], timeout=30)
        assert printed == b'2.05 {"revision":1,"changes":[{"belt_speed":600,"infeed_speed":480}]}\n'


a_confirmed_change_survives_a_kill()
only_the_last_10000_stops_are_confirmed_again()
damaged_data_is_never_served()
missing_data_is_refused_once_it_should_be_there()
no_update_is_lost_among_many_tools()
a_change_is_not_confirmed_by_a_block_of_another()
a_change_from_another_machine_is_no_duplicate()
a_refusal_is_not_mixed_with_that_of_another_machine()
damaged_requests_do_no_harm()
the_largest_declaration_works_at_the_extremes()
every_setting_that_stops_a_start_is_named()
a_flood_of_hard_plans_does_not_hold_up_a_stop()
the_longest_plan_on_the_largest_declaration_can_be_followed()
the_sample_client_asks_for_a_plan()
