#!/usr/bin/env python3
"""Tries the built server on the largest declaration, and on the longest and hardest plans."""
import json
import sys
import time
from pathlib import Path

sys.dont_write_bytecode = True
from harness import ask, connect, plan, server
from client import read_response

LOW, HIGH = -2**31, 2**31 - 1


def the_largest_declaration_works_at_the_extremes():
    names = [f"{i:064}" for i in range(256)]
    terms = [{"of": name, "times": 1_000_000} for name in names[:32]]
    rules = [{"sum": {"terms": terms, "min": -10**18, "max": 0}}] * 510 + [
        {"ratio": {"of": names[1], "to": names[0], "min": -100_000, "max": 100_000}},
        {"change": {"of": names[1], "max": HIGH - LOW}},
    ]
    settings = {name: {"min": LOW, "max": HIGH, "initial": 0} for name in names}
    settings[names[0]]["min"] = 0
    constraints = [{"name": f"c{i:063}", "rule": rule} for i, rule in enumerate(rules)]
    Path("largest.json").write_text(json.dumps({"settings": settings, "constraints": constraints}))

    tool = connect()
    with server("largest", "largest.json"):
        code, refusal = ask(tool, {"revision": 1, "values": dict.fromkeys(names, HIGH)})
        assert code == "4.22" and len(refusal["broken"]) == 510
        assert refusal["permitted"] == dict.fromkeys(names[:32])

        code, refusal = ask(tool, {"revision": 1, "values": {names[0]: HIGH}})
        assert refusal["permitted"][names[1]] == {"min": LOW, "max": -HIGH, "step": 1}

        lowest = {**dict.fromkeys(names, LOW), names[0]: HIGH}
        assert ask(tool, {"revision": 1, "values": lowest}) == ("2.04", {"revision": 2})

    with server("largest", "largest.json"):
        assert ask(tool) == ("2.05", {"revision": 2, "running": False, "values": lowest})
        assert len(json.loads(tool.request("constraints")[1])["constraints"]) == 512

        assert ask(tool, {"revision": 2, "running": True})[0] == "2.04"
        assert ask(tool, {"revision": 3, "values": {names[-1]: HIGH}})[0] == "2.04"
        assert ask(tool, {"revision": 3, "running": False}) == ("2.04", {"revision": 5})
        assert ask(tool)[1] == {
            "revision": 5, "running": False, "values": {**lowest, names[-1]: HIGH}}


def a_flood_of_hard_plans_does_not_hold_up_a_stop():
    # b + c is even and b - c is a, so a can't be odd. The search can only see that by trying each b.
    rules = [{"b": 1, "c": 1, "d": -2}, {"b": 1, "c": -1, "a": -1}]
    Path("hard.json").write_text(json.dumps({
        "settings": {name: {"min": 0, "max": HIGH, "initial": 0} for name in "abcd"},
        "constraints": [{"name": f"r{i}", "rule": {"sum": {
            "terms": [{"of": of, "times": times} for of, times in rule.items()], "min": 0, "max": 0,
        }}} for i, rule in enumerate(rules)],
    }))
    hard = {"revision": 2, "values": {"a": 1}, "adjust": ["b", "c", "d"]}
    too_hard = {"revision": 2, "reason": "too_hard"}

    tool, flooders = connect(), [connect() for _ in range(10)]
    with server("flooded", "hard.json"):
        assert ask(tool, {"revision": 1, "running": True})[0] == "2.04"
        began = time.monotonic()
        assert plan(tool, hard) == ("4.22", too_hard)
        search_time = time.monotonic() - began

        for flooder in flooders:
            for _ in range(40):
                flooder.socket.send(flooder.datagram("plan", json.dumps(hard)))
            assert ask(tool)[0] == "2.05"  # The server has read those, so none is dropped.

        began = time.monotonic()
        assert ask(tool, {"revision": 2, "running": False}) == ("2.04", {"revision": 3})
        assert time.monotonic() - began < 2 * search_time

        replies = []
        for flooder in flooders:
            flooder.socket.settimeout(20)
            replies += [read_response(flooder.socket.recv(2048)) for _ in range(40)]
        searched = [(code, json.loads(body)) for code, _, body in replies if code != "5.03"]
        assert searched and all(reply == ("4.22", too_hard) for reply in searched)
        assert len(searched) < 40

        assert plan(tool, {**hard, "revision": 3, "values": {"a": 2}}) == (
            "2.05", {"revision": 3, "changes": [{"a": 2, "b": 2, "d": 1}]})


def the_longest_plan_on_the_largest_declaration_can_be_followed():
    names = [f"{i:064}" for i in range(256)]
    terms = [{"of": name, "times": 1_000_000} for name in names[:32]]
    stride = (HIGH - LOW) // 100 + 1
    rules = [{"sum": {"terms": terms, "min": -10**18, "max": 10**18}}] * 255 + [
        {"ratio": {"of": names[-1], "to": names[0], "min": -100_000, "max": 1}},
    ] + [{"change": {"of": name, "max": stride}} for name in names]
    settings = {name: {"min": LOW, "max": HIGH, "initial": LOW} for name in names}
    settings[names[0]] = {"min": 0, "max": HIGH, "initial": 100_000}
    constraints = [{"name": f"c{i:063}", "rule": rule} for i, rule in enumerate(rules)]
    Path("longest.json").write_text(json.dumps({"settings": settings, "constraints": constraints}))

    tool = connect()
    with server("longest", "longest.json"):
        wanted = dict.fromkeys(names[8:], HIGH)
        code, planned = plan(tool, {"revision": 1, "values": wanted, "adjust": names[:8]})
        assert code == "2.05" and len(planned["changes"]) == 100
        for revision, values in enumerate(planned["changes"], 1):
            assert ask(tool, {"revision": revision, "values": values})[0] == "2.04"
        assert ask(tool)[1]["values"] == {**dict.fromkeys(names, LOW), **wanted, names[0]: HIGH}

        assert plan(tool, {"revision": 101, "values": {names[0]: LOW}, "adjust": names[-8:]}) == (
            "4.22", {"revision": 101, "reason": "impossible", "nearest": {names[0]: 0}})


the_largest_declaration_works_at_the_extremes()
a_flood_of_hard_plans_does_not_hold_up_a_stop()
the_longest_plan_on_the_largest_declaration_can_be_followed()
