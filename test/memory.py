#!/usr/bin/env python3
"""Tries the built server under a memory limit, which a scene doesn't have."""
import json
import os
import random
import sys

sys.dont_write_bytecode = True
from harness import ask, connect, datagram, plan, server
from client import read_response

START, STOP = {"revision": 1, "running": True}, {"revision": 2, "running": False}


def limited(data, limit):
    return server(data, env={**os.environ, "STET_MEMORY": limit})


def connect_as(number):
    """Returns a tool at an address of its own, since the system would reuse its ports."""
    return connect((f"127.1.{number // 250 % 250}.{number % 250 + 1}", 0))


def code_for(tool, values):
    return tool.exchange(tool.datagram("settings", json.dumps({"revision": 2, "values": values})))[0]


def a_stop_gets_in_after_many_refusals():
    with limited("refusals", "48M"):
        tool = connect()
        assert ask(tool, START)[0] == "2.04"
        for speed in range(5_000, 125_000):
            assert code_for(tool, {"belt_speed": speed}) == "4.22"
        assert ask(tool, STOP) == ("2.04", {"revision": 3})


def a_stop_gets_in_after_many_long_errors():
    with limited("errors", "96M"):
        tool = connect()
        assert ask(tool, START)[0] == "2.04"
        for number in range(40_000):
            assert code_for(tool, {f"{number:01100}": 1}) == "4.00"
        assert ask(tool, STOP) == ("2.04", {"revision": 3})


def a_stop_gets_in_after_many_readers():
    with limited("readers", "32M"):
        assert ask(connect(), START)[0] == "2.04"
        for number in range(20_000):
            assert connect_as(number).request("constraints")[0] == "2.05"
        assert ask(connect(), STOP) == ("2.04", {"revision": 3})


def post_stops(tool, revision, count):
    """Posts 50 at a time, each with the latest revision that has been confirmed."""
    tool.socket.settimeout(30)
    for _ in range(count // 50):
        stop = json.dumps({"revision": revision, "running": False})
        for _ in range(50):
            tool.socket.send(tool.datagram("settings", stop))
        for _ in range(50):
            code, _, body = read_response(tool.socket.recv(2048))
            assert code == "2.04"
            revision = max(revision, json.loads(body)["revision"])
    return revision


def a_stop_gets_in_after_many_stops():
    with limited("stops", "32M"):
        tool = connect()
        for first, last in ((1, 200_004), (200_004, 400_007)):
            revision = post_stops(tool, first, 200_000)
            assert ask(tool, {"revision": revision, "running": True})[0] == "2.04"
            assert ask(tool, {"revision": revision + 1, "values": {"belt_speed": 550}})[0] == "2.04"
            assert ask(tool, {"revision": revision + 2, "running": False}) == ("2.04", {"revision": last})


# Each kind of request, as its path, its body for a revision and a size, and the code that it gets.
TRAFFIC = [
    ("settings", lambda revision, size: None, "2.05"),
    ("constraints", lambda revision, size: None, "2.05"),
    (".well-known/core", lambda revision, size: None, "2.05"),
    ("nothing", lambda revision, size: {}, "4.04"),
    ("settings", lambda revision, size: {"revision": revision}, "2.04"),
    ("settings", lambda revision, size: {"revision": revision, "running": False}, "2.04"),
    ("settings", lambda revision, size: {"revision": 0}, "4.09"),
    ("settings", lambda revision, size: {"revision": revision, "values": {"clearance": 1}}, "4.22"),
    ("settings", lambda revision, size: {"revision": revision, "values": {"x" * size: 1}}, "4.00"),
    ("plan", lambda revision, size: {"revision": revision, "values": {"clearance": 300}}, "2.05"),
    ("plan", lambda revision, size: {"revision": revision, "values": {"x" * size: 1}}, "4.00"),
]


def check_that_all_is_served():
    tool = connect()
    revision = ask(tool)[1]["revision"]
    assert tool.request("constraints")[0] == "2.05"
    assert plan(tool, {"revision": revision, "values": {"clearance": 300}})[0] == "2.05"
    for change in ({"running": True}, {"values": {"belt_speed": 550}}, {"running": False}):
        assert ask(tool, {"revision": revision, **change}) == ("2.04", {"revision": revision + 1})
        revision += 1


def no_mix_of_traffic_keeps_a_request_from_being_served(limit, seed):
    """Floods one server with every kind of request in turn, with drawn sizes and senders."""
    rng, senders = random.Random(seed), 0
    with limited(f"mixed{limit}", limit):
        for path, body_for, expected in rng.sample(TRAFFIC * 2, 2 * len(TRAFFIC)):
            tool, largest = connect(), rng.choice([10, 500, 1_100, 9_000, 65_000])
            has_many_senders = rng.random() < 0.7
            block_size = rng.choice([None, 16, 128])
            revision = ask(tool)[1]["revision"]
            for _ in range(min(6_000, 60_000_000 // largest)):
                if has_many_senders:
                    senders += 1
                    tool = connect_as(senders)
                body = body_for(revision, rng.randint(largest // 2, largest))
                text = None if body is None else json.dumps(body)
                assert tool.exchange(datagram(tool, path, text, block_size))[0] == expected
                revision += expected == "2.04"
            check_that_all_is_served()


a_stop_gets_in_after_many_refusals()
a_stop_gets_in_after_many_long_errors()
a_stop_gets_in_after_many_readers()
a_stop_gets_in_after_many_stops()
no_mix_of_traffic_keeps_a_request_from_being_served("32M", seed=1)
