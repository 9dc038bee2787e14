#!/usr/bin/env python3
"""Tries the built server under a memory limit, which a scene doesn't have."""
import json
import os
import socket
import sys

sys.dont_write_bytecode = True
from harness import PORT, ask, connect, server

START, STOP = {"revision": 1, "running": True}, {"revision": 2, "running": False}


def limited(data, limit):
    return server(data, env={**os.environ, "STET_MEMORY": limit})


def connect_as(number):
    """Returns a tool at an address of its own, since the system would reuse its ports."""
    tool = connect()
    tool.socket = socket.socket(socket.AF_INET, socket.SOCK_DGRAM)
    tool.socket.bind((f"127.1.{number // 250 % 250}.{number % 250 + 1}", 0))
    tool.socket.connect(("127.0.0.1", PORT))
    return tool


def code_for(tool, values):
    return tool.exchange(tool.datagram("settings", json.dumps({"revision": 2, "values": values})))[0]


def a_stop_gets_in_after_many_refusals():
    with limited("refusals", "48M"):
        tool = connect()
        assert ask(tool, START)[0] == "2.04"
        for speed in range(5_000, 125_000):
            assert code_for(tool, {"belt_speed": speed}) == "4.22"
        assert ask(tool, STOP) == ("2.04", {"revision": 3})


def a_stop_gets_in_after_many_long_errors():
    with limited("errors", "96M"):
        tool = connect()
        assert ask(tool, START)[0] == "2.04"
        for number in range(40_000):
            assert code_for(tool, {f"{number:01100}": 1}) == "4.00"
        assert ask(tool, STOP) == ("2.04", {"revision": 3})


def a_stop_gets_in_after_many_readers():
    with limited("readers", "32M"):
        assert ask(connect(), START)[0] == "2.04"
        for number in range(20_000):
            assert connect_as(number).request("constraints")[0] == "2.05"
        assert ask(connect(), STOP) == ("2.04", {"revision": 3})


a_stop_gets_in_after_many_refusals()
a_stop_gets_in_after_many_long_errors()
a_stop_gets_in_after_many_readers()
