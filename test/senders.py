#!/usr/bin/env python3
"""Checks that requests aren't mixed up, from many tools, from two machines or when damaged."""
import json
import random
import sys
from concurrent.futures import ThreadPoolExecutor

sys.dont_write_bytecode = True
from harness import ask, connect, post_for_block, server
from client import BLOCK2


def connect_two_on_one_port():
    """Returns two tools that differ only in their addresses, as if on two machines."""
    first = connect()
    return first, connect(("127.0.0.2", first.socket.getsockname()[1]))


def no_update_is_lost_among_many_tools():
    def add_ten_steps(_):
        tool, added = connect(), 0
        while added < 10:
            _, seen = ask(tool)
            values = {"clearance": seen["values"]["clearance"] + 5}
            change = tool.datagram("settings", json.dumps({**seen, "values": values}))
            tool.socket.send(change)  # Every change arrives twice.
            code, _, _ = tool.exchange(change)
            assert code in ("2.04", "4.09")
            added += code == "2.04"

    with server("crowded"), ThreadPoolExecutor(16) as pool:
        list(pool.map(add_ten_steps, range(16)))
        _, stored = ask(connect())
        assert stored["revision"] == 161 and stored["values"]["clearance"] == 1000


def a_change_is_not_confirmed_by_a_block_of_another():
    with server("blocks"):
        tool = connect()
        for revision in range(1, 999):
            assert ask(tool, {"revision": revision})[0] == "2.04"

        # {"revision":1000} takes two blocks.
        assert post_for_block(tool, 0, '{"revision":999,"running":true}')[0] == "2.04"
        assert post_for_block(tool, 1, '{"revision":999,"running":true}')[0] == "2.04"
        assert post_for_block(tool, 1, '{"revision":1000,"running":false}')[0] == "4.08"
        assert ask(tool)[1]["running"]


def a_change_from_another_machine_is_no_duplicate():
    with server("twins"):
        first, second = connect_two_on_one_port()
        change = first.datagram("settings", '{"revision":1,"values":{"clearance":300}}')
        code, _, body = first.exchange(change)
        assert (code, body) == ("2.04", b'{"revision":2}')
        assert second.exchange(change)[0] == "4.09"


def a_refusal_is_not_mixed_with_that_of_another_machine():
    with server("twin_blocks"):
        first, second = connect_two_on_one_port()
        _, options, whole = post_for_block(first, 0, '{"revision":1,"values":{"belt_speed":600}}')
        assert post_for_block(second, 0, '{"revision":1,"values":{"clearance":203}}')[0] == "4.22"
        while options[BLOCK2] & 8:
            code, options, payload = post_for_block(first, len(whole) // 16)
            assert code == "4.22"
            whole += payload

        assert json.loads(whole)["broken"] == ["infeed_keeps_pace"]
        assert ask(first, {"revision": 1, "values": {"belt_speed": 600}})[1] == json.loads(whole)


def damaged_requests_do_no_harm():
    rng, tool, vandal = random.Random(1), connect(), connect()
    with server("damaged"):
        _, before = ask(tool)
        for _ in range(200):
            for _ in range(25):
                datagram = bytearray(vandal.datagram("settings", '{"revision":-77,"running":true}'))
                for _ in range(rng.randint(1, 2)):
                    datagram[rng.randrange(len(datagram))] = rng.randrange(256)
                vandal.socket.send(datagram[:rng.randint(0, 2 * len(datagram))])
            assert ask(tool) == ("2.05", before)

        assert tool.request("settings", "[" * 65_000)[0] == "4.00"
        code, body = tool.request("settings", json.dumps({"revision": 1, "values": {"x" * 65_000: 1}}))
        assert code == "4.00" and body.startswith("there's no setting named")


no_update_is_lost_among_many_tools()
a_change_is_not_confirmed_by_a_block_of_another()
a_change_from_another_machine_is_no_duplicate()
a_refusal_is_not_mixed_with_that_of_another_machine()
damaged_requests_do_no_harm()
