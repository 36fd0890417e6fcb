#!/usr/bin/env python3
"""Runs the built relay with callers whose large replies come while memory is short."""
import socket
import sys
from concurrent.futures import ThreadPoolExecutor

sys.dont_write_bytecode = True
from run import Peer, call, call_tests, fresh_relay, hire


def texts(count, **more):
    """These calls' answers come to 10 KB for each of `count`."""
    return [call("l", "range", count), call("t", "text", 10000, each="l/*", **more)]


def expect_texts(reply, count):
    outcome = reply["answers"]["t"]
    assert outcome == {"items": [{"ok": "x" * 10000}] * count}, str(outcome)[:200]


def test_callers_that_shut_their_sending_side_wait_for_memory():
    def send(_):
        caller = Peer()
        caller.send({"calls": texts(1600, keep=True)})
        caller.socket.shutdown(socket.SHUT_WR)
        expect_texts(caller.receive(), 1600)

    for memory, callers in [("256M", 4), ("1G", 20)]:
        with fresh_relay(STET_MEMORY=memory), ThreadPoolExecutor(callers) as pool:
            hire()
            list(pool.map(send, range(callers)))


if __name__ == "__main__":
    call_tests(globals())
