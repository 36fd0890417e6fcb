#!/usr/bin/env python3
"""Runs the built relay for as long as it waits for a caller, or for memory.

    PROGRAM=tmp/relay PORT=7000 slow/patience.py
"""
import os
import select
import sys
import time

sys.dont_write_bytecode = True
sys.path.insert(0, os.path.join(os.path.dirname(__file__), "..", "test"))
from support.loads import ask_from_afar, half_full_relay, texts
from support.relay import Peer, at, call, call_tests, fresh_relay, hire, sign_in


def test_caller_that_reads_nothing_is_disconnected_after_a_minute():
    with half_full_relay():
        link, start, poll = ask_from_afar(100), time.monotonic(), select.poll()
        poll.register(link, select.POLLRDHUP)
        assert poll.poll(70_000)
        taken = time.monotonic() - start
        assert 60 <= taken <= 65, f"it took {taken:.1f} s"


def test_reply_that_never_fits_waits_30_seconds_either_way():
    with fresh_relay(STET_MEMORY="96M"):
        hire()
        callers, start = [Peer(), Peer()], time.monotonic()
        for caller in callers:
            caller.send({"calls": texts(1600, keep=True)})
        callers[0].stop_sending()
        for caller in callers:
            assert caller.receive()["answers"]["t"]["failed"]["kind"] == "overloaded"
            taken = time.monotonic() - start
            assert 30 <= taken <= 32, f"it took {taken:.1f} s"


def test_replies_that_hold_each_others_memory_are_not_all_given_up():
    with fresh_relay("--timeout=120s", STET_MEMORY="256M"):
        hire()
        worker, callers, requests = sign_in(["hold"], 8), [Peer() for _ in range(8)], []
        for caller in callers:
            caller.send({"calls": [*texts(1600, keep=True), call("h", "hold", at("t/1599"))]})
            requests.append(worker.receive())
        for request in requests:
            worker.send({"id": request["id"], "ok": 1})
        assert sum("items" in caller.receive()["answers"]["t"] for caller in callers) >= 6


call_tests(globals())
