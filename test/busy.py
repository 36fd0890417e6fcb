#!/usr/bin/env python3
"""Runs the built relay with time limits that run out while it's busy."""
import sys
import time
from concurrent.futures import ThreadPoolExecutor

sys.dont_write_bytecode = True
from run import METHODS, Peer, at, call, call_tests, fresh_relay, hire, sign_in

# This takes the relay about a second.
HEAVY = [
    call("a", "echo", 1),
    call("list", "range", 70),
    call("b", "size", [at("a")] * 70000, each="list/*", keep=True),
]

WIDE = [call("l", "r", 9000), call("e", "e", 1, each="l/*")]
TIMED = [call("s", "slow", 1, within=100, keep=True), call("n", "next", at("s", **{"else": 0}))]


def start_heavy_callers(count):
    hire(slots=16)
    hire({"r": METHODS["range"], "e": METHODS["echo"]})
    callers = [Peer() for _ in range(count)]
    with ThreadPoolExecutor(8) as pool:
        list(pool.map(lambda caller: caller.send({"calls": HEAVY}), callers))
    return callers


def expect_heavy_replies(callers):
    for caller in callers:
        assert caller.receive() == {"answers": {"b": {"items": [{"ok": 70000}] * 70}}}


def expect_timeout_in_time(calls, answer_after):
    """`slow` answers after that many seconds, or never."""
    slow, following, caller = sign_in(["slow"], 1), sign_in(["next"], 1), Peer()
    caller.send({"calls": calls})
    asked, start = slow.receive(), time.monotonic()
    with ThreadPoolExecutor(1) as pool:
        waiting = pool.submit(lambda: (following.receive(), time.monotonic() - start))
        if answer_after is not None:
            time.sleep(answer_after)
            slow.send({"id": asked["id"], "ok": 7})
        request, taken = waiting.result()

    following.send({"id": request["id"], "ok": None})
    outcome = caller.receive()["answers"]["s"]
    assert outcome.get("failed", {}).get("kind") == "timeout" and request["args"] == 0, outcome
    assert taken <= 0.3, f"the batch went on after {taken:.2f} s"


def test_time_limit_beside_heavy_callers():
    for count, delay, answer_after in [(4, 0.5, None), (4, 0.5, 1), (8, 1.5, 1)]:
        with fresh_relay():
            callers = start_heavy_callers(count)
            time.sleep(delay)
            expect_timeout_in_time(WIDE + TIMED, answer_after)
            expect_heavy_replies(callers)


call_tests(globals())
