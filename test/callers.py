#!/usr/bin/env python3
"""Runs the built relay with callers that fill it, stop sending, or reset their connections."""
import sys
import time

sys.dont_write_bytecode = True
from support.relay import Peer, ask, at, call, call_tests, fresh_relay, hire, sign_in


def served_caller():
    caller = Peer()
    caller.send({"calls": []})
    assert caller.receive() == {"answers": {}}
    return caller


def test_full_relay_refuses_a_caller_until_another_has_left():
    with fresh_relay(STET_MEMORY="128M"):
        callers, extra = [served_caller() for _ in range(32)], Peer()
        extra.send({"calls": []})
        assert extra.receive() == {"refused": "the relay is full"} and extra.lines.read() == b""

        for caller in callers:  # None has lost its place.
            caller.send({"calls": []})
            assert caller.receive() == {"answers": {}}
        callers[0].close()
        time.sleep(0.5)
        served_caller()


def test_caller_that_stops_sending_gets_its_reply():
    with fresh_relay():
        hire()
        caller = Peer()
        caller.send({"calls": [call("a", "echo", 1), call("b", "echo", at("a"), keep=True)]})
        caller.stop_sending()
        assert caller.receive() == {"answers": {"b": {"ok": 1}}}


def test_reset_drops_waiting_requests():
    with fresh_relay():
        hire()
        worker, gone, later = sign_in(["slow"], 1), Peer(), Peer()
        gone.send({"calls": [call("a", "slow", "first"), call("b", "slow", "dropped")]})
        assert worker.receive()["args"] == "first"
        gone.reset()

        ask(call("a", "echo"))  # By the end of this round trip, the relay has seen the reset.
        later.send({"calls": [call("a", "slow", "next")]})
        worker.send({"id": 1, "ok": None})
        assert worker.receive()["args"] == "next"


call_tests(globals())
