#!/usr/bin/env python3
"""Runs the built relay with callers whose large replies come while memory is short."""
import random
import select
import sys
from concurrent.futures import ThreadPoolExecutor

sys.dont_write_bytecode = True
from support.loads import expect_texts, hold_memory, texts
from support.relay import Peer, call, call_tests, fresh_relay, hire


def test_callers_that_shut_their_sending_side_wait_for_memory():
    def send(_):
        caller = Peer()
        caller.send({"calls": texts(1600, keep=True)})
        caller.stop_sending()
        expect_texts(caller.receive(), 1600)

    for memory, callers in [("256M", 4), ("1G", 20)]:
        with fresh_relay(STET_MEMORY=memory), ThreadPoolExecutor(callers) as pool:
            hire()
            list(pool.map(send, range(callers)))


def test_reply_waits_for_memory_whatever_its_caller_does_with_its_sending_side():
    rng = random.Random(0)
    with fresh_relay(STET_MEMORY="256M"):
        hire()
        for shuts in ["never", "at once", "while it waits"]:
            for has_next_batch in [False, True]:
                release, caller, count = hold_memory(7), Peer(), rng.randint(1500, 1600)
                caller.send({"calls": texts(count, keep=True)})
                if has_next_batch:
                    caller.send({"calls": [call("a", "size", "x" * rng.choice([1, 100000]))]})
                for moment in ["at once", "while it waits"]:
                    if shuts == moment:
                        caller.stop_sending()
                    is_readable = select.select([caller.socket], [], [], 0.4)[0]
                    assert not is_readable, f"it shuts {shuts}, and its reply didn't wait"

                release()
                expect_texts(caller.receive(), count)
                assert not has_next_batch or caller.receive() == {"answers": {}}


call_tests(globals())
