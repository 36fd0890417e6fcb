#!/usr/bin/env python3
"""Runs the built relay with callers whose large replies come while memory is short."""
import random
import select
import socket
import sys
from concurrent.futures import ThreadPoolExecutor

sys.dont_write_bytecode = True
from run import Peer, at, call, call_tests, fresh_relay, hire, sign_in


def texts(count, **more):
    """These calls' answers come to 10 KB for each of `count`."""
    return [call("l", "range", count), call("t", "text", 10000, each="l/*", **more)]


def expect_texts(reply, count):
    outcome = reply["answers"]["t"]
    assert outcome == {"items": [{"ok": "x" * 10000}] * count}, str(outcome)[:200]


def hold_memory(batches):
    """Starts batches that each keep 16 MB of answers. Returns a function that ends them."""
    worker, callers, requests = sign_in(["hold"], 64), [Peer() for _ in range(batches)], []
    for caller in callers:
        last = [call("z", "size", at("t/1599")), call("h", "hold", at("z"), keep=True)]
        caller.send({"calls": texts(1600) + last})
        requests.append(worker.receive())

    def release():
        for request, caller in zip(requests, callers):
            worker.send({"id": request["id"], "ok": 1})
            assert caller.receive() == {"answers": {"h": {"ok": 1}}}
        worker.socket.shutdown(socket.SHUT_WR)
        worker.lines.read()

    return release


def test_callers_that_shut_their_sending_side_wait_for_memory():
    def send(_):
        caller = Peer()
        caller.send({"calls": texts(1600, keep=True)})
        caller.socket.shutdown(socket.SHUT_WR)
        expect_texts(caller.receive(), 1600)

    for memory, callers in [("256M", 4), ("1G", 20)]:
        with fresh_relay(STET_MEMORY=memory), ThreadPoolExecutor(callers) as pool:
            hire()
            list(pool.map(send, range(callers)))


def test_reply_waits_for_memory_whatever_its_caller_does_with_its_sending_side():
    rng = random.Random(0)
    with fresh_relay(STET_MEMORY="256M"):
        hire()
        for shuts in ["never", "at once", "while it waits"]:
            for has_next_batch in [False, True]:
                release, caller, count = hold_memory(7), Peer(), rng.randint(1500, 1600)
                caller.send({"calls": texts(count, keep=True)})
                if has_next_batch:
                    caller.send({"calls": [call("a", "size", "x" * rng.choice([1, 100000]))]})
                for moment in ["at once", "while it waits"]:
                    if shuts == moment:
                        caller.socket.shutdown(socket.SHUT_WR)
                    is_readable = select.select([caller.socket], [], [], 0.4)[0]
                    assert not is_readable, f"it shuts {shuts}, and its reply didn't wait"

                release()
                expect_texts(caller.receive(), count)
                assert not has_next_batch or caller.receive() == {"answers": {}}


if __name__ == "__main__":
    call_tests(globals())
