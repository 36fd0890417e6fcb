#!/usr/bin/env python3
"""Runs the built relay in so little memory that any large step that it hasn't allowed for shows."""
import random
import sys
import time
from concurrent.futures import ThreadPoolExecutor

sys.dont_write_bytecode = True
from support.loads import texts
from support.relay import MIB, Peer, ask, at, call, run_tests, sign_in

# 16 MB of answers, which is a third of the memory.
LIST, TEXTS = texts(1600)


def test_small_reply_to_a_large_batch():
    assert ask(LIST, TEXTS, call("size", "size", at("t/5"), keep=True)) == {"size": {"ok": 10000}}


def test_placeholder_for_a_list_that_is_too_large():
    answers = ask(LIST, TEXTS, call("size", "size", at("t"), keep=True))
    assert answers["size"]["failed"]["kind"] == "too_large"


def test_huge_answer_leaves_its_worker_connected():
    for size in [15 * MIB, 64 * MIB]:
        last = call("last", "echo", [size, at("t/1599")])
        answers = ask(LIST, TEXTS, last, call("huge", "text", at("last/0"), keep=True))
        assert answers["huge"]["failed"]["kind"] == "too_large"


def test_long_lines_when_memory_is_short():
    # Two batches take all of the memory that they may, and keep it until their worker leaves.
    worker, holders = sign_in(["hold"], 4), [Peer(), Peer()]
    for holder in holders:
        holder.send({"calls": [call("l", "hold", "count"), call("stay", "hold"), TEXTS]})
    for request in [worker.receive() for _ in range(4)]:
        if request["args"] == "count":
            worker.send({"id": request["id"], "ok": list(range(1600))})
            time.sleep(0.5)

    callers = [Peer() for _ in range(10)]
    for caller in callers:
        caller.socket.sendall(b'{"calls":[]}'.ljust(MIB))
    time.sleep(0.3)  # The relay reads all ten lines before any of them ends.
    for caller in callers:
        caller.socket.sendall(b"\n")
        assert caller.receive() == {"refused": "the relay is short of memory"}

    worker.leave()
    assert [holder.receive() for holder in holders] == [{"answers": {}}] * 2


def random_batch(rng, reuse):
    size = rng.choice([1000, 10000, 100000, 1000000])
    count = min(rng.choice([1, 4, 16]) * MIB // size, 3000)
    return [
        call("line", "size", "x" * rng.choice([0, size])),
        call("n", "range", count),
        call("texts", "text", size, each="n/*", reuse=reuse),
        call("one", "text", rng.choice([size, 4 * size]), keep=True),
        call("whole", "size", at("texts"), keep=True),
        call("sizes", "size", at("texts/*"), each="n/*", reuse=reuse),
    ]


def test_any_mix_of_large_batches_gets_replies():
    def play(seed):
        rng = random.Random(seed)
        for reuse in [False] * 25 + [True] * 25:
            caller = Peer()
            caller.send({"calls": random_batch(rng, reuse)})
            reply = caller.receive()
            if reply != {"refused": "the relay is short of memory"}:
                assert list(reply.get("answers", [])) == ["one", "whole"], reply

    with ThreadPoolExecutor(5) as pool:  # This much memory has room for 12 connections.
        list(pool.map(play, range(5)))
    assert ask(call("a", "echo", 1, keep=True)) == {"a": {"ok": 1}}


run_tests(globals(), STET_MEMORY="48M")
