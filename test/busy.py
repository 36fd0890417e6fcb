#!/usr/bin/env python3
"""Runs the built relay with time limits that run out while it's busy."""
import random
import signal
import socket
import struct
import sys
import time
from concurrent.futures import ThreadPoolExecutor

sys.dont_write_bytecode = True
from support.loads import HEAVY, HEAVY_ANSWERS
from support.relay import METHODS, Peer, ask, at, call, call_tests, fresh_relay, hire, sign_in

SO_TIMESTAMP = 29  # This is Linux's, which Python doesn't name.

WIDE = [call("l", "r", 9000), call("e", "e", 1, each="l/*")]
TIMED = [call("s", "slow", 1, within=100, keep=True), call("n", "next", at("s", **{"else": 0}))]


def start_heavy_callers(count):
    hire(slots=16)
    hire({"r": METHODS["range"], "e": METHODS["echo"]})
    callers = [Peer() for _ in range(count)]
    with ThreadPoolExecutor(8) as pool:
        list(pool.map(lambda caller: caller.send({"calls": HEAVY}), callers))
    return callers


def expect_heavy_replies(callers):
    for caller in callers:
        assert caller.receive() == {"answers": HEAVY_ANSWERS}


def receive_with_time(worker):
    """Returns a request, and when it arrived. The kernel's time is used if there is one, since this
    script's other threads can keep this one waiting for 100 ms while they encode large answers."""
    _, stamps, _, _ = worker.socket.recvmsg(1, 64, socket.MSG_PEEK)
    if not stamps:
        return worker.receive(), time.time()
    seconds, micros = struct.unpack("ll", stamps[0][2])
    return worker.receive(), seconds + micros / 1e6


def expect_timeout_in_time(calls, answer_after):
    """`slow` answers after that many seconds, or never."""
    slow, following, caller = sign_in(["slow"], 1), sign_in(["next"], 1), Peer()
    for worker in [slow, following]:
        worker.socket.setsockopt(socket.SOL_SOCKET, SO_TIMESTAMP, 1)
    caller.send({"calls": calls})
    asked, start = receive_with_time(slow)
    with ThreadPoolExecutor(1) as pool:
        waiting = pool.submit(receive_with_time, following)
        if answer_after is not None:
            time.sleep(answer_after)
            slow.send({"id": asked["id"], "ok": 7})
        request, end = waiting.result()

    following.send({"id": request["id"], "ok": None})
    outcome = caller.receive()["answers"]["s"]
    assert outcome.get("failed", {}).get("kind") == "timeout" and request["args"] == 0, outcome
    assert end - start <= 0.3, f"the batch went on after {end - start:.2f} s"


def test_time_limit_beside_heavy_callers():
    for count, delay, answer_after in [(4, 0.5, None), (4, 0.5, 1), (8, 1.5, 1)]:
        with fresh_relay():
            callers = start_heavy_callers(count)
            time.sleep(delay)
            expect_timeout_in_time(WIDE + TIMED, answer_after)
            expect_heavy_replies(callers)


def test_time_limit_whatever_else_its_batch_is_doing():
    own_heavy = [call("r", "r", 50), call("heavy", "size", [at("r/0")] * 45000, each="r/*")]
    answers = [call("r", "r", 15), call("zeros", "zeros", 500000, each="r/*")]
    equal = [WIDE[0], {**WIDE[1], "reuse": True}]
    limits = [WIDE[0], {**WIDE[1], "within": 60000}]

    # `next` waits for the limit through a spoiled request.
    indirect = [
        {**TIMED[0], "reuse": True},
        call("spoiled", "e", at("s")),
        call("n", "next", at("spoiled", **{"else": 0})),
    ]
    for work in [own_heavy, answers, equal, limits]:
        for count, timed in [(0, indirect), (3, TIMED)]:
            with fresh_relay():
                callers = start_heavy_callers(count)
                time.sleep(0.1 * count)
                expect_timeout_in_time(timed + work, 0.35)
                expect_heavy_replies(callers)


def test_relay_that_is_held_up_takes_just_the_answers_that_came_in_time():
    """It stops from 0.5 s until the limits have run out, or until the batches have ended too."""
    rng = random.Random(0)
    for stop_for in [1, 2]:
        with fresh_relay("--timeout=2s") as relay:
            worker, callers = sign_in(["m"], 1024), [Peer() for _ in range(20)]
            batches = [[random_call(rng, f"c{i}") for i in range(8)] for _ in callers]
            for caller, calls in zip(callers, batches):
                caller.send({"calls": calls})
            count = sum(len({(c["args"], c["reuse"] or c["name"]) for c in b}) for b in batches)
            requests = [worker.receive() for _ in range(count)]

            for word in ["early", "late"]:
                for request in requests:
                    if request["args"] == word:
                        worker.send({"id": request["id"], "ok": word})
                if word == "early":
                    time.sleep(0.5)
                    relay.send_signal(signal.SIGSTOP)
                    time.sleep(stop_for)
            relay.send_signal(signal.SIGCONT)

            for caller, calls in zip(callers, batches):
                for made, outcome in zip(calls, caller.receive()["answers"].values()):
                    if made["args"] == "early":
                        assert outcome == {"ok": "early"}
                    else:
                        assert outcome.get("failed", {}).get("kind") == "timeout", (made, outcome)


def random_call(rng, name):
    word, reuse = rng.choice(["early", "late"]), rng.choice([False, True])
    return call(name, "m", word, within=rng.randint(700, 1250), reuse=reuse, keep=True)


def test_answer_in_time_from_a_busy_worker():
    with fresh_relay():
        callers = start_heavy_callers(4)
        time.sleep(0.5)
        hire({"new": METHODS["zeros"]})
        lists = [call(f"c{i}", "new", 20000, within=1000, keep=True) for i in range(50)]
        assert list(ask(*lists).values()) == [{"ok": [0] * 20000}] * 50
        expect_heavy_replies(callers)


def test_heavy_batches_finish_in_turn():
    """If they all advanced together, a flood of them would all time out."""
    with fresh_relay():
        start, callers = time.monotonic(), start_heavy_callers(12)

        def finish(caller):
            expect_heavy_replies([caller])
            return time.monotonic() - start

        with ThreadPoolExecutor(12) as pool:
            times = list(pool.map(finish, callers))
        assert min(times) < max(times) / 2, times


call_tests(globals())
