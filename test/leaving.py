#!/usr/bin/env python3
"""Runs the built relay with workers that answer and then leave, behind real socket buffers."""
import fcntl
import json
import random
import struct
import sys
import termios
import time
from contextlib import suppress

sys.dont_write_bytecode = True
from support.relay import Peer, at, call, call_tests, fresh_relay, hire, sign_in


def wait_until_acknowledged(worker):
    while struct.unpack("i", fcntl.ioctl(worker.socket, termios.TIOCOUTQ, bytes(4)))[0] > 0:
        time.sleep(0)


def close(worker):
    wait_until_acknowledged(worker)
    worker.close()


def reset(worker):
    wait_until_acknowledged(worker)
    worker.reset()


def leave_properly(worker):
    with suppress(ConnectionResetError):  # The relay may be partway through a write.
        worker.leave()


def answer(worker, requests, letters):
    answers = [{"id": request["id"], "ok": "x" * letters} for request in requests]
    worker.socket.sendall("".join(json.dumps(each) + "\n" for each in answers).encode())


def expect_answers_kept(leave, slots, items, letters):
    worker, caller = sign_in(["m"], slots), Peer()

    # This traffic makes the connection's buffers grow.
    caller.send({"calls": [call(f"c{i}", "m") for i in range(20)]})
    for _ in range(20):
        worker.send({"id": worker.receive()["id"], "ok": "x" * 250000})
    assert caller.receive() == {"answers": {}}

    fan = call("x", "m", at("l/*"), each="l/*", keep=True)
    caller.send({"calls": [call("l", "range", items), fan]})
    answer(worker, [worker.receive() for _ in range(slots)], letters)
    leave(worker)

    outcomes = caller.receive()["answers"]["x"]["items"]
    lost = sum(outcome != {"ok": "x" * letters} for outcome in outcomes[:slots])
    assert lost == 0, f"{lost} of {slots} answers were lost"
    assert len(outcomes) == items
    assert all(rest["failed"]["kind"] in ["worker_lost", "no_worker"] for rest in outcomes[slots:])


def test_worker_that_leaves_while_more_is_queued():
    for leave in [close, leave_properly] * 5:
        for sizes in [(1024, 3000, 500), (16, 100, 200000)]:
            with fresh_relay():
                hire()
                expect_answers_kept(leave, *sizes)


def play(seed):
    """The worker reads some of its requests, answers some of those, and leaves."""
    rng = random.Random(seed)
    slots = rng.choice([1, 16, 200, 1024])
    items = slots * rng.choice([1, 3])
    padding = "p" * rng.choice([0, min(500000, 8000000 // items)])  # It blocks the relay's writes.
    worker, caller = sign_in([f"m{seed}"], slots), Peer()
    fan = call("x", f"m{seed}", [at("l/*"), padding], each="l/*", keep=True)
    caller.send({"calls": [call("l", "range", items), fan]})

    requests = [worker.receive() for _ in range(rng.choice([slots, rng.randint(1, slots)]))]
    requests = rng.sample(requests, rng.choice([len(requests), rng.randint(0, len(requests))]))
    letters = rng.choice([1, 500, min(500000, 3000000 // slots)])
    answer(worker, requests, letters)
    worker.socket.sendall(rng.choice([b"", b'{"id":']))
    rng.choice([close, reset, leave_properly])(worker)

    answered = {request["args"][0] for request in requests}
    outcomes = caller.receive()["answers"]["x"]["items"]
    assert len(outcomes) == items
    for index, outcome in enumerate(outcomes):
        if index in answered:
            assert outcome == {"ok": "x" * letters}, f"seed {seed}: {outcome}"
        else:
            assert outcome["failed"]["kind"] in ["worker_lost", "no_worker"]


def test_however_a_worker_leaves_just_what_it_answered_is_ok():
    with fresh_relay():
        hire()
        for seed in range(150):
            play(seed)


call_tests(globals())
