#!/usr/bin/env python3
"""Runs the built relay with workers that stop answering or reading, behind real socket buffers."""
import select
import sys
import time

sys.dont_write_bytecode = True
from support.relay import Peer, ask, call, run_tests, sign_in

TIMEOUT = 2


def expect_closed_in_time(worker, start):
    """The worker's batch began at `start`. This reads nothing, so a blocked write stays blocked."""
    poll = select.poll()
    poll.register(worker.socket, select.POLLRDHUP)
    assert poll.poll(10_000)
    assert 2 * TIMEOUT <= time.monotonic() - start <= 2 * TIMEOUT + 1


def test_stuck_worker_is_refused_partway_through_a_line():
    worker, start = sign_in(["silent"], 1), time.monotonic()
    assert ask(call("a", "silent", keep=True))["a"]["failed"]["kind"] == "timeout"
    assert worker.receive()["id"] == 1
    worker.socket.sendall(b'{"id":1,')
    expect_closed_in_time(worker, start)
    assert list(worker.receive()) == ["refused"] and worker.lines.read() == b""


def test_stuck_worker_that_does_not_read_is_closed():
    worker, start = sign_in(["deaf"], 1), time.monotonic()
    assert ask(call("a", "deaf", "x" * 1000000, keep=True))["a"]["failed"]["kind"] == "timeout"
    expect_closed_in_time(worker, start)


def test_nothing_waits_for_a_refusal_that_cannot_be_written():
    worker, caller = sign_in(["rude"], 1), Peer()
    caller.send({"calls": [call("a", "rude", "x" * 1000000, keep=True)]})
    worker.socket.recv(1)
    time.sleep(0.2)
    worker.socket.sendall(b"nonsense\n")
    assert caller.receive()["answers"]["a"]["failed"]["kind"] == "worker_lost"


def test_worker_that_does_not_read_is_passed_over():
    deaf = sign_in(["m"], 1024)
    callers = [Peer() for _ in range(15)]  # Their requests are more than the buffers can hold.
    for caller in callers:
        caller.send({"calls": [call("a", "m", "x" * 1000000)]})
    assert [caller.receive() for caller in callers] == [{"answers": {}}] * 15

    good, caller = sign_in(["m"], 1024), Peer()
    caller.send({"calls": [call(f"c{i}", "m", i) for i in range(1000)]})
    assert [good.receive()["args"] for _ in range(1000)] == list(range(1000))


run_tests(globals(), f"--timeout={TIMEOUT}s")
