#!/usr/bin/env python3
"""Runs the built relay with workers that answer and then leave, behind real socket buffers."""
import fcntl
import json
import socket
import struct
import sys
import termios
import time

sys.dont_write_bytecode = True
from run import Peer, at, call, call_tests, fresh_relay, hire, sign_in


def close(worker):
    """Waits until the relay's side has acknowledged every byte, and reads no more."""
    while struct.unpack("i", fcntl.ioctl(worker.socket, termios.TIOCOUTQ, bytes(4)))[0] > 0:
        time.sleep(0)
    worker.lines.close()
    worker.socket.close()


def shut_and_read_to_the_end(worker):
    worker.socket.shutdown(socket.SHUT_WR)
    worker.lines.read()
    close(worker)


def expect_answers_kept(leave, slots, items, letters):
    worker, caller = sign_in(["m"], slots), Peer()

    # This traffic makes the connection's buffers grow.
    caller.send({"calls": [call(f"c{i}", "m") for i in range(20)]})
    for _ in range(20):
        worker.send({"id": worker.receive()["id"], "ok": "x" * 250000})
    assert caller.receive() == {"answers": {}}

    fan = call("x", "m", at("l/*"), each="l/*", keep=True)
    caller.send({"calls": [call("l", "range", items), fan]})
    answers = [{"id": worker.receive()["id"], "ok": "x" * letters} for _ in range(slots)]
    worker.socket.sendall("".join(json.dumps(answer) + "\n" for answer in answers).encode())
    leave(worker)

    outcomes = caller.receive()["answers"]["x"]["items"]
    lost = sum(outcome != {"ok": "x" * letters} for outcome in outcomes[:slots])
    assert lost == 0, f"{lost} of {slots} answers were lost"
    assert len(outcomes) == items
    assert all(rest["failed"]["kind"] in ["worker_lost", "no_worker"] for rest in outcomes[slots:])


def test_worker_that_leaves_while_more_is_queued():
    for leave in [close, shut_and_read_to_the_end] * 5:
        for sizes in [(1024, 3000, 500), (16, 100, 200000)]:
            with fresh_relay():
                hire()
                expect_answers_kept(leave, *sizes)


call_tests(globals())
