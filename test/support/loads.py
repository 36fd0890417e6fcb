"""Batches that take much of the relay's time or memory, which several scripts send."""
import json
import socket
from contextlib import contextmanager

from support.relay import CALLER_PORT, Peer, at, call, fresh_relay, hire, sign_in

# This nearly fills a line with placeholders, and takes the relay about a second.
HEAVY = [
    call("a", "echo", 1),
    call("list", "range", 70),
    call("b", "size", [at("a")] * 70000, each="list/*", keep=True),
]
HEAVY_ANSWERS = {"b": {"items": [{"ok": 70000}] * 70}}


def texts(count, **more):
    """These calls' answers come to 10 KB for each of `count`."""
    return [call("l", "range", count), call("t", "text", 10000, each="l/*", **more)]


def expect_texts(reply, count):
    outcome = reply["answers"]["t"]
    assert outcome == {"items": [{"ok": "x" * 10000}] * count}, str(outcome)[:200]


def hold_memory(batches):
    """Starts batches that each keep 16 MB of answers. Returns a function that ends them."""
    worker, callers, requests = sign_in(["hold"], 64), [Peer() for _ in range(batches)], []
    for caller in callers:
        last = [call("z", "size", at("t/1599")), call("h", "hold", at("z"), keep=True)]
        caller.send({"calls": texts(1600) + last})
        requests.append(worker.receive())

    def release():
        for request, caller in zip(requests, callers):
            worker.send({"id": request["id"], "ok": 1})
            assert caller.receive() == {"answers": {"h": {"ok": 1}}}
        worker.leave()

    return release


@contextmanager
def half_full_relay():
    with fresh_relay("--timeout=120s", STET_MEMORY="256M"):
        hire()
        release = hold_memory(8)
        yield
        release()


def ask_from_afar(count):
    link = socket.socket()
    link.settimeout(60)
    link.setsockopt(socket.IPPROTO_TCP, socket.TCP_MAXSEG, 1400)
    link.connect(("127.0.0.1", CALLER_PORT))
    link.sendall(json.dumps({"calls": texts(count, keep=True)}).encode() + b"\n")
    return link
