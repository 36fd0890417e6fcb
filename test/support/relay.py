"""Starts the built relay for a script's tests, and plays its callers and workers."""
import json
import os
import socket
import struct
import subprocess
import sys
import tempfile
import threading
import time
from contextlib import contextmanager

CALLER_PORT = int(os.environ["PORT"])
WORKER_PORT = CALLER_PORT + 1
TOKEN = os.urandom(16).hex()
MIB = 1 << 20


class Peer:
    def __init__(self, port=CALLER_PORT):
        self.socket = socket.create_connection(("127.0.0.1", port), timeout=60)
        self.socket.setsockopt(socket.IPPROTO_TCP, socket.TCP_NODELAY, 1)
        self.lines = self.socket.makefile("rb")

    def send(self, message):
        self.socket.sendall(json.dumps(message, separators=(",", ":")).encode() + b"\n")

    def receive(self):
        return json.loads(self.lines.readline())

    def stop_sending(self):
        self.socket.shutdown(socket.SHUT_WR)

    def close(self):
        self.lines.close()
        self.socket.close()

    def reset(self):
        self.socket.setsockopt(socket.SOL_SOCKET, socket.SO_LINGER, struct.pack("ii", 1, 0))
        self.close()

    def leave(self):
        """Leaves as README.md tells a worker to, and returns all that it hadn't read."""
        self.stop_sending()
        try:
            return self.lines.read()
        finally:
            self.close()


def sign_in(methods, slots):
    worker = Peer(WORKER_PORT)
    worker.send({"token": TOKEN, "serve": methods, "slots": slots})
    assert worker.receive() == {"ready": True}
    return worker


METHODS = {
    "echo": lambda args: {"ok": args},
    "range": lambda count: {"ok": list(range(count))},
    "zeros": lambda count: {"ok": [0] * count},
    "text": lambda size: {"ok": "x" * size},
    "size": lambda value: {"ok": len(value)},
    "fail": lambda size: {"error": "e" * size},
}


def work(worker, methods):
    """The simplest kind of worker, which doesn't read while it writes."""
    for line in worker.lines:
        request = json.loads(line)
        worker.send({"id": request["id"], **methods[request["method"]](request["args"])})


def hire(methods=METHODS, slots=64):
    worker = sign_in(list(methods), slots)
    worker.socket.settimeout(None)
    threading.Thread(target=work, args=[worker, methods], daemon=True).start()


def call(name, method, args=None, **more):
    return {"name": name, "method": method, "args": args, **more}


def at(path, **cover):
    return {"$from": path, **cover}


def ask(*calls):
    caller = Peer()
    caller.send({"calls": calls})
    return caller.receive()["answers"]


@contextmanager
def fresh_relay(*flags, **settings):
    log = tempfile.TemporaryFile("w+")
    relay = subprocess.Popen(
        [
            os.environ["PROGRAM"],
            f"--callers=127.0.0.1:{CALLER_PORT}",
            f"--workers=127.0.0.1:{WORKER_PORT}",
            *flags,
        ],
        env={**os.environ, "WORKER_TOKENS": f"tests:{TOKEN}", **settings},
        stdout=subprocess.PIPE,
        stderr=log,
    )
    try:
        for _ in range(2):
            assert relay.stdout.readline().startswith(b"listening")
        yield relay
        relay.terminate()
        assert relay.wait(10) == 0
    finally:
        relay.kill()
        log.seek(0)
        logged = log.read()
        sys.stderr.write(logged)
        assert "task stopped" not in logged, "the runtime ended a connection"


def call_tests(names):
    for name, test in list(names.items()):  # A warning adds a name to its module.
        if name.startswith("test_"):
            start = time.monotonic()
            test()
            print(f"{name}: {time.monotonic() - start:.2f} s", flush=True)


def run_tests(names, *flags, **settings):
    """Starts a relay with two workers, and calls each of `names` that's a test."""
    with fresh_relay(*flags, **settings):
        for _ in range(2):
            hire(slots=1024)
        call_tests(names)
