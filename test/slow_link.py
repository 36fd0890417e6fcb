#!/usr/bin/env python3
"""Runs the built relay with callers on slow links, while about half of its memory is in use."""
import json
import random
import socket
import sys
import time
from concurrent.futures import ThreadPoolExecutor
from contextlib import contextmanager

sys.dont_write_bytecode = True
from replies import expect_texts, hold_memory, texts
from run import CALLER_PORT, call_tests, fresh_relay, hire


@contextmanager
def half_full_relay():
    with fresh_relay("--timeout=120s", STET_MEMORY="256M"):
        hire()
        release = hold_memory(8)
        yield
        release()


def ask_from_afar(count):
    link = socket.socket()
    link.settimeout(60)
    link.setsockopt(socket.IPPROTO_TCP, socket.TCP_MAXSEG, 1400)
    link.connect(("127.0.0.1", CALLER_PORT))
    link.sendall(json.dumps({"calls": texts(count, keep=True)}).encode() + b"\n")
    return link


def read_slowly(link, size, pause):
    """Reads `size` bytes after each pause."""
    line = bytearray()
    with link, link.makefile("rb", buffering=1024) as stream:
        while not line.endswith(b"\n"):
            time.sleep(pause)
            piece = stream.readline(size)
            assert piece, f"it was closed after {len(line)} bytes"
            line += piece
    return json.loads(line)


def test_slowest_link_gets_its_whole_reply():
    with half_full_relay():
        expect_texts(read_slowly(ask_from_afar(100), 3000, 0.1), 100)


def test_any_caller_that_keeps_reading_gets_its_whole_reply():
    def play(seed):
        rng = random.Random(seed)
        rate, pause = rng.choice([30000, 45000, 100000]), rng.choice([0.01, 0.1, 1, 4])
        count = rate * rng.randint(1, 12) // 10000
        link = ask_from_afar(count)
        if rng.choice([False, True]):
            link.shutdown(socket.SHUT_WR)
        expect_texts(read_slowly(link, int(rate * pause), pause), count)

    with half_full_relay(), ThreadPoolExecutor(16) as pool:
        list(pool.map(play, range(16)))


if __name__ == "__main__":
    call_tests(globals())
