#!/usr/bin/env python3
"""Runs the built relay with callers on slow links, while about half of its memory is in use."""
import json
import random
import socket
import sys
import time
from concurrent.futures import ThreadPoolExecutor

sys.dont_write_bytecode = True
from support.loads import ask_from_afar, expect_texts, half_full_relay
from support.relay import call_tests


def read_slowly(link, size, pause):
    """Reads `size` bytes after each pause."""
    line = bytearray()
    with link, link.makefile("rb", buffering=1024) as stream:
        while not line.endswith(b"\n"):
            time.sleep(pause)
            piece = stream.readline(size)
            assert piece, f"it was closed after {len(line)} bytes"
            line += piece
    return json.loads(line)


def test_slowest_link_gets_its_whole_reply():
    with half_full_relay():
        expect_texts(read_slowly(ask_from_afar(100), 3000, 0.1), 100)


def test_any_caller_that_keeps_reading_gets_its_whole_reply():
    def play(seed):
        rng = random.Random(seed)
        rate, pause = rng.choice([30000, 45000, 100000]), rng.choice([0.01, 0.1, 1, 4])
        count = rate * rng.randint(1, 12) // 10000
        link = ask_from_afar(count)
        if rng.choice([False, True]):
            link.shutdown(socket.SHUT_WR)
        expect_texts(read_slowly(link, int(rate * pause), pause), count)

    with half_full_relay(), ThreadPoolExecutor(16) as pool:
        list(pool.map(play, range(16)))


call_tests(globals())
