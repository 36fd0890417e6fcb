#!/usr/bin/env python3
"""Runs the built relay in so little memory that any large step that it hasn't allowed for shows."""
import sys

sys.dont_write_bytecode = True
from run import MIB, ask, at, call, run_tests

# 16 MB of answers, which is a third of the memory.
TEXTS = [call("n", "range", 1600), call("texts", "text", 10000, each="n/*")]


def test_small_reply_to_a_large_batch():
    assert ask(*TEXTS, call("size", "size", at("texts/5"), keep=True)) == {"size": {"ok": 10000}}


def test_placeholder_for_a_list_that_is_too_large():
    answers = ask(*TEXTS, call("size", "size", at("texts"), keep=True))
    assert answers["size"]["failed"]["kind"] == "too_large"


def test_huge_answer_leaves_its_worker_connected():
    for size in [15 * MIB, 64 * MIB]:
        last = call("last", "echo", [size, at("texts/1599")])
        answers = ask(*TEXTS, last, call("huge", "text", at("last/0"), keep=True))
        assert answers["huge"]["failed"]["kind"] == "too_large"


run_tests(globals(), STET_MEMORY="48M")
