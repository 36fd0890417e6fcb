#!/usr/bin/env python3
"""Asks the built relay for more than fits in its memory. Every caller still has to get a line."""
import sys
from concurrent.futures import ThreadPoolExecutor

sys.dont_write_bytecode = True
from support.relay import MIB, Peer, ask, at, call, run_tests, sign_in


def at_once(callers, *calls):
    def send(_):
        caller = Peer()
        caller.send({"calls": calls})
        return caller.receive()

    with ThreadPoolExecutor(callers) as pool:
        return list(pool.map(send, range(callers)))


def count_overloaded(outcomes, expected):
    """Each outcome has to be the expected one, unless its cause is a shortage of memory."""
    others = [outcome for outcome in outcomes if outcome != expected]
    for outcome in others:
        assert (outcome.get("failed") or outcome["spoiled"])["kind"] == "overloaded"
    return len(others)


def items_of(replies, name):
    outcomes = [reply["answers"][name] for reply in replies]
    return [item for outcome in outcomes for item in outcome.get("items", [outcome])]


def test_answers_that_grow_when_parsed():
    lists = call("lists", "zeros", MIB // 2 - 10, each="n/*")
    firsts = call("firsts", "echo", at("lists/*/0"), each="n/*", keep=True)
    items = items_of(at_once(4, call("n", "range", 16), lists, firsts), "firsts")
    assert 0 < count_overloaded(items, {"ok": 0}) < len(items) == 64


def test_large_arguments():
    sizes = call("sizes", "size", at("text"), each="n/*", keep=True)
    replies = at_once(60, call("text", "text", 1000000), call("n", "range", 15), sizes)
    items = items_of(replies, "sizes")
    assert count_overloaded(items, {"ok": 1000000}) < len(items)


def test_large_replies():
    texts = call("texts", "text", 1000000, each="n/*", keep=True)
    items = items_of(at_once(30, call("n", "range", 16), texts), "texts")
    assert count_overloaded(items, {"ok": "x" * 1000000}) < len(items)


def test_equal_requests_that_each_parse_their_answer():
    lists = call("lists", "zeros", MIB // 2 - 10, each="n/*", reuse=True)
    firsts = call("firsts", "echo", at("lists/*/0"), each="n/*", keep=True)
    items = items_of(at_once(4, call("n", "range", 16), lists, firsts), "firsts")
    assert 0 < count_overloaded(items, {"ok": 0}) < len(items) == 64


def test_answers_over_the_quota_are_not_kept_for_reuse():
    # The answers come to 400 MB, which is more than batches may use.
    worker = sign_in(["large"], 4)
    texts = call("texts", "large", at("n/*"), each="n/*", reuse=True, keep=True)
    caller = Peer()
    caller.send({"calls": [call("n", "range", 800), texts]})
    for _ in range(800):
        worker.send({"id": worker.receive()["id"], "ok": "x" * 499998})
    items = caller.receive()["answers"]["texts"]["items"]
    assert items[:33] == [{"ok": "x" * 499998}] * 33
    assert {item["failed"]["kind"] for item in items[33:]} == {"too_large"}


def test_batches_that_grow_when_parsed():
    replies = at_once(40, call("a", "echo", 1), call("b", "size", [at("a")] * 70000, keep=True))
    ran = [reply for reply in replies if reply != {"refused": "the relay is short of memory"}]
    assert count_overloaded(items_of(ran, "b"), {"ok": 70000}) < len(ran)


def test_it_has_recovered():
    first = call("b", "echo", at("a/0"), keep=True)
    assert ask(call("a", "zeros", MIB // 2 - 10), first) == {"b": {"ok": 0}}


run_tests(globals(), STET_MEMORY="512M")
