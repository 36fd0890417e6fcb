#!/usr/bin/env python3
"""Runs the built relay over real sockets, at its largest sizes and with many clients at once."""
import sys
import threading
import time
from concurrent.futures import ThreadPoolExecutor

sys.dont_write_bytecode = True
from support.loads import HEAVY, HEAVY_ANSWERS
from support.relay import MIB, Peer, ask, at, call, hire, run_tests, sign_in, work


def test_widest_fan_out():
    fan = call("b", "echo", at("a/*"), each="a/*", keep=True)
    assert ask(call("a", "range", 9998), fan) == {"b": {"items": [{"ok": i} for i in range(9998)]}}
    assert ask(call("a", "range", 9999), fan)["b"]["failed"]["kind"] == "too_large"


def test_longest_chain():
    chain = [call(f"c{i}", "echo", at(f"c{i - 1}"), keep=i == 9999) for i in range(1, 10000)]
    assert ask(call("c0", "echo", 7), *chain) == {"c9999": {"ok": 7}}


def test_most_placeholders():
    assert ask(*HEAVY) == HEAVY_ANSWERS


def test_most_spoiled():
    answers = ask(
        call("a", "fail", MIB),
        call("list", "range", 9997),
        call("b", "echo", at("a"), each="list/*", keep=True),
    )
    cause = {"call": "a", "at": [], "kind": "worker_error", "message": "e" * 500}
    assert answers == {"b": {"items": [{"spoiled": cause}] * 9997}}


def test_most_skipped():
    answers = ask(
        call("list", "range", 9000),
        call("bad", "fail", 1, each="list/*"),
        call("few", "range", 75),
        call("b", "size", [at("bad", skip=True)] * 35000, each="few/*", keep=True),
    )
    causes = [{"call": "bad", "at": [i], "kind": "worker_error", "message": "e"} for i in range(10)]
    assert answers == {"b": {"items": [{"ok": 35000, "without": causes, "more": True}] * 75}}


# Each of 9,985 items repeats ten causes, which makes a reply of 56 MB.
MOST_LEFT_OUT = [
    call("ten", "echo", [500] * 10),
    call("bad", "fail", at("ten/*"), each="ten/*"),
    call("list", "range", 9985),
    call("b", "size", at("bad", skip=True), each="list/*", keep=True),
]


def test_most_left_out():
    cause = {"call": "bad", "kind": "worker_error", "message": "e" * 500}
    item = {"ok": 0, "without": [{**cause, "at": [i]} for i in range(10)]}
    assert ask(*MOST_LEFT_OUT) == {"b": {"items": [item] * 9985}}


def test_largest_stand_in():
    rest = [call("a", "fail", 1), call("list", "range", 20)]
    large = at("a", **{"else": "x" * 1000000})
    items = ask(*rest, call("b", "size", large, each="list/*", keep=True))["b"]["items"]
    assert [item["ok"] for item in items[:16]] == [1000000] * 16
    assert {item["failed"]["kind"] for item in items[16:]} == {"too_large"}


def test_most_time_limits():
    worker, start = sign_in(["hung"], 1), time.monotonic()
    calls = [call(f"c{i}", "hung", i, within=1 + i // 10, keep=True) for i in range(10000)]
    answers = ask(*calls)
    assert time.monotonic() - start >= 1
    assert [answer["failed"]["kind"] for answer in answers.values()] == ["timeout"] * 10000

    # It was sent one of them, and is next sent a later batch's request.
    worker.send({"id": worker.receive()["id"], "ok": None})
    later = Peer()
    later.send({"calls": [call("a", "hung", "next")]})
    assert worker.receive()["args"] == "next"
    worker.leave()
    assert later.receive() == {"answers": {}}


def test_time_limit_passes_while_its_batch_is_busy():
    worker, caller = sign_in(["late", "list"], 2), Peer()
    busy = call("busy", "size", [at("list/0")] * 45000, each="list/*")
    timed = call("timed", "late", within=50, keep=True)
    caller.send({"calls": [timed, call("list", "list"), busy]})
    ids = {request["method"]: request["id"] for request in [worker.receive(), worker.receive()]}
    worker.send({"id": ids["list"], "ok": [0] * 45})
    time.sleep(0.25)
    worker.send({"id": ids["late"], "ok": 1})
    assert caller.receive()["answers"]["timed"]["failed"]["kind"] == "timeout"


def test_largest_values():
    answers = ask(
        call("huge", "text", 16 * MIB - 100, keep=True),
        call("over", "text", MIB - 1, keep=True),
        call("full", "text", MIB - 2),
        call("fits", "size", at("full"), keep=True),
        call("wrapped", "size", [at("full")], keep=True),
    )
    assert answers.pop("fits") == {"ok": MIB - 2}
    assert [answer["failed"]["kind"] for answer in answers.values()] == ["too_large"] * 3


def test_most_bytes():
    lists = [call(f"c{i}", "zeros", MIB // 2 - 10) for i in range(16)]
    firsts = call("firsts", "echo", [at(f"c{i}/0") for i in range(16)], keep=True)
    assert ask(*lists, firsts) == {"firsts": {"ok": [0] * 16}}

    answers = ask(
        call("big", "text", 1000000),
        call("list", "range", 9000),
        call("b", "size", at("big"), each="list/*", keep=True),
    )
    items = answers["b"]["items"]
    assert items[:16] == [{"ok": 1000000}] * 16
    assert {item["failed"]["kind"] for item in items[16:]} == {"too_large"}


def test_each_item_is_charged_for_the_text_of_its_paths():
    key, sent = "k" * 38, []

    def echo(args):
        sent.append(args)
        return {"ok": args}

    def fan_out(count):
        fan = call("x", "watched", [at(f"a/{key}")] * 50, each="l/*", keep=True)
        return ask(call("a", "echo", {key: 1}), call("l", "range", count), fan)["x"]

    hire({"watched": echo})
    message = "the batch is over 16777216 bytes"
    cause = {"call": "x", "at": [], "kind": "too_large", "message": message}
    assert fan_out(9000) == {"failed": cause} and sent == []
    assert fan_out(7000) == {"items": [{"ok": [1] * 50}] * 7000} and len(sent) == 7000


def ask_parties(leaders, answer, **more):
    """Returns each leader's outcome, and what the one slot of the worker for parties was asked."""
    worker, asked = sign_in(["party"], 1), []

    def party(leader):
        asked.append(leader)
        return {"ok": answer}

    server = threading.Thread(target=work, args=[worker, {"party": party}])
    server.start()
    parties = call("parties", "party", at("leaders/*"), each="leaders/*", keep=True, **more)
    items = ask(call("leaders", "echo", leaders), parties)["parties"]["items"]
    worker.stop_sending()
    server.join()
    return items, asked


def test_most_equal_requests():
    for count in [9000, 9998]:
        assert ask_parties([1] * count, "red", reuse=True) == ([{"ok": "red"}] * count, [1])


def test_each_equal_request_is_charged_for_its_answer():
    answer = "x" * 999998
    items, asked = ask_parties([1] * 20, answer, reuse=True)
    assert asked == [1] and items[:16] == [{"ok": answer}] * 16
    assert [item["failed"]["kind"] for item in items[16:]] == ["too_large"] * 4
    assert ask_parties([1] * 20, answer) == (items, [1] * 20)

    items, asked = ask_parties([1] * 9998, answer, reuse=True)
    assert asked == [1] and sum("ok" in item for item in items) == 16


def test_each_equal_request_is_charged_for_its_arguments():
    sizes = call("b", "size", at("big"), each="list/*", keep=True)
    rest = [call("big", "text", 1000000), call("list", "range", 9000)]
    assert ask(*rest, {**sizes, "reuse": True}) == ask(*rest, sizes)


def test_longest_chain_of_equal_requests():
    chain = [call(f"c{i}", "echo", at(f"c{i - 1}"), reuse=True) for i in range(1, 9999)]
    last = call("last", "echo", at("c9998"), reuse=True, keep=True)
    assert ask(call("c0", "echo", 7), *chain, last) == {"last": {"ok": 7}}


def test_most_time_limits_on_equal_requests():
    worker, caller = sign_in(["shared"], 2), Peer()
    calls = [call(f"c{i}", "shared", within=1 + i // 10, reuse=True) for i in range(9999)]
    calls[-1]["keep"] = True
    caller.send({"calls": [*calls, call("patient", "shared", reuse=True, keep=True)]})
    request = worker.receive()
    time.sleep(2)
    worker.send({"id": request["id"], "ok": 1})
    answers = caller.receive()["answers"]
    assert answers["c9998"]["failed"]["kind"] == "timeout" and answers["patient"] == {"ok": 1}
    assert worker.leave() == b""


def test_longest_line():
    for size, reply in [(MIB, {"answers": {}}), (MIB + 1, {"refused": "the line is too long"})]:
        caller = Peer()
        caller.socket.sendall(b'{"calls":[]}'.ljust(size) + b"\n")
        assert caller.receive() == reply


def test_many_callers():
    def check(number):
        mine = [f"{number}-{i}" for i in range(100)]
        answers = ask(call("a", "echo", mine), call("b", "echo", at("a/*"), each="a/*", keep=True))
        assert answers == {"b": {"items": [{"ok": item} for item in mine]}}

    with ThreadPoolExecutor(100) as pool:
        list(pool.map(check, range(300)))


run_tests(globals())
