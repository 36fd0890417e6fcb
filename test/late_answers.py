#!/usr/bin/env python3
"""Runs the built relay with large answers that come too late for all of their equal requests."""
import random
import sys
import time

sys.dont_write_bytecode = True
from support.relay import MIB, Peer, ask, at, call, call_tests, fresh_relay, hire, sign_in


def timed_out(count):
    fan = call("b", "big", at("l/*"), each="l/*", within=300, reuse=True)
    return [call("l", "range", count), fan]


def answer_late(big, count, letters):
    requests = sorted([big.receive() for _ in range(count)], key=lambda request: request["args"])
    time.sleep(0.6)
    for request in requests:
        big.send({"id": request["id"], "ok": "x" * letters})
    time.sleep(0.5)


def test_late_answers_leave_room_for_other_callers():
    with fresh_relay(STET_MEMORY="128M"):
        hire()
        big, hold, caller = sign_in(["big"], 1024), sign_in(["hold"], 64), Peer()
        caller.send({"calls": [*timed_out(1000), call("h", "hold", keep=True)]})
        answer_late(big, 1000, 100000)
        other = ask(call("a", "range", 50000, keep=True))
        assert other == {"a": {"ok": list(range(50000))}}, other
        hold.send({"id": hold.receive()["id"], "ok": 1})
        assert caller.receive() == {"answers": {"h": {"ok": 1}}}


def test_late_answer_that_does_not_fit_is_too_large():
    with fresh_relay():
        hire()
        big, hold, caller = sign_in(["big"], 64), sign_in(["hold"], 64), Peer()
        again = call("again", "big", at("h/*"), each="h/*", reuse=True, keep=True)
        other = call("other", "text", 999998, each="h/*", keep=True)
        caller.send({"calls": [*timed_out(20), call("h", "hold"), again, other]})
        answer_late(big, 20, 999998)
        hold.send({"id": hold.receive()["id"], "ok": [15, 16]})

        answers, text = caller.receive()["answers"], {"ok": "x" * 999998}
        kept, dropped = answers["again"]["items"]
        assert kept == text and answers["other"] == {"items": [text, text]}
        assert dropped.get("failed", {}).items() >= {"call": "again", "kind": "too_large"}.items()
        assert dropped["failed"]["at"] == [1]
        assert big.leave() == b""


def play(seed):
    """Answers of any size come in any order, and a few of them in time for a patient request."""
    rng = random.Random(seed)
    big, hold, caller = sign_in(["big"], 64), sign_in(["hold"], 64), Peer()
    patient = rng.sample(range(50), rng.randint(0, 3))
    calls = [call(f"p{number}", "big", number, reuse=True) for number in patient]
    again = call("again", "big", at("h/*"), each="h/*", reuse=True, keep=True)
    caller.send({"calls": [*timed_out(50), *calls, call("h", "hold"), again]})
    requests = [big.receive() for _ in range(50)]
    rng.shuffle(requests)
    time.sleep(0.5)

    room, expected = 16 * MIB, {}
    for request in requests:
        size = rng.choice([2, rng.randint(2, MIB), MIB, MIB, MIB + 1])
        if 2 <= room < MIB:
            size = rng.choice([size, room, room + 1])
        big.send({"id": request["id"], "ok": "x" * (size - 2)})
        is_late = request["args"] not in patient
        is_kept = size <= MIB and (not is_late or size <= room)
        room -= size if is_late and is_kept else 0
        expected[request["args"]] = size if is_kept else "too_large"

    # The worker answers this after the others, so they have all come.
    barrier = Peer()
    barrier.send({"calls": [call("a", "big")]})
    big.send({"id": big.receive()["id"], "ok": None})
    barrier.receive()

    # This is all that was dropped, and no more of the rest than the batch can take.
    kept = [number for number, size in expected.items() if size != "too_large"]
    asked = [number for number in expected if number not in kept] + patient + kept[-9:]
    hold.send({"id": hold.receive()["id"], "ok": asked})
    items = caller.receive()["answers"]["again"]["items"]
    found = [len(item["ok"]) + 2 if "ok" in item else item["failed"]["kind"] for item in items]
    assert found == [expected[number] for number in asked], f"seed {seed}"
    assert big.leave() == b""
    assert hold.leave() == b""


def test_each_batch_keeps_just_the_late_answers_that_fit_as_they_come():
    with fresh_relay():
        hire()
        for seed in range(12):
            play(seed)


call_tests(globals())
