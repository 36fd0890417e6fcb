// Workers whose slots are all held by requests of batches that have ended.
import server/scenarios { write_bytes }
import ../samples { batch_of }
import ./steps {
  args_in, echo_backward, failure_of_single, receive, send, send_at, sign_in, single, wait_until,
  with_flags,
}

// Runs a relay with a timeout of 2 seconds. At 0 seconds its only worker is sent two calls, which
// fill its slots and time out. `scenario` is given that moment.
fn with_stuck_worker(scenario: fn(MonotonicTime)) {
  pair =
    batch_of([`{"name":"a","method":"m","keep":true}`, `{"name":"b","method":"m","keep":true}`])
  with_flags(["--timeout=2s"], () => {
    sign_in("worker", `["m"]`, slots: 2)
    start = Clock.monotonic()
    expect send("phone", pair) == ""
    expect receive("worker").lines().size == 2
    expect receive("phone").count(`"kind":"timeout"`) == 2
    scenario(start)
  })
}

// The worker is sent nothing but a refusal, within a second from that moment, and is closed.
fn expect_refusal_at(moment: MonotonicTime) {
  reply = write_bytes("worker", "", 1m)
  expect moment <= Clock.monotonic() < moment + 1s
  expect reply.bytes().utf8_lossy().trim()
    == `{"refused":"for 2s, each slot has held a request whose batch has ended"}`
  expect reply.is_closed()
}

test "a worker that's stuck for a whole timeout is refused, and its method has no worker"
    with scenarios {
  unfinished_line = each("", `{"id":1,"ok":`)
  with_stuck_worker(start => {
    _ = write_bytes("worker", unfinished_line, 0s)
    send_at(start + 3500ms, "phone", single)
    expect_refusal_at(start + 4s)
    expect receive("phone") == failure_of_single("no_worker", "no worker serves m")
  })
}

test "an answer for a batch that has ended keeps a stuck worker connected" with scenarios {
  with_stuck_worker(start => {
    send_at(start + 3s, "worker", `{"id":1,"ok":"old"}`)
    send_at(start + 7s, "phone", single)
    expect receive("worker") == `{"id":3,"method":"m","args":null}`
    expect send("worker", `{"id":3,"ok":7}`) == ""
    expect receive("phone") == `{"answers":{"a":{"ok":7}}}`
  })
}

test "a worker that gets stuck again has a whole timeout again" with scenarios {
  with_stuck_worker(start => {
    send_at(start + 2500ms, "phone", single)
    wait_until(start + 3500ms)
    expect send("worker", `{"id":1,"ok":"old"}`) == `{"id":3,"method":"m","args":null}`
    expect_refusal_at(start + 6500ms)
  })
}

test "a break counts, even if the worker is stuck again before its first timeout is over"
    with scenarios {
  with_flags(["--timeout=2s"], () => {
    sign_in("worker", `["m"]`, slots: 1)
    start = Clock.monotonic()
    send_at(start, "first", single)
    send_at(start + 1s, "second", single)
    expect receive("worker") == `{"id":1,"method":"m","args":null}`
    wait_until(start + 2500ms)
    expect send("worker", `{"id":1,"ok":"old"}`) == `{"id":2,"method":"m","args":null}`
    expect_refusal_at(start + 5s)
  })
}

test "a stuck worker's waiting requests go to the method's other workers" with scenarios {
  with_stuck_worker(start => {
    sign_in("spare", `["m"]`, slots: 1)
    send_at(start + 3s, "first", single)
    send_at(start + 3500ms, "second", single)
    expect_refusal_at(start + 4s)
    echo_backward("spare")
    for phone in ["first", "second"] { expect receive(phone) == `{"answers":{"a":{"ok":null}}}` }
  })
}

test "a worker that holds an expired request is stuck only from the end of its batch"
    with scenarios {
  pair = batch_of([`{"name":"a","method":"m","within":100}`, `{"name":"b","method":"slow"}`])
  with_flags(["--timeout=2s"], () => {
    sign_in("worker", `["m"]`, slots: 1)
    sign_in("slow", `["slow"]`)
    start = Clock.monotonic()
    send_at(start, "phone", pair)
    expect args_in(receive("worker")) == ["null"]
    send_at(start + 1500ms, "slow", `{"id":1,"ok":1}`)
    expect_refusal_at(start + 3500ms)
  })
}
