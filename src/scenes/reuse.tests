// Equal requests, for which workers are asked once.
import json
import runtime
import tasks
import server/scenarios { close, wait }
import ../samples { batch_of, cause }
import ./steps {
  args_in, await_lines, echo_backward, echoes, gist, receive, send, send_at, sign_in, wait_until,
  with_relay,
}

// A batch that asks for the party of each of these leaders, and then makes any `more` calls.
fn parties_of(leaders: Str, reuse: Str = `,"reuse":true`, more: [Str] = []) -> Text {
  calls = [
    `{"name":"leaders","method":"echo","args":X}`.replace("X", leaders),
    `{"name":"parties","method":"party","each":"leaders/*","args":{"$from":"leaders/*"},"keep":trueX}`.replace(
      "X",
      reuse,
    ),
  ]
  batch_of(calls.map(call => call[..]) + more)
}

fn with_parties(scenario: fn()) {
  with_relay(() => {
    for method in ["echo", "party"] { sign_in(method, "[\"{method}\"]") }
    scenario()
  })
}

table party_of(leader: Str) -> Str {
  "1"  => `"ok":"red"`
  "2"  => `"ok":"blue"`
  else => `"error":"unknown"`
}

// Plays "echo" and "party" until neither has more to do, and returns what "party" was asked.
fn serve_parties() -> List<Text> {
  var asked = List<Text>(), requests = ""
  loop {
    echo_backward("echo")
    requests = "{requests}\n{receive("party")}".trim()
    if requests == "" { return asked }
    asked.append(args_in(requests))
    answers = requests.lines().map(line => {
      request = json.parse(line)
      "\{\"id\":{request.at("id").int()},{party_of(request.at("args").json())}}"
    })

    requests = send("party", answers.join("\n"))
  }
}

const four_parties =
  `{"answers":{"parties":{"items":[{"ok":"red"},{"ok":"blue"},{"ok":"red"},{"ok":"red"}]}}}`

test "equal requests are asked once in each batch, and only if their call says so" with scenarios {
  reuse = each(`,"reuse":true`, `,"reuse":false`, `,"reuse":null`, "")
  with_parties(() => {
    for _ in 0..2 {
      expect send("phone", parties_of("[1,2,1,1]", reuse)) == ""
      expect serve_parties().join(" ") == if reuse.contains("true") { "1 2" } else { "1 2 1 1" }
      expect receive("phone") == four_parties
    }
  })
}

test "batches that run at the same time don't share their answers" with scenarios {
  with_parties(() => {
    simulate(only: [], () => {
      _ = tasks.map_index(3, phone => send("phone-{phone}", parties_of("[1,2,1,1]")))
      expect serve_parties().sorted() == ["1", "1", "1", "2", "2", "2"]
    })

    for phone in 0..3 { expect receive("phone-{phone}") == four_parties }
  })
}

test "each of the equal requests is the cause of its own failure" with scenarios {
  shown =
    `{"name":"shown","method":"echo","each":"parties/*","args":{"$from":"parties/*"},"keep":true}`
  with_parties(() => {
    expect send("phone", parties_of("[9,1,9]", more: [shown])) == ""
    expect serve_parties() == ["9", "1"]
    expect receive("phone")
      == `{"answers":{"parties":{"items":[{"failed":C},{"ok":"red"},{"failed":D}]},"shown":{"items":[{"spoiled":C},{"ok":"red"},{"spoiled":D}]}}}`
        .replace("C", cause("parties", [0], "worker_error", "unknown"))
        .replace("D", cause("parties", [2], "worker_error", "unknown"))
  })
}

test "a request takes an answer that has come already, if both calls have reuse" with scenarios {
  (first, last) = (each(true, false), each(true, false))
  page = batch_of([
    `{"name":"a","method":"party","args":1,"reuse":X}`.replace("X", "{first}"),
    `{"name":"b","method":"echo","args":[1,{"$from":"a"}]}`,
    `{"name":"c","method":"party","args":{"$from":"b/0"},"reuse":X,"keep":true}`.replace(
      "X",
      "{last}",
    ),
  ])
  with_parties(() => {
    expect send("phone", page) == ""
    expect serve_parties().size == if first and last { 1 } else { 2 }
    expect receive("phone") == `{"answers":{"c":{"ok":"red"}}}`
  })
}

test "what depends on a reused answer goes ahead at once" with scenarios {
  page = batch_of([
    `{"name":"a","method":"echo","args":1,"reuse":true}`,
    `{"name":"b","method":"echo","args":{"$from":"a"},"reuse":true}`,
    `{"name":"c","method":"party","args":{"$from":"b"}}`,
  ])
  with_parties(() => {
    expect send("phone", page) == ""
    answer = echoes(receive("echo"))
    start = Clock.monotonic()
    send_at(start, "echo", answer)

    // A scene's read takes 100 ms by itself.
    expect args_in(await_lines("party")) == ["1"] and Clock.monotonic() < start + 120ms
  })
}

test "requests are equal just if a worker would be sent the same bytes" with scenarios {
  args = ["1", "1.0", `{"a":1,"b":2}`, `{"b":2,"a":1}`, `{"a": 1, "b": 2}`, "1"]
  calls = List.filled_by(6, at => {
    method = if at < 5 { "echo" } else { "party" }
    "\{\"name\":\"c{at}\",\"method\":\"{method}\",\"args\":{args[at]},\"reuse\":true,\"keep\":true}"
  })

  with_parties(() => {
    expect send("phone", batch_of([calls.join(",")])) == ""
    requests = receive("echo")
    expect args_in(requests) == ["1", "1.0", `{"a":1,"b":2}`, `{"b":2,"a":1}`]
    expect send("echo", echoes(requests)) == "" and serve_parties() == ["1"]
    expect receive("phone")
      == `{"answers":{"c0":{"ok":1},"c1":{"ok":1.0},"c2":{"ok":{"a":1,"b":2}},"c3":{"ok":{"b":2,"a":1}},"c4":{"ok":{"a":1,"b":2}},"c5":{"ok":"red"}}}`
  })
}

test "equal requests are all lost with their worker, and no other is asked" with scenarios {
  with_parties(() => {
    sign_in("spare", `["party"]`)
    expect send("phone", parties_of("[1,1]")) == ""
    echo_backward("echo")
    expect args_in(receive("party")) == ["1"]
    close("party")
    lost = List.filled_by(
      2,
      at => cause("parties", [at], "worker_lost", "the worker disconnected before it answered"),
    )
    expect receive("phone")
      == "\{\"answers\":\{\"parties\":\{\"items\":[\{\"failed\":{lost[0]}},\{\"failed\":{lost[1]}}]}}}"
    expect receive("spare") == ""
  })
}

// "c" is equal to "a", and becomes ready once "echo" has answered. Each may have more fields.
fn equal_pair(first: Str = "", second: Str = "") -> Text {
  batch_of([
    `{"name":"a","method":"party","args":1,"reuse":true,"keep":trueX}`.replace("X", first),
    `{"name":"b","method":"echo","args":1}`,
    `{"name":"c","method":"party","args":{"$from":"b"},"reuse":true,"keep":trueX}`.replace(
      "X",
      second,
    ),
  ])
}

test "a failure isn't tried again for an equal request that comes later" with scenarios {
  (line, kind) = each(
    (`{"id":1,"error":"no"}`, "worker_error"),
    (`{"id":1,"ok":{"$from":"a"}}`, "bad_answer"),
    (`{"id":1}`, "bad_answer"),
    ("nonsense", "worker_lost"),
  )
  with_parties(() => {
    expect send("phone", equal_pair()) == ""
    expect args_in(receive("party")) == ["1"]
    sign_in("spare", `["party"]`)
    _ = send("party", line)
    echo_backward("echo")
    expect gist(receive("phone")) == "{kind} {kind}" and receive("spare") == ""
  })
}

test "a request that found no worker doesn't fail an equal one that finds one" with scenarios {
  has_come = each(true, false)
  with_relay(() => {
    sign_in("echo", `["echo"]`)
    expect send("phone", equal_pair()) == ""
    sign_in("party", if has_come { `["party"]` } else { `["other"]` })
    expect serve_parties().size == Int(has_come)
    expect gist(receive("phone"))
      == if has_come { `no_worker "red"` } else { "no_worker no_worker" }
  })
}

test "an answer that there was no memory for isn't asked for again" with scenarios {
  with_parties(() => {
    expect send("phone", equal_pair()) == ""
    expect args_in(receive("party")) == ["1"]
    runtime.simulate_memory_shortage(true)
    expect send("party", `{"id":1,"ok":"red"}`) == ""
    runtime.simulate_memory_shortage(false)
    expect serve_parties().is_empty() and gist(receive("phone")) == "overloaded overloaded"
  })
}

test "equal requests each say what they themselves were made without" with scenarios {
  page = batch_of([
    `{"name":"bad","method":"party","args":9}`,
    `{"name":"a","method":"party","args":{"$from":"bad","else":1},"reuse":true,"keep":true}`,
    `{"name":"later","method":"slow","args":1}`,
    `{"name":"b","method":"party","args":X,"reuse":true,"keep":true}`.replace(
      "X",
      each("1", `{"$from":"later"}`),
    ),
  ])
  with_parties(() => {
    sign_in("slow", `["slow"]`)
    expect send("phone", page) == ""
    expect serve_parties() == ["9", "1"]
    echo_backward("slow")
    expect receive("phone")
      == `{"answers":{"a":{"ok":"red","without":[X]},"b":{"ok":"red"}}}`.replace(
        "X",
        cause("bad", [], "worker_error", "unknown"),
      )
  })
}

// Signs in a worker for "party" whose one slot is held by another caller, as request 1.
fn with_busy_party(scenario: fn()) {
  with_relay(() => {
    sign_in("echo", `["echo"]`)
    sign_in("party", `["party"]`, slots: 1)
    expect send("other", batch_of([`{"name":"a","method":"party"}`])) == ""
    expect args_in(receive("party")) == ["null"]
    scenario()
  })
}

test "one of the equal requests times out alone, whether or not a worker has taken them"
    with scenarios {
  (first, second, outcomes) = each(
    (`,"within":5000`, "", `timeout "red"`),
    (`,"within":5000`, `,"within":20000`, `timeout "red"`),
    ("", `,"within":300`, `"red" timeout`),
  )
  is_taken = each(true, false)
  with_busy_party(() => {
    start = Clock.monotonic()
    send_at(start, "phone", equal_pair(first, second))
    echo_backward("echo")
    if not is_taken { wait_until(start + 10s) }
    expect send("party", `{"id":1,"ok":0}`) == `{"id":2,"method":"party","args":1}`
    wait(10s)
    expect send("party", `{"id":2,"ok":"red"}`) == ""
    expect gist(receive("phone")) == outcomes
  })
}

test "once equal requests have all timed out, no worker is sent them" with scenarios {
  page = parties_of("[1,1]", `,"reuse":true,"within":300`, [`{"name":"stay","method":"slow"}`])
  with_busy_party(() => {
    sign_in("slow", `["slow"]`)
    expect send("phone", page) == ""
    echo_backward("echo")
    expect send("party", `{"id":1,"ok":0}`) == ""
    echo_backward("slow")
    expect receive("phone").count(`"kind":"timeout"`) == 2
  })
}

test "a request that timed out unsent leaves a later equal one to be sent" with scenarios {
  with_busy_party(() => {
    expect send("phone", equal_pair(`,"within":300`)) == ""
    expect send("party", `{"id":1,"ok":0}`) == ""
    expect serve_parties() == ["1"] and gist(receive("phone")) == `timeout "red"`
  })
}

test "a late answer goes to an equal request that's in time, which isn't sent" with scenarios {
  is_ready_first = each(true, false)
  with_parties(() => {
    expect send("phone", equal_pair(`,"within":300`, `,"within":10000`)) == ""
    expect args_in(receive("party")) == ["1"]
    if is_ready_first { echo_backward("echo") }
    expect send("party", `{"id":1,"ok":"red"}`) == ""
    expect serve_parties().is_empty() and gist(receive("phone")) == `timeout "red"`
  })
}

test "the batch's end times out all of the equal requests" with scenarios {
  with_parties(() => {
    expect send("phone", equal_pair()) == ""
    echo_backward("echo")
    expect gist(await_lines("phone")) == "timeout timeout" and args_in(receive("party")) == ["1"]
  })
}

test "an equal request is answered even if it races a time limit and a free slot" with scenarios {
  with_busy_party(() => {
    start = Clock.monotonic()
    send_at(start, "phone", equal_pair(`,"within":300`))
    ready = echoes(await_lines("echo"))
    wait_until(start + 300ms - each(0ms, 1ms))
    simulate(only: [], () => {
      (_, requests) = tasks.all(() => send("echo", ready), () => send("party", `{"id":1,"ok":0}`))
      expect requests == `{"id":2,"method":"party","args":1}`
    })

    expect send("party", `{"id":2,"ok":"red"}`) == ""
    expect gist(receive("phone")) == `timeout "red"`
  })
}
