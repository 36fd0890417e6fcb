// A batch's `--timeout`, and a call's `within`.
import server/scenarios { close, send_sigterm, wait, write_bytes }
import ../main
import ../samples { batch_ended, batch_of, expired }
import ./steps {
  args_in, await_lines, chain, districts, echo_backward, echoes, is_spoiled_by, receive, send,
  send_at, sign_in, single, start_chain, token, with_flags, with_relay,
}

test "the relay doesn't start with a timeout of zero" with scenarios {
  scenarios.run(main.main, autostart: false, settings: ["WORKER_TOKENS=tests:{token}"], () => {
    ended = scenarios.run_command("--callers=127.0.0.1:8090 --workers=127.0.0.1:9000 --timeout=0s")
    expect ended.exit_code == 2 and ended.stderr.contains("--timeout: must be more than 0s")
    expect ended.stdout == ""  // It prints a line for each port that it listens on.
  })
}

test "a batch times out, and an answer for it isn't taken for the next one's" with scenarios {
  with_relay(() => {
    start_chain()
    wait(27s)
    expect receive("phone") == ""
    expect is_spoiled_by(receive("phone"), "timeout")

    expect send("phone", chain) == ""
    expect receive("worker") == `{"id":2,"method":"m","args":null}`
    expect send("worker", `{"id":1,"ok":"old"}`) == ""
    expect send("worker", `{"id":2,"ok":"new"}`) == `{"id":3,"method":"m","args":"new"}`
  })
}

// Sends a page whose `sum` has this cover, and returns the moment at which it did.
fn ask_for_sum(totals_fields: Str, cover: Str, slots: Int = 16) -> MonotonicTime {
  for worker in ["echo", "sum"] { sign_in(worker, "[\"{worker}\"]") }
  sign_in("totals", `["totals"]`, slots)
  totals =
    `{"name":"totals","method":"totals","each":"districts/*","args":{"$from":"districts/*"}X}`
  sum = `{"name":"sum","method":"sum","args":{"$from":"totals",X},"keep":true}`
  start = Clock.monotonic()
  send_at(start, "phone", batch_of([
    districts,
    totals.replace("X", totals_fields),
    sum.replace("X", cover),
  ]))
  start
}

test "neither else nor skip covers a timeout that the batch's end causes" with scenarios {
  (is_shutdown, limit) =
    each((false, "null"), (false, "5000"), (false, "1000"), (true, "null"), (true, "5000"))
  with_flags(if is_shutdown { [] } else { ["--timeout=1s"] }, () => {
    start = ask_for_sum(",\"within\":{limit}", `"skip":true,"else":0`)
    send_at(start, "echo", echoes(await_lines("echo")))
    expect args_in(await_lines("totals", 3)) == ["231", "232", "233"]
    send_at(
      start + 100ms,
      "totals",
      [`{"id":1,"ok":5}`, `{"id":2,"error":"still counting"}`].join("\n"),
    )
    if is_shutdown { send_sigterm() }
    expect await_lines("phone")
      == `{"answers":{"sum":{"spoiled":X}}}`.replace("X", batch_ended("totals", [2]))
    expect is_shutdown or start + 1s <= Clock.monotonic() < start + 1200ms
    expect receive("sum") == ""
  })
}

// The totals are kept and have 300 ms. Answers the districts after a second, and returns that
// moment.
fn start_timed_totals(slots: Int = 16) -> MonotonicTime {
  ready_at = ask_for_sum(`,"keep":true,"within":300`, `"skip":true`, slots) + 1s
  send_at(ready_at, "echo", echoes(await_lines("echo")))
  ready_at
}

test "a batch goes on without an expired request, whatever its worker does then" with scenarios {
  last_line = each(`{"id":2,"ok":6}`, `{"id":2,"error":"no"}`, "nonsense", "")
  with_relay(() => {
    ready_at = start_timed_totals()
    expect args_in(await_lines("totals", 3)) == ["231", "232", "233"]
    send_at(ready_at + 100ms, "totals", [`{"id":1,"ok":5}`, `{"id":3,"ok":7}`].join("\n"))
    expect args_in(await_lines("sum")) == ["[5,7]"]
    expect ready_at + 300ms <= Clock.monotonic() <= ready_at + 500ms

    if last_line == "" { close("totals") } else { _ = send("totals", last_line) }
    expect send("sum", `{"id":1,"ok":12}`) == ""
    expect receive("phone")
      == `{"answers":{"totals":{"items":[{"ok":5},{"failed":T},{"ok":7}]},"sum":{"ok":12,"without":[T]}}}`.replace(
        "T",
        expired("totals", [1]),
      )
  })
}

test "an expired request that no worker has taken is never sent, and one that's held keeps its slot"
    with scenarios {
  with_relay(() => {
    _ = start_timed_totals(slots: 1)
    expect args_in(await_lines("totals")) == ["231"]
    expect args_in(await_lines("sum")) == ["[]"]
    expect receive("totals") == ""
    expect send("totals", `{"id":1,"ok":5}`) == ""

    expect send("sum", `{"id":1,"ok":0}`) == ""
    causes = List.filled_by(3, at => expired("totals", [at]))
    expect receive("phone")
      == `{"answers":{"totals":{"items":[X]},"sum":{"ok":0,"without":[Y]}}}`
        .replace("X", causes.map(one => "\{\"failed\":{one}}").join(","))
        .replace("Y", causes.join(","))

    expect send("phone", single.replace(`"m"`, `"totals"`)) == ""
    expect receive("totals") == `{"id":2,"method":"totals","args":null}`
    expect send("totals", `{"id":2,"ok":1}`) == ""
    expect receive("phone") == `{"answers":{"a":{"ok":1}}}`
  })
}

test "when an answer races its time limit, the request has one outcome, and the batch agrees"
    with scenarios {
  timed = batch_of([
    `{"name":"totals","method":"m","within":300,"keep":true}`,
    `{"name":"sum","method":"echo","args":{"$from":"totals","else":0},"keep":true}`,
  ])
  replies = [
    `{"answers":{"totals":{"ok":5},"sum":{"ok":5}}}`,
    `{"answers":{"totals":{"failed":T},"sum":{"ok":0,"without":[T]}}}`.replace(
      "T",
      expired("totals", []),
    ),
  ]
  with_relay(() => {
    for method in ["m", "echo"] { sign_in(method, "[\"{method}\"]") }
    start = Clock.monotonic()
    simulate(only: [], () => {
      send_at(start, "phone", timed)
      send_at(start + 300ms, "m", `{"id":1,"ok":5}`)
      echo_backward("echo")
    })

    expect replies.has(receive("phone"))
    expect not write_bytes("m", "", 1s).is_closed()
  })
}
