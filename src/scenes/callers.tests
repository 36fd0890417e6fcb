// A caller's connection: what's refused, and how batches follow or run beside each other.
import tasks
import server/scenarios { write_bytes }
import ../samples { batch_of }
import ./steps {
  chain, districts, echo_backward, receive, send, send_at, sign_in, verified, wait_until,
  with_relay,
}

test "a refused batch sends nothing to a worker, and closes the connection" with scenarios {
  with_relay(() => {
    sign_in("worker", `["m"]`)
    reply = write_bytes("phone", chain.replace(`"$from":"a"`, `"$from":"b"`) + "\n{chain}\n", 1s)
    expect reply.bytes().starts_with(`{"refused":`) and reply.is_closed()
    expect receive("worker") == ""
  })
}

test "a batch with a bad else, skip, within or reuse is refused, and none of it runs"
    with scenarios {
  field = each(
    `"args":{"$from":"verified","else":[{"a":{"$from":"districts"}}]}`,
    `"args":{"$from":"verified","skip":"yes"}`,
    `"within":0`,
    `"within":3600001`,
    `"within":1.5`,
    `"within":"300"`,
    `"reuse":"yes"`,
    `"reuse":1`,
  )
  with_relay(() => {
    sign_in("echo", `["echo"]`)
    third = `{"name":"third","method":"echo",X}`.replace("X", field)
    expect send("phone", batch_of([districts, verified, third]))
      .starts_with(`{"refused":"\"calls[2].`)
    expect receive("echo") == ""
  })
}

test "a call's name may have 64 letters, and no more" with scenarios {
  page = batch_of([`{"name":"X","method":"echo","args":1,"keep":true}`])
  longest = "n".repeat(64)
  with_relay(() => {
    sign_in("echo", `["echo"]`)
    expect send("phone", page.replace("X", longest)) == ""
    echo_backward("echo")
    expect receive("phone") == `{"answers":{"X":{"ok":1}}}`.replace("X", longest)

    expect send("phone", page.replace("X", longest + "n"))
      .starts_with(`{"refused":"\"calls[0].name\":`)
    expect receive("echo") == ""
  })
}

test "a caller is disconnected once it has been silent for a minute, and no sooner" with scenarios {
  with_relay(() => {
    start = Clock.monotonic()
    for phone in ["silent", "back"] { send_at(start, phone, batch_of([])) }
    for phone in ["silent", "back"] { expect receive(phone) == `{"answers":{}}` }
    wait_until(start + 55s)
    expect send("back", batch_of([])) == `{"answers":{}}`

    reply = write_bytes("silent", "", 1m)
    expect reply.bytes().is_empty() and reply.is_closed()
    expect start + 60s <= Clock.monotonic() < start + 61s
  })
}

test "a reply isn't held back by the batch that was sent after it" with scenarios {
  with_relay(() => {
    sign_in("worker", `["m"]`)
    expect send("phone", "{batch_of([])}\n{chain}") == `{"answers":{}}`
  })
}

fn expect_own_list(phone: Int) {
  page = batch_of([
    `{"name":"a","method":"m","args":[N1,N2,N3]}`.replace("N", "{phone}"),
    `{"name":"b","method":"m","each":"a/*","args":{"$from":"a/*"},"keep":true}`,
  ])
  reply = scenarios.write_bytes_until(
    "phone-{phone}",
    "{page}\n",
    10s,
    so_far => so_far.bytes().has('\n'),
  )
  expected = `{"answers":{"b":{"items":[{"ok":N1},{"ok":N2},{"ok":N3}]}}}`
  expect reply.bytes().utf8_lossy().trim() == expected.replace("N", "{phone}")
}

// With `only: []` there are no faults, and just the order of the tasks changes from run to run.
test "callers that share workers at the same time each get their own answers, in order"
    with scenarios {
  with_relay(() => {
    for index in 0..2 { sign_in("worker-{index}", `["m"]`, slots: 3) }
    _ = simulate(only: [], () => tasks.map_index(5, index => {
      if index < 2 { echo_backward("worker-{index}") } else { expect_own_list(index) }
    }))
  })
}
