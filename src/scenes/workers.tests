// A worker's connection: signing in, the lines that it may answer with, and how it ends.
import net
import runtime
import server/scenarios { close, connect_to, wait, write_bytes }
import ../samples { batch_of }
import ./steps {
  args_in, chain, failure_of_single, hello, is_spoiled_by, large, receive, send, sign_in, single,
  start_chain, token, with_relay, worker_port,
}

test "a worker with a wrong token or a bad hello is turned away" with scenarios {
  (line, reason) = each(
    (`{"token":"guess","serve":["a"]}`, "wrong token"),
    (`{"serve":["a"]}`, "token"),
    (`{"token":"guess","serve":[]}`, "serve"),
    (`{"token":"guess","serve":["a b"]}`, "must be 1 to 64 letters"),
    (`{"token":"guess","serve":["a"],"slots":0}`, "slots"),
  )
  with_relay(() => {
    connect_to("worker", worker_port)
    reply = write_bytes("worker", "{line}\n", 1s)
    expect reply.bytes().starts_with(`{"refused":`) and reply.bytes().contains(reason)
    expect reply.is_closed()
  })
}

test "a worker may have 256 methods and 1,024 slots, and no more" with scenarios {
  (count, slots, expected) = each(
    (256, 1024, `{"ready":true}`),
    (257, 1024, `{"refused":"\"serve\": must have 1 to 256 items"}`),
    (1, 1025, `{"refused":"\"slots\": must be 1 to 1024"}`),
  )
  methods = List.filled_by(count, index => "\"m{index}\"").join(",")
  with_relay(() => {
    connect_to("worker", worker_port)
    reply = write_bytes("worker", hello("[{methods}]", slots) + "\n", 1s)
    expect reply.bytes().utf8_lossy().trim() == expected
    expect reply.is_closed() == expected.contains("refused")
  })
}

// Only a public address has a limit on its wrong tokens.
fn sign_in_from_afar(guess: Str) -> Text {
  // The relay asks for a connection's address three times.
  far = net.PeerKey { network: 1, subnet: 1, is_public: true }
  for _ in 0..3 { Net.peer_key.answer_next(far) }
  connect_to("worker", worker_port)
  send("worker", "\{\"token\":\"{guess}\",\"serve\":[\"m\"]}")
}

test "no number of wrong tokens lets a worker in, or keeps the right one out" with scenarios {
  with_relay(() => {
    var replies = Set<Text>()
    for _ in 0..50 { replies.add(sign_in_from_afar("guess")) }
    expect replies.keys() == [`{"refused":"wrong token"}`, `{"refused":"too many wrong tokens"}`]
    expect sign_in_from_afar(token) == `{"ready":true}`
  })
}

test "null is an answer like any other" with scenarios {
  with_relay(() => {
    start_chain()
    expect send("worker", `{"id":1,"ok":null}`) == `{"id":2,"method":"m","args":null}`
  })
}

test "a worker may write the member that it doesn't use as null" with scenarios {
  bad = failure_of_single("bad_answer", "a worker has to send either ok or an error string")
  cases: List<(Text, Text)> = [
    (`"ok":1,"error":null`, `{"answers":{"a":{"ok":1}}}`),
    (`"ok":null,"error":null`, `{"answers":{"a":{"ok":null}}}`),
    (`"ok":null,"error":"closed"`, failure_of_single("worker_error", "closed")),
    (`"ok":false,"error":"closed"`, bad),
    (`"error":null`, bad),
  ]
  with_relay(() => {
    sign_in("worker", `["m"]`)
    for at, (members, reply) in cases {
      expect send("phone", single) == ""
      expect args_in(receive("worker")) == ["null"]
      expect not write_bytes("worker", "\{\"id\":{at + 1},{members}}\n", 1s).is_closed()
      expect receive("phone") == reply
    }
  })
}

test "a worker's error is cut to 500 bytes, with no letter cut in half" with scenarios {
  (start, letters_kept) = each(("", 250), ("x", 249))
  message = start + "é".repeat(300)
  page = batch_of([`{"name":"a","method":"fail","args":"X","keep":true}`.replace("X", message)])
  with_relay(() => {
    sign_in("worker", `["fail"]`)
    expect send("phone", page) == ""
    expect send("worker", "\{\"id\":1,\"error\":{args_in(receive("worker"))[0]}}") == ""
    expect receive("phone") == failure_of_single("worker_error", start + "é".repeat(letters_kept))
  })
}

test "a bad answer fails its own request, and the worker stays" with scenarios {
  answer = each(
    `{"id":1}`,
    `{"id":1,"ok":1,"error":"x"}`,
    `{"id":1,"error":7}`,
    `{"id":1,"ok":{"$from":"a"}}`,
    `{"id":1,"ok":1,"ok":2}`,
    `{"id":1,"ok":Infinity}`,  // This is how Python echoes a caller's 1e999.
  )
  with_relay(() => {
    start_chain()
    reply = write_bytes("worker", "{answer}\n", 1s)
    expect reply.bytes().is_empty() and not reply.is_closed()
    expect is_spoiled_by(receive("phone"), "bad_answer")
  })
}

// A caller could get a worker to echo either of these, so neither may cost it its connection.
test "an answer that the relay can't look into doesn't end its worker" with scenarios {
  value = if each(true, false) { "[".repeat(20_000) + "]".repeat(20_000) } else { `{"x":1,"x":2}` }
  with_relay(() => {
    start_chain()
    expect not write_bytes("worker", "\{\"id\":1,\"ok\":{value}}\n", 1s).is_closed()
    expect is_spoiled_by(receive("phone"), "bad_answer")
  })
}

// The worker holds two callers' requests, and answers the first with `line`.
fn expect_only_first_request_ends(line: [u8]) {
  with_relay(() => {
    sign_in("worker", `["m"]`)
    for phone in ["first", "second"] { expect send(phone, single) == "" }
    expect not write_bytes("worker", line + "\n", 1s).is_closed()
    expect receive("first").starts_with(`{"answers":{"a":`)
    expect send("worker", `{"id":2,"ok":7}`) == ""
    expect receive("second") == `{"answers":{"a":{"ok":7}}}`
  })
}

test "whatever follows an answer's id, it ends that request and no other" (rest: List<u8>)
    with scenarios {
  expect_only_first_request_ends(concat([`{"id":1,`, rest.filter(byte => byte != '\n')]))
}

test "an answer that there's no memory for fails as overloaded, and the relay recovers"
    with scenarios {
  with_relay(() => {
    start_chain()
    runtime.simulate_memory_shortage(true)
    expect send("worker", `{"id":1,"ok":1}`) == ""
    expect is_spoiled_by(receive("phone"), "overloaded")
    expect send("newcomer", chain) == `{"refused":"the relay is short of memory"}`

    runtime.simulate_memory_shortage(false)
    expect send("phone", chain) == ""
    expect receive("worker") == `{"id":2,"method":"m","args":null}`
  })
}

test "a worker that leaves or breaks the protocol loses its request, which isn't sent again"
    with scenarios {
  last_line = each("", "nonsense", `{"id":2,"ok":1}`)
  with_relay(() => {
    start_chain()
    sign_in("spare", `["m"]`)
    if last_line == "" {
      close("worker")
    } else {
      expect send("worker", last_line).starts_with(`{"refused":`)
    }

    expect is_spoiled_by(receive("phone"), "worker_lost")
    expect receive("spare") == ""
  })
}

test "a worker that stops reading is dropped" with scenarios {
  with_relay(() => {
    sign_in("worker", `["m"]`)
    expect send("first", large) == ""
    wait(35s)
    expect is_spoiled_by(send("second", chain), "no_worker")
  })
}
