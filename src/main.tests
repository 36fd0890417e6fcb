// These tests run the real main on a simulated network and clock.
import json
import net
import random { Rng }
import runtime
import tasks
import server/scenarios { close, connect_to, wait, write_bytes }
import ./samples { batch_of, cause, error }
import ./scenes/steps {
  args_in, chain, districts, echo_backward, echoes, failure_of_single, is_spoiled_by, large,
  receive, send, sign_in, single, start_chain, token, with_flags, with_relay, worker_port,
}

// Plays the election page's lookups up to where "tally" has been asked for both districts' totals.
fn start_election() {
  sign_in("atlas", `["town","districts"]`)
  sign_in("tally", `["totals","sum"]`)
  page = batch_of([
    `{"name":"town","method":"town","args":"Ashby"}`,
    `{"name":"districts","method":"districts","args":{"town":{"$from":"town/code"}}}`,
    `{"name":"totals","method":"totals","each":"districts/*","args":{"$from":"districts/*/id"},"keep":true}`,
    `{"name":"sum","method":"sum","args":{"$from":"totals"},"keep":true}`,
  ])
  expect send("phone", page) == ""
  expect receive("atlas") == `{"id":1,"method":"town","args":"Ashby"}`
  expect send("atlas", `{"id":1,"ok":{"code":17}}`)
    == `{"id":2,"method":"districts","args":{"town":17}}`
  expect receive("tally") == ""
  expect send("atlas", `{"id":2,"ok":[{"id":"N"},{"id":"S"}]}`) == ""
  expect receive("tally").lines()
    == [`{"id":1,"method":"totals","args":"N"}`, `{"id":2,"method":"totals","args":"S"}`]
}

test "a chain of lookups takes one round trip, and only kept answers come back" with scenarios {
  with_relay(() => {
    start_election()
    expect send("tally", `{"id":2,"ok":20}`) == ""
    expect send("tally", `{"id":1,"ok":10}`) == `{"id":3,"method":"sum","args":[10,20]}`
    expect send("tally", `{"id":3,"ok":30}`) == ""
    expect receive("phone")
      == `{"answers":{"totals":{"items":[{"ok":10},{"ok":20}]},"sum":{"ok":30}}}`
  })
}

test "one district's failure spoils the sum, and not the other district" with scenarios {
  with_relay(() => {
    start_election()
    expect send("tally", `{"id":2,"error":"recount"}`) == ""
    expect send("tally", `{"id":1,"ok":10}`) == ""
    reply = `{"answers":{"totals":{"items":[{"ok":10},{"failed":X}]},"sum":{"spoiled":X}}}`
    expect receive("phone") == reply.replace("X", cause("totals", [1], "worker_error", "recount"))
  })
}

test "a worker with a wrong token or a bad hello is turned away" with scenarios {
  (hello, reason) = each(
    (`{"token":"guess","serve":["a"]}`, "wrong token"),
    (`{"serve":["a"]}`, "token"),
    (`{"token":"guess","serve":[]}`, "serve"),
    (`{"token":"guess","serve":["a b"]}`, "must be 1 to 64 letters"),
    (`{"token":"guess","serve":["a"],"slots":0}`, "slots"),
  )
  with_relay(() => {
    connect_to("worker", worker_port)
    reply = write_bytes("worker", "{hello}\n", 1s)
    expect reply.bytes().starts_with(`{"refused":`) and reply.bytes().contains(reason)
    expect reply.is_closed()
  })
}

// Only a public address has a limit on its wrong tokens.
fn sign_in_from_afar(guess: Str) -> Text {
  // The relay asks for a connection's address three times.
  far = net.PeerKey { network: 1, subnet: 1, is_public: true }
  for _ in 0..3 { Net.peer_key.answer_next(far) }
  connect_to("worker", worker_port)
  send("worker", "\{\"token\":\"{guess}\",\"serve\":[\"m\"]}")
}

test "no number of wrong tokens lets a worker in, or keeps the right one out" with scenarios {
  with_relay(() => {
    var replies = Set<Text>()
    for _ in 0..50 { replies.add(sign_in_from_afar("guess")) }
    expect replies.keys() == [`{"refused":"wrong token"}`, `{"refused":"too many wrong tokens"}`]
    expect sign_in_from_afar(token) == `{"ready":true}`
  })
}

test "a method that nobody serves fails at once" with scenarios {
  with_relay(() => { expect is_spoiled_by(send("phone", chain), "no_worker") })
}

test "a refused batch sends nothing to a worker, and closes the connection" with scenarios {
  with_relay(() => {
    sign_in("worker", `["m"]`)
    reply = write_bytes("phone", chain.replace(`"$from":"a"`, `"$from":"b"`) + "\n{chain}\n", 1s)
    expect reply.bytes().starts_with(`{"refused":`) and reply.is_closed()
    expect receive("worker") == ""
  })
}

test "null is an answer like any other" with scenarios {
  with_relay(() => {
    start_chain()
    expect send("worker", `{"id":1,"ok":null}`) == `{"id":2,"method":"m","args":null}`
  })
}

test "a worker may write the member that it doesn't use as null" with scenarios {
  bad = failure_of_single("bad_answer", "a worker has to send either ok or an error string")
  cases: List<(Text, Text)> = [
    (`"ok":1,"error":null`, `{"answers":{"a":{"ok":1}}}`),
    (`"ok":null,"error":null`, `{"answers":{"a":{"ok":null}}}`),
    (`"ok":null,"error":"closed"`, failure_of_single("worker_error", "closed")),
    (`"ok":false,"error":"closed"`, bad),
    (`"error":null`, bad),
  ]
  with_relay(() => {
    sign_in("worker", `["m"]`)
    for at, (members, reply) in cases {
      expect send("phone", single) == ""
      expect args_in(receive("worker")) == ["null"]
      expect not write_bytes("worker", "\{\"id\":{at + 1},{members}}\n", 1s).is_closed()
      expect receive("phone") == reply
    }
  })
}

test "a bad answer fails its own request, and the worker stays" with scenarios {
  answer = each(
    `{"id":1}`,
    `{"id":1,"ok":1,"error":"x"}`,
    `{"id":1,"error":7}`,
    `{"id":1,"ok":{"$from":"a"}}`,
    `{"id":1,"ok":1,"ok":2}`,
    `{"id":1,"ok":Infinity}`,  // This is how Python echoes a caller's 1e999.
  )
  with_relay(() => {
    start_chain()
    reply = write_bytes("worker", "{answer}\n", 1s)
    expect reply.bytes().is_empty() and not reply.is_closed()
    expect is_spoiled_by(receive("phone"), "bad_answer")
  })
}

test "a worker that leaves or breaks the protocol loses its request, which isn't sent again"
    with scenarios {
  last_line = each("", "nonsense", `{"id":2,"ok":1}`)
  with_relay(() => {
    start_chain()
    sign_in("spare", `["m"]`)
    if last_line == "" {
      close("worker")
    } else {
      expect send("worker", last_line).starts_with(`{"refused":`)
    }

    expect is_spoiled_by(receive("phone"), "worker_lost")
    expect receive("spare") == ""
  })
}

test "a reply isn't held back by the batch that was sent after it" with scenarios {
  with_relay(() => {
    sign_in("worker", `["m"]`)
    expect send("phone", "{batch_of([])}\n{chain}") == `{"answers":{}}`
  })
}

test "a worker that has been idle for long is sent no more than its slots" with scenarios {
  with_relay(() => {
    sign_in("worker", `["m"]`, slots: 1)
    wait(5m)
    for phone in ["first", "second"] { expect send(phone, chain) == "" }
    expect receive("worker") == `{"id":1,"method":"m","args":null}`
    expect send("worker", `{"id":1,"error":"no"}`) == `{"id":2,"method":"m","args":null}`
  })
}

test "a request goes at once to whichever worker has a free slot" with scenarios {
  with_relay(() => {
    workers = ["one", "two", "three"]
    for worker in workers { sign_in(worker, `["m"]`, slots: 1) }
    for phone in ["first", "second", "third"] { expect send(phone, chain) == "" }
    for worker in workers {
      expect receive(worker) == `{"id":1,"method":"m","args":null}`
    }
  })
}

fn expect_own_list(phone: Int) {
  page = batch_of([
    `{"name":"a","method":"m","args":[N1,N2,N3]}`.replace("N", "{phone}"),
    `{"name":"b","method":"m","each":"a/*","args":{"$from":"a/*"},"keep":true}`,
  ])
  reply = scenarios.write_bytes_until(
    "phone-{phone}",
    "{page}\n",
    10s,
    so_far => so_far.bytes().has('\n'),
  )
  expected = `{"answers":{"b":{"items":[{"ok":N1},{"ok":N2},{"ok":N3}]}}}`
  expect reply.bytes().utf8_lossy().trim() == expected.replace("N", "{phone}")
}

// With `only: []` there are no faults, and just the order of the tasks changes from run to run.
test "callers that share workers at the same time each get their own answers, in order"
    with scenarios {
  with_relay(() => {
    for index in 0..2 { sign_in("worker-{index}", `["m"]`, slots: 3) }
    _ = simulate(only: [], () => tasks.map_index(5, index => {
      if index < 2 { echo_backward("worker-{index}") } else { expect_own_list(index) }
    }))
  })
}

// A caller could get a worker to echo either of these, so neither may cost it its connection.
test "an answer that the relay can't look into doesn't end its worker" with scenarios {
  value = if each(true, false) { "[".repeat(20_000) + "]".repeat(20_000) } else { `{"x":1,"x":2}` }
  with_relay(() => {
    start_chain()
    expect not write_bytes("worker", "\{\"id\":1,\"ok\":{value}}\n", 1s).is_closed()
    expect is_spoiled_by(receive("phone"), "bad_answer")
  })
}

// The worker holds two callers' requests, and answers the first with `line`.
fn expect_only_first_request_ends(line: [u8]) {
  with_relay(() => {
    sign_in("worker", `["m"]`)
    for phone in ["first", "second"] { expect send(phone, single) == "" }
    expect not write_bytes("worker", line + "\n", 1s).is_closed()
    expect receive("first").starts_with(`{"answers":{"a":`)
    expect send("worker", `{"id":2,"ok":7}`) == ""
    expect receive("second") == `{"answers":{"a":{"ok":7}}}`
  })
}

test "whatever follows an answer's id, it ends that request and no other" (rest: List<u8>)
    with scenarios {
  expect_only_first_request_ends(concat([`{"id":1,`, rest.filter(byte => byte != '\n')]))
}

test "a worker that stops reading is dropped" with scenarios {
  with_relay(() => {
    sign_in("worker", `["m"]`)
    expect send("first", large) == ""
    wait(35s)
    expect is_spoiled_by(send("second", chain), "no_worker")
  })
}

test "an answer that there's no memory for fails as overloaded, and the relay recovers"
    with scenarios {
  with_relay(() => {
    start_chain()
    runtime.simulate_memory_shortage(true)
    expect send("worker", `{"id":1,"ok":1}`) == ""
    expect is_spoiled_by(receive("phone"), "overloaded")
    expect send("newcomer", chain) == `{"refused":"the relay is short of memory"}`

    runtime.simulate_memory_shortage(false)
    expect send("phone", chain) == ""
    expect receive("worker") == `{"id":2,"method":"m","args":null}`
  })
}

const verified =
  `{"name":"verified","method":"verify","each":"districts/*","args":{"$from":"districts/*"}}`

const published = `{"name":"published","method":"publish","each":"verified/*","args":{"$from":"districts/*"},"keep":true}`

// Plays up to where "verify" has been asked about districts 231, 232 and 233, as requests 1 to 3.
fn start_verifying() {
  for worker in ["echo", "verify", "publish"] { sign_in(worker, "[\"{worker}\"]") }
  expect send("phone", batch_of([districts, verified, published])) == ""
  echo_backward("echo")
  expect args_in(receive("verify")) == ["231", "232", "233"]
}

test "a district that failed verification isn't published" with scenarios {
  with_relay(() => {
    start_verifying()
    answers = [`{"id":1,"ok":true}`, `{"id":2,"error":"recount"}`, `{"id":3,"ok":true}`]
    expect send("verify", answers.join("\n")) == ""
    expect args_in(receive("publish")) == ["231", "233"]
    expect send("publish", [`{"id":1,"ok":231}`, `{"id":2,"ok":233}`].join("\n")) == ""
    reply = `{"answers":{"published":{"items":[{"ok":231},{"spoiled":X},{"ok":233}]}}}`
    expect receive("phone") == reply.replace("X", cause("verified", [1], "worker_error", "recount"))
  })
}

test "a district is published once it's verified, without waiting for the others" with scenarios {
  with_relay(() => {
    start_verifying()
    expect send("verify", [`{"id":2,"ok":true}`, `{"id":3,"ok":false}`].join("\n")) == ""
    expect args_in(receive("publish")) == ["232", "233"]
    expect send("publish", [`{"id":1,"ok":232}`, `{"id":2,"ok":233}`].join("\n")) == ""
    expect send("verify", `{"id":1,"ok":true}`) == ""
    expect args_in(receive("publish")) == ["231"]
    expect send("publish", `{"id":3,"ok":231}`) == ""
    expect receive("phone")
      == `{"answers":{"published":{"items":[{"ok":231},{"ok":232},{"ok":233}]}}}`
  })
}

// Sends a fan-out to "m" whose items' arguments are the numbers below `count`.
fn fan_out(phone: Str, count: Int) {
  list = List.filled_by(count, index => "{index}").join(",")
  page = batch_of([
    `{"name":"list","method":"echo","args":[X]}`.replace("X", list),
    `{"name":"b","method":"m","each":"list/*","args":{"$from":"list/*"},"keep":true}`,
  ])
  expect send(phone, page) == ""
  echo_backward("echo")
}

test "a fan-out is spread over its workers, and comes back in order" with scenarios {
  cases: List<(List<Int>, List<Int>)> = [([16, 16, 16, 16], [3, 3, 3, 3]), ([1, 2, 16], [1, 2, 9])]
  (slots, shares) = each(cases)
  with_relay(() => {
    sign_in("echo", `["echo"]`)
    for index, count in slots { sign_in("worker-{index}", `["m"]`, count) }
    simulate(only: [], () => fan_out("phone", 12))
    held = List.filled_by(slots.size, index => receive("worker-{index}"))
    expect held.map(requests => requests.lines().size) == shares

    for index, requests in reverse held { expect send("worker-{index}", echoes(requests)) == "" }
    items = List.filled_by(12, index => "\{\"ok\":{index}}").join(",")
    expect receive("phone") == `{"answers":{"b":{"items":[X]}}}`.replace("X", items)
  })
}

test "a hung worker costs at most one of ten batches, and stays connected" with scenarios {
  with_flags(["--timeout=1s"], () => {
    for worker in ["hung", "good"] { sign_in(worker, `["m"]`) }
    var replies = List<Text>()
    for _ in 0..10 {
      _ = write_bytes("phone", "{single}\n", 0s)
      request = receive("good")
      if request != "" { _ = write_bytes("good", "{echoes(request)}\n", 0s) }
      replies.push(receive("phone"))
    }

    expect replies.count(reply => reply == `{"answers":{"a":{"ok":null}}}`) >= 9
    wait(3s)
    expect not write_bytes("hung", "", 1s).is_closed()
  })
}

test "a worker is passed over while writes to it are blocked, and no longer" with scenarios {
  with_relay(() => {
    sign_in("echo", `["echo"]`)
    sign_in("deaf", `["m"]`)
    expect send("first", large) == ""
    sign_in("good", `["m"]`, slots: 5)
    fan_out("second", 7)
    expect args_in(receive("good")) == ["0", "1", "2", "3", "4"]
    expect args_in(receive("deaf"))[1..] == ["5", "6"]
  })
}

test "what's left when a write blocks goes to a busier worker at once" with scenarios {
  with_relay(() => {
    sign_in("busy", `["m"]`)
    for phone in ["first", "second", "third"] { expect send(phone, single) == "" }
    expect receive("busy").lines().size == 3
    sign_in("deaf", `["m"]`)
    expect send("fourth", large.replace("]}", `,{"name":"b","method":"m","args":7}]}`)) == ""
    expect args_in(receive("busy")) == ["7"]
  })
}

const pool_methods: List<Text> = ["a", "b", "c"]

// `held` has the lines of the requests that it hasn't answered.
data Member { name: Text, serves: List<Text>, slots: Int, held: List<Text> = [] }

// Workers that all read. `waiting` has the method of each request that none has been sent, by its
// arguments.
data Pool { members: List<Member> = [], waiting: Map<Text, Text> = Map() }

fn Member.is_free_for(self, method: Str) -> Bool { @serves.has(method) and @held.size < @slots }

fn Pool.hire(edit self, name: Str, serves: List<Text>, slots: Int) {
  connect_to(name, worker_port)
  hello = "\{\"token\":\"{token}\",\"serve\":{json.encode(serves)},\"slots\":{slots}}"
  @members.push(Member { name, serves, slots })
  @tell(name, hello)
}

fn Pool.ask(edit self, edit rng: Rng, phone: Str) {
  var calls = List<Text>()
  for index in 0..1 + rng.below(6) {
    (args, method) = ("\"{phone}-{index}\"", pool_methods[rng.below(3)])
    calls.push("\{\"name\":\"c{index}\",\"method\":\"{method}\",\"args\":{args}}")
    @waiting[args] = method
  }

  @tell(phone, batch_of(calls))
}

// Sends lines on one connection, and checks what the workers are then sent.
fn Pool.tell(edit self, connection: Str, lines: Str) {
  reply = send(connection, lines)
  var given = List<(Text, Int)>()  // each request's method, and how many its worker held already
  for edit member in @members {
    news = if member.name == connection { copy reply } else { receive(member.name) }
    for line in news.lines().filter(line => line != `{"ready":true}`) {
      method = @waiting.swap_remove(args_in(line)[0]) else panic("it was sent twice")
      expect member.is_free_for(method)
      given.push((method, member.held.size))
      member.held.push(line)
    }
  }

  for member in @members {
    for _, method in @waiting { expect not member.is_free_for(method) }
    for (method, load) in given {
      expect not member.is_free_for(method) or load <= member.held.size
    }
  }
}

fn play_pool(seed: u64) {
  with_flags(["--timeout=1h"], () => {
    var rng = random.new(seed), pool = Pool {}
    pool.hire("staying", pool_methods, 1 + rng.below(16))
    for step in 0..30 {
      at = rng.below(pool.members.size)
      name = pool.members[at].name
      match rng.below(10) {
        0..=1 => pool.hire(
          "worker-{step}",
          [pool_methods[rng.below(3)], pool_methods[rng.below(3)]],
          1 + rng.below(8),
        )
        2 if at > 0 => close(pool.members.remove(at).name)
        3..=7 if not pool.members[at].held.is_empty() => {
          answered = pool.members[at].held.split_off(rng.below(pool.members[at].held.size))
          pool.tell(name, echoes(answered.join("\n")))
        }
        else => pool.ask(edit rng, "phone-{step}")
      }
    }
  })
}

test "in random traffic, a request goes once, at once, to a least busy worker" with scenarios {
  play_pool(u64(each(0..20)))
}

test "so it does in traffic from any other seed" (seed: u64) with scenarios { play_pool(seed) }

test "a request isn't left waiting for a worker that leaves just as it comes" with scenarios {
  with_relay(() => {
    for worker in ["leaving", "spare"] { sign_in(worker, `["m"]`) }
    simulate(only: [], () => {
      (reply, _) = tasks.all(() => send("phone", single), () => close("leaving"))
      expect reply.contains("worker_lost") == (receive("spare") == "")
    })
  })
}

test "a batch with a bad else, skip, within or reuse is refused, and none of it runs"
    with scenarios {
  field = each(
    `"args":{"$from":"verified","else":[{"a":{"$from":"districts"}}]}`,
    `"args":{"$from":"verified","skip":"yes"}`,
    `"within":0`,
    `"within":3600001`,
    `"within":1.5`,
    `"within":"300"`,
    `"reuse":"yes"`,
    `"reuse":1`,
  )
  with_relay(() => {
    sign_in("echo", `["echo"]`)
    third = `{"name":"third","method":"echo",X}`.replace("X", field)
    expect send("phone", batch_of([districts, verified, third]))
      .starts_with(`{"refused":"\"calls[2].`)
    expect receive("echo") == ""
  })
}
