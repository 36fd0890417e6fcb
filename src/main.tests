// These tests run the real main on a simulated network and clock.
import server/scenarios { checkpoint, connect_to, send_sigterm, write_bytes }

const token = "0123456789abcdef0123456789abcdef"
const worker_port = 9000

fn with_relay(scenario: fn()) {
  scenarios.run(
    main,
    settings: [
      "--callers=127.0.0.1:8090",
      "--workers=127.0.0.1:{worker_port}",
      "WORKER_TOKENS=tests:{token}",
    ],
    scenario,
  )
}

// Sends a line on the named connection, and returns the lines that arrive within a second.
fn send(connection: Str, line: Str) -> Text {
  write_bytes(connection, "{line}\n", 1s).bytes().utf8_lossy().trim()
}

fn receive(connection: Str) -> Text { write_bytes(connection, "", 1s).bytes().utf8_lossy().trim() }

fn batch_of(calls: [Str]) -> Text { "\{\"calls\":[{calls.join(",")}]}" }

fn sign_in(worker: Str, methods: Str, slots: Int = 16) {
  connect_to(worker, worker_port)
  hello = "\{\"token\":\"{token}\",\"serve\":{methods},\"slots\":{slots}}"
  expect send(worker, hello) == `{"ready":true}`
}

// Plays the election page's lookups up to where "tally" has been asked for both districts' totals.
fn start_election() {
  sign_in("atlas", `["town","districts"]`)
  sign_in("tally", `["totals","sum"]`)
  page = batch_of([
    `{"name":"town","method":"town","args":"Ashby"}`,
    `{"name":"districts","method":"districts","args":{"town":{"$from":"town/code"}}}`,
    `{"name":"totals","method":"totals","each":"districts/*","args":{"$from":"districts/*/id"},"keep":true}`,
    `{"name":"sum","method":"sum","args":{"$from":"totals"},"keep":true}`,
  ])
  expect send("phone", page) == ""
  expect receive("atlas") == `{"id":1,"method":"town","args":"Ashby"}`
  expect send("atlas", `{"id":1,"ok":{"code":17}}`)
    == `{"id":2,"method":"districts","args":{"town":17}}`
  expect receive("tally") == ""
  expect send("atlas", `{"id":2,"ok":[{"id":"N"},{"id":"S"}]}`) == ""
  expect receive("tally").lines()
    == [`{"id":1,"method":"totals","args":"N"}`, `{"id":2,"method":"totals","args":"S"}`]
}

test "a chain of lookups takes one round trip, and only kept answers come back" with scenarios {
  with_relay(() => {
    start_election()
    expect send("tally", `{"id":2,"ok":20}`) == ""
    expect send("tally", `{"id":1,"ok":10}`) == `{"id":3,"method":"sum","args":[10,20]}`
    expect send("tally", `{"id":3,"ok":30}`) == ""
    expect receive("phone")
      == `{"answers":{"totals":{"items":[{"ok":10},{"ok":20}]},"sum":{"ok":30}}}`
  })
}

test "one district's failure spoils the sum, and not the other district" with scenarios {
  with_relay(() => {
    start_election()
    expect send("tally", `{"id":2,"error":"recount"}`) == ""
    expect send("tally", `{"id":1,"ok":10}`) == ""
    cause = `{"call":"totals","at":[1],"kind":"worker_error","message":"recount"}`
    reply = `{"answers":{"totals":{"items":[{"ok":10},{"failed":X}]},"sum":{"spoiled":X}}}`
    expect receive("phone") == reply.replace("X", cause)
  })
}

test "a worker with a wrong token or a bad hello is turned away" with scenarios {
  (hello, reason) = each(
    (`{"token":"guess","serve":["a"]}`, "wrong token"),
    (`{"serve":["a"]}`, "token"),
    (`{"token":"guess","serve":[]}`, "serve"),
    (`{"token":"guess","serve":["a b"]}`, "must be 1 to 64 letters"),
    (`{"token":"guess","serve":["a"],"slots":0}`, "slots"),
  )
  with_relay(() => {
    connect_to("worker", worker_port)
    reply = write_bytes("worker", "{hello}\n", 1s)
    expect reply.bytes().starts_with(`{"refused":`) and reply.bytes().contains(reason)
    expect reply.is_closed()
  })
}

test "a shutdown doesn't wait for an idle worker" with scenarios {
  with_relay(() => {
    sign_in("worker", `["a"]`)
    since = checkpoint()
    send_sigterm()
    expect since.exit_codes() == [0]
    expect checkpoint().at - since.at < 1000
  })
}
