// These tests run the real main on a simulated network and clock.
import server/scenarios { checkpoint, connect_to, send_sigterm, write_bytes }

const token = "0123456789abcdef0123456789abcdef"
const worker_port = 8090

fn with_relay(scenario: fn()) {
  scenarios.run(
    main,
    settings: ["--workers", "127.0.0.1:{worker_port}", "WORKER_TOKENS=tests:{token}"],
    scenario,
  )
}

// Sends a line on the named connection, and returns the lines that arrive within a second.
fn send(connection: Str, line: Str) -> Text {
  write_bytes(connection, "{line}\n", 1s).bytes().utf8_lossy().trim()
}

fn sign_in(worker: Str, methods: Str, slots: Int = 16) {
  connect_to(worker, worker_port)
  hello = "\{\"token\":\"{token}\",\"serve\":{methods},\"slots\":{slots}}"
  expect send(worker, hello) == `{"ready":true}`
}

test "a worker with a wrong token or a bad hello is turned away" with scenarios {
  (hello, reason) = each(
    (`{"token":"guess","serve":["a"]}`, "wrong token"),
    (`{"serve":["a"]}`, "token"),
    (`{"token":"guess","serve":[]}`, "serve"),
    (`{"token":"guess","serve":["a b"]}`, "must be 1 to 64 letters"),
    (`{"token":"guess","serve":["a"],"slots":0}`, "slots"),
  )
  with_relay(() => {
    connect_to("worker", worker_port)
    reply = write_bytes("worker", "{hello}\n", 1s)
    expect reply.bytes().starts_with(`{"refused":`) and reply.bytes().contains(reason)
    expect reply.is_closed()
  })
}

test "a shutdown doesn't wait for an idle worker" with scenarios {
  with_relay(() => {
    sign_in("worker", `["a"]`)
    since = checkpoint()
    send_sigterm()
    expect since.exit_codes() == [0]
    expect checkpoint().at - since.at < 1000
  })
}
