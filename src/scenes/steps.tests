// What the scenes in this folder share. A scene runs the real main on a simulated network and
// clock, and plays its callers and workers, each on a connection that it names.
import json
import server/scenarios { connect_to, wait, write_bytes }
import ../main
import ../samples { batch_of, cause }

pub const token = "0123456789abcdef0123456789abcdef"
pub const worker_port = 9000

pub fn with_relay(scenario: fn()) { with_flags([], scenario) }

pub fn with_flags(flags: List<Text>, scenario: fn()) {
  scenarios.run(
    main.main,
    settings: flags + [
      "--callers=127.0.0.1:8090",
      "--workers=127.0.0.1:{worker_port}",
      "WORKER_TOKENS=tests:{token}",
    ],
    scenario,
  )
}

// Sends a line on the named connection, and returns the lines that arrive within a second.
pub fn send(connection: Str, line: Str) -> Text {
  write_bytes(connection, "{line}\n", 1s).bytes().utf8_lossy().trim()
}

pub fn receive(connection: Str) -> Text {
  write_bytes(connection, "", 1s).bytes().utf8_lossy().trim()
}

// Returns as soon as `count` lines have arrived.
pub fn await_lines(connection: Str, count: Int = 1) -> Text {
  reply = scenarios.write_bytes_until(
    connection,
    "",
    1m,
    so_far => so_far.bytes().utf8_lossy().count("\n") >= count,
  )
  reply.bytes().utf8_lossy().trim()
}

pub fn wait_until(moment: MonotonicTime) { wait(moment - Clock.monotonic()) }

// Sends a line at that moment, and doesn't wait for a reply.
pub fn send_at(moment: MonotonicTime, connection: Str, line: Str) {
  wait_until(moment)
  _ = write_bytes(connection, "{line}\n", 0s)
}

// A worker's first line. `methods` is a JSON list.
pub fn hello(methods: Str, slots: Int) -> Text {
  "\{\"token\":\"{token}\",\"serve\":{methods},\"slots\":{slots}}"
}

pub fn sign_in(worker: Str, methods: Str, slots: Int = 16) {
  connect_to(worker, worker_port)
  expect send(worker, hello(methods, slots)) == `{"ready":true}`
}

pub fn args_in(requests: Str) -> List<Text> {
  requests.lines().map(line => json.parse(line).at("args").json())
}

// Returns lines that answer these requests with their own arguments, newest first.
pub fn echoes(requests: Str) -> Text {
  var answers = List<Text>()
  for line in requests.lines().reversed() {
    request = json.parse(line)
    answers.push("\{\"id\":{request.at("id").int()},\"ok\":{request.at("args").json()}}")
  }

  answers.join("\n")
}

// Echoes a worker's requests until no more come.
pub fn echo_backward(worker: Str) {
  var requests = receive(worker)
  while requests != "" { requests = send(worker, echoes(requests)) }
}

// Gives each kept call's answer, or else the kind of failure of which it's the cause.
pub fn gist(reply: Str) -> Text {
  var parts = List<Text>()
  answers = json.parse(reply)
  for entry in answers.at("answers").entries() {
    failed = entry.value.at("failed")
    if failed.has_value() { expect failed.at("call").text() == entry.name }
    parts.push(
      if failed.has_value() { failed.at("kind").text() } else { entry.value.at("ok").json() }
    )
  }

  parts.join(" ")
}

// One call, whose outcome is kept.
pub const single = batch_of([`{"name":"a","method":"m","keep":true}`])

// The reply to `single` when its call fails.
pub fn failure_of_single(kind: Str, message: Str) -> Text {
  `{"answers":{"a":{"failed":X}}}`.replace("X", cause("a", [], kind, message))
}

// "b" depends on "a", and only "b" is kept.
pub const chain = batch_of([
  `{"name":"a","method":"m"}`,
  `{"name":"b","method":"m","args":{"$from":"a"},"keep":true}`,
])

pub fn start_chain() {
  sign_in("worker", `["m"]`)
  expect send("phone", chain) == ""
  expect receive("worker") == `{"id":1,"method":"m","args":null}`
}

// Whether this is a reply to `chain` in which a failure of that kind has spoiled "b".
pub fn is_spoiled_by(reply: Str, kind: Str) -> Bool {
  reply.starts_with(`{"answers":{"b":{"spoiled":{"call":"a","at":[],"kind":` + json.quote(kind))
}

// Writing this request blocks until its worker reads.
pub const large =
  batch_of([`{"name":"a","method":"m","args":"X"}`.replace("X", "x".repeat(300_000))])

pub const districts = `{"name":"districts","method":"echo","args":[231,232,233]}`

pub const verified =
  `{"name":"verified","method":"verify","each":"districts/*","args":{"$from":"districts/*"}}`
