// The relay's main job, which is to run a chain of lookups, on a simulated network and clock. Each
// other subject has a file in scenes/.
import server/scenarios
import ./samples { batch_of, cause }
import ./scenes/steps {
  args_in, chain, districts, echo_backward, is_spoiled_by, receive, send, sign_in, verified,
  with_relay,
}

// Plays the election page's lookups up to where "tally" has been asked for both districts' totals.
fn start_election() {
  sign_in("atlas", `["town","districts"]`)
  sign_in("tally", `["totals","sum"]`)
  page = batch_of([
    `{"name":"town","method":"town","args":"Ashby"}`,
    `{"name":"districts","method":"districts","args":{"town":{"$from":"town/code"}}}`,
    `{"name":"totals","method":"totals","each":"districts/*","args":{"$from":"districts/*/id"},"keep":true}`,
    `{"name":"sum","method":"sum","args":{"$from":"totals"},"keep":true}`,
  ])
  expect send("phone", page) == ""
  expect receive("atlas") == `{"id":1,"method":"town","args":"Ashby"}`
  expect send("atlas", `{"id":1,"ok":{"code":17}}`)
    == `{"id":2,"method":"districts","args":{"town":17}}`
  expect receive("tally") == ""
  expect send("atlas", `{"id":2,"ok":[{"id":"N"},{"id":"S"}]}`) == ""
  expect receive("tally").lines()
    == [`{"id":1,"method":"totals","args":"N"}`, `{"id":2,"method":"totals","args":"S"}`]
}

test "a chain of lookups takes one round trip, and only kept answers come back" with scenarios {
  with_relay(() => {
    start_election()
    expect send("tally", `{"id":2,"ok":20}`) == ""
    expect send("tally", `{"id":1,"ok":10}`) == `{"id":3,"method":"sum","args":[10,20]}`
    expect send("tally", `{"id":3,"ok":30}`) == ""
    expect receive("phone")
      == `{"answers":{"totals":{"items":[{"ok":10},{"ok":20}]},"sum":{"ok":30}}}`
  })
}

test "one district's failure spoils the sum, and not the other district" with scenarios {
  with_relay(() => {
    start_election()
    expect send("tally", `{"id":2,"error":"recount"}`) == ""
    expect send("tally", `{"id":1,"ok":10}`) == ""
    reply = `{"answers":{"totals":{"items":[{"ok":10},{"failed":X}]},"sum":{"spoiled":X}}}`
    expect receive("phone") == reply.replace("X", cause("totals", [1], "worker_error", "recount"))
  })
}

test "a method that nobody serves fails at once" with scenarios {
  with_relay(() => { expect is_spoiled_by(send("phone", chain), "no_worker") })
}

const published = `{"name":"published","method":"publish","each":"verified/*","args":{"$from":"districts/*"},"keep":true}`

// Plays up to where "verify" has been asked about districts 231, 232 and 233, as requests 1 to 3.
fn start_verifying() {
  for worker in ["echo", "verify", "publish"] { sign_in(worker, "[\"{worker}\"]") }
  expect send("phone", batch_of([districts, verified, published])) == ""
  echo_backward("echo")
  expect args_in(receive("verify")) == ["231", "232", "233"]
}

test "a district that failed verification isn't published" with scenarios {
  with_relay(() => {
    start_verifying()
    answers = [`{"id":1,"ok":true}`, `{"id":2,"error":"recount"}`, `{"id":3,"ok":true}`]
    expect send("verify", answers.join("\n")) == ""
    expect args_in(receive("publish")) == ["231", "233"]
    expect send("publish", [`{"id":1,"ok":231}`, `{"id":2,"ok":233}`].join("\n")) == ""
    reply = `{"answers":{"published":{"items":[{"ok":231},{"spoiled":X},{"ok":233}]}}}`
    expect receive("phone") == reply.replace("X", cause("verified", [1], "worker_error", "recount"))
  })
}

test "a district is published once it's verified, without waiting for the others" with scenarios {
  with_relay(() => {
    start_verifying()
    expect send("verify", [`{"id":2,"ok":true}`, `{"id":3,"ok":false}`].join("\n")) == ""
    expect args_in(receive("publish")) == ["232", "233"]
    expect send("publish", [`{"id":1,"ok":232}`, `{"id":2,"ok":233}`].join("\n")) == ""
    expect send("verify", `{"id":1,"ok":true}`) == ""
    expect args_in(receive("publish")) == ["231"]
    expect send("publish", `{"id":3,"ok":231}`) == ""
    expect receive("phone")
      == `{"answers":{"published":{"items":[{"ok":231},{"ok":232},{"ok":233}]}}}`
  })
}

test "a fan-out over an empty list succeeds, even if its placeholder points to a failure"
    with scenarios {
  page = batch_of([
    `{"name":"bad","method":"fail","args":"no"}`,
    `{"name":"l","method":"echo","args":[]}`,
    `{"name":"x","method":"echo","each":"l/*","args":{"$from":"bad"},"keep":true}`,
    `{"name":"y","method":"echo","args":{"$from":"x"},"keep":true}`,
  ])
  with_relay(() => {
    for method in ["fail", "echo"] { sign_in(method, "[\"{method}\"]") }
    expect send("phone", page) == ""
    expect args_in(receive("fail")) == [`"no"`] and send("fail", `{"id":1,"error":"no"}`) == ""
    echo_backward("echo")
    expect receive("phone") == `{"answers":{"x":{"items":[]},"y":{"ok":[]}}}`
  })
}
