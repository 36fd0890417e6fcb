import ./failure { Failure }
import ./reply
import ./samples { batch_ended, batch_of, cause, error, overloaded }

fn started(calls: [Str]) -> Batch { Batch(plan.parse(batch_of(calls))) }

// Returns the arguments of the requests that this outcome makes ready.
fn Batch.after(edit self, id: RequestId, outcome: Outcome) -> List<Text> {
  @settle(id, outcome)
  @advance().map(ready => ready.args)
}

// Requests 4 and 5, the two districts' totals, have been sent. Their winners will be 6 and 7.
fn election() -> Batch {
  var batch = started([
    `{"name":"districts","method":"m"}`,
    `{"name":"totals","method":"m","each":"districts/*","args":{"$from":"districts/*"}}`,
    `{"name":"winners","method":"m","each":"totals/*","args":{"$from":"totals/*"},"keep":true}`,
    `{"name":"sum","method":"m","args":{"$from":"totals"},"keep":true}`,
  ])
  expect batch.advance() == [Ready { request: 0, method: "m", args: "null" }]
  expect batch.after(0, :answer(`["N","S"]`)) == [`"N"`, `"S"`]
  batch
}

test "each item moves on without the others, and lists keep their order" {
  var batch = election()
  expect batch.after(5, :answer("20")) == ["20"]
  expect batch.after(7, :answer(`"Bo"`)).is_empty()
  expect batch.after(4, :answer("10")) == ["10", "[10,20]"]
  expect batch.after(3, :answer("30")).is_empty() and not batch.is_done()
  expect batch.after(6, :answer(`"Al"`)).is_empty() and batch.is_done()
  expect reply.line(batch.board).trim()
    == `{"answers":{"winners":{"items":[{"ok":"Al"},{"ok":"Bo"}]},"sum":{"ok":30}}}`
}

test "a batch's end spoils only what depends on an unanswered request" {
  var batch = election()
  expect batch.after(4, :answer("10")) == ["10"]
  expect batch.after(6, :answer(`"Al"`)).is_empty()
  batch.end_early()
  expect batch.is_done()

  expected = `{"answers":{"winners":{"items":[{"ok":"Al"},{"spoiled":X}]},"sum":{"spoiled":X}}}`
  expect reply.line(batch.board).trim() == expected.replace("X", batch_ended("totals", [1]))
}

test "the end of the longest chain names the failure at its start" {
  var calls: List<Text> = [`{"name":"c0","method":"m"}`]
  for i in 1..10_000 {
    args = "\{\"$from\":\"c{i - 1}\"}"
    calls.push("\{\"name\":\"c{i}\",\"method\":\"m\",\"args\":{args},\"keep\":{i == 9999}}")
  }

  var batch = started([calls.join(",")])
  expect batch.advance().size == 1
  expect batch.after(0, error("no")).is_empty() and batch.is_done()
  expect reply.line(batch.board).trim()
    == `{"answers":{"c9999":{"spoiled":X}}}`.replace("X", cause("c0", [], "worker_error", "no"))
}

test "a request that there's no memory for fails by itself, and spoils what depends on it" {
  var batch = election()
  batch.settle(4, :answer("10"))
  batch.settle(5, error("no"))
  expect batch.advance(has_room: _ => false).is_empty() and batch.is_done()

  expected = `{"answers":{"winners":{"items":[{"failed":X},{"spoiled":Y}]},"sum":{"spoiled":Y}}}`
  expect reply.line(batch.board).trim()
    == expected
      .replace("X", overloaded("winners", [0]))
      .replace("Y", cause("totals", [1], "worker_error", "no"))
}

test "a fan-out that there's no memory for makes no items" {
  var batch = started([`{"name":"a","method":"m"}`, `{"name":"b","method":"m","each":"a/*"}`])
  expect batch.advance().size == 1
  batch.settle(0, :answer("[1,2]"))
  expect batch.advance(has_room: _ => false).is_empty() and batch.is_done()
  expect batch.board.requests[1..].map(each => each.state) == [:failed(failure.overloaded())]
}

test "if there's no memory for the reply, each kept call fails" {
  expect reply.overloaded_line(election().board.calls).trim()
    == `{"answers":{"winners":{"failed":X},"sum":{"failed":Y}}}`
      .replace("X", overloaded("winners", []))
      .replace("Y", overloaded("sum", []))
}

test "requests that are too large to send don't fail one that doesn't depend on them" {
  var batch = started([
    `{"name":"districts","method":"m"}`,
    `{"name":"maps","method":"m","each":"districts/*"}`,
    `{"name":"atlas","method":"m","args":{"$from":"maps"}}`,
    `{"name":"index","method":"m","args":{"$from":"maps"}}`,
    `{"name":"town","method":"m"}`,
    `{"name":"mayor","method":"m","args":{"$from":"town"}}`,
  ])
  expect batch.advance().size == 2
  expect batch.after(0, :answer("[1,2,3,4,5,6,7,8,9]")).size == 9
  for id in 6..15 {
    expect batch.after(id, :answer("\"{"x".repeat(1_000_000)}\"")).is_empty()
  }

  expect batch.after(4, :answer("17")) == ["17"]
}

const districts = `{"name":"districts","method":"m"}`

test "the item that's ranged over gives the cause before a placeholder, in any order of answers" {
  var batch = started([
    districts,
    `{"name":"totals","method":"m","each":"districts/*","args":{"$from":"districts/*"}}`,
    `{"name":"verified","method":"m","each":"districts/*","args":{"$from":"districts/*"}}`,
    `{"name":"published","method":"m","each":"verified/*","args":{"$from":"totals/*"},"keep":true}`,
  ])
  expect batch.advance().size == 1
  expect batch.after(0, :answer("[231,232,233]")).size == 6

  var sent = List<Text>()
  var outcomes: List<(RequestId, Outcome)> = [
    (4, :answer("5")),
    (5, error("still counting")),
    (6, error("still counting")),
    (7, :answer("true")),
    (8, error("recount")),
    (9, :answer("true")),
  ]
  while not outcomes.is_empty() {
    (id, outcome) = outcomes.remove(each(0..outcomes.size))
    sent.append(batch.after(id, outcome))
  }

  expect sent == ["5"]
  expect batch.after(10, :answer("5")).is_empty() and batch.is_done()
  expect reply.line(batch.board).trim()
    == `{"answers":{"published":{"items":[{"ok":5},{"spoiled":X},{"spoiled":Y}]}}}`
      .replace("X", cause("verified", [1], "worker_error", "recount"))
      .replace("Y", cause("totals", [2], "worker_error", "still counting"))
}

test "an item that ranges over an inner fan-out depends on all of it" {
  (path, outcome) = each(
    ("checked/*/*", `[{"items":[{"ok":"x"},{"spoiled":S}]},{"items":[{"ok":"x"}]},{"items":[]}]`),
    ("checked/*", `[{"spoiled":S},{"ok":"x"},{"ok":"x"}]`),
  )
  var batch = started([
    districts,
    `{"name":"stations","method":"stations","each":"districts/*","args":{"$from":"districts/*"}}`,
    `{"name":"checked","method":"check","each":"stations/*/*","args":{"$from":"stations/*/*"}}`,
    `{"name":"last","method":"echo","each":"P","args":"x","keep":true}`.replace("P", path),
  ])
  while not batch.is_done() {
    for ready in batch.advance() {
      batch.settle(ready.request, match (ready.method[..], ready.args[..]) {
        ("m", _) => :answer("[231,232,233]")
        ("stations", "231") => :answer("[1,2]")
        ("stations", "232") => :answer("[3]")
        ("stations", _) => :answer("[]")
        ("check", "2") => error("torn seal")
        else => :answer(ready.args)
      })
    }
  }

  expect reply.line(batch.board).trim() == `{"answers":{"last":{"items":X}}}`.replace(
    "X",
    outcome.replace("S", cause("checked", [0, 1], "worker_error", "torn seal")),
  )
}

test "what waits for an expired request goes first, and the rest keep their order" {
  var batch = started([
    `{"name":"slow","method":"m"}`,
    `{"name":"list","method":"m"}`,
    `{"name":"wide","method":"m","each":"list/*","args":{"$from":"list/*"}}`,
    `{"name":"spoiled","method":"m","args":{"$from":"slow"}}`,
    `{"name":"next","method":"m","args":{"$from":"spoiled","else":0}}`,
  ])
  expect batch.advance().size == 2
  batch.settle(1, :answer("[1,2,3]"))
  expect batch.advance(should_pause: () => true).is_empty() and batch.has_due(:normal)

  batch.expire(Set.of([0]), Failure(:timeout, "expired"))
  expect batch.advance(:urgent, should_pause: () => true).is_empty() and batch.has_due(:urgent)
  expect batch.advance(:urgent).map(ready => ready.args) == ["0"] and not batch.has_due(:urgent)
  expect batch.advance().map(ready => ready.args) == ["1", "2", "3"]
}
