import ./failure { Failure }
import ./reply

fn batch_of(calls: [Str]) -> Batch { Batch(plan.parse("\{\"calls\":[{calls.join(",")}]}")) }

// Returns the arguments of the requests that this outcome makes ready.
fn Batch.after(edit self, id: RequestId, outcome: Outcome) -> List<Text> {
  @settle(id, outcome)
  @advance().map(ready => ready.args)
}

// Requests 4 and 5, the two districts' totals, have been sent. Their winners will be 6 and 7.
fn election() -> Batch {
  var batch = batch_of([
    `{"name":"districts","method":"m"}`,
    `{"name":"totals","method":"m","each":"districts/*","args":{"$from":"districts/*"}}`,
    `{"name":"winners","method":"m","each":"totals/*","args":{"$from":"totals/*"},"keep":true}`,
    `{"name":"sum","method":"m","args":{"$from":"totals"},"keep":true}`,
  ])
  expect batch.advance() == [Ready { request: 0, method: "m", args: "null" }]
  expect batch.after(0, :answer(`["N","S"]`)) == [`"N"`, `"S"`]
  batch
}

test "each item moves on without the others, and lists keep their order" {
  var batch = election()
  expect batch.after(5, :answer("20")) == ["20"]
  expect batch.after(7, :answer(`"Bo"`)).is_empty()
  expect batch.after(4, :answer("10")) == ["10", "[10,20]"]
  expect batch.after(3, :answer("30")).is_empty() and not batch.is_done()
  expect batch.after(6, :answer(`"Al"`)).is_empty() and batch.is_done()
  expect reply.line(batch.board).trim()
    == `{"answers":{"winners":{"items":[{"ok":"Al"},{"ok":"Bo"}]},"sum":{"ok":30}}}`
}

test "a timeout spoils only what depends on the late request" {
  var batch = election()
  expect batch.after(4, :answer("10")) == ["10"]
  expect batch.after(6, :answer(`"Al"`)).is_empty()
  batch.time_out()
  expect batch.is_done()

  late = `{"call":"totals","at":[1],"kind":"timeout","message":"no worker answered in time"}`
  expected = `{"answers":{"winners":{"items":[{"ok":"Al"},{"spoiled":X}]},"sum":{"spoiled":X}}}`
  expect reply.line(batch.board).trim() == expected.replace("X", late)
}

test "the end of the longest chain names the failure at its start" {
  var calls: List<Text> = [`{"name":"c0","method":"m"}`]
  for i in 1..10_000 {
    args = "\{\"$from\":\"c{i - 1}\"}"
    calls.push("\{\"name\":\"c{i}\",\"method\":\"m\",\"args\":{args},\"keep\":{i == 9999}}")
  }

  var batch = batch_of([calls.join(",")])
  expect batch.advance().size == 1
  expect batch.after(0, :failure(Failure(:worker_error, "no"))).is_empty() and batch.is_done()
  cause = `{"call":"c0","at":[],"kind":"worker_error","message":"no"}`
  expect reply.line(batch.board).trim() == `{"answers":{"c9999":{"spoiled":` + cause + "}}}"
}

test "a request that there's no memory for fails by itself, and spoils what depends on it" {
  var batch = election()
  batch.settle(4, :answer("10"))
  batch.settle(5, :failure(Failure(:worker_error, "no")))
  expect batch.advance(has_room: _ => false).is_empty() and batch.is_done()

  short = `{"call":"winners","at":[0],"kind":"overloaded","message":"the relay is short of memory"}`
  cause = `{"call":"totals","at":[1],"kind":"worker_error","message":"no"}`
  expected = `{"answers":{"winners":{"items":[{"failed":X},{"spoiled":Y}]},"sum":{"spoiled":Y}}}`
  expect reply.line(batch.board).trim() == expected.replace("X", short).replace("Y", cause)
}

test "a fan-out that there's no memory for makes no items" {
  var batch = batch_of([`{"name":"a","method":"m"}`, `{"name":"b","method":"m","each":"a/*"}`])
  expect batch.advance().size == 1
  batch.settle(0, :answer("[1,2]"))
  expect batch.advance(has_room: _ => false).is_empty() and batch.is_done()
  expect batch.board.requests[1..].map(each => each.state) == [:failed(failure.overloaded())]
}

test "if there's no memory for the reply, each kept call fails" {
  short =
    `{"failed":{"call":"N","at":[],"kind":"overloaded","message":"the relay is short of memory"}}`
  expect reply.overloaded_line(election().board.calls).trim()
    == `{"answers":{"winners":X,"sum":Y}}`
      .replace("X", short.replace("N", "winners"))
      .replace("Y", short.replace("N", "sum"))
}

test "requests that are too large to send don't fail one that doesn't depend on them" {
  var batch = batch_of([
    `{"name":"districts","method":"m"}`,
    `{"name":"maps","method":"m","each":"districts/*"}`,
    `{"name":"atlas","method":"m","args":{"$from":"maps"}}`,
    `{"name":"index","method":"m","args":{"$from":"maps"}}`,
    `{"name":"town","method":"m"}`,
    `{"name":"mayor","method":"m","args":{"$from":"town"}}`,
  ])
  expect batch.advance().size == 2
  expect batch.after(0, :answer("[1,2,3,4,5,6,7,8,9]")).size == 9
  for id in 6..15 {
    expect batch.after(id, :answer("\"{"x".repeat(1_000_000)}\"")).is_empty()
  }

  expect batch.after(4, :answer("17")) == ["17"]
}

const districts = `{"name":"districts","method":"m"}`

fn error(message: Str) -> Outcome { :failure(Failure(:worker_error, message)) }

fn spoiled_by(call: Str, at: Str, message: Str) -> Text {
  cause = "\"call\":\"{call}\",\"at\":{at},\"kind\":\"worker_error\",\"message\":\"{message}\""
  "\{\"spoiled\":\{{cause}}}"
}

test "the item that's ranged over gives the cause before a placeholder, in any order of answers" {
  var batch = batch_of([
    districts,
    `{"name":"totals","method":"m","each":"districts/*","args":{"$from":"districts/*"}}`,
    `{"name":"verified","method":"m","each":"districts/*","args":{"$from":"districts/*"}}`,
    `{"name":"published","method":"m","each":"verified/*","args":{"$from":"totals/*"},"keep":true}`,
  ])
  expect batch.advance().size == 1
  expect batch.after(0, :answer("[231,232,233]")).size == 6

  var sent = List<Text>()
  var outcomes: List<(RequestId, Outcome)> = [
    (4, :answer("5")),
    (5, error("still counting")),
    (6, error("still counting")),
    (7, :answer("true")),
    (8, error("recount")),
    (9, :answer("true")),
  ]
  while not outcomes.is_empty() {
    (id, outcome) = outcomes.remove(each(0..outcomes.size))
    sent.append(batch.after(id, outcome))
  }

  expect sent == ["5"]
  expect batch.after(10, :answer("5")).is_empty() and batch.is_done()
  expect reply.line(batch.board).trim()
    == `{"answers":{"published":{"items":[{"ok":5},X,Y]}}}`
      .replace("X", spoiled_by("verified", "[1]", "recount"))
      .replace("Y", spoiled_by("totals", "[2]", "still counting"))
}

test "an item that ranges over an inner fan-out depends on all of it" {
  (path, outcome) = each(
    ("checked/*/*", `[{"items":[{"ok":"x"},S]},{"items":[{"ok":"x"}]},{"items":[]}]`),
    ("checked/*", `[S,{"ok":"x"},{"ok":"x"}]`),
  )
  var batch = batch_of([
    districts,
    `{"name":"stations","method":"stations","each":"districts/*","args":{"$from":"districts/*"}}`,
    `{"name":"checked","method":"check","each":"stations/*/*","args":{"$from":"stations/*/*"}}`,
    `{"name":"last","method":"echo","each":"P","args":"x","keep":true}`.replace("P", path),
  ])
  while not batch.is_done() {
    for ready in batch.advance() {
      batch.settle(ready.request, match (ready.method[..], ready.args[..]) {
        ("m", _) => :answer("[231,232,233]")
        ("stations", "231") => :answer("[1,2]")
        ("stations", "232") => :answer("[3]")
        ("stations", _) => :answer("[]")
        ("check", "2") => error("torn seal")
        else => :answer(ready.args)
      })
    }
  }

  expect reply.line(batch.board).trim() == `{"answers":{"last":{"items":X}}}`.replace(
    "X",
    outcome.replace("S", spoiled_by("checked", "[0,1]", "torn seal")),
  )
}

test "what waits for a late request goes first, and the rest keep their order" {
  var batch = batch_of([
    `{"name":"slow","method":"m"}`,
    `{"name":"list","method":"m"}`,
    `{"name":"wide","method":"m","each":"list/*","args":{"$from":"list/*"}}`,
    `{"name":"spoiled","method":"m","args":{"$from":"slow"}}`,
    `{"name":"next","method":"m","args":{"$from":"spoiled","else":0}}`,
  ])
  expect batch.advance().size == 2
  batch.settle(1, :answer("[1,2,3]"))
  expect batch.advance(() => true).is_empty() and batch.has_due()

  batch.expire(Set.of([0]), Failure(:timeout, "late"))
  expect batch.advance_urgent(() => true).is_empty() and batch.has_urgent()
  expect batch.advance_urgent().map(ready => ready.args) == ["0"] and not batch.has_urgent()
  expect batch.advance().map(ready => ready.args) == ["1", "2", "3"]
}
