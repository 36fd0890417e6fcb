// Request 0 has been sent, 1 needs its answer twice, and 2 fans out over it.
fn started(quota: Quota = Quota {}) -> Board {
  first = `{"name":"a","method":"m"}`
  pair = `{"name":"b","method":"m","args":[{"$from":"a/0"},{"$from":"a"}]}`
  fan = `{"name":"c","method":"m","each":"a/*","args":{"$from":"a/*"}}`
  var board = Board(plan.parse("\{\"calls\":[{first},{pair},{fan}]}"), quota)
  expect board.fill(0) == "null"
  board
}

fn Board.failure_kind(self, id: RequestId) -> failure.Kind? {
  if @requests[id].state is :failed(why) { why.kind } else { none }
}

test "a request waits until its placeholders can be filled" {
  var board = started()
  expect board.fill(1) is none
  board.answer(0, "[1.10, 12345678901234567890123]")
  expect board.fill(1) == "[1.10,[1.10,12345678901234567890123]]"
}

test "a failure spoils the requests and the fan-outs that point into it" {
  var board = started()
  board.give_up(0, Failure(:worker_error, "no"))
  expect board.fill(1) is none
  board.fan_out(2)
  expect board.requests[1..].all(spoiled => spoiled.state == :spoiled(0))
}

test "a path that doesn't fit the answer is the failure of the request that has it" {
  var board = started()
  board.answer(0, "7")
  expect board.fill(1) is none
  board.fan_out(2)
  expect board.failure_kind(1) == :missing and board.failure_kind(2) == :not_a_list
}

test "a fan-out as a whole names its first bad item, and not the quickest" {
  var board = started()
  board.answer(0, `["x","y"]`)
  board.fan_out(2)
  expect board.fill(3) == `"x"` and board.fill(4) == `"y"`

  board.give_up(4, Failure(:worker_error, "quick"))
  board.gather(2)
  expect request.status(board.requests, 2) == :pending
  board.give_up(3, Failure(:worker_error, "slow"))
  board.gather(2)
  expect request.status(board.requests, 2) == :bad(3)
}

test "an answer is bad if it looks like a placeholder, repeats a name or is too deep" {
  deep = "[".repeat(101) + "]".repeat(101)
  for text in [`[{"$from":"a"}]`, `{"\u0024from":1}`, `{"x":1,"x":2}`, deep[..]] {
    var board = started()
    board.answer(0, text)
    expect board.failure_kind(0) == :bad_answer
  }
}

test "an answer or arguments may be as large as the quota, and no larger" {
  value_size = each(4, 5, 8, 9)
  var board = started(Quota { value_size })
  board.answer(0, "[1,2]")
  expect (board.failure_kind(0) == :too_large) == (value_size < 5)
  expect (board.fill(1) == "[1,[1,2]]") == (value_size == 9)
  expect (board.failure_kind(1) == :too_large) == (5 <= value_size < 9)
}

test "the value of the item that's ranged over isn't sent, and counts toward no limit" {
  calls = `{"calls":[{"name":"a","method":"m"},{"name":"b","method":"m","each":"a/*","args":1}]}`
  var board = Board(plan.parse(calls), Quota { value_size: 12, bytes: 12 })
  expect board.fill(0) == "null"
  board.answer(0, "[1234567890]")
  board.fan_out(1)
  expect board.fill(2) == "1" and board.argument_bytes == "1".size + "a/*".size
}

test "a fan-out that doesn't fit fails alone" {
  var board = started(each(Quota { requests: 5 }, Quota { bytes: 17 }))
  board.answer(0, "[1,2,3]")
  board.fan_out(2)
  expect board.failure_kind(2) == :too_large
  expect board.fill(1) == "[1,[1,2,3]]"
}

test "a batch stops sending once it has used up its bytes, but still takes answers" {
  var board = started(Quota { requests: 6, bytes: 19 })
  board.answer(0, "[1,2,3]")
  board.fan_out(2)
  expect board.fill(3) == "1"
  expect board.fill(4) is none and board.failure_kind(4) == :too_large
  board.answer(3, "10")
  expect request.status(board.requests, 3) == :good
}

test "an answer that doesn't fit in the batch leaves room for one that does" {
  var board = started(Quota { bytes: 14 })
  board.answer(0, "[1,2]")
  board.fan_out(2)
  expect board.fill(3) == "1" and board.fill(4) == "2"
  board.answer(3, "1234567890")
  board.answer(4, "123456789")
  expect board.failure_kind(3) == :too_large and request.status(board.requests, 4) == :good
}

expect parse_answer("[".repeat(100) + "1" + "]".repeat(100)).json().size == 201
expect parse_answer(`"\ud83d"`) == :text("\u{fffd}")

test "an answer isn't written longer than it came" (sample: json.Sample, character: Char) {
  for text in [sample.tree().json(), "\"{character}\"", `"\b\f\n\r\t\/"`] {
    answer = parse_answer(text) catch _ { continue }
    expect answer.json().size <= text.size
  }
}

test "a stand-in counts toward the size limits where it's used, and only there" {
  (is_used, value_size) = (each(true, false), each(6, 7))
  second = `{"name":"b","method":"m","args":[{"$from":"a","else":12345}]}`
  calls = plan.parse(`{"calls":[{"name":"a","method":"m"},` + second + "]}")
  var board = Board(calls, Quota { value_size })
  expect board.fill(0) == "null"
  if not is_used {
    board.answer(0, "1")
    expect board.fill(1) == "[1]" and board.argument_bytes == 1
    return
  }

  board.give_up(0, Failure(:worker_error, "no"))
  expect (board.fill(1) == "[12345]") == (value_size == 7)
  expect (board.failure_kind(1) == :too_large) == (value_size == 6)
}
