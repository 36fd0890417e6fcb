// Returns why a batch is refused, if it has `call` after one that's named "a".
fn refusal(call: Str) -> Text {
  _ = parse(`{"calls":[{"name":"a","method":"m"},` + call + "]}") catch e {
    return e.public_message()
  }

  "accepted"
}

test "a call needs only a name and a method" {
  [call] = parse(`{"calls":[{"name":"a","method":"town.find"}]}`) else panic("not one call")
  expect (call.name, call.method, call.is_kept, call.depth()) == ("a", "town.find", false, 0)
  expect call.args.fill([]) == "null"
}

expect parse(`{"calls":[]}`).is_empty()
expect refusal(`{"name":"b","method":"m","each":"a/*/*","args":{"$from":"a/*"}}`) == "accepted"

test "a line that isn't a batch is refused" {
  expect parse(
    each("", "hello", "[]", `{}`, `{"calls":{}}`, `{"calls":[],"x":1}`)
  ) fails json.Error { .. }
}

test "a refusal says where the mistake is" {
  (fields, reason) = each(
    (`"name":"a"`, `"calls[1].name": is already an earlier call's name`),
    (`"name":"b/c"`, `"calls[1].name": must be 1 to 64 letters`),
    (`"name":"b","args":{"$from":"b"}`, `must begin with an earlier call's name`),
    (`"name":"b","each":"c/*"`, `"calls[1].each": must begin with an earlier call's name`),
    (`"name":"b","each":"a/*/id"`, `"calls[1].each": must end with /*`),
    (`"name":"b","args":{"$from":"a/*"}`, `"calls[1].args": has a placeholder with more stars`),
    (`"name":"b","keep":"yes"`, `"calls[1].keep"`),
    (`"name":"b","within":"300.0000000000000000"`, `"calls[1].within": must be a number`),
    (`"name":"b","kep":true`, `"calls[1].kep"`),
  )
  expect refusal("\{\"method\":\"m\",{fields}}").contains(reason)
}

test "a batch may have 10,000 calls and no more" {
  calls = List.filled_by(10_000, i => "\{\"name\":\"c{i}\",\"method\":\"m\"}")
  expect refusal(calls[1..].join(",")) == "accepted"
  expect refusal(calls.join(",")) == `"calls": has over 10000 calls`
}

test "a time limit is a whole number of milliseconds, up to an hour" {
  cases: List<(Text, Duration?)> = [
    ("null", none),
    ("1", 1ms),
    ("3e2", 300ms),
    ("300.0", 300ms),
    ("3600000", 1h),
  ]
  (written, limit) = each(cases)
  expect parse(`{"calls":[{"name":"a","method":"m","within":X}]}`.replace("X", written))[0].within
    == limit
}
