// Tests what a batch replies when its placeholders cover failures, whatever order answers come in.
import json
import ./batch { Batch, Ready }
import ./failure { Outcome }
import ./plan
import ./reply
import ./samples { batch_of, cause, error }

fn work(ready: Ready) -> Outcome {
  match (ready.method[..], ready.args[..]) {
    ("totals", "231") => :answer("5")
    ("totals", "232") => error("still counting")
    ("totals", "233") => :answer("7")
    ("stations", "231") => :answer("[1,2]")
    ("stations", "232") => error("no list")
    ("stations", "233") => :answer("[3]")
    ("check", "1") => :answer("1")
    ("check", _) => error("torn seal")
    else => :answer(ready.args)
  }
}

// Returns the members of "answers", for a batch that has `calls` after the districts' totals.
fn answers(calls: [Str], districts: Str = "[231,232,233]") -> Text {
  start = [
    `{"name":"districts","method":"echo","args":X}`.replace("X", districts),
    `{"name":"totals","method":"totals","each":"districts/*","args":{"$from":"districts/*"}}`,
  ]
  var batch = Batch(plan.parse(batch_of([start.join(","), calls.join(",")])))
  var unanswered = batch.advance()
  while not batch.is_done() {
    // A longer list has too many orders, so it's answered backward.
    ready = unanswered.remove(
      if unanswered.size > 3 { unanswered.size - 1 } else { each(0..unanswered.size) }
    )
    batch.settle(ready.request, work(ready))
    unanswered.append(batch.advance())
  }

  reply.line(batch.board).trim_prefix(`{"answers":{`).trim_suffix("}}\n")
}

// The outcome of a call to echo that has these fields, and comes after `calls`.
fn echo(fields: Str, calls: [Str] = []) -> Text {
  last = `{"name":"last","method":"echo","keep":true,X}`.replace("X", fields)
  answers((calls + [last[..]])).trim_prefix(`"last":`)
}

fn still_counting(at: Int) -> Text { cause("totals", [at], "worker_error", "still counting") }

test "a placeholder covers its own failure and no other, and the answer says so" {
  missing = cause("last", [], "missing", "there's nothing at totals/3")
  cases: List<(Text, Text)> = [
    (`{"$from":"totals","skip":true}`, `{"ok":[5,7],"without":[C]}`),
    (`{"$from":"totals","skip":true,"else":0}`, `{"ok":[5,7],"without":[C]}`),
    (`{"$from":"totals/1","skip":true}`, `{"spoiled":C}`),
    (`{"$from":"totals","skip":false}`, `{"spoiled":C}`),
    (`{"$from":"totals","skip":null}`, `{"spoiled":C}`),
    (
      `[{"$from":"totals/1","else":0},{"$from":"totals","skip":true}]`,
      `{"ok":[0,[5,7]],"without":[C]}`,
    ),
    (`{"$from":"totals","else":0}`, `{"ok":0,"without":[C]}`),
    (`{"$from":"totals/1","else":null}`, `{"ok":null,"without":[C]}`),
    (`{"$from":"totals/0","else":0}`, `{"ok":5}`),
    (`[{"$from":"totals/1","else":0},{"$from":"totals/1"}]`, `{"spoiled":C}`),
    (`{"$from":"totals/3","else":0}`, "\{\"failed\":{missing}}"),
    (`{"else":1,"skip":2}`, `{"ok":{"else":1,"skip":2}}`),
  ]
  (args, outcome) = each(cases)
  expect echo("\"args\":{args}") == outcome.replace("C", still_counting(1))
}

test "a stand-in doesn't cover the item that's ranged over" {
  (path, second) = each(("districts/*", `{"ok":0,"without":[C]}`), ("totals/*", `{"spoiled":C}`))
  expect echo(`"each":"X","args":{"$from":"totals/*","else":0}`.replace("X", path))
    == "\{\"items\":[\{\"ok\":5},{second},\{\"ok\":7}]}".replace("C", still_counting(1))
}

test "a stand-in for a whole fan-out names just the item that would have spoiled it" {
  last = `{"name":"last","method":"echo","args":{"$from":"totals","else":0},"keep":true}`
  expect answers([last], "[231,232,232]")
    == `"last":{"ok":0,"without":[C]}`.replace("C", still_counting(1))
}

test "a request that used a stand-in and then failed passes on only its own failure" {
  again = `{"name":"again","method":"totals","args":{"$from":"totals/1","else":232}}`
  expect echo(`"args":{"$from":"again","else":0}`, [again])
    == `{"ok":0,"without":[X]}`.replace("X", cause("again", [], "worker_error", "still counting"))
}

const reported = `{"name":"reported","method":"echo","args":{"$from":"totals","skip":true}}`
const shown = `{"name":"shown","method":"echo","each":"reported/*","args":"x","keep":true}`
const page = `{"name":"page","method":"echo","args":{"$from":"shown"},"keep":true}`

test "what's left out carries down a chain" {
  items = `{"items":[{"ok":"x","without":[C]},{"ok":"x","without":[C]}],"without":[C]}`
  expect answers([reported, shown, page])
    == `"shown":X,"page":{"ok":["x","x"],"without":[C]}`
      .replace("X", items)
      .replace("C", still_counting(1))
}

test "what's left out carries through an empty list, with the first ten causes" {
  (count, more) = each((1, ""), (10, ""), (11, `,"more":true`), (12, `,"more":true`))
  causes = List.filled_by(min(count, 10), at => still_counting(at))
  expect answers([reported, shown, page], json.encode(List.filled(count, 232)))
    == `"shown":{"items":[],X},"page":{"ok":[],X}`.replace(
      "X",
      "\"without\":[{causes.join(",")}]{more}",
    )
}

test "bad items are skipped at every level, and an inner list that was never made is one item" {
  calls = [
    `{"name":"stations","method":"stations","each":"districts/*","args":{"$from":"districts/*"}}`,
    `{"name":"checked","method":"check","each":"stations/*/*","args":{"$from":"stations/*/*"}}`,
  ]
  causes = [
    cause("stations", [1], "worker_error", "no list"),
    cause("checked", [0, 1], "worker_error", "torn seal"),
    cause("checked", [2, 0], "worker_error", "torn seal"),
  ]
  expect echo(`"args":{"$from":"checked","skip":true}`, calls)
    == `{"ok":[[1],[]],"without":[X]}`.replace("X", causes.join(","))
}

test "skip changes nothing where the fan-out was never made" {
  (cover, outcome) = each(("", `{"spoiled":C}`), (`,"else":0`, `{"ok":0,"without":[C]}`))
  unmade = `{"name":"unmade","method":"echo","each":"totals/1/*"}`
  expect echo(`"args":{"$from":"unmade","skip":trueX}`.replace("X", cover), [unmade])
    == outcome.replace("C", still_counting(1))
}
