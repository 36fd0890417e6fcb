// Writes the line that a caller gets when its batch is done.
import json
import ./board { Board }
import ./failure { Failure }
import ./limits
import ./plan { Call }
import ./request { RequestId }
import ./turns

// The most that's written around one outcome, or around all of them.
const wrapping_size = 16

// The reply is held once, and the answer that's being added to it up to three times more.
pub const memory_per_byte = 4

// Repeated causes can make this hundreds of megabytes, so it calls `between_steps`, where a server
// lets other tasks run. It first takes `capacity` bytes, so that they can't use that room.
pub fn line(board: Board, capacity: Size = 0, between_steps: fn() = turns.carry_on) -> Text {
  claim result.bytes == reply_of(board)

  var out = `{"answers":{`
  out.reserve(capacity)
  for at, call in kept(board.calls) {
    if at > 0 { out.add(",") }
    out.add("{json.quote(board.calls[call].name)}:")
    add_outcome(edit out, board, call, between_steps)
  }

  out.add("}}\n")
  out
}

// The reply as README.md describes it. It has the outcome of each kept call, and nothing else.
spec fn reply_of(board: Board) -> [u8] {
  members = range_list(0, board.calls.size)
    .filter(call => board.calls[call].is_kept)
    .map(call => json.quoted(board.calls[call].name) + ":" + outcome_of(board, call))
  `{"answers":{` + members.join(",") + "}}\n"
}

spec fn outcome_of(board: Board, id: Int) -> [u8] {
  decreases (board.requests.size - id, 0)

  one = board.requests.get(id) else return []
  match one.state {
    :answered(answer) => `{"ok":` + answer.json_text() + without_of(board, one.without) + "}"
    :failed(_) => `{"failed":` + cause_of(board, id) + "}"
    :spoiled(origin) => `{"spoiled":` + cause_of(board, origin) + "}"
    :fanned(items, _, _) if id < items.first => `{"items":[`
      + outcomes_of(board, items.first, items.count).join(",")
      + "]"
      + without_of(board, one.without)
      + "}"
    else => []
  }
}

spec fn outcomes_of(board: Board, first: Int, count: Int) -> [[u8]] {
  decreases (board.requests.size - first, count)
  claim result.size == max(count, 0) or first + count > board.requests.size
  claim every index, text in result { text == outcome_of(board, first + index) }

  if count <= 0 or first + count > board.requests.size { return [] }
  outcomes_of(board, first, count - 1) + [outcome_of(board, first + count - 1)]
}

spec fn without_of(board: Board, origins: [RequestId]) -> [u8] {
  if origins.is_empty() { return [] }
  more = if origins.size > 10 { `,"more":true` } else { "" }
  `,"without":[`
    + origins[..min(origins.size, 10)].map(origin => cause_of(board, origin)).join(",")
    + "]"
    + more
}

spec fn cause_of(board: Board, id: Int) -> [u8] {
  origin = board.requests.get(id) else return []
  :failed(why) = origin.state else return []
  `{"call":`
    + json.quoted(board.calls[origin.call].name)
    + `,"at":[`
    + origin.position.map(index => signed_decimal(index)).join(",")
    + `],"kind":`
    + json.quoted(why.kind.name)
    + `,"message":`
    + json.quoted(why.message)
    + "}"
}

// The reply to a batch whose own reply there's no memory for.
pub fn overloaded_line(calls: [Call]) -> Text {
  members = kept(calls).map(call => {
    name = calls[call].name
    "{json.quote(name)}:\{\"failed\":{written_cause(name, [], failure.overloaded())}}"
  })

  "\{\"answers\":\{{members.join(",")}}}\n"
}

// The most that `line` writes.
pub fn max_size(board: Board, between_steps: fn() = turns.carry_on) -> Size {
  var size = wrapping_size + kept(board.calls).sum(call => board.calls[call].name.size)
  for id, each in board.requests {
    if not board.calls[each.call].is_kept { continue }
    between_steps()
    size += wrapping_size + match each.state {
      :answered(_) => each.answer_size + without(board, each.without).size
      :failed(_) => cause(board, id).size
      :spoiled(origin) => cause(board, origin).size
      :fanned(_, _, _) => without(board, each.without).size
      :waiting | :sent => panic("the batch isn't done")
    }
  }

  size
}

fn kept(calls: [Call]) -> List<Size> {
  claim every index in result { index < calls.size and calls[index].is_kept }
  claim every index, call in calls {
    if call.is_kept { result.has(index) }
  }

  claim result.map(index => Int(index))
    == range_list(0, calls.size).filter(index => calls[index].is_kept)

  var indexes = List<Size>()
  for index, call in calls {
    if call.is_kept { indexes.push(index) }
  }

  indexes
}

// allow(may-not-terminate): Fan-outs nest no deeper than a path has stars.
fn add_outcome(edit out: Text, board: Board, id: RequestId, between_steps: fn()) {
  claim out.bytes == old out.bytes + outcome_of(board, id)

  between_steps()
  one = board.requests[id]
  match one.state {
    :answered(answer) => out.add("\{\"ok\":{answer.json()}{without(board, one.without)}}")
    :failed(_) => out.add("\{\"failed\":{cause(board, id)}}")
    :spoiled(origin) => out.add("\{\"spoiled\":{cause(board, origin)}}")
    :fanned(items, _, _) => {
      out.add(`{"items":[`)
      for index in 0..items.count {
        invariant out.bytes
          == old out.bytes + `{"items":[` + outcomes_of(board, items.first, index).join(",")

        if index > 0 { out.add(",") }
        add_outcome(edit out, board, items.first + index, between_steps)
      }

      out.add("]{without(board, one.without)}}")
    }
    :waiting | :sent => panic("the batch isn't done")
  }
}

// The members that say what an outcome was made without, each after a comma.
fn without(board: Board, origins: [RequestId]) -> Text {
  claim result.bytes == without_of(board, origins)

  if origins.is_empty() { return "" }
  causes = origins.first_items(limits.max_causes).map(origin => cause(board, origin))
  more = if origins.size > limits.max_causes { `,"more":true` } else { "" }
  ",\"without\":[{causes.join(",")}]{more}"
}

fn cause(board: Board, id: RequestId) -> Text {
  claim result.bytes == cause_of(board, id)

  origin = board.requests[id]
  :failed(why) = origin.state else panic("the origin didn't fail")
  written_cause(board.calls[origin.call].name, origin.position, why)
}

fn written_cause(call: Str, position: [Size], why: Failure) -> Text {
  at = position.map(index => "{index}").join(",")
  (kind, message) = (json.quote(why.kind.name), json.quote(why.message))
  "\{\"call\":{json.quote(call)},\"at\":[{at}],\"kind\":{kind},\"message\":{message}}"
}
