// Writes the line that a caller gets when its batch is done.
import json
import ./board { Board }
import ./failure { Failure }
import ./limits
import ./plan { Call }
import ./request { RequestId }

// The most that's written around one outcome, or around all of them.
const wrapping_size = 16

pub fn line(board: Board) -> Text {
  claim result.bytes == reply_of(board)

  line_of(board.calls, call => outcome(board, call))
}

// The reply as README.md describes it. It has the outcome of each kept call, and nothing else.
spec fn reply_of(board: Board) -> [u8] {
  members = range_list(0, board.calls.size)
    .filter(call => board.calls[call].is_kept)
    .map(call => json.quoted(board.calls[call].name) + ":" + outcome_of(board, call))
  `{"answers":{` + members.join(",") + "}}\n"
}

spec fn outcome_of(board: Board, id: Int) -> [u8] {
  decreases (board.requests.size - id, 0)

  one = board.requests.get(id) else return []
  match one.state {
    :answered(answer) => `{"ok":` + answer.json_text() + without_of(board, one.without) + "}"
    :failed(_) => `{"failed":` + cause_of(board, id) + "}"
    :spoiled(origin) => `{"spoiled":` + cause_of(board, origin) + "}"
    :fanned(items, _, _) if id < items.first => `{"items":[`
      + outcomes_of(board, items.first, items.count).join(",")
      + "]"
      + without_of(board, one.without)
      + "}"
    else => []
  }
}

spec fn outcomes_of(board: Board, first: Int, count: Int) -> [[u8]] {
  decreases (board.requests.size - first, count)
  claim result.size == max(count, 0) or first + count > board.requests.size
  claim every index, text in result { text == outcome_of(board, first + index) }

  if count <= 0 or first + count > board.requests.size { return [] }
  outcomes_of(board, first, count - 1) + [outcome_of(board, first + count - 1)]
}

spec fn without_of(board: Board, origins: [RequestId]) -> [u8] {
  if origins.is_empty() { return [] }
  more = if origins.size > 10 { `,"more":true` } else { "" }
  `,"without":[`
    + origins[..min(origins.size, 10)].map(origin => cause_of(board, origin)).join(",")
    + "]"
    + more
}

spec fn cause_of(board: Board, id: Int) -> [u8] {
  origin = board.requests.get(id) else return []
  :failed(why) = origin.state else return []
  `{"call":`
    + json.quoted(board.calls[origin.call].name)
    + `,"at":[`
    + origin.position.map(index => signed_decimal(index)).join(",")
    + `],"kind":`
    + json.quoted(why.kind.name)
    + `,"message":`
    + json.quoted(why.message)
    + "}"
}

// The reply to a batch whose own reply there's no memory for.
pub fn overloaded_line(calls: [Call]) -> Text {
  line_of(
    calls,
    call => "\{\"failed\":{written_cause(calls[call].name, [], failure.overloaded())}}",
  )
}

// The most that `line` needs, since it holds up to four copies of the text as it joins the parts.
pub fn memory_needed(board: Board) -> Int {
  var size = wrapping_size + kept(board.calls).sum(call => board.calls[call].name.size)
  for id, each in board.requests {
    if not board.calls[each.call].is_kept { continue }
    size += wrapping_size + match each.state {
      :answered(_) => each.answer_size + without(board, each.without).size
      :failed(_) => cause(board, id).size
      :spoiled(origin) => cause(board, origin).size
      :fanned(_, _, _) => without(board, each.without).size
      :waiting | :sent => panic("the batch isn't done")
    }
  }

  4 * size
}

fn line_of(calls: [Call], write_outcome: fn(Size) -> Text) -> Text {
  members = kept(calls).map(call => "{json.quote(calls[call].name)}:{write_outcome(call)}")
  "\{\"answers\":\{{members.join(",")}}}\n"
}

fn kept(calls: [Call]) -> List<Size> {
  claim every index in result { index < calls.size and calls[index].is_kept }
  claim every index, call in calls {
    if call.is_kept { result.has(index) }
  }

  claim result.map(index => Int(index))
    == range_list(0, calls.size).filter(index => calls[index].is_kept)

  var indexes = List<Size>()
  for index, call in calls {
    if call.is_kept { indexes.push(index) }
  }

  indexes
}

// allow(may-not-terminate): Fan-outs nest no deeper than a path has stars.
fn outcome(board: Board, id: RequestId) -> Text {
  claim result.bytes == outcome_of(board, id)

  match board.requests[id].state {
    :answered(answer) => "\{\"ok\":{answer.json()}{without(board, board.requests[id].without)}}"
    :failed(_) => "\{\"failed\":{cause(board, id)}}"
    :spoiled(origin) => "\{\"spoiled\":{cause(board, origin)}}"
    :fanned(items, _, _) => {
      outcomes = List.filled_by(items.count, index => outcome(board, items.first + index))
      prove outcomes.map(text => text.bytes) == outcomes_of(board, items.first, items.count)
      "\{\"items\":[{outcomes.join(",")}]{without(board, board.requests[id].without)}}"
    }
    :waiting | :sent => panic("the batch isn't done")
  }
}

// The members that say what an outcome was made without, each after a comma.
fn without(board: Board, origins: [RequestId]) -> Text {
  claim result.bytes == without_of(board, origins)

  if origins.is_empty() { return "" }
  causes = origins.first_items(limits.max_causes).map(origin => cause(board, origin))
  more = if origins.size > limits.max_causes { `,"more":true` } else { "" }
  ",\"without\":[{causes.join(",")}]{more}"
}

fn cause(board: Board, id: RequestId) -> Text {
  claim result.bytes == cause_of(board, id)

  origin = board.requests[id]
  :failed(why) = origin.state else panic("the origin didn't fail")
  written_cause(board.calls[origin.call].name, origin.position, why)
}

fn written_cause(call: Str, position: [Size], why: Failure) -> Text {
  at = position.map(index => "{index}").join(",")
  (kind, message) = (json.quote(why.kind.name), json.quote(why.message))
  "\{\"call\":{json.quote(call)},\"at\":[{at}],\"kind\":{kind},\"message\":{message}}"
}
