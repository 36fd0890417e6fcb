// Writes the line that a caller gets when its batch is done.
import json
import ./board { Board }
import ./failure { Failure }
import ./plan { Call }
import ./request { RequestId }

pub fn line(board: Board) -> Text { line_of(board.calls, call => outcome(board, call)) }

// The reply to a batch whose own reply there's no memory for.
pub fn overloaded_line(calls: [Call]) -> Text {
  line_of(
    calls,
    call => "\{\"failed\":{written_cause(calls[call].name, [], failure.overloaded())}}",
  )
}

// The most that `line` needs, since it holds up to four copies of the text as it joins the parts.
pub fn memory_needed(board: Board) -> Int {
  var size = board.answer_bytes
  for id, each in board.requests {
    if not board.calls[each.call].is_kept { continue }
    size += 100
    if request.status(board.requests, id) is :bad(origin)
        and board.requests[origin].state is :failed(why) {
      size += 200 + 6 * why.message.size  // A byte may have to be written as six, such as \u0001.
    }
  }

  4 * size
}

fn line_of(calls: [Call], outcome_of: fn(Size) -> Text) -> Text {
  members = kept(calls).map(call => "{json.quote(calls[call].name)}:{outcome_of(call)}")
  "\{\"answers\":\{{members.join(",")}}}\n"
}

fn kept(calls: [Call]) -> List<Size> {
  claim every index in result { index < calls.size and calls[index].is_kept }
  claim every index, call in calls {
    if call.is_kept { result.has(index) }
  }

  var indexes = List<Size>()
  for index, call in calls {
    if call.is_kept { indexes.push(index) }
  }

  indexes
}

// allow(may-not-terminate): Fan-outs nest no deeper than a path has stars.
fn outcome(board: Board, id: RequestId) -> Text {
  match board.requests[id].state {
    :answered(answer) => "\{\"ok\":{answer.json()}}"
    :failed(_) => "\{\"failed\":{cause(board, id)}}"
    :spoiled(origin) => "\{\"spoiled\":{cause(board, origin)}}"
    :fanned(items, _) => {
      outcomes = List.filled_by(items.count, index => outcome(board, items.first + index))
      "\{\"items\":[{outcomes.join(",")}]}"
    }
    :waiting | :sent => panic("the batch isn't done")
  }
}

fn cause(board: Board, id: RequestId) -> Text {
  origin = board.requests[id]
  :failed(why) = origin.state else panic("the origin didn't fail")
  written_cause(board.calls[origin.call].name, origin.position, why)
}

fn written_cause(call: Str, position: List<Size>, why: Failure) -> Text {
  json.object()
    .text("call", call)
    .put("at", position)
    .text("kind", why.kind.name)
    .text("message", why.message)
    .finish()
}
