// Writes the line that a caller gets when its batch is done.
import json
import ./board { Board }
import ./plan { Call }
import ./request { RequestId }

pub fn line(board: Board) -> Text {
  members =
    kept(board.calls).map(call => "{json.quote(board.calls[call].name)}:{outcome(board, call)}")
  "\{\"answers\":\{{members.join(",")}}}\n"
}

fn kept(calls: [Call]) -> List<Size> {
  claim every index in result { index < calls.size and calls[index].is_kept }
  claim every index, call in calls {
    if call.is_kept { result.has(index) }
  }

  var indexes = List<Size>()
  for index, call in calls {
    if call.is_kept { indexes.push(index) }
  }

  indexes
}

// allow(may-not-terminate): Fan-outs nest no deeper than a path has stars.
fn outcome(board: Board, id: RequestId) -> Text {
  match board.requests[id].state {
    :answered(answer) => "\{\"ok\":{answer.json()}}"
    :failed(_) => "\{\"failed\":{cause(board, id)}}"
    :spoiled(origin) => "\{\"spoiled\":{cause(board, origin)}}"
    :fanned(items, _) => {
      outcomes = List.filled_by(items.count, index => outcome(board, items.first + index))
      "\{\"items\":[{outcomes.join(",")}]}"
    }
    :waiting | :sent => panic("the batch isn't done")
  }
}

fn cause(board: Board, id: RequestId) -> Text {
  origin = board.requests[id]
  :failed(failure) = origin.state else panic("the origin didn't fail")
  json.object()
    .text("call", board.calls[origin.call].name)
    .put("at", origin.position)
    .text("kind", failure.kind.name)
    .text("message", failure.message)
    .finish()
}
