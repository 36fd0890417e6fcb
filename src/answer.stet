// Reads the line in which a worker answers. Whatever is wrong with one that has an id fails only
// that request, since ending the connection would fail other callers' requests too.
import json { Json }
import ./failure { Failure, Outcome }
import ./id_finder { IdFinder }
import ./limits

// The line is copied as it grows, as it's decoded, and on its way to the hub.
const bytes_per_line_byte = 5

pub data Answer { id: Int, outcome: Outcome }

data Written is Json { id: Int, ok: json.RawJson?, error: json.RawJson? }

// A line that's arriving. Once it has been dropped, the rest is only searched for the id.
pub type Line = held(List<u8>) | dropped(why: Failure, finder: IdFinder)

pub fn Line.add(edit self, piece: [u8], has_room: fn(Int) -> Bool) {
  // A line is held whole or not at all, and never beyond the limit.
  claim if self is :held(bytes) {
    bytes.size <= limits.max_answer_line_size
      and old self is :held(before)
      and bytes == before + piece
  }

  if self is :held(bytes) and reason_to_drop(bytes.size + piece.size, has_room) is some(why) {
    self = :dropped(why, IdFinder(bytes))
  }

  match edit self {
    :held(bytes) => bytes.extend(piece)
    :dropped(_, finder) => finder.add(piece)
  }
}

fn reason_to_drop(size: Int, has_room: fn(Int) -> Bool) -> Failure? {
  if size > limits.max_answer_line_size {
    Failure(:too_large, "the answer is over {limits.max_value_size} bytes")
  } else if not has_room(size * bytes_per_line_byte) {
    failure.overloaded()
  } else {
    none
  }
}

// Returns none if the line has no id.
pub fn Line.answer(self) -> Answer? {
  match self {
    :dropped(why, finder) => failed(finder, why)
    :held(bytes) => {
      // The decoder's message could quote a garbled line, which may hold another caller's answer.
      written = json.decode<Written>(bytes) catch _ {
        return failed(IdFinder(bytes), Failure(:bad_answer, "the worker's line is malformed"))
      }

      Answer { id: written.id, outcome: written.outcome() }
    }
  }
}

fn failed(finder: IdFinder, take why: Failure) -> Answer? {
  Answer { id: try finder.id, outcome: :failure(why) }
}

// Many JSON libraries write both members, with the unused one as null.
fn is_unused(member: json.RawJson?) -> Bool { member?.text() is none | some("null") }

fn Written.outcome(self) -> Outcome {
  if is_unused(@error) and @ok is some(value) { return :answer(value.text()) }
  if is_unused(@ok) and @error is some(error) and json.unquote(error.text()) is some(message) {
    return :failure(Failure(:worker_error, message))
  }

  :failure(Failure(:bad_answer, "a worker has to send either ok or an error string"))
}
