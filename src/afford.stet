// What a batch can afford: the memory that its requests, its answers and its reply need, and what
// takes their place when there's none. memory.stet says how much room the process has.
import ./batch { Batch, Ready }
import ./failure { Outcome }
import ./limits
import ./memory
import ./reply
import ./request { RequestId }
import ./turns

// The hub copies the arguments, and so does `reuse` if they may be asked again.
pub fn can_pass_along(requests: [Ready]) -> Bool {
  memory.has_room(requests.sum(ready => ready.args.size * (1 + Int(ready.reuses))))
}

// Gives a request its outcome, or fails it as `overloaded` if there's no room to parse its answer.
pub fn settle_or_overload(edit batch: Batch, request: RequestId, outcome: Outcome) {
  if has_room_for(outcome) {
    batch.settle(request, outcome)
  } else {
    batch.settle(request, :failure(failure.overloaded()))
  }
}

// A shared outcome is kept until its batch ends. So an answer that no request could take is kept as
// its failure, or a batch could hold many times its quota.
pub fn outcome_to_share(batch: Batch, outcome: Outcome) -> Outcome {
  if not has_room_for(outcome) { return :failure(failure.overloaded()) }
  if outcome is :answer(text) and batch.board.answer_failure(text.size) is some(why) {
    return :failure(why)
  }

  outcome
}

// An answer that's too large is never parsed.
fn has_room_for(outcome: Outcome) -> Bool {
  :answer(text) = outcome else return true
  text.size > limits.max_value_size or memory.has_room_to_parse(text)
}

// Waits for room to write a large reply, and returns one that says only `overloaded` if none comes.
// This takes the batch, so that a caller that reads slowly doesn't keep its answers in memory too.
pub fn reply_line(take batch: Batch, is_unwanted: fn() -> Bool) -> Text {
  size = reply.max_size(batch.board, turns.wait_in_line)
  bytes = size * reply.memory_per_byte
  if bytes <= memory.small_reply { return reply.line(batch.board, size, turns.wait_in_line) }
  _room =
    memory.wait_for_reply(bytes, is_unwanted) else return reply.overloaded_line(batch.board.calls)

  reply.line(batch.board, size, turns.wait_in_line)
}
