// Writes the batches that tests send, and the causes that they expect. None of it calls the code
// that writes a reply.
import ./failure { Failure, Outcome }

pub fn batch_of(calls: [Str]) -> Text { "\{\"calls\":[{calls.join(",")}]}" }

// The message can't have anything in it that JSON escapes.
pub fn cause(call: Str, at: [Int], kind: Str, message: Str) -> Text {
  indexes = at.map(index => "{index}").join(",")
  "\{\"call\":\"{call}\",\"at\":[{indexes}],\"kind\":\"{kind}\",\"message\":\"{message}\"}"
}

// The cause for a request whose own `within` ran out.
pub fn expired(call: Str, at: [Int]) -> Text {
  cause(call, at, "timeout", "no worker answered within the call's time limit")
}

// The cause for a request that was unanswered when its batch ended.
pub fn batch_ended(call: Str, at: [Int]) -> Text {
  cause(call, at, "timeout", "no worker answered in time")
}

pub fn overloaded(call: Str, at: [Int]) -> Text {
  cause(call, at, "overloaded", "the relay is short of memory")
}

// What a batch is given when a worker answers with an error.
pub fn error(message: Str) -> Outcome { :failure(Failure(:worker_error, message)) }
