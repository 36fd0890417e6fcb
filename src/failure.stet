// Why a request failed by itself, as opposed to being spoiled by another.
import ./limits

// README.md explains each of these to callers.
pub type Kind =
  | worker_error
  | no_worker
  | worker_lost
  | timeout
  | bad_answer
  | missing
  | not_a_list
  | too_large
  | overloaded

pub type Failure {
  pub readonly kind: Kind,
  pub readonly message: Text,
  pub readonly ends_batch: Bool = false,  // Nothing is sent after it, so no placeholder covers it.
}

pub fn Failure.new(kind: Kind, message: Str) -> Failure {
  Failure { kind, message: message.first_bytes(limits.max_message_size) }
}

// What came of a request that was passed along. An answer is JSON text.
pub type Outcome = answer(Text) | failure(Failure)

pub fn Outcome.has_failed_as(self, kind: Kind) -> Bool {
  self is :failure(why) and why.kind == kind
}

pub fn overloaded() -> Failure { Failure(:overloaded, "the relay is short of memory") }

// What an unanswered request fails with when `--timeout` or a shutdown ends its batch.
pub fn batch_ended() -> Failure {
  Failure { kind: :timeout, message: "no worker answered in time", ends_batch: true }
}
