// The sizes and quotas that keep one client from using up the relay. Sizes are in bytes.

pub const max_name_size = 64
pub const max_batch_line_size = 1 << 20
pub const max_requests = 10_000       // in one batch, counting each call and each item of a fan-out
pub const max_stars = 8               // in one path, which is how deeply a call can fan out
pub const max_value_size = 1 << 20    // of an answer, or of a request's filled arguments
pub const max_batch_bytes = 16 << 20  // of a batch's arguments, and again of its answers
pub const max_late_bytes = 16 << 20   // of the late answers that a batch keeps for `reuse`
pub const max_message_size = 500      // in a failure, which every request that it spoils repeats
pub const max_causes = 10             // in an outcome's `without`
pub const max_within_ms = 3_600_000

pub const max_hello_size = 64 << 10
pub const max_methods_per_worker = 256
pub const max_slots = 1024

// This leaves room for what's around the value. A longer line is skipped, and fails its request.
pub const max_answer_line_size = max_value_size + (64 << 10)

const name_bytes = ascii_set_where(c => c is 'a'..='z' | 'A'..='Z' | '0'..='9' | '_' | '-' | '.')

// The name of a call or a method.
pub type Name = Text where is_name(it), "must be 1 to 64 letters, digits, '_', '-' or '.'"

fn is_name(text: Str) -> Bool {
  1 <= text.size <= max_name_size and text.bytes.all(byte => name_bytes.has(byte))
}

// How many requests a worker is willing to have unanswered at once.
pub type Slots = Int where 1 <= it <= max_slots
