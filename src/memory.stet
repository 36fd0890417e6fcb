// Decides whether the process can afford more. The runtime ends a connection, with no reply, if it
// grows while over three quarters of the memory limit is in use. So whatever may be large asks here
// first, with no wait between asking and growing.
//
// `config.has_memory_for_growth` isn't enough, since it leaves out what connections hold, and each
// batch's answers are held by its caller's connection.
import runtime
import server/config

// The rest is left for connections' buffers and for writing replies.
const usable_percent = 60

// Parsed JSON, or a parsed path, was measured at up to 50 times the size of its text.
const parsed_bytes_per_byte = 64

pub fn has_room(bytes: Int) -> Bool {
  if not config.has_memory_for_growth(bytes) { return false }
  limit = runtime.read(:memory_limit) else return true
  in_use = runtime.read(:memory) else return true
  in_use + bytes <= limit / 100 * usable_percent
}

pub fn has_room_to_parse(text: [u8]) -> Bool { has_room(text.size * parsed_bytes_per_byte) }
