// Decides whether the process can afford more. The runtime ends a connection, with no reply, if it
// grows while over three quarters of the memory limit is in use. So whatever may be large asks here
// first, with no wait between asking and growing.
//
// `config.has_memory_for_growth` isn't enough, since it leaves out what connections hold, and each
// batch's answers are held by its caller's connection.
import runtime
import tasks
import server/config

// The rest is left for connections' buffers and for writing replies.
const usable_percent = 60

// This is where the runtime begins to end connections.
const reply_percent = 75

// A reply that needs no more than this is written however short memory is.
pub const small_reply = 64 << 10

const reply_wait = 30s
const check_interval = 10ms

// Waiting replies may hold the memory that each other need, and one that stops waiting soon frees
// its batch. So the others then wait a little longer, rather than all giving up together.
const waiter_left = tasks.Notify.new()
const extra_wait = 1s
const max_reply_wait = 60s

// Parsed JSON, or a parsed path, was measured at up to 50 times the size of its text.
const parsed_bytes_per_byte = 64

pub fn has_room(bytes: Int) -> Bool {
  config.has_memory_for_growth(bytes) and stays_within(usable_percent, bytes)
}

pub fn has_room_to_parse(text: [u8]) -> Bool { has_room(text.size * parsed_bytes_per_byte) }

// The listener's `reserve_memory` won't do. It gives up on a caller that has shut its sending side,
// and if memory is short, it then allows a slow link as little as 2 seconds to show progress.
pub fn wait_for_reply(bytes: Size, is_unwanted: fn() -> Bool) -> runtime.Reservation? {
  if reserve(bytes) is some(room) { return room }
  start = Clock.monotonic()
  var deadline = start + reply_wait, room: runtime.Reservation? = none
  while room is none and Clock.monotonic() < deadline and not is_unwanted() {
    has_one_left = waiter_left.watch(watch => {
      _ = tasks.sleep(check_interval)
      watch.was_woken()
    })

    if tasks.is_canceled() { break }
    if has_one_left {
      deadline = min(max(deadline, Clock.monotonic() + extra_wait), start + max_reply_wait)
    }

    room = reserve(bytes)
  }

  waiter_left.wake_all()
  room
}

// What's in use is only sampled, so the reservation keeps replies that start together from all
// counting on the same room.
fn reserve(bytes: Size) -> runtime.Reservation? {
  if stays_within(reply_percent, bytes) { runtime.reserve(bytes, is_lasting: false) } else { none }
}

fn stays_within(percent: Int, bytes: Int) -> Bool {
  limit = runtime.read(:memory_limit) else return true
  in_use = runtime.read(:memory) else return true
  in_use + bytes <= limit / 100 * percent
}
