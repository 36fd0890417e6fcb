// Handles a worker's connection.
import json { Json }
import net
import shared_state
import tasks
import server/auth_throttle
import server/config
import server/listener
import ./answer { Answer, Line }
import ./hub { Assignment, Shared, WorkerId }
import ./limits { Name, Slots }
import ./memory
import ./wire

pub const options: listener.Options = listener.Options {
  files_per_connection: 0,
  shutdown_timeout: 4s,
  queues_new_callers: false,  // An answer that's read late may miss its time limit.
}

const bytes_per_write = 64 << 10

// A stuck worker may not be reading, and has to be closed within a second even so.
const stuck_write_timeout = 250ms

type Methods = List<Name> where 1 <= it.size <= limits.max_methods_per_worker

// A worker's first line.
data Hello is Json { token: Text, serve: Methods, slots: Slots = 16 }

// How a worker's connection ends, once it has signed in.
type Ending =
  | broke_protocol(mistake: Text)
  | stuck
  | disconnected(listener.EndReason)  // It left or stopped reading, or the relay is shutting down.

// However the connection ends, dropping this takes the worker out of the hub.
unique type Registration { id: WorkerId } cleanup unregister(id)

fn unregister(id: WorkerId) {
  shared_state.change(Shared, (hub, tx) => hub.remove_worker(edit tx, id))
}

pub fn handle_connection(
  edit connection: listener.Connection,
  tokens: config.Tokens,
  timeout: Duration,
) {
  connection.mark_idle()
  line = connection.read_line(limits.max_hello_size)
  hello = json.decode_strict<Hello>(line) catch e {
    return connection.send(wire.refusal(e.public_message()))
  }

  match auth_throttle.verify_token_text(connection.socket, hello.token, tokens) {
    :valid(_) => serve(edit connection, hello, timeout)
    :invalid => connection.send(wire.refusal("wrong token"))
    :try_later => connection.send(wire.refusal("too many wrong tokens"))
  }
}

fn serve(edit connection: listener.Connection, hello: Hello, timeout: Duration) {
  var methods = Set<Text>()
  for method in hello.serve { methods.add(method) }
  id = shared_state.change(Shared, (hub, _) => hub.add_worker(methods, hello.slots))
  _registration = Registration { id }

  connection.send(wire.line(json.object().put("ready", true)))
  connection.flush()
  connection.read_timeout = options.idle_timeout
  connection.idle_timeout = forever  // It may have no work for days. Keepalive drops a dead one.

  match work(edit connection, id, timeout) {
    :broke_protocol(mistake) => {
      unregister(id)  // The refusal may have to wait, and no request should wait with it.
      connection.send(wire.refusal(mistake))
    }
    :stuck => {
      connection.write_timeout = stuck_write_timeout
      reason = "for {timeout}, each slot has held a request whose batch has ended"
      connection.send(wire.refusal(reason))
    }
    :disconnected(reason) => fail reason
  }
}

// Runs three tasks, and the first to end cancels the others. Reading and writing are apart because
// a worker may not read its next request until it has written an answer. If one task did both, each
// side could end up waiting for the other to read.
fn work(edit connection: listener.Connection, id: WorkerId, timeout: Duration) -> Ending {
  socket = connection.socket
  (ending, _, was_stuck) = tasks.race(
    () => read_answers(edit connection, id) catch reason { Ending.disconnected(reason) },
    () => send_requests(socket, id),
    () => remove_once_stuck(id, timeout),
  )

  // Removing a stuck worker cancels the read, or gets its next answer rejected. So being stuck
  // goes before whatever the reading ended with.
  if was_stuck { :stuck } else { ending }
}

// Removes the worker once it has been stuck for a whole `timeout` without a break. Returns false if
// it's canceled first.
fn remove_once_stuck(id: WorkerId, timeout: Duration) -> Bool {
  notify = id.stuck_notify()
  while notify.wait_until(forever, () => last_number_if_stuck(id) is not none) {
    number = last_number_if_stuck(id) else continue
    _ = notify.wait_until(timeout, () => last_number_if_stuck(id) != some(number))
    if tasks.is_canceled() { break }
    if shared_state.change(Shared, (hub, tx) => hub.remove_if_stuck(edit tx, id, number)) {
      return true
    }
  }

  false
}

fn last_number_if_stuck(id: WorkerId) -> Int? {
  shared_state.read(Shared, hub => hub.last_number_if_stuck(id))
}

fn send_requests(socket: net.Conn, id: WorkerId) {
  while id.notify().wait_until(forever, () => shared_state.read(Shared, hub => hub.has_work(id))) {
    if not tasks.yield_now() { return }  // Leave the work for a worker that's staying.
    assignments = shared_state.change(Shared, (hub, tx) => hub.assign(edit tx, id, bytes_per_write))
    match write(socket, id, assignments.map(request_line).join("")) {
      :sent => {}
      // The worker has left, but its last answers may still be unread. Returning would cancel the
      // task that reads them, which ends the connection itself once it has. Until then, this
      // worker stays blocked, and so has no work.
      :closed | :malformed => {}
      :timed_out | :canceled => return
    }
  }
}

// The worker is marked as blocked from when a write falls short, until all of it has been sent.
fn write(socket: net.Conn, id: WorkerId, lines: [u8]) -> Net.write {
  size = if Net.write_some(socket, lines) is :sent(count) { count } else { 0 }
  if size == lines.size { return :sent }

  shared_state.change(Shared, (hub, tx) => hub.set_blocked(edit tx, id, true))
  end = Net.write(socket, lines[size..])
  if end is :sent {
    shared_state.change(Shared, (hub, tx) => hub.set_blocked(edit tx, id, false))
  }

  end
}

fn request_line(request: Assignment) -> Text {
  "\{\"id\":{request.number},\"method\":{json.quote(request.method)},\"args\":{request.args}}\n"
}

// Runs until the worker breaks the protocol, or a read fails.
fn read_answers(edit connection: listener.Connection, id: WorkerId) -> Ending {
  loop {
    if not stays_for_shutdown(edit connection) { connection.mark_idle() }
    Answer { id: number, outcome } = read_line(edit connection).answer()
      else return :broke_protocol("an answer has to be a JSON object with an id")
    if not shared_state.change(Shared, (hub, tx) => hub.answer(edit tx, id, number, outcome)) {
      return :broke_protocol("request {number} isn't waiting for an answer")
    }
  }
}

// In a shutdown, the listener ends a connection that becomes idle, but running batches may still
// need this worker. So this waits for its next answer, or returns false once they have all ended.
fn stays_for_shutdown(edit connection: listener.Connection) -> Bool {
  if not listener.is_draining() { return false }
  connection.wait_for_input_or(
    hub.batch_closed,
    forever,
    () => not shared_state.read(Shared, hub => hub.has_batches()),
  ) is :input
}

fn read_line(edit connection: listener.Connection) -> Line {
  var line = Line.held([])
  loop {
    (piece, rest) = connection.buffered().cut('\n')
    is_whole = rest is not none
    line.add(piece, memory.has_room)
    connection.skip(piece.size + Int(is_whole))
    if is_whole { return line }
    connection.fill_buffer()
  }
}
