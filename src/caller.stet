// Handles a caller's connection: one line in and one line out for each batch.
import server/listener
import ./afford
import ./batch { Batch }
import ./failure
import ./limits
import ./memory
import ./plan
import ./running
import ./wire

pub const options: listener.Options = listener.Options {
  files_per_connection: 0,
  memory_per_connection: 1 << 20,
  shutdown_timeout: 4s,
}

pub fn handle_connection(edit connection: listener.Connection, timeout: Duration) {
  loop {
    connection.mark_idle()
    line = read_line(edit connection)
      else return connection.send(wire.refusal(failure.overloaded().message))

    // There may not be time to reply to a batch that starts now.
    if listener.is_draining() {
      return connection.send(wire.refusal("the relay is shutting down"))
    }

    // A bad line closes the connection, since the client may be speaking some other protocol.
    calls = plan.parse(line) catch e { return connection.send(wire.refusal(e.public_message())) }
    var batch = Batch(calls)
    running.run(edit connection, edit batch, timeout)
    line_back = afford.reply_line(batch, is_unwanted: () => Net.peek(connection.socket) is :broken)
    connection.send(line_back)
    connection.flush()  // Otherwise this reply could be held back until the next batch ends.
  }
}

// Returns none if there's no room to parse the line. That's checked as each part arrives, since
// many lines that are arriving together could use up the memory. A caller that has sent nothing
// isn't refused, since there may be room by the time that it does.
fn read_line(edit connection: listener.Connection) -> List<u8>? {
  var size: Size = 0
  loop {
    size += connection.buffered()[size..].find_or_end('\n')
    if size > limits.max_batch_line_size + "\r".size { fail listener.EndReason.too_long }
    if size > 0 and not memory.has_room_to_parse(connection.buffered()[..size]) {
      connection.skip_line()
      return none
    }

    if size < connection.buffered_size() { break }
    connection.fill_buffer()
  }

  connection.read_line(limits.max_batch_line_size)
}
