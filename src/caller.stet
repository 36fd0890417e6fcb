// Handles a caller's connection: one line in and one line out for each batch.
import shared_state
import tasks
import server/listener
import ./batch { Batch, Ready }
import ./deadlines { Deadlines }
import ./failure { Outcome }
import ./hub { BatchId, Settled, Shared, batch_closed }
import ./limits
import ./memory
import ./plan
import ./reply
import ./request { RequestId }
import ./reuse { Reuse }
import ./wire

pub const options: listener.Options = listener.Options {
  files_per_connection: 0,
  memory_per_connection: 1 << 20,
  shutdown_timeout: 4s,
}

// SIGTERM doesn't end a wait for outcomes, so a batch has to notice it, and then time out soon
// enough to reply within `shutdown_timeout`.
const shutdown_check_interval = 1s
const shutdown_grace = 1s

// However a batch ends, dropping this takes its requests out of the hub.
unique type OpenBatch { id: BatchId } cleanup close(id)

fn close(id: BatchId) {
  shared_state.change(Shared, (hub, tx) => {
    hub.close_batch(edit tx, id)
    tx.wake_all(batch_closed)
  })
}

pub fn handle_connection(edit connection: listener.Connection, timeout: Duration) {
  loop {
    connection.mark_idle()
    line = read_line(edit connection)
      else return connection.send(wire.refusal(failure.overloaded().message))

    // There may not be time to reply to a batch that starts now.
    if listener.is_draining() {
      return connection.send(wire.refusal("the relay is shutting down"))
    }

    // A bad line closes the connection, since the client may be speaking some other protocol.
    calls = plan.parse(line) catch e { return connection.send(wire.refusal(e.public_message())) }
    var batch = Batch(calls)
    run(edit connection, edit batch, timeout)
    line_back = reply_to(edit connection, batch)
    connection.send(line_back)
    connection.flush()  // Otherwise this reply could be held back until the next batch ends.
  }
}

// Returns none if there's no room to parse the line. That's checked as each part arrives, since
// many lines that are arriving together could use up the memory. A caller that has sent nothing
// isn't refused, since there may be room by the time that it does.
fn read_line(edit connection: listener.Connection) -> List<u8>? {
  var size: Size = 0
  loop {
    size += connection.buffered()[size..].find_or_end('\n')
    if size > limits.max_batch_line_size + "\r".size { fail listener.EndReason.too_long }
    if size > 0 and not memory.has_room_to_parse(connection.buffered()[..size]) {
      connection.skip_line()
      return none
    }

    if size < connection.buffered_size() { break }
    connection.fill_buffer()
  }

  connection.read_line(limits.max_batch_line_size)
}

// This takes the batch, so that a caller that reads slowly doesn't keep its answers in memory too.
fn reply_to(edit connection: listener.Connection, take batch: Batch) -> Text {
  size = reply.max_size(batch.board, let_others_run)
  connection.reserve_memory(size * reply.memory_per_byte) catch :full {
    return reply.overloaded_line(batch.board.calls)
  }

  reply.line(batch.board, size, let_others_run)
}

// What a running batch keeps about the requests that it has passed along. It's apart from the
// Batch, since requests time out while that's in the middle of a step.
type Running { id: BatchId, deadlines: Deadlines, reuse: Reuse = Reuse() }

fn run(edit connection: listener.Connection, edit batch: Batch, timeout: Duration) {
  deadlines = Deadlines(Clock.monotonic() + timeout)
  id = shared_state.change(Shared, (hub, _) => hub.open_batch())
  _open_batch = OpenBatch { id }
  var running = Running { id, deadlines }
  loop {
    running.pass_along(edit batch)
    if batch.is_done() { return }
    if listener.is_draining() {
      running.deadlines.batch = min(running.deadlines.batch, Clock.monotonic() + shutdown_grace)
    }

    now = Clock.monotonic()
    if now >= running.deadlines.batch { return batch.time_out() }
    time_left = max(running.deadlines.soonest() - now, 0s)

    // A caller that has closed its sending side may still be reading, so that doesn't end the
    // batch.
    _ = connection.wait_for(
      id.notify(),
      min(time_left, shutdown_check_interval),
      () => shared_state.read(Shared, hub => hub.has_outcomes(id)),
    )
    running.time_out_late_requests()
    for settled in shared_state.change(Shared, (hub, _) => hub.take_outcomes(id)) {
      running.receive(edit batch, settled.value)
    }
  }
}

fn Running.receive(edit self, edit batch: Batch, settled: Settled) {
  if not @reuse.is_shared(settled.request, settled.outcome) {
    return @settle(edit batch, settled.request, settled.outcome)
  }

  outcome = Frozen.of(to_keep(batch, settled.outcome))
  for request in @reuse.end(settled.request, outcome) {
    @settle(edit batch, request, outcome.value)
  }
}

// A shared outcome is kept until its batch ends. So an answer that no request could take is kept as
// its failure, or a batch could hold many times its quota.
fn to_keep(batch: Batch, outcome: Outcome) -> Outcome {
  if not has_room_for(outcome) { return :failure(failure.overloaded()) }
  if outcome is :answer(text) and batch.board.answer_failure(text.size) is some(why) {
    return :failure(why)
  }

  outcome
}

fn Running.settle(edit self, edit batch: Batch, request: RequestId, outcome: Outcome) {
  @between_steps()
  if has_room_for(outcome) {
    batch.settle(request, outcome)
  } else {
    batch.settle(request, :failure(failure.overloaded()))
  }
}

// An answer that's too large is never parsed.
fn has_room_for(outcome: Outcome) -> Bool {
  :answer(text) = outcome else return true
  text.size > limits.max_value_size or memory.has_room_to_parse(text)
}

fn Running.pass_along(edit self, edit batch: Batch) {
  loop {
    requests = batch.advance(() => @between_steps(), memory.has_room)
    if requests.is_empty() { return }

    // The hub copies the arguments, and so does `reuse` if they may be asked again.
    if memory.has_room(requests.sum(ready => ready.args.size * (1 + Int(ready.reuses)))) {
      known = @submit(batch, requests)
      if known.is_empty() { return }
      for (request, outcome) in known { @settle(edit batch, request, outcome.value) }
    } else {
      for ready in requests { batch.settle(ready.request, :failure(failure.overloaded())) }
    }
  }
}

// Gives the hub the requests that workers have to be asked. Returns those that an equal one has an
// outcome for already.
fn Running.submit(
  edit self,
  batch: Batch,
  take requests: List<Ready>,
) -> List<(RequestId, Frozen<Outcome>)> {
  var to_send = List<Ready>(), known = List<(RequestId, Frozen<Outcome>)>()
  for ready in take requests {
    request = ready.request
    match @reuse.add(ready) {
      :send => to_send.push(ready)
      :wait => {}
      :settle(outcome) => {
        known.push((request, outcome))
        continue
      }
    }

    limit = batch.time_limit(request) else continue
    @deadlines.add(request, Clock.monotonic() + limit)
  }

  shared_state.change(Shared, (hub, tx) => hub.submit(edit tx, @id, to_send))
  known
}

// However busy a batch is, other tasks get their turns, and its own requests time out on time.
fn Running.between_steps(edit self) {
  let_others_run()
  @time_out_late_requests()
}

// The timeouts go through the hub, to take their places among the workers' answers.
fn Running.time_out_late_requests(edit self) {
  if not @deadlines.has_requests() { return }
  late = @deadlines.take_late(Clock.monotonic())
  if late.is_empty() { return }
  unwanted = @reuse.time_out(late)
  withdrawn = shared_state.change(Shared, (hub, tx) => {
    hub.time_out(edit tx, @id, late)
    hub.withdraw(@id, unwanted)
  })

  for request in withdrawn { @reuse.withdraw(request) }
}

// If the task has been canceled, its next wait on the connection ends it.
fn let_others_run() { _ = tasks.yield_now() }
