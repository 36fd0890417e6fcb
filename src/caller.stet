// Handles a caller's connection: one line in and one line out for each batch.
import shared_state
import server/listener
import ./afford
import ./batch { Batch, Ready }
import ./deadlines { Deadlines }
import ./failure { Outcome }
import ./hub { BatchId, Settled, Shared, batch_closed }
import ./limits
import ./memory
import ./plan
import ./request { RequestId }
import ./reuse { Reuse }
import ./turns { Turns }
import ./wire

pub const options: listener.Options = listener.Options {
  files_per_connection: 0,
  memory_per_connection: 1 << 20,
  shutdown_timeout: 4s,
}

// SIGTERM doesn't end a wait for outcomes, so a batch has to notice it, and then time out soon
// enough to reply within `shutdown_timeout`.
const shutdown_check_interval = 1s
const shutdown_grace = 1s

// However a batch ends, dropping this takes its requests out of the hub.
unique type OpenBatch { id: BatchId } cleanup close(id)

fn close(id: BatchId) {
  shared_state.change(Shared, (hub, tx) => {
    hub.close_batch(edit tx, id)
    tx.wake_all(batch_closed)
  })
}

pub fn handle_connection(edit connection: listener.Connection, timeout: Duration) {
  loop {
    connection.mark_idle()
    line = read_line(edit connection)
      else return connection.send(wire.refusal(failure.overloaded().message))

    // There may not be time to reply to a batch that starts now.
    if listener.is_draining() {
      return connection.send(wire.refusal("the relay is shutting down"))
    }

    // A bad line closes the connection, since the client may be speaking some other protocol.
    calls = plan.parse(line) catch e { return connection.send(wire.refusal(e.public_message())) }
    var batch = Batch(calls)
    run(edit connection, edit batch, timeout)
    line_back = afford.reply_line(batch, is_unwanted: () => Net.peek(connection.socket) is :broken)
    connection.send(line_back)
    connection.flush()  // Otherwise this reply could be held back until the next batch ends.
  }
}

// Returns none if there's no room to parse the line. That's checked as each part arrives, since
// many lines that are arriving together could use up the memory. A caller that has sent nothing
// isn't refused, since there may be room by the time that it does.
fn read_line(edit connection: listener.Connection) -> List<u8>? {
  var size: Size = 0
  loop {
    size += connection.buffered()[size..].find_or_end('\n')
    if size > limits.max_batch_line_size + "\r".size { fail listener.EndReason.too_long }
    if size > 0 and not memory.has_room_to_parse(connection.buffered()[..size]) {
      connection.skip_line()
      return none
    }

    if size < connection.buffered_size() { break }
    connection.fill_buffer()
  }

  connection.read_line(limits.max_batch_line_size)
}

// What a running batch keeps about the requests that it has passed along.
type Running {
  id: BatchId,
  deadlines: Deadlines,
  reuse: Reuse = Reuse(),
  turns: Turns,
  arrived: Deque<Frozen<Settled>> = Deque(),              // from the hub, and not yet received
  shares: Deque<(RequestId, Frozen<Outcome>)> = Deque(),  // what equal requests have yet to take
}

fn run(edit connection: listener.Connection, edit batch: Batch, timeout: Duration) {
  deadlines = Deadlines(Clock.monotonic() + timeout)
  id = shared_state.change(Shared, (hub, _) => hub.open_batch())
  _open_batch = OpenBatch { id }
  var running = Running { id, deadlines, turns: Turns() }
  loop {
    running.catch_up(edit batch)
    if batch.is_done() { return }
    if listener.is_draining() {
      running.deadlines.batch = min(running.deadlines.batch, Clock.monotonic() + shutdown_grace)
    }

    now = Clock.monotonic()
    if now >= running.deadlines.batch { return batch.end_early() }
    time_left = max(running.deadlines.soonest() - now, 0s)

    // A caller that has closed its sending side may still be reading, so that doesn't end the
    // batch.
    _ = connection.wait_for(
      id.notify(),
      min(time_left, shutdown_check_interval),
      () => shared_state.read(Shared, hub => hub.has_outcomes(id)),
    )
    running.collect()
  }
}

fn Running.collect(edit self) {
  for settled in shared_state.change(Shared, (hub, _) => hub.take_outcomes(@id)) {
    @deadlines.record_arrival(settled.request, settled.at)
    @arrived.push_back(settled)
  }
}

// Does all that can be done without waiting. Time limits go first, so that what waits for one goes
// on in time, and so that a request has timed out before it can be given an outcome that came late.
fn Running.catch_up(edit self, edit batch: Batch) {
  @turns.begin()
  loop {
    if @should_pause() {
      @expire_requests(edit batch)
    } else if batch.has_due(:urgent) {
      requests = batch.advance(:urgent, () => @should_pause(), memory.has_room)
      @pass_along(edit batch, requests)
    } else if @shares.pop_front() is some((request, outcome)) {
      afford.settle_or_overload(edit batch, request, outcome.value)
    } else if @arrived.pop_front() is some(settled) {
      @receive(edit batch, settled.value)
    } else if batch.has_due(:normal) {
      requests = batch.advance(:normal, () => @should_pause(), memory.has_room)
      @pass_along(edit batch, requests)
    } else {
      return
    }
  }
}

// However busy a batch is, other tasks get their turns, and it stops for its own time limits.
fn Running.should_pause(edit self) -> Bool {
  @turns.let_others_run()
  @deadlines.is_any_due()
}

fn Running.expire_requests(edit self, edit batch: Batch) {
  now = Clock.monotonic()
  @collect()
  expired = @deadlines.take_expired(now)
  if expired.is_empty() { return }
  unwanted = @reuse.expire(expired)
  for request in shared_state.change(Shared, (hub, _) => hub.withdraw(@id, unwanted)) {
    @reuse.withdraw(request)
  }

  batch.expire(expired, @deadlines.timeout(now))
}

fn Running.receive(edit self, edit batch: Batch, settled: Settled) {
  if not @reuse.is_shared(settled.request) {
    return afford.settle_or_overload(edit batch, settled.request, settled.outcome)
  }

  outcome = Frozen.of(afford.outcome_to_share(batch, settled.outcome))
  for request in @reuse.end(settled.request, outcome) { @shares.push_back((request, outcome)) }
}

fn Running.pass_along(edit self, edit batch: Batch, take requests: List<Ready>) {
  if requests.is_empty() { return }
  if afford.can_pass_along(requests) {
    @submit(batch, requests)
  } else {
    for ready in requests { batch.settle(ready.request, :failure(failure.overloaded())) }
  }
}

// Gives the hub the requests that workers have to be asked.
fn Running.submit(edit self, batch: Batch, take requests: List<Ready>) {
  var to_send = List<Ready>()
  for ready in take requests {
    request = ready.request
    match @reuse.add(ready) {
      :send => to_send.push(ready)
      :wait => {}
      :settle(outcome) => {
        @shares.push_back((request, outcome))
        continue
      }
    }

    limit = batch.time_limit(request) else continue
    @deadlines.add(request, @reuse.leader(request), Clock.monotonic() + limit)
    @turns.leave_line()
  }

  shared_state.change(Shared, (hub, tx) => hub.submit(edit tx, @id, to_send))
}
