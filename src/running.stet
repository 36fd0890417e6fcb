// Runs a batch against the hub, until it's done or its time is up. This joins the batch's own rules
// to its deadlines and its equal requests, and decides the order in which things happen to it.
import shared_state
import server/listener
import ./afford
import ./batch { Batch, Priority, Ready }
import ./deadlines { Deadlines }
import ./failure { Outcome }
import ./hub { BatchId, Settled, Shared, batch_closed }
import ./memory
import ./request { RequestId }
import ./reuse { Reuse }
import ./turns { Turns }

// SIGTERM doesn't end a wait for outcomes, so a batch has to notice it, and then end soon enough to
// reply within the `shutdown_timeout` in caller.stet.
const shutdown_check_interval = 1s
const shutdown_grace = 1s

// However a batch ends, dropping this takes its requests out of the hub.
unique type OpenBatch { id: BatchId } cleanup close(id)

fn close(id: BatchId) {
  shared_state.change(Shared, (hub, tx) => {
    hub.close_batch(edit tx, id)
    tx.wake_all(batch_closed)
  })
}

// What a running batch keeps about the requests that it has passed along.
type Running {
  id: BatchId,
  deadlines: Deadlines,
  reuse: Reuse = Reuse(),
  turns: Turns,
  arrived: Deque<Frozen<Settled>> = Deque(),              // from the hub, and not yet received
  shares: Deque<(RequestId, Frozen<Outcome>)> = Deque(),  // what equal requests have yet to take
}

pub fn run(edit connection: listener.Connection, edit batch: Batch, timeout: Duration) {
  deadlines = Deadlines(Clock.monotonic() + timeout)
  id = shared_state.change(Shared, (hub, _) => hub.open_batch())
  _open_batch = OpenBatch { id }
  var running = Running { id, deadlines, turns: Turns() }
  loop {
    running.catch_up(edit batch)
    if batch.is_done() { return }
    if listener.is_draining() {
      running.deadlines.batch = min(running.deadlines.batch, Clock.monotonic() + shutdown_grace)
    }

    now = Clock.monotonic()
    if now >= running.deadlines.batch { return batch.end_early() }
    time_left = max(running.deadlines.soonest() - now, 0s)

    // A caller that has closed its sending side may still be reading, so that doesn't end the
    // batch.
    _ = connection.wait_for(
      id.notify(),
      min(time_left, shutdown_check_interval),
      () => shared_state.read(Shared, hub => hub.has_outcomes(id)),
    )
    running.collect()
  }
}

fn Running.collect(edit self) {
  for settled in shared_state.change(Shared, (hub, _) => hub.take_outcomes(@id)) {
    @deadlines.record_arrival(settled.request, settled.at)
    @arrived.push_back(settled)
  }
}

// Does all that can be done without waiting, one step at a time. The order matters:
// 1. Time limits go first. A request keeps its first outcome, so it has to expire before it can be
//    given an answer that came after its limit, which may already be in `arrived` or `shares`.
// 2. What waited for an expired request goes next, since it has only 200 ms to go on.
// 3. Equal requests all take a shared answer before the next is received, so that answers are
//    charged to the batch in the order in which they came.
// 4. Other work goes last, so that all that the answers made ready goes to the hub together.
fn Running.catch_up(edit self, edit batch: Batch) {
  @turns.begin()
  loop {
    @turns.let_others_run()
    if @deadlines.has_any_passed() {
      @expire_requests(edit batch)
    } else if batch.has_due(:urgent) {
      @advance(edit batch, :urgent)
    } else if @shares.pop_front() is some((request, outcome)) {
      afford.settle_or_overload(edit batch, request, outcome.value)
    } else if @arrived.pop_front() is some(settled) {
      @receive(edit batch, settled.value)
    } else if batch.has_due(:normal) {
      @advance(edit batch, :normal)
    } else {
      return
    }
  }
}

// Each step here needs what the one before it found. None of them waits, so the batch can't pass
// along an equal request until `reuse` knows whether the first was sent.
fn Running.expire_requests(edit self, edit batch: Batch) {
  // An outcome that came in time saves its request, so all that came before `now` are collected.
  now = Clock.monotonic()
  @collect()
  expired = @deadlines.take_expired(now)
  if expired.is_empty() { return }

  // An expired request is still wanted if an equal one that has time left is waiting for it.
  unwanted = @reuse.expire(expired)

  // Only the hub knows which of the rest no worker has taken. `reuse` has to forget those, or a
  // later equal request would wait for an answer that will never come.
  unsent = shared_state.change(Shared, (hub, _) => hub.withdraw(@id, unwanted))
  for request in unsent { @reuse.withdraw(request) }

  batch.expire(expired, @deadlines.timeout(now))
}

// However busy a batch is, other tasks get their turns, and it pauses for its own time limits.
fn Running.advance(edit self, edit batch: Batch, priority: Priority) {
  requests = batch.advance(
    priority,
    between_steps: () => @turns.let_others_run(),
    should_pause: () => @deadlines.has_any_passed(),
    has_room: memory.has_room,
  )
  @pass_along(edit batch, requests)
}

fn Running.receive(edit self, edit batch: Batch, settled: Settled) {
  if not @reuse.is_shared(settled.request) {
    return afford.settle_or_overload(edit batch, settled.request, settled.outcome)
  }

  outcome = Frozen.of(afford.outcome_to_share(batch, settled.outcome))
  for request in @reuse.end(settled.request, outcome) { @shares.push_back((request, outcome)) }
}

fn Running.pass_along(edit self, edit batch: Batch, take requests: List<Ready>) {
  if requests.is_empty() { return }
  if afford.can_pass_along(requests) {
    @submit(batch, requests)
  } else {
    for ready in requests { batch.settle(ready.request, :failure(failure.overloaded())) }
  }
}

// Gives the hub the requests that workers have to be asked.
fn Running.submit(edit self, batch: Batch, take requests: List<Ready>) {
  var to_send = List<Ready>()
  for ready in take requests {
    request = ready.request
    match @reuse.add(ready) {
      :send => to_send.push(ready)
      :wait => {}
      :settle(outcome) => {
        @shares.push_back((request, outcome))
        continue
      }
    }

    limit = batch.time_limit(request) else continue
    @deadlines.add(request, @reuse.leader(request), Clock.monotonic() + limit)
    @turns.leave_line()
  }

  shared_state.change(Shared, (hub, tx) => hub.submit(edit tx, @id, to_send))
}
