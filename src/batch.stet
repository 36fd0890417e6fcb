// Runs one batch, by moving each request on as soon as it can.
//
// A request waits for one other at a time, and remembers how many of its inputs it has already seen
// to be ready. So an answer costs work only for the requests that were waiting for it.
import json
import ./board { Board, Quota }
import ./failure { Failure, Outcome }
import ./limits
import ./plan { Call }
import ./request { Request, RequestId }
import ./turns

// About what a request takes in memory, here and in the hub, apart from its arguments and answer.
const bytes_per_request = 512

// Filling holds the values and then the arguments, each in a buffer of up to twice their size.
const bytes_to_fill = 4 * limits.max_value_size

// A request that's ready for a worker. `args` is JSON text.
pub data Ready { request: RequestId, method: Text, args: Text, reuses: Bool = false }

// A request is *due* when it may be able to move on. It's urgent if an expired request made it due,
// however indirectly, since it then has to go on in time whatever else its batch has to do.
pub type Priority = normal | urgent

type Due { normal: Deque<RequestId> = Deque(), urgent: Deque<RequestId> = Deque() }

fn Due.push(edit self, id: RequestId, priority: Priority) {
  if priority is :urgent { @urgent.push_back(id) } else { @normal.push_back(id) }
}

fn Due.pop(edit self, priority: Priority) -> RequestId? {
  if priority is :urgent { @urgent.pop_front() } else { @normal.pop_front() }
}

pub type Batch {
  pub readonly board: Board,
  due: Due,
  waiters: Map<RequestId, List<RequestId>> = Map(),  // by the request that they wait for
  inputs_seen: Map<RequestId, Size> = Map(),
  unanswered: Size = 0,
}

pub fn Batch.new(take calls: List<Call>, quota: Quota = Quota {}) -> Batch {
  proved require plan.points_backward(calls)

  var due = Due {}
  for id in 0..calls.size { due.push(id, :normal) }
  Batch { board: Board(calls, quota), due }
}

pub fn Batch.is_done(self) -> Bool {
  not @has_due(:normal) and not @has_due(:urgent) and @unanswered == 0
}

pub fn Batch.has_due(self, priority: Priority) -> Bool {
  if priority is :urgent { not @due.urgent.is_empty() } else { not @due.normal.is_empty() }
}

// How long a request may be unanswered, if its call says.
pub fn Batch.time_limit(self, id: RequestId) -> Duration? {
  @board.calls[@board.requests[id].call].within
}

// Moves on the requests that are due at this priority, and all that follows from them, and returns
// those that became ready. That can take a second, so it calls `between_steps`, where a server lets
// other tasks run. If `should_pause` is then true, the rest is left for the next call.
// A request fails as `overloaded` if `has_room` says that there's no memory for its next step.
pub fn Batch.advance(
  edit self,
  priority: Priority = :normal,
  between_steps: fn() = turns.carry_on,
  should_pause: fn() -> Bool = never_pause,
  has_room: fn(Int) -> Bool = always_has_room,
) -> List<Ready> {
  claim are_released(result, old @board.requests, @board)

  var ready = List<Ready>()
  while @due.pop(priority) is some(id) {
    call = @board.requests[id].call
    if @board.requests[id].state is :fanned(items, whole, _) {
      @gather(id, items, priority, skips: whole is not :pending)
    } else if @board.requests[id].position.size < @board.calls[call].depth() {
      @fan_out(id, priority, has_room)
    } else if @fill(id, priority, has_room) is some(args) {
      @unanswered += 1
      made = @board.calls[call]
      ready.push(Ready { request: id, method: made.method, args, reuses: made.reuses })
    }

    between_steps()
    if should_pause() { break }
  }

  ready
}

// `ready` lists each request that has been sent since `before`, once, with its own call's method
// and `reuse`.
spec fn are_released(ready: [Ready], before: [Request], after: Board) -> Bool {
  before.size <= after.requests.size
    and (every at, one in ready {
      one.request < after.requests.size
        and after.requests[one.request].state is :sent
        and is_unsent(before, one.request)
        and one.method == after.calls[after.requests[one.request].call].method
        and one.reuses == after.calls[after.requests[one.request].call].reuses
        and every earlier in ready[..at] { earlier.request != one.request }
    })
    and every id, each in after.requests {
      (if each.state is :waiting { is_unsent(before, id) })
        and (if each.state is :sent and is_unsent(before, id) {
          any one in ready { one.request == id }
        })
    }
}

spec fn is_unsent(requests: [Request], id: Int) -> Bool {
  requests.get(id)?.state is none | some(:waiting)
}

pub fn never_pause() -> Bool { false }

pub fn always_has_room(_bytes: Int) -> Bool { true }

fn Batch.fill(edit self, id: RequestId, priority: Priority, has_room: fn(Int) -> Bool) -> Text? {
  require id < @board.requests.size and @board.requests[id].state is :waiting

  waiting = @board.requests[id]
  call = @board.calls[waiting.call]
  var has_all_inputs = true
  for at in (@inputs_seen.get(id) else 0)..call.dependency_count() {
    match request.input(@board.requests, call.dependency(at), waiting.position) {
      :ready(_) => {}
      :spoiled(_) | :missing => {
        has_all_inputs = false  // The board will record why, which needs no room.
        break
      }
      :waiting(other) => {
        @wait(id, other, at)
        return none
      }
    }
  }

  args: Text? = if has_all_inputs and not has_room(bytes_to_fill) {
    @board.give_up(id, failure.overloaded())
    none
  } else {
    @board.fill(id)
  }

  @wake_waiters(id, priority)
  args
}

fn Batch.fan_out(edit self, id: RequestId, priority: Priority, has_room: fn(Int) -> Bool) {
  require id < @board.requests.size and @board.requests[id].state is :waiting

  waiting = @board.requests[id]
  each = @board.calls[waiting.call].each else panic("the call doesn't fan out")
  match request.list_input(@board.requests, each, waiting.position) {
    :waiting(other) => return @wait(id, other, 0)
    :ready(count, _) if not has_room(min(count, limits.max_requests) * bytes_per_request) =>
      @board.give_up(id, failure.overloaded())
    :ready(_, _) | :spoiled(_) | :missing | :not_a_list => @board.fan_out(id)
  }

  if @board.requests[id].state is :fanned(items, _, _) {
    for item in items.first..items.first + items.count { @due.push(item, priority) }
    @due.push(id, priority)
  }

  @wake_waiters(id, priority)
}

// The first bad item settles a fan-out as a whole. It's then due again, and waits for the other
// items on behalf of placeholders that skip.
fn Batch.gather(edit self, id: RequestId, items: request.Items, priority: Priority, skips: Bool) {
  for at in (@inputs_seen.get(id) else 0)..items.count {
    match request.item_status(@board.requests, items.first + at, skips) {
      :good => {}
      :bad(_) => break
      :pending => return @wait(id, items.first + at, at)
    }
  }

  @board.gather(id)
  if @board.requests[id].state is :fanned(_, _, :pending) { @due.push(id, priority) }
  @wake_waiters(id, priority)
}

fn Batch.wait(edit self, id: RequestId, other: RequestId, inputs_seen: Size) {
  @waiters.get_or_insert(other, []).push(id)
  @inputs_seen[id] = inputs_seen
}

fn Batch.wake_waiters(edit self, id: RequestId, priority: Priority) {
  waiters = @waiters.swap_remove(id) else return
  for waiter in waiters { @due.push(waiter, priority) }
}

// Records what came of a request that `advance` returned. Call `advance` again afterward.
// The first outcome stands, so nothing that a worker does can undo a timeout, or the other way
// round.
pub fn Batch.settle(edit self, id: RequestId, outcome: Outcome, priority: Priority = :normal) {
  // The outcome goes to this request, and to no other.
  claim every other, before in old @board.requests {
    other == id or identical(@board.requests.get(other), some(before))
  }

  spec has_outcome = (old @board).requests.get(id)?.state is some(:answered(_) | :failed(_))
  claim if has_outcome { identical(self, old self) }
  claim has_outcome or match (outcome, @board.requests.get(id)?.state) {
    (:failure(why), some(:failed(stored))) => stored == why
    (:answer(text), some(:answered(stored))) =>
      json.parse(text) returns doc and doc.tree() returns given and identical(stored, given)
    (:answer(_), some(:failed(why))) => why.kind is :too_large | :bad_answer
    else => false
  }

  if @board.requests[id].state is :answered(_) | :failed(_) { return }
  match outcome {
    :answer(text) => @board.answer(id, text)
    :failure(why) => @board.give_up(id, why)
  }

  @unanswered -= 1
  @wake_waiters(id, priority)
}

// Fails these requests, whose `within` has run out, and makes whatever waits for them urgent.
pub fn Batch.expire(edit self, expired: Set<RequestId>, why: Failure) {
  for id in expired { @settle(id, :failure(why), :urgent) }
}

// Ends the whole batch. Each unanswered request fails, and spoils those that depend on it.
pub fn Batch.end_early(edit self) {
  require not @has_due(:normal) and not @has_due(:urgent)

  for id in 0..@board.requests.size {
    if @board.requests[id].state is :sent { @settle(id, :failure(failure.batch_ended())) }
  }

  if not @advance().is_empty() { panic("a failure made a request ready") }
}
