// When a batch has to end, and when each of its requests that has a `within` runs out of time.
// A request has *expired* if that happened before its outcome came.
import ./failure { Failure }
import ./request { RequestId }

// The hub's outcome for a request comes under its `leader`, which is itself or an equal one.
data Deadline { at: MonotonicTime, request: RequestId, leader: RequestId }

fn is_sooner(one: Deadline, other: Deadline) -> Bool { one.at < other.at }

pub type Deadlines {
  pub batch: MonotonicTime,
  // One stays until its time comes, even if it has been answered.
  requests: Heap<Deadline> = Heap(),
  arrivals: Map<RequestId, MonotonicTime> = Map(),  // when each leader's outcome came
}

pub fn Deadlines.new(batch: MonotonicTime) -> Deadlines { Deadlines { batch } }

pub fn Deadlines.add(edit self, request: RequestId, leader: RequestId, at: MonotonicTime) {
  @requests.push(Deadline { at, request, leader }, is_sooner)
}

pub fn Deadlines.record_arrival(edit self, leader: RequestId, at: MonotonicTime) {
  @arrivals[leader] = at
}

pub fn Deadlines.has_any_passed(self) -> Bool {
  @requests.peek() is some(next) and next.at <= Clock.monotonic()
}

pub fn Deadlines.soonest(self) -> MonotonicTime { min(@batch, @requests.peek()?.at else @batch) }

// Returns the requests that have expired, each once. First record every outcome that has come.
pub fn Deadlines.take_expired(edit self, now: MonotonicTime) -> Set<RequestId> {
  var expired = Set<RequestId>()
  while @requests.peek() is some(next) and next.at <= now {
    is_in_time = @arrivals.get(next.leader) is some(arrival) and arrival < next.at
    if not is_in_time { expired.add(next.request) }
    @requests.pop(is_sooner)
  }

  expired
}

// What an expired request fails with. The batch's end goes before its own limit, since nothing can
// carry on without it then.
pub fn Deadlines.timeout(self, now: MonotonicTime) -> Failure {
  if now >= @batch { return failure.batch_ended() }
  Failure(:timeout, "no worker answered within the call's time limit")
}

test "each request expires at its own deadline, and the batch's end goes before that" {
  start = Clock.monotonic()
  var deadlines = Deadlines(start + 5s)
  for request, limit in [3s, 1s, 9s, 1s, 4s] { deadlines.add(request, request, start + limit) }
  expect deadlines.soonest() == start + 1s and deadlines.take_expired(start + 999ms).is_empty()
  expect deadlines.take_expired(start + 1s) == Set.of([1, 3]) and deadlines.soonest() == start + 3s
  expect deadlines.take_expired(start + 3s) == Set.of([0])
  expect not deadlines.timeout(start + 4999ms).ends_batch
  expect deadlines.take_expired(start + 5s) == Set.of([4])
    and deadlines.timeout(start + 5s).ends_batch
}

test "however long a batch takes to look, a request goes by when its leader's outcome came" {
  start = Clock.monotonic()
  var deadlines = Deadlines(start + 5s)
  for request, limit in [1s, 3s, 2s] { deadlines.add(request, leader: 0, at: start + limit) }
  deadlines.record_arrival(0, start + 2s)
  expect deadlines.take_expired(start + each(3s, 1h)) == Set.of([0, 2])
}
