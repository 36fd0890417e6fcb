// When a batch has to end, and when each of its requests that has a `within` runs out of time.
import ./request { RequestId }

data Due { at: MonotonicTime, request: RequestId }

fn is_sooner(one: Due, other: Due) -> Bool { one.at < other.at }

// A request stays in `requests` until its time comes, even if it has been answered.
pub type Deadlines { pub batch: MonotonicTime, requests: Heap<Due> = Heap() }

pub fn Deadlines.new(batch: MonotonicTime) -> Deadlines { Deadlines { batch } }

pub fn Deadlines.add(edit self, request: RequestId, at: MonotonicTime) {
  @requests.push(Due { at, request }, is_sooner)
}

pub fn Deadlines.has_requests(self) -> Bool { not @requests.is_empty() }

pub fn Deadlines.soonest(self) -> MonotonicTime { min(@batch, @requests.peek()?.at else @batch) }

// Returns the requests whose time has come, each once. The batch's end goes before them all, since
// it's too late then for anything to carry on without them.
pub fn Deadlines.take_late(edit self, now: MonotonicTime) -> Set<RequestId> {
  var late = Set<RequestId>()
  while @requests.peek() is some(due) and due.at <= now < @batch {
    late.add(due.request)
    @requests.pop(is_sooner)
  }

  late
}

test "each request is late from its own deadline, until the batch's end" {
  start = Clock.monotonic()
  var deadlines = Deadlines(start + 5s)
  for request, limit in [3s, 1s, 9s, 1s, 4s] { deadlines.add(request, start + limit) }
  expect deadlines.soonest() == start + 1s and deadlines.take_late(start + 999ms).is_empty()
  expect deadlines.take_late(start + 1s) == Set.of([1, 3]) and deadlines.soonest() == start + 3s
  expect deadlines.take_late(start + 3s) == Set.of([0])
  expect deadlines.take_late(start + 5s).is_empty()
}
