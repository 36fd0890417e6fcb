// Drives the hub with random traffic, through real commits, beside a plain list of requests.
import random { Rng }
import shared_state
import ./batch { Ready }
import ./failure { Failure, Outcome }
import ./hub { BatchId, Shared, WorkerId }

const methods: List<Text> = ["a", "b", "c"]

type Stage = queued | held(worker: Int, number: Int) | ended
data Asked { caller: Int, method: Text, args: Text, stage: Stage }
data Caller { id: BatchId, is_open: Bool = true, due: List<Text> = [], seen: List<Outcome> = [] }

data Helper {
  id: WorkerId,
  serves: Set<Text>,
  slots: Int,
  is_here: Bool = true,
  is_blocked: Bool = false,
}

// A request's id is its index in `asked`. Only the first caller's traffic has the `secret` in it.
data World {
  secret: Text,
  callers: List<Caller> = [],
  workers: List<Helper> = [],
  asked: List<Asked> = [],
}

fn World.is_served(self, method: Str) -> Bool {
  @workers.any(worker => worker.is_here and worker.serves.has(method))
}

fn World.end(edit self, request: Int, outcome: Str) {
  @asked[request].stage = :ended
  @callers[@asked[request].caller].due.push("{request} {outcome}")
}

fn World.hire(edit self, edit rng: Rng) {
  serves = Set.of([methods[rng.below(3)], methods[rng.below(3)]])
  slots = 1 + rng.below(3)
  id = shared_state.change(Shared, (state, _) => state.add_worker(serves, slots))
  @workers.push(Helper { id, serves, slots })
}

fn World.submit(edit self, edit rng: Rng, caller: Int) {
  var requests = List<Ready>()
  for _ in 0..1 + rng.below(4) {
    (request, method) = (@asked.size, methods[rng.below(3)])
    args = if caller == 0 { "{request}-{@secret}" } else { "{request}" }
    requests.push(Ready { request, method, args })
    @asked.push(Asked { caller, method, args, stage: :queued })
    if not @is_served(method) { @end(request, "no_worker") }
  }

  id = @callers[caller].id
  shared_state.change(Shared, (state, tx) => state.submit(edit tx, id, requests))
}

fn World.load(self, worker: Int) -> Int {
  @asked.count(one => one.stage is :held(holder, _) and holder == worker)
}

// The workers that a request for this method may go to now.
fn World.takers(self, method: Str) -> List<Int> {
  able = List.filled_by(@workers.size, index => index).filter(index => {
    helper = @workers[index]
    helper.is_here
      and helper.serves.has(method)
      and not helper.is_blocked
      and @load(index) < helper.slots
  })

  able.filter(index => able.all(other => @load(index) <= @load(other)))
}

// The worker gets waiting requests for as long as they may go to it, and none that was given out.
fn World.assign(edit self, worker: Int) {
  id = @workers[worker].id
  for assignment in shared_state.change(Shared, (state, tx) => state.assign(edit tx, id, 1000)) {
    request = @asked.find_where(one => one.args == assignment.args) else panic("nobody asked")
    expect @asked[request].stage is :queued and @asked[request].method == assignment.method
    expect @takers(assignment.method).has(worker)
    @asked[request].stage = :held(worker, assignment.number)
  }

  expect not @asked.any(one => one.stage is :queued and @takers(one.method).has(worker))
}

fn World.set_blocked(edit self, worker: Int, is_blocked: Bool) {
  id = @workers[worker].id
  shared_state.change(Shared, (state, tx) => state.set_blocked(edit tx, id, is_blocked))
  @workers[worker].is_blocked = is_blocked
}

fn World.answer(edit self, worker: Int, number: Int, is_error: Bool) {
  request = @asked.find_where(one => one.stage == :held(worker, number))
  text = if request is some(index) { "re {@asked[index].args}" } else { "unasked" }
  outcome: Outcome = if is_error { :failure(Failure(:worker_error, text)) } else { :answer(text) }
  id = @workers[worker].id
  is_taken = shared_state.change(Shared, (state, tx) => state.answer(edit tx, id, number, outcome))
  expect is_taken == (request is not none)
  if request is some(index) {
    @end(index, if is_error { "worker_error" } else { text })
  }
}

fn World.dismiss(edit self, worker: Int) {
  id = @workers[worker].id
  shared_state.change(Shared, (state, tx) => state.remove_worker(edit tx, id))
  @workers[worker].is_here = false
  for request, one in copy @asked {
    if one.stage is :held(holder, _) and holder == worker { @end(request, "worker_lost") }
    if one.stage is :queued and not @is_served(one.method) { @end(request, "no_worker") }
  }
}

// A worker is removed just if it has no free slot and holds no request of a running batch.
fn World.dismiss_if_stuck(edit self, worker: Int) {
  id = @workers[worker].id
  ended = @asked.count(
    one => one.stage is :held(holder, _) and holder == worker and not @callers[one.caller].is_open
  )
  number = shared_state.read(Shared, state => state.last_number_if_stuck(id))
  expect (number is not none) == (ended == @workers[worker].slots)
  is_removed =
    shared_state.change(Shared, (state, tx) => state.remove_if_stuck(edit tx, id, number else 0))
  expect is_removed == (number is not none)
  if is_removed { @dismiss(worker) }
}

fn World.close(edit self, caller: Int) {
  id = @callers[caller].id
  shared_state.change(Shared, (state, tx) => state.close_batch(edit tx, id))
  @callers[caller].is_open = false
  for edit one in @asked {
    if one.caller == caller and one.stage is :queued { one.stage = :ended }
  }
}

// A caller takes back some requests, and is told just which of its own no worker had taken.
fn World.withdraw(edit self, edit rng: Rng, caller: Int) {
  var unwanted = Set<Size>(), untaken = List<Size>()
  for request, edit one in @asked {
    if rng.below(3) > 0 { continue }
    unwanted.add(request)
    if one.caller == caller and one.stage is :queued {
      one.stage = :ended
      untaken.push(request)
    }
  }

  id = @callers[caller].id
  expect shared_state.change(Shared, (state, _) => state.withdraw(id, unwanted)).sorted() == untaken
}

// The caller gets one outcome for each of its requests that has ended, and no other.
fn World.collect(edit self, index: Int) {
  edit caller = @callers[index]
  id = caller.id
  var news = List<Text>()
  for settled in shared_state.change(Shared, (state, _) => state.take_outcomes(id)) {
    caller.seen.push(settled.outcome)
    news.push(match settled.outcome {
      :answer(text) => "{settled.request} {text}"
      :failure(why) => "{settled.request} {why.kind.name}"
    })
  }

  expect news.sorted() == caller.due.sorted()
  caller.due.clear()
}

fn World.step(edit self, edit rng: Rng) {
  caller = rng.below(@callers.size + 1)
  if caller == @callers.size {
    if caller < 5 {
      @callers.push(Caller { id: shared_state.change(Shared, (state, _) => state.open_batch()) })
    }
  } else if @callers[caller].is_open {
    match rng.below(22) {
      0 => @close(caller)
      1..=9 => @submit(edit rng, caller)
      10..=13 => @withdraw(edit rng, caller)
      else => @collect(caller)
    }
  }

  here = List.filled_by(@workers.size, index => index).filter(index => @workers[index].is_here)
  if here.size < 3 and rng.below(3) == 0 { @hire(edit rng) }
  worker = rng.choice(here) else return
  numbers =
    @asked.filter_map(one => if one.stage is :held(_, number) { some(number) } else { none })
  match rng.below(26) {
    0 => @dismiss(worker)
    1..=7 => @assign(worker)
    8..=10 => @set_blocked(worker, rng.below(3) == 0)
    11..=13 => @dismiss_if_stuck(worker)
    else => @answer(worker, rng.choice(numbers) else 1, rng.below(5) == 0)
  }
}

// Returns all that each caller was told.
fn play(seed: u64, secret: Str) -> List<List<Outcome>> {
  var rng = random.new(seed), world = World { secret }
  with Shared = hub.new() {
    for _ in 0..80 { world.step(edit rng) }
    for worker in 0..world.workers.size { world.dismiss(worker) }
    for caller in 0..world.callers.size {
      if world.callers[caller].is_open { world.collect(caller) }
    }
  }

  expect world.asked.all(one => one.stage is :ended)
  world.callers.map(caller => caller.seen)
}

test "each request goes to one worker, and its one outcome to its own caller" (seed: u64) {
  _ = play(seed, "")
}

test "nothing that a caller is told depends on another's arguments or answers" {
  seed = u64(each(0..100))
  expect play(seed, "one")[1..] == play(seed, "another")[1..]
}
