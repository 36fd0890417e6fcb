fn Hub.hire(edit self, methods: List<Text>, slots: Slots) -> WorkerId {
  @add_worker(Set.of(methods), slots)
}

// Opens a batch whose request i calls `methods[i]`.
fn Hub.ask(edit self, methods: [Str], args: Str = "null") -> BatchId {
  var tx = Tx.for_test()
  id = @open_batch()
  @submit(edit tx, id, List.filled_by(methods.size, i => Ready {
    request: i,
    method: methods[i],
    args,
  }))

  id
}

fn Hub.give(edit self, id: WorkerId, enough_bytes: Int = 100) -> List<Assignment> {
  var tx = Tx.for_test()
  @assign(edit tx, id, enough_bytes)
}

fn Hub.end(edit self, id: BatchId) {
  var tx = Tx.for_test()
  @close_batch(edit tx, id)
}

fn Hub.reply(edit self, id: WorkerId, number: Int, answer: Str) -> Bool {
  var tx = Tx.for_test()
  @answer(edit tx, id, number, :answer(answer))
}

fn Hub.news(edit self, id: BatchId) -> List<Text> {
  @take_outcomes(id).map(settled => match settled.outcome {
    :answer(text) => "{settled.request} {text}"
    :failure(why) => "{settled.request} {why.kind.name}"
  })
}

test "batches take turns, and each gets its own answers" {
  var hub = Hub {}
  worker = hub.hire(["m"], 2)
  large = hub.ask(["m", "m", "m"], "1")
  small = hub.ask(["m", "other"], "2")
  expect hub.give(worker).map(each => each.args) == ["1", "2"]
  expect not hub.has_work(worker)
  expect hub.reply(worker, 2, "20") and hub.reply(worker, 1, "10") and hub.has_work(worker)
  expect hub.news(large) == ["0 10"]
  expect hub.news(small) == ["1 no_worker", "0 20"]
}

test "a worker's methods take turns" {
  var hub = Hub {}
  worker = hub.hire(["a", "b"], 9)
  _ = hub.ask(["a", "a", "a", "b"])
  expect hub.give(worker, 1).map(each => each.method) == ["a"]
  expect hub.give(worker).map(each => each.method) == ["b", "a", "a"]
}

test "a worker can't answer twice, or answer for another" {
  var hub = Hub {}
  first = hub.hire(["m"], 1)
  second = hub.hire(["m"], 1)
  id = hub.ask(["m"])
  number = hub.give(first)[0].number
  expect not hub.reply(second, number, "0")
  expect hub.reply(first, number, "1")
  expect not hub.reply(first, number, "2")
  expect hub.news(id) == ["0 1"]
}

test "a worker that leaves fails what it held, and the last one fails the rest" {
  var hub = Hub {}, tx = Tx.for_test()
  first = hub.hire(["m"], 1)
  second = hub.hire(["m"], 1)
  id = hub.ask(["m", "m"])
  expect hub.give(first).size == 1
  for _ in 0..2 { hub.remove_worker(edit tx, first) }
  expect hub.news(id) == ["0 worker_lost"]
  hub.remove_worker(edit tx, second)
  expect hub.news(id) == ["1 no_worker"]
  expect hub.services.is_empty() and hub.workers.is_empty()
}

test "a closed batch leaves no work, and an answer for it reaches nobody" {
  var hub = Hub {}
  worker = hub.hire(["m"], 1)
  closed = hub.ask(["m", "m"])
  expect hub.give(worker).size == 1
  hub.end(closed)
  later = hub.ask([])
  expect hub.reply(worker, 1, "1")
  expect not hub.has_work(worker) and not hub.has_outcomes(later) and hub.inboxes.size() == 1
}

test "a worker's load counts all of its methods, and requests whose batch has ended" {
  var hub = Hub {}
  both = hub.hire(["a", "b"], 9)
  other = hub.hire(["b"], 9)
  ended = hub.ask(["a", "a"])
  expect hub.give(both).size == 2
  hub.end(ended)

  _ = hub.ask(["b", "b"])
  expect not hub.has_work(both) and hub.give(other).size == 2
}

test "a worker that leaves one method to another still takes the rest" {
  var hub = Hub {}
  both = hub.hire(["a", "b"], 9)
  other = hub.hire(["a"], 9)
  _ = hub.ask(["a", "a", "b", "b"])
  expect hub.give(both).map(each => each.method) == ["a", "b", "b"]
  expect hub.give(other).map(each => each.method) == ["a"]
}

test "a stuck worker that has been removed can't answer or be given work" {
  var hub = Hub {}, tx = Tx.for_test()
  worker = hub.hire(["m"], 1)
  ended = hub.ask(["m"])
  expect hub.give(worker).size == 1 and hub.last_number_if_stuck(worker) is none
  hub.end(ended)
  waiting = hub.ask(["m"])
  expect hub.last_number_if_stuck(worker) == 1
  expect not hub.remove_if_stuck(edit tx, worker, 0) and hub.remove_if_stuck(edit tx, worker, 1)

  hub.set_blocked(edit tx, worker, false)
  expect not hub.reply(worker, 1, "1") and not hub.has_work(worker) and hub.give(worker).is_empty()
  expect hub.news(waiting) == ["0 no_worker"]
}

test "a request that times out is never given out, or else keeps its slot, and isn't stuck" {
  var hub = Hub {}
  worker = hub.hire(["m"], 1)
  id = hub.ask(["m", "m"], "1")
  expect hub.give(worker).size == 1
  other = hub.ask(["m"], "2")
  expect hub.withdraw(id, Set.of([0, 1])) == [1]
  expect not hub.has_outcomes(id) and not hub.has_outcomes(other)
  expect not hub.has_work(worker) and hub.last_number_if_stuck(worker) is none

  expect hub.reply(worker, 1, "10") and hub.give(worker).map(each => each.args) == ["2"]
  expect hub.reply(worker, 2, "20") and not hub.has_work(worker)
}
