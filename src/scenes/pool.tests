// Which of a method's workers is sent each request.
import tasks
import server/scenarios { close, wait, write_bytes }
import ../samples { batch_of }
import ./steps {
  args_in, chain, echo_backward, echoes, large, receive, send, sign_in, single, with_flags,
  with_relay,
}

test "a worker that has been idle for long is sent no more than its slots" with scenarios {
  with_relay(() => {
    sign_in("worker", `["m"]`, slots: 1)
    wait(5m)
    for phone in ["first", "second"] { expect send(phone, chain) == "" }
    expect receive("worker") == `{"id":1,"method":"m","args":null}`
    expect send("worker", `{"id":1,"error":"no"}`) == `{"id":2,"method":"m","args":null}`
  })
}

test "a request goes at once to whichever worker has a free slot" with scenarios {
  with_relay(() => {
    workers = ["one", "two", "three"]
    for worker in workers { sign_in(worker, `["m"]`, slots: 1) }
    for phone in ["first", "second", "third"] { expect send(phone, chain) == "" }
    for worker in workers {
      expect receive(worker) == `{"id":1,"method":"m","args":null}`
    }
  })
}

// Sends a fan-out to "m" whose items' arguments are the numbers below `count`.
fn fan_out(phone: Str, count: Int) {
  list = List.filled_by(count, index => "{index}").join(",")
  page = batch_of([
    `{"name":"list","method":"echo","args":[X]}`.replace("X", list),
    `{"name":"b","method":"m","each":"list/*","args":{"$from":"list/*"},"keep":true}`,
  ])
  expect send(phone, page) == ""
  echo_backward("echo")
}

test "a fan-out is spread over its workers, and comes back in order" with scenarios {
  cases: List<(List<Int>, List<Int>)> = [([16, 16, 16, 16], [3, 3, 3, 3]), ([1, 2, 16], [1, 2, 9])]
  (slots, shares) = each(cases)
  with_relay(() => {
    sign_in("echo", `["echo"]`)
    for index, count in slots { sign_in("worker-{index}", `["m"]`, count) }
    simulate(only: [], () => fan_out("phone", 12))
    held = List.filled_by(slots.size, index => receive("worker-{index}"))
    expect held.map(requests => requests.lines().size) == shares

    for index, requests in reverse held { expect send("worker-{index}", echoes(requests)) == "" }
    items = List.filled_by(12, index => "\{\"ok\":{index}}").join(",")
    expect receive("phone") == `{"answers":{"b":{"items":[X]}}}`.replace("X", items)
  })
}

test "a hung worker costs at most one of ten batches, and stays connected" with scenarios {
  with_flags(["--timeout=1s"], () => {
    for worker in ["hung", "good"] { sign_in(worker, `["m"]`) }
    var replies = List<Text>()
    for _ in 0..10 {
      _ = write_bytes("phone", "{single}\n", 0s)
      request = receive("good")
      if request != "" { _ = write_bytes("good", "{echoes(request)}\n", 0s) }
      replies.push(receive("phone"))
    }

    expect replies.count(reply => reply == `{"answers":{"a":{"ok":null}}}`) >= 9
    wait(3s)
    expect not write_bytes("hung", "", 1s).is_closed()
  })
}

test "a worker is passed over while writes to it are blocked, and no longer" with scenarios {
  with_relay(() => {
    sign_in("echo", `["echo"]`)
    sign_in("deaf", `["m"]`)
    expect send("first", large) == ""
    sign_in("good", `["m"]`, slots: 5)
    fan_out("second", 7)
    expect args_in(receive("good")) == ["0", "1", "2", "3", "4"]
    expect args_in(receive("deaf"))[1..] == ["5", "6"]
  })
}

test "what's left when a write blocks goes to a busier worker at once" with scenarios {
  with_relay(() => {
    sign_in("busy", `["m"]`)
    for phone in ["first", "second", "third"] { expect send(phone, single) == "" }
    expect receive("busy").lines().size == 3
    sign_in("deaf", `["m"]`)
    expect send("fourth", large.replace("]}", `,{"name":"b","method":"m","args":7}]}`)) == ""
    expect args_in(receive("busy")) == ["7"]
  })
}

test "a request isn't left waiting for a worker that leaves just as it comes" with scenarios {
  with_relay(() => {
    for worker in ["leaving", "spare"] { sign_in(worker, `["m"]`) }
    simulate(only: [], () => {
      (reply, _) = tasks.all(() => send("phone", single), () => close("leaving"))
      expect reply.contains("worker_lost") == (receive("spare") == "")
    })
  })
}
