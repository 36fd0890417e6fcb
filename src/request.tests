fn answered(text: Str) -> State { :answered(json.parse(text).tree()) }

fn path(text: Str) -> Pointer {
  names: Map<Text, Size> = Map.of_pairs([("town", 0), ("totals", 1), ("sum", 2), ("names", 3)])
  pointer.parse(json.parse(json.quote(text)).root(), names)
}

// Of the three totals, one has an answer, one has failed and one is still with a worker.
fn sample() -> List<Request> {
  [
    Request { call: 0, state: answered(`{"code":7,"0":null,"districts":[["a"],[],3]}`) },
    Request { call: 1, state: :fanned(Items { first: 4, count: 3 }, :bad(5), :pending) },
    Request { call: 2, state: :spoiled(5) },
    Request {
      call: 3,
      state: :fanned(Items { first: 7, count: 2 }, :good, :good(Gathered {
        indexes: [0, 1],
        without: [],
      })),
    },
    Request { call: 1, position: [0], state: answered(`{"votes":12}`) },
    Request { call: 1, position: [1], state: :failed(Failure(:worker_error, "recount")) },
    Request { call: 1, position: [2], state: :sent },
    Request { call: 3, position: [0], state: answered(`"North"`) },
    Request { call: 3, position: [1], state: answered(`"South"`) },
  ]
}

test "a placeholder stands for the value at its path" {
  (text, value) = each(
    ("town/code", "7"),
    ("town/0", "null"),
    ("town/districts/*/0", `"a"`),
    ("totals/*/votes", "12"),
    ("names", `["North","South"]`),
  )
  expect input(sample(), path(text), [0]) is :ready(_)
  expect value_at(sample(), path(text), [0], value.size) == value
  expect value_at(sample(), path(text), [0], value.size - 1) is none
}

test "a path that leads nowhere is missing" {
  text = each("town/name", "town/*", "town/code/x", "town/districts/3", "totals/3", "totals/votes")
  expect input(sample(), path(text), [0]) == :missing
}

test "a path into a fan-out depends on just the item that it names" {
  expect input(sample(), path("totals/*/votes"), [1]) == :spoiled(5)
  expect input(sample(), path("totals/2/votes"), []) == :waiting(6)
  expect input(sample(), path(each("totals", "sum/x")), []) == :spoiled(5)
}

test "fanning out needs only a list's length" {
  expect list_input(sample(), path("totals/*"), []) == :ready(3, 1)
  expect list_input(sample(), path("town/districts/*/*"), []) == :ready(3, 0)
  expect list_input(sample(), path("town/districts/*/*"), [1]) == :ready(0, 0)
  expect list_input(sample(), path("town/districts/*/*"), [2]) == :not_a_list
  expect list_input(sample(), path("town/wards/*"), []) == :missing
  expect list_input(sample(), path("totals/*/*"), [1]) == :spoiled(5)
  expect list_input(sample(), path("totals/*/*"), [2]) == :waiting(6)
}
