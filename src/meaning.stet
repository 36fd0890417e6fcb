// What a path means, as README.md tells it. Claims are worded in these terms, and no code calls
// them, so a slip in request.stet can't change what it's judged by.
import json { Tree }
import ./plan { Call }
import ./pointer { Pointer, Step }
import ./request { Request }

// Where a path ends: at a value in an answer, at a request that has no answer of its own, or
// nowhere.
pub spec type End = value(Tree) | request(Int) | nowhere

// The item that a step picks from a list, or -1.
pub spec fn picked(step: Step, position: [Size]) -> Int {
  match step {
    :key(digits) => digits.parse_digits(10) else -1
    :star(level) => position.get(level) else -1
  }
}

pub spec fn end_in_answer(value: Tree, steps: [Step], position: [Size]) -> End {
  decreases steps.size
  claim result is not :request(_)

  step = steps.first() else return :value(value)
  next = match (value, step) {
    (:list(items), _) => items.get(picked(step, position))
    (_, :key(name)) => value.member_named(name)
    else => none
  }

  if next is some(inner) { end_in_answer(inner, steps[1..], position) } else { :nowhere }
}

pub spec fn end_of(requests: [Request], id: Int, steps: [Step], position: [Size]) -> End {
  decreases steps.size
  claim if result is :request(last) { 0 <= last < requests.size }

  from = requests.get(id) else return :nowhere
  if from.state is :answered(answer) { return end_in_answer(answer, steps, position) }
  :fanned(items, _, _) = from.state else return :request(id)
  step = steps.first() else return :request(id)
  index = picked(step, position)
  if not (0 <= index < items.count) { return :nowhere }
  end_of(requests, items.first + index, steps[1..], position)
}

// The request whose outcome holds the end of a path.
pub spec fn source_of(requests: [Request], id: Int, steps: [Step], position: [Size]) -> Int {
  decreases steps.size

  some(:fanned(items, _, _)) = requests.get(id)?.state else return id
  step = steps.first() else return id
  source_of(requests, items.first + picked(step, position), steps[1..], position)
}

// The paths that a call's requests depend on, in the order in which they give a cause.
pub spec fn dependencies(call: Call) -> [Pointer] {
  if call.each is some(item) { [item] + call.args.holes } else { call.args.holes }
}

// How things stand with one of those.
pub spec type Finding = ready | waiting(on: Int) | spoiled(origin: Int) | missing

pub spec fn finding(requests: [Request], hole: Pointer, position: [Size]) -> Finding {
  match end_of(requests, hole.call, hole.steps, position) {
    :value(_) => :ready
    :request(id) => if is_stood_in_for(requests, hole, id) {
      :ready
    } else {
      standing_for(requests, id, hole.cover.skips)
    }
    :nowhere => :missing
  }
}

// A stand-in goes in where the request at the end of the path would spoil.
pub spec fn is_stood_in_for(requests: [Request], hole: Pointer, id: Int) -> Bool {
  hole.cover.stand_in is not none
    and standing_for(requests, id, hole.cover.skips) is :spoiled(origin)
    and is_coverable(requests, origin)
}

// Any failure can be covered, but for a timeout that the batch's end causes.
pub spec fn is_coverable(requests: [Request], origin: Int) -> Bool {
  requests.get(origin)?.state is some(:failed(why)) and not why.ends_batch
}

// The same as `standing`, except that a placeholder that skips sees what's left of a fan-out.
pub spec fn standing_for(requests: [Request], id: Int, skips: Bool) -> Finding {
  match (requests.get(id)?.state, skips) {
    (some(:fanned(_, _, :good(_))), true) => :ready
    (some(:fanned(_, _, :pending)), true) => :waiting(id)
    (some(:fanned(_, _, :bad(origin))), true) => :spoiled(origin)
    else => standing(requests, id)
  }
}

// How things stand with the whole of a request's answer.
pub spec fn standing(requests: [Request], id: Int) -> Finding {
  one = requests.get(id) else return :missing
  match one.state {
    :answered(_) | :fanned(_, :good, _) => :ready
    :waiting | :sent | :fanned(_, :pending, _) => :waiting(id)
    :failed(_) => :spoiled(id)
    :spoiled(origin) | :fanned(_, :bad(origin), _) => :spoiled(origin)
  }
}

// Whether a placeholder that skips leaves this item out of its fan-out.
pub spec fn is_skipped(requests: [Request], item: Int) -> Bool {
  standing_for(requests, item, true) is :spoiled(origin) and is_coverable(requests, origin)
}

// What a request passes on to one that uses it, or that goes on without it.
pub spec fn passed_on(requests: [Request], id: Int, skips: Bool, origin: Int) -> Bool {
  one = requests.get(id) else return false
  if standing_for(requests, id, skips) is :spoiled(cause) { return origin == cause }
  if one.state is :fanned(_, _, :good(left)) {
    return any each in left.without { each == origin }
  }

  any each in one.without { each == origin }
}

// Whether a path's value is made without this failure, once it's ready.
pub spec fn is_left_out(requests: [Request], hole: Pointer, position: [Size], origin: Int) -> Bool {
  passed_on(
    requests,
    source_of(requests, hole.call, hole.steps, position),
    hole.cover.skips,
    origin,
  )
}

// A `without` has this failure, or has enough others that its reply says that there are more.
pub spec fn accounts_for(without: [Size], origin: Int) -> Bool {
  without.size > 10 or any each in without { each == origin }
}

// The JSON that a placeholder stands for, once it's ready.
pub spec fn value_of(requests: [Request], hole: Pointer, position: [Size]) -> [u8] {
  match end_of(requests, hole.call, hole.steps, position) {
    :value(value) => value.json_text()
    :request(id) => match (standing_for(requests, id, hole.cover.skips), hole.cover.stand_in) {
      (:spoiled(_), some(stand_in)) => stand_in.bytes
      else => answer_of(requests, id)
    }
    :nowhere => []
  }
}

// The answer of a fan-out is the list of the answers of the items that are left, in order.
pub spec fn answer_of(requests: [Request], id: Int) -> [u8] {
  decreases (requests.size - id, 0)

  one = requests.get(id) else return []
  match one.state {
    :answered(answer) => answer.json_text()
    :fanned(items, _, :good(left)) if id < items.first <= requests.size =>
      "[" + answers_of(requests, items.first, left.indexes, left.indexes.size).join(",") + "]"
    else => []
  }
}

pub spec fn answers_of(requests: [Request], first: Int, indexes: [Size], count: Int) -> [[u8]] {
  decreases (requests.size - first, count)
  claim result.size == max(count, 0) or count > indexes.size or first > requests.size
  claim every at, answer in result {
    at < indexes.size and answer == answer_of(requests, first + indexes[at])
  }

  if count <= 0 or count > indexes.size or first > requests.size { return [] }
  answers_of(requests, first, indexes, count - 1)
    + [answer_of(requests, first + indexes[count - 1])]
}

// A list is at least as long as its first `count` answers.
pub proof fn answers_only_lengthen(
  requests: [Request],
  first: Int,
  indexes: [Size],
  count: Int,
  total: Int,
) {
  require 0 <= count <= total <= indexes.size
  decreases total
  claim answers_of(requests, first, indexes, count).join(",").size
    <= answers_of(requests, first, indexes, total).join(",").size

  if count < total {
    answers_only_lengthen(requests, first, indexes, count, total - 1)
  }
}

// How things stand with the list that the next star of `each` ranges over.
pub spec type Range = length(Int) | waiting(on: Int) | spoiled(origin: Int) | missing | not_a_list

pub spec fn range_of(requests: [Request], each: Pointer, position: [Size]) -> Range {
  star = each.steps.find(:star(position.size)) else return :missing
  match end_of(requests, each.call, each.steps[..star], position) {
    :value(:list(items)) => :length(items.size)
    :value(_) => :not_a_list
    :nowhere => :missing
    :request(id) => match requests[id].state {
      :fanned(items, _, _) => :length(items.count)
      :failed(_) => :spoiled(id)
      :spoiled(origin) => :spoiled(origin)
      else => :waiting(id)
    }
  }
}

// The request whose outcome gives that list.
pub spec fn giver_of(requests: [Request], each: Pointer, position: [Size]) -> Int {
  star = each.steps.find(:star(position.size)) else return -1
  source_of(requests, each.call, each.steps[..star], position)
}

// Each item of a fan-out belongs to the same call, one level further in, and comes later in the
// list.
pub spec fn has_items_in_order(requests: [Request]) -> Bool {
  every id, fan in requests {
    if fan.state is :fanned(items, _, _) {
      id < items.first
        and items.first + items.count <= requests.size
        and every item in items.first..items.first + items.count {
          requests[item].call == fan.call
            and requests[item].position == fan.position + [item - items.first]
        }
    }
  }
}

// A path never strays to another call, or to an item other than the one that its steps name. So
// "totals/2" can't wait for the first total, or be spoiled by it.
pub proof fn ends_where_it_points(requests: [Request], id: Int, steps: [Step], position: [Size]) {
  require has_items_in_order(requests), 0 <= id < requests.size
  decreases steps.size

  spec start = requests[id].position
  claim if end_of(requests, id, steps, position) is :request(last) {
    requests[last].call == requests[id].call
      and start.is_prefix_of(requests[last].position)
      and requests[last].position.size <= start.size + steps.size
      and every level in start.size..requests[last].position.size {
        requests[last].position[level] == picked(steps[level - start.size], position)
      }
  }

  if requests[id].state is :fanned(items, _, _)
      and steps.first() is some(step)
      and 0 <= picked(step, position) < items.count {
    ends_where_it_points(requests, items.first + picked(step, position), steps[1..], position)
  }
}
