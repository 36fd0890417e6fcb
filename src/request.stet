// A batch's requests, and what a path finds in them.
//
// Requests are kept in one list, and an id is an index into it. Each call begins as one request,
// whose id is the call's index. A call with `each` then fans out, to a request for each item.
import json
import ./failure { Failure }
import ./meaning
import ./pointer { Pointer, Step }
import ./without

pub type RequestId = Size

// `position` has an index for each list that was fanned out over to reach this request.
pub data Request {
  call: Size,
  position: List<Size> = [],
  state: State = :waiting,
  answer_size: Size = 0,          // as the worker wrote it, and the relay never writes it longer
  without: List<RequestId> = [],  // the failures that its arguments or its list were made without
}

// An `origin` is always a request that failed by itself.
pub type State =
  | waiting
  | sent
  | answered(json.Tree)
  | failed(Failure)
  | spoiled(origin: RequestId)
  | fanned(items: Items, whole: Status, rest: Rest)

// The requests that a fan-out made, whose ids are consecutive.
pub data Items { first: RequestId, count: Size }

// Whether all of a request's answer can be used.
pub type Status = pending | good | bad(origin: RequestId)

// What's left of a fan-out once all of its items have ended, and the bad ones are skipped. It's bad
// only if one of those can't be. This is worked out once, since many placeholders may point to it.
pub type Rest = pending | good(Gathered) | bad(origin: RequestId)

// `indexes` are those of the items that are left. `without` has the fan-out's own, theirs, and the
// causes of the others.
pub data Gathered { indexes: List<Size>, without: List<RequestId> }

pub fn status(requests: [Request], id: RequestId, skips: Bool = false) -> Status {
  match requests[id].state {
    :waiting | :sent => :pending
    :answered(_) => :good
    :failed(_) => :bad(id)
    :spoiled(origin) => :bad(origin)
    :fanned(_, whole, _) if not skips => whole
    :fanned(_, _, :pending) => :pending
    :fanned(_, _, :good(_)) => :good
    :fanned(_, _, :bad(origin)) => :bad(origin)
  }
}

// The status that an item gives its fan-out, which one that's skipped doesn't hold back.
pub fn item_status(requests: [Request], id: RequestId, skips: Bool) -> Status {
  own = status(requests, id, skips)
  if skips and own is :bad(origin) and can_cover(requests, origin) { :good } else { own }
}

// Whether a placeholder may go on without this failed request.
fn can_cover(requests: [Request], origin: RequestId) -> Bool {
  requests[origin].state is :failed(why) and not why.ends_batch
}

// The one request that a path depends on. The steps after `steps_taken` lead into its answer.
pub data Source { id: RequestId, steps_taken: Size }

// Follows a path through fan-outs for as long as it can, so that "totals/2/votes" depends on the
// third total alone. Returns none if a fan-out has no such item.
pub fn find_source(requests: [Request], call: Size, steps: [Step], position: [Size]) -> Source? {
  spec end = meaning.end_of(requests, call, steps, position)
  claim if result is some(source) {
    source.steps_taken <= steps.size
      and source.id == meaning.source_of(requests, call, steps, position)
      and identical(end, meaning.end_of(requests, source.id, steps[source.steps_taken..], position))
      and (source.steps_taken == steps.size
        or source.id < requests.size and requests[source.id].state is not :fanned(_, _, _))
  } else {
    end is :nowhere
  }

  var id: RequestId = call
  for at, step in steps {
    // The steps that are left lead from this request to where the whole path ends.
    invariant identical(end, meaning.end_of(requests, id, steps[at..], position))
    invariant meaning.source_of(requests, call, steps, position)
      == meaning.source_of(requests, id, steps[at..], position)

    :fanned(items, _, _) = requests[id].state else return Source { id, steps_taken: at }
    index = try step.index(position)
    if not (0 <= index < items.count) { return none }
    id = items.first + index
  }

  Source { id, steps_taken: steps.size }
}

fn descend(value: json.Tree, steps: [Step], position: [Size]) -> read json.Tree? {
  spec end = meaning.end_in_answer(value, steps, position)
  claim if result is some(found) { identical(end, :value(found)) } else { end is :nowhere }

  step = steps.first() else return value
  if value is :list(items) {
    return descend(try items.get(try step.index(position)), steps[1..], position)
  }

  :key(name) = step else return none
  descend(try value.get(name), steps[1..], position)
}

// How things stand with something that a request needs.
pub type Input =
  | ready(source: RequestId)
  | waiting(on: RequestId)
  | spoiled(origin: RequestId)
  | missing

// Looks at a path that the request at `position` depends on.
pub fn input(requests: [Request], hole: Pointer, position: [Size]) -> Input {
  spec finding = meaning.finding(requests, hole, position)
  claim match result {
    :ready(source) =>
      finding == :ready and source == meaning.source_of(requests, hole.call, hole.steps, position)
    :waiting(id) => finding == :waiting(id)
    :spoiled(origin) => finding == :spoiled(origin)
    :missing => finding == :missing
  }

  source = find_source(requests, hole.call, hole.steps, position) else return :missing
  match status(requests, source.id, hole.cover.skips) {
    :pending => :waiting(source.id)
    :bad(origin) if hole.cover.stand_in is not none and can_cover(requests, origin) =>
      :ready(source.id)
    :bad(origin) => :spoiled(origin)
    :good => {
      :answered(answer) = requests[source.id].state else return :ready(source.id)
      rest = hole.steps[source.steps_taken..]
      if descend(answer, rest, position) is none { :missing } else { :ready(source.id) }
    }
  }
}

// Returns the JSON that a placeholder stands for, unless it's over `max_size`. Its input has to be
// ready. A fan-out's answers may be many times that size, so this stops as soon as it can tell.
pub fn value_at(requests: [Request], hole: Pointer, position: [Size], max_size: Int) -> Text? {
  proved require meaning.has_items_in_order(requests)
  spec written = meaning.value_of(requests, hole, position)
  claim if result is some(text) { text.bytes == written }
  claim (result is none) == (written.size > max_size)

  source = find_source(requests, hole.call, hole.steps, position) else panic("there's no such item")
  if hole.cover.stand_in is some(stand_in)
      and status(requests, source.id, hole.cover.skips) is :bad(_) {
    return unless_over(max_size, stand_in)
  }

  :answered(answer) =
    requests[source.id].state else return whole_answer(requests, source.id, max_size)

  value =
    descend(answer, hole.steps[source.steps_taken..], position) else panic("there's no such value")
  unless_over(max_size, value.json())
}

// allow(may-not-terminate): Fan-outs nest no deeper than a path has stars.
fn whole_answer(requests: [Request], id: RequestId, max_size: Int) -> Text? {
  proved require meaning.has_items_in_order(requests)
  spec written = meaning.answer_of(requests, id)
  claim if result is some(text) { text.bytes == written }
  claim (result is none) == (written.size > max_size)

  match requests[id].state {
    :answered(answer) => unless_over(max_size, answer.json())
    :fanned(items, _, :good(gathered)) => {
      var list = "["
      for at, index in gathered.indexes {
        invariant list.bytes
          == "[" + meaning.answers_of(requests, items.first, gathered.indexes, at).join(",")

        proof meaning.answers_only_lengthen(
          requests,
          items.first,
          gathered.indexes,
          at + 1,
          gathered.indexes.size,
        )
        if at > 0 { list.add(",") }
        list.add(try whole_answer(requests, items.first + index, max_size - list.size))
      }

      list.add("]")
      unless_over(max_size, list)
    }
    :waiting | :sent | :failed(_) | :spoiled(_) | :fanned(_, _, _) =>
      panic("the request has no answer")
  }
}

fn unless_over(max_size: Int, take text: Text) -> Text? {
  if text.size > max_size { none } else { text }
}

// Adds to `list` the failures that a request's answer was made without, or its cause if it's bad.
pub fn add_left_out(edit list: List<RequestId>, requests: [Request], id: RequestId, skips: Bool) {
  claim every origin in list {
    (old list).has(origin) or meaning.passed_on(requests, id, skips, origin)
  }

  claim every origin: Int {
    if meaning.accounts_for(old list, origin) or meaning.passed_on(requests, id, skips, origin) {
      meaning.accounts_for(list, origin)
    }
  }

  if status(requests, id, skips) is :bad(origin) {
    without.merge(edit list, [origin], requests)
  } else if requests[id].state is :fanned(_, _, :good(gathered)) {
    without.merge(edit list, gathered.without, requests)
  } else {
    without.merge(edit list, requests[id].without, requests)
  }
}

// How things stand with a list that's to be fanned out over. It's in the outcome of `giver`.
pub type ListInput =
  | ready(count: Size, giver: RequestId)
  | waiting(on: RequestId)
  | spoiled(origin: RequestId)
  | missing
  | not_a_list

// Looks at the list that the next star of `each` ranges over, for the request at `position`. Only
// its length is needed, so an earlier fan-out will do before any of its items has been answered.
pub fn list_input(requests: [Request], each: Pointer, position: [Size]) -> ListInput {
  spec range = meaning.range_of(requests, each, position)
  claim match result {
    :ready(count, giver) =>
      range == :length(count) and giver == meaning.giver_of(requests, each, position)
    :waiting(id) => range == :waiting(id)
    :spoiled(origin) => range == :spoiled(origin)
    :missing => range == :missing
    :not_a_list => range == :not_a_list
  }

  star = each.steps.find(:star(position.size)) else panic("there's no list left to fan out over")
  source = find_source(requests, each.call, each.steps[..star], position) else return :missing
  match requests[source.id].state {
    :waiting | :sent => :waiting(source.id)
    :failed(_) => :spoiled(source.id)
    :spoiled(origin) => :spoiled(origin)
    :fanned(items, _, _) => :ready(items.count, source.id)
    :answered(answer) => {
      value = descend(answer, each.steps[source.steps_taken..star], position) else return :missing
      if value is :list(items) { :ready(items.size, source.id) } else { :not_a_list }
    }
  }
}
