// The rules by which a batch's requests move on. batch.stet chooses which one to move next.
import json
import ./failure { Failure, Kind }
import ./limits
import ./meaning
import ./plan { Call }
import ./pointer { Cover }
import ./request { Gathered, Input, Items, Request, RequestId, Rest, State }
import ./template

// Tests pass smaller ones.
pub data Quota {
  requests: Size = limits.max_requests,
  value_size: Size = limits.max_value_size,
  bytes: Size = limits.max_batch_bytes,
}

pub type Board {
  pub readonly calls: List<Call>,
  pub readonly requests: List<Request>,
  quota: Quota,
  // These are counted apart, so that too many requests can't cost earlier ones their answers.
  argument_bytes: Int = 0,
  answer_bytes: Int = 0,
}
  // The cause that a request names failed by itself, and wasn't just spoiled in turn.
  claim every spoiled in @requests {
    if spoiled.state is :spoiled(origin) | :fanned(_, :bad(origin), _) {
      origin < @requests.size and @requests[origin].state is :failed(_)
    }
  }

  claim every fan in @requests {
    if fan.state is :fanned(_, _, :bad(origin)) {
      origin < @requests.size and @requests[origin].state is :failed(_)
    }
  }

  // A fan-out that's used without `skip` has no item left out.
  claim every fan in @requests {
    if fan.state is :fanned(items, :good, rest) {
      rest is :good(left)
        and left.indexes.size == items.count
        and every at, index in left.indexes { index == at }
    }
  }

  // A fan-out's items stay in their list's order.
  claim meaning.has_items_in_order(@requests)

  // Every path starts at its own call's request.
  claim plan.points_backward(@calls) and @calls.size <= @requests.size
  claim every id, each in @requests {
    if id < @calls.size {
      each.call == id and each.position.is_empty()
    } else {
      each.call < @calls.size
    }
  }

  // No answer can bring something that looks like a placeholder into a request.
  claim every answered in @requests {
    if answered.state is :answered(answer) { not template.holds_marker(answer) }
  }

  // No request is sent twice, and no outcome is replaced.
  claim every method {
    @requests.size >= (old @requests).size
      and every id, before in old @requests { may_become(before.state, @requests[id].state) }
  }

  // Nor is what it says that it was made without.
  claim every method {
    every id, before in old @requests {
      before.state is :waiting
        or @requests.get(id) is some(after) and after.without == before.without
    }
  }

  claim every method { identical(@calls, old @calls) and @quota == old @quota }

spec fn may_become(before: State, after: State) -> Bool {
  match before {
    :waiting => true
    :sent => after is :sent | :answered(_) | :failed(_)
    :fanned(items, whole, :pending) =>
      after is :fanned(same, later, _) and same == items and (whole is :pending or later == whole)
    else => identical(after, before)
  }
}

// Only a request that has fanned out can have added others.
spec fn changes_only(id: Int, before: [Request], after: [Request]) -> Bool {
  (after.size == before.size
      or after.size > before.size
        and before.get(id)?.state is some(:waiting)
        and after.get(id)?.state is some(:fanned(_, _, _)))
    and every other in 0..before.size { other == id or identical(after[other], before[other]) }
}

spec fn has_failed(one: Request, kind: Kind) -> Bool {
  one.state is :failed(why) and why.kind == kind
}

pub fn Board.new(take calls: List<Call>, quota: Quota) -> Board {
  proved require plan.points_backward(calls)
  claim identical(result.calls, old calls) and result.quota == quota
  claim result.argument_bytes == 0 and result.answer_bytes == 0
  claim result.requests.size == result.calls.size
    and result.requests.all(each => each.state is :waiting)

  requests = List.filled_by(calls.size, call => Request { call })
  Board { calls, requests, quota }
}

// Returns the arguments to send for a waiting request, if each path that it depends on has a value.
// Otherwise the first one that hasn't decides whether it goes on waiting, is spoiled or fails.
pub fn Board.fill(edit self, id: RequestId) -> Text? {
  require id < @requests.size and @requests[id].state is :waiting
  spec pieces = (old @calls)[(old @requests)[id].call].args.pieces
  spec holes = (old @calls)[(old @requests)[id].call].args.holes
  spec each = (old @calls)[(old @requests)[id].call].each
  spec paths = meaning.dependencies((old @calls)[(old @requests)[id].call])
  spec place = (old @requests)[id].position
  spec values = holes.map(hole => meaning.value_of(old @requests, hole, place))
  claim changes_only(id, old @requests, @requests)
  claim (result is not none) == (@requests[id].state is :sent)

  // Nothing is sent while a placeholder has no value.
  claim if result is not none {
    every hole in holes { meaning.finding(old @requests, hole, place) is :ready }
  }

  // No item is sent before the item that it ranges over has succeeded.
  claim if result is not none and each is some(item) {
    meaning.finding(old @requests, item, place) is :ready and item.cover == Cover {}
  }

  // It says that it was made without just the failures that its paths pass over or pass on.
  claim if result is not none {
    every origin in @requests[id].without {
      any path in paths { meaning.is_left_out(old @requests, path, place, origin) }
    }
  }

  claim if result is not none {
    every path in paths {
      every origin: Int {
        if meaning.is_left_out(old @requests, path, place, origin) {
          meaning.accounts_for(@requests[id].without, origin)
        }
      }
    }
  }

  // What's sent has each placeholder's own value in its place.
  claim if result is some(sent) { sent.bytes == template.interleaved(pieces, values) }

  // A request that has all that it depends on is sent if it fits, whatever else has failed.
  spec added = values.sum(value => value.size)
  spec fits = pieces.sum(piece => piece.size) + added <= (old @quota).value_size
    and old @argument_bytes + added <= (old @quota).bytes
  claim if paths.all(path => meaning.finding(old @requests, path, place) is :ready) {
    if fits { result is not none } else { has_failed(@requests[id], :too_large) }
  } else {
    @argument_bytes == old @argument_bytes
  }

  // It's charged for its values, and for nothing else.
  claim @argument_bytes <= old @argument_bytes + added and @answer_bytes == old @answer_bytes
  claim if result is not none { @argument_bytes == old @argument_bytes + added }

  // One that's too large costs the rest of its batch no more than one that's sent could.
  claim @argument_bytes <= old @argument_bytes + (old @quota).value_size

  // A request is spoiled only by a failure that it points to, and it names that one.
  claim if @requests[id].state is :spoiled(origin) {
    any path in paths {
      meaning.finding(old @requests, path, place) == :spoiled(origin)
    }
  }

  // Otherwise the first of its paths that has no value decides.
  claim every at, path in paths {
    if every earlier in paths[..at] { meaning.finding(old @requests, earlier, place) is :ready } {
      match meaning.finding(old @requests, path, place) {
        :ready => true
        :waiting(_) => @requests[id].state is :waiting
        :spoiled(origin) => @requests[id].state is :spoiled(named) and named == origin
        :missing => has_failed(@requests[id], :missing)
      }
    }
  }

  args = @calls[@requests[id].call].args
  position = @requests[id].position
  var without = List<RequestId>()
  if held_back(@requests, @calls[@requests[id].call], position, edit without) is some(state) {
    @requests[id].state = state
    return none
  }

  // Arguments that turn out too large count against the quota too, for the part that was built.
  var texts = List<Text>(), size = args.pieces.sum(piece => piece.size)
  for hole in args.holes {
    if @quota.size_failure(size, @argument_bytes) is not none { break }
    room = @quota.value_size - size
    value = request.value_at(@requests, hole, position, room) else {
      @argument_bytes += room
      @requests[id].state = :failed(@quota.value_too_large())
      return none
    }

    size += value.size
    @argument_bytes += value.size
    texts.push(value)
  }

  if @quota.size_failure(size, @argument_bytes) is some(failure) {
    @requests[id].state = :failed(failure)
    return none
  }

  @requests[id].without = without
  @requests[id].state = :sent
  args.fill(texts)
}

// Returns the state of a request that can't be sent, or none if it can. In that case, `without`
// gets the failures that it goes on without.
fn held_back(
  requests: [Request],
  call: Call,
  position: [Size],
  edit without: List<RequestId>,
) -> State? {
  for at in 0..call.dependency_count() {
    path = call.dependency(at)
    match request.input(requests, path, position) {
      :ready(source) => request.add_left_out(edit without, requests, source, path.cover.skips)
      :waiting(_) => return :waiting
      :spoiled(origin) => return :spoiled(origin)
      :missing => return :failed(Failure(:missing, "there's nothing at {path.text}"))
    }
  }

  none
}

fn Quota.size_failure(self, size: Int, batch_total: Int) -> Failure? {
  if size > @value_size {
    @value_too_large()
  } else if batch_total > @bytes {
    @out_of_bytes()
  } else {
    none
  }
}

fn Quota.value_too_large(self) -> Failure {
  Failure(:too_large, "the arguments or the answer are over {@value_size} bytes")
}

fn Quota.out_of_bytes(self) -> Failure { Failure(:too_large, "the batch is over {@bytes} bytes") }

// Makes a request for each item of the list that a waiting request ranges over, if that's known.
pub fn Board.fan_out(edit self, id: RequestId) {
  require id < @requests.size and @requests[id].state is :waiting
  claim changes_only(id, old @requests, @requests)
  claim @answer_bytes == old @answer_bytes
  spec made = (old @calls)[(old @requests)[id].call]
  claim if made.each is some(path) {
    match meaning.range_of(old @requests, path, @requests[id].position) {
      :waiting(_) => @requests[id].state is :waiting
      :spoiled(origin) => @requests[id].state is :spoiled(named) and named == origin
      :missing => has_failed(@requests[id], :missing)
      :not_a_list => has_failed(@requests[id], :not_a_list)
      :length(length) => if (old @requests).size + length <= @quota.requests
          and old @argument_bytes + length * item_cost(made) <= @quota.bytes {
        @requests[id].state is :fanned(items, :pending, _) and items.count == length
      } else {
        has_failed(@requests[id], :too_large)
      }
    }
  }

  // It was made without whatever the outcome that gave it its list was.
  claim if @requests[id].state is :fanned(_, _, _) and made.each is some(path) {
    (old @requests).get(meaning.giver_of(old @requests, path, @requests[id].position))
        is some(giver)
      and @requests[id].without == giver.without
  }

  // It adds its items, which are all waiting, and is charged for just those.
  claim every item in @requests[(old @requests).size..] { item.state is :waiting }
  claim if @requests[id].state is :fanned(items, _, _) {
    items.first == (old @requests).size
      and @requests.size == items.first + items.count
      and @argument_bytes == old @argument_bytes + items.count * item_cost(made)
  } else {
    @argument_bytes == old @argument_bytes
  }

  each = @calls[@requests[id].call].each else panic("the call doesn't fan out")
  match request.list_input(@requests, each, @requests[id].position) {
    :waiting(_) => {}
    :spoiled(origin) => @requests[id].state = :spoiled(origin)
    :missing => @give_up(id, Failure(:missing, "there's nothing at {each.text}"))
    :not_a_list => @give_up(id, Failure(:not_a_list, "there's no list for {each.text}"))
    :ready(count, giver) => {
      // Counting the unfilled arguments now also limits the work of following their paths.
      call = @calls[@requests[id].call]
      bytes = count * (call.args.unfilled_size() + each.text.size)
      if @requests.size + count > @quota.requests {
        @give_up(id, Failure(:too_large, "the batch is over {@quota.requests} requests"))
      } else if @argument_bytes + bytes > @quota.bytes {
        @give_up(id, @quota.out_of_bytes())
      } else {
        @argument_bytes += bytes
        @requests[id].without = @requests[giver].without
        @add_items(id, count)
      }
    }
  }
}

// Each item is charged for its call's unfilled arguments and paths.
spec fn item_cost(call: Call) -> Int {
  call.args.pieces.sum(piece => piece.size)
    + call.args.holes.sum(hole => hole.text.size)
    + (call.each?.text.size else 0)
}

fn Board.add_items(edit self, id: RequestId, count: Size) {
  require id < @requests.size and @requests[id].state is :waiting

  call = @requests[id].call
  position = @requests[id].position
  items = List.filled_by(count, index => Request { call, position: position + [index] })
  @requests[id].state = :fanned(Items { first: @requests.size, count }, :pending, :pending)
  @requests.append(items)
}

// Works out the status of a fan-out as a whole, which is that of its first item that isn't good,
// and what's left of it for a placeholder that skips.
pub fn Board.gather(edit self, id: RequestId) {
  claim changes_only(id, old @requests, @requests)

  // Unless it's skipping, a list is never used with an item missing, and only one of its own items
  // can spoil it.
  spec was_pending = (old @requests)[id].state is :fanned(_, :pending, _)
  claim if @requests[id].state is :fanned(list, :good, _) {
    every item in list.first..list.first + list.count {
      meaning.standing(old @requests, item) is :ready
    }
  }

  claim if was_pending and @requests[id].state is :fanned(list, :bad(origin), _) {
    any item in list.first..list.first + list.count {
      meaning.standing(old @requests, item) == :spoiled(origin)
    }
  }

  // It never stays pending once its items allow better, and it names the first bad one.
  claim if (old @requests)[id].state is :fanned(list, :pending, _) {
    every item in list.first..=list.first + list.count {
      if every earlier in list.first..item { meaning.standing(old @requests, earlier) is :ready } {
        if item == list.first + list.count {
          meaning.standing(@requests, id) is :ready
        } else {
          match meaning.standing(old @requests, item) {
            :spoiled(origin) => meaning.standing(@requests, id) == :spoiled(origin)
            :waiting(_) => meaning.standing(@requests, id) is :waiting(_)
            else => true
          }
        }
      }
    }
  }

  // What's left is known once each item is good or skipped. Otherwise the first that's neither
  // decides.
  claim if @requests[id].state is :fanned(list, _, rest) {
    (rest is :good(_))
        == (every item in list.first..list.first + list.count { is_passed(old @requests, item) })
      and every item in list.first..list.first + list.count {
        if not is_passed(old @requests, item)
            and every earlier in list.first..item { is_passed(old @requests, earlier) } {
          match meaning.standing_for(old @requests, item, true) {
            :spoiled(origin) => rest is :bad(named) and named == origin
            else => rest is :pending
          }
        }
      }
  }

  claim if @requests[id].state is :fanned(list, _, :good(left)) {
    is_what_is_left(left, old @requests, id, list)
  }

  :fanned(items, known, :pending) =
    @requests[id].state else panic("the request isn't waiting for items")
  whole = if known is :pending { status_of_all(@requests, items, skips: false) } else { known }
  rest: Rest = match status_of_all(@requests, items, skips: true) {
    :pending => :pending
    :good => :good(gathered(@requests, id, items))
    :bad(origin) => :bad(origin)
  }

  @requests[id].state = :fanned(items, whole, rest)
}

spec fn is_passed(requests: [Request], item: Int) -> Bool {
  meaning.standing_for(requests, item, true) is :ready or meaning.is_skipped(requests, item)
}

// It has just the good items, in order, and says that it's without just what the fan-out and its
// items pass on.
spec fn is_what_is_left(left: Gathered, requests: [Request], id: Int, items: Items) -> Bool {
  (every at, index in left.indexes {
    index < items.count
      and meaning.standing_for(requests, items.first + index, true) is :ready
      and every earlier in left.indexes[..at] { earlier < index }
  })
    and (every index in 0..items.count {
      if meaning.standing_for(requests, items.first + index, true) is :ready {
        any each in left.indexes { each == index }
      }
    })
    and (every origin in left.without { is_behind(requests, id, items, origin) })
    and every origin: Int {
      if is_behind(requests, id, items, origin) { meaning.accounts_for(left.without, origin) }
    }
}

spec fn is_behind(requests: [Request], id: Int, items: Items, origin: Int) -> Bool {
  requests.get(id) is some(fan) and (any each in fan.without { each == origin })
    or any item in items.first..items.first + items.count {
      meaning.passed_on(requests, item, true, origin)
    }
}

fn status_of_all(requests: [Request], items: Items, skips: Bool) -> request.Status {
  for item in items.first..items.first + items.count {
    status = request.item_status(requests, item, skips)
    if status is not :good { return status }
  }

  :good
}

fn gathered(requests: [Request], id: RequestId, items: Items) -> Gathered {
  claim is_what_is_left(result, requests, id, items)
  claim if every item in items.first..items.first + items.count {
    meaning.standing_for(requests, item, true) is :ready
  } {
    result.indexes.size == items.count and every at, index in result.indexes { index == at }
  }

  var indexes = List<Size>(), without = copy requests[id].without
  for index in 0..items.count {
    if request.status(requests, items.first + index, skips: true) is :good { indexes.push(index) }
    request.add_left_out(edit without, requests, items.first + index, skips: true)
  }

  Gathered { indexes, without }
}

// Records a worker's answer, which is JSON text.
pub fn Board.answer(edit self, id: RequestId, text: Str) {
  require id < @requests.size and @requests[id].state is :sent
  claim changes_only(id, old @requests, @requests)
  claim @argument_bytes == old @argument_bytes

  // An answer that fits and is well formed is stored as it was given.
  claim if text.size > @quota.value_size or old @answer_bytes + text.size > @quota.bytes {
    has_failed(@requests[id], :too_large) and @answer_bytes == old @answer_bytes
  } else {
    @answer_bytes == old @answer_bytes + text.size
      and if json.parse(text) returns doc
          and doc.tree() returns given
          and not template.holds_marker(given) {
            identical(@requests[id].state, :answered(given))
          } else {
            has_failed(@requests[id], :bad_answer)
          }
  }

  if @answer_failure(text.size) is some(failure) { return @give_up(id, failure) }
  @answer_bytes += text.size
  value = parse_answer(text) catch failure { return @give_up(id, failure) }
  @requests[id].state = :answered(value)
  @requests[id].answer_size = text.size
}

// Returns why an answer of this size is too large, if it is. It then always will be.
pub fn Board.answer_failure(self, size: Size) -> Failure? {
  @quota.size_failure(size, @answer_bytes + size)
}

fn parse_answer(text: Str) -> json.Tree fails Failure {
  value = json.parse(text).tree() catch e { fail Failure(:bad_answer, e.public_message()) }
  if template.has_marker(value) {
    fail Failure(:bad_answer, "the answer has a member named $from")
  }

  value
}

// Makes a request that's still open the origin of a failure.
pub fn Board.give_up(edit self, id: RequestId, take failure: Failure) {
  require id < @requests.size and @requests[id].state is :waiting | :sent
  claim changes_only(id, old @requests, @requests)
  claim @requests[id].state == :failed(old failure)
  claim @argument_bytes == old @argument_bytes and @answer_bytes == old @answer_bytes

  @requests[id].state = :failed(failure)
}
