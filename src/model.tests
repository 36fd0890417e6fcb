// Compares random batches with a slow model of the spec, which works everything out afresh from the
// outcomes so far. The model calls none of the relay's code.
import json { Tree }
import random { Rng }
import ./batch { Batch }
import ./board { Quota }
import ./failure { Failure, Kind, Outcome }
import ./plan
import ./reply
import ./sketch { Args, Part, Route, Sketch }

// A request's call and position, as the start of a cause.
fn label(call: Int, at: [Int]) -> Text {
  "\"call\":\"c{call}\",\"at\":[{at.map(index => "{index}").join(",")}]"
}

// `without` has every cause that was passed over, in any order and as often as it was.
type Known =
  | unknown
  | ok(value: Tree, without: List<Text>)
  | failed(Text)
  | spoiled(Text)
  | items(items: List<Known>, without: List<Text>)
  | nothing

fn cause_of(who: Str, kind: Kind) -> Text { "{who},\"kind\":\"{kind.name}\"" }

fn failed(who: Str, kind: Kind) -> Known { :failed(cause_of(who, kind)) }

// What the model is given. Requests go by their labels.
data History {
  quota: Quota,
  has_covers: Bool,  // Then more requests fail, since that needn't stop the batch.
  outcomes: Map<Text, Known> = Map(),
  answer_bytes: Int = 0,
  // Near a batch's limits, the spec leaves open which requests fail. So the model is told which
  // ones the relay turned down, and `expect_fair_quota` judges that.
  turned_down: Set<Text> = Set(),
  ended: Set<Text> = Set(),  // the causes that come from the batch's end
}

data Model {
  history: History,
  calls: List<Known> = [],
  sent: Map<Text, Text> = Map(),  // arguments, by label
  item_count: Int = 0,
  bytes_asked: Int = 0,               // at least what all arguments come to, filled and unfilled
  items_turned_down: List<Int> = [],  // for each request that was, how many items it would have had
}

fn follow(known: Known, parts: [Part], at: [Int]) -> Known {
  if known is :failed(cause) { return :spoiled(cause) }
  part = parts.first() else return known
  index = if part is :key(name) { name.to_int() else -1 } else { at[0] }
  next: Known = match known {
    :items(items, _) => items.get(index) else return :nothing
    :ok(:list(items), without) => :ok(items.get(index) else return :nothing, without)
    :ok(value, without) => {
      :key(name) = part else return :nothing
      :ok(value.get(name) else return :nothing, without)
    }
    else => return known
  }

  follow(next, parts[1..], if part is :star { at[1..] } else { at })
}

fn flatten(known: Known) -> Known {
  if known is :failed(cause) { return :spoiled(cause) }
  :items(items, own) = known else return known
  var values = List<Tree>(), without = copy own
  for item in items {
    flat = flatten(item)
    :ok(value, causes) = flat else return flat
    values.push(value)
    without.extend(causes)
  }

  :ok(:list(values), without)
}

fn literal(text: Str, without: List<Text> = []) -> Known {
  :ok(json.parse(text).tree() catch _ { panic("a literal is JSON") }, without)
}

// Takes the bad items out of a fan-out at every level, but for those that the batch's end caused.
fn Model.skipped(self, known: Known) -> Known {
  :items(items, own) = known else return known
  var left = List<Known>(), without = copy own
  for item in items {
    if item is :failed(cause) | :spoiled(cause) and not @history.ended.has(cause) {
      without.push(cause)
    } else {
      left.push(@skipped(item))
    }
  }

  :items(left, without)
}

fn Model.covered(self, route: Route, at: [Int]) -> Known {
  end = follow(@calls[route.call], route.parts, at)
  found = flatten(if route.skips { @skipped(end) } else { end })
  if found is :spoiled(cause) and not @history.ended.has(cause) and route.stand_in is some(value) {
    return literal(value, [cause])
  }

  found
}

fn Model.filled(self, args: Args, at: [Int]) -> Known {
  match args {
    :hole(route) => @covered(route, at)
    :literal(text) => literal(text)
    :list(items) => flatten(:items(items.map(item => @filled(item, at)), []))
    :object(members) => {
      all = flatten(:items(members.map(member => @filled(member.1, at)), []))
      :ok(:list(values), without) = all else return all
      :ok(
        json.from_members(List.filled_by(values.size, i => (members[i].0[..], values[i]))),
        without,
      )
    }
  }
}

fn Model.run(edit self, sketch: Sketch, at: [Int]) -> Known {
  me = label(@calls.size, at)
  var without = List<Text>()
  if sketch.each is some(each) {
    var stars = List<Int>()
    for i, part in each.parts {
      if part is :star { stars.push(i) }
    }

    if stars.get(at.size) is some(star) {
      (count, inherited) = match follow(@calls[each.call], each.parts[..star], at) {
        :items(items, causes) => (items.size, causes)
        :ok(:list(items), causes) => (items.size, causes)
        :ok(_, _) => return failed(me, :not_a_list)
        :nothing => return failed(me, :missing)
        :failed(cause) | :spoiled(cause) => return :spoiled(cause)
        :unknown => return :unknown
      }

      @bytes_asked += count * sketch.written(@calls.size).size
      if @history.turned_down.has(me) {
        @items_turned_down.push(count)
        return failed(me, :too_large)
      }

      @item_count += count
      var results = List<Known>()
      for index in 0..count { results.push(@run(sketch, at + [index])) }
      return :items(results, inherited)
    }

    // An item depends on the item that it ranges over, as if that were its first placeholder.
    match @filled(:hole(each), at) {
      :ok(_, causes) => without.extend(causes)
      :spoiled(cause) => return :spoiled(cause)
      :unknown => return :unknown
      :failed(_) | :items(_, _) | :nothing => panic("the list has this item")
    }
  }

  args = match @filled(sketch.args, at) {
    :ok(value, causes) => {
      without.extend(causes)
      value.json()
    }
    :nothing => return failed(me, :missing)
    :spoiled(cause) => return :spoiled(cause)
    else => return :unknown
  }

  @bytes_asked += args.size
  if args.size > @history.quota.value_size { return failed(me, :too_large) }
  if @history.turned_down.has(me) {
    @items_turned_down.push(0)
    return failed(me, :too_large)
  }

  @sent[me] = args
  outcome = @history.outcomes.get(me) else return :unknown
  if outcome is :ok(value, _) { :ok(value, without) } else { outcome }
}

fn model_of(sketches: [Sketch], history: History) -> Model {
  var model = Model { history }
  for sketch in sketches {
    known = model.run(sketch, [])
    model.calls.push(known)
  }

  model
}

// The batch keeps to its quota, and nothing is turned down while all that was asked for fits.
fn Model.expect_fair_quota(self, line: Str) {
  (quota, requests) = (@history.quota, @calls.size + @item_count)
  expect requests <= quota.requests
  expect @sent.values().sum(args => args.size) <= quota.bytes + line.size
  for count in @items_turned_down {
    expect requests + count > quota.requests or @bytes_asked > quota.bytes
  }
}

fn Known.written(self) -> Text {
  match self {
    :ok(value, without) => "\{\"ok\":{value.json()}{listed(without)}}"
    :failed(cause) => "\{\"failed\":\{{cause}}}"
    :spoiled(cause) => "\{\"spoiled\":\{{cause}}}"
    :items(items, without) =>
      "\{\"items\":[{items.map(item => item.written()).join(",")}]{listed(without)}}"
    :unknown | :nothing => panic("the model isn't done")
  }
}

fn listed(without: [Text]) -> Text {
  causes = Set.of(without).keys().sorted_by(place_of).map(cause => "\{{cause}}")
  if causes.is_empty() { return "" }
  more = if causes.size > 10 { `,"more":true` } else { "" }
  ",\"without\":[{causes.first_items(10).join(",")}]{more}"
}

// The number of a cause's call, and then its indexes.
fn place_of(cause: Str) -> List<Int> {
  cause.split_in(ascii_set("c\",[]")).filter_map(part => part.to_int())
}

// The model doesn't word messages.
pub fn without_messages(line: Str) -> Text {
  parts = line.split_text(`,"message":"`).list()
  parts[0] + parts[1..].map(after_message).join("")
}

fn after_message(text: Str) -> Text {
  var at = 0
  while text[at] != '"' {
    at += if text[at] == '\\' { 2 } else { 1 }
  }

  text[at + 1..]
}

// Plays the worker of one request, and records what the relay should make of its answer.
fn History.random_outcome(edit self, edit rng: Rng, who: Str, shape: [Part]) -> Outcome {
  choice = rng.below(if @has_covers { 20 } else { 60 })
  if [Kind.worker_error, :no_worker, :worker_lost, :overloaded].get(choice) is some(kind) {
    @outcomes[who] = failed(who, kind)
    return :failure(Failure(kind, "a \"message\""))
  }

  if @has_covers and choice == 6 {
    @outcomes[who] = failed(who, :timeout)
    return :failure(Failure(:timeout, "its own time ran out"))
  }

  bad = [`[{"$from":"c0"}]`, `{"x":1,"x":2}`].get(choice - 4)
  is_long = @has_covers and who.ends_with("[]") and shape.size <= 3 and rng.below(2) == 0
  answer: Text = bad else sketch.random_answer(edit rng, shape, is_long)
  if answer.size > @quota.value_size or @answer_bytes + answer.size > @quota.bytes {
    @outcomes[who] = failed(who, :too_large)
  } else {
    @answer_bytes += answer.size
    @outcomes[who] = if bad is none {
      :ok(json.parse(answer).tree(), [])
    } else {
      failed(who, :bad_answer)
    }
  }

  :answer(answer)
}

fn random_quota(edit rng: Rng) -> Quota {
  match rng.below(10) {
    0 => Quota { requests: 6 + rng.below(12) }
    1 => Quota { value_size: 4 + rng.below(60) }
    2 => Quota { bytes: 10 * rng.below(40) }
    else => Quota {}
  }
}

fn label_of(real: Batch, id: Size) -> Text {
  label(real.board.requests[id].call, real.board.requests[id].position.map(index => Int(index)))
}

fn line_of(sketches: [Sketch]) -> Text {
  calls = List.filled_by(sketches.size, index => sketches[index].written(index))
  "\{\"calls\":[{calls.join(",")}]}"
}

fn reply_of(sketches: [Sketch], history: History) -> Text {
  var kept = List<Text>()
  for index, known in model_of(sketches, history).calls {
    if sketches[index].keep { kept.push("\"c{index}\":{known.written()}") }
  }

  "\{\"answers\":\{{kept.join(",")}}}\n"
}

// A random batch with `reuse`, and what has to come of it. A question is a method, a space and the
// arguments. `answers` has the worker's for each, or none for an error.
pub data Script { line: Text, answers: Map<Text, Text?>, asked: List<Text>, reply: Text }

pub fn script_with_reuse(edit rng: Rng) -> Script {
  sketches = sketch.random_batch_with_reuse(edit rng)
  var history = History { quota: Quota {}, has_covers: true }
  var answers = Map<Text, Text?>(), asked = List<Text>(), reusable = Set<Text>()
  loop {
    sent = model_of(sketches, history).sent.filter((who, _) => not history.outcomes.has(who))
    if sent.is_empty() { break }
    for who, args in sent {
      call = sketches[place_of(who)[0]]
      question = "{call.method} {args}"
      if not call.reuses or reusable.add(question) { asked.push(question) }
      if not answers.has(question) {
        answers[question] = if rng.below(8) > 0 {
          some(sketch.random_answer(edit rng, call.shape))
        } else {
          none
        }
      }

      history.outcomes[who] = if answers[question] is some(text) {
        literal(text)
      } else {
        failed(who, :worker_error)
      }
    }
  }

  Script { line: line_of(sketches), answers, asked, reply: reply_of(sketches, history) }
}

// Runs one random batch beside the model, and returns the reply.
fn compare(seed: u64, has_covers: Bool = false) -> Text {
  var rng = random.new(seed), history = History { quota: random_quota(edit rng), has_covers }
  sketches = sketch.random_batch(edit rng, has_covers)
  line = line_of(sketches)
  may_end_early = rng.below(5) == 0

  var real = Batch(plan.parse(line), history.quota)
  var sent = Map<Text, Text>(), unanswered = List<Size>(), settled = List<Size>()
  loop {
    for ready in real.advance() {
      who = label_of(real, ready.request)
      expect not sent.has(who)
      expect ready.method == "m{real.board.requests[ready.request].call}"
      sent[who] = ready.args
      unanswered.push(ready.request)
    }

    for id, request in real.board.requests {
      if request.state is :failed(why)
          and why.message.starts_with("the batch is over")
          and not sent.has(label_of(real, id)) {
        history.turned_down.add(label_of(real, id))
      }
    }

    // So no request is sent early, late or with the wrong arguments.
    model = model_of(sketches, history)
    expect sent == model.sent
    model.expect_fair_quota(line)
    expect real.is_done() == unanswered.is_empty()
    if real.is_done() { break }

    if may_end_early and rng.below(6) == 0 {
      for who in unanswered.map(id => label_of(real, id)) {
        history.outcomes[who] = failed(who, :timeout)
        history.ended.add(cause_of(who, :timeout))
      }

      unanswered.clear()
      real.end_early()
    }

    // Outcomes may reach a batch several at a time.
    for _ in 0..min(1 + rng.below(6) / 4 + unanswered.size / 8, unanswered.size) {
      id = unanswered.swap_remove(rng.below(unanswered.size))
      shape = sketches[real.board.requests[id].call].shape
      real.settle(id, history.random_outcome(edit rng, label_of(real, id), shape))
      settled.push(id)
    }

    // A second outcome changes nothing. One of the two would be the timeout of a `within`.
    if has_covers and rng.choice(settled) is some(id) {
      real.settle(
        id,
        if rng.below(2) == 0 { :answer("[1,2]") } else { :failure(Failure(:timeout, "expired")) },
      )
    }
  }

  written = reply.line(real.board)
  expect without_messages(written) == reply_of(sketches, history)
  expect_fair_estimate(real, written)
  written
}

// The relay asks for room to build this reply, and for no more than a little extra per outcome.
fn expect_fair_estimate(real: Batch, written: Str) {
  outcomes = [`{"ok":`, `{"items":`, `{"failed":`, `{"spoiled":`].sum(start => written.count(start))
  expect written.size <= reply.max_size(real.board) <= written.size + 20 * (outcomes + 1)
}

test "whatever order workers answer in, a batch sends and replies as the model does" {
  _ = compare(u64(each(0..2000)))
}

test "a batch whose placeholders cover failures sends and replies as the model does" {
  _ = compare(u64(each(0..2000)), has_covers: true)
}

test "a batch from any seed sends and replies as the model does" (seed: u64, has_covers: Bool) {
  _ = compare(seed, has_covers)
}

test "the random batches meet each kind of failure, each limit and the deepest fan-out" {
  set_time_limit(120s)
  var unseen: List<Text> = Kind.all.map(kind => "\"kind\":\"{kind.name}\"") + [
    "the batch is over 8 requests",
    "the batch is over 50 bytes",
    "the arguments or the answer are over",
    `{"items":[`.repeat(8) + `{"ok":`,
  ]
  for seed in 0..2000 {
    written = compare(u64(seed))
    unseen.retain(sign => not written.contains(sign))
    if unseen.is_empty() { break }
  }

  expect unseen == []
}

test "the random batches that cover failures meet each way of saying what's left out" {
  set_time_limit(120s)
  var unseen: List<Text> = [
    `{"items":[],"without":[`,
    `}],"without":[`,
    `,"more":true`,
    `"its own time ran out"}]`,
    `{"spoiled":{"call":"c1","at":[0],"kind":"timeout","message":"no worker answered in time"`,
  ]
  for seed in 0..2000 {
    written = compare(u64(seed), has_covers: true)
    unseen.retain(sign => not written.contains(sign))
    if unseen.is_empty() { break }
  }

  expect unseen == []
}
