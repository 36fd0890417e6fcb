// Compares random batches with a slow model of the spec, which works everything out afresh from the
// outcomes so far. The model calls none of the relay's code.
import json { Tree }
import random { Rng }
import ./batch { Batch }
import ./failure { Failure }
import ./plan
import ./reply

// Call i is named "ci", and its arguments are a list of its placeholders.
data Route { call: Int, parts: List<Text> }
data Sketch { each: Route?, holes: List<Route>, keep: Bool }

// A request's call and position, as the start of a cause.
fn label(call: Int, at: [Int]) -> Text {
  "\"call\":\"c{call}\",\"at\":[{at.map(index => "{index}").join(",")}]"
}

type Known = unknown | ok(Tree) | failed(Text) | spoiled(Text) | items(List<Known>) | nothing

data Model {
  outcomes: Map<Text, Tree?>,  // by label, with none for a worker's error
  calls: List<Known> = [],
  sent: Map<Text, Text> = Map(),  // arguments, by label
}

fn follow(known: Known, parts: [Text], at: [Int]) -> Known {
  if known is :failed(cause) { return :spoiled(cause) }
  part = parts.first() else return known
  index = if part == "*" { at[0] } else { part.to_int() else -1 }
  next: Known = match known {
    :items(items) => items.get(index) else return :nothing
    :ok(:list(items)) => :ok(items.get(index) else return :nothing)
    :ok(value) => :ok(value.get(part) else return :nothing)
    else => return known
  }

  follow(next, parts[1..], if part == "*" { at[1..] } else { at })
}

fn flatten(known: Known) -> Known {
  if known is :failed(cause) { return :spoiled(cause) }
  :items(items) = known else return known
  var values = List<Tree>()
  for item in items {
    flat = flatten(item)
    :ok(value) = flat else return flat
    values.push(value)
  }

  :ok(:list(values))
}

fn Model.run(edit self, sketch: Sketch, at: [Int]) -> Known {
  me = label(@calls.size, at)
  if sketch.each is some(each) {
    var stars = List<Int>()
    for i, part in each.parts {
      if part == "*" { stars.push(i) }
    }

    if stars.get(at.size) is some(star) {
      count = match follow(@calls[each.call], each.parts[..star], at) {
        :items(items) => items.size
        :ok(:list(items)) => items.size
        :ok(_) => return :failed("{me},\"kind\":\"not_a_list\"")
        :nothing => return :failed("{me},\"kind\":\"missing\"")
        :failed(cause) | :spoiled(cause) => return :spoiled(cause)
        :unknown => return :unknown
      }

      var results = List<Known>()
      for index in 0..count { results.push(@run(sketch, at + [index])) }
      return :items(results)
    }
  }

  match flatten(:items(sketch.holes.map(hole => follow(@calls[hole.call], hole.parts, at)))) {
    :ok(args) => @sent[me] = args.json()
    :nothing => return :failed("{me},\"kind\":\"missing\"")
    :spoiled(cause) => return :spoiled(cause)
    else => return :unknown
  }

  outcome = @outcomes.get(me) else return :unknown
  if outcome is some(answer) { :ok(answer) } else { :failed("{me},\"kind\":\"worker_error\"") }
}

fn model_of(sketches: [Sketch], outcomes: Map<Text, Tree?>) -> Model {
  var model = Model { outcomes }
  for sketch in sketches {
    known = model.run(sketch, [])
    model.calls.push(known)
  }

  model
}

fn Known.written(self) -> Text {
  match self {
    :ok(value) => "\{\"ok\":{value.json()}}"
    :failed(cause) => "\{\"failed\":\{{cause}}}"
    :spoiled(cause) => "\{\"spoiled\":\{{cause}}}"
    :items(items) => "\{\"items\":[{items.map(item => item.written()).join(",")}]}"
    :unknown | :nothing => panic("the model isn't done")
  }
}

// The model doesn't word messages.
fn without_messages(line: Str) -> Text {
  parts = line.split_text(`,"message":"`).list()
  parts[0] + parts[1..].map(part => part[part.find_or_end('"') + 1..]).join("")
}

// Most answers are lists of lists, so that most paths find something.
fn random_answer(edit rng: Rng, depth: Int) -> Text {
  if depth == 0 or rng.below(16) == 0 { return "{rng.below(1000)}" }
  if rng.below(12) == 0 { return "\{\"x\":{random_answer(edit rng, depth - 1)}}" }
  var items = List<Text>()
  for _ in 0..[0, 1, 2, 2, 2, 2, 3, 3][rng.below(8)] {
    items.push(random_answer(edit rng, depth - 1))
  }

  "[{items.join(",")}]"
}

fn random_route(edit rng: Rng, calls: Int, max_parts: Int, max_stars: Int) -> Route {
  var parts = List<Text>()
  for _ in 0..rng.below(max_parts + 1) {
    is_star = parts.count(part => part == "*") < max_stars and rng.below(4) > 0
    parts.push(if is_star { "*" } else { ["0", "0", "0", "1", "1", "x"][rng.below(6)] })
  }

  Route { call: rng.below(calls), parts }
}

fn random_sketch(edit rng: Rng, earlier: Int) -> Sketch {
  var sketch = Sketch { each: none, holes: [], keep: rng.below(3) > 0 }, stars = 0
  if earlier == 0 { return sketch }
  if rng.below(3) > 0 {
    var each = random_route(edit rng, earlier, 1, 1)
    each.parts.push("*")
    stars = each.parts.count(part => part == "*")
    sketch.each = each
  }

  for _ in 0..rng.below(3) { sketch.holes.push(random_route(edit rng, earlier, 2, stars)) }
  sketch
}

fn Route.written(self) -> Text { "\"c{@call}{@parts.map(part => "/{part}").join("")}\"" }

fn Sketch.written(self, index: Int) -> Text {
  each = @each?.written() else "null"
  args = @holes.map(hole => "\{\"$from\":{hole.written()}}").join(",")
  "\{\"name\":\"c{index}\",\"method\":\"m\",\"each\":{each},\"args\":[{args}],\"keep\":{@keep}}"
}

test "whatever order workers answer in, a batch sends and replies as the model does" {
  var rng = random.new(u64(each(0..1000))), sketches = List<Sketch>()
  for earlier in 0..2 + rng.below(5) { sketches.push(random_sketch(edit rng, earlier)) }
  calls = List.filled_by(sketches.size, index => sketches[index].written(index))

  var real = Batch(plan.parse("\{\"calls\":[{calls.join(",")}]}"))
  var outcomes = Map<Text, Tree?>(), sent = Map<Text, Text>(), unanswered = List<(Size, Text)>()
  loop {
    for ready in real.advance() {
      request = real.board.requests[ready.request]
      who = label(request.call, request.position.map(index => Int(index)))
      expect not sent.has(who)
      sent[who] = ready.args
      unanswered.push((ready.request, who))
    }

    // So no request is sent early, late or with the wrong arguments.
    expect sent == model_of(sketches, outcomes).sent
    expect real.is_done() == unanswered.is_empty()
    if real.is_done() { break }

    (id, who) = unanswered.swap_remove(rng.below(unanswered.size))
    if rng.below(10) == 0 {
      outcomes[who] = none
      real.settle(id, :failure(Failure(:worker_error, "no")))
    } else {
      answer = random_answer(edit rng, 3)
      outcomes[who] = json.parse(answer).tree()
      real.settle(id, :answer(answer))
    }
  }

  var kept = List<Text>()
  for index, known in model_of(sketches, outcomes).calls {
    if sketches[index].keep { kept.push("\"c{index}\":{known.written()}") }
  }

  expect without_messages(reply.line(real.board)) == "\{\"answers\":\{{kept.join(",")}}}\n"
}
