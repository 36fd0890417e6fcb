// Draws random batches and answers for model.tests.
import json
import random { Rng }

pub type Part = star | key(Text)
pub data Route { call: Int, parts: List<Part>, stand_in: Text? = none, skips: Bool = false }
pub type Args = hole(Route) | literal(Text) | list(List<Args>) | object(List<(Text, Args)>)

// Call i is named "ci". Its answers mostly have the `shape`, in which a star is a list and a key is
// an object with that member. Paths mostly follow it too, so that even long ones find something.
pub data Sketch {
  method: Text,
  each: Route?,
  args: Args,
  keep: Bool,
  shape: List<Part>,
  reuses: Bool = false,
}

const names: List<Text> = ["x", "id", "0", "1", "", "*", "a/b", "~1", "é\"\n", "x\"$from"]
const literals: List<Text> = ["null", "true", "-1.50e3", `"$from"`, `"{\"$from\":\"c0\"}"`]

fn one_of<T: Copy>(edit rng: Rng, choices: [T]) -> T { choices[rng.below(choices.size)] }

pub fn Route.stars(self) -> Int { @parts.count(part => part is :star) }

// The shape of the whole answer, which has a list for each level of the fan-out.
fn Sketch.whole_shape(self) -> List<Part> { List.filled(@each?.stars() else 0, Part.star) + @shape }

// A long list has enough items for over ten of them to fail.
pub fn random_answer(edit rng: Rng, shape: [Part], is_long: Bool = false) -> Text {
  if shape.is_empty() or rng.below(40) == 0 { return "{rng.below(1000)}" }
  if shape[0] is :key(name) {
    other = one_of(edit rng, names)
    decoy = if other == name { "" } else { "{json.quote(other)}:{one_of(edit rng, literals)}," }
    return "\{{decoy}{json.quote(name)}:{random_answer(edit rng, shape[1..])}}"
  }

  var items = List<Text>()
  size = if shape.size > 3 { 1 + rng.below(4) / 3 } else { one_of(edit rng, [0, 1, 2, 2, 2, 3]) }
  for _ in 0..size + 30 * Int(is_long) { items.push(random_answer(edit rng, shape[1..])) }
  "[{items.join(",")}]"
}

fn random_shape(edit rng: Rng) -> List<Part> {
  var shape = List<Part>()
  for _ in 0..one_of(edit rng, [0, 1, 2, 2, 3, 3, 4, 10]) {
    shape.push(if rng.below(4) == 0 { :key(one_of(edit rng, names)) } else { :star })
  }

  shape
}

fn random_route(edit rng: Rng, earlier: [Sketch], max_stars: Int) -> Route {
  call = rng.below(earlier.size)
  shape = earlier[call].whole_shape()
  var route = Route { call, parts: [] }
  for level in shape.first_items(max(rng.below(shape.size + 1), rng.below(shape.size + 1))) {
    if rng.below(30) == 0 {
      route.parts.push(:key(one_of(edit rng, names)))
    } else if level is :star and (route.stars() == max_stars or rng.below(8) == 0) {
      route.parts.push(:key(one_of(edit rng, ["0", "0", "1"])))
    } else {
      route.parts.push(level)
    }
  }

  route
}

fn random_each(edit rng: Rng, earlier: [Sketch]) -> Route {
  var each = random_route(edit rng, earlier, 8)
  while each.stars() > 0 and each.parts.last() is some(:key(_)) { _ = each.parts.pop() }
  if each.stars() == 0 { each.parts.push(:star) }
  each
}

fn random_args(
  edit rng: Rng,
  earlier: [Sketch],
  each: Route?,
  depth: Int,
  has_covers: Bool,
) -> Args {
  choice = rng.below(if depth == 0 { 4 } else { 7 })
  if choice < 3 and not earlier.is_empty() {
    var route = if choice == 0 and each is some(item) {
      item
    } else {
      random_route(edit rng, earlier, each?.stars() else 0)
    }

    // Few paths would otherwise end at a fan-out.
    if has_covers and rng.below(3) == 0 { route.parts.truncate(rng.below(2)) }
    if has_covers
        and rng.below(3) == 0
        and earlier.find_last_where(one => one.each is not none) is some(call) {
      route = Route { call, parts: [] }
    }

    if has_covers and rng.below(3) == 0 { route.stand_in = one_of(edit rng, literals) }
    route.skips = has_covers and rng.below(2) == 0
    return :hole(route)
  }

  if choice < 4 { return :literal(one_of(edit rng, literals)) }
  var members = List<(Text, Args)>()
  first_name = rng.below(names.size)
  for at in 0..rng.below(4) {
    value = random_args(edit rng, earlier, each, depth - 1, has_covers)
    members.push((names[(first_name + at) % names.size], value))
  }

  if choice < 6 { :list(members.map(member => member.1)) } else { :object(members) }
}

pub fn random_batch(edit rng: Rng, has_covers: Bool) -> List<Sketch> {
  var sketches = List<Sketch>()
  for index in 0..2 + rng.below(5) {
    each = if index > 0 and rng.below(3) > 0 { some(random_each(edit rng, sketches)) } else { none }
    args = random_args(edit rng, sketches, each, 3, has_covers)
    sketches.push(Sketch {
      method: "m{index}",
      each,
      args,
      keep: rng.below(3) > 0,
      shape: random_shape(edit rng),
    })
  }

  sketches
}

// Most calls have `reuse`, and the last few repeat earlier ones, so that many requests are equal.
pub fn random_batch_with_reuse(edit rng: Rng) -> List<Sketch> {
  var sketches = random_batch(edit rng, has_covers: true)
  for _ in 0..rng.below(4) { sketches.push(one_of(edit rng, sketches)) }
  for edit one in sketches { one.reuses = rng.below(4) > 0 }
  sketches
}

fn Route.written(self) -> Text {
  steps = @parts.map(part => match part {
    :star => "/*"
    :key(name) => "/" + name.replace("~", "~0").replace("/", "~1").replace("*", "~2")
  })

  json.quote("c{@call}{steps.join("")}")
}

fn Args.written(self) -> Text {
  match self {
    :hole(route) => {
      stand_in = route.stand_in.map(value => "\"else\":{value},") else ""
      skip = if route.skips { `,"skip":true` } else { "" }
      "\{{stand_in}\"$from\":{route.written()}{skip}}"
    }
    :literal(text) => text
    :list(items) => "[{items.map(item => item.written()).join(", ")}]"
    :object(members) =>
      "\{{members.map(((name, value)) => "{json.quote(name)}: {value.written()}").join(", ")}}"
  }
}

pub fn Sketch.written(self, index: Int) -> Text {
  (each, args) = (@each?.written() else "null", @args.written())
  reuse = if @reuses { `,"reuse":true` } else { "" }
  "\{\"name\":\"c{index}\",\"method\":\"{@method}\",\"each\":{each},\"args\":{args},\"keep\":{@keep}{reuse}}"
}
