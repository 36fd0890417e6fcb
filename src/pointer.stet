// A path into an earlier call's answer, such as "districts/*/id".
import json
import ./limits

// A `key` is a member's name or a list's index. A `star` stands for the request's own position in
// a fan-out, and its `level` is the number of stars before it.
pub type Step = key(Text) | star(level: Size)

// `call` is an index into the batch's calls, and `text` is the path as the caller wrote it.
pub data Pointer { call: Size, steps: List<Step>, text: Text, cover: Cover = Cover {} }

// What a placeholder does about a failure at the end of its path. `stand_in` is its `else`, as
// JSON.
pub data Cover { stand_in: Text? = none, skips: Bool = false }

pub fn Pointer.star_count(self) -> Size { @steps.count(step => step is :star(_)) }

// Returns the item that this step picks from a list, for the request at `position`.
pub fn Step.index(self, position: [Size]) -> Int? {
  match self {
    :key(key) => key.parse_digits(10)
    :star(level) => position[level]
  }
}

// `earlier` has the index of each call that may be pointed into, by its name.
pub fn parse(node: json.Node, earlier: Map<Text, Size>) -> Pointer {
  claim if succeeds {
    any _, index in earlier { index == result.call }
  }

  // Each star's level is the number of stars before it.
  claim if succeeds {
    every at, step in result.steps {
      if step is :star(level) { level == result.steps[..at].count(each => each is :star(_)) }
    }
  }

  text = node.text()
  parts = text.split('/').list()
  call = earlier.get(parts[0]) else fail node.error("must begin with an earlier call's name")

  var steps = List<Step>(), stars: Size = 0
  for part in parts[1..] {
    if part == "*" {
      if stars == limits.max_stars { fail node.error("has over {limits.max_stars} stars") }
      steps.push(:star(stars))
      stars += 1
    } else {
      steps.push(:key(unescape(part) else fail node.error("has a ~ that isn't ~0, ~1 or ~2")))
    }
  }

  Pointer { call, steps, text }
}

// These are JSON Pointer's escapes, with one more for a member that's named "*".
fn unescape(part: Str) -> Text? {
  if part.count("~") != part.count("~0") + part.count("~1") + part.count("~2") { return none }
  part.replace("~2", "*").replace("~1", "/").replace("~0", "~")
}
