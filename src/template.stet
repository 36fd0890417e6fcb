// A call's arguments, in which a placeholder such as {"$from":"town/code"} may stand for any value.
import json
import ./pointer { Pointer }

const marker = "$from"

// The arguments as JSON text, cut at each placeholder: `holes[i]` lies after `pieces[i]`.
pub type Template { pub readonly pieces: List<Text>, pub readonly holes: List<Pointer> }
  where pieces.size == holes.size + 1

// A missing node is read as null.
pub fn parse(node: json.Node, earlier: Map<Text, Size>) -> Template {
  claim if succeeds { point_into(result.holes, earlier) }

  var pieces: List<Text> = [""], holes = List<Pointer>()
  cut(node, earlier, edit pieces, edit holes)
  Template { pieces, holes }
}

spec fn point_into(holes: [Pointer], earlier: Map<Text, Size>) -> Bool {
  every hole in holes {
    any _, index in earlier { index == hole.call }
  }
}

// allow(may-not-terminate): The JSON parser has already limited how deep this can go.
fn cut(
  node: json.Node,
  earlier: Map<Text, Size>,
  edit pieces: List<Text>,
  edit holes: List<Pointer>,
) {
  claim if point_into(old holes, earlier) { point_into(holes, earlier) }

  if node.get(marker) is some(path) {
    node.deny_unknown_names([marker])
    holes.push(pointer.parse(path, earlier))
    pieces.push("")
    return
  }

  var separator: Str = ""
  match node.value() {
    :list(_) => {
      add_to_last(edit pieces, "[")
      for item in node.items() {
        add_to_last(edit pieces, separator)
        cut(item, earlier, edit pieces, edit holes)
        separator = ","
      }

      add_to_last(edit pieces, "]")
    }
    :object(_) => {
      add_to_last(edit pieces, "\{")
      for member in node.entries() {
        add_to_last(edit pieces, "{separator}{json.quote(member.name)}:")
        cut(member.value, earlier, edit pieces, edit holes)
        separator = ","
      }

      add_to_last(edit pieces, "}")
    }
    :missing | :null | :bool(_) | :number(_) | :text(_) => add_to_last(edit pieces, node.json())
    // It's unparsed, so it could hide a placeholder.
    :raw => fail node.error("is nested too deeply")
  }
}

fn add_to_last(edit pieces: List<Text>, text: Str) { pieces[pieces.size - 1].add(text) }

// Returns the arguments, with `values[i]`, which is JSON text, in place of `holes[i]`.
pub fn Template.fill(self, values: [Text]) -> Text {
  require values.size == @holes.size
  claim result.bytes == interleaved(@pieces, values.map(value => value.bytes))

  var args = @pieces[0]
  for at, value in values {
    args.add(value)
    args.add(@pieces[at + 1])
  }

  args
}

pub spec fn interleaved(pieces: [Text], values: [[u8]]) -> [u8] {
  piece = pieces.get(values.size) else return []
  value = values.last() else return piece.bytes
  interleaved(pieces, values[..values.size - 1]) + value + piece.bytes
}

pub fn Template.unfilled_size(self) -> Int {
  @pieces.sum(piece => piece.size) + @holes.sum(hole => hole.text.size)
}

// Whether a worker that was sent this value could take a part of it for a placeholder.
pub fn has_marker(value: json.Tree) -> Bool {
  claim result == holds_marker(value)

  match value {
    :list(items) => items.any(item => has_marker(item))
    :object(members) =>
      value.get(marker) is not none or members.values.any(member => has_marker(member))
    :null | :bool(_) | :number(_) | :text(_) => false
  }
}

pub spec fn holds_marker(value: json.Tree) -> Bool {
  match value {
    :list(items) => any item in items { holds_marker(item) }
    :object(members) => (any name in members.names { name == "$from" })
      or (any member in members.values { holds_marker(member) })
    else => false
  }
}
