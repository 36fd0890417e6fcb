// A call's arguments, in which a placeholder such as {"$from":"town/code"} may stand for any value.
import json
import ./outline
import ./pointer { Cover, Pointer }

const marker = "$from"

// The arguments as JSON text, cut at each placeholder: `holes[i]` lies after `pieces[i]`.
pub type Template { pub readonly pieces: List<Text>, pub readonly holes: List<Pointer> }
  where pieces.size == holes.size + 1

// A missing node is read as null.
pub fn parse(node: json.Node, earlier: Map<Text, Size>) -> Template {
  claim if succeeds { point_into(result.holes, earlier) }

  // The pieces and the holes are the arguments, cut at every placeholder and nowhere else.
  claim if succeeds and outline.json_claims_apply(node) {
    result.outline() == outline.of_node(node)
  }

  var cutter = Cutter {}
  cutter.cut(node, earlier)
  Cutter { pieces, holes, piece } = take cutter
  Template { pieces: pieces + [piece], holes }
}

pub spec fn Template.outline(self) -> [u8] {
  outline.of_pieces(@pieces[..@holes.size], @holes) + @pieces[@holes.size].bytes
}

spec fn point_into(holes: [Pointer], earlier: Map<Text, Size>) -> Bool {
  every hole in holes {
    any _, index in earlier { index == hole.call }
  }
}

// Text is added to `piece`, which moves to `pieces` at each placeholder.
type Cutter { pieces: List<Text> = [], holes: List<Pointer> = [], piece: Text = "" }
  claim @pieces.size == @holes.size

spec fn Cutter.so_far(self) -> [u8] { outline.of_pieces(@pieces, @holes) + @piece.bytes }

// allow(may-not-terminate): The JSON parser has already limited how deep this can go.
fn Cutter.cut(edit self, node: json.Node, earlier: Map<Text, Size>) {
  claim if point_into(old @holes, earlier) { point_into(@holes, earlier) }
  claim if succeeds and outline.json_claims_apply(node) {
    @so_far() == (old self).so_far() + outline.of_node(node)
  }

  if node.get(marker) is some(path) {
    node.deny_unknown_names([marker, "else", "skip"])
    @holes.push(Pointer { ..pointer.parse(path, earlier), cover: parse_cover(node) })
    @pieces.push(replace(edit @piece, ""))
    return
  }

  match node.value() {
    :list(items) => {
      @piece.add("[")
      @cut_items(items, earlier)
      @piece.add("]")
    }
    :object(members) => {
      @piece.add("\{")
      @cut_members(members, earlier)
      @piece.add("}")
    }
    :missing | :null | :bool(_) | :number(_) | :text(_) => node.write_json(edit @piece)
    // It's unparsed, so it could hide a placeholder.
    :raw => fail node.error("is nested too deeply")
  }
}

fn Cutter.cut_items(edit self, items: json.Items, earlier: Map<Text, Size>) {
  spec text = items.document_text()
  spec offsets = items.remaining_offsets()
  spec depth = items.depth_left()
  spec json_claims_apply = outline.has_items_left(items, text, offsets, depth)
  claim if point_into(old @holes, earlier) { point_into(@holes, earlier) }
  claim if succeeds and json_claims_apply {
    @so_far() == (old self).so_far() + outline.of_items(text, offsets, depth)
  }

  for at, item in items {
    invariant if json_claims_apply {
      at <= offsets.size
        and outline.has_items_left(_rest, text, offsets[at..], depth)
        and @so_far() == (old self).so_far() + outline.of_items(text, offsets[..at], depth)
    }

    if at > 0 { @piece.add(",") }
    @cut(item, earlier)
  }
}

fn Cutter.cut_members(edit self, members: json.Members, earlier: Map<Text, Size>) {
  spec text = members.document_text()
  spec offsets = members.remaining_offsets()
  spec depth = members.depth_left()
  spec json_claims_apply = outline.has_members_left(members, text, offsets, depth)
  claim if point_into(old @holes, earlier) { point_into(@holes, earlier) }
  claim if succeeds and json_claims_apply {
    @so_far() == (old self).so_far() + outline.of_members(text, offsets, depth)
  }

  for at, member in members {
    invariant if json_claims_apply {
      at <= offsets.size
        and outline.has_members_left(_rest, text, offsets[at..], depth)
        and @so_far() == (old self).so_far() + outline.of_members(text, offsets[..at], depth)
    }

    prove if json_claims_apply {
      at < offsets.size and member.value.offset() == json.value_offset_of(text, offsets[at])
    }

    prove if json_claims_apply { json.text_at(text, offsets[at]) == some(member.name.bytes) }
    prove if json_claims_apply {
      member.value.document_text() == text and member.value.depth_left() == depth
    }

    prove if json_claims_apply { outline.json_claims_apply(member.value) }
    if at > 0 { @piece.add(",") }
    @piece.add("{json.quote(member.name)}:")
    @cut(member.value, earlier)
  }
}

fn parse_cover(placeholder: json.Node) -> Cover {
  claim if succeeds and outline.json_claims_apply(placeholder) and placeholder.is_parsed() {
    (result.stand_in?.bytes else [])
        == outline.stand_in_at(placeholder.document_text(), placeholder.offset())
      and result.skips == outline.skips_at(placeholder.document_text(), placeholder.offset())
  }

  Cover {
    stand_in: placeholder.get("else").map(value => parse_stand_in(value)),
    skips: placeholder.at("skip").opt_bool() else false,
  }
}

fn parse_stand_in(node: json.Node) -> Text {
  // No stand-in can bring something that looks like a placeholder into a request.
  claim if succeeds and outline.json_claims_apply(node) {
    node.tree() returns value and not holds_marker(value) and result.bytes == value.json_text()
  }

  if has_marker(node.tree()) { fail node.error("has a member named $from") }
  var text = ""
  node.write_json(edit text)
  text
}

// Returns the arguments, with `values[i]`, which is JSON text, in place of `holes[i]`.
pub fn Template.fill(self, values: [Text]) -> Text {
  require values.size == @holes.size
  claim result.bytes == interleaved(@pieces, values.map(value => value.bytes))

  var args = @pieces[0]
  for at, value in values {
    args.add(value)
    args.add(@pieces[at + 1])
  }

  args
}

pub spec fn interleaved(pieces: [Text], values: [[u8]]) -> [u8] {
  piece = pieces.get(values.size) else return []
  value = values.last() else return piece.bytes
  interleaved(pieces, values[..values.size - 1]) + value + piece.bytes
}

pub fn Template.unfilled_size(self) -> Int {
  @pieces.sum(piece => piece.size) + @holes.sum(hole => hole.text.size)
}

// Whether a worker that was sent this value could take a part of it for a placeholder.
pub fn has_marker(value: json.Tree) -> Bool {
  claim result == holds_marker(value)

  match value {
    :list(items) => items.any(item => has_marker(item))
    :object(members) =>
      value.get(marker) is not none or members.values.any(member => has_marker(member))
    :null | :bool(_) | :number(_) | :text(_) => false
  }
}

pub spec fn holds_marker(value: json.Tree) -> Bool {
  match value {
    :list(items) => any item in items { holds_marker(item) }
    :object(members) => (any name in members.names { name == "$from" })
      or (any member in members.values { holds_marker(member) })
    else => false
  }
}
