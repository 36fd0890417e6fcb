// The terms in which template.stet claims that it finds every placeholder. An outline is JSON text
// with a gap for each placeholder. No code calls any of this.
import json
import json/grammar
import ./pointer { Pointer }

// json's claims leave out a document that's too deep, or that has half a surrogate pair.
pub spec fn json_claims_apply(node: json.Node) -> Bool {
  node.is_in_fully_parsed_doc()
    and not node.last_duplicate_wins()
    and not grammar.lone_surrogate_from(node.document_text(), 0)
}

// Whether json's claims apply to an iterator, and it has just the items at `offsets` left.
pub spec fn has_items_left(items: json.Items, text: [u8], offsets: [Int], depth: Int) -> Bool {
  items.is_parsed()
    and items.is_in_fully_parsed_doc()
    and not items.last_duplicate_wins()
    and items.document_text() == text
    and not grammar.lone_surrogate_from(text, 0)
    and items.remaining_offsets() == offsets
    and (offsets.is_empty() or items.depth_left() == depth)
}

pub spec fn has_members_left(
  members: json.Members,
  text: [u8],
  offsets: [Int],
  depth: Int,
) -> Bool {
  members.is_parsed()
    and members.is_in_fully_parsed_doc()
    and not members.last_duplicate_wins()
    and members.document_text() == text
    and not grammar.lone_surrogate_from(text, 0)
    and members.remaining_offsets() == offsets
    and (offsets.is_empty() or members.depth_left() == depth)
}

// No JSON has a zero byte of its own.
spec fn gap(path: [u8], stand_in: [u8], skips: Bool) -> [u8] {
  [0] + path + [0] + stand_in + [0, if skips { 1 } else { 0 }]
}

// A placeholder's `else`, which is empty if it has none.
pub spec fn stand_in_at(text: [u8], at: Int) -> [u8] {
  value_at = json.first_member_offset(text, at, "else")
  if value_at >= 0 { json.compact_text_at(text, value_at) } else { [] }
}

pub spec fn skips_at(text: [u8], at: Int) -> Bool {
  json.bool_at(text, json.first_member_offset(text, at, "skip")) == some(true)
}

// Each piece, followed by its hole.
pub spec fn of_pieces(pieces: [Text], holes: [Pointer]) -> [u8] {
  decreases holes.size

  hole = holes.last() else return []
  piece = pieces.last() else return []
  of_pieces(pieces[..pieces.size - 1], holes[..holes.size - 1])
    + piece.bytes
    + gap(hole.text.bytes, hole.cover.stand_in?.bytes else [], hole.cover.skips)
}

pub spec fn of_node(node: json.Node) -> [u8] {
  of_value(node.document_text(), node.offset(), node.depth_left())
}

// An object that has a member named $from is never written out, at any depth.
pub spec fn of_value(text: [u8], at: Int, depth: Int) -> [u8] {
  decreases (depth + 1, 0)

  path_at = json.first_member_offset(text, at, "$from")
  if path_at >= 0 {
    return gap(json.text_at(text, path_at) else [], stand_in_at(text, at), skips_at(text, at))
  }

  if not (json.is_list_at(text, at) or json.is_object_at(text, at)) {
    return json.compact_text_at(text, at)
  }

  if depth < 0 { return [] }
  if json.is_list_at(text, at) {
    "[" + of_items(text, json.item_offsets(text, at), depth - 1) + "]"
  } else {
    "\{" + of_members(text, json.name_offsets(text, at), depth - 1) + "}"
  }
}

pub spec fn of_items(text: [u8], items: [Int], depth: Int) -> [u8] {
  decreases (depth + 1, items.size)

  last = items.last() else return []
  if depth < -1 { return [] }
  comma = if items.size > 1 { "," } else { "" }
  of_items(text, items[..items.size - 1], depth) + comma + of_value(text, last, depth)
}

pub spec fn of_members(text: [u8], names: [Int], depth: Int) -> [u8] {
  decreases (depth + 1, names.size)

  last = names.last() else return []
  if depth < -1 { return [] }
  comma = if names.size > 1 { "," } else { "" }
  name = json.quoted(json.text_at(text, last) else [])
  value = of_value(text, json.value_offset_of(text, last), depth)
  of_members(text, names[..names.size - 1], depth) + comma + name + ":" + value
}
