// Reads the line in which a caller sends a batch of calls.
import json
import json/grammar
import ./limits { Name }
import ./outline
import ./pointer { Cover, Pointer }
import ./template { Template }

// A call with `each` is made once for every item that the path's stars range over.
// Nothing covers the failure of that item.
pub data Call {
  name: Text,
  method: Text,
  each: Pointer?,
  args: Template,
  is_kept: Bool,
  within: Duration?,
  reuses: Bool,
} where each is none or each is some(item) and item.cover == Cover {}

// How many levels of lists the call fans out over.
pub fn Call.depth(self) -> Size { @each?.star_count() else 0 }

// Its requests depend on the item that they range over, if any, and then on their placeholders.
pub fn Call.dependency_count(self) -> Size { Int(@each is not none) + @args.holes.size }

pub fn Call.dependency(self, at: Size) -> read Pointer {
  item = @each else return @args.holes[at]
  if at == 0 { item } else { @args.holes[at - 1] }
}

// A call can only point into those before it, so every path has a call to start from, and a batch
// can't have a cycle.
pub spec fn points_backward(calls: [Call]) -> Bool {
  every index, call in calls { points_before(call, index) }
}

pub spec fn points_before(call: Call, index: Int) -> Bool {
  (call.each is none or call.each is some(each) and each.call < index)
    and every hole in call.args.holes { hole.call < index }
}

pub fn parse(line: [u8]) -> List<Call> {
  claim if succeeds { points_backward(result) }

  // Each call has the arguments, the `keep`, the `reuse` and the `each` that were written for it.
  spec text = json.without_bom(line)
  spec written =
    json.item_offsets(text, json.first_member_offset(text, json.top_value_offset(text), "calls"))
  spec json_claims_apply =
    json.is_within_depth(text, 100) and not grammar.lone_surrogate_from(text, 0)
  spec call_depth = 98  // Two levels are taken by the batch and its list.
  claim if succeeds and json_claims_apply {
    result.size == written.size
      and every index, call in result { is_written_at(call, text, written[index], call_depth) }
  }

  batch = json.parse(line)
  batch.deny_unknown_names(["calls"])

  var calls = List<Call>(), earlier = Map<Text, Size>()
  for node in batch.at("calls").items() {
    invariant every _, index in earlier { index < calls.size }
    invariant points_backward(calls)
    invariant if json_claims_apply {
      calls.size <= written.size
        and outline.has_items_left(_rest, text, written[calls.size..], call_depth)
        and every index, call in calls { is_written_at(call, text, written[index], call_depth) }
    }

    if calls.size == limits.max_requests {
      fail batch.at("calls").error("has over {limits.max_requests} calls")
    }

    call = parse_call(node, earlier)
    if earlier.has(call.name) {
      fail node.at("name").error("is already an earlier call's name")
    }

    earlier[call.name] = calls.size
    calls.push(call)
  }

  calls
}

spec fn is_written_at(call: Call, text: [u8], at: Int, depth: Int) -> Bool {
  call.args.outline()
      == outline.of_value(text, json.first_member_offset(text, at, "args"), depth - 1)
    and call.is_kept
      == (json.bool_at(text, json.first_member_offset(text, at, "keep")) == some(true))
    and call.reuses
      == (json.bool_at(text, json.first_member_offset(text, at, "reuse")) == some(true))
    and call.each?.text.bytes == json.text_at(text, json.first_member_offset(text, at, "each"))
}

fn parse_call(node: json.Node, earlier: Map<Text, Size>) -> Call {
  claim if succeeds and outline.json_claims_apply(node) {
    is_written_at(result, node.document_text(), node.offset(), node.depth_left())
  }

  node.deny_unknown_names(["name", "method", "each", "args", "keep", "within", "reuse"])
  call = Call {
    name: node.at("name").decode<Name>(),
    method: node.at("method").decode<Name>(),
    each: parse_each(node.at("each"), earlier),
    args: template.parse(node.at("args"), earlier),
    is_kept: node.at("keep").opt_bool() else false,
    within: parse_within(node.at("within")),
    reuses: node.at("reuse").opt_bool() else false,
  }

  depth = call.depth()
  if call.args.holes.any(hole => hole.star_count() > depth) {
    fail node.at("args").error("has a placeholder with more stars than \"each\" has")
  }

  call
}

fn parse_each(node: json.Node, earlier: Map<Text, Size>) -> Pointer? {
  if not node.has_value() { return none }
  items = pointer.parse(node, earlier)
  if items.steps.last() is not some(:star(_)) { fail node.error("must end with /*") }
  items
}

fn parse_within(node: json.Node) -> Duration? {
  if not node.has_value() { return none }

  // `decimal` would take a long number in quotes.
  if node.value() is not :number(_) { fail node.error("must be a number") }
  Duration.from_ms(node.decimal(1, limits.max_within_ms, places: 0))
}
