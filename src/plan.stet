// Reads the line in which a caller sends a batch of calls.
import json
import ./limits { Name }
import ./pointer { Pointer }
import ./template { Template }

// A call with `each` is made once for every item that the path's stars range over.
pub data Call { name: Text, method: Text, each: Pointer?, args: Template, is_kept: Bool }

// How many levels of lists the call fans out over.
pub fn Call.depth(self) -> Size { @each?.star_count() else 0 }

// A call can only point into those before it, so every path has a call to start from, and a batch
// can't have a cycle.
pub spec fn points_backward(calls: [Call]) -> Bool {
  every index, call in calls { points_before(call, index) }
}

pub spec fn points_before(call: Call, index: Int) -> Bool {
  (call.each is none or call.each is some(each) and each.call < index)
    and every hole in call.args.holes { hole.call < index }
}

pub fn parse(line: [u8]) -> List<Call> {
  claim if succeeds { points_backward(result) }

  batch = json.parse(line)
  batch.deny_unknown_names(["calls"])

  var calls = List<Call>(), earlier = Map<Text, Size>()
  for node in batch.at("calls").items() {
    invariant every _, index in earlier { index < calls.size }
    invariant points_backward(calls)

    if calls.size == limits.max_requests {
      fail batch.at("calls").error("has over {limits.max_requests} calls")
    }

    call = parse_call(node, earlier)
    if earlier.has(call.name) {
      fail node.at("name").error("is already an earlier call's name")
    }

    earlier[call.name] = calls.size
    calls.push(call)
  }

  calls
}

fn parse_call(node: json.Node, earlier: Map<Text, Size>) -> Call {
  node.deny_unknown_names(["name", "method", "each", "args", "keep"])
  call = Call {
    name: node.at("name").decode<Name>(),
    method: node.at("method").decode<Name>(),
    each: parse_each(node.at("each"), earlier),
    args: template.parse(node.at("args"), earlier),
    is_kept: node.at("keep").opt_bool() else false,
  }

  depth = call.depth()
  if call.args.holes.any(hole => hole.star_count() > depth) {
    fail node.at("args").error("has a placeholder with more stars than \"each\" has")
  }

  call
}

fn parse_each(node: json.Node, earlier: Map<Text, Size>) -> Pointer? {
  if not node.has_value() { return none }
  items = pointer.parse(node, earlier)
  if items.steps.last() is not some(:star(_)) { fail node.error("must end with /*") }
  items
}
