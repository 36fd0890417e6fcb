// The list of failures that an answer went on without, each given by the request that failed.
import ./limits
import ./request { Request, RequestId }

// One more than a reply gives, which shows that there are more. The first few of several lists
// together are among the first few of each, so no list needs to be longer.
const max_size = limits.max_causes + 1

// Adds those of `origins` that `list` lacks, and keeps it in the order that a reply gives.
pub fn merge(edit list: List<RequestId>, origins: [RequestId], requests: [Request]) {
  // Nothing is made up, and nothing is dropped from a list that has room.
  claim every origin in list { (old list).has(origin) or origins.has(origin) }
  claim list.size > 10
    or (every origin in old list { list.has(origin) })
      and every origin in origins { list.has(origin) }
  claim if (old list).size > 10 { list.size > 10 }

  for origin in origins {
    if list.has(origin) { continue }
    var at = list.size
    while at > 0 and comes_before(requests[origin], requests[list[at - 1]]) { at -= 1 }
    list.insert(at, origin)
    list.truncate(max_size)
  }
}

// Ids won't do for this, since fan-outs are made in the order in which their lists arrive.
fn comes_before(one: Request, other: Request) -> Bool {
  one.call < other.call or one.call == other.call and one.position < other.position
}
