// Groups one batch's equal requests, so that workers are asked once for them all.
//
// The first of a group is its leader, which is passed along under its own id. The batch still
// fills, charges and settles each member by itself, just as if it had been sent.
import ./batch { Ready }
import ./failure { Outcome }
import ./request { RequestId }

// What a worker would be sent.
data Question { method: Text, args: Text }

// The members are in the order in which they became ready. One stays after its time has run out,
// since an answer that came in time may still be on its way from the hub.
type Group = open(members: List<RequestId>, in_time: Set<RequestId>) | ended(Frozen<Outcome>)

pub type Reuse {
  leaders: Map<Question, RequestId> = Map(),
  groups: Map<RequestId, Group> = Map(),  // by leader, and without those that no worker will see
  leader_of: Map<RequestId, RequestId> = Map(),
}

pub fn Reuse.new() -> Reuse { Reuse {} }

// What's to be done with a request that's ready.
pub type Next = send | wait | settle(Frozen<Outcome>)

pub fn Reuse.add(edit self, ready: Ready) -> Next {
  if not ready.reuses { return :send }
  question = Question { method: ready.method, args: ready.args }
  if @leaders.get(question) is some(leader) and edit @groups.get(leader) is some(group) {
    match edit group {
      :open(members, in_time) => {
        members.push(ready.request)
        in_time.add(ready.request)
      }
      :ended(outcome) => return :settle(outcome)
    }

    @leader_of[ready.request] = leader
    return :wait
  }

  @leaders[question] = ready.request
  @groups[ready.request] = :open([ready.request], Set.of([ready.request]))
  @leader_of[ready.request] = ready.request
  :send
}

// Whether this outcome is a whole group's, and not just this request's, as a timeout is.
pub fn Reuse.is_shared(self, request: RequestId, outcome: Outcome) -> Bool {
  @groups.get(request) is some(:open(_, _)) and not outcome.has_failed_as(:timeout)
}

// Returns the requests that take a shared outcome now, and keeps it for later ones. But if there
// was no worker then nothing was sent, and a later one may find a worker.
pub fn Reuse.end(edit self, leader: RequestId, take outcome: Frozen<Outcome>) -> List<RequestId> {
  some(:open(members, _)) = @groups.swap_remove(leader) else panic("the outcome isn't shared")
  if not outcome.value.has_failed_as(:no_worker) { @groups[leader] = :ended(outcome) }
  members
}

// Records that these requests' time has run out. Returns the requests that were passed along, and
// that none is waiting for now.
pub fn Reuse.time_out(edit self, late: Set<RequestId>) -> Set<RequestId> {
  var unwanted = Set<RequestId>()
  for request in late {
    leader = @leader_of.get(request) else request
    if edit @groups.get(leader) is some(:open(_, in_time)) {
      in_time.swap_remove(request)
      if not in_time.is_empty() { continue }
    }

    unwanted.add(leader)
  }

  unwanted
}

// Records that no worker was sent this request or will be, so an equal one has to be passed along.
pub fn Reuse.withdraw(edit self, request: RequestId) { @groups.swap_remove(request) }
