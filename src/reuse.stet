// Groups one batch's equal requests, so that workers are asked once for them all.
//
// The first of a group is its leader, which is passed along under its own id. The batch still
// fills, charges and settles each member by itself, just as if it had been sent.
import ./batch { Ready }
import ./failure { Outcome }
import ./request { RequestId }

// What a worker would be sent.
data Question { method: Text, args: Text }

// The members are in the order in which they became ready.
type Group = open(members: List<RequestId>) | ended(Frozen<Outcome>)

pub type Reuse {
  leaders: Map<Question, RequestId> = Map(),
  groups: Map<RequestId, Group> = Map(),  // by leader, and without those that no worker will see
}

pub fn Reuse.new() -> Reuse { Reuse {} }

// What's to be done with a request that's ready.
pub type Next = send | wait | settle(Frozen<Outcome>)

pub fn Reuse.add(edit self, ready: Ready) -> Next {
  if not ready.reuses { return :send }
  question = Question { method: ready.method, args: ready.args }
  if @leaders.get(question) is some(leader) and edit @groups.get(leader) is some(group) {
    match edit group {
      :open(members) => members.push(ready.request)
      :ended(outcome) => return :settle(outcome)
    }

    return :wait
  }

  @leaders[question] = ready.request
  @groups[ready.request] = :open([ready.request])
  :send
}

// Whether this outcome is a whole group's, and not just this request's.
pub fn Reuse.is_shared(self, request: RequestId, _outcome: Outcome) -> Bool {
  @groups.get(request) is some(:open(_))
}

// Returns the requests that take a shared outcome now, and keeps it for later ones. But if there
// was no worker then nothing was sent, and a later one may find a worker.
pub fn Reuse.end(edit self, leader: RequestId, take outcome: Frozen<Outcome>) -> List<RequestId> {
  some(:open(members)) = @groups.swap_remove(leader) else panic("the outcome isn't shared")
  if not (outcome.value is :failure(why) and why.kind is :no_worker) {
    @groups[leader] = :ended(outcome)
  }

  members
}
