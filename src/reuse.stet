// Groups one batch's equal requests, so that workers are asked once for them all.
//
// The first of a group is its leader, which is passed along under its own id. The batch still
// fills, charges and settles each member by itself, just as if it had been sent.
import ./batch { Ready }
import ./failure { Failure, Outcome }
import ./limits
import ./request { RequestId }

// What a worker would be sent.
data Question { method: Text, args: Text }

// The members are in the order in which they became ready. One stays after its time has run out,
// and its batch then ignores the outcome that it's given.
type Group = open(members: List<RequestId>, in_time: Set<RequestId>) | ended(Frozen<Outcome>)

pub type Reuse {
  leaders: Map<Question, RequestId> = Map(),
  groups: Map<RequestId, Group> = Map(),  // by leader, and without those that no worker will see
  leader_of: Map<RequestId, RequestId> = Map(),
  late_bytes: Int = 0,  // of the answers that were kept though all of their group had timed out
  added: ProofOnly<List<Ready>> = proof_only([]),
}
  // No request leads for two questions.
  claim every question: Question, other: Question {
    if @leaders.get(question) is some(leader) {
      @leader_of.has(leader) and (other == question or @leaders.get(other) != some(leader))
    }
  }

  // A group has only requests that have `reuse`, and that ask its question.
  claim every question, leader in @leaders {
    has_asked(@added, leader, question)
      and if @groups.get(leader) is some(:open(members, _)) {
        every member in members { has_asked(@added, member, question) }
      }
  }

  // Late answers stay within their allowance, and only keeping one uses it.
  claim 0 <= @late_bytes <= limits.max_late_bytes
  claim every method except [end] { @late_bytes == old @late_bytes }

  // Every group has a question.
  claim every leader, _ in @groups {
    any _, each in @leaders { each == leader }
  }

spec fn has_asked(added: [Ready], request: RequestId, question: Question) -> Bool {
  any one in added {
    one.request == request and one.reuses and asks(one, question)
  }
}

spec fn asks(ready: Ready, question: Question) -> Bool {
  ready.method == question.method and ready.args == question.args
}

// A question has a group from when it's passed along, unless it turns out that no worker sees it.
spec fn Reuse.group(self, question: Question) -> Group? { @groups.get(try @leaders.get(question)) }

pub fn Reuse.new() -> Reuse {
  claim every question: Question { result.group(question) is none }
  claim result.late_bytes == 0

  Reuse {}
}

// What's to be done with a request that's ready.
pub type Next = send | wait | settle(Frozen<Outcome>)

pub fn Reuse.add(edit self, ready: Ready) -> Next {
  require not @leader_of.has(ready.request)
  claim @added == old @added + [ready]
  claim ready.reuses or result is :send

  // It's passed along just if no equal one has been, and takes no outcome but that one's.
  claim every question: Question {
    if ready.reuses and asks(ready, question) {
      match ((old self).group(question), @group(question)) {
        (none, some(:open(members, in_time))) => result is :send
          and @leaders.get(question) == some(ready.request)
          and members == [ready.request]
          and in_time.has(ready.request)
        (some(:open(before, were_in_time)), some(:open(members, in_time))) => result is :wait
          and members == before + [ready.request]
          and in_time.has(ready.request)
          and in_time.has_all(were_in_time)
        (some(:ended(before)), some(:ended(after))) =>
          result is :settle(given) and identical(given, before) and identical(after, before)
        else => false
      }
    } else {
      identical(@group(question), (old self).group(question))
    }
  }

  @added = proof_only(@added + [ready])
  if not ready.reuses { return :send }
  question = Question { method: ready.method, args: ready.args }
  if @leaders.get(question) is some(leader) and edit @groups.get(leader) is some(group) {
    match edit group {
      :open(members, in_time) => {
        members.push(ready.request)
        in_time.add(ready.request)
      }
      :ended(outcome) => return :settle(outcome)
    }

    @leader_of[ready.request] = leader
    return :wait
  }

  @leaders[question] = ready.request
  @groups[ready.request] = :open([ready.request], Set.of([ready.request]))
  @leader_of[ready.request] = ready.request
  :send
}

// The request that was passed along for this one, which is itself unless it's waiting for another.
pub fn Reuse.leader(self, request: RequestId) -> RequestId { @leader_of.get(request) else request }

// Whether this request's outcome from the hub is a whole group's.
pub fn Reuse.is_shared(self, request: RequestId) -> Bool {
  @groups.get(request) is some(:open(_, _))
}

// Returns the requests that take a shared outcome now, and keeps it for later ones. But if there
// was no worker then nothing was sent, and a later one may find a worker. An answer is late if they
// have all timed out, and no request is charged for it yet, so it has to fit an allowance.
pub fn Reuse.end(edit self, leader: RequestId, take outcome: Frozen<Outcome>) -> List<RequestId> {
  // The outcome goes only to requests that are equal to its own.
  claim any question, _ in @leaders {
    has_asked(@added, leader, question)
      and every taker in result { has_asked(@added, taker, question) }
  }

  // Just the late answers count, and one is dropped just if it doesn't fit.
  spec late_size = if (old @groups).get(leader) is some(:open(_, waiting))
      and waiting.is_empty()
      and (old outcome).value is :answer(text) {
    text.size
  } else {
    0
  }

  spec fits = old @late_bytes + late_size <= limits.max_late_bytes
  claim @late_bytes == old @late_bytes + if fits { late_size } else { 0 }

  // It goes to all of those, and is kept for just their question.
  spec is_unsent = (old outcome).value is :failure(why) and why.kind is :no_worker
  claim every question: Question {
    if @leaders.get(question) == some(leader) {
      (old self).group(question) is some(:open(all, _))
        and result == all
        and if is_unsent {
          @group(question) is none
        } else if fits {
          identical(@group(question), some(:ended(old outcome)))
        } else {
          @group(question) is some(:ended(kept))
            and kept.value is :failure(reason)
            and reason.kind is :too_large
        }
    } else {
      identical(@group(question), (old self).group(question))
    }
  }

  some(:open(members, in_time)) = @groups.swap_remove(leader) else panic("the outcome isn't shared")
  if outcome.value.has_failed_as(:no_worker) { return members }
  size = if in_time.is_empty() and outcome.value is :answer(answer) { answer.size } else { 0 }
  if @late_bytes + size <= limits.max_late_bytes {
    @late_bytes += size
    @groups[leader] = :ended(outcome)
  } else {
    dropped = Failure(:too_large, "the batch's late answers are over {limits.max_late_bytes} bytes")
    @groups[leader] = :ended(Frozen.of(Outcome.failure(dropped)))
  }

  members
}

// Records that these requests' time has run out. Returns the requests that were passed along, and
// that none is waiting for now.
pub fn Reuse.expire(edit self, expired: Set<RequestId>) -> Set<RequestId> {
  // No request leaves its group, and none that has time left loses its leader.
  claim every id: RequestId {
    match ((old @groups).get(id), @groups.get(id)) {
      (some(:open(before, were_in_time)), some(:open(members, in_time))) => members == before
        and every member in were_in_time {
          expired.has(member) or in_time.has(member) and not result.has(id)
        }
      (before, after) => identical(after, before)
    }
  }

  claim identical(@leaders, old @leaders)

  var unwanted = Set<RequestId>()
  for request in expired {
    leader = @leader(request)
    if edit @groups.get(leader) is some(:open(_, in_time)) {
      in_time.swap_remove(request)
      if not in_time.is_empty() { continue }
    }

    unwanted.add(leader)
  }

  unwanted
}

// Records that no worker was sent this request or will be, so an equal one has to be passed along.
pub fn Reuse.withdraw(edit self, request: RequestId) {
  claim every question: Question {
    if @leaders.get(question) == some(request) {
      @group(question) is none
    } else {
      identical(@group(question), (old self).group(question))
    }
  }

  @groups.swap_remove(request)
}
