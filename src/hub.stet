// The state that all connections share. It carries ready requests to workers, and outcomes back to
// their batches. A batch's own state stays with its caller's task, so no placeholder comes here.
//
// Whatever may be large is Frozen, so that a change doesn't copy it.
part hub_terms

import shared_state { Queue, SharedState, Table, Tx, Visitor }
import tasks
import ./batch { Ready }
import ./failure { Failure, Outcome }
import ./fair_queue { FairQueue }
import ./limits { Slots }
import ./request { RequestId }

pub shared port Shared = SharedState<Hub>

// Ids are never used again, so an answer for a batch that has ended can't reach another.
pub type WorkerId = distinct Int
pub type BatchId = distinct Int

const work_added = tasks.Notify.new()
const got_stuck = tasks.Notify.new()
const outcome_added = tasks.Notify.new()
pub const batch_closed: tasks.Notify = tasks.Notify.new()

// Where a request's outcome has to go.
data Ticket { batch: BatchId, request: RequestId }
data Job { ticket: Ticket, args: Frozen<Text> }

// A request as its worker is sent it. The worker's answer repeats the `number`.
pub data Assignment { number: Int, method: Text, args: Text }

// `at` is when the outcome came, since a busy batch may not look at it until much later.
pub data Settled { request: RequestId, outcome: Outcome, at: MonotonicTime }

// A method has one of these for as long as some worker serves it.
type Service { workers: Set<WorkerId> = Set(), jobs: FairQueue<BatchId, Job> = FairQueue() }

type Worker {
  methods: Frozen<List<Text>>,
  slots: Slots,
  next_method: Size = 0,  // Its methods take turns.
  last_number: Int = 0,
  unanswered: Table<Int, Ticket> = Table(),
  is_blocked: Bool = false,  // The relay is waiting for it to read.
}

fn Worker.is_free(self) -> Bool { @unanswered.size() < @slots and not @is_blocked }

type Services = Table<Text, Service>
type Workers = Table<WorkerId, Worker>
type Inboxes = Table<BatchId, Queue<Frozen<Settled>>>

pub type Hub {
  services: Services = Table(),
  workers: Workers = Table(),
  inboxes: Inboxes = Table(),
  last_id: Int = 0,
}
  // A commit calls `visit_tables`, which is trusted to leave every row as it is.
  claim every method except [visit_tables] {
    @last_id >= old @last_id and if (old self).is_sound() { @is_sound() }
  }

  // Only `submit` queues a request, so one that has left its queue never comes back.
  claim every method except [visit_tables, submit, enqueue] {
    if (old self).is_sound() { only_dequeues(old @services, @services) }
  }

  // A worker only comes to hold a request by being assigned it.
  claim every method except [visit_tables, assign, assign_one] {
    every id: WorkerId, number: Int {
      held(@workers, id, number) is none
        or held(@workers, id, number) == held(old @workers, id, number)
    }
  }

  // Only `answer` puts an answer in an inbox.
  claim every method except [visit_tables, answer, deliver] {
    adds_no_answer(old @inboxes, @inboxes)
  }

fn Hub.visit_tables(edit self, edit visitor: Visitor) {
  @services.visit_with_rows(edit visitor, (service, inner) => service.jobs.visit(edit inner))
  @workers.visit_with_rows(edit visitor, (worker, inner) => worker.unanswered.visit(edit inner))
  @inboxes.visit_with_rows(edit visitor, (inbox, inner) => inbox.visit(edit inner))
}

pub fn new() -> SharedState<Hub> { shared_state.new(empty(), Hub.visit_tables) }

fn empty() -> Hub {
  claim result.is_sound() and queues_each_once(result.services)

  Hub {}
}

pub fn WorkerId.notify(self) -> tasks.Notify { work_added.derive(Int(self)) }

pub fn WorkerId.stuck_notify(self) -> tasks.Notify { got_stuck.derive(Int(self)) }

pub fn BatchId.notify(self) -> tasks.Notify { outcome_added.derive(Int(self)) }

pub fn Hub.open_batch(edit self) -> BatchId {
  claim keeps_other_inboxes(old @inboxes, @inboxes, result)
    and @inboxes.get(result)?.size() == some(0)

  // Nothing that was meant for an earlier batch can reach the new one.
  claim if (old self).is_sound() {
    not (old @inboxes).has(result)
      and (every id: WorkerId, number: Int { held(@workers, id, number)?.batch != some(result) })
      and every method: Text, index: Size { queued(@services, method, result, index) is none }
  }

  @last_id += 1
  id = BatchId(@last_id)
  @inboxes.put(id, Queue())
  id
}

// Drops the batch's requests that no worker has taken. The others keep their workers' slots until
// they're answered, so a worker that hangs isn't given more and more.
pub fn Hub.close_batch(edit self, edit tx: Tx, id: BatchId) {
  claim keeps_other_inboxes(old @inboxes, @inboxes, id) and not @inboxes.has(id)
  claim every method: Text, batch: BatchId, index: Size {
    identical(queued(@services, method, batch, index), queued(old @services, method, batch, index))
      or batch == id and queued(@services, method, batch, index) is none
  }

  @inboxes.remove(id)
  for method in @services.keys_where((_, service) => service.jobs.has(id)) {
    @services.at_to_edit(method).jobs.remove(id)
  }

  proof dropping_dequeues(old @services, @services)
  for worker in @workers.keys_where((_, each) => @is_stuck(each)) {
    tx.wake_all(worker.stuck_notify())
  }
}

// Drops those of these requests that no worker has taken, and returns them. The others keep their
// slots.
pub fn Hub.withdraw(edit self, id: BatchId, requests: Set<RequestId>) -> List<RequestId> {
  claim identical(@inboxes, old @inboxes) and identical(@workers, old @workers)
  claim keeps_other_lines(old @services, @services, id)

  // Each one that it returns was still queued, and no longer is, so no worker ever gets it.
  claim if (old self).is_sound() and queues_each_once(old @services) {
    every request in result {
      has_left(old @services, @services, Ticket { batch: id, request })
    }
  }

  var withdrawn = List<RequestId>()
  for method in @services.keys_where((_, service) => service.jobs.has(id)) {
    invariant if (old self).is_sound() {
      has_sound_services(@services, @last_id) and only_dequeues(old @services, @services)
    }

    withdrawn.append(@withdraw_from(method, id, requests))
  }

  withdrawn
}

fn Hub.withdraw_from(
  edit self,
  method: Str,
  id: BatchId,
  requests: Set<RequestId>,
) -> List<RequestId> {
  claim identical(self, Hub { ..old self, services: @services })
  claim keeps_other_lines(old @services, @services, id)
  claim if (old self).is_sound() and queues_each_once(old @services) {
    every request in result {
      has_left(old @services, @services, Ticket { batch: id, request })
    }
  }

  dropped =
    @services.at_to_edit(method).jobs.retain(id, job => not requests.has(job.ticket.request))
  proof thinning_dequeues(old @services, @services, method, id)
  prove every job in dropped {
    if (old self).is_sound() and queues_each_once(old @services) {
      job.ticket.batch == id and has_left(old @services, @services, job.ticket)
    }
  } by {
    thinned_job_has_left(old @services, @services, method, job.ticket)
  }

  dropped.map(job => job.ticket.request)
}

fn Hub.is_running(self, id: BatchId) -> Bool { @inboxes.has(id) }

pub fn Hub.has_batches(self) -> Bool { not @inboxes.is_empty() }

pub fn Hub.submit(edit self, edit tx: Tx, id: BatchId, requests: [Ready]) {
  require @inboxes.has(id)
  claim keeps_other_inboxes(old @inboxes, @inboxes, id)
  claim only_adds(old @services, @services, id, requests)

  // No request is queued twice, if its batch submits it once.
  spec are_new = queues_each_once(old @services) and every at, ready in requests {
    not has_ticket(old @services, Ticket { batch: id, request: ready.request })
      and every earlier in requests[..at] { earlier.request != ready.request }
  }

  claim if are_new { queues_each_once(@services) }

  var methods = Set<Text>()
  for at, ready in requests {
    invariant only_adds(old @services, @services, id, requests[..at])

    prove if are_new {
      not has_ticket(@services, Ticket { batch: id, request: ready.request })
    }

    if @enqueue(edit tx, id, ready) { methods.add(ready.method) }
  }

  @wake_least_busy(edit tx, methods.keys())
}

// Wakes the worker that's next for each of these methods' requests. If that one stops being next,
// by taking requests, being blocked or leaving, it calls this in turn.
fn Hub.wake_least_busy(self, edit tx: Tx, methods: [Text]) {
  for method in methods {
    service = @services.get(method) else continue
    if not service.jobs.is_empty() and @least_busy(service) is some(id) { tx.wake_all(id.notify()) }
  }
}

// Returns one of the method's free workers that has the fewest unanswered requests.
fn Hub.least_busy(self, service: Service) -> WorkerId? {
  claim if result is some(least) { service.workers.has(least) and can_take(@workers, least) }
  claim every other in service.workers {
    if can_take(@workers, other) {
      result is some(least) and load(@workers, least) <= load(@workers, other)
    }
  }

  var least: WorkerId? = none, fewest = 0
  for id in service.workers {
    invariant if least is some(best) {
      service.workers.has(best) and can_take(@workers, best) and fewest == load(@workers, best)
    }

    worker = @workers.at(id)
    if worker.is_free() and (least is none or worker.unanswered.size() < fewest) {
      least = id
      fewest = worker.unanswered.size()
    }
  }

  least
}

// Returns false if no worker serves the request's method, which fails it.
fn Hub.enqueue(edit self, edit tx: Tx, id: BatchId, ready: Ready) -> Bool {
  require @inboxes.has(id)
  spec asked = Ticket { batch: id, request: ready.request }
  claim result == (old @services).has(ready.method)
  claim if result {
    identical(@inboxes, old @inboxes)
  } else {
    is_delivered(old @inboxes, @inboxes, asked, no_worker(ready.method))
  }

  claim @inboxes.has(id) and keeps_other_inboxes(old @inboxes, @inboxes, id)
  claim only_adds(old @services, @services, id, [ready])
  claim if queues_each_once(old @services) and not has_ticket(old @services, asked) {
    queues_each_once(@services)
  }

  ticket = Ticket { batch: id, request: ready.request }
  if edit @services.get_to_edit(ready.method) is some(service) {
    service.jobs.push(id, Job { ticket, args: Frozen.of(ready.args) })
    return true
  }

  @deliver(edit tx, ticket, no_worker(ready.method))
  false
}

fn no_worker(method: Str) -> Outcome { :failure(Failure(:no_worker, "no worker serves {method}")) }

fn Hub.deliver(edit self, edit tx: Tx, ticket: Ticket, take outcome: Outcome) {
  claim is_delivered(old @inboxes, @inboxes, ticket, old outcome)
  claim identical(self, Hub { ..old self, inboxes: @inboxes })
  claim if old outcome is :failure(_) { only_fails(old self, self) }
  claim (old @inboxes).has(ticket.batch) or identical(@inboxes, old @inboxes)

  edit inbox = @inboxes.get_to_edit(ticket.batch) else return  // The batch has ended.
  inbox.push_back(Frozen.of(Settled { request: ticket.request, outcome, at: Clock.monotonic() }))
  tx.wake_all(ticket.batch.notify())
}

pub fn Hub.has_outcomes(self, id: BatchId) -> Bool { not @inboxes.at(id).is_empty() }

pub fn Hub.take_outcomes(edit self, id: BatchId) -> List<Frozen<Settled>> {
  claim every index: Size {
    identical(result.get(index), arrived(old @inboxes, id, index))
  }

  claim keeps_other_inboxes(old @inboxes, @inboxes, id) and @inboxes.get(id)?.size() == some(0)

  inbox = @inboxes.at(id)
  outcomes: List<Frozen<Settled>> =
    List.filled_by(inbox.size(), index => copy (inbox.get(index) else panic("a queue has no gaps")))
  @inboxes.put(id, Queue())
  outcomes
}

pub fn Hub.add_worker(edit self, methods: Set<Text>, slots: Slots) -> WorkerId {
  claim if (old self).is_sound() { not (old @workers).has(result) }

  @last_id += 1
  id = WorkerId(@last_id)
  @workers.put(id, Worker { methods: Frozen.of(methods.keys()), slots })
  for method in methods {
    invariant only_drops(old @services, @services)

    @services.get_or_insert(method, Service {}).workers.add(id)
  }

  proof dropping_dequeues(old @services, @services)
  id
}

// A stuck worker is removed a moment before its connection's tasks end, so they may still name it.
fn Hub.has_worker(self, id: WorkerId) -> Bool { @workers.has(id) }

// This is safe to repeat, as a cleanup has to be.
pub fn Hub.remove_worker(edit self, edit tx: Tx, id: WorkerId) {
  spec is_harmless = holds_only_ended(old self, id)
  claim not @workers.has(id)
  claim if is_harmless { loses_nothing(old @inboxes, @inboxes) }

  worker = copy (@workers.get(id) else return)
  @workers.remove(id)
  lost = Failure(:worker_lost, "the worker disconnected before it answered")
  spec left = self
  worker.unanswered.each((number, ticket) => {
    invariant if is_harmless { identical(@inboxes, old @inboxes) }

    prove held(old @workers, id, number) == some(ticket)
    @deliver(edit tx, ticket, :failure(lost))
  })

  for method in worker.methods.value {
    invariant only_drops(old @services, @services)
    invariant only_fails(Hub { ..left, services: @services }, self)

    edit service = @services.at_to_edit(method)
    service.workers.swap_remove(id)
    if service.workers.is_empty() { @end_service(edit tx, method) }
  }

  proof dropping_dequeues(old @services, @services)
  @wake_least_busy(edit tx, worker.methods.value)
}

// Every one of its slots is held by a request whose batch has ended.
fn Hub.is_stuck(self, worker: Worker) -> Bool {
  claim if result {
    every number: Int {
      if worker.unanswered.get(number) is some(ticket) { not @is_running(ticket.batch) }
    }
  }

  worker.unanswered.size() >= worker.slots
    and not worker.unanswered.any((_, ticket) => @is_running(ticket.batch))
}

// If a worker is stuck, returns the number of the last request that it was given. It can't get
// stuck again without being given another, so the same number means that there has been no break.
pub fn Hub.last_number_if_stuck(self, id: WorkerId) -> Int? {
  worker = try @workers.get(id)
  if @is_stuck(worker) { worker.last_number } else { none }
}

// Removes a worker if `last_number_if_stuck` is still this number, and returns whether it did.
pub fn Hub.remove_if_stuck(edit self, edit tx: Tx, id: WorkerId, number: Int) -> Bool {
  // A worker that has a free slot, or holds a request of a running batch, is left alone.
  claim if result {
    (old @workers).get(id) is some(worker)
      and worker.unanswered.size() >= worker.slots
      and not @workers.has(id)
      and holds_only_ended(old self, id)
  } else {
    identical(self, old self)
  }

  // So no batch is told that its worker was lost.
  claim loses_nothing(old @inboxes, @inboxes)

  if @last_number_if_stuck(id) != some(number) { return false }
  @remove_worker(edit tx, id)
  true
}

// A worker is passed over for as long as a write to it is blocked.
pub fn Hub.set_blocked(edit self, edit tx: Tx, id: WorkerId, is_blocked: Bool) {
  if not @has_worker(id) { return }
  @workers.at_to_edit(id).is_blocked = is_blocked
  @wake_least_busy(edit tx, @workers.at(id).methods.value)
}

fn Hub.end_service(edit self, edit tx: Tx, method: Str) {
  claim only_drops(old @services, @services)
  claim only_fails(Hub { ..old self, services: @services }, self)
  claim loses_nothing(old @inboxes, @inboxes)

  var jobs = copy @services.at(method).jobs
  @services.remove(method)
  proof dropping_dequeues(old @services, @services)
  spec ended = self
  while jobs.pop() is some(job) {
    invariant only_fails(ended, self)
    invariant loses_nothing(old @inboxes, @inboxes)

    @deliver(edit tx, job.ticket, no_worker(method))
  }
}

// Returns which of its methods a worker should be given a request for now, if any.
fn Hub.due_method(self, worker: Worker) -> Size? {
  if not worker.is_free() { return none }
  for offset in 0..worker.methods.value.size {
    at = (worker.next_method + offset) % worker.methods.value.size
    service = @services.at(worker.methods.value[at])
    if not service.jobs.is_empty() and not @has_less_busy(service, worker) { return at }
  }

  none
}

fn Hub.has_less_busy(self, service: Service, worker: Worker) -> Bool {
  least = @least_busy(service) else return false
  @workers.at(least).unanswered.size() < worker.unanswered.size()
}

pub fn Hub.has_work(self, id: WorkerId) -> Bool {
  @workers.get(id) is some(worker) and @due_method(worker) is not none
}

// Gives a worker requests for as long as no other that's free for them is less busy, but stops once
// their arguments come to `enough_bytes`.
pub fn Hub.assign(edit self, edit tx: Tx, id: WorkerId, enough_bytes: Int) -> List<Assignment> {
  claim identical(@inboxes, old @inboxes)
  claim if (old self).is_sound() {
    every given in result { is_assigned(old self, self, id, given) }
  }

  claim if (old self).is_sound() { holds_just(old self, self, id, result) }

  var assignments = List<Assignment>(), bytes = 0
  while bytes < enough_bytes and @assign_one(id) is some(assignment) {
    invariant if (old self).is_sound() { only_dequeues(old @services, @services) }
    invariant last_number(@workers, id) == last_number(old @workers, id) + assignments.size
    invariant if (old self).is_sound() { holds_just(old self, self, id, assignments) }
    invariant if (old self).is_sound() {
      @is_sound() and every given in assignments { is_assigned(old self, self, id, given) }
    }

    bytes += assignment.args.size
    assignments.push(assignment)
  }

  if @workers.get(id) is some(worker) { @wake_least_busy(edit tx, worker.methods.value) }
  assignments
}

fn Hub.assign_one(edit self, id: WorkerId) -> Assignment? {
  claim (result is not none) == (old self).has_work(id)
  claim if result is some(given) { is_least_busy(old self, given.method, id) }
  claim identical(@inboxes, old @inboxes)
  claim if result is some(given) {
    given.number == last_number(old @workers, id) + 1 == last_number(@workers, id)
      and (if (old self).is_sound() { is_assigned(old self, self, id, given) })
      and every other: WorkerId, number: Int {
        other == id and number == given.number
          or held(@workers, other, number) == held(old @workers, other, number)
      }
  } else {
    identical(self, old self)
  }

  at = try @due_method(try @workers.get(id))
  edit worker = @workers.at_to_edit(id)
  method = worker.methods.value[at]
  job = @services.at_to_edit(method).jobs.pop() else panic("a due method has a job")
  proof if (old self).is_sound() {
    popping_dequeues(old @services, @services, method, job.ticket)
  }

  worker.next_method = at + 1
  worker.last_number += 1
  worker.unanswered.put(worker.last_number, job.ticket)
  Assignment { number: worker.last_number, method, args: job.args.value }
}

// Returns false if this worker has no unanswered request with that number.
pub fn Hub.answer(edit self, edit tx: Tx, id: WorkerId, number: Int, outcome: Outcome) -> Bool {
  claim if held(old @workers, id, number) is some(asked) {
    result
      and is_delivered(old @inboxes, @inboxes, asked, outcome)
      and held(@workers, id, number) is none
  } else {
    not result and identical(self, old self)
  }

  if not @has_worker(id) { return false }
  ticket = @workers.at(id).unanswered.get(number) else return false
  @workers.at_to_edit(id).unanswered.remove(number)
  @deliver(edit tx, ticket, outcome)
  tx.wake_all(id.notify())  // It has a free slot now.
  true
}
