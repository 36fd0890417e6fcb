// The state that all connections share. It carries ready requests to workers, and outcomes back to
// their batches. A batch's own state stays with its caller's task, so no placeholder comes here.
//
// Whatever may be large is Frozen, so that a change doesn't copy it.
import shared_state { Queue, SharedState, Table, Tx, Visitor }
import tasks
import ./batch { Ready }
import ./failure { Failure, Outcome }
import ./fair_queue { FairQueue }
import ./limits { Slots }
import ./request { RequestId }

pub shared port Shared = SharedState<Hub>

// Ids are never used again, so a late answer can't reach a later batch.
pub type WorkerId = distinct Int
pub type BatchId = distinct Int

const work_added = tasks.Notify.new()
const outcome_added = tasks.Notify.new()

// Where a request's outcome has to go.
data Ticket { batch: BatchId, request: RequestId }
data Job { ticket: Ticket, args: Frozen<Text> }

// A request as its worker is sent it. The worker's answer repeats the `number`.
pub data Assignment { number: Int, method: Text, args: Text }
pub data Settled { request: RequestId, outcome: Outcome }

// A method has one of these for as long as some worker serves it.
type Service { workers: Set<WorkerId> = Set(), jobs: FairQueue<BatchId, Job> = FairQueue() }

type Worker {
  methods: Frozen<List<Text>>,
  slots: Slots,
  next_method: Size = 0,  // Its methods take turns.
  last_number: Int = 0,
  unanswered: Table<Int, Ticket> = Table(),
}

pub type Hub {
  services: Table<Text, Service> = Table(),
  workers: Table<WorkerId, Worker> = Table(),
  inboxes: Table<BatchId, Queue<Frozen<Settled>>> = Table(),
  last_id: Int = 0,
}

fn Hub.visit_tables(edit self, edit visitor: Visitor) {
  @services.visit_with_rows(edit visitor, (service, inner) => service.jobs.visit(edit inner))
  @workers.visit_with_rows(edit visitor, (worker, inner) => worker.unanswered.visit(edit inner))
  @inboxes.visit_with_rows(edit visitor, (inbox, inner) => inbox.visit(edit inner))
}

pub fn new() -> SharedState<Hub> { shared_state.new(Hub {}, Hub.visit_tables) }

pub fn WorkerId.notify(self) -> tasks.Notify { work_added.derive(Int(self)) }

pub fn BatchId.notify(self) -> tasks.Notify { outcome_added.derive(Int(self)) }

pub fn Hub.open_batch(edit self) -> BatchId {
  @last_id += 1
  id = BatchId(@last_id)
  @inboxes.put(id, Queue())
  id
}

// Drops the batch's requests that no worker has taken. The others keep their workers' slots until
// they're answered, so a worker that hangs isn't given more and more.
pub fn Hub.close_batch(edit self, id: BatchId) {
  @inboxes.remove(id)
  for method in @services.keys_where((_, service) => service.jobs.has(id)) {
    @services.at_to_edit(method).jobs.remove(id)
  }
}

pub fn Hub.submit(edit self, edit tx: Tx, id: BatchId, requests: [Ready]) {
  var methods = Set<Text>()
  for ready in requests {
    ticket = Ticket { batch: id, request: ready.request }
    if edit @services.get_to_edit(ready.method) is some(service) {
      service.jobs.push(id, Job { ticket, args: Frozen.of(ready.args) })
      methods.add(ready.method)
    } else {
      @deliver(edit tx, ticket, no_worker(ready.method))
    }
  }

  for method in methods {
    for worker in @services.at(method).workers { tx.wake_all(worker.notify()) }
  }
}

fn no_worker(method: Str) -> Outcome { :failure(Failure(:no_worker, "no worker serves {method}")) }

fn Hub.deliver(edit self, edit tx: Tx, ticket: Ticket, take outcome: Outcome) {
  edit inbox = @inboxes.get_to_edit(ticket.batch) else return  // The batch has ended.
  inbox.push_back(Frozen.of(Settled { request: ticket.request, outcome }))
  tx.wake_all(ticket.batch.notify())
}

pub fn Hub.has_outcomes(self, id: BatchId) -> Bool { not @inboxes.at(id).is_empty() }

pub fn Hub.take_outcomes(edit self, id: BatchId) -> List<Frozen<Settled>> {
  edit inbox = @inboxes.at_to_edit(id)
  var outcomes = List<Frozen<Settled>>()
  while inbox.pop_front() is some(settled) { outcomes.push(settled) }
  outcomes
}

pub fn Hub.add_worker(edit self, methods: Set<Text>, slots: Slots) -> WorkerId {
  @last_id += 1
  id = WorkerId(@last_id)
  @workers.put(id, Worker { methods: Frozen.of(methods.keys()), slots })
  for method in methods { @services.get_or_insert(method, Service {}).workers.add(id) }
  id
}

// This is safe to repeat, as a cleanup has to be.
pub fn Hub.remove_worker(edit self, edit tx: Tx, id: WorkerId) {
  worker = copy (@workers.get(id) else return)
  @workers.remove(id)
  lost = Failure(:worker_lost, "the worker disconnected before it answered")
  worker.unanswered.each((_, ticket) => @deliver(edit tx, ticket, :failure(lost)))

  for method in worker.methods.value {
    edit service = @services.at_to_edit(method)
    service.workers.swap_remove(id)
    if service.workers.is_empty() { @end_service(edit tx, method) }
  }
}

fn Hub.end_service(edit self, edit tx: Tx, method: Str) {
  while @services.at_to_edit(method).jobs.pop() is some(job) {
    @deliver(edit tx, job.ticket, no_worker(method))
  }

  @services.remove(method)
}

// Returns which of its methods a worker should be given a request for now, if any.
fn Hub.due_method(self, worker: Worker) -> Size? {
  if worker.unanswered.size() >= worker.slots { return none }
  for offset in 0..worker.methods.value.size {
    at = (worker.next_method + offset) % worker.methods.value.size
    if not @services.at(worker.methods.value[at]).jobs.is_empty() { return at }
  }

  none
}

pub fn Hub.has_work(self, id: WorkerId) -> Bool { @due_method(@workers.at(id)) is not none }

// Fills a worker's free slots, but stops once their arguments come to `enough_bytes`.
pub fn Hub.assign(edit self, id: WorkerId, enough_bytes: Int) -> List<Assignment> {
  var assignments = List<Assignment>(), bytes = 0
  while bytes < enough_bytes and @due_method(@workers.at(id)) is some(at) {
    edit worker = @workers.at_to_edit(id)
    method = worker.methods.value[at]
    job = @services.at_to_edit(method).jobs.pop() else panic("a due method has a job")
    worker.next_method = at + 1
    worker.last_number += 1
    worker.unanswered.put(worker.last_number, job.ticket)
    bytes += job.args.value.size
    assignments.push(Assignment { number: worker.last_number, method, args: job.args.value })
  }

  assignments
}

// Returns false if this worker has no unanswered request with that number.
pub fn Hub.answer(edit self, edit tx: Tx, id: WorkerId, number: Int, outcome: Outcome) -> Bool {
  ticket = @workers.at(id).unanswered.get(number) else return false
  @workers.at_to_edit(id).unanswered.remove(number)
  @deliver(edit tx, ticket, outcome)
  tx.wake_all(id.notify())  // It has a free slot now.
  true
}
