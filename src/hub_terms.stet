// The terms of the hub's claims. No code calls any of this.
part of hub

// The job that has `index` others of its batch ahead of it.
spec fn queued(services: Services, method: Str, batch: BatchId, index: Int) -> Job? {
  service = try services.get(method)
  service.jobs.item(batch, index)
}

// The request that a worker was given under this number, and hasn't answered.
spec fn held(workers: Workers, id: WorkerId, number: Int) -> Ticket? {
  worker = try workers.get(id)
  worker.unanswered.get(number)
}

// The outcome that has `index` others ahead of it in a batch's inbox.
spec fn arrived(inboxes: Inboxes, batch: BatchId, index: Int) -> Frozen<Settled>? {
  inbox = try inboxes.get(batch)
  if 0 <= index < inbox.size() { inbox.get(index) } else { none }
}

// How many requests a worker has unanswered, whatever their methods and whether or not they're
// wanted.
spec fn load(workers: Workers, id: WorkerId) -> Int { workers.get(id)?.unanswered.size() else 0 }

spec fn can_take(workers: Workers, id: WorkerId) -> Bool {
  workers.get(id) is some(worker)
    and worker.unanswered.size() < worker.slots
    and not worker.is_blocked
}

// The worker has a free slot and is reading, and no such worker of this method is less busy.
spec fn is_least_busy(hub: Hub, method: Str, id: WorkerId) -> Bool {
  can_take(hub.workers, id)
    and hub.services.get(method) is some(service)
    and every other in service.workers {
      if can_take(hub.workers, other) { load(hub.workers, id) <= load(hub.workers, other) }
    }
}

// Every id and number in use has been given out, and each job is in its own batch's line.
spec fn Hub.is_sound(self) -> Bool {
  has_sound_inboxes(@inboxes, @last_id)
    and has_sound_workers(@workers, @last_id)
    and has_sound_services(@services, @last_id)
}

spec fn has_sound_inboxes(inboxes: Inboxes, last_id: Int) -> Bool {
  every batch: BatchId {
    if inboxes.has(batch) { Int(batch) <= last_id }
  }
}

spec fn has_sound_workers(workers: Workers, last_id: Int) -> Bool {
  (every id: WorkerId {
    if workers.has(id) { Int(id) <= last_id }
  })
    and every id: WorkerId, number: Int {
      if held(workers, id, number) is some(ticket) {
        number <= last_number(workers, id) and Int(ticket.batch) <= last_id
      }
    }
}

spec fn last_number(workers: Workers, id: WorkerId) -> Int { workers.get(id)?.last_number else 0 }

spec fn has_sound_services(services: Services, last_id: Int) -> Bool {
  every method: Text, batch: BatchId, index: Size {
    if queued(services, method, batch, index) is some(job) {
      job.ticket.batch == batch and Int(batch) <= last_id
    }
  }
}

spec fn has_job(services: Services, method: Str, ticket: Ticket, args: Str) -> Bool {
  opaque
  any index: Size {
    queued(services, method, ticket.batch, index) is some(job)
      and job.ticket == ticket
      and job.args.value == args
  }
}

spec fn has_ticket(services: Services, ticket: Ticket) -> Bool {
  opaque
  any method: Text, index: Size {
    queued(services, method, ticket.batch, index) is some(job) and job.ticket == ticket
  }
}

spec fn has_left(before: Services, after: Services, ticket: Ticket) -> Bool {
  has_ticket(before, ticket) and not has_ticket(after, ticket)
}

spec fn queues_each_once(services: Services) -> Bool {
  opaque
  every batch: BatchId, method: Text, index: Size, other_method: Text, other_index: Size {
    if queued(services, method, batch, index) is some(job)
        and queued(services, other_method, batch, other_index) is some(other)
        and job.ticket == other.ticket {
      method == other_method and index == other_index
    }
  }
}

// No job is added, changed or repeated.
spec fn only_dequeues(before: Services, after: Services) -> Bool {
  identical(after, before)
    or adds_no_job(before, after) and if queues_each_once(before) { queues_each_once(after) }
}

spec fn adds_no_job(before: Services, after: Services) -> Bool {
  opaque
  every method: Text, batch: BatchId, index: Size {
    if queued(after, method, batch, index) is some(job) {
      any earlier: Size { identical(queued(before, method, batch, earlier), some(job)) }
    }
  }
}

proof fn adding_no_job_twice(first: Services, second: Services, third: Services) {
  about adds_no_job(first, second), adds_no_job(second, third)

  require adds_no_job(first, second), adds_no_job(second, third)

  claim adds_no_job(first, third)
}

proof fn job_was_there(before: Services, after: Services, method: Str, ticket: Ticket, args: Str) {
  about adds_no_job(before, after), has_job(after, method, ticket, args)

  require adds_no_job(before, after), has_job(after, method, ticket, args)

  claim has_job(before, method, ticket, args)
}

proof fn job_has_its_ticket(services: Services, method: Str, ticket: Ticket, args: Str) {
  about has_job(services, method, ticket, args)

  require has_job(services, method, ticket, args)

  claim has_ticket(services, ticket)
}

proof fn ticket_was_there(before: Services, after: Services, ticket: Ticket) {
  about adds_no_job(before, after), has_ticket(after, ticket)

  require adds_no_job(before, after), has_ticket(after, ticket)

  claim has_ticket(before, ticket)
}

// Every job stays where it is, or is dropped.
spec fn only_drops(before: Services, after: Services) -> Bool {
  every method: Text, batch: BatchId, index: Size {
    queued(after, method, batch, index) is none
      or identical(queued(after, method, batch, index), queued(before, method, batch, index))
  }
}

proof fn dropping_dequeues(before: Services, after: Services) {
  require only_drops(before, after)
  claim only_dequeues(before, after)
}

spec fn keeps_other_lines(before: Services, after: Services, id: BatchId) -> Bool {
  every method: Text, batch: BatchId, index: Size {
    batch == id
      or identical(queued(after, method, batch, index), queued(before, method, batch, index))
  }
}

// Some jobs of one line have gone, and the rest have moved up.
spec fn has_thinned(before: Services, after: Services, thinned: Str, id: BatchId) -> Bool {
  (every method: Text, batch: BatchId, index: Size {
    method == thinned and batch == id
      or identical(queued(after, method, batch, index), queued(before, method, batch, index))
  })
    and (every index: Size {
      if queued(after, thinned, id, index) is some(job) {
        any was: Size { identical(queued(before, thinned, id, was), some(job)) }
      }
    })
    and every index: Size, later: Size {
      if index < later
          and queued(after, thinned, id, index) is some(job)
          and queued(after, thinned, id, later) is some(later_job) {
        any was: Size, was_later: Size {
          was < was_later
            and identical(queued(before, thinned, id, was), some(job))
            and identical(queued(before, thinned, id, was_later), some(later_job))
        }
      }
    }
}

proof fn thinning_dequeues(before: Services, after: Services, method: Str, id: BatchId) {
  require has_thinned(before, after, method, id)
  claim only_dequeues(before, after)
}

proof fn thinned_job_has_left(before: Services, after: Services, method: Str, ticket: Ticket) {
  require queues_each_once(before), has_thinned(before, after, method, ticket.batch)
  require any was: Size {
    queued(before, method, ticket.batch, was)?.ticket == some(ticket)
  }

  require every index: Size {
    queued(after, method, ticket.batch, index)?.ticket != some(ticket)
  }

  claim has_left(before, after, ticket)
}

// Just the first job of one line has gone.
spec fn has_popped(before: Services, after: Services, popped: Str, ticket: Ticket) -> Bool {
  queued(before, popped, ticket.batch, 0)?.ticket == some(ticket)
    and every method: Text, batch: BatchId, index: Size {
      identical(
        queued(after, method, batch, index),
        queued(before, method, batch, index + Int(method == popped and batch == ticket.batch)),
      )
    }
}

proof fn popping_dequeues(before: Services, after: Services, method: Str, ticket: Ticket) {
  require has_popped(before, after, method, ticket)
  claim only_dequeues(before, after)
  claim if queues_each_once(before) { not has_ticket(after, ticket) }
}

spec fn is_job_for(job: Job, method: Str, batch: BatchId, ready: Ready) -> Bool {
  job.ticket == Ticket { batch, request: ready.request }
    and job.args.value == ready.args
    and method == ready.method
}

// Every job stays where it is, and each new one is one of `requests`, in its own batch's line.
spec fn only_adds(before: Services, after: Services, id: BatchId, requests: [Ready]) -> Bool {
  every method: Text, batch: BatchId, index: Size {
    identical(queued(after, method, batch, index), queued(before, method, batch, index))
      or batch == id
        and queued(before, method, batch, index) is none
        and queued(after, method, batch, index) is some(job)
        and any ready in requests { is_job_for(job, method, id, ready) }
  }
}

// The worker now holds, under a new number, a request that was queued with this method and these
// arguments. That request is no longer queued, so no worker can be given it again.
spec fn is_assigned(before: Hub, after: Hub, id: WorkerId, given: Assignment) -> Bool {
  last_number(before.workers, id) < given.number <= last_number(after.workers, id)
    and held(after.workers, id, given.number) is some(ticket)
    and has_job(before.services, given.method, ticket, given.args)
    and if queues_each_once(before.services) { not has_ticket(after.services, ticket) }
}

// The assignments are all different requests, and nothing else that any worker holds has changed.
spec fn holds_just(before: Hub, after: Hub, id: WorkerId, assignments: [Assignment]) -> Bool {
  first = last_number(before.workers, id) + 1
  (every at, given in assignments { given.number == first + at })
    and (every other: WorkerId, number: Int {
      other == id and first <= number < first + assignments.size
        or held(after.workers, other, number) == held(before.workers, other, number)
    })
    and if queues_each_once(before.services) {
      every at, given in assignments {
        every earlier in assignments[..at] {
          held(after.workers, id, earlier.number) != held(after.workers, id, given.number)
        }
      }
    }
}

spec fn keeps_other_inboxes(before: Inboxes, after: Inboxes, batch: BatchId) -> Bool {
  every other: BatchId {
    other == batch or identical(after.get(other), before.get(other))
  }
}

// The outcome went to the end of its own batch's inbox, if that's still open, and nowhere else.
spec fn is_delivered(before: Inboxes, after: Inboxes, ticket: Ticket, outcome: Outcome) -> Bool {
  keeps_other_inboxes(before, after, ticket.batch)
    and if before.get(ticket.batch) is some(earlier) {
      after.get(ticket.batch) is some(inbox)
        and inbox.get(earlier.size()) is some(last)
        and last.request == ticket.request
        and last.outcome == outcome
        and every index: Size {
          index == earlier.size()
            or identical(arrived(after, ticket.batch, index), arrived(before, ticket.batch, index))
        }
    } else {
      not after.has(ticket.batch)
    }
}

spec fn adds_no_answer(before: Inboxes, after: Inboxes) -> Bool {
  every batch: BatchId, index: Size {
    if arrived(after, batch, index) is some(settled) and settled.outcome is :answer(_) {
      identical(arrived(before, batch, index), some(settled))
    }
  }
}

// Nothing changes, except that open inboxes get failures.
spec fn only_fails(before: Hub, after: Hub) -> Bool {
  identical(after, Hub { ..before, inboxes: after.inboxes })
    and adds_no_answer(before.inboxes, after.inboxes)
    and every batch: BatchId {
      if after.inboxes.has(batch) { before.inboxes.has(batch) }
    }
}

// Each request that the worker holds belongs to a batch that has ended.
spec fn holds_only_ended(hub: Hub, id: WorkerId) -> Bool {
  every number: Int {
    if held(hub.workers, id, number) is some(ticket) { not hub.inboxes.has(ticket.batch) }
  }
}

// No request fails as `worker_lost`.
spec fn loses_nothing(before: Inboxes, after: Inboxes) -> Bool {
  every batch: BatchId, index: Size {
    if arrived(after, batch, index) is some(settled)
        and settled.outcome is :failure(why)
        and why.kind is :worker_lost {
      identical(arrived(before, batch, index), some(settled))
    }
  }
}
