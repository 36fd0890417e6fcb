// The state that all connections share: which workers are connected.
import shared_state { SharedState, Table, Visitor }
import ./limits { Slots }

pub shared port Shared = SharedState<Hub>

pub type WorkerId = distinct Int

type Worker { methods: List<Text>, slots: Slots }

pub type Hub { workers: Table<WorkerId, Worker> = Table(), last_id: Int = 0 }

fn Hub.visit_tables(edit self, edit visitor: Visitor) { @workers.visit(edit visitor) }

pub fn new() -> SharedState<Hub> { shared_state.new(Hub {}, Hub.visit_tables) }

pub fn Hub.add_worker(edit self, methods: Set<Text>, slots: Slots) -> WorkerId {
  @last_id += 1
  id = WorkerId(@last_id)
  @workers.put(id, Worker { methods: methods.keys(), slots })
  id
}

pub fn Hub.remove_worker(edit self, id: WorkerId) { @workers.remove(id) }
