// Lets other tasks run between the steps of a batch's work.
//
// The runtime has new connections that keep yielding wait in line for each other, which can take
// seconds. So in a flood, heavy batches finish one after another, instead of all timing out. But a
// batch that has time limits can't wait that long, and it stays out of the line by sleeping.
import tasks

const turn_length = 1ms

// Sleeping for 0s would count as a yield.
const shortest_sleep = 20us

// What to do between steps where there are no other tasks to run.
pub fn carry_on() {}

// If the task has been canceled, its next wait on the connection ends it.
pub fn wait_in_line() { _ = tasks.yield_now() }

pub type Turns { began: MonotonicTime, is_in_line: Bool = true }

pub fn Turns.new() -> Turns { Turns { began: Clock.monotonic() } }

pub fn Turns.leave_line(edit self) { @is_in_line = false }

pub fn Turns.begin(edit self) { @began = Clock.monotonic() }

pub fn Turns.let_others_run(edit self) {
  if @is_in_line { return wait_in_line() }
  if Clock.monotonic() < @began + turn_length { return }
  _ = tasks.sleep(shortest_sleep)
  @begin()
}
