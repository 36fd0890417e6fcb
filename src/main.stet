// relay --callers HOST:PORT --workers HOST:PORT [--timeout 30s]
//
// Passes callers' requests to workers, filling in placeholders from earlier answers. README.md has
// the protocol. WORKER_TOKENS lists who may be a worker, as in "name:token,name:token".

import cli
import net
import tasks
import server/config
import server/listener
import ./caller
import ./hub { Shared }
import ./wire
import ./worker

type Timeout = Duration where it > 0s, "must be more than 0s"

data Options is cli.Cli {
  callers: net.Address,    // where callers connect
  workers: net.Address,    // where workers connect
  timeout: Timeout = 30s,  // how long a batch may take, and a worker may be stuck
}

// The exit code is 2 for a bad option, and 1 for any other failure.
fn main() {
  Options { callers, workers, timeout } = cli.read<Options>("relay")
  tokens = config.tokens_from_env("WORKER_TOKENS")
  with Shared = hub.new() {
    _ = tasks.all(
      () => serve_callers(callers, timeout),
      () => serve_workers(workers, tokens, timeout),
    )
  }
}

fn serve_callers(address: net.Address, timeout: Duration) {
  has_listened = listener.serve(
    address.host,
    address.port,
    caller.options,
    port => Console.line("listening for callers on {address.line_with_port(port)}"),
    connection => caller.handle_connection(edit connection, timeout),
    wire.send_goodbye,
  )
  if not has_listened { tasks.quit(1) }
}

fn serve_workers(address: net.Address, tokens: config.Tokens, timeout: Duration) {
  has_listened = listener.serve(
    address.host,
    address.port,
    worker.options,
    port => Console.line("listening for workers on {address.line_with_port(port)}"),
    connection => worker.handle_connection(edit connection, tokens, timeout),
    wire.send_goodbye,
  )
  if not has_listened { tasks.quit(1) }
}
