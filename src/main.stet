// relay --workers HOST:PORT
//
// Passes callers' requests to workers, filling in placeholders from earlier answers. README.md has
// the protocol. WORKER_TOKENS lists who may be a worker, as in "name:token,name:token".

import cli
import net
import tasks
import server/config
import server/listener
import ./hub { Shared }
import ./wire
import ./worker

data Options is cli.Cli {
  workers: net.Address,  // where workers connect
}

// The exit code is 2 for a bad option, and 1 for any other failure.
fn main() {
  Options { workers } = cli.read<Options>("relay")
  tokens = config.tokens_from_env("WORKER_TOKENS")
  with Shared = hub.new() { serve_workers(workers, tokens) }
}

fn serve_workers(address: net.Address, tokens: config.Tokens) {
  has_listened = listener.serve(
    address.host,
    address.port,
    worker.options,
    port => Console.line("listening for workers on {address.line_with_port(port)}"),
    connection => worker.handle_connection(edit connection, tokens),
    wire.send_goodbye,
  )
  if not has_listened { tasks.quit(1) }
}
