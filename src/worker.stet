// Handles a worker's connection.
import json { Json }
import shared_state
import server/auth_throttle
import server/config
import server/listener
import ./hub { Shared, WorkerId }
import ./limits { Name, Slots }
import ./wire

pub const options: listener.Options = listener.Options {
  files_per_connection: 0,
  shutdown_timeout: 4s,
}

type Methods = List<Name> where 1 <= it.size <= limits.max_methods_per_worker

// A worker's first line.
data Hello is Json { token: Text, serve: Methods, slots: Slots = 16 }

// However the connection ends, dropping this takes the worker out of the hub.
unique type Registration { id: WorkerId } cleanup unregister(id)

fn unregister(id: WorkerId) {
  shared_state.change(Shared, (hub, tx) => hub.remove_worker(edit tx, id))
}

pub fn handle_connection(edit connection: listener.Connection, tokens: config.Tokens) {
  connection.mark_idle()
  line = connection.read_line(limits.max_hello_size)
  hello = json.decode_strict<Hello>(line) catch e {
    return connection.send(wire.refusal(e.public_message()))
  }

  match auth_throttle.verify_token_text(connection.socket, hello.token, tokens) {
    :valid(_) => serve(edit connection, hello)
    :invalid => connection.send(wire.refusal("wrong token"))
    :try_later => connection.send(wire.refusal("too many wrong tokens"))
  }
}

fn serve(edit connection: listener.Connection, hello: Hello) {
  var methods = Set<Text>()
  for method in hello.serve { methods.add(method) }
  _registration = Registration {
    id: shared_state.change(Shared, (hub, _) => hub.add_worker(methods, hello.slots)),
  }

  connection.send(wire.line(json.object().put("ready", true)))
  connection.idle_timeout = forever  // It may have no work for days. Keepalive drops a dead one.
  connection.mark_idle()
  _ = connection.read_line(limits.max_hello_size)
}
