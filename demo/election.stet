// election --relay HOST:PORT
//
// A worker with made-up election results, which signs in with WORKER_TOKEN. Ashby has finished
// counting, and one of Brill's districts hasn't.

import cli
import json
import net
import settings
import server/config
import server/listener

data Options is cli.Cli {
  relay: settings.Peer,  // the relay's address for workers
}

const max_line_size = 2 << 20

// Returns the member that follows the id in the worker's answer.
table look_up(method: Str, args: Str) -> Str {
  "town"      | `"Ashby"` => `"ok":{"code":17}`
  "town"      | `"Brill"` => `"ok":{"code":23}`
  "districts" | "17"      => `"ok":[{"id":171,"name":"Mill"},{"id":172,"name":"Quay"}]`
  "districts" | "23"      => `"ok":[{"id":231,"name":"Hill"},{"id":232,"name":"Vale"}]`
  "totals"    | "171"     => `"ok":{"Lund":410,"Okafor":385}`
  "totals"    | "172"     => `"ok":{"Lund":198,"Okafor":264}`
  "totals"    | "231"     => `"ok":{"Lund":77,"Okafor":52}`
  "totals"    | "232"     => `"error":"still counting"`
  _           | _         => `"error":"not found"`
}

fn winner(args: json.Node) -> Text {
  districts = args.decode<List<Map<Text, u32>>>() catch _ {
    return `"error":"not a list of totals"`
  }

  var votes = Map<Text, Int>()
  for totals in districts {
    for name, count in totals { votes.get_or_insert(name, 0) += count }
  }

  most = votes.values().max()
  [name] = votes.keys().filter(each => votes[each] == most) else return `"error":"no single winner"`
  "\"ok\":{json.quote(name)}"
}

fn answer(line: [u8]) -> Text {
  request = json.parse(line)
  method = request.at("method").text()
  args = request.at("args")
  outcome: Text = if method == "winner" { winner(args) } else { look_up(method, args.json()) }
  "\{\"id\":{request.at("id").int()},{outcome}}"
}

expect answer(`{"id":1,"method":"town","args":"Ashby"}`) == `{"id":1,"ok":{"code":17}}`
expect answer(`{"id":2,"method":"winner","args":[{"A":3,"B":2},{"B":2}]}`) == `{"id":2,"ok":"B"}`
expect answer(`{"id":3,"method":"winner","args":[{"A":1,"B":1}]}`).contains("no single winner")

fn main() {
  Options { relay } = cli.read<Options>("election")
  token = settings.secret("WORKER_TOKEN") else fail config.exit_error(2, "WORKER_TOKEN isn't set")
  socket = net.connect(relay.host, relay.port)
  var connection = listener.wrap_outgoing(socket.id(), forever)

  methods: List<Text> = ["town", "districts", "totals", "winner"]
  connection.send(json.object().text("token", token.expose()).put("serve", methods).finish() + "\n")
  Console.print(connection.read_line(max_line_size).utf8_lossy())
  loop {
    request = connection.read_line(max_line_size)
    Console.print(request.utf8_lossy())
    connection.send(answer(request) + "\n")
  }
}
