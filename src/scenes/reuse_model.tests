// Compares random batches that have `reuse` with the slow model in model.tests.
import json
import random
import server/scenarios
import ../model
import ./steps { receive, send, sign_in, with_flags }

// Plays a worker that answers a random batch's requests in a random order.
fn play_script(seed: u64) {
  var rng = random.new(seed), asked = List<Text>()
  script = model.script_with_reuse(edit rng)
  with_flags(["--timeout=1h"], () => {
    sign_in("worker", `["m0","m1","m2","m3","m4","m5"]`, 1 + rng.below(8))
    reply = send("phone", script.line)
    var held = receive("worker").lines().map(line => "{line}")
    while not held.is_empty() {
      line = held.swap_remove(rng.below(held.size))
      request = json.parse(line)
      question = "{request.at("method").text()} {request.at("args").json()}"
      asked.push(question)
      outcome = script.answers[question].map(answer => "\"ok\":{answer}") else `"error":"no"`
      more = send("worker", "\{\"id\":{request.at("id").int()},{outcome}}")
      for next in more.lines() { held.push(next) }
    }

    expect asked.sorted() == script.asked.sorted()
    expect model.without_messages(reply + receive("phone")) == script.reply.trim()
  })
}

test "a random batch with reuse asks and replies as the model does" with scenarios {
  play_script(u64(each(0..300)))
}

test "a batch with reuse from any seed asks and replies as the model does" (seed: u64)
    with scenarios {
  play_script(seed)
}
