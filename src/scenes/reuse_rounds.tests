// Plays random rounds of time limits, answers and lost workers against a batch of equal requests.
import json
import random
import server/scenarios { close }
import ../samples { batch_of }
import ./steps { args_in, gist, receive, send, send_at, sign_in, wait_until, with_flags }

// A request with `reuse`, which has until the end of a round. `outcome` is as `gist` gives it.
data Asker { args: Text, last_round: Int, outcome: Text? = none }

// One batch's requests to "party", which has one slot while it's here.
data Rounds {
  askers: Map<Int, Asker> = Map(),  // those that are ready, by call
  sent: Map<Text, Text?> = Map(),   // by arguments, with what came of them
  held: Text? = none,               // the line that the worker hasn't answered
  is_here: Bool = false,
}

fn Rounds.is_wanted(self, args: Str) -> Bool {
  not @sent.has(args) and @askers.any((_, asker) => asker.args == args and asker.outcome is none)
}

// Checks what the worker was sent in a round, and gives outcomes to the requests that get them.
fn Rounds.end(edit self, round: Int, lines: Str) {
  for line in lines.lines() {
    args = args_in(line)[0]
    expect @held is none and @is_wanted(args)
    @sent[args] = none
    @held = line
  }

  expect not @is_here or @held is not none or not @askers.any((_, one) => @is_wanted(one.args))
  for _, edit asker in @askers {
    if asker.outcome is not none { continue }
    if @sent.get(asker.args) is some(some(outcome)) {
      asker.outcome = outcome
    } else if not @is_here {
      asker.outcome = "no_worker"
    } else if round == asker.last_round {
      asker.outcome = "timeout"
    }
  }
}

// Each request waits for a gate of its own. In each round of ten seconds a gate opens, or the
// worker answers, leaves or comes. Time limits run out between rounds.
fn play_rounds(seed: u64) {
  var rng = random.new(seed), calls = List<Text>(), spans = List<Int>()
  for at in 0..10 {
    spans.push(rng.below(6))
    calls.push("\{\"name\":\"g{at}\",\"method\":\"gate\"}")
    calls.push(
      `{"name":"cN","method":"party","args":{"$from":"gN"},"within":T,"reuse":true,"keep":true}`
        .replace("N", "{at}")
        .replace("T", "{5000 + 10_000 * spans[at]}")
    )
  }

  with_flags(["--timeout=1h"], () => {
    sign_in("gate", `["gate"]`)
    expect send("phone", batch_of([calls.join(",")])) == "" and receive("gate").lines().size == 10
    var rounds = Rounds {}, round = 0
    while rounds.askers.size < 10 or rounds.askers.any((_, asker) => asker.outcome is none) {
      start = Clock.monotonic()
      choice = rng.below(10)
      if choice < 6 and rounds.askers.size < 10 {
        (at, args) = (rounds.askers.size, "{rng.below(4)}")
        rounds.askers[at] = Asker { args, last_round: round + spans[at] }
        send_at(start, "gate", "\{\"id\":{at + 1},\"ok\":{args}}")
      } else if not rounds.is_here {
        sign_in("party", `["party"]`, slots: 1)
        rounds.is_here = true
      } else if choice == 9 {
        close("party")
        rounds.is_here = false
        if rounds.held.take() is some(line) { rounds.sent[args_in(line)[0]] = "worker_lost" }
      } else if choice > 6 and rounds.held.take() is some(line) {
        send_at(start, "party", "\{\"id\":{json.parse(line).at("id").int()},\"ok\":{round}}")
        rounds.sent[args_in(line)[0]] = "{round}"
      }

      rounds.end(round, if rounds.is_here { receive("party") } else { "" })
      wait_until(start + 10s)
      round += 1
    }

    expect gist(receive("phone")) == rounds.askers.filter_map((_, asker) => asker.outcome).join(" ")
  })
}

test "among time limits and lost workers, equal requests are sent once, and only while wanted"
    with scenarios {
  play_rounds(u64(each(0..200)))
}

test "in rounds from any seed, equal requests are sent once, and only while wanted" (seed: u64)
    with scenarios {
  play_rounds(seed)
}
