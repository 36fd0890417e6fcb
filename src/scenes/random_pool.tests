// Plays random traffic against a pool of workers that come and go.
import json
import random { Rng }
import server/scenarios { close, connect_to }
import ../samples { batch_of }
import ./steps { args_in, echoes, hello, receive, send, with_flags, worker_port }

const pool_methods: List<Text> = ["a", "b", "c"]

// `held` has the lines of the requests that it hasn't answered.
data Member { name: Text, serves: List<Text>, slots: Int, held: List<Text> = [] }

// Workers that all read. `waiting` has the method of each request that none has been sent, by its
// arguments.
data Pool { members: List<Member> = [], waiting: Map<Text, Text> = Map() }

fn Member.is_free_for(self, method: Str) -> Bool { @serves.has(method) and @held.size < @slots }

fn Pool.hire(edit self, name: Str, serves: List<Text>, slots: Int) {
  connect_to(name, worker_port)
  @members.push(Member { name, serves, slots })
  @tell(name, hello(json.encode(serves), slots))
}

fn Pool.ask(edit self, edit rng: Rng, phone: Str) {
  var calls = List<Text>()
  for index in 0..1 + rng.below(6) {
    (args, method) = ("\"{phone}-{index}\"", pool_methods[rng.below(3)])
    calls.push("\{\"name\":\"c{index}\",\"method\":\"{method}\",\"args\":{args}}")
    @waiting[args] = method
  }

  @tell(phone, batch_of(calls))
}

// Sends lines on one connection, and checks what the workers are then sent.
fn Pool.tell(edit self, connection: Str, lines: Str) {
  reply = send(connection, lines)
  var given = List<(Text, Int)>()  // each request's method, and how many its worker held already
  for edit member in @members {
    news = if member.name == connection { copy reply } else { receive(member.name) }
    for line in news.lines().filter(line => line != `{"ready":true}`) {
      method = @waiting.swap_remove(args_in(line)[0]) else panic("it was sent twice")
      expect member.is_free_for(method)
      given.push((method, member.held.size))
      member.held.push(line)
    }
  }

  for member in @members {
    for _, method in @waiting { expect not member.is_free_for(method) }
    for (method, load) in given {
      expect not member.is_free_for(method) or load <= member.held.size
    }
  }
}

fn play_pool(seed: u64) {
  with_flags(["--timeout=1h"], () => {
    var rng = random.new(seed), pool = Pool {}
    pool.hire("staying", pool_methods, 1 + rng.below(16))
    for step in 0..30 {
      at = rng.below(pool.members.size)
      name = pool.members[at].name
      match rng.below(10) {
        0..=1 => pool.hire(
          "worker-{step}",
          [pool_methods[rng.below(3)], pool_methods[rng.below(3)]],
          1 + rng.below(8),
        )
        2 if at > 0 => close(pool.members.remove(at).name)
        3..=7 if not pool.members[at].held.is_empty() => {
          answered = pool.members[at].held.split_off(rng.below(pool.members[at].held.size))
          pool.tell(name, echoes(answered.join("\n")))
        }
        else => pool.ask(edit rng, "phone-{step}")
      }
    }
  })
}

test "in random traffic, a request goes once, at once, to a least busy worker" with scenarios {
  play_pool(u64(each(0..20)))
}

test "in traffic from any seed, a request goes once, at once, to a least busy worker" (seed: u64)
    with scenarios {
  play_pool(seed)
}
