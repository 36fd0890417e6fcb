# Calls That Use Future Answers

This is a relay that runs a whole chain of dependent lookups in one round trip. It's for callers on slow
links, such as a phone whose election page needs a town's code, then its districts, and then each
district's totals.

A *caller* sends all of those calls at once, as a *batch*, with placeholders that point into earlier
calls' answers. *Workers* are your own programs, which connect to the relay and answer its requests. The
relay fills in the placeholders as they reply, fans out over lists, and sends back only the answers that
the caller asked to keep.

## Try it

In bash, build the relay and a demo worker, and start both:

    stet build -o tmp/relay
    stet build demo/election.stet -o tmp/election
    export WORKER_TOKEN=$(head -c 18 /dev/urandom | base64)
    WORKER_TOKENS=demo:$WORKER_TOKEN tmp/relay --callers 127.0.0.1:7000 --workers 127.0.0.1:7001 &
    sleep 1; tmp/election --relay 127.0.0.1:7001 &

[demo/page.json](demo/page.json) asks for a town's code, its districts, their totals, the winner, and
the leader among the districts that have reported:

    {"calls": [
      {"name": "town", "method": "town", "args": "Ashby"},
      {"name": "districts", "method": "districts", "args": {"$from": "town/code"}},
      {"name": "totals", "method": "totals", "each": "districts/*",
       "args": {"$from": "districts/*/id"}, "keep": true},
      {"name": "winner", "method": "winner", "args": {"$from": "totals"},
       "reuse": true, "keep": true},
      {"name": "leader", "method": "winner", "args": {"$from": "totals", "skip": true},
       "reuse": true, "keep": true}
    ]}

Send it as one line, and then again for Brill, where one district is still counting:

    ask() { { tr -d '\n' >&3; echo >&3; head -n 1 <&3; } 3<>/dev/tcp/127.0.0.1/7000; }
    ask < demo/page.json
    sed s/Ashby/Brill/ demo/page.json | ask

The worker prints each request that it's sent. The replies, with line breaks added, are:

    {"answers":{
      "totals":{"items":[{"ok":{"Lund":410,"Okafor":385}},{"ok":{"Lund":198,"Okafor":264}}]},
      "winner":{"ok":"Okafor"},
      "leader":{"ok":"Okafor"}}}

    {"answers":{
      "totals":{"items":[{"ok":{"Lund":77,"Okafor":52}},
        {"failed":{"call":"totals","at":[1],"kind":"worker_error","message":"still counting"}}]},
      "winner":{"spoiled":{"call":"totals","at":[1],"kind":"worker_error","message":"still counting"}},
      "leader":{"ok":"Lund",
        "without":[{"call":"totals","at":[1],"kind":"worker_error","message":"still counting"}]}}}

So Brill has no winner yet, but Lund leads without its second district. For Ashby, `winner` and
`leader` ask the same thing, and both have `reuse`, so the worker prints just one request for the two.

To stop the relay and the worker, run `kill $(jobs -p)`.

`--timeout 30s` sets how long a batch may take, and how long a worker may be stuck. `WORKER_TOKENS` holds
`name:token` pairs, separated by commas. Callers don't sign in, and any caller may call any method. There's
no TLS, so keep the workers' port on a private network.

## What's proved, and what's only tested

The rules by which a batch moves on are proved. They release a request for a worker only when every
placeholder has its value, and never twice. They spoil a request only for a failure that it depends on, and
they keep a list's answers in order. It's also proved that the *hub*, the shared state that carries requests
to workers and answers back, never gives an answer to the wrong request.

The code that joins those parts to each other and to the network is only tested. So are time limits,
shutdowns, the handling of memory, and the promise that every batch gets its reply.
[The details](#the-proofs-and-tests-in-detail) come after the protocol.

## Callers

Every message is one line of JSON, over TCP. A batch gets one line back once all of its calls have
ended, and a connection's batches run one after another. A malformed batch, one that there's no
memory for, or one that comes during a shutdown gets `{"refused":"where and why"}`. None of it runs,
and the connection is closed.

A caller may shut its sending side once it has sent its batches. Either way, one that keeps reading at
30 KB a second or more gets its whole reply. There are two limits to that. A shutdown may cut off a slow
reader, and a reply that finds no memory in time says only that each kept call failed as `overloaded`.

A caller that stops reading is disconnected after 60 seconds without progress. TCP shows progress in steps
of up to about 360 KB, so a much slower link can look as if it has stopped.

| A call's field | |
|-|-|
| `name` | Unique in the batch: 1 to 64 ASCII letters, digits, `_`, `-` or `.` |
| `method` | What a worker is to do, spelled like a name |
| `args` | Any JSON, or null if left out. `{"$from":"PATH"}` can stand for any value in it |
| `each` | Optional: a path that ends in `/*`. The call is made once for each item |
| `keep` | `true` to get the outcome back |
| `within` | Optional: how long each of its requests may be unanswered, in whole milliseconds from 1 to 3,600,000 |
| `reuse` | `true` to let its requests share an answer with equal ones. Null is the same as leaving it out |

A **path** is an earlier call's name, and then member names and list indexes, as in `totals/0/Lund`.
In a member's name, write `~0` for `~`, `~1` for `/` and `~2` for `*`.

In a placeholder, `*` is the current item's index. An `each` with several stars, such as
`districts/*/stations/*`, fans out over lists within lists. A placeholder's first star is then the
outer index, and its second the inner one.

The answer of a call with `each` is the list of its items' answers. `totals` depends on all of them,
but `totals/2` and `totals/*` on just one. So in a chain of fan-outs, each item goes ahead or fails
by itself. An item depends on the item that it ranges over, as if the path in `each` were its first
placeholder, though that value isn't sent and counts toward no limit. So with `"each":"verified/*"`,
item 1 waits for `verified/1` and is spoiled if that fails, whatever becomes of the other items.

An **outcome** is `{"ok":VALUE}`, `{"items":[OUTCOME,…]}`, `{"failed":CAUSE}`, or `{"spoiled":CAUSE}`
if the request was never sent because something that it depends on failed. A cause has the `call`
that failed first, the item's indexes in `at`, a `message`, and a `kind`:

| Kind | |
|-|-|
| `worker_error` | The worker answered with an error |
| `no_worker` | No connected worker serves the method |
| `worker_lost` | The worker disconnected, and may or may not have done the work |
| `timeout` | The call's `within` or the batch's time ran out. A worker may still do the work |
| `bad_answer` | The answer is malformed, is nested too deeply, repeats a member or has one named `$from` |
| `missing`, `not_a_list` | One of this call's paths doesn't fit the answer that it points into |
| `too_large` | The request, its answer or the batch is over a limit |
| `overloaded` | The relay had no memory for the request, its answer or the reply |

### Limits

A batch's line, a request's filled arguments and an answer may each be 1 MiB. A batch may have 10,000
calls and items, 16 MiB of arguments and 16 MiB of answers. A path may have 8 stars, and a batch or an
answer may nest 100 deep.

Each item of a fan-out is charged to the 16 MiB of arguments for the text of its call's paths, as well as
for what's sent. So a fan-out with many long paths can be `too_large` though it sends little. For example,
9,000 items that each have 50 paths of 40 bytes are too many, and none of them is sent.

A request that's too large to send is still charged to its batch, for up to 1 MiB. So after 16 of them,
requests that don't depend on them can fail as `too_large` too.

Callers have no share of the relay, so one can crowd out the rest. There's room for one caller's
connection for each 4 MiB of the memory limit, which `STET_MEMORY` sets: 32 at 128M, and 256 at 1G.
Idle ones count, and the next gets `{"refused":"the relay is full"}`. A few large batches can also hold
all of the memory, and others then get `overloaded`.

### Carrying on after a failure

A request is *bad* if it has failed or is spoiled. A placeholder can cover that, in either or both of
two ways:

| A placeholder's field | |
|-|-|
| `else` | Any JSON that has no member named `$from`, null included. The placeholder waits as usual, and where it would spoil its request, this stands in for it |
| `skip` | If `true`, and the path ends at a fan-out, it waits for every item and leaves out the bad ones at every level, which may leave `[]`. An inner list that was never made is one item. If the path ends elsewhere, or the fan-out was never made, only `else` applies |

Neither covers a path that doesn't fit, or the item that a request ranges over. Nor do they cover the
timeouts of a batch that `--timeout` or a shutdown ends, since nothing is sent after that. So to go on
without a worker that hangs, give its call a `within`. A request that's unanswered that long after it
was passed along fails as `timeout`, and is then never sent if no worker has taken it, unless that's for
an equal request (below). However busy the relay is, an answer that comes after the limit is never its
outcome.

What waits for that request goes on within 200 ms of the limit, unless the load is too great:
- The relay has one core, and a batch keeps it for a whole step. The longest steps, such as reading a
  line of 1 MiB or filling 70,000 placeholders, take 10 to 50 ms. Such heavy batches wait in line for
  each other, so even 32 don't delay a time limit. But they don't wait as they arrive, or once they have
  passed along a request with a `within`. With more than about four of those at once, it can take longer.
- It goes ahead of its batch's other work, but not of the work that waited for earlier timeouts. If it
  waits for another answer too, or is part of a long reply, it takes its turn with the rest.

An answer that rests on a stand-in or a skipped item, however indirectly, is
`{"ok":VALUE,"without":[CAUSE,…]}`. That has the original cause of each failure that its request passed
over, and the `without` of all that it used or ranged over. An `items` outcome has the `without` of the
outcome that gave it its list. Each cause comes once, in the order of the calls and then by `at`. If
there are over ten, the outcome has the first ten and `"more":true`. Workers never see any of this.

### Asking once

Give a call `"reuse":true` if its method needn't run again for the same arguments. Two requests are
**equal** if they're in one batch, both their calls have `reuse`, and a worker would be sent the same
method and the same filled arguments, byte for byte. They may be items of one call, or belong to
different calls. So `1` and `1.0` differ, and so do objects whose members are in different orders.

Workers are asked once for all of the requests that are equal, in one slot, and each of them takes the
answer. One that becomes ready after the answer has come takes it at once. If the worker gives an error
or a bad answer, or disconnects, each fails with that kind and message, and with its own `call` and
`at`. Nothing is tried again.

In other ways each is still a request of its own:
- It counts toward the batch's limits, with its arguments and its answer, as if it had been sent.
- It has its own `without`.
- It has its own `within`, and times out alone. The others go on waiting, and the answer is kept for
  any that come later.
- If they all time out before a worker takes them, or fail as `no_worker`, then nothing was sent. So
  the next equal one is passed along.

An answer is **late** if it comes when all of its equal requests so far have timed out. A batch keeps up to
16 MiB of late answers in all, counted as they come. One that doesn't fit is dropped. Its equal requests
that come later fail as `too_large`, and workers aren't asked again. This allowance is apart from the
batch's 16 MiB of answers, which is charged only when a request takes one.

## Workers

    worker: {"token":"…","serve":["town","totals"],"slots":16}
    relay:  {"ready":true}
    relay:  {"id":1,"method":"town","args":"Ashby"}
    relay:  {"id":2,"method":"totals","args":232}
    worker: {"id":2,"error":"still counting"}
    worker: {"id":1,"ok":{"code":17}}

A worker serves up to 256 methods, and several may serve the same one. `slots` is how many requests it
may have unanswered: 1 to 1,024, or 16 if left out. It answers each once, in any order. A line that has
no unanswered request's id gets `{"refused":"…"}` and ends the connection. Any other fault fails only
that request: as `too_large` if the line is over 1 MiB and 64 KiB, or as `bad_answer` if it isn't JSON.
An answer may have both `ok` and `error`, if the one that it doesn't use is null. If both are, it's the
answer null.

Among a method's workers that have a free slot, a request goes to the one with the fewest unanswered
requests, counting those of all its methods and those that have timed out. A worker is passed over while
the relay's writes to it are blocked.

A request that has timed out keeps its slot until it's answered, and that answer is dropped,
unless it's for equal requests. A worker is **stuck** while each of its slots is held by a request
whose batch has ended. After one whole `--timeout` of that without a break, it gets `{"refused":"…"}`
and is disconnected, at most a second late. Waiting requests then go to the method's other workers, or
fail as `no_worker` if it has none.

**To leave,** a worker writes its last answer, shuts its sending side, reads until the connection ends or
is reset, and only then closes it. Every answer that has reached the relay counts, however its worker
leaves. But if a worker just closes while requests are still coming, TCP drops whatever it hadn't finished
sending. The requests that it was sent and didn't answer fail as `worker_lost`.

## The proofs and tests in detail

### Proved

Each of these is proved of one part by itself. None rules out a panic, which would end only that connection.

**Reading a batch.** Every path points into an earlier call. If the line nests at most 100 deep and has no
half of a surrogate pair, each call's arguments are the JSON that the caller wrote, cut at every
placeholder. Its `keep`, `reuse`, `each`, `else` and `skip` are then as written too, and no stand-in has a
member named `$from`.

**A batch's rules**
- A path reaches just the item and the value that its steps name, and depends only on the request that it
  ends at. No stored answer has a member named `$from`.
- A request is released only when every placeholder has its value in its place, and the item that it ranges
  over has succeeded. Otherwise its first path that has no value decides whether it waits, is spoiled or fails.
- The cause that a spoiled request names failed by itself.
- A stand-in is used just where a failure would have spoiled the request, unless that failure is marked as
  the batch's end.
- A fan-out has one item for each item of its list. A placeholder for all of it gets every answer in order,
  or with `skip` just those that aren't bad. Without `skip`, the first item that hasn't succeeded makes it
  wait or spoils it.
- A `without` has only failures that were passed over on the way to that outcome. It has all of them, or else
  enough for `more`.
- These rules fail a request, a fan-out or an answer as `too_large` just when it's over a limit. One that
  fits goes ahead, and a well-formed answer is stored as it was given.
- Each released request is handed on once, with its call's method and `reuse`. An outcome is recorded for its
  own request alone, and is never replaced.
- A full reply has exactly the kept calls, with their items in order, their `without`, and each cause's call
  and position.

**A batch's record of its equal requests**
- It passes along a request with `reuse` just if no equal one has been, not counting those that were
  withdrawn unsent or failed as `no_worker`. It passes along every other request.
- It shares an outcome only among equal requests. That goes to all that were waiting, and to later ones too
  unless it's `no_worker` or a late answer that was dropped.
- The answers that it keeps as late stay within their allowance, and one is dropped just if it doesn't fit.
- When some equal requests time out, it still wants the answer if another has time left.

**The hub.** These take on trust that the `shared_state` library commits a change without altering it.
- An answer is taken once, only from the worker that was asked, and goes to its own batch and request alone.
- A worker is assigned only what a batch submitted, and a request that was submitted once is assigned once
  at most.
- A request goes only to a worker that has a free slot and isn't marked as blocked. No other such worker on
  its method's list has fewer unanswered requests.
- A worker is removed as stuck only if all its slots are held for batches that have ended, and that fails no
  request as `worker_lost`.
- Withdrawing requests frees no slot and touches no other batch. One that's reported as unsent was still
  queued, and no longer is.

### Only tested

Everything else is only tested. These are the parts that are easiest to mistake for proved:
- **Progress.** The proofs rule out wrong deliveries, and a hub that passed nothing along would meet them. It's
  only tested that each request moves on as soon as it can, that none is lost, that turns are fair, and that
  a batch comes to an end.
- **The code between the parts.** It has to leave arguments alone, fail nothing that the rules let through,
  give each batch its own record of equal requests and obey it, and charge each of those to the limits.
- **Reading.** That covers splitting a path into steps, a call's name, method and `within`, sign-in, and a
  worker's lines, including its last ones as it leaves.
- **Time.** That covers `within`, `--timeout`, shutdowns, marking a batch's end, knowing which answers are
  late, withdrawing just the unwanted requests, and removing a stuck worker on time.
- **Workers.** That covers keeping each method's list of workers, noticing a blocked write, and failing the
  right requests when a worker is lost.
- **The order of a `without`,** and that it has each cause once and the first ten.
- **Sizes and memory.** That covers the numbers in the limits, the checks on memory and size that come before
  a batch's rules, and the reply that says only `overloaded`. The checks on memory go by estimates, so if one
  were far too low, the runtime would reset that connection with no reply.

### The tests

`stet prove` checks the proofs, and `stet test --scripts` runs the tests. Most modules have a .tests file
beside them, and these tests span several:

| In src/ | |
|-|-|
| main.tests | Runs chains of lookups through the whole relay, on a simulated network and clock |
| scenes/ | Does the same for callers, workers, pools, stuck workers, time limits, shutdowns and `reuse`. Its random_pool, reuse_model and reuse_rounds are random, and steps has the helpers |
| model.tests, sketch.tests | Compare 4,000 random batches with a separate, slow model as their answers arrive |
| cover.tests | Tries `else`, `skip` and `without`, with answers in many orders |
| traffic.tests | Drives the hub with random callers and workers, and checks that one caller's data changes nothing that the others are told |
| samples.tests | Writes batches and causes for the other tests |

The scripts run the built relay over real sockets, and fail if the runtime ends any connection.

| In test/ | |
|-|-|
| largest.py | Sends the largest batches and answers |
| overload.py, little_memory.py | Run it out of memory, at 512M and 48M |
| callers.py | Has callers fill it, stop sending and reset |
| replies.py, slow_link.py | Have large replies wait for memory, and read replies slowly while memory is half used |
| leaving.py, stuck.py | Have workers answer and then leave, or stop answering or reading |
| busy.py | Has time limits run out beside heavy callers, in busy batches, and while the relay is stopped |
| late_answers.py | Fills the allowance for late answers, with random sizes in random orders |
| support/ | Has what the scripts share: relay.py starts the relay and plays its peers, and loads.py has large batches |

slow/patience.py sits out the longest waits for a caller and for memory, and is run by hand.

## The code

| In src/ | |
|-|-|
| plan, template, pointer | Read a batch, its placeholders and their paths |
| request, board, failure | What a path finds, and the rules for a request's next state |
| without | The list of failures that an answer was made without |
| batch, reply | Choose which request moves next, and write the reply |
| reuse | Groups a batch's equal requests, so that workers are asked once |
| hub, fair_queue | The shared state, which carries requests and outcomes between connections |
| main, caller, worker, wire, limits | The listeners, their connections and the sizes that they allow |
| running | Runs a batch against the hub, and orders its timeouts, its answers and its other work |
| deadlines | When a batch and its requests run out of time |
| turns | How a busy batch lets others run |
| answer, id_finder | Read a worker's line, and find its id even if the rest is unusable |
| memory, afford | Whether the process has room for more, and what a batch does when it hasn't |
| meaning, outline, hub_terms | The terms of the claims on paths, on arguments and on the hub |
