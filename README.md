# Calls That Use Future Answers

A relay that runs a whole chain of dependent lookups in one round trip. A caller sends a batch of
calls, with placeholders that point into earlier calls' answers. The relay fills them in as workers
reply, fans out over lists, and sends back only the answers that the caller asked to keep.

## Try it

In bash, build the relay and a demo worker, and start both:

    stet build -o tmp/relay
    stet build demo/election.stet -o tmp/election
    export WORKER_TOKEN=$(head -c 18 /dev/urandom | base64)
    WORKER_TOKENS=demo:$WORKER_TOKEN tmp/relay --callers 127.0.0.1:7000 --workers 127.0.0.1:7001 &
    sleep 1; tmp/election --relay 127.0.0.1:7001 &

[demo/page.json](demo/page.json) asks for a town's code, its districts, their totals, the winner, and
the leader among the districts that have reported:

    {"calls": [
      {"name": "town", "method": "town", "args": "Ashby"},
      {"name": "districts", "method": "districts", "args": {"$from": "town/code"}},
      {"name": "totals", "method": "totals", "each": "districts/*",
       "args": {"$from": "districts/*/id"}, "keep": true},
      {"name": "winner", "method": "winner", "args": {"$from": "totals"},
       "reuse": true, "keep": true},
      {"name": "leader", "method": "winner", "args": {"$from": "totals", "skip": true},
       "reuse": true, "keep": true}
    ]}

Send it as one line, and then again for Brill, where one district is still counting:

    ask() { { tr -d '\n' >&3; echo >&3; head -n 1 <&3; } 3<>/dev/tcp/127.0.0.1/7000; }
    ask < demo/page.json
    sed s/Ashby/Brill/ demo/page.json | ask

The worker prints each request that it's sent. The replies, with line breaks added, are:

    {"answers":{
      "totals":{"items":[{"ok":{"Lund":410,"Okafor":385}},{"ok":{"Lund":198,"Okafor":264}}]},
      "winner":{"ok":"Okafor"},
      "leader":{"ok":"Okafor"}}}

    {"answers":{
      "totals":{"items":[{"ok":{"Lund":77,"Okafor":52}},
        {"failed":{"call":"totals","at":[1],"kind":"worker_error","message":"still counting"}}]},
      "winner":{"spoiled":{"call":"totals","at":[1],"kind":"worker_error","message":"still counting"}},
      "leader":{"ok":"Lund",
        "without":[{"call":"totals","at":[1],"kind":"worker_error","message":"still counting"}]}}}

So Brill has no winner yet, but Lund leads without its second district. For Ashby, `winner` and
`leader` ask the same thing, and both have `reuse`, so the worker prints just one request for the two.

`--timeout 30s` sets how long a batch may take, and how long a worker may be stuck. `WORKER_TOKENS` holds
`name:token` pairs, separated by commas. Callers don't sign in, and any caller may call any method. There's
no TLS, so keep the workers' port on a private network.

## Callers

Every message is one line of JSON, over TCP. A batch gets one line back once all of its calls have
ended, and a connection's batches run one after another. A malformed batch, one that there's no
memory for, or one that comes during a shutdown gets `{"refused":"where and why"}`. None of it runs,
and the connection is closed.

A caller may shut its sending side once it has sent its batches. Either way, one that keeps reading at
30 KB a second or more gets its whole reply. There are two limits to that. A shutdown may cut off a slow
reader, and a reply that finds no memory in time says only that each kept call failed as `overloaded`.

A caller that stops reading is disconnected after 60 seconds without progress. TCP shows progress in steps
of up to about 360 KB, so a much slower link can look as if it has stopped.

| A call's field | |
|-|-|
| `name` | Unique in the batch: 1 to 64 ASCII letters, digits, `_`, `-` or `.` |
| `method` | What a worker is to do, spelled like a name |
| `args` | Any JSON, or null if left out. `{"$from":"PATH"}` can stand for any value in it |
| `each` | Optional: a path that ends in `/*`. The call is made once for each item |
| `keep` | `true` to get the outcome back |
| `within` | Optional: how long each of its requests may be unanswered, in whole milliseconds from 1 to 3,600,000 |
| `reuse` | `true` to let its requests share an answer with equal ones. Null is the same as leaving it out |

A **path** is an earlier call's name, and then member names and list indexes, as in `totals/0/Lund`.
In a member's name, write `~0` for `~`, `~1` for `/` and `~2` for `*`.

In a placeholder, `*` is the current item's index. An `each` with several stars, such as
`districts/*/stations/*`, fans out over lists within lists. A placeholder's first star is then the
outer index, and its second the inner one.

The answer of a call with `each` is the list of its items' answers. `totals` depends on all of them,
but `totals/2` and `totals/*` on just one. So in a chain of fan-outs, each item goes ahead or fails
by itself. An item depends on the item that it ranges over, as if the path in `each` were its first
placeholder, though that value isn't sent and counts toward no limit. So with `"each":"verified/*"`,
item 1 waits for `verified/1` and is spoiled if that fails, whatever becomes of the other items.

An **outcome** is `{"ok":VALUE}`, `{"items":[OUTCOME,…]}`, `{"failed":CAUSE}`, or `{"spoiled":CAUSE}`
if the request was never sent because something that it depends on failed. A cause has the `call`
that failed first, the item's indexes in `at`, a `message`, and a `kind`:

| Kind | |
|-|-|
| `worker_error` | The worker answered with an error |
| `no_worker` | No connected worker serves the method |
| `worker_lost` | The worker disconnected, and may or may not have done the work |
| `timeout` | The call's `within` or the batch's time ran out. A worker may still do the work |
| `bad_answer` | The answer is malformed, is nested too deeply, repeats a member or has one named `$from` |
| `missing`, `not_a_list` | One of this call's paths doesn't fit the answer that it points into |
| `too_large` | The request, its answer or the batch is over a limit |
| `overloaded` | The relay had no memory for the request, its answer or the reply |

A batch's line, a request's filled arguments and an answer may each be 1 MiB. A batch may have 10,000
calls and items, 16 MiB of arguments and 16 MiB of answers. A path may have 8 stars, and a batch or an
answer may nest 100 deep.

A request that's too large to send is still charged to its batch, for up to 1 MiB. So after 16 of them,
requests that don't depend on them can fail as `too_large` too.

Callers have no share of the relay, so one can crowd out the rest. There's room for one caller's
connection for each 4 MiB of the memory limit, which `STET_MEMORY` sets: 32 at 128M, and 256 at 1G.
Idle ones count, and the next gets `{"refused":"the relay is full"}`. A few large batches can also hold
all of the memory, and others then get `overloaded`.

### Carrying on after a failure

A request is *bad* if it has failed or is spoiled. A placeholder can cover that, in either or both of
two ways:

| A placeholder's field | |
|-|-|
| `else` | Any JSON that has no member named `$from`, null included. The placeholder waits as usual, and where it would spoil its request, this stands in for it |
| `skip` | If `true`, and the path ends at a fan-out, it waits for every item and leaves out the bad ones at every level, which may leave `[]`. An inner list that was never made is one item. If the path ends elsewhere, or the fan-out was never made, only `else` applies |

Neither covers a path that doesn't fit, or the item that a request ranges over. Nor do they cover the
timeouts of a batch that `--timeout` or a shutdown ends, since nothing is sent after that. So to go on
without a worker that hangs, give its call a `within`. A request that's unanswered that long after it
was passed along fails as `timeout`, and is then never sent if no worker has taken it, unless that's for
an equal request (below). However busy the relay is, an answer that comes after the limit is never its
outcome.

What waits for that request goes on at most 200 ms late, up to these limits on the load:
- The relay has one core, and a batch keeps it for a whole step. The longest steps, such as reading a
  line of 1 MiB or filling 70,000 placeholders, take 10 to 50 ms. Such heavy batches wait in line for
  each other, so even 32 don't delay a time limit. But they don't wait as they arrive, or once they have
  passed along a request with a `within`. With more than about four of those at once, it can be late.
- It goes ahead of its batch's other work, but not of the work that waited for earlier timeouts. If it
  waits for another answer too, or is part of a long reply, it takes its turn with the rest.

An answer that rests on a stand-in or a skipped item, however indirectly, is
`{"ok":VALUE,"without":[CAUSE,…]}`. That has the original cause of each failure that its request passed
over, and the `without` of all that it used or ranged over. An `items` outcome has the `without` of the
outcome that gave it its list. Each cause comes once, in the order of the calls and then by `at`. If
there are over ten, the outcome has the first ten and `"more":true`. Workers never see any of this.

### Asking once

Give a call `"reuse":true` if its method needn't run again for the same arguments. Two requests are
**equal** if they're in one batch, both their calls have `reuse`, and a worker would be sent the same
method and the same filled arguments, byte for byte. They may be items of one call, or belong to
different calls. So `1` and `1.0` differ, and so do objects whose members are in different orders.

Workers are asked once for all of the requests that are equal, in one slot, and each of them takes the
answer. One that becomes ready after the answer has come takes it at once. If the worker gives an error
or a bad answer, or disconnects, each fails with that kind and message, and with its own `call` and
`at`. Nothing is tried again.

In other ways each is still a request of its own:
- It counts toward the batch's limits, with its arguments and its answer, as if it had been sent.
- It has its own `without`.
- It has its own `within`, and times out alone. The others go on waiting, and the answer is kept for
  any that come later.
- If they all time out before a worker takes them, or fail as `no_worker`, then nothing was sent. So
  the next equal one is passed along.

An answer is **late** if it comes when all of its equal requests so far have timed out. A batch keeps up to
16 MiB of late answers in all, counted as they come. One that doesn't fit is dropped. Its equal requests
that come later fail as `too_large`, and workers aren't asked again. This allowance is apart from the
batch's 16 MiB of answers, which is charged only when a request takes one.

## Workers

    worker: {"token":"…","serve":["town","totals"],"slots":16}
    relay:  {"ready":true}
    relay:  {"id":1,"method":"town","args":"Ashby"}
    relay:  {"id":2,"method":"totals","args":232}
    worker: {"id":2,"error":"still counting"}
    worker: {"id":1,"ok":{"code":17}}

A worker serves up to 256 methods, and several may serve the same one. `slots` is how many requests it
may have unanswered: 1 to 1,024, or 16 if left out. It answers each once, in any order. A line that has
no unanswered request's id gets `{"refused":"…"}` and ends the connection. Any other fault fails only
that request: as `too_large` if the line is over 1 MiB and 64 KiB, or as `bad_answer` if it isn't JSON.
An answer may have both `ok` and `error`, if the one that it doesn't use is null. If both are, it's the
answer null.

Among a method's workers that have a free slot, a request goes to the one with the fewest unanswered
requests, counting those of all its methods and those that have timed out. A worker is passed over while
the relay's writes to it are blocked.

A request that has timed out keeps its slot until it's answered, and that answer is dropped,
unless it's for equal requests. A worker is **stuck** while each of its slots is held by a request
whose batch has ended. After one whole `--timeout` of that without a break, it gets `{"refused":"…"}`
and is disconnected, at most a second late. Waiting requests then go to the method's other workers, or
fail as `no_worker` if it has none.

**To leave,** a worker writes its last answer, shuts its sending side, reads until the connection ends or
is reset, and only then closes it. Every answer that has reached the relay counts, however its worker
leaves. But if a worker just closes while requests are still coming, TCP drops whatever it hadn't finished
sending. The requests that it was sent and didn't answer fail as `worker_lost`.

## What's proved, and what's tested

The proofs are about a batch's own rules, and about the *hub*, which carries requests to workers and
answers back. The code that joins those two, or that reads and writes connections, is only tested. Nor do
the proofs rule out a panic, which would end only that connection.

**Reading a batch**
- Every path points into an earlier call. How its text is split into a call's name and steps is only
  tested.
- A call's arguments are cut at every placeholder, at any depth, and are otherwise the JSON that the
  caller wrote. Its `keep`, `reuse` and `each`, and each placeholder's `else` and `skip`, are as written
  too, and no stand-in has a member named `$from`. For a line that has half a surrogate pair or nests
  over 100 deep, which the JSON library's claims leave out, this is only tested. So is reading a call's
  name, method and `within`.

**Following a path**
- A path reaches just the item and the value that its steps name. It waits for, or is spoiled by,
  only the request that it ends at.
- A stand-in is used just where that request would have spoiled it, unless the failure is marked as the
  batch's end. Marking it is only tested.
- No answer that's stored has a member named `$from`, so none can bring a placeholder to a worker.

**Moving a request on**
- A request is *released*, to go to a worker, only when every placeholder has a value, and with each
  value in its place.
- A placeholder for a whole fan-out gets its answers in their list's order. Without `skip` it gets them
  all, and with `skip` just those that aren't bad.
- An item is released only once the item that it ranges over has succeeded.
- If a request is held back, the first of its paths that has no value, starting with `each`, decides
  whether it waits, is spoiled or fails.
- The cause that a spoiled request names failed by itself, and wasn't spoiled in turn.
- A request, a fan-out or an answer fails as `too_large` just when it's over a limit. One that fits goes
  ahead, and a well-formed answer is stored as it was given. Some checks come first, and are only tested:
  on memory, on the length of a worker's line, and on the size of an answer that `reuse` shares.
- Each item of a fan-out counts toward the batch's 16 MiB of arguments with the text of its call's paths,
  as well as with what's sent. So a fan-out with many long paths can be `too_large` though it sends little.
- Filling a request's placeholders never counts for more than the largest allowed request would.
- An outcome is recorded for the request that it's given for, and changes no other.
- A fan-out has one item for each item of its list. A placeholder for all of it has a value once they have
  all succeeded. Otherwise it waits for, or is spoiled by, the first one that hasn't. With `skip`, it has
  a value once they have all ended, and only the batch's end can spoil it.
- No request is released twice, and no outcome is replaced. So once a request has timed out, nothing
  that its worker does changes that.
- The code that applies these rules hands on each released request once, with its call's method and
  `reuse`. It's only tested that it leaves the arguments alone, fails nothing that the rules let through,
  moves each request on as soon as it can, and comes to an end.

**What's left out**
- A request's `without` has only failures that it passed over, or that were passed on by what it used or
  ranged over. It has all of those, or else enough for `more`. So it's empty just when there are none.
- A fan-out has the `without` of the outcome that gave it its list, and passes that on with its items'.
- That the causes come once each and in order, and that the ten are the first ten, is only tested.

**Asking once**
- A request without `reuse` is always passed along. One with it is passed along just if no equal one
  has been, not counting those that timed out unsent or failed as `no_worker`. That `no_worker` means that
  nothing was sent is only tested.
- An outcome is shared only among requests that have `reuse` and the same method and arguments. If it's
  shared, it goes to all of those that were waiting, and to later ones too unless it's `no_worker` or a
  late answer that was dropped. That every outcome but a timeout is shared is only tested.
- The answers that a batch keeps as late never come to more than its allowance. One is dropped just if it
  doesn't fit, and later equal requests then get `too_large`. Knowing which answers are late is only tested,
  and so are the checks on memory and size that come first.
- When some equal requests time out, workers are still asked if another has time left.
- These are about one batch's record of its equal requests. It's only tested that each batch has a
  record of its own and does as that says, and that each request counts toward the batch's limits.

**The reply** has exactly the kept calls, with their items in order, their `without`, and each cause's
call and position. The shorter one that's sent when there's no memory for it is only tested.

**The hub**
- The hub gives a worker's answer to the batch and the request that it was for, and to no other. It's
  taken once, and only from that worker. Nothing else gives a batch an answer, and a late one can't
  reach a later batch. It's only tested that every answer that reaches the relay gets to the hub, even if
  its worker then leaves.
- A worker is assigned only what a batch submitted, with its method and arguments. A request that was
  submitted once is assigned once at most.
- A request goes only to a worker that has a free slot and isn't marked as blocked, and no other such
  worker on its method's list has fewer unanswered requests. It's only tested that this worker serves
  the method, that the list is right, and that a blocked write is noticed.
- A worker is removed as stuck only if all its slots are held by requests whose batches have ended,
  and that fails no request as `worker_lost`. That a stuck worker is removed, and when, is only tested.
- Withdrawing a batch's timed-out requests frees no worker's slot, and touches no other batch. One that the hub
  reports as unsent was still queued, and no longer is. It's only tested that all of the unwanted ones
  leave the queue, and that the batch's others stay.
- These take on trust that `shared_state` commits a change without altering it. They rule out wrong
  deliveries, and a hub that passed nothing along would meet them. So it's only tested that no request
  is lost or left waiting, that turns are fair, and that a lost worker's failures go to the right
  requests and say nothing of other callers.

Timeouts, shutdowns, sign-in, decoding a worker's line, the sizes of the limits and the checks on memory
are only tested too. Those checks go by estimates, so if one were far too low, the runtime would reset
that connection with no reply.

- src/model.tests compares 2,000 random batches with a separate model as their answers arrive. They
  have up to 8 stars, nested placeholders, every kind of failure, timeouts and small quotas. Another
  2,000 have stand-ins, skipping and late outcomes.
- src/cover.tests tries examples of `else`, `skip` and `without`, with their answers in many orders.
- src/traffic.tests drives the hub with random callers and workers, through real commits. It also
  checks that changing one caller's data changes nothing that the others are told.
- src/main.tests runs the server on a simulated network, with lost, late, blocked and stuck workers, racing
  callers and random pools of workers. It compares 300 random batches that have `reuse` with the model,
  and plays 200 more against time limits and lost workers.
- test/largest.py runs the built server at its largest sizes. test/overload.py and test/little_memory.py
  run it out of memory, at 512M and 48M, and test/stuck.py gives it workers that stop answering or
  reading.
- test/leaving.py has workers answer and then leave, in 150 random ways.
- test/busy.py has time limits run out beside heavy callers, in busy batches, and while the relay is stopped.
- test/replies.py has large replies wait for memory, and test/slow_link.py reads replies slowly while memory
  is half used. slow/patience.py sits out the longest waits for each, and is run by hand.
- test/late_answers.py fills the allowance for late answers, with random sizes in random orders.
- Each of those scripts fails if the runtime ends any connection.

## The code

| In src/ | |
|-|-|
| plan, template, pointer | Read a batch, its placeholders and their paths |
| request, board, failure | What a path finds, and the rules for a request's next state |
| without | The list of failures that an answer was made without |
| batch, reply | Choose which request moves next, and write the reply |
| reuse | Groups a batch's equal requests, so that workers are asked once |
| hub, fair_queue | The shared state, which carries requests and outcomes between connections |
| main, caller, worker, wire, limits | The listeners, their connections and the sizes that they allow |
| running | Runs a batch against the hub, and orders its timeouts, its answers and its other work |
| deadlines | When a batch and its requests run out of time |
| turns | How a busy batch lets others run |
| answer, id_finder | Read a worker's line, and find its id even if the rest is unusable |
| memory, afford | Whether the process has room for more, and what a batch does when it hasn't |
| meaning, outline, hub_terms | The terms of the claims on paths, on arguments and on the hub |
