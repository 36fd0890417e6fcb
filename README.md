# Calls That Use Future Answers

A relay that runs a whole chain of dependent lookups in one round trip. A caller sends a batch of
calls, with placeholders that point into earlier calls' answers. The relay fills them in as workers
reply, fans out over lists, and sends back only the answers that the caller asked to keep.

## Try it

In bash, build the relay and a demo worker, and start both:

    stet build -o tmp/relay
    stet build demo/election.stet -o tmp/election
    export WORKER_TOKEN=$(head -c 18 /dev/urandom | base64)
    WORKER_TOKENS=demo:$WORKER_TOKEN tmp/relay --callers 127.0.0.1:7000 --workers 127.0.0.1:7001 &
    sleep 1; tmp/election --relay 127.0.0.1:7001 &

[demo/page.json](demo/page.json) asks for a town's code, its districts, their totals and the winner:

    {"calls": [
      {"name": "town", "method": "town", "args": "Ashby"},
      {"name": "districts", "method": "districts", "args": {"$from": "town/code"}},
      {"name": "totals", "method": "totals", "each": "districts/*",
       "args": {"$from": "districts/*/id"}, "keep": true},
      {"name": "winner", "method": "winner", "args": {"$from": "totals"}, "keep": true}
    ]}

Send it as one line, and then again for Brill, where one district is still counting:

    ask() { { tr -d '\n' >&3; echo >&3; head -n 1 <&3; } 3<>/dev/tcp/127.0.0.1/7000; }
    ask < demo/page.json
    sed s/Ashby/Brill/ demo/page.json | ask

The worker prints each request that it's sent. The replies, with line breaks added, are:

    {"answers":{
      "totals":{"items":[{"ok":{"Lund":410,"Okafor":385}},{"ok":{"Lund":198,"Okafor":264}}]},
      "winner":{"ok":"Okafor"}}}

    {"answers":{
      "totals":{"items":[{"ok":{"Lund":77,"Okafor":52}},
        {"failed":{"call":"totals","at":[1],"kind":"worker_error","message":"still counting"}}]},
      "winner":{"spoiled":{"call":"totals","at":[1],"kind":"worker_error","message":"still counting"}}}}

`--timeout 30s` sets how long a batch may take. `WORKER_TOKENS` holds `name:token` pairs, separated
by commas. Callers don't sign in, and there's no TLS, so keep the workers' port on a private network.

## Callers

Every message is one line of JSON, over TCP. A batch gets one line back once all of its calls have
ended, and a connection's batches run one after another. A malformed batch, or one that there's
no memory for, gets `{"refused":"where and why"}`. None of it runs, and the connection is closed.

| A call's field | |
|-|-|
| `name` | Unique in the batch: 1 to 64 ASCII letters, digits, `_`, `-` or `.` |
| `method` | What a worker is to do, spelled like a name |
| `args` | Any JSON, or null if left out. `{"$from":"PATH"}` can stand for any value in it |
| `each` | Optional: a path that ends in `/*`. The call is made once for each item |
| `keep` | `true` to get the outcome back |

A **path** is an earlier call's name, and then member names and list indexes, as in `totals/0/Lund`.
In a member's name, write `~0` for `~`, `~1` for `/` and `~2` for `*`.

In a placeholder, `*` is the current item's index. An `each` with several stars, such as
`districts/*/stations/*`, fans out over lists within lists. A placeholder's first star is then the
outer index, and its second the inner one.

The answer of a call with `each` is the list of its items' answers. `totals` depends on all of them,
but `totals/2` and `totals/*` on just one. So in a chain of fan-outs, each item goes ahead or fails
by itself.

An **outcome** is `{"ok":VALUE}`, `{"items":[OUTCOME,…]}`, `{"failed":CAUSE}`, or `{"spoiled":CAUSE}`
if the request was never sent because something that it depends on failed. A cause has the `call`
that failed first, the item's indexes in `at`, a `message`, and a `kind`:

| Kind | |
|-|-|
| `worker_error` | The worker answered with an error |
| `no_worker` | No connected worker serves the method |
| `worker_lost` | The worker disconnected, and may or may not have done the work |
| `timeout` | The batch's time ran out. A worker may still do the work |
| `bad_answer` | The answer is malformed, is nested too deeply, repeats a member or has one named `$from` |
| `missing`, `not_a_list` | One of this call's paths doesn't fit the answer that it points into |
| `too_large` | The request, its answer or the batch is over a limit |
| `overloaded` | The relay had no memory for the request, its answer or the reply |

A batch's line, a request's filled arguments and an answer may each be 1 MiB. A batch may have 10,000
calls and items, 16 MiB of arguments and 16 MiB of answers. A path may have 8 stars, and a batch or an
answer may nest 100 deep.

## Workers

    worker: {"token":"…","serve":["town","totals"],"slots":16}
    relay:  {"ready":true}
    relay:  {"id":1,"method":"town","args":"Ashby"}
    relay:  {"id":2,"method":"totals","args":232}
    worker: {"id":2,"error":"still counting"}
    worker: {"id":1,"ok":{"code":17}}

A worker serves up to 256 methods, and several may serve the same one. `slots` is how many requests it
may have unanswered: 1 to 1,024, or 16 if left out. It answers each once, in any order. A line that
isn't JSON, is over 16 MiB or has no unanswered request's id gets `{"refused":"…"}` and ends the
connection.

## What's proved, and what's tested

These are proved of the code that decides what happens to a request, unless it panics, which would
end only that caller's connection.

- A request is released only when every one of its placeholders has a value, and with each value in
  its placeholder's place.
- A request is spoiled only by a failure that it points to, and always is if that's behind its first
  placeholder without a value. If all have values, only a size limit keeps it from being released.
- The cause that a spoiled request names failed by itself, and wasn't spoiled in turn.
- A fan-out has one item for each item of its list, held in that order, and an answer changes only
  its own request. The fan-out counts as complete only once every item is.
- No request is released twice, and no outcome is replaced.
- The calls that are picked for the reply are exactly those with `keep`.

Every answer is checked for `$from` as it arrives, so none can bring a placeholder to a worker.

The rest is only tested. That includes finding placeholders, following a path to its value or its
failure, releasing each request promptly, writing lists and replies as JSON, carrying requests and
answers to the right connections, timeouts, limits and sign-in.

- src/model.tests compares 2,000 random batches with a separate model as their answers arrive. They
  have up to 8 stars, nested placeholders, every kind of failure, timeouts and small quotas.
- src/main.tests runs the server on a simulated network, with lost workers and racing callers.
- test/run.py runs the built server at its largest sizes, and test/overload.py runs it out of memory.

## The code

| In src/ | |
|-|-|
| plan, template, pointer | Read a batch, its placeholders and their paths |
| request, board, failure | What a path finds, and the rules for a request's next state |
| batch, reply | Choose which request moves next, and write the reply |
| hub, fair_queue | The shared state, which carries requests and outcomes between connections |
| main, caller, worker, wire, limits | The listeners, their connections and the sizes that they allow |
| memory | Whether the process has room for more |
