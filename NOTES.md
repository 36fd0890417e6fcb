# Notes

## Open questions
- **May requests that are too large fail others in their batch?** Each is charged up to 1 MiB, to
  limit the work that a batch can cause. So after 16 of them, requests that don't depend on them fail
  as `too_large` too. The alternative is to charge nothing, and let a batch cause 10 GB of copying.
- **Should each caller have a share of the relay?** None has. There's one connection for each 4 MiB
  of the memory limit, and idle ones count, so 32 fill a relay of 128M. A few large batches can hold
  all the memory, and others then get `overloaded`. A share needs sign-in, or a limit by address.
- **Should work be spread over a method's workers?** The first to ask fills all of its slots, so one
  may get all 12 items of a fan-out while three others are idle. A worker that does one thing at a
  time has to say `"slots":1`. Otherwise it can also be disconnected for not reading, as below.
- **Should a request that's never answered give its slot back?** It doesn't, so a worker that drops
  as many requests as it has slots gets no more until it reconnects. The alternative is to disconnect
  that worker. A worker also has no way to say that it's leaving and wants no more.
- **Is `{"ok":1,"error":null}` an answer?** It fails as `bad_answer`, though some JSON libraries
  write it that way.
- **What if an answer looks like a placeholder?** Passed on, it would show a worker something that
  it can't tell from an unfilled one. So the member name `$from` is reserved, and an answer that has
  it fails as `bad_answer`.
- **Which cause is "the original" when a request depends on two failures?** The one behind its first
  bad placeholder, in written order, and within a list the first bad item. So the reply doesn't
  depend on which worker was quicker.
- **Should a request be tried again if its worker disconnects?** It isn't, since the relay can't know
  that it's safe to repeat. It fails as `worker_lost`.
- **Who may connect?** Any caller may call any method. A worker needs a token, since it sees callers'
  requests and decides their answers.

## Rules that must always hold
1. No worker ever sees an unfilled placeholder.
2. A failure spoils exactly the requests that depend on it.
3. Each spoiled request names the original cause.
4. Answers from a list come back in that list's order.
5. Only the answers that I asked to keep travel back, and only to me.
6. Each request is passed along as soon as it's ready, and never twice.
7. My batch gets its reply in one round trip, even if a worker hangs or disconnects.
8. No item is sent before the item that it ranges over has succeeded.

## Other rules
- Every call runs, and the reply waits for it, even if nothing that's kept depends on it. The failure
  of such a call isn't reported.
- A fan-out over an empty list has no items and succeeds, whatever its other placeholders point to.
- Batches take turns at each method, and so do a worker's methods.
- A request that has timed out keeps its worker's slot until that worker answers or disconnects. The
  late answer is dropped.
- A worker that leaves the relay's writes blocked for 30 seconds is disconnected. An idle one stays.
- A caller that's silent for a minute between batches is disconnected.
- If a caller's connection is reset, its requests that no worker has taken are dropped. After a plain
  close the batch runs on, since the caller may still be reading.
- At a shutdown, a running batch gets one to two more seconds, and then replies with what it has.
  Its workers stay until then. A batch that hasn't started is refused.
- Once a batch has used up its bytes for arguments, each later request fails as `too_large`. Near a
  batch's limits, which requests fail can depend on the order of the answers.
- A failure's message is cut to 500 bytes.
- Numbers are passed on exactly as written. Half a surrogate pair in an answer, or in a member's
  name, becomes U+FFFD.
- Batches may use 60% of the memory limit, which `STET_MEMORY` sets. Beyond that, a new batch is
  refused, and a request or an answer fails as `overloaded`. An answer needs room for 64 times its
  size. A batch of 16 MiB of one-digit numbers takes about 450 MB, so it needs a limit of 1G.
- A large reply waits up to 30 seconds for memory. After that, each kept call fails as `overloaded`.
