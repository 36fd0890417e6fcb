# Notes

## Rules that must always hold
1. No worker ever sees an unfilled placeholder.
2. A failure spoils exactly the requests that depend on it with no `else` or `skip` to cover it. A
   cover belongs to one placeholder, so another that has none still spoils its request. Nothing covers
   the item that's ranged over, or a timeout that the batch's end causes.
3. Each spoiled request names the original cause.
4. Answers from a list come back in that list's order.
5. Only the answers that I asked to keep travel back, and only to me.
6. Each request is passed along as soon as it's ready, unless an equal one has been. Workers are never
   sent a request twice, or more than one of those that are equal. Requests are *equal* if they're in one
   batch, both their calls have `reuse`, and they have the same method and filled arguments, byte for byte.
7. My batch gets its reply in one round trip, even if a worker hangs or disconnects.
8. No item is sent before the item that it ranges over has succeeded.
9. A ready request never waits while a worker that's reading has a free slot for it, except for the
   answer to an equal one.
10. Disconnecting a stuck worker never fails a request as `worker_lost`.
11. An answer that rests on a stand-in or a skipped item, however indirectly, always says so, and no
    other answer does.
12. Once a request has timed out, nothing that its worker does changes its outcome. However busy the relay
    is, an answer that comes over 200 ms after a request's `within` ran out is never its outcome.
13. Nothing is sent after its batch has ended.
14. An answer is never reused by another batch, for other arguments, or by or from a call that doesn't
    have `reuse`.
15. An answer that has reached the relay is never lost because its worker then left.
16. A caller that keeps reading, at 30 KB a second or more, gets its whole reply, whether or not it has
    shut its sending side. There are two limits to that: a shutdown may cut off a slow reader, and a
    reply that finds no memory in time says only `overloaded`.

## Other rules
- If a request depends on two failures that aren't covered, the item that it ranges over gives the
  cause, or else the first such placeholder in written order, and within a list the first such item. So
  the reply doesn't depend on which worker was quicker.
- A stand-in adds one cause to `without`: the one that would have spoiled its request. For a whole
  fan-out that's the first bad item's, and later items aren't waited for. What it replaces wasn't used,
  so that passes on no `without`, and nor does a skipped item.
- A stand-in counts toward the limits on arguments only where it's used.
- `within` may be written as `300.0` or `3e2`. For a request that waits for an equal one, it counts from
  when that wait begins.
- An answer comes when the relay has read it. So one that's sent just in time to a busy relay may time out.
- If a request's `within` runs out just as its batch ends, it's the batch's end that times it out.
- Equal requests that no worker has taken keep the first one's place in the queue, until they have all
  timed out.
- Equal requests take an answer in the order in which they became ready, so the last are the ones that
  go over the batch's limit. Each is charged for a bad answer too, so those fail as `too_large`.
- If there's no memory for an answer when it comes, its equal requests all fail as `overloaded`, even
  later ones. Otherwise each needs room for a copy of its own.
- A late answer uses the allowance only if it's kept, and taking it gives nothing back. It isn't kept if
  there's no memory for it, or if it's already too large for any request of its batch to take.
- A call that isn't kept runs even if no kept call depends on it, and its failure then isn't reported.
- A fan-out over an empty list has no items and succeeds, whatever its other placeholders point to.
- A request is a worker's once the write that holds it has begun, and stays so if that write blocks. A
  write has up to 64 KiB of arguments, and one request more.
- Batches take turns at each method, and so do a worker's methods.
- A stuck worker that has stopped reading, so that there's no room to write its refusal, has its
  connection reset without one.
- A worker that leaves the relay's writes blocked for 30 seconds is disconnected. An idle one stays.
- A caller that's silent for a minute between batches is disconnected.
- If a caller's connection is reset, its requests that no worker has taken are dropped. But if it had shut
  its sending side, or had sent over 64 KB beyond its batch, the reset isn't noticed and the batch runs
  on. So it does after a plain close, since the caller may still be reading.
- At a shutdown, a running batch gets one to two more seconds, and then replies with what it has.
  Its workers stay until then. A reply has until about three seconds after the signal to be written.
- Once a batch has used up its bytes for arguments, each later request fails as `too_large`. Near a
  batch's limits, which requests fail can depend on the order of the answers.
- A failure's message is cut to 500 bytes, or fewer if that would cut a letter in half.
- Numbers are passed on exactly as written. Half a surrogate pair in an answer, or in a member's
  name, becomes U+FFFD.
- Batches may use 60% of the memory limit, which `STET_MEMORY` sets. Beyond that, a new batch is
  refused, and a request or an answer fails as `overloaded`. An answer needs room for 64 times its
  size. A batch of 16 MiB of one-digit numbers takes about 450 MB, so it needs a limit of 1G.
- A large reply needs room for four times its size, within 75% of the memory limit. It waits 30 seconds
  for that, even if it can never fit, and for a second after any other reply stops waiting, up to a minute
  in all.
