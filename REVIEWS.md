# Reviews

## 2027-01-08, at a8250f4

I ran the built relay over real sockets, and found one bug.

### Bug: a worker that answers and then leaves has its answers thrown away

**Input.** A worker signs in with `"serve":["m"],"slots":1024`. Another serves `range`, which answers
`[0,1,…]` of the length that it's given.

1. The first worker answers a batch of 20 requests, each with a string of 250,000 letters, so that its
   connection has carried some traffic.
2. A caller sends these calls:

       {"name":"l","method":"range","args":3000},
       {"name":"x","method":"m","each":"l/*","args":{"$from":"l/*"},"keep":true}

3. The worker reads its 1,024 requests, and answers them all in one write, each with a string of 500
   letters. It waits until the relay's side has acknowledged every byte (`TIOCOUTQ` is 0), and closes its
   connection, which is how NOTES.md says that a worker leaves.

**Right answer.** Items 0 to 1023 are `ok`. The worker answered each of them in time, and the answers had
reached the relay's socket before it left.

**What it did.** In 20 runs of 20, between 20 and 554 of those items failed, as in:

    {"failed":{"call":"x","at":[753],"kind":"worker_lost","message":"the worker disconnected before it answered"}}

So restarting a busy worker loses finished work, and the caller may repeat what was done.

- Without step 1, it happened in 6 runs of 20.
- With the default 16 slots, 100 items and answers of 200,000 letters, it happened in 8 runs of 20, and
  lost up to 7 of the 16.
- Nothing was lost in 20 runs with just 1,024 items, so that no more were queued. Nor was anything lost
  when the worker shut only its sending side, and read to the end before it closed.
- It isn't TCP that drops them. A plain socket here still read all of the bytes that it had acknowledged,
  after its peer had closed and its own write had failed.

### For the owner to decide

- **Should a fan-out be charged for the text of its paths?** Each item is, on top of its filled arguments,
  and neither README.md's limits nor NOTES.md says so. A call with 9,000 items and 50 placeholders like
  `candidates_registered_for_the_election/7` failed whole as `too_large`, "the batch is over 16777216
  bytes". With that earlier call renamed to `c`, every item succeeded, and their arguments came to 1.3 MB.
- **Should a worker be able to say that it's leaving?** If it closes while some of its answers are still
  unsent, TCP drops them, which mending the bug above won't change. With 16 answers of 50,000 letters and
  more requests queued, up to 14 were lost. Shutting only its sending side first lost none, but README.md
  doesn't tell workers to.
- **Should late answers that are kept for `reuse` be capped?** NOTES.md asks this, and it can hurt other
  callers. At a limit of 1G, one batch had 1,000 different requests time out, and held about 500 MB of
  their late answers. Meanwhile another caller's batch, of 15 echoes of 900 KB, had 9 fail as `overloaded`.
  At 4G all 15 succeeded.
- **Should callers have a share of the relay?** As README.md says, they have none. At 128M, 32 idle
  connections were enough to get the next caller refused.
- **Should a request that's too large fail others?** As README.md says, it does. After 17 such requests, an
  unrelated one of 1 MB failed as `too_large`.

### Tried, and found right

- 20,000 random batches against a model that I wrote from README.md, with nested fan-outs, `else`, `skip`
  and `reuse`. Eight callers ran at once, and three workers answered out of order. The replies matched,
  apart from messages, which I didn't compare. So did the count of each request that workers were sent.
- About 80 odd batches and workers' lines: escaped and repeated names, half surrogate pairs, odd indexes,
  text that looks like HTTP, and the edges of the limits on depth and size.
- Large batches: 10,000 time limits, 9,990 equal or different requests with `reuse`, and 1.2 million
  lookups in an object of 80,000 members. None took 2 seconds of CPU.
- Workers that hang, stop reading, read slowly or answer after 70 seconds. Callers that are idle, or that
  send several batches and close their sending side. A shutdown during a batch with `reuse`.
- Eight callers at once with large `reuse` batches, at 48M, 128M and 512M. Each got a reply or a refusal.
- README.md's demo.
