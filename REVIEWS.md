# Reviews

## 2027-01-08, at a8250f4

I ran the built relay over real sockets, and found one bug.

### Bug: a worker that answers and then leaves has its answers thrown away

**Input.** A worker signs in with `"serve":["m"],"slots":1024`. Another serves `range`, which answers
`[0,1,…]` of the length that it's given.

1. The first worker answers a batch of 20 requests, each with a string of 250,000 letters, so that its
   connection has carried some traffic.
2. A caller sends these calls:

       {"name":"l","method":"range","args":3000},
       {"name":"x","method":"m","each":"l/*","args":{"$from":"l/*"},"keep":true}

3. The worker reads its 1,024 requests, and answers them all in one write, each with a string of 500
   letters. It waits until the relay's side has acknowledged every byte (`TIOCOUTQ` is 0), and closes its
   connection, which is how NOTES.md says that a worker leaves.

**Right answer.** Items 0 to 1023 are `ok`. The worker answered each of them in time, and the answers had
reached the relay's socket before it left.

**What it did.** In 20 runs of 20, between 20 and 554 of those items failed, as in:

    {"failed":{"call":"x","at":[753],"kind":"worker_lost","message":"the worker disconnected before it answered"}}

So restarting a busy worker loses finished work, and the caller may repeat what was done.

- Without step 1, it happened in 6 runs of 20.
- With the default 16 slots, 100 items and answers of 200,000 letters, it happened in 8 runs of 20, and
  lost up to 7 of the 16.
- Nothing was lost in 20 runs with just 1,024 items, so that no more were queued. Nor was anything lost
  when the worker shut only its sending side, and read to the end before it closed.
- It isn't TCP that drops them. A plain socket here still read all of the bytes that it had acknowledged,
  after its peer had closed and its own write had failed.

### For the owner to decide

- **Should a fan-out be charged for the text of its paths?** Each item is, on top of its filled arguments,
  and neither README.md's limits nor NOTES.md says so. A call with 9,000 items and 50 placeholders like
  `candidates_registered_for_the_election/7` failed whole as `too_large`, "the batch is over 16777216
  bytes". With that earlier call renamed to `c`, every item succeeded, and their arguments came to 1.3 MB.
- **Should a worker be able to say that it's leaving?** If it closes while some of its answers are still
  unsent, TCP drops them, which mending the bug above won't change. With 16 answers of 50,000 letters and
  more requests queued, up to 14 were lost. Shutting only its sending side first lost none, but README.md
  doesn't tell workers to.
- **Should late answers that are kept for `reuse` be capped?** NOTES.md asks this, and it can hurt other
  callers. At a limit of 1G, one batch had 1,000 different requests time out, and held about 500 MB of
  their late answers. Meanwhile another caller's batch, of 15 echoes of 900 KB, had 9 fail as `overloaded`.
  At 4G all 15 succeeded.
- **Should callers have a share of the relay?** As README.md says, they have none. At 128M, 32 idle
  connections were enough to get the next caller refused.
- **Should a request that's too large fail others?** As README.md says, it does. After 17 such requests, an
  unrelated one of 1 MB failed as `too_large`.

### Tried, and found right

- 20,000 random batches against a model that I wrote from README.md, with nested fan-outs, `else`, `skip`
  and `reuse`. Eight callers ran at once, and three workers answered out of order. The replies matched,
  apart from messages, which I didn't compare. So did the count of each request that workers were sent.
- About 80 odd batches and workers' lines: escaped and repeated names, half surrogate pairs, odd indexes,
  text that looks like HTTP, and the edges of the limits on depth and size.
- Large batches: 10,000 time limits, 9,990 equal or different requests with `reuse`, and 1.2 million
  lookups in an object of 80,000 members. None took 2 seconds of CPU.
- Workers that hang, stop reading, read slowly or answer after 70 seconds. Callers that are idle, or that
  send several batches and close their sending side. A shutdown during a batch with `reuse`.
- Eight callers at once with large `reuse` batches, at 48M, 128M and 512M. Each got a reply or a refusal.
- README.md's demo.

## 2027-01-08, at b26733d

I ran the built relay over real sockets, and looked mostly at what callers do to each other, at slow
links, and at large pools of workers. I found three more bugs. The code hasn't changed since the review
above, so its bug is still open.

Below, `range` answers `[0,1,…]` of the length that it's given, `text` answers a string of that many
letters, and `echo` answers its arguments.

### Bug 1: `within` runs seconds late while other callers have heavy batches

**Input.** The relay has its default settings. Four callers each send this at once, where HOLES is a list
of 70,000 `{"$from":"a"}`. It's the batch in test/run.py's `test_most_placeholders`.

    {"name":"a","method":"echo","args":1},
    {"name":"list","method":"range","args":70},
    {"name":"b","method":"size","each":"list/*","args":HOLES,"keep":true}

Half a second later, a fifth caller sends this. Its methods have workers of their own. `r` and `e` are
like `range` and `echo`, with 64 slots, and `slow` doesn't answer.

    {"name":"l","method":"r","args":9000},
    {"name":"e","method":"e","each":"l/*","args":1},
    {"name":"s","method":"slow","args":1,"within":100,"keep":true},
    {"name":"n","method":"next","args":{"$from":"s","else":0}}

**Right answer.** `s` fails as `timeout`, and `next` is sent 0, within 300 ms of when `slow` was sent its
request. README.md says "at most 200 ms late", and makes no exception for a busy relay.

**What it did.** `next` was sent its request 1.8 to 2.8 seconds late, in 10 runs of 10.

- The outcome can be wrong too. With eight heavy callers, and `slow` answering after a whole second, `s`
  was `ok` in 3 runs of 10, though its limit was 100 ms.
- Without the four callers, or with 0 for 9000, it was at most 15 ms late. In a similar run, a small batch
  was at most 44 ms late while a larger one was 2.3 seconds late, so the relay as a whole hadn't stalled.
- It was up to 390 ms late beside eight callers that each had 9,000 items of 500 placeholders.
- Beside 16 heavy callers, even a batch of one call was now and then late, once by 6.9 seconds.

### Bug 2: a caller that closes its sending side loses a finished reply as `overloaded`

**Input.** `STET_MEMORY` is 256M, and the worker has 64 slots. Four callers each send this at once, shut
their sending side, as `nc -N` does, and read the reply.

    {"name":"l","method":"range","args":1600},
    {"name":"t","method":"text","each":"l/*","args":10000,"keep":true}

**Right answer.** Each gets its 1,600 answers. NOTES.md says that such a caller's batch runs on, and that
a large reply waits up to 30 seconds for memory before it fails. When the callers left their sending side
open, all four had their whole replies within 0.8 seconds, in 10 runs of 10.

**What it did.** In 10 runs of 10, two or three of the four got just this, within 0.7 seconds:

    {"answers":{"t":{"failed":{"call":"t","at":[],"kind":"overloaded","message":"the relay is short of memory"}}}}

So the answers are thrown away, and the caller can't tell that its calls ran. At 1G with 20 callers, 7 to
13 lost their replies, and none did with their sending side open.

### Bug 3: a reset caller's requests are still sent, if it had sent over 64 KB more

**Input.** `m` has one worker with one slot, which takes 50 ms for each request. A caller sends this
batch, and then a second one whose arguments are a string of 70,000 letters. After 0.3 seconds, it resets
its connection.

    {"name":"l","method":"range","args":60},
    {"name":"x","method":"m","each":"l/*","args":1,"keep":true}

**Right answer.** `m` is sent only the 6 requests that it had taken by then. NOTES.md says that a reset
caller's other requests are dropped, and with 60,000 letters they were.

**What it did.** `m` was sent all 60, in 5 runs of 5. It was also sent all 60 when the caller sent no second
batch, but shut its sending side before the reset.

### For the owner to decide

- **Should a slow link be cut off when memory is about half used?** At 256M, eight batches each held 16 MB
  of answers while they waited for a worker. A caller that was steadily reading a 1 MB reply at 30 KB a
  second was reset after 196 KB. With the relay idle, a 6 MB reply at that pace wasn't cut off. This is the
  server library's rule, which then allows as little as 2 seconds without progress that it can see. But slow
  phones are the callers in SPEC.md, and neither README.md nor NOTES.md mentions it.
- **How large a pool of workers has to be fast?** The relay's own time grows with both the workers and the
  methods that have requests waiting. These are its seconds of CPU for one batch of about 9,000 tiny
  requests, where every worker serves every method and has 16 slots:

  | Workers | Methods | All to one method | Spread over all methods |
  |-|-|-|-|
  | 10 | 50 | | 0.4 |
  | 200 | 50 | 0.4 | 3.3 |
  | 500 | 100 | 0.7 | 12 |
  | 1,000 | 256 | | 54 |

  With 4 slots and the default `--timeout`, the last had 6,257 requests time out, though workers answered
  at once.
- **Should a reply that can never fit wait for memory?** At 256M, a lone batch with a 56 MB reply waited the
  whole 30 seconds, as NOTES.md allows, and then failed as `overloaded`.

### Tried, and found right

- Shutdowns by SIGTERM and SIGINT in a chain whose next worker was idle, and by SIGTERM with 2,000 running
  batches or 200 wide ones. Every caller got a reply.
- Callers that read 16 MB replies at 8 to 100 KB a second, up to 40 at once. A good batch that's followed by
  junk and read late.
- Workers that work through a full socket steadily. They stayed, except at 2 KB a second, where NOTES.md's
  30 seconds for a blocked write ended the connection.
- 24,000 workers that each signed in with a new method and left during a batch, with a third of the callers
  resetting. Memory stayed at 3 MB.
- Answers, arguments and paths in the shapes that cost most to parse, at 48M, 128M and 256M. The only
  connections that were ended were those of callers that paused in reading, as above.
- Up to 12,000 strangers with unfinished lines at the workers' port. Once, at 128M, a small batch failed as
  `overloaded` a second after 5,000 had come. In the other runs, batches went through.
- Extreme values of `--timeout`, and 14 more odd answers and errors from a worker.

## Since those reviews

The first review's bug and the second's bugs 1 and 2 have been fixed. Late answers are now capped, and slow
links are no longer cut off. The owner chose to keep the rest as it is, including bug 3.
