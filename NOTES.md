# Notes

## Open questions
- **What if an answer looks like a placeholder?** Passed on, it would show a worker something that
  it can't tell from an unfilled one. So the member name `$from` is reserved, and an answer that has
  it fails as `bad_answer`.
- **Which cause is "the original" when a request depends on two failures?** The one behind its first
  bad placeholder, in written order, and within a list the first bad item. So the reply doesn't
  depend on which worker was quicker.
- **Should a request be tried again if its worker disconnects?** It isn't, since the relay can't know
  that it's safe to repeat. It fails as `worker_lost`.
- **Who may connect?** Any caller may call any method. A worker needs a token, since it sees callers'
  requests and decides their answers.

## Rules that must always hold
1. No worker ever sees an unfilled placeholder.
2. A failure spoils exactly the requests that depend on it.
3. Each spoiled request names the original cause.
4. Answers from a list come back in that list's order.
5. Only the answers that I asked to keep travel back, and only to me.
6. Each request is passed along as soon as it's ready, and never twice.
7. My batch gets its reply in one round trip, even if a worker hangs or disconnects.
