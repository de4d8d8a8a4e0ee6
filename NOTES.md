# Notes

## Open questions
SPEC.md is silent on these. Each has the answer that the program goes by.
- **Which follow-up does a canceled batch queue?** Its failure one, even if what it lost fits its
  allowance. Going by the allowance alone would announce a canceled export as a success.
- **How do failures in a nested batch count?** They count toward the allowance of every batch above
  it too, even if the nested batch tolerated them. So does each canceled job, and each canceled
  nested batch.
- **Does a batch wait for its nested batches' follow-ups to be handled?** No. A follow-up is a
  message about a batch, and isn't a member of any.
- **Should a job lose a try when the server is at fault?** It does. Leases run on while the server is
  down, its disk is full, or it has no room for an ACK's children, and a TAKE whose reply is lost
  counts too. So a job on its last try can fail although it was done, or was never seen. The
  alternative is to count only FAILs, which retries forever a job that kills its workers.
- **Should a batch that's left open time out?** No. It waits forever, and so do those above it,
  until it's sealed or canceled. The alternative is a deadline in OPEN.
- **May one request hold up every other writer?** Yes. The largest GROUP takes a few seconds at the
  greatest depth, and one whose SEALs each finish 64 batches can take a minute, while leases run on.
  The alternative is a lower limit on depth, or on the batches that one request may finish.
- **Who may connect?** Anyone who can reach the address, and they may do everything.

## Rules that must always hold
1. A batch never finishes while it's open, or while any job or batch beneath it is unsettled.
2. A batch that's closed, with everything beneath it settled, is never left unfinished.
3. A batch queues exactly one follow-up, when it finishes. It's the success one exactly when the
   batch wasn't canceled and its failures are within its allowance.
4. However often a job is delivered, its children are added at most once, and all together.
5. Once a batch is canceled, no job beneath it is handed out, and nothing is added beneath it.
   No other batch is canceled with it.
6. Whatever the server has answered with OK survives a crash, and progress counts each job once.
7. A job or a follow-up leaves only by being settled, and its id is never used again.

## Other rules
- A batch doesn't finish early when it goes over its allowance. Its other jobs still run.
- Sealing or canceling a batch again does nothing. SEAL is refused for a canceled batch, and CANCEL
  for one that has succeeded or failed.
- A job that ends after its batch was canceled counts as canceled, even if its worker sends ACK.
- A large cancellation takes effect at once, but its jobs are dropped in the background, and STATUS
  counts them as waiting until then.
- A nested batch's follow-up is queued before its parent's. Canceling or forgetting a batch leaves
  the follow-ups that are already queued.
- A follow-up never runs out of tries. Its ACK may have steps, as to start the next batch.
- A lease belongs to no connection, so a worker may reconnect and then acknowledge. Leases go by the
  machine's clock.
- An ACK that's late is still accepted until the server has noticed that the lease ran out.
- Waiting workers are served in the order they asked. A shutdown answers them with NONE. One that
  closes its sending side is disconnected, and its later requests aren't run.
- A forgotten batch's name can be used again, and its jobs still count in its parent. A FORGET that
  fails or is cut off may have removed some of the nested batches, so send it again.
- When memory is full, requests that add work are refused, and those that drain it still run.
  That refuses an ACK with children too. A large request may lose its connection with no reply.
- A connection that's silent for an hour is closed.
