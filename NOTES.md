# Notes

## Open questions
None.

## Rules that must always hold
1. A batch never finishes while it's open, or while any job or batch beneath it is unsettled.
2. A batch that's closed, with everything beneath it settled, is never left unfinished.
3. A batch queues exactly one follow-up, when it finishes. It's the success one exactly when the
   batch wasn't canceled and its failures are within its allowance.
4. However often a job is delivered, its children are added at most once, and all together.
5. Once a batch is canceled, no job beneath it is handed out, and nothing is added beneath it.
   No other batch is canceled with it.
6. Whatever the server has answered with OK survives a crash, and progress counts each job once.
7. A job or a follow-up leaves only by being settled, and its id is never used again.
8. A finished batch's stage and counts never change.
9. A failed job is copied at most once, however RERUNs are repeated, raced, cut off by a crash, or
   given sources that overlap. Its record shows a copy exactly when one was added.
10. Every job that counts as failed has exactly one record until its batch is forgotten, and no other
    job has one. Jobs that failed before the server kept records stay counted, and have none.
11. A job is never handed out before its delay is over, even after a crash.
12. So long as the disk has space, all work that the server accepts can be finished or canceled,
    whatever its names and however many producers sent it. Its jobs are handed out, its leases and
    delays end, and each batch queues its one follow-up.

## Other rules
The owner has settled these:
- A canceled batch queues its failure follow-up, even if what it lost fits its allowance.
- A nested batch's failures count toward the allowance of every batch above it, even if it tolerated
  them. So does each canceled job, and each canceled nested batch.
- A batch doesn't wait for its nested batches' follow-ups to be handled.
- A job loses a try even when the server is at fault. Leases run on while the server is down, its
  disk is full, or it has no room for an ACK's children, and a TAKE whose reply is lost counts too.
- A batch that's left open never times out.
- One request may hold up every other writer, for as much as a minute, while leases run on.
- Anyone who can reach the address may connect, and may do everything.
- A lone ADD that's repeated adds two jobs.
- A pipeline continues after an ordinary refusal, but `unavailable` closes the connection.

These are the program's own:
- A batch doesn't finish early when it goes over its allowance. Its other jobs still run.
- Sealing or canceling a batch again does nothing. SEAL is refused for a canceled batch, and CANCEL
  for one that has succeeded or failed.
- A job that ends after its batch was canceled counts as canceled, even if its worker sends ACK.
- A large cancellation takes effect at once, but its jobs are dropped in the background, and STATUS
  counts them as waiting until then.
- A nested batch's follow-up is queued before its parent's. Canceling or forgetting a batch leaves
  the follow-ups that are already queued.
- A follow-up never runs out of tries. Its ACK may have steps, as to start the next batch.
- A lease belongs to no connection, so a worker may reconnect and then acknowledge. Leases go by the
  machine's clock.
- An ACK that's late is still accepted until the server has noticed that the lease ran out.
- A delay starts when its RETRY gets its turn to be saved, which is a little before the reply. Delays
  that end in the same millisecond end in the order of their RETRYs.
- A delayed job is a waiting one to CANCEL, which drops it without waiting for its delay. A delayed
  follow-up stays, and keeps its delay.
- A delayed job can't join its queue while the disk is full. It does once there's room, in its order.
- Waiting workers are served in the order they asked. A shutdown answers them with NONE. One that
  closes its sending side is disconnected, and its later requests aren't run.
- A forgotten batch's name can be used again, and its jobs still count in its parent. A FORGET that
  fails or is cut off may have removed some of the nested batches, so send it again. A batch that's
  still there has all of its records.
- FAILED's `after_batch` may be any name, even one outside the batch that's listed.
- A reason that makes its line longer than 20 KiB gets `too_long`, as a payload does.
- When memory is full, requests that add work are refused, and those that drain it still run.
  That refuses an ACK with children too. A large request may lose its connection with no reply.
- Only a folder that was too full when it was opened may refuse a RETRY, and only one that would
  delay its job, while the server uses over 70% of its memory. That ends once new work is accepted.
- When memory is short, a lone RERUN copies as many as fit. A full server refuses a RERUN even if
  there's nothing to copy.
- A connection that's silent for an hour is closed.
