# Notes

## Open questions
None.

## Rules that must always hold
1. A batch never finishes while it's open, however long that is, or while any job or batch beneath
   it is unsettled, even if it's already over its allowance.
2. A batch that's closed, with everything beneath it settled, is never left unfinished.
3. A batch queues exactly one follow-up, when it finishes. It's the success one exactly when the
   batch wasn't canceled and its failures are within its allowance. Those include the failures
   that its nested batches tolerated.
4. However often a job is delivered, its children are added at most once, and all together.
5. Once a batch is canceled, no job beneath it is handed out, and nothing is added beneath it.
   No other batch is canceled with it.
6. Whatever the server has answered with OK survives a crash, and progress counts each job once.
7. A job or a follow-up leaves only by being settled, and its id is never used again.
8. A finished batch's stage and counts never change.
9. A failed job is copied at most once, however RERUNs are repeated, raced, cut off by a crash, or
   given sources that overlap. Its record shows a copy exactly when one was added.
10. Every job that counts as failed has exactly one record until its batch is forgotten, and no other
    job has one. Jobs that failed before the server kept records stay counted, and have none.
11. A job is never handed out before its delay is over, even after a crash.
12. So long as the disk has space, all work that the server accepts can be finished or canceled,
    whatever its names and however many producers sent it. Its jobs are handed out, its leases and
    delays end, and each batch queues its one follow-up.

## Other rules
The owner has settled these:
- A batch doesn't wait for its nested batches' follow-ups to be handled.
- A job loses a try even when the server is at fault, as when a TAKE's reply is lost. Leases run on
  while the server is down, its disk is full, it has no room for an ACK's children, or one request
  holds up every other writer, which it may do for as much as a minute.

These are the program's own:
- Sealing or canceling a batch again does nothing. SEAL is refused for a canceled batch, and CANCEL
  for one that has succeeded or failed.
- A large cancellation takes effect at once, but its waiting and delayed jobs are dropped in the
  background, and STATUS counts them as waiting until then. A running job counts as canceled when it
  ends, even if its worker sends ACK.
- A nested batch's follow-up is queued before its parent's. Once it's queued, a follow-up stays, with
  any delay that it has, even if its batch is forgotten or one above it is canceled. Its ACK may have
  steps, as to start the next batch.
- A lease belongs to no connection, so a worker may reconnect and then acknowledge. It goes by the
  machine's clock, and a late ACK is still accepted until the server has noticed that it ran out.
- A delay starts when its RETRY gets its turn to be saved, which is a little before the reply. Delays
  that end in the same millisecond end in the order of their RETRYs. While the disk is full, a delayed
  job can't join its queue. It does once there's room, in its order.
- Waiting workers are served in the order they asked. A shutdown answers them with NONE. One that
  closes its sending side is disconnected, and its later requests aren't run.
- A forgotten batch's name can be used again, and its jobs still count in its parent. A FORGET that
  fails or is cut off may have removed some of the nested batches, so send it again. A batch that's
  still there has all of its records.
- FAILED's `after_batch` may be any name, even one outside the batch that's listed.
- A reason or a payload that makes its line longer than 20 KiB gets `too_long`.
- When memory is short, a lone RERUN copies as many as fit. When it's full, an ACK with children is
  refused as new work, and so is a RERUN with nothing to copy. A large request may then lose its
  connection with no reply.
- A folder that was overfull when it was opened refuses a RETRY only while the server uses over 70%
  of its memory, and never again once it has accepted new work.
- A connection that's silent for an hour is closed.
