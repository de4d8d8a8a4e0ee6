# Notes

## Open questions
SPEC.md is silent on these. Each has the answer that the program goes by.
- **Which follow-up does a canceled batch queue?** Its failure one, even if what it lost fits its
  allowance. Going by the allowance alone would announce a canceled export as a success.
- **How do failures in a nested batch count?** They count toward the allowance of every batch above
  it too, even if the nested batch tolerated them. So does each canceled job, and each canceled
  nested batch.
- **Does a batch wait for its nested batches' follow-ups to be handled?** No. A follow-up is a
  message about a batch, and isn't a member of any.
- **Who may connect?** Anyone who can reach the address, and they may do everything.

## Rules that must always hold
1. A batch never finishes while it's open, or while any job or batch beneath it is unsettled.
2. A batch that's closed, with everything beneath it settled, is never left unfinished.
3. A batch queues exactly one follow-up, when it finishes. It's the success one exactly when the
   batch wasn't canceled and its failures are within its allowance.
4. However often a job is delivered, its children are added at most once, and all together.
5. Once a batch is canceled, no job beneath it is handed out, and nothing is added beneath it.
6. Whatever the server has answered with OK survives a crash, and progress counts each job once.

## Other rules
