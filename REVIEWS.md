# Reviews

## 2027-01-07, of 17fd237
There are two bugs, both on a server whose memory is full. Neither lost any data.

### Bugs
Each case starts on a fresh server with `STET_MEMORY=64M`, and was seen at least twice. `hex(i, n)` is the first n characters of the SHA-256 of i in hex, repeated as needed.

**1. Producers that send at once get past the memory limit, and the server then can't drain.**

*Right answer:* README.md says that new work is refused at 70% of memory, counting what each batch and job keeps in reserve. NOTES.md says that requests that drain a full server still run. SPEC.md has every batch queue its follow-up.

*A cancellation that doesn't finish.* Send `OPEN a 0 top`. On 32 connections at once, repeat a GROUP of 1,000 pairs of `OPEN a/hex(i, 16) 0 d` and `ON a/hex(i, 16) failure hex(i, 512)`, with a new i for each pair, until it's refused. Then send `CANCEL a` and `TAKE top 60 70`.
- The server accepted 31,000 batches, whose reserve alone is nearly all of its memory. From one producer it accepts 13,000, and the cancellation finishes.
- The TAKE got `NONE`. `STATUS a` said `canceling waiting=0 running=0`, and over a third of the nested batches had queued no follow-up. `FORGET a` got `ERR unfinished`. It was stuck again after a restart, and the log repeated `due is stuck … memory is full`.

*A TAKE that's refused, with short names.* Send `OPEN a 0 top`. On 100 connections at once, repeat a GROUP of 1,000 `ADD a q 3` until it's refused. Then have 32 workers answer each `TAKE q 6000` with `RETRY id attempt 3600`.
- The server accepted 590,000 jobs, and once 290,000 to 355,000 were delayed, every worker's TAKE got `ERR unavailable`. Only a few TAKEs got through after that. From one producer it accepts 493,000 jobs, and all of them can be delayed.

**2. A full server stops ending delays and leases, even those of other batches.** This needs only one producer, but many long queue names.

*Right answer:* a delayed job joins its queue within two seconds, or later if thousands end together. The only exception that NOTES.md makes is a full disk. A lease that runs out puts its job back, and TAKE works on a full server.

*Delays.* Send `OPEN a 0 done`, `OPEN other 0 d` and `ADD other w 3 x`. Send `ADD a hex(i, 200) 3`, with a new i each time, in GROUPs of 100 until one is refused. TAKE each of those jobs, and RETRY it so that all the delays end 45 seconds from the start. Add, take and retry more in the same way until none fits, which makes about 95,000. Twenty seconds after the delays end, send `TAKE w 600`, `RETRY 3 1 1` and `TAKE w 600 120`.
- The RETRY got `OK retry`, but two minutes after that one-second delay the TAKE got `NONE`, and so did one after a restart. The log repeated `can't end delays: memory is full`. The job came once `a` was canceled. Working off the jobs that have joined also gets the delays moving.
- Names of 512 bytes do the same. Names of 36 or 100 bytes didn't, nor did one long name that all the jobs shared.

*Leases.* Do the same with `hex(i, 512)`, but in place of the RETRYs, take each job with a lease that ends 30 seconds from the start, and don't answer. About 52,000 fit.
- Twenty seconds after the leases ended, `STATUS a` still had 41,000 running, and `TAKE w 600` got `ERR unavailable`. After a restart, 29,000 were running and TAKE was still refused. `CANCEL a` cleared it.

### For the owner to decide
- **Should a TAKE wait for canceled jobs to be dropped?** With 2,000,000 canceled jobs ahead of another batch's job, `TAKE q 60`, which asks for no wait, took 95 s to reply. Behind 300,000 canceled batches of one job each, it took 22 s. A worker that gives up meanwhile may cost that job a try.
- **Is 60 seconds enough to send a request?** A `GROUP 15` whose lines came six seconds apart lost its connection with no reply, and added nothing. README.md and NOTES.md give only the hour of silence, so a producer that streams a slow query, or someone typing into `nc`, gets no hint of why.
- **Should a full server say when it drops a reason?** As README.md says, it records an empty one. The worker gets `OK failed`, and the record looks like that of a FAIL that gave none.

### Tried, with nothing wrong
- 1.8 million random requests of every kind, with kills among them, against a model written for this review. It used look-alike and reused names, and cursors outside the batch.
- A tree of 25,500 jobs with RETRYs, through 20 kills and shutdowns. Each job was counted once, each batch queued one follow-up, and no job came early.
- 3,000 RETRYs at once, whose jobs came back in order and on time. 100,000 leases that ran out while the server was down, and their RERUNs. Forgetting 300,000 batches, and 10,000 steps at a depth of 63 or 64.
- The edges of numbers, payloads and reasons, payloads that look like HTTP, half-closed connections, and waits of over a minute with requests pipelined behind them.
- A data folder that was cut short, corrupted, in use, reached by a link, or replaced while in use. It was either intact or refused.

A full disk and a moved clock weren't tried.
