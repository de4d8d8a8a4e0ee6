# Reviews

## 2027-01-07, a second look, of c59af70
The code is the same as in the review below, whose bugs are still open. This one looked where that didn't, and found three more. None lost any data, or handed a job out early.

### Bugs
Each was seen at least twice. The first two are more ways for a full server to refuse TAKE, with just one producer and one-letter queue names. To *fill* a server, send `OPEN a 0 top`, `OPEN other 0 d` and `ADD other w 3 x`, and then repeat a GROUP of 1,000 `ADD a q 3` on one connection until it's refused.

**1. A full data folder from before RETRY stops handing out jobs, once some are delayed.** Fill the build of 8f707cf with `STET_MEMORY=64M`, stop it, and start today's build on that folder with the same memory. Have 32 workers answer each `TAKE q 600` with `RETRY id attempt 3600`.

*Right answer:* every job is handed out and delayed. The ticket says that today's folders open and that every earlier rule still holds, and NOTES.md says that requests that drain a full server still run.
- Of 660,000 jobs, 132,000 were delayed, and then nearly every TAKE got `ERR unavailable`, with over 500,000 jobs ready. Workers that switched to ACK got about 100 jobs a second between them. After a restart, 52,000 more were delayed, and TAKE was refused again.
- At 128M, the same happened after 172,000 of 1,364,000 jobs. No RETRY was refused, and `CANCEL a` still finished when it was tried at 64M.

**2. A small full server refuses TAKE when its jobs' delays vary widely.** Fill today's build with `STET_MEMORY=64M`. Have 32 workers each pipeline 20 `TAKE q 6000`, and then a RETRY for each job, with a random delay from 1,800 to 604,800.

*Right answer:* every job is handed out and delayed, since README.md says that each keeps room for its delay.
- Once 513,000 to 523,000 of the 537,000 jobs were delayed, nearly every TAKE got `ERR unavailable`. So did the other batch's `TAKE w 600`, over 15 seconds later. A restart cleared it.
- The margin is thin. Delays from 1,800 to 3,600 drew only a few refusals. There were none with a fixed delay, with workers that don't pipeline, or at 256M.

**3. After the clock is set back by under a minute, new delays end late and out of order.** Add two jobs and TAKE both. Set the server's clock back 50 seconds, and only then send `RETRY 2 1 5`. Twenty seconds later send `RETRY 3 1 2`, and then `TAKE q 600 90` twice.

*Right answer:* job 2 joins its queue 5 to 7 seconds after the first RETRY, and job 3 joins behind it, at 22 to 24. Both delays began after the step, so that's so by the machine's clock and by a stopwatch.
- Job 3 came first, at 52 seconds, and job 2 at 55.
- Leases run long too. After a step of 30 seconds, a new lease of 2 ended in 32. After a step of an hour, new delays and leases were on time.

### For the owner to decide
- **Should canceling a runaway batch free a full disk?** One batch of 265,000 jobs with 100-byte payloads filled a 40 MB disk. CANCEL got `OK`, dropped about 66,000 jobs, and then stayed at `canceling` with no follow-up, even after a restart. FORGET got `ERR unfinished`, and another batch's ACK got `ERR unavailable`. It finished only once the disk was made larger. With 1,358,000 jobs on 200 MB it stopped after 71,000, while 4,200 jobs of 8 KB cleared by themselves. No page says that the operator has to find the space, or how much disk to allow.

### Tried, with nothing wrong
The disk and the clock were faked for the built server alone, by changing the results of its system calls.
- A disk that kept filling and failing its syncs, with kills, under 8 racing producers and 16 workers. Of 20,000 batches, none that got `OK` or `exists` was lost, none that got only `unavailable` was saved, and each had its children once and one follow-up.
- A clock moved an hour each way, and, with the clock sped up, a wait of an hour and a worker that's silent for nearly as long.
- Restarting a full server, for nine shapes of data, and then clearing it. Leasing or failing all of its jobs, for four. Refilling it after most of its rows were removed, replacing its 16 KiB jobs for a minute, and 40 requests of 8 MB at once.
- 9,000 waiting workers, of whom 4,000 hung up. Delays and leases beside bulk producers, or 600 retrying workers, which ended at most two seconds late.
- STATUS over 1,500,000 nested batches, which took 0.8 s. A GROUP that finished 192,000 batches, which took 23 s.
- Going back to the build from before RETRY, which refused a folder with delays and left it intact.

## 2027-01-07, of 17fd237
There are two bugs, both on a server whose memory is full. Neither lost any data.

### Bugs
Each case starts on a fresh server with `STET_MEMORY=64M`, and was seen at least twice. `hex(i, n)` is the first n characters of the SHA-256 of i in hex, repeated as needed.

**1. Producers that send at once get past the memory limit, and the server then can't drain.**

*Right answer:* README.md says that new work is refused at 70% of memory, counting what each batch and job keeps in reserve. NOTES.md says that requests that drain a full server still run. SPEC.md has every batch queue its follow-up.

*A cancellation that doesn't finish.* Send `OPEN a 0 top`. On 32 connections at once, repeat a GROUP of 1,000 pairs of `OPEN a/hex(i, 16) 0 d` and `ON a/hex(i, 16) failure hex(i, 512)`, with a new i for each pair, until it's refused. Then send `CANCEL a` and `TAKE top 60 70`.
- The server accepted 31,000 batches, whose reserve alone is nearly all of its memory. From one producer it accepts 13,000, and the cancellation finishes.
- The TAKE got `NONE`. `STATUS a` said `canceling waiting=0 running=0`, and over a third of the nested batches had queued no follow-up. `FORGET a` got `ERR unfinished`. It was stuck again after a restart, and the log repeated `due is stuck … memory is full`.

*A TAKE that's refused, with short names.* Send `OPEN a 0 top`. On 100 connections at once, repeat a GROUP of 1,000 `ADD a q 3` until it's refused. Then have 32 workers answer each `TAKE q 6000` with `RETRY id attempt 3600`.
- The server accepted 590,000 jobs, and once 290,000 to 355,000 were delayed, every worker's TAKE got `ERR unavailable`. Only a few TAKEs got through after that. From one producer it accepts 493,000 jobs, and all of them can be delayed.

**2. A full server stops ending delays and leases, even those of other batches.** This needs only one producer, but many long queue names.

*Right answer:* a delayed job joins its queue within two seconds, or later if thousands end together. The only exception that NOTES.md makes is a full disk. A lease that runs out puts its job back, and TAKE works on a full server.

*Delays.* Send `OPEN a 0 done`, `OPEN other 0 d` and `ADD other w 3 x`. Send `ADD a hex(i, 200) 3`, with a new i each time, in GROUPs of 100 until one is refused. TAKE each of those jobs, and RETRY it so that all the delays end 45 seconds from the start. Add, take and retry more in the same way until none fits, which makes about 95,000. Twenty seconds after the delays end, send `TAKE w 600`, `RETRY 3 1 1` and `TAKE w 600 120`.
- The RETRY got `OK retry`, but two minutes after that one-second delay the TAKE got `NONE`, and so did one after a restart. The log repeated `can't end delays: memory is full`. The job came once `a` was canceled. Working off the jobs that have joined also gets the delays moving.
- Names of 512 bytes do the same. Names of 36 or 100 bytes didn't, nor did one long name that all the jobs shared.

*Leases.* Do the same with `hex(i, 512)`, but in place of the RETRYs, take each job with a lease that ends 30 seconds from the start, and don't answer. About 52,000 fit.
- Twenty seconds after the leases ended, `STATUS a` still had 41,000 running, and `TAKE w 600` got `ERR unavailable`. After a restart, 29,000 were running and TAKE was still refused. `CANCEL a` cleared it.

### For the owner to decide
- **Should a TAKE wait for canceled jobs to be dropped?** With 2,000,000 canceled jobs ahead of another batch's job, `TAKE q 60`, which asks for no wait, took 95 s to reply. Behind 300,000 canceled batches of one job each, it took 22 s. A worker that gives up meanwhile may cost that job a try.
- **Is 60 seconds enough to send a request?** A `GROUP 15` whose lines came six seconds apart lost its connection with no reply, and added nothing. README.md and NOTES.md give only the hour of silence, so a producer that streams a slow query, or someone typing into `nc`, gets no hint of why.
- **Should a full server say when it drops a reason?** As README.md says, it records an empty one. The worker gets `OK failed`, and the record looks like that of a FAIL that gave none.

### Tried, with nothing wrong
- 1.8 million random requests of every kind, with kills among them, against a model written for this review. It used look-alike and reused names, and cursors outside the batch.
- A tree of 25,500 jobs with RETRYs, through 20 kills and shutdowns. Each job was counted once, each batch queued one follow-up, and no job came early.
- 3,000 RETRYs at once, whose jobs came back in order and on time. 100,000 leases that ran out while the server was down, and their RERUNs. Forgetting 300,000 batches, and 10,000 steps at a depth of 63 or 64.
- The edges of numbers, payloads and reasons, payloads that look like HTTP, half-closed connections, and waits of over a minute with requests pipelined behind them.
- A data folder that was cut short, corrupted, in use, reached by a link, or replaced while in use. It was either intact or refused.

A full disk and a moved clock weren't tried.
