# batches
This is a job server for work that's split into many pieces, when something has to happen once all of them are done. A nightly export, for instance, may split into thousands of jobs, some of which find more work as they run. The server hands those jobs out, keeps count of them across restarts, and says when the whole export is over, and whether it succeeded.

Clients talk to it in lines of text over TCP. It saves every change to disk before it answers.

## How it works
- A *job* is a line of text, its *payload*, which waits in a named *queue*. A client that adds jobs is a *producer*, and one that takes them and does the work is a *worker*.
- A worker holds a job for a set time, its *lease*, and *acknowledges* the job when it's done. It can add more jobs, the job's *children*, in the same request.
- If the worker reports a failure, or its lease runs out, the job is delivered again, until it has used up its *tries*. It has then failed, and leaves a *record* from which it can be run again. A job that has succeeded, failed or been canceled has *settled*.
- Every job belongs to a *batch*, and batches can be nested in each other. A producer *opens* a batch, adds its jobs, and then *seals* it to say that it has no more to add. A batch can also be canceled, along with all that's beneath it.
- A batch *finishes* once it's sealed or canceled, and everything beneath it has settled. It succeeds if it wasn't canceled, and has no more failures than it tolerates, which is its *allowance*.
- When a batch finishes, it queues one *follow-up*. That's a message for success or for failure, which a worker takes like any other job.

## Running a batch
Build the server and start it. It keeps its data in the folder `data`.

    stet build
    tmp/main --listen 127.0.0.1:7000 --data data

There's no sign-in and no TLS, and anyone who can connect may do everything. So listen only where every client is trusted.

Connect with a line client, such as `nc 127.0.0.1 7000`, and type the lines that are marked `>`, without that mark. First, a producer opens the batch `export`, which tolerates one failure and sends its follow-up to the queue `reports`. It words the follow-up for success, adds a job with three tries to the queue `work`, and seals the batch:

    > OPEN export 1 reports
    OK
    > ON export success reports publish the export
    OK
    > ADD export work 3 list the tables
    OK
    > SEAL export
    OK

A worker takes the job for 60 seconds, and is told that it's job 2, on its first attempt. It finds more work, so it acknowledges the job with three more lines, which add a nested batch. Send all four lines before the 60 seconds are over:

    > TAKE work 60
    JOB 2 1 work export list the tables
    > ACK 2 1 3
    > OPEN export/users 0 tables
    > ADD export/users work 3 dump page 1
    > SEAL export/users
    OK
    > STATUS export
    OK sealed waiting=1 running=0 succeeded=1 failed=0 canceled=0 failures=0 allowance=1

There's no follow-up yet. It comes once the nested batch has finished too:

    > TAKE reports 60
    NONE
    > TAKE work 60
    JOB 4 1 work export/users dump page 1
    > ACK 4 1
    OK
    > TAKE reports 60
    JOB 1 1 success export publish the export
    > ACK 1 1
    OK

## How sure it is
The main rules about batches and jobs are proved. That means that the compiler has checked them for every change that the server can make to its data, and not just on examples. They include these:
- A batch never finishes while it's open, or while anything beneath it is unsettled.
- A batch that finishes queues exactly one follow-up. It's the one for success exactly when the batch wasn't canceled and stayed within its allowance.
- However often a job is delivered, its children are never added twice.
- Once a batch is canceled, no work is added to it or handed out from it, at any depth.
- A delayed job is never handed out early, and no failed job is copied twice to be run again.

The proofs go from a request that has been parsed to the change that it makes to the data. Everything around that is only tested: reading requests, saving changes and surviving a crash, the order and timing of deliveries, what STATUS, LIST and FAILED show, and what happens when memory or disk runs out. [Proofs and tests in detail](#proofs-and-tests-in-detail) has the full account.

## The protocol
A request is a line of UTF-8, with one space between words. Requests may be pipelined, and the reply is `OK` unless a table says otherwise. A name has letters, digits and `-_.:`, and a batch's name is a path, so `export/users` is nested in `export`. A payload is the rest of its line, and may be empty. Times are in seconds.

These five are *steps*, which may be sent alone, in a GROUP or in an ACK:

| Step | What it does |
|-|-|
| `OPEN batch allowance queue` | Opens a batch that tolerates that many failures. Its parent has to be open. Both of its follow-ups start out as an empty message to `queue` |
| `ON batch success queue payload`, `ON batch failure queue payload` | Replaces one of an open batch's follow-ups |
| `ADD batch queue tries payload` | Adds a job to an open batch. The job has failed once `tries` deliveries have |
| `SEAL batch` | Closes a batch, so that it can finish |
| `RERUN source target` | Adds to `target` a copy of each failed job in or beneath the finished batch `source`, unless that job has one already. See [Failed jobs](#failed-jobs) |

| For producers | What it does |
|-|-|
| `GROUP n` | Runs the next n lines as steps, all of them or none |
| `CANCEL batch` | Cancels a batch and all beneath it. Waiting jobs are dropped, and running ones are waited for |
| `STATUS batch` | Gives its stage, and counts the jobs beneath it at any depth. The stage is `open`, `sealed` or `canceling`, and once it has finished `succeeded`, `failed` or `canceled` |
| `LIST batch [after]` | Replies `OK n` and n lines of `name stage`, for up to 100 of the batches directly in it. `LIST /` is the top level. For more, pass the last name as `after` |
| `FAILED batch [after_batch after_id]` | Replies `OK n` and two lines for each of up to 100 records in or beneath it, in order of batch name, bytewise, and then id. For more, pass the last record's batch and id |
| `FORGET batch` | Removes a finished batch and those beneath it, with their records. Nothing else does |

| For workers | What it does |
|-|-|
| `TAKE queue lease [wait]` | Leases the queue's first job, waiting up to `wait` for one. Replies `JOB id attempt kind batch payload` or `NONE`. The kind is `work`, or for a follow-up `success` or `failure` |
| `ACK id attempt [n]` | Settles the job and runs the next n lines as steps, all together or not at all. They may add jobs and batches to the job's own batch even if it's sealed |
| `FAIL id attempt [reason]` | Sends the job to the back of its queue (`OK retry`), unless it's out of tries (`OK failed`). A lease that runs out does the same |
| `RETRY id attempt delay [reason]` | The same as FAIL, except that a job that has a try left isn't handed out for `delay` seconds. See [Delays](#delays) |
| `EXTEND id attempt lease` | Makes the lease end that long from now |

A TAKE replies within two seconds of the end of its wait, unless another request is holding up the writers. It drops the canceled jobs at the front of its queue, and may reply `NONE` if it has spent at least a second on those and hasn't reached a live one. That costs no job a try. So after a large cancellation, `NONE` doesn't always mean that the queue is empty.

If the job's batch has been canceled, ACK, FAIL, RETRY and EXTEND reply `OK canceled`. The job then isn't retried, and an ACK's steps are dropped.

A batch succeeds if it wasn't canceled, and its `failures` are no more than its allowance. Those are the failed jobs, canceled jobs and canceled batches anywhere beneath it, even if a nested batch tolerated them. A follow-up is queued once, but like any job it can be delivered again, with the same id, until it's acknowledged.

### Delays
RETRY uses up a try, and with a delay of 0 it's exactly FAIL. On a job's last try there's no delay, and the job fails at once. A follow-up can be delayed too.

A delayed job counts as waiting, and holds up no other. Within two seconds of its delay's end it joins the back of its queue, though that may take longer when thousands end together. Jobs join in the order that their delays end. A delay applies once, goes by the machine's clock, and runs on while the server is down. After the clock is set back by under a minute, new delays and leases may end late by as much as that step, and out of order, but never early. Once a job has been delayed, a build from before RETRY may refuse the data folder.

### Failed jobs
Each job that counts as failed leaves a record, which FAILED shows as:

    batch id queue tries copy payload
    fail reason

The reason is the rest of the last delivery's FAIL or RETRY line, and may be empty. If that delivery's lease ran out, the second line is `expired`. `copy` is `-`, or the id of the job that RERUN made from this one. Jobs that failed before the server kept records are counted, but have none. Once a data folder has records, a build from before then won't open it.

RERUN copies jobs in FAILED's order, each with a new id and the same queue, payload and full tries. It checks `source` first, and then `target` as ADD would. It takes back no failure, verdict or follow-up, and a copy that fails leaves its own record.
- Alone, it copies up to 10,000 and replies `OK added left`, so send it until none is left. It stops sooner if no more can be saved at once, but copies at least one if any is left.
- In a GROUP or an ACK it copies all or none, and the request's RERUNs may copy 10,000 between them.

### Errors and retries
A request that's refused changes nothing, except that a large FORGET may stop partway. Its reply is `ERR word`, followed by the step's number if a step in a GROUP or an ACK was at fault.

| Word | Meaning |
|-|-|
| `exists`, `missing` | There's already a batch with that name, or there's none |
| `sealed`, `canceled`, `finished`, `unfinished` | The batch's stage doesn't allow that |
| `stale` | That attempt is over, and the job is waiting or another worker has it |
| `gone` | The job has settled |
| `too_many` | The request's RERUNs would copy over 10,000 jobs |
| `unavailable` | The server is short of disk, memory or connections. The connection is closed, so try again later on a new one |
| `syntax`, `too_long` | The request is malformed or over a limit, and the connection is closed |
| `unsure` | The disk failed, so the request may or may not have been saved. The connection is closed |

When the connection is closed, the requests that were pipelined behind the refused one aren't run. After any other refusal they are, so send steps that depend on each other as a GROUP.

After `unsure` or a lost reply, it's safe to send an ACK again, since a repeat gets `gone`. The same goes for a GROUP that opens its batch, whose repeat gets `exists` until that batch is forgotten. A repeated RERUN copies no job twice. A lone ADD that's sent twice adds two jobs, so workers should add children only in their ACK.

### Limits on a request
| What | Limit |
|-|-|
| A name | 512 bytes |
| Nesting of batches | 64 deep |
| A payload | 16 KiB, with no CR or LF |
| A reason | 1,024 bytes, with no CR or LF |
| One request's steps | 10,000, with 8 MiB between them |
| What one request saves | 64 MiB, counting the jobs that it copies, the batches that it finishes and their follow-ups |
| A lease or a delay | A week |
| A wait | An hour |

A request that takes over 60 seconds to arrive loses its connection with no reply, and isn't run.

## Planning memory and disk
### How much fits
Jobs, batches and records are limited only by memory, which is the machine's unless `STET_MEMORY` is set. Give it at least 32M. So long as the disk has space, all the work that the server accepts can be finished or canceled, however many producers sent it. New work is refused at 70% of memory, counting what's kept for finishing the work that has been accepted:
- 2 KiB for each unfinished batch.
- 52 bytes for each job or queued follow-up. If its batch's and queue's names come to over 16 bytes, it keeps two more for each further byte.
- 2 MiB for the store's own work.

| Memory holds about | In 64M | In 1G |
|-|-:|-:|
| Jobs with one-letter names and no payload | 385,000 | 6,700,000 |
| Jobs that each have a queue name of 512 bytes | 25,000 | 430,000 |
| Jobs with 16 KiB payloads | 2,600 | 45,000 |
| Unfinished batches with short names | 18,000 | 340,000 |

Connections take memory too, so a little less fits when many are open. A full server of 64M can serve about 200 busy workers, and beyond that may refuse some of their requests until there are fewer.

A record keeps its job's payload in memory until FORGET.

### When there isn't enough
A full server refuses RERUN, accepts FAIL and RETRY, and records failures with an empty reason. It doesn't tell the worker when it drops a reason.

A data folder is *overfull* if it holds more than the server would now accept, because an older build filled it or the server has less memory than it had. The log says so at startup. A RETRY that would delay its job may then get `ERR unavailable`, which changes nothing, and workers can go on with TAKE and ACK. A cancellation there may wait for its nested batches' follow-ups to be handled. No other shortage of memory makes the server refuse a RETRY. If the data comes to over three quarters of the memory, TAKE may be refused too, and the server needs more.

On a full disk, a large cancellation may stall, and other writes be refused, until the operator adds space.

## Proofs and tests in detail
A *change* is one write to the saved data. It's made by a request, by the end of a lease or a delay, or in the background, where a *sweep* clears out a canceled batch and a *purge* removes forgotten records.

### Proved of every change
These are stated in src/state/promises.stet.
- A finished batch has no unsettled job or unfinished batch beneath it, and never changes until it's forgotten. A batch that's sealed or canceled finishes as soon as it has nothing to wait for. For an open batch that's canceled from above, that's proved only once the sweep has reached it.
- A batch stays open until a SEAL names it, or a CANCEL names it or one above it.
- A batch succeeds exactly when it finishes uncanceled, with its failures within its allowance.
- Each job that settles is counted once in its batch, and each nested batch that finishes is counted once in its parent, with all of its jobs. Only its ACK makes a job a success, and it has failed only once it's out of tries. So no failure is hidden from an allowance.
- The change that finishes a batch queues one follow-up, with the queue and the payload that were registered for its verdict. No other change queues one.
- A job leaves only by being settled, and a follow-up only by its ACK. Neither ever comes back, and no id is used twice, even if a batch's name is.
- Each delivery of a job that was already queued has the next attempt's number, and a job that's out of tries isn't retried. Once a delivery is over, its id and attempt never work again.
- A delayed job is left as it is until its delay is over, unless it's dropped because it was canceled. So it's never handed out early.
- Beneath a canceled batch nothing is added, no job is delivered or retried, and a batch can only finish as canceled.
- A job that settles gets a record exactly if it's counted as failed, with its queue, tries and payload. No job has two, and a record lasts until its batch is forgotten, and no longer.
- A record changes only by gaining a copy, once, in the change that adds that job. The copy has the record's queue, tries and payload, and no other record shows it.

### Proved of requests
These are stated in src/commands.stet, and on `State.take_job`.
- An ACK is refused unless it's for a running job's latest delivery. One that's accepted removes the job and adds exactly the jobs that it lists and its RERUNs' copies, or none if the job was canceled. So children are never added twice.
- An ACK for the latest delivery is only refused if one of its steps is, and never if they just add jobs to the job's own batch.
- A step is accepted exactly when the batches that it needs allow it, and then takes effect, except that a RERUN may also be refused for its size.
- Each job that a RERUN adds is waiting in its target with full tries, and a record shows it as its copy. So no failed job is copied twice. Which records it copies, and how many, is only tested.
- A CANCEL is accepted for any batch that hasn't succeeded or failed. It cancels that batch and those beneath it, and no others.
- No request but FORGET removes a batch, and it removes none outside the one that it names.
- A job that TAKE delivers is from the queue that was asked for, and has its own payload. No other worker held it, it's now leased for as long as was asked, and no other job is leased with it. Once it's a worker's turn, its TAKE finds the queue empty only if every job there is running or delayed. That it otherwise replies `NONE` only after a second on canceled jobs is tested, and not proved.
- A FAIL, a RETRY or an EXTEND is accepted exactly when it's for a running job's latest delivery. It then ends that delivery, or sets its lease. A record has the reason of the FAIL or RETRY that made it, or `expired` if a lease's end did.
- A job that gets another try is delayed for as long as its RETRY asked, and at most a millisecond more. After a FAIL, a delay of 0 or a lease's end, it's in its queue at once.

### Where the proofs stop
- They leave out memory and disk. A server that's short of either may refuse a request that's called accepted above, or record a failure without its reason.
- They don't say that background work ever happens, or how soon a request is answered.
- They take the store's word for how its tables work and what time it is, and start from an empty data folder. Nothing checks the saved data against them at startup.
- They go from a parsed request to the change that it makes. They don't cover parsing, the wording of most replies, or that the change is saved, or discarded if it's refused.
- Who may seal, cancel or settle is claimed of the five functions that make changes today: `commands.run`, `State.expire_lease`, `State.end_delays`, `State.sweep` and `State.purge`. A sixth would need such a claim of its own.
- That OPEN leaves its batch open, and that OPEN and ON register the follow-ups that they name, is proved of each step, and not of a whole GROUP or ACK. The steps are proved to run in order.
- They're about changes that don't panic. One that does saves nothing.
- The code and the claims find a batch's parent by the same cut of its name.

### Checked on every change
A change that fails one of these checks isn't saved.
- The rules in src/state/rules.stet repeat what's proved about finishing, queuing a follow-up, ids, canceled work and delays.
- A sweep only touches what's already canceled, a job counts as canceled exactly when its batch is, and FORGET only removes finished batches. The proofs of those rest on these checks.

### Only tested
Whatever the proofs stop short of is only tested, and so are these:
- **Reports.** The tests check how STATUS adds up the counts, and what LIST and FAILED show.
- **Reruns.** They check the order that RERUN copies in, its limits and its counts.
- **Order.** They check the order of deliveries, when a TAKE gets its turn, and pipelining.
- **Time.** They check that a lease is ended at its time, and that delayed jobs join their queues on time and in order.
- **Clearing away.** They check that a sweep or a purge is carried through, and that FORGET leaves none of its batches behind.
- **Memory.** They check that a full server can finish or cancel all that it has accepted, which rests on measured sizes.
- **Saved data.** They check that an older or overfull data folder opens, and that everything, delays included, survives a crash.

### The tests
`stet prove --thorough` checks the proofs, and `stet test --thorough --scripts` runs the tests.
- src/commands.tests tries each command's rules. src/model.tests sends every kind of request to both the commands and a model of the spec, with names that are used again and sweeps that race at any depth.
- The tests in src/scenes/ simulate races, power cuts and bad disks on the whole server.
- The scripts in test/ run the built server. They take it through an export of 11,000 jobs with two kills, its largest requests, and a memory that's filled with many shapes of work, by one producer or a crowd.

The scripts in slow/ take minutes, and are run by hand:
- many_records.py times 200,000 records.
- many_delays.py times 200,000 delayed jobs, and delays all the jobs of a full server.
- full_server.py works off the largest backlogs that 64M holds, and times TAKE behind a million canceled jobs.
- many_shapes.py takes more shapes of work through every state on a full server. Run it after a change to a row, an index or the toolchain.

## The code
- **main.stet** opens the store, and starts the listener. **background.stet** ends leases and delays, and carries sweeps and purges through.
- **talk.stet** handles a connection, and **waiting.stet** keeps waiting workers in line.
- **sizes.stet** estimates how much memory work takes, **room.stet** decides whether it fits, and **holds.stet** keeps that memory for a request until it's saved. **overfull.stet** tracks a data folder that holds too much.
- **protocol.stet** parses a request, using the types in **values.stet**, **commands.stet** carries it out, and **reply.stet** words a command's reply.
- **state.stet** and **state/** have the tables, the changes to them and their rules.
- **batch.stet**, **job.stet** and **record.stet** have the rules for one batch, one job and one record.
- The **promises.stet** in state/ and in commands/, with **state/counting.stet** and **state/recording.stet**, define what's proved. Each **lemmas.stet** only helps the prover.
