# batches
A TCP job server. Jobs belong to batches, batches nest, and a running job can add more of both as it's acknowledged. When a batch is closed and everything beneath it has settled, it queues one follow-up message, for success or for failure. Every change is on disk before it's answered.

    stet build
    tmp/main --listen 127.0.0.1:7000 --data data

There's no sign-in and no TLS, so listen only where every client is trusted.

## An example
Connect with a line client, such as `nc 127.0.0.1 7000`, and type the lines that are marked `>`. A producer opens a batch that tolerates one failure:

    > OPEN export 1 reports
    OK
    > ON export success reports publish the export
    OK
    > ADD export work 3 list the tables
    OK
    > SEAL export
    OK

A worker takes the job for 60 seconds, finds more work, and adds that as it acknowledges the job:

    > TAKE work 60
    JOB 2 1 work export list the tables
    > ACK 2 1 3
    > OPEN export/users 0 tables
    > ADD export/users work 3 dump page 1
    > SEAL export/users
    OK
    > STATUS export
    OK sealed waiting=1 running=0 succeeded=1 failed=0 canceled=0 failures=0 allowance=1

The follow-up comes once the nested batch has settled too:

    > TAKE reports 60
    NONE
    > TAKE work 60
    JOB 4 1 work export/users dump page 1
    > ACK 4 1
    OK
    > TAKE reports 60
    JOB 1 1 success export publish the export
    > ACK 1 1
    OK

## The protocol
A request is a line of UTF-8, with one space between words. Requests may be pipelined, and the reply is `OK` unless a table says otherwise. A name has letters, digits and `-_.:`, and a batch's name is a path, so `export/users` is nested in `export`. A payload is the rest of its line, and may be empty. Times are in seconds.

These four are *steps*, which may be sent alone, in a GROUP or in an ACK:

| Step | What it does |
|-|-|
| `OPEN batch allowance queue` | Opens a batch that tolerates that many failures. Its parent has to be open. Both of its follow-ups start out as an empty message to `queue` |
| `ON batch success queue payload`, `ON batch failure queue payload` | Replaces one of an open batch's follow-ups |
| `ADD batch queue tries payload` | Adds a job to an open batch. The job has failed once `tries` deliveries have |
| `SEAL batch` | Closes a batch, so that it can finish |

| For producers | What it does |
|-|-|
| `GROUP n` | Runs the next n lines as steps, all of them or none |
| `CANCEL batch` | Cancels a batch and all beneath it. Waiting jobs are dropped, and running ones are waited for |
| `STATUS batch` | Gives its stage, and counts the jobs beneath it at any depth. The stage is `open`, `sealed` or `canceling`, and once it has finished `succeeded`, `failed` or `canceled` |
| `LIST batch [after]` | Replies `OK n` and n lines of `name stage`, for up to 100 of the batches directly in it. `LIST /` is the top level. For more, pass the last name as `after` |
| `FORGET batch` | Removes a finished batch and those beneath it. Nothing else does |

| For workers | What it does |
|-|-|
| `TAKE queue lease [wait]` | Leases the queue's first job, waiting up to `wait` for one. Replies `JOB id attempt kind batch payload` or `NONE`. The kind is `work`, or for a follow-up `success` or `failure` |
| `ACK id attempt [n]` | Settles the job and runs the next n lines as steps, all together or not at all. They may add jobs and batches to the job's own batch even if it's sealed |
| `FAIL id attempt` | Sends the job to the back of its queue (`OK retry`), unless it's out of tries (`OK failed`). A lease that runs out does the same |
| `EXTEND id attempt lease` | Makes the lease end that long from now |

If the job's batch has been canceled, ACK, FAIL and EXTEND reply `OK canceled`. The job then isn't retried, and an ACK's steps are dropped.

A batch succeeds if it wasn't canceled, and its `failures` are no more than its allowance. Those are the failed jobs, canceled jobs and canceled batches anywhere beneath it. A follow-up is queued once, but like any job it can be delivered again, with the same id, until it's acknowledged.

### Errors and retries
A request that's refused changes nothing, except that a large FORGET may stop partway. Its reply is `ERR word`, followed by the step's number if a step in a GROUP or an ACK was at fault.

| Word | Meaning |
|-|-|
| `exists`, `missing` | There's already a batch with that name, or there's none |
| `sealed`, `canceled`, `finished`, `unfinished` | The batch's stage doesn't allow that |
| `stale` | That attempt is over, and the job is waiting or another worker has it |
| `gone` | The job has settled |
| `unavailable` | The server is short of disk, memory or connections. Try again later |
| `syntax`, `too_long` | The request is malformed or over a limit, and the connection is closed |
| `unsure` | The disk failed, so the request may or may not have been saved. The connection is closed |

After `unsure` or a lost reply, it's safe to send an ACK again, since a repeat gets `gone`. The same goes for a GROUP that opens its batch, whose repeat gets `exists`. A lone ADD that's sent twice adds two jobs, so workers should add children only in their ACK.

### Limits
A name has up to 512 bytes, and batches nest 64 deep. A payload has up to 16 KiB, and no CR or LF. One request has up to 10,000 steps, with 8 MiB between them. A lease lasts up to a week, and a wait up to an hour. Jobs and batches are limited only by memory.

## How sure it is
**Proved,** taking the store's word for how its tables work:
- Whatever clients send, a finished batch has no unsettled job or unfinished batch beneath it.
- A batch that's asked to finish does so exactly when it's closed and is told that it has no unsettled member, and never a second time. It then chooses success exactly when it wasn't canceled and the failures that it has counted are within its allowance. That the count is right is only tested.
- Adding a nested batch to its parent's count adds exactly its jobs, and at least one failure if it failed or was canceled.
- An ACK for anything but a running job's latest delivery is refused, and adds nothing. One that's accepted removes the job.

**Checked on every change,** which isn't saved if it breaks one of these (src/state/rules.stet):
- A batch that's closed and has no unsettled member is finished in that change, and then never changes.
- The change that finishes a batch queues its follow-up, of the kind that it chose, and no other change queues one.
- A job's id is never used again. With the proof about ACK, that's why children are never added twice.
- No job is added, delivered or retried beneath a canceled batch.

**Only tested:** progress counts, the order of delivery, tries, leases, waiting, parsing, that a cancellation is carried through, and surviving crashes. The tests compare the server with a model of the spec, simulate races, power cuts and bad disks, and run the built server through an export of 11,000 jobs with two kills, its largest requests and a full memory.

## The code
- **main.stet** opens the store, and starts the listener and the background work.
- **talk.stet** handles a connection, and **waiting.stet** keeps waiting workers in line.
- **protocol.stet** parses a request, using the types in **values.stet**, and **commands.stet** carries it out.
- **state.stet** and **state/** have the tables, the changes to them and their rules.
- **batch.stet** and **job.stet** have the rules for one batch and one job.
