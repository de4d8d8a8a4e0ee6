// These tests send requests straight to a State, with no server.
import ./client { Client }
import ./job { JobId }

test "jobs are delivered once each, in the order they were added to their queue" {
  var client =
    Client.after(["OPEN a 0 done", "ADD a q 1 one", "ADD a other 1 two", "ADD a q 1 3 words é"])
  expect client.send("TAKE q 30") == "JOB 2 1 work a one"
  expect client.send("TAKE q 30") == "JOB 4 1 work a 3 words é"
  expect client.send("TAKE q 30") == "NONE"
}

test "only the worker that holds a job can acknowledge it, and only once" {
  var client = Client.after(["OPEN a 0 done", "ADD a q 1 one"])
  expect client.send("ACK 2 0") == "ERR stale"
  _ = client.send("TAKE q 30")
  expect client.send("ACK 2 2") == "ERR stale"
  expect client.send("ACK 2 1") == "OK"
  expect client.send("ACK 2 1") == "ERR gone"
}

test "a job needs a batch" {
  var client = Client {}
  expect client.send("ADD a q 1 one") == "ERR missing"
}

// ## Finishing

test "a batch finishes once it's sealed and its last job has settled" {
  var client = Client.after(["OPEN a 0 done", "ADD a q 1 one", "SEAL a"])
  expect client.send("TAKE done 30") == "NONE"
  expect client.send("TAKE q 30") == "JOB 2 1 work a one"
  expect client.send("TAKE done 30") == "NONE"
  expect client.send("ACK 2 1") == "OK"
  expect client.send("TAKE done 30") == "JOB 1 1 success a "
}

test "an open batch doesn't finish, even if its workers have caught up" {
  var client = Client.after(["OPEN a 0 done", "ADD a q 1 one", "TAKE q 30", "ACK 2 1"])
  expect client.send("TAKE done 30") == "NONE"
  expect client.send("SEAL a") == "OK"
  expect client.send("TAKE done 30") == "JOB 1 1 success a "
}

test "sealing again doesn't queue a second follow-up" {
  var client = Client.after(["OPEN a 0 done", "SEAL a", "TAKE done 30", "ACK 1 1"])
  expect client.send("SEAL a") == "OK"
  expect client.send("TAKE done 30") == "NONE"
}

test "the follow-up is the last one that was registered for its verdict" {
  var client = Client.after([
    "OPEN a 0 done",
    "ON a success done first",
    "ON a success publish the second",
    "ON a failure alerts oh no",
    "SEAL a",
  ])
  expect client.send("TAKE done 30") == "NONE"
  expect client.send("TAKE alerts 30") == "NONE"
  expect client.send("TAKE publish 30") == "JOB 1 1 success a the second"
}

test "only an open batch takes jobs and follow-ups" {
  var client = Client.after(["OPEN a 0 done", "ADD a q 1 one", "SEAL a", "OPEN b 0 done", "SEAL b"])
  expect client.send("ADD a q 1 two") == "ERR sealed"
  expect client.send("ON a success done late") == "ERR sealed"
  expect client.send("ADD b q 1 two") == "ERR finished"
  expect client.send("ON b failure done late") == "ERR finished"
  expect client.send("SEAL c") == "ERR missing"
}

// ## Failures

test "a job that fails goes to the back of its queue, until it's out of tries" {
  var client = Client.after(["OPEN a 0 done", "ADD a q 2 one", "ADD a q 1 two", "TAKE q 30"])
  expect client.send("FAIL 2 1") == "OK retry"
  expect client.send("FAIL 2 1") == "ERR stale"
  expect client.send("TAKE q 30") == "JOB 3 1 work a two"
  expect client.send("TAKE q 30") == "JOB 2 2 work a one"
  expect client.send("FAIL 2 2") == "OK failed"
  expect client.send("TAKE q 30") == "NONE"
}

test "the allowance chooses the follow-up, and only once every job has settled" {
  (allowance, verdict) = each((0, "failure"), (1, "failure"), (2, "success"), (3, "success"))
  var client = Client.after(["OPEN a {allowance} done"])
  for verdict_name in ["success", "failure"] {
    expect client.send("ON a {verdict_name} done about {verdict_name}") == "OK"
  }

  for _ in 0..3 { expect client.send("ADD a q 1") == "OK" }
  expect client.send("SEAL a") == "OK"
  for request in ["FAIL 2 1", "FAIL 3 1", "ACK 4 1"] {
    expect client.send("TAKE done 30") == "NONE"
    _ = client.send("TAKE q 30")
    expect client.send(request).starts_with("OK")
  }

  expect client.send("TAKE done 30") == "JOB 1 1 {verdict} a about {verdict}"
  expect client.send("TAKE done 30") == "NONE"
}

test "a try that's followed by a success isn't a failure" {
  var client = Client.after(["OPEN a 0 done", "ADD a q 2", "SEAL a", "TAKE q 30", "FAIL 2 1"])
  _ = client.send("TAKE q 30")
  expect client.send("ACK 2 2") == "OK"
  expect client.send("TAKE done 30") == "JOB 1 1 success a "
}

test "a follow-up is delivered until it's acknowledged" {
  var client = Client.after(["OPEN a 0 done", "SEAL a"])
  for attempt in 1..=50 {
    expect client.send("TAKE done 30") == "JOB 1 {attempt} success a "
    expect client.send("FAIL 1 {attempt}") == "OK retry"
  }
}

// ## Delays

// Moves the clock on, and ends the delays that are then over.
fn Client.pass(edit self, time: Duration) {
  @now += time
  while @end_delays() {}
}

test "a delayed job waits out its whole delay, and keeps its batch from finishing" {
  var client = client_with_running_job()
  expect client.send("RETRY 2 1 60 busy") == "OK retry"
  client.pass(59_999ms)
  for queue in ["q", "done"] { expect client.send("TAKE {queue} 30") == "NONE" }
  expect client.send("STATUS a").starts_with("OK sealed waiting=1 running=0 succeeded=0 failed=0 ")
  for request in ["ACK 2 1", "FAIL 2 1", "RETRY 2 1 0", "EXTEND 2 1 30"] {
    expect client.send(request) == "ERR stale"
  }

  client.pass(1ms)
  expect client.send("TAKE q 30") == "JOB 2 2 work a parent"
}

test "a delay applies once" {
  var client = client_with_running_job()
  expect client.send("RETRY 2 1 60") == "OK retry"
  client.pass(60s)
  expect client.send("TAKE q 30") == "JOB 2 2 work a parent"
  if each(true, false) { client.expire_lease(JobId(2)) } else { _ = client.send("FAIL 2 2") }
  expect client.send("TAKE q 30") == "JOB 2 3 work a parent"
}

test "delayed jobs join in the order that their delays end, and ties in the order of their RETRYs" {
  var client = Client.after(["GROUP 6\nOPEN a 0 done{"\nADD a q 2".repeat(5)}"])
  client.chunk_size = each(1, 3, 100)
  for _ in 2..=5 { _ = client.send("TAKE q 30") }
  for request in ["RETRY 2 1 9", "RETRY 5 1 5", "RETRY 3 1 5", "RETRY 4 1 1"] {
    expect client.send(request) == "OK retry"
  }

  client.pass(1h)
  expect client.send("TAKE q 30") == "JOB 6 1 work a "
  for id in [4, 5, 3, 2] { expect client.send("TAKE q 30") == "JOB {id} 2 work a " }
}

test "canceling drops a delayed job at once, and a canceled job isn't delayed" {
  var client = Client.after(["GROUP 3\nOPEN a 0 done\nADD a q 2\nADD a q 2"])
  for request in ["TAKE q 30", "TAKE q 30", "RETRY 2 1 600", "CANCEL a"] {
    _ = client.send(request)
  }

  expect client.send("RETRY 3 1 600") == "OK canceled"
  expect client.send("TAKE done 30") == "JOB 1 1 failure a "
  expect client.send("STATUS a")
    == "OK canceled waiting=0 running=0 succeeded=0 failed=0 canceled=2 failures=2 allowance=0"
}

test "a canceled job whose delay ends before the sweep gets there is dropped" {
  var client =
    Client.after(["GROUP 4\nOPEN a 0 done\nOPEN a/b 0 done\nOPEN a/c 0 done\nADD a/c q 2"])
  client.chunk_size = 1
  for request in ["TAKE q 30", "RETRY 4 1 5", "CANCEL a"] { _ = client.send(request) }
  expect client.send("STATUS a").starts_with("OK canceling waiting=1 ")
  client.pass(5s)
  expect client.send("STATUS a")
    == "OK canceled waiting=0 running=0 succeeded=0 failed=0 canceled=1 failures=3 allowance=0"
}

test "a follow-up keeps its delay when its batch is forgotten, and the one above it is canceled" {
  var client = Client.after(["OPEN a 0 other", "OPEN a/b 0 done", "SEAL a/b", "TAKE done 30"])
  expect client.send("RETRY 2 1 5") == "OK retry"
  for request in ["CANCEL a", "FORGET a"] { expect client.send(request) == "OK" }
  expect client.send("TAKE done 30") == "NONE"
  client.pass(5s)
  expect client.send("TAKE done 30") == "JOB 2 2 success a/b "
}

// ## Nested batches

test "a batch waits for its nested batches, and their follow-ups come before its own" {
  var client = Client.after(["OPEN a 0 done", "OPEN a/b 0 done", "OPEN a/b/c 0 done"])
  for request in ["ADD a/b/c q 1", "SEAL a", "SEAL a/b", "SEAL a/b/c"] {
    expect client.send(request) == "OK"
  }

  expect client.send("TAKE q 30") == "JOB 4 1 work a/b/c "
  expect client.send("TAKE done 30") == "NONE"
  expect client.send("ACK 4 1") == "OK"
  expect client.send("TAKE done 30") == "JOB 3 1 success a/b/c "
  expect client.send("TAKE done 30") == "JOB 2 1 success a/b "
  expect client.send("TAKE done 30") == "JOB 1 1 success a "
}

test "an open nested batch holds up its parent, even if it's empty" {
  var client = Client.after(["OPEN a 0 done", "OPEN a/b 0 nested", "SEAL a"])
  expect client.send("TAKE done 30") == "NONE"
  expect client.send("SEAL a/b") == "OK"
  expect client.send("TAKE done 30") == "JOB 1 1 success a "
}

test "each batch judges all the failures beneath it by its own allowance" {
  var client = Client.after(["OPEN a 2 done", "OPEN a/b 0 done", "OPEN a/b/c 1 done"])
  for request in ["ADD a/b/c q 1", "ADD a q 1", "SEAL a", "SEAL a/b", "SEAL a/b/c"] {
    expect client.send(request) == "OK"
  }

  for id in [4, 5] {
    _ = client.send("TAKE q 30")
    expect client.send("FAIL {id} 1") == "OK failed"
  }

  expect client.send("TAKE done 30") == "JOB 3 1 success a/b/c "
  expect client.send("TAKE done 30") == "JOB 2 1 failure a/b "
  expect client.send("TAKE done 30") == "JOB 1 1 success a "
}

test "a nested batch needs an open parent" {
  var client = Client.after(["OPEN a 0 done", "ADD a q 1", "SEAL a"])
  expect client.send("OPEN a/b 0 done") == "ERR sealed"
  expect client.send("OPEN x/b 0 done") == "ERR missing"
}

// ## Progress

test "progress counts every job beneath a batch once, and none from a batch with a similar name" {
  var client = Client.after([
    "OPEN a 5 done",
    "OPEN a/b 0 done",
    "OPEN a/c 0 done",
    "OPEN ab 0 done",
    "ADD a/b q 1",
    "ADD a/c q 1",
    "ADD a/c q 1",
    "ADD ab q 1",
    "ADD a q 1",
    "SEAL a/b",
    "TAKE q 30",
    "FAIL 5 1",
    "TAKE q 30",
    "ACK 6 1",
    "TAKE q 30",
    "TAKE q 30",
    "TAKE done 30",
  ])
  expect client.send("STATUS a")
    == "OK open waiting=1 running=1 succeeded=1 failed=1 canceled=0 failures=1 allowance=5"
  expect client.send("STATUS a/b")
    == "OK failed waiting=0 running=0 succeeded=0 failed=1 canceled=0 failures=1 allowance=0"
  expect client.send("STATUS b") == "ERR missing"
}

test "a batch's children are listed by name, 100 at a time" {
  var client = Client.after(["OPEN a 0 done", "OPEN b 0 done", "SEAL b"])
  for number in 100..=200 { expect client.send("OPEN a/{number} 0 done") == "OK" }
  expect client.send("OPEN a/200/deeper 0 done") == "OK"

  expect client.send("LIST /") == "OK 2\na open\nb succeeded"
  expect client.send("LIST a").starts_with("OK 100\na/100 open\n")
  expect client.send("LIST a a/199") == "OK 1\na/200 open"
  expect client.send("LIST c") == "ERR missing"
}

test "batches are listed in the order of their bytes, after a name that needn't be among them" {
  var client = Client {}
  for name in ["b", "a", "B", "a/x", "a/z"] { expect client.send("OPEN {name} 0 done") == "OK" }
  expect client.send("LIST /") == "OK 3\nB open\na open\nb open"
  expect client.send("LIST / a") == "OK 1\nb open"
  expect client.send("LIST a a/y") == "OK 1\na/z open"
  expect client.send("LIST a b") == "OK 0"
  expect client.send("LIST a B") == "OK 2\na/x open\na/z open"
}

// ## Groups

test "a group's steps take effect together or not at all" {
  var client = Client {}
  expect client.send("GROUP 3\nOPEN a 0 done\nADD a q 1\nADD b q 1") == "ERR missing 3"
  expect client.send("STATUS a") == "ERR missing"
  expect client.send("TAKE q 30") == "NONE"
}

test "a group that opens its batch can be sent again without adding its jobs twice" {
  var client = Client {}
  group = "GROUP 3\nOPEN a 0 done\nADD a q 1\nSEAL a"
  expect client.send(group) == "OK"
  expect client.send(group) == "ERR exists 1"
  expect client.send("STATUS a").starts_with("OK sealed waiting=1 ")
}

// ## Children

// Job 2 is running, and is the only member of the sealed batch `a`.
fn client_with_running_job() -> Client {
  Client.after(["OPEN a 0 done", "ADD a q 3 parent", "SEAL a", "TAKE q 30"])
}

test "a job's children join its sealed batch, and keep it from finishing" {
  var client = client_with_running_job()
  expect client.send("ACK 2 1 1\nADD a q 1 child") == "OK"
  expect client.send("TAKE done 30") == "NONE"
  expect client.send("TAKE q 30") == "JOB 3 1 work a child"
  expect client.send("ACK 3 1") == "OK"
  expect client.send("TAKE done 30") == "JOB 1 1 success a "
}

test "a job can put its children in a new nested batch" {
  var client = client_with_running_job()
  expect client.send("ACK 2 1 3\nOPEN a/b 0 done\nADD a/b q 1 child\nSEAL a/b") == "OK"
  expect client.send("TAKE done 30") == "NONE"
  expect client.send("TAKE q 30") == "JOB 4 1 work a/b child"
  expect client.send("ACK 4 1") == "OK"
  expect client.send("TAKE done 30") == "JOB 3 1 success a/b "
  expect client.send("TAKE done 30") == "JOB 1 1 success a "
}

test "a redelivered job's children are added once" {
  var client = client_with_running_job()
  expect client.send("FAIL 2 1") == "OK retry"
  expect client.send("TAKE q 30") == "JOB 2 2 work a parent"
  expect client.send("ACK 2 1 1\nADD a q 1 child") == "ERR stale"
  expect client.send("ACK 2 2 1\nADD a q 1 child") == "OK"
  expect client.send("ACK 2 2 1\nADD a q 1 child") == "ERR gone"
  expect client.send("STATUS a").starts_with("OK sealed waiting=1 running=0 succeeded=1 ")
}

test "if a child is refused, none is added, and the worker still holds the job" {
  var client = client_with_running_job()
  expect client.send("GROUP 3\nOPEN b 0 done\nADD b q 1\nSEAL b") == "OK"
  expect client.send("ACK 2 1 2\nADD a q 1\nADD b q 1") == "ERR sealed 2"
  expect client.send("STATUS a").starts_with("OK sealed waiting=0 running=1 succeeded=0 ")
  expect client.send("ACK 2 1") == "OK"
}

test "a follow-up can start the next batch, but can't add to the one that finished" {
  var client = Client.after(["OPEN a 0 done", "SEAL a", "TAKE done 30"])
  expect client.send("ACK 1 1 1\nADD a q 1") == "ERR finished 1"
  expect client.send("ACK 1 1 3\nOPEN b 0 done\nADD b q 1 next\nSEAL b") == "OK"
  expect client.send("TAKE q 30") == "JOB 3 1 work b next"
}

// ## Canceling

test "canceling drops every waiting job beneath a batch, and each batch queues its failure follow-up" {
  var client = Client.after([
    "OPEN a 9 done",
    "OPEN a/b 9 done",
    "OPEN a/b/c 9 done",
    "OPEN ab 0 done",
    "ADD a q 1",
    "ADD a/b/c q 1",
    "ADD ab q 1 spared",
    "SEAL a/b",
  ])
  expect client.send("CANCEL a") == "OK"
  expect client.send("CANCEL a") == "OK"
  expect client.send("STATUS a")
    == "OK canceled waiting=0 running=0 succeeded=0 failed=0 canceled=2 failures=4 allowance=9"
  expect client.send("TAKE q 30") == "JOB 7 1 work ab spared"
  expect client.send("TAKE q 30") == "NONE"
  expect client.send("TAKE done 30") == "JOB 3 1 failure a/b/c "
  expect client.send("TAKE done 30") == "JOB 2 1 failure a/b "
  expect client.send("TAKE done 30") == "JOB 1 1 failure a "
  expect client.send("TAKE done 30") == "NONE"
}

test "a canceled batch waits for a running job, which isn't retried and adds no children" {
  var client = client_with_running_job()
  expect client.send("CANCEL a") == "OK"
  expect client.send("STATUS a").starts_with("OK canceling waiting=0 running=1 ")
  expect client.send("EXTEND 2 1 30") == "OK canceled"
  expect client.send("TAKE done 30") == "NONE"

  expect client.send(each("FAIL 2 1", "ACK 2 1 1\nADD a q 1 child")) == "OK canceled"
  expect client.send("TAKE q 30") == "NONE"
  expect client.send("TAKE done 30") == "JOB 1 1 failure a "
}

test "canceling a nested batch counts against its parent, which carries on" {
  (allowance, verdict) = each((0, "failure"), (1, "success"))
  var client = Client.after(["OPEN a {allowance} done", "OPEN a/b 0 nested", "CANCEL a/b"])
  expect client.send("STATUS a").starts_with("OK open ")
  expect client.send("SEAL a") == "OK"
  expect client.send("TAKE done 30") == "JOB 1 1 {verdict} a "
}

test "canceling leaves a finished batch and its follow-up alone" {
  var client = Client.after(["OPEN a 0 done", "OPEN a/b 0 nested", "SEAL a/b"])
  expect client.send("CANCEL a/b") == "ERR finished"
  expect client.send("CANCEL a") == "OK"
  expect client.send("LIST a") == "OK 1\na/b succeeded"
  expect client.send("TAKE nested 30") == "JOB 2 1 success a/b "
  expect client.send("FAIL 2 1") == "OK retry"
}

test "a canceled batch takes nothing more" {
  var client = client_with_running_job()
  expect client.send("CANCEL a") == "OK"
  for request in ["ADD a q 1", "OPEN a/b 0 done", "ON a failure done", "SEAL a"] {
    expect client.send(request) == "ERR canceled"
  }
}

test "a cancellation holds everywhere beneath the batch, before the sweep gets there" {
  var client =
    Client.after(["OPEN a 0 done", "OPEN a/b 0 done", "OPEN a/c 9 done", "OPEN z 0 done"])
  for _ in 0..5 { expect client.send("ADD a/c q 1") == "OK" }
  for request in ["ADD z q 1 spared", "SEAL a/c", "TAKE q 30"] { _ = client.send(request) }

  client.chunk_size = 1
  expect client.send("CANCEL a") == "OK"
  expect client.send("LIST a") == "OK 2\na/b canceled\na/c canceling"
  expect client.send("STATUS a/c").starts_with("OK canceling waiting=4 running=1 ")
  expect client.send("ADD a/c q 1") == "ERR canceled"
  expect client.send("TAKE q 30") == "JOB 10 1 work z spared"
  expect client.send("ACK 5 1 1\nADD a/c q 1") == "OK canceled"
  expect client.send("STATUS a/c").starts_with("OK canceled waiting=0 running=0 succeeded=0 ")
}

// ## Forgetting

test "forgetting a finished batch frees its name, and keeps its follow-ups" {
  var client = Client.after(["OPEN a 0 done", "OPEN a/b 0 done", "OPEN ab 0 done", "SEAL a"])
  client.chunk_size = each(1, 2)
  expect client.send("FORGET a") == "ERR unfinished"
  expect client.send("SEAL a/b") == "OK"
  expect client.send("FORGET a") == "OK"
  expect client.send("STATUS a/b") == "ERR missing"
  expect client.send("LIST /") == "OK 1\nab open"

  expect client.send("OPEN a 0 done") == "OK"
  expect client.send("TAKE done 30") == "JOB 2 1 success a/b "
  expect client.send("TAKE done 30") == "JOB 1 1 success a "
  expect client.send("ACK 1 1") == "OK"
  expect client.send("STATUS a").starts_with("OK open waiting=0 running=0 succeeded=0 ")
}

test "a forgotten batch's sweep doesn't cancel a new batch with the same name" {
  var client = Client.after(["OPEN a 0 done", "ADD a q 1"])
  client.chunk_size = 1
  for request in ["CANCEL a", "FORGET a", "OPEN a 0 done"] { expect client.send(request) == "OK" }
  client.finish_sweeps()
  expect client.send("STATUS a").starts_with("OK open ")
}

test "a forgotten nested batch still counts in its parent" {
  var client = Client.after(["OPEN a 0 done", "OPEN a/b 0 nested", "ADD a/b q 1", "SEAL a/b"])
  for request in ["TAKE q 30", "FAIL 3 1", "FORGET a/b", "SEAL a"] { _ = client.send(request) }
  expect client.send("LIST a") == "OK 0"
  expect client.send("TAKE done 30") == "JOB 1 1 failure a "
}

// ## Records

// Adds jobs to an open batch, and fails each of them.
fn Client.fail_jobs(edit self, batch: Str, count: Int, payload: Str = "p") {
  for _ in 0..count {
    expect @send("ADD {batch} doomed 1 {payload}") == "OK"
    id = @send("TAKE doomed 30").split(' ').get(1)?.to_int() else panic("no job was delivered")
    expect @send("FAIL {id} 1 why") == "OK failed"
  }
}

// Returns the batch, the id and the copy of each record that a request lists.
fn Client.listed(edit self, request: Str) -> List<Text> {
  reply = @send(request)
  expect reply.starts_with("OK ")
  reply.lines().filter_map(line => {
    [batch, id, _, _, copy_id, ..] = line.split(' ').list() else return none
    "{batch} {id} {copy_id}"
  })
}

test "a record has the cause of its job's last delivery" {
  var client = Client.after(["OPEN a 0 done", "ADD a q 2 one", "ADD a q 2", "ADD a q 2 é 3"])
  for id in 2..=4 {
    _ = client.send("TAKE q 30")
    expect client.send("FAIL {id} 1 first") == "OK retry"
  }

  expect client.send("FAILED a") == "OK 0"
  for _ in 2..=4 { _ = client.send("TAKE q 30") }
  client.expire_lease(JobId(4))
  expect client.send("FAIL 3 2") == "OK failed"
  expect client.send("FAIL 2 2  two  words ") == "OK failed"
  expect client.send("FAILED a")
    == "OK 3\na 2 q 2 - one\nfail  two  words \na 3 q 2 - \nfail \na 4 q 2 - é 3\nexpired"
}

test "a record outlasts CANCEL, and a success, a canceled job and a follow-up leave none" {
  var client = Client.after(["OPEN a 0 done", "ADD a q 1", "ADD a q 1", "ADD a q 1"])
  client.fail_jobs("a", 1)
  for request in ["TAKE q 30", "TAKE q 30", "ACK 2 1", "CANCEL a"] { _ = client.send(request) }
  expect client.send("FAIL 3 1 stopped") == "OK canceled"
  _ = client.send("TAKE done 30")
  expect client.send("FAIL 1 1 later") == "OK retry"
  expect client.listed("FAILED a") == ["a 5 -"]
}

test "records are listed by name and then by id, without those of a batch with a similar name" {
  var client = Client {}
  for name in ["a", "a-b", "a0", "a/b", "a/b/c", "a/b.c"] {
    expect client.send("OPEN {name} 0 done") == "OK"
    client.fail_jobs(name, 1)
  }

  client.fail_jobs("a", 1)
  records: List<Text> = ["a 2 -", "a 13 -", "a/b 8 -", "a/b.c 12 -", "a/b/c 10 -"]
  (cursor, skipped) = each(
    ("", 0),
    (" A 99", 0),
    (" a 2", 1),
    (" a 3", 1),
    (" a-b 0", 2),
    (" a/b 8", 3),
    (" a0 0", 5),
  )
  expect client.listed("FAILED a{cursor}") == records[skipped..]
  expect client.listed("FAILED a/b") == ["a/b 8 -", "a/b/c 10 -"]
}

test "records are listed 100 at a time" {
  var client = Client.after(["OPEN a 0 done", "OPEN a/b 0 done"])
  for name in ["a", "a/b"] { client.fail_jobs(name, 51) }
  page = client.listed("FAILED a")
  expect page.size == 100 and page.last() == "a/b 102 -"
  expect client.listed("FAILED a a/b 102") == ["a/b 103 -", "a/b 104 -"]
}

test "a long page of records arrives whole" {
  var client = Client.after(["OPEN a 0 done"])
  payload = "p".repeat(16_384)
  client.fail_jobs("a", 5, payload)
  records = List.filled_by(5, index => "\na {index + 2} doomed 1 - {payload}\nfail why")
  expect client.send("FAILED a") == "OK 5{records.join("")}"
}

test "records go with their batch" {
  var client = Client.after(["OPEN a 0 done", "OPEN a/b 0 done"])
  for name in ["a", "a/b"] { client.fail_jobs(name, 1) }
  for request in ["SEAL a/b", "FORGET a/b"] { expect client.send(request) == "OK" }
  expect client.send("FAILED a/b") == "ERR missing"
  expect client.send("OPEN a/b 0 done") == "OK"
  expect client.listed("FAILED a") == ["a 3 -"]
}

test "a name that's used again has only its own records, before the purge and after it" {
  var client = Client.after(["OPEN a 0 done", "OPEN a/b 0 done"])
  client.chunk_size = 1
  client.fail_jobs("a/b", 5)
  for request in ["SEAL a/b", "FORGET a/b"] { expect client.send(request) == "OK" }
  expect client.send("FAILED a") == "OK 0"

  expect client.send("OPEN a/b 0 done") == "OK"
  client.fail_jobs("a/b", 1)
  expect client.purge("a")
  while client.purge("a") { expect client.listed("FAILED a") == ["a/b 9 -"] }
}

test "a FORGET that stops partway leaves each remaining batch all of its records" {
  names: List<Text> = ["a", "a/b", "a/c"]
  var client = Client { chunk_size: each(1..=4) }
  for name in names {
    expect client.send("OPEN {name} 0 done") == "OK"
    client.fail_jobs(name, 3)
  }

  for name in names { expect client.send("SEAL {name}") == "OK" }
  while not client.state.forget("a", client.chunk_size) {
    remaining = names.count(name => client.send("STATUS {name}") != "ERR missing")
    expect client.listed("FAILED a").size == 3 * remaining
  }
}

// ## Rerunning

// Jobs 4 and 5 have failed in `a/b`, and 6 in `a`. Both have finished, and `again` is open.
fn client_with_failures() -> Client {
  var client = Client.after(["OPEN a 9 done", "OPEN a/b 0 done", "OPEN again 0 done"])
  client.fail_jobs("a/b", 2)
  client.fail_jobs("a", 1)
  for request in ["SEAL a/b", each("SEAL a", "CANCEL a")] { expect client.send(request) == "OK" }
  client
}

test "a lone RERUN copies the first records that have no copy, and counts the rest" {
  var client = client_with_failures()
  client.quota.copies = 2
  expect client.send("RERUN a again") == "OK 2 1"
  expect client.listed("FAILED a") == ["a 6 7", "a/b 4 8", "a/b 5 -"]
  expect client.send("RERUN a/b again") == "OK 1 0"
  expect client.send("RERUN a again") == "OK 0 0"
}

test "a RERUN's source is checked first, and its target even if there's nothing to copy" {
  var client =
    Client.after(["OPEN a 0 done", "SEAL a", "OPEN b 0 done", "OPEN c 0 done", "CANCEL c"])
  expect client.send("RERUN nowhere c") == "ERR missing"
  expect client.send("RERUN b nowhere") == "ERR unfinished"
  expect client.send("RERUN a nowhere") == "ERR missing"
  expect client.send("RERUN a a") == "ERR finished"
  expect client.send("RERUN a c") == "ERR canceled"
}

test "a request's RERUNs share one limit, and a record that two of them cover counts once" {
  var client = client_with_failures()
  group = "GROUP 3\nRERUN a/b again\nRERUN a again\nRERUN a again"
  client.quota.copies = 2
  expect client.send(group) == "ERR too_many 2"
  expect client.listed("FAILED a") == ["a 6 -", "a/b 4 -", "a/b 5 -"]

  client.quota.copies = 3
  expect client.send(group) == "OK"
  expect client.listed("FAILED a") == ["a 6 9", "a/b 4 7", "a/b 5 8"]
}

test "a job's ACK can rerun into its own sealed batch, unless that was canceled" {
  var client = client_with_failures()
  for request in ["ADD again q 1", "SEAL again", "TAKE q 30"] { _ = client.send(request) }
  expect client.send("RERUN a again") == "ERR sealed"
  if each(true, false) {
    expect client.send("ACK 7 1 1\nRERUN a/b again") == "OK"
    expect client.listed("FAILED a/b") == ["a/b 4 8", "a/b 5 9"]
  } else {
    expect client.send("CANCEL again") == "OK"
    expect client.send("ACK 7 1 1\nRERUN a/b again") == "OK canceled"
    expect client.listed("FAILED a/b") == ["a/b 4 -", "a/b 5 -"]
  }
}

test "a copy that fails can be rerun, and a record keeps its copy whatever becomes of that" {
  var client = client_with_failures()
  for request in [
    "RERUN a again", "TAKE doomed 30", "FAIL 7 1", "CANCEL again", "OPEN third 0 done",
  ] {
    _ = client.send(request)
  }

  expect client.send("RERUN again third") == "OK 1 0"
  expect client.listed("FAILED again") == ["again 7 11"]
  expect client.send("FORGET again") == "OK"
  expect client.send("RERUN a third") == "OK 0 0"
  expect client.listed("FAILED a") == ["a 6 7", "a/b 4 8", "a/b 5 9"]
  expect client.send("TAKE doomed 30") == "JOB 11 1 work third p"
}

test "forgotten records that are still to be purged aren't copied or counted" {
  var client = Client.after(["OPEN again 0 done"])
  (client.chunk_size, client.quota.copies) = (1, 1)
  for round in 0..2 {
    if round > 0 { expect client.send("FORGET a") == "OK" }
    expect client.send("GROUP 2\nOPEN a 0 done\nOPEN a/b 0 done") == "OK"
    for name in ["a", "a/b"] {
      client.fail_jobs(name, 3)
      expect client.send("SEAL {name}") == "OK"
    }
  }

  for left in reverse 0..6 { expect client.send("RERUN a again") == "OK 1 {left}" }
  expect client.send("RERUN a again") == "OK 0 0"
  expect client.purge("a")
}

test "with room for only some copies, a lone RERUN makes those, and a GROUP none" {
  var client = Client.after(["OPEN a 0 done", "OPEN again 0 done"])
  client.fail_jobs("a", 3, "p".repeat(10_000))
  client.quota.bytes = 50_000
  expect client.send("GROUP 2\nSEAL a\nRERUN a again") == "ERR unavailable"
  expect client.send("SEAL a") == "OK"
  expect client.send("RERUN a again") == "OK 2 1"
}
