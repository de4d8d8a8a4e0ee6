// The records of failed jobs, and rerunning and forgetting them.
import runtime
import server/scenarios { power_loss, set_disk_fault, start, write_bytes }
import ../main {
  begin_waiting, prepare, prepare_failures, prepare_running_job, receive, send, with_server,
}

with scenarios

// Job 3 has failed in `night/users`, which tolerated that and has finished. Job 4 has failed twice
// in the sealed batch `night`, where job 5 is still waiting.
fn prepare_night() {
  group = [
    "GROUP 7",
    "OPEN night 0 done",
    "OPEN night/users 5 parts",
    "ADD night/users w 1 page 1",
    "ADD night w 2 the index",
    "ADD night slow 1 the archive",
    "SEAL night/users",
    "SEAL night",
  ].join("\n")
  expect send("client", group) == "OK"
  expect send("client", "TAKE w 60") == "JOB 3 1 work night/users page 1"
  expect send("client", "FAIL 3 1") == "OK failed"
  expect send("client", "TAKE w 60") == "JOB 4 1 work night the index"
  expect send("client", "FAIL 4 1 timed out") == "OK retry"
  expect send("client", "TAKE w 60") == "JOB 4 2 work night the index"
  expect send("client", "FAIL 4 2 disk is full") == "OK failed"
}

// The same, once job 5's lease has run out, and the night's follow-up is running.
fn prepare_finished_night() {
  prepare_night()
  expect send("client", "TAKE slow 1") == "JOB 5 1 work night the archive"
  expect send("client", "TAKE done 600 5") == "JOB 1 1 failure night "
}

// The same, once job 3 has been copied to `again` as 7, and the follow-up's ACK has copied 4 and 5
// to `morning` as 9 and 10. The server has then lost its power and started again.
fn prepare_rerun_night() {
  prepare_finished_night()
  prepare(["OPEN again 0 parts", "RERUN night/users again"])
  expect send("client", "ACK 1 1 3\nOPEN morning 0 done\nRERUN night morning\nSEAL morning") == "OK"
  power_loss()
  start([])
}

test "a record has only its job's last reason, and is listed before its batch finishes" {
  with_server(() => {
    prepare_night()
    expect send("client", "FAILED night")
      == [
        "OK 2",
        "night 4 w 2 - the index",
        "fail disk is full",
        "night/users 3 w 1 - page 1",
        "fail ",
      ].join("\n")
  })
}

test "FAILED needs its batch, and RERUN checks its source before its target" {
  with_server(() => {
    prepare_night()
    expect send("client", "FAILED nowhere") == "ERR missing"
    expect send("client", "RERUN night nowhere") == "ERR unfinished"
    expect send("client", "RERUN night/users nowhere") == "ERR missing"
    expect send("client", "RERUN night/users night") == "ERR sealed"
  })
}

test "a lease that runs out leaves a record, which is listed after an earlier one" {
  with_server(() => {
    prepare_finished_night()
    expect send("client", "FAILED night night 4")
      == [
        "OK 2",
        "night 5 slow 1 - the archive",
        "expired",
        "night/users 3 w 1 - page 1",
        "fail ",
      ].join("\n")
  })
}

test "a GROUP that's refused copies nothing" {
  with_server(() => {
    prepare_finished_night()
    records = send("client", "FAILED night")
    expect send("client", "GROUP 3\nOPEN again 0 parts\nRERUN night again\nSEAL nowhere")
      == "ERR missing 3"
    expect send("client", "FAILED night") == records
    expect send("client", "OPEN again 0 parts") == "OK"
    expect send("client", "RERUN night/users again") == "OK 1 0"
    expect send("client", "TAKE w 60") == "JOB 7 1 work again page 1"
  })
}

test "a failure that was tolerated can be rerun, once" {
  with_server(() => {
    prepare_finished_night()
    prepare(["OPEN again 0 parts"])
    expect send("client", "RERUN night/users again") == "OK 1 0"
    expect send("client", "RERUN night/users again") == "OK 0 0"
  })
}

test "a follow-up's ACK reruns the jobs that have no copy, and that survives a power failure" {
  with_server(() => {
    prepare_rerun_night()
    expect send("after", "FAILED night")
      == [
        "OK 3",
        "night 4 w 2 9 the index",
        "fail disk is full",
        "night 5 slow 1 10 the archive",
        "expired",
        "night/users 3 w 1 7 page 1",
        "fail ",
      ].join("\n")
    expect send("after", "STATUS morning")
      == "OK sealed waiting=2 running=0 succeeded=0 failed=0 canceled=0 failures=0 allowance=0"
  })
}

test "a canceled copy leaves no record" {
  with_server(() => {
    prepare_rerun_night()
    expect send("after", "TAKE w 60") == "JOB 7 1 work again page 1"
    expect send("after", "CANCEL again") == "OK"
    expect send("after", "FAIL 7 1 stopped") == "OK canceled"
    expect send("after", "FAILED again") == "OK 0"
  })
}

test "copies that succeed finish their own batch, and leave the first one as it was" {
  with_server(() => {
    prepare_rerun_night()
    expect send("after", "CANCEL again") == "OK"
    expect send("after", "TAKE w 60") == "JOB 9 1 work morning the index"
    expect send("after", "ACK 9 1") == "OK"
    expect send("after", "TAKE slow 60") == "JOB 10 1 work morning the archive"
    expect send("after", "ACK 10 1") == "OK"
    expect send("after", "TAKE done 60") == "JOB 8 1 success morning "
    expect send("after", "STATUS night")
      == "OK failed waiting=0 running=0 succeeded=0 failed=3 canceled=0 failures=3 allowance=0"
  })
}

test "records that have copies are forgotten with their batch" {
  with_server(() => {
    prepare_rerun_night()
    expect send("after", "FORGET night/users") == "OK"
    expect send("after", "FAILED night night 4") == "OK 1\nnight 5 slow 1 10 the archive\nexpired"
    expect send("after", "FORGET night") == "OK"
    expect send("after", "OPEN night 0 done") == "OK"
    expect send("after", "FAILED night") == "OK 0"
  })
}

test "when memory is full, RERUN is refused, but jobs are recorded, listed and forgotten" {
  with_server(() => {
    prepare_running_job()
    prepare(["OPEN again 0 done"])
    runtime.simulate_memory_shortage(true)
    expect send("client", "FAIL 2 1 why") == "OK failed"
    expect send("client", "RERUN a nowhere") == "ERR missing"
    expect send("operator", each("RERUN a again", "GROUP 1\nRERUN a again")) == "ERR unavailable"
    expect send("client", "FAILED a") == "OK 1\na 2 parents 1 - \nfail "
    expect send("client", "FORGET a") == "OK"
  })
}

test "a waiting worker gets a copy at once" {
  with_server(() => {
    prepare_failures(1)
    begin_waiting("worker", "q")
    prepare(["OPEN again 0 done", "RERUN a again"])
    expect receive("worker") == "JOB 4 1 work again p"
  })
}

test "a power failure during a large FORGET leaves none of the batch's records to be seen" {
  with_server(() => {
    prepare_failures(350)
    set_disk_fault(:slow(1s))
    expect write_bytes("operator", "FORGET a\n", 1500ms).bytes().is_empty()
    power_loss()
    set_disk_fault(:ok)
    start([])

    expect send("after", "OPEN a 0 done") == "OK"
    expect send("after", "FAILED a") == "OK 0"
  })
}
