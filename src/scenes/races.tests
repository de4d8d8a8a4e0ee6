// Clients that act at the same time.
import tasks
import server/scenarios
import ../main {
  ack_with_children, drain, prepare, prepare_for_delays, prepare_running_job, send, with_server,
}

with scenarios

test "when workers ask at once, only one gets the job" {
  with_server(() => {
    prepare(["OPEN a 0 done", "ADD a q 1"])
    replies = simulate(only: [], () => tasks.map_index(3, i => send("worker-{i}", "TAKE q 600")))
    expect replies.sorted() == ["JOB 2 1 work a ", "NONE", "NONE"]
  })
}

test "when a job is acknowledged twice at once, its children are added once" {
  with_server(() => {
    prepare_running_job()
    replies =
      simulate(only: [], () => tasks.map_index(2, i => send("worker-{i}", ack_with_children)))
    expect replies.sorted() == ["ERR gone", "OK"]
    expect drain("q") == ["work a", "work a/b"]
  })
}

test "when the last jobs end as their batch is sealed, one follow-up is queued" {
  with_server(() => {
    prepare(["GROUP 3\nOPEN a 0 done\nADD a q 1\nADD a q 1"])
    expect drain("q").size == 2
    replies = simulate(only: [], () => {
      tasks.map(["ACK 2 1", "FAIL 3 1", "SEAL a"], request => send(request, request))
    })

    expect replies == ["OK", "OK failed", "OK"]
    expect drain("done") == ["failure a"]
  })
}

test "when a cancellation races with an acknowledgment, no child is left to run" {
  with_server(() => {
    prepare_running_job()
    replies = simulate(only: [], () => {
      tasks.map([ack_with_children, "CANCEL a"], request => send(request[..3], request))
    })

    expect drain("q").is_empty()
    expect (replies[0], replies[1], drain("done"))
      == if replies[0] == "OK" {
        ("OK", "OK", ["failure a/b", "failure a"])
      } else {
        ("OK canceled", "OK", ["failure a"])
      }
  })
}

test "when a RETRY races with a FAIL and a TAKE, the job is only handed out if the FAIL won" {
  with_server(() => {
    prepare_for_delays(1)
    replies = simulate(only: [], () => {
      tasks.map(["RETRY 2 1 600", "FAIL 2 1", "TAKE q 600 5"], request => send(request, request))
    })

    expect replies == ["OK retry", "ERR stale", "NONE"]
      or replies == ["ERR stale", "OK retry", "JOB 2 2 work a "]
  })
}

test "when RERUNs with overlapping sources race, each failed job is copied once" {
  with_server(() => {
    prepare(["GROUP 6\nOPEN a 0 done\nOPEN a/b 0 done\nADD a q 1\nADD a/b q 1\nSEAL a/b\nSEAL a"])
    expect drain("q").size == 2
    prepare(["FAIL 3 1", "FAIL 4 1", "OPEN again 0 done"])
    replies = simulate(only: [], () => {
      requests = ["RERUN a again", "RERUN a/b again", "GROUP 1\nRERUN a again"]
      tasks.map_index(3, i => send("operator-{i}", requests[i]))
    })

    expect replies.all(reply => reply.starts_with("OK"))
    expect drain("q") == ["work again", "work again"]
  })
}
