// What survives a restart.
import server/scenarios { power_loss, start }
import ../main { ack_with_children, drain, prepare, prepare_running_job, send, with_server }

with scenarios

test "batches and their progress survive a power failure" {
  with_server(() => {
    prepare(["OPEN export 1 done", "OPEN export/users 0 done"])
    for _ in 0..4 { prepare(["ADD export/users q 1"]) }
    for _ in 0..3 { _ = send("before", "TAKE q 60") }
    prepare(["ACK 3 1", "FAIL 4 1"])

    power_loss()
    start([])
    expect send("after", "OPEN export 0 done") == "ERR exists"
    expect send("after", "STATUS export")
      == "OK open waiting=1 running=1 succeeded=1 failed=1 canceled=0 failures=1 allowance=1"
  })
}

test "a registered follow-up survives a power failure" {
  (answer, queue, follow_up) = each(
    ("ACK 2 1", "publish", "JOB 1 1 success a all well"),
    ("FAIL 2 1", "alerts", "JOB 1 1 failure a oh no"),
  )

  with_server(() => {
    prepare(["OPEN a 0 done", "ON a success publish all well", "ON a failure alerts oh no"])
    prepare(["ADD a q 1", "SEAL a"])
    expect send("before", "TAKE q 600") == "JOB 2 1 work a "

    power_loss()
    start([])
    expect send("after", answer).starts_with("OK")
    expect send("after", "TAKE {queue} 600") == follow_up
  })
}

test "a restart doesn't bring an id back into use, even if nothing is left that had it" {
  with_server(() => {
    prepare_running_job()
    prepare(["ACK 2 1"])
    expect drain("done") == ["success a"]
    prepare(["ACK 1 1", "FORGET a"])

    power_loss()
    start([])
    expect send("after", "GROUP 2\nOPEN a 0 done\nADD a parents 1") == "OK"
    expect send("after", "TAKE parents 600") == "JOB 4 1 work a "
    expect send("after", ack_with_children) == "ERR gone"
  })
}
