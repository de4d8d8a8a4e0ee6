// Leases, and their ends.
import server/scenarios { power_loss, set_disk_fault, start, wait }
import ../main { prepare, send, with_server }

with scenarios

test "a job is redelivered when its lease runs out, and its first worker is then refused" {
  with_server(() => {
    prepare(["OPEN a 0 done", "ADD a q 2 one"])
    expect send("slow", "TAKE q 10") == "JOB 2 1 work a one"
    wait(9s)
    expect send("fast", "TAKE q 10") == "NONE"
    wait(2s)
    expect send("fast", "TAKE q 10") == "JOB 2 2 work a one"
    for request in ["ACK 2 1", "FAIL 2 1", "EXTEND 2 1 10"] {
      expect send("slow", request) == "ERR stale"
    }

    expect send("fast", "ACK 2 2") == "OK"
  })
}

test "a worker can extend its lease" {
  with_server(() => {
    prepare(["OPEN a 0 done", "ADD a q 1 one"])
    _ = send("worker", "TAKE q 10")
    expect send("worker", "EXTEND 2 1 40") == "OK"
    wait(39s)
    expect send("worker", "ACK 2 1") == "OK"
  })
}

test "an EXTEND holds, even if the old lease runs out while it's being saved" {
  with_server(() => {
    prepare(["OPEN a 0 done", "ADD a q 1 one"])
    _ = send("worker", "TAKE q 10")
    wait(9s)
    set_disk_fault(:slow(2s))
    expect send("worker", "EXTEND 2 1 100") == "OK"
    wait(10s)
    expect send("worker", "ACK 2 1") == "OK"
  })
}

test "a lease survives a restart, and when the last one runs out the job has failed" {
  with_server(() => {
    prepare(["OPEN a 0 done", "ADD a q 1 one", "SEAL a"])
    _ = send("before", "TAKE q 20")
    power_loss()
    start([])
    expect send("after", "TAKE q 20") == "NONE"
    expect send("after", "TAKE done 20") == "NONE"
    wait(21s)
    expect send("after", "TAKE done 20") == "JOB 1 1 failure a "
  })
}
