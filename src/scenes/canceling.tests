// Cancellations that are too large for one change, and the TAKEs that are behind their jobs.
import tasks
import server/scenarios { close, move_clock, power_loss, set_disk_fault, start, wait }
import ../main { begin_waiting, prepare, send, send_timed, with_server }

with scenarios

// Leaves that many jobs to be canceled with `a`, ahead of another batch's job in the queue `q`.
fn prepare_backlog(count: Size) {
  prepare(["OPEN a 0 top", "OPEN other 0 d", "ADD other w 3 x"])
  prepare(["GROUP {count}{"\nADD a q 3".repeat(count)}", "ADD other q 3 y"])
}

test "a large cancellation is carried through, even across a power failure" {
  with_server(() => {
    prepare(["GROUP 2502\nOPEN a 0 done\nOPEN a/b 0 done{"\nADD a/b q 1".repeat(2_500)}"])
    set_disk_fault(:slow(1s))
    expect send("operator", "CANCEL a") == "OK"
    expect send("operator", "STATUS a").starts_with("OK canceling ")
    power_loss()
    set_disk_fault(:ok)
    start([])

    expect send("publisher", "TAKE done 30 5") == "JOB 2 1 failure a/b "
    expect send("publisher", "STATUS a")
      == "OK canceled waiting=0 running=0 succeeded=0 failed=0 canceled=2500 failures=2501 allowance=0"
  })
}

test "a large cancellation is carried through, however the clock is set" {
  (shift, restarts) = (each(-8760h, -1h, -30s, 1h), each(false, true))
  with_server(() => {
    prepare(["GROUP 2501\nOPEN a 0 done{"\nADD a q 1".repeat(2_500)}"])
    set_disk_fault(:slow(1s))
    expect send("operator", "CANCEL a") == "OK"
    move_clock(shift)
    if restarts { power_loss() }
    set_disk_fault(:ok)
    if restarts { start([]) }

    expect send("publisher", "TAKE done 30 5") == "JOB 1 1 failure a "
  })
}

test "a TAKE gets past a thousand canceled jobs" {
  with_server(() => {
    prepare_backlog(1_000)
    prepare(["CANCEL a"])
    expect send("worker", "TAKE q 60") == "JOB 1004 1 work other y"
  })
}

test "a TAKE with no wait doesn't wait for a long cancellation, and costs no job a try" {
  with_server(() => {
    prepare_backlog(4_000)
    set_disk_fault(:slow(200ms))
    prepare(["CANCEL a"])
    (reply, time) = send_timed("worker", "TAKE q 60")
    expect time <= 2s and reply == "NONE"
    expect send("worker", "TAKE q 60 300") == "JOB 4004 1 work other y"
  })
}

test "a TAKE replies soon after its wait ends, whatever is ahead of it and however many ask" {
  set_time_limit(120s)
  (backlog, workers, wait_seconds) = (each(150, 3_000), each(1, 4), each(0, 1, 3))
  patience = Duration.from_seconds(wait_seconds)
  job = "JOB {backlog + 4} 1 work other y"
  with_server(() => {
    prepare_backlog(backlog)
    set_disk_fault(:slow(250ms))
    prepare(["CANCEL a"])
    replies = simulate(only: [], () => {
      tasks.map_index(workers, i => send_timed("worker-{i}", "TAKE q 600 {wait_seconds}"))
    })

    for (reply, time) in replies {
      expect time <= patience + 2s
      expect reply == job or (reply == "NONE" and time >= patience)
    }

    // If nobody got the job, they all tried for a second, and it still has all of its tries.
    if replies.all(((reply, _)) => reply == "NONE") {
      expect replies.all(((_, time)) => time >= 1s)
      expect send_timed("later", "TAKE q 600 300").0 == job
    }
  })
}

test "a worker that hangs up while canceled jobs are being dropped doesn't use up a job's try" {
  with_server(() => {
    prepare_backlog(4_000)
    set_disk_fault(:slow(200ms))
    prepare(["CANCEL a"])
    begin_waiting("quitter", "q")
    close("quitter")
    wait(20s)
    expect send("worker", "TAKE q 60") == "JOB 4004 1 work other y"
  })
}
