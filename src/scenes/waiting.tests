// Workers that wait for a job.
import server/scenarios { checkpoint, close, send_sigterm, wait, write_bytes }
import ../main { begin_waiting, prepare, receive, send, send_timed, with_server }

with scenarios

test "waiting workers get jobs at once, in the order they asked" {
  with_server(() => {
    for worker in ["first", "second", "third"] { begin_waiting(worker, "q") }
    prepare(["GROUP 3\nOPEN a 0 done\nADD a q 1 one\nADD a q 1 two"])
    expect [receive("first"), receive("second")].sorted()
      == ["JOB 2 1 work a one", "JOB 3 1 work a two"]
    expect receive("third") == ""
    wait(60s)
    expect receive("third") == "NONE"
  })
}

test "a waiting worker gets a follow-up, or a job whose lease ran out" {
  with_server(() => {
    prepare(["OPEN a 0 done", "ADD a q 2 one", "SEAL a"])
    _ = send("slow", "TAKE q 5")
    begin_waiting("spare", "q")
    begin_waiting("publisher", "done")
    wait(7s)
    expect receive("spare") == "JOB 2 2 work a one"

    // The first reply isn't held back while the second request waits.
    expect send("spare", "ACK 2 2\nTAKE q 10 60") == "OK"
    expect receive("publisher") == "JOB 1 1 success a "
  })
}

test "a worker waits for its own queue's job, even if another queue's name has the same hash" {
  (other, own) = ("colliding-queue-1", "wkeiaaaaZ1GMo0071")
  with_server(() => {
    prepare(["OPEN a 0 done", "ADD a {other} 1 x"])
    (reply, time) = send_timed("worker", "TAKE {own} 60 2")
    expect reply == "NONE" and 2s <= time <= 4s

    expect write_bytes("worker", "TAKE {own} 60 30\n", 100ms).bytes().is_empty()
    prepare(["ADD a {own} 1 y"])
    expect receive("worker") == "JOB 3 1 work a y"
  })
}

test "a worker that hangs up while it waits doesn't use up a job's try" {
  with_server(() => {
    begin_waiting("quitter", "q")
    close("quitter")
    prepare(["OPEN a 0 done", "ADD a q 1 one"])
    expect send("worker", "TAKE q 10") == "JOB 2 1 work a one"
  })
}

test "a shutdown doesn't wait for a waiting worker" {
  with_server(() => {
    begin_waiting("worker", "q")
    since = checkpoint()
    send_sigterm()
    expect since.exit_codes() == [0] and checkpoint().at - since.at < 2000
    expect receive("worker") == "NONE"
  })
}
