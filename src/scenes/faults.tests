// Crashes and a failing disk. Each test runs many times, with a different fault inside `simulate`.
// The client then sends its request again, as it would after losing a reply.
import server/scenarios { power_loss, start, wait, write_bytes_until }
import ../main {
  ack_with_children, drain, prepare, prepare_failures, prepare_for_delays, prepare_running_job,
  send, with_server,
}

with scenarios

test "whatever fails, a job's children are added once" {
  with_server(() => {
    prepare_running_job()
    first_reply = simulate(() => send("worker", ack_with_children))

    second_reply = send("retry", ack_with_children)
    if first_reply == "OK" { expect second_reply == "ERR gone" }
    if first_reply == "ERR unavailable" { expect second_reply == "OK" }
    expect send("retry", "STATUS a").starts_with("OK sealed waiting=2 running=0 succeeded=1 ")
    expect drain("q") == ["work a", "work a/b"]
    expect drain("done").is_empty()
  })
}

test "whatever fails, each batch queues exactly one follow-up" {
  with_server(() => {
    prepare_running_job()
    prepare(["ACK 2 1 3\nOPEN a/b 1 done\nADD a/b q 1\nSEAL a/b"])
    expect send("producer", "TAKE q 3600") == "JOB 4 1 work a/b "
    _ = simulate(() => send("worker", "FAIL 4 1 why"))

    expect send("retry", "FAIL 4 1 why") is "OK failed" | "ERR gone"
    power_loss()
    start([])
    expect drain("done") == ["success a/b", "failure a"]
    expect send("reader", "FAILED a") == "OK 1\na/b 4 q 1 - \nfail why"
  })
}

test "whatever fails, a confirmed cancellation holds" {
  with_server(() => {
    prepare_running_job()
    prepare([ack_with_children])
    if simulate(() => send("operator", "CANCEL a")) != "OK" {
      expect send("retry", "CANCEL a") == "OK"
    }

    expect drain("q").is_empty()
    expect drain("done") == ["failure a/b", "failure a"]
  })
}

test "whatever fails, a lease that runs out is counted once" {
  with_server(() => {
    prepare(["GROUP 3\nOPEN a 1 done\nADD a q 1\nSEAL a"])
    expect send("producer", "TAKE q 2") == "JOB 2 1 work a "
    simulate(() => wait(3s))

    wait(61s)  // The store tries a step that failed again within a minute.
    expect send("reader", "STATUS a")
      == "OK succeeded waiting=0 running=0 succeeded=0 failed=1 canceled=0 failures=1 allowance=1"
    expect drain("done") == ["success a"]
    expect send("reader", "FAILED a") == "OK 1\na 2 q 1 - \nexpired"
  })
}

test "whatever fails, a job isn't handed out before its delay is over, and is then handed out once" {
  with_server(() => {
    prepare_for_delays(1)
    earliest = Clock.now() + 200s
    first_reply = simulate(() => send("worker", "RETRY 2 1 200"))

    second_reply = send("retry", "RETRY 2 1 200")
    if first_reply == "OK retry" { expect second_reply == "ERR stale" }
    if first_reply == "ERR unavailable" { expect second_reply == "OK retry" }
    latest = Clock.now() + 202s
    wait(earliest - Clock.now() - 1ms)
    expect send("early", "TAKE q 600") == "NONE"
    wait(latest - Clock.now())
    expect send("late", "TAKE q 600") == "JOB 2 2 work a "
    expect send("late", "TAKE q 600") == "NONE"
  })
}

test "whatever fails as a delay ends, its job joins its queue once" {
  with_server(() => {
    prepare_for_delays(2)
    prepare(["RETRY 2 1 2", "RETRY 3 1 600"])
    simulate(() => wait(3s))

    wait(2s)
    expect send("after", "TAKE q 600") == "JOB 2 2 work a "
    expect send("after", "TAKE q 600") == "NONE"
  })
}

test "whatever fails, a group that's sent again adds its jobs once" {
  with_server(() => {
    group = "GROUP 4\nOPEN a 0 done\nADD a q 1\nADD a q 1\nSEAL a"
    first_reply = simulate(() => send("producer", group))

    second_reply = send("retry", group)
    if first_reply == "OK" { expect second_reply == "ERR exists 1" }
    if first_reply == "ERR unavailable" { expect second_reply == "OK" }
    expect send("retry", "STATUS a").starts_with("OK sealed waiting=2 running=0 succeeded=0 ")
    expect drain("q") == ["work a", "work a"]
  })
}

test "whatever fails, a pipeline's requests take effect in order, and none is skipped" {
  with_server(() => {
    prepare(["OPEN a 0 done"])
    pipeline = "ADD a first 1\nADD a second 1\nADD a third 1\nSEAL a\n"
    replies = simulate(() => {
      write_bytes_until("client", pipeline, 10s, sent => sent.bytes().count(c => c == '\n') == 4)
    })
      .bytes()
      .utf8_lossy()

    var is_done = ["first", "second", "third"].map(queue => drain(queue) == ["work a"])
    is_done.push(not send("reader", "STATUS a").starts_with("OK open "))
    expect is_done.reversed().is_sorted()
    expect is_done.count(it => it) >= replies.count("OK")
  })
}

test "whatever fails, a failed job is copied once, and its record says whether it has been" {
  with_server(() => {
    prepare_failures(2)
    prepare(["OPEN again 0 done"])
    first_reply = simulate(() => send("operator", "RERUN a again"))

    second_reply = send("retry", "RERUN a again")
    if first_reply == "OK 2 0" { expect second_reply == "OK 0 0" }
    if first_reply == "ERR unavailable" { expect second_reply == "OK 2 0" }
    expect send("retry", "FAILED a") == "OK 2\na 2 q 1 5 p\nfail why\na 3 q 1 6 p\nfail why"
    expect drain("q") == ["work again", "work again"]
  })
}
