// These tests run the real main on a simulated network, disk and clock.
import runtime
import tasks
import server/scenarios {
  checkpoint, close, move_clock, power_loss, send_sigterm, set_disk_fault, start, wait, write_bytes,
  write_bytes_until,
}

with scenarios

fn with_server(scenario: fn()) {
  scenarios.run(main, settings: ["--listen", "127.0.0.1:8090"], scenario)
}

// Sends a request on the named connection, which stays open. Returns the reply, which is empty if
// there wasn't one.
fn send(connection: Str, request: Str) -> Text {
  write_bytes(connection, "{request}\n", 10s).bytes().utf8_lossy().trim_suffix("\n")
}

// Sends requests that all have to be accepted.
fn prepare(requests: [Str]) {
  for request in requests { expect send("producer", request).starts_with("OK") }
}

test "batches and their progress survive a power failure" {
  with_server(() => {
    prepare(["OPEN export 1 done", "OPEN export/users 0 done"])
    for _ in 0..4 { prepare(["ADD export/users q 1"]) }
    for _ in 0..3 { _ = send("before", "TAKE q 60") }
    prepare(["ACK 3 1", "FAIL 4 1"])

    power_loss()
    start([])
    expect send("after", "OPEN export 0 done") == "ERR exists"
    expect send("after", "STATUS export")
      == "OK open waiting=1 running=1 succeeded=1 failed=1 canceled=0 failures=1 allowance=1"
  })
}

test "a registered follow-up survives a power failure" {
  (answer, queue, follow_up) = each(
    ("ACK 2 1", "publish", "JOB 1 1 success a all well"),
    ("FAIL 2 1", "alerts", "JOB 1 1 failure a oh no"),
  )

  with_server(() => {
    prepare(["OPEN a 0 done", "ON a success publish all well", "ON a failure alerts oh no"])
    prepare(["ADD a q 1", "SEAL a"])
    expect send("before", "TAKE q 600") == "JOB 2 1 work a "

    power_loss()
    start([])
    expect send("after", answer).starts_with("OK")
    expect send("after", "TAKE {queue} 600") == follow_up
  })
}

test "a restart doesn't bring an id back into use, even if nothing is left that had it" {
  with_server(() => {
    prepare_running_job()
    prepare(["ACK 2 1"])
    expect drain("done") == ["success a"]
    prepare(["ACK 1 1", "FORGET a"])

    power_loss()
    start([])
    expect send("after", "GROUP 2\nOPEN a 0 done\nADD a parents 1") == "OK"
    expect send("after", "TAKE parents 600") == "JOB 4 1 work a "
    expect send("after", ack_with_children) == "ERR gone"
  })
}

test "a line that isn't a command closes the connection, and the lines after it aren't run" {
  with_server(() => {
    reply = write_bytes("stranger", "HELLO\nOPEN export 0 done\n", 1s)
    expect reply.bytes() == "ERR syntax\n" and reply.is_closed()
    expect send("client", "OPEN export 0 done") == "OK"
  })
}

test "a line that's too long closes the connection" {
  with_server(() => {
    reply = write_bytes("client", "OPEN {"x".repeat(30_000)} 0 done\n", 1s)
    expect reply.bytes() == "ERR too_long\n" and reply.is_closed()
  })
}

test "a line may end in CR LF" {
  with_server(() => {
    for request in ["OPEN a 007 done", "ADD a q 1 x"] {
      expect send("client", "{request}\r") == "OK"
    }

    expect send("client", "TAKE q 60\r") == "JOB 2 1 work a x"
    for request in ["GROUP 0", "ACK 2 1 0"] { expect send("client", "{request}\r") == "OK" }
    expect send("client", "STATUS a\r")
      == "OK open waiting=0 running=0 succeeded=1 failed=0 canceled=0 failures=0 allowance=7"
  })
}

test "a reason that's too long closes the connection, and leaves its job running" {
  with_server(() => {
    prepare(["OPEN a 0 done", "ADD a q 1 x"])
    expect send("first", "TAKE q 600") == "JOB 2 1 work a x"
    for (connection, size, word) in [("first", 1_025, "syntax"), ("second", 21_000, "too_long")] {
      reply = write_bytes(connection, "FAIL 2 1 {"r".repeat(size)}\n", 1s)
      expect reply.bytes() == "ERR {word}\n" and reply.is_closed()
    }

    expect send("third", "ACK 2 1") == "OK"
  })
}

test "a write is refused while the disk is full, and works afterward" {
  with_server(() => {
    set_disk_fault(:full)
    expect send("client", "OPEN export 0 done") == "ERR unavailable"
    set_disk_fault(:ok)
    expect send("retry", "OPEN export 0 done") == "OK"
  })
}

test "when memory is full, only a request that would add work is refused for that" {
  with_server(() => {
    prepare_running_job()
    runtime.simulate_memory_shortage(true)
    expect send("parent", ack_with_children) == "ERR unavailable"
    expect send("client", "GROUP 1\nOPEN a 0 done") == "ERR exists 1"
    expect send("client", "CANCEL a") == "OK"
    expect send("client", ack_with_children) == "OK canceled"
    expect send("client", ack_with_children) == "ERR gone"
    expect drain("done") == ["failure a"]
  })
}

test "no step runs if its group is malformed or cut off" {
  with_server(() => {
    expect send("typo", "GROUP one\nOPEN a 0 done") == "ERR syntax"
    expect send("typo in a step", "GROUP 3\nOPEN b 0 done\nADD b\nOPEN c 0 done") == "ERR syntax"
    expect send("quitter", "GROUP 2\nOPEN d 0 done") == ""
    close("quitter")
    expect send("client", "LIST /") == "OK 0"
  })
}

test "a request that takes over a minute to arrive loses its connection, and isn't run" {
  with_server(() => {
    for line in ["GROUP 3", "OPEN a 0 done", "ADD a q 1"] {
      expect write_bytes("slow", "{line}\n", 19s).bytes().is_empty()
    }

    reply = write_bytes("slow", "", 5s)
    expect reply.bytes().is_empty() and reply.is_closed()
    expect send("client", "LIST /") == "OK 0"
  })
}

test "a request with a refused step saves none of its steps" {
  with_server(() => {
    prepare_running_job()
    expect send("producer", "GROUP 3\nOPEN b 0 done\nADD b q 1\nADD a q 1") == "ERR sealed 3"
    expect send("producer", "STATUS b") == "ERR missing"

    expect send("worker", "ACK 2 1 2\nADD a q 1\nADD b q 1") == "ERR missing 2"
    expect send("worker", "ACK 2 1 1\nADD a q 1") == "OK"
    expect drain("q") == ["work a"]
  })
}

// ## Leases

test "a job is redelivered when its lease runs out, and its first worker is then refused" {
  with_server(() => {
    prepare(["OPEN a 0 done", "ADD a q 2 one"])
    expect send("slow", "TAKE q 10") == "JOB 2 1 work a one"
    wait(9s)
    expect send("fast", "TAKE q 10") == "NONE"
    wait(2s)
    expect send("fast", "TAKE q 10") == "JOB 2 2 work a one"
    for request in ["ACK 2 1", "FAIL 2 1", "EXTEND 2 1 10"] {
      expect send("slow", request) == "ERR stale"
    }

    expect send("fast", "ACK 2 2") == "OK"
  })
}

test "a worker can extend its lease" {
  with_server(() => {
    prepare(["OPEN a 0 done", "ADD a q 1 one"])
    _ = send("worker", "TAKE q 10")
    expect send("worker", "EXTEND 2 1 40") == "OK"
    wait(39s)
    expect send("worker", "ACK 2 1") == "OK"
  })
}

test "an EXTEND holds, even if the old lease runs out while it's being saved" {
  with_server(() => {
    prepare(["OPEN a 0 done", "ADD a q 1 one"])
    _ = send("worker", "TAKE q 10")
    wait(9s)
    set_disk_fault(:slow(2s))
    expect send("worker", "EXTEND 2 1 100") == "OK"
    wait(10s)
    expect send("worker", "ACK 2 1") == "OK"
  })
}

test "a lease survives a restart, and when the last one runs out the job has failed" {
  with_server(() => {
    prepare(["OPEN a 0 done", "ADD a q 1 one", "SEAL a"])
    _ = send("before", "TAKE q 20")
    power_loss()
    start([])
    expect send("after", "TAKE q 20") == "NONE"
    expect send("after", "TAKE done 20") == "NONE"
    wait(21s)
    expect send("after", "TAKE done 20") == "JOB 1 1 failure a "
  })
}

// ## Waiting for a job

// Returns what arrives on a connection within a tenth of a second.
fn receive(connection: Str) -> Text {
  write_bytes(connection, "", 100ms).bytes().utf8_lossy().trim_suffix("\n")
}

fn begin_waiting(connection: Str, queue: Str) {
  expect write_bytes(connection, "TAKE {queue} 10 60\n", 100ms).bytes().is_empty()
}

test "waiting workers get jobs at once, in the order they asked" {
  with_server(() => {
    for worker in ["first", "second", "third"] { begin_waiting(worker, "q") }
    prepare(["GROUP 3\nOPEN a 0 done\nADD a q 1 one\nADD a q 1 two"])
    expect [receive("first"), receive("second")].sorted()
      == ["JOB 2 1 work a one", "JOB 3 1 work a two"]
    expect receive("third") == ""
    wait(60s)
    expect receive("third") == "NONE"
  })
}

test "a waiting worker gets a follow-up, or a job whose lease ran out" {
  with_server(() => {
    prepare(["OPEN a 0 done", "ADD a q 2 one", "SEAL a"])
    _ = send("slow", "TAKE q 5")
    begin_waiting("spare", "q")
    begin_waiting("publisher", "done")
    wait(7s)
    expect receive("spare") == "JOB 2 2 work a one"

    // The first reply isn't held back while the second request waits.
    expect send("spare", "ACK 2 2\nTAKE q 10 60") == "OK"
    expect receive("publisher") == "JOB 1 1 success a "
  })
}

test "a worker waits for its own queue's job, even if another queue's name has the same hash" {
  (other, own) = ("colliding-queue-1", "wkeiaaaaZ1GMo0071")
  with_server(() => {
    prepare(["OPEN a 0 done", "ADD a {other} 1 x"])
    (reply, time) = send_timed("worker", "TAKE {own} 60 2")
    expect reply == "NONE" and 2s <= time <= 4s

    expect write_bytes("worker", "TAKE {own} 60 30\n", 100ms).bytes().is_empty()
    prepare(["ADD a {own} 1 y"])
    expect receive("worker") == "JOB 3 1 work a y"
  })
}

test "a worker that hangs up while it waits doesn't use up a job's try" {
  with_server(() => {
    begin_waiting("quitter", "q")
    close("quitter")
    prepare(["OPEN a 0 done", "ADD a q 1 one"])
    expect send("worker", "TAKE q 10") == "JOB 2 1 work a one"
  })
}

test "a shutdown doesn't wait for a waiting worker" {
  with_server(() => {
    begin_waiting("worker", "q")
    since = checkpoint()
    send_sigterm()
    expect since.exit_codes() == [0] and checkpoint().at - since.at < 2000
    expect receive("worker") == "NONE"
  })
}

// ## Delays

// Waits for the reply to a TAKE, and checks that it comes within two seconds of `delay_end`.
fn take_after_delay(connection: Str, queue: Str, delay_end: Moment) -> Text {
  reply = send(connection, "TAKE {queue} 60 9")
  arrival = Clock.now() - 100ms  // `send` waits that long for more.
  expect delay_end <= arrival <= delay_end + 2s
  reply
}

// Job 2 of the sealed batch `night` has just been delayed, and has one try left. Job 3 is waiting,
// and has three. Returns when the delay ends.
fn prepare_delayed_page() -> Moment {
  prepare(["GROUP 4\nOPEN night 0 done\nADD night w 2 page 1\nADD night w 3 page 2\nSEAL night"])
  expect send("client", "TAKE w 60") == "JOB 2 1 work night page 1"
  delay_end = Clock.now() + 4s
  expect send("client", "RETRY 2 1 4 rate limited") == "OK retry"
  delay_end
}

// The same, once job 3 is running, and job 2 has come back and is on its last try.
fn prepare_last_try() {
  _ = prepare_delayed_page()
  for job in ["3 1 work night page 2", "2 2 work night page 1"] {
    expect send("client", "TAKE w 60 9") == "JOB {job}"
  }
}

test "a delayed job counts as waiting, and the one behind it is handed out" {
  with_server(() => {
    _ = prepare_delayed_page()
    expect send("client", "TAKE w 60") == "JOB 3 1 work night page 2"
    expect send("client", "TAKE w 60") == "NONE"
    expect send("client", "STATUS night")
      == "OK sealed waiting=1 running=1 succeeded=0 failed=0 canceled=0 failures=0 allowance=0"
  })
}

test "a waiting worker gets a delayed job once its delay is over" {
  with_server(() => {
    delay_end = prepare_delayed_page()
    _ = send("client", "TAKE w 60")
    expect take_after_delay("client", "w", delay_end) == "JOB 2 2 work night page 1"
  })
}

test "a RETRY on a job's last try fails it at once, and its record has that reason" {
  with_server(() => {
    prepare_last_try()
    expect send("client", "RETRY 2 2 600 still limited") == "OK failed"
    expect send("client", "FAILED night") == "OK 1\nnight 2 w 2 - page 1\nfail still limited"
  })
}

test "a RETRY is refused if its job has settled, or if it names another attempt" {
  with_server(() => {
    prepare_last_try()
    prepare(["RETRY 2 2 600"])
    expect send("client", "RETRY 2 2 600") == "ERR gone"
    expect send("client", "RETRY 3 2 600") == "ERR stale"
  })
}

test "with a delay of 0, a job comes straight back" {
  with_server(() => {
    prepare_last_try()
    expect send("client", "RETRY 3 1 0") == "OK retry"
    expect send("client", "TAKE w 60") == "JOB 3 2 work night page 2"
    expect send("client", "ACK 3 2") == "OK"
  })
}

test "a follow-up can be delayed, and its delay survives a power failure" {
  with_server(() => {
    prepare_last_try()
    prepare(["RETRY 2 2 600", "ACK 3 1"])
    expect send("client", "TAKE done 60") == "JOB 1 1 failure night "
    delay_end = Clock.now() + 6s
    expect send("client", "RETRY 1 1 6") == "OK retry"
    power_loss()
    start([])
    expect send("after", "TAKE done 60") == "NONE"
    expect take_after_delay("after", "done", delay_end) == "JOB 1 2 failure night "
  })
}

test "delayed jobs join the back of their queue, in the order that their delays end" {
  with_server(() => {
    expect send("client", "GROUP 3\nOPEN day 0 done\nADD day w 2 a\nADD day w 2 b") == "OK"
    expect send("client", "TAKE w 60") == "JOB 2 1 work day a"
    expect send("client", "TAKE w 60") == "JOB 3 1 work day b"
    expect send("client", "RETRY 2 1 4") == "OK retry"
    expect send("client", "RETRY 3 1 2") == "OK retry"
    expect send("client", "ADD day w 2 c") == "OK"
    wait(7s)
    expect send("client", "ADD day w 2 d") == "OK"
    for job in ["4 1 work day c", "3 2 work day b", "2 2 work day a", "5 1 work day d"] {
      expect send("client", "TAKE w 60") == "JOB {job}"
    }
  })
}

test "a delay is a whole number of seconds, up to a week" {
  with_server(() => {
    prepare_for_delays(1)
    for request in ["RETRY 2 1", "RETRY 2 1 soon", "RETRY 2 1 -1", "RETRY 2 1 604801"] {
      expect send(request, request) == "ERR syntax"
    }

    expect send("client", "RETRY 2 1 604800") == "OK retry"
    expect send("client", "TAKE q 60") == "NONE"
  })
}

// Jobs 2 and on are running in the open batch `a`, and have a try left.
fn prepare_for_delays(count: Size) {
  prepare(["GROUP {count + 1}\nOPEN a 0 done{"\nADD a q 2".repeat(count)}"])
  expect drain("q").size == count
}

test "delays run on while the server is down, and end in their order" {
  with_server(() => {
    prepare_for_delays(3)
    delay_end = Clock.now() + 65s
    prepare(["RETRY 2 1 30", "RETRY 3 1 65", "RETRY 4 1 20"])
    power_loss()
    wait(60s)
    start([])
    wait(2s)
    for id in [4, 2] { expect send("after", "TAKE q 60") == "JOB {id} 2 work a " }
    expect take_after_delay("after", "q", delay_end) == "JOB 3 2 work a "
  })
}

test "a delay goes by the machine's clock" {
  shift = each(-1h, -30s, 1h)
  with_server(() => {
    prepare_for_delays(1)
    delay_end = Clock.now() + 3_610s
    prepare(["RETRY 2 1 3610"])
    move_clock(shift)
    wait(delay_end - Clock.now() - 3s)
    expect take_after_delay("after", "q", delay_end) == "JOB 2 2 work a "
  })
}

test "after the clock is set back, a new delay or lease ends late by that much at most" {
  request = each("RETRY 2 1 5", "EXTEND 2 1 5")
  with_server(() => {
    prepare_for_delays(1)
    move_clock(-50s)
    end = Clock.now() + 5s
    prepare([request])
    expect send_timed("worker", "TAKE q 60 90").0 == "JOB 2 2 work a "
    expect end <= Clock.now() <= end + 52s
  })
}

test "hundreds of delays end in their order, even if the disk was full when they were over" {
  with_server(() => {
    prepare_for_delays(250)
    for id in reverse 2..252 { prepare(["RETRY {id} 1 60"]) }
    set_disk_fault(:full)
    wait(100s)
    set_disk_fault(:ok)
    wait(2s)
    for id in reverse 2..252 { expect send("after", "TAKE q 600") == "JOB {id} 2 work a " }
  })
}

test "when memory is full, RETRY is accepted, and its job joins its queue" {
  with_server(() => {
    prepare(["OPEN a 0 done", "ADD a q 2", "ADD a q 1"])
    expect drain("q").size == 2
    runtime.simulate_memory_shortage(true)
    expect send("worker", "RETRY 2 1 5 why") == "OK retry"
    expect send("worker", "RETRY 3 1 5 why") == "OK failed"
    expect send("worker", "FAILED a") == "OK 1\na 3 q 1 - \nfail "
    wait(7s)

    // This is beyond the store's reserve, where it refuses whatever makes a row larger, as TAKE
    // does.
    runtime.simulate_memory_shortage(false)
    expect send("worker", "TAKE q 60") == "JOB 2 2 work a "
  })
}

// Restarts the server on a folder that seems too full for it.
fn restart_overfull() {
  power_loss()
  runtime.simulate_memory_shortage(true)
  start([])
}

test "in an overfull folder, only a RETRY that would delay its job is refused, and changes nothing" {
  with_server(() => {
    prepare(["OPEN a 0 done", "OPEN b 0 done", "ADD a q 2", "ADD a q 2", "ADD a q 1", "ADD b q 2"])
    expect drain("q").size == 4
    prepare(["CANCEL b"])
    restart_overfull()

    expect send("refused", "RETRY 3 1 5") == "ERR unavailable"
    expect send("worker", "ACK 3 1") == "OK"
    expect send("worker", "RETRY 3 1 5") == "ERR gone"
    expect send("worker", "RETRY 4 1 0") == "OK retry"
    expect send("worker", "RETRY 5 1 5") == "OK failed"
    expect send("worker", "RETRY 6 1 5") == "OK canceled"
  })
}

test "an overfull folder delays jobs while there's room, and always once it has accepted new work" {
  with_server(() => {
    prepare_for_delays(3)
    restart_overfull()
    runtime.simulate_memory_shortage(false)
    expect send("worker", "RETRY 2 1 5") == "OK retry"

    expect send("worker", "ADD a q 1") == "OK"
    runtime.simulate_memory_shortage(true)
    expect send("worker", "RETRY 3 1 5") == "OK retry"
  })
}

// ## Pipelining

test "a job reaches its worker before its lease ends, even with requests queued behind the TAKE" {
  with_server(() => {
    prepare(["OPEN a 0 done", "ADD a q 1", "SEAL a", "OPEN b 0 done"])
    set_disk_fault(:slow(200ms))
    pipeline = "TAKE q 2\n{"ADD b other 1\n".repeat(50)}"
    reply = write_bytes_until("worker", pipeline, 20s, sent => sent.bytes().has('\n'))
    expect reply.bytes().starts_with("JOB 2 1 work a \n")
    expect send("helper", "ACK 2 1") == "OK"
  })
}

// One request of each kind that writes. After `prepare_for_writes`, each has something to save.
const writes: List<Text> = [
  "OPEN new 0 done",
  "ON b success done",
  "ADD b q 1",
  "SEAL c",
  "GROUP 1\nADD b q 1",
  "CANCEL d",
  "FORGET e",
  "TAKE q 600",
  "EXTEND 2 1 900",
  "ACK 3 1",
  "FAIL 4 1",
  "RETRY 5 1 600",
]

fn prepare_for_writes() {
  prepare(["GROUP 6\nOPEN a 0 done{"\nADD a q 1".repeat(3)}{"\nADD a q 2".repeat(2)}"])
  for _ in 0..4 { _ = send("producer", "TAKE q 600") }
  prepare(["GROUP 5\nOPEN b 0 done\nOPEN c 0 done\nOPEN d 0 done\nOPEN e 0 done\nSEAL e"])
}

test "no reply waits for a later request to be saved" {
  requests = writes + ["STATUS a", "LIST a", "SEAL missing", "TAKE empty 600"]
  first = each(0..requests.size)
  pipeline = requests[first..] + requests[..first]

  with_server(() => {
    prepare_for_writes()
    set_disk_fault(:slow(2s))
    var replies = write_bytes("client", "{pipeline.join("\n")}\n", 10ms).bytes()
    for index, request in pipeline {
      if writes.has(request) {
        wait(2s)
        replies.extend(write_bytes("client", "", 10ms).bytes())
      }

      expect replies.count(byte => byte == '\n') > index
    }
  })
}

test "a SEAL isn't run behind an ADD that the server had no room for" {
  with_server(() => {
    prepare(["OPEN export 0 done"])
    runtime.simulate_memory_shortage(true)
    reply = write_bytes("client", "ADD export q 1 {"p".repeat(9_000)}\nSEAL export\n", 10s)
    runtime.simulate_memory_shortage(false)

    expect drain("done") == []
    expect reply.bytes() == "ERR unavailable\n" and reply.is_closed()
  })
}

// ## Canceling

test "a large cancellation is carried through, even across a power failure" {
  with_server(() => {
    prepare(["GROUP 2502\nOPEN a 0 done\nOPEN a/b 0 done{"\nADD a/b q 1".repeat(2_500)}"])
    set_disk_fault(:slow(1s))
    expect send("operator", "CANCEL a") == "OK"
    expect send("operator", "STATUS a").starts_with("OK canceling ")
    power_loss()
    set_disk_fault(:ok)
    start([])

    expect send("publisher", "TAKE done 30 5") == "JOB 2 1 failure a/b "
    expect send("publisher", "STATUS a")
      == "OK canceled waiting=0 running=0 succeeded=0 failed=0 canceled=2500 failures=2501 allowance=0"
  })
}

test "a large cancellation is carried through, however the clock is set" {
  (shift, restarts) = (each(-8760h, -1h, -30s, 1h), each(false, true))
  with_server(() => {
    prepare(["GROUP 2501\nOPEN a 0 done{"\nADD a q 1".repeat(2_500)}"])
    set_disk_fault(:slow(1s))
    expect send("operator", "CANCEL a") == "OK"
    move_clock(shift)
    if restarts { power_loss() }
    set_disk_fault(:ok)
    if restarts { start([]) }

    expect send("publisher", "TAKE done 30 5") == "JOB 1 1 failure a "
  })
}

// Leaves that many jobs to be canceled with `a`, ahead of another batch's job in the queue `q`.
fn prepare_backlog(count: Size) {
  prepare(["OPEN a 0 top", "OPEN other 0 d", "ADD other w 3 x"])
  prepare(["GROUP {count}{"\nADD a q 3".repeat(count)}", "ADD other q 3 y"])
}

// Returns the reply to a request, and how long it took.
fn send_timed(connection: Str, request: Str) -> (Text, Duration) {
  sent_at = Clock.now()
  reply = write_bytes_until(connection, "{request}\n", 100s, sent => sent.bytes().has('\n'))
  (reply.bytes().utf8_lossy().trim_suffix("\n"), Clock.now() - sent_at)
}

test "a TAKE gets past a thousand canceled jobs" {
  with_server(() => {
    prepare_backlog(1_000)
    prepare(["CANCEL a"])
    expect send("worker", "TAKE q 60") == "JOB 1004 1 work other y"
  })
}

test "a TAKE with no wait doesn't wait for a long cancellation, and costs no job a try" {
  with_server(() => {
    prepare_backlog(4_000)
    set_disk_fault(:slow(200ms))
    prepare(["CANCEL a"])
    (reply, time) = send_timed("worker", "TAKE q 60")
    expect time <= 2s and reply == "NONE"
    expect send("worker", "TAKE q 60 300") == "JOB 4004 1 work other y"
  })
}

test "a TAKE replies soon after its wait ends, whatever is ahead of it and however many ask" {
  set_time_limit(120s)
  (backlog, workers, wait_seconds) = (each(150, 3_000), each(1, 4), each(0, 1, 3))
  patience = Duration.from_seconds(wait_seconds)
  job = "JOB {backlog + 4} 1 work other y"
  with_server(() => {
    prepare_backlog(backlog)
    set_disk_fault(:slow(250ms))
    prepare(["CANCEL a"])
    replies = simulate(only: [], () => {
      tasks.map_index(workers, i => send_timed("worker-{i}", "TAKE q 600 {wait_seconds}"))
    })

    for (reply, time) in replies {
      expect time <= patience + 2s
      expect reply == job or (reply == "NONE" and time >= patience)
    }

    // If nobody got the job, they all tried for a second, and it still has all of its tries.
    if replies.all(((reply, _)) => reply == "NONE") {
      expect replies.all(((_, time)) => time >= 1s)
      expect send_timed("later", "TAKE q 600 300").0 == job
    }
  })
}

test "a worker that hangs up while canceled jobs are being dropped doesn't use up a job's try" {
  with_server(() => {
    prepare_backlog(4_000)
    set_disk_fault(:slow(200ms))
    prepare(["CANCEL a"])
    begin_waiting("quitter", "q")
    close("quitter")
    wait(20s)
    expect send("worker", "TAKE q 60") == "JOB 4004 1 work other y"
  })
}

// ## Records

// Job 3 has failed in `night/users`, which tolerated that and has finished. Job 4 has failed twice
// in the sealed batch `night`, where job 5 is still waiting.
fn prepare_night() {
  group = [
    "GROUP 7",
    "OPEN night 0 done",
    "OPEN night/users 5 parts",
    "ADD night/users w 1 page 1",
    "ADD night w 2 the index",
    "ADD night slow 1 the archive",
    "SEAL night/users",
    "SEAL night",
  ].join("\n")
  expect send("client", group) == "OK"
  expect send("client", "TAKE w 60") == "JOB 3 1 work night/users page 1"
  expect send("client", "FAIL 3 1") == "OK failed"
  expect send("client", "TAKE w 60") == "JOB 4 1 work night the index"
  expect send("client", "FAIL 4 1 timed out") == "OK retry"
  expect send("client", "TAKE w 60") == "JOB 4 2 work night the index"
  expect send("client", "FAIL 4 2 disk is full") == "OK failed"
}

// The same, once job 5's lease has run out, and the night's follow-up is running.
fn prepare_finished_night() {
  prepare_night()
  expect send("client", "TAKE slow 1") == "JOB 5 1 work night the archive"
  expect send("client", "TAKE done 600 5") == "JOB 1 1 failure night "
}

// The same, once job 3 has been copied to `again` as 7, and the follow-up's ACK has copied 4 and 5
// to `morning` as 9 and 10. The server has then lost its power and started again.
fn prepare_rerun_night() {
  prepare_finished_night()
  prepare(["OPEN again 0 parts", "RERUN night/users again"])
  expect send("client", "ACK 1 1 3\nOPEN morning 0 done\nRERUN night morning\nSEAL morning") == "OK"
  power_loss()
  start([])
}

test "a record has only its job's last reason, and is listed before its batch finishes" {
  with_server(() => {
    prepare_night()
    expect send("client", "FAILED night")
      == [
        "OK 2",
        "night 4 w 2 - the index",
        "fail disk is full",
        "night/users 3 w 1 - page 1",
        "fail ",
      ].join("\n")
  })
}

test "FAILED needs its batch, and RERUN checks its source before its target" {
  with_server(() => {
    prepare_night()
    expect send("client", "FAILED nowhere") == "ERR missing"
    expect send("client", "RERUN night nowhere") == "ERR unfinished"
    expect send("client", "RERUN night/users nowhere") == "ERR missing"
    expect send("client", "RERUN night/users night") == "ERR sealed"
  })
}

test "a lease that runs out leaves a record, which is listed after an earlier one" {
  with_server(() => {
    prepare_finished_night()
    expect send("client", "FAILED night night 4")
      == [
        "OK 2",
        "night 5 slow 1 - the archive",
        "expired",
        "night/users 3 w 1 - page 1",
        "fail ",
      ].join("\n")
  })
}

test "a GROUP that's refused copies nothing" {
  with_server(() => {
    prepare_finished_night()
    records = send("client", "FAILED night")
    expect send("client", "GROUP 3\nOPEN again 0 parts\nRERUN night again\nSEAL nowhere")
      == "ERR missing 3"
    expect send("client", "FAILED night") == records
    expect send("client", "OPEN again 0 parts") == "OK"
    expect send("client", "RERUN night/users again") == "OK 1 0"
    expect send("client", "TAKE w 60") == "JOB 7 1 work again page 1"
  })
}

test "a failure that was tolerated can be rerun, once" {
  with_server(() => {
    prepare_finished_night()
    prepare(["OPEN again 0 parts"])
    expect send("client", "RERUN night/users again") == "OK 1 0"
    expect send("client", "RERUN night/users again") == "OK 0 0"
  })
}

test "a follow-up's ACK reruns the jobs that have no copy, and that survives a power failure" {
  with_server(() => {
    prepare_rerun_night()
    expect send("after", "FAILED night")
      == [
        "OK 3",
        "night 4 w 2 9 the index",
        "fail disk is full",
        "night 5 slow 1 10 the archive",
        "expired",
        "night/users 3 w 1 7 page 1",
        "fail ",
      ].join("\n")
    expect send("after", "STATUS morning")
      == "OK sealed waiting=2 running=0 succeeded=0 failed=0 canceled=0 failures=0 allowance=0"
  })
}

test "a canceled copy leaves no record" {
  with_server(() => {
    prepare_rerun_night()
    expect send("after", "TAKE w 60") == "JOB 7 1 work again page 1"
    expect send("after", "CANCEL again") == "OK"
    expect send("after", "FAIL 7 1 stopped") == "OK canceled"
    expect send("after", "FAILED again") == "OK 0"
  })
}

test "copies that succeed finish their own batch, and leave the first one as it was" {
  with_server(() => {
    prepare_rerun_night()
    expect send("after", "CANCEL again") == "OK"
    expect send("after", "TAKE w 60") == "JOB 9 1 work morning the index"
    expect send("after", "ACK 9 1") == "OK"
    expect send("after", "TAKE slow 60") == "JOB 10 1 work morning the archive"
    expect send("after", "ACK 10 1") == "OK"
    expect send("after", "TAKE done 60") == "JOB 8 1 success morning "
    expect send("after", "STATUS night")
      == "OK failed waiting=0 running=0 succeeded=0 failed=3 canceled=0 failures=3 allowance=0"
  })
}

test "records that have copies are forgotten with their batch" {
  with_server(() => {
    prepare_rerun_night()
    expect send("after", "FORGET night/users") == "OK"
    expect send("after", "FAILED night night 4") == "OK 1\nnight 5 slow 1 10 the archive\nexpired"
    expect send("after", "FORGET night") == "OK"
    expect send("after", "OPEN night 0 done") == "OK"
    expect send("after", "FAILED night") == "OK 0"
  })
}

// Leaves the batch `a` finished, with that many failed jobs. Their ids start at 2.
fn prepare_failures(count: Size) {
  prepare(["GROUP {count + 2}\nOPEN a 0 done{"\nADD a q 1 p".repeat(count)}\nSEAL a"])
  for id in 2..count + 2 {
    expect send("producer", "TAKE q 600") == "JOB {id} 1 work a p"
    prepare(["FAIL {id} 1 why"])
  }
}

test "when memory is full, RERUN is refused, but jobs are recorded, listed and forgotten" {
  with_server(() => {
    prepare_running_job()
    prepare(["OPEN again 0 done"])
    runtime.simulate_memory_shortage(true)
    expect send("client", "FAIL 2 1 why") == "OK failed"
    expect send("client", "RERUN a nowhere") == "ERR missing"
    expect send("operator", each("RERUN a again", "GROUP 1\nRERUN a again")) == "ERR unavailable"
    expect send("client", "FAILED a") == "OK 1\na 2 parents 1 - \nfail "
    expect send("client", "FORGET a") == "OK"
  })
}

test "a waiting worker gets a copy at once" {
  with_server(() => {
    prepare_failures(1)
    begin_waiting("worker", "q")
    prepare(["OPEN again 0 done", "RERUN a again"])
    expect receive("worker") == "JOB 4 1 work again p"
  })
}

test "a power failure during a large FORGET leaves none of the batch's records to be seen" {
  with_server(() => {
    prepare_failures(350)
    set_disk_fault(:slow(1s))
    expect write_bytes("operator", "FORGET a\n", 1500ms).bytes().is_empty()
    power_loss()
    set_disk_fault(:ok)
    start([])

    expect send("after", "OPEN a 0 done") == "OK"
    expect send("after", "FAILED a") == "OK 0"
  })
}

// ## Clients at the same time

// Takes every job that's waiting in a queue, and returns the kind and the batch of each.
fn drain(queue: Str) -> List<Text> {
  var jobs = List<Text>()
  while send("drainer", "TAKE {queue} 600").split(' ').list() is ["JOB", _, _, kind, batch, ..] {
    jobs.push("{kind} {batch}")
  }

  jobs
}

// Job 2 is running, and is the only member of the sealed batch `a`.
fn prepare_running_job() {
  prepare(["GROUP 3\nOPEN a 0 done\nADD a parents 1\nSEAL a"])
  expect send("producer", "TAKE parents 3600") == "JOB 2 1 work a "
}

const ack_with_children = "ACK 2 1 4\nADD a q 1\nOPEN a/b 0 done\nADD a/b q 1\nSEAL a/b"

test "when workers ask at once, only one gets the job" {
  with_server(() => {
    prepare(["OPEN a 0 done", "ADD a q 1"])
    replies = simulate(only: [], () => tasks.map_index(3, i => send("worker-{i}", "TAKE q 600")))
    expect replies.sorted() == ["JOB 2 1 work a ", "NONE", "NONE"]
  })
}

test "when a job is acknowledged twice at once, its children are added once" {
  with_server(() => {
    prepare_running_job()
    replies =
      simulate(only: [], () => tasks.map_index(2, i => send("worker-{i}", ack_with_children)))
    expect replies.sorted() == ["ERR gone", "OK"]
    expect drain("q") == ["work a", "work a/b"]
  })
}

test "when the last jobs end as their batch is sealed, one follow-up is queued" {
  with_server(() => {
    prepare(["GROUP 3\nOPEN a 0 done\nADD a q 1\nADD a q 1"])
    expect drain("q").size == 2
    replies = simulate(only: [], () => {
      tasks.map(["ACK 2 1", "FAIL 3 1", "SEAL a"], request => send(request, request))
    })

    expect replies == ["OK", "OK failed", "OK"]
    expect drain("done") == ["failure a"]
  })
}

test "when a cancellation races with an acknowledgment, no child is left to run" {
  with_server(() => {
    prepare_running_job()
    replies = simulate(only: [], () => {
      tasks.map([ack_with_children, "CANCEL a"], request => send(request[..3], request))
    })

    expect drain("q").is_empty()
    expect (replies[0], replies[1], drain("done"))
      == if replies[0] == "OK" {
        ("OK", "OK", ["failure a/b", "failure a"])
      } else {
        ("OK canceled", "OK", ["failure a"])
      }
  })
}

test "when a RETRY races with a FAIL and a TAKE, the job is only handed out if the FAIL won" {
  with_server(() => {
    prepare_for_delays(1)
    replies = simulate(only: [], () => {
      tasks.map(["RETRY 2 1 600", "FAIL 2 1", "TAKE q 600 5"], request => send(request, request))
    })

    expect replies == ["OK retry", "ERR stale", "NONE"]
      or replies == ["ERR stale", "OK retry", "JOB 2 2 work a "]
  })
}

test "when RERUNs with overlapping sources race, each failed job is copied once" {
  with_server(() => {
    prepare(["GROUP 6\nOPEN a 0 done\nOPEN a/b 0 done\nADD a q 1\nADD a/b q 1\nSEAL a/b\nSEAL a"])
    expect drain("q").size == 2
    prepare(["FAIL 3 1", "FAIL 4 1", "OPEN again 0 done"])
    replies = simulate(only: [], () => {
      requests = ["RERUN a again", "RERUN a/b again", "GROUP 1\nRERUN a again"]
      tasks.map_index(3, i => send("operator-{i}", requests[i]))
    })

    expect replies.all(reply => reply.starts_with("OK"))
    expect drain("q") == ["work again", "work again"]
  })
}

// ## Crashes and a failing disk
// Each of these runs many times, with a different fault inside `simulate`. The client then sends
// its request again, as it would after losing a reply.

test "whatever fails, a job's children are added once" {
  with_server(() => {
    prepare_running_job()
    first_reply = simulate(() => send("worker", ack_with_children))

    second_reply = send("retry", ack_with_children)
    if first_reply == "OK" { expect second_reply == "ERR gone" }
    if first_reply == "ERR unavailable" { expect second_reply == "OK" }
    expect send("retry", "STATUS a").starts_with("OK sealed waiting=2 running=0 succeeded=1 ")
    expect drain("q") == ["work a", "work a/b"]
    expect drain("done").is_empty()
  })
}

test "whatever fails, each batch queues exactly one follow-up" {
  with_server(() => {
    prepare_running_job()
    prepare(["ACK 2 1 3\nOPEN a/b 1 done\nADD a/b q 1\nSEAL a/b"])
    expect send("producer", "TAKE q 3600") == "JOB 4 1 work a/b "
    _ = simulate(() => send("worker", "FAIL 4 1 why"))

    expect send("retry", "FAIL 4 1 why") is "OK failed" | "ERR gone"
    power_loss()
    start([])
    expect drain("done") == ["success a/b", "failure a"]
    expect send("reader", "FAILED a") == "OK 1\na/b 4 q 1 - \nfail why"
  })
}

test "whatever fails, a confirmed cancellation holds" {
  with_server(() => {
    prepare_running_job()
    prepare([ack_with_children])
    if simulate(() => send("operator", "CANCEL a")) != "OK" {
      expect send("retry", "CANCEL a") == "OK"
    }

    expect drain("q").is_empty()
    expect drain("done") == ["failure a/b", "failure a"]
  })
}

test "whatever fails, a lease that runs out is counted once" {
  with_server(() => {
    prepare(["GROUP 3\nOPEN a 1 done\nADD a q 1\nSEAL a"])
    expect send("producer", "TAKE q 2") == "JOB 2 1 work a "
    simulate(() => wait(3s))

    wait(61s)  // The store tries a step that failed again within a minute.
    expect send("reader", "STATUS a")
      == "OK succeeded waiting=0 running=0 succeeded=0 failed=1 canceled=0 failures=1 allowance=1"
    expect drain("done") == ["success a"]
    expect send("reader", "FAILED a") == "OK 1\na 2 q 1 - \nexpired"
  })
}

test "whatever fails, a job isn't handed out before its delay is over, and is then handed out once" {
  with_server(() => {
    prepare_for_delays(1)
    earliest = Clock.now() + 200s
    first_reply = simulate(() => send("worker", "RETRY 2 1 200"))

    second_reply = send("retry", "RETRY 2 1 200")
    if first_reply == "OK retry" { expect second_reply == "ERR stale" }
    if first_reply == "ERR unavailable" { expect second_reply == "OK retry" }
    latest = Clock.now() + 202s
    wait(earliest - Clock.now() - 1ms)
    expect send("early", "TAKE q 600") == "NONE"
    wait(latest - Clock.now())
    expect send("late", "TAKE q 600") == "JOB 2 2 work a "
    expect send("late", "TAKE q 600") == "NONE"
  })
}

test "whatever fails as a delay ends, its job joins its queue once" {
  with_server(() => {
    prepare_for_delays(2)
    prepare(["RETRY 2 1 2", "RETRY 3 1 600"])
    simulate(() => wait(3s))

    wait(2s)
    expect send("after", "TAKE q 600") == "JOB 2 2 work a "
    expect send("after", "TAKE q 600") == "NONE"
  })
}

test "whatever fails, a group that's sent again adds its jobs once" {
  with_server(() => {
    group = "GROUP 4\nOPEN a 0 done\nADD a q 1\nADD a q 1\nSEAL a"
    first_reply = simulate(() => send("producer", group))

    second_reply = send("retry", group)
    if first_reply == "OK" { expect second_reply == "ERR exists 1" }
    if first_reply == "ERR unavailable" { expect second_reply == "OK" }
    expect send("retry", "STATUS a").starts_with("OK sealed waiting=2 running=0 succeeded=0 ")
    expect drain("q") == ["work a", "work a"]
  })
}

test "whatever fails, a pipeline's requests take effect in order, and none is skipped" {
  with_server(() => {
    prepare(["OPEN a 0 done"])
    pipeline = "ADD a first 1\nADD a second 1\nADD a third 1\nSEAL a\n"
    replies = simulate(() => {
      write_bytes_until("client", pipeline, 10s, sent => sent.bytes().count(c => c == '\n') == 4)
    })
      .bytes()
      .utf8_lossy()

    var is_done = ["first", "second", "third"].map(queue => drain(queue) == ["work a"])
    is_done.push(not send("reader", "STATUS a").starts_with("OK open "))
    expect is_done.reversed().is_sorted()
    expect is_done.count(it => it) >= replies.count("OK")
  })
}

test "whatever fails, a failed job is copied once, and its record says whether it has been" {
  with_server(() => {
    prepare_failures(2)
    prepare(["OPEN again 0 done"])
    first_reply = simulate(() => send("operator", "RERUN a again"))

    second_reply = send("retry", "RERUN a again")
    if first_reply == "OK 2 0" { expect second_reply == "OK 0 0" }
    if first_reply == "ERR unavailable" { expect second_reply == "OK 2 0" }
    expect send("retry", "FAILED a") == "OK 2\na 2 q 1 5 p\nfail why\na 3 q 1 6 p\nfail why"
    expect drain("q") == ["work again", "work again"]
  })
}
