// Jobs that RETRY puts back for later.
import runtime
import server/scenarios { move_clock, power_loss, set_disk_fault, start, wait }
import ../main { drain, prepare, prepare_for_delays, send, send_timed, with_server }

with scenarios

// Waits for the reply to a TAKE, and checks that it comes within two seconds of `delay_end`.
fn take_after_delay(connection: Str, queue: Str, delay_end: Moment) -> Text {
  reply = send(connection, "TAKE {queue} 60 9")
  arrival = Clock.now() - 100ms  // `send` waits that long for more.
  expect delay_end <= arrival <= delay_end + 2s
  reply
}

// Job 2 of the sealed batch `night` has just been delayed, and has one try left. Job 3 is waiting,
// and has three. Returns when the delay ends.
fn prepare_delayed_page() -> Moment {
  prepare(["GROUP 4\nOPEN night 0 done\nADD night w 2 page 1\nADD night w 3 page 2\nSEAL night"])
  expect send("client", "TAKE w 60") == "JOB 2 1 work night page 1"
  delay_end = Clock.now() + 4s
  expect send("client", "RETRY 2 1 4 rate limited") == "OK retry"
  delay_end
}

// The same, once job 3 is running, and job 2 has come back and is on its last try.
fn prepare_last_try() {
  _ = prepare_delayed_page()
  for job in ["3 1 work night page 2", "2 2 work night page 1"] {
    expect send("client", "TAKE w 60 9") == "JOB {job}"
  }
}

// Restarts the server on a folder that seems too full for it.
fn restart_overfull() {
  power_loss()
  runtime.simulate_memory_shortage(true)
  start([])
}

test "a delayed job counts as waiting, and the one behind it is handed out" {
  with_server(() => {
    _ = prepare_delayed_page()
    expect send("client", "TAKE w 60") == "JOB 3 1 work night page 2"
    expect send("client", "TAKE w 60") == "NONE"
    expect send("client", "STATUS night")
      == "OK sealed waiting=1 running=1 succeeded=0 failed=0 canceled=0 failures=0 allowance=0"
  })
}

test "a waiting worker gets a delayed job once its delay is over" {
  with_server(() => {
    delay_end = prepare_delayed_page()
    _ = send("client", "TAKE w 60")
    expect take_after_delay("client", "w", delay_end) == "JOB 2 2 work night page 1"
  })
}

test "a RETRY on a job's last try fails it at once, and its record has that reason" {
  with_server(() => {
    prepare_last_try()
    expect send("client", "RETRY 2 2 600 still limited") == "OK failed"
    expect send("client", "FAILED night") == "OK 1\nnight 2 w 2 - page 1\nfail still limited"
  })
}

test "a RETRY is refused if its job has settled, or if it names another attempt" {
  with_server(() => {
    prepare_last_try()
    prepare(["RETRY 2 2 600"])
    expect send("client", "RETRY 2 2 600") == "ERR gone"
    expect send("client", "RETRY 3 2 600") == "ERR stale"
  })
}

test "with a delay of 0, a job comes straight back" {
  with_server(() => {
    prepare_last_try()
    expect send("client", "RETRY 3 1 0") == "OK retry"
    expect send("client", "TAKE w 60") == "JOB 3 2 work night page 2"
    expect send("client", "ACK 3 2") == "OK"
  })
}

test "a follow-up can be delayed, and its delay survives a power failure" {
  with_server(() => {
    prepare_last_try()
    prepare(["RETRY 2 2 600", "ACK 3 1"])
    expect send("client", "TAKE done 60") == "JOB 1 1 failure night "
    delay_end = Clock.now() + 6s
    expect send("client", "RETRY 1 1 6") == "OK retry"
    power_loss()
    start([])
    expect send("after", "TAKE done 60") == "NONE"
    expect take_after_delay("after", "done", delay_end) == "JOB 1 2 failure night "
  })
}

test "delayed jobs join the back of their queue, in the order that their delays end" {
  with_server(() => {
    expect send("client", "GROUP 3\nOPEN day 0 done\nADD day w 2 a\nADD day w 2 b") == "OK"
    expect send("client", "TAKE w 60") == "JOB 2 1 work day a"
    expect send("client", "TAKE w 60") == "JOB 3 1 work day b"
    expect send("client", "RETRY 2 1 4") == "OK retry"
    expect send("client", "RETRY 3 1 2") == "OK retry"
    expect send("client", "ADD day w 2 c") == "OK"
    wait(7s)
    expect send("client", "ADD day w 2 d") == "OK"
    for job in ["4 1 work day c", "3 2 work day b", "2 2 work day a", "5 1 work day d"] {
      expect send("client", "TAKE w 60") == "JOB {job}"
    }
  })
}

test "a delay is a whole number of seconds, up to a week" {
  with_server(() => {
    prepare_for_delays(1)
    for request in ["RETRY 2 1", "RETRY 2 1 soon", "RETRY 2 1 -1", "RETRY 2 1 604801"] {
      expect send(request, request) == "ERR syntax"
    }

    expect send("client", "RETRY 2 1 604800") == "OK retry"
    expect send("client", "TAKE q 60") == "NONE"
  })
}

test "delays run on while the server is down, and end in their order" {
  with_server(() => {
    prepare_for_delays(3)
    delay_end = Clock.now() + 65s
    prepare(["RETRY 2 1 30", "RETRY 3 1 65", "RETRY 4 1 20"])
    power_loss()
    wait(60s)
    start([])
    wait(2s)
    for id in [4, 2] { expect send("after", "TAKE q 60") == "JOB {id} 2 work a " }
    expect take_after_delay("after", "q", delay_end) == "JOB 3 2 work a "
  })
}

test "a delay goes by the machine's clock" {
  shift = each(-1h, -30s, 1h)
  with_server(() => {
    prepare_for_delays(1)
    delay_end = Clock.now() + 3_610s
    prepare(["RETRY 2 1 3610"])
    move_clock(shift)
    wait(delay_end - Clock.now() - 3s)
    expect take_after_delay("after", "q", delay_end) == "JOB 2 2 work a "
  })
}

test "after the clock is set back, a new delay or lease ends late by that much at most" {
  request = each("RETRY 2 1 5", "EXTEND 2 1 5")
  with_server(() => {
    prepare_for_delays(1)
    move_clock(-50s)
    end = Clock.now() + 5s
    prepare([request])
    expect send_timed("worker", "TAKE q 60 90").0 == "JOB 2 2 work a "
    expect end <= Clock.now() <= end + 52s
  })
}

test "hundreds of delays end in their order, even if the disk was full when they were over" {
  with_server(() => {
    prepare_for_delays(250)
    for id in reverse 2..252 { prepare(["RETRY {id} 1 60"]) }
    set_disk_fault(:full)
    wait(100s)
    set_disk_fault(:ok)
    wait(2s)
    for id in reverse 2..252 { expect send("after", "TAKE q 600") == "JOB {id} 2 work a " }
  })
}

test "when memory is full, RETRY is accepted, and its job joins its queue" {
  with_server(() => {
    prepare(["OPEN a 0 done", "ADD a q 2", "ADD a q 1"])
    expect drain("q").size == 2
    runtime.simulate_memory_shortage(true)
    expect send("worker", "RETRY 2 1 5 why") == "OK retry"
    expect send("worker", "RETRY 3 1 5 why") == "OK failed"
    expect send("worker", "FAILED a") == "OK 1\na 3 q 1 - \nfail "
    wait(7s)

    // This is beyond the store's reserve, where it refuses whatever makes a row larger, as TAKE
    // does.
    runtime.simulate_memory_shortage(false)
    expect send("worker", "TAKE q 60") == "JOB 2 2 work a "
  })
}

test "in an overfull folder, only a RETRY that would delay its job is refused, and changes nothing" {
  with_server(() => {
    prepare(["OPEN a 0 done", "OPEN b 0 done", "ADD a q 2", "ADD a q 2", "ADD a q 1", "ADD b q 2"])
    expect drain("q").size == 4
    prepare(["CANCEL b"])
    restart_overfull()

    expect send("refused", "RETRY 3 1 5") == "ERR unavailable"
    expect send("worker", "ACK 3 1") == "OK"
    expect send("worker", "RETRY 3 1 5") == "ERR gone"
    expect send("worker", "RETRY 4 1 0") == "OK retry"
    expect send("worker", "RETRY 5 1 5") == "OK failed"
    expect send("worker", "RETRY 6 1 5") == "OK canceled"
  })
}

test "an overfull folder delays jobs while there's room, and always once it has accepted new work" {
  with_server(() => {
    prepare_for_delays(3)
    restart_overfull()
    runtime.simulate_memory_shortage(false)
    expect send("worker", "RETRY 2 1 5") == "OK retry"

    expect send("worker", "ADD a q 1") == "OK"
    runtime.simulate_memory_shortage(true)
    expect send("worker", "RETRY 3 1 5") == "OK retry"
  })
}
