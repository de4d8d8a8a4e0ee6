// The helpers for the tests in scenes/, which run the real main on a simulated network, disk and
// clock.
import server/scenarios { write_bytes, write_bytes_until }

pub fn with_server(scenario: fn()) {
  scenarios.run(main, settings: ["--listen", "127.0.0.1:8090"], scenario)
}

// ## Talking to the server

// Sends a request on the named connection, which stays open. Returns the reply, which is empty if
// there wasn't one.
pub fn send(connection: Str, request: Str) -> Text {
  text_of(write_bytes(connection, "{request}\n", 10s))
}

// Returns the reply to a request, and how long it took.
pub fn send_timed(connection: Str, request: Str) -> (Text, Duration) {
  sent_at = Clock.now()
  reply = write_bytes_until(connection, "{request}\n", 100s, sent => sent.bytes().has('\n'))
  (text_of(reply), Clock.now() - sent_at)
}

// Returns what arrives on a connection within a tenth of a second.
pub fn receive(connection: Str) -> Text { text_of(write_bytes(connection, "", 100ms)) }

fn text_of(reply: scenarios.Reply) -> Text { reply.bytes().utf8_lossy().trim_suffix("\n") }

pub fn begin_waiting(connection: Str, queue: Str) {
  expect write_bytes(connection, "TAKE {queue} 10 60\n", 100ms).bytes().is_empty()
}

// Takes every job that's waiting in a queue, and returns the kind and the batch of each.
pub fn drain(queue: Str) -> List<Text> {
  var jobs = List<Text>()
  while send("drainer", "TAKE {queue} 600").split(' ').list() is ["JOB", _, _, kind, batch, ..] {
    jobs.push("{kind} {batch}")
  }

  jobs
}

// ## Setting a scene

// Sends requests that all have to be accepted.
pub fn prepare(requests: [Str]) {
  for request in requests { expect send("producer", request).starts_with("OK") }
}

// Job 2 is running, and is the only member of the sealed batch `a`.
pub fn prepare_running_job() {
  prepare(["GROUP 3\nOPEN a 0 done\nADD a parents 1\nSEAL a"])
  expect send("producer", "TAKE parents 3600") == "JOB 2 1 work a "
}

pub const ack_with_children = "ACK 2 1 4\nADD a q 1\nOPEN a/b 0 done\nADD a/b q 1\nSEAL a/b"

// Jobs 2 and on are running in the open batch `a`, and have a try left.
pub fn prepare_for_delays(count: Size) {
  prepare(["GROUP {count + 1}\nOPEN a 0 done{"\nADD a q 2".repeat(count)}"])
  expect drain("q").size == count
}

// Leaves the batch `a` finished, with that many failed jobs. Their ids start at 2.
pub fn prepare_failures(count: Size) {
  prepare(["GROUP {count + 2}\nOPEN a 0 done{"\nADD a q 1 p".repeat(count)}\nSEAL a"])
  for id in 2..count + 2 {
    expect send("producer", "TAKE q 600") == "JOB {id} 1 work a p"
    prepare(["FAIL {id} 1 why"])
  }
}
