// Requests that are sent without waiting for their replies.
import runtime
import server/scenarios { set_disk_fault, wait, write_bytes, write_bytes_until }
import ../main { drain, prepare, send, with_server }

with scenarios

// One request of each kind that writes. After `prepare_for_writes`, each has something to save.
const writes: List<Text> = [
  "OPEN new 0 done",
  "ON b success done",
  "ADD b q 1",
  "SEAL c",
  "GROUP 1\nADD b q 1",
  "CANCEL d",
  "FORGET e",
  "TAKE q 600",
  "EXTEND 2 1 900",
  "ACK 3 1",
  "FAIL 4 1",
  "RETRY 5 1 600",
]

fn prepare_for_writes() {
  prepare(["GROUP 6\nOPEN a 0 done{"\nADD a q 1".repeat(3)}{"\nADD a q 2".repeat(2)}"])
  for _ in 0..4 { _ = send("producer", "TAKE q 600") }
  prepare(["GROUP 5\nOPEN b 0 done\nOPEN c 0 done\nOPEN d 0 done\nOPEN e 0 done\nSEAL e"])
}

test "a job reaches its worker before its lease ends, even with requests queued behind the TAKE" {
  with_server(() => {
    prepare(["OPEN a 0 done", "ADD a q 1", "SEAL a", "OPEN b 0 done"])
    set_disk_fault(:slow(200ms))
    pipeline = "TAKE q 2\n{"ADD b other 1\n".repeat(50)}"
    reply = write_bytes_until("worker", pipeline, 20s, sent => sent.bytes().has('\n'))
    expect reply.bytes().starts_with("JOB 2 1 work a \n")
    expect send("helper", "ACK 2 1") == "OK"
  })
}

test "no reply waits for a later request to be saved" {
  requests = writes + ["STATUS a", "LIST a", "SEAL missing", "TAKE empty 600"]
  first = each(0..requests.size)
  pipeline = requests[first..] + requests[..first]

  with_server(() => {
    prepare_for_writes()
    set_disk_fault(:slow(2s))
    var replies = write_bytes("client", "{pipeline.join("\n")}\n", 10ms).bytes()
    for index, request in pipeline {
      if writes.has(request) {
        wait(2s)
        replies.extend(write_bytes("client", "", 10ms).bytes())
      }

      expect replies.count(byte => byte == '\n') > index
    }
  })
}

test "a SEAL isn't run behind an ADD that the server had no room for" {
  with_server(() => {
    prepare(["OPEN export 0 done"])
    runtime.simulate_memory_shortage(true)
    reply = write_bytes("client", "ADD export q 1 {"p".repeat(9_000)}\nSEAL export\n", 10s)
    runtime.simulate_memory_shortage(false)

    expect drain("done") == []
    expect reply.bytes() == "ERR unavailable\n" and reply.is_closed()
  })
}
