// How lines are read, and how the server refuses a request that's malformed or that it has no room
// for.
import runtime
import server/scenarios { close, set_disk_fault, write_bytes }
import ../main { ack_with_children, drain, prepare, prepare_running_job, send, with_server }

with scenarios

test "a line that isn't a command closes the connection, and the lines after it aren't run" {
  with_server(() => {
    reply = write_bytes("stranger", "HELLO\nOPEN export 0 done\n", 1s)
    expect reply.bytes() == "ERR syntax\n" and reply.is_closed()
    expect send("client", "OPEN export 0 done") == "OK"
  })
}

test "a line that's too long closes the connection" {
  with_server(() => {
    reply = write_bytes("client", "OPEN {"x".repeat(30_000)} 0 done\n", 1s)
    expect reply.bytes() == "ERR too_long\n" and reply.is_closed()
  })
}

test "a line may end in CR LF" {
  with_server(() => {
    for request in ["OPEN a 007 done", "ADD a q 1 x"] {
      expect send("client", "{request}\r") == "OK"
    }

    expect send("client", "TAKE q 60\r") == "JOB 2 1 work a x"
    for request in ["GROUP 0", "ACK 2 1 0"] { expect send("client", "{request}\r") == "OK" }
    expect send("client", "STATUS a\r")
      == "OK open waiting=0 running=0 succeeded=1 failed=0 canceled=0 failures=0 allowance=7"
  })
}

test "a reason that's too long closes the connection, and leaves its job running" {
  with_server(() => {
    prepare(["OPEN a 0 done", "ADD a q 1 x"])
    expect send("first", "TAKE q 600") == "JOB 2 1 work a x"
    for (connection, size, word) in [("first", 1_025, "syntax"), ("second", 21_000, "too_long")] {
      reply = write_bytes(connection, "FAIL 2 1 {"r".repeat(size)}\n", 1s)
      expect reply.bytes() == "ERR {word}\n" and reply.is_closed()
    }

    expect send("third", "ACK 2 1") == "OK"
  })
}

test "a write is refused while the disk is full, and works afterward" {
  with_server(() => {
    set_disk_fault(:full)
    expect send("client", "OPEN export 0 done") == "ERR unavailable"
    set_disk_fault(:ok)
    expect send("retry", "OPEN export 0 done") == "OK"
  })
}

test "when memory is full, only a request that would add work is refused for that" {
  with_server(() => {
    prepare_running_job()
    runtime.simulate_memory_shortage(true)
    expect send("parent", ack_with_children) == "ERR unavailable"
    expect send("client", "GROUP 1\nOPEN a 0 done") == "ERR exists 1"
    expect send("client", "CANCEL a") == "OK"
    expect send("client", ack_with_children) == "OK canceled"
    expect send("client", ack_with_children) == "ERR gone"
    expect drain("done") == ["failure a"]
  })
}

test "no step runs if its group is malformed or cut off" {
  with_server(() => {
    expect send("typo", "GROUP one\nOPEN a 0 done") == "ERR syntax"
    expect send("typo in a step", "GROUP 3\nOPEN b 0 done\nADD b\nOPEN c 0 done") == "ERR syntax"
    expect send("quitter", "GROUP 2\nOPEN d 0 done") == ""
    close("quitter")
    expect send("client", "LIST /") == "OK 0"
  })
}

test "a request that takes over a minute to arrive loses its connection, and isn't run" {
  with_server(() => {
    for line in ["GROUP 3", "OPEN a 0 done", "ADD a q 1"] {
      expect write_bytes("slow", "{line}\n", 19s).bytes().is_empty()
    }

    reply = write_bytes("slow", "", 5s)
    expect reply.bytes().is_empty() and reply.is_closed()
    expect send("client", "LIST /") == "OK 0"
  })
}

test "a request with a refused step saves none of its steps" {
  with_server(() => {
    prepare_running_job()
    expect send("producer", "GROUP 3\nOPEN b 0 done\nADD b q 1\nADD a q 1") == "ERR sealed 3"
    expect send("producer", "STATUS b") == "ERR missing"

    expect send("worker", "ACK 2 1 2\nADD a q 1\nADD b q 1") == "ERR missing 2"
    expect send("worker", "ACK 2 1 1\nADD a q 1") == "OK"
    expect drain("q") == ["work a"]
  })
}
