// These tests send requests straight to a State, with no server.
import ./client { Client }

test "jobs are delivered once each, in the order they were added to their queue" {
  var client =
    Client.after(["OPEN a 0 done", "ADD a q one", "ADD a other two", "ADD a q 3 words é"])
  expect client.send("TAKE q 30") == "JOB 1 1 work a one"
  expect client.send("TAKE q 30") == "JOB 3 1 work a 3 words é"
  expect client.send("TAKE q 30") == "NONE"
}

test "only the worker that holds a job can acknowledge it, and only once" {
  var client = Client.after(["OPEN a 0 done", "ADD a q one"])
  expect client.send("ACK 1 0") == "ERR stale"
  _ = client.send("TAKE q 30")
  expect client.send("ACK 1 2") == "ERR stale"
  expect client.send("ACK 1 1") == "OK"
  expect client.send("ACK 1 1") == "ERR gone"
}

test "a job needs a batch" {
  var client = Client {}
  expect client.send("ADD a q one") == "ERR missing"
}
