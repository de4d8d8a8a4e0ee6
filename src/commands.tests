// These tests send requests straight to a State, with no server.
import ./client { Client }

test "jobs are delivered once each, in the order they were added to their queue" {
  var client =
    Client.after(["OPEN a 0 done", "ADD a q one", "ADD a other two", "ADD a q 3 words é"])
  expect client.send("TAKE q 30") == "JOB 2 1 work a one"
  expect client.send("TAKE q 30") == "JOB 4 1 work a 3 words é"
  expect client.send("TAKE q 30") == "NONE"
}

test "only the worker that holds a job can acknowledge it, and only once" {
  var client = Client.after(["OPEN a 0 done", "ADD a q one"])
  expect client.send("ACK 2 0") == "ERR stale"
  _ = client.send("TAKE q 30")
  expect client.send("ACK 2 2") == "ERR stale"
  expect client.send("ACK 2 1") == "OK"
  expect client.send("ACK 2 1") == "ERR gone"
}

test "a job needs a batch" {
  var client = Client {}
  expect client.send("ADD a q one") == "ERR missing"
}

// ## Finishing

test "a batch finishes once it's sealed and its last job has settled" {
  var client = Client.after(["OPEN a 0 done", "ADD a q one", "SEAL a"])
  expect client.send("TAKE done 30") == "NONE"
  expect client.send("TAKE q 30") == "JOB 2 1 work a one"
  expect client.send("TAKE done 30") == "NONE"
  expect client.send("ACK 2 1") == "OK"
  expect client.send("TAKE done 30") == "JOB 1 1 success a "
}

test "an open batch doesn't finish, even if its workers have caught up" {
  var client = Client.after(["OPEN a 0 done", "ADD a q one", "TAKE q 30", "ACK 2 1"])
  expect client.send("TAKE done 30") == "NONE"
  expect client.send("SEAL a") == "OK"
  expect client.send("TAKE done 30") == "JOB 1 1 success a "
}

test "sealing again doesn't queue a second follow-up" {
  var client = Client.after(["OPEN a 0 done", "SEAL a", "TAKE done 30", "ACK 1 1"])
  expect client.send("SEAL a") == "OK"
  expect client.send("TAKE done 30") == "NONE"
}

test "the follow-up is the last one that was registered for its verdict" {
  var client = Client.after([
    "OPEN a 0 done",
    "ON a success done first",
    "ON a success publish the second",
    "ON a failure alerts oh no",
    "SEAL a",
  ])
  expect client.send("TAKE done 30") == "NONE"
  expect client.send("TAKE alerts 30") == "NONE"
  expect client.send("TAKE publish 30") == "JOB 1 1 success a the second"
}

test "only an open batch takes jobs and follow-ups" {
  var client = Client.after(["OPEN a 0 done", "ADD a q one", "SEAL a", "OPEN b 0 done", "SEAL b"])
  expect client.send("ADD a q two") == "ERR sealed"
  expect client.send("ON a success done late") == "ERR sealed"
  expect client.send("ADD b q two") == "ERR finished"
  expect client.send("ON b failure done late") == "ERR finished"
  expect client.send("SEAL c") == "ERR missing"
}
