// These tests break each of the store's rules on purpose, which the commands never do.
import sim
import tasks
import ./client { Client }

// Returns the name of the first rule that an edit breaks. It starts from these batches:
// - `sealed`, whose only member is job 2, which is running
// - `open`, whose only member is the open batch `open/nested`
// - `done`, which has succeeded, and whose follow-up 5 has been acknowledged
// - `canceling`, in which job 7 is running
fn broken_by(make_edit: fn(edit State) fails Rejection) -> Text? {
  client = Client.after([
    "GROUP 3\nOPEN sealed 0 done\nADD sealed q 2\nSEAL sealed",
    "GROUP 2\nOPEN open 0 done\nOPEN open/nested 0 done",
    "GROUP 2\nOPEN done 0 done\nSEAL done",
    "GROUP 2\nOPEN canceling 0 done\nADD canceling q 2",
    "TAKE q 30",
    "TAKE q 30",
    "TAKE done 30",
    "ACK 5 1",
    "CANCEL canceling",
  ])

  var after = copy client.state, tx = saved_state.fake_tx("", client.now)
  make_edit(edit after)
  saved_state.run_rules(client.state, after, edit tx)
  tx.broken_rule.map(broken => "{broken.text()}")
}

fn State.edit_batch(edit self, name: BatchName, make_edit: fn(edit Batch) fails Rejection) {
  expect @batches.update(name, batch => make_edit(edit batch))
}

fn State.sneak_in(edit self, id: JobId, kind: Kind, batch: BatchName) {
  @jobs.put(id, Job(kind, batch, "q", @next_turn()))
}

test "a batch can't finish ahead of its members, or gain one afterward" {
  rule = "a finished batch has no unsettled member"
  name: BatchName = each("sealed", "open")
  expect broken_by(state => {
    state.edit_batch(name, batch => {
      batch.seal()
      _ = batch.try_finish(unsettled_members: 0)
    })
  }) == rule

  expect broken_by(state => state.sneak_in(state.new_id(), :work(1), "done")) == rule
  expect broken_by(state => state.batches.put("done/late", Batch(0, "q", state.new_id()))) == rule
}

test "a batch can't be left unfinished" {
  rule = "a settled batch isn't left unfinished"
  expect broken_by(state => state.jobs.remove(JobId(2))) == rule
  expect broken_by(state => state.edit_batch("open/nested", batch => batch.seal())) == rule
}

test "a finished batch can't be reopened, and an unfinished one can't be removed" {
  rule = "a finished batch never changes"
  expect broken_by(state => state.batches.put("done", Batch(0, "q", JobId(5)))) == rule
  expect broken_by(state => state.batches.remove("open/nested")) == rule
}

test "a follow-up can't be left out, swapped, early or repeated" {
  expect broken_by(state => {
    state.seal("open/nested")
    if each(true, false) { return state.jobs.remove(JobId(4)) }
    state.sneak_in(JobId(4), :follow_up(:failure), "open/nested")
  }) == "a batch that finishes queues its follow-up"

  rule = "only finishing queues a follow-up"
  expect broken_by(state => state.sneak_in(JobId(1), :follow_up(:success), "sealed")) == rule
  expect broken_by(state => state.sneak_in(JobId(5), :follow_up(:success), "done")) == rule
}

test "an id can't be used again" {
  rule = "a job that has settled never comes back"
  expect broken_by(state => state.sneak_in(JobId(5), :work(1), "open")) == rule
  expect broken_by(state => state.batches.put("new", Batch(0, "q", JobId(5)))) == rule
}

test "a canceled batch can't retry a job or gain a member" {
  rule = "nothing starts in a canceled batch"
  expect broken_by(state => { _ = state.jobs.update(JobId(7), job => job.requeue(99)) }) == rule
  expect broken_by(state => state.sneak_in(state.new_id(), :work(1), "canceling")) == rule
  expect broken_by(state => state.batches.put("canceling/b", Batch(0, "q", state.new_id()))) == rule
}

test "a delayed job can't join its queue early, or have its delay shortened" {
  client = Client.after(["OPEN a 0 done", "ADD a q 2", "TAKE q 30", "RETRY 2 1 5"])
  var after = copy client.state, tx = saved_state.fake_tx("", client.now + 4_999ms)
  joins = each(true, false)
  expect after.jobs.update(JobId(2), job => if joins { job.requeue(99) } else { job.delay(tx.now) })
  saved_state.run_rules(client.state, after, edit tx)
  expect tx.broken_rule.map(broken => "{broken.text()}") == "no delay is cut short"
}

test "a sweep that has no cancellation behind it stops, and cancels nothing" {
  sim.allow_panics(1)
  client = Client.after(["OPEN a 0 done"])
  expect tasks.isolated(() => {
    var draft = copy client.state
    draft.sweep("a", usual_chunk_size)
  }) fails tasks.StopReport { .. }
}

test "two queues whose names have the same hash keep their own jobs, in order" {
  (one, other) = ("colliding-queue-1", "wkeiaaaaZ1GMo0071")
  expect key_of(one) == key_of(other)
  var client =
    Client.after(["OPEN a 0 done", "ADD a {one} 1", "ADD a {other} 1", "ADD a {other} 1"])
  for reply in ["JOB 3 1 work a ", "JOB 4 1 work a ", "NONE"] {
    expect client.send("TAKE {other} 30") == reply
  }

  expect client.send("TAKE {one} 30") == "JOB 2 1 work a "
}

test "a purge leaves no row behind" {
  var client = Client.after(["GROUP 6\nOPEN a 0 done{"\nADD a q 1".repeat(4)}\nSEAL a"])
  client.chunk_size = each(1..=5)
  for id in 2..=5 {
    _ = client.send("TAKE q 30")
    expect client.send("FAIL {id} 1") == "OK failed"
  }

  client.quota.copies = 2
  for request in ["OPEN b 0 done", "RERUN a b", "CANCEL b"] { _ = client.send(request) }
  client.finish_sweeps()
  for _ in 0..2 { _ = client.send("TAKE done 30") }
  for request in ["ACK 1 1", "ACK 6 1", "FORGET a"] { expect client.send(request) == "OK" }
  while client.purge("a") {}
  state = client.state
  expect (state.uncopied.size(), state.copied.size(), state.payloads.size()) == (0, 0, 0)
  expect state.purges.size() == 0
}
