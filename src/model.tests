// Compares the server with a slow model that's written from the spec, and shares none of its code.
// The model keeps every job for good, and works out a batch's state afresh whenever it's asked.
import sim
import ./client { Client }
import ./job { JobId }

const names: List<Text> = ["a", "a/b", "a/b/c", "a/d", "a/d/e", "ab", "ab/f"]

type Fate = waiting | running | succeeded | failed | canceled

data ModelJob { batch: Text, tries: Int, attempt: Int = 0, fate: Fate = :waiting }
data ModelBatch { allowance: Int, is_open: Bool = true, is_canceled: Bool = false }

data Model {
  batches: Map<Text, ModelBatch> = Map(),
  jobs: List<ModelJob> = [],  // A job's payload is its position here.
  queue: List<Int> = [],
}

fn is_within(name: Str, top: Str) -> Bool { name == top or name.starts_with("{top}/") }

fn Model.count(self, top: Str, fate: Fate) -> Int {
  @jobs.count(job => is_within(job.batch, top) and job.fate == fate)
}

fn Model.is_finished(self, top: Str) -> Bool {
  @count(top, :waiting) + @count(top, :running) == 0
    and not @batches.any((name, batch) => is_within(name, top) and batch.is_open)
}

fn Model.failures(self, top: Str) -> Int {
  canceled_batches = @batches.count((name, batch) => {
    name != top and is_within(name, top) and batch.is_canceled and @is_finished(name)
  })

  @count(top, :failed) + @count(top, :canceled) + canceled_batches
}

fn Model.stage(self, name: Str) -> Text {
  batch = @batches[name]
  if batch.is_canceled {
    return if @is_finished(name) { "canceled" } else { "canceling" }
  }

  if batch.is_open { return "open" }
  if not @is_finished(name) { return "sealed" }
  if @failures(name) <= batch.allowance { "succeeded" } else { "failed" }
}

fn Model.status(self, name: Str) -> Text {
  if not @batches.has(name) { return "ERR missing" }
  counts = Fate.all.map(fate => "{fate.name}={@count(name, fate)}").join(" ")
  "OK {@stage(name)} {counts} failures={@failures(name)} allowance={@batches[name].allowance}"
}

fn Model.follow_ups(self) -> List<Text> {
  finished = @batches.keys().filter(name => @is_finished(name))
  finished.map(name => "{if @stage(name) == "succeeded" { "success" } else { "failure" }} {name}")
}

fn Model.takes_members(self, name: Str, own_batch: Str) -> Bool {
  @batches.get(name) is some(batch) and (batch.is_open or name == own_batch)
}

// Makes up a step and takes it. Returns its line, and whether it's allowed.
fn Model.random_step(edit self, own_batch: Str) -> (Text, Bool) {
  // Most steps name a batch that they could work on, or few would get far.
  kind = Sim.below(8)
  likely = names.filter(name => if kind < 3 {
    not @batches.has(name)
  } else {
    @takes_members(name, own_batch)
  })

  name = sim.one_of(if likely.is_empty() or Sim.below(6) == 0 { names } else { likely })
  match kind {
    0..=2 => {
      (parent, last_word) = name.cut_last('/')
      is_allowed =
        not @batches.has(name) and (last_word is none or @takes_members(parent, own_batch))
      allowance = Sim.below(3)
      if is_allowed { @batches[name] = ModelBatch { allowance } }
      ("OPEN {name} {allowance} done", is_allowed)
    }
    3 => {
      edit batch = @batches.get(name) else return ("SEAL {name}", false)
      batch.is_open = false
      ("SEAL {name}", not batch.is_canceled)
    }
    else => {
      (number, tries) = (@jobs.size, 1 + Sim.below(2))
      @jobs.push(ModelJob { batch: name, tries })
      @queue.push(number)
      ("ADD {name} q {tries} {number}", @takes_members(name, own_batch))
    }
  }
}

fn Model.cancel(edit self, top: Str) {
  for name in @batches.keys().filter(name => is_within(name, top) and not @is_finished(name)) {
    @batches[name] = ModelBatch { ..@batches[name], is_open: false, is_canceled: true }
  }

  for edit job in @jobs {
    if is_within(job.batch, top) and job.fate is :waiting { job.fate = :canceled }
  }
}

// Ends a job's attempt, and returns the reply that a FAIL would get.
fn Model.end_attempt(edit self, number: Int, has_succeeded: Bool) -> Text {
  is_canceled = @batches[@jobs[number].batch].is_canceled
  edit job = @jobs[number]
  job.fate = if is_canceled {
    :canceled
  } else if has_succeeded {
    :succeeded
  } else if job.attempt < job.tries {
    :waiting
  } else {
    :failed
  }

  if job.fate is not :waiting { return "OK {job.fate.name}" }
  @queue.push(number)
  "OK retry"
}

data Delivery { id: Int, attempt: Int, number: Int }

// The server and the model, with what their clients have received.
data Trial {
  client: Client,
  model: Model = Model {},
  deliveries: List<Delivery> = [],
  follow_ups: List<Text> = [],
}

// Sends a request with some steps, and returns whether they were all allowed.
fn Trial.send_steps(edit self, header: Str, own_batch: Str) -> Bool {
  var draft = copy @model
  steps = List.filled_by(Sim.below(3), _ => draft.random_step(own_batch))
  reply = @client.send("{header} {steps.size}{steps.map(step => "\n{step.0}").join("")}")
  if steps.find_where(step => not step.1) is some(index) {
    expect reply.starts_with("ERR ") and reply.ends_with(" {index + 1}")
    return false
  }

  expect reply == "OK"
  @model = draft
  true
}

fn Trial.take_job(edit self) {
  reply = @client.send("TAKE q 30")
  @model.queue = @model.queue.filter(number => @model.jobs[number].fate is :waiting)
  if @model.queue.is_empty() {
    expect reply == "NONE"
    return
  }

  number = @model.queue.remove(0)
  edit job = @model.jobs[number]
  job.fate = :running
  job.attempt += 1
  id = reply.split(' ').get(1)?.to_int() else panic("no job was delivered")
  expect reply == "JOB {id} {job.attempt} work {job.batch} {number}"
  @deliveries.push(Delivery { id, attempt: job.attempt, number })
}

// Answers a recent delivery, which may have been answered already.
fn Trial.answer_delivery(edit self) {
  if @deliveries.is_empty() { return }
  Delivery { id, attempt, number } = sim.one_of(@deliveries.last_items(3))
  job = @model.jobs[number]
  (ack, child) = ("ACK {id} {attempt}", "1\nADD {job.batch} q 1 unwanted")
  if job.fate is not :running or job.attempt != attempt {
    expect @client.send("{ack} {child}") is "ERR stale" | "ERR gone"
    return
  }

  match Sim.below(4) {
    0 => expect @client.send("FAIL {id} {attempt}") == @model.end_attempt(number, false)
    1 => {
      var draft = copy @client.state
      draft.expire_lease(JobId(id))
      @client.commit(draft)
      _ = @model.end_attempt(number, false)
    }
    _ if @model.batches[job.batch].is_canceled => {
      expect @client.send("{ack} {child}") == @model.end_attempt(number, true)
    }
    else => if @send_steps(ack, job.batch) { _ = @model.end_attempt(number, true) }
  }
}

fn Trial.cancel(edit self, name: Str) {
  if not @model.batches.has(name) { return }
  is_too_late = @model.stage(name) is "succeeded" | "failed"
  expect @client.send("CANCEL {name}") == if is_too_late { "ERR finished" } else { "OK" }
  @model.cancel(name)

  // A slow sweep would delay the batch above, which the model can't follow. At the top level
  // there's none, so there the sweep is left to race with the requests.
  if name.has('/') { @client.finish_sweeps() }
}

fn Trial.compare(edit self) {
  while @client.send("TAKE done 30").split(' ').list() is ["JOB", id, attempt, kind, name, _] {
    @follow_ups.push("{kind} {name}")
    expect @client.send("ACK {id} {attempt}") == "OK"
  }

  expected = @model.follow_ups()
  expect @follow_ups.all(follow_up => expected.has(follow_up))
  if @client.state.sweeps.size() > 0 { return }

  expect @follow_ups.sorted() == expected.sorted()
  for name in names { expect @client.send("STATUS {name}") == @model.status(name) }
}

fn run_trial() {
  var trial = Trial { client: Client { chunk_size: 1 + Sim.below(3) } }
  for turn in 0..120 {
    match Sim.below(16) {
      _ if turn < 25 => _ = trial.send_steps("GROUP", own_batch: "")
      0..=3 => _ = trial.send_steps("GROUP", own_batch: "")
      4..=7 => trial.take_job()
      8..=13 => trial.answer_delivery()
      14 => _ = trial.client.sweep()
      else => if Sim.below(3) == 0 { trial.cancel(sim.one_of(names)) }
    }

    trial.compare()
  }

  trial.client.finish_sweeps()
  trial.compare()
}

test "the server agrees with the model" {
  set_time_limit(120s)
  simulate(run_trial)
}
