// Compares the server with a slow model that's written from the spec, and shares none of its code.
// The model keeps every job for good, and works out a batch's state afresh whenever it's asked.
// The spec leaves open how fast a cancellation is swept, so the model follows the server in that.
import sim
import ./client { Client }
import ./job { JobId, Receipt }

const names: List<Text> = ["a", "a/b", "a/b/c", "a/d", "a/d/e", "ab", "ab/f"]

// Work and follow-ups share these.
const queues: List<Text> = ["q", "r"]

type Fate = waiting | running | succeeded | failed | canceled

data Message { queue: Text, payload: Text = "" }

data ModelJob {
  id: Int,
  kind: Text,
  batch: Text,
  message: Message,
  turn: Int,  // Follow-ups that are queued together have the same one.
  tries: Int? = none,
  attempt: Int = 0,
  fate: Fate = :waiting,
  lease_end: Moment = Moment.epoch(),
  delay_end: Moment? = none,  // It's waiting, but hasn't joined its queue.
  cause: Text = "",           // What FAILED would say of its last delivery.
  copy_id: Text = "-",
}

data ModelBatch {
  follow_up_id: Int,
  allowance: Int,
  follow_ups: Map<Text, Message>,  // by their kind
  is_open: Bool = true,
  is_canceled: Bool = false,
  awaits_sweep: Bool = false,  // It's canceled, and hasn't been seen to finish.
  is_announced: Bool = false,
}

data Model {
  batches: Map<Text, ModelBatch> = Map(),
  jobs: List<ModelJob> = [],
  turn: Int = 0,
  last_id: Int = 0,
  copies_left: Size = 0,  // How many more jobs the current request may copy.
}

fn is_within(name: Str, top: Str) -> Bool { name == top or name.starts_with("{top}/") }

fn ModelJob.is_work_within(self, top: Str) -> Bool { @kind == "work" and is_within(@batch, top) }

fn Model.next_turn(edit self) -> Int {
  @turn += 1
  @turn
}

fn Model.next_id(edit self) -> Int {
  @last_id += 1
  @last_id
}

fn Model.count(self, top: Str, fate: Fate) -> Int {
  @jobs.count(job => job.fate == fate and job.is_work_within(top))
}

fn Model.is_finished(self, top: Str) -> Bool {
  not @batches.any((name, batch) => (batch.is_open or batch.awaits_sweep) and is_within(name, top))
    and @count(top, :waiting) + @count(top, :running) == 0
}

fn Model.failures(self, top: Str) -> Int {
  canceled_batches = @batches.count((name, batch) => {
    batch.is_canceled and name != top and is_within(name, top) and @is_finished(name)
  })

  @count(top, :failed) + @count(top, :canceled) + canceled_batches
}

fn Model.stage(self, name: Str) -> Text {
  batch = @batches.get(name) else return "missing"
  if batch.is_canceled {
    return if @is_finished(name) { "canceled" } else { "canceling" }
  }

  if batch.is_open { return "open" }
  if not @is_finished(name) { return "sealed" }
  if @failures(name) <= batch.allowance { "succeeded" } else { "failed" }
}

fn Model.status(self, name: Str) -> Text {
  if not @batches.has(name) { return "ERR missing" }
  counts = Fate.all.map(fate => "{fate.name}={@count(name, fate)}").join(" ")
  "OK {@stage(name)} {counts} failures={@failures(name)} allowance={@batches[name].allowance}"
}

fn Model.list(self, parent: Str) -> Text {
  if parent != "/" and not @batches.has(parent) { return "ERR missing" }
  children = names.filter(name => {
    @batches.has(name)
      and if name.has('/') { name.cut_last('/').0 == parent } else { parent == "/" }
  })

  "OK {children.size}{children.map(name => "\n{name} {@stage(name)}").join("")}"
}

// Returns the jobs that have a record in a batch or beneath it. A forgotten batch's name has a `~`.
fn Model.recorded(self, top: Str) -> List<ModelJob> {
  @jobs
    .filter(job => job.fate is :failed and job.is_work_within(top) and not job.batch.has('~'))
    .sorted_by(job => (job.batch[..], job.id))
}

fn Model.failed(self, top: Str, after: (Text, Int)) -> Text {
  if not @batches.has(top) { return "ERR missing" }
  records = @recorded(top).filter(job => (job.batch, job.id) > after).map(job => {
    Message { queue, payload } = job.message
    "\n{job.batch} {job.id} {queue} {job.attempt} {job.copy_id} {payload}\n{job.cause}"
  })

  "OK {records.size}{records.join("")}"
}

fn Model.queue_follow_ups(edit self) {
  turn = @next_turn()
  for name in @batches.keys() {
    if @batches[name].is_announced or not @is_finished(name) { continue }
    kind: Text = if @stage(name) == "succeeded" { "success" } else { "failure" }
    (id, message) = (@batches[name].follow_up_id, @batches[name].follow_ups[kind])
    @jobs.push(ModelJob { id, kind, batch: name, message, turn })
    @batches[name] = ModelBatch { ..@batches[name], is_announced: true }
  }
}

fn Model.is_ready(self, job: ModelJob) -> Bool {
  job.fate is :waiting and job.delay_end is none and not @is_canceled(job)
}

// Returns the jobs that may be at the front of a queue. Of the follow-ups that were queued
// together, a nested batch's comes before its parent's.
fn Model.front_of(self, queue: Str) -> List<Int> {
  waiting = List
    .filled_by(@jobs.size, number => number)
    .filter(number => @jobs[number].message.queue == queue and @is_ready(@jobs[number]))
  turn = waiting.map(number => @jobs[number].turn).min() else return []
  tied = waiting.filter(number => @jobs[number].turn == turn)
  tied.filter(number => {
    not tied.any(other => other != number and is_within(@jobs[other].batch, @jobs[number].batch))
  })
}

// ## Steps
// Each of these takes a step, unless it returns the word that the step is refused with.

fn Model.refusal_to_join(self, name: Str, own_batch: Str) -> Text? {
  match @stage(name) {
    "open" => none
    "sealed" => if name == own_batch { none } else { "sealed" }
    "canceling" | "canceled" => "canceled"
    "succeeded" | "failed" => "finished"
    else => "missing"
  }
}

fn Model.open(edit self, name: Str, allowance: Int, queue: Str, own_batch: Str) -> Text? {
  if @batches.has(name) { return "exists" }
  (parent, last_word) = name.cut_last('/')
  if last_word is not none and @refusal_to_join(parent, own_batch) is some(word) { return word }

  var batch = ModelBatch { follow_up_id: @next_id(), allowance, follow_ups: Map() }
  for kind in ["success", "failure"] { batch.follow_ups[kind] = Message { queue } }
  @batches[name] = batch
  none
}

fn Model.register(edit self, name: Str, kind: Str, message: Message) -> Text? {
  if @refusal_to_join(name, own_batch: "") is some(word) { return word }
  edit batch = @batches.get(name) else return "missing"
  batch.follow_ups[kind] = message
  none
}

fn Model.add(edit self, name: Str, tries: Int, message: Message, own_batch: Str) -> Text? {
  if @refusal_to_join(name, own_batch) is some(word) { return word }
  (id, turn) = (@next_id(), @next_turn())
  @jobs.push(ModelJob { id, kind: "work", batch: name, message, turn, tries })
  none
}

fn Model.seal(edit self, name: Str) -> Text? {
  edit batch = @batches.get(name) else return "missing"
  if batch.is_canceled { return "canceled" }
  batch.is_open = false
  @queue_follow_ups()
  none
}

fn Model.uncopied(self, top: Str) -> List<ModelJob> {
  @recorded(top).filter(job => job.copy_id == "-")
}

fn Model.rerun_some(edit self, source: Str, target: Str, own_batch: Str) -> Text? {
  if not @batches.has(source) { return "missing" }
  if not @is_finished(source) { return "unfinished" }
  if @refusal_to_join(target, own_batch) is some(word) { return word }
  for failed in copy @uncopied(source).first_items(@copies_left) {
    _ = @add(target, failed.attempt, failed.message, own_batch)
    @copies_left -= 1
    for edit job in @jobs {
      if job.id == failed.id { job.copy_id = "{@last_id}" }
    }
  }

  none
}

fn Model.rerun_all(edit self, source: Str, target: Str, own_batch: Str) -> Text? {
  if @rerun_some(source, target, own_batch) is some(word) { return word }
  if @uncopied(source).is_empty() { none } else { "too_many" }
}

// Mostly picks a batch that has something to rerun.
fn Model.random_source(self) -> Text {
  likely = names.filter(name => @is_finished(name) and not @uncopied(name).is_empty())
  sim.one_of(if likely.is_empty() or Sim.below(6) == 0 { names } else { likely })
}

// Makes up a step and takes it. Returns its line, and its refusal if it has one.
fn Model.random_step(edit self, own_batch: Str) -> (Text, Text?) {
  // Most steps name a batch that they could work on, or few would get far.
  choice = Sim.below(11)
  likely = names.filter(name => if choice < 3 {
    not @batches.has(name)
  } else {
    @refusal_to_join(name, own_batch) is none
  })

  name = sim.one_of(if likely.is_empty() or Sim.below(6) == 0 { names } else { likely })
  message = Message { queue: sim.one_of(queues), payload: "payload {@next_turn()}" }
  match choice {
    0..=2 => {
      allowance = Sim.below(3)
      ("OPEN {name} {allowance} {message.queue}", @open(name, allowance, message.queue, own_batch))
    }
    3 => ("SEAL {name}", @seal(name))
    4 | 5 => {
      kind = if choice == 4 { "success" } else { "failure" }
      ("ON {name} {kind} {message.queue} {message.payload}", @register(name, kind, message))
    }
    6 => {
      source = @random_source()
      ("RERUN {source} {name}", @rerun_all(source, name, own_batch))
    }
    else => {
      tries = 1 + Sim.below(2)
      line = "ADD {name} {message.queue} {tries} {message.payload}"
      (line, @add(name, tries, message, own_batch))
    }
  }
}

// ## Other requests
// Each of these returns its reply.

fn Model.cancel(edit self, top: Str) -> Text {
  if not @batches.has(top) { return "ERR missing" }
  if @stage(top) is "succeeded" | "failed" { return "ERR finished" }
  for name in @batches.keys().filter(name => is_within(name, top) and not @is_finished(name)) {
    @batches[name] = ModelBatch {
      ..@batches[name],
      is_open: false,
      is_canceled: true,
      awaits_sweep: true,
    }
  }

  "OK"
}

// What's forgotten still counts in the batches above. So it's kept, under a name that no client can
// send.
fn Model.forget(edit self, top: Str) -> Text {
  if not @batches.has(top) { return "ERR missing" }
  if not @is_finished(top) { return "ERR unfinished" }

  hidden = "{top}~{@next_turn()}"
  for name in @batches.keys().filter(name => is_within(name, top)) {
    batch = @batches.swap_remove(name) else continue
    @batches["{hidden}{name[top.size..]}"] = batch
  }

  for edit job in @jobs {
    if job.is_work_within(top) { job.batch = "{hidden}{job.batch[top.size..]}" }
  }

  "OK"
}

// Drops a canceled batch's waiting jobs until only so many are left beneath it.
fn Model.drop_jobs(edit self, name: Str, left: Int) {
  while @count(name, :waiting) > left {
    edit job = @jobs.first_where(
      job => job.kind == "work" and job.batch == name and job.fate is :waiting
    ) else return
    job.fate = :canceled
  }
}

fn Model.is_canceled(self, job: ModelJob) -> Bool {
  job.kind == "work" and @batches[job.batch].is_canceled
}

fn Model.extend(edit self, number: Int, lease_end: Moment) -> Text {
  @jobs[number].lease_end = lease_end
  if @is_canceled(@jobs[number]) { "OK canceled" } else { "OK" }
}

// An attempt that succeeded has no cause. The reply is the one that a FAIL would get.
fn Model.end_attempt(edit self, number: Int, cause: Text?) -> Text {
  (is_canceled, turn) = (@is_canceled(@jobs[number]), @next_turn())
  edit job = @jobs[number]
  job.turn = turn
  job.cause = cause else ""
  job.fate = if is_canceled {
    :canceled
  } else if cause is none {
    :succeeded
  } else if job.tries == job.attempt {
    :failed
  } else {
    :waiting
  }

  if job.fate is :waiting { "OK retry" } else { "OK {job.fate.name}" }
}

fn Model.retry(edit self, number: Int, cause: Text, now: Moment, delay: Int) -> Text {
  reply = @end_attempt(number, cause)
  if reply == "OK retry" and delay > 0 {
    @jobs[number].delay_end = now + Duration.from_seconds(delay)
  }

  reply
}

// Sends each job whose delay is over to the back of its queue. A delayed job's turn is its RETRY's.
fn Model.end_delays(edit self, now: Moment) {
  ended = List
    .filled_by(@jobs.size, number => number)
    .filter(number => @jobs[number].delay_end is some(end) and end <= now)
    .sorted_by(number => (@jobs[number].delay_end else now, @jobs[number].turn))
  for number in ended {
    turn = @next_turn()
    @jobs[number] = ModelJob { ..@jobs[number], delay_end: none, turn }
  }
}

// ## Running both

data Delivery { id: Int, attempt: Int, number: Int }

// The server and the model, with what their workers have received.
data Trial { client: Client, model: Model = Model {}, deliveries: List<Delivery> = [] }

// Sends a request with some steps, and returns whether they were all allowed.
fn Trial.send_steps(edit self, header: Str, own_batch: Str) -> Bool {
  var draft = Model { ..@model, copies_left: @client.quota.copies }
  steps = List.filled_by(Sim.below(3), _ => draft.random_step(own_batch))
  reply = @client.send("{header} {steps.size}{steps.map(step => "\n{step.0}").join("")}")
  for index, step in steps {
    word = step.1 else continue
    expect reply == "ERR {word} {index + 1}"
    return false
  }

  expect reply == "OK"
  @model = draft
  true
}

// Returns false if the queue was empty.
fn Trial.take_job(edit self, queue: Str) -> Bool {
  lease = 1 + Sim.below(30)
  reply = @client.send("TAKE {queue} {lease}")
  @follow_sweeps()  // A TAKE may drop jobs, and then deliver the follow-up of their batch.
  front = @model.front_of(queue)
  if front.is_empty() {
    expect reply == "NONE"
    return false
  }

  id = reply.split(' ').get(1)?.to_int() else panic("no job was delivered")
  replies = front.map(number => {
    job = @model.jobs[number]
    "JOB {job.id} {job.attempt + 1} {job.kind} {job.batch} {job.message.payload}"
  })

  number = front[replies.find(reply) else panic("{reply} isn't one of {replies}")]
  expect @deliveries.all(earlier => (earlier.id == id) == (earlier.number == number))
  edit job = @model.jobs[number]
  job.fate = :running
  job.attempt += 1
  job.lease_end = @client.now + Duration.from_seconds(lease)
  @deliveries.push(Delivery { id, attempt: job.attempt, number })
  true
}

// Answers a recent delivery, which may have been answered already.
fn Trial.answer_delivery(edit self) {
  if @deliveries.is_empty() { return }
  Delivery { id, attempt, number } = sim.one_of(@deliveries.last_items(3))
  job = @model.jobs[number]
  (ack, child) = ("ACK {id} {attempt}", "1\nADD {job.batch.cut('~').0} q 1 unwanted")
  if job.fate is not :running or job.attempt != attempt {
    reply = @client.send(sim.one_of([
      "{ack} {child}",
      "FAIL {id} {attempt}",
      "RETRY {id} {attempt} 9",
      "EXTEND {id} {attempt} 9",
    ]))

    // The model knows how many of a canceled batch's jobs have been dropped, but not which.
    if @model.is_canceled(job)
        and job.fate is :waiting | :canceled
        and not @model.is_finished(job.batch) {
      expect reply is "ERR stale" | "ERR gone"
      return
    }

    expect reply == if job.fate is :waiting | :running { "ERR stale" } else { "ERR gone" }
    return
  }

  own_batch = if job.kind == "work" { job.batch } else { "" }
  reason: Text = if Sim.below(2) == 0 { "" } else { "reason {@model.turn}" }
  match Sim.below(5) {
    0 => {
      expect @client.send("FAIL {id} {attempt} {reason}".trim_end())
        == @model.end_attempt(number, "fail {reason}")
    }
    1 => {
      lease = 1 + Sim.below(30)
      expect @client.send("EXTEND {id} {attempt} {lease}")
        == @model.extend(number, @client.now + Duration.from_seconds(lease))
    }
    2 => {
      delay = sim.one_of([0, 1, 5, 5, 5, 40])
      expect @client.send("RETRY {id} {attempt} {delay} {reason}".trim_end())
        == @model.retry(number, "fail {reason}", @client.now, delay)
    }
    _ if @model.is_canceled(job) => {
      expect @client.send("{ack} {child}") == @model.end_attempt(number, cause: none)
    }
    else => if @send_steps(ack, own_batch) { _ = @model.end_attempt(number, cause: none) }
  }
}

// Moves the clock on, and ends each delay and each lease that has run out, as the server would in
// the background. The extra millisecond is for delays that end together.
fn Trial.pass_time(edit self) {
  @client.now += Duration.from_seconds(Sim.below(15)) + 1ms
  while @client.end_delays() {}
  @model.end_delays(@client.now)
  @follow_sweeps()

  for delivery in copy @deliveries {
    job = @model.jobs[delivery.number]
    if job.fate is not :running or job.attempt != delivery.attempt { continue }
    receipt = Receipt { job: JobId(delivery.id), attempt: delivery.attempt }
    expect @client.state.held_job(receipt).progress == :running(job.lease_end)
    if job.lease_end > @client.now { continue }

    @client.expire_lease(receipt.job)
    _ = @model.end_attempt(delivery.number, "expired")
    @follow_sweeps()
  }
}

fn Trial.rerun(edit self) {
  open = names.filter(name => @model.stage(name) == "open")
  (source, target) =
    (@model.random_source(), sim.one_of(if open.is_empty() { names } else { open }))
  earlier_jobs = @model.jobs.size
  @model.copies_left = @client.quota.copies
  expect @client.send("RERUN {source} {target}")
    == match @model.rerun_some(source, target, own_batch: "") {
      some(word) => "ERR {word}"
      none => "OK {@model.jobs.size - earlier_jobs} {@model.uncopied(source).size}"
    }
}

// Fails what's waiting in a queue, so that there are records to rerun.
fn Trial.fail_queue(edit self, queue: Str) {
  while @take_job(queue) {}
  @client.now += 30s
  @pass_time()
}

fn Trial.cancel(edit self, name: Str) {
  expect @client.send("CANCEL {name}") == @model.cancel(name)
}

// Mostly picks a batch that has finished, whose name is then free to be used again.
fn Trial.forget(edit self) {
  finished = names.filter(name => @model.batches.has(name) and @model.is_finished(name))
  name = sim.one_of(if finished.is_empty() or Sim.below(3) == 0 { names } else { finished })
  expect @client.send("FORGET {name}") == @model.forget(name)
}

// Drops as many canceled jobs as the server has, and lets the same canceled batches finish. When no
// sweep is left, that has to be all of them.
fn Trial.follow_sweeps(edit self) {
  is_swept = @client.state.sweeps.size() == 0
  for name in reverse names {
    if @model.batches.get(name)?.awaits_sweep != true { continue }
    status = @client.send("STATUS {name}")
    waiting = status.split(' ').get(2)?.trim_prefix("waiting=").to_int() else panic("no status")
    @model.drop_jobs(name, if is_swept { 0 } else { waiting })
    if is_swept or status.starts_with("OK canceled ") {
      @model.batches[name] = ModelBatch { ..@model.batches[name], awaits_sweep: false }
    }
  }

  @model.queue_follow_ups()
}

fn Trial.compare(edit self) {
  @follow_sweeps()
  for name in names { expect @client.send("STATUS {name}") == @model.status(name) }
  for name in ["/", "a", "a/b"] { expect @client.send("LIST {name}") == @model.list(name) }
  for name in ["a", "ab"] {
    expect @client.send("FAILED {name}") == @model.failed(name, ("", 0))
  }

  (top, batch, id) = (sim.one_of(names), sim.one_of(names), Sim.below(@model.last_id + 1))
  expect @client.send("FAILED {top} {batch} {id}") == @model.failed(top, (batch, id))
}

fn run_trial() {
  var trial = Trial { client: Client { chunk_size: 1 + Sim.below(3) } }
  trial.client.quota.copies = 1 + Sim.below(4)
  for turn in 0..220 {
    match Sim.below(20) {
      _ if turn < 25 => _ = trial.send_steps("GROUP", own_batch: "")
      0..=3 => _ = trial.send_steps("GROUP", own_batch: "")
      4..=8 => _ = trial.take_job(sim.one_of(queues))
      9..=13 => trial.answer_delivery()
      14 => _ = trial.client.sweep() or trial.client.purge("a") or trial.client.purge("ab")
      15 => trial.pass_time()
      16 => trial.forget()
      17 => trial.rerun()
      18 => if Sim.below(3) == 0 { trial.fail_queue(sim.one_of(queues)) }
      else => if Sim.below(2) == 0 { trial.cancel(sim.one_of(names)) }
    }

    trial.compare()
  }

  trial.client.finish_sweeps()
  trial.compare()
  trial.client.now += 40s
  trial.pass_time()

  // No follow-up has been lost, and there's none to spare.
  for queue in queues {
    while trial.take_job(queue) {}
  }
}

test "the server agrees with the model" {
  set_time_limit(120s)
  simulate(run_trial)
}
