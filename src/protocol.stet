// Parses the requests that clients send.
import ./job { JobId, Receipt, Verdict }
import ./record { RecordKey }
import ./values {
  Allowance, BatchName, DelaySeconds, LeaseSeconds, Payload, QueueName, Reason, Tries, WaitSeconds,
}

pub const max_line_size = 20 << 10
const max_steps_size = 8 << 20  // The bytes in all of one request's steps.

type StepCount = Int where 0 <= it <= 10_000

pub type Malformed =
  | syntax    // The line isn't a command, or an argument is missing, left over or out of range.
  | too_long  // The steps are too large together.

pub type Request = query(Query) | command(Command)

// A request that only reads.
pub type Query =
  | status(BatchName)
  | list(parent: BatchName?, after: BatchName?)
  | failed(top: BatchName, after: RecordKey?)

// A request that writes.
pub type Command =
  | step(Step)
  | group(List<Step>)
  | cancel(BatchName)
  | forget(BatchName)
  | take_job(queue: QueueName, lease: Duration, patience: Duration)
  | extend(receipt: Receipt, lease: Duration)
  | ack(receipt: Receipt, steps: List<Step>)
  | fail_job(receipt: Receipt, delay: Duration, reason: Reason)  // FAIL is a RETRY with no delay.

// A command that builds a batch. It may be sent alone, or with others that take effect together.
pub type Step =
  | open(batch: BatchName, allowance: Allowance, queue: QueueName)
  | on(batch: BatchName, verdict: Verdict, queue: QueueName, payload: Payload)
  | add(batch: BatchName, queue: QueueName, tries: Tries, payload: Payload)
  | seal(BatchName)
  | rerun(source: BatchName, target: BatchName)

pub fn Command.has_rerun(self) -> Bool {
  match self {
    :step(step) => step is :rerun(..)
    :group(steps) | :ack(_, steps) => steps.any(step => step is :rerun(..))
    :cancel(_) | :forget(_) | :take_job(..) | :extend(..) | :fail_job(..) => false
  }
}

// Reads one request, and no lines beyond it.
pub fn read_request<E>(next_line: fn() -> List<u8> fails E) -> Request {
  line = next_line()
  var words = Words.of(line)
  request: Request = match words.word() {
    "STATUS" => :query(:status(words.batch()))
    "LIST" => :query(:list(words.parent(), words.optional_batch()))
    "FAILED" => :query(:failed(words.batch(), words.optional_record_key()))
    "GROUP" => {
      count = words.step_count()
      words.check_end()
      :command(:group(read_steps(count, next_line)))
    }
    "CANCEL" => :command(:cancel(words.batch()))
    "FORGET" => :command(:forget(words.batch()))
    "TAKE" => :command(:take_job(words.queue(), words.lease(), words.patience()))
    "EXTEND" => :command(:extend(words.receipt(), words.lease()))
    "ACK" => {
      receipt = words.receipt()
      count: StepCount = if words.rest is none { 0 } else { words.step_count() }
      words.check_end()
      :command(:ack(receipt, read_steps(count, next_line)))
    }
    "FAIL" => :command(:fail_job(words.receipt(), 0s, words.reason()))
    "RETRY" => :command(:fail_job(words.receipt(), words.delay(), words.reason()))
    else => return :command(:step(parse_step(line)))
  }

  words.check_end()
  request
}

fn read_steps<E>(count: StepCount, next_line: fn() -> List<u8> fails E) -> List<Step> {
  var steps = List<Step>(), size = 0
  for _ in 0..count {
    line = next_line()
    size += line.size
    if size > max_steps_size { fail Malformed.too_long }
    steps.push(parse_step(line))
  }

  steps
}

fn parse_step(line: [u8]) -> Step {
  var words = Words.of(line)
  step: Step = match words.word() {
    "OPEN" => :open(words.batch(), words.allowance(), words.queue())
    "ON" => :on(words.batch(), words.verdict(), words.queue(), words.payload())
    "ADD" => :add(words.batch(), words.queue(), words.tries(), words.payload())
    "SEAL" => :seal(words.batch())
    "RERUN" => :rerun(words.batch(), words.batch())
    else => fail Malformed.syntax
  }

  words.check_end()
  step
}

// The part of a line that hasn't been read yet. Its words are separated by single spaces.
type Words { rest: Str? }

fn Words.of(line: [u8]) -> Words { Words { rest: line.utf8() else fail Malformed.syntax } }

fn Words.check_end(self) {
  if @rest is not none { fail Malformed.syntax }
}

fn Words.word(edit self) -> Text {
  (word, rest) = (@rest else fail Malformed.syntax).cut(' ')
  @rest = rest
  word
}

fn Words.number(edit self) -> Int {
  Int.of(@word().to_u64() else fail Malformed.syntax) else fail Malformed.syntax
}

fn Words.batch(edit self) -> BatchName { BatchName.of(@word()) else fail Malformed.syntax }

fn Words.optional_batch(edit self) -> BatchName? {
  if @rest is none { none } else { @batch() }
}

fn Words.optional_record_key(edit self) -> RecordKey? {
  if @rest is none { none } else { (@batch(), JobId(@number())) }
}

// A slash stands for the top level.
fn Words.parent(edit self) -> BatchName? {
  word = @word()
  if word == "/" { return none }
  BatchName.of(word) else fail Malformed.syntax
}

fn Words.queue(edit self) -> QueueName { QueueName.of(@word()) else fail Malformed.syntax }

fn Words.allowance(edit self) -> Allowance { Allowance.of(@number()) else fail Malformed.syntax }

fn Words.tries(edit self) -> Tries { Tries.of(@number()) else fail Malformed.syntax }

fn Words.verdict(edit self) -> Verdict { Verdict.from_name(@word()) else fail Malformed.syntax }

fn Words.step_count(edit self) -> StepCount { StepCount.of(@number()) else fail Malformed.syntax }

fn Words.lease(edit self) -> Duration {
  Duration.from_seconds(LeaseSeconds.of(@number()) else fail Malformed.syntax)
}

fn Words.delay(edit self) -> Duration {
  Duration.from_seconds(DelaySeconds.of(@number()) else fail Malformed.syntax)
}

fn Words.patience(edit self) -> Duration {
  if @rest is none { return 0s }
  Duration.from_seconds(WaitSeconds.of(@number()) else fail Malformed.syntax)
}

fn Words.receipt(edit self) -> Receipt {
  Receipt { job: JobId(@number()), attempt: Size.of(@number()) else fail Malformed.syntax }
}

// A payload is the rest of the line, and may be left out if it's empty.
fn Words.payload(edit self) -> Payload {
  Payload.of(@rest.take() else "") else fail Malformed.syntax
}

fn Words.reason(edit self) -> Reason { Reason.of(@payload()) else fail Malformed.syntax }
