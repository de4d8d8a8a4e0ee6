// Parses the lines that clients send.
import ./job { JobId, Receipt, Verdict }
import ./values { Allowance, BatchName, LeaseSeconds, Payload, QueueName, Tries }

// The line isn't a command, or an argument is missing, left over or out of range.
pub data BadSyntax {}

pub type Request = query(Query) | command(Command)

// A request that only reads.
pub type Query = status(BatchName) | list(parent: BatchName?, after: BatchName?)

// A request that writes.
pub type Command =
  | open(batch: BatchName, allowance: Allowance, queue: QueueName)
  | on(batch: BatchName, verdict: Verdict, queue: QueueName, payload: Payload)
  | add(batch: BatchName, queue: QueueName, tries: Tries, payload: Payload)
  | seal(BatchName)
  | take_job(queue: QueueName, lease: Duration)
  | extend(receipt: Receipt, lease: Duration)
  | ack(Receipt)
  | fail_job(Receipt)

pub fn parse(line: [u8]) -> Request fails BadSyntax {
  (verb, rest) = (line.utf8() else fail BadSyntax {}).cut(' ')
  var arguments = Arguments { rest }
  request: Request = match verb {
    "STATUS" => :query(:status(arguments.batch()))
    "LIST" => :query(:list(arguments.parent(), arguments.optional_batch()))
    else => :command(parse_command(verb, edit arguments))
  }

  if arguments.rest is not none { fail BadSyntax {} }
  request
}

fn parse_command(verb: Str, edit arguments: Arguments) -> Command {
  match verb {
    "OPEN" => :open(arguments.batch(), arguments.allowance(), arguments.queue())
    "ON" => :on(arguments.batch(), arguments.verdict(), arguments.queue(), arguments.payload())
    "ADD" => :add(arguments.batch(), arguments.queue(), arguments.tries(), arguments.payload())
    "SEAL" => :seal(arguments.batch())
    "TAKE" => :take_job(arguments.queue(), arguments.lease())
    "EXTEND" => :extend(arguments.receipt(), arguments.lease())
    "ACK" => :ack(arguments.receipt())
    "FAIL" => :fail_job(arguments.receipt())
    else => fail BadSyntax {}
  }
}

// The part of a line that hasn't been read yet. Its words are separated by single spaces.
type Arguments { rest: Str? }

fn Arguments.word(edit self) -> Text {
  (word, rest) = (@rest else fail BadSyntax {}).cut(' ')
  @rest = rest
  word
}

fn Arguments.number(edit self) -> Int {
  Int.of(@word().to_u64() else fail BadSyntax {}) else fail BadSyntax {}
}

fn Arguments.batch(edit self) -> BatchName { BatchName.of(@word()) else fail BadSyntax {} }

fn Arguments.optional_batch(edit self) -> BatchName? {
  if @rest is none { none } else { @batch() }
}

// A slash stands for the top level.
fn Arguments.parent(edit self) -> BatchName? {
  word = @word()
  if word == "/" { return none }
  BatchName.of(word) else fail BadSyntax {}
}

fn Arguments.queue(edit self) -> QueueName { QueueName.of(@word()) else fail BadSyntax {} }

fn Arguments.allowance(edit self) -> Allowance { Allowance.of(@number()) else fail BadSyntax {} }

fn Arguments.tries(edit self) -> Tries { Tries.of(@number()) else fail BadSyntax {} }

fn Arguments.verdict(edit self) -> Verdict { Verdict.from_name(@word()) else fail BadSyntax {} }

fn Arguments.lease(edit self) -> Duration {
  Duration.from_seconds(LeaseSeconds.of(@number()) else fail BadSyntax {})
}

fn Arguments.receipt(edit self) -> Receipt {
  Receipt { job: JobId(@number()), attempt: Size.of(@number()) else fail BadSyntax {} }
}

// A payload is the rest of the line, and may be left out if it's empty.
fn Arguments.payload(edit self) -> Payload {
  Payload.of(@rest.take() else "") else fail BadSyntax {}
}
