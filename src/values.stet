// The names and numbers that clients send. Each one's range is part of its type, so it's checked
// once, where it's read from a request or from the disk.

const max_name_size = 512
const max_depth = 64
const max_payload_size = 16 << 10
const max_reason_size = 1 << 10

pub type QueueName = Text where it.size <= max_name_size and is_word(it)

// A batch's name is its path. So `export/users` is nested in `export`, which is at the top level.
pub type BatchName = Text where is_batch_name(it)

// What a job says. It's sent as the end of a line.
pub type Payload = Text where it.size <= max_payload_size and not it.has('\r') and not it.has('\n')

// Why a worker says that a job failed.
pub type Reason = Payload where it.size <= max_reason_size

// How long a worker may keep a job, which is a week at most.
pub type LeaseSeconds = Int where 1 <= it <= 7 * 24 * 60 * 60

// How long a worker may wait for a job, which is an hour at most.
pub type WaitSeconds = Int where 0 <= it <= 60 * 60

// How long a job may be put back for, which is a week at most.
pub type DelaySeconds = Int where 0 <= it <= 7 * 24 * 60 * 60

// How many times a job may be delivered before it counts as failed.
pub type Tries = Int where 1 <= it

// How many failures a batch tolerates.
pub type Allowance = Int where 0 <= it

fn is_word(text: Str) -> Bool {
  not text.is_empty()
    and text.bytes.all(c => c is 'a'..='z' | 'A'..='Z' | '0'..='9' | '-' | '_' | '.' | ':')
}

fn is_batch_name(text: Str) -> Bool {
  text.size <= max_name_size
    and text.count("/") < max_depth
    and text.split('/').all(word => is_word(word))
}

// A batch's path is a prefix of its own path, of those of the batches beneath it, and of no others.
pub fn path_of(name: BatchName) -> Text { "{name}/" }

pub fn parent_of(name: BatchName) -> BatchName? {
  claim result == name_above(name)

  (parent, last_word) = name.cut_last('/')
  if last_word is none { return none }
  BatchName.of(parent) else panic("the words of a name before its last make a name")
}

// What parent_of returns, for the claims that can't call code that might panic.
pub spec fn name_above(name: BatchName) -> BatchName? {
  claim if result is some(parent) { parent.size < name.size }

  (parent, last_word) = name.cut_last('/')
  if last_word is none { none } else { BatchName.of(parent) }
}
