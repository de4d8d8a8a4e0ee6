// The names and numbers that clients send. Each one's range is part of its type, so it's checked
// once, where it's read from a request or from the disk.

const max_name_size = 512

pub type QueueName = Text where it.size <= max_name_size and is_word(it)
pub type BatchName = Text where it.size <= max_name_size and is_word(it)

// How many failures a batch tolerates.
pub type Allowance = Int where 0 <= it

fn is_word(text: Str) -> Bool {
  not text.is_empty()
    and text.bytes.all(c => c is 'a'..='z' | 'A'..='Z' | '0'..='9' | '-' | '_' | '.' | ':')
}
