// Reading the records of failed jobs. Rows that are forgotten, but not yet purged, are skipped.
part of state

// Returns the records in a batch and beneath it, in the order of their keys.
pub fn State.list_records(self, top: BatchName, after: RecordKey?, limit: Size) -> List<RecordKey> {
  keys = @list_in(@uncopied, top, after, limit) + @list_in(@copied, top, after, limit)
  keys.sorted_by(((name, id)) => (name[..], Int(id))).first_items(limit)
}

fn State.list_in(
  self,
  records: Records,
  top: BatchName,
  after: RecordKey?,
  limit: Size,
) -> List<RecordKey> {
  var keys = List<RecordKey>(), cursor = after
  while keys.size < limit and @next_record(records, top, cursor) is some(key) {
    keys.push(key)
    cursor = key
  }

  keys
}

fn State.next_record(self, records: Records, top: BatchName, after: RecordKey?) -> RecordKey? {
  claim if result is some(key) {
    records.row(key) is not none and (@is_current(key) or Int(key.1) > @last_id)
  }

  var cursor = after
  loop {
    (name, id) = try next_row(records, top, cursor)
    forgotten = @forgotten_through(name)
    if Int(id) > Int(forgotten) { return (name, id) }
    cursor = (name, forgotten)
  }
}

// These are two ranges, since a name such as `a-b` sorts between `a` and `a/b`.
fn next_row(records: Records, top: BatchName, after: RecordKey?) -> RecordKey? {
  if records.all().under(top).after(after).limit(1).keys() is [key] { return key }
  records.all().with_prefix(path_of(top)).after(after).limit(1).keys().first()
}

pub fn State.record(self, key: RecordKey) -> Record {
  @uncopied.get(key) else @copied.get(key) else panic("a listed record exists")
}

pub fn State.recorded_payload(self, id: JobId) -> Payload {
  @payloads.get((id, work_label)) else panic("every record has a payload")
}
