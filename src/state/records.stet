// The records of failed jobs.
//
// A batch's records are forgotten with it, all at once, but it may have too many to remove in one
// change. So a *purge* removes their rows afterward, and until then they're skipped.
part of state

// Returns the records in a batch and beneath it, in the order of their keys.
pub fn State.list_records(self, top: BatchName, after: RecordKey?, limit: Size) -> List<RecordKey> {
  keys = @list_in(@uncopied, top, after, limit) + @list_in(@copied, top, after, limit)
  keys.sorted_by(((name, id)) => (name[..], Int(id))).first_items(limit)
}

fn State.list_in(
  self,
  records: Records,
  top: BatchName,
  after: RecordKey?,
  limit: Size,
) -> List<RecordKey> {
  var keys = List<RecordKey>(), cursor = after
  while keys.size < limit and @next_record(records, top, cursor) is some(key) {
    keys.push(key)
    cursor = key
  }

  keys
}

fn State.next_record(self, records: Records, top: BatchName, after: RecordKey?) -> RecordKey? {
  claim if result is some(key) {
    records.row(key) is not none and (@is_current(key) or Int(key.1) > @last_id)
  }

  var cursor = after
  loop {
    (name, id) = try next_row(records, top, cursor)
    forgotten = @forgotten_through(name)
    if Int(id) > Int(forgotten) { return (name, id) }
    cursor = (name, forgotten)
  }
}

// These are two ranges, since a name such as `a-b` sorts between `a` and `a/b`.
fn next_row(records: Records, top: BatchName, after: RecordKey?) -> RecordKey? {
  if records.all().under(top).after(after).limit(1).keys() is [key] { return key }
  records.all().with_prefix(path_of(top)).after(after).limit(1).keys().first()
}

// Rows with this name, up to this id, are from a batch that has been forgotten. That's because a
// batch takes its follow-up's id before any of its jobs take theirs.
fn State.forgotten_through(self, name: BatchName) -> JobId {
  @batches.read(name, batch => batch.follow_up_id) else JobId(@last_id)
}

pub fn State.record(self, key: RecordKey) -> Record {
  @uncopied.get(key) else @copied.get(key) else panic("a listed record exists")
}

pub fn State.recorded_payload(self, id: JobId) -> Payload {
  @payloads.get((id, "work")) else panic("every record has a payload")
}

// ## Purging

pub fn State.due_purges(self) -> store.Times<BatchName> { @purges.times(it => it.due) }

pub fn State.next_purge(self, top: BatchName) -> BatchName? {
  if @purges.has(top) { return top }
  @purges.all().with_prefix(path_of(top)).limit(1).keys().first()
}

// Removes a chunk of a forgotten batch's rows, and returns how many that was.
pub fn State.purge(edit self, name: BatchName, chunk_size: ChunkSize) -> Size {
  claim @only_forgets(old self)
  claim @keeps_promises(old self, Leeway {}) by { forgetting_is_harmless(old self, self) }

  last = (name, @forgotten_through(name))
  var keys = @uncopied.all().under(name).through(last).limit(chunk_size).keys()
  keys += @copied.all().under(name).through(last).limit(chunk_size - keys.size).keys()
  for key in keys {
    invariant @only_purges(old self)

    if @uncopied.has(key) { @uncopied.remove(key) } else { @copied.remove(key) }
    @payloads.remove((key.1, "work"))
  }

  if keys.size < chunk_size {
    @purges.remove(name)
  } else {
    @purges.put(name, (@purges.get(name) else Chore.new()).after_chunk())
  }

  keys.size
}
