// The records of failed jobs.
part of state

// Returns the records in a batch and beneath it, in the order of their keys.
pub fn State.list_records(self, top: BatchName, after: RecordKey?, limit: Int) -> List<RecordKey> {
  // These are two ranges, since a name such as `a-b` sorts between `a` and `a/b`.
  own = @records.all().under(top).after(after).limit(limit).keys()
  own + @records.all().with_prefix(path_of(top)).after(after).limit(limit - own.size).keys()
}

pub fn State.record(self, key: RecordKey) -> Record {
  @records.get(key) else panic("a listed record exists")
}

pub fn State.recorded_payload(self, id: JobId) -> Payload {
  @payloads.get((id, "work")) else panic("every record has a payload")
}

fn State.remove_records(edit self, name: BatchName) {
  for key in @records.all().under(name).keys() {
    @records.remove(key)
    @payloads.remove((key.1, "work"))
  }
}
