// Running failed jobs again.
part of state

// How much more one request may copy, in jobs and in memory.
pub data Quota { copies: Size = 10_000, bytes: Int }

// Copies the uncopied records in `source` and beneath it, in order, for as long as the quota lasts.
pub fn State.rerun(
  edit self,
  source: BatchName,
  target: BatchName,
  own_batch: BatchName?,
  edit quota: Quota,
) {
  claim @builds_on(old self, Leeway { adds: true, copies: true })
  claim succeeds
    == ((old self).has_finished(source) and (old self).takes_members(target, own_batch))

  // Each job that it adds is a copy, and counts against the quota.
  claim @last_id - old @last_id == old quota.copies - quota.copies
  claim if (old self).is_valid() { @are_copies(old @last_id, @last_id, target) }

  if not @batch(source).stage.is_finished { fail Rejection.unfinished }
  @batch(target).check_takes_members(own_batch == target)

  var cursor: RecordKey? = none
  while quota.copies > 0 and @next_record(@uncopied, source, cursor) is some(key) {
    invariant @builds_on(old self, Leeway { adds: true, copies: true })
    invariant if (old self).is_valid() {
      @takes_members(target, target) and @are_copies(old @last_id, @last_id, target)
    }

    size = sizes.copy_size(key.0, @record(key), @recorded_payload(key.1), target)
    if size > quota.bytes { return }
    @copy_job(key, target)
    quota = Quota { copies: quota.copies - 1, bytes: quota.bytes - size }
    cursor = key
  }
}

fn State.copy_job(edit self, key: RecordKey, target: BatchName) {
  spec is_allowed = (old self).is_valid()
    and (old self).is_current(key)
    and (old self).takes_members(target, target)
  claim if is_allowed {
    @builds_on(old self, Leeway { adds: true, copies: true }) and @takes_members(target, target)
  }

  var record = @record(key)
  record.set_copy(@queue_job(target, record.queue, record.tries, @recorded_payload(key.1)))
  @uncopied.remove(key)
  @copied.insert(key, record)
}

pub fn State.count_uncopied(self, top: BatchName) -> Int {
  var count = @uncopied.all().under(top).count() - @count_unpurged(top)
  count += @uncopied.all().with_prefix(path_of(top)).count()
  for purge in @purges.all().with_prefix(path_of(top)) { count -= @count_unpurged(purge.key()) }
  count
}

// Counts the rows with this name that have no copy, but have been forgotten.
fn State.count_unpurged(self, name: BatchName) -> Size {
  @uncopied.all().under(name).through((name, @forgotten_through(name))).count()
}
