// Forgetting finished batches.
//
// A batch's records are forgotten with it, all at once, but it may have too many to remove in one
// change. So a *purge* removes their rows afterward, and until then they're skipped.
part of state

// Removes a finished batch and those beneath it, with their records but not their follow-ups.
// Returns false if there's more to remove.
pub fn State.forget(edit self, top: BatchName, chunk_size: ChunkSize) -> Bool {
  claim @keeps_promises(old self, Leeway {}) by { forgetting_is_harmless(old self, self) }
  claim every name: BatchName {
    if @has_just_forgotten(name, old self) { name == top or name.starts_with("{top}/") }
  }

  if not @batch(top).stage.is_finished { fail Rejection.unfinished }

  // A name sorts after its parent's, so going backward leaves no batch without one.
  nested = @batches.all().with_prefix(path_of(top)).reversed().limit(chunk_size).keys()
  var work = 0
  for name in nested {
    invariant @only_forgets(old self)
    invariant every gone: BatchName {
      if @has_just_forgotten(gone, old self) { gone.starts_with("{top}/") }
    }

    work += max(1, @remove_batch(name, chunk_size))
    if work >= chunk_size { return false }
  }

  _ = @remove_batch(top, chunk_size)
  true
}

// Returns how many of its records' rows were removed with it. A purge removes any others.
fn State.remove_batch(edit self, name: BatchName, chunk_size: ChunkSize) -> Size {
  claim @only_forgets(old self) and @batches.differs_only_at(old @batches, name)

  batch = @batches.get(name) else panic("a listed batch exists")
  if not batch.stage.is_finished { panic("all that's beneath a finished batch has finished") }
  @batches.remove(name)
  @sweeps.remove(name)  // One that's left over would cancel the next batch to have this name.
  prove @only_forgets(old self)
  @purge(name, chunk_size)
}

// Rows with this name, up to this id, are from a batch that has been forgotten. That's because a
// batch takes its follow-up's id before any of its jobs take theirs.
fn State.forgotten_through(self, name: BatchName) -> JobId {
  @batches.read(name, batch => batch.follow_up_id) else JobId(@last_id)
}

// ## Purging

pub fn State.due_purges(self) -> store.Times<BatchName> { @purges.times(it => it.due) }

pub fn State.next_purge(self, top: BatchName) -> BatchName? {
  if @purges.has(top) { return top }
  @purges.all().with_prefix(path_of(top)).limit(1).keys().first()
}

// Removes a chunk of a forgotten batch's rows, and returns how many that was.
pub fn State.purge(edit self, name: BatchName, chunk_size: ChunkSize) -> Size {
  claim @only_forgets(old self)
  claim @keeps_promises(old self, Leeway {}) by { forgetting_is_harmless(old self, self) }

  last = (name, @forgotten_through(name))
  var keys = @uncopied.all().under(name).through(last).limit(chunk_size).keys()
  keys += @copied.all().under(name).through(last).limit(chunk_size - keys.size).keys()
  for key in keys {
    invariant @only_purges(old self)

    if @uncopied.has(key) { @uncopied.remove(key) } else { @copied.remove(key) }
    @payloads.remove((key.1, work_label))
  }

  if keys.size < chunk_size {
    @purges.remove(name)
  } else {
    @purges.put(name, (@purges.get(name) else Chore.new()).after_chunk())
  }

  keys.size
}
