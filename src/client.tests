// A client for tests, which has a State and a clock to itself.
import server/saved_state
import ./commands
import ./job { JobId }
import ./protocol
import ./rejection { NoRoom, Rejection, StepRejection }
import ./reply { Reply }
import ./state { ChunkSize, Quota, State, usual_chunk_size }
import ./values { BatchName }

pub data Client {
  state: State = State.new(),
  now: Moment = Moment.epoch(),
  chunk_size: ChunkSize = usual_chunk_size,
  quota: Quota = Quota { bytes: 1 << 30 },
}

// Returns a client that has sent these requests, each of which has to be accepted.
pub fn Client.after(requests: [Str]) -> Client {
  var client = Client {}
  for request in requests { expect not client.send(request).starts_with("ERR") }
  client
}

pub fn Client.send(edit self, text: Str) -> Text {
  request = parse(text) catch reason { return Reply.malformed(reason).text() }
  @respond(request) catch e {
    reply: Reply = match e {
      Rejection(rejection) => :refused(rejection)
      StepRejection(rejection) => :step_refused(rejection)
      NoRoom(_) => :fatal(:unavailable)
    }

    reply.text()
  }
}

fn Client.respond(edit self, request: protocol.Request) -> Text {
  match request {
    :query(query) => {
      var start: Text = ""
      rest = commands.answer(@state, query, part => start.add(part))
      if start.is_empty() { rest } else { start + rest }
    }
    :command(command) => {
      outcome = change(
        edit @state,
        @now,
        draft => commands.run(edit draft, command, @now, @chunk_size, @quota),
      )
      if outcome is :done(reply) { reply.text() } else { @respond(request) }
    }
  }
}

// Edits a draft of the state, and keeps that unless the edit fails. It has to follow the store's
// rules.
fn change<T, E>(edit state: State, now: Moment, make_edit: fn(edit State) -> T fails E) -> T {
  var draft = copy state
  returned = make_edit(edit draft)
  var tx = saved_state.fake_tx("", now)
  saved_state.run_rules(state, draft, edit tx)
  expect tx.broken_rule is none
  state = draft
  returned
}

pub fn Client.expire_lease(edit self, id: JobId) {
  change(edit @state, @now, draft => draft.expire_lease(id))
}

// Ends one chunk of the delays that are over, as the server would in the background. Returns false
// if none is.
pub fn Client.end_delays(edit self) -> Bool {
  if not @state.has_ended_delay(@now) { return false }
  change(edit @state, @now, draft => draft.end_delays(@now, @chunk_size))
  true
}

// Does one chunk of a sweep, as the server would in the background. Returns false if none is due.
pub fn Client.sweep(edit self) -> Bool {
  [top] = @state.sweeps.all().limit(1).keys() else return false
  change(edit @state, @now, draft => draft.sweep(top, @chunk_size))
  true
}

// The same for a purge of that batch, or of one beneath it.
pub fn Client.purge(edit self, top: BatchName) -> Bool {
  name = @state.next_purge(top) else return false
  _ = change(edit @state, @now, draft => draft.purge(name, @chunk_size))
  true
}

pub fn Client.finish_sweeps(edit self) {
  while @sweep() {}
}

// Parses a text that has to hold one whole request.
pub fn parse(text: Str) -> protocol.Request {
  var lines = text.split('\n').list().reversed()
  request = protocol.read_request(() => copy (lines.pop() else panic("a line is missing")).bytes)
  expect lines.is_empty()
  request
}
