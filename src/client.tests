// A client for tests, which has a State and a clock to itself.
import ./commands
import ./protocol
import ./state { State }

pub data Client { state: State = State.new(), now: Moment = Moment.epoch() }

// Returns a client that has sent these requests, each of which has to be accepted.
pub fn Client.after(requests: [Str]) -> Client {
  var client = Client {}
  for request in requests { expect not client.send(request).starts_with("ERR") }
  client
}

pub fn Client.send(edit self, request: Str) -> Text {
  command = protocol.parse(request) catch _ { return "ERR syntax" }
  var draft = copy @state
  reply = commands.run(edit draft, command, @now) catch reason { return "ERR {reason.name}" }
  @state = draft
  reply
}
