// These tests run the real main on a simulated network, disk and clock.
import server/scenarios { power_loss, set_disk_fault, start, write_bytes }

with scenarios

fn with_server(scenario: fn()) {
  scenarios.run(main, settings: ["--listen", "127.0.0.1:8090"], scenario)
}

// Sends a request on the named connection, which stays open. Returns the reply, which is empty if
// there wasn't one.
fn send(connection: Str, request: Str) -> Text {
  write_bytes(connection, "{request}\n", 10s).bytes().utf8_lossy().trim_suffix("\n")
}

test "an open batch survives a power failure" {
  with_server(() => {
    expect send("before", "OPEN export 0 done") == "OK"
    power_loss()
    start([])
    expect send("after", "OPEN export 0 done") == "ERR exists"
  })
}

test "a line that isn't a command closes the connection, and the lines after it aren't run" {
  with_server(() => {
    reply = write_bytes("stranger", "HELLO\nOPEN export 0 done\n", 1s)
    expect reply.bytes() == "ERR syntax\n" and reply.is_closed()
    expect send("client", "OPEN export 0 done") == "OK"
  })
}

test "a line that's too long closes the connection" {
  with_server(() => {
    reply = write_bytes("client", "OPEN {"x".repeat(30_000)} 0 done\n", 1s)
    expect reply.bytes() == "ERR too_long\n" and reply.is_closed()
  })
}

test "a write is refused while the disk is full, and works afterward" {
  with_server(() => {
    set_disk_fault(:full)
    expect send("client", "OPEN export 0 done") == "ERR unavailable"
    set_disk_fault(:ok)
    expect send("client", "OPEN export 0 done") == "OK"
  })
}
