// These tests run the real main on a simulated network, disk and clock.
import server/scenarios { power_loss, start, write_bytes }

with scenarios

fn with_server(scenario: fn()) {
  scenarios.run(main, settings: ["--listen", "127.0.0.1:8090"], scenario)
}

// Sends a line on the named connection, which stays open, and returns what arrives.
fn send(connection: Str, line: Str) -> Text {
  write_bytes(connection, "{line}\n", 10s).bytes().utf8_lossy()
}

test "a confirmed picture survives a power failure" {
  with_server(() => {
    expect send("before", "ADD gate 6000x4000 hanbok") == "OK\n"
    power_loss()
    start([])
    expect send("after", "ADD gate 6000x4000 hanbok").starts_with("ERR exists ")
  })
}

test "a line that isn't a command closes the connection, and the lines after it aren't run" {
  with_server(() => {
    reply = write_bytes("stranger", "EHLO\nADD gate 30x20 hanbok\n", 1s)
    expect reply.bytes() == "ERR unknown there's no such command\n" and reply.is_closed()
    expect send("other", "ADD gate 30x20 hanbok") == "OK\n"
  })
}
