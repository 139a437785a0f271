// These tests run the real main on a simulated network, disk and clock.
import tasks
import server/scenarios { checkpoint, power_loss, send_sigterm, start, write_bytes }

with scenarios

fn with_server(scenario: fn()) {
  scenarios.run(main, settings: ["--listen", "127.0.0.1:8090"], scenario)
}

// Sends a request on the named connection, which stays open. Returns the reply, which is empty if
// there wasn't one.
fn send(connection: Str, request: Str) -> Text {
  write_bytes(connection, "{request}\n", 10s).bytes().utf8_lossy().trim_end()
}

test "a recording's name stays taken after a power failure" {
  with_server(() => {
    expect send("before", "CREATE dish 2") == "OK"
    power_loss()
    start([])
    expect send("after", "CREATE dish 2") == "ERR exists"
  })
}

test "when two clients create the same name at once, only one succeeds" {
  with_server(() => {
    replies = simulate(only: [], () => tasks.map(["a", "b"], rig => send(rig, "CREATE dish 2")))
    expect replies.sorted() == ["ERR exists", "OK"]
  })
}

test "a bad line closes the connection, and the lines after it aren't run" {
  with_server(() => {
    for i, line in [
      "HELLO",
      "",
      "CREATE dish 0",
      "CREATE dish 9",
      "CREATE a/b 2",
      "x".repeat(2_000),
    ] {
      reply = write_bytes("client-{i}", "{line}\nCREATE dish 2\n", 1s)
      expect reply.bytes() == "ERR syntax\n"
      expect reply.is_closed()
    }

    expect send("rig", "CREATE dish 2") == "OK"
  })
}

test "a shutdown doesn't wait for an idle client" {
  with_server(() => {
    expect send("rig", "CREATE dish 2") == "OK"
    since = checkpoint()
    send_sigterm()
    expect since.exit_codes() == [0]
    elapsed_ms = checkpoint().at - since.at
    expect elapsed_ms < 1000
  })
}
