// A scene runs the real main on a simulated network, disk and clock. Those here are about any
// connection, and scenes/ has the rest, by subject.
import server/scenarios { checkpoint, send_sigterm, write_bytes }
import ./scenes/client { analyst_token, exchange, send, token_in_both, uploader_token }

with scenarios

const server_settings: List<Text> = [
  "--listen",
  "127.0.0.1:8090",
  "UPLOADERS=rig:{uploader_token},bo:{token_in_both}",
  "ANALYSTS=ann:{analyst_token},bo:{token_in_both}",
]

pub fn with_server(scenario: fn()) { scenarios.run(main, settings: server_settings, scenario) }

// A scene has no memory limit for the number of connections to follow from. test/connections.py
// checks the real numbers.
pub fn with_connections(count: Int, scenario: fn()) {
  options = listener.Options { ..talk.options, max_connections: count }
  scenarios.run(() => {
    run_server(options) catch e { panic("the server failed: {e}") }
    0
  }, settings: server_settings, scenario)
}

test "a stranger can do nothing, and an analyst can only read, even one who's an uploader too" {
  with_server(() => {
    token = each(analyst_token, token_in_both)
    expect send("rig", "CREATE dish 2") == "OK"
    reads: List<Text> = ["LIST", "USAGE", "STATUS dish", "CHANNELS dish", "READ dish 0 0 1"]
    writes: List<Text> = [
      "CREATE well 2", "PIECE dish 0 0 0", "FINISH dish 0 0", "DELETE dish 0 0", "RENAME dish well",
    ]
    for line in reads + writes + ["AUTH guess"] {
      refusal = write_bytes("stranger: {line}", "{line}\n", 1s)
      expect refusal.bytes() == "ERR denied\n" and refusal.is_closed()

      reply = exchange("analyst: {line}", token, "{line}\n").bytes()
      expect if reads.has(line) { reply.starts_with("OK") } else { reply == "ERR denied\n" }
    }
  })
}

test "a bad line closes the connection, and the lines after it aren't run" {
  with_server(() => {
    for i, line in [
      "HELLO",
      "",
      "CREATE dish 0",
      "CREATE dish 9",
      "CREATE a/b 2",
      "PIECE dish 0 1048577 0",
      "PIECE dish -1 1 0",
      "READ dish 4096 0 1",
      "READ dish 1 5 4",
      "READ dish 1 0 9223372036854775808",
      "PIECE dish 0 1 4294967296",
      "DELETE dish 0",
      "DELETE dish 0 4294967296",
      "x".repeat(2_000),
    ] {
      reply = exchange("client-{i}", uploader_token, "{line}\nCREATE dish 2\n")
      expect reply.bytes() == "ERR syntax\n"
      expect reply.is_closed()
    }

    expect send("rig", "CREATE dish 2") == "OK"
  })
}

test "a shutdown doesn't wait for an idle client" {
  with_server(() => {
    expect send("rig", "CREATE dish 2") == "OK"
    since = checkpoint()
    send_sigterm()
    expect since.exit_codes() == [0]
    elapsed_ms = checkpoint().at - since.at
    expect elapsed_ms < 1000
  })
}
