// How clients share the room for large pieces, and the connections.
import tasks
import server/scenarios { write_bytes }
import ../main { with_connections, with_server }
import ./client {
  analyst_token, begin_request, exchange, large_piece, piece_request, read_channel, rig, send,
  send_bytes, send_piece, take_all_room, token_in_both, uploader_token,
}

with scenarios

// ## Room for large pieces

test "rigs that go silent in large pieces only delay other large pieces" {
  with_server(() => {
    for name in ["dish", "well"] { expect send("rig", "CREATE {name} 2") == "OK" }
    _ = take_all_room()
    expect send_bytes("waiting", piece_request("well", 0, large_piece())) == ""
    expect send_piece("rig", 0, 39) == "OK 39"
    expect read_channel(3, 0, 12) == "GAP 0 2\nOK 2\n"
    expect write_bytes("waiting", "", 1m).bytes() == "OK 66020\n"
  })
}

// Sixteen rigs hold the room for large pieces for `wait` seconds. Meanwhile another begins a piece,
// which takes `transfer` seconds to arrive once its turn has come. Returns the reply to that.
fn send_after_waiting(wait: Int, transfer: Int) -> Text {
  expect send("rig", "CREATE dish 2") == "OK"
  holders = take_all_room()
  var unsent = piece_request("dish", 0, large_piece())
  begin_request("waiting", unsent[..100])
  unsent.remove_range(0, 100)
  for _ in 0..wait by 10 {
    _ = tasks.map(holders, holder => write_bytes(holder, "x", 10s))
  }

  for holder in holders { scenarios.close(holder) }

  for _ in 0..transfer by 10 {
    reply = write_bytes("waiting", [unsent.remove(0)], 10s)
    if reply.is_closed() { return reply.bytes().utf8_lossy() }
  }

  write_bytes("waiting", unsent, 10s).bytes().utf8_lossy()
}

test "a slow rig isn't cut off because its piece had to wait its turn" {
  with_server(() => { expect send_after_waiting(80, 80) == "OK 66020\n" })
}

test "a piece may wait 90 seconds for its turn, and then has two minutes to arrive" {
  wait = each(0, 40, 80, 100)
  transfer = each(0, 50, 110, 130)
  expected = if wait > 90 { "ERR busy\n" } else if transfer > 120 { "" } else { "OK 66020\n" }
  with_server(() => { expect send_after_waiting(wait, transfer) == expected })
}

// ## Connections

fn sign_in(connection: Str, token: Str) -> Text {
  write_bytes(connection, "AUTH {token}\n", 1s).bytes().utf8_lossy().trim_end()
}

// They all sign in at the same time. Returns how many were let in.
fn sign_in_crowd(name: Str, count: Size, token: Str) -> Int {
  replies = tasks.map_index(count, i => write_bytes("{name}-{i}", "AUTH {token}\n", 1s))
  for reply in replies {
    expect reply.bytes() == if reply.is_closed() { "ERR busy\n" } else { "OK\n" }
  }

  replies.count(reply => not reply.is_closed())
}

test "a crowd of analysts leaves room for rigs" {
  with_connections(64, () => {
    expect sign_in_crowd("analyst", 64, analyst_token) == 48
    expect sign_in_crowd("rig", 16, uploader_token) == 16
  })
}

test "a slow rig isn't thrown off to make room" {
  with_connections(64, () => {
    expect send("rig", "CREATE dish 2") == "OK"
    expect sign_in_crowd("other", 63, uploader_token) == 63
    var unsent = piece_request("dish", 0, rig.stream())
    begin_request("rig", unsent[..50])
    unsent.remove_range(0, 50)
    for i in 0..9 {
      expect write_bytes("rig", [unsent.remove(0)], 10s).bytes() == ""
      expect sign_in("late-{i}", analyst_token) == "ERR busy"
    }

    expect write_bytes("rig", unsent, 10s).bytes() == "OK 126\n"
  })
}

// These end a connection, whoever sends them.
table Blunder | line: Text        | reply: Str {
  wrong_token | "AUTH guess"      | "ERR denied\n"
  bad_line    | "HELLO"           | "ERR syntax\n"
  long_line   | "x".repeat(2_000) | "ERR syntax\n"
}

type Act = as_analyst | as_both | as_uploader | blunder(Blunder) | hang_up
type Caller = Int where 0 <= it < 8
type Connections = Int where 1 <= it <= 7

test "analysts get just their share, whoever comes and goes" (
  connections: Connections,
  steps: List<(Caller, Act)>,
) {
  set_time_limit(120s)
  share = [0, 0, 1, 2, 3, 3, 4, 5][connections]
  with_connections(connections, () => {
    var analysts = Set<Caller>(), rigs = Set<Caller>()
    for (caller, act) in steps.first_items(40) {
      if act is :hang_up and not analysts.has(caller) and not rigs.has(caller) { continue }
      name = "caller-{caller}"
      analysts.swap_remove(caller)
      rigs.swap_remove(caller)
      has_room = analysts.size + rigs.size < connections
      match act {
        :as_analyst | :as_both => {
          if has_room and analysts.size < share { analysts.add(caller) }
          reply = sign_in(name, if act is :as_both { token_in_both } else { analyst_token })
          expect reply == if analysts.has(caller) { "OK" } else { "ERR busy" }
        }
        :as_uploader => {
          if has_room { rigs.add(caller) }
          expect sign_in(name, uploader_token) == if has_room { "OK" } else { "ERR busy" }
        }
        :blunder(blunder) => {
          reply = write_bytes(name, "{blunder.line}\n", 1s).bytes()
          expect reply == if has_room { blunder.reply } else { "ERR busy\n" }
        }
        :hang_up => {}
      }

      if not analysts.has(caller) and not rigs.has(caller) { scenarios.close(name) }
      scenarios.wait(100ms)
    }

    free = connections - analysts.size - rigs.size
    places = min(free, share - analysts.size)
    expect sign_in_crowd("analyst", connections, analyst_token) == places
    expect sign_in_crowd("rig", connections, uploader_token) == free - places
  })
}

test "analysts who race for places get just their share" {
  with_connections(8, () => {
    expect sign_in_crowd("early", 4, analyst_token) == 4
    expect simulate(only: [], () => sign_in_crowd("late", 4, analyst_token)) == 2
  })
}

test "analysts who go silent give up their places" {
  with_connections(4, () => {
    expect sign_in_crowd("silent", 4, analyst_token) == 3
    scenarios.wait(11m)
    expect sign_in_crowd("next", 4, analyst_token) == 3
  })
}

test "a rig that's refused as an analyst gets its earlier replies, and no later ones" {
  with_connections(4, () => {
    expect sign_in_crowd("analyst", 3, analyst_token) == 3
    reply = exchange("rig", uploader_token, "STATUS dish\nAUTH {analyst_token}\nLIST\n")
    expect reply.bytes() == "ERR missing\nERR busy\n" and reply.is_closed()
  })
}
