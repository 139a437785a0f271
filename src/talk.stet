// Handles one connection. A write gets its reply only once it's safely on disk, and a read sees
// only what's on disk.
import error
import net
import tasks
import server/listener
import ./access { Role, Tokens }
import ./places { AnalystPlaces, Place }
import ./protocol { Request }
import ./rationing
import ./reading { Cursor }
import ./recording { Piece, Recording }
import ./rejection { Rejection }
import ./state { State }
import ./storage
import ./units { Name }
import ./writing

const max_line_size = 1_024

const max_transfer_time = 2m  // This begins once there's room for the piece.

pub const options: listener.Options = listener.Options {
  idle_timeout: 10m,
  read_timeout: 1m,
  request_read_timeout: rationing.max_wait_for_room + max_transfer_time,
  shutdown_timeout: 8s,
  memory_per_connection: 2 * protocol.max_piece_size,  // a piece, and a copy for its change
}

pub fn handle_connection(edit connection: listener.Connection, tokens: Tokens) {
  var role = Role.stranger, place: Place? = none
  loop {
    connection.mark_idle()
    line = connection.read_line(max_line_size)

    // After a bad line there's no telling where the next request begins, so the connection ends.
    request = protocol.parse(line) else return connection.send("ERR syntax\n")
    if request is :auth(token) {
      role = tokens.role_of(connection.socket, token)
      if role is not :analyst {
        place = none
      } else if place is none {
        place = AnalystPlaces.reserve() else return connection.send("ERR busy\n")
      }

      connection.evict_when_full = :never  // or a newcomer could throw off a slow sender
    }

    if not role.allows(request) { return connection.send("ERR denied\n") }

    respond(edit connection, request) catch e {
      match e {
        Rejection(reason) => connection.send("ERR {reason.name}\n")
        listener.EndReason(reason) => fail reason
        error.Error(failure) => {
          Log.line("the store failed: {failure}")
          return connection.send("ERR down\n")
        }
      }
    }
  }
}

fn respond(edit connection: listener.Connection, request: Request) {
  // Only DELETE deletes, and just what it names.
  claim before State.delete(_, name, size, checksum) { request == :delete(name, size, checksum) }

  // Only RENAME renames, and in the direction that it gives.
  claim before State.rename(_, old_name, new_name) { request == :rename(old_name, new_name) }

  match request {
    :auth(_) => connection.send("OK\n")
    :create(name, width) => {
      writing.save(state => state.create(name, width))
      connection.send("OK\n")
    }
    :piece(name, offset, size, checksum) => {
      received = receive_piece(edit connection, name, offset, size, checksum)
      connection.send("OK {received}\n")
    }
    :finish(name, size, checksum) => {
      writing.finish(name, size, checksum)
      connection.send("OK\n")
    }
    :delete(name, size, checksum) => {
      writing.save(makes_room: true, state => state.delete(name, size, checksum))
      connection.send("OK\n")
    }
    :rename(old_name, new_name) => {
      writing.save(state => state.rename(old_name, new_name))
      connection.send("OK\n")
    }
    :status(name) => connection.send(protocol.status_line(saved_recording(name)))
    :list(after) => {
      names = storage.read(state => state.names_after(after))
      connection.send(protocol.list_line(names))
    }
    :usage => {
      usage = storage.read(state => state.usage())
      connection.send("OK {usage.recordings} {usage.bytes} {usage.clearing}\n")
    }
    :channels(name) => {
      channels = saved_recording(name).channels.keys().sorted()
      connection.send(protocol.list_line(channels))
    }
    :read(name, channel, from, to) => {
      cursor = storage.read(state => reading.begin(state, state.id_of(name), channel, from, to))
      send_channel(edit connection, cursor)
    }
  }

  connection.flush()  // so that this reply doesn't wait while the next request is saved
}

// Returns the number of bytes that the recording then has.
fn receive_piece(
  edit connection: listener.Connection,
  name: Name,
  offset: Size,
  size: protocol.PieceSize,
  checksum: u32,
) -> Size {
  tie = writing.tie(name)
  rationing.with_room_for(size, () => {
    bytes = tasks.limit_waits(max_transfer_time, () => connection.read_exact(size))
    writing.add_piece(tie, Piece { offset, checksum, bytes })
  })
}

fn saved_recording(name: Name) -> Recording {
  storage.read(state => state.recording(state.id_of(name)))
}

fn send_channel(edit connection: listener.Connection, take cursor: Cursor) {
  while not cursor.is_done() {
    excerpt = storage.read(state => cursor.next_excerpt(state))
    var reply = List<u8>()
    for part in cursor.move_past(excerpt) { protocol.add_part(edit reply, part) }

    connection.send(reply)
  }

  connection.send("OK {cursor.to}\n")
}

pub fn send_goodbye(socket: net.Conn, reason: listener.EndReason) {
  match reason {
    :full => _ = Net.write(socket, "ERR busy\n")
    :too_long => _ = Net.write(socket, "ERR syntax\n")
    :draining | :idle | :stopped(_) | :closed | :aborted => {}
  }
}
