// Handles one connection. A write gets its reply only once it's safely on disk, and a read sees
// only what's on disk.
import error
import net
import runtime
import tasks
import server/listener
import server/slots
import server/store
import ./access { Role, Tokens }
import ./changes
import ./places { AnalystPlaces, Place }
import ./protocol { Request }
import ./reading { Cursor }
import ./recording { Piece, Recording }
import ./rejection { Rejection }
import ./state { State, database }
import ./units { Id, Name }

const max_line_size = 1_024

// A change may hold a whole batch in memory until it's on disk, so only a few are let in at once.
const max_changes = 2
const max_wait_for_change = 30s

// A piece is in memory while it waits for its change, and the budget has no room for a large one
// from every connection. So only some are read at once, and the rest stay in the network.
const max_small_piece_size = 64 << 10
const max_large_pieces = 16
const max_wait_for_room = 90s  // This outlasts a sender who has gone silent.
const max_transfer_time = 2m   // This begins when the wait ends.

// The store's memory rises and falls as it writes its files, so what doesn't fit now soon may.
const max_wait_for_memory = 1m
const memory_retry_delay = 100ms

// Where the store has left little memory, the pieces that wait could take all that a change needs.
const max_large_pieces_when_short = 4

pub const options: listener.Options = listener.Options {
  idle_timeout: 10m,
  read_timeout: 1m,
  request_read_timeout: max_wait_for_room + max_transfer_time,
  shutdown_timeout: 8s,
  memory_per_connection: 2 * protocol.max_piece_size,  // a piece, and a copy for its change
}

pub fn handle_connection(edit connection: listener.Connection, tokens: Tokens) {
  var role = Role.stranger, place: Place? = none
  loop {
    connection.mark_idle()
    line = connection.read_line(max_line_size)

    // After a bad line there's no telling where the next request begins, so the connection ends.
    request = protocol.parse(line) else return connection.send("ERR syntax\n")
    if request is :auth(token) {
      role = tokens.role_of(connection.socket, token)
      if role is not :analyst {
        place = none
      } else if place is none {
        place = AnalystPlaces.reserve() else return connection.send("ERR busy\n")
      }

      connection.evict_when_full = :never  // or a newcomer could throw off a slow sender
    }

    if not role.allows(request) { return connection.send("ERR denied\n") }

    respond(edit connection, request) catch e {
      match e {
        Rejection(reason) => connection.send("ERR {reason.name}\n")
        listener.EndReason(reason) => fail reason
        error.Error(failure) => {
          Log.line("the store failed: {failure}")
          return connection.send("ERR down\n")
        }
      }
    }
  }
}

fn respond(edit connection: listener.Connection, request: Request) {
  // Only DELETE deletes, and just what it names.
  claim before State.delete(_, name, size, checksum) { request == :delete(name, size, checksum) }

  // Only RENAME renames, and in the direction that it gives.
  claim before State.rename(_, old_name, new_name) { request == :rename(old_name, new_name) }

  match request {
    :auth(_) => connection.send("OK\n")
    :create(name, width) => {
      save(state => state.create(name, width))
      connection.send("OK\n")
    }
    :piece(name, offset, size, checksum) => {
      tie = read_patiently(state => state.tie(name))
      received = with_room_for(size, () => {
        bytes = tasks.limit_waits(max_transfer_time, () => connection.read_exact(size))
        piece = Piece { offset, checksum, bytes }
        id = read_patiently(state => state.id_for_piece(tie))
        save_once_caught_up(id, state => state.add_piece(id, piece))
      })

      connection.send("OK {received}\n")
    }
    :finish(name, size, checksum) => {
      id = saved_id(name)
      save_once_caught_up(id, state => state.finish(id, size, checksum))
      connection.send("OK\n")
    }
    :delete(name, size, checksum) => {
      save(makes_room: true, state => state.delete(name, size, checksum))
      connection.send("OK\n")
    }
    :rename(old_name, new_name) => {
      save(state => state.rename(old_name, new_name))
      connection.send("OK\n")
    }
    :status(name) => connection.send(protocol.status_line(saved_recording(name)))
    :list(after) => {
      names = store.read_state(database.state(), state => state.names_after(after))
      connection.send(protocol.list_line(names))
    }
    :usage => {
      usage = store.read_state(database.state(), state => state.usage())
      connection.send("OK {usage.recordings} {usage.bytes} {usage.clearing}\n")
    }
    :channels(name) => {
      channels = saved_recording(name).channels.keys().sorted()
      connection.send(protocol.list_line(channels))
    }
    :read(name, channel, from, to) => {
      cursor = store.read_state(database.state(), state => {
        reading.begin(state, state.id_of(name), channel, from, to)
      })

      send_channel(edit connection, cursor)
    }
  }

  connection.flush()  // so that this reply doesn't wait while the next request is saved
}

// Waits until a piece of this size may be held in memory, and then receives it.
fn with_room_for<E>(size: Int, receive: fn() -> Size fails E) -> Size {
  if size <= max_small_piece_size { return receive() }
  slots.run_when_free("large pieces", () => {
    if is_memory_short() { max_large_pieces_when_short } else { max_large_pieces }
  }, max_wait_for_room, receive) else fail listener.EndReason.full
}

fn is_memory_short() -> Bool {
  runtime.read(:memory_limit) is some(limit)
    and runtime.read(:memory_long_lived) is some(held)
    and held > limit / 5 * 3
}

// Waits for its turn to call `changes.save`.
fn save<T: Copy + Owned>(
  makes_room: Bool = false,
  apply: fn(edit State) -> T fails Rejection,
) -> T {
  when_memory_allows(() => {
    slots.run_when_free(
      "changes",
      () => if is_memory_short() { 1 } else { max_changes },
      max_wait_for_change,
      () => changes.save(makes_room, apply),
    ) else fail listener.EndReason.full
  })
}

// Tries again for as long as it's only memory that's lacking, and nothing has been saved.
fn when_memory_allows<T: Owned>(
  attempt: fn() -> T fails Rejection | listener.EndReason | error.Error,
) -> T {
  deadline = Clock.monotonic() + max_wait_for_memory
  loop {
    {
      return attempt()
    } catch error.Error { cause: :no_memory, effect, .. } {
      may_retry = effect is :not_applied and Clock.monotonic() < deadline
      if not may_retry or tasks.sleep(memory_retry_delay) is not :woke {
        fail listener.EndReason.full
      }
    }
  }
}

// First rearranges any batches that the recording's last piece left, so that they can't pile up.
fn save_once_caught_up<T: Copy + Owned>(id: Id, apply: fn(edit State) -> T fails Rejection) -> T {
  loop {
    outcome = save(state => {
      if not state.is_behind(id) { return some(apply(edit state)) }
      state.catch_up(id)
      none
    })

    if outcome is some(value) { return value }
  }
}

fn saved_id(name: Name) -> Id { read_patiently(state => state.id_of(name)) }

fn read_patiently<T: Copy + Owned>(read: fn(State) -> T) -> T {
  when_memory_allows(() => store.read_state(database.state(), read))
}

fn saved_recording(name: Name) -> Recording {
  store.read_state(database.state(), state => state.recording(state.id_of(name)))
}

fn send_channel(edit connection: listener.Connection, take cursor: Cursor) {
  while not cursor.is_done() {
    excerpt = store.read_state(database.state(), state => cursor.next_excerpt(state))
    var reply = List<u8>()
    for part in cursor.move_past(excerpt) { protocol.add_part(edit reply, part) }

    connection.send(reply)
  }

  connection.send("OK {cursor.to}\n")
}

pub fn send_goodbye(socket: net.Conn, reason: listener.EndReason) {
  match reason {
    :full => _ = Net.write(socket, "ERR busy\n")
    :too_long => _ = Net.write(socket, "ERR syntax\n")
    :draining | :idle | :stopped(_) | :closed | :aborted => {}
  }
}
