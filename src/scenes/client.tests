// What the scenes send to the server, and the recordings that they share.
import crc
import tasks
import server/scenarios { write_bytes }
import ../model { Period, Rig }

pub const uploader_token = "uploader-0123456789"
pub const analyst_token = "analyst-0123456789"
pub const token_in_both = "in-both-0123456789"

// ## Requests

// Signs in and sends a request on the named connection, which stays open. Returns the reply, which
// is empty if there wasn't one.
pub fn exchange(connection: Str, token: Str, request: [u8]) -> scenarios.Reply {
  _ = write_bytes(connection, "AUTH {token}\n", 10s)
  write_bytes(connection, request, 10s)
}

pub fn send_bytes(connection: Str, request: [u8]) -> Text {
  exchange(connection, uploader_token, request).bytes().utf8_lossy().trim_end()
}

pub fn send(connection: Str, line: Str) -> Text { send_bytes(connection, "{line}\n") }

pub fn piece_request(name: Str, offset: Int, bytes: [u8]) -> List<u8> {
  concat(["PIECE {name} {offset} {bytes.size} {crc.crc32(0, bytes)}\n", bytes])
}

pub fn begin_request(connection: Str, beginning: [u8]) {
  _ = write_bytes(connection, "AUTH {uploader_token}\n", 1s)
  _ = write_bytes(connection, beginning, 100ms)
}

pub fn data_part(start: Int, end: Int, bytes: [u8]) -> List<u8> {
  concat(["DATA {start} {end} {bytes.size} {crc.crc32(0, bytes)}\n", bytes])
}

// Gives clearing some time to end.
pub fn expect_usage(connection: Str, expected: Str) {
  scenarios.wait(10s)
  expect send(connection, "USAGE") == expected
}

// ## A rig that uploads to dish

// Channel 1 goes off and comes back, and at instants 7 and 8 every channel is off. The runs end at
// bytes 48, 74, 92 and 126.
pub const rig: Rig = Rig {
  width: 2,
  periods: [
    Period { length: 4, channels: [0, 1, 2] },
    Period { length: 3, channels: [2] },
    Period { length: 2, channels: [] },
    Period { length: 3, channels: [2, 1] },
  ],
}

// Uploads some of the rig's bytes to the recording named dish.
pub fn send_piece(connection: Str, from: Int, to: Int) -> Text {
  send_bytes(connection, piece_request("dish", from, rig.stream()[from..to]))
}

pub fn finish_at(connection: Str, size: Int) -> Text {
  send(connection, "FINISH dish {size} {crc.crc32(0, rig.stream()[..size])}")
}

pub fn status_after(received: Int, instants: Int) -> Text {
  "OK 2 {received} {crc.crc32(0, rig.stream()[..received])} {instants} open"
}

pub fn read_channel(channel: Int, from: Int, to: Int) -> List<u8> {
  exchange("analyst", analyst_token, "READ dish {channel} {from} {to}\n").bytes()
}

// The part of a reply that has these samples of the rig's.
pub fn samples(channel: Int, start: Int, end: Int) -> List<u8> {
  var bytes = List<u8>()
  for instant in start..end {
    bytes.extend(rig.sample(channel, instant) else panic("it was off"))
  }

  data_part(start, end, bytes)
}

// ## Other recordings

// README.md's recording.
pub fn example() -> List<u8> {
  concat([
    model.header_bytes(0, 2, [1, 2]) + [10, 0, 20, 0, 11, 0, 21, 0],
    model.header_bytes(2, 4, [2]) + [22, 0, 23, 0],
    model.header_bytes(4, 5, [1, 2]) + [14, 0, 24, 0],
  ])
}

pub fn upload_example(name: Str) {
  expect send("rig", "CREATE {name} 2") == "OK"
  expect send_bytes("rig", piece_request(name, 0, example())) == "OK 80"
  expect send("rig", "FINISH {name} 80 923807213") == "OK"
}

pub fn expect_example(connection: Str, name: Str) {
  expect send(connection, "STATUS {name}") == "OK 2 80 923807213 5 finished"
  expect send(connection, "READ {name} 1 0 5").bytes
    == concat([data_part(0, 2, [10, 0, 11, 0]), "GAP 2 4\n", data_part(4, 5, [14, 0]), "OK 5"])
  expect send(connection, "READ {name} 2 0 5").bytes
    == concat([data_part(0, 5, [20, 0, 21, 0, 22, 0, 23, 0, 24, 0]), "OK 5"])
}

pub fn short() -> List<u8> { concat([model.header_bytes(0, 3, [2]), "xyz"]) }

pub fn upload_short(name: Str) {
  expect send("rig", "CREATE {name} 1") == "OK"
  expect send_bytes("rig", piece_request(name, 0, short())) == "OK 23"
  expect send("rig", "FINISH {name} 23 2879747484") == "OK"
}

pub fn expect_short(connection: Str, name: Str) {
  expect send(connection, "STATUS {name}") == "OK 1 23 2879747484 3 finished"
  expect_short_samples(connection, name)
}

pub fn expect_short_samples(connection: Str, name: Str) {
  expect send(connection, "READ {name} 1 0 5") == "GAP 0 3\nOK 3"
  expect send(connection, "READ {name} 2 0 5").bytes == concat([data_part(0, 3, "xyz"), "OK 3"])
}

// Its width is 8. A read of it is more than the network can hold, and so waits for the analyst.
pub fn long_recording() -> List<u8> {
  Rig { width: 8, periods: [Period { length: 60_000, channels: [1] }] }.stream()
}

// ## Room for large pieces

// Its 66,020 bytes are just enough that it needs room.
pub fn large_piece() -> List<u8> {
  Rig { width: 2, periods: [Period { length: 33_000, channels: [1] }] }.stream()
}

// Sixteen rigs each begin a large piece, and go silent. Returns the names of their connections.
pub fn take_all_room() -> List<Text> {
  holders = List.filled_by(16, i => "holder-{i}")
  _ = tasks.map(holders, holder => begin_request(holder, "PIECE dish 0 1048576 0\n"))
  holders
}
