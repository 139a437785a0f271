// These tests run the real main on a simulated network, disk and clock.
import crc
import tasks
import server/scenarios { checkpoint, power_loss, send_sigterm, set_disk_fault, start, write_bytes }
import ./model { Period, Rig }

with scenarios

const uploader_token = "uploader-0123456789"
const analyst_token = "analyst-0123456789"
const token_in_both = "in-both-0123456789"

const server_settings: List<Text> = [
  "--listen",
  "127.0.0.1:8090",
  "UPLOADERS=rig:{uploader_token},bo:{token_in_both}",
  "ANALYSTS=ann:{analyst_token},bo:{token_in_both}",
]

fn with_server(scenario: fn()) { scenarios.run(main, settings: server_settings, scenario) }

// A scene has no memory limit for the number of connections to follow from. test/connections.py
// checks the real numbers.
fn with_connections(count: Int, scenario: fn()) {
  options = listener.Options { ..talk.options, max_connections: count }
  scenarios.run(() => {
    run_server(options) catch e { panic("the server failed: {e}") }
    0
  }, settings: server_settings, scenario)
}

// Signs in and sends a request on the named connection, which stays open. Returns the reply, which
// is empty if there wasn't one.
fn exchange(connection: Str, token: Str, request: [u8]) -> scenarios.Reply {
  _ = write_bytes(connection, "AUTH {token}\n", 10s)
  write_bytes(connection, request, 10s)
}

fn send_bytes(connection: Str, request: [u8]) -> Text {
  exchange(connection, uploader_token, request).bytes().utf8_lossy().trim_end()
}

fn send(connection: Str, line: Str) -> Text { send_bytes(connection, "{line}\n") }

fn piece_request(name: Str, offset: Int, bytes: [u8]) -> List<u8> {
  concat(["PIECE {name} {offset} {bytes.size} {crc.crc32(0, bytes)}\n", bytes])
}

// Channel 1 goes off and comes back, and at instants 7 and 8 every channel is off. The runs end at
// bytes 48, 74, 92 and 126.
const rig: Rig = Rig {
  width: 2,
  periods: [
    Period { length: 4, channels: [0, 1, 2] },
    Period { length: 3, channels: [2] },
    Period { length: 2, channels: [] },
    Period { length: 3, channels: [2, 1] },
  ],
}

// Uploads some of the rig's bytes to the recording named dish.
fn send_piece(connection: Str, from: Int, to: Int) -> Text {
  send_bytes(connection, piece_request("dish", from, rig.stream()[from..to]))
}

fn finish_at(connection: Str, size: Int) -> Text {
  send(connection, "FINISH dish {size} {crc.crc32(0, rig.stream()[..size])}")
}

fn status_after(received: Int, instants: Int) -> Text {
  "OK 2 {received} {crc.crc32(0, rig.stream()[..received])} {instants} open"
}

fn read_channel(channel: Int, from: Int, to: Int) -> List<u8> {
  exchange("analyst", analyst_token, "READ dish {channel} {from} {to}\n").bytes()
}

fn data_part(start: Int, end: Int, bytes: [u8]) -> List<u8> {
  concat(["DATA {start} {end} {bytes.size} {crc.crc32(0, bytes)}\n", bytes])
}

// The part of a reply that has these samples of the rig's.
fn samples(channel: Int, start: Int, end: Int) -> List<u8> {
  var bytes = List<u8>()
  for instant in start..end {
    bytes.extend(rig.sample(channel, instant) else panic("it was off"))
  }

  data_part(start, end, bytes)
}

test "a channel that was off has a gap, and one that recorded zeros has zeros" {
  with_server(() => {
    expect read_channel(0, 0, 12) == "ERR missing\n"
    expect send("rig", "CREATE dish 2") == "OK"
    expect send_piece("rig", 0, 126) == "OK 126"

    zeros = [u8(0); 8]
    expect read_channel(0, 0, 12) == concat(["DATA 0 4 8 1696784233\n", zeros, "GAP 4 12\nOK 12\n"])
    expect read_channel(1, 2, 11)
      == concat([samples(1, 2, 4), "GAP 4 9\n", samples(1, 9, 11), "OK 11\n"])
    expect read_channel(3, 0, 12) == "GAP 0 12\nOK 12\n"
  })
}

test "instants that haven't arrived are neither samples nor a gap" {
  with_server(() => {
    expect send("rig", "CREATE dish 2") == "OK"
    expect read_channel(1, 0, 12) == "OK 0\n"
    expect send_piece("rig", 0, 39) == "OK 39"
    expect read_channel(1, 0, 12) == concat([samples(1, 0, 2), "OK 2\n"])
    expect read_channel(3, 0, 12) == "GAP 0 2\nOK 2\n"
    expect read_channel(1, 5, 12) == "OK 5\n"
  })
}

test "a recording's name stays taken after a power failure" {
  with_server(() => {
    expect send("before", "CREATE dish 2") == "OK"
    power_loss()
    start([])
    expect send("after", "CREATE dish 2") == "ERR exists"
  })
}

test "when two clients create the same name at once, only one succeeds" {
  with_server(() => {
    replies =
      simulate(only: [], () => tasks.map(["a", "b"], client => send(client, "CREATE dish 2")))
    expect replies.sorted() == ["ERR exists", "OK"]
  })
}

test "an upload resumes in the middle of a sample or a header after a power failure" {
  with_server(() => {
    (cut, instants) = each((39, 2), (55, 4))
    expect send("before", "CREATE dish 2") == "OK"
    expect send_piece("before", 0, cut) == "OK {cut}"

    power_loss()
    start([])
    expect send("after", "STATUS dish") == status_after(cut, instants)
    expect send_piece("after", cut, 126) == "OK 126"
    expect send("after", "STATUS dish") == status_after(126, 12)
  })
}

test "a piece that's damaged, repeated or out of order changes nothing" {
  with_server(() => {
    expect send_piece("rig", 0, 39) == "ERR missing"
    expect send("rig", "CREATE dish 2") == "OK"
    expect send_piece("rig", 0, 39) == "OK 39"

    expect send_piece("rig", 0, 39) == "ERR offset"
    expect send_piece("rig", 38, 60) == "ERR offset"
    expect send_piece("rig", 40, 60) == "ERR offset"

    var damaged = piece_request("dish", 39, rig.stream()[39..45])
    damaged[damaged.size - 1] ^= 1
    expect send_bytes("rig", damaged) == "ERR checksum"

    good_then_bad = rig.stream()[39..48] + model.header_bytes(5, 9, [1])
    expect send_bytes("rig", piece_request("dish", 39, good_then_bad)) == "ERR format"

    expect send("rig", "STATUS dish") == status_after(39, 2)
    expect send_piece("rig", 39, 126) == "OK 126"
  })
}

fn first_run() -> List<u8> { concat([model.header_bytes(0, 2, [1]), "abcd"]) }

fn create_with_first_run() {
  expect send("rig", "CREATE dish 2") == "OK"
  expect send_bytes("rig", piece_request("dish", 0, first_run())) == "OK 24"
}

test "a wrong header that's cut is refused at once, so the rig can correct it" {
  with_server(() => {
    create_with_first_run()
    wrong = model.header_bytes(3, 4, [1])
    expect send_bytes("rig", piece_request("dish", 24, wrong[..10])) == "ERR format"
    expect send("rig", "STATUS dish") == "OK 2 24 {crc.crc32(0, first_run())} 2 open"

    corrected = concat([model.header_bytes(2, 3, [1]), "ef"])
    expect send_bytes("rig", piece_request("dish", 24, corrected)) == "OK 46"
    expect send("rig", "FINISH dish 46 {crc.crc32(0, first_run() + corrected)}") == "OK"
  })
}

test "a header that's cut inside a number is taken only if the number could still be right" {
  low_byte_zero = List.filled_by(16, i => 256 * i)
  (header, cut, expected) = each(
    (model.header_bytes(3, 4, [1]), 1, "ERR format"),
    (model.header_bytes(2, 3, [1]), 1, "OK 25"),
    (model.header_bytes(2, 1, [1]), 16, "ERR format"),
    (model.header_bytes(2, 1, [1]), 15, "OK 39"),
    (model.header_bytes(2, 1 << 63, [1]), 16, "ERR format"),
    (model.header_bytes(2, 1 << 63, [1]), 15, "OK 39"),
    (model.header_bytes(2, 3, [7, 7, 9]), 22, "ERR format"),
    (model.header_bytes(2, 3, [7, 7, 9]), 21, "OK 45"),
    (model.header_bytes(2, 3, [4_096, 9]), 20, "ERR format"),
    (model.header_bytes(2, 3, low_byte_zero + [0]), 51, "ERR format"),
    (model.header_bytes(2, 3, low_byte_zero + [1]), 51, "OK 75"),
  )
  with_server(() => {
    create_with_first_run()
    expect send_bytes("rig", piece_request("dish", 24, header[..cut])) == expected
  })
}

test "when two connections send the same piece at once, it's taken once" {
  with_server(() => {
    expect send("rig", "CREATE dish 2") == "OK"
    replies = simulate(only: [], () => tasks.map(["a", "b"], client => send_piece(client, 0, 39)))
    expect replies.sorted() == ["ERR offset", "OK 39"]
    expect send("rig", "STATUS dish") == status_after(39, 2)
  })
}

test "a recording is finished only if it's whole, and then takes no more" {
  with_server(() => {
    expect send("rig", "CREATE dish 2") == "OK"
    for (from, to) in [(0, 36), (36, 55)] {
      expect send_piece("rig", from, to) == "OK {to}"
      expect finish_at("rig", to) == "ERR partial"
    }

    expect send_piece("rig", 55, 74) == "OK 74"
    expect finish_at("rig", 126) == "ERR offset"
    expect send("rig", "FINISH dish 74 1") == "ERR checksum"
    for _ in 0..2 { expect finish_at("rig", 74) == "OK" }

    expect send_piece("rig", 74, 126) == "ERR finished"
    expect send("rig", "STATUS dish") == status_after(74, 7).replace("open", "finished")
  })
}

test "an empty recording can be finished, read, renamed and deleted" {
  with_server(() => {
    for (line, reply) in [
      ("CREATE e 4", "OK"),
      ("PIECE e 0 0 0", "OK 0"),
      ("FINISH e 0 0", "OK"),
      ("STATUS e", "OK 4 0 0 0 finished"),
      ("CHANNELS e", "OK"),
      ("READ e 0 0 5", "OK 0"),
      ("RENAME e f", "OK"),
      ("DELETE f 0 0", "OK"),
      ("LIST", "OK"),
    ] {
      expect send("rig", line) == reply
    }
  })
}

test "a piece with several faults gets the first, and its connection stays open" {
  with_server(() => {
    upload_short("done")
    expect send("rig", "CREATE live 1") == "OK"
    expect send_bytes("rig", piece_request("live", 0, short())) == "OK 23"
    for (words, reason) in [
      ("none 0 1 0", "missing"),
      ("done 0 1 0", "finished"),
      ("live 0 1 0", "offset"),
      ("live 23 1 0", "checksum"),
      ("live 23 1 2363233923", "format"),
    ] {
      reply = write_bytes("rig", "PIECE {words}\nx", 1s)
      expect reply.bytes() == "ERR {reason}\n" and not reply.is_closed()
    }

    expect send("rig", "STATUS live") == "OK 1 23 2879747484 3 open"
  })
}

test "the last channel can have a sample at the last instant" {
  (last, end) = (9_223_372_036_854_775_806, 9_223_372_036_854_775_807)
  pause = model.header_bytes(0, u64(last), [])
  far = concat([pause, model.header_bytes(u64(last), u64(end), [4_095]), "z"])
  with_server(() => {
    expect send("rig", "CREATE far 1") == "OK"
    expect send_bytes("rig", piece_request("far", 0, far)) == "OK 39"
    if each(false, true) { expect send("rig", "FINISH far 39 1742770326") == "OK" }

    expect send("analyst", "READ far 4095 0 {end}")
      == "GAP 0 {last}\nDATA {last} {end} 1 1657960367\nzOK {end}"
    expect send("analyst", "READ far 4095 7 7") == "OK 7"
    expect send("analyst", "CHANNELS far") == "OK 4095"
  })
}

// This runs many times, each with a different fault inside `simulate`: a crash, a power loss, a
// full disk or a failed sync, at each write and sync in turn. FINISH rearranges the samples.
test "whatever fails, acknowledged pieces are kept and the upload can be completed" {
  set_time_limit(120s)
  with_server(() => {
    expect send("rig", "CREATE dish 2") == "OK"
    expect send_piece("rig", 0, 39) == "OK 39"
    (piece_reply, finish_reply) =
      simulate(() => (send_piece("rig", 39, 126), finish_at("rig", 126)))

    power_loss()
    start([])
    status = send("resumed", "STATUS dish")
    if finish_reply == "OK" { expect status.ends_with("finished") }
    if status == status_after(39, 2) {
      expect piece_reply != "OK 126"
      expect send_piece("resumed", 39, 126) == "OK 126"
    }

    expect finish_at("resumed", 126) == "OK"
    expect read_channel(1, 0, 12)
      == concat([samples(1, 0, 4), "GAP 4 9\n", samples(1, 9, 12), "OK 12\n"])
    expect read_channel(2, 0, 12)
      == concat([samples(2, 0, 7), "GAP 7 9\n", samples(2, 9, 12), "OK 12\n"])
  })
}

test "a read that races with rearranging sees every sample" {
  with_server(() => {
    expect send("rig", "CREATE dish 2") == "OK"
    for (from, to) in [(0, 48), (48, 92), (92, 126)] {
      expect send_piece("rig", from, to) == "OK {to}"
    }

    (finished, reply) =
      simulate(only: [], () => tasks.all(() => finish_at("rig", 126), () => read_channel(1, 0, 12)))
    expect finished == "OK"
    expect reply == concat([samples(1, 0, 4), "GAP 4 9\n", samples(1, 9, 12), "OK 12\n"])
  })
}

test "a piece that can't be saved is neither acknowledged nor served" {
  with_server(() => {
    expect send("rig", "CREATE dish 2") == "OK"
    set_disk_fault(:full)
    expect send_piece("rig", 0, 39) == "ERR down"
    expect read_channel(1, 0, 12) == "OK 0\n"

    set_disk_fault(:ok)
    expect send_piece("resumed", 0, 39) == "OK 39"
  })
}

test "rigs that go silent in large pieces only delay other large pieces" {
  with_server(() => {
    for name in ["dish", "well"] { expect send("rig", "CREATE {name} 2") == "OK" }
    _ = take_all_room()
    expect send_bytes("waiting", piece_request("well", 0, large_piece())) == ""
    expect send_piece("rig", 0, 39) == "OK 39"
    expect read_channel(3, 0, 12) == "GAP 0 2\nOK 2\n"
    expect write_bytes("waiting", "", 1m).bytes() == "OK 66020\n"
  })
}

fn begin_request(connection: Str, beginning: [u8]) {
  _ = write_bytes(connection, "AUTH {uploader_token}\n", 1s)
  _ = write_bytes(connection, beginning, 100ms)
}

// Its 66,020 bytes are just enough that it needs room.
fn large_piece() -> List<u8> {
  Rig { width: 2, periods: [Period { length: 33_000, channels: [1] }] }.stream()
}

// Sixteen rigs each begin a large piece, and go silent. Returns the names of their connections.
fn take_all_room() -> List<Text> {
  holders = List.filled_by(16, i => "holder-{i}")
  _ = tasks.map(holders, holder => begin_request(holder, "PIECE dish 0 1048576 0\n"))
  holders
}

// Sixteen rigs hold the room for large pieces for `wait` seconds. Meanwhile another begins a piece,
// which takes `transfer` seconds to arrive once its turn has come. Returns the reply to that.
fn send_after_waiting(wait: Int, transfer: Int) -> Text {
  expect send("rig", "CREATE dish 2") == "OK"
  holders = take_all_room()
  var unsent = piece_request("dish", 0, large_piece())
  begin_request("waiting", unsent[..100])
  unsent.remove_range(0, 100)
  for _ in 0..wait by 10 {
    _ = tasks.map(holders, holder => write_bytes(holder, "x", 10s))
  }

  for holder in holders { scenarios.close(holder) }

  for _ in 0..transfer by 10 {
    reply = write_bytes("waiting", [unsent.remove(0)], 10s)
    if reply.is_closed() { return reply.bytes().utf8_lossy() }
  }

  write_bytes("waiting", unsent, 10s).bytes().utf8_lossy()
}

test "a slow rig isn't cut off because its piece had to wait its turn" {
  with_server(() => { expect send_after_waiting(80, 80) == "OK 66020\n" })
}

test "a piece may wait 90 seconds for its turn, and then has two minutes to arrive" {
  wait = each(0, 40, 80, 100)
  transfer = each(0, 50, 110, 130)
  expected = if wait > 90 { "ERR busy\n" } else if transfer > 120 { "" } else { "OK 66020\n" }
  with_server(() => { expect send_after_waiting(wait, transfer) == expected })
}

test "an analyst can find the recordings, and the channels that have samples" {
  with_server(() => {
    expect send("analyst", "LIST") == "OK"
    for name in ["well", "dish"] { expect send("rig", "CREATE {name} 2") == "OK" }
    expect send("analyst", "LIST") == "OK dish well"
    expect send("analyst", "LIST dish") == "OK well"

    expect send_piece("rig", 0, 126) == "OK 126"
    expect send("analyst", "CHANNELS dish") == "OK 0 1 2"
    expect send("analyst", "CHANNELS well") == "OK"
  })
}

test "a channel is listed even if it first comes on late in a large piece" {
  // The piece is saved as three chunks. Channel 9 is only in the middle of the second, channel 2
  // is only at the end of the third, and channel 7's run has no instants.
  late = Rig {
    width: 8,
    periods: [
      Period { length: 9_000, channels: [5] },
      Period { length: 1, channels: [5, 9] },
      Period { length: 9_000, channels: [5] },
      Period { length: 0, channels: [7] },
      Period { length: 1, channels: [2] },
    ],
  }

  with_server(() => {
    expect send("rig", "CREATE dish 8") == "OK"
    piece = late.stream() + model.header_bytes(18_002, 18_003, [3])  // Its frame is still to come.
    expect send_bytes("rig", piece_request("dish", 0, piece)) == "OK {piece.size}"
    expect send("analyst", "CHANNELS dish") == "OK 2 5 9"
  })
}

// The rig dwells on channel 0, and then sweeps all 4,096 channels, `group` of them at a time.
type Dwell = Int where 0 <= it <= 9_000
type Group = Int where 1 <= it <= 4_096

fn sweeping_rig(dwell: Dwell, group: Group, sweeps: Int) -> Rig {
  groups =
    List.filled_by(4_096, i => i).chunks(group).map(channels => Period { length: 1, channels })
  sweep = [Period { length: dwell, channels: [0] }] + groups
  Rig { width: 8, periods: List.filled(sweeps, sweep).join([]) }
}

test "a good piece is saved, however many blocks it makes" (dwell: Dwell, group: Group) {
  set_time_limit(120s)
  sweeper = sweeping_rig(dwell, group, 4)
  stream = sweeper.stream()
  with_server(() => {
    expect send("rig", "CREATE dish 8") == "OK"
    expect send_bytes("rig", piece_request("dish", 0, stream)) == "OK {stream.size}"
    expect send("rig", "FINISH dish {stream.size} {crc.crc32(0, stream)}") == "OK"
  })
}

test "batches that a piece left are served, and are rearranged after a power failure" {
  sweeper = sweeping_rig(0, 1, 3)
  stream = sweeper.stream()
  var expected = List<u8>()
  for start in [0, 4_096, 8_192] {
    sample = sweeper.sample(4_095, start + 4_095) else panic("it's the last of each sweep")
    expected.extend("GAP {start} {start + 4_095}\n")
    expected.extend(data_part(start + 4_095, start + 4_096, sample))
  }

  expected.extend("OK 12288\n")
  with_server(() => {
    expect send("before", "CREATE dish 8") == "OK"
    expect send_bytes("before", piece_request("dish", 0, stream)) == "OK {stream.size}"

    power_loss()
    start([])
    finish = "FINISH dish {stream.size} {crc.crc32(0, stream)}"
    (finished, reply) = tasks.all(() => send("after", finish), () => read_channel(4_095, 0, 20_000))
    expect finished == "OK" and reply == expected
    expect read_channel(4_095, 0, 20_000) == expected
  })
}

test "batches that a piece left are rearranged one by one, and not as one long block" {
  // The first batch has a block for every channel, which is all that the piece's change may save.
  every_channel = Period { length: 1, channels: List.filled_by(4_096, i => i) }
  stream =
    Rig { width: 8, periods: [every_channel, Period { length: 100_000, channels: [0] }] }.stream()
  with_server(() => {
    expect send("rig", "CREATE dish 8") == "OK"
    expect send_bytes("rig", piece_request("dish", 0, stream)) == "OK {stream.size}"
    expect send("rig", "FINISH dish {stream.size} {crc.crc32(0, stream)}") == "OK"

    // Each block comes as one part, whose zeros take up the start of the next line.
    lines = read_channel(0, 0, 100_001).split('\n').list()
    expect lines[lines.size - 2].ends_with("OK 100001")
    expect lines.all(line => line.size <= 129 << 10)
  })
}

test "a stranger can do nothing, and an analyst can only read, even one who's an uploader too" {
  with_server(() => {
    token = each(analyst_token, token_in_both)
    expect send("rig", "CREATE dish 2") == "OK"
    reads: List<Text> = ["LIST", "USAGE", "STATUS dish", "CHANNELS dish", "READ dish 0 0 1"]
    writes: List<Text> = [
      "CREATE well 2", "PIECE dish 0 0 0", "FINISH dish 0 0", "DELETE dish 0 0", "RENAME dish well",
    ]
    for line in reads + writes + ["AUTH guess"] {
      refusal = write_bytes("stranger: {line}", "{line}\n", 1s)
      expect refusal.bytes() == "ERR denied\n" and refusal.is_closed()

      reply = exchange("analyst: {line}", token, "{line}\n").bytes()
      expect if reads.has(line) { reply.starts_with("OK") } else { reply == "ERR denied\n" }
    }
  })
}

test "a bad line closes the connection, and the lines after it aren't run" {
  with_server(() => {
    for i, line in [
      "HELLO",
      "",
      "CREATE dish 0",
      "CREATE dish 9",
      "CREATE a/b 2",
      "PIECE dish 0 1048577 0",
      "PIECE dish -1 1 0",
      "READ dish 4096 0 1",
      "READ dish 1 5 4",
      "READ dish 1 0 9223372036854775808",
      "PIECE dish 0 1 4294967296",
      "DELETE dish 0",
      "DELETE dish 0 4294967296",
      "x".repeat(2_000),
    ] {
      reply = exchange("client-{i}", uploader_token, "{line}\nCREATE dish 2\n")
      expect reply.bytes() == "ERR syntax\n"
      expect reply.is_closed()
    }

    expect send("rig", "CREATE dish 2") == "OK"
  })
}

test "a shutdown doesn't wait for an idle client" {
  with_server(() => {
    expect send("rig", "CREATE dish 2") == "OK"
    since = checkpoint()
    send_sigterm()
    expect since.exit_codes() == [0]
    elapsed_ms = checkpoint().at - since.at
    expect elapsed_ms < 1000
  })
}

// ## Deleting

// README.md's recording.
fn example() -> List<u8> {
  concat([
    model.header_bytes(0, 2, [1, 2]) + [10, 0, 20, 0, 11, 0, 21, 0],
    model.header_bytes(2, 4, [2]) + [22, 0, 23, 0],
    model.header_bytes(4, 5, [1, 2]) + [14, 0, 24, 0],
  ])
}

fn upload_example(name: Str) {
  expect send("rig", "CREATE {name} 2") == "OK"
  expect send_bytes("rig", piece_request(name, 0, example())) == "OK 80"
  expect send("rig", "FINISH {name} 80 923807213") == "OK"
}

fn expect_example(connection: Str, name: Str) {
  expect send(connection, "STATUS {name}") == "OK 2 80 923807213 5 finished"
  expect send(connection, "READ {name} 1 0 5").bytes
    == concat([data_part(0, 2, [10, 0, 11, 0]), "GAP 2 4\n", data_part(4, 5, [14, 0]), "OK 5"])
  expect send(connection, "READ {name} 2 0 5").bytes
    == concat([data_part(0, 5, [20, 0, 21, 0, 22, 0, 23, 0, 24, 0]), "OK 5"])
}

// Its width is 8. A read of it is more than the network can hold, and so waits for the analyst.
fn long_recording() -> List<u8> {
  Rig { width: 8, periods: [Period { length: 60_000, channels: [1] }] }.stream()
}

// Gives clearing some time to end.
fn expect_usage(connection: Str, expected: Str) {
  scenarios.wait(10s)
  expect send(connection, "USAGE") == expected
}

test "USAGE counts the recordings and all of their bytes, for any token" {
  with_server(() => {
    expect send("rig", "USAGE") == "OK 0 0 0"
    for name in ["dish-1", "dish-10"] { upload_example(name) }
    expect exchange("ann", analyst_token, "USAGE\n").bytes() == "OK 2 160 0\n"

    expect send("rig", "CREATE dish 2") == "OK"
    expect send_piece("rig", 0, 39) == "OK 39"
    expect send("rig", "USAGE") == "OK 3 199 0"
  })
}

test "a deletion that's refused changes nothing" {
  with_server(() => {
    for name in ["dish-1", "dish-10"] { upload_example(name) }
    expect send("rig", "DELETE dish-2 80 923807213") == "ERR missing"
    expect send("rig", "DELETE dish-1 79 0") == "ERR offset"
    expect send("rig", "DELETE dish-1 80 0") == "ERR checksum"
    expect send("careless", "DELETE dish-1") == "ERR syntax"
    expect exchange("ann", analyst_token, "DELETE dish-1 80 923807213\n").bytes() == "ERR denied\n"
    for name in ["dish-1", "dish-10"] { expect_example("rig", name) }
  })
}

test "a deleted recording stays gone, and the next of its name has nothing of it" {
  with_server(() => {
    for name in ["dish-1", "dish-10"] { upload_example(name) }
    expect send("rig", "DELETE dish-1 80 923807213") == "OK"
    if each(true, false) { scenarios.kill() } else { power_loss() }
    start([])
    for line in [
      "DELETE dish-1 80 923807213",
      "STATUS dish-1",
      "CHANNELS dish-1",
      "READ dish-1 1 0 5",
      "PIECE dish-1 80 0 0",
      "FINISH dish-1 80 923807213",
    ] {
      expect send("after", line) == "ERR missing"
    }

    expect send("after", "LIST") == "OK dish-10"
    expect_example("after", "dish-10")
    expect_usage("after", "OK 1 80 0")

    expect send("after", "CREATE dish-1 1") == "OK"
    expect send("after", "STATUS dish-1") == "OK 1 0 0 0 open"
    expect send("after", "CHANNELS dish-1") == "OK"
    expect send_bytes("after", piece_request("dish-1", 0, short())) == "OK 23"
    expect_short_samples("after", "dish-1")
    expect send("after", "LIST") == "OK dish-1 dish-10"
    expect send("after", "USAGE") == "OK 2 103 0"
  })
}

test "a recording that has grown since I archived it isn't deleted" {
  with_server(() => {
    expect send("rig", "CREATE cut 2") == "OK"
    expect send_bytes("rig", piece_request("cut", 0, example()[..27])) == "OK 27"
    expect send_bytes("rig", piece_request("cut", 27, example()[27..28])) == "OK 28"
    expect send("owner", "DELETE cut 27 1879777900") == "ERR offset"
    expect send("owner", "DELETE cut 28 2524367324") == "OK"
  })
}

test "of two deletions and a piece that race, just one succeeds" {
  with_server(() => {
    expect send("rig", "CREATE dish 2") == "OK"
    (first, second, piece) = simulate(only: [], () => {
      tasks.all(
        () => send("a", "DELETE dish 0 0"),
        () => send("b", "DELETE dish 0 0"),
        () => send_piece("c", 0, 39),
      )
    })

    expect [first, second, piece].sorted()
      == if piece == "OK 39" {
        ["ERR offset", "ERR offset", "OK 39"]
      } else {
        ["ERR missing", "ERR missing", "OK"]
      }
  })
}

test "a piece whose recording is deleted as it arrives isn't added to the next of that name" {
  with_server(() => {
    expect send("owner", "CREATE cut 2") == "OK"
    request = piece_request("cut", 0, example())
    begin_request("rig", request[..request.size - 40])
    scenarios.wait(1s)
    for _ in 0..each(1, 2) {
      expect send("owner", "DELETE cut 0 0") == "OK"
      expect send("owner", "CREATE cut 2") == "OK"
    }

    expect write_bytes("rig", request.last_items(40), 10s).bytes() == "ERR missing\n"
    expect send("rig", "STATUS cut") == "OK 2 0 0 0 open"
  })
}

test "a piece whose recording is deleted while it waits its turn is refused too" {
  with_server(() => {
    expect send("owner", "CREATE dish 2") == "OK"
    _ = take_all_room()
    expect send_bytes("waiting", piece_request("dish", 0, large_piece())) == ""
    expect send("owner", "DELETE dish 0 0") == "OK"
    expect send("owner", "CREATE dish 2") == "OK"
    expect write_bytes("waiting", "", 1m).bytes() == "ERR missing\n"
  })
}

test "a piece whose recording is created as it arrives is taken" {
  with_server(() => {
    request = piece_request("dish", 0, example())
    begin_request("rig", request[..request.size - 40])
    expect send("owner", "CREATE dish 2") == "OK"
    expect write_bytes("rig", request.last_items(40), 10s).bytes() == "OK 80\n"
  })
}

test "a piece whose recording is created and finished as it arrives gets ERR missing" {
  with_server(() => {
    request = piece_request("dish", 0, short())
    begin_request("late", request[..request.size - 13])
    scenarios.wait(1s)
    upload_short("dish")
    expect write_bytes("late", request.last_items(13), 10s).bytes() == "ERR missing\n"
    expect write_bytes("late", "STATUS dish\n", 1s).bytes() == "OK 1 23 2879747484 3 finished\n"
  })
}

test "a piece whose recording is created and deleted as it arrives isn't added to the next" {
  with_server(() => {
    request = piece_request("dish", 0, example())
    begin_request("rig", request[..request.size - 40])
    for line in ["CREATE dish 2", "DELETE dish 0 0", "CREATE dish 2"] {
      expect send("owner", line) == "OK"
    }

    expect write_bytes("rig", request.last_items(40), 10s).bytes() == "ERR missing\n"
  })
}

test "a read that a deletion overtakes sends some whole parts, and then an error" {
  long = long_recording()
  with_server(() => {
    expect send("rig", "CREATE dish 8") == "OK"
    expect send_bytes("rig", piece_request("dish", 0, long)) == "OK {long.size}"
    undisturbed = read_channel(1, 0, 60_000)

    beginning = write_bytes("analyst", "READ dish 1 0 60000\n", 0s).bytes()
    scenarios.wait(1s)
    expect send("rig", "DELETE dish {long.size} {crc.crc32(0, long)}") == "OK"
    name = each("dish", "well")
    upload_example(name)

    reply = beginning + write_bytes("analyst", "", 10s).bytes()
    expect reply.strip_suffix("ERR missing\n") is some(parts)
      and not parts.is_empty()
      and undisturbed.starts_with(concat([parts, "DATA "]))
    expect_example("analyst", name)
  })
}

test "whatever fails, a recording is whole or gone, and clearing it spares the next of its name" {
  set_time_limit(120s)
  with_server(() => {
    for name in ["dish", "dish-1"] { upload_example(name) }
    reply = simulate(() => {
      answer = send("rig", "DELETE dish 80 923807213")
      scenarios.wait(1s)
      answer
    })

    power_loss()
    start([])
    if send("after", "STATUS dish") != "ERR missing" {
      expect reply != "OK"
      expect_example("after", "dish")
      expect send("after", "DELETE dish 80 923807213") == "OK"
    }

    expect send("after", "CREATE dish 2") == "OK"
    expect send_piece("after", 0, 126) == "OK 126"
    expect_usage("after", "OK 2 206 0")
    expect_example("after", "dish-1")
    expect read_channel(1, 0, 12)
      == concat([samples(1, 0, 4), "GAP 4 9\n", samples(1, 9, 12), "OK 12\n"])
  })
}

// This disk takes writes again once something is freed, which `set_disk_fault(:full)` never does.
test "a recording can be deleted when the disk is full, and uploads then have room" {
  set_time_limit(120s)
  large = Rig { width: 8, periods: [Period { length: 4 << 20, channels: [1] }] }.stream()
  with_server(() => {
    scenarios.main_host().edit_disk(disk => disk.free_bytes = large.size)
    for name in ["dish", "well"] { expect send("rig", "CREATE {name} 8") == "OK" }
    var received = 0
    for piece in large.chunks(1 << 20) {
      reply = send_bytes("rig", piece_request("well", received, piece))
      if reply == "ERR down" { break }
      received += piece.size
      expect reply == "OK {received}"
    }

    expect 0 < received < large.size
    scenarios.main_host().edit_disk(disk => disk.free_bytes = 0)
    expect send("owner", "DELETE well {received} {crc.crc32(0, large[..received])}") == "OK"
    expect_usage("owner", "OK 1 0 0")
    expect send_bytes("resumed", piece_request("dish", 0, large[..1 << 20])) == "OK 1048576"
  })
}

// ## Renaming

fn short() -> List<u8> { concat([model.header_bytes(0, 3, [2]), "xyz"]) }

fn upload_short(name: Str) {
  expect send("rig", "CREATE {name} 1") == "OK"
  expect send_bytes("rig", piece_request(name, 0, short())) == "OK 23"
  expect send("rig", "FINISH {name} 23 2879747484") == "OK"
}

fn expect_short(connection: Str, name: Str) {
  expect send(connection, "STATUS {name}") == "OK 1 23 2879747484 3 finished"
  expect_short_samples(connection, name)
}

fn expect_short_samples(connection: Str, name: Str) {
  expect send(connection, "READ {name} 1 0 5") == "GAP 0 3\nOK 3"
  expect send(connection, "READ {name} 2 0 5").bytes == concat([data_part(0, 3, "xyz"), "OK 3"])
}

fn upload_two_dishes() {
  upload_example("dish-7")
  upload_short("dish-2")
  expect send("rig", "CREATE live 2") == "OK"
}

test "a renaming that's refused changes nothing" {
  with_server(() => {
    upload_two_dishes()
    for (names, reason) in [
      ("nothing dish-2", "missing"),
      ("live dish-2", "open"),
      ("dish-7 dish-2", "exists"),
      ("dish-7 live", "exists"),
      ("dish-7 dish-7", "exists"),
    ] {
      reply = write_bytes("rig", "RENAME {names}\n", 1s)
      expect reply.bytes() == "ERR {reason}\n" and not reply.is_closed()
    }

    for i, new_name in ["", "a/b", "x".repeat(201), "a b"] {
      expect send("careless-{i}", "RENAME dish-7 {new_name}") == "ERR syntax"
    }

    expect exchange("ann", analyst_token, "RENAME dish-7 dish-1\n").bytes() == "ERR denied\n"
    expect send("rig", "LIST") == "OK dish-2 dish-7 live"
    expect_example("rig", "dish-7")
    expect_short("rig", "dish-2")
  })
}

test "a recording is known by its new name alone, and two can change places" {
  with_server(() => {
    upload_two_dishes()
    expect send("rig", "RENAME dish-7 dish-1") == "OK"
    if each(true, false) { scenarios.kill() } else { power_loss() }
    start([])
    expect send("after", "LIST") == "OK dish-1 dish-2 live"
    expect send("after", "LIST dish-1") == "OK dish-2 live"
    expect send("after", "USAGE") == "OK 3 103 0"
    expect send("after", "CHANNELS dish-1") == "OK 1 2"
    expect_example("after", "dish-1")
    expect send("after", "FINISH dish-1 80 923807213") == "OK"
    expect send("after", "PIECE dish-1 80 0 0") == "ERR finished"
    expect send("after", "CREATE dish-1 2") == "ERR exists"
    for line in [
      "STATUS dish-7",
      "RENAME dish-7 dish-1",
      "CHANNELS dish-7",
      "READ dish-7 1 0 5",
      "PIECE dish-7 80 0 0",
      "FINISH dish-7 80 923807213",
      "DELETE dish-7 80 923807213",
    ] {
      expect send("after", line) == "ERR missing"
    }

    for names in ["dish-1 spare", "dish-2 dish-1", "spare dish-2"] {
      expect send("after", "RENAME {names}") == "OK"
    }

    expect send("after", "LIST") == "OK dish-1 dish-2 live"
    expect_short("after", "dish-1")
    expect_example("after", "dish-2")
  })
}

test "a renamed recording and the next of its old name can each be deleted alone" {
  with_server(() => {
    upload_example("dish")
    expect send("rig", "RENAME dish well") == "OK"
    upload_short("dish")
    if each(true, false) {
      expect send("rig", "DELETE well 80 923807213") == "OK"
      expect_usage("rig", "OK 1 23 0")
      expect_short("rig", "dish")
    } else {
      expect send("rig", "DELETE dish 23 2879747484") == "OK"
      expect send("rig", "RENAME well dish") == "OK"
      expect_usage("rig", "OK 1 80 0")
      expect_example("rig", "dish")
    }

    expect send("rig", "LIST") == "OK dish"
    upload_short("well")
    expect_short("rig", "well")
  })
}

test "when requests race for a name or a recording, each recording ends with just one name" {
  // The rival's request, and then the replies and the names if it loses and if it wins.
  (rival, if_it_loses, if_it_wins) = each(
    ("RENAME a d", "OK, ERR missing, OK b c", "ERR missing, OK, OK b d"),
    ("RENAME b c", "OK, ERR exists, OK b c", "ERR exists, OK, OK a c"),
    ("CREATE c 2", "OK, ERR exists, OK b c", "ERR exists, OK, OK a b c"),
    ("DELETE a 80 923807213", "OK, ERR missing, OK b c", "ERR missing, OK, OK b"),
  )
  with_server(() => {
    upload_example("a")
    upload_short("b")
    (first, second) = simulate(only: [], () => {
      tasks.all(() => send("owner", "RENAME a c"), () => send("rival", rival))
    })

    outcome = "{first}, {second}, {send("rig", "LIST")}"
    expect outcome == if first == "OK" { if_it_loses } else { if_it_wins }
  })
}

test "a read carries on when its recording is renamed, unless it's then deleted" {
  long = long_recording()
  whole = "{long.size} {crc.crc32(0, long)}"
  with_server(() => {
    expect send("rig", "CREATE dish 8") == "OK"
    expect send_bytes("rig", piece_request("dish", 0, long)) == "OK {long.size}"
    expect send("rig", "FINISH dish {whole}") == "OK"
    undisturbed = read_channel(1, 0, 60_000)

    beginning = write_bytes("analyst", "READ dish 1 0 60000\n", 0s).bytes()
    scenarios.wait(1s)
    expect send("rig", "RENAME dish well") == "OK"
    upload_example("dish")
    is_deleted = each(false, true)
    if is_deleted { expect send("rig", "DELETE well {whole}") == "OK" }

    reply = beginning + write_bytes("analyst", "", 10s).bytes()
    expect if is_deleted {
      reply.strip_suffix("ERR missing\n") is some(parts)
        and undisturbed.starts_with(concat([parts, "DATA "]))
    } else {
      reply == undisturbed
    }
  })
}

test "a piece that a renaming overtakes isn't added to the next recording of its name" {
  (name, expected) = each(("dish", "ERR finished\n"), ("well", "ERR missing\n"))
  with_server(() => {
    upload_example("dish")
    request = piece_request(name, 0, example())
    begin_request("late", request[..request.size - 40])
    for line in ["RENAME dish well", "RENAME well plate", "CREATE {name} 2"] {
      expect send("owner", line) == "OK"
    }

    expect write_bytes("late", request.last_items(40), 10s).bytes() == expected
    expect send("late", "STATUS {name}") == "OK 2 0 0 0 open"
    expect_example("late", "plate")
  })
}

test "whatever fails, a recording has either its old name or its new one" {
  set_time_limit(120s)
  with_server(() => {
    upload_example("a")
    (first, second) = simulate(() => (send("rig", "RENAME a b"), send("rig", "RENAME b c")))

    power_loss()
    start([])
    name = send("after", "LIST").trim_prefix("OK ")
    expect name == "c" or (second != "OK" and (name == "b" or (first != "OK" and name == "a")))
    expect_example("after", name)
    expect send("after", "USAGE") == "OK 1 80 0"
    for other in ["a", "b", "c"] {
      expect send("after", "CREATE {other} 2") == if other == name { "ERR exists" } else { "OK" }
    }
  })
}

test "a renaming that can't be saved is neither acknowledged nor shown" {
  with_server(() => {
    upload_example("dish")
    set_disk_fault(:full)
    expect send("rig", "RENAME dish well") == "ERR down"
    expect send("analyst", "LIST") == "OK dish"
  })
}

// ## Sharing the connections

fn sign_in(connection: Str, token: Str) -> Text {
  write_bytes(connection, "AUTH {token}\n", 1s).bytes().utf8_lossy().trim_end()
}

// They all sign in at the same time. Returns how many were let in.
fn sign_in_crowd(name: Str, count: Size, token: Str) -> Int {
  replies = tasks.map_index(count, i => write_bytes("{name}-{i}", "AUTH {token}\n", 1s))
  for reply in replies {
    expect reply.bytes() == if reply.is_closed() { "ERR busy\n" } else { "OK\n" }
  }

  replies.count(reply => not reply.is_closed())
}

test "a crowd of analysts leaves room for rigs" {
  with_connections(64, () => {
    expect sign_in_crowd("analyst", 64, analyst_token) == 48
    expect sign_in_crowd("rig", 16, uploader_token) == 16
  })
}

test "a slow rig isn't thrown off to make room" {
  with_connections(64, () => {
    expect send("rig", "CREATE dish 2") == "OK"
    expect sign_in_crowd("other", 63, uploader_token) == 63
    var unsent = piece_request("dish", 0, rig.stream())
    begin_request("rig", unsent[..50])
    unsent.remove_range(0, 50)
    for i in 0..9 {
      expect write_bytes("rig", [unsent.remove(0)], 10s).bytes() == ""
      expect sign_in("late-{i}", analyst_token) == "ERR busy"
    }

    expect write_bytes("rig", unsent, 10s).bytes() == "OK 126\n"
  })
}

// These end a connection, whoever sends them.
table Blunder | line: Text        | reply: Str {
  wrong_token | "AUTH guess"      | "ERR denied\n"
  bad_line    | "HELLO"           | "ERR syntax\n"
  long_line   | "x".repeat(2_000) | "ERR syntax\n"
}

type Act = as_analyst | as_both | as_uploader | blunder(Blunder) | hang_up
type Caller = Int where 0 <= it < 8
type Connections = Int where 1 <= it <= 7

test "analysts get just their share, whoever comes and goes" (
  connections: Connections,
  steps: List<(Caller, Act)>,
) {
  set_time_limit(120s)
  share = [0, 0, 1, 2, 3, 3, 4, 5][connections]
  with_connections(connections, () => {
    var analysts = Set<Caller>(), rigs = Set<Caller>()
    for (caller, act) in steps.first_items(40) {
      if act is :hang_up and not analysts.has(caller) and not rigs.has(caller) { continue }
      name = "caller-{caller}"
      analysts.swap_remove(caller)
      rigs.swap_remove(caller)
      has_room = analysts.size + rigs.size < connections
      match act {
        :as_analyst | :as_both => {
          if has_room and analysts.size < share { analysts.add(caller) }
          reply = sign_in(name, if act is :as_both { token_in_both } else { analyst_token })
          expect reply == if analysts.has(caller) { "OK" } else { "ERR busy" }
        }
        :as_uploader => {
          if has_room { rigs.add(caller) }
          expect sign_in(name, uploader_token) == if has_room { "OK" } else { "ERR busy" }
        }
        :blunder(blunder) => {
          reply = write_bytes(name, "{blunder.line}\n", 1s).bytes()
          expect reply == if has_room { blunder.reply } else { "ERR busy\n" }
        }
        :hang_up => {}
      }

      if not analysts.has(caller) and not rigs.has(caller) { scenarios.close(name) }
      scenarios.wait(100ms)
    }

    free = connections - analysts.size - rigs.size
    places = min(free, share - analysts.size)
    expect sign_in_crowd("analyst", connections, analyst_token) == places
    expect sign_in_crowd("rig", connections, uploader_token) == free - places
  })
}

test "analysts who race for places get just their share" {
  with_connections(8, () => {
    expect sign_in_crowd("early", 4, analyst_token) == 4
    expect simulate(only: [], () => sign_in_crowd("late", 4, analyst_token)) == 2
  })
}

test "analysts who go silent give up their places" {
  with_connections(4, () => {
    expect sign_in_crowd("silent", 4, analyst_token) == 3
    scenarios.wait(11m)
    expect sign_in_crowd("next", 4, analyst_token) == 3
  })
}

test "a rig that's refused as an analyst gets its earlier replies, and no later ones" {
  with_connections(4, () => {
    expect sign_in_crowd("analyst", 3, analyst_token) == 3
    reply = exchange("rig", uploader_token, "STATUS dish\nAUTH {analyst_token}\nLIST\n")
    expect reply.bytes() == "ERR missing\nERR busy\n" and reply.is_closed()
  })
}
