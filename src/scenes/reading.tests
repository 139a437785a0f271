// What an analyst is told, before and after the samples are rearranged.
import crc
import tasks
import server/scenarios { power_loss, start }
import ../main { with_server }
import ../model { Period, Rig }
import ./client {
  analyst_token, data_part, exchange, finish_at, piece_request, read_channel, samples, send,
  send_bytes, send_piece, upload_example,
}

with scenarios

// ## Samples and gaps

test "a channel that was off has a gap, and one that recorded zeros has zeros" {
  with_server(() => {
    expect read_channel(0, 0, 12) == "ERR missing\n"
    expect send("rig", "CREATE dish 2") == "OK"
    expect send_piece("rig", 0, 126) == "OK 126"

    zeros = [u8(0); 8]
    expect read_channel(0, 0, 12) == concat(["DATA 0 4 8 1696784233\n", zeros, "GAP 4 12\nOK 12\n"])
    expect read_channel(1, 2, 11)
      == concat([samples(1, 2, 4), "GAP 4 9\n", samples(1, 9, 11), "OK 11\n"])
    expect read_channel(3, 0, 12) == "GAP 0 12\nOK 12\n"
  })
}

test "instants that haven't arrived are neither samples nor a gap" {
  with_server(() => {
    expect send("rig", "CREATE dish 2") == "OK"
    expect read_channel(1, 0, 12) == "OK 0\n"
    expect send_piece("rig", 0, 39) == "OK 39"
    expect read_channel(1, 0, 12) == concat([samples(1, 0, 2), "OK 2\n"])
    expect read_channel(3, 0, 12) == "GAP 0 2\nOK 2\n"
    expect read_channel(1, 5, 12) == "OK 5\n"
  })
}

test "the last channel can have a sample at the last instant" {
  (last, end) = (9_223_372_036_854_775_806, 9_223_372_036_854_775_807)
  pause = model.header_bytes(0, u64(last), [])
  far = concat([pause, model.header_bytes(u64(last), u64(end), [4_095]), "z"])
  with_server(() => {
    expect send("rig", "CREATE far 1") == "OK"
    expect send_bytes("rig", piece_request("far", 0, far)) == "OK 39"
    if each(false, true) { expect send("rig", "FINISH far 39 1742770326") == "OK" }

    expect send("analyst", "READ far 4095 0 {end}")
      == "GAP 0 {last}\nDATA {last} {end} 1 1657960367\nzOK {end}"
    expect send("analyst", "READ far 4095 7 7") == "OK 7"
    expect send("analyst", "CHANNELS far") == "OK 4095"
  })
}

// ## Finding what there is

test "an analyst can find the recordings, and the channels that have samples" {
  with_server(() => {
    expect send("analyst", "LIST") == "OK"
    for name in ["well", "dish"] { expect send("rig", "CREATE {name} 2") == "OK" }
    expect send("analyst", "LIST") == "OK dish well"
    expect send("analyst", "LIST dish") == "OK well"

    expect send_piece("rig", 0, 126) == "OK 126"
    expect send("analyst", "CHANNELS dish") == "OK 0 1 2"
    expect send("analyst", "CHANNELS well") == "OK"
  })
}

test "a channel is listed even if it first comes on late in a large piece" {
  // The piece is saved as three chunks. Channel 9 is only in the middle of the second, channel 2
  // is only at the end of the third, and channel 7's run has no instants.
  late = Rig {
    width: 8,
    periods: [
      Period { length: 9_000, channels: [5] },
      Period { length: 1, channels: [5, 9] },
      Period { length: 9_000, channels: [5] },
      Period { length: 0, channels: [7] },
      Period { length: 1, channels: [2] },
    ],
  }

  with_server(() => {
    expect send("rig", "CREATE dish 8") == "OK"
    piece = late.stream() + model.header_bytes(18_002, 18_003, [3])  // Its frame is still to come.
    expect send_bytes("rig", piece_request("dish", 0, piece)) == "OK {piece.size}"
    expect send("analyst", "CHANNELS dish") == "OK 2 5 9"
  })
}

test "USAGE counts the recordings and all of their bytes, for any token" {
  with_server(() => {
    expect send("rig", "USAGE") == "OK 0 0 0"
    for name in ["dish-1", "dish-10"] { upload_example(name) }
    expect exchange("ann", analyst_token, "USAGE\n").bytes() == "OK 2 160 0\n"

    expect send("rig", "CREATE dish 2") == "OK"
    expect send_piece("rig", 0, 39) == "OK 39"
    expect send("rig", "USAGE") == "OK 3 199 0"
  })
}

// ## Rearranging

test "a read that races with rearranging sees every sample" {
  with_server(() => {
    expect send("rig", "CREATE dish 2") == "OK"
    for (from, to) in [(0, 48), (48, 92), (92, 126)] {
      expect send_piece("rig", from, to) == "OK {to}"
    }

    (finished, reply) =
      simulate(only: [], () => tasks.all(() => finish_at("rig", 126), () => read_channel(1, 0, 12)))
    expect finished == "OK"
    expect reply == concat([samples(1, 0, 4), "GAP 4 9\n", samples(1, 9, 12), "OK 12\n"])
  })
}

// The rig dwells on channel 0, and then sweeps all 4,096 channels, `group` of them at a time.
type Dwell = Int where 0 <= it <= 9_000
type Group = Int where 1 <= it <= 4_096

fn sweeping_rig(dwell: Dwell, group: Group, sweeps: Int) -> Rig {
  groups =
    List.filled_by(4_096, i => i).chunks(group).map(channels => Period { length: 1, channels })
  sweep = [Period { length: dwell, channels: [0] }] + groups
  Rig { width: 8, periods: List.filled(sweeps, sweep).join([]) }
}

test "a good piece is saved, however many blocks it makes" (dwell: Dwell, group: Group) {
  set_time_limit(120s)
  sweeper = sweeping_rig(dwell, group, 4)
  stream = sweeper.stream()
  with_server(() => {
    expect send("rig", "CREATE dish 8") == "OK"
    expect send_bytes("rig", piece_request("dish", 0, stream)) == "OK {stream.size}"
    expect send("rig", "FINISH dish {stream.size} {crc.crc32(0, stream)}") == "OK"
  })
}

test "batches that a piece left are served, and are rearranged after a power failure" {
  sweeper = sweeping_rig(0, 1, 3)
  stream = sweeper.stream()
  var expected = List<u8>()
  for start in [0, 4_096, 8_192] {
    sample = sweeper.sample(4_095, start + 4_095) else panic("it's the last of each sweep")
    expected.extend("GAP {start} {start + 4_095}\n")
    expected.extend(data_part(start + 4_095, start + 4_096, sample))
  }

  expected.extend("OK 12288\n")
  with_server(() => {
    expect send("before", "CREATE dish 8") == "OK"
    expect send_bytes("before", piece_request("dish", 0, stream)) == "OK {stream.size}"

    power_loss()
    start([])
    finish = "FINISH dish {stream.size} {crc.crc32(0, stream)}"
    (finished, reply) = tasks.all(() => send("after", finish), () => read_channel(4_095, 0, 20_000))
    expect finished == "OK" and reply == expected
    expect read_channel(4_095, 0, 20_000) == expected
  })
}

test "batches that a piece left are rearranged one by one, and not as one long block" {
  // The first batch has a block for every channel, which is all that the piece's change may save.
  every_channel = Period { length: 1, channels: List.filled_by(4_096, i => i) }
  stream =
    Rig { width: 8, periods: [every_channel, Period { length: 100_000, channels: [0] }] }.stream()
  with_server(() => {
    expect send("rig", "CREATE dish 8") == "OK"
    expect send_bytes("rig", piece_request("dish", 0, stream)) == "OK {stream.size}"
    expect send("rig", "FINISH dish {stream.size} {crc.crc32(0, stream)}") == "OK"

    // Each block comes as one part, whose zeros take up the start of the next line.
    lines = read_channel(0, 0, 100_001).split('\n').list()
    expect lines[lines.size - 2].ends_with("OK 100001")
    expect lines.all(line => line.size <= 129 << 10)
  })
}
