// Deleting a recording, and clearing it away.
import crc
import tasks
import server/scenarios { power_loss, start, write_bytes }
import ../main { with_server }
import ../model { Period, Rig }
import ./client {
  analyst_token, begin_request, example, exchange, expect_example, expect_short_samples,
  expect_usage, large_piece, long_recording, piece_request, read_channel, samples, send, send_bytes,
  send_piece, short, take_all_room, upload_example,
}

with scenarios

test "a deletion that's refused changes nothing" {
  with_server(() => {
    for name in ["dish-1", "dish-10"] { upload_example(name) }
    expect send("rig", "DELETE dish-2 80 923807213") == "ERR missing"
    expect send("rig", "DELETE dish-1 79 0") == "ERR offset"
    expect send("rig", "DELETE dish-1 80 0") == "ERR checksum"
    expect send("careless", "DELETE dish-1") == "ERR syntax"
    expect exchange("ann", analyst_token, "DELETE dish-1 80 923807213\n").bytes() == "ERR denied\n"
    for name in ["dish-1", "dish-10"] { expect_example("rig", name) }
  })
}

test "a deleted recording stays gone, and the next of its name has nothing of it" {
  with_server(() => {
    for name in ["dish-1", "dish-10"] { upload_example(name) }
    expect send("rig", "DELETE dish-1 80 923807213") == "OK"
    if each(true, false) { scenarios.kill() } else { power_loss() }
    start([])
    for line in [
      "DELETE dish-1 80 923807213",
      "STATUS dish-1",
      "CHANNELS dish-1",
      "READ dish-1 1 0 5",
      "PIECE dish-1 80 0 0",
      "FINISH dish-1 80 923807213",
    ] {
      expect send("after", line) == "ERR missing"
    }

    expect send("after", "LIST") == "OK dish-10"
    expect_example("after", "dish-10")
    expect_usage("after", "OK 1 80 0")

    expect send("after", "CREATE dish-1 1") == "OK"
    expect send("after", "STATUS dish-1") == "OK 1 0 0 0 open"
    expect send("after", "CHANNELS dish-1") == "OK"
    expect send_bytes("after", piece_request("dish-1", 0, short())) == "OK 23"
    expect_short_samples("after", "dish-1")
    expect send("after", "LIST") == "OK dish-1 dish-10"
    expect send("after", "USAGE") == "OK 2 103 0"
  })
}

test "a recording that has grown since I archived it isn't deleted" {
  with_server(() => {
    expect send("rig", "CREATE cut 2") == "OK"
    expect send_bytes("rig", piece_request("cut", 0, example()[..27])) == "OK 27"
    expect send_bytes("rig", piece_request("cut", 27, example()[27..28])) == "OK 28"
    expect send("owner", "DELETE cut 27 1879777900") == "ERR offset"
    expect send("owner", "DELETE cut 28 2524367324") == "OK"
  })
}

// ## Requests that are under way

test "of two deletions and a piece that race, just one succeeds" {
  with_server(() => {
    expect send("rig", "CREATE dish 2") == "OK"
    (first, second, piece) = simulate(only: [], () => {
      tasks.all(
        () => send("a", "DELETE dish 0 0"),
        () => send("b", "DELETE dish 0 0"),
        () => send_piece("c", 0, 39),
      )
    })

    expect [first, second, piece].sorted()
      == if piece == "OK 39" {
        ["ERR offset", "ERR offset", "OK 39"]
      } else {
        ["ERR missing", "ERR missing", "OK"]
      }
  })
}

test "a piece whose recording is deleted as it arrives isn't added to the next of that name" {
  with_server(() => {
    expect send("owner", "CREATE cut 2") == "OK"
    request = piece_request("cut", 0, example())
    begin_request("rig", request[..request.size - 40])
    scenarios.wait(1s)
    for _ in 0..each(1, 2) {
      expect send("owner", "DELETE cut 0 0") == "OK"
      expect send("owner", "CREATE cut 2") == "OK"
    }

    expect write_bytes("rig", request.last_items(40), 10s).bytes() == "ERR missing\n"
    expect send("rig", "STATUS cut") == "OK 2 0 0 0 open"
  })
}

test "a piece whose recording is deleted while it waits its turn is refused too" {
  with_server(() => {
    expect send("owner", "CREATE dish 2") == "OK"
    _ = take_all_room()
    expect send_bytes("waiting", piece_request("dish", 0, large_piece())) == ""
    expect send("owner", "DELETE dish 0 0") == "OK"
    expect send("owner", "CREATE dish 2") == "OK"
    expect write_bytes("waiting", "", 1m).bytes() == "ERR missing\n"
  })
}

test "a read that a deletion overtakes sends some whole parts, and then an error" {
  long = long_recording()
  with_server(() => {
    expect send("rig", "CREATE dish 8") == "OK"
    expect send_bytes("rig", piece_request("dish", 0, long)) == "OK {long.size}"
    undisturbed = read_channel(1, 0, 60_000)

    beginning = write_bytes("analyst", "READ dish 1 0 60000\n", 0s).bytes()
    scenarios.wait(1s)
    expect send("rig", "DELETE dish {long.size} {crc.crc32(0, long)}") == "OK"
    name = each("dish", "well")
    upload_example(name)

    reply = beginning + write_bytes("analyst", "", 10s).bytes()
    expect reply.strip_suffix("ERR missing\n") is some(parts)
      and not parts.is_empty()
      and undisturbed.starts_with(concat([parts, "DATA "]))
    expect_example("analyst", name)
  })
}

// ## Failures

test "whatever fails, a recording is whole or gone, and clearing it spares the next of its name" {
  set_time_limit(120s)
  with_server(() => {
    for name in ["dish", "dish-1"] { upload_example(name) }
    reply = simulate(() => {
      answer = send("rig", "DELETE dish 80 923807213")
      scenarios.wait(1s)
      answer
    })

    power_loss()
    start([])
    if send("after", "STATUS dish") != "ERR missing" {
      expect reply != "OK"
      expect_example("after", "dish")
      expect send("after", "DELETE dish 80 923807213") == "OK"
    }

    expect send("after", "CREATE dish 2") == "OK"
    expect send_piece("after", 0, 126) == "OK 126"
    expect_usage("after", "OK 2 206 0")
    expect_example("after", "dish-1")
    expect read_channel(1, 0, 12)
      == concat([samples(1, 0, 4), "GAP 4 9\n", samples(1, 9, 12), "OK 12\n"])
  })
}

// This disk takes writes again once something is freed, which `set_disk_fault(:full)` never does.
test "a recording can be deleted when the disk is full, and uploads then have room" {
  set_time_limit(120s)
  large = Rig { width: 8, periods: [Period { length: 4 << 20, channels: [1] }] }.stream()
  with_server(() => {
    scenarios.main_host().edit_disk(disk => disk.free_bytes = large.size)
    for name in ["dish", "well"] { expect send("rig", "CREATE {name} 8") == "OK" }
    var received = 0
    for piece in large.chunks(1 << 20) {
      reply = send_bytes("rig", piece_request("well", received, piece))
      if reply == "ERR down" { break }
      received += piece.size
      expect reply == "OK {received}"
    }

    expect 0 < received < large.size
    scenarios.main_host().edit_disk(disk => disk.free_bytes = 0)
    expect send("owner", "DELETE well {received} {crc.crc32(0, large[..received])}") == "OK"
    expect_usage("owner", "OK 1 0 0")
    expect send_bytes("resumed", piece_request("dish", 0, large[..1 << 20])) == "OK 1048576"
  })
}
