// Creating a recording, sending it pieces, and finishing it.
import crc
import tasks
import server/scenarios { power_loss, set_disk_fault, start, write_bytes }
import ../main { with_server }
import ../model
import ./client {
  begin_request, example, finish_at, piece_request, read_channel, rig, samples, send, send_bytes,
  send_piece, short, status_after, upload_short,
}

with scenarios

// ## Creating

test "a recording's name stays taken after a power failure" {
  with_server(() => {
    expect send("before", "CREATE dish 2") == "OK"
    power_loss()
    start([])
    expect send("after", "CREATE dish 2") == "ERR exists"
  })
}

test "when two clients create the same name at once, only one succeeds" {
  with_server(() => {
    replies =
      simulate(only: [], () => tasks.map(["a", "b"], client => send(client, "CREATE dish 2")))
    expect replies.sorted() == ["ERR exists", "OK"]
  })
}

// ## Pieces

test "an upload resumes in the middle of a sample or a header after a power failure" {
  with_server(() => {
    (cut, instants) = each((39, 2), (55, 4))
    expect send("before", "CREATE dish 2") == "OK"
    expect send_piece("before", 0, cut) == "OK {cut}"

    power_loss()
    start([])
    expect send("after", "STATUS dish") == status_after(cut, instants)
    expect send_piece("after", cut, 126) == "OK 126"
    expect send("after", "STATUS dish") == status_after(126, 12)
  })
}

test "a piece that's damaged, repeated or out of order changes nothing" {
  with_server(() => {
    expect send_piece("rig", 0, 39) == "ERR missing"
    expect send("rig", "CREATE dish 2") == "OK"
    expect send_piece("rig", 0, 39) == "OK 39"

    expect send_piece("rig", 0, 39) == "ERR offset"
    expect send_piece("rig", 38, 60) == "ERR offset"
    expect send_piece("rig", 40, 60) == "ERR offset"

    var damaged = piece_request("dish", 39, rig.stream()[39..45])
    damaged[damaged.size - 1] ^= 1
    expect send_bytes("rig", damaged) == "ERR checksum"

    good_then_bad = rig.stream()[39..48] + model.header_bytes(5, 9, [1])
    expect send_bytes("rig", piece_request("dish", 39, good_then_bad)) == "ERR format"

    expect send("rig", "STATUS dish") == status_after(39, 2)
    expect send_piece("rig", 39, 126) == "OK 126"
  })
}

test "a piece with several faults gets the first, and its connection stays open" {
  with_server(() => {
    upload_short("done")
    expect send("rig", "CREATE live 1") == "OK"
    expect send_bytes("rig", piece_request("live", 0, short())) == "OK 23"
    for (words, reason) in [
      ("none 0 1 0", "missing"),
      ("done 0 1 0", "finished"),
      ("live 0 1 0", "offset"),
      ("live 23 1 0", "checksum"),
      ("live 23 1 2363233923", "format"),
    ] {
      reply = write_bytes("rig", "PIECE {words}\nx", 1s)
      expect reply.bytes() == "ERR {reason}\n" and not reply.is_closed()
    }

    expect send("rig", "STATUS live") == "OK 1 23 2879747484 3 open"
  })
}

test "when two connections send the same piece at once, it's taken once" {
  with_server(() => {
    expect send("rig", "CREATE dish 2") == "OK"
    replies = simulate(only: [], () => tasks.map(["a", "b"], client => send_piece(client, 0, 39)))
    expect replies.sorted() == ["ERR offset", "OK 39"]
    expect send("rig", "STATUS dish") == status_after(39, 2)
  })
}

test "a piece that can't be saved is neither acknowledged nor served" {
  with_server(() => {
    expect send("rig", "CREATE dish 2") == "OK"
    set_disk_fault(:full)
    expect send_piece("rig", 0, 39) == "ERR down"
    expect read_channel(1, 0, 12) == "OK 0\n"

    set_disk_fault(:ok)
    expect send_piece("resumed", 0, 39) == "OK 39"
  })
}

// ## Pieces that begin before their recording

test "a piece whose recording is created as it arrives is taken" {
  with_server(() => {
    request = piece_request("dish", 0, example())
    begin_request("rig", request[..request.size - 40])
    expect send("owner", "CREATE dish 2") == "OK"
    expect write_bytes("rig", request.last_items(40), 10s).bytes() == "OK 80\n"
  })
}

test "a piece whose recording is created and finished as it arrives gets ERR missing" {
  with_server(() => {
    request = piece_request("dish", 0, short())
    begin_request("late", request[..request.size - 13])
    scenarios.wait(1s)
    upload_short("dish")
    expect write_bytes("late", request.last_items(13), 10s).bytes() == "ERR missing\n"
    expect write_bytes("late", "STATUS dish\n", 1s).bytes() == "OK 1 23 2879747484 3 finished\n"
  })
}

test "a piece whose recording is created and deleted as it arrives isn't added to the next" {
  with_server(() => {
    request = piece_request("dish", 0, example())
    begin_request("rig", request[..request.size - 40])
    for line in ["CREATE dish 2", "DELETE dish 0 0", "CREATE dish 2"] {
      expect send("owner", line) == "OK"
    }

    expect write_bytes("rig", request.last_items(40), 10s).bytes() == "ERR missing\n"
  })
}

// ## Headers that are cut

fn first_run() -> List<u8> { concat([model.header_bytes(0, 2, [1]), "abcd"]) }

fn create_with_first_run() {
  expect send("rig", "CREATE dish 2") == "OK"
  expect send_bytes("rig", piece_request("dish", 0, first_run())) == "OK 24"
}

test "a wrong header that's cut is refused at once, so the rig can correct it" {
  with_server(() => {
    create_with_first_run()
    wrong = model.header_bytes(3, 4, [1])
    expect send_bytes("rig", piece_request("dish", 24, wrong[..10])) == "ERR format"
    expect send("rig", "STATUS dish") == "OK 2 24 {crc.crc32(0, first_run())} 2 open"

    corrected = concat([model.header_bytes(2, 3, [1]), "ef"])
    expect send_bytes("rig", piece_request("dish", 24, corrected)) == "OK 46"
    expect send("rig", "FINISH dish 46 {crc.crc32(0, first_run() + corrected)}") == "OK"
  })
}

test "a header that's cut inside a number is taken only if the number could still be right" {
  low_byte_zero = List.filled_by(16, i => 256 * i)
  (header, cut, expected) = each(
    (model.header_bytes(3, 4, [1]), 1, "ERR format"),
    (model.header_bytes(2, 3, [1]), 1, "OK 25"),
    (model.header_bytes(2, 1, [1]), 16, "ERR format"),
    (model.header_bytes(2, 1, [1]), 15, "OK 39"),
    (model.header_bytes(2, 1 << 63, [1]), 16, "ERR format"),
    (model.header_bytes(2, 1 << 63, [1]), 15, "OK 39"),
    (model.header_bytes(2, 3, [7, 7, 9]), 22, "ERR format"),
    (model.header_bytes(2, 3, [7, 7, 9]), 21, "OK 45"),
    (model.header_bytes(2, 3, [4_096, 9]), 20, "ERR format"),
    (model.header_bytes(2, 3, low_byte_zero + [0]), 51, "ERR format"),
    (model.header_bytes(2, 3, low_byte_zero + [1]), 51, "OK 75"),
  )
  with_server(() => {
    create_with_first_run()
    expect send_bytes("rig", piece_request("dish", 24, header[..cut])) == expected
  })
}

// ## Finishing

test "a recording is finished only if it's whole, and then takes no more" {
  with_server(() => {
    expect send("rig", "CREATE dish 2") == "OK"
    for (from, to) in [(0, 36), (36, 55)] {
      expect send_piece("rig", from, to) == "OK {to}"
      expect finish_at("rig", to) == "ERR partial"
    }

    expect send_piece("rig", 55, 74) == "OK 74"
    expect finish_at("rig", 126) == "ERR offset"
    expect send("rig", "FINISH dish 74 1") == "ERR checksum"
    for _ in 0..2 { expect finish_at("rig", 74) == "OK" }

    expect send_piece("rig", 74, 126) == "ERR finished"
    expect send("rig", "STATUS dish") == status_after(74, 7).replace("open", "finished")
  })
}

test "an empty recording can be finished, read, renamed and deleted" {
  with_server(() => {
    for (line, reply) in [
      ("CREATE e 4", "OK"),
      ("PIECE e 0 0 0", "OK 0"),
      ("FINISH e 0 0", "OK"),
      ("STATUS e", "OK 4 0 0 0 finished"),
      ("CHANNELS e", "OK"),
      ("READ e 0 0 5", "OK 0"),
      ("RENAME e f", "OK"),
      ("DELETE f 0 0", "OK"),
      ("LIST", "OK"),
    ] {
      expect send("rig", line) == reply
    }
  })
}

// This runs many times, each with a different fault inside `simulate`: a crash, a power loss, a
// full disk or a failed sync, at each write and sync in turn. FINISH rearranges the samples.
test "whatever fails, acknowledged pieces are kept and the upload can be completed" {
  set_time_limit(120s)
  with_server(() => {
    expect send("rig", "CREATE dish 2") == "OK"
    expect send_piece("rig", 0, 39) == "OK 39"
    (piece_reply, finish_reply) =
      simulate(() => (send_piece("rig", 39, 126), finish_at("rig", 126)))

    power_loss()
    start([])
    status = send("resumed", "STATUS dish")
    if finish_reply == "OK" { expect status.ends_with("finished") }
    if status == status_after(39, 2) {
      expect piece_reply != "OK 126"
      expect send_piece("resumed", 39, 126) == "OK 126"
    }

    expect finish_at("resumed", 126) == "OK"
    expect read_channel(1, 0, 12)
      == concat([samples(1, 0, 4), "GAP 4 9\n", samples(1, 9, 12), "OK 12\n"])
    expect read_channel(2, 0, 12)
      == concat([samples(2, 0, 7), "GAP 7 9\n", samples(2, 9, 12), "OK 12\n"])
  })
}
