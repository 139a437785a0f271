// Renaming a finished recording.
import crc
import tasks
import server/scenarios { power_loss, set_disk_fault, start, write_bytes }
import ../main { with_server }
import ./client {
  analyst_token, begin_request, example, exchange, expect_example, expect_short, expect_usage,
  long_recording, piece_request, read_channel, send, send_bytes, upload_example, upload_short,
}

with scenarios

fn upload_two_dishes() {
  upload_example("dish-7")
  upload_short("dish-2")
  expect send("rig", "CREATE live 2") == "OK"
}

test "a renaming that's refused changes nothing" {
  with_server(() => {
    upload_two_dishes()
    for (names, reason) in [
      ("nothing dish-2", "missing"),
      ("live dish-2", "open"),
      ("dish-7 dish-2", "exists"),
      ("dish-7 live", "exists"),
      ("dish-7 dish-7", "exists"),
    ] {
      reply = write_bytes("rig", "RENAME {names}\n", 1s)
      expect reply.bytes() == "ERR {reason}\n" and not reply.is_closed()
    }

    for i, new_name in ["", "a/b", "x".repeat(201), "a b"] {
      expect send("careless-{i}", "RENAME dish-7 {new_name}") == "ERR syntax"
    }

    expect exchange("ann", analyst_token, "RENAME dish-7 dish-1\n").bytes() == "ERR denied\n"
    expect send("rig", "LIST") == "OK dish-2 dish-7 live"
    expect_example("rig", "dish-7")
    expect_short("rig", "dish-2")
  })
}

test "a recording is known by its new name alone, and two can change places" {
  with_server(() => {
    upload_two_dishes()
    expect send("rig", "RENAME dish-7 dish-1") == "OK"
    if each(true, false) { scenarios.kill() } else { power_loss() }
    start([])
    expect send("after", "LIST") == "OK dish-1 dish-2 live"
    expect send("after", "LIST dish-1") == "OK dish-2 live"
    expect send("after", "USAGE") == "OK 3 103 0"
    expect send("after", "CHANNELS dish-1") == "OK 1 2"
    expect_example("after", "dish-1")
    expect send("after", "FINISH dish-1 80 923807213") == "OK"
    expect send("after", "PIECE dish-1 80 0 0") == "ERR finished"
    expect send("after", "CREATE dish-1 2") == "ERR exists"
    for line in [
      "STATUS dish-7",
      "RENAME dish-7 dish-1",
      "CHANNELS dish-7",
      "READ dish-7 1 0 5",
      "PIECE dish-7 80 0 0",
      "FINISH dish-7 80 923807213",
      "DELETE dish-7 80 923807213",
    ] {
      expect send("after", line) == "ERR missing"
    }

    for names in ["dish-1 spare", "dish-2 dish-1", "spare dish-2"] {
      expect send("after", "RENAME {names}") == "OK"
    }

    expect send("after", "LIST") == "OK dish-1 dish-2 live"
    expect_short("after", "dish-1")
    expect_example("after", "dish-2")
  })
}

test "a renamed recording and the next of its old name can each be deleted alone" {
  with_server(() => {
    upload_example("dish")
    expect send("rig", "RENAME dish well") == "OK"
    upload_short("dish")
    if each(true, false) {
      expect send("rig", "DELETE well 80 923807213") == "OK"
      expect_usage("rig", "OK 1 23 0")
      expect_short("rig", "dish")
    } else {
      expect send("rig", "DELETE dish 23 2879747484") == "OK"
      expect send("rig", "RENAME well dish") == "OK"
      expect_usage("rig", "OK 1 80 0")
      expect_example("rig", "dish")
    }

    expect send("rig", "LIST") == "OK dish"
    upload_short("well")
    expect_short("rig", "well")
  })
}

// ## Requests that are under way

test "when requests race for a name or a recording, each recording ends with just one name" {
  // The rival's request, and then the replies and the names if it loses and if it wins.
  (rival, if_it_loses, if_it_wins) = each(
    ("RENAME a d", "OK, ERR missing, OK b c", "ERR missing, OK, OK b d"),
    ("RENAME b c", "OK, ERR exists, OK b c", "ERR exists, OK, OK a c"),
    ("CREATE c 2", "OK, ERR exists, OK b c", "ERR exists, OK, OK a b c"),
    ("DELETE a 80 923807213", "OK, ERR missing, OK b c", "ERR missing, OK, OK b"),
  )
  with_server(() => {
    upload_example("a")
    upload_short("b")
    (first, second) = simulate(only: [], () => {
      tasks.all(() => send("owner", "RENAME a c"), () => send("rival", rival))
    })

    outcome = "{first}, {second}, {send("rig", "LIST")}"
    expect outcome == if first == "OK" { if_it_loses } else { if_it_wins }
  })
}

test "a read carries on when its recording is renamed, unless it's then deleted" {
  long = long_recording()
  whole = "{long.size} {crc.crc32(0, long)}"
  with_server(() => {
    expect send("rig", "CREATE dish 8") == "OK"
    expect send_bytes("rig", piece_request("dish", 0, long)) == "OK {long.size}"
    expect send("rig", "FINISH dish {whole}") == "OK"
    undisturbed = read_channel(1, 0, 60_000)

    beginning = write_bytes("analyst", "READ dish 1 0 60000\n", 0s).bytes()
    scenarios.wait(1s)
    expect send("rig", "RENAME dish well") == "OK"
    upload_example("dish")
    is_deleted = each(false, true)
    if is_deleted { expect send("rig", "DELETE well {whole}") == "OK" }

    reply = beginning + write_bytes("analyst", "", 10s).bytes()
    expect if is_deleted {
      reply.strip_suffix("ERR missing\n") is some(parts)
        and undisturbed.starts_with(concat([parts, "DATA "]))
    } else {
      reply == undisturbed
    }
  })
}

test "a piece that a renaming overtakes isn't added to the next recording of its name" {
  (name, expected) = each(("dish", "ERR finished\n"), ("well", "ERR missing\n"))
  with_server(() => {
    upload_example("dish")
    request = piece_request(name, 0, example())
    begin_request("late", request[..request.size - 40])
    for line in ["RENAME dish well", "RENAME well plate", "CREATE {name} 2"] {
      expect send("owner", line) == "OK"
    }

    expect write_bytes("late", request.last_items(40), 10s).bytes() == expected
    expect send("late", "STATUS {name}") == "OK 2 0 0 0 open"
    expect_example("late", "plate")
  })
}

// ## Failures

test "whatever fails, a recording has either its old name or its new one" {
  set_time_limit(120s)
  with_server(() => {
    upload_example("a")
    (first, second) = simulate(() => (send("rig", "RENAME a b"), send("rig", "RENAME b c")))

    power_loss()
    start([])
    name = send("after", "LIST").trim_prefix("OK ")
    expect name == "c" or (second != "OK" and (name == "b" or (first != "OK" and name == "a")))
    expect_example("after", name)
    expect send("after", "USAGE") == "OK 1 80 0"
    for other in ["a", "b", "c"] {
      expect send("after", "CREATE {other} 2") == if other == name { "ERR exists" } else { "OK" }
    }
  })
}

test "a renaming that can't be saved is neither acknowledged nor shown" {
  with_server(() => {
    upload_example("dish")
    set_disk_fault(:full)
    expect send("rig", "RENAME dish well") == "ERR down"
    expect send("analyst", "LIST") == "OK dish"
  })
}
