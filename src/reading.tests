// These tests upload to a State, read it back, and compare what they get with the model.
import crc
import ./batch { Limits }
import ./model { DrawnPeriod, Length, Period, Pick, PieceSize, Rig }
import ./recording { Piece }
import ./rejection { Rejection }
import ./state { follows_rules }
import ./units { Name, Width }

// Reads every channel, and expects just the rig's samples and gaps, up to `complete_until`.
fn expect_reads(
  state: State,
  id: Id,
  rig: Rig,
  from: Instant,
  to: Instant,
  complete_until: Instant,
) {
  for channel in model.drawn_channels {
    var cursor = begin(state, id, Channel(channel), from, to)
    var found = List<List<u8>?>(), was_gap = false
    while not cursor.is_done() {
      for part in cursor.move_past(cursor.next_excerpt(state)) {
        match part {
          :samples(stretch) => {
            expect from + found.size == stretch.start < stretch.end
            for sample in stretch.samples.chunks(rig.width) { found.push(sample) }
          }
          :gap(start, end) => {
            expect from + found.size == start < end and not was_gap
            found.grow_by(end - start, none)
          }
        }

        was_gap = part is :gap(_, _)
      }
    }

    expect found == List.filled_by(found.size, i => rig.sample(channel, from + i))
    expect found.size == max(min(to, complete_until) - from, 0)
  }
}

// Makes a change, which the checks on every write have to allow.
fn change(edit state: State, apply: fn(edit State) fails Rejection) {
  before = copy state
  apply(edit state)
  expect follows_rules(before, state)
}

fn upload(edit state: State, id: Id, bytes: [u8], limits: Limits) {
  offset = state.recording(id).received
  piece = Piece { offset, checksum: crc.crc32(0, bytes), bytes }
  change(edit state, draft => _ = draft.add_piece(id, piece, limits))
}

test "after each piece, every channel reads as it was recorded" (
  width: Width,
  periods: List<DrawnPeriod>,
  sizes: List<PieceSize>,
  from: Length,
  length: Length,
  block_limit: u8,
  new_blocks: Pick,
) {
  limits = Limits { block: block_limit, new_blocks }  // so small that reads cross blocks and chunks
  rig = model.drawn_rig(width, periods.first_items(8))
  var state = State.new()
  state.create("earlier", 1)
  state.create("dish", width)
  state.create("later", 1)
  (earlier, dish, later) = (state.id_of("earlier"), state.id_of("dish"), state.id_of("later"))

  // Their rows lie on either side of its own, and none of their samples may turn up in it.
  expect earlier < dish < later
  for id in [earlier, later] {
    upload(edit state, id, model.header_bytes(0, 2, model.drawn_channels) + [9; 8], limits)
  }

  for piece in model.cut(rig.stream(), sizes) {
    upload(edit state, dish, piece, limits)
    complete_until = state.recording(dish).decoder.complete_until()
    expect_reads(state, dish, rig, 0, Int.max_value(), complete_until)
    expect_reads(state, dish, rig, from, from + length, complete_until)
  }

  expect_reads(state, dish, rig, 0, Int.max_value(), rig.length())
  while state.is_behind(dish) {
    change(edit state, draft => draft.catch_up(dish, Limits { new_blocks: 1 }))
    expect_reads(state, dish, rig, 0, Int.max_value(), rig.length())
  }

  whole = rig.stream()
  change(edit state, draft => draft.finish(dish, whole.size, crc.crc32(0, whole)))
  expect_reads(state, dish, rig, 0, Int.max_value(), rig.length())
}

// ## Deleting and renaming

type Step =
  | create(Width)
  | send(PieceSize)
  | finish
  | rename(to_first: Bool)
  | swap_names
  | delete
  | clear
  | begin_read(Pick)
  | read_on

// What the test knows of a recording. `number` is the step that created it.
data Known { number: Int, rig: Rig, received: Size = 0, is_finished: Bool = false }
data Reader { cursor: Cursor, began_on: Known }

// The runs differ from one recording to the next, so that one's samples are wrong for another.
fn numbered_rig(number: Int, width: Width) -> Rig {
  periods = List.filled_by(4, i => Period {
    length: 1 + (number + i) % 5,
    channels: model.drawn_channels[(number + i) % 3..],
  })

  Rig { width, periods }
}

fn expect_true_of(rig: Rig, channel: Channel, part: Part) {
  match part {
    :samples(stretch) => for i, sample in stretch.samples.chunks(rig.width) {
      expect rig.sample(channel, stretch.start + i) is some(recorded) and recorded == sample
    }
    :gap(start, end) => for instant in start..end { expect rig.sample(channel, instant) is none }
  }
}

fn expect_rename(edit state: State, edit known: Map<Name, Known>, from: Name, to: Name) {
  match known.get(from) {
    none => expect state.rename(from, to) fails :missing
    some(live) if not live.is_finished => expect state.rename(from, to) fails :open
    some(_) if known.has(to) => expect state.rename(from, to) fails :exists
    some(live) => {
      change(edit state, draft => draft.rename(from, to))
      known[to] = live
      known.swap_remove(from)
    }
  }
}

test "however uploads, reads, renaming, deleting and clearing mix, a recording is whole or gone" (
  steps: [(Bool, Step); 90],
  block_limit: u8,
) {
  limits = Limits { block: block_limit }
  var state = State.new(), known = Map<Name, Known>(), readers = List<Reader>()
  for number, (is_first, step) in steps {
    name: Name = if is_first { "dish" } else { "dish-1" }
    match step {
      :create(width) => if not known.has(name) {
        change(edit state, draft => draft.create(name, width))
        known[name] = Known { number, rig: numbered_rig(number, width) }
      }
      :send(size) => if edit known.get(name) is some(live) and not live.is_finished {
        bytes = copy live.rig.stream()[live.received..].first_items(4 * size)
        upload(edit state, state.id_of(name), bytes, limits)
        live.received += bytes.size
      }
      :finish => if edit known.get(name) is some(live) and not live.is_finished {
        (id, whole) = (state.id_of(name), live.rig.stream())
        upload(edit state, id, whole[live.received..], limits)
        change(edit state, draft => draft.finish(id, whole.size, crc.crc32(0, whole)))
        live.received = whole.size
        live.is_finished = true
      }
      :rename(to_first) =>
        expect_rename(edit state, edit known, name, if to_first { "dish" } else { "dish-1" })
      :swap_names => for (from, to) in [("dish", "dis"), ("dish-1", "dish"), ("dis", "dish-1")] {
        expect_rename(edit state, edit known, from, to)
      }
      :delete => if known.swap_remove(name) is some(live) {
        checksum = crc.crc32(0, live.rig.stream()[..live.received])
        change(edit state, draft => draft.delete(name, live.received, checksum))
      }
      :clear => for id in state.next_deletions(2) {
        // It takes one block at a time.
        change(edit state, draft => if draft.clear_some(id, max_bytes: 1) { draft.forget(id) })
      }
      :begin_read(pick) => if known.get(name) is some(began_on) {
        channel = Channel(model.drawn_channels[pick])
        cursor = begin(state, state.id_of(name), channel, 0, Int.max_value())
        readers.push(Reader { cursor, began_on })
      }
      :read_on => for edit reader in readers {
        if reader.cursor.is_done() { continue }
        if known.any((_, live) => live.number == reader.began_on.number) {
          for part in reader.cursor.move_past(reader.cursor.next_excerpt(state)) {
            expect_true_of(reader.began_on.rig, reader.cursor.channel, part)
          }
        } else {
          expect reader.cursor.next_excerpt(state) fails :missing
        }
      }
    }

    expect state.names_after(none) == known.keys().sorted()
    expect state.usage().bytes == known.values().sum(live => live.received)
    for each_name, live in known {
      id = state.id_of(each_name)
      complete_until = state.recording(id).decoder.complete_until()
      expect_reads(state, id, live.rig, 0, Int.max_value(), complete_until)
    }
  }
}
