import crc
import ./damage
import ./model { Period, Pick, Rig }

const dish = Id.numbered(0)

fn state_with(rig: Rig, piece_size: Int) -> State {
  var state = State.new()
  upload_dish(edit state, rig, piece_size)
  state
}

fn upload_dish(edit state: State, rig: Rig, piece_size: Int) {
  var offset: Size = 0
  state.create("dish", rig.width)
  id = state.id_of("dish")
  stream = rig.stream()
  for bytes in stream.chunks(piece_size) {
    offset = state.add_piece(id, Piece { offset, checksum: crc.crc32(0, bytes), bytes })
  }
}

fn finish_dish(edit state: State) {
  recording = state.recording(dish)
  state.finish(dish, recording.received, recording.checksum)
}

fn delete_dish(edit state: State) {
  recording = state.recording(dish)
  state.delete("dish", recording.received, recording.checksum)
}

fn steady_rig(channel_count: Int, length: Int) -> Rig {
  Rig { width: 8, periods: [Period { length, channels: List.filled_by(channel_count, i => i) }] }
}

test "every 4 MiB or so becomes a block for each channel, while the upload goes on" {
  state = state_with(steady_rig(512, 1_280), 1 << 20)
  expect state.blocks.size() == 512
  expect state.blocks.all().values().all(block => block.stretches().size == 1)
  expect state.chunks.size() == 81 - 63  // With their overhead, 63 chunks fill a batch.
}

test "finishing rearranges what's left" {
  var state = state_with(steady_rig(3, 10), 100)
  finish_dish(edit state)
  expect state.blocks.size() == 3 and state.chunks.size() == 0
}

test "blocks stay small when there's only one channel" {
  sizes =
    state_with(steady_rig(1, 100_000), 1 << 20).blocks.all().values().map(block => block.size())
  expect sizes.size > 0 and sizes.all(size => size <= 128 << 10)
}

// The store keeps some of its keys in memory, and so more of them as it grows.
test "a recording's keys are short, whatever its name" (size: u8, times_freed: Count) {
  name = Name("n".repeat(1 + size % 200))
  var state = State.new()
  state.counters.put(name, times_freed)
  state.create(name, 2)
  expect Text(state.id_of(name)).size <= 8
}

test "tiny pieces don't pile up as chunks" {
  expect state_with(steady_rig(1, 4_000), 8).chunks.size() < 1_000
}

test "a channel that keeps going off doesn't pile up stretches" {
  periods = List.filled_by(6_000, i => Period { length: 1, channels: [i % 2] })
  counts = state_with(Rig { width: 1, periods }, 1_000).blocks
    .all()
    .values()
    .map(block => block.stretches().size)
  expect counts.size > 0 and counts.all(count => count <= 1_024)
}

test "deleting touches no samples, and clearing takes a bounded number at a time" {
  (rig, most_blocks) = each((steady_rig(1, 700_000), 64), (steady_rig(4_096, 1), 2_048))
  var state = state_with(rig, 1 << 20)
  finish_dish(edit state)
  count = state.blocks.size()
  delete_dish(edit state)
  expect state.blocks.size() == count
  expect not state.clear_some(dish)
  expect 0 < count - state.blocks.size() <= most_blocks < count
}

test "deletions that are passed over don't hold up the rest, however many there are" {
  var state = State.new(), ids = List<Id>()
  for number in 100..400 {
    state.create("{number}", 2)
    ids.push(state.id_of("{number}"))
    state.delete("{number}", 0, 0)
  }

  ids.sort()
  expect state.next_deletions(2, Set.of(ids[..280] + [ids[281]])) == [ids[280], ids[282]]
}

test "looking for damage reads 64 MiB or so on either side, whoever's blocks they are" {
  block = state_with(steady_rig(1, 9_000), 1 << 20).blocks.all().values()[0]
  var state = State.new()
  for end in 0..1_500 {
    for id in [Id("a"), Id("b")] { state.blocks.put((id, end, 0), block) }
  }

  count = (64 << 20).ceil_div(block.size())
  (earlier_id, earlier, _) = damage.read_before(state, (Id("b"), 0, 0)) else panic("there are some")
  (later_id, later, _) = damage.read_after(state, (Id("a"), 1_499, 0)) else panic("there are some")
  expect (earlier_id, later_id) == (Id("a"), Id("b"))
  expect count - 2 <= 1_500 - earlier <= count and count - 2 <= later + 1 <= count
  expect damage.read_after(state, (Id("b"), 1_499, 0)) is none
}

test "recordings are listed 100 at a time" {
  var state = State.new()
  for number in 100..=200 { state.create("{number}", 2) }
  expect state.names_after(none).size == 100
  expect state.names_after("199") == ["200"]
}

fn create_as_earlier_version(edit state: State, name: Name) {
  state.recordings.insert(state.earlier_version_id(name), Recording(2))
}

test "names are listed in order, however often they were freed and whichever version made them" (
  times_freed: [Count; 6],
  are_earlier: [Bool; 6],
) {
  names: List<Name> = ["-", "dis", "dish", "dish-", "dish-1", "dish1"]
  var state = State.new()
  for i, name in names {
    state.counters.put(name, times_freed[i])
    if are_earlier[i] { create_as_earlier_version(edit state, name) } else { state.create(name, 2) }
  }

  expect state.names_after(none) == names
  for i, name in names { expect state.names_after(name) == names[i + 1..] }
}

// Only an earlier version's recordings keep a row under their first name.
fn add_finished(edit state: State, name: Name) {
  create_as_earlier_version(edit state, name)
  state.finish(state.id_of(name), 0, 0)
}

type Number = Int where 0 <= it < 400

test "each page has the next 100 names, however many have been renamed" (
  moves: List<(Number, Number, Number)>,
  last: Number,
) {
  var state = State.new(), names = Set<Text>()
  for number in 100..320 {
    add_finished(edit state, "{number}")
    names.add("{number}")
  }

  for (from, to, count) in moves.first_items(4) {
    for i in 0..count {
      if names.has("{to + i}") or not names.has("{from + i}") { continue }
      state.rename("{from + i}", "{to + i}")
      names.swap_remove("{from + i}")
      names.add("{to + i}")
    }
  }

  in_order = names.keys().sorted()
  expect state.names_after(none) == in_order.first_items(100)
  expect state.names_after("{last}") == in_order.filter(name => name > "{last}").first_items(100)
}

test "a page is full even if every recording has been renamed" {
  prefix = each("a", "z")
  var state = State.new()
  for number in 100..350 {
    add_finished(edit state, "m{number}")
    state.rename("m{number}", "{prefix}{number}")
  }

  expect state.names_after(none) == List.filled_by(100, i => "{prefix}{100 + i}")
  expect state.names_after("{prefix}299") == List.filled_by(50, i => "{prefix}{300 + i}")
}

// The proofs about reading suppose this (`State.finds_batches`).
test "the next batch is the recording's first that ends after the instant" (
  picks: List<(Pick, Pick, Pick)>,
) {
  ids = each(
    [Id("dis"), Id("dish"), Id("dish-"), Id("dish2")],
    [Id("dish"), Id.from_first_name("dish", 1), Id.from_first_name("dish", 10), Id("dish-")],
    [Id("zzz"), Id.numbered(1), Id.numbered(10), Id.numbered(2)],
  )
  ends: List<Instant> = [1, 255, 256, Int.max_value()]
  keys =
    picks.map(((id, end, channel)) => (ids[id], ends[end], Channel(model.drawn_channels[channel])))
  var finished = state_with(steady_rig(1, 1), 100)
  finish_dish(edit finished)
  any_block = finished.blocks.all().values()[0]

  var state = State.new()
  for key in keys { state.blocks.put(key, any_block) }

  for id in ids {
    for instant in ends + ends.map(end => Instant(end - 1)) {
      later_ends = keys.filter(key => key.0 == id and key.1 > instant).map(key => key.1)
      expect state.batch_end_after(id, instant) == later_ends.min()
    }
  }
}

// ## The rules, broken on purpose

// Starts from a recording that has one block and one chunk.
fn is_allowed(make_edit: fn(edit State) fails Rejection) -> Bool {
  is_allowed_from(state_with(steady_rig(1, 9_000), 34_000), make_edit)
}

fn is_allowed_from(before: State, make_edit: fn(edit State) fails Rejection) -> Bool {
  var after = copy before
  make_edit(edit after)
  follows_rules(before, after)
}

// Runs the checks that the store makes on every write.
pub fn follows_rules(before: State, after: State) -> Bool {
  var tx = saved_state.fake_tx("", Moment.epoch())
  saved_state.run_rules(before, after, edit tx)
  tx.broken_rule is none
}

test "samples may move from chunks to blocks, but can't be dropped or doubled" {
  expect is_allowed(state => finish_dish(edit state))
  expect not is_allowed(state => state.chunks.remove(state.chunks.all().keys()[0]))
  expect not is_allowed(state => state.blocks.put((dish, 9, 9), state.blocks.all().values()[0]))
}

test "a block can't be changed, even for one of the same size" {
  other_rig = Rig { width: 8, periods: [Period { length: 9_000, channels: [1] }] }
  other_block = state_with(other_rig, 34_000).blocks.all().values()[0]
  expect not is_allowed(state => state.blocks.put(state.blocks.all().keys()[0], other_block))
}

test "a chunk can't be swapped for another of the same size, or moved" {
  (id, shift) = each((dish, 0), (dish, 1), (dish, -1), (Id("well"), 0))
  expect not is_allowed(state => {
    var chunk = state.chunks.all().values()[0]
    state.chunks.remove((dish, chunk.end))
    chunk.runs[0].frames[0] ^= 1
    chunk.end += shift
    state.chunks.put((id, chunk.end), chunk)
  })
}

test "acknowledged bytes can't be taken back, even if they hold no samples" {
  is_removed = each(true, false)
  expect not is_allowed_from(state_with(steady_rig(0, 5), 100), state => {
    if is_removed {
      state.recordings.remove(dish)
    } else {
      state.recordings.put(dish, Recording(8))
    }
  })
}

test "a recording can only be removed by a deletion that gives its size and checksum" {
  (extra_bytes, wrong_bits) = each((0, u32(0)), (1, 0), (0, 1))
  is_deleted = is_allowed(state => {
    Recording { received, checksum, .. } = state.recording(dish)
    deletion = Deletion { size: received + extra_bytes, checksum: checksum ^ wrong_bits }
    state.delete("dish", received, checksum)
    state.deletions.put(dish, deletion)
  })

  expect is_deleted == (extra_bytes == 0 and wrong_bits == 0)
}

test "a deletion can't be forgotten while any of its blocks or chunks are left" {
  (clears_blocks, clears_chunks) = (each(true, false), each(true, false))
  var before = state_with(steady_rig(1, 9_000), 34_000)
  delete_dish(edit before)
  is_forgotten = is_allowed_from(before, state => {
    if clears_blocks { _ = state.blocks.remove_range(:all) }
    if clears_chunks { _ = state.chunks.remove_range(:all) }
    state.forget(dish)
  })

  expect is_forgotten == (clears_blocks and clears_chunks)
}

test "clearing one recording can't take a block or a chunk from the next of its name" {
  var before = state_with(steady_rig(1, 9_000), 34_000)
  delete_dish(edit before)
  upload_dish(edit before, steady_rig(1, 9_000), 34_000)
  next = before.id_of("dish")
  expect is_allowed_from(before, state => _ = state.clear_some(dish))
  expect not is_allowed_from(before, state => _ = state.blocks.remove_range(:under(next)))
  expect not is_allowed_from(before, state => _ = state.chunks.remove_range(:all))
}

test "clearing blocks away doesn't let a change save more of them" {
  var before = state_with(steady_rig(4_096, 1), 1 << 20)
  finish_dish(edit before)
  delete_dish(edit before)
  names: List<Name> = each(["a", "b"], ["a", "b", "c"])
  bytes = steady_rig(4_096, 1).stream()
  piece = Piece { offset: 0, checksum: crc.crc32(0, bytes), bytes }
  is_saved = is_allowed_from(before, state => {
    _ = state.blocks.remove_range(:all)
    for name in names {
      state.create(name, 8)
      id = state.id_of(name)
      state.finish(id, state.add_piece(id, piece), piece.checksum)
    }
  })

  expect is_saved == (names.size == 2)
}
