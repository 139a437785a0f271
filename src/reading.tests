// These tests upload to a State, read it back, and compare what they get with the model.
import crc
import server/saved_state
import ./batch { Limits }
import ./model { DrawnPeriod, Length, Pick, PieceSize, Rig }
import ./recording { Piece }
import ./rejection { Rejection }
import ./units { Width }

const dish = Id.for_name("dish", 0)

// Reads every channel, and expects just the rig's samples and gaps, up to `complete_until`.
fn expect_reads(state: State, rig: Rig, from: Instant, to: Instant, complete_until: Instant) {
  for channel in model.drawn_channels {
    var cursor = begin(state, dish, Channel(channel), from, to)
    var found = List<List<u8>?>(), was_gap = false
    while not cursor.is_done() {
      for part in cursor.move_past(cursor.next_excerpt(state)) {
        match part {
          :samples(stretch) => {
            expect from + found.size == stretch.start < stretch.end
            for sample in stretch.samples.chunks(rig.width) { found.push(sample) }
          }
          :gap(start, end) => {
            expect from + found.size == start < end and not was_gap
            found.grow_by(end - start, none)
          }
        }

        was_gap = part is :gap(_, _)
      }
    }

    expect found == List.filled_by(found.size, i => rig.sample(channel, from + i))
    expect found.size == max(min(to, complete_until) - from, 0)
  }
}

// Makes a change, which the checks on every write have to allow.
fn change(edit state: State, apply: fn(edit State) fails Rejection) {
  before = copy state
  apply(edit state)
  var tx = saved_state.fake_tx("", Moment.epoch())
  saved_state.run_rules(before, state, edit tx)
  expect tx.broken_rule is none
}

fn upload(edit state: State, id: Id, bytes: [u8], limits: Limits) {
  offset = state.recording(id).received
  piece = Piece { offset, checksum: crc.crc32(0, bytes), bytes }
  change(edit state, draft => _ = draft.add_piece(id, piece, limits))
}

test "after each piece, every channel reads as it was recorded" (
  width: Width,
  periods: List<DrawnPeriod>,
  sizes: List<PieceSize>,
  from: Length,
  length: Length,
  block_limit: u8,
  new_blocks: Pick,
) {
  limits = Limits { block: block_limit, new_blocks }  // so small that reads cross blocks and chunks
  rig = model.drawn_rig(width, periods.first_items(8))
  var state = State.new()
  state.create("dish", width)

  // These sort on either side of it, and none of their samples may turn up in it.
  for name in ["dis", "dish2"] {
    state.create(name, 1)
    id = state.id_of(name)
    upload(edit state, id, model.header_bytes(0, 2, model.drawn_channels) + [9; 8], limits)
  }

  for piece in model.cut(rig.stream(), sizes) {
    upload(edit state, dish, piece, limits)
    complete_until = state.recording(dish).decoder.complete_until()
    expect_reads(state, rig, 0, Int.max_value(), complete_until)
    expect_reads(state, rig, from, from + length, complete_until)
  }

  expect_reads(state, rig, 0, Int.max_value(), rig.length())
  while state.is_behind(dish) {
    change(edit state, draft => draft.catch_up(dish, Limits { new_blocks: 1 }))
    expect_reads(state, rig, 0, Int.max_value(), rig.length())
  }

  whole = rig.stream()
  change(edit state, draft => draft.finish(dish, whole.size, crc.crc32(0, whole)))
  expect_reads(state, rig, 0, Int.max_value(), rig.length())
}
