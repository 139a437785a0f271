// Reads one channel over a period, a little at a time.
part proofs/reading

import ./blocks { Stretch }
import ./meaning { SampleByte }
import ./state { Excerpt, State }
import ./units { Channel, Id, Instant }

pub type Part = samples(Stretch) | gap(start: Instant, end: Instant)

fn Part.end(self) -> Instant {
  match self {
    :samples(stretch) => stretch.end
    :gap(_, end) => end
  }
}

// What's left of a read. It covers only complete instants, whose samples never change, so each step
// can use the latest State and a slow client doesn't hold on to an old one.
pub type Cursor {
  id: Id,
  channel: Channel,
  sent_until: Instant,
  from: Instant,
  pub readonly to: Instant,
}

// Stops short of any instants that haven't arrived, so that they aren't taken for a gap.
pub fn begin(state: State, id: Id, channel: Channel, from: Instant, to: Instant) -> Cursor {
  require from <= to
  claim succeeds == (state.progress(id) is not none)
  claim if succeeds {
    result.id == id
      and result.channel == channel
      and result.sent_until == from
      and result.to <= to
      and (result.is_done() or result.has_arrived(state))
      and every width: Int, whole: [u8] { result.is_sound(width, whole) }
  }

  // It goes as far as the frames in the bytes received so far, and no further.
  claim every received: [u8] {
    if succeeds
        and state.holds_start_of(id, received)
        and state.progress(id) is some(recording)
        and recording.received == received.size {
      result.to
        == max(from, min(to, meaning.beginning(recording.decoder.width).complete_until(received)))
    }
  }

  complete_until = state.recording(id).decoder.complete_until()
  Cursor { id, channel, sent_until: from, from, to: complete_until.clamp(from, to) }
}

pub fn Cursor.is_done(self) -> Bool { @from >= @to }

pub fn Cursor.next_excerpt(self, state: State) -> Excerpt {
  // Once its recording is deleted, a read gets neither samples nor a gap, whoever has the name.
  claim if state.progress(@id) is none { fails :missing } else { succeeds }
  claim every whole: [u8] {
    if succeeds
        and state.holds_start_of(@id, whole)
        and state.finds_batches()
        and not @is_done()
        and @has_arrived(state) {
      state.progress(@id) is some(recording) and @is_next(result, recording.decoder.width, whole)
    }
  }

  state.excerpt_after(@id, @channel, @from) else Excerpt { stretches: [], end: @to }
}

// Returns the parts to send. A gap is held back until its end is known, so that it's sent whole.
pub fn Cursor.move_past(edit self, excerpt: Excerpt) -> List<Part> {
  claim @id == old @id and @channel == old @channel and @to == old @to

  // Each part is true of the whole recording, and they go on from the last with no hole or overlap.
  claim every width: Int, whole: [u8] {
    if (old self).is_sound(width, whole) and (old self).is_next(excerpt, width, whole) {
      @is_sound(width, whole)
        and @from > old @from
        and cover(result, old @sent_until, @sent_until)
        and every part in result { part.is_true(width, whole, @channel) }
    }
  }

  stretches = blocks.clip(excerpt.stretches, @from, @to)
  var parts = with_gaps(stretches, @sent_until)
  if parts.last() is some(part) { @sent_until = part.end() }
  spec until = min(@to, excerpt.end)
  prove every width: Int, whole: [u8] {
    if (old self).is_sound(width, whole) and (old self).is_next(excerpt, width, whole) {
      cover(parts, old @sent_until, @sent_until)
        and @sent_until <= until
        and was_off(width, whole, @channel, @sent_until, until)
        and every part in parts { part.is_true(width, whole, @channel) }
    }
  } by {
    prove blocks.stretches_fit(stretches, width, max(0, @from), min(excerpt.end, @to))
    parts_are_true(width, whole, @channel, stretches, parts, old @sent_until, until)
  }

  @from = excerpt.end
  if @is_done() and @sent_until < @to {
    parts.push(:gap(@sent_until, @to))
    @sent_until = @to
  }

  parts
}

fn with_gaps(stretches: [Stretch], from: Instant) -> List<Part> {
  // The only samples are the stored ones, so nothing fills a gap.
  claim every stretch: Stretch { result.has(:samples(stretch)) == stretches.has(stretch) }

  // No instant is skipped, and no gap hides a sample.
  claim if are_in_order(stretches, from) { are_end_to_end(result, from) }
  claim every width: Int, to: Int {
    if blocks.stretches_fit(stretches, width, from, to) {
      cover(result, from, stretches.last()?.end else from)
        and every part in result { part.lies_among(stretches, from) }
    }
  }

  var parts = List<Part>(), next = from
  for i, stretch in stretches {
    invariant next == if i == 0 { from } else { stretches[i - 1].end }
    invariant next == if parts.is_empty() { from } else { parts[parts.size - 1].end() }
    invariant every width: Int, to: Int {
      if blocks.stretches_fit(stretches, width, from, to) {
        cover(parts, from, next) and every part in parts { part.lies_among(stretches, from) }
      }
    }

    if next < stretch.start { parts.push(:gap(next, stretch.start)) }
    parts.push(:samples(stretch))
    next = stretch.end
  }

  parts
}

// ## For the claims

// `whole` is all that the recording will ever be sent, and not just what has arrived.
spec fn was_recorded(width: Int, whole: [u8], channel: Channel, byte: SampleByte) -> Bool {
  meaning.beginning(width).stream_has(whole, channel, byte)
}

spec fn was_off(width: Int, whole: [u8], channel: Channel, from: Int, to: Int) -> Bool {
  every byte: SampleByte {
    if from <= byte.instant < to { not was_recorded(width, whole, channel, byte) }
  }
}

// A part has just the bytes that were recorded in its period, so for a gap there were none.
spec fn Part.is_true(self, width: Int, whole: [u8], channel: Channel) -> Bool {
  every byte: SampleByte {
    if @start() <= byte.instant < @end() {
      (self is :samples(stretch) and stretch.has(byte)) == was_recorded(width, whole, channel, byte)
    }
  }
}

spec fn Cursor.has_arrived(self, state: State) -> Bool {
  state.progress(@id) is some(recording) and @to <= recording.decoder.complete_until()
}

// All that it's holding back is a gap, and by the end it has sent that too.
spec fn Cursor.is_sound(self, width: Int, whole: [u8]) -> Bool {
  if @is_done() { return @sent_until == @to }
  @sent_until <= @from and was_off(width, whole, @channel, @sent_until, @from)
}

// The excerpt has just what was recorded from the cursor's position up to its own end.
spec fn Cursor.is_next(self, excerpt: Excerpt, width: Int, whole: [u8]) -> Bool {
  @from < min(@to, excerpt.end)
    and blocks.stretches_fit(excerpt.stretches, width, 0, excerpt.end)
    and every byte: SampleByte {
      if @from <= byte.instant < min(@to, excerpt.end) {
        blocks.stretches_have(excerpt.stretches, byte) == was_recorded(width, whole, @channel, byte)
      }
    }
}

// Each instant from `from` up to `until` is in just one of the parts, and no other is in any.
spec fn cover(parts: [Part], from: Int, until: Int) -> Bool {
  are_end_to_end(parts, from)
    and until == (if parts.is_empty() { from } else { parts[parts.size - 1].end() })
    and every part in parts { part.start() < part.end() }
}

// It's one of the stretches, or a gap that's before the last of them and overlaps none.
spec fn Part.lies_among(self, stretches: [Stretch], from: Int) -> Bool {
  match self {
    :samples(stretch) => stretches.has(stretch)
    :gap(start, end) => from <= start
      and stretches.last() is some(last)
      and end <= last.start
      and every stretch in stretches { stretch.end <= start or end <= stretch.start }
  }
}

spec fn are_in_order(stretches: [Stretch], from: Int) -> Bool {
  every i, stretch in stretches {
    stretch.start >= if i == 0 { from } else { stretches[i - 1].end }
  }
}

spec fn are_end_to_end(parts: [Part], from: Int) -> Bool {
  every i, part in parts {
    part.start() == if i == 0 { from } else { parts[i - 1].end() }
  }
}

spec fn Part.start(self) -> Int {
  match self {
    :samples(stretch) => stretch.start
    :gap(start, _) => start
  }
}
