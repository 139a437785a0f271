// Reads one channel over a period, a little at a time.
import ./blocks { Stretch }
import ./state { Excerpt, State }
import ./units { Channel, Instant, Name }

pub type Part = samples(Stretch) | gap(start: Instant, end: Instant)

fn Part.end(self) -> Instant {
  match self {
    :samples(stretch) => stretch.end
    :gap(_, end) => end
  }
}

// What's left of a read. It covers only complete instants, whose samples never change, so each step
// can use the latest State and a slow client doesn't hold on to an old one.
pub type Cursor {
  name: Name,
  channel: Channel,
  sent_until: Instant,
  from: Instant,
  pub readonly to: Instant,
}

// Stops short of any instants that haven't arrived, so that they aren't taken for a gap.
pub fn begin(state: State, name: Name, channel: Channel, from: Instant, to: Instant) -> Cursor {
  require from <= to

  complete_until = state.recording(name).decoder.complete_until()
  Cursor { name, channel, sent_until: from, from, to: complete_until.clamp(from, to) }
}

pub fn Cursor.is_done(self) -> Bool { @from >= @to }

pub fn Cursor.next_excerpt(self, state: State) -> Excerpt {
  state.excerpt_after(@name, @channel, @from) else Excerpt { stretches: [], end: @to }
}

// Returns the parts to send. A gap is held back until its end is known, so that it's sent whole.
pub fn Cursor.move_past(edit self, excerpt: Excerpt) -> List<Part> {
  var parts = with_gaps(blocks.clip(excerpt.stretches, @from, @to), @sent_until)
  if parts.last() is some(part) { @sent_until = part.end() }
  @from = excerpt.end
  if @is_done() and @sent_until < @to { parts.push(:gap(@sent_until, @to)) }
  parts
}

fn with_gaps(stretches: [Stretch], from: Instant) -> List<Part> {
  // The only samples are the stored ones, so nothing fills a gap.
  claim every stretch: Stretch { result.has(:samples(stretch)) == stretches.has(stretch) }

  // No instant is skipped, and no gap hides a sample.
  claim if are_in_order(stretches, from) { are_end_to_end(result, from) }

  var parts = List<Part>(), next = from
  for stretch in stretches {
    if next < stretch.start { parts.push(:gap(next, stretch.start)) }
    parts.push(:samples(stretch))
    next = stretch.end
  }

  parts
}

// ## For the claims

spec fn are_in_order(stretches: [Stretch], from: Int) -> Bool {
  every i, stretch in stretches {
    stretch.start >= if i == 0 { from } else { stretches[i - 1].end }
  }
}

spec fn are_end_to_end(parts: [Part], from: Int) -> Bool {
  every i, part in parts {
    part.start() == if i == 0 { from } else { parts[i - 1].end() }
  }
}

spec fn Part.start(self) -> Int {
  match self {
    :samples(stretch) => stretch.start
    :gap(start, _) => start
  }
}
