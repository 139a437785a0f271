// What the tables mean. This is only for claims, and `holds_start_of` is the main one.
part of state

// The claims about reading suppose this, and state.tests checks it. The prover doesn't know which
// rows `after` keeps when a key has three parts.
pub spec fn State.finds_batches(self) -> Bool {
  every State.batch_end_after(_, name, instant) returned found {
    @is_next_batch(name, instant, found)
  }
}

spec fn State.is_next_batch(self, name: Name, instant: Instant, found: Instant?) -> Bool {
  is_a_later_batch = if found is some(end) {
    instant < end and any channel: Channel { @blocks.row((name, end, channel)) is not none }
  } else {
    true
  }

  is_a_later_batch and every later: Instant, channel: Channel {
    if instant < later and @blocks.row((name, later, channel)) is not none {
      found is some(end) and end <= later
    }
  }
}

pub spec fn State.progress(self, name: Name) -> Recording? { @recordings.row(name) }

// The recording is as it should be after its first `received` bytes, if `whole` is all that it will
// ever be sent: the samples in `whole` are just those that are stored, and those still to be
// decoded.
pub spec fn State.holds_start_of(self, name: Name, whole: [u8]) -> Bool {
  recording = @progress(name) else return false
  @is_valid(name)
    and recording.is_partway_through(whole)
    and every channel: Channel, byte: SampleByte {
      meaning.beginning(recording.decoder.width).stream_has(whole, channel, byte)
        == (@has(name, channel, byte)
          or recording.decoder.would_find(whole[recording.received..], channel, byte))
    }
}

pub spec fn State.is_valid(self, name: Name) -> Bool {
  decoder = @progress(name)?.decoder else return @has_no_samples(name)
  decoder.is_valid() and @is_in_order(name, decoder.width, decoder.complete_until())
}

// The recording is still valid, and has the same samples and gaps wherever it was complete.
pub spec fn State.extends(self, name: Name, before: State) -> Bool {
  was_complete_until = before.progress(name)?.decoder.complete_until() else 0
  if before.is_valid(name) {
    @is_valid(name)
      and was_complete_until <= (@progress(name)?.decoder.complete_until() else 0)
      and every channel: Channel, byte: SampleByte {
        if byte.instant < was_complete_until {
          @has(name, channel, byte) == before.has(name, channel, byte)
        }
      }
  }
}

// So the claims about one recording still hold after a change to another.
pub proof fn same_rows_mean_the_same(after: State, name: Name, before: State) {
  about after.has_same_rows(name, before)
  claim if after.has_same_rows(name, before) {
    after.extends(name, before) and every whole: [u8] {
      if before.holds_start_of(name, whole) { after.holds_start_of(name, whole) }
    }
  }
}

spec fn State.has_no_samples(self, name: Name) -> Bool {
  every end: Instant {
    @chunks.row((name, end)) is none
      and every channel: Channel { @blocks.row((name, end, channel)) is none }
  }
}

pub spec fn State.has(self, name: Name, channel: Channel, byte: SampleByte) -> Bool {
  @chunks_have(name, channel, byte) or @blocks_have(name, channel, byte)
}

spec fn State.chunks_have(self, name: Name, channel: Channel, byte: SampleByte) -> Bool {
  any end: Instant {
    @chunks.row((name, end)) is some(chunk) and chunk.has(channel, byte)
  }
}

spec fn State.blocks_have(self, name: Name, channel: Channel, byte: SampleByte) -> Bool {
  any end: Instant {
    @blocks.row((name, end, channel)) is some(block) and block.has(byte)
  }
}

// First come the batches and then the chunks, each within its own period, and none after `until`.
spec fn State.is_in_order(self, name: Name, width: Width, until: Instant) -> Bool {
  @blocks_fit(name, width, until)
    and @chunks_fit(name, width, 0, until)
    and every end: Instant, channel: Channel {
      if @blocks.row((name, end, channel)) is not none { @chunks_fit(name, width, end, until) }
    }
}

spec fn State.chunks_fit(self, name: Name, width: Width, from: Instant, until: Instant) -> Bool {
  every end: Instant {
    if @chunks.row((name, end)) is some(chunk) {
      chunk.is_valid(width)
        and from <= chunk.start()
        and chunk.end == end
        and end <= until
        and every earlier: Instant {
          if earlier < end and @chunks.row((name, earlier)) is not none { earlier <= chunk.start() }
        }
    }
  }
}

spec fn State.blocks_fit(self, name: Name, width: Width, until: Instant) -> Bool {
  every end: Instant, channel: Channel {
    if @blocks.row((name, end, channel)) is some(block) {
      block.fits(width, 0, end) and end <= until and every earlier: Instant, other: Channel {
        if earlier < end and @blocks.row((name, earlier, other)) is not none {
          block.fits(width, earlier, end)
        }
      }
    }
  }
}

// Every other recording has just the rows that it had.
pub spec fn State.differs_only_in(self, name: Name, before: State) -> Bool {
  every other: Name { other == name or @has_same_rows(other, before) }
}

spec fn State.has_same_rows(self, name: Name, before: State) -> Bool {
  identical(@recordings.row(name), before.recordings.row(name))
    and every end: Instant {
      identical(@chunks.row((name, end)), before.chunks.row((name, end)))
    }
    and every end: Instant, channel: Channel {
      identical(@blocks.row((name, end, channel)), before.blocks.row((name, end, channel)))
    }
}
